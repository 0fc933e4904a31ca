// The page after some number of copies. Each generation is made from the one before and one
// machine.
import random
import ./baseline { Baseline }
import ./contacts { black_joins }
import ./course { Course }
import ./edges { FreshCopy, Source }
import ./findings { Finding, compare, is_account }
import ./layout { Layout }
import ./machine { Machine }
import ./owners { Owners }
import ./page { Page }
import ./scene { Scene }
import ./sheet { Sheet, is_blank, is_pure }
import ./survey { Survey, survey }
import ./tables { Tables }
import ./turn { Turn }
import ./wear { Wear }

pub type Generation {
  pub readonly number: Int,  // The original is 0.
  pub readonly sheet: Sheet,
  pub readonly course: Course,
  pub readonly survey: Survey,
  pub readonly findings: List<Finding>,  // what this generation's machine did
  pub readonly layout: Frozen<Layout>,
  pub readonly baseline: Frozen<Baseline>,
  tables: Frozen<Tables?>,
  owners: Owners,
  wear: Wear,
}
  claim @survey.is_consistent()

pub fn Generation.original(page: Page) -> Generation {
  claim result.findings.is_empty()

  sheet = page.print()
  owners = Owners.original(page, sheet)
  layout = Frozen.of(Layout(page.marks))
  baseline = Frozen.of(Baseline(page, sheet, owners))
  tables = Frozen.of(Tables.find(layout))
  course = Course(sheet.width, sheet.height)
  scene = Scene { layout, baseline, sheet, owners, course }
  measured = survey(scene, tables, Wear {}, is_original: true)
  Generation {
    number: 0,
    sheet,
    course,
    survey: measured,
    findings: [],
    layout,
    baseline,
    tables,
    owners,
    wear: Wear {},
  }
}

pub fn Generation.through(self, machine: Machine, seed: u64) -> Generation {
  claim result.number == @number + 1
  claim if machine.device == :fax { is_pure(result.sheet) }
  claim if is_blank(@sheet) { is_blank(result.sheet) }
  claim is_account(result.findings, @survey, result.survey)

  // Marks merge only if black joins them on this generation's sheet.
  claim every finding in result.findings {
    if finding.event is :merged(other, _) {
      black_joins(result.sheet, result.owners, finding.mark, other)
    }
  }

  // A mark that has disappeared never comes back, and nothing more is said of it.
  claim every mark, was in @survey.conditions {
    if not was.is_visible { not result.survey.conditions[mark].is_visible }
  }

  claim every mark, now in result.survey.conditions {
    every finding in result.findings {
      if not now.is_visible and finding.is_about(mark) {
        finding.event is :disappeared and @survey.conditions[mark].is_visible
      }
    }
  }

  number = @number + 1
  sheet = machine.reproduce(@sheet, random.stream(seed, number))
  course = @course.after(machine)
  owners = @owners_on(sheet, machine, course)
  wear = @wear.after(machine)
  scene = Scene { layout: @layout, baseline: @baseline, sheet, owners, course }
  measured = survey(scene, @tables, wear)
  findings = compare(@survey, measured)
  Generation {
    number,
    sheet,
    course,
    survey: measured,
    findings,
    layout: @layout,
    baseline: @baseline,
    tables: @tables,
    owners,
    wear,
  }
}

// Says whose each pixel is on the machine's copy.
fn Generation.owners_on(self, sheet: Sheet, machine: Machine, course: Course) -> Owners {
  (feed, reach) = (Turn(sheet.width, sheet.height, machine.skew), machine.reach())
  is_gone = @survey.conditions.map(condition => not condition.is_visible)
  var owners = if @findings.any(finding => finding.event is :disappeared) {
    var kept = copy @owners
    kept.disown_specks(@sheet, is_gone)
    kept.follow(sheet, feed, reach, is_gone)
  } else {
    @owners.follow(sheet, feed, reach, is_gone)
  }

  source = Source { sheet: @sheet, owners: @owners, feed }
  edges = FreshCopy { layout: @layout, source, sheet, owners, course, reach }.swollen_edges()
  owners.hand_over(sheet, edges)
  owners
}

// The generation that these machines make. Nothing else goes into it. It's none only if a step
// wouldn't return, which is how a proof reads the optional results of the two functions below.
pub spec fn made_by(page: Page, machines: [Machine], seed: u64) -> Generation? {
  last = machines.last() else return known_original(page)
  known_copy(try made_by(page, machines[..machines.size - 1], seed), last, seed)
}

// Returns just that generation's picture, which is quicker than following its marks.
pub fn last_sheet(page: Page, machines: [Machine], seed: u64) -> Sheet {
  claim if made_by(page, machines, seed) is some(made) { result == made.sheet }

  var sheet = page.print()
  for done, machine in machines {
    invariant if made_by(page, machines[..done], seed) is some(made) {
      made.number == done and identical(made.sheet, sheet)
    }

    sheet = machine.reproduce(sheet, random.stream(seed, done + 1))
  }

  sheet
}

fn known_original(page: Page) -> Generation? { Generation.original(page) }

fn known_copy(before: Generation, machine: Machine, seed: u64) -> Generation? {
  before.through(machine, seed)
}
