// The page after some number of copies. Each generation is made from the one before and one
// machine.
import random
import ./findings { Finding, compare }
import ./layout { Layout }
import ./machine { Machine }
import ./owners { Owners }
import ./page { Page }
import ./sheet { Sheet }
import ./survey { Survey, survey }
import ./turn { Turn }

pub type Generation {
  pub readonly number: Int,  // The original is 0.
  pub readonly sheet: Sheet,
  pub readonly skew: F64,  // in degrees, since the original
  pub readonly survey: Survey,
  pub readonly findings: List<Finding>,  // what this generation's machine did
  layout: Frozen<Layout>,
  owners: Owners,
}

pub fn Generation.original(page: Page) -> Generation {
  sheet = page.print()
  owners = Owners.original(page, sheet)
  layout = Frozen.of(Layout(page, sheet, owners))
  measured = survey(layout, sheet, owners, Turn(sheet.width, sheet.height, 0.0))
  Generation { number: 0, sheet, skew: 0.0, survey: measured, findings: [], layout, owners }
}

pub fn Generation.through(self, machine: Machine, seed: u64) -> Generation {
  number = @number + 1
  sheet = machine.reproduce(@sheet, random.stream(seed, number))
  is_gone = @survey.conditions.map(condition => not condition.is_visible)
  owners =
    @owners.follow(sheet, Turn(sheet.width, sheet.height, machine.skew), machine.reach(), is_gone)

  skew = @skew + machine.skew
  measured = survey(@layout, sheet, owners, Turn(sheet.width, sheet.height, skew))
  findings = compare(@survey, measured)
  Generation { number, sheet, skew, survey: measured, findings, layout: @layout, owners }
}
