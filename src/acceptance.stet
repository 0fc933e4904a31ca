// What makes a change acceptable, and where each rule is checked.
//
//   Rule                                          In the race    On adoption
//   The mark is one that may change               no             yes
//   It survives every try                         yes            yes
//   No mark survives fewer tries                  no             yes
//   The original keeps its traits                 the mark's     every mark's
//   No gray's damage is covered up                no             yes
//   A line or a box keeps four fifths of itself   on the page    copied alone
//   A gray's new tone leaves 5% to 95% ink        yes            no
//
// The race sifts many choices cheaply, one try at a time, so it only asks about the changed marks
// themselves. Adoption runs every try of the whole description, and has the last word. What's
// proved of the advice rests on adoption alone.
//
// A gray's ink is the one rule that adoption takes on trust. It needs more copies, and every new
// tone has already passed it in the race, since grays aren't evened.
//
// Neither checks how far a change goes, because change.stet offers none that's beyond the limits.
import ./description { Description }
import ./drafts { Draft, Drafts }
import ./generation { Generation }
import ./machine { Machine }
import ./page { Mark, Page }
import ./remains { worn_in_any_try, worn_on }
import ./traits { Traits, traits_of }

// The race's checks. Puts the `entered` marks in the page, and returns those that pass in one try.
// `traits` are those that the page had before.
pub fn passers(
  plan: Description,
  traits: [Traits],
  entered: Map<Int, Mark>,
  seed: u64,
) -> Set<Int> {
  var changed = Description { page: plan.page, machines: plan.machines }
  for index, mark in entered { changed.page.marks[index] = mark }

  original = Generation.original(changed.page)
  var passed = keeping_their_traits(entered.keys(), original, traits)
  last = drop_damaged(edit passed, original, plan.machines, seed)
  drop_worn(edit passed, last, changed)
  drop_unshaded(edit passed, plan.page, changed, seed)
  passed
}

fn keeping_their_traits(marks: [Int], original: Generation, before: [Traits]) -> Set<Int> {
  now = traits_of(original)
  Set.of(marks.filter(mark => now[mark].is_true_to(before[mark])))
}

// Returns the last generation, or an earlier one if no mark has lasted.
fn drop_damaged(
  edit passed: Set<Int>,
  take original: Generation,
  machines: [Machine],
  seed: u64,
) -> Generation {
  var latest = original
  for machine in machines {
    if passed.is_empty() { break }
    latest = latest.through(machine, seed)
    for finding in latest.findings {
      _ = passed.swap_remove(finding.mark)
      if finding.event is :merged(other, _) { _ = passed.swap_remove(other) }
    }
  }

  latest
}

// Other marks only add black, so a mark that has worn away here would also do so by itself. This
// takes the generation so that it's freed before any more are made.
fn drop_worn(edit passed: Set<Int>, take last: Generation, changed: Description) {
  for mark in worn_on(last.sheet, last.course, changed, passed.keys()) {
    _ = passed.swap_remove(mark)
  }
}

// Grays with a new tone are copied again by themselves, so that no other mark's ink can pass for
// shading.
fn drop_unshaded(edit passed: Set<Int>, before: Page, changed: Description, seed: u64) {
  retoned = passed.keys().filter(mark => changed.page.marks[mark].tone != before.marks[mark].tone)
  if retoned.is_empty() { return }

  var latest = Generation.original(changed.page.with_only(retoned))
  for machine in changed.machines { latest = latest.through(machine, seed) }
  for at, mark in retoned {
    if not is_shaded(latest, at) { _ = passed.swap_remove(mark) }
  }
}

// Says whether a gray averages 5% to 95% ink. A few specks aren't shading, and nor is black with a
// few holes. Nor is a gray that was drawn solid.
fn is_shaded(copied: Generation, gray: Int) -> Bool {
  not copied.layout.marks[gray].mark.has_solid_tone()
    and copied.survey.conditions[gray].ink is some(share)
    and 0.05 <= share <= 0.95
}

// Adoption's checks. Returns the marks that would be wronged if `next` became the latest draft.
// `changed` are the marks whose changes are new in it.
pub fn wronged_by(drafts: Drafts, next: Draft, changed: [Int]) -> List<Int> {
  claim if result.is_empty() {
    every mark, _ in next.scores {
      is_as_drawn_or_mended(drafts, next, mark) and is_no_worse(drafts, next, mark)
    }
  }

  var wronged = List<Int>()
  for mark in 0..next.scores.size {
    is_fair = is_as_drawn_or_mended(drafts, next, mark)
      and is_no_worse(drafts, next, mark)
      and next.traits[mark].is_true_to(drafts.first.traits[mark])
      and not is_covered_up(drafts, next, mark)
    if not is_fair { wronged.push(mark) }
  }

  if not wronged.is_empty() { return wronged }

  // What's left of a mark that's copied by itself doesn't depend on the others' changes.
  worn_in_any_try(next.plan, changed, drafts.seeds)
}

// A mark that has changed has to be one that may, and to survive every try.
fn is_as_drawn_or_mended(drafts: Drafts, next: Draft, mark: Int) -> Bool {
  if next.plan.page.marks[mark] == drafts.first.plan.page.marks[mark] { return true }
  (drafts.may_change_sturdy or drafts.is_weak(mark))
    and next.scores[mark].survived == drafts.seeds.size
}

fn is_no_worse(drafts: Drafts, next: Draft, mark: Int) -> Bool {
  next.scores[mark].survived >= drafts.latest.scores[mark].survived
}

// Ragged edges can mask what becomes of a narrow gray. So it isn't mended by being narrowed, and
// nor are the marks that it merged with by clogging.
fn is_covered_up(drafts: Drafts, next: Draft, mark: Int) -> Bool {
  was = drafts.latest.scores[mark]
  next.traits[mark].is_narrower_than(drafts.latest.traits[mark])
    and (was.has_clogged or next.scores[mark].survived > was.survived)
}
