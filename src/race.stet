// Finds the first of each mark's choices with which it survives every try.
//
// Marks that stand apart share each copy of the page. The seeds come round in turn, and a mark goes
// on to its next choice as soon as one fails. So none waits for another, and many take as long as
// the slowest.
import ./change { Change }
import ./description { Description }
import ./generation { Generation }
import ./page { Mark }
import ./remains { worn_on }
import ./traits { Traits, traits_of }

// A change, and the mark that it makes.
pub data Choice { change: Change, mark: Mark }

// A mark's index in the page, and the choices that it has left, best first.
pub data Runner { index: Int, choices: List<Choice> }

// Drops each runner's choices up to the first that works, and drops the runners that have none.
// It doesn't look at what a choice does to other marks, or at how far they prop it up.
pub fn race(plan: Description, seeds: [u64], edit runners: List<Runner>) {
  traits = traits_of(Generation.original(plan.page))
  var streaks = List.filled(runners.size, 0), turn = 0
  loop {
    var entered = Map<Int, Mark>()
    for at, runner in runners {
      if streaks[at] < seeds.size and runner.choices.first() is some(choice) {
        entered[runner.index] = choice.mark
      }
    }

    if entered.is_empty() { break }
    passed = passers(plan, traits, entered, seeds[turn % seeds.size])
    turn += 1
    for at, edit runner in runners {
      if passed.has(runner.index) {
        streaks[at] += 1
      } else if entered.has(runner.index) {
        _ = runner.choices.remove(0)
        streaks[at] = 0
      }
    }
  }

  runners.retain(runner => not runner.choices.is_empty())
}

// Puts these marks in the page, and returns those that hide no damage and survive one try with
// enough of themselves left.
fn passers(plan: Description, traits: [Traits], entered: Map<Int, Mark>, seed: u64) -> Set<Int> {
  var page = plan.page
  for index, mark in entered { page.marks[index] = mark }

  var latest = Generation.original(page)
  redrawn = traits_of(latest)
  var passed = Set.of(entered.keys().filter(index => redrawn[index].is_true_to(traits[index])))
  for machine in plan.machines {
    if passed.is_empty() { break }
    latest = latest.through(machine, seed)
    for finding in latest.findings {
      _ = passed.swap_remove(finding.mark)
      if finding.event is :merged(other, _) { _ = passed.swap_remove(other) }
    }
  }

  // Other marks only add black, so a mark that has worn away here would also do so by itself.
  changed = Description { page, machines: plan.machines }
  for index in worn_on(latest.sheet, latest.course, changed, passed.keys()) {
    _ = passed.swap_remove(index)
  }

  retoned = passed.keys().filter(index => page.marks[index].tone != plan.page.marks[index].tone)
  if retoned.is_empty() { return passed }

  // These are copied again by themselves, so that no other mark's ink can pass for shading.
  latest = Generation.original(page.with_only(retoned))
  for machine in plan.machines { latest = latest.through(machine, seed) }
  for at, index in retoned {
    if not latest.is_shaded(at) { _ = passed.swap_remove(index) }
  }

  passed
}
