// Finds the first of each mark's choices with which it survives every try.
//
// Marks that stand apart share each copy of the page. The seeds come round in turn, and a mark goes
// on to its next choice as soon as one fails. So none waits for another, and many take as long as
// the slowest.
import ./acceptance { passers }
import ./change { Change }
import ./description { Description }
import ./generation { Generation }
import ./page { Mark }
import ./traits { traits_of }

// A change, and the mark that it makes.
pub data Choice { change: Change, mark: Mark }

// A mark's index in the page, and the choices that it has left, best first.
pub data Runner { index: Int, choices: List<Choice> }

// Drops each runner's choices up to the first that works, and drops the runners that have none.
// A choice that works here may still be refused on adoption, as acceptance.stet explains.
pub fn race(plan: Description, seeds: [u64], edit runners: List<Runner>) {
  traits = traits_of(Generation.original(plan.page))
  var streaks = List.filled(runners.size, 0), turn = 0
  loop {
    var entered = Map<Int, Mark>()
    for at, runner in runners {
      if streaks[at] < seeds.size and runner.choices.first() is some(choice) {
        entered[runner.index] = choice.mark
      }
    }

    if entered.is_empty() { break }
    passed = passers(plan, traits, entered, seeds[turn % seeds.size])
    turn += 1
    for at, edit runner in runners {
      if passed.has(runner.index) {
        streaks[at] += 1
      } else if entered.has(runner.index) {
        _ = runner.choices.remove(0)
        streaks[at] = 0
      }
    }
  }

  runners.retain(runner => not runner.choices.is_empty())
}
