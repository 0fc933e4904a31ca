import ./copies { generations, machine_lines, times_survived }
import ./description
import ./machine { Model }

expect seeds_from(11, 3) == [11, 12, 13]
expect seeds_from(u64.max_value(), 2) == [u64.max_value(), 0]

test "a mark survives a try just when that seed's summary says so" (models: [Model; 2], seed: u8) {
  text = """
    page 3 2.5
    line a from 0.2 0.5 to 2.8 0.5 width 0.15
    line b from 0.2 0.9 to 2.8 0.9
    dot hidden at 1 0.9 size 0.1
    gray c at 0.5 1.5 size 2 0.6 tone 45

    """
    + machine_lines(models)
  (plan, seeds) = (description.parse(text), seeds_from(seed, 3))
  expect generations(text)[0].survey.conditions.map(condition => condition.is_visible)
    == [true, true, false, true]
  expect scores(plan.page, plan.machines, seeds).map(score => score.survived)
    == times_survived(text, seeds)
}
