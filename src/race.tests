import ./description

// Races the marks whose lines have a `?`, which is first their own weight and then each choice.
// Returns the winning weights by the marks' indexes.
fn winners(text: Str, own: F64, weights: [F64]) -> List<(Int, F64?)> {
  plan = description.parse(text.replace("?", "{own}"))
  pages = weights.map(weight => description.parse(text.replace("?", "{weight}")).page)
  var runners = List<Runner>()
  for index, mark in plan.page.marks {
    if pages[0].marks[index] == mark { continue }
    choices = List.filled_by(weights.size, at => {
      Choice { change: Change { weight: weights[at] }, mark: pages[at].marks[index] }
    })

    runners.push(Runner { index, choices })
  }

  race(plan, [1, 2, 3], edit runners)
  runners.map(runner => (runner.index, runner.choices[0].change.weight))
}

test "each mark gets its own first choice that works, or drops out" {
  page = """
    page 12 4
    box tiny at 1 1 size 0.81 0.81 width ?
    box small at 3 1 size 1 1 width ?
    dot other at 6 2 size 1
    box large at 8 1 size 2 2 width ?
    copier office spread 0.2
    """
  expect winners(page, 0.4, [0.35, 0.3, 0.25]) == [(1, 0.25), (3, 0.35)]
}

test "a choice that draws a box shut doesn't work" {
  page = "page 3 3\nbox a at 1 1 size 1 1 width ?\ncopier office spread 0.2"
  expect winners(page, 0.4, [0.5, 0.2]) == [(0, 0.2)]
}

test "the marks on a gray don't count as its shading" {
  page = """
    page 8 6
    gray pale at 1 1 size 6 4 tone ?
    line rule from 0.5 3 to 7.5 3 width 1
    copier office times 2
    """
  expect winners(page, 10.0, [20.0, 25.0]) == [(0, 25.0)]
}
