import ./description

fn crowded(text: Str, leeways: [F64]) -> List<List<Int>> {
  crowds(description.parse(text), leeways).map(others => others.keys().sorted())
}

const marks = """
  page 20 20
  box border at 1 1 size 18 18
  dot middle at 10 10 size 1
  line beside from 12.5 10 to 18 10
  gray below at 5 14 size 5 2 tone 50

  """

test "a box doesn't crowd what's well inside it" {
  expect crowded(marks + "copier office", [0.0, 0.0, 0.0, 0.0]) == [[2], [], [0], []]
}

test "marks crowd from farther off if they may change, or the machines swell them" {
  expect crowded(marks + "copier office", [0.0, 1.25, 0.0, 0.0]) == [[2], [2], [0, 1], []]
  expect crowded(marks + "copier dark times 10", [0.0, 0.0, 0.0, 0.0]) == [[2], [2], [0, 1], []]
}
