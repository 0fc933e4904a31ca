import ./copies { faithful, generations }

test "a gray is shaded from 5% to 95% ink, by the part that has stayed on the sheet" {
  copier = faithful(each(0, 30))
  expect [5.5, 50.0, 94.5, 95.5, 100.0].map(tone => {
    is_shaded(generations("page 6 5\ngray band at 0 0 size 6 2.5 tone {tone}\n{copier}")[1], 0)
  }) == [true, true, true, false, false]
}

test "a gray that has survived as a faint trace isn't shaded" {
  last = generations("page 8 6\ngray pale at 1 1 size 6 4 tone 20\ncopier office times 2")[2]
  expect last.survey.conditions[0].is_visible and not is_shaded(last, 0)
}
