import ./description

test "links each generation, outlines its findings where the skew put them, and escapes names" {
  page = description.parse("page 56 56\nbox '<a> & b' at 10 10 size 10 5").page
  picture = overview(page, [
    Entry { number: 0, machine: none, skew: 0.0, findings: [] },
    Entry {
      number: 1,
      machine: none,
      skew: 90.0,
      findings: [Finding { mark: 0, event: :disappeared }],
    },
  ])
  expect picture.contains(`href="./generation-00.svg"`)
    and picture.contains(`href="./generation-01.svg"`)
  expect picture.contains(`points="464.0,96.0 464.0,204.0 406.0,204.0 406.0,96.0"`)
  expect picture.contains("&lt;a&gt; &amp; b disappeared")
}
