// A mark that has disappeared can leave specks behind, which mustn't become another mark's pieces.
import ./copies { faithful, generations, machine_lines }
import ./description
import ./findings { Finding }
import ./machine { Model }

test "the last specks of a gray that has disappeared don't break the rule beside them" {
  made = generations("""
    page 8 5
    line a from 1 1 to 7 1 width 0.5
    line b from 1 2 to 7 2 width 0.5
    gray strip at 1 1 size 6 1.3 tone 20
    fax photo spread -0.05 grain 0
    {each(faithful(), "copier office")}
    """)
  expect made[1].findings == [Finding { mark: 2, event: :disappeared }]
  expect made[2].findings == []
}

test "a copy that changes nothing breaks nothing" (models: [Model; 2], weight: u8, seed: u8) {
  set_time_limit(120s)
  machine = description.parse("page 1 1\n{faithful()}").machines[0]
  rules = "page 4 2.5\nline a from 0.3 0.6 to 3.7 0.6 width 0.5\nline b from 0.3 1.6 to 3.7 1.6 width 0.5\n"
  for frail in [
    "gray strip at 0.3 0.6 size 3.4 1 tone {15 + weight % 16}\n",
    "gray ground at 0.2 0.2 size 3.6 1.8 tone {10 + weight % 30}\n",
    "line hair from 0.3 1 to 3.7 1.2 width {0.05 + F64(weight % 8) / 100.0}\n",
  ] {
    for rough in ["fax photo spread -0.05\n", "fax photo blur 0.12\n"] {
      for copied in generations(rules + frail + rough + machine_lines(models), seed) {
        again = copied.through(machine, seed)
        expect again.sheet.ink.map(ink => ink >= 128) == copied.sheet.ink.map(ink => ink >= 128)
        expect again.findings.filter(finding => finding.event is :broke(_, _)) == []
      }
    }
  }
}
