// A mark that has disappeared can leave specks behind, which mustn't become another mark's pieces.
import ./copies { generations }
import ./findings { Finding }

// This machine changes no pixel that can be seen.
const perfect = "copier office skew 0 blur 0 threshold 50 softness 100 grain 0 spread 0\n"

test "the last specks of a gray that has disappeared don't break the rule beside them" {
  made = generations("""
    page 8 5
    line a from 1 1 to 7 1 width 0.5
    line b from 1 2 to 7 2 width 0.5
    gray strip at 1 1 size 6 1.3 tone 20
    fax photo spread -0.05 grain 0
    {each(perfect, "copier office")}
    """)
  expect made[1].findings == [Finding { mark: 2, event: :disappeared }]
  expect made[2].findings == []
}
