// The claims on merges rule out a false one. These tests look for one that's missed, where two
// rules share the page with a third mark, and read the picture without the owners' help.
import ./copies { generations }
import ./findings { Finding }
import ./pictures { Pieces }

test "rules merge when black bridges the pale strip between them" {
  made = generations("""
    page 8 7
    line a from 1 2.5 to 7 2.5 width 0.6
    line b from 1 3.5 to 7 3.5 width 0.6
    gray strip at 1 2.83 size 6 0.34 tone 35
    copier worn
    """)
  expect made.map(copied => Pieces.of(copied.sheet).count()) == [2, 1]
  expect made[1].findings is [Finding { mark: 0, event: :merged(1, _) }]
}
