// The claims on clogging trust the survey. These tests try it where skew cuts a gray's corners off.
import ./copies { generations }
import ./findings { Finding }

test "a band along the top of the page clogs though skew has cut its corner off" {
  made = generations("page 30 6\ngray band at 0 0 size 30 3 tone 70\nfax standard skew 3")
  expect made[1].findings == [Finding { mark: 0, event: :clogged }]
}

// This only turns the page.
fn faithful(skew: Int) -> Text {
  "copier office skew {skew} blur 0 threshold 50 softness 100 grain 0 spread 0\n"
}

test "a gray clogs just when a machine turns it black, wherever it lies and however it's turned" (
  skews: [i8; 3],
  left: u8,
  top: u8,
) {
  set_time_limit(120s)
  (x, y) = (F64(left % 4) / 2.0, F64(top % 4) / 2.0)
  for size in ["{6.0 - x} 2.5", "3.5 {5.0 - y}"] {
    made = generations(
      "page 6 5\ngray band at {x} {y} size {size} tone 70\n"
        + faithful(skews[0] % 46)
        + faithful(skews[1] % 46)
        + "fax fine skew {skews[2] % 46} grain 0"
    )
    expect made.map(copied => copied.findings)
      == [[], [], [], [Finding { mark: 0, event: :clogged }]]
  }
}
