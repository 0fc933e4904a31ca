// The claims on clogging trust the survey. These tests try it where skew cuts a gray's corners off.
import ./copies { generations }
import ./findings { Finding }

test "a band along the top of the page clogs though skew has cut its corner off" {
  made = generations("page 30 6\ngray band at 0 0 size 30 3 tone 70\nfax standard skew 3")
  expect made[1].findings == [Finding { mark: 0, event: :clogged }]
}
