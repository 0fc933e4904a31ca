// The claims on clogging trust the survey. These tests try it where skew cuts part of a mark off.
import ./copies { faithful, generations, history }
import ./findings { Finding }
import ./pictures { inks_at }

test "a band along the top of the page clogs though skew has cut its corner off" {
  made = generations("page 30 6\ngray band at 0 0 size 30 3 tone 70\nfax standard skew 3")
  expect made[1].findings == [Finding { mark: 0, event: :clogged }]
}

test "a gray clogs just when a machine turns it black, wherever it lies and however it's turned" (
  skews: [i8; 3],
  left: u8,
  top: u8,
) {
  set_time_limit(120s)
  (x, y) = (F64(left % 4) / 2.0, F64(top % 4) / 2.0)
  for size in ["{6.0 - x} 2.5", "3.5 {5.0 - y}"] {
    made = generations(
      "page 6 5\ngray band at {x} {y} size {size} tone 70\n"
        + faithful(skews[0] % 46)
        + faithful(skews[1] % 46)
        + "fax fine skew {skews[2] % 46} grain 0"
    )
    expect made.map(copied => copied.findings)
      == [[], [], [], [Finding { mark: 0, event: :clogged }]]
  }
}

test "a strip that's too narrow for the whole rim still clogs" {
  made = generations("""
    page 8 4
    gray strip at 1 1 size 6 1.1 tone 70
    line upper from 1 1 to 7 1 width 0.6
    line lower from 1 2.1 to 7 2.1 width 0.6
    fax standard
    """)
  expect made[1].findings.has(Finding { mark: 0, event: :clogged })
}

test "a tint that has clogged stays clogged, however much its box goes on swelling" {
  expect history("""
    page 6 6
    box tick at 2.3 2.3 size 1.4 1.4 width 0.1
    gray tint at 2.3 2.3 size 1.4 1.4 tone 45
    copier dark threshold 10 softness 0 spread 0.2 times 6
    """)
    == "1 clogged, 1 merged"
}

test "a box clogs just when half of its inside is left and that's solid, at any edge of the sheet" (
  skews: [i8; 3],
  spread: u8,
) {
  set_time_limit(120s)
  machines = skews.map(skew => "copier dark skew {skew % 20} spread {F64(spread % 16) / 100.0}\n")

  // The box is 24 pixels across, and its inside is 16.
  for (x, y) in [(0, 0), (96, 0), (0, 76), (96, 76), (20, 0), (0, 20), (48, 38)] {
    made = generations(
      "page 6 5\nbox a at {F64(x) / 20.0} {F64(y) / 20.0} size 1.2 1.2 width 0.2\n{machines.join("")}"
    )
    inside = List.filled_by(16 * 16, at => (x + 4 + at % 16, y + 4 + at / 16))
    is_solid = List.filled_by(made.size, number => {
      inks = inks_at(inside, made[..=number], 0)
      inks.size >= 128 and 100 * inks.sum() >= 98 * 255 * inks.size
    })

    for number in 1..made.size {
      expect made[number].findings.has(Finding { mark: 0, event: :clogged })
        == (is_solid[number] and not is_solid[number - 1])
    }
  }
}
