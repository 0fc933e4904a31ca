// Single pages on which a mark has disappeared, or hasn't, though other marks' edges lie in its
// place. sights.tests tries the same on generated machines.
import ./copies { events_in, generations, history }
import ./findings { Finding }
import ./pictures { black_pieces }

const field = "page 7 5\nbox field at 1 1 size 5 3 width 0.35\n"
const rule = "page 7 4\nline rule from 1 1 to 6 1 width 0.5\n"

test "a mark that's skewed off the sheet disappears" {
  expect events_in(generations("page 6 6\ndot a at 0.5 0.5 size 0.6\nfax fine skew 45")[1])
    == [:disappeared]
}

test "a tint has disappeared however far its box's edge swells or blurs" {
  setting = each("spread 0.5", "blur 0.25", "dpi 60")
  expect history(field + "gray tint at 1 1 size 5 3 tone 10\ncopier light {setting}")
    == "1 disappeared"
}

test "a tint has disappeared when only the swollen edges of a line and a dot on it are left" {
  expect history("""
    page 6 5
    line slant from 1 1 to 3 4 width 0.3
    dot stop at 4.5 1.5 size 0.3
    gray tint at 0 0 size 6 5 tone 25
    copier dark spread 0.5
    fax fine
    """)
    == "2 disappeared"
}

test "a tint has disappeared when only a very coarse sensor's blocks along its box are left" {
  expect history(field + "gray tint at 1 1 size 5 3 tone 20\ncopier light dpi 30")
    == "1 disappeared"
}

test "a pale strip that two rules swell over has disappeared, and they have merged" {
  made = generations(
    rule + """
      line lower from 1 1.9 to 6 1.9 width 0.5
      gray tint at 1 1.3 size 5 0.3 tone 5
      copier dark spread 0.3
      """
  )
  expect made[1].findings.map(finding => finding.mark) == [2, 0]
  expect events_in(made[1]) is [:disappeared, :merged(1, _)]
}

test "a tint that has disappeared doesn't come back as dots on a fax that keeps every gray" {
  made = generations("""
    page 4 3
    gray tint at 0.5 0.5 size 3 2 tone 12
    copier office grain 0
    fax photo softness 100
    """)
  expect events_in(made[1]) == [:disappeared]
  expect black_pieces(made[2].sheet) == 0
}

test "a hairline in a frame disappears once, and stays gone while the frame thickens" {
  made = generations("""
    page 8 6
    box frame at 1 1 size 6 4 width 0.6
    line hair from 1 3 to 7 3 width 0.06
    fax standard
    copier dark times 3
    """)
  expect made.map(copied => copied.findings)
    == [[], [Finding { mark: 1, event: :disappeared }], [], [], []]
}

test "a hairline whose ends its box swells over has disappeared, and hasn't broken" {
  expect history(field + "line hair from 1 2.5 to 6 2.5 width 0.05\nfax standard spread 0.5")
    == "1 disappeared"
}

test "a hairline that ends on a dark gray doesn't live on as the gray's edge" {
  expect history("""
    page 5 5
    gray band at 1 1 size 3 1.5 tone 70
    line hair from 2.5 2.5 to 2.5 4.5 width 0.05
    fax fine spread 0.1
    """)
    == "1 disappeared"
}

test "a tick through a rule doesn't live on as the rule's edge" {
  bare = "page 4 3\nline rule from 0.5 1.5 to 3.5 1.5 width 0.5\n"
  made = ["line tick from 2 1.2 to 2 1.8 width 0.08\n", ""].map(
    tick => generations("{bare}{tick}fax fine")[1]
  )
  expect made[0].sheet == made[1].sheet
  expect made[0].findings == [Finding { mark: 1, event: :disappeared }]
}

test "a dot on a rule has disappeared once the edge is straight, and not while it sticks out" {
  expect history(rule + "dot bump at 3 1.3 size 0.1\nfax fine spread 0.2") == "1 disappeared"
  expect history(rule + "dot bump at 3 1.38 size 0.3\ncopier office times 2") == ""
}

test "a narrow strip hasn't disappeared while it's faint, or dots" {
  strip = rule + "line lower from 1 2.1 to 6 2.1 width 0.5\ngray tint at 1 1 size 5 1.1 "
  expect history(strip + each("tone 35\ncopier light", "tone 15\nfax photo")) == ""
}

test "a gray that fills the gap between two thin rules doesn't pass for their edges" {
  expect history("""
    page 4 3
    line upper from 0.5 1 to 3.5 1 width 0.15
    line lower from 0.5 1.5 to 3.5 1.5 width 0.15
    gray strip at 0.5 1 size 3 0.5 tone 45
    copier dark
    fax photo
    """)
    == ""
}

test "a hairline that runs close to its box hasn't disappeared while it shows" {
  expect history(field + "line hair from 1 1.6 to 6 1.6 width 0.05\ncopier light") == "1 faded"
}

test "a line doesn't pass for the edge of the patchy tint that it's on" {
  expect history("""
    page 7 4
    gray tint at 0 0 size 7 4 tone 18
    line heavy from 1 2 to 6 2 width 0.8
    line slant from 1 1.2 to 6 2.8 width 0.15
    copier dark
    copier office
    """)
    == ""
}
