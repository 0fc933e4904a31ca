import ./description
import ./machine { Model }
import ./shape { Point }

const marks: List<Mark> = description.parse("""
  page 9 9
  line rule from 1 1 to 8 1
  box "tick box" at 1 2 size 2 2
  gray shade at 4 4 size 2 2 tone 60
  dot é at 7 7 size 1
  dot twin at 7 7 size 1
  """).page.marks

fn entry(number: Int, events: [(Int, Event)]) -> Entry {
  findings = events.map(((mark, event)) => Finding { mark, event })
  Entry { number, machine: Model.fine.machine(), skew: 0.0, findings }
}

fn history() -> List<Entry> {
  [
    entry(1, [(0, :broke(1, 3)), (2, :broke(0, 40)), (0, :merged(1, Point { x: 1.26, y: 2.0 }))]),
    entry(2, []),
    entry(3, [(0, :broke(3, 4)), (1, :clogged), (2, :clogged)]),
    entry(4, [(0, :faded)]),
    entry(5, [(0, :disappeared)]),
  ]
}

expect history().map(past => past.section(marks)).join("") == """
  Generation 1: fax fine
    rule broke into 3 pieces (it had 1)
    shade broke into 40 pieces
    rule merged with tick box, near (1.3, 2.0)
  Generation 2: fax fine
    no new damage
  Generation 3: fax fine
    rule broke into 4 pieces (it had 3)
    tick box clogged shut
    shade clogged to solid black
  Generation 4: fax fine
    rule faded, and has no black left
  Generation 5: fax fine
    rule disappeared

  """

expect summary(marks, [false, false, false, false, true], history()) == """

  Summary
    rule      broke in 1, merged in 1, faded in 4, disappeared in 5
    tick box  merged in 1, clogged in 3
    shade     broke in 1, clogged in 3
    é         survived
    twin      not visible in the original

  """
