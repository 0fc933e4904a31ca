fn in_pieces(pieces: Int) -> Condition { Condition { pieces, is_visible: true, is_clogged: false } }

const gone = Condition { pieces: 0, is_visible: false, is_clogged: false }

expect damage(in_pieces(1), in_pieces(2)) == :broke(1, 2)
expect damage(in_pieces(0), in_pieces(9)) == :broke(0, 9)
expect damage(in_pieces(3), in_pieces(3)) is none
expect damage(in_pieces(12), in_pieces(5)) is none
expect damage(in_pieces(0), in_pieces(1)) is none
expect damage(in_pieces(2), in_pieces(0)) == :faded
expect damage(in_pieces(0), gone) == :disappeared
expect damage(gone, gone) is none

fn gray_in(pieces: Int, loose: Int) -> Condition {
  Condition { ..in_pieces(pieces), loose_pieces: loose }
}

expect damage(gray_in(3, 3), gray_in(4, 4)) == :broke(3, 4)
expect damage(gray_in(3, 3), gray_in(4, 3)) is none
expect damage(gray_in(4, 3), gray_in(4, 4)) is none
expect damage(gray_in(1, 0), gray_in(2, 0)) is none

fn inked(share: F64, pieces: Int = 0) -> Condition {
  Condition { ..gray_in(pieces, pieces), ink: share }
}

expect damage(inked(0.02), inked(0.0199)) == :faded_to_almost_nothing
expect damage(inked(0.2, 9), inked(0.01, 3)) == :faded_to_almost_nothing
expect damage(inked(0.2), inked(0.02)) is none
expect damage(inked(0.0199), inked(0.001)) is none
expect damage(inked(0.2), gray_in(0, 0)) is none
expect damage(inked(0.2), inked(0.01, 2)) == :broke(0, 2)
expect damage(inked(0.2, 9), inked(0.01)) == :faded
expect damage(inked(0.01), inked(0.01, 2)) == :broke(0, 2)
expect damage(inked(0.01), gone) == :disappeared

test "only what's new since the last generation is found" {
  place = Point { x: 1.0, y: 2.0 }
  before = Survey {
    conditions: [in_pieces(1), in_pieces(1), in_pieces(1)],
    contacts: [Contact { first: 0, second: 1, place }],
  }

  after = Survey {
    conditions: [in_pieces(1), Condition { ..in_pieces(1), is_clogged: true }, in_pieces(1)],
    contacts: [Contact { first: 0, second: 1, place }, Contact { first: 1, second: 2, place }],
  }

  expect compare(before, after)
    == [Finding { mark: 1, event: :clogged }, Finding { mark: 1, event: :merged(2, place) }]
  expect compare(after, after) == []
}
