// Evens the weights of a page whose mends have been found.
import ./alike { evenings, likeness_in }
import ./blame { adopt_what_works }
import ./change { Change }
import ./crowds { crowds }
import ./drafts { Drafts }

// Gives marks that were drawn alike the same weight, apart from those with which the advice would
// be false or do harm.
pub fn even_out(edit drafts: Drafts) {
  // The harm would be to lose a mend that had been found.
  claim drafts.follows(old drafts)

  marks = List.filled_by(drafts.first.scores.size, mark => mark)
  likenesses = marks.map(mark => likeness_in(drafts.line_of(mark), drafts.kind_of(mark)))
  wanted = evenings(likenesses, drafts.changes)
  if wanted.is_empty() { return }

  // No edge moves farther than its mark's weight changes.
  leeways = marks.map(mark => {
    weight = wanted.get(mark)?.weight else return 0.0
    (weight - drafts.latest.plan.page.marks[mark].shape.thickness()).abs()
  })

  crowding = crowds(drafts.latest.plan, leeways)
  _ = adopt_what_works(edit drafts, crowding, wanted)

  // A mark may have been withdrawn for a neighbor's fault, so those that are left take turns.
  from_last = wanted.map((mark, change) => (mark, change)).sorted_by(((mark, _)) => -mark)
  var refused = Set<Int>()
  loop {
    var turn = Map<Int, Change>()
    for (mark, change) in from_last {
      if refused.has(mark) or drafts.changes.get(mark) == change { continue }
      if not crowding[mark].any(other => turn.has(other)) { turn[mark] = change }
    }

    if turn.is_empty() { return }
    refused.add_all(adopt_what_works(edit drafts, crowding, turn))

    // A change may be what the marks around it needed. No mark is evened twice, so this ends.
    for mark, change in turn {
      if drafts.changes.get(mark) != change { continue }
      for other in crowding[mark] { _ = refused.swap_remove(other) }
    }
  }
}
