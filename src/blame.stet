// Adopts as many of some changes as it can, and finds which are to blame when they're refused.
import ./change { Change }
import ./drafts { Drafts }

// Withdraws changes until the rest can be adopted. Returns the marks that were found to blame,
// which may not be all that were withdrawn.
pub fn adopt_what_works(
  edit drafts: Drafts,
  crowding: [Set<Int>],
  changes: Map<Int, Change>,
) -> Set<Int> {
  claim drafts.follows(old drafts)

  var proposed = copy changes, refused = Set<Int>()
  while not proposed.is_empty() {
    wronged = drafts.adopt(proposed.map((mark, change) => (mark, change)))
    if wronged.is_empty() { break }

    // Where several could be to blame, half of them wait. The first in the file never does, so
    // some choice is always adopted or refused.
    var withdrawn = Set<Int>()
    for mark in wronged {
      suspects = suspects_in(proposed, mark, crowding[mark]).sorted()
      if suspects is [only] { refused.add(only) }
      withdrawn.extend(suspects[suspects.size / 2..])
    }

    proposed.retain((mark, _) => not withdrawn.has(mark))
  }

  refused
}

// Returns the marks whose changes may have wronged this one.
fn suspects_in(proposed: Map<Int, Change>, wronged: Int, crowd: Set<Int>) -> List<Int> {
  if proposed.has(wronged) { return [wronged] }
  near = crowd.keys().filter(other => proposed.has(other))
  if near.is_empty() { proposed.keys() } else { near }
}
