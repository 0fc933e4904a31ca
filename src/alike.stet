// Finds the marks that were drawn alike, and the one weight that they should share.
import ./change { Change, billionths }
import ./page { Kind }
import ./rewrite { box_size_in, weight_in }

// Marks are alike if these are equal. The numbers are in billionths of a millimeter.
pub type Likeness = line(width: Int) | dot(size: Int) | box(width: Int, across: Int, down: Int)

// Returns the likeness of the mark that this line describes. A gray has none.
pub fn likeness_in(line: Str, kind: Kind) -> Likeness? {
  weight = billionths(weight_in(line, kind))
  match kind {
    :line => :line(weight)
    :dot => :dot(weight)
    :box => {
      (across, down) = box_size_in(line)
      :box(weight, billionths(across), billionths(down))
    }
    :gray => none
  }
}

// Returns the farthest of these weights from the drawn one, and the heavier on a tie.
fn farthest(weights: [F64], likeness: Likeness) -> F64? {
  drawn = match likeness {
    :line(weight) | :dot(weight) | :box(weight, _, _) => weight
  }

  weights.max_by(weight => ((billionths(weight) - drawn).abs(), weight))
}

// Takes each mark's likeness and the changes that were found. Returns the changes that should
// replace or join those, for just the marks that don't yet have their evened weight.
pub fn evenings(likenesses: [Likeness?], found: Map<Int, Change>) -> Map<Int, Change> {
  var sets = Map<Likeness, List<Int>>()
  for mark, likeness in likenesses {
    if likeness is some(shared) { sets.get_or_insert(shared, []).push(mark) }
  }

  var evened = Map<Int, Change>()
  for likeness, marks in sets {
    weight = farthest(marks.filter_map(mark => found.get(mark)?.weight), likeness) else continue
    for mark in marks {
      change = found.get(mark) else Change {}
      if change.weight != weight { evened[mark] = Change { ..change, weight } }
    }
  }

  evened
}
