// Puts the mends into words.
import unicode
import ./change { Change, weight_name }
import ./page { Mark }

pub type Remedy = changed(Change) | other_changes | not_found

// What's said of a weak or an evened mark. The mark, its weight and the tries that it survived are
// as drawn.
pub data Advice { index: Int, mark: Mark, weight: F64, survived: Int, remedy: Remedy }

fn Advice.remedy_text(self) -> Text {
  match @remedy {
    :not_found => "no mend found"
    :other_changes => "mended by other changes"
    :changed(change) => {
      var parts = List<Text>()
      if change.weight is some(weight) {
        parts.push("{weight_name(@mark.kind)} {@weight} to {weight}")
      }

      if change.move is some(move) { parts.push("moved {move.direction} {move.mm}") }
      parts.join(", ")
    }
  }
}

pub fn listing(advice: [Advice], tries: Int) -> Text {
  if advice.is_empty() { return "\nMends\n  nothing to mend\n" }

  rows = advice.map(given => {
    row: List<Text> = [
      "  {given.mark.name}",
      "survived {given.survived} of {tries}, {given.remedy_text()}",
    ]
    row
  })

  "\nMends\n{unicode.format_table(rows, [])}"
}
