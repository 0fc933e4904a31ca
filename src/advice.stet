// Puts the mends into words.
import unicode
import ./page { Mark }

// What's said of a weak mark. `survived` counts the tries of the page as it was drawn.
pub data Advice { mark: Mark, survived: Int }

pub fn listing(advice: [Advice], tries: Int) -> Text {
  if advice.is_empty() { return "\nMends\n  nothing to mend\n" }

  rows = advice.map(given => {
    row: List<Text> = ["  {given.mark.name}", "survived {given.survived} of {tries}, no mend found"]
    row
  })

  "\nMends\n{unicode.format_table(rows, [])}"
}
