// Small sheets written as text, for tests: `#` is black, `+` is any gray and `.` is white.
import ./sheet { Sheet, black, white }

pub fn sketch(sheet: Sheet) -> List<Text> {
  List.filled_by(sheet.height, y => {
    sheet.row(y)
      .map(ink => if ink == black { "#" } else if ink == white { "." } else { "+" })
      .join("")
  })
}
