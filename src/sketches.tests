// Small sheets written as text, for tests: `#` is black, `+` is any gray and `.` is white.
import ./sheet { Sheet, black, white }

pub fn sketch(sheet: Sheet) -> List<Text> {
  List.filled_by(sheet.height, y => {
    sheet.row(y)
      .map(ink => if ink == black { "#" } else if ink == white { "." } else { "+" })
      .join("")
  })
}

// Reads a sketch, in which `+` is a light gray.
pub fn drawn(rows: [Str]) -> Sheet {
  ink = rows.flat_map(row => row.bytes.map(c => if c == '#' {
    black
  } else if c == '.' {
    white
  } else {
    60
  }))

  Sheet { width: rows[0].size, height: rows.size, ink }
}
