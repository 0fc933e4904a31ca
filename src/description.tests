fn mistake_in(text: Str) -> Text {
  _ = parse(text) catch e { return "{e.line_number}: {e.message}" }
  "no mistake"
}

test "reads each kind of mark, past comments and blank lines" {
  page = parse("""
    # A form
    page 30 20.01

    line "sign here" from 1 2 to 3 4 width 0.1  # thin
    box tick at 5 6 size 7 8
    dot stop at 9 10 size 0.5
    gray shade at 0 0 size 30 2 tone 25
    """).page
  expect (page.width, page.height) == (600, 401)
  expect page.marks == [
    Mark {
      name: "sign here",
      kind: :line,
      shape: :stroke(Point { x: 1.0, y: 2.0 }, Point { x: 3.0, y: 4.0 }, 0.1),
    },
    Mark {
      name: "tick",
      kind: :box,
      shape: :frame(Rect { left: 5.0, top: 6.0, right: 12.0, bottom: 14.0 }, 0.25),
    },
    Mark { name: "stop", kind: :dot, shape: :disc(Point { x: 9.0, y: 10.0 }, 0.5) },
    Mark {
      name: "shade",
      kind: :gray,
      shape: :area(Rect { left: 0.0, top: 0.0, right: 30.0, bottom: 2.0 }),
      tone: 0.25,
    },
  ]
}

expect parse("\u{feff}page letter\r\n").page.width == 4318
expect mistake_in("page 1.2 1.2\nbox edge at 0.1 0.1 size 1.1 1.1") == "no mistake"

test "a mistake in the page is named" {
  expect mistake_in("# nothing") == `1: expected "page", but the file is empty`
  expect mistake_in("\ndot a at 1 1 size 1") == `2: expected "page", but found "dot"`
  expect mistake_in("page 451 9")
    == `1: expected a3, a4, a5, a6, letter or a width from 1 to 450, but found "451"`
  expect mistake_in("page a4 wide") == `1: expected the end of the line, but found "wide"`
}

test "a mistake in a mark is named" {
  for (line, message) in [
    ("dot 'a at 1 1", "a quote isn't closed, or the line ends in a backslash"),
    ("dot '' at 1 1 size 1", `expected a name, but found ""`),
    ("dot b at 10 1 size 1", `expected an x from 0 to 9, but found "10"`),
    ("dot b at 1 nan size 1", `expected a y from 0 to 8, but found "nan"`),
    ("dot b at 1 1", `expected "size", but found the end of the line`),
    ("dot a at 2 2 size 1", `another mark is named "a"`),
    ("line b from 1 1 to 1 1", "the line is shorter than 0.05 mm"),
    ("line b from 1 1 to 2 2 width 0", `expected a width from 0.05 to 450, but found "0"`),
    ("box b at 5 5 size 5 1", "the mark runs off the page"),
    ("gray b at 1 1 size 1 1 tone 101", `expected a percentage from 5 to 100, but found "101"`),
  ] {
    expect mistake_in("page 9 8\ndot a at 1 1 size 1\n{line}") == "3: {message}"
  }
}

test "reads machines in order, each with its own settings" {
  machines = parse("""
    page a6
    fax fine times 2 dpi 100x50
    copier worn skew -2 blur 0.2 dpi 75 threshold 60 softness 10 grain 0 spread -0.1
    """).machines
  fax = Machine { ..Model.fine.machine(), dpi_across: 100, dpi_down: 50 }
  copier = Machine {
    device: :copier,
    model: "worn",
    skew: -2.0,
    blur: 0.2,
    dpi_across: 75,
    dpi_down: 75,
    threshold: 60.0,
    softness: 10.0,
    grain: 0.0,
    spread: -0.1,
  }

  expect machines == [fax, fax, copier]
}

test "a mistake in a machine is named" {
  for (line, message) in [
    ("printer", `expected line, box, dot, gray, fax or copier, but found "printer"`),
    ("fax worn", `expected a model of fax (standard, fine, photo), but found "worn"`),
    ("fax fine skew 1 skew 2", "skew is given twice"),
    ("fax fine blur -1", `expected millimeters from 0 to 1, but found "-1"`),
    (
      "fax fine dpi 200x",
      `expected a dpi from 25 to 2400, such as 300 or 204x98, but found "200x"`,
    ),
    ("fax fine times 0", `expected a count from 1 to 1000, but found "0"`),
    (
      "fax fine hue 3",
      `expected a setting (skew, blur, dpi, threshold, softness, grain, spread, times), but found "hue"`,
    ),
  ] {
    expect mistake_in("page a6\n{line}") == "2: {message}"
  }
}

test "a mistake on any line is refused with that line's number, however lines end" {
  var lines: List<Text> = [
    "# A card",
    "",
    "page 9 8",
    "dot a at 1 1 size 1",
    "  ",
    "fax fine times 3",
    "# Next",
    "copier dark",
  ]
  at = each(0..=lines.size)
  lines.insert(at, each("dot b at 1", "fax fine 'open", "fax fine skew 46"))
  expect mistake_in(lines.join(each("\n", "\r\n"))).starts_with("{at + 1}: ")
}

// Whatever is left has to be refused as a mistake, or be printed without a panic.
test "a damaged description never panics" (position: u8, damage: u8) {
  var text = copy """
    page 3 2.5
    line a from 0 1 to 3 1 width 0.1
    box b at 1 1 size 1 1
    dot c at 2 2 size 0.5
    gray d at 0 0 size 1 1 tone 50
    fax fine dpi 99x99 times 2
    """.bytes
  text[Int(position) % text.size] = damage
  description = parse(text.utf8_lossy()) catch _ { return }
  expect description.page.print().width == description.page.width
}
