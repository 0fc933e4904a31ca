import random
import ./description
import ./machine { Model }
import ./sketches { drawn }

// Marks are lettered from `a`.
fn lettered(owners: Owners) -> List<Text> {
  List.filled_by(owners.height, y => {
    List
      .filled_by(owners.width, x => if owners.at(x, y) is some(mark) {
        "{Char(u8(97 + mark))}"
      } else {
        "."
      })
      .join("")
  })
}

fn of_letters(rows: [Str]) -> Owners {
  labels = rows.flat_map(row => row.bytes.map(c => if c == '.' {
    unlabeled
  } else {
    u32(first_mark + Int(c) - 97)
  }))

  Owners { width: rows[0].size, height: rows.size, labels }
}

fn followed(
  before: [Str],
  after: [Str],
  degrees: F64 = 0.0,
  is_gone: [Bool] = [false, false],
) -> List<Text> {
  sheet = drawn(after)
  lettered(of_letters(before).follow(sheet, Turn(sheet.width, sheet.height, degrees), 0.1, is_gone))
}

test "the darkest mark owns a pixel of the original, or the first of equals" {
  page = description.parse("""
    page 1 1
    gray a at 0 0 size 0.5 0.05 tone 20
    gray b at 0.1 0 size 0.2 0.05 tone 90
    gray c at 0.2 0 size 0.2 0.05 tone 90
    """).page
  expect lettered(Owners.original(page, page.print()))[0] == "aabbbbccaa.........."
}

test "marks that grow together share the gap" {
  expect followed(["a....b"], ["######"]) == ["aaabbb"]
}

test "new ink goes to the mark that it's joined to, though another was nearer" {
  expect followed(["a...bb"], ["####.#"]) == ["aaaa.b"]
}

test "ink that moved clear of its mark still belongs to it, unless it's out of reach" {
  expect followed(["a......b......."], [".##..#.......##"]) == [".aa..b........."]
}

test "owners turn with the page" {
  expect followed(["aa.b", "....", "....", "...."], ["...#", "...#", "....", "...#"], 90.0)
    == ["...a", "...a", "....", "...b"]
}

test "a mark that's gone gives up its stub" {
  expect followed(["aabb"], ["###."], is_gone: [false, true]) == ["aaa."]
}

test "a mark that's gone leaves its loose specks to nobody, however near another is" {
  var owners = of_letters(["aabb.bb."])
  owners.disown_specks(drawn(["####.##."]), [false, true])
  (sheet, turn) = (drawn(["####+###"]), Turn(8, 1, 0.0))
  for _ in 0..2 {
    owners = owners.follow(sheet, turn, 0.3, [false, true])
    expect lettered(owners)[0].starts_with("aaaa") and lettered(owners)[0].ends_with("...")
  }
}

test "all of a lone mark's ink stays its own" (model: Model, seed: u8, size: u8) {
  page = description.parse("page 2 2\ndot a at 1 1 size {0.1 + F64(size) / 500.0}").page
  (original, machine) = (page.print(), model.machine())
  copied = machine.reproduce(original, random.new(seed))
  owners = Owners.original(page, original)
    .follow(copied, Turn(copied.width, copied.height, machine.skew), machine.reach(), [false])
  for at, ink in copied.ink { expect (owners.at(at % 40, at / 40) == 0) == is_visible(ink) }
}

// The sheet has one row, and each patch is given by its columns.
fn handed_over(letters: Str, ink: Str, patches: [List<Int>]) -> Text {
  var owners = of_letters([letters])
  owners.hand_over(drawn([ink]), patches.map(patch => patch.map(x => Pixel { x: u16(x), y: 0 })))
  lettered(owners)[0]
}

test "a patch goes to the nearest black that it's joined to, and never to gray" {
  expect handed_over("abbbbb", "####+#", [[1, 2, 3]]) == "aaaabb"
  expect handed_over("abbbbc", "######", [[1, 2, 3, 4]]) == "aaaccc"
}

test "a loose speck goes whole to the mark of its largest patch" {
  expect handed_over("aaabbbb", "#+###+#", [[2], [3, 4]]) == "aabbbbb"
  expect handed_over("aaaabbb", "#+###+#", [[2, 3], [4]]) == "aaaaabb"
}
