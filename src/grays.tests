// Sets what's said of a gray beside the part of it that can be seen. That part is read from the
// original's picture, one pixel at a time.
import ./copies { faithful, generations, history, machine_lines }
import ./findings { Event }
import ./generation { Generation }
import ./machine { Model }
import ./pictures { inks_at }
import ./sheet { Sheet, ink_of, is_black }

type Cover = nothing | banner | panel | frame | rules | blot

// A gray that runs from x = 0.2 to `right`, and the darker marks on it. `size` is from 0 to 1.
fn covered_gray(cover: Cover, tone: Int, right: F64, size: F64) -> Text {
  hidden = right - 1.3 - size
  marks = match cover {
    :nothing => ""
    :banner => "gray a at 0 0 size {hidden} 4.2 tone 100\n"
    :panel => "gray a at 0 0 size {hidden} 3.5 tone {tone + 15}\n"
    :frame => "box a at 0.2 0.2 size {right - 0.2} 3.8 width {0.2 + size / 2.0}\n"
    :rules => "line a from 0 0.5 to {right} 1 width 0.5\nline b from 1 0 to {1.0 + size} 4.2\n"
    :blot => "dot a at 1.5 1.5 size {0.5 + 2.0 * size}\n"
  }

  "page {right + 0.2} 4.2\ngray tint at 0.2 0.2 size {right - 0.2} 3.8 tone {tone}\n{marks}"
}

// Says whether the picture has just this ink within `rim` pixels of a place.
fn is_even_around(sheet: Sheet, x: Int, y: Int, ink: u8, rim: Int) -> Bool {
  for dy in -rim..=rim {
    for dx in -rim..=rim {
      if dx * dx + dy * dy <= rim * rim and sheet.at(x + dx, y + dy) != ink { return false }
    }
  }

  true
}

// Returns the original's pixels that show this tone, less a rim of so many pixels.
fn pixels_of(original: Sheet, tone: Int, rim: Int) -> List<(Int, Int)> {
  ink = ink_of(F64(tone) / 100.0)
  List
    .filled_by(original.ink.size, at => (at % original.width, at / original.width))
    .filter(((x, y)) => original.at(x, y) == ink and is_even_around(original, x, y, ink, rim))
}

// The gray's share of ink is between these, if its rim is within a pixel of 0.35 mm.
data Share { least: F64, most: F64 }

fn shares(made: [Generation], tone: Int) -> List<Share> {
  (outer, inner) = (pixels_of(made[0].sheet, tone, 6), pixels_of(made[0].sheet, tone, 8))
  List.filled_by(made.size, number => {
    (all, sure) = (inks_at(outer, made[..=number], 6), inks_at(inner, made[..=number], 8))
    (least, most) = (F64(255 * sure.size), F64(255 * all.size))
    Share {
      least: max(F64(sure.sum()) / most, 1.0 - (most - F64(all.sum())) / least),
      most: min(F64(all.sum()) / least, 1.0 - (least - F64(sure.sum())) / most),
    }
  })
}

fn Generation.said_of_gray(self) -> List<Event> {
  @findings.filter(finding => finding.mark == 0).map(finding => finding.event)
}

test "a gray clogs just when the part that shows turns solid, however much of it is covered" (
  weight: u8,
  size: u8,
  models: [Model; 2],
  seed: u8,
) {
  set_time_limit(120s)
  tone = 45 + weight % 40
  for cover in Cover.all {
    right = if cover is :banner | :panel { 30.0 } else { 4.5 }
    page = covered_gray(cover, tone, right, F64(size % 16) / 16.0)
    made = generations(page + machine_lines(models), seed)
    seen = shares(made, tone)
    for number in 1..made.size {
      (was, now) = (seen[number - 1], seen[number])
      is_listed = made[number].said_of_gray().has(:clogged)
      if was.most < 0.98 and now.least >= 0.98 { expect is_listed }
      if was.least >= 0.98 or now.most < 0.98 { expect not is_listed }
    }
  }
}

test "a gray is listed once when the part that shows falls under 2% ink, whatever is on it" (
  weight: u8,
  size: u8,
  model: Model,
  seed: u8,
) {
  set_time_limit(120s)
  tone = 15 + weight % 20
  for cover in Cover.all {
    page = covered_gray(cover, tone, 6.0, F64(size % 16) / 16.0)
    made = generations(page + machine_lines([:office, model, :office, :office]), seed)
    seen = shares(made, tone)
    for number in 1..made.size {
      (was, now) = (seen[number - 1], seen[number])
      said = made[number].said_of_gray().filter(event => event is not :clogged | :merged(_, _))
      if not made[number - 1].survey.conditions[0].is_visible {
        expect said == []
      } else if was.least >= 0.02 and now.most < 0.02 {
        expect said.size == 1
      } else if was.most < 0.02 or now.least >= 0.02 {
        expect said.all(event => event is :broke(_, _) | :faded | :disappeared)
      }
    }
  }
}

test "a thin bar that two faxes have shifted hasn't faded to almost nothing" {
  made = generations("page 11 5\ngray a at 1.65 1.21 size 1 0.15 tone 100\nfax standard times 2")
  expect made[2].survey.conditions[0].ink == 0.0
    and made[2].sheet.ink.count(ink => is_black(ink)) == 50
  expect made[2].findings == []
}

test "a tint that has faded to almost nothing is still followed" {
  expect history("page 24 12\ngray band at 3 3 size 18 6 tone 25\ncopier office times 5")
    == "4 faded, 5 disappeared"
}

test "a tint is judged without the part that skew has taken off the sheet" {
  expect history("page 16 3\ngray pale at 0 0 size 16 3 tone 5\n{faithful(skew: 45)}") == ""
}
