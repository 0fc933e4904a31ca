// Sets a frail mark's fate beside copies of the page without it, and of the mark alone.
import random
import ./copies { generations, machine_lines }
import ./machine { Model }
import ./pictures { black_pieces }
import ./scanner
import ./sheet { Sheet, is_black, is_visible }

// Each of these puts a frail mark next to sturdy ones.
type Setting =
  | in_box
  | in_strip
  | under_rule
  | as_ground
  | beside_rule
  | across_box
  | dot_on_rule
  | tick_on_rule
  | around_gray
  | on_gray

// Returns the sturdy marks, and the frail one. `weight` is from 0 to 7.
fn marks_of(setting: Setting, weight: Int) -> (Text, Text) {
  (tone, width, size) = (5 + 4 * weight, 0.05 + 0.005 * F64(weight), 0.1 + 0.1 * F64(weight))
  (frame, top) =
    ("box a at 0.5 0.5 size 3 2 width 0.35\n", "line a from 0.5 0.9 to 3.5 0.9 width 0.5\n")
  match setting {
    :in_box => (frame, "gray frail at 0.5 0.5 size 3 2 tone {tone}\n")
    :in_strip => (
      top + "line b from 0.5 2.1 to 3.5 2.1 width 0.5\n",
      "gray frail at 0.5 0.9 size 3 1.2 tone {tone}\n",
    )
    :under_rule => (top, "gray frail at 0.5 1.25 size 3 1.2 tone {tone}\n")
    :as_ground =>
      (top + "dot b at 2 2.3 size 0.6\n", "gray frail at 0.2 0.2 size 3.6 2.6 tone {tone}\n")
    :beside_rule => (top, "line frail from 0.5 1.45 to 3.5 1.45 width {width}\n")
    :across_box => (frame, "line frail from 0.5 1.15 to 3.5 1.15 width {width}\n")
    :dot_on_rule => (top, "dot frail at 2 {1.15 + size / 2.0} size {size}\n")
    :tick_on_rule => (top, "line frail from 2 0.9 to 2 {1.3 + size} width 0.1\n")
    :around_gray =>
      ("gray a at 1.2 1 size 1.6 1 tone 65\n", "gray frail at 0.2 0.2 size 3.6 2.6 tone {tone}\n")
    :on_gray => (
      "gray a at 0.2 0.2 size 2 2.6 tone {tone}\n",
      "gray frail at 1 1 size 2.6 1 tone {tone + 15}\n",
    )
  }
}

// Adds up the ink that's more than `margin` pixels from any ink on `clear`.
fn ink_apart(sheet: Sheet, clear: Sheet, margin: Int) -> Int {
  var total = 0
  for at, ink in sheet.ink {
    if is_visible(ink) and not has_ink_near(clear, at % clear.width, at / clear.width, margin) {
      total += ink
    }
  }

  total
}

fn has_ink_near(sheet: Sheet, x: Int, y: Int, margin: Int) -> Bool {
  for dy in -margin..=margin {
    for dx in -margin..=margin {
      if is_visible(sheet.at(x + dx, y + dy)) { return true }
    }
  }

  false
}

// Keeps just the gray that looks the same on `other`. Black does, whatever has run into it.
fn where_alike(sheet: Sheet, other: Sheet) -> Sheet {
  var alike = copy sheet
  for at, ink in other.ink {
    if is_black(ink) or is_visible(u8((Int(ink) - sheet.ink[at]).abs())) { alike.ink[at] = 0 }
  }

  alike
}

// What a generation shows of a frail mark. A machine treats every page alike, so a copy of the page
// without the mark shows the others' `edges`, and a copy of the mark alone shows its `own` ink.
data Sight {
  picture: Sheet,
  edges: Sheet,
  own: Sheet,
  widest: Sheet,  // all the edges so far, laid over each other
  place: Sheet,   // the part that was drawn clear of the others, turned as the page has been
  drawn: Int,     // how much ink that part had
  is_told: Bool,  // whether it has been reported as disappeared by now
}

fn sights(setting: Setting, weight: u8, machines: Str, seed: u64) -> List<Sight> {
  (sturdy, frail) = marks_of(setting, weight % 8)
  [made, without, alone] = [sturdy + frail, sturdy, frail].map(
    marks => generations("page 4 3\n{marks}{machines}", seed)
  ) else panic("there are three pages")
  mark = made[0].survey.conditions.size - 1
  var clear_part = copy alone[0].sheet
  for at, ink in without[0].sheet.ink {
    if is_visible(ink) { clear_part.ink[at] = 0 }
  }

  var seen = List<Sight>(), is_told = false, widest = copy without[0].sheet
  for number in 1..made.size {
    for at, ink in without[number].sheet.ink { widest.ink[at] = max(widest.ink[at], ink) }
    told =
      made[number].findings.filter(finding => finding.mark == mark).map(finding => finding.event)
    if is_told { expect told == [] }
    if told.has(:disappeared) {
      expect told == [:disappeared]
      is_told = true
    }

    seen.push(Sight {
      picture: made[number].sheet,
      edges: without[number].sheet,
      own: alone[number].sheet,
      widest,
      place: scanner.skew(clear_part, made[number].course.skew),
      drawn: ink_apart(alone[0].sheet, without[0].sheet, 0),
      is_told,
    })
  }

  seen
}

fn Sight.shows_only_edges(self) -> Bool {
  not @own.ink.any(ink => is_visible(ink)) and ink_apart(@picture, @edges, 1) == 0
}

// Close in, a smudge or a few dots that have run into an edge look just like its bumps. So most of
// the mark has to be more than `margin` pixels from the edges, or some of it much farther.
fn Sight.shows_apart(self, margin: Int) -> Bool {
  apart = ink_apart(where_alike(@own, @picture), @edges, margin)
  is_mostly_apart = 2 * apart >= ink_apart(@own, @edges, 0) and 10 * apart >= @drawn
  is_mostly_apart or ink_apart(@own, @edges, 12) > 0
}

// Between the two rules, either answer will do.
test "a mark disappears when the picture shows only its neighbors, and never while it shows apart" (
  weight: u8,
  models: [Model; 3],
  seed: u8,
) {
  set_time_limit(120s)
  for setting in Setting.all {
    if setting is :dot_on_rule | :tick_on_rule { continue }  // The next test has these.
    for sight in sights(setting, weight, machine_lines(models), seed) {
      if sight.shows_only_edges() { expect sight.is_told }
      if sight.shows_apart(1) { expect not sight.is_told }
    }
  }
}

// README.md's limit for a trace that's stuck to an edge is 0.35 mm.
const limit_pixels = 7

// By README.md's limit, an edge can pass for a mark if it has scattered into loose dots, or covers
// half of its place. For a dot or a tick, one black tooth there can hold half of its ink.
fn Sight.is_plainly_gone(self, setting: Setting) -> Bool {
  has_tooth = any at, ink in @place.ink { is_black(ink) and is_black(@picture.ink[at]) }
  @shows_only_edges()
    and black_pieces(@edges) <= 2
    and 2 * ink_apart(@place, @picture, 0) > @drawn
    and not (has_tooth and setting is :dot_on_rule | :tick_on_rule)
}

test "a dot or a tick on a rule disappears once its place is bare, and never while it sticks out" (
  weight: u8,
  models: [Model; 3],
  seed: u8,
) {
  set_time_limit(120s)
  for setting in [Setting.dot_on_rule, :tick_on_rule] {
    for sight in sights(setting, weight, machine_lines(models), seed) {
      if sight.is_plainly_gone(setting) { expect sight.is_told }

      // An edge that draws back keeps the tick's foot, so the limit is from the farthest it's been.
      // Two pixels allow for the swelling that has only won that ground back.
      if ink_apart(sight.own, sight.widest, limit_pixels + 2) > 0 { expect not sight.is_told }
    }
  }
}

// A machine with every setting changed, as far as someone might to match a real one.
fn adjusted(model: Model, edit rng: random.Rng) -> Text {
  """
    {model.device} {model} skew {rng.below(11) - 5} blur {F64(rng.below(16)) / 100.0}
    dpi {100 + rng.below(500)}x{100 + rng.below(500)} threshold {25 + rng.below(51)}
    softness {rng.below(101)} grain {rng.below(81)} spread {F64(rng.below(21) - 5) / 100.0}
    """.replace("\n", " ")
}

test "on adjusted machines, a mark disappears once its place is bare, and not while it's apart" (
  weight: u8,
  models: [Model; 2],
  seed: u16,
) {
  set_time_limit(120s)
  var rng = random.new(seed)
  for setting in Setting.all {
    machines = models.map(model => adjusted(model, edit rng)).join("\n")
    for sight in sights(setting, weight, machines, seed) {
      if sight.is_plainly_gone(setting) { expect sight.is_told }
      if sight.shows_apart(limit_pixels) { expect not sight.is_told }
    }
  }
}
