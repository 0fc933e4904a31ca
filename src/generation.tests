// These tests set the findings beside the pictures, which they read without the owners' help.
import ./copies { faithful, generations, machine_lines }
import ./description
import ./findings { Event }
import ./machine { Model }
import ./pictures { Pieces }
import ./report { verdict_of }
import ./scanner
import ./shape { Point, pixel_at }
import ./sheet { is_black, is_visible }

fn black_pieces(sheet: Sheet) -> Int { Pieces.of(sheet).count() }

fn Generation.events(self) -> List<Event> { @findings.map(finding => finding.event) }

test "a lone line breaks or disappears just when the pictures show it" (
  models: [Model; 3],
  weight: u8,
  slope: u8,
  seed: u8,
) {
  set_time_limit(120s)
  made = generations(
    "page 4 1.5\nline a from 0.4 0.5 to 3.6 {0.5 + F64(slope) / 500.0} width {0.08 + F64(weight % 16) / 80.0}\n"
      + machine_lines(models),
    seed,
  )
  for number in 1..made.size {
    (before, after) = (made[number - 1].sheet, made[number].sheet)
    (was, now) = (black_pieces(before), black_pieces(after))
    (had_ink, has_ink) =
      (before.ink.any(ink => is_visible(ink)), after.ink.any(ink => is_visible(ink)))
    var expected = List<Event>()
    if now > max(was, 1) { expected.push(:broke(was, now)) }
    if had_ink and not has_ink { expected.push(:disappeared) }
    if was > 0 and now == 0 and has_ink { expected.push(:faded) }
    expect made[number].events() == expected
  }
}

test "two dots merge just when the picture shows one piece" (model: Model, gap: u8, seed: u8) {
  set_time_limit(120s)
  made = generations(
    "page 2 3\ndot a at 1 0.8 size 1\ndot b at 1 {1.9 + F64(gap % 16) / 50.0} size 1\n"
      + machine_lines([model, :dark]),
    seed,
  )
  for number in 1..made.size {
    (was, now) = (black_pieces(made[number - 1].sheet), black_pieces(made[number].sheet))
    has_merged = made[number].events().any(event => event is :merged(1, _))
    if was == 2 and now == 1 { expect has_merged }
    if has_merged {
      expect made[number].survey.conditions.sum(condition => condition.pieces) > now
    }
  }
}

// Each of these is too heavy for a few stock machines to break.
type Sturdy = bar | box | dot

// Some marks side by side, and for each a place that's deep in its black.
data Row { text: Text, hearts: List<Point> }

fn row_of(kinds: [Sturdy], gap: F64, runs_down: Bool) -> Row {
  var text = "page {pair(6.0, 2.4, runs_down)}\n", hearts = List<Point>(), start = 0.4
  for index, kind in kinds {
    (size, heart) = match kind {
      :bar => (0.7, 0.35)
      :box => (1.5, 0.33)
      :dot => (1.2, 0.6)
    }

    text.add(match kind {
      :bar => "line m{index} from {pair(start + heart, 0.4, runs_down)} to {pair(start + heart, 2.0, runs_down)} width {size}\n"
      :box => "box m{index} at {pair(start, 0.45, runs_down)} size {size} {size} width 0.65\n"
      :dot => "dot m{index} at {pair(start + heart, 1.2, runs_down)} size {size}\n"
    })

    hearts.push(
      if runs_down {
        Point { x: 1.2, y: start + heart }
      } else {
        Point { x: start + heart, y: 1.2 }
      }
    )
    start += size + gap
  }

  Row { text, hearts }
}

fn pair(along: F64, across: F64, runs_down: Bool) -> Text {
  if runs_down { "{across} {along}" } else { "{along} {across}" }
}

// Counts the picture's pieces that hold these places of the original.
fn Generation.pieces_at(self, places: [Point]) -> Int {
  turn = Turn(@sheet.width, @sheet.height, @course.skew)
  seeds = places.map(place => {
    point = turn.apply(place)
    (pixel_at(point.x), pixel_at(point.y))
  })

  expect seeds.all(((x, y)) => is_black(@sheet.at(x, y)))
  Pieces.of(@sheet).count_where((x, y) => seeds.has((x, y)))
}

test "neighbors merge just when the picture first joins them, and break only by shedding a speck" (
  kinds: [Sturdy; 3],
  runs_down: Bool,
  models: [Model; 2],
  seed: u8,
) {
  set_time_limit(120s)

  // A dark copy closes about this much, so some gaps shut and others only just stay open.
  for gap in [0.17, 0.24, 0.31] {
    row = row_of(kinds, gap, runs_down)
    made = generations(row.text + machine_lines([models[0], :dark, models[1]]), seed)
    for number in 1..made.size {
      (before, after) = (made[number - 1], made[number])
      newly_joined = [(0, 1), (1, 2)].filter(((a, b)) => {
        before.pieces_at(row.hearts[a..=b]) == 2 and after.pieces_at(row.hearts[a..=b]) == 1
      })

      var merged = List<(Int, Int)>()
      for finding in after.findings {
        if finding.event is :merged(other, _) { merged.push((finding.mark, other)) }
      }

      expect merged.sorted() == newly_joined
      specks = black_pieces(after.sheet) - after.pieces_at(row.hearts)
      expect after.survey.conditions.sum(condition => condition.pieces) <= kinds.size + specks
      if specks == 0 {
        expect not after.events().any(event => event is :broke(_, _))
      }
    }
  }
}

test "a sturdy table takes no damage, however far it's turned" {
  made = generations("""
    page 12 12
    box frame at 3 3 size 6 6 width 0.7
    line row from 3 6 to 9 6 width 0.6
    line column from 6 3 to 6 9 width 0.6
    fax standard skew 7 times 3
    copier office skew -30
    """)
  expect made.all(copied => copied.findings.is_empty())
}

test "a hairline in a frame disappears once, and stays gone while the frame thickens" {
  made = generations("""
    page 8 6
    box frame at 1 1 size 6 4 width 0.6
    line hair from 1 3 to 7 3 width 0.06
    fax standard
    copier dark times 3
    """)
  expect made.map(copied => copied.findings)
    == [[], [Finding { mark: 1, event: :disappeared }], [], [], []]
}

test "a mark that's skewed off the sheet disappears" {
  expect generations("page 6 6\ndot a at 0.5 0.5 size 0.6\nfax fine skew 45")[1].events()
    == [:disappeared]
}

test "marks that touched, and part again, are still whole" {
  made = generations("""
    page 12 12
    line a from 2.325 2 to 2.325 10 width 0.61
    line b from 3.2 2 to 3.2 10 width 0.6
    fax photo threshold 25
    fax photo
    copier dark threshold 80
    """)
  expect made.map(copied => black_pieces(copied.sheet)) == [2, 2, 1, 2]
  expect made.map(copied => copied.findings.size) == [0, 0, 1, 0]
  expect made[2].events() is [:merged(1, _)]
}

test "a line that comes away from a post, and leaves no stub, has only shortened" {
  made = generations("""
    page 5 4
    line post from 1 0.5 to 1 3.5 width 0.6
    line arm from 1 2 to 4.5 1.9 width 0.1
    fax fine
    """)
  expect made.map(copied => black_pieces(copied.sheet)) == [1, 2]
  expect made[1].findings == []
}

test "a line that swells over the edge of a pale gray doesn't merge with it" {
  made = generations("""
    page 5 4
    line rule from 1 0.5 to 1 3.5 width 0.6
    gray pale at 1.4 1 size 3 2 tone 20
    copier dark times 3
    """)
  expect made.all(copied => black_pieces(copied.sheet) == 1)
  expect made.flat_map(copied => copied.events()) == [:faded_to_almost_nothing]
}

// Returns what happened to the page's last mark, as in "1 faded, 2 disappeared".
fn history(text: Str) -> Text {
  var told = List<Text>()
  for copied in generations(text) {
    mark = copied.survey.conditions.size - 1
    for finding in copied.findings {
      if finding.mark == mark or (finding.event is :merged(other, _) and other == mark) {
        told.push("{copied.number} {verdict_of(finding.event)}")
      }
    }
  }

  told.join(", ")
}

test "a thin bar that two faxes have shifted hasn't faded to almost nothing" {
  made = generations("page 11 5\ngray a at 1.65 1.21 size 1 0.15 tone 100\nfax standard times 2")
  expect made[2].survey.conditions[0].ink == 0.0
    and made[2].sheet.ink.count(ink => is_black(ink)) == 50
  expect made[2].findings == []
}

test "a tint that has faded to almost nothing is still followed" {
  expect history("page 24 12\ngray band at 3 3 size 18 6 tone 25\ncopier office times 5")
    == "4 faded, 5 disappeared"
}

test "a tint is judged without the part that skew has taken off the sheet" {
  expect history("page 16 3\ngray pale at 0 0 size 16 3 tone 5\n{faithful(skew: 45)}") == ""
}

const field = "page 7 5\nbox field at 1 1 size 5 3 width 0.35\n"
const rule = "page 7 4\nline rule from 1 1 to 6 1 width 0.5\n"

test "a tint has disappeared however far its box's edge swells or blurs" {
  setting = each("spread 0.5", "blur 0.25", "dpi 60")
  expect history(field + "gray tint at 1 1 size 5 3 tone 10\ncopier light {setting}")
    == "1 disappeared"
}

test "a hairline whose ends its box swells over has disappeared, and hasn't broken" {
  expect history(field + "line hair from 1 2.5 to 6 2.5 width 0.05\nfax standard spread 0.5")
    == "1 disappeared"
}

test "a tint has disappeared when only the swollen edges of a line and a dot on it are left" {
  expect history("""
    page 6 5
    line slant from 1 1 to 3 4 width 0.3
    dot stop at 4.5 1.5 size 0.3
    gray tint at 0 0 size 6 5 tone 25
    copier dark spread 0.5
    fax fine
    """)
    == "2 disappeared"
}

test "a pale strip that two rules swell over has disappeared, and they have merged" {
  made = generations(
    rule + """
      line lower from 1 1.9 to 6 1.9 width 0.5
      gray tint at 1 1.3 size 5 0.3 tone 5
      copier dark spread 0.3
      """
  )
  expect made[1].findings.map(finding => finding.mark) == [2, 0]
  expect made[1].events() is [:disappeared, :merged(1, _)]
}

test "a dot on a rule has disappeared once the edge is straight, and not while it sticks out" {
  expect history(rule + "dot bump at 3 1.3 size 0.1\nfax fine spread 0.2") == "1 disappeared"
  expect history(rule + "dot bump at 3 1.38 size 0.3\ncopier office times 2") == ""
}

test "a hairline that ends on a dark gray doesn't live on as the gray's edge" {
  expect history("""
    page 5 5
    gray band at 1 1 size 3 1.5 tone 70
    line hair from 2.5 2.5 to 2.5 4.5 width 0.05
    fax fine spread 0.1
    """)
    == "1 disappeared"
}

test "a narrow strip hasn't disappeared while it's faint, or dots" {
  strip = rule + "line lower from 1 2.1 to 6 2.1 width 0.5\ngray tint at 1 1 size 5 1.1 "
  expect history(strip + each("tone 35\ncopier light", "tone 15\nfax photo")) == ""
}

test "a hairline that runs close to its box hasn't disappeared while it shows" {
  expect history(field + "line hair from 1 1.6 to 6 1.6 width 0.05\ncopier light") == "1 faded"
}

test "a line doesn't pass for the edge of the patchy tint that it's on" {
  expect history("""
    page 7 4
    gray tint at 0 0 size 7 4 tone 18
    line heavy from 1 2 to 6 2 width 0.8
    line slant from 1 1.2 to 6 2.8 width 0.15
    copier dark
    copier office
    """)
    == ""
}

test "a tint that has clogged stays clogged, however much its box goes on swelling" {
  expect history("""
    page 6 6
    box tick at 2.3 2.3 size 1.4 1.4 width 0.1
    gray tint at 2.3 2.3 size 1.4 1.4 tone 45
    copier dark threshold 10 softness 0 spread 0.2 times 6
    """)
    == "1 clogged, 1 merged"
}

test "a tick through a rule doesn't live on as the rule's edge" {
  bare = "page 4 3\nline rule from 0.5 1.5 to 3.5 1.5 width 0.5\n"
  made = ["line tick from 2 1.2 to 2 1.8 width 0.08\n", ""].map(
    tick => generations("{bare}{tick}fax fine")[1]
  )
  expect made[0].sheet == made[1].sheet
  expect made[0].findings == [Finding { mark: 1, event: :disappeared }]
}

test "a gray that fills the gap between two thin rules doesn't pass for their edges" {
  expect history("""
    page 4 3
    line upper from 0.5 1 to 3.5 1 width 0.15
    line lower from 0.5 1.5 to 3.5 1.5 width 0.15
    gray strip at 0.5 1 size 3 0.5 tone 45
    copier dark
    fax photo
    """)
    == ""
}

test "a tint has disappeared when only a very coarse sensor's blocks along its box are left" {
  expect history(field + "gray tint at 1 1 size 5 3 tone 20\ncopier light dpi 30")
    == "1 disappeared"
}

// Each of these puts a frail mark next to sturdy ones.
type Setting =
  | in_box
  | in_strip
  | under_rule
  | as_ground
  | beside_rule
  | across_box
  | dot_on_rule
  | tick_on_rule
  | around_gray
  | on_gray

// Returns the sturdy marks, and the frail one. `weight` is from 0 to 7.
fn marks_of(setting: Setting, weight: Int) -> (Text, Text) {
  (tone, width, size) = (5 + 4 * weight, 0.05 + 0.005 * F64(weight), 0.1 + 0.1 * F64(weight))
  (frame, top) =
    ("box a at 0.5 0.5 size 3 2 width 0.35\n", "line a from 0.5 0.9 to 3.5 0.9 width 0.5\n")
  match setting {
    :in_box => (frame, "gray frail at 0.5 0.5 size 3 2 tone {tone}\n")
    :in_strip => (
      top + "line b from 0.5 2.1 to 3.5 2.1 width 0.5\n",
      "gray frail at 0.5 0.9 size 3 1.2 tone {tone}\n",
    )
    :under_rule => (top, "gray frail at 0.5 1.25 size 3 1.2 tone {tone}\n")
    :as_ground =>
      (top + "dot b at 2 2.3 size 0.6\n", "gray frail at 0.2 0.2 size 3.6 2.6 tone {tone}\n")
    :beside_rule => (top, "line frail from 0.5 1.45 to 3.5 1.45 width {width}\n")
    :across_box => (frame, "line frail from 0.5 1.15 to 3.5 1.15 width {width}\n")
    :dot_on_rule => (top, "dot frail at 2 {1.15 + size / 2.0} size {size}\n")
    :tick_on_rule => (top, "line frail from 2 0.9 to 2 {1.3 + size} width 0.1\n")
    :around_gray =>
      ("gray a at 1.2 1 size 1.6 1 tone 65\n", "gray frail at 0.2 0.2 size 3.6 2.6 tone {tone}\n")
    :on_gray => (
      "gray a at 0.2 0.2 size 2 2.6 tone {tone}\n",
      "gray frail at 1 1 size 2.6 1 tone {tone + 15}\n",
    )
  }
}

// Adds up the ink that's more than `margin` pixels from any ink on `clear`.
fn ink_apart(sheet: Sheet, clear: Sheet, margin: Int) -> Int {
  var total = 0
  for at, ink in sheet.ink {
    if is_visible(ink) and not has_ink_near(clear, at % clear.width, at / clear.width, margin) {
      total += ink
    }
  }

  total
}

fn has_ink_near(sheet: Sheet, x: Int, y: Int, margin: Int) -> Bool {
  for dy in -margin..=margin {
    for dx in -margin..=margin {
      if is_visible(sheet.at(x + dx, y + dy)) { return true }
    }
  }

  false
}

// Keeps just the gray that looks the same on `other`. Black does, whatever has run into it.
fn where_alike(sheet: Sheet, other: Sheet) -> Sheet {
  var alike = copy sheet
  for at, ink in other.ink {
    if is_black(ink) or is_visible(u8((Int(ink) - sheet.ink[at]).abs())) { alike.ink[at] = 0 }
  }

  alike
}

// What a generation shows of a frail mark. A machine treats every page alike, so a copy of the page
// without the mark shows the others' `edges`, and a copy of the mark alone shows its `own` ink.
data Sight {
  picture: Sheet,
  edges: Sheet,
  own: Sheet,
  widest: Sheet,  // all the edges so far, laid over each other
  place: Sheet,   // the part that was drawn clear of the others, turned as the page has been
  drawn: Int,     // how much ink that part had
  is_told: Bool,  // whether it has been reported as disappeared by now
}

fn sights(setting: Setting, weight: u8, machines: Str, seed: u64) -> List<Sight> {
  (sturdy, frail) = marks_of(setting, weight % 8)
  [made, without, alone] = [sturdy + frail, sturdy, frail].map(
    marks => generations("page 4 3\n{marks}{machines}", seed)
  ) else panic("there are three pages")
  mark = made[0].survey.conditions.size - 1
  var clear_part = copy alone[0].sheet
  for at, ink in without[0].sheet.ink {
    if is_visible(ink) { clear_part.ink[at] = 0 }
  }

  var seen = List<Sight>(), is_told = false, widest = copy without[0].sheet
  for number in 1..made.size {
    for at, ink in without[number].sheet.ink { widest.ink[at] = max(widest.ink[at], ink) }
    told =
      made[number].findings.filter(finding => finding.mark == mark).map(finding => finding.event)
    if is_told { expect told == [] }
    if told.has(:disappeared) {
      expect told == [:disappeared]
      is_told = true
    }

    seen.push(Sight {
      picture: made[number].sheet,
      edges: without[number].sheet,
      own: alone[number].sheet,
      widest,
      place: scanner.skew(clear_part, made[number].course.skew),
      drawn: ink_apart(alone[0].sheet, without[0].sheet, 0),
      is_told,
    })
  }

  seen
}

fn Sight.shows_only_edges(self) -> Bool {
  not @own.ink.any(ink => is_visible(ink)) and ink_apart(@picture, @edges, 1) == 0
}

// Close in, a smudge or a few dots that have run into an edge look just like its bumps. So most of
// the mark has to be more than `margin` pixels from the edges, or some of it much farther.
fn Sight.shows_apart(self, margin: Int) -> Bool {
  apart = ink_apart(where_alike(@own, @picture), @edges, margin)
  is_mostly_apart = 2 * apart >= ink_apart(@own, @edges, 0) and 10 * apart >= @drawn
  is_mostly_apart or ink_apart(@own, @edges, 12) > 0
}

// Between the two rules, either answer will do.
test "a mark disappears when the picture shows only its neighbors, and never while it shows apart" (
  weight: u8,
  models: [Model; 3],
  seed: u8,
) {
  set_time_limit(120s)
  for setting in Setting.all {
    if setting is :dot_on_rule | :tick_on_rule { continue }  // The next test has these.
    for sight in sights(setting, weight, machine_lines(models), seed) {
      if sight.shows_only_edges() { expect sight.is_told }
      if sight.shows_apart(1) { expect not sight.is_told }
    }
  }
}

// README.md's limit for a trace that's stuck to an edge is 0.35 mm.
const limit_pixels = 7

// By README.md's limit, an edge can pass for a mark if it has scattered into loose dots, or covers
// half of its place. For a dot or a tick, one black tooth there can hold half of its ink.
fn Sight.is_plainly_gone(self, setting: Setting) -> Bool {
  has_tooth = any at, ink in @place.ink { is_black(ink) and is_black(@picture.ink[at]) }
  @shows_only_edges()
    and black_pieces(@edges) <= 2
    and 2 * ink_apart(@place, @picture, 0) > @drawn
    and not (has_tooth and setting is :dot_on_rule | :tick_on_rule)
}

test "a dot or a tick on a rule disappears once its place is bare, and never while it sticks out" (
  weight: u8,
  models: [Model; 3],
  seed: u8,
) {
  set_time_limit(120s)
  for setting in [Setting.dot_on_rule, :tick_on_rule] {
    for sight in sights(setting, weight, machine_lines(models), seed) {
      if sight.is_plainly_gone(setting) { expect sight.is_told }

      // An edge that draws back keeps the tick's foot, so the limit is from the farthest it's been.
      // Two pixels allow for the swelling that has only won that ground back.
      if ink_apart(sight.own, sight.widest, limit_pixels + 2) > 0 { expect not sight.is_told }
    }
  }
}

// A machine with every setting changed, as far as someone might to match a real one.
fn adjusted(model: Model, edit rng: random.Rng) -> Text {
  """
    {model.device} {model} skew {rng.below(11) - 5} blur {F64(rng.below(16)) / 100.0}
    dpi {100 + rng.below(500)}x{100 + rng.below(500)} threshold {25 + rng.below(51)}
    softness {rng.below(101)} grain {rng.below(81)} spread {F64(rng.below(21) - 5) / 100.0}
    """.replace("\n", " ")
}

test "on adjusted machines, a mark disappears once its place is bare, and not while it's apart" (
  weight: u8,
  models: [Model; 2],
  seed: u16,
) {
  set_time_limit(120s)
  var rng = random.new(seed)
  for setting in Setting.all {
    machines = models.map(model => adjusted(model, edit rng)).join("\n")
    for sight in sights(setting, weight, machines, seed) {
      if sight.is_plainly_gone(setting) { expect sight.is_told }
      if sight.shows_apart(limit_pixels) { expect not sight.is_told }
    }
  }
}

// Takes `marks` through made-up copies, each of which looks like its text printed on a fresh page.
// Returns every mark's count of pieces on the last, and the pairs that are in contact there.
fn after_copies(marks: Str, copies: [Text]) -> (List<Int>, List<(Int, Int)>) {
  machine = Machine { ..Model.office.machine(), skew: 0.0 }
  var latest = Generation.original(description.parse("page 6 4\n{marks}").page)
  for text in copies {
    sheet = description.parse("page 6 4\n{text}").page.print()
    course = latest.course.after(machine)
    owners = latest.owners_on(sheet, machine, course)
    scene = Scene { layout: latest.layout, baseline: latest.baseline, sheet, owners, course }
    measured = survey(scene, latest.tables, latest.wear.after(machine))
    latest = Generation { ..latest, sheet, course, survey: measured, owners }
  }

  (
    latest.survey.conditions.map(condition => condition.pieces),
    latest.survey.contacts.map(contact => (contact.first, contact.second)),
  )
}

// A block of ink, whose name only has to differ from the others'.
fn block(left: F64, top: F64, right: F64, bottom: F64, tone: Int = 100) -> Text {
  "gray \"{left} {top} {tone}\" at {left} {top} size {right - left} {bottom - top} tone {tone}\n"
}

const post = block(0.5, 0.5, 1.5, 3.5)

test "an edge that swells over a neighbor's blur is its own, however far it goes" {
  far = block(3.5, 0.5, 4.5, 3.5)
  blurred = post + far + block(1.5, 0.5, 3.5, 3.5, 30)
  swollen = block(0.5, 0.5, each(2.6, 3.4), 3.5)
  expect after_copies(post + far, [blurred, swollen + far]) == ([1, 1], [])
}

test "a bridge that stays behind on one mark is that mark's" {
  near = block(1.9, 0.5, 2.9, 3.5)
  (bridge, left_behind) = (block(1.5, 2.0, 1.9, 2.2), block(1.5, 2.0, 1.85, 2.2))
  expect after_copies(post + near, [post + near + bridge]) == ([1, 1], [(0, 1)])
  expect after_copies(post + near, [post + near + bridge, post + near + left_behind])
    == ([1, 1], [])
}

test "a row stays in contact with its table until it has parted from every side" {
  page = "box table at 0.5 0.5 size 5 2.1 width 0.5\nline row from 0.5 1.55 to 5.5 1.55 width 0.5\n"
  (above, below) = (page + block(2.0, 1.0, 2.3, 1.3), page + block(3.5, 1.8, 3.8, 2.1))
  expect after_copies(page, [above]) == ([1, 1], [(0, 1)])
  expect after_copies(page, [above, below]) == ([1, 1], [(0, 1)])
  expect after_copies(page, [above, below, page]) == ([1, 1], [])
  expect after_copies(page, [above, below, page, above]) == ([1, 1], [(0, 1)])
}

test "a loose speck between two marks is one mark's, and doesn't merge them" {
  near = block(1.9, 0.5, 2.9, 3.5)
  blurred = post + near + block(1.5, 0.5, 1.9, 3.5, 30)
  expect after_copies(post + near, [blurred, post + near + block(1.65, 2.0, 1.85, 2.2)])
    == ([1, 2], [])
}

test "a line that breaks just as one of its pieces joins a neighbor has done both" {
  arm = block(1.6, 2.0, 5.5, 2.1)
  joined_piece = block(1.5, 2.0, each(1.7, 2.5), 2.1)
  expect after_copies(post + arm, [post + joined_piece + block(3.0, 2.0, 5.5, 2.1)])
    == ([1, 2], [(0, 1)])
}

test "a hairline beside a heavy mark merges only if its own place is black" {
  hair = block(1.7, 0.5, 1.85, 3.5)
  first_copy = post + each(hair, block(1.7, 0.5, 1.85, 3.5, 40))
  expect after_copies(post + hair, [first_copy, block(0.5, 0.5, 1.85, 3.5)]) == ([1, 1], [(0, 1)])
  expect after_copies(post + hair, [first_copy, block(0.5, 0.5, 1.75, 3.5)]) == ([1, 0], [])
}

test "a gray that turns to dots merges with a line that a long chain of them joins" {
  shade = block(1.7, 0.5, 5.5, 3.5, 40)
  expect after_copies(post + shade, [post + block(1.5, 2.0, 3.0, 2.1)]) == ([1, 1], [(0, 1)])
  expect after_copies(post + shade, [post + block(1.5, 2.0, 1.8, 2.1)]) == ([1, 0], [])
}

test "the dots of a gray stay its own when they touch a line that was drawn on it" {
  ground = block(0.0, 0.0, 6.0, 4.0, 40)
  (touching, loose) = (block(1.5, 2.0, 1.8, 2.1), block(1.7, 2.0, 1.8, 2.1))
  expect after_copies(post + ground, [post + ground + touching, post + ground + loose]).0[0] == 1
}

test "a hairline doesn't live on inside a bar that was described after it" {
  made = generations("""
    page 8 4
    line hair from 1 2 to 7 2 width 0.15
    gray bar at 2 1 size 4 2 tone 100
    copier light times 4
    """)
  expect made[3..].map(copied => copied.events()) == [[:faded], [:disappeared]]
}

test "a dot that a later bar wholly covers isn't visible" {
  made = generations("page 4 3\ndot stop at 2 1.5 size 1\ngray bar at 1 0.5 size 2 2 tone 100")
  expect made[0].survey.conditions.map(condition => condition.is_visible) == [false, true]
}

test "a dot doesn't pass for the edge of a thin box that was described before it" {
  expect history("""
    page 12 8
    box thin at 3.6 2.42 size 5.16 1.17 width 0.12
    dot stop at 8.47 3.39 size 0.5
    copier worn
    """)
    == ""
}

test "a stray speck is no mark's piece, but joins the marks that come to touch it" {
  far = block(4.5, 0.5, 5.5, 3.5)
  speck = post + far + block(2.9, 2.0, 3.1, 2.2)
  expect after_copies(post + far, [speck, speck]) == ([1, 1], [])
  expect after_copies(post + far, [speck, post + far + block(1.5, 2.0, 4.5, 2.2)])
    == ([1, 1], [(0, 1)])
}

test "a tint that has disappeared doesn't come back as dots on a fax that keeps every gray" {
  made = generations("""
    page 4 3
    gray tint at 0.5 0.5 size 3 2 tone 12
    copier office grain 0
    fax photo softness 100
    """)
  expect made[1].events() == [:disappeared]
  expect black_pieces(made[2].sheet) == 0
}
