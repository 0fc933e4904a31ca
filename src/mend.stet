// Searches for the least changes with which a page's weak marks survive. The marks take turns, from
// the end of the file, and those that don't crowd each other share a turn. If asked, it then evens
// the weights of marks that were drawn alike.
import ./advice { Advice, Remedy }
import ./alike { evenings, likeness_in }
import ./change { Change, max_move_mm, moves, weights_near }
import ./crowds { crowds }
import ./description { Description }
import ./drafts { Drafts, plan_in }
import ./page { Kind }
import ./race { Choice, Runner, race }
import ./tries { survivals, survives }
import ./wording { weight_in }

// The mended description, and a piece of advice for each weak or changed mark, in file order.
pub data Mended { text: Text, advice: List<Advice> }

spec fn always_survives(plan: Description, seeds: [u64], mark: Int) -> Bool {
  every seed in seeds { survives(plan.page, plan.machines, seed, mark) }
}

// The advice names its own mark, gives its count as drawn, and calls it mended just if it is.
spec fn is_true(given: Advice, drawn: Description, mended: Description, seeds: [u64]) -> Bool {
  identical(drawn.page.marks.get(given.index), some(given.mark))
    and given.survived == survivals(drawn.page, drawn.machines, seeds, given.index)
    and (given.remedy is not :not_found) == always_survives(mended, seeds, given.index)
}

// The mark survives no fewer tries, and if it was changed, it fails none now. Unless weights are
// evened, it also failed one before.
spec fn is_unharmed(
  mark: Int,
  drawn: Description,
  mended: Description,
  seeds: [u64],
  is_even: Bool,
) -> Bool {
  (some(was), some(now)) =
    (drawn.page.marks.get(mark), mended.page.marks.get(mark)) else return false
  is_same = identical(now, was) or now == was
  survivals(mended.page, mended.machines, seeds, mark)
      >= survivals(drawn.page, drawn.machines, seeds, mark)
    and (is_same
      or (always_survives(mended, seeds, mark)
        and (is_even or not always_survives(drawn, seeds, mark))))
}

pub fn mend(text: Str, seeds: [u64], is_even: Bool = false) -> Mended {
  claim plan_in(text) is some(drawn)
    and plan_in(result.text) is some(mended)
    and mended.page.marks.size == drawn.page.marks.size
    and (every given in result.advice { is_true(given, drawn, mended, seeds) })
    and (every mark, _ in drawn.page.marks { is_unharmed(mark, drawn, mended, seeds, is_even) })

  // A mark that survived every try as drawn only has a row if it was evened.
  claim every given in result.advice {
    given.survived < seeds.size or (is_even and given.remedy is :changed(_))
  }

  claim if not is_even { even_out never called }

  var drafts = Drafts(text, seeds, may_change_sturdy: is_even)
  search(edit drafts)
  if is_even { even_out(edit drafts) }

  var advice = List<Advice>()
  for index, mark in drafts.first.plan.page.marks {
    invariant every given in advice { is_true(given, drafts.first.plan, drafts.latest.plan, seeds) }

    is_evened = is_even and drafts.changes.has(index)
    if not drafts.is_weak(index) and not is_evened { continue }
    advice.push(Advice {
      index,
      mark,
      weight: own_weight(drafts, index),
      survived: drafts.first.scores[index].survived,
      remedy: remedy(drafts, index),
    })
  }

  Mended { text: drafts.latest.text, advice }
}

fn remedy(drafts: Drafts, mark: Int) -> Remedy {
  if not drafts.now_survives(mark) { return :not_found }
  if drafts.changes.get(mark) is some(change) { :changed(change) } else { :other_changes }
}

fn kind_of(drafts: Drafts, mark: Int) -> Kind { drafts.first.plan.page.marks[mark].kind }

fn own_weight(drafts: Drafts, mark: Int) -> F64 {
  weight_in(drafts.line_of(mark), kind_of(drafts, mark))
}

fn search(edit drafts: Drafts) {
  claim identical(drafts.first, old drafts.first) and drafts.seeds == old drafts.seeds

  marks = List.filled_by(drafts.first.scores.size, mark => mark)
  weak = marks.filter(mark => drafts.is_weak(mark)).reversed()
  if weak.is_empty() { return }

  crowding = crowds(drafts.first.plan, marks.map(mark => leeway(drafts, mark)))
  var tried = Set<Int>()
  loop {
    waiting = weak.filter(mark => not tried.has(mark) and not drafts.now_survives(mark))
    if waiting.is_empty() { return }

    turn = next_turn(drafts, waiting, crowding)
    var runners = runners_for(drafts, turn)
    while not runners.is_empty() {
      race(drafts.latest.plan, drafts.seeds, edit runners)
      settle(edit drafts, crowding, edit runners)
    }

    // A change may be what the marks around it needed. No mark changes twice, so this ends.
    tried.extend(turn)
    for mark in turn {
      if not drafts.changes.has(mark) { continue }
      for other in crowding[mark] { _ = tried.swap_remove(other) }
    }
  }
}

// How far a change can take the mark's edges, in millimeters.
fn leeway(drafts: Drafts, mark: Int) -> F64 {
  if not drafts.is_weak(mark) { return 0.0 }
  by_weight = weight_leeway(kind_of(drafts, mark))
  if not drafts.may_move(mark) { return by_weight }

  // Only a mark with damage of its own is given both changes at once.
  max_move_mm + if drafts.first.scores[mark].has_own_damage { by_weight } else { 0.0 }
}

// A box grows only inward, and a line or a dot by half as much on each side.
table weight_leeway(kind: Kind) -> F64 {
  :box          => 0.5
  :line or :dot => 0.25
  :gray         => 0.0
}

fn next_turn(drafts: Drafts, waiting: [Int], crowding: [Set<Int>]) -> List<Int> {
  var turn = Set<Int>()
  is_waiting = Set.of(waiting)
  for mark in waiting {
    // A mark that can't move keeps its weight until those that it merged with have tried moving.
    defers = not drafts.may_move(mark)
      and drafts.first.scores[mark].merged_with.any(other => is_waiting.has(other))
    if not defers and not crowding[mark].any(other => turn.has(other)) { turn.add(mark) }
  }

  turn.keys()
}

// Gives each mark of a turn the changes to try, best first.
fn runners_for(drafts: Drafts, turn: [Int]) -> List<Runner> {
  alone = weights_alone(
    drafts,
    turn.filter(mark => drafts.may_move(mark) and drafts.latest.scores[mark].has_own_damage),
  )

  turn.map(mark => {
    weights = weight_changes(drafts, mark)
    changes = if alone.get(mark) is some(weight) {
      weights + with_each_move(weight)
    } else if drafts.may_move(mark) and not drafts.latest.scores[mark].has_own_damage {
      with_each_move(Change {}) + weights
    } else {
      weights
    }

    runner_for(drafts, mark, changes)
  })
}

fn weight_changes(drafts: Drafts, mark: Int) -> List<Change> {
  weights_near(kind_of(drafts, mark), own_weight(drafts, mark)).map(weight => Change { weight })
}

fn with_each_move(change: Change) -> List<Change> { moves().map(move => Change { ..change, move }) }

// Finds the least change of weight, or none at all, with which each mark would survive if it stood
// alone. Only that is tried with the moves, since every weight with every move would take hours.
fn weights_alone(drafts: Drafts, marks: [Int]) -> Map<Int, Change> {
  if marks.is_empty() { return Map() }

  plan = drafts.first.plan
  page = plan.page.with_only(marks)
  var runners = List.filled_by(marks.size, index => {
    changes = [Change {}] + weight_changes(drafts, marks[index])
    Runner { ..runner_for(drafts, marks[index], changes), index }
  })

  race(Description { page, machines: plan.machines }, drafts.seeds, edit runners)
  Map.of(runners, runner => (marks[runner.index], runner.choices[0].change))
}

fn runner_for(drafts: Drafts, mark: Int, changes: [Change]) -> Runner {
  choices = changes.filter_map(change => Choice { change, mark: try drafts.changed(mark, change) })
  Runner { index: mark, choices }
}

// Adopts the runners' first choices, apart from those that wrong another mark. It leaves the
// runners that have to race again.
fn settle(edit drafts: Drafts, crowding: [Set<Int>], edit runners: List<Runner>) {
  proposed = Map.of(runners, runner => (runner.index, runner.choices[0].change))
  refused = adopt_what_works(edit drafts, crowding, proposed)
  runners.retain(runner => not drafts.now_survives(runner.index))
  for edit runner in runners {
    if refused.has(runner.index) { _ = runner.choices.remove(0) }
  }
}

// Gives marks that were drawn alike the same weight, apart from those with which the advice would
// be false or do harm.
fn even_out(edit drafts: Drafts) {
  // The harm would be to lose a mend that had been found.
  claim drafts.follows(old drafts)

  marks = List.filled_by(drafts.first.scores.size, mark => mark)
  likenesses = marks.map(mark => likeness_in(drafts.line_of(mark), kind_of(drafts, mark)))
  wanted = evenings(likenesses, drafts.changes)
  if wanted.is_empty() { return }

  // No edge moves farther than its mark's weight changes.
  leeways = marks.map(mark => {
    weight = wanted.get(mark)?.weight else return 0.0
    (weight - drafts.latest.plan.page.marks[mark].shape.thickness()).abs()
  })

  crowding = crowds(drafts.latest.plan, leeways)
  _ = adopt_what_works(edit drafts, crowding, wanted)

  // A mark may have been withdrawn for a neighbor's fault, so those that are left take turns.
  from_last = wanted.map((mark, change) => (mark, change)).sorted_by(((mark, _)) => -mark)
  var refused = Set<Int>()
  loop {
    var turn = Map<Int, Change>()
    for (mark, change) in from_last {
      if refused.has(mark) or drafts.changes.get(mark) == change { continue }
      if not crowding[mark].any(other => turn.has(other)) { turn[mark] = change }
    }

    if turn.is_empty() { return }
    refused.add_all(adopt_what_works(edit drafts, crowding, turn))

    // A change may be what the marks around it needed. No mark is evened twice, so this ends.
    for mark, change in turn {
      if drafts.changes.get(mark) != change { continue }
      for other in crowding[mark] { _ = refused.swap_remove(other) }
    }
  }
}

// Withdraws changes until the rest can be adopted. Returns the marks that were found to blame,
// which may not be all that were withdrawn.
fn adopt_what_works(
  edit drafts: Drafts,
  crowding: [Set<Int>],
  changes: Map<Int, Change>,
) -> Set<Int> {
  claim drafts.follows(old drafts)

  var proposed = copy changes, refused = Set<Int>()
  while not proposed.is_empty() {
    wronged = drafts.adopt(proposed.map((mark, change) => (mark, change)))
    if wronged.is_empty() { break }

    // Where several could be to blame, half of them wait. The first in the file never does, so
    // some choice is always adopted or refused.
    var withdrawn = Set<Int>()
    for mark in wronged {
      suspects = suspects_in(proposed, mark, crowding[mark]).sorted()
      if suspects is [only] { refused.add(only) }
      withdrawn.extend(suspects[suspects.size / 2..])
    }

    proposed.retain((mark, _) => not withdrawn.has(mark))
  }

  refused
}

// Returns the marks whose changes may have wronged this one.
fn suspects_in(proposed: Map<Int, Change>, wronged: Int, crowd: Set<Int>) -> List<Int> {
  if proposed.has(wronged) { return [wronged] }
  near = crowd.keys().filter(other => proposed.has(other))
  if near.is_empty() { proposed.keys() } else { near }
}
