// Searches for the least changes with which a page's weak marks survive. The marks take turns, from
// the end of the file, and those that don't crowd each other share a turn.
import ./blame { adopt_what_works }
import ./change { Change, max_move_mm, moves, weights_near }
import ./crowds { crowds }
import ./description { Description }
import ./drafts { Drafts }
import ./page { Kind }
import ./race { Choice, Runner, race }

pub fn search(edit drafts: Drafts) {
  claim identical(drafts.first, old drafts.first) and drafts.seeds == old drafts.seeds

  marks = List.filled_by(drafts.first.scores.size, mark => mark)
  weak = marks.filter(mark => drafts.is_weak(mark)).reversed()
  if weak.is_empty() { return }

  crowding = crowds(drafts.first.plan, marks.map(mark => leeway(drafts, mark)))
  var tried = Set<Int>()
  loop {
    waiting = weak.filter(mark => not tried.has(mark) and not drafts.now_survives(mark))
    if waiting.is_empty() { return }

    turn = next_turn(drafts, waiting, crowding)
    var runners = runners_for(drafts, turn)
    while not runners.is_empty() {
      race(drafts.latest.plan, drafts.seeds, edit runners)
      settle(edit drafts, crowding, edit runners)
    }

    // A change may be what the marks around it needed. No mark changes twice, so this ends.
    tried.extend(turn)
    for mark in turn {
      if not drafts.changes.has(mark) { continue }
      for other in crowding[mark] { _ = tried.swap_remove(other) }
    }
  }
}

// How far a change can take the mark's edges, in millimeters.
fn leeway(drafts: Drafts, mark: Int) -> F64 {
  if not drafts.is_weak(mark) { return 0.0 }
  by_weight = weight_leeway(drafts.kind_of(mark))
  if not drafts.may_move(mark) { return by_weight }

  // Only a mark with damage of its own is given both changes at once.
  max_move_mm + if drafts.first.scores[mark].has_own_damage { by_weight } else { 0.0 }
}

// A box grows only inward, and a line or a dot by half as much on each side.
table weight_leeway(kind: Kind) -> F64 {
  :box          => 0.5
  :line or :dot => 0.25
  :gray         => 0.0
}

fn next_turn(drafts: Drafts, waiting: [Int], crowding: [Set<Int>]) -> List<Int> {
  var turn = Set<Int>()
  is_waiting = Set.of(waiting)
  for mark in waiting {
    // A mark that can't move keeps its weight until those that it merged with have tried moving.
    defers = not drafts.may_move(mark)
      and drafts.first.scores[mark].merged_with.any(other => is_waiting.has(other))
    if not defers and not crowding[mark].any(other => turn.has(other)) { turn.add(mark) }
  }

  turn.keys()
}

// Gives each mark of a turn the changes to try, best first.
fn runners_for(drafts: Drafts, turn: [Int]) -> List<Runner> {
  alone = weights_alone(
    drafts,
    turn.filter(mark => drafts.may_move(mark) and drafts.latest.scores[mark].has_own_damage),
  )

  turn.map(mark => {
    weights = weight_changes(drafts, mark)
    changes = if alone.get(mark) is some(weight) {
      weights + with_each_move(weight)
    } else if drafts.may_move(mark) and not drafts.latest.scores[mark].has_own_damage {
      with_each_move(Change {}) + weights
    } else {
      weights
    }

    runner_for(drafts, mark, changes)
  })
}

fn weight_changes(drafts: Drafts, mark: Int) -> List<Change> {
  weights_near(drafts.kind_of(mark), drafts.weight_of(mark)).map(weight => Change { weight })
}

fn with_each_move(change: Change) -> List<Change> { moves().map(move => Change { ..change, move }) }

// Finds the least change of weight, or none at all, with which each mark would survive if it stood
// alone. Only that is tried with the moves, since every weight with every move would take hours.
fn weights_alone(drafts: Drafts, marks: [Int]) -> Map<Int, Change> {
  if marks.is_empty() { return Map() }

  plan = drafts.first.plan
  page = plan.page.with_only(marks)
  var runners = List.filled_by(marks.size, index => {
    changes = [Change {}] + weight_changes(drafts, marks[index])
    Runner { ..runner_for(drafts, marks[index], changes), index }
  })

  race(Description { page, machines: plan.machines }, drafts.seeds, edit runners)
  Map.of(runners, runner => (marks[runner.index], runner.choices[0].change))
}

fn runner_for(drafts: Drafts, mark: Int, changes: [Change]) -> Runner {
  choices = changes.filter_map(change => Choice { change, mark: try drafts.changed(mark, change) })
  Runner { index: mark, choices }
}

// Adopts the runners' first choices, apart from those that wrong another mark. It leaves the
// runners that have to race again.
fn settle(edit drafts: Drafts, crowding: [Set<Int>], edit runners: List<Runner>) {
  proposed = Map.of(runners, runner => (runner.index, runner.choices[0].change))
  refused = adopt_what_works(edit drafts, crowding, proposed)
  runners.retain(runner => not drafts.now_survives(runner.index))
  for edit runner in runners {
    if refused.has(runner.index) { _ = runner.choices.remove(0) }
  }
}
