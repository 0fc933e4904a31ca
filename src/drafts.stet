// The page as it was drawn and as it has been mended so far. A change is only adopted after every
// try has been run on the description that has it. acceptance.stet says which rules are checked
// then.
import ./acceptance { wronged_by }
import ./change { Change }
import ./description { Description }
import ./generation { Generation }
import ./page { Kind, Mark }
import ./rewrite { rewritten, weight_in }
import ./traits { Traits, traits_of }
import ./tries { Score, scores, survivals }

// What a run reads from this text. It's none if the text has a mistake.
pub spec fn plan_in(text: Str) -> Description? { known_plan(text) }

fn known_plan(text: Str) -> Description? {
  description.parse(text) catch _ { none }
}

// A description, and how its marks fare.
pub type Draft {
  pub readonly text: Text,
  pub readonly plan: Description,
  pub readonly traits: List<Traits>,
  pub readonly scores: List<Score>,
}

pub spec fn Draft.is_scored(self, seeds: [u64]) -> Bool {
  identical(plan_in(@text), some(@plan))
    and @scores.size == @plan.page.marks.size
    and every mark, score in @scores {
      score.survived == survivals(@plan.page, @plan.machines, seeds, mark)
    }
}

fn Draft.of(text: Str, seeds: [u64]) -> Draft {
  claim result.text == text and result.is_scored(seeds)

  plan = known_plan(text) else panic("each of its lines has been read before")
  Draft {
    text,
    plan,
    traits: traits_of(Generation.original(plan.page)),
    scores: scores(plan.page, plan.machines, seeds),
  }
}

pub type Drafts {
  pub readonly seeds: List<u64>,
  pub readonly may_change_sturdy: Bool,
  pub readonly first: Draft,
  pub readonly latest: Draft,
  pub readonly changes: Map<Int, Change>,
  lines: List<Text>,  // the first draft's
}
  claim @first.is_scored(@seeds) and @latest.is_scored(@seeds)
  claim @latest.scores.size == @first.scores.size

  // No mark survives fewer tries than it did as drawn.
  claim every mark, score in @latest.scores { score.survived >= @first.scores[mark].survived }

  // A mark is only changed if it now survives every try. Unless sturdy marks may change, it also
  // failed one as drawn.
  claim every mark, score in @latest.scores {
    identical(@latest.plan.page.marks[mark], @first.plan.page.marks[mark])
      or @latest.plan.page.marks[mark] == @first.plan.page.marks[mark]
      or (score.survived == @seeds.size
        and (@may_change_sturdy or @first.scores[mark].survived < @seeds.size))
  }

pub fn Drafts.new(text: Str, seeds: [u64]) -> Drafts {
  claim result.first.text == text and result.seeds == seeds
  claim not result.may_change_sturdy

  first = Draft.of(text, seeds)
  Drafts {
    seeds,
    may_change_sturdy: false,
    first,
    latest: first,
    changes: Map(),
    lines: text.split('\n').map(line => copy line),
  }
}

// Until this is called, only a weak mark may change.
pub fn Drafts.allow_sturdy_changes(edit self) { @may_change_sturdy = true }

// Returns the line that describes a mark, as it was drawn.
pub fn Drafts.line_of(self, mark: Int) -> Str { @lines[@first.plan.mark_lines[mark]] }

pub fn Drafts.kind_of(self, mark: Int) -> Kind { @first.plan.page.marks[mark].kind }

// Returns a mark's weight, as it was drawn.
pub fn Drafts.weight_of(self, mark: Int) -> F64 { weight_in(@line_of(mark), @kind_of(mark)) }

// Returns the mark that a change makes, unless a description would refuse it.
pub fn Drafts.changed(self, mark: Int, change: Change) -> Mark? {
  description.parse_mark(@changed_line(mark, change), @first.plan.page)
}

fn Drafts.changed_line(self, mark: Int, change: Change) -> Text {
  rewritten(@line_of(mark), @kind_of(mark), change)
}

pub fn Drafts.is_weak(self, mark: Int) -> Bool {
  @first.traits[mark].is_visible and @first.scores[mark].survived < @seeds.size
}

// Of two marks that merged as they were drawn, the later may move.
pub fn Drafts.may_move(self, mark: Int) -> Bool {
  @first.scores[mark].merged_with.any(other => other < mark)
}

pub fn Drafts.now_survives(self, mark: Int) -> Bool { @latest.scores[mark].survived == @seeds.size }

// These are drafts of the same page, and no mark survives fewer tries than it did earlier.
pub spec fn Drafts.follows(self, earlier: Drafts) -> Bool {
  identical(@first, earlier.first)
    and @seeds == earlier.seeds
    and @may_change_sturdy == earlier.may_change_sturdy
    and every mark, score in @latest.scores {
      score.survived >= earlier.latest.scores[mark].survived
    }
}

// Makes these changes as well, or else returns the marks that they would wrong.
pub fn Drafts.adopt(edit self, proposed: [(Int, Change)]) -> List<Int> {
  claim @follows(old self)

  var changes = copy @changes, lines = copy @lines
  for (mark, change) in proposed { changes[mark] = change }
  for mark, change in changes {
    lines[@first.plan.mark_lines[mark]] = @changed_line(mark, change)
  }

  next = Draft.of(lines.join("\n"), @seeds)
  if next.scores.size != @first.scores.size { panic("only numbers were changed") }

  wronged = wronged_by(self, next, proposed.map(((mark, _)) => mark))
  if wronged.is_empty() {
    @latest = next
    @changes = changes
  }

  wronged
}
