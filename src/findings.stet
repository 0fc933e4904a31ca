// Decides what happened to the marks, by comparing a generation's survey with the one before.
import ./contacts { Contact }
import ./shape { Point }
import ./survey { Condition, Survey, in_contact }

// A gray with a smaller share of ink than this is almost bare paper.
const least_ink = 0.02

pub type Event =
  | broke(was: Int, now: Int)  // These count its pieces.
  | faded                      // It's still visible, but none of it is black any more.
  | faded_to_almost_nothing    // It's a gray, and its share of ink has fallen under `least_ink`.
  | disappeared
  | clogged
  | merged(other: Int, place: Point)

// Marks are given by their index in the page.
pub data Finding { mark: Int, event: Event }

pub spec fn Finding.is_about(self, mark: Int) -> Bool {
  @mark == mark or (@event is :merged(other, _) and other == mark)
}

// A mark has come apart if it has more pieces than before, and at least two. A gray has to have
// more loose ones as well.
spec fn has_come_apart(was: Condition, now: Condition) -> Bool {
  now.pieces > max(was.pieces, 1)
    and if was.loose_pieces is some(had) and now.loose_pieces is some(has) { has > had }
}

// A gray that's wide enough to judge has gone from at least 2% ink to less.
spec fn has_faded_to_almost_nothing(was: Condition, now: Condition) -> Bool {
  was.ink is some(had) and now.ink is some(has) and has < 0.02 <= had and not now.is_sliver
}

spec fn has_faded(was: Condition, now: Condition) -> Bool { was.pieces > 0 and now.pieces == 0 }

// A break is reported only if the mark has come apart, and it gives the true counts. A mark isn't
// said to have disappeared while it can be seen, or a second time. A gray is only said to have
// faded to almost nothing if it has no other such damage. A merge is a contact that wasn't there
// before.
pub spec fn is_fair(finding: Finding, before: Survey, after: Survey) -> Bool {
  if finding.event is :merged(other, place) {
    is_found = any contact in after.contacts {
      identical(contact, Contact { first: finding.mark, second: other, place })
    }

    return is_found and not in_contact(before, finding.mark, other)
  }

  was = before.conditions.get(finding.mark) else return false
  now = after.conditions.get(finding.mark) else return false
  match finding.event {
    :broke(from, to) =>
      now.is_visible and has_come_apart(was, now) and from == was.pieces and to == now.pieces
    :disappeared => was.is_visible and not now.is_visible
    :faded => has_faded(was, now) and now.is_visible
    :faded_to_almost_nothing => has_faded_to_almost_nothing(was, now)
      and was.is_visible
      and now.is_visible
      and not has_faded(was, now)
      and not has_come_apart(was, now)
    :clogged => now.is_clogged and not was.is_clogged
    :merged(_, _) => false
  }
}

// The harm would be a designer who's told nothing of a mark that fell apart, clogged, faded or
// vanished.
pub spec fn is_told(findings: [Finding], mark: Int, was: Condition, now: Condition) -> Bool {
  has_clogged = now.is_clogged and not was.is_clogged
  if has_clogged and not findings.has(Finding { mark, event: :clogged }) { return false }
  if not was.is_visible { return true }
  if not now.is_visible { return findings.has(Finding { mark, event: :disappeared }) }
  if has_faded(was, now) { return findings.has(Finding { mark, event: :faded }) }
  if has_come_apart(was, now) {
    return findings.has(Finding { mark, event: :broke(was.pieces, now.pieces) })
  }

  not has_faded_to_almost_nothing(was, now)
    or findings.has(Finding { mark, event: :faded_to_almost_nothing })
}

pub spec fn tells_merge(findings: [Finding], first: Int, second: Int) -> Bool {
  any finding in findings {
    finding.mark == first and finding.event is :merged(other, _) and other == second
  }
}

// The findings say all that changed between two surveys, and nothing else.
pub spec fn is_account(findings: [Finding], before: Survey, after: Survey) -> Bool {
  before.conditions.size == after.conditions.size
    and (every finding in findings { is_fair(finding, before, after) })
    and (every mark, now in after.conditions {
      is_told(findings, mark, before.conditions[mark], now)
    })
    and (every contact in after.contacts {
      in_contact(before, contact.first, contact.second)
        or tells_merge(findings, contact.first, contact.second)
    })
}

fn damage(before: Condition, after: Condition) -> Event? {
  if not before.is_visible { return none }
  if not after.is_visible { return :disappeared }
  if before.pieces > 0 and after.pieces == 0 { return :faded }
  if is_break(before, after) { return :broke(before.pieces, after.pieces) }

  (some(had), some(has)) = (before.ink, after.ink) else return none
  if had >= least_ink and has < least_ink and not after.is_sliver {
    :faded_to_almost_nothing
  } else {
    none
  }
}

fn is_break(before: Condition, after: Condition) -> Bool {
  // A gray that turns black goes from no pieces to one, and that isn't a break.
  if after.pieces <= before.pieces or after.pieces <= 1 { return false }

  // A gray also gains a piece when the black that's stuck to another mark only grows.
  (some(had), some(has)) = (before.loose_pieces, after.loose_pieces) else return true
  has > had
}

pub fn compare(before: Survey, after: Survey) -> List<Finding> {
  require before.conditions.size == after.conditions.size
  claim is_account(result, before, after)

  var findings = List<Finding>()
  for mark, now in after.conditions {
    was = before.conditions[mark]
    if damage(was, now) is some(event) { findings.push(Finding { mark, event }) }
    if now.is_clogged and not was.is_clogged { findings.push(Finding { mark, event: :clogged }) }
  }

  known = Set.of(before.contacts.map(contact => (contact.first, contact.second)))
  for contact in after.contacts {
    if known.has((contact.first, contact.second)) { continue }
    findings.push(Finding { mark: contact.first, event: :merged(contact.second, contact.place) })
  }

  findings
}
