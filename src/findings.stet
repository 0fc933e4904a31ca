// Decides what happened to the marks, by comparing a generation's survey with the one before.
import ./shape { Point }
import ./survey { Condition, Survey }

pub type Event =
  | broke(was: Int, now: Int)  // These count its pieces.
  | faded                      // It's still visible, but none of it is black any more.
  | disappeared
  | clogged
  | merged(other: Int, place: Point)

// Marks are given by their index in the page.
pub data Finding { mark: Int, event: Event }

fn damage(before: Condition, after: Condition) -> Event? {
  if not before.is_visible { return none }
  if not after.is_visible { return :disappeared }
  if before.pieces > 0 and after.pieces == 0 { return :faded }

  // A gray that turns black goes from no pieces to one, and that isn't a break.
  if after.pieces > before.pieces and after.pieces > 1 {
    return :broke(before.pieces, after.pieces)
  }

  none
}

pub fn compare(before: Survey, after: Survey) -> List<Finding> {
  require before.conditions.size == after.conditions.size

  var findings = List<Finding>()
  for mark, now in after.conditions {
    was = before.conditions[mark]
    if damage(was, now) is some(event) { findings.push(Finding { mark, event }) }
    if now.is_clogged and not was.is_clogged { findings.push(Finding { mark, event: :clogged }) }
  }

  known = Set.of(before.contacts.map(contact => (contact.first, contact.second)))
  for contact in after.contacts {
    if known.has((contact.first, contact.second)) { continue }
    findings.push(Finding { mark: contact.first, event: :merged(contact.second, contact.place) })
  }

  findings
}
