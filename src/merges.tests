// The claims on merges allow one to be missed, and are met by any black path, even through a third
// mark. These tests tie merges to the gap in the picture, which they read without the owners' help.
import ./copies { generations, machine_lines }
import ./findings { Finding }
import ./generation { Generation }
import ./machine { Model }
import ./pictures { Pieces }

test "rules merge when black bridges the pale strip between them" {
  made = generations("""
    page 8 7
    line a from 1 2.5 to 7 2.5 width 0.6
    line b from 1 3.5 to 7 3.5 width 0.6
    gray strip at 1 2.83 size 6 0.34 tone 35
    copier worn
    """)
  expect made.map(copied => Pieces.of(copied.sheet).count()) == [2, 1]
  expect made[1].findings is [Finding { mark: 0, event: :merged(1, _) }]
}

fn Generation.has_contact(self, first: Int, second: Int) -> Bool {
  @survey.contacts.any(contact => contact.first == first and contact.second == second)
}

// Says whether black joins two places in the middle column, which are given by their rows.
fn Generation.joins(self, rows: [Int]) -> Bool {
  Pieces.of(@sheet).count_where((x, y) => x == 30 and rows.has(y)) == 1
}

test "rules that the picture joins are in contact, whatever pale gray lies between them" (
  models: [Model; 2],
  width: u8,
  seed: u8,
) {
  set_time_limit(120s)
  gap = 0.3 + F64(width % 5) / 10.0
  for tone in [25, 35, 40] {
    for (above, below) in [(0.04, 0.04), (0.0, 0.04), (0.0, 0.0)] {
      page = """
        page 3 2.5
        line a from 0.3 0.6 to 2.7 0.6 width 0.6
        line b from 0.3 {1.2 + gap} to 2.7 {1.2 + gap} width 0.6
        gray strip at 0.3 {0.9 + above} size 2.4 {gap - above - below} tone {tone}

        """
      for copied in generations(page + machine_lines([:worn, models[0], models[1]]), seed) {
        is_linked =
          copied.has_contact(0, 1) or (copied.has_contact(0, 2) and copied.has_contact(1, 2))
        if copied.joins([12, 30 + 2 * Int(width % 5)]) { expect is_linked }
      }
    }
  }
}

test "rules in a tinted box don't merge along the box's swollen edge" {
  made = generations("""
    page 10 7
    box frame at 1 1 size 8 5 width 0.6
    line a from 4 1 to 4 6 width 0.3
    line b from 5 1 to 5 6 width 0.3
    gray tint at 1 1 size 8 5 tone {each(10, 25)}
    {each("copier dark", "fax standard")}
    """)
  expect made[1].findings.filter(finding => finding.event is :merged(_, _)) == []
}

test "rules that hang from a bar merge when the gap between them clogs" {
  made = generations("""
    page 7 6
    line a from 3 1 to 3 5 width 0.5
    line b from 3.7 1 to 3.7 5 width 0.5
    gray bar at 1 0.5 size 5 1 tone 100
    copier dark
    """)
  expect made[1].findings is [Finding { mark: 0, event: :merged(1, _) }]
}
