// Finds the marks that are close enough for a change in one to matter to another.
import ./description { Description }
import ./layout { Layout }
import ./page { Mark }
import ./wear { greatest_reach }

// Returns the marks that crowd each mark. `leeways` says how far a change can take each mark's
// edges, in millimeters.
pub fn crowds(plan: Description, leeways: [F64]) -> List<Set<Int>> {
  reach = greatest_reach(plan.machines)
  grown = List.filled_by(leeways.size, index => {
    mark = plan.page.marks[index]
    Mark { ..mark, shape: mark.shape.grown(reach + leeways[index]) }
  })

  Layout(grown).marks.map(placed => placed.touching)
}
