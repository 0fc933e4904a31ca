// The order in which marks are described doesn't change the pictures, so it mustn't change their
// fates either, unless two marks are alike in tone and thickness.
import random
import ./copies { generations, machine_lines }
import ./machine { Model }

// Four black marks of different thickness, close enough that they often overlap.
fn crowded_marks(edit rng: random.Rng) -> List<Text> {
  [a, b, c, d, e, f, g] = List.filled_by(7, _ => 0.5 + rng.float()) else panic("seven lengths")
  [
    "line hair from 0.3 {a} to 3.7 {2.0 * b} width 0.12\n",
    "box frame at {c} {d} size 2 1.2 width 0.25\n",
    "dot stop at {2.0 * e} {f} size 0.5\n",
    "gray bar at {g} 0.6 size 1.2 1.8 tone 100\n",
  ]
}

test "marks fare the same in whichever order they're described" (models: [Model; 3], seed: u16) {
  set_time_limit(120s)
  var rng = random.new(seed)
  marks = crowded_marks(edit rng)
  [forward, backward] = [marks, marks.reversed()].map(
    lines => generations("page 4 3.5\n{lines.join("")}{machine_lines(models)}", seed)
  ) else panic("there are two pages")

  for number, copied in forward {
    other = backward[number].survey
    expect copied.survey.conditions == other.conditions.reversed()
    expect copied.survey.contacts.map(contact => (contact.first, contact.second)).sorted()
      == other.contacts.map(contact => (3 - contact.second, 3 - contact.first)).sorted()
  }
}
