// The order in which marks are described doesn't change the pictures, so it mustn't change their
// fates either, unless two marks are alike in tone and thickness.
import random
import ./copies { events_in, generations, history, machine_lines }
import ./machine { Model }

// Four black marks of different thickness, close enough that they often overlap.
fn crowded_marks(edit rng: random.Rng) -> List<Text> {
  [a, b, c, d, e, f, g] = List.filled_by(7, _ => 0.5 + rng.float()) else panic("seven lengths")
  [
    "line hair from 0.3 {a} to 3.7 {2.0 * b} width 0.12\n",
    "box frame at {c} {d} size 2 1.2 width 0.25\n",
    "dot stop at {2.0 * e} {f} size 0.5\n",
    "gray bar at {g} 0.6 size 1.2 1.8 tone 100\n",
  ]
}

test "marks fare the same in whichever order they're described" (models: [Model; 3], seed: u16) {
  set_time_limit(120s)
  var rng = random.new(seed)
  marks = crowded_marks(edit rng)
  [forward, backward] = [marks, marks.reversed()].map(
    lines => generations("page 4 3.5\n{lines.join("")}{machine_lines(models)}", seed)
  ) else panic("there are two pages")

  for number, copied in forward {
    other = backward[number].survey
    expect copied.survey.conditions == other.conditions.reversed()
    expect copied.survey.contacts.map(contact => (contact.first, contact.second)).sorted()
      == other.contacts.map(contact => (3 - contact.second, 3 - contact.first)).sorted()
  }
}

test "a hairline doesn't live on inside a bar that was described after it" {
  made = generations("""
    page 8 4
    line hair from 1 2 to 7 2 width 0.15
    gray bar at 2 1 size 4 2 tone 100
    copier light times 4
    """)
  expect made[3..].map(copied => events_in(copied)) == [[:faded], [:disappeared]]
}

test "a dot that a later bar wholly covers isn't visible" {
  made = generations("page 4 3\ndot stop at 2 1.5 size 1\ngray bar at 1 0.5 size 2 2 tone 100")
  expect made[0].survey.conditions.map(condition => condition.is_visible) == [false, true]
}

test "a dot doesn't pass for the edge of a thin box that was described before it" {
  expect history("""
    page 12 8
    box thin at 3.6 2.42 size 5.16 1.17 width 0.12
    dot stop at 8.47 3.39 size 0.5
    copier worn
    """)
    == ""
}
