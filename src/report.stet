// Puts the findings into words.
import unicode
import ./findings { Event, Finding }
import ./generation { Generation }
import ./machine { Machine }
import ./page { Mark }

pub type Verdict = broke | merged | clogged | faded | disappeared

pub fn verdict_of(event: Event) -> Verdict {
  match event {
    :broke(_, _) => :broke
    :merged(_, _) => :merged
    :clogged => :clogged
    :faded => :faded
    :disappeared => :disappeared
  }
}

pub fn sentence(finding: Finding, marks: [Mark]) -> Text {
  mark = marks[finding.mark]
  match finding.event {
    :broke(0, now) => "{mark.name} broke into {now} pieces"
    :broke(was, now) => "{mark.name} broke into {now} pieces (it had {was})"
    :faded => "{mark.name} faded, and has no black left"
    :disappeared => "{mark.name} disappeared"
    :clogged if mark.kind == :gray => "{mark.name} clogged to solid black"
    :clogged => "{mark.name} clogged shut"
    :merged(other, place) => "{mark.name} merged with {marks[other].name}, near ({place.x.to_fixed(1)}, {place.y.to_fixed(1)})"
  }
}

// What's kept of a generation once its pictures are saved. The original has no machine.
pub data Entry { number: Int, machine: Machine?, skew: F64, findings: List<Finding> }

pub fn Entry.of(copied: Generation, machine: Machine?) -> Entry {
  Entry { number: copied.number, machine, skew: copied.skew, findings: copied.findings }
}

// The name of the generation's pictures. It doesn't depend on how many there are.
pub fn Entry.file_stem(self) -> Text { "generation-{@number.zero_pad(2)}" }

pub fn Entry.title(self) -> Text {
  name = if @machine is some(machine) { "{machine.device} {machine.model}" } else { "the original" }
  "Generation {@number}: {name}"
}

pub fn Entry.section(self, marks: [Mark]) -> Text {
  var text = "{@title()}\n"
  for finding in @findings { text.add("  {sentence(finding, marks)}\n") }
  if @findings.is_empty() and @machine is not none { text.add("  no new damage\n") }
  text
}

// Lists every mark, with the first generation in which each thing happened to it.
pub fn summary(marks: [Mark], is_hidden: [Bool], entries: [Entry]) -> Text {
  var firsts = List.filled(marks.size, Map<Verdict, Int>())
  for entry in entries {
    for finding in entry.findings {
      _ = firsts[finding.mark].get_or_insert(verdict_of(finding.event), entry.number)
      if finding.event is :merged(other, _) {
        _ = firsts[other].get_or_insert(:merged, entry.number)
      }
    }
  }

  rows = List.filled_by(marks.size, index => {
    history = if is_hidden[index] {
      "not visible in the original"
    } else if firsts[index].is_empty() {
      "survived"
    } else {
      firsts[index].map((verdict, number) => "{verdict} in {number}").join(", ")
    }

    row: List<Text> = ["  {marks[index].name}", history]
    row
  })

  "\nSummary\n{unicode.format_table(rows, [])}"
}
