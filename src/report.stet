// Puts the findings into words.
import unicode
import ./findings { Event, Finding }
import ./generation { Generation }
import ./machine { Machine }
import ./page { Mark }

pub type Verdict = broke | merged | clogged | faded | disappeared

pub fn verdict_of(event: Event) -> Verdict {
  match event {
    :broke(_, _) => :broke
    :merged(_, _) => :merged
    :clogged => :clogged
    :faded | :faded_to_almost_nothing => :faded
    :disappeared => :disappeared
  }
}

pub fn sentence(finding: Finding, marks: [Mark]) -> Text {
  mark = marks[finding.mark]
  match finding.event {
    :broke(0, now) => "{mark.name} broke into {now} pieces"
    :broke(was, now) => "{mark.name} broke into {now} pieces (it had {was})"
    :faded => "{mark.name} faded, and has no black left"
    :faded_to_almost_nothing => "{mark.name} faded to almost nothing"
    :disappeared => "{mark.name} disappeared"
    :clogged if mark.kind == :gray => "{mark.name} clogged to solid black"
    :clogged => "{mark.name} clogged shut"
    :merged(other, place) => "{mark.name} merged with {marks[other].name}, near ({place.x.to_fixed(1)}, {place.y.to_fixed(1)})"
  }
}

// What's kept of a generation once its pictures are saved. The original has no machine.
pub data Entry { number: Int, machine: Machine?, skew: F64, findings: List<Finding> }

pub fn Entry.of(copied: Generation, machine: Machine?) -> Entry {
  Entry { number: copied.number, machine, skew: copied.course.skew, findings: copied.findings }
}

// The name of the generation's pictures. It doesn't depend on how many there are.
pub fn Entry.file_stem(self) -> Text { "generation-{@number.zero_pad(2)}" }

pub fn Entry.title(self) -> Text {
  name = if @machine is some(machine) { "{machine.device} {machine.model}" } else { "the original" }
  "Generation {@number}: {name}"
}

pub fn Entry.section(self, marks: [Mark]) -> Text {
  // There's a line for each finding, in order, and "no new damage" only if there are none.
  claim result
    == "{@title()}\n".bytes
      + @findings.flat_map(finding => "  {sentence(finding, marks)}\n".bytes)
      + (if @findings.is_empty() and @machine is not none { "  no new damage\n" } else { "" }).bytes

  var text = "{@title()}\n"
  for finding in @findings { text.add("  {sentence(finding, marks)}\n") }
  if @findings.is_empty() and @machine is not none { text.add("  no new damage\n") }
  text
}

spec fn says(findings: [Finding], mark: Int, verdict: Verdict) -> Bool {
  any finding in findings {
    finding.is_about(mark) and verdict_of(finding.event) == verdict
  }
}

// The first generation that has this verdict on the mark.
spec fn first_said(entries: [Entry], mark: Int, verdict: Verdict) -> Int? {
  last = entries.last() else return none
  first_said(entries[..entries.size - 1], mark, verdict)
    else if says(last.findings, mark, verdict) { some(last.number) } else { none }
}

// Returns each mark's verdicts in the order that they came, with the first generation of each.
fn first_verdicts(mark_count: Size, entries: [Entry]) -> List<Map<Verdict, Int>> {
  claim result.size == mark_count
  claim every mark, own in result {
    every verdict: Verdict { own.get(verdict) == first_said(entries, mark, verdict) }
  }

  // The harm would be a damaged mark that's listed as having survived, or a whole one that isn't.
  claim every mark, own in result {
    own.is_empty() == every entry in entries {
      every finding in entry.findings { not finding.is_about(mark) }
    }
  }

  var firsts = List.filled(mark_count, Map<Verdict, Int>())
  for done, entry in entries {
    invariant every mark, own in firsts {
      every verdict: Verdict {
        own.get(verdict) == first_said(entries[..done], mark, verdict)
      }
    }

    for at, finding in entry.findings {
      invariant every mark, own in firsts {
        every verdict: Verdict {
          own.get(verdict)
            == (first_said(entries[..done], mark, verdict)
              else if says(entry.findings[..at], mark, verdict) {
                some(entry.number)
              } else {
                none
              })
        }
      }

      _ = firsts[finding.mark].get_or_insert(verdict_of(finding.event), entry.number)
      if finding.event is :merged(other, _) {
        _ = firsts[other].get_or_insert(:merged, entry.number)
      }
    }
  }

  firsts
}

fn fate(firsts: Map<Verdict, Int>, is_hidden: Bool) -> Text {
  if is_hidden { return "not visible in the original" }
  if firsts.is_empty() { return "survived" }
  firsts.map((verdict, number) => "{verdict} in {number}").join(", ")
}

// Lists every mark, with the first generation in which each thing happened to it.
pub fn summary(marks: [Mark], is_hidden: [Bool], entries: [Entry]) -> Text {
  // Each mark has one row, with its own name and its own verdicts.
  claim before unicode.format_table(shown, _) {
    shown.size == marks.size and every index, row in shown {
      row.size == 2
        and row[0] == "  {marks[index].name}"
        and row[1] == fate(first_verdicts(marks.size, entries)[index], is_hidden[index])
    }
  }

  firsts = first_verdicts(marks.size, entries)
  rows = List.filled_by(marks.size, index => {
    row: List<Text> = ["  {marks[index].name}", fate(firsts[index], is_hidden[index])]
    row
  })

  "\nSummary\n{unicode.format_table(rows, [])}"
}
