// Takes a described page through its machines, for tests.
import ./description
import ./findings { Event }
import ./generation { Generation }
import ./machine { Model }
import ./report { Entry, summary, verdict_of }

pub fn generations(text: Str, seed: u64 = 1) -> List<Generation> {
  plan = description.parse(text)
  var made: List<Generation> = [Generation.original(plan.page)]
  for machine in plan.machines { made.push(made[made.size - 1].through(machine, seed)) }
  made
}

pub fn machine_lines(models: [Model]) -> Text {
  models.map(model => "{model.device} {model}\n").join("")
}

// The line for a copier that changes no pixel that can be seen, apart from its skew and its spread.
pub fn faithful(skew: Int = 0, spread: F64 = 0.0) -> Text {
  "copier office skew {skew} blur 0 threshold 50 softness 100 grain 0 spread {spread}\n"
}

// Counts the seeds whose summary says that each mark survived.
pub fn times_survived(text: Str, seeds: [u64]) -> List<Int> {
  marks = description.parse(text).page.marks
  summaries = seeds.map(seed => {
    made = generations(text, seed)
    is_hidden = made[0].survey.conditions.map(condition => not condition.is_visible)
    summary(marks, is_hidden, made.map(copied => Entry.of(copied, none)))
  })

  List.filled_by(
    marks.size,
    mark => summaries.count(told => told.lines()[2 + mark].ends_with(" survived")),
  )
}

pub fn events_in(copied: Generation) -> List<Event> {
  copied.findings.map(finding => finding.event)
}

// Returns what happened to the page's last mark, as in "1 faded, 2 disappeared".
pub fn history(text: Str) -> Text {
  var told = List<Text>()
  for copied in generations(text) {
    mark = copied.survey.conditions.size - 1
    for finding in copied.findings {
      if finding.mark == mark or (finding.event is :merged(other, _) and other == mark) {
        told.push("{copied.number} {verdict_of(finding.event)}")
      }
    }
  }

  told.join(", ")
}
