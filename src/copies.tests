// Takes a described page through its machines, for tests.
import ./description
import ./generation { Generation }
import ./machine { Model }

pub fn generations(text: Str, seed: u64 = 1) -> List<Generation> {
  plan = description.parse(text)
  var made: List<Generation> = [Generation.original(plan.page)]
  for machine in plan.machines { made.push(made[made.size - 1].through(machine, seed)) }
  made
}

pub fn machine_lines(models: [Model]) -> Text {
  models.map(model => "{model.device} {model}\n").join("")
}

// This only turns the page.
pub fn faithful(skew: Int) -> Text {
  "copier office skew {skew} blur 0 threshold 50 softness 100 grain 0 spread 0\n"
}
