// Finds the weak marks of a page.
import ./advice { Advice }
import ./description
import ./generation { Generation }
import ./tries { scores }

// The mended description, and a piece of advice for each weak mark, in file order.
pub data Mended { text: Text, advice: List<Advice> }

pub fn mend(text: Str, seeds: [u64]) -> Mended {
  plan = description.parse(text) catch _ { panic("the description has been read before") }
  original = Generation.original(plan.page)
  var advice = List<Advice>()
  for index, survived in scores(original, plan.machines, seeds) {
    if original.survey.conditions[index].is_visible and survived < seeds.size {
      advice.push(Advice { mark: plan.page.marks[index], survived })
    }
  }

  Mended { text, advice }
}
