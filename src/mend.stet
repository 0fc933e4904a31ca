// Finds the weak marks of a page.
import ./advice { Advice }
import ./drafts { Drafts }

// The mended description, and a piece of advice for each weak mark, in file order.
pub data Mended { text: Text, advice: List<Advice> }

pub fn mend(text: Str, seeds: [u64]) -> Mended {
  drafts = Drafts(text, seeds)
  var advice = List<Advice>()
  for index, mark in drafts.first.plan.page.marks {
    if drafts.is_weak(index) {
      advice.push(Advice { mark, survived: drafts.first.scores[index] })
    }
  }

  Mended { text: drafts.latest.text, advice }
}
