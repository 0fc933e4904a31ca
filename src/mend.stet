// Mends a page's weak marks, evens its weights if asked, and gives advice that's proved true.
import ./advice { Advice, Remedy }
import ./description { Description }
import ./drafts { Drafts, plan_in }
import ./evening { even_out }
import ./search { search }
import ./tries { survivals, survives }

// The mended description, and a piece of advice for each weak or changed mark, in file order.
pub data Mended { text: Text, advice: List<Advice> }

spec fn always_survives(plan: Description, seeds: [u64], mark: Int) -> Bool {
  every seed in seeds { survives(plan.page, plan.machines, seed, mark) }
}

// The advice names its own mark, gives its count as drawn, and calls it mended just if it is.
spec fn is_true(given: Advice, drawn: Description, mended: Description, seeds: [u64]) -> Bool {
  identical(drawn.page.marks.get(given.index), some(given.mark))
    and given.survived == survivals(drawn.page, drawn.machines, seeds, given.index)
    and (given.remedy is not :not_found) == always_survives(mended, seeds, given.index)
}

// The mark survives no fewer tries, and if it was changed, it fails none now. Unless weights are
// evened, it also failed one before.
spec fn is_unharmed(
  mark: Int,
  drawn: Description,
  mended: Description,
  seeds: [u64],
  is_even: Bool,
) -> Bool {
  (some(was), some(now)) =
    (drawn.page.marks.get(mark), mended.page.marks.get(mark)) else return false
  is_same = identical(now, was) or now == was
  survivals(mended.page, mended.machines, seeds, mark)
      >= survivals(drawn.page, drawn.machines, seeds, mark)
    and (is_same
      or (always_survives(mended, seeds, mark)
        and (is_even or not always_survives(drawn, seeds, mark))))
}

pub fn mend(text: Str, seeds: [u64], is_even: Bool = false) -> Mended {
  claim plan_in(text) is some(drawn)
    and plan_in(result.text) is some(mended)
    and mended.page.marks.size == drawn.page.marks.size
    and (every given in result.advice { is_true(given, drawn, mended, seeds) })
    and (every mark, _ in drawn.page.marks { is_unharmed(mark, drawn, mended, seeds, is_even) })

  // A mark that survived every try as drawn only has a row if it was evened.
  claim every given in result.advice {
    given.survived < seeds.size or (is_even and given.remedy is :changed(_))
  }

  claim if not is_even { even_out never called }

  var drafts = Drafts(text, seeds)
  search(edit drafts)
  if is_even {
    drafts.allow_sturdy_changes()  // A mark that's like a weak one needn't be weak itself.
    even_out(edit drafts)
  }

  var advice = List<Advice>()
  for index, mark in drafts.first.plan.page.marks {
    invariant every given in advice { is_true(given, drafts.first.plan, drafts.latest.plan, seeds) }

    is_evened = is_even and drafts.changes.has(index)
    if not drafts.is_weak(index) and not is_evened { continue }
    advice.push(Advice {
      index,
      mark,
      weight: drafts.weight_of(index),
      survived: drafts.first.scores[index].survived,
      remedy: remedy(drafts, index),
    })
  }

  Mended { text: drafts.latest.text, advice }
}

fn remedy(drafts: Drafts, mark: Int) -> Remedy {
  if not drafts.now_survives(mark) { return :not_found }
  if drafts.changes.get(mark) is some(change) { :changed(change) } else { :other_changes }
}
