// Takes a page through its machines with several seeds, and scores each mark.
import parallel
import ./findings { Finding }
import ./generation { Generation, made_by }
import ./machine { Machine }
import ./page { Page }
import ./sheet { max_side_mm, pixels_per_mm }

pub type TryCount = Int where 1 <= it <= 100

// After the largest seed comes 0.
pub fn seeds_from(first: u64, count: TryCount) -> List<u64> {
  claim result.size == count
  claim every step, seed in result { seed == (first + step) % (1 << 64) }

  List.filled_by(count, step => first +% u64(step))
}

// The mark is visible in the original, and in no generation's findings, as when a summary says
// "survived".
pub spec fn survives(page: Page, machines: [Machine], seed: u64, mark: Int) -> Bool {
  made = made_by(page, machines, seed) else return false
  if machines.is_empty() {
    return made.survey.conditions.get(mark) is some(condition) and condition.is_visible
  }

  survives(page, machines[..machines.size - 1], seed, mark) and is_spared(made.findings, mark)
}

spec fn is_spared(findings: [Finding], mark: Int) -> Bool {
  every finding in findings { not finding.is_about(mark) }
}

pub spec fn survivals(page: Page, machines: [Machine], seeds: [u64], mark: Int) -> Int {
  claim 0 <= result <= seeds.size
  claim (result == seeds.size) == every seed in seeds { survives(page, machines, seed, mark) }

  last = seeds.last() else return 0
  survivals(page, machines, seeds[..seeds.size - 1], mark)
    + if survives(page, machines, last, mark) { 1 } else { 0 }
}

// How one mark fared over all the tries. Its own damage is any but a merge.
pub data Score {
  survived: Int = 0,
  has_own_damage: Bool = false,
  has_clogged: Bool = false,
  merged_with: Set<Int> = Set(),
}

// Tries run side by side, but together they take no more memory than the largest page does.
pub fn tries_at_once(page: Page) -> Int {
  (max_side_mm * pixels_per_mm).pow(2) / (page.width * page.height)
}

pub fn scores(page: Page, machines: [Machine], seeds: [u64]) -> List<Score> {
  claim result.size == page.marks.size
  claim every mark, score in result { score.survived == survivals(page, machines, seeds, mark) }

  at_once = tries_at_once(page)
  var scored = List.filled(page.marks.size, Score {}), done = 0
  while done < seeds.size {
    batch = seeds[done..].first_items(at_once)
    for at, tried in parallel.map(batch, seed => Try.of(page, machines, seed)) {
      invariant every mark, score in scored {
        score.survived == survivals(page, machines, seeds[..done + at], mark)
      }

      tried.add_to(edit scored)
    }

    done += batch.size
  }

  scored
}

// `findings` are those of all the generations.
data Try { is_survivor: List<Bool>, findings: List<Finding> }

fn Try.of(page: Page, machines: [Machine], seed: u64) -> Try {
  claim every mark, is_survivor in result.is_survivor {
    is_survivor == survives(page, machines, seed, mark)
  }

  var latest = Generation.original(page), findings = List<Finding>()
  var is_survivor = latest.survey.conditions.map(condition => condition.is_visible)
  for done, machine in machines {
    invariant identical(some(latest), made_by(page, machines[..done], seed))
    invariant every mark, so_far in is_survivor {
      so_far == survives(page, machines[..done], seed, mark)
    }

    latest = latest.through(machine, seed)
    strike_off(edit is_survivor, latest.findings)
    findings.extend(latest.findings)
  }

  Try { is_survivor, findings }
}

fn strike_off(edit is_survivor: [Bool], findings: [Finding]) {
  claim every mark, still in is_survivor {
    still == ((old is_survivor)[mark] and is_spared(findings, mark))
  }

  for finding in findings {
    is_survivor[finding.mark] = false
    if finding.event is :merged(other, _) { is_survivor[other] = false }
  }
}

fn Try.add_to(self, edit scored: [Score]) {
  require @is_survivor.size == scored.size
  claim every mark, score in scored {
    score.survived == (old scored)[mark].survived + if @is_survivor[mark] { 1 } else { 0 }
  }

  for mark, is_survivor in @is_survivor {
    if is_survivor { scored[mark].survived += 1 }
  }

  for finding in @findings {
    if finding.event is :merged(other, _) {
      scored[other].merged_with.add(finding.mark)
      scored[finding.mark].merged_with.add(other)
    } else {
      scored[finding.mark].has_own_damage = true
      if finding.event is :clogged { scored[finding.mark].has_clogged = true }
    }
  }
}
