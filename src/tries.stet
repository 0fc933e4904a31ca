// Takes a page through its machines with several seeds, and scores each mark.
import parallel
import ./findings { Finding }
import ./generation { Generation }
import ./machine { Machine }
import ./sheet { max_side_mm, pixels_per_mm }

pub type TryCount = Int where 1 <= it <= 100

// After the largest seed comes 0.
pub fn seeds_from(first: u64, count: TryCount) -> List<u64> {
  List.filled_by(count, step => first +% u64(step))
}

// How one mark fared over all the tries. Its own damage is any but a merge.
pub data Score { survived: Int = 0, has_own_damage: Bool = false, merged_with: Set<Int> = Set() }

pub fn scores(original: Generation, machines: [Machine], seeds: [u64]) -> List<Score> {
  // Tries run side by side, but together they take no more memory than the largest page does.
  at_once = (max_side_mm * pixels_per_mm).pow(2) / original.sheet.ink.size
  var scored = List.filled(original.survey.conditions.size, Score {})
  for batch in seeds.chunks(at_once) {
    for findings in parallel.map(batch, seed => all_findings(original, machines, seed)) {
      var is_whole = original.survey.conditions.map(condition => condition.is_visible)
      for finding in findings {
        is_whole[finding.mark] = false
        if finding.event is :merged(other, _) {
          is_whole[other] = false
          scored[other].merged_with.add(finding.mark)
          scored[finding.mark].merged_with.add(other)
        } else {
          scored[finding.mark].has_own_damage = true
        }
      }

      for mark, has_survived in is_whole {
        if has_survived { scored[mark].survived += 1 }
      }
    }
  }

  scored
}

fn all_findings(original: Generation, machines: [Machine], seed: u64) -> List<Finding> {
  var latest = copy original, findings = List<Finding>()
  for machine in machines {
    latest = latest.through(machine, seed)
    findings.extend(latest.findings)
  }

  findings
}
