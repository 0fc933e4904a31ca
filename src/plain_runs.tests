// For the tests that set mends beside plain runs, which each try one description and one seed.
import ./copies { times_survived }
import ./lengths { keeps_four_fifths }

pub const seeds: List<u64> = [7, 8]

pub fn all_survive(text: Str) -> Bool {
  times_survived(text, seeds).all(count => count == seeds.size)
}

pub fn keeps_enough(text: Str, mark: Int) -> Bool {
  seeds.all(seed => keeps_four_fifths(text, mark, seed))
}

// Those tests count in hundredths of a millimeter, so that their sums are exact.
pub fn mm(hundredths: Int) -> F64 { F64(hundredths) / 100.0 }
