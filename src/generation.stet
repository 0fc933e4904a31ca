// The page after some number of copies. Each generation is made from the one before and one
// machine.
import random
import ./machine { Machine }
import ./page { Page }
import ./sheet { Sheet }

// The original is number 0.
pub type Generation { pub readonly number: Int, pub readonly sheet: Sheet }

pub fn Generation.original(page: Page) -> Generation {
  Generation { number: 0, sheet: page.print() }
}

pub fn Generation.through(self, machine: Machine, seed: u64) -> Generation {
  number = @number + 1
  Generation { number, sheet: machine.reproduce(@sheet, random.stream(seed, number)) }
}
