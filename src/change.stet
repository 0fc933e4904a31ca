// The changes that may be made to a mark, least first.
import ./page { Kind }

// Lengths change in steps of 0.05 mm.
const steps_per_mm = 20
const max_move_steps = 20

pub const max_move_mm = F64(max_move_steps) / F64(steps_per_mm)

pub table Direction | dx: Int | dy: Int {
  down              | 0       | 1
  right             | 1       | 0
  up                | 0       | -1
  left              | -1      | 0
}

pub data Move { direction: Direction, mm: F64 }

// A weight is a line's or a box's width, a dot's size or a gray's tone, as a description gives it.
pub data Change { weight: F64? = none, move: Move? = none }

pub table weight_name(kind: Kind) -> Str {
  :line or :box => "width"
  :dot          => "size"
  :gray         => "tone"
}

// Weights are compared in whole billionths, so that ties and the ends of the range are exact.
const unit = 1_000_000_000

pub fn billionths(number: F64) -> Int {
  (number * F64(unit)).round().to_int() else panic("a weight or a size is at most 450")
}

// Returns the other weights that a mark may have, nearest first, and the heavier on a tie. A
// description may refuse some of them.
pub fn weights_near(kind: Kind, own: F64) -> List<F64> {
  (step, most) = if kind == :gray { (5 * unit, 20 * unit) } else { (unit / steps_per_mm, unit / 2) }
  from = billionths(own)
  var weights = List<Int>()
  for count in (from - most).ceil_div(step)..=(from + most) / step {
    if count * step != from { weights.push(count * step) }
  }

  weights.sort_by(weight => ((weight - from).abs(), -weight))
  weights.map(weight => F64(weight) / F64(unit))
}

// Returns every move, shortest first.
pub fn moves() -> List<Move> {
  lengths = List.filled_by(max_move_steps, index => F64(index + 1) / F64(steps_per_mm))
  lengths.flat_map(mm => Direction.all.map(direction => Move { direction, mm }))
}

// Writes a number without trailing zeros, or the error that a sum picks up in binary.
pub fn number_text(number: F64) -> Text { number.to_fixed(12).trim_end_chars("0").trim_suffix(".") }
