// What the machines so far would have done to a lone edge, and to an even gray. It says how far an
// edge can reach into another mark's place.
import ./layout { fringe_mm }
import ./machine { Machine }
import ./shape { pixel_at, pixel_mm }
import ./sheet { is_visible }

// Lengths are in millimeters. The defaults describe the original.
pub data Wear {
  swell: F64 = 0.0,  // how far the edge has moved out, on average
  last_swell: F64 = 0.0,  // the last machine's part of that
  blur: F64 = 0.0,  // a standard deviation
  darkest: List<u8> = List.filled_by(256, ink => u8(ink)),  // the most that's left of each gray
}

pub fn Wear.after(self, machine: Machine) -> Wear {
  // A fringe allows for ragged steps, but those of a very coarse sensor are longer.
  overshoot = max(machine.cell() - fringe_mm, 0.0)
  Wear {
    swell: max(@swell + machine.swell(), 0.0) + overshoot,
    last_swell: machine.swell(),
    blur: machine.blur_after(@blur),
    darkest: @darkest.map(ink => machine.darkest_copy_of(ink)),
  }
}

// How many pixels of gray lie beyond the edge's black. A blur fades from sight at 1.8 deviations,
// and toner spreads it by a pixel.
pub fn Wear.blur_pixels(self) -> Int { pixel_at(1.8 * @blur + pixel_mm) }

// How far from where it was drawn an edge's ink can lie, ragged and blurred, in millimeters.
pub fn Wear.reach(self) -> F64 { @swell + fringe_mm + F64(@blur_pixels()) * pixel_mm }

// The most that an edge reaches on any of these machines' copies.
pub fn greatest_reach(machines: [Machine]) -> F64 {
  var wear = Wear {}, reach = 0.0
  for machine in machines {
    wear = wear.after(machine)
    reach = max(reach, wear.reach())
  }

  reach
}

// Says whether the edge alone would leave this share of its ink, so many pixels out. `swollen` of
// them hold at least half of its ink, and `blurred` hold less.
pub fn Wear.accounts_for(self, swollen: Int, blurred: Int, share: F64) -> Bool {
  if blurred == 0 { return (F64(swollen) - 0.5) * pixel_mm <= @last_swell }
  share <= 0.5 * (1.0 - F64(blurred - 1) / F64(@blur_pixels()))
}

// Says whether a gray of this ink is gone, however the grain fell.
pub fn Wear.has_washed_out(self, ink: u8) -> Bool { not is_visible(@darkest[ink]) }
