// What's been chosen on the menu.
import ./built { shift_of }
import ./design { Design }
import ./shifts { Shift }

pub type Choice = shift(Shift) | kept(id: Int, design: Design) | linked(Design)

// Returns none for a depot that fails the check.
pub fn Choice.playable(self) -> Shift? {
  match self {
    :shift(shift) => shift
    :kept(_, design) | :linked(design) => shift_of(design)
  }
}
