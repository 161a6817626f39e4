// A ship's moments, and whether they're within its limits (R1).
import ./values { Limit, Slot, Weight }

pub data Moments { heel: Int, trim: Int, height: Int }
pub data Limits { heel: Limit, trim: Limit, height: Limit }
pub type Axis = heel | trim | height

pub const zero = Moments { heel: 0, trim: 0, height: 0 }

pub fn Moments.plus(self, other: Moments) -> Moments {
  Moments { heel: @heel + other.heel, trim: @trim + other.trim, height: @height + other.height }
}

// What a box in this slot adds to the ship's moments.
pub fn contribution(weight: Weight, slot: Slot) -> Moments {
  Moments {
    heel: weight * slot.stack.row,
    trim: weight * slot.stack.bay,
    height: weight * slot.tier,
  }
}

// Returns the first axis on which some value from `lowest` to `highest` is outside its limit.
pub fn Limits.first_exceeded(self, lowest: Moments, highest: Moments) -> Axis? {
  if lowest.heel < -@heel or highest.heel > @heel { return :heel }
  if lowest.trim < -@trim or highest.trim > @trim { return :trim }
  if highest.height > @height { return :height }
  none
}
