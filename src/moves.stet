// One move of a plan.
import ./values { Slot, Weight }

// A plan numbers the boxes that it moves, so that they're quick to compare.
pub type BoxId = Int where 0 <= it < values.max_moves

pub type Route = discharge(from: Slot) | load(to: Slot) | shift(from: Slot, to: Slot)
pub data Move { box: BoxId, weight: Weight, route: Route }
