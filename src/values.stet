// The values of SPEC.md. Each one's range is part of its type, so it's checked once, where it's
// read from a request or from the disk.

pub const max_ships = 32
pub const max_stow = 25_000
pub const max_moves = 25_000

pub type Name = Text where is_name(it)

pub type Bay = Int where -50 <= it <= 50
pub type Row = Int where -15 <= it <= 15
pub type Tier = Int where 1 <= it <= 30
pub type Weight = Int where 1 <= it <= 100_000  // In kilograms.
pub type Limit = Int where 0 <= it <= 1_000_000_000_000
pub type Gap = Int where 1 <= it <= 101                     // In bays.
pub type Position = Int where 1 <= it <= 1_000_000_000_000  // In a history.
pub type Count = Int where 1 <= it <= 1_000
pub type Last = Int where 0 <= it <= max_moves  // A move's number, or 0 for no moves.
pub type Ticket = Int where 1 <= it <= 1_000_000_000_000
pub type Stamp = Int where 1 <= it <= 1_000_000_000_000
pub type Floor = Int where 0 <= it <= 1_000_000_000_000  // A stamp, or 0 for an empty history.

pub data Stack { bay: Bay, row: Row }
pub data Slot { stack: Stack, tier: Tier }

fn is_name(text: Str) -> Bool {
  1 <= text.size <= 16 and text.bytes.all(c => c is 'a'..='z' | 'A'..='Z' | '0'..='9' | '-')
}

// Whether one slot is directly above the other.
pub spec fn is_on(upper: Slot, lower: Slot) -> Bool {
  upper.stack == lower.stack and upper.tier == lower.tier + 1
}

// Returns none for the bottom tier.
pub fn Slot.below(self) -> Slot? {
  claim every lower: Slot { (result == lower) == is_on(self, lower) }

  Slot { stack: @stack, tier: try Tier.of(@tier - 1) }
}

// Returns none for the top tier.
pub fn Slot.above(self) -> Slot? {
  claim every upper: Slot { (result == upper) == is_on(upper, self) }

  Slot { stack: @stack, tier: try Tier.of(@tier + 1) }
}
