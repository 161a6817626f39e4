// The largest ship that SPEC.md allows, which every script uses. It has the most boxes and moves,
// the heaviest boxes and the longest names. Its moves are either `loads` or `discharges`.

pub const box_count = 25_000
pub const move_count = 25_000
pub const last = move_count  // What AMEND has to give, once the ship has all its moves.
pub const weight = 100_000
pub const limits = "1000000000000 1000000000000 1000000000000"

// The names are as long as they can be, since each entry of a history is saved with its ship's.
pub fn ship_name(index: Int) -> Text { "ship{index.zero_pad(12)}" }

// ## The stow

// Returns a bay, a row and a tier. The boxes fill bays -50 to 49 and rows -15 to -6, a tier at a
// time, up to tier 25.
pub fn slot_of(box: Int) -> (Int, Int, Int) {
  (box % 100 - 50, box / 100 % 10 - 15, box / 1000 + 1)
}

fn box_name(box: Int) -> Text { box.zero_pad(16) }

pub fn stow_entry(box: Int) -> Text {
  (bay, row, tier) = slot_of(box)
  "{box_name(box)}:{weight}:{bay}:{row}:{tier}"
}

pub const stow: Text = List.filled_by(box_count, stow_entry).join(",")

pub data Moments { heel: Int, trim: Int, height: Int }

pub fn Moments.fields(self) -> Text { "{@heel} {@trim} {@height}" }

// The stow weighs 2,500,000,000 kg, and its mean row, bay and tier are -10.5, -0.5 and 13.
pub const start = Moments { heel: -26_250_000_000, trim: -1_250_000_000, height: 32_500_000_000 }

// ## The moves

// The loads mirror the stow, on the other side of the ship.
pub fn load_entry(index: Int) -> Text {
  (bay, row, tier) = slot_of(index)
  "L:new{index.zero_pad(13)}:{weight}:{bay}:{-row}:{tier}"
}

pub const loads: Text = List.filled_by(move_count, load_entry).join(",")

pub const after_loads = Moments { heel: 0, trim: 2 * start.trim, height: 2 * start.height }

// The discharges empty the ship from the top down.
pub fn box_discharged_by(move: Int) -> Int { box_count - move }

pub const discharges: Text =
  List.filled_by(move_count, i => "D:{box_name(box_discharged_by(i + 1))}").join(",")

pub fn plan(name: Str, moves: Str) -> Text { "PLAN {name} {limits} 1 {stow} {moves}" }
