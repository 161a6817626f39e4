// Where a ship's boxes really are, and what a crane can do with them. Only claims use this module.
part proofs/work

import ./moves { Move }
import ./plans { Script, StowEntry, Stowed }
import ./ships { Ship }
import ./values { Slot }

// The starting stow, with just the done moves.
pub spec fn done_script(ship: Ship) -> Script {
  whole = ship.plan.script()
  Script {
    stow: whole.stow,
    moves: range_list(0, ship.plan.moves.size)
      .map(i => if ship.progress.done.has(i + 1) { whole.entry(i) } else { none }),
  }
}

// Where a box is now, or none if it isn't aboard.
pub spec fn find_box(ship: Ship, box: Text) -> Stowed? {
  plans.find_box(done_script(ship), ship.plan.moves.size, box)
}

pub spec fn is_filled(ship: Ship, slot: Slot) -> Bool {
  plans.is_filled(done_script(ship), ship.plan.moves.size, slot)
}

// The move's box is at its source with nothing on it, and its target is empty with something under
// it. This doesn't use R6.
pub spec fn is_possible(ship: Ship, move: Move) -> Bool {
  box = ship.plan.box_names.get(move.box) else return false
  found = find_box(ship, box)
  found?.slot == move.source()
    and (found is none or found?.weight == move.weight)
    and (if move.source()?.above() is some(above) { not is_filled(ship, above) })
    and (if move.target() is some(to) { not is_filled(ship, to) })
    and (if move.target()?.below() is some(below) { is_filled(ship, below) })
}

// No move is done while one of its blockers isn't.
pub spec fn was_done_in_order(ship: Ship) -> Bool {
  every number in 1..=ship.plan.moves.size {
    if ship.progress.done.has(number) { not ships.is_blocked(ship, number) }
  }
}

// What the claims about a ship's boxes depend on. It's true of every stored ship that has a stow,
// since it follows from the layers of validity that valid_state.stet describes.
pub spec fn is_known(ship: Ship) -> Bool {
  ship.plan.stow is not none and ships.is_sound(ship) and was_done_in_order(ship)
}

// ## What SHOW reports

// Whether this list has just the boxes that are aboard now, each with its weight and slot.
pub spec fn is_current_stow(ship: Ship, stow: [StowEntry]) -> Bool {
  (every entry in stow {
    find_box(ship, entry.box) == Stowed { weight: entry.weight, slot: entry.slot }
  })
    and every box: Text {
      if find_box(ship, box) is not none {
        any entry in stow { entry.box == box }
      }
    }
}

// A stow, with just the active and pending moves.
pub spec fn open_script(ship: Ship, stow: [StowEntry]) -> Script {
  Script {
    stow,
    moves: range_list(0, ship.plan.moves.size)
      .map(i => if ships.is_open(ship, i + 1) { ship.plan.entry_at(i) } else { none }),
  }
}

// Played in order on this stow, the open moves pass R3, and keep their weights, sources and
// targets.
pub spec fn can_finish_from(ship: Ship, stow: [StowEntry]) -> Bool {
  plans.are_good_amended(open_script(ship, stow), ship.plan.moves, ship.plan.moves.size)
}
