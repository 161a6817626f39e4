// What SHOW reports of a ship (R20).
import ./moves { MoveNumber }
import ./plans { MoveEntry, StowEntry }
import ./ships { Ship }
import ./stability { Axis }
import ./values { Name, Slot }
import ./work

// A move that's active or pending.
pub data OpenMove { number: MoveNumber, is_active: Bool, entry: MoveEntry }

// Returns the boxes that are aboard now. A box's moves are done in the order of their numbers, so
// the order of the history doesn't matter.
pub fn current_stow(ship: Ship) -> List<StowEntry> {
  claim succeeds == (ship.plan.stow is not none)
  claim if succeeds {
    every j in 0..result.size {
      every i in 0..j { not is_before(result[j].slot, result[i].slot) }
    }
  }

  // **P10.** These are the ship's boxes, they have its moments, and its open moves can be played on
  // them.
  claim if succeeds and work.is_known(ship) {
    work.is_current_stow(ship, result)
      and plans.is_moment_of_stow(ship.progress.moments, result)
      and work.can_finish_from(ship, result)
  }

  stow = boxes_aboard(ship)
    .values()
    .sorted_by(entry => (entry.slot.stack.bay, entry.slot.stack.row, entry.slot.tier))
  proof {
    if work.is_known(ship) { work.rest_is_playable(ship, stow) }
  }

  stow
}

spec fn is_before(a: Slot, b: Slot) -> Bool {
  if a.stack.bay != b.stack.bay { return a.stack.bay < b.stack.bay }
  if a.stack.row != b.stack.row { return a.stack.row < b.stack.row }
  a.tier < b.tier
}

// Whether these are the boxes after the done moves among the first `count`.
spec fn are_aboard(aboard: Map<Text, StowEntry>, ship: Ship, count: Int) -> Bool {
  (every box, entry in aboard { entry.box == box }) and every box: Text {
    aboard.get(box).map(entry => plans.Stowed { weight: entry.weight, slot: entry.slot })
      == plans.find_box(work.done_script(ship), count, box)
  }
}

spec fn moment_of(aboard: Map<Text, StowEntry>, axis: Axis) -> Int {
  aboard.values().sum(entry => stability.moment_of(entry.weight, entry.slot, axis))
}

fn boxes_aboard(ship: Ship) -> Map<Text, StowEntry> {
  claim succeeds == (ship.plan.stow is not none)
  claim if succeeds and work.is_known(ship) {
    are_aboard(result, ship, ship.plan.moves.size)
      and every axis: Axis { moment_of(result, axis) == ship.progress.moments.on(axis) }
  }

  var aboard = by_name(ship.plan.starting_stow())
  for index, move in ship.plan.moves {
    invariant if work.is_known(ship) { are_aboard(aboard, ship, index) }
    invariant if work.is_known(ship) {
      every axis: Axis {
        moment_of(aboard, axis)
          == ship.plan.start.on(axis) + range_list(0, index)
            .sum(i => ships.effect_if(ship.progress.done.has(i + 1), ship.plan.value, i, axis))
      }
    }

    proof {
      if work.is_known(ship) { work.box_follows_done_move(ship, index) }
    }

    if not ship.progress.done.has(index + 1) { continue }

    box: Name = ship.plan.box_names[move.box]
    if move.target() is some(slot) {
      aboard[box] = StowEntry { box, weight: move.weight, slot }
    } else {
      aboard.swap_remove(box)
    }
  }

  aboard
}

fn by_name(stow: [StowEntry]) -> Map<Text, StowEntry> {
  claim if plans.is_good_stow(stow, stow.size) {
    result.values() == stow
      and (every box, entry in result { entry.box == box })
      and every box: Text {
        result.get(box) == stow.first_where(entry => entry.box == box)
      }
  }

  Map.of(stow, entry => (Text(entry.box), entry))
}

pub fn open_moves(ship: Ship) -> List<OpenMove> {
  // It has just the active and pending moves, by rising number, and each as it was sent.
  claim every number: Int {
    ships.is_open(ship, number) == any open in result { open.number == number }
  }

  claim every j in 0..result.size {
    every i in 0..j { result[i].number < result[j].number }
  }

  claim every open in result {
    open.is_active == (not ships.is_pending(ship, open.number))
      and work.open_script(ship, []).entry(open.number - 1) == open.entry
  }

  var found = List<OpenMove>()
  for index, move in ship.plan.moves {
    invariant every open in found { open.number <= index and ships.is_open(ship, open.number) }

    number = index + 1
    if not ship.has_open_move(number) { continue }
    found.push(OpenMove {
      number,
      is_active: not ship.has_pending_move(number),
      entry: ship.plan.entry_of(move),
    })
  }

  found
}
