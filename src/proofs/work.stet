// Why moves that respect their blockers can be made out of order. A move finds its own box and its
// own stacks as the plan has them, since what was skipped or done early is all somewhere else.
part of work

// A playable script, and the part of it that's done.
spec data Split { whole: Script, done: Script, moves: List<Move>, box_names: List<Text> }

spec fn Split.is_left(self, index: Int) -> Bool {
  @whole.entry(index) is not none and @done.entry(index) is none
}

spec fn Split.is_valid(self) -> Bool {
  @whole.moves.size == @moves.size == @done.moves.size
    and @done.stow == @whole.stow
    and plans.are_good_moves(@whole, @moves.size)
    and plans.are_played(@whole, @moves, @box_names)
    and every j in 0..@moves.size {
      if @done.entry(j) is not none {
        @done.entry(j) == @whole.entry(j) and every i in 0..j {
          if @is_left(i) { not moves.shares_stack_or_box(@moves[i], @moves[j]) }
        }
      }
    }
}

spec fn split_of(ship: Ship) -> Split {
  Split {
    whole: ship.plan.script(),
    done: done_script(ship),
    moves: ship.plan.moves,
    box_names: ship.plan.box_names,
  }
}

proof fn split_is_valid(ship: Ship) {
  require is_known(ship)
  claim split_of(ship).is_valid()
  claim every i in 0..ship.plan.moves.size {
    split_of(ship).is_left(i) == ships.is_open(ship, i + 1)
      and (done_script(ship).entry(i) is not none) == ship.progress.done.has(i + 1)
  }
}

spec fn moves_box(script: Script, index: Int, box: Text) -> Bool { script.entry(index)?.box == box }

// Whether a box isn't in any stack that the move touches.
spec fn is_away(found: Stowed?, move: Move) -> Bool {
  found is not some(stowed) or not moves.touches(move, stowed.slot.stack)
}

// Whether a move can't tell these two places of a box apart.
spec fn look_alike(a: Stowed?, b: Stowed?, move: Move) -> Bool {
  a == b or (is_away(a, move) and is_away(b, move))
}

// ## One box at a time

proof fn box_stays(script: Script, from: Int, to: Int, box: Text) {
  require 0 <= from <= to and every i in from..to { not moves_box(script, i, box) }
  decreases to
  claim plans.find_box(script, to, box) == plans.find_box(script, from, box)

  if from < to { box_stays(script, from, to - 1, box) }
}

proof fn box_keeps_up(split: Split, count: Int, box: Text) {
  require split.done.stow == split.whole.stow and count >= 0
  require every i in 0..count {
    if moves_box(split.whole, i, box) or moves_box(split.done, i, box) {
      split.done.entry(i) == split.whole.entry(i)
    }
  }

  decreases count
  claim plans.find_box(split.done, count, box) == plans.find_box(split.whole, count, box)

  if count > 0 { box_keeps_up(split, count - 1, box) }
}

// A box's earlier moves are done before its later ones.
proof fn done_move_is_as_planned(split: Split, index: Int, box: Text) {
  require split.is_valid() and moves_box(split.done, index, box)
  claim every i in 0..=index {
    if moves_box(split.whole, i, box) { not split.is_left(i) }
  }

  claim plans.find_box(split.done, index, box) == plans.find_box(split.whole, index, box)
  claim plans.find_box(split.done, index + 1, box) == plans.find_box(split.whole, index + 1, box)
}

// The move at `left` isn't done, but a later one, at `early`, is. Until then, the plan keeps that
// one's box away from the first one's stacks.
proof fn early_box_was_away(split: Split, left: Int, count: Int, early: Int, box: Text) {
  require split.is_valid() and split.is_left(left) and moves_box(split.done, early, box)
  require left <= count <= early
  decreases early - count
  claim is_away(plans.find_box(split.whole, count, box), split.moves[left])

  if moves_box(split.whole, count, box) {
    // This move of the box is done too, so it didn't have to wait for the one that's left.
    prove not moves.shares_stack_or_box(split.moves[left], split.moves[count])
  } else {
    early_box_was_away(split, left, count + 1, early, box)
  }
}

// The done moves from `early` on keep it away too.
proof fn early_box_is_away(split: Split, left: Int, early: Int, count: Int, box: Text) {
  require split.is_valid() and split.is_left(left) and moves_box(split.done, early, box)
  require left <= early < count
  decreases count
  claim is_away(plans.find_box(split.done, count, box), split.moves[left])

  if not moves_box(split.done, count - 1, box) {
    early_box_is_away(split, left, early, count - 1, box)
  }
}

proof fn early_box_looks_alike(split: Split, left: Int, box: Text) {
  require split.is_valid() and split.is_left(left)

  spec size = split.moves.size
  claim every early in left..size {
    if moves_box(split.done, early, box) {
      is_away(plans.find_box(split.whole, left, box), split.moves[left])
        and is_away(plans.find_box(split.done, size, box), split.moves[left])
    }
  } by {
    early_box_was_away(split, left, left, early, box)
    early_box_is_away(split, left, early, size, box)
  }
}

spec fn Split.is_unblocked(self, index: Int) -> Bool {
  0 <= index < @moves.size and @is_left(index) and every i in 0..index {
    if @is_left(i) { not moves.shares_stack_or_box(@moves[i], @moves[index]) }
  }
}

// The moves that an unblocked one goes ahead of are somewhere else.
proof fn late_box_looks_alike(split: Split, index: Int, count: Int, box: Text) {
  require split.is_valid() and split.is_unblocked(index) and 0 <= count <= index
  decreases count
  claim look_alike(
    plans.find_box(split.done, count, box),
    plans.find_box(split.whole, count, box),
    split.moves[index],
  )

  if count > 0 {
    late_box_looks_alike(split, index, count - 1, box)
    if moves_box(split.done, count - 1, box) { done_move_is_as_planned(split, count - 1, box) }
  }
}

proof fn box_looks_as_planned(split: Split, index: Int, box: Text) {
  require split.is_valid() and split.is_unblocked(index)

  spec size = split.moves.size
  claim look_alike(
    plans.find_box(split.done, size, box),
    plans.find_box(split.whole, index, box),
    split.moves[index],
  )

  if any i in index..size { moves_box(split.done, i, box) } {
    early_box_looks_alike(split, index, box)
  } else {
    box_stays(split.done, index, size, box)
    late_box_looks_alike(split, index, index, box)
  }
}

proof fn own_box_is_as_planned(split: Split, index: Int, box: Text) {
  require split.is_valid() and split.is_unblocked(index) and moves_box(split.whole, index, box)
  claim plans.find_box(split.done, split.moves.size, box) == plans.find_box(split.whole, index, box)

  box_stays(split.done, index, split.moves.size, box)

  box_keeps_up(split, index, box)
}

// ## A move's stacks

proof fn stacks_agree(a: Script, a_count: Int, b: Script, b_count: Int, move: Move) {
  require every box: Text {
    look_alike(plans.find_box(a, a_count, box), plans.find_box(b, b_count, box), move)
  }

  claim every slot: Slot {
    if moves.touches(move, slot.stack) {
      plans.is_filled(a, a_count, slot) == plans.is_filled(b, b_count, slot)
    }
  }
}

proof fn good_move_has_room(script: Script, index: Int, move: Move) {
  require plans.move_fault(script, index) is none and plans.is_played(script, index, move)
  claim if move.source()?.above() is some(above) { not plans.is_filled(script, index, above) }
  claim if move.target() is some(to) { not plans.is_filled(script, index, to) }
  claim if move.target()?.below() is some(below) { plans.is_filled(script, index, below) }
}

// ## Playing what's left

// Whether a script has the moves that are left, on the stow that the done ones give.
spec fn Split.has_rest(self, rest: Script) -> Bool {
  (every i: Int {
    rest.entry(i) == if @is_left(i) { @whole.entry(i) } else { none }
  })
    and every box: Text {
      plans.find_box(rest, 0, box) == plans.find_box(@done, @moves.size, box)
    }
}

// A box stays where it is until its last done move has been passed.
proof fn early_box_waits(split: Split, rest: Script, count: Int, box: Text) {
  require split.is_valid() and split.has_rest(rest) and count >= 0
  claim every early in count..split.moves.size {
    if moves_box(split.done, early, box) {
      plans.find_box(rest, count, box) == plans.find_box(split.done, split.moves.size, box)
    }
  }
}

// From then on, it's where the plan has it.
proof fn box_catches_up(split: Split, rest: Script, count: Int, box: Text) {
  require split.is_valid() and split.has_rest(rest) and 0 <= count <= split.moves.size
  require every i in count..split.moves.size { not moves_box(split.done, i, box) }
  decreases count
  claim plans.find_box(rest, count, box) == plans.find_box(split.whole, count, box)

  box_stays(split.done, count, split.moves.size, box)
  if count > 0 and moves_box(split.done, count - 1, box) {
    done_move_is_as_planned(split, count - 1, box)
    box_stays(rest, 0, count, box)
  } else if count > 0 {
    box_catches_up(split, rest, count - 1, box)
  }
}

proof fn rest_looks_as_planned(split: Split, rest: Script, index: Int, box: Text) {
  require split.is_valid() and split.has_rest(rest) and split.is_left(index)
  claim look_alike(
    plans.find_box(rest, index, box),
    plans.find_box(split.whole, index, box),
    split.moves[index],
  )

  if any i in index..split.moves.size { moves_box(split.done, i, box) } {
    early_box_waits(split, rest, index, box)
    early_box_looks_alike(split, index, box)
  } else {
    box_catches_up(split, rest, index, box)
  }
}

// A move depends only on its own box and its own stacks.
proof fn move_plays_alike(a: Script, b: Script, index: Int, entry: plans.MoveEntry, move: Move) {
  require a.entry(index) == entry and b.entry(index) == entry
  require plans.move_fault(b, index) is none and plans.is_played(b, index, move)
  require plans.find_box(a, index, entry.box) == plans.find_box(b, index, entry.box)
  require every slot: Slot {
    if moves.touches(move, slot.stack) {
      plans.is_filled(a, index, slot) == plans.is_filled(b, index, slot)
    }
  }

  claim plans.move_fault(a, index) is none and plans.is_played(a, index, move)
}

proof fn left_move_is_good(split: Split, rest: Script, index: Int) {
  require split.is_valid() and split.has_rest(rest)
  claim plans.amended_fault(rest, split.moves, index) is none

  if rest.entry(index) is some(entry) {
    move = split.moves[index]
    prove every box: Text {
      look_alike(plans.find_box(rest, index, box), plans.find_box(split.whole, index, box), move)
    } by {
      rest_looks_as_planned(split, rest, index, box)
    }

    box_catches_up(split, rest, index, entry.box)
    move_plays_alike(rest, split.whole, index, entry, move)
  }
}

// ## What the other modules use

pub proof fn rest_is_playable(ship: Ship, stow: [StowEntry]) {
  require is_known(ship) and is_current_stow(ship, stow)
  claim can_finish_from(ship, stow)

  (split, rest) = (split_of(ship), open_script(ship, stow))
  split_is_valid(ship)
  prove every i in 0..split.moves.size { plans.amended_fault(rest, split.moves, i) is none } by {
    left_move_is_good(split, rest, i)
  }
}

// Among the done moves alone, each still takes its box from its source to its target.
pub proof fn box_follows_done_move(ship: Ship, index: Int) {
  require is_known(ship) and 0 <= index < ship.plan.moves.size

  spec script = done_script(ship)
  spec move = ship.plan.moves[index]
  claim (script.entry(index) is not none) == ship.progress.done.has(index + 1)
  claim if script.entry(index) is some(entry) {
    ship.plan.box_names.get(move.box) == entry.box
      and plans.find_box(script, index, entry.box)
        == move.source().map(slot => Stowed { weight: move.weight, slot })
      and plans.find_box(script, index + 1, entry.box)
        == move.target().map(slot => Stowed { weight: move.weight, slot })
  }

  if script.entry(index) is some(entry) {
    done_move_is_as_planned(split_of(ship), index, entry.box)
  }
}

pub proof fn unblocked_is_possible(ship: Ship, number: Int) {
  require is_known(ship) and ships.is_open(ship, number) and not ships.is_blocked(ship, number)
  claim is_possible(ship, ship.plan.moves[number - 1])

  (split, index, size) = (split_of(ship), number - 1, ship.plan.moves.size)
  move = split.moves[index]
  split_is_valid(ship)
  prove every box: Text {
    look_alike(plans.find_box(split.done, size, box), plans.find_box(split.whole, index, box), move)
  } by {
    box_looks_as_planned(split, index, box)
  }

  stacks_agree(split.done, size, split.whole, index, move)
  good_move_has_room(split.whole, index, move)
  if split.whole.entry(index) is some(entry) { own_box_is_as_planned(split, index, entry.box) }
}
