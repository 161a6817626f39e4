// R2 and R3, as the claims in plans.stet state them.
part of plans

// ## The stow

// What's wrong with the entry at this index (R2).
pub spec fn stow_fault(stow: [StowEntry], index: Int) -> Fault? {
  entry = try stow.get(index)
  if any i in 0..index { stow[i].box == entry.box } { return :duplicate }
  if any i in 0..index { stow[i].slot == entry.slot } { return :occupied }
  if entry.slot.tier > 1 and not any other in stow { values.is_on(entry.slot, other.slot) } {
    return :floating
  }

  none
}

pub spec fn is_good_stow(stow: [StowEntry], count: Int) -> Bool {
  every i in 0..count { stow_fault(stow, i) is none }
}

pub spec fn is_first_stow_fault(stow: [StowEntry], number: Int, fault: Fault) -> Bool {
  stow_fault(stow, number - 1) == fault and is_good_stow(stow, number - 1)
}

// ## The moves

// A stow, and the moves to play on it. Move n is at index n - 1, and is none if it's left out.
pub spec data Script { stow: List<StowEntry>, moves: List<MoveEntry?> }

pub spec fn Script.entry(self, index: Int) -> MoveEntry? {
  if 0 <= index < @moves.size { @moves[index] } else { none }
}

pub spec fn Proposal.script(self) -> Script {
  Script { stow: @stow, moves: @moves.map(entry => some(entry)) }
}

// Where a box is after the first `count` moves, or none if it isn't aboard.
pub spec fn find_box(script: Script, count: Int, box: Text) -> Stowed? {
  if count <= 0 {
    entry = try script.stow.first_where(entry => entry.box == box)
    return Stowed { weight: entry.weight, slot: entry.slot }
  }

  was = find_box(script, count - 1, box)
  entry = script.entry(count - 1) else return was
  if entry.box == box { after_action(was, entry.action) } else { was }
}

pub spec fn after_action(was: Stowed?, action: Action) -> Stowed? {
  match action {
    :discharge => none
    :load(weight, to) => Stowed { weight, slot: to }
    :shift(to) => Stowed { weight: (try was).weight, slot: to }
  }
}

pub spec fn is_filled(script: Script, count: Int, slot: Slot) -> Bool {
  opaque
  any box: Text { find_box(script, count, box)?.slot == slot }
}

// What's wrong with the move at this index, once those before it have been played (R3).
pub spec fn move_fault(script: Script, index: Int) -> Fault? {
  opaque
  entry = try script.entry(index)
  was = find_box(script, index, entry.box)
  if was is none and entry.action is not :load(_, _) { return :absent }
  if was is not none and entry.action is :load(_, _) { return :duplicate }
  if was?.slot.above() is some(above) and is_filled(script, index, above) { return :buried }

  to = (try after_action(was, entry.action)).slot
  if was?.slot.stack == to.stack { return :same_stack }
  if is_filled(script, index, to) { return :occupied }
  if to.below() is some(below) and not is_filled(script, index, below) { return :floating }
  none
}

pub spec fn are_good_moves(script: Script, count: Int) -> Bool {
  every i in 0..count { move_fault(script, i) is none }
}

// Whether a move takes its box from where the earlier moves left it to where the entry at this
// index says, and has that box's weight.
pub spec fn is_played(script: Script, index: Int, move: Move) -> Bool {
  opaque
  entry = script.entry(index) else return false
  was = find_box(script, index, entry.box)
  now = after_action(was, entry.action)
  move.source() == was?.slot
    and move.target() == now?.slot
    and (was else now)?.weight == move.weight
}

// Each move is its entry, and two moves have the same BoxId exactly if they have the same box.
pub spec fn are_played(script: Script, moves: [Move], box_names: [Text]) -> Bool {
  (every i, move in moves {
    if script.entry(i) is some(entry) {
      is_played(script, i, move) and box_names.get(move.box) == entry.box
    }
  }) and are_distinct(box_names)
}

pub spec fn are_distinct(names: [Text]) -> Bool {
  every j in 0..names.size {
    every i in 0..j { names[i] != names[j] }
  }
}

pub spec fn is_first_move_fault(script: Script, number: Int, fault: Fault) -> Bool {
  move_fault(script, number - 1) == fault and are_good_moves(script, number - 1)
}

// ## Plans and amendments, as scripts

// The entry that the move at this index came from.
pub spec fn Plan.entry_at(self, index: Int) -> MoveEntry? {
  move = try @moves.get(index)
  box = try Name.of(try @box_names.get(move.box))
  to = move.target() else return MoveEntry { box, action: :discharge }
  MoveEntry { box, action: if move.source() is none { :load(move.weight, to) } else { :shift(to) } }
}

// The plan without its cancelled moves.
pub spec fn Plan.script(self) -> Script {
  Script {
    stow: @stow else [],
    moves: range_list(0, @moves.size)
      .map(i => if @cancelled.has(i + 1) { none } else { @entry_at(i) }),
  }
}

pub spec fn Amendment.cancels(self, number: Int) -> Bool {
  any listed in @cancel { listed == number }
}

// Whether the new moves' numbers are all unused.
pub spec fn Plan.can_take(self, amendment: Amendment) -> Bool {
  every number: Int {
    if @cancelled.has(number) or amendment.cancels(number) { number <= @moves.size }
  }
}

// What R21 plays.
pub spec fn Plan.amended_script(self, amendment: Amendment) -> Script {
  kept = range_list(0, @moves.size)
    .map(i => if amendment.cancels(i + 1) { none } else { @script().entry(i) })

  Script { stow: @script().stow, moves: kept + amendment.moves.map(entry => some(entry)) }
}

// What's wrong with the move at this index of an amended plan, which had the moves `kept` (R21).
pub spec fn amended_fault(script: Script, kept: [Move], index: Int) -> Fault? {
  if move_fault(script, index) is some(fault) { return fault }
  if script.entry(index) is not none
      and kept.get(index) is some(move)
      and not is_played(script, index, move) {
    return :changed
  }

  none
}

pub spec fn are_good_amended(script: Script, kept: [Move], count: Int) -> Bool {
  every i in 0..count { amended_fault(script, kept, i) is none }
}

pub spec fn is_first_amended_fault(
  script: Script,
  kept: [Move],
  number: Int,
  fault: Fault,
) -> Bool {
  amended_fault(script, kept, number - 1) == fault and are_good_amended(script, kept, number - 1)
}

// The stow passes R2 and has the starting moments. The moves that aren't cancelled pass R3, and
// each has the weight, source and target that playing them gives. Without a stow, nothing is known.
pub spec fn Plan.is_playable(self) -> Bool {
  opaque
  stow = @stow else return true
  is_good_stow(stow, stow.size)
    and is_moment_of_stow(@start, stow)
    and (every i in 0..@moves.size { @cancelled.has(i + 1) or @entry_at(i) is not none })
    and are_good_moves(@script(), @moves.size)
    and are_played(@script(), @moves, @box_names)
}

// Whether this is an earlier plan with moves added or cancelled, and nothing else changed.
pub spec fn Plan.extends(self, earlier: Plan) -> Bool {
  @limits == earlier.limits
    and @gap == earlier.gap
    and @start == earlier.start
    and @stow == earlier.stow
    and earlier.moves.is_prefix_of(@moves)
    and earlier.box_names.is_prefix_of(@box_names)
    and every number: Int {
      if earlier.cancelled.has(number) { @cancelled.has(number) }
    }
}
