// Checks what a planner sent, and works out the plan that the cranes will follow (R2 to R4).
part amendments, plan_rules, proofs/plans

import bitset { BitSet }
import ./moves { BoxId, Move, MoveNumber, Route }
import ./refusal { Fault, Refusal }
import ./stability { Axis, Limits, Moments }
import ./values { Gap, Last, Name, Slot, Weight }

// A plan as the planner sent it.
pub data Proposal { limits: Limits, gap: Gap, stow: List<StowEntry>, moves: List<MoveEntry> }
pub data StowEntry { box: Name, weight: Weight, slot: Slot }
pub data MoveEntry { box: Name, action: Action }
pub type Action = discharge | load(weight: Weight, to: Slot) | shift(to: Slot)

// A plan that has passed its checks. An amendment may add moves or cancel them, and LIMITS may
// replace its limits and gap, but a numbered move never changes.
pub data Plan {
  limits: Limits,
  gap: Gap,
  start: Moments,
  moves: List<Move>,              // Move n is at index n - 1.
  box_names: List<Text>,          // By BoxId.
  stow: List<StowEntry>? = none,  // The starting stow. Before there was SHOW, it wasn't saved.
  cancelled: BitSet = BitSet(),   // The numbers of the cancelled moves, which stay in `moves`.
} where moves.size <= values.max_moves

pub fn check(proposal: Proposal) -> Plan {
  claim if succeeds { stability.is_safe(result.start, result.limits, []) }
  claim if succeeds { is_moment_of_stow(result.start, proposal.stow) }
  claim if succeeds {
    result.limits == proposal.limits and result.gap == proposal.gap and result.stow == proposal.stow
  }

  spec script = proposal.script()
  claim if succeeds {
    result.moves.size == proposal.moves.size and are_played(script, result.moves, result.box_names)
  }

  claim if succeeds {
    result.is_playable() and every number: Int { not result.cancelled.has(number) }
  }

  // It's refused exactly if it has a fault, and the first one is named.
  spec has_good_stow = is_good_stow(proposal.stow, proposal.stow.size)
  claim if not has_good_stow {
    fails Refusal.bad_stow(number, fault) and is_first_stow_fault(proposal.stow, number, fault)
  } else if not are_good_moves(script, proposal.moves.size) {
    fails Refusal.bad_move(number, fault) and is_first_move_fault(script, number, fault)
  } else if stability.unstable_axis(moments_of(proposal.stow), proposal.limits, []) is some(first) {
    fails Refusal.unstable(axis) and axis == first
  } else {
    succeeds
  }

  stow = check_stow(proposal.stow, proof_only(script))
  start = moments_of(proposal.stow)
  var plan = Plan {
    limits: proposal.limits,
    gap: proposal.gap,
    start,
    moves: [],
    box_names: [],
    stow: proposal.stow,
  }

  plan.add_moves(proposal.moves, stow, proof_only(script))
  if stability.unstable_axis(start, proposal.limits, []) is some(axis) {
    fail Refusal.unstable(axis)
  }

  proof script_is_kept(plan, script)
  plan
}

pub fn Plan.starting_stow(self) -> [StowEntry] { @stow else fail Refusal.no_stow }

// Returns one of the plan's moves as the planner sent it.
pub fn Plan.entry_of(self, move: Move) -> MoveEntry {
  action: Action = match move.route {
    :discharge(_) => :discharge
    :load(to) => :load(move.weight, to)
    :shift(_, to) => :shift(to)
  }

  MoveEntry { box: @box_names[move.box], action }
}

// Plays some entries on the stow that the plan's moves leave, and adds them to those moves.
fn Plan.add_moves(edit self, entries: [MoveEntry], take stow: Stow, script: ProofOnly<Script>) {
  spec first = old @moves.size
  proved require stow.is_after(script, @moves.size) and are_good_moves(script, @moves.size)
  spec was_played = are_played(script, old @moves, old @box_names)
  proved require every i, entry in entries { script.entry(@moves.size + i) == entry }
  claim if succeeds {
    @moves.size == first + entries.size
      and are_good_moves(script, @moves.size)
      and (old @moves).is_prefix_of(@moves)
      and identical(self, Plan { ..old self, moves: @moves, box_names: @box_names })
  } else {
    fails Refusal.bad_move(number, fault)
      and number > first
      and is_first_move_fault(script, number, fault)
  }

  claim if succeeds and was_played {
    are_played(script, @moves, @box_names) and (old @box_names).is_prefix_of(@box_names)
  }

  var moves = copy @moves, box_ids = ids_of(@box_names)
  for index, entry in entries {
    invariant moves.size == first + index and @moves.is_prefix_of(moves)
    invariant stow.is_after(script, moves.size) and are_good_moves(script, moves.size)
    invariant every i, move in moves {
      if was_played and script.entry(i) is some(sent) {
        is_played(script, i, move) and box_ids.get(sent.box) == move.box
      }
    }

    invariant if was_played {
      is_numbered(box_ids) and @box_names.is_prefix_of(box_ids.keys())
    }

    spec before = stow
    (weight, route) = stow.play(entry) catch fault {
      proof fault_is_found(script, moves.size, entry, before)
      fail Refusal.bad_move(moves.size + 1, fault)
    }

    next_id = box_ids.size
    move = Move { box: box_ids.get_or_insert(entry.box, next_id), weight, route }
    proof fault_is_found(script, moves.size, entry, before)
    proof play_goes_on(script, moves.size, entry, before, stow, move)
    moves.push(move)
  }

  @moves = moves
  @box_names = box_ids.keys()
}

fn ids_of(box_names: [Text]) -> Map<Text, BoxId> {
  claim if are_distinct(box_names) { result.keys() == box_names and is_numbered(result) }

  var box_ids = Map<Text, BoxId>()
  for id, name in box_names {
    invariant if are_distinct(box_names) {
      box_ids.keys() == box_names[..id] and is_numbered(box_ids)
    }

    box_ids[name] = id
  }

  box_ids
}

// Whether these moments are the sums over the stow's boxes (R1).
pub spec fn is_moment_of_stow(moments: Moments, stow: [StowEntry]) -> Bool {
  every axis: Axis {
    moments.on(axis) == stow.sum(entry => stability.moment_of(entry.weight, entry.slot, axis))
  }
}

fn moments_of(stow: [StowEntry]) -> Moments {
  claim is_moment_of_stow(result, stow)

  var moments = stability.zero
  for entry in stow {
    moments = moments.plus(stability.contribution(entry.weight, entry.slot))
  }

  moments
}

// The boxes that are aboard at one point in a plan.
type Stow { boxes: Map<Text, Stowed> = Map(), filled: Set<Slot> = Set() }
pub data Stowed { weight: Weight, slot: Slot }

fn Stow.put(edit self, box: Name, weight: Weight, slot: Slot) {
  @boxes[box] = Stowed { weight, slot }
  @filled.add(slot)
}

fn is_floating(slot: Slot, filled: Set<Slot>) -> Bool {
  slot.below() is some(below) and not filled.has(below)
}

fn check_stow(entries: [StowEntry], script: ProofOnly<Script>) -> Stow {
  proved require script.stow == entries
  claim if succeeds {
    is_good_stow(entries, entries.size) and result.is_after(script, 0)
  } else {
    fails Refusal.bad_stow(number, fault) and is_first_stow_fault(entries, number, fault)
  }

  // A box may rest on one that comes later in the list.
  all_slots = Set.of(entries.map(entry => entry.slot))

  var stow = Stow {}
  for index, entry in entries {
    invariant is_good_stow(entries, index) and stow.is_consistent()
    invariant every i in 0..index {
      stow.boxes.get(entries[i].box) == Stowed { weight: entries[i].weight, slot: entries[i].slot }
    }

    invariant every box, _ in stow.boxes {
      any i in 0..index { entries[i].box == box }
    }

    number = index + 1
    if stow.boxes.has(entry.box) { fail Refusal.bad_stow(number, :duplicate) }
    if stow.filled.has(entry.slot) { fail Refusal.bad_stow(number, :occupied) }
    if is_floating(entry.slot, all_slots) { fail Refusal.bad_stow(number, :floating) }
    stow.put(entry.box, entry.weight, entry.slot)
  }

  stow
}

// Makes one move, and returns its weight and route.
fn Stow.play(edit self, entry: MoveEntry) -> (Weight, Route) fails Fault {
  proved require @is_consistent()
  claim if (old self).fault(entry) is some(first) {
    fails fault and fault == first
  } else {
    succeeds
  }

  claim if succeeds { @follows(old self, entry, result.0, result.1) }
  claim if succeeds { @is_consistent() }

  match entry.action {
    :discharge => {
      lifted = @lift(entry.box)
      (lifted.weight, :discharge(lifted.slot))
    }
    :load(weight, to) => {
      if @boxes.has(entry.box) { fail Fault.duplicate }
      @set_down(entry.box, weight, to)
      (weight, :load(to))
    }
    :shift(to) => {
      lifted = @lift(entry.box)
      if to.stack == lifted.slot.stack { fail Fault.same_stack }
      @set_down(entry.box, lifted.weight, to)
      (lifted.weight, :shift(lifted.slot, to))
    }
  }
}

fn Stow.lift(edit self, box: Name) -> Stowed fails Fault {
  stowed = @boxes.swap_remove(box) else fail Fault.absent
  if stowed.slot.above() is some(above) and @filled.has(above) { fail Fault.buried }
  @filled.swap_remove(stowed.slot)
  stowed
}

fn Stow.set_down(edit self, box: Name, weight: Weight, slot: Slot) fails Fault {
  if @filled.has(slot) { fail Fault.occupied }
  if is_floating(slot, @filled) { fail Fault.floating }
  @put(box, weight, slot)
}
