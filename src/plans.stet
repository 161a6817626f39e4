// Checks what a planner sent, and works out the plan that the cranes will follow (R2 to R4).
import ./moves { BoxId, Move, Route }
import ./refusal { Fault, Refusal }
import ./stability { Axis, Limits, Moments }
import ./values { Gap, Name, Slot, Weight }

// A plan as the planner sent it.
pub data Proposal { limits: Limits, gap: Gap, stow: List<StowEntry>, moves: List<MoveEntry> }
pub data StowEntry { box: Name, weight: Weight, slot: Slot }
pub data MoveEntry { box: Name, action: Action }
pub type Action = discharge | load(weight: Weight, to: Slot) | shift(to: Slot)

// A plan that has passed its checks. It never changes.
pub data Plan {
  limits: Limits,
  gap: Gap,
  start: Moments,
  moves: List<Move>,      // Move n is at index n - 1.
  box_names: List<Text>,  // By BoxId.
} where moves.size <= values.max_moves

pub fn check(proposal: Proposal) -> Plan {
  claim if succeeds { stability.is_safe(result.start, result.limits, []) }
  claim if succeeds { is_moment_of_stow(result.start, proposal.stow) }

  var stow = check_stow(proposal.stow), moves = List<Move>(), box_ids = Map<Text, BoxId>()
  for index, entry in proposal.moves {
    (weight, route) = stow.play(entry) catch fault { fail Refusal.bad_move(index + 1, fault) }
    next_id = box_ids.size
    moves.push(Move { box: box_ids.get_or_insert(entry.box, next_id), weight, route })
  }

  start = moments_of(proposal.stow)
  if stability.unstable_axis(start, proposal.limits, []) is some(axis) {
    fail Refusal.unstable(axis)
  }

  Plan { limits: proposal.limits, gap: proposal.gap, start, moves, box_names: box_ids.keys() }
}

// Whether these moments are the sums over the stow's boxes (R1).
pub spec fn is_moment_of_stow(moments: Moments, stow: [StowEntry]) -> Bool {
  every axis: Axis {
    moments.on(axis) == stow.sum(entry => stability.moment_of(entry.weight, entry.slot, axis))
  }
}

fn moments_of(stow: [StowEntry]) -> Moments {
  claim is_moment_of_stow(result, stow)

  var moments = stability.zero
  for index, entry in stow {
    invariant is_moment_of_stow(moments, stow[..index])

    moments = moments.plus(stability.contribution(entry.weight, entry.slot))
  }

  moments
}

// The boxes that are aboard at one point in a plan.
type Stow { boxes: Map<Text, Stowed> = Map(), filled: Set<Slot> = Set() }
data Stowed { weight: Weight, slot: Slot }

fn Stow.put(edit self, box: Name, weight: Weight, slot: Slot) {
  @boxes[box] = Stowed { weight, slot }
  @filled.add(slot)
}

fn is_floating(slot: Slot, filled: Set<Slot>) -> Bool {
  slot.below() is some(below) and not filled.has(below)
}

fn check_stow(entries: [StowEntry]) -> Stow {
  // A box may rest on one that comes later in the list.
  all_slots = Set.of(entries.map(entry => entry.slot))

  var stow = Stow {}
  for index, entry in entries {
    number = index + 1
    if stow.boxes.has(entry.box) { fail Refusal.bad_stow(number, :duplicate) }
    if stow.filled.has(entry.slot) { fail Refusal.bad_stow(number, :occupied) }
    if is_floating(entry.slot, all_slots) { fail Refusal.bad_stow(number, :floating) }
    stow.put(entry.box, entry.weight, entry.slot)
  }

  stow
}

// Makes one move, and returns its weight and route.
fn Stow.play(edit self, entry: MoveEntry) -> (Weight, Route) fails Fault {
  match entry.action {
    :discharge => {
      lifted = @lift(entry.box)
      (lifted.weight, :discharge(lifted.slot))
    }
    :load(weight, to) => {
      if @boxes.has(entry.box) { fail Fault.duplicate }
      @set_down(entry.box, weight, to)
      (weight, :load(to))
    }
    :shift(to) => {
      lifted = @lift(entry.box)
      if to.stack == lifted.slot.stack { fail Fault.same_stack }
      @set_down(entry.box, lifted.weight, to)
      (lifted.weight, :shift(lifted.slot, to))
    }
  }
}

fn Stow.lift(edit self, box: Name) -> Stowed fails Fault {
  stowed = @boxes.swap_remove(box) else fail Fault.absent
  if stowed.slot.above() is some(above) and @filled.has(above) { fail Fault.buried }
  @filled.swap_remove(stowed.slot)
  stowed
}

fn Stow.set_down(edit self, box: Name, weight: Weight, slot: Slot) fails Fault {
  if @filled.has(slot) { fail Fault.occupied }
  if is_floating(slot, @filled) { fail Fault.floating }
  @put(box, weight, slot)
}
