// One move of a plan, and how moves get in each other's way (R6 and R7).
import bitset { BitSet }
import ./stability { Axis, Moments, Transfer }
import ./values { Bay, Gap, Slot, Stack, Weight }

pub type MoveNumber = Int where 1 <= it <= values.max_moves

// A plan numbers the boxes that it moves, so that they're quick to compare.
pub type BoxId = Int where 0 <= it < values.max_moves

pub type Route = discharge(from: Slot) | load(to: Slot) | shift(from: Slot, to: Slot)
pub data Move { box: BoxId, weight: Weight, route: Route }

// Returns none for the quay.
pub fn Move.source(self) -> Slot? {
  match @route {
    :discharge(from) | :shift(from, _) => from
    :load(_) => none
  }
}

// Returns none for the quay.
pub fn Move.target(self) -> Slot? {
  match @route {
    :load(to) | :shift(_, to) => to
    :discharge(_) => none
  }
}

// How much a finished move has changed one of the ship's moments.
pub spec fn effect(move: Move, axis: Axis) -> Int {
  opaque
  stability.moment_of(move.weight, move.target(), axis)
    - stability.moment_of(move.weight, move.source(), axis)
}

pub fn Move.transfer(self) -> Transfer {
  claim every axis: Axis {
    result.source.on(axis) == stability.moment_of(@weight, @source(), axis)
      and result.target.on(axis) == stability.moment_of(@weight, @target(), axis)
      and result.target.on(axis) - result.source.on(axis) == effect(self, axis)
  }

  Transfer { source: @contribution_at(@source()), target: @contribution_at(@target()) }
}

fn Move.contribution_at(self, place: Slot?) -> Moments {
  stability.contribution(@weight, place else return stability.zero)
}

// The stacks that the move touches. If it touches just one, that's returned twice.
pub fn Move.stacks(self) -> (Stack, Stack) {
  match @route {
    :discharge(slot) | :load(slot) => (slot.stack, slot.stack)
    :shift(from, to) => (from.stack, to.stack)
  }
}

// ## Blockers

pub spec fn touches(move: Move, stack: Stack) -> Bool {
  move.source()?.stack == some(stack) or move.target()?.stack == some(stack)
}

pub spec fn shares_stack_or_box(a: Move, b: Move) -> Bool {
  a.box == b.box
    or (a.source() is some(from) and touches(b, from.stack))
    or (a.target() is some(to) and touches(b, to.stack))
}

// Whether move `other` is a blocker of move `number`, and isn't done.
pub spec fn blocks(
  moves: [Move],
  done: BitSet,
  cancelled: BitSet,
  other: Int,
  number: Int,
) -> Bool {
  1 <= other < number <= moves.size
    and not done.has(other)
    and not cancelled.has(other)
    and shares_stack_or_box(moves[other - 1], moves[number - 1])
}

// Move n is at index n - 1 of `moves`, and `done` and `cancelled` have move numbers.
pub fn first_blocker(
  moves: [Move],
  done: BitSet,
  cancelled: BitSet,
  number: MoveNumber,
) -> MoveNumber? {
  require number <= moves.size

  // **P1.** It gives the least blocker that isn't done, and none exactly when there isn't one.
  claim (result is none)
    == every other in 1..number { not blocks(moves, done, cancelled, other, number) }
  claim if result is some(least) {
    blocks(moves, done, cancelled, least, number)
      and every other in 1..least { not blocks(moves, done, cancelled, other, number) }
  }

  move = moves[number - 1]
  for other in 1..number {
    if done.has(other) or cancelled.has(other) { continue }
    if moves[other - 1].conflicts_with(move) { return other }
  }

  none
}

fn Move.conflicts_with(self, other: Move) -> Bool {
  (a, b) = @stacks()
  (c, d) = other.stacks()
  @box == other.box or a == c or a == d or b == c or b == d
}

// The stacks and the boxes of some moves. With it, one pass over a plan finds all the moves that
// are blocked, where `first_blocker` would take a pass for each.
pub type Footprint { stacks: BitSet = BitSet(), boxes: BitSet = BitSet() }

pub fn Footprint.new() -> Footprint {
  claim every move: Move { not result.overlaps(move) }

  Footprint {}
}

pub fn Footprint.add(edit self, added: Move) {
  claim every move: Move {
    @overlaps(move) == ((old self).overlaps(move) or shares_stack_or_box(added, move))
  }

  (a, b) = added.stacks()
  @stacks.add(stack_index(a))
  @stacks.add(stack_index(b))
  @boxes.add(added.box)
}

pub fn Footprint.overlaps(self, move: Move) -> Bool {
  (a, b) = move.stacks()
  @stacks.has(stack_index(a)) or @stacks.has(stack_index(b)) or @boxes.has(move.box)
}

// A bay has 31 rows.
fn stack_index(stack: Stack) -> Size { (stack.bay + 50) * 31 + stack.row + 15 }

// ## Clearance

// A range of bays, which includes both of its ends.
pub data Bays { low: Bay, high: Bay } where low <= high

pub const whole_ship = Bays { low: -50, high: 50 }

pub fn Move.span(self) -> Bays {
  // The span runs from the least to the greatest bay of the stacks that the move touches.
  claim every stack: Stack {
    if touches(self, stack) { result.low <= stack.bay <= result.high }
  }

  claim @source()?.stack.bay == some(result.low) or @target()?.stack.bay == some(result.low)
  claim @source()?.stack.bay == some(result.high) or @target()?.stack.bay == some(result.high)

  (a, b) = @stacks()
  Bays { low: min(a.bay, b.bay), high: max(a.bay, b.bay) }
}

pub fn Bays.contains(self, inner: Bays) -> Bool { @low <= inner.low and inner.high <= @high }

pub spec fn distance(a: Bays, b: Bays) -> Int {
  if a.high < b.low { b.low - a.high } else if b.high < a.low { a.low - b.high } else { 0 }
}

pub fn Bays.is_near(self, other: Bays, gap: Gap) -> Bool {
  claim result == (distance(self, other) < gap)

  other.low - @high < gap and @low - other.high < gap
}
