import ./helpers { example_plan }
import ./protocol
import ./showing

// The first example of SPEC.md, with these moves active.
fn example(active: [MoveNumber]) -> Ship {
  :command(:plan(_, proposal)) = protocol.parse(example_plan) else panic("it's a plan")
  ship = Ship(plans.check(proposal))
  jobs = active.map(move => Job { move, crane: "q{move}", ticket: move, floor: 0 })
  Ship { ..ship, progress: Progress { ..ship.progress, active: jobs } }
}

test "the lowest-numbered move that can go is chosen" {
  expect example([]).choose(moves.whole_ship) == 1
  expect example([]).choose(Bays { low: 1, high: 8 }) == 3
  expect example([1]).choose(moves.whole_ship) == 3
  expect example([1, 3]).choose(moves.whole_ship) is none
}

test "a move that can't go is held by its first obstacle" {
  ship = example([1, 3])
  expect ship.first_candidate(moves.whole_ship) == 2
  expect ship.first_candidate(Bays { low: 1, high: 7 }) is none
  expect ship.obstacle(2) == :blocked(1)
  expect ship.obstacle(4) == :unstable(:heel)
}

test "an active move is open but not pending, and a number past the last move is neither" {
  ship = example([1])
  expect ship.has_open_move(1) and not ship.has_pending_move(1)
  expect ship.has_open_move(4) and ship.has_pending_move(4)
  expect not ship.has_open_move(5) and not ship.has_pending_move(5)
}

fn with_cancelled(numbers: [Size]) -> Ship {
  ship = example([])
  Ship { ..ship, plan: Frozen.of(Plan { ..ship.plan.value, cancelled: BitSet.of(numbers) }) }
}

test "a cancelled move is never chosen, blocks nothing and isn't counted" {
  ship = with_cancelled([1, 3])
  expect ship.choose(moves.whole_ship) == 2
  expect ship.obstacle(2) is none
  expect ship.first_candidate(Bays { low: 4, high: 4 }) is none
  expect ship.pending_count() == 2
  expect showing.open_moves(ship).map(open => open.number) == [2, 4]
  expect with_cancelled([1, 2, 3, 4]).status() == :complete
}
