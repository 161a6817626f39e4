fn slot(bay: Bay, row: values.Row) -> Slot { Slot { stack: Stack { bay, row }, tier: 1 } }

fn move(box: BoxId, route: Route) -> Move { Move { box, weight: 10, route } }

test "a move waits for the least unfinished move that shares a stack or its box" {
  moves = [
    move(0, :discharge(slot(0, 1))),
    move(1, :discharge(slot(5, 0))),
    move(2, :discharge(slot(0, 0))),
    move(3, :load(slot(9, 0))),
    move(1, :shift(slot(9, 0), slot(0, 0))),
    move(4, :load(slot(0, 0))),
  ]
  expect first_blocker(moves, BitSet.of([]), BitSet(), 4) is none
  expect first_blocker(moves, BitSet.of([]), BitSet(), 5) == 2
  expect first_blocker(moves, BitSet.of([2]), BitSet(), 5) == 3
  expect first_blocker(moves, BitSet.of([2, 3]), BitSet(), 5) == 4
  expect first_blocker(moves, BitSet.of([2, 3, 4]), BitSet(), 5) is none

  // A cancelled move blocks nothing.
  expect first_blocker(moves, BitSet(), BitSet.of([2]), 5) == 3
  expect first_blocker(moves, BitSet.of([3]), BitSet.of([2, 4]), 5) is none
}

test "a shift's span covers the bays between its ends" {
  span = move(0, :shift(slot(4, 0), slot(-2, 0))).span()
  expect span == Bays { low: -2, high: 4 }
  expect span.is_near(Bays { low: 0, high: 0 }, 1)
  expect span.is_near(Bays { low: 6, high: 9 }, 3)
  expect not span.is_near(Bays { low: 6, high: 9 }, 2)
  expect not span.is_near(Bays { low: -9, high: -4 }, 2)
}

test "a box on the quay contributes nothing" {
  expect move(0, :load(slot(-3, 2))).transfer()
    == Transfer { source: stability.zero, target: Moments { heel: 20, trim: -30, height: 10 } }
}
