import ./helpers { example_plan, send }

// Sends each request to a new server, and expects the reply that's beside it.
fn expect_replies(dialog: [(Str, Str)]) {
  var state = State.new()
  for (request, reply) in dialog {
    expect (request, send(edit state, request)) == (request, reply)
  }
}

// The parser's own tests are in protocol.tests.
test "a request's form is checked before its ship is looked at" {
  expect_replies([
    ("PLAN v 0 0 0 1 - -", "OK 0 0 0 0"),
    ("PLAN v 0 0 0 1 - D", "ERR MALFORMED"),
    ("PLAN v 0 0 0 1 A:1:0:0:1{",A:1:0:0:1".repeat(25_000)} -", "ERR TOO_MANY"),
    ("PLAN v 0 0 0 1 - D:A{",D:A".repeat(25_000)}", "ERR TOO_MANY"),
    ("AMEND w 4 2,1 -", "ERR MALFORMED"),
    ("AMEND w 25000 1 D:A", "ERR TOO_MANY"),
    ("AMEND w 24999 - D:A", "ERR NO_SHIP"),
  ])
}

// ## PLAN

test "a plan may have the longest name, the largest values and the longest lists" {
  stow: Text = "A:1:0:0:1" + ",A:1:0:0:1".repeat(24_999)
  moves: Text = "D:A" + ",D:A".repeat(24_999)
  expect_replies([
    ("PLAN Sixteen-letters0 0 0 1000000000000 101 - -", "OK 0 0 0 0"),
    ("PLAN v 0 0 0 1 {stow} {moves}", "ERR BAD_STOW 2 DUPLICATE"),
  ])
}

test "the first bad stow entry is named, with the first reason that applies" {
  expect_replies([
    ("PLAN v 0 0 0 1 A:1:0:0:1,A:1:0:0:1 -", "ERR BAD_STOW 2 DUPLICATE"),
    ("PLAN v 0 0 0 1 A:1:0:0:1,B:1:0:0:1,A:1:1:0:1 -", "ERR BAD_STOW 2 OCCUPIED"),
    ("PLAN v 0 0 0 1 A:1:0:0:1,B:1:0:0:3 -", "ERR BAD_STOW 2 FLOATING"),
    ("PLAN v 0 0 0 1 A:1:0:0:2,A:1:0:0:1 -", "ERR BAD_STOW 2 DUPLICATE"),
    ("PLAN v 0 0 3 1 B:1:0:0:2,A:1:0:0:1 -", "OK 0 0 0 3"),
  ])
}

test "the first bad move is named, with the first reason that applies" {
  (moves, reply) = each(
    ("D:C", "ERR BAD_MOVE 1 ABSENT"),
    ("D:B,S:B:0:0:2", "ERR BAD_MOVE 2 ABSENT"),
    ("L:A:1:0:0:1", "ERR BAD_MOVE 1 DUPLICATE"),
    ("D:A,D:B", "ERR BAD_MOVE 1 BURIED"),
    ("S:A:0:0:3", "ERR BAD_MOVE 1 BURIED"),
    ("S:B:0:0:1", "ERR BAD_MOVE 1 SAME_STACK"),
    ("L:C:1:1:0:1,S:B:1:0:1", "ERR BAD_MOVE 2 OCCUPIED"),
    ("L:C:1:0:0:2", "ERR BAD_MOVE 1 OCCUPIED"),
    ("S:B:0:1:2", "ERR BAD_MOVE 1 FLOATING"),
    ("D:B,L:C:1:0:0:3", "ERR BAD_MOVE 2 FLOATING"),
    ("S:B:0:1:1,D:A,L:A:100000:0:1:2,S:A:0:0:1,D:B", "OK 5 0 0 30"),
  )
  expect_replies([("PLAN v 0 0 30 1 A:10:0:0:1,B:10:0:0:2 {moves}", reply)])
}

test "the stow is checked before the moves, and stability last" {
  expect_replies([
    ("PLAN v 0 0 0 1 A:1:0:0:2 D:B", "ERR BAD_STOW 1 FLOATING"),
    ("PLAN v 0 0 0 1 A:1:0:0:1 D:B", "ERR BAD_MOVE 1 ABSENT"),
    ("PLAN v 0 0 0 1 A:1:0:0:1 D:A", "ERR UNSTABLE HEIGHT"),
  ])
}

test "a ship has to start within its limits" {
  expect_replies([
    ("PLAN v 19 29 9 1 A:10:-3:-2:1 -", "ERR UNSTABLE HEEL"),
    ("PLAN v 20 29 9 1 A:10:-3:-2:1 -", "ERR UNSTABLE TRIM"),
    ("PLAN v 20 30 9 1 A:10:-3:-2:1 -", "ERR UNSTABLE HEIGHT"),
    ("PLAN v 20 30 10 1 A:10:-3:-2:1 -", "OK 0 -20 -30 10"),
  ])
}

test "a name that's held comes before a full server, and both before a bad stow" {
  var state = State.new()
  for n in 0..32 {
    expect send(edit state, "PLAN v{n} 0 0 0 1 - -") == "OK 0 0 0 0"
  }

  expect send(edit state, "PLAN v0 0 0 0 1 A:1:0:0:2 -") == "ERR EXISTS"
  expect send(edit state, "PLAN w 0 0 0 1 A:1:0:0:2 -") == "ERR FULL"
}

// ## NEXT

test "moves are held back as in the spec's first example" {
  expect_replies([
    (example_plan, "OK 4 10 80 60"),
    ("NEXT v q1 -50 50", "MOVE 1 1 B 10 0:1:2 quay 0"),
    ("NEXT v q2 0 0", "WAIT 2 BLOCKED 1"),
    ("NEXT v q2 0 8", "MOVE 2 3 C 20 4:-1:1 quay 0"),
    ("NEXT v q3 8 8", "WAIT 4 UNSTABLE HEEL"),
    ("NEXT v q3 1 7", "IDLE"),
  ])
}

test "a move is near the lowest-numbered active move within the gap, whichever began first" {
  expect_replies([
    ("PLAN v 99 99 99 3 A:1:6:0:1 L:B:1:4:1:1,L:C:1:0:0:1,L:D:1:2:0:1,S:A:7:0:1", "OK 4 0 6 1"),
    ("NEXT v q1 0 0", "MOVE 1 2 C 1 quay 0:0:1 0"),
    ("NEXT v q2 0 6", "MOVE 2 1 B 1 quay 4:1:1 0"),
    ("NEXT v q3 0 9", "WAIT 3 NEAR 1"),
    ("NEXT v q3 6 7", "WAIT 4 NEAR 1"),
    ("NEXT v q3 7 7", "IDLE"),
  ])
}

test "a crane holds one move, across all ships" {
  expect_replies([
    (example_plan, "OK 4 10 80 60"),
    ("PLAN w 9 9 9 1 A:1:0:0:1 S:A:-1:2:1", "OK 1 0 0 1"),
    ("NEXT w q1 -1 0", "MOVE 1 1 A 1 0:0:1 -1:2:1 0"),
    ("NEXT w q1 9 9", "MOVE 1 1 A 1 0:0:1 -1:2:1 0"),
    ("NEXT w q1 9 8", "ERR MALFORMED"),
    ("NEXT v q1 -50 50", "ERR BUSY"),
    ("NEXT x q1 -50 50", "ERR NO_SHIP"),
    ("NEXT v Q1 -50 50", "MOVE 2 1 B 10 0:1:2 quay 0"),
  ])
}

// ## DONE and ABORT

test "a late confirmation takes its place, and a repeat gets the place as it is now" {
  expect_replies([
    (example_plan, "OK 4 10 80 60"),
    ("NEXT v q1 -50 50", "MOVE 1 1 B 10 0:1:2 quay 0"),
    ("NEXT v q2 0 8", "MOVE 2 3 C 20 4:-1:1 quay 0"),
    ("DONE 2 200", "OK 1 0 30 0 40"),
    ("DONE 1 100", "OK 1 1 20 0 20"),
    ("DONE 2 200", "OK 2 0 20 0 20"),
    ("DONE 2 201", "ERR CONFLICT"),
    ("ABORT 2", "ERR CONFLICT"),
    ("NEXT v q1 -50 50", "MOVE 3 2 A 20 0:1:1 quay 200"),
    ("DONE 3 200", "ERR EARLY 200"),
    ("DONE 3 201", "OK 3 0 0 0 0"),
  ])
}

test "equal stamps are ordered by move number, and a floor is fixed at dispatch" {
  expect_replies([
    ("PLAN v 9 9 9 1 - L:A:1:0:0:1,L:B:1:1:0:1", "OK 2 0 0 0"),
    ("NEXT v q2 1 1", "MOVE 1 2 B 1 quay 1:0:1 0"),
    ("NEXT v q1 0 0", "MOVE 2 1 A 1 quay 0:0:1 0"),
    ("DONE 1 7", "OK 1 0 0 1 1"),
    ("NEXT v q1 0 0", "MOVE 2 1 A 1 quay 0:0:1 0"),
    ("DONE 2 7", "OK 1 1 0 1 2"),
  ])
}

test "an aborted move goes again under a new ticket, and the old one is stale" {
  expect_replies([
    (example_plan, "OK 4 10 80 60"),
    ("ABORT 1", "ERR NO_TICKET"),
    ("NEXT v q1 -50 50", "MOVE 1 1 B 10 0:1:2 quay 0"),
    ("ABORT 1", "OK"),
    ("NEXT v q1 -50 50", "MOVE 2 1 B 10 0:1:2 quay 0"),
    ("ABORT 1", "OK"),
    ("DONE 1 5", "ERR STALE"),
    ("DONE 3 5", "ERR NO_TICKET"),
    ("DONE 0 5", "ERR MALFORMED"),
    ("DONE 2 0", "ERR MALFORMED"),
    ("DONE 2 1000000000001", "ERR MALFORMED"),
    ("DONE 2 1000000000000", "OK 1 0 0 80 40"),
  ])
}

test "after the last stamp, a ship dispatches nothing until it's dropped and planned again" {
  expect_replies([
    ("PLAN y 100 100 100 1 - L:A:10:0:0:1,L:B:10:0:0:2", "OK 2 0 0 0"),
    ("NEXT y q1 0 0", "MOVE 1 1 A 10 quay 0:0:1 0"),
    ("DONE 1 1000000000000", "OK 1 0 0 0 10"),
    ("NEXT y q1 0 0", "ERR FULL"),
    ("STATUS y", "STATUS STUCK 1 1 0 0 10 -"),
    ("DONE 1 5", "ERR CONFLICT"),
    ("SHOW y", "SHOW 2 A:10:0:0:1 2:PENDING:L:B:10:0:0:2"),
    ("DROP y", "OK"),
    ("PLAN y 100 100 100 1 A:10:0:0:1 L:B:10:0:0:2", "OK 1 0 0 10"),
    ("NEXT y q1 0 0", "MOVE 2 1 B 10 quay 0:0:2 0"),
    ("DONE 2 5", "OK 1 0 0 0 30"),
  ])
}

test "the last stamp leaves WAIT, IDLE, active moves and other ships as they were" {
  expect_replies([
    ("PLAN v 9 9 9 1 - L:A:1:0:0:1,L:B:1:1:0:1,L:C:1:2:0:1,D:C", "OK 4 0 0 0"),
    ("PLAN w 9 9 9 1 - L:A:1:0:0:1", "OK 1 0 0 0"),
    ("NEXT v q1 0 0", "MOVE 1 1 A 1 quay 0:0:1 0"),
    ("NEXT v q2 1 1", "MOVE 2 2 B 1 quay 1:0:1 0"),
    ("NEXT v q3 2 2", "MOVE 3 3 C 1 quay 2:0:1 0"),
    ("DONE 1 1000000000000", "OK 1 0 0 0 1"),
    ("NEXT v q1 0 0", "IDLE"),
    ("NEXT v q1 0 2", "WAIT 4 BLOCKED 3"),
    ("NEXT v q2 0 2", "MOVE 2 2 B 1 quay 1:0:1 0"),
    ("ABORT 3", "OK"),
    ("NEXT v q1 0 2", "ERR FULL"),
    ("STATUS v", "STATUS WORKING 2 1 0 0 1 2:q2:2"),
    ("DONE 2 7", "OK 1 1 0 1 2"),
    ("STATUS v", "STATUS STUCK 2 2 0 1 2 -"),
    ("STATUS w", "STATUS READY 1 0 0 0 0 -"),
    ("NEXT w q1 0 0", "MOVE 4 1 A 1 quay 0:0:1 0"),
    ("NEXT v q1 0 2", "ERR BUSY"),
  ])
}

test "the stamp before the last refuses nothing, and a ship can be completed at the last" {
  expect_replies([
    ("PLAN v 9 9 9 1 - L:A:1:0:0:1,L:B:1:1:0:1", "OK 2 0 0 0"),
    ("NEXT v q1 0 1", "MOVE 1 1 A 1 quay 0:0:1 0"),
    ("DONE 1 999999999999", "OK 1 0 0 0 1"),
    ("STATUS v", "STATUS READY 1 1 0 0 1 -"),
    ("NEXT v q1 0 1", "MOVE 2 2 B 1 quay 1:0:1 999999999999"),
    ("DONE 2 1000000000000", "OK 2 0 0 1 2"),
    ("STATUS v", "STATUS COMPLETE 0 2 0 1 2 -"),
  ])
}

test "a box isn't loaded again until it has been discharged, even in another stack" {
  expect_replies([
    ("PLAN v 99 99 99 1 A:5:0:0:1 D:A,L:A:7:9:0:1", "OK 2 0 0 5"),
    ("NEXT v q2 9 9", "WAIT 2 BLOCKED 1"),
    ("NEXT v q1 0 0", "MOVE 1 1 A 5 0:0:1 quay 0"),
    ("NEXT v q2 9 9", "WAIT 2 BLOCKED 1"),
    ("DONE 1 3", "OK 1 0 0 0 0"),
    ("NEXT v q2 9 9", "MOVE 2 2 A 7 quay 9:0:1 3"),
  ])
}

// ## TRACE

test "the history is recalculated after a late confirmation, and is read in pages" {
  expect_replies([
    ("TRACE v 1 10", "ERR NO_SHIP"),
    (example_plan, "OK 4 10 80 60"),
    ("TRACE v 1 10", "TRACE 0 -"),
    ("NEXT v q1 -50 50", "MOVE 1 1 B 10 0:1:2 quay 0"),
    ("NEXT v q2 0 8", "MOVE 2 3 C 20 4:-1:1 quay 0"),
    ("DONE 2 200", "OK 1 0 30 0 40"),
    ("TRACE v 1 10", "TRACE 1 3:200:30:0:40"),
    ("DONE 1 100", "OK 1 1 20 0 20"),
    ("TRACE v 1 1000", "TRACE 2 1:100:0:80:40,3:200:20:0:20"),
    ("TRACE v 1 1", "TRACE 2 1:100:0:80:40"),
    ("TRACE v 2 2", "TRACE 2 3:200:20:0:20"),
    ("TRACE v 3 1", "TRACE 2 -"),
    ("TRACE v 1000000000000 1", "TRACE 2 -"),
    ("TRACE v 0 1", "ERR MALFORMED"),
    ("TRACE v 1 0", "ERR MALFORMED"),
    ("TRACE v 1 1001", "ERR MALFORMED"),
  ])
}

// ## STATUS and DROP

test "the lifted box counts, as in the spec's third example" {
  expect_replies([
    ("PLAN s 5 100 100 1 A:10:0:1:1,B:10:0:-1:1 S:A:1:1:1", "OK 1 0 0 20"),
    ("NEXT s q9 0 1", "WAIT 1 UNSTABLE HEEL"),
    ("STATUS s", "STATUS STUCK 1 0 0 0 20 -"),
  ])
}

test "a ship is ready, then working, then complete" {
  expect_replies([
    ("STATUS v", "ERR NO_SHIP"),
    ("PLAN empty 0 0 0 1 - -", "OK 0 0 0 0"),
    ("STATUS empty", "STATUS COMPLETE 0 0 0 0 0 -"),
    ("PLAN v 9 9 9 1 - L:A:1:0:0:1,L:B:1:1:0:1", "OK 2 0 0 0"),
    ("STATUS v", "STATUS READY 2 0 0 0 0 -"),
    ("NEXT v q2 1 1", "MOVE 1 2 B 1 quay 1:0:1 0"),
    ("NEXT v q1 0 0", "MOVE 2 1 A 1 quay 0:0:1 0"),
    ("STATUS v", "STATUS WORKING 0 0 0 0 0 1:q1:2,2:q2:1"),
    ("DONE 1 7", "OK 1 0 0 1 1"),
    ("DONE 2 8", "OK 2 0 0 1 2"),
    ("STATUS v", "STATUS COMPLETE 0 2 0 1 2 -"),
  ])
}

test "a dropped ship's name is free and its tickets are stale, and a longer name is untouched" {
  expect_replies([
    ("DROP v", "ERR NO_SHIP"),
    ("PLAN v 9 9 9 1 - L:A:1:0:0:1", "OK 1 0 0 0"),
    ("PLAN v2 9 9 9 1 - L:A:2:0:0:1", "OK 1 0 0 0"),
    ("NEXT v q1 0 0", "MOVE 1 1 A 1 quay 0:0:1 0"),
    ("NEXT v2 q2 0 0", "MOVE 2 1 A 2 quay 0:0:1 0"),
    ("DROP v", "ERR BUSY"),
    ("DONE 2 9", "OK 1 0 0 0 2"),
    ("DONE 1 7", "OK 1 0 0 0 1"),
    ("DROP v", "OK"),
    ("PLAN v 9 9 9 1 - L:A:1:0:0:1", "OK 1 0 0 0"),
    ("DONE 1 7", "ERR STALE"),
    ("ABORT 1", "OK"),
    ("TRACE v 1 9", "TRACE 0 -"),
    ("TRACE v2 1 9", "TRACE 1 1:9:0:0:2"),
    ("NEXT v q1 0 0", "MOVE 3 1 A 1 quay 0:0:1 0"),
  ])
}

// ## SHOW

test "the stow is shown by bay, then row, then tier, as numbers" {
  expect_replies([
    ("SHOW v", "ERR NO_SHIP"),
    ("PLAN empty 0 0 0 1 - -", "OK 0 0 0 0"),
    ("SHOW empty", "SHOW 0 - -"),
    (
      "PLAN v 99 99 99 1 A:1:10:0:1,B:2:2:1:2,C:3:2:1:1,D:4:2:-1:1,E:5:-1:0:1,F:6:-2:0:1 -",
      "OK 0 1 11 23",
    ),
    ("SHOW v", "SHOW 0 F:6:-2:0:1,E:5:-1:0:1,D:4:2:-1:1,C:3:2:1:1,B:2:2:1:2,A:1:10:0:1 -"),
  ])
}

test "a box is shown where its move began, until that move is done" {
  expect_replies([
    ("PLAN v 99 99 99 1 A:5:0:0:1 S:A:1:0:1,D:A,L:A:7:2:0:1,L:B:1:9:0:1", "OK 4 0 0 5"),
    ("NEXT v q1 0 9", "MOVE 1 1 A 5 0:0:1 1:0:1 0"),
    ("NEXT v q2 0 9", "MOVE 2 4 B 1 quay 9:0:1 0"),
    (
      "SHOW v",
      "SHOW 4 A:5:0:0:1 1:ACTIVE:S:A:1:0:1,2:PENDING:D:A,3:PENDING:L:A:7:2:0:1,4:ACTIVE:L:B:1:9:0:1",
    ),
    ("DONE 2 1", "OK 1 0 0 9 6"),
    ("DONE 1 2", "OK 2 0 0 14 6"),
    ("SHOW v", "SHOW 4 A:5:1:0:1,B:1:9:0:1 2:PENDING:D:A,3:PENDING:L:A:7:2:0:1"),
    ("NEXT v q1 0 9", "MOVE 3 2 A 5 1:0:1 quay 2"),
    ("DONE 3 3", "OK 3 0 0 9 1"),
    ("NEXT v q1 0 9", "MOVE 4 3 A 7 quay 2:0:1 3"),
    ("ABORT 4", "OK"),
    ("SHOW v", "SHOW 4 B:1:9:0:1 3:PENDING:L:A:7:2:0:1"),
    ("NEXT v q1 0 9", "MOVE 5 3 A 7 quay 2:0:1 3"),
    ("DONE 5 4", "OK 4 0 0 23 8"),
    ("SHOW v", "SHOW 4 A:7:2:0:1,B:1:9:0:1 -"),
  ])
}

// ## AMEND

test "only a pending move is cancelled, and a wrong last comes first" {
  expect_replies([
    (example_plan, "OK 4 10 80 60"),
    ("NEXT v q1 -50 50", "MOVE 1 1 B 10 0:1:2 quay 0"),
    ("NEXT v q2 0 8", "MOVE 2 3 C 20 4:-1:1 quay 0"),
    ("DONE 1 100", "OK 1 0 0 80 40"),
    ("AMEND v 3 1 D:Z", "ERR CONFLICT 4"),
    ("AMEND v 5 - -", "ERR CONFLICT 4"),
    ("AMEND v 4 1,3 D:Z", "ERR NOT_PENDING 1"),
    ("AMEND v 4 2,3,5 -", "ERR NOT_PENDING 3"),
    ("AMEND v 4 4,5 D:E", "ERR NOT_PENDING 5"),
    ("AMEND v 4 - -", "OK 4 2"),
    ("AMEND v 4 4 -", "OK 4 1"),
    ("AMEND v 4 4 -", "ERR NOT_PENDING 4"),
    ("ABORT 2", "OK"),
    ("AMEND v 4 2,3 -", "OK 4 0"),
    ("STATUS v", "STATUS COMPLETE 0 1 0 80 40 -"),
    ("NEXT v q1 -50 50", "IDLE"),
    ("DONE 2 200", "ERR STALE"),
    ("SHOW v", "SHOW 4 A:20:0:1:1,C:20:4:-1:1 -"),
  ])
}

test "the first bad move of the amended plan is named, whether it's kept or new" {
  (moves, amendment, reply) = each(
    ("L:C:1:1:0:1,D:C", "2 1 D:Z", "ERR BAD_MOVE 2 ABSENT"),
    ("D:B,L:B:1:1:0:1", "2 1 -", "ERR BAD_MOVE 2 DUPLICATE"),
    ("D:B,D:A", "2 1 D:B", "ERR BAD_MOVE 2 BURIED"),
    ("S:B:1:0:1,S:B:0:0:2", "2 1 -", "ERR BAD_MOVE 2 SAME_STACK"),
    ("D:B,L:C:1:0:0:2", "2 1 -", "ERR BAD_MOVE 2 OCCUPIED"),
    ("L:C:1:1:0:1,S:B:1:0:2", "2 1 -", "ERR BAD_MOVE 2 FLOATING"),
    ("S:B:1:0:1,D:B", "2 1 -", "ERR BAD_MOVE 2 CHANGED"),
    ("D:B,L:B:9:0:0:2,D:B", "3 1,2 -", "ERR BAD_MOVE 3 CHANGED"),
    ("D:B,L:B:10:0:0:2,D:B", "3 1,2 -", "OK 3 1"),
    ("S:B:1:0:1,L:C:1:2:0:1,S:B:2:0:2", "3 1,2 -", "ERR BAD_MOVE 3 FLOATING"),
    ("D:B,D:A", "2 2 D:A,D:A", "ERR BAD_MOVE 4 ABSENT"),
    ("D:B,D:A", "2 1,2 D:A", "ERR BAD_MOVE 3 BURIED"),
  )

  var state = State.new()
  _ = send(edit state, "PLAN v 0 0 30 1 A:10:0:0:1,B:10:0:0:2 {moves}")
  expect send(edit state, "AMEND v {amendment}") == reply
}

test "new moves wait for the old ones in their way, but not for cancelled ones" {
  expect_replies([
    ("PLAN v 99 99 99 1 A:5:0:0:1,B:1:0:0:2 D:B,D:A", "OK 2 0 0 7"),
    ("NEXT v q1 0 9", "MOVE 1 1 B 1 0:0:2 quay 0"),
    ("AMEND v 2 2 S:A:3:0:1", "OK 3 1"),
    ("STATUS v", "STATUS WORKING 1 0 0 0 7 1:q1:1"),
    ("NEXT v q1 0 9", "MOVE 1 1 B 1 0:0:2 quay 0"),
    ("NEXT v q2 0 9", "WAIT 3 BLOCKED 1"),
    ("NEXT v q2 0 0", "IDLE"),
    ("DONE 1 4", "OK 1 0 0 0 5"),
    ("NEXT v q2 0 9", "MOVE 2 3 A 5 0:0:1 3:0:1 4"),
    ("DONE 2 5", "OK 2 0 0 15 5"),
    ("STATUS v", "STATUS COMPLETE 0 2 0 15 5 -"),
    ("AMEND v 3 - L:B:2:3:0:2", "OK 4 1"),
    ("STATUS v", "STATUS READY 1 2 0 15 5 -"),
    ("TRACE v 1 9", "TRACE 2 1:4:0:0:5,3:5:0:15:5"),
  ])
}

test "an amendment puts a stuck ship back to work, and isn't checked for stability" {
  expect_replies([
    ("PLAN s 5 100 100 1 A:10:0:1:1,B:10:0:-1:1 S:A:1:1:1", "OK 1 0 0 20"),
    ("AMEND s 1 - L:C:100000:9:9:1", "OK 2 2"),
    ("STATUS s", "STATUS STUCK 2 0 0 0 20 -"),
    ("AMEND s 2 2 L:C:5:9:1:1", "OK 3 2"),
    ("NEXT s q 0 9", "MOVE 1 3 C 5 quay 9:1:1 0"),
    ("DONE 1 1", "OK 1 0 5 45 25"),
    ("NEXT s q 0 9", "MOVE 2 1 A 10 0:1:1 1:1:1 1"),
  ])
}

// ## LIMITS

test "new limits make a stuck ship ready or a ready one stuck, and touch no other ship" {
  expect_replies([
    ("LIMITS s 10 100 100 1", "ERR NO_SHIP"),
    ("PLAN s 5 100 100 1 A:10:0:1:1,B:10:0:-1:1 S:A:1:1:1", "OK 1 0 0 20"),
    ("PLAN s2 5 100 100 1 A:10:0:1:1,B:10:0:-1:1 S:A:1:1:1", "OK 1 0 0 20"),
    ("LIMITS s 10 100 100 1", "OK"),
    ("LIMITS s 10 100 100 1", "OK"),
    ("STATUS s", "STATUS READY 1 0 0 0 20 -"),
    ("STATUS s2", "STATUS STUCK 1 0 0 0 20 -"),
    ("LIMITS s 10 9 100 1", "OK"),
    ("STATUS s", "STATUS STUCK 1 0 0 0 20 -"),
    ("NEXT s q 0 1", "WAIT 1 UNSTABLE TRIM"),
  ])
}

test "LIMITS leaves last and the cancelled moves alone, and AMEND keeps the new values" {
  expect_replies([
    ("PLAN v 99 99 99 1 - L:A:1:0:0:1,L:B:1:1:0:1", "OK 2 0 0 0"),
    ("AMEND v 2 2 -", "OK 2 1"),
    ("LIMITS v 99 99 2 3", "OK"),
    ("SHOW v", "SHOW 2 - 1:PENDING:L:A:1:0:0:1"),
    ("AMEND v 2 - L:C:1:2:0:1,L:D:2:3:0:1", "OK 4 3"),
    ("NEXT v q1 0 0", "MOVE 1 1 A 1 quay 0:0:1 0"),
    ("NEXT v q2 1 2", "WAIT 3 NEAR 1"),
    ("NEXT v q2 3 3", "WAIT 4 UNSTABLE HEIGHT"),
  ])
}

test "limits that the ship is already outside are refused" {
  expect_replies([
    ("PLAN v 99 99 99 1 A:10:-3:-2:1 -", "OK 0 -20 -30 10"),
    ("LIMITS v 19 29 9 1", "ERR UNSTABLE HEEL"),
    ("LIMITS v 20 29 9 1", "ERR UNSTABLE TRIM"),
    ("LIMITS v 20 30 9 1", "ERR UNSTABLE HEIGHT"),
    ("LIMITS v 20 30 10 101", "OK"),
  ])
}

test "limits that the active moves could break together are refused, and the gap stays too" {
  expect_replies([
    ("PLAN v 99 99 99 1 A:10:0:1:1,B:10:0:-1:1 S:A:1:1:1,L:C:3:5:-1:1", "OK 2 0 0 20"),
    ("NEXT v q1 0 1", "MOVE 1 1 A 10 0:1:1 1:1:1 0"),
    ("LIMITS v 9 99 99 101", "ERR UNSTABLE HEEL"),
    ("NEXT v q2 5 5", "MOVE 2 2 C 3 quay 5:-1:1 0"),
    ("LIMITS v 12 25 23 1", "ERR UNSTABLE HEEL"),
    ("LIMITS v 13 24 23 1", "ERR UNSTABLE TRIM"),
    ("LIMITS v 13 25 22 1", "ERR UNSTABLE HEIGHT"),
    ("LIMITS v 13 25 23 1", "OK"),
    ("STATUS v", "STATUS WORKING 0 0 0 0 20 1:q1:1,2:q2:2"),
    ("NEXT v q1 0 1", "MOVE 1 1 A 10 0:1:1 1:1:1 0"),
    ("ABORT 1", "OK"),
    ("LIMITS v 3 15 23 101", "OK"),
    ("DONE 2 1", "OK 1 0 -3 15 23"),
  ])
}

test "a gap that two active moves are already inside is refused, before any limit is" {
  expect_replies([
    ("PLAN v 99 99 99 1 A:1:9:0:1 L:B:1:0:0:1,S:A:7:0:1,L:C:1:4:0:1", "OK 3 0 9 1"),
    ("NEXT v q3 4 4", "MOVE 1 3 C 1 quay 4:0:1 0"),
    ("NEXT v q2 7 9", "MOVE 2 2 A 1 9:0:1 7:0:1 0"),
    ("NEXT v q1 0 0", "MOVE 3 1 B 1 quay 0:0:1 0"),
    ("LIMITS v 99 99 99 3", "OK"),
    ("LIMITS v 99 99 99 4", "ERR NEAR 3 2"),
    ("LIMITS v 99 99 99 5", "ERR NEAR 3 1"),
    ("LIMITS v 0 0 0 8", "ERR NEAR 2 1"),
    ("DONE 1 1", "OK 1 0 0 13 2"),
    ("LIMITS v 99 99 99 7", "OK"),
  ])
}

test "new limits don't apply to the start or the history, even to an entry that arrives late" {
  expect_replies([
    ("PLAN v 0 99 35 1 A:5:0:0:1,B:10:1:0:1,C:20:2:0:1 D:A,D:B,D:C", "OK 3 0 50 35"),
    ("NEXT v q1 0 0", "MOVE 1 1 A 5 0:0:1 quay 0"),
    ("NEXT v q2 1 1", "MOVE 2 2 B 10 1:0:1 quay 0"),
    ("NEXT v q3 2 2", "MOVE 3 3 C 20 2:0:1 quay 0"),
    ("DONE 2 10", "OK 1 0 0 40 25"),
    ("DONE 3 30", "OK 2 0 0 0 5"),
    ("LIMITS v 0 0 5 1", "OK"),
    ("TRACE v 1 9", "TRACE 2 2:10:0:40:25,3:30:0:0:5"),
    ("DONE 1 20", "OK 2 1 0 0 0"),
    ("TRACE v 1 9", "TRACE 3 2:10:0:40:25,1:20:0:40:20,3:30:0:0:0"),
    ("AMEND v 3 - L:A:5:0:0:1", "OK 4 1"),
    ("NEXT v q1 0 0", "MOVE 4 4 A 5 quay 0:0:1 30"),
  ])
}

test "a refused LIMITS holds back no work" {
  expect_replies([
    ("PLAN u 100 100 100 1 A:10:0:2:1 L:B:10:0:5:1,L:C:1:2:0:1,L:D:1:4:0:1", "OK 3 20 0 10"),
    ("LIMITS u 10 100 100 1", "ERR UNSTABLE HEEL"),
    ("NEXT u q1 -50 50", "MOVE 1 1 B 10 quay 0:5:1 0"),
    ("NEXT u q2 -50 50", "MOVE 2 2 C 1 quay 2:0:1 0"),
    ("LIMITS u 100 100 100 5", "ERR NEAR 2 1"),
    ("NEXT u q3 -50 50", "MOVE 3 3 D 1 quay 4:0:1 0"),
  ])
}

// ## Resending

test "a late resend of LIMITS undoes a newer one" {
  expect_replies([
    ("PLAN v 100 100 100 1 - L:A:10:0:5:1", "OK 1 0 0 0"),
    ("LIMITS v 90 100 100 1", "OK"),
    ("LIMITS v 10 100 100 1", "OK"),
    ("NEXT v q 0 0", "WAIT 1 UNSTABLE HEEL"),
    ("LIMITS v 90 100 100 1", "OK"),
    ("NEXT v q 0 0", "MOVE 1 1 A 10 quay 0:5:1 0"),
  ])
}

test "a late resend applies to whichever ship has the name now, unless it names a ticket" {
  expect_replies([
    ("PLAN x 9 9 9 1 - L:A:1:0:0:1", "OK 1 0 0 0"),
    ("NEXT x q 0 0", "MOVE 1 1 A 1 quay 0:0:1 0"),
    ("ABORT 1", "OK"),
    ("AMEND x 1 1 -", "OK 1 0"),
    ("AMEND x 1 1 -", "ERR NOT_PENDING 1"),
    ("DROP x", "OK"),
    ("PLAN x 9 9 9 1 - L:B:1:0:0:1", "OK 1 0 0 0"),
    ("NEXT x q 0 0", "MOVE 2 1 B 1 quay 0:0:1 0"),
    ("ABORT 1", "OK"),
    ("DONE 1 5", "ERR STALE"),
    ("STATUS x", "STATUS WORKING 0 0 0 0 0 1:q:2"),
    ("ABORT 2", "OK"),
    ("AMEND x 1 1 -", "OK 1 0"),
    ("DROP x", "OK"),
    ("PLAN x 9 9 9 1 - L:A:1:0:0:1", "OK 1 0 0 0"),
  ])
}
