import ./helpers { send }

test "after the last ticket, only a NEXT that would dispatch is refused" {
  var state = State { tickets_issued: 999_999_999_999 }
  expect send(edit state, "PLAN v 9 9 9 1 - L:A:1:0:0:1,L:B:1:0:0:2,L:C:1:1:0:1") == "OK 3 0 0 0"
  expect send(edit state, "NEXT v q1 0 0") == "MOVE 1000000000000 1 A 1 quay 0:0:1 0"
  expect send(edit state, "NEXT v q1 0 1") == "MOVE 1000000000000 1 A 1 quay 0:0:1 0"
  expect send(edit state, "NEXT v q2 0 0") == "WAIT 2 BLOCKED 1"
  expect send(edit state, "NEXT v q2 0 1") == "ERR FULL"
}
