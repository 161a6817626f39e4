import ./helpers { send }

test "after the last ticket, only a NEXT that would dispatch is refused" {
  var state = State { tickets_issued: 999_999_999_999 }
  expect send(edit state, "PLAN v 9 9 9 1 - L:A:1:0:0:1,L:B:1:0:0:2,L:C:1:1:0:1") == "OK 3 0 0 0"
  expect send(edit state, "NEXT v q1 0 0") == "MOVE 1000000000000 1 A 1 quay 0:0:1 0"
  expect send(edit state, "NEXT v q1 0 1") == "MOVE 1000000000000 1 A 1 quay 0:0:1 0"
  expect send(edit state, "NEXT v q2 0 0") == "WAIT 2 BLOCKED 1"
  expect send(edit state, "NEXT v q2 0 1") == "ERR FULL"
}

// No command breaks a rule, so only a test that does it on purpose would notice if one were lost.
fn is_allowed(before: State, make_edit: fn(edit State)) -> Bool {
  var after = copy before, tx = saved_state.fake_tx("", Moment.epoch())
  make_edit(edit after)
  saved_state.run_rules(before, after, edit tx)
  tx.broken_rule is none
}

test "the store's rules refuse a 33rd ship" {
  var state = State.new()
  for n in 0..31 {
    expect send(edit state, "PLAN v{n} 0 0 0 1 - -") == "OK 0 0 0 0"
  }

  ship = state.ship("v0")
  expect is_allowed(state, draft => draft.add_ship("a", ship))
  state.add_ship("a", ship)
  expect not is_allowed(state, draft => draft.add_ship("b", ship))
}

test "the store's rules refuse to turn the ticket counter back" {
  expect is_allowed(State { tickets_issued: 5 }, draft => draft.tickets_issued = 6)
  expect not is_allowed(State { tickets_issued: 5 }, draft => draft.tickets_issued = 4)
}
