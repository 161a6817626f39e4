// Many connections at once (P6). Each test runs many times, with the server's tasks in a different
// order.
import tasks
import server/scenarios
import ../main { send, with_server }

with scenarios

test "cranes that ask at once get different moves and tickets" {
  with_server(() => {
    expect send("planner", "PLAN v 9 9 9 1 - L:A:1:0:0:1,L:B:1:1:0:1") == "OK 2 0 0 0"
    replies = simulate(only: [], () => tasks.map_index(3, i => send("c{i}", "NEXT v q{i} 0 1")))
    expect replies.sorted() == ["IDLE", "MOVE 1 1 A 1 quay 0:0:1 0", "MOVE 2 2 B 1 quay 1:0:1 0"]
  })
}

test "a crane that asks on several connections at once gets one move" {
  with_server(() => {
    for ship in ["v", "w"] {
      expect send("planner", "PLAN {ship} 9 9 9 1 - L:A:1:0:0:1,L:B:1:1:0:1") == "OK 2 0 0 0"
    }

    ships = ["v", "w", "v", "w"]
    replies =
      simulate(only: [], () => tasks.map_index(4, i => send("c{i}", "NEXT {ships[i]} q 0 1")))
    move = "MOVE 1 1 A 1 quay 0:0:1 0"
    expect replies == [move, "ERR BUSY", move, "ERR BUSY"]
      or replies == ["ERR BUSY", move, "ERR BUSY", move]
  })
}

test "of a DONE and an ABORT at once, one wins" {
  with_server(() => {
    expect send("planner", "PLAN v 9 9 9 1 - L:A:1:0:0:1") == "OK 1 0 0 0"
    expect send("planner", "NEXT v q 0 0") == "MOVE 1 1 A 1 quay 0:0:1 0"
    replies = simulate(only: [], () => tasks.map(["DONE 1 5", "ABORT 1"], line => send(line, line)))
    outcome: Text = "{replies.join(", ")}, {send("planner", "STATUS v")}"
    expect outcome is "OK 1 0 0 0 1, ERR CONFLICT, STATUS COMPLETE 0 1 0 0 1 -"
      | "ERR STALE, OK, STATUS READY 1 0 0 0 0 -"
  })
}

test "of a NEXT and a DROP at once, one wins" {
  with_server(() => {
    expect send("planner", "PLAN v 9 9 9 1 - L:A:1:0:0:1") == "OK 1 0 0 0"
    replies =
      simulate(only: [], () => tasks.map(["NEXT v q 0 0", "DROP v"], line => send(line, line)))
    expect replies == ["MOVE 1 1 A 1 quay 0:0:1 0", "ERR BUSY"] or replies == ["ERR NO_SHIP", "OK"]
  })
}

test "of a NEXT and an AMEND that cancels its move at once, one wins" {
  with_server(() => {
    expect send("planner", "PLAN v 9 9 9 1 - L:A:1:0:0:1") == "OK 1 0 0 0"
    lines = ["NEXT v q 0 0", "AMEND v 1 1 -"]
    replies = simulate(only: [], () => tasks.map(lines, line => send(line, line)))
    expect replies == ["MOVE 1 1 A 1 quay 0:0:1 0", "ERR NOT_PENDING 1"]
      or replies == ["IDLE", "OK 1 0"]
  })
}

test "an AMEND that's sent on several connections at once adds its moves once" {
  with_server(() => {
    expect send("planner", "PLAN v 9 9 9 1 - -") == "OK 0 0 0 0"
    line = "AMEND v 0 - L:A:1:0:0:1,D:A"
    replies = simulate(only: [], () => tasks.map_index(3, i => send("c{i}", line)))
    expect replies.sorted() == ["ERR CONFLICT 2", "ERR CONFLICT 2", "OK 2 2"]
    expect send("planner", "SHOW v") == "SHOW 2 - 1:PENDING:L:A:1:0:0:1,2:PENDING:D:A"
  })
}

test "of a NEXT and a LIMITS that forbids its move at once, one wins" {
  (line, refusal, waiting) = each(
    ("LIMITS v 9 9 9 2", "ERR NEAR 2 1", "WAIT 2 NEAR 1"),
    ("LIMITS v 9 9 1 1", "ERR UNSTABLE HEIGHT", "WAIT 2 UNSTABLE HEIGHT"),
  )

  with_server(() => {
    expect send("planner", "PLAN v 9 9 9 1 - L:A:1:0:0:1,L:B:1:1:0:1") == "OK 2 0 0 0"
    expect send("planner", "NEXT v q1 0 0") == "MOVE 1 1 A 1 quay 0:0:1 0"
    lines = ["NEXT v q2 1 1", line]
    replies = simulate(only: [], () => tasks.map_index(2, i => send("c{i}", lines[i])))
    expect replies == ["MOVE 2 2 B 1 quay 1:0:1 0", refusal] or replies == [waiting, "OK"]
  })
}

test "of an AMEND and a LIMITS at once, neither undoes the other" {
  with_server(() => {
    expect send("planner", "PLAN v 0 0 0 1 - -") == "OK 0 0 0 0"
    lines = ["AMEND v 0 - L:A:1:0:0:1", "LIMITS v 0 0 1 1"]
    expect simulate(only: [], () => tasks.map(lines, line => send(line, line))) == ["OK 1 1", "OK"]
    expect send("planner", "STATUS v") == "STATUS READY 1 0 0 0 0 -"
  })
}
