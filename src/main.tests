// These tests run the real main on a simulated network, disk and clock.
import concurrency_check { Call, Timing }
import random { Rng }
import tasks
import server/scenarios { kill, power_loss, send_sigterm, set_disk_fault, start, wait, write_bytes }
import ./helpers { example_plan }
import ./model { Model }
import ./requests { World }

with scenarios

fn with_server(scenario: fn()) { scenarios.run(main, scenario) }

// Sends bytes on the named connection, which stays open, and returns whatever comes back.
fn send_raw(connection: Str, bytes: [u8]) -> Text {
  write_bytes(connection, bytes, 10s).bytes().utf8_lossy()
}

// Sends one request, and returns its reply, which is empty if there wasn't one.
fn send(connection: Str, request: Str) -> Text {
  send_raw(connection, "{request}\n").trim_suffix("\n")
}

test "the owner's example session, with a power failure for each restart" {
  with_server(() => {
    expect send("one", example_plan) == "OK 4 10 80 60"
    expect send("one", "NEXT v q1 -50 50") == "MOVE 1 1 B 10 0:1:2 quay 0"
    expect send("two", "NEXT v q2 0 0") == "WAIT 2 BLOCKED 1"
    expect send("two", "NEXT v q2 0 8") == "MOVE 2 3 C 20 4:-1:1 quay 0"
    expect send("one", "NEXT v q3 8 8") == "WAIT 4 UNSTABLE HEEL"
    expect send("two", "DONE 2 200") == "OK 1 0 30 0 40"
    expect send("one", "DONE 1 100") == "OK 1 1 20 0 20"

    power_loss()
    start([])
    expect send("three", "TRACE v 1 10") == "TRACE 2 1:100:0:80:40,3:200:20:0:20"
    expect send("three", "NEXT v q1 -50 50") == "MOVE 3 2 A 20 0:1:1 quay 200"
    expect send("three", "DONE 3 200") == "ERR EARLY 200"
    expect send("three", "PLAN w 100 100 100 1 A:10:0:0:1,B:10:0:0:2 D:A,D:B")
      == "ERR BAD_MOVE 1 BURIED"

    expect send("three", "AMEND v 4 2,4 -") == "ERR NOT_PENDING 2"
    expect send("three", "AMEND v 4 4 L:F:10:8:1:2") == "ERR BAD_MOVE 5 FLOATING"
    expect send("three", "AMEND v 4 4 L:E:10:8:1:1,S:E:6:0:1,D:E") == "OK 7 3"

    power_loss()
    start([])
    expect send("four", "AMEND v 4 4 L:E:10:8:1:1,S:E:6:0:1,D:E") == "ERR CONFLICT 7"
    expect send("four", "AMEND v 7 6 -") == "ERR BAD_MOVE 7 CHANGED"
    expect send("four", "NEXT v q2 -50 50") == "MOVE 4 5 E 10 quay 8:1:1 200"
    expect send("four", "SHOW v")
      == "SHOW 7 A:20:0:1:1 2:ACTIVE:D:A,5:ACTIVE:L:E:10:8:1:1,6:PENDING:S:E:6:0:1,7:PENDING:D:E"

    expect send("four", "PLAN s 5 100 100 1 A:10:0:1:1,B:10:0:-1:1,C:10:3:0:1 S:A:1:1:1,D:C")
      == "OK 2 0 30 30"
    expect send("four", "NEXT s q8 0 1") == "WAIT 1 UNSTABLE HEEL"
    expect send("four", "LIMITS s 10 90 100 3") == "OK"

    power_loss()
    start([])
    expect send("five", "NEXT s q8 0 1") == "MOVE 5 1 A 10 0:1:1 1:1:1 0"
    expect send("five", "NEXT s q9 3 3") == "WAIT 2 NEAR 1"
    expect send("five", "LIMITS s 10 90 100 2") == "OK"
    expect send("five", "NEXT s q9 3 3") == "MOVE 6 2 C 10 3:0:1 quay 0"

    expect send("five", "DONE 4 1000000000000") == "OK 3 0 30 80 30"
    expect send("five", "NEXT v q2 6 6") == "WAIT 7 BLOCKED 6"
    expect send("five", "NEXT v q2 -50 50") == "ERR FULL"

    power_loss()
    start([])
    expect send("six", "NEXT v q1 -50 50") == "MOVE 3 2 A 20 0:1:1 quay 200"
    expect send("six", "DONE 3 300") == "OK 3 1 10 80 10"
    expect send("six", "NEXT v q1 -50 50") == "ERR FULL"
    expect send("six", "STATUS v") == "STATUS STUCK 2 4 10 80 10 -"

    expect send("six", "LIMITS s 9 90 100 3") == "ERR NEAR 2 1"
    expect send("six", "LIMITS s 9 90 100 2") == "ERR UNSTABLE HEEL"
    expect send("six", "NEXT v q9 -50 50") == "ERR BUSY"
    expect send("six", "ABORT 5") == "OK"
    expect send("six", "DONE 5 10") == "ERR STALE"
    expect send("six", "STATUS s") == "STATUS WORKING 1 0 0 30 30 2:q9:6"
    expect send("six", "DROP s") == "ERR BUSY"
    expect send("six", "DROP v") == "OK"
  })
}

// The last release without SHOW and AMEND wrote this data. It was sent `example_plan`, two NEXTs
// that gave moves 1 and 3, and `DONE 1 100`.
const old_files: [(Str, [u8])] = embed "../test/before_amend/"

test "a ship from before stows were kept has no stow, and otherwise works as it did" {
  scenarios.run(main, autostart: false, () => {
    for (name, contents) in old_files { scenarios.write_file("data/{name}", contents) }
    start([])
    expect send("a", "SHOW v") == "ERR NO_STOW"
    expect send("a", "AMEND v 4 - -") == "ERR NO_STOW"
    expect send("a", "AMEND v 3 1 D:Z") == "ERR NO_STOW"
    expect send("a", "STATUS v") == "STATUS WORKING 2 1 0 80 40 3:q2:2"
    expect send("a", "NEXT v q1 -50 50") == "MOVE 3 2 A 20 0:1:1 quay 100"
    expect send("a", "DONE 2 50") == "OK 1 1 20 0 20"

    power_loss()
    start([])
    expect send("b", "SHOW v") == "ERR NO_STOW"
    expect send("b", "TRACE v 1 9") == "TRACE 2 3:50:30:0:40,1:100:20:0:20"
    expect send("b", "ABORT 3") == "OK"
    expect send("b", "DROP v") == "OK"
    expect send("b", "PLAN v 0 0 0 1 - -") == "OK 0 0 0 0"
    expect send("b", "SHOW v") == "SHOW 0 - -"
  })
}

test "a ship with no stow takes new limits, and still has no stow" {
  scenarios.run(main, autostart: false, () => {
    for (name, contents) in old_files { scenarios.write_file("data/{name}", contents) }
    start([])
    expect send("a", "LIMITS v 19 80 40 5") == "ERR UNSTABLE HEEL"
    expect send("a", "LIMITS v 20 80 40 5") == "OK"

    power_loss()
    start([])
    expect send("b", "NEXT v q1 0 0") == "WAIT 2 NEAR 3"
    expect send("b", "STATUS v") == "STATUS WORKING 2 1 0 80 40 3:q2:2"
    expect send("b", "SHOW v") == "ERR NO_STOW"
  })
}

// The last release that dispatched after stamp 10^12 wrote this data. Its ship y was amended and
// given new limits, move 1 was confirmed with that stamp, and move 2 then went to crane q.
const unconfirmable_files: [(Str, [u8])] = embed "../test/unconfirmable_move/"

test "a move that an older release dispatched after the last stamp is still repeated and aborted" {
  scenarios.run(main, autostart: false, () => {
    for (name, contents) in unconfirmable_files { scenarios.write_file("data/{name}", contents) }
    start([])
    expect send("a", "SHOW y") == "SHOW 3 A:10:0:0:1 2:ACTIVE:L:B:10:0:0:2"
    expect send("a", "NEXT y q 0 0") == "MOVE 2 2 B 10 quay 0:0:2 1000000000000"
    expect send("a", "DONE 2 1000000000000") == "ERR EARLY 1000000000000"
    expect send("a", "ABORT 2") == "OK"
    expect send("a", "STATUS y") == "STATUS STUCK 1 1 0 0 10 -"
    expect send("a", "NEXT y q 0 0") == "ERR FULL"
    expect send("a", "DROP y") == "OK"
  })
}

// ## Connections

test "a ship survives a power failure" {
  with_server(() => {
    expect send("before", "PLAN v 30 1000 1000 2 A:20:0:1:1 -") == "OK 0 20 0 20"
    power_loss()
    start([])
    expect send("after", "PLAN v 30 1000 1000 2 A:20:0:1:1 -") == "ERR EXISTS"
  })
}

test "each line gets one reply, in order, and a refusal leaves the connection open" {
  with_server(() => {
    expect send_raw("a", "\nPLAN v 0 0 0 1 - -\r\nPLAN w 0 0 0 1 - -\r\r\nPLAN x 0 0")
      == "ERR UNKNOWN_COMMAND\nOK 0 0 0 0\nERR MALFORMED\n"
    expect send_raw("a", " 0 1 - -\n") == "OK 0 0 0 0\n"
  })
}

test "a line that's cut off by a close is discarded" {
  with_server(() => {
    expect send_raw("a", "PLAN v 0 0 0 1 - -") == ""
    scenarios.close("a")
    expect send("b", "PLAN v 0 0 0 1 - -") == "OK 0 0 0 0"
  })
}

test "a crane keeps its move through a long silence, a closed connection and a restart" {
  with_server(() => {
    expect send("a", example_plan) == "OK 4 10 80 60"
    expect send("a", "NEXT v q1 -50 50") == "MOVE 1 1 B 10 0:1:2 quay 0"
    wait(59m, jumps: 10)
    expect send("a", "NEXT v q1 8 8") == "MOVE 1 1 B 10 0:1:2 quay 0"

    scenarios.close("a")
    kill()
    start([])
    expect send("b", "NEXT v q1 8 8") == "MOVE 1 1 B 10 0:1:2 quay 0"
    expect send("b", "DONE 1 5") == "OK 1 0 0 80 40"
  })
}

test "a crane that has been silent for hours still gets its reply" {
  with_server(() => {
    expect send("a", example_plan) == "OK 4 10 80 60"
    expect send("a", "NEXT v q1 -50 50") == "MOVE 1 1 B 10 0:1:2 quay 0"
    wait(3h, jumps: 10)
    expect send("a", "DONE 1 5") == "OK 1 0 0 80 40"
  })
}

test "a request that pauses partway still gets its reply" {
  with_server(() => {
    expect send_raw("a", "PLAN v 0 0 0") == ""
    wait(5m)
    expect send("a", " 1 - -") == "OK 0 0 0 0"
  })
}

// Sends bytes that begin with a change, and reads nothing. A write in a scene also reads until the
// server pauses, so a slow disk holds the replies back until it has returned.
fn send_without_reading(connection: Str, bytes: [u8]) {
  set_disk_fault(:slow(1s))
  expect write_bytes(connection, bytes, 200ms).bytes().is_empty()
  set_disk_fault(:ok)
}

test "a client that is slow to read still gets every reply" {
  with_server(() => {
    // These replies are more than a connection can hold.
    send_without_reading("a", "PLAN v 0 0 0 1 - -\n" + "\n".repeat(10_000))
    wait(5m)
    replies = send_raw("a", "")
    expect replies.count("\n") == 10_001
    expect replies == "OK 0 0 0 0\n" + "ERR UNKNOWN_COMMAND\n".repeat(10_000)
  })
}

test "clients that have stalled don't hold up a stop" {
  with_server(() => {
    expect send("idle", "STATUS v") == "ERR NO_SHIP"
    expect send_raw("sending", "PLAN w 0 0") == ""
    send_without_reading("reading", "PLAN v 0 0 0 1 - -\n" + "\n".repeat(10_000))
    wait(5m)

    began = Clock.monotonic()
    send_sigterm()
    expect not scenarios.program_is_running() and Clock.monotonic() - began <= 5s
  })
}

test "a connection that begins as HTTP is closed, so a web page can't send commands" {
  with_server(() => {
    expect send("planner", example_plan) == "OK 4 10 80 60"
    expect write_bytes("page", "POST / HTTP/1.1\r\nHost: x\r\n\r\nDROP v\n", 10s).is_closed()
    expect send("planner", "STATUS v") == "STATUS READY 4 0 10 80 60 -"
  })
}

// ## Many connections at once (P6)

// Each of these runs many times, with the server's tasks in a different order.

test "cranes that ask at once get different moves and tickets" {
  with_server(() => {
    expect send("planner", "PLAN v 9 9 9 1 - L:A:1:0:0:1,L:B:1:1:0:1") == "OK 2 0 0 0"
    replies = simulate(only: [], () => tasks.map_index(3, i => send("c{i}", "NEXT v q{i} 0 1")))
    expect replies.sorted() == ["IDLE", "MOVE 1 1 A 1 quay 0:0:1 0", "MOVE 2 2 B 1 quay 1:0:1 0"]
  })
}

test "a crane that asks on several connections at once gets one move" {
  with_server(() => {
    for ship in ["v", "w"] {
      expect send("planner", "PLAN {ship} 9 9 9 1 - L:A:1:0:0:1,L:B:1:1:0:1") == "OK 2 0 0 0"
    }

    ships = ["v", "w", "v", "w"]
    replies =
      simulate(only: [], () => tasks.map_index(4, i => send("c{i}", "NEXT {ships[i]} q 0 1")))
    move = "MOVE 1 1 A 1 quay 0:0:1 0"
    expect replies == [move, "ERR BUSY", move, "ERR BUSY"]
      or replies == ["ERR BUSY", move, "ERR BUSY", move]
  })
}

test "of a DONE and an ABORT at once, one wins" {
  with_server(() => {
    expect send("planner", "PLAN v 9 9 9 1 - L:A:1:0:0:1") == "OK 1 0 0 0"
    expect send("planner", "NEXT v q 0 0") == "MOVE 1 1 A 1 quay 0:0:1 0"
    replies = simulate(only: [], () => tasks.map(["DONE 1 5", "ABORT 1"], line => send(line, line)))
    outcome: Text = "{replies.join(", ")}, {send("planner", "STATUS v")}"
    expect outcome is "OK 1 0 0 0 1, ERR CONFLICT, STATUS COMPLETE 0 1 0 0 1 -"
      | "ERR STALE, OK, STATUS READY 1 0 0 0 0 -"
  })
}

test "of a NEXT and a DROP at once, one wins" {
  with_server(() => {
    expect send("planner", "PLAN v 9 9 9 1 - L:A:1:0:0:1") == "OK 1 0 0 0"
    replies =
      simulate(only: [], () => tasks.map(["NEXT v q 0 0", "DROP v"], line => send(line, line)))
    expect replies == ["MOVE 1 1 A 1 quay 0:0:1 0", "ERR BUSY"] or replies == ["ERR NO_SHIP", "OK"]
  })
}

test "of a NEXT and an AMEND that cancels its move at once, one wins" {
  with_server(() => {
    expect send("planner", "PLAN v 9 9 9 1 - L:A:1:0:0:1") == "OK 1 0 0 0"
    lines = ["NEXT v q 0 0", "AMEND v 1 1 -"]
    replies = simulate(only: [], () => tasks.map(lines, line => send(line, line)))
    expect replies == ["MOVE 1 1 A 1 quay 0:0:1 0", "ERR NOT_PENDING 1"]
      or replies == ["IDLE", "OK 1 0"]
  })
}

test "an AMEND that's sent on several connections at once adds its moves once" {
  with_server(() => {
    expect send("planner", "PLAN v 9 9 9 1 - -") == "OK 0 0 0 0"
    line = "AMEND v 0 - L:A:1:0:0:1,D:A"
    replies = simulate(only: [], () => tasks.map_index(3, i => send("c{i}", line)))
    expect replies.sorted() == ["ERR CONFLICT 2", "ERR CONFLICT 2", "OK 2 2"]
    expect send("planner", "SHOW v") == "SHOW 2 - 1:PENDING:L:A:1:0:0:1,2:PENDING:D:A"
  })
}

test "of a NEXT and a LIMITS that forbids its move at once, one wins" {
  (line, refusal, waiting) = each(
    ("LIMITS v 9 9 9 2", "ERR NEAR 2 1", "WAIT 2 NEAR 1"),
    ("LIMITS v 9 9 1 1", "ERR UNSTABLE HEIGHT", "WAIT 2 UNSTABLE HEIGHT"),
  )

  with_server(() => {
    expect send("planner", "PLAN v 9 9 9 1 - L:A:1:0:0:1,L:B:1:1:0:1") == "OK 2 0 0 0"
    expect send("planner", "NEXT v q1 0 0") == "MOVE 1 1 A 1 quay 0:0:1 0"
    lines = ["NEXT v q2 1 1", line]
    replies = simulate(only: [], () => tasks.map_index(2, i => send("c{i}", lines[i])))
    expect replies == ["MOVE 2 2 B 1 quay 1:0:1 0", refusal] or replies == [waiting, "OK"]
  })
}

test "of an AMEND and a LIMITS at once, neither undoes the other" {
  with_server(() => {
    expect send("planner", "PLAN v 0 0 0 1 - -") == "OK 0 0 0 0"
    lines = ["AMEND v 0 - L:A:1:0:0:1", "LIMITS v 0 0 1 1"]
    expect simulate(only: [], () => tasks.map(lines, line => send(line, line))) == ["OK 1 1", "OK"]
    expect send("planner", "STATUS v") == "STATUS READY 1 0 0 0 0 -"
  })
}

// ## Crashes and a bad disk (P7)

test "a change that can't be saved is refused, and uses no ticket" {
  with_server(() => {
    expect send("a", example_plan) == "OK 4 10 80 60"
    set_disk_fault(:full)
    expect send("a", "NEXT v q1 -50 50") == "ERR UNAVAILABLE"
    expect send("b", "STATUS v") == "STATUS READY 4 0 10 80 60 -"

    set_disk_fault(:ok)
    expect send("b", "NEXT v q1 -50 50") == "MOVE 1 1 B 10 0:1:2 quay 0"
  })
}

test "a change that may or may not be saved gets no reply, since an ERR says that it wasn't" {
  with_server(() => {
    expect send("a", example_plan) == "OK 4 10 80 60"
    set_disk_fault(:error)
    heard = write_bytes("a", "NEXT v q1 -50 50\n", 10s)
    expect heard.is_closed() and heard.bytes().is_empty()
  })
}

test "nobody is told of a change before it's on disk, even by a repeat that changes nothing" {
  with_server(() => {
    expect send("a", example_plan) == "OK 4 10 80 60"
    expect send("a", "NEXT v q1 0 0") == "MOVE 1 1 B 10 0:1:2 quay 0"

    set_disk_fault(:slow(3s))
    expect write_bytes("a", "DONE 1 5\n", 200ms).bytes().is_empty()
    expect write_bytes("b", "DONE 1 5\n", 200ms).bytes().is_empty()
    expect write_bytes("c", "ABORT 1\n", 200ms).bytes().is_empty()
    expect send("d", "TRACE v 1 9") == "TRACE 0 -"

    expect send_raw("a", "") == "OK 1 0 0 80 40\n"
    expect send_raw("b", "") == "OK 1 0 0 80 40\n"
    expect send_raw("c", "") == "ERR CONFLICT\n"
  })
}

// Sends `request` while something fails, and then cuts the power. The replies to `probes` have to
// be all of `if_saved` or all of `if_lost`, and to agree with what the writer was told.
fn expect_all_or_nothing(
  request: Str,
  ok: Str,
  probes: [Str],
  if_saved: List<Text>,
  if_lost: List<Text>,
) {
  reply = simulate(() => send("writer", request))
  power_loss()
  start([])

  replies = probes.map(probe => send("reader", probe))
  if reply == ok {
    expect replies == if_saved
  } else if reply == "ERR UNAVAILABLE" {
    expect replies == if_lost
  } else {
    expect reply == ""
    expect replies == if_saved or replies == if_lost
  }
}

// Each of these runs many times, with a crash, a power loss, a full disk or a failed sync at each
// write and sync in turn.

test "whatever fails, a PLAN is all or nothing" {
  with_server(
    () => expect_all_or_nothing(
      example_plan,
      "OK 4 10 80 60",
      probes: ["NEXT v q1 0 0"],
      if_saved: ["MOVE 1 1 B 10 0:1:2 quay 0"],
      if_lost: ["ERR NO_SHIP"],
    )
  )
}

test "whatever fails, a NEXT is all or nothing" {
  with_server(() => {
    expect send("writer", example_plan) == "OK 4 10 80 60"
    expect_all_or_nothing(
      "NEXT v q1 0 0",
      "MOVE 1 1 B 10 0:1:2 quay 0",
      probes: ["STATUS v", "NEXT v q2 4 4"],
      if_saved: ["STATUS WORKING 3 0 10 80 60 1:q1:1", "MOVE 2 3 C 20 4:-1:1 quay 0"],
      if_lost: ["STATUS READY 4 0 10 80 60 -", "MOVE 1 3 C 20 4:-1:1 quay 0"],
    )
  })
}

test "whatever fails, a DONE is all or nothing" {
  with_server(() => {
    expect send("writer", example_plan) == "OK 4 10 80 60"
    expect send("writer", "NEXT v q1 0 0") == "MOVE 1 1 B 10 0:1:2 quay 0"
    expect_all_or_nothing(
      "DONE 1 5",
      "OK 1 0 0 80 40",
      probes: ["STATUS v", "TRACE v 1 9", "NEXT v q1 0 0"],
      if_saved: ["STATUS READY 3 1 0 80 40 -", "TRACE 1 1:5:0:80:40", "MOVE 2 2 A 20 0:1:1 quay 5"],
      if_lost: ["STATUS WORKING 3 0 10 80 60 1:q1:1", "TRACE 0 -", "MOVE 1 1 B 10 0:1:2 quay 0"],
    )
  })
}

test "whatever fails, an ABORT is all or nothing" {
  with_server(() => {
    expect send("writer", example_plan) == "OK 4 10 80 60"
    expect send("writer", "NEXT v q1 0 0") == "MOVE 1 1 B 10 0:1:2 quay 0"
    expect_all_or_nothing(
      "ABORT 1",
      "OK",
      probes: ["NEXT v q1 0 0", "DONE 1 5"],
      if_saved: ["MOVE 2 1 B 10 0:1:2 quay 0", "ERR STALE"],
      if_lost: ["MOVE 1 1 B 10 0:1:2 quay 0", "OK 1 0 0 80 40"],
    )
  })
}

test "whatever fails, an AMEND is all or nothing" {
  with_server(() => {
    expect send("writer", "PLAN v 9 9 9 1 A:1:0:0:1 D:A,L:B:1:1:0:1") == "OK 2 0 0 1"
    expect send("writer", "NEXT v q1 0 0") == "MOVE 1 1 A 1 0:0:1 quay 0"
    expect_all_or_nothing(
      "AMEND v 2 2 L:C:2:1:0:1",
      "OK 3 1",
      probes: ["SHOW v", "NEXT v q2 1 1"],
      if_saved: [
        "SHOW 3 A:1:0:0:1 1:ACTIVE:D:A,3:PENDING:L:C:2:1:0:1",
        "MOVE 2 3 C 2 quay 1:0:1 0",
      ],
      if_lost: ["SHOW 2 A:1:0:0:1 1:ACTIVE:D:A,2:PENDING:L:B:1:1:0:1", "MOVE 2 2 B 1 quay 1:0:1 0"],
    )
  })
}

test "whatever fails, a LIMITS is all or nothing" {
  with_server(() => {
    expect send("writer", "PLAN v 9 9 1 1 - L:A:1:0:0:1,L:B:1:1:0:1,L:C:1:2:0:1") == "OK 3 0 0 0"
    expect send("writer", "NEXT v q1 0 0") == "MOVE 1 1 A 1 quay 0:0:1 0"
    expect_all_or_nothing(
      "LIMITS v 9 9 2 2",
      "OK",
      probes: ["NEXT v q2 1 1", "NEXT v q2 2 2"],
      if_saved: ["WAIT 2 NEAR 1", "MOVE 2 3 C 1 quay 2:0:1 0"],
      if_lost: ["WAIT 2 UNSTABLE HEIGHT", "WAIT 3 UNSTABLE HEIGHT"],
    )
  })
}

test "whatever fails, a DROP is all or nothing, and no ticket is used again" {
  with_server(() => {
    expect send("writer", example_plan) == "OK 4 10 80 60"
    expect send("writer", "NEXT v q1 0 0") == "MOVE 1 1 B 10 0:1:2 quay 0"
    expect send("writer", "DONE 1 5") == "OK 1 0 0 80 40"
    expect_all_or_nothing(
      "DROP v",
      "OK",
      probes: [example_plan, "DONE 1 5", "NEXT v q1 0 0"],
      if_saved: ["OK 4 10 80 60", "ERR STALE", "MOVE 2 1 B 10 0:1:2 quay 0"],
      if_lost: ["ERR EXISTS", "OK 1 0 0 80 40", "MOVE 2 2 A 20 0:1:1 quay 5"],
    )
  })
}

// ## Giving the disk back

fn exit_code_of_server(max_log_size: Int) -> u8 {
  run_server(max_log_size) catch _ { return 1 }
  0
}

// A scene can't fill a log of the real size, so test/disk.stet does that.
fn with_log_under(max_size: Int, scenario: fn()) {
  scenarios.run(() => exit_code_of_server(max_size), scenario)
}

// A dropped ship stays in the log until that's rewritten.
fn plan_and_drop_a_ship() {
  expect send("a", "PLAN gone 9 9 9 1 dropped-box:1:0:0:1 -") == "OK 0 0 0 1"
  expect send("a", "DROP gone") == "OK"
}

fn log_is_rewritten() -> Bool { scenarios.count_files_containing("dropped-box") == 0 }

test "a log that's too large is rewritten with no further request" {
  with_log_under(0, () => {
    plan_and_drop_a_ship()
    expect scenarios.becomes_true(1s, log_is_rewritten)
  })
}

test "a small log is left alone, whatever else is in DATA" {
  with_log_under(200_000, () => {
    scenarios.write_file("data/state.copy", "x".repeat(300_000))
    plan_and_drop_a_ship()
    expect scenarios.consistently(5s, () => not log_is_rewritten())
  })
}

test "a rewrite that fails is tried again, and the server goes on meanwhile" {
  with_log_under(0, () => {
    expect send("a", example_plan) == "OK 4 10 80 60"
    set_disk_fault(:full)
    since = scenarios.checkpoint()
    wait(15s)
    expect since.log_lines().count(line => line.contains("can't give back disk space")) == 2
    expect send("a", "STATUS v") == "STATUS READY 4 0 10 80 60 -"

    set_disk_fault(:ok)
    plan_and_drop_a_ship()
    expect scenarios.becomes_true(11s, log_is_rewritten)
  })
}

test "whatever fails while the log is rewritten, what was acknowledged is kept" {
  with_log_under(0, () => {
    expect send("a", example_plan) == "OK 4 10 80 60"
    expect send("a", "NEXT v q1 0 0") == "MOVE 1 1 B 10 0:1:2 quay 0"
    expect send("a", "DONE 1 5") == "OK 1 0 0 80 40"
    expect send("a", "NEXT v q1 0 0") == "MOVE 2 2 A 20 0:1:1 quay 5"
    simulate(() => wait(300ms))
    power_loss()
    start([])
    expect send("b", "STATUS v") == "STATUS WORKING 2 1 0 80 40 2:q1:2"
    expect send("b", "TRACE v 1 9") == "TRACE 1 1:5:0:80:40"
    expect send("b", "NEXT v q2 4 4") == "MOVE 3 3 C 20 4:-1:1 quay 5"
  })
}

// ## Random traffic against the model (P5 to P7)

fn any_world(edit rng: Rng) -> World {
  if rng.below(2) == 0 { requests.small_world() } else { requests.wide_world(edit rng) }
}

fn expect_as_model(edit model: Model, connection: Str, request: Str) {
  expect (request, send(connection, request)) == (request, model.send(request))
}

fn expect_same_ships(edit model: Model, connection: Str, world: World) {
  for ship in Set.of(world.ships) {
    expect_as_model(edit model, connection, "STATUS {ship}")
    expect_as_model(edit model, connection, "SHOW {ship}")
    expect_as_model(edit model, connection, "TRACE {ship} 1 1000")
  }
}

fn expect_as_model_across_restarts(seed: u64, before_each_request: fn(edit Rng)) {
  var rng = random.new(seed), model = Model()
  world = any_world(edit rng)
  var step = 0
  for run in 0..6 {
    for _ in 0..rng.below(50) {
      before_each_request(edit rng)
      request =
        world.random_request(edit rng, step, model.tickets_issued(), ship => model.shown(ship))
      expect_as_model(edit model, "{run}-{rng.below(3)}", request)
      step += 1
    }

    match rng.below(3) {
      0 => kill()
      1 => power_loss()
      else => _ = send_sigterm()
    }

    start([])
    expect_same_ships(edit model, "reader{run}", world)
  }
}

test "replies agree with the model across kills, power failures and clean stops" (seed: u64) {
  set_time_limit(120s)
  with_server(() => expect_as_model_across_restarts(seed, _ => {}))
}

// The disk is slow, so that requests and stops come in the middle of a rewrite.
test "replies agree with the model while the log is rewritten again and again" (seed: u64) {
  set_time_limit(120s)
  with_log_under(0, () => expect_as_model_across_restarts(seed, rng => {
    set_disk_fault(:slow(Duration.from_ms(1 + rng.below(100))), optional: true)
  }))
}

// Sends each request on a connection of its own, all at once.
fn send_at_once(lines: [Text]) -> List<Call<Text, Text>> {
  tasks.map_index(
    lines.size,
    i => concurrency_check.call(lines[i], Timing {}, line => send("c{i}", line)),
  )
}

fn ticket_in(reply: Str) -> Int? {
  ["MOVE", ticket, ..] = reply.words().list() else return none
  ticket.to_int()
}

test "requests that overlap get the model's replies for some order of them (R19)" (seed: u64) {
  set_time_limit(120s)
  with_server(() => {
    var rng = random.new(seed), rounds = List<List<Call<Text, Text>>>(), tickets_issued = 0
    world = any_world(edit rng)
    for round in 0..25 {
      lines = List.filled_by(
        4,
        i => world.random_request(
          edit rng,
          4 * round + i,
          tickets_issued,
          ship => send("planner", "SHOW {ship}"),
        ),
      )
      calls = send_at_once(lines)
      for call in calls {
        reply = call.result else panic("no caller gives up")
        tickets_issued = max(tickets_issued, ticket_in(reply) else 0)
      }

      rounds.push(calls)
    }

    violation = concurrency_check.find_violation(
      Model(),
      concurrency_check.merge(rounds),
      (model, call) => call.result == model.send(call.request),
    )
    expect violation?.request is none
  })
}

// Half of the pauses are long, and those run from a second to about a month.
fn pause_at_random(edit rng: Rng) {
  if rng.below(2) == 0 {
    wait(Duration.from_seconds(1 + rng.below(1 << rng.below(22))), jumps: 3)
  }
}

test "replies agree with the model wherever a client pauses, and for however long" (seed: u64) {
  set_time_limit(120s)
  with_server(() => {
    var rng = random.new(seed), model = Model(), unsent = "", expected = ""
    world = any_world(edit rng)
    for step in 0..20 {
      request =
        world.random_request(edit rng, step, model.tickets_issued(), ship => model.shown(ship))
      unsent.add(if rng.below(2) == 0 { "{request}\n" } else { "{request}\r\n" })
      expected.add("{model.send(request)}\n")
    }

    // It pauses before its first request, between requests and in the middle of them.
    var heard = send_raw("a", "")
    while not unsent.is_empty() {
      pause_at_random(edit rng)
      size = match rng.below(3) {
        0 => unsent.find_or_end('\n') + 1
        else => min(1 + rng.below(200), unsent.size)
      }

      heard.add(send_raw("a", unsent[..size]))
      unsent = unsent[size..]
    }

    expect heard == expected

    // Then it pauses with replies unread, which may be more than a connection can hold.
    (plan, blanks) = ("PLAN last 0 0 0 1 - -", rng.below(10_000))
    send_without_reading("a", "{plan}\n" + "\n".repeat(blanks))
    pause_at_random(edit rng)
    expect send_raw("a", "") == "{model.send(plan)}\n" + "ERR UNKNOWN_COMMAND\n".repeat(blanks)
    expect_same_ships(edit model, "a", world)
  })
}
