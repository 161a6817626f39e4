// Crashes and a bad disk (P7).
import server/scenarios { power_loss, set_disk_fault, start, write_bytes }
import ../helpers { example_plan }
import ../main { send, send_raw, with_server }

with scenarios

test "a ship survives a power failure" {
  with_server(() => {
    expect send("before", "PLAN v 30 1000 1000 2 A:20:0:1:1 -") == "OK 0 20 0 20"
    power_loss()
    start([])
    expect send("after", "PLAN v 30 1000 1000 2 A:20:0:1:1 -") == "ERR EXISTS"
  })
}

test "a change that can't be saved is refused, and uses no ticket" {
  with_server(() => {
    expect send("a", example_plan) == "OK 4 10 80 60"
    set_disk_fault(:full)
    expect send("a", "NEXT v q1 -50 50") == "ERR UNAVAILABLE"
    expect send("b", "STATUS v") == "STATUS READY 4 0 10 80 60 -"

    set_disk_fault(:ok)
    expect send("b", "NEXT v q1 -50 50") == "MOVE 1 1 B 10 0:1:2 quay 0"
  })
}

test "a change that may or may not be saved gets no reply, since an ERR says that it wasn't" {
  with_server(() => {
    expect send("a", example_plan) == "OK 4 10 80 60"
    set_disk_fault(:error)
    heard = write_bytes("a", "NEXT v q1 -50 50\n", 10s)
    expect heard.is_closed() and heard.bytes().is_empty()
  })
}

test "nobody is told of a change before it's on disk, even by a repeat that changes nothing" {
  with_server(() => {
    expect send("a", example_plan) == "OK 4 10 80 60"
    expect send("a", "NEXT v q1 0 0") == "MOVE 1 1 B 10 0:1:2 quay 0"

    set_disk_fault(:slow(3s))
    expect write_bytes("a", "DONE 1 5\n", 200ms).bytes().is_empty()
    expect write_bytes("b", "DONE 1 5\n", 200ms).bytes().is_empty()
    expect write_bytes("c", "ABORT 1\n", 200ms).bytes().is_empty()
    expect send("d", "TRACE v 1 9") == "TRACE 0 -"

    expect send_raw("a", "") == "OK 1 0 0 80 40\n"
    expect send_raw("b", "") == "OK 1 0 0 80 40\n"
    expect send_raw("c", "") == "ERR CONFLICT\n"
  })
}

// Sends `request` while something fails, and then cuts the power. The replies to `probes` have to
// be all of `if_saved` or all of `if_lost`, and to agree with what the writer was told.
fn expect_all_or_nothing(
  request: Str,
  ok: Str,
  probes: [Str],
  if_saved: List<Text>,
  if_lost: List<Text>,
) {
  reply = simulate(() => send("writer", request))
  power_loss()
  start([])

  replies = probes.map(probe => send("reader", probe))
  if reply == ok {
    expect replies == if_saved
  } else if reply == "ERR UNAVAILABLE" {
    expect replies == if_lost
  } else {
    expect reply == ""
    expect replies == if_saved or replies == if_lost
  }
}

// Each of these runs many times, with a crash, a power loss, a full disk or a failed sync at each
// write and sync in turn.

test "whatever fails, a PLAN is all or nothing" {
  with_server(
    () => expect_all_or_nothing(
      example_plan,
      "OK 4 10 80 60",
      probes: ["NEXT v q1 0 0"],
      if_saved: ["MOVE 1 1 B 10 0:1:2 quay 0"],
      if_lost: ["ERR NO_SHIP"],
    )
  )
}

test "whatever fails, a NEXT is all or nothing" {
  with_server(() => {
    expect send("writer", example_plan) == "OK 4 10 80 60"
    expect_all_or_nothing(
      "NEXT v q1 0 0",
      "MOVE 1 1 B 10 0:1:2 quay 0",
      probes: ["STATUS v", "NEXT v q2 4 4"],
      if_saved: ["STATUS WORKING 3 0 10 80 60 1:q1:1", "MOVE 2 3 C 20 4:-1:1 quay 0"],
      if_lost: ["STATUS READY 4 0 10 80 60 -", "MOVE 1 3 C 20 4:-1:1 quay 0"],
    )
  })
}

test "whatever fails, a DONE is all or nothing" {
  with_server(() => {
    expect send("writer", example_plan) == "OK 4 10 80 60"
    expect send("writer", "NEXT v q1 0 0") == "MOVE 1 1 B 10 0:1:2 quay 0"
    expect_all_or_nothing(
      "DONE 1 5",
      "OK 1 0 0 80 40",
      probes: ["STATUS v", "TRACE v 1 9", "NEXT v q1 0 0"],
      if_saved: ["STATUS READY 3 1 0 80 40 -", "TRACE 1 1:5:0:80:40", "MOVE 2 2 A 20 0:1:1 quay 5"],
      if_lost: ["STATUS WORKING 3 0 10 80 60 1:q1:1", "TRACE 0 -", "MOVE 1 1 B 10 0:1:2 quay 0"],
    )
  })
}

test "whatever fails, an ABORT is all or nothing" {
  with_server(() => {
    expect send("writer", example_plan) == "OK 4 10 80 60"
    expect send("writer", "NEXT v q1 0 0") == "MOVE 1 1 B 10 0:1:2 quay 0"
    expect_all_or_nothing(
      "ABORT 1",
      "OK",
      probes: ["NEXT v q1 0 0", "DONE 1 5"],
      if_saved: ["MOVE 2 1 B 10 0:1:2 quay 0", "ERR STALE"],
      if_lost: ["MOVE 1 1 B 10 0:1:2 quay 0", "OK 1 0 0 80 40"],
    )
  })
}

test "whatever fails, an AMEND is all or nothing" {
  with_server(() => {
    expect send("writer", "PLAN v 9 9 9 1 A:1:0:0:1 D:A,L:B:1:1:0:1") == "OK 2 0 0 1"
    expect send("writer", "NEXT v q1 0 0") == "MOVE 1 1 A 1 0:0:1 quay 0"
    expect_all_or_nothing(
      "AMEND v 2 2 L:C:2:1:0:1",
      "OK 3 1",
      probes: ["SHOW v", "NEXT v q2 1 1"],
      if_saved: [
        "SHOW 3 A:1:0:0:1 1:ACTIVE:D:A,3:PENDING:L:C:2:1:0:1",
        "MOVE 2 3 C 2 quay 1:0:1 0",
      ],
      if_lost: ["SHOW 2 A:1:0:0:1 1:ACTIVE:D:A,2:PENDING:L:B:1:1:0:1", "MOVE 2 2 B 1 quay 1:0:1 0"],
    )
  })
}

test "whatever fails, a LIMITS is all or nothing" {
  with_server(() => {
    expect send("writer", "PLAN v 9 9 1 1 - L:A:1:0:0:1,L:B:1:1:0:1,L:C:1:2:0:1") == "OK 3 0 0 0"
    expect send("writer", "NEXT v q1 0 0") == "MOVE 1 1 A 1 quay 0:0:1 0"
    expect_all_or_nothing(
      "LIMITS v 9 9 2 2",
      "OK",
      probes: ["NEXT v q2 1 1", "NEXT v q2 2 2"],
      if_saved: ["WAIT 2 NEAR 1", "MOVE 2 3 C 1 quay 2:0:1 0"],
      if_lost: ["WAIT 2 UNSTABLE HEIGHT", "WAIT 3 UNSTABLE HEIGHT"],
    )
  })
}

test "whatever fails, a DROP is all or nothing, and no ticket is used again" {
  with_server(() => {
    expect send("writer", example_plan) == "OK 4 10 80 60"
    expect send("writer", "NEXT v q1 0 0") == "MOVE 1 1 B 10 0:1:2 quay 0"
    expect send("writer", "DONE 1 5") == "OK 1 0 0 80 40"
    expect_all_or_nothing(
      "DROP v",
      "OK",
      probes: [example_plan, "DONE 1 5", "NEXT v q1 0 0"],
      if_saved: ["OK 4 10 80 60", "ERR STALE", "MOVE 2 1 B 10 0:1:2 quay 0"],
      if_lost: ["ERR EXISTS", "OK 1 0 0 80 40", "MOVE 2 2 A 20 0:1:1 quay 5"],
    )
  })
}
