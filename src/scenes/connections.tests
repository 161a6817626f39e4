// Lines, pauses and closes on a connection.
import server/scenarios { kill, send_sigterm, start, wait, write_bytes }
import ../helpers { example_plan }
import ../main { send, send_raw, send_without_reading, with_server }

with scenarios

test "each line gets one reply, in order, and a refusal leaves the connection open" {
  with_server(() => {
    expect send_raw("a", "\nPLAN v 0 0 0 1 - -\r\nPLAN w 0 0 0 1 - -\r\r\nPLAN x 0 0")
      == "ERR UNKNOWN_COMMAND\nOK 0 0 0 0\nERR MALFORMED\n"
    expect send_raw("a", " 0 1 - -\n") == "OK 0 0 0 0\n"
  })
}

test "a line that's cut off by a close is discarded" {
  with_server(() => {
    expect send_raw("a", "PLAN v 0 0 0 1 - -") == ""
    scenarios.close("a")
    expect send("b", "PLAN v 0 0 0 1 - -") == "OK 0 0 0 0"
  })
}

test "a crane keeps its move through a long silence, a closed connection and a restart" {
  with_server(() => {
    expect send("a", example_plan) == "OK 4 10 80 60"
    expect send("a", "NEXT v q1 -50 50") == "MOVE 1 1 B 10 0:1:2 quay 0"
    wait(59m, jumps: 10)
    expect send("a", "NEXT v q1 8 8") == "MOVE 1 1 B 10 0:1:2 quay 0"

    scenarios.close("a")
    kill()
    start([])
    expect send("b", "NEXT v q1 8 8") == "MOVE 1 1 B 10 0:1:2 quay 0"
    expect send("b", "DONE 1 5") == "OK 1 0 0 80 40"
  })
}

test "a crane that has been silent for hours still gets its reply" {
  with_server(() => {
    expect send("a", example_plan) == "OK 4 10 80 60"
    expect send("a", "NEXT v q1 -50 50") == "MOVE 1 1 B 10 0:1:2 quay 0"
    wait(3h, jumps: 10)
    expect send("a", "DONE 1 5") == "OK 1 0 0 80 40"
  })
}

test "a request that pauses partway still gets its reply" {
  with_server(() => {
    expect send_raw("a", "PLAN v 0 0 0") == ""
    wait(5m)
    expect send("a", " 1 - -") == "OK 0 0 0 0"
  })
}

test "a client that is slow to read still gets every reply" {
  with_server(() => {
    // These replies are more than a connection can hold.
    send_without_reading("a", "PLAN v 0 0 0 1 - -\n" + "\n".repeat(10_000))
    wait(5m)
    replies = send_raw("a", "")
    expect replies.count("\n") == 10_001
    expect replies == "OK 0 0 0 0\n" + "ERR UNKNOWN_COMMAND\n".repeat(10_000)
  })
}

test "clients that have stalled don't hold up a stop" {
  with_server(() => {
    expect send("idle", "STATUS v") == "ERR NO_SHIP"
    expect send_raw("sending", "PLAN w 0 0") == ""
    send_without_reading("reading", "PLAN v 0 0 0 1 - -\n" + "\n".repeat(10_000))
    wait(5m)

    began = Clock.monotonic()
    send_sigterm()
    expect not scenarios.program_is_running() and Clock.monotonic() - began <= 5s
  })
}

test "a connection that begins as HTTP is closed, so a web page can't send commands" {
  with_server(() => {
    expect send("planner", example_plan) == "OK 4 10 80 60"
    expect write_bytes("page", "POST / HTTP/1.1\r\nHost: x\r\n\r\nDROP v\n", 10s).is_closed()
    expect send("planner", "STATUS v") == "STATUS READY 4 0 10 80 60 -"
  })
}
