// The owner's example session, and the helpers for the tests in scenes/. All of them run the real
// main on a simulated network, disk and clock.
import server/scenarios { power_loss, set_disk_fault, start, write_bytes }
import ./helpers { example_plan }

with scenarios

pub fn with_server(scenario: fn()) { scenarios.run(main, scenario) }

fn exit_code_of_server(max_log_size: Int) -> u8 {
  run_server(max_log_size) catch _ { return 1 }
  0
}

// A scene can't fill a log of the real size, so test/disk.stet does that.
pub fn with_log_under(max_size: Int, scenario: fn()) {
  scenarios.run(() => exit_code_of_server(max_size), scenario)
}

// Sends bytes on the named connection, which stays open, and returns whatever comes back.
pub fn send_raw(connection: Str, bytes: [u8]) -> Text {
  write_bytes(connection, bytes, 10s).bytes().utf8_lossy()
}

// Sends one request, and returns its reply, which is empty if there wasn't one.
pub fn send(connection: Str, request: Str) -> Text {
  send_raw(connection, "{request}\n").trim_suffix("\n")
}

// Sends bytes that begin with a change, and reads nothing. A write in a scene also reads until the
// server pauses, so a slow disk holds the replies back until it has returned.
pub fn send_without_reading(connection: Str, bytes: [u8]) {
  set_disk_fault(:slow(1s))
  expect write_bytes(connection, bytes, 200ms).bytes().is_empty()
  set_disk_fault(:ok)
}

test "the owner's example session, with a power failure for each restart" {
  with_server(() => {
    expect send("one", example_plan) == "OK 4 10 80 60"
    expect send("one", "NEXT v q1 -50 50") == "MOVE 1 1 B 10 0:1:2 quay 0"
    expect send("two", "NEXT v q2 0 0") == "WAIT 2 BLOCKED 1"
    expect send("two", "NEXT v q2 0 8") == "MOVE 2 3 C 20 4:-1:1 quay 0"
    expect send("one", "NEXT v q3 8 8") == "WAIT 4 UNSTABLE HEEL"
    expect send("two", "DONE 2 200") == "OK 1 0 30 0 40"
    expect send("one", "DONE 1 100") == "OK 1 1 20 0 20"

    power_loss()
    start([])
    expect send("three", "TRACE v 1 10") == "TRACE 2 1:100:0:80:40,3:200:20:0:20"
    expect send("three", "NEXT v q1 -50 50") == "MOVE 3 2 A 20 0:1:1 quay 200"
    expect send("three", "DONE 3 200") == "ERR EARLY 200"
    expect send("three", "PLAN w 100 100 100 1 A:10:0:0:1,B:10:0:0:2 D:A,D:B")
      == "ERR BAD_MOVE 1 BURIED"

    expect send("three", "AMEND v 4 2,4 -") == "ERR NOT_PENDING 2"
    expect send("three", "AMEND v 4 4 L:F:10:8:1:2") == "ERR BAD_MOVE 5 FLOATING"
    expect send("three", "AMEND v 4 4 L:E:10:8:1:1,S:E:6:0:1,D:E") == "OK 7 3"

    power_loss()
    start([])
    expect send("four", "AMEND v 4 4 L:E:10:8:1:1,S:E:6:0:1,D:E") == "ERR CONFLICT 7"
    expect send("four", "AMEND v 7 6 -") == "ERR BAD_MOVE 7 CHANGED"
    expect send("four", "NEXT v q2 -50 50") == "MOVE 4 5 E 10 quay 8:1:1 200"
    expect send("four", "SHOW v")
      == "SHOW 7 A:20:0:1:1 2:ACTIVE:D:A,5:ACTIVE:L:E:10:8:1:1,6:PENDING:S:E:6:0:1,7:PENDING:D:E"

    expect send("four", "PLAN s 5 100 100 1 A:10:0:1:1,B:10:0:-1:1,C:10:3:0:1 S:A:1:1:1,D:C")
      == "OK 2 0 30 30"
    expect send("four", "NEXT s q8 0 1") == "WAIT 1 UNSTABLE HEEL"
    expect send("four", "LIMITS s 10 90 100 3") == "OK"

    power_loss()
    start([])
    expect send("five", "NEXT s q8 0 1") == "MOVE 5 1 A 10 0:1:1 1:1:1 0"
    expect send("five", "NEXT s q9 3 3") == "WAIT 2 NEAR 1"
    expect send("five", "LIMITS s 10 90 100 2") == "OK"
    expect send("five", "NEXT s q9 3 3") == "MOVE 6 2 C 10 3:0:1 quay 0"

    expect send("five", "DONE 4 1000000000000") == "OK 3 0 30 80 30"
    expect send("five", "NEXT v q2 6 6") == "WAIT 7 BLOCKED 6"
    expect send("five", "NEXT v q2 -50 50") == "ERR FULL"

    power_loss()
    start([])
    expect send("six", "NEXT v q1 -50 50") == "MOVE 3 2 A 20 0:1:1 quay 200"
    expect send("six", "DONE 3 300") == "OK 3 1 10 80 10"
    expect send("six", "NEXT v q1 -50 50") == "ERR FULL"
    expect send("six", "STATUS v") == "STATUS STUCK 2 4 10 80 10 -"

    expect send("six", "LIMITS s 9 90 100 3") == "ERR NEAR 2 1"
    expect send("six", "LIMITS s 9 90 100 2") == "ERR UNSTABLE HEEL"
    expect send("six", "NEXT v q9 -50 50") == "ERR BUSY"
    expect send("six", "ABORT 5") == "OK"
    expect send("six", "DONE 5 10") == "ERR STALE"
    expect send("six", "STATUS s") == "STATUS WORKING 1 0 0 30 30 2:q9:6"
    expect send("six", "DROP s") == "ERR BUSY"
    expect send("six", "DROP v") == "OK"
  })
}
