// These tests run the real main on a simulated network, disk and clock.
import server/scenarios { power_loss, start, write_bytes }

with scenarios

fn with_server(scenario: fn()) { scenarios.run(main, scenario) }

// Sends bytes on the named connection, which stays open, and returns whatever comes back.
fn send_raw(connection: Str, bytes: [u8]) -> Text {
  write_bytes(connection, bytes, 10s).bytes().utf8_lossy()
}

// Sends one request, and returns its reply, which is empty if there wasn't one.
fn send(connection: Str, request: Str) -> Text {
  send_raw(connection, "{request}\n").trim_suffix("\n")
}

test "a ship survives a power failure" {
  with_server(() => {
    expect send("before", "PLAN v 30 1000 1000 2 A:20:0:1:1 -") == "OK 0 20 0 20"
    power_loss()
    start([])
    expect send("after", "PLAN v 30 1000 1000 2 A:20:0:1:1 -") == "ERR EXISTS"
  })
}

test "each line gets one reply, in order, and a refusal leaves the connection open" {
  with_server(() => {
    expect send_raw("a", "\nPLAN v 0 0 0 1 - -\r\nPLAN w 0 0 0 1 - -\r\r\nPLAN x 0 0")
      == "ERR UNKNOWN_COMMAND\nOK 0 0 0 0\nERR MALFORMED\n"
    expect send_raw("a", " 0 1 - -\n") == "OK 0 0 0 0\n"
  })
}

test "a line that's cut off by a close is discarded" {
  with_server(() => {
    expect send_raw("a", "PLAN v 0 0 0 1 - -") == ""
    scenarios.close("a")
    expect send("b", "PLAN v 0 0 0 1 - -") == "OK 0 0 0 0"
  })
}
