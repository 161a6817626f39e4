// Starts the server on data that older releases wrote.
import server/scenarios { power_loss, start }
import ../main { send }

with scenarios

// `files` has the name and the contents of each file in DATA.
fn with_server_on(files: [(Str, [u8])], scenario: fn()) {
  scenarios.run(main.main, autostart: false, () => {
    for (name, contents) in files { scenarios.write_file("data/{name}", contents) }
    start([])
    scenario()
  })
}

// The last release without SHOW and AMEND wrote this data. It was sent `helpers.example_plan`, two
// NEXTs that gave moves 1 and 3, and `DONE 1 100`.
const before_amend: [(Str, [u8])] = embed "../../test/before_amend/"

test "a ship from before stows were kept has no stow, and otherwise works as it did" {
  with_server_on(before_amend, () => {
    expect send("a", "SHOW v") == "ERR NO_STOW"
    expect send("a", "AMEND v 4 - -") == "ERR NO_STOW"
    expect send("a", "AMEND v 3 1 D:Z") == "ERR NO_STOW"
    expect send("a", "STATUS v") == "STATUS WORKING 2 1 0 80 40 3:q2:2"
    expect send("a", "NEXT v q1 -50 50") == "MOVE 3 2 A 20 0:1:1 quay 100"
    expect send("a", "DONE 2 50") == "OK 1 1 20 0 20"

    power_loss()
    start([])
    expect send("b", "SHOW v") == "ERR NO_STOW"
    expect send("b", "TRACE v 1 9") == "TRACE 2 3:50:30:0:40,1:100:20:0:20"
    expect send("b", "ABORT 3") == "OK"
    expect send("b", "DROP v") == "OK"
    expect send("b", "PLAN v 0 0 0 1 - -") == "OK 0 0 0 0"
    expect send("b", "SHOW v") == "SHOW 0 - -"
  })
}

test "a ship with no stow takes new limits, and still has no stow" {
  with_server_on(before_amend, () => {
    expect send("a", "LIMITS v 19 80 40 5") == "ERR UNSTABLE HEEL"
    expect send("a", "LIMITS v 20 80 40 5") == "OK"

    power_loss()
    start([])
    expect send("b", "NEXT v q1 0 0") == "WAIT 2 NEAR 3"
    expect send("b", "STATUS v") == "STATUS WORKING 2 1 0 80 40 3:q2:2"
    expect send("b", "SHOW v") == "ERR NO_STOW"
  })
}

// The last release that dispatched after stamp 10^12 wrote this data. Its ship y was amended and
// given new limits, move 1 was confirmed with that stamp, and move 2 then went to crane q.
const unconfirmable_move: [(Str, [u8])] = embed "../../test/unconfirmable_move/"

test "a move that an older release dispatched after the last stamp is still repeated and aborted" {
  with_server_on(unconfirmable_move, () => {
    expect send("a", "SHOW y") == "SHOW 3 A:10:0:0:1 2:ACTIVE:L:B:10:0:0:2"
    expect send("a", "NEXT y q 0 0") == "MOVE 2 2 B 10 quay 0:0:2 1000000000000"
    expect send("a", "DONE 2 1000000000000") == "ERR EARLY 1000000000000"
    expect send("a", "ABORT 2") == "OK"
    expect send("a", "STATUS y") == "STATUS STUCK 1 1 0 0 10 -"
    expect send("a", "NEXT y q 0 0") == "ERR FULL"
    expect send("a", "DROP y") == "OK"
  })
}
