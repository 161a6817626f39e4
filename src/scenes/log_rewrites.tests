// Giving the disk back, as disk_space.stet does.
import server/scenarios { power_loss, set_disk_fault, start, wait }
import ../helpers { example_plan }
import ../main { send, with_log_under }

with scenarios

// A dropped ship stays in the log until that's rewritten.
fn plan_and_drop_a_ship() {
  expect send("a", "PLAN gone 9 9 9 1 dropped-box:1:0:0:1 -") == "OK 0 0 0 1"
  expect send("a", "DROP gone") == "OK"
}

fn log_is_rewritten() -> Bool { scenarios.count_files_containing("dropped-box") == 0 }

test "a log that's too large is rewritten with no further request" {
  with_log_under(0, () => {
    plan_and_drop_a_ship()
    expect scenarios.becomes_true(1s, log_is_rewritten)
  })
}

test "a small log is left alone, whatever else is in DATA" {
  with_log_under(200_000, () => {
    scenarios.write_file("data/state.copy", "x".repeat(300_000))
    plan_and_drop_a_ship()
    expect scenarios.consistently(5s, () => not log_is_rewritten())
  })
}

test "a rewrite that fails is tried again, and the server goes on meanwhile" {
  with_log_under(0, () => {
    expect send("a", example_plan) == "OK 4 10 80 60"
    set_disk_fault(:full)
    since = scenarios.checkpoint()
    wait(15s)
    expect since.log_lines().count(line => line.contains("can't give back disk space")) == 2
    expect send("a", "STATUS v") == "STATUS READY 4 0 10 80 60 -"

    set_disk_fault(:ok)
    plan_and_drop_a_ship()
    expect scenarios.becomes_true(11s, log_is_rewritten)
  })
}

test "whatever fails while the log is rewritten, what was acknowledged is kept" {
  with_log_under(0, () => {
    expect send("a", example_plan) == "OK 4 10 80 60"
    expect send("a", "NEXT v q1 0 0") == "MOVE 1 1 B 10 0:1:2 quay 0"
    expect send("a", "DONE 1 5") == "OK 1 0 0 80 40"
    expect send("a", "NEXT v q1 0 0") == "MOVE 2 2 A 20 0:1:1 quay 5"
    simulate(() => wait(300ms))
    power_loss()
    start([])
    expect send("b", "STATUS v") == "STATUS WORKING 2 1 0 80 40 2:q1:2"
    expect send("b", "TRACE v 1 9") == "TRACE 1 1:5:0:80:40"
    expect send("b", "NEXT v q2 4 4") == "MOVE 3 3 C 20 4:-1:1 quay 5"
  })
}
