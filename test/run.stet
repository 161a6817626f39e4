// Checks the built server for what a simulation can't show: the largest requests, many real
// connections (P6), and a real kill (P7).
//
// It runs in an empty folder, with the program's path in PROGRAM and a free port in PORT.
import exec
import net
import settings
import tasks
import server/listener
import ./driver {
  ask, boxes, expect_reply, limits, load_entry, max_line_size, number_at, slot_of, start_server,
  stow_entry, weight, with_connection,
}

const cranes = 50

fn main() {
  port = settings.port("PORT") else panic("PORT isn't set")
  first_run = start_server(port)
  check_line_limit(port)
  check_largest_amendments(port)
  plan_largest_ship(port)

  // A LIMITS and the kill come while the cranes are at work, and they carry on after the restart.
  (before, _) = tasks.all(
    () => tasks.map_index(cranes, crane => work(port, crane)),
    () => {
      wait_for_done_moves(port, 2_000)
      with_connection(
        port,
        connection => expect_reply(edit connection, "LIMITS v {limits} 1", "OK"),
      )
      _ = exec.stop(first_run, :kill, 10s)
    },
  )
  second_run = start_server(port)
  after = tasks.map_index(cranes, crane => work(port, crane))
  check_all_done_once(port, (before + after).flat_map(jobs => jobs))
  driver.stop_server(second_run)
}

fn check_line_limit(port: net.Port) {
  with_connection(port, connection => {
    longest = "STATUS ".pad_end(max_line_size, 'x')
    expect_reply(edit connection, longest, "ERR MALFORMED")
    expect_reply(edit connection, "{longest}x", "ERR TOO_LONG")
    expect_reply(edit connection, "{longest}\r", "ERR TOO_LONG")
    expect_reply(edit connection, "{longest.first_bytes(max_line_size - 1)}\r", "ERR MALFORMED")
    expect_reply(edit connection, longest.repeat(10), "ERR TOO_LONG")
    expect_reply(edit connection, "STATUS v", "ERR NO_SHIP")
  })
}

// Adds the most moves that a ship can have to the largest stow, changes its limits, and then
// cancels them all.
fn check_largest_amendments(port: net.Port) {
  all = List.filled_by(boxes, i => i)
  stow = all.sorted_by(box => slot_of(box)).map(stow_entry).join(",")
  loads = all.map(load_entry)
  pending = all.map(i => "{i + 1}:PENDING:{loads[i]}").join(",")
  with_connection(port, connection => {
    plan = "PLAN w {limits} 1 {all.map(stow_entry).join(",")} -"
    expect_reply(edit connection, plan, "OK 0 -26250000000 -1250000000 32500000000")
    expect_reply(edit connection, "AMEND w 0 - {loads.join(",")}", "OK 25000 25000")
    expect_reply(
      edit connection,
      "LIMITS w 26250000000 1250000000 32499999999 1",
      "ERR UNSTABLE HEIGHT",
    )
    expect_reply(edit connection, "LIMITS w 26250000000 1250000000 32500000000 101", "OK")
    expect_reply(
      edit connection,
      "STATUS w",
      "STATUS STUCK 25000 0 -26250000000 -1250000000 32500000000 -",
    )
    expect_reply(edit connection, "SHOW w", "SHOW 25000 {stow} {pending}")
    expect_reply(edit connection, "AMEND w 25000 1 -", "ERR BAD_MOVE 1001 FLOATING")
    expect_reply(edit connection, "AMEND w 25000 - -", "OK 25000 25000")
    expect_reply(
      edit connection,
      "AMEND w 25000 {all.map(i => "{i + 1}").join(",")} -",
      "OK 25000 0",
    )
    expect_reply(edit connection, "SHOW w", "SHOW 25000 {stow} -")
  })
}

fn plan_largest_ship(port: net.Port) {
  stow = List.filled_by(boxes, stow_entry)
  moves = List.filled_by(boxes, i => "D:{(boxes - 1 - i).zero_pad(16)}")
  with_connection(
    port,
    connection => expect_reply(
      edit connection,
      "PLAN v {limits} 1 {stow.join(",")} {moves.join(",")}",
      "OK 25000 -26250000000 -1250000000 32500000000",
    ),
  )
}

fn wait_for_done_moves(port: net.Port, count: Int) {
  with_connection(port, connection => {
    while number_at(ask(edit connection, "STATUS v"), 3) < count { _ = tasks.sleep(10ms) }
  })
}

data Job { ticket: Int, move: Int, stamp: Int }

// Works as one crane until there's nothing left in its bays, or the server is gone. Neighbors share
// a bay, so they compete for its moves. Returns the jobs that it was given.
fn work(port: net.Port, crane: Int) -> List<Job> {
  var jobs = List<Job>()
  with_connection(port, connection => {
    loop {
      reply = ask(edit connection, "NEXT v q{crane} {2 * crane - 50} {2 * crane - 48}")
      if reply == "IDLE" { return }
      if reply.starts_with("WAIT") { continue }

      // Stamps that vary by crane make many confirmations late.
      stamp = number_at(reply, 7) + 1 + crane
      job = Job { ticket: number_at(reply, 1), move: number_at(reply, 2), stamp }
      jobs.push(job)
      if not ask(edit connection, "DONE {job.ticket} {stamp}").starts_with("OK ") {
        panic("ticket {job.ticket} wasn't confirmed")
      }
    }
  }) catch listener.EndReason(_) {}

  jobs
}

// A job that the kill interrupted is given twice, and has to be the same both times.
fn check_all_done_once(port: net.Port, given: [Job]) {
  jobs = Set.of(given).keys().sorted_by(job => (job.stamp, job.move))
  all_numbers = List.filled_by(boxes, i => i + 1)
  if jobs.map(job => job.ticket).sorted() != all_numbers { panic("a ticket was lost or reused") }
  if jobs.map(job => job.move).sorted() != all_numbers { panic("a move was lost or given twice") }

  with_connection(port, connection => {
    expect_reply(edit connection, "STATUS v", "STATUS COMPLETE 0 25000 0 0 0 -")
    expect_reply(edit connection, "SHOW v", "SHOW 25000 - -")
    expect_reply(edit connection, "AMEND v 25000 - -", "OK 25000 0")
    var heel = -26_250_000_000, trim = -1_250_000_000, height = 32_500_000_000
    for first in 0..boxes by 1_000 {
      page = ask(edit connection, "TRACE v {first + 1} 1000")
        .trim_prefix("TRACE 25000 ")
        .split(',')
        .list()
      for i, job in jobs[first..first + 1_000] {
        (bay, row, tier) = slot_of(boxes - job.move)
        heel -= weight * row
        trim -= weight * bay
        height -= weight * tier
        if page[i] != "{job.move}:{job.stamp}:{heel}:{trim}:{height}" {
          panic("entry {first + i + 1} is wrong")
        }
      }
    }

    expect_reply(edit connection, "DROP v", "OK")
  })
}
