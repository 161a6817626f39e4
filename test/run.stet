// Checks the built server for what a simulation can't show: the largest requests, many real
// connections (P6), and a real kill (P7).
//
// It runs in an empty folder, with the program's path in PROGRAM and a free port in PORT.
import exec
import net
import settings
import tasks
import server/listener
import ./driver { ask, expect_reply, max_line_size, number_at, start_server, with_connection }
import ./largest_ship { box_count, last, limits, move_count, slot_of, start, weight }

const cranes = 50

fn main() {
  port = settings.port("PORT") else panic("PORT isn't set")
  first_run = start_server(port)
  check_line_limit(port)
  check_largest_amendments(port)
  with_connection(
    port,
    connection => driver.plan_ship(edit connection, "v", largest_ship.discharges),
  )

  // A LIMITS and the kill come while the cranes are at work, and they carry on after the restart.
  (before, _) = tasks.all(
    () => tasks.map_index(cranes, crane => work(port, crane)),
    () => {
      wait_for_done_moves(port, 2_000)
      with_connection(
        port,
        connection => expect_reply(edit connection, "LIMITS v {limits} 1", "OK"),
      )
      _ = exec.stop(first_run, :kill, 10s)
    },
  )
  second_run = start_server(port)
  after = tasks.map_index(cranes, crane => work(port, crane))
  check_all_done_once(port, (before + after).flat_map(jobs => jobs))
  driver.stop_server(second_run)
}

fn check_line_limit(port: net.Port) {
  with_connection(port, connection => {
    longest = "STATUS ".pad_end(max_line_size, 'x')
    expect_reply(edit connection, longest, "ERR MALFORMED")
    expect_reply(edit connection, "{longest}x", "ERR TOO_LONG")
    expect_reply(edit connection, "{longest}\r", "ERR TOO_LONG")
    expect_reply(edit connection, "{longest.first_bytes(max_line_size - 1)}\r", "ERR MALFORMED")
    expect_reply(edit connection, longest.repeat(10), "ERR TOO_LONG")
    expect_reply(edit connection, "STATUS v", "ERR NO_SHIP")
  })
}

// Adds the most moves that a ship can have to the largest stow, changes its limits, and then
// cancels them all.
fn check_largest_amendments(port: net.Port) {
  shown_stow =
    List.filled_by(box_count, box => box).sorted_by(slot_of).map(largest_ship.stow_entry).join(",")
  shown_moves =
    List.filled_by(move_count, i => "{i + 1}:PENDING:{largest_ship.load_entry(i)}").join(",")
  all_numbers = List.filled_by(move_count, i => "{i + 1}").join(",")
  exact_heel_and_trim: Text = "{start.heel.abs()} {start.trim.abs()}"
  with_connection(port, connection => {
    expect_reply(edit connection, largest_ship.plan("w", "-"), "OK 0 {start.fields()}")
    expect_reply(edit connection, "AMEND w 0 - {largest_ship.loads}", "OK {last} {move_count}")
    expect_reply(
      edit connection,
      "LIMITS w {exact_heel_and_trim} {start.height - 1} 1",
      "ERR UNSTABLE HEIGHT",
    )
    expect_reply(edit connection, "LIMITS w {exact_heel_and_trim} {start.height} 101", "OK")
    expect_reply(edit connection, "STATUS w", "STATUS STUCK {move_count} 0 {start.fields()} -")
    expect_reply(edit connection, "SHOW w", "SHOW {last} {shown_stow} {shown_moves}")
    expect_reply(edit connection, "AMEND w {last} 1 -", "ERR BAD_MOVE 1001 FLOATING")
    expect_reply(edit connection, "AMEND w {last} - -", "OK {last} {move_count}")
    expect_reply(edit connection, "AMEND w {last} {all_numbers} -", "OK {last} 0")
    expect_reply(edit connection, "SHOW w", "SHOW {last} {shown_stow} -")
  })
}

fn wait_for_done_moves(port: net.Port, count: Int) {
  with_connection(port, connection => {
    while number_at(ask(edit connection, "STATUS v"), 3) < count { _ = tasks.sleep(10ms) }
  })
}

data Job { ticket: Int, move: Int, stamp: Int }

// Works as one crane until there's nothing left in its bays, or the server is gone. Neighbors share
// a bay, so they compete for its moves. Returns the jobs that it was given.
fn work(port: net.Port, crane: Int) -> List<Job> {
  var jobs = List<Job>()
  with_connection(port, connection => {
    loop {
      reply = ask(edit connection, "NEXT v q{crane} {2 * crane - 50} {2 * crane - 48}")
      if reply == "IDLE" { return }
      if reply.starts_with("WAIT") { continue }

      // Stamps that vary by crane make many confirmations late.
      stamp = number_at(reply, 7) + 1 + crane
      job = Job { ticket: number_at(reply, 1), move: number_at(reply, 2), stamp }
      jobs.push(job)
      if not ask(edit connection, "DONE {job.ticket} {stamp}").starts_with("OK ") {
        panic("ticket {job.ticket} wasn't confirmed")
      }
    }
  }) catch listener.EndReason(_) {}

  jobs
}

// A job that the kill interrupted is given twice, and has to be the same both times.
fn check_all_done_once(port: net.Port, given: [Job]) {
  jobs = Set.of(given).keys().sorted_by(job => (job.stamp, job.move))
  all_numbers = List.filled_by(move_count, i => i + 1)
  if jobs.map(job => job.ticket).sorted() != all_numbers { panic("a ticket was lost or reused") }
  if jobs.map(job => job.move).sorted() != all_numbers { panic("a move was lost or given twice") }

  with_connection(port, connection => {
    expect_reply(edit connection, "STATUS v", "STATUS COMPLETE 0 {move_count} 0 0 0 -")
    expect_reply(edit connection, "SHOW v", "SHOW {last} - -")
    expect_reply(edit connection, "AMEND v {last} - -", "OK {last} 0")
    var heel = start.heel, trim = start.trim, height = start.height
    for first in 0..move_count by 1_000 {
      page = ask(edit connection, "TRACE v {first + 1} 1000")
        .trim_prefix("TRACE {move_count} ")
        .split(',')
        .list()
      for i, job in jobs[first..first + 1_000] {
        (bay, row, tier) = slot_of(largest_ship.box_discharged_by(job.move))
        heel -= weight * row
        trim -= weight * bay
        height -= weight * tier
        if page[i] != "{job.move}:{job.stamp}:{heel}:{trim}:{height}" {
          panic("entry {first + i + 1} is wrong")
        }
      }
    }

    expect_reply(edit connection, "DROP v", "OK")
  })
}
