// What the scripts share: starting the built server, talking to it, and watching its disk.
import exec
import io
import net
import tasks
import server/listener
import ./largest_ship { last, limits, move_count, ship_name }

pub const max_line_size = 2_097_152

const readme: Str = embed "../README.md"

// It's read from README.md, so that the figure there is the one that's tested. A second figure
// would go untested, so it's refused.
fn memory_megabytes() -> Int {
  megabytes = number_in_readme("memory limit of ", " MB")
  if number_in_readme("STET_MEMORY=", "M") != megabytes {
    panic("README.md's STET_MEMORY isn't the memory limit that it gives")
  }

  megabytes
}

fn number_in_readme(lead: Str, unit: Str) -> Int {
  [_, rest] = readme.split_text(lead).list() else panic("README.md has to say \"{lead}\" just once")
  rest.cut_text(unit).0.to_int() else panic("README.md has no number after \"{lead}\"")
}

pub fn start_server(port: net.Port) -> exec.Child {
  program = Env.get("PROGRAM") else panic("PROGRAM isn't set")
  memory_limit = exec.any_env("STET_MEMORY", "{memory_megabytes()}M")
  options = exec.Start { error: :inherit, settings: [memory_limit] }
  :started(server) =
    exec.start(exec.any_program(program), options) else panic("the server didn't start")
  for _ in 0..600 {
    _ = net.connect("127.0.0.1", port) catch _ {
      _ = tasks.sleep(100ms)
      continue
    }

    return server
  }

  panic("the server doesn't listen")
}

pub fn stop_server(take server: exec.Child) {
  if exec.stop(server, :term, 10s) is not :exited(0) { panic("the server didn't stop cleanly") }
}

pub fn with_connection<T: Owned, E>(
  port: net.Port,
  use: fn(edit listener.Connection) -> T fails E,
) -> T {
  socket = net.connect("127.0.0.1", port)
  var connection = listener.wrap_outgoing(socket.id(), 1m)
  use(edit connection)
}

pub fn ask(edit connection: listener.Connection, request: Str) -> Text {
  connection.send("{request}\n")
  connection.read_line(max_line_size).utf8_lossy()
}

pub fn expect_reply(edit connection: listener.Connection, request: Str, expected: Str) {
  reply = ask(edit connection, request)
  if reply != expected {
    panic(
      "{request.first_bytes(40)} got {reply.first_bytes(80)}, and not {expected.first_bytes(80)}"
    )
  }
}

pub fn number_at(reply: Str, index: Int) -> Int {
  reply.split(' ').get(index)?.to_int() else panic("there's no number at {index} in {reply}")
}

// ## Planning the largest ships

pub fn plan_ship(edit connection: listener.Connection, name: Str, moves: Str = largest_ship.loads) {
  planned = "OK {move_count} {largest_ship.start.fields()}"
  expect_reply(edit connection, largest_ship.plan(name, moves), planned)
}

pub fn plan_ships(port: net.Port, first: Int, count: Int) {
  with_connection(port, connection => {
    for index in first..first + count { plan_ship(edit connection, ship_name(index)) }
  })
}

// Sends each of the largest ships every request that needs much memory, from two planners at once.
pub fn expect_planners_answered(port: net.Port, ships: Int) {
  _ = tasks.map_index(ships, max_tasks: 2, index => with_connection(port, connection => {
    name = ship_name(index)
    pending = number_at(ask(edit connection, "STATUS {name}"), 2)
    expect_reply(edit connection, "LIMITS {name} {limits} 2", "OK")
    expect_reply(edit connection, "AMEND {name} {last} - -", "OK {last} {pending}")
    if number_at(ask(edit connection, "SHOW {name}"), 1) != last { panic("SHOW is wrong") }
    done = number_at(ask(edit connection, "TRACE {name} 1 1000"), 1)
    if done != move_count - pending { panic("TRACE is wrong") }
  }))
}

// ## Disk

// The size of DATA, which is the folder `data` for a script.
fn data_megabytes() -> Int {
  files = io.list("data") catch e { panic("can't list DATA: {e}") }
  files.sum(file => file.stat.size) / 1_000_000
}

// README.md says that DATA is under the first size, or in a planner's burst under the second.
pub const usual_megabytes = 300
pub const most_megabytes = 500

// Watches the size of DATA for as long as `work` runs.
pub fn expect_data_under<E>(megabytes: Int, work: fn() fails E) {
  tasks.cancel_when(work, () => {
    while tasks.sleep(20ms) is :woke {
      size = data_megabytes()
      if size >= megabytes { panic("DATA has reached {size} MB") }
    }
  })
}

pub fn expect_space_back(patience: Duration, after: Str) {
  began = Clock.monotonic()
  while data_megabytes() >= usual_megabytes {
    if Clock.monotonic() - began > patience {
      panic("DATA is {data_megabytes()} MB, {patience} after {after}")
    }

    _ = tasks.sleep(100ms)
  }
}
