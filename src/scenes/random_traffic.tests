// Compares the whole server with the model, across restarts, races and pauses (P5 to P7).
import concurrency_check { Call, Timing }
import random { Rng }
import tasks
import server/scenarios { kill, power_loss, send_sigterm, set_disk_fault, start, wait }
import ../main { send, send_raw, send_without_reading, with_log_under, with_server }
import ../model { Model }
import ../requests { World }

with scenarios

fn any_world(edit rng: Rng) -> World {
  if rng.below(2) == 0 { requests.small_world() } else { requests.wide_world(edit rng) }
}

fn expect_as_model(edit model: Model, connection: Str, request: Str) {
  expect (request, send(connection, request)) == (request, model.send(request))
}

fn expect_same_ships(edit model: Model, connection: Str, world: World) {
  for ship in Set.of(world.ships) {
    expect_as_model(edit model, connection, "STATUS {ship}")
    expect_as_model(edit model, connection, "SHOW {ship}")
    expect_as_model(edit model, connection, "TRACE {ship} 1 1000")
  }
}

fn expect_as_model_across_restarts(seed: u64, before_each_request: fn(edit Rng)) {
  var rng = random.new(seed), model = Model()
  world = any_world(edit rng)
  var step = 0
  for run in 0..6 {
    for _ in 0..rng.below(50) {
      before_each_request(edit rng)
      request =
        world.random_request(edit rng, step, model.tickets_issued(), ship => model.shown(ship))
      expect_as_model(edit model, "{run}-{rng.below(3)}", request)
      step += 1
    }

    match rng.below(3) {
      0 => kill()
      1 => power_loss()
      else => _ = send_sigterm()
    }

    start([])
    expect_same_ships(edit model, "reader{run}", world)
  }
}

test "replies agree with the model across kills, power failures and clean stops" (seed: u64) {
  set_time_limit(120s)
  with_server(() => expect_as_model_across_restarts(seed, _ => {}))
}

// The disk is slow, so that requests and stops come in the middle of a rewrite.
test "replies agree with the model while the log is rewritten again and again" (seed: u64) {
  set_time_limit(120s)
  with_log_under(0, () => expect_as_model_across_restarts(seed, rng => {
    set_disk_fault(:slow(Duration.from_ms(1 + rng.below(100))), optional: true)
  }))
}

// Sends each request on a connection of its own, all at once.
fn send_at_once(lines: [Text]) -> List<Call<Text, Text>> {
  tasks.map_index(
    lines.size,
    i => concurrency_check.call(lines[i], Timing {}, line => send("c{i}", line)),
  )
}

fn ticket_in(reply: Str) -> Int? {
  ["MOVE", ticket, ..] = reply.words().list() else return none
  ticket.to_int()
}

test "requests that overlap get the model's replies for some order of them (R19)" (seed: u64) {
  set_time_limit(120s)
  with_server(() => {
    var rng = random.new(seed), rounds = List<List<Call<Text, Text>>>(), tickets_issued = 0
    world = any_world(edit rng)
    for round in 0..25 {
      lines = List.filled_by(
        4,
        i => world.random_request(
          edit rng,
          4 * round + i,
          tickets_issued,
          ship => send("planner", "SHOW {ship}"),
        ),
      )
      calls = send_at_once(lines)
      for call in calls {
        reply = call.result else panic("no caller gives up")
        tickets_issued = max(tickets_issued, ticket_in(reply) else 0)
      }

      rounds.push(calls)
    }

    violation = concurrency_check.find_violation(
      Model(),
      concurrency_check.merge(rounds),
      (model, call) => call.result == model.send(call.request),
    )
    expect violation?.request is none
  })
}

// Half of the pauses are long, and those run from a second to about a month.
fn pause_at_random(edit rng: Rng) {
  if rng.below(2) == 0 {
    wait(Duration.from_seconds(1 + rng.below(1 << rng.below(22))), jumps: 3)
  }
}

test "replies agree with the model wherever a client pauses, and for however long" (seed: u64) {
  set_time_limit(120s)
  with_server(() => {
    var rng = random.new(seed), model = Model(), unsent = "", expected = ""
    world = any_world(edit rng)
    for step in 0..20 {
      request =
        world.random_request(edit rng, step, model.tickets_issued(), ship => model.shown(ship))
      unsent.add(if rng.below(2) == 0 { "{request}\n" } else { "{request}\r\n" })
      expected.add("{model.send(request)}\n")
    }

    // It pauses before its first request, between requests and in the middle of them.
    var heard = send_raw("a", "")
    while not unsent.is_empty() {
      pause_at_random(edit rng)
      size = match rng.below(3) {
        0 => unsent.find_or_end('\n') + 1
        else => min(1 + rng.below(200), unsent.size)
      }

      heard.add(send_raw("a", unsent[..size]))
      unsent = unsent[size..]
    }

    expect heard == expected

    // Then it pauses with replies unread, which may be more than a connection can hold.
    (plan, blanks) = ("PLAN last 0 0 0 1 - -", rng.below(10_000))
    send_without_reading("a", "{plan}\n" + "\n".repeat(blanks))
    pause_at_random(edit rng)
    expect send_raw("a", "") == "{model.send(plan)}\n" + "ERR UNKNOWN_COMMAND\n".repeat(blanks)
    expect_same_ships(edit model, "a", world)
  })
}
