// Sends random traffic to the server and to the model, and compares every reply (P5).
import random
import ./helpers { send }
import ./model { Model }
import ./requests
import ./state { State }

// What SHOW gives, sent as a new plan, has to pass R2 and R3 and have STATUS's moments (P10).
fn expect_true_show(edit state: State, ship: Str) {
  (shown, status) = (send(edit state, "SHOW {ship}"), send(edit state, "STATUS {ship}"))
  if shown == "ERR NO_SHIP" { return }

  ["SHOW", _, stow, open] = shown.words().list() else panic("it's SHOW's reply")
  entries = if open == "-" { List<Str>() } else { open.split(',').list() }
  moves = if open == "-" {
    "-"
  } else {
    entries.map(entry => entry.split(':').list()[2..].join(":")).join(",")
  }

  limits = "1000000000000 1000000000000 1000000000000"
  expect Model().send("PLAN copy {limits} 1 {stow} {moves}")
    == "OK {entries.size} {status.words().list()[4..7].join(" ")}"
}

// It tries the DONE on a copy of the state, so the traffic goes on as if it hadn't.
fn expect_confirmable(take state: State, reply: Str) {
  ["MOVE", ticket, ..] = reply.words().list() else return
  expect send(edit state, "DONE {ticket} 1000000000000").starts_with("OK ")
}

// Returns each request with its reply.
fn compare_with_model(seed: u64, steps: Int, is_wide: Bool = false) -> List<(Text, Text)> {
  var rng = random.new(seed), state = State.new(), model = Model(), dialog = List<(Text, Text)>()
  world = if is_wide { requests.wide_world(edit rng) } else { requests.small_world() }
  for step in 0..steps {
    request =
      world.random_request(edit rng, step, model.tickets_issued(), ship => model.shown(ship))
    reply = send(edit state, request)
    expect (step, request, reply) == (step, request, model.send(request))
    expect model.is_history_within_limits()
    expect model.is_work_possible()
    expect_confirmable(copy state, reply)
    if request.words().list() is ["AMEND" | "SHOW", ship, ..] { expect_true_show(edit state, ship) }
    dialog.push((request, reply))
  }

  dialog
}

test "replies agree with the model, and the history stays within limits" (seed: u64) {
  _ = compare_with_model(seed, 200)
}

test "they agree all over the ship, with weights, gaps and stamps up to their limits" (seed: u64) {
  set_time_limit(120s)
  _ = compare_with_model(seed, 200, is_wide: true)
}

test "the random traffic reaches every kind of reply" {
  set_time_limit(120s)
  is_wide = each(false, true)
  var dialog = List<(Text, Text)>()
  for seed in 0..40 { dialog.append(compare_with_model(u64(seed), 500, is_wide)) }
  replies = dialog.map(((_, reply)) => reply)

  for (first, last) in [
    ("ERR BAD_STOW", "DUPLICATE"),
    ("ERR BAD_STOW", "OCCUPIED"),
    ("ERR BAD_STOW", "FLOATING"),
    ("ERR BAD_MOVE", "DUPLICATE"),
    ("ERR BAD_MOVE", "OCCUPIED"),
    ("ERR BAD_MOVE", "FLOATING"),
    ("ERR BAD_MOVE", "CHANGED"),
    ("WAIT", "HEEL"),
    ("WAIT", "TRIM"),
    ("WAIT", "HEIGHT"),
  ] {
    expect replies.any(reply => reply.starts_with(first) and reply.ends_with(last))
  }

  kinds = "ABSENT BURIED SAME_STACK BLOCKED NEAR IDLE EARLY CONFLICT STALE BUSY COMPLETE STUCK"
  for kind in kinds.words() { expect replies.any(reply => reply.contains(kind)) }

  // Only the wide traffic runs out of stamps.
  expect replies.has("ERR FULL") == is_wide

  // LIMITS may say NEAR too.
  expect replies.any(reply => reply.starts_with("WAIT") and reply.contains("NEAR"))

  // AMEND's own replies.
  expect replies.any(reply => reply.starts_with("ERR CONFLICT "))
  expect replies.any(reply => reply.starts_with("ERR NOT_PENDING "))
  expect replies.count(reply => reply.words().list() is ["OK", _, _]) > 300

  // LIMITS shares most of its replies with other requests.
  for kind in ["OK", "NO_SHIP", "NEAR", "HEEL", "TRIM", "HEIGHT"] {
    expect dialog.any(((request, reply)) => request.starts_with("LIMITS") and reply.contains(kind))
  }

  // A confirmation that has two entries after it.
  expect replies.any(reply => reply.words().list() is ["OK", _, "2", _, _, _])

  // A move of the heaviest box, and moves in the furthest bays and rows and the top tier.
  moves = replies.filter(reply => reply.starts_with("MOVE"))
  for extreme in [" 100000 ", " -50:", " 50:", ":-15:", ":15:", ":30 "] {
    expect moves.any(reply => reply.contains(extreme)) == is_wide
  }
}
