// Sends random traffic to the server and to the model, and compares every reply (P5).
import random { Rng }
import ./helpers { send }
import ./model { Model }
import ./state { State }

// There are few of each thing, so that requests often meet.
const stacks: List<Text> = ["-3:1", "-1:-2", "-1:0", "0:2", "1:-1", "3:0", "3:1", "5:-1"]

fn pick(edit rng: Rng, items: [Str]) -> Text { items[rng.below(items.size)] }

fn list_of(entries: [Text]) -> Text {
  if entries.is_empty() { "-" } else { entries.join(",") }
}

fn any_slot(edit rng: Rng) -> Text { "{stacks[rng.below(3)]}:{1 + rng.below(3)}" }

// Most plans are valid, and the rest have one entry that's made up blindly.
fn random_plan(edit rng: Rng, ship: Str) -> Text {
  var piles = List.filled(stacks.size, List<Int>()), stow = List<Text>(), moves = List<Text>()
  var on_quay = List.filled_by(12, box => box)
  for _ in 0..rng.below(9) {
    (box, to) = (on_quay.remove(0), rng.below(stacks.size))
    piles[to].push(box)
    stow.push("b{box}:{1 + rng.below(4)}:{stacks[to]}:{piles[to].size}")
  }

  for _ in 0..rng.below(24) {
    (from, to) = (rng.below(stacks.size), rng.below(stacks.size))
    if rng.below(3) > 0 and piles[from].pop() is some(box) {
      if from == to or rng.below(2) == 0 {
        on_quay.push(box)
        moves.push("D:b{box}")
      } else {
        piles[to].push(box)
        moves.push("S:b{box}:{stacks[to]}:{piles[to].size}")
      }
    } else if on_quay.pop() is some(box) {
      piles[to].push(box)
      moves.push("L:b{box}:{1 + rng.below(4)}:{stacks[to]}:{piles[to].size}")
    }
  }

  rng.shuffle(edit stow)
  (box, slot, at) = (rng.below(12), any_slot(edit rng), rng.below(moves.size + 1))
  match rng.below(12) {
    0 => stow.insert(rng.below(stow.size + 1), "b{box}:1:{slot}")
    1 => moves.insert(at, "D:b{box}")
    2 => moves.insert(at, "L:b{box}:1:{slot}")
    3 => moves.insert(at, "S:b{box}:{slot}")
    else => {}
  }

  limits: Text = "{5 + rng.below(20)} {10 + rng.below(40)} {15 + rng.below(40)}"
  "PLAN {ship} {limits} {1 + rng.below(3)} {list_of(stow)} {list_of(moves)}"
}

fn random_request(edit rng: Rng, step: Int, tickets_issued: Int) -> Text {
  ship = pick(edit rng, ["v", "v", "v2"])
  ticket = max(1, tickets_issued + 1 - rng.below(if rng.below(4) == 0 { 20 } else { 5 }))
  match rng.below(40) {
    0..=3 => random_plan(edit rng, ship)
    4..=19 => {
      range = pick(edit rng, ["-50 50", "-50 50", "-3 0", "-1 3", "1 5", "3 3"])
      "NEXT {ship} q{rng.below(5)} {range}"
    }
    20..=30 => "DONE {ticket} {1 + step / 5 + rng.below(5)}"
    31..=33 => "ABORT {ticket}"
    34..=35 => "TRACE {ship} {1 + rng.below(4)} {1 + rng.below(20)}"
    36..=37 => "STATUS {ship}"
    else => "DROP {ship}"
  }
}

// Returns the replies.
fn compare_with_model(seed: u64, steps: Int) -> List<Text> {
  var rng = random.new(seed), state = State.new(), model = Model(), replies = List<Text>()
  for step in 0..steps {
    request = random_request(edit rng, step, model.tickets_issued())
    reply = send(edit state, request)
    expect (step, request, reply) == (step, request, model.send(request))
    expect model.is_history_within_limits()
    replies.push(reply)
  }

  replies
}

test "replies agree with the model, and the history stays within limits" (seed: u64) {
  _ = compare_with_model(seed, 200)
}

test "the random traffic reaches every kind of reply" {
  var replies = List<Text>()
  for seed in 0..40 { replies.append(compare_with_model(u64(seed), 500)) }

  for (first, last) in [
    ("ERR BAD_STOW", "DUPLICATE"),
    ("ERR BAD_STOW", "OCCUPIED"),
    ("ERR BAD_STOW", "FLOATING"),
    ("ERR BAD_MOVE", "DUPLICATE"),
    ("ERR BAD_MOVE", "OCCUPIED"),
    ("ERR BAD_MOVE", "FLOATING"),
    ("WAIT", "HEEL"),
    ("WAIT", "TRIM"),
    ("WAIT", "HEIGHT"),
  ] {
    expect replies.any(reply => reply.starts_with(first) and reply.ends_with(last))
  }

  kinds = "ABSENT BURIED SAME_STACK BLOCKED NEAR IDLE EARLY CONFLICT STALE BUSY COMPLETE STUCK"
  for kind in kinds.words() { expect replies.any(reply => reply.contains(kind)) }

  // A confirmation that has two entries after it.
  expect replies.any(reply => reply.words().list() is ["OK", _, "2", _, _, _])
}
