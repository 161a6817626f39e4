// Makes random, well-formed requests.
import random { Rng }

// What one run's requests are drawn from. There are few of each thing, so that requests often meet.
pub data World {
  ships: List<Text>,
  stacks: List<(Int, Int)>,  // Each is a bay and a row.
  ranges: List<(Int, Int)>,
  max_weight: Int,
  max_gap: Int,
  first_stamp: Int,
  buried_tiers: Int,  // The first stack stands on this many boxes that never move.
  fits_limits: Bool,  // Whether a plan's limits are set near its own starting moments.
}

// Small numbers, which often tie or land exactly on a limit.
pub fn small_world() -> World {
  World {
    ships: ["v", "v", "v2"],
    stacks: [(-3, 1), (-1, -2), (-1, 0), (0, 2), (1, -1), (3, 0), (3, 1), (5, -1)],
    ranges: [(-50, 50), (-50, 50), (-3, 0), (-1, 3), (1, 5), (3, 3)],
    max_weight: 4,
    max_gap: 3,
    first_stamp: 1,
    buried_tiers: 0,
    fits_limits: false,
  }
}

// Any part of the ship, with weights, gaps, tiers and stamps up to the spec's limits.
pub fn wide_world(edit rng: Rng) -> World {
  var stacks = Set<(Int, Int)>()
  while stacks.size < 8 {
    stacks.add((any_between(edit rng, -50, 50), any_between(edit rng, -15, 15)))
  }

  bays = stacks.keys().map(stack => stack.0)
  var ranges: List<(Int, Int)> = [(-50, 50), (-50, 50)]
  for _ in 0..4 {
    (a, b) = (pick(edit rng, bays), pick(edit rng, bays))
    ranges.push((min(a, b), max(a, b)))
  }

  World {
    ships: ["v", "v", pick(edit rng, ["V", "v-", "-", "v123456789012345"])],
    stacks: stacks.keys(),
    ranges,
    max_weight: pick(edit rng, [300, 100_000]),
    max_gap: pick(edit rng, [2, 30, 101]),
    first_stamp: pick(edit rng, [1, 240, (1 << 32) - 16, max_stamp - 30]),
    buried_tiers: pick(edit rng, [0, 0, 28]),
    fits_limits: true,
  }
}

const max_stamp = 1_000_000_000_000

fn pick<T: Copy + Owned>(edit rng: Rng, items: [T]) -> T { items[rng.below(items.size)] }

// Half of the time, it's at one of the ends or next to it.
fn any_between(edit rng: Rng, low: Int, high: Int) -> Int {
  if rng.below(2) == 0 { return low + rng.below(high - low + 1) }
  pick(edit rng, [low, low + 1, high - 1, high])
}

fn list_of(entries: [Text]) -> Text {
  if entries.is_empty() { "-" } else { entries.join(",") }
}

fn World.any_weight(self, edit rng: Rng) -> Int { any_between(edit rng, 1, @max_weight) }

// A slot is a bay, a row and a tier.
fn slot_text(slot: (Int, Int, Int)) -> Text { "{slot.0}:{slot.1}:{slot.2}" }

// The slot at this height in a stack, counted from the top of any boxes that never move.
fn World.slot(self, stack: Int, height: Int) -> (Int, Int, Int) {
  (bay, row) = @stacks[stack]
  (bay, row, if stack == 0 { min(@buried_tiers + height, 30) } else { height })
}

data Stowed { name: Text, weight: Int, slot: (Int, Int, Int) }

// The boxes in each stack, from the bottom up.
type Piles { boxes: Map<(Int, Int), List<Text>> = Map() }

fn Piles.new(aboard: [Stowed]) -> Piles {
  var piles = Piles {}
  for box in aboard.sorted_by(box => box.slot.2) {
    piles.set_down(box.name, (box.slot.0, box.slot.1))
  }

  piles
}

fn Piles.top(self, stack: (Int, Int)) -> Text? { @boxes.get(stack)?.last() }

fn Piles.lift(edit self, box: Str) {
  for _, edit pile in @boxes { pile.retain(other => other != box) }
}

// Returns the slot where the box lands. On a full stack that's the top one, which is taken.
fn Piles.set_down(edit self, box: Str, stack: (Int, Int)) -> ignorable (Int, Int, Int) {
  edit pile = @boxes.get_or_insert(stack, [])
  pile.push(box)
  (stack.0, stack.1, min(pile.size, 30))
}

// Most plans are valid, and the rest have one entry that's made up blindly, or overfill a stack.
fn World.random_plan(self, edit rng: Rng, ship: Str) -> Text {
  var on_quay: List<Text> = List.filled_by(12, i => "b{i}"), moves = List<Text>()
  var aboard = List.filled_by(@buried_tiers, i => Stowed {
    name: "deep{i}",
    weight: @max_weight,
    slot: @slot(0, -i),
  })

  var piles = Piles(aboard)
  for _ in 0..rng.below(9) {
    name = on_quay.remove(0)
    slot = piles.set_down(name, pick(edit rng, @stacks))
    aboard.push(Stowed { name, weight: @any_weight(edit rng), slot })
  }

  for _ in 0..rng.below(24) {
    (from, to) = (pick(edit rng, @stacks), pick(edit rng, @stacks))
    if rng.below(3) > 0 and piles.top(from) is some(box) and not box.starts_with("deep") {
      piles.lift(box)
      if from == to or rng.below(2) == 0 {
        on_quay.push(box)
        moves.push("D:{box}")
      } else {
        moves.push("S:{box}:{slot_text(piles.set_down(box, to))}")
      }
    } else if on_quay.pop() is some(box) {
      moves.push("L:{box}:{@any_weight(edit rng)}:{slot_text(piles.set_down(box, to))}")
    }
  }

  var stow = aboard.map(box => "{box.name}:{box.weight}:{slot_text(box.slot)}")
  rng.shuffle(edit stow)
  (box, at) = (rng.below(12), rng.below(moves.size + 1))
  slot = slot_text(@slot(rng.below(3), 1 + rng.below(3)))
  match rng.below(12) {
    0 => stow.insert(rng.below(stow.size + 1), "b{box}:1:{slot}")
    1 => moves.insert(at, "D:b{box}")
    2 => moves.insert(at, "L:b{box}:1:{slot}")
    3 => moves.insert(at, "S:b{box}:{slot}")
    else => {}
  }

  limits = @random_limits(edit rng, aboard)
  "PLAN {ship} {limits} {any_between(edit rng, 1, @max_gap)} {list_of(stow)} {list_of(moves)}"
}

// They're tight enough to hold some moves back.
fn World.random_limits(self, edit rng: Rng, aboard: [Stowed]) -> Text {
  if not @fits_limits {
    return "{5 + rng.below(20)} {10 + rng.below(40)} {15 + rng.below(40)}"
  }

  heel = aboard.sum(box => box.weight * box.slot.1).abs() + rng.below(45 * @max_weight)
  trim = aboard.sum(box => box.weight * box.slot.0).abs() + rng.below(150 * @max_weight)
  height = aboard.sum(box => box.weight * box.slot.2) + rng.below(30 * @max_weight)
  "{heel} {trim} {height}"
}

fn int(word: Str) -> Int { word.to_int() else panic("SHOW's reply is well formed") }

fn parts_of_entries(list: Str) -> List<List<Str>> {
  if list == "-" { [] } else { list.split(',').map(entry => entry.split(':').list()) }
}

fn boxes_in(stow: Str) -> List<Stowed> {
  parts_of_entries(stow).map(parts => Stowed {
    name: parts[0],
    weight: int(parts[1]),
    slot: (int(parts[2]), int(parts[3]), int(parts[4])),
  })
}

// `parts` ends with a slot.
fn stack_in(parts: [Str]) -> (Int, Int) { (int(parts[parts.size - 3]), int(parts[parts.size - 2])) }

// Amends a ship as a planner would from SHOW's reply, with some mistakes. Cancelling the last few
// pending moves is always allowed, and cancelling one alone often spoils a later one.
fn World.random_amendment(self, edit rng: Rng, ship: Str, shown: Str) -> Text {
  ["SHOW", last_text, stow, open_list] = shown.words().list() else return "AMEND {ship} 0 - -"
  (last, open) = (int(last_text), parts_of_entries(open_list))
  pending = open.filter(parts => parts[1] == "PENDING").map(parts => int(parts[0]))
  cancel: List<Int> = match rng.below(8) {
    0 => []
    1 => Set.of([1 + rng.below(last + 1), 1 + rng.below(last + 2)]).keys().sorted()
    2..=4 => copy pending.last_items(rng.below(pending.size + 1))
    else => copy pending[rng.below(pending.size + 1)..].first_items(1 + rng.below(2))
  }

  var piles = Piles(boxes_in(stow))
  for parts in open.filter(parts => not cancel.has(int(parts[0]))) {
    piles.lift(parts[3])
    if parts[2] != "D" { piles.set_down(parts[3], stack_in(parts)) }
  }

  var moves = List<Text>()
  for _ in 0..rng.below(6) {
    (from, to) = (pick(edit rng, @stacks), pick(edit rng, @stacks))
    if piles.top(from) is some(box) {
      piles.lift(box)
      is_discharge = rng.below(2) == 0
      moves.push(
        if is_discharge { "D:{box}" } else { "S:{box}:{slot_text(piles.set_down(box, to))}" }
      )
    } else {
      box: Text = "b{rng.below(24)}"
      moves.push("L:{box}:{@any_weight(edit rng)}:{slot_text(piles.set_down(box, to))}")
    }
  }

  seen = if rng.below(10) == 0 { rng.below(last + 2) } else { last }
  "AMEND {ship} {seen} {list_of(cancel.map(number => "{number}"))} {list_of(moves)}"
}

// Picks new limits as a plan would for the stow in SHOW's reply. They take no account of the active
// moves, so some are refused.
fn World.random_new_limits(self, edit rng: Rng, ship: Str, shown: Str) -> Text {
  ["SHOW", _, stow, _] = shown.words().list() else return "LIMITS {ship} 0 0 0 1"
  limits = @random_limits(edit rng, boxes_in(stow))
  "LIMITS {ship} {limits} {any_between(edit rng, 1, @max_gap)}"
}

// `show` gives SHOW's reply for a ship.
pub fn World.random_request(
  self,
  edit rng: Rng,
  step: Int,
  tickets_issued: Int,
  show: fn(Str) -> Text,
) -> Text {
  ship = pick(edit rng, @ships)
  ticket = max(1, tickets_issued + 1 - rng.below(if rng.below(4) == 0 { 20 } else { 5 }))
  match rng.below(50) {
    0..=3 => @random_plan(edit rng, ship)
    4..=19 => {
      (low, high) = pick(edit rng, @ranges)
      "NEXT {ship} q{rng.below(5)} {low} {high}"
    }
    20..=30 => "DONE {ticket} {min(@first_stamp + step / 5 + rng.below(5), max_stamp)}"
    31..=33 => "ABORT {ticket}"
    34..=35 => "TRACE {ship} {1 + rng.below(4)} {1 + rng.below(20)}"
    36..=37 => "STATUS {ship}"
    38..=39 => "SHOW {ship}"
    40..=44 => @random_amendment(edit rng, ship, show(ship))
    45..=47 => @random_new_limits(edit rng, ship, show(ship))
    else => "DROP {ship}"
  }
}
