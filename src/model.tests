// A slow, plain model of SPEC.md's rules, which calls nothing of the server's. It takes only
// well-formed requests, and works everything out again for each one.

// A place is [bay, row, tier], and is empty for the quay. Moments are [heel, trim, height].
data Box { name: Text, weight: Int, place: List<Int> }
data Move { entry: Text, box: Text, weight: Int, from: List<Int>, to: List<Int> }

data Ship {
  limits: List<Int>,
  gap: Int,
  stow: List<Box>,
  moves: List<Move>,
  cancelled: List<Int> = [],
  arrivals: List<Arrival> = [],
}

// An accepted DONE's stamp, and the limits that the ship had when it arrived.
data Arrival { stamp: Int, limits: List<Int> }

type Fate = active | done(stamp: Int) | stale
data Ticket { number: Int, ship: Text, move: Int, crane: Text, floor: Int, fate: Fate }

pub type Model { ships: Map<Text, Ship> = Map(), tickets: List<Ticket> = [] }

pub fn Model.new() -> Model { Model {} }

data Refused { why: Text }

pub fn Model.send(edit self, line: Str) -> Text {
  @answer(line.split(' ').list()) catch e { "ERR {e.why}" }
}

fn Model.answer(edit self, words: [Str]) -> Text {
  if words[0] is "NEXT" | "TRACE" | "STATUS" | "SHOW" | "AMEND" | "LIMITS" | "DROP"
      and not @ships.has(words[1]) {
    fail Refused { why: "NO_SHIP" }
  }

  if words[0] is "DONE" | "ABORT" and int(words[1]) > @tickets.size {
    fail Refused { why: "NO_TICKET" }
  }

  match words {
    ["PLAN", name, heel, trim, height, gap, stow, moves] =>
      @plan(name, [int(heel), int(trim), int(height)], int(gap), stow, moves)
    ["NEXT", name, crane, low, high] => @next(name, crane, int(low), int(high))
    ["DONE", ticket, stamp] => @confirm(int(ticket), int(stamp))
    ["ABORT", ticket] => @abort(int(ticket))
    ["TRACE", name, first, count] => @read_history(name, int(first), int(count))
    ["STATUS", name] => @status(name)
    ["SHOW", name] => @show(name)
    ["AMEND", name, last, cancel, moves] =>
      @amend(name, int(last), entries_of(cancel).map(word => int(word)), moves)
    ["LIMITS", name, heel, trim, height, gap] =>
      @set_limits(name, [int(heel), int(trim), int(height)], int(gap))
    ["DROP", name] => @drop(name)
    else => panic("the request is well formed")
  }
}

fn int(word: Str) -> Int { word.to_int() else panic("the request is well formed") }

fn entries_of(list: Str) -> List<Str> {
  if list == "-" { [] } else { list.split(',').list() }
}

fn joined(numbers: [Int], by: Str) -> Text { numbers.map(number => "{number}").join(by) }

fn listed(entries: [Text]) -> Text {
  if entries.is_empty() { "-" } else { entries.join(",") }
}

// ## Moments

fn add_box(edit moments: List<Int>, weight: Int, place: [Int]) {
  [bay, row, tier] = place else return
  moments = [moments[0] + weight * row, moments[1] + weight * bay, moments[2] + weight * tier]
}

fn Ship.moments_after(self, numbers: [Int]) -> List<Int> {
  var moments: List<Int> = [0, 0, 0]
  for box in @stow { add_box(edit moments, box.weight, box.place) }
  for move in numbers.map(number => @moves[number - 1]) {
    add_box(edit moments, -move.weight, move.from)
    add_box(edit moments, move.weight, move.to)
  }

  moments
}

fn failing_axis(limits: [Int], outcomes: [List<Int>]) -> Text? {
  if outcomes.any(moments => moments[0].abs() > limits[0]) { return "HEEL" }
  if outcomes.any(moments => moments[1].abs() > limits[1]) { return "TRIM" }
  if outcomes.any(moments => moments[2] > limits[2]) { return "HEIGHT" }
  none
}

// ## PLAN

fn is_filled(boxes: [Box], place: [Int], tiers_up: Int) -> Bool {
  boxes.any(box => box.place == [place[0], place[1], place[2] + tiers_up])
}

fn read_stow(list: Str) -> List<Box> {
  boxes = entries_of(list).map(entry => {
    parts = entry.split(':').list()
    Box { name: parts[0], weight: int(parts[1]), place: parts[2..].map(part => int(part)) }
  })

  for i, box in boxes {
    if boxes[..i].any(other => other.name == box.name) {
      fail Refused { why: "BAD_STOW {i + 1} DUPLICATE" }
    }

    if is_filled(boxes[..i], box.place, 0) { fail Refused { why: "BAD_STOW {i + 1} OCCUPIED" } }
    if box.place[2] > 1 and not is_filled(boxes, box.place, -1) {
      fail Refused { why: "BAD_STOW {i + 1} FLOATING" }
    }
  }

  boxes
}

fn play(edit aboard: List<Box>, entry: Str) -> Move {
  parts = entry.split(':').list()
  (kind, name) = (parts[0], parts[1])
  found = aboard.first_where(box => box.name == name)
  if kind != "L" and found is none { fail Refused { why: "ABSENT" } }
  if kind == "L" and found is not none { fail Refused { why: "DUPLICATE" } }

  to: List<Int> = if kind == "D" { [] } else { parts.last_items(3).map(part => int(part)) }
  move = if found is some(box) {
    Move { entry, box: name, weight: box.weight, from: box.place, to }
  } else {
    Move { entry, box: name, weight: int(parts[2]), from: [], to }
  }

  if kind != "L" and is_filled(aboard, move.from, 1) { fail Refused { why: "BURIED" } }
  if kind == "S" and move.from[..2] == to[..2] { fail Refused { why: "SAME_STACK" } }
  if kind != "D" and is_filled(aboard, to, 0) { fail Refused { why: "OCCUPIED" } }
  if kind != "D" and to[2] > 1 and not is_filled(aboard, to, -1) {
    fail Refused { why: "FLOATING" }
  }

  aboard.retain(box => box.name != name)
  if kind != "D" { aboard.push(Box { name, weight: move.weight, place: to }) }
  move
}

fn Model.plan(edit self, name: Str, limits: List<Int>, gap: Int, stow: Str, moves: Str) -> Text {
  if @ships.has(name) { fail Refused { why: "EXISTS" } }
  if @ships.size == 32 { fail Refused { why: "FULL" } }

  var ship = Ship { limits, gap, stow: read_stow(stow), moves: [] }
  var aboard = copy ship.stow
  for i, entry in entries_of(moves) {
    ship.moves.push(play(edit aboard, entry) catch e {
      fail Refused { why: "BAD_MOVE {i + 1} {e.why}" }
    })
  }

  start = ship.moments_after([])
  if failing_axis(limits, [start]) is some(axis) { fail Refused { why: "UNSTABLE {axis}" } }
  @ships[name] = ship
  "OK {ship.moves.size} {joined(start, " ")}"
}

// ## NEXT

fn Model.ship(self, name: Str) -> Ship { @ships.get(name) else panic("the ship is held") }

fn Model.active(self, name: Str) -> List<Ticket> {
  @tickets
    .filter(ticket => ticket.ship == name and ticket.fate is :active)
    .sorted_by(ticket => ticket.move)
}

// Returns each done move's stamp and number, in order.
fn Model.history(self, name: Str) -> List<(Int, Int)> {
  var entries = List<(Int, Int)>()
  for ticket in @tickets {
    if ticket.ship == name and ticket.fate is :done(stamp) { entries.push((stamp, ticket.move)) }
  }

  entries.sorted()
}

fn Model.done(self, name: Str) -> List<Int> { @history(name).map(entry => entry.1) }

fn Model.has_last_stamp(self, name: Str) -> Bool {
  @history(name).any(entry => entry.0 == 1_000_000_000_000)
}

fn Move.stacks(self) -> List<(Int, Int)> {
  [@from, @to].filter(place => not place.is_empty()).map(place => (place[0], place[1]))
}

fn Move.bays(self) -> List<Int> {
  ends = @stacks().map(stack => stack.0).sorted()
  List.filled_by(ends[ends.size - 1] - ends[0] + 1, i => ends[0] + i)
}

fn Model.why_wait(self, name: Str, number: Int) -> Text? {
  (ship, done, active) = (@ship(name), @done(name), @active(name).map(ticket => ticket.move))
  move = ship.moves[number - 1]
  for other in 1..number {
    earlier = ship.moves[other - 1]
    is_blocker = earlier.box == move.box or earlier.stacks().any(stack => move.stacks().has(stack))
    if is_blocker and not done.has(other) and not ship.cancelled.has(other) {
      return "BLOCKED {other}"
    }
  }

  for other in active {
    if ship.are_near(number, other) { return "NEAR {other}" }
  }

  "UNSTABLE {try failing_axis(ship.limits, ship.outcomes(done, active + [number]))}"
}

fn Ship.are_near(self, number: Int, other: Int) -> Bool {
  theirs = @moves[other - 1].bays()
  @moves[number - 1].bays().any(a => theirs.any(b => (a - b).abs() < @gap))
}

// Returns the moments for every combination of not begun, lifted and set down.
fn Ship.outcomes(self, done: [Int], active: [Int]) -> List<List<Int>> {
  var outcomes: List<List<Int>> = [@moments_after(done)]
  for under_way in active.map(number => @moves[number - 1]) {
    for outcome in copy outcomes {
      var moments = copy outcome
      add_box(edit moments, -under_way.weight, under_way.from)
      outcomes.push(moments)
      add_box(edit moments, under_way.weight, under_way.to)
      outcomes.push(moments)
    }
  }

  outcomes
}

fn Model.candidates(self, name: Str, low: Int, high: Int) -> List<Int> {
  taken = @done(name) + @active(name).map(ticket => ticket.move) + @ship(name).cancelled
  moves = @ship(name).moves
  List
    .filled_by(moves.size, i => i + 1)
    .filter(
      number => not taken.has(number) and moves[number - 1].bays().all(bay => low <= bay <= high)
    )
}

fn Model.next(edit self, name: Str, crane: Str, low: Int, high: Int) -> Text {
  if @tickets.first_where(ticket => ticket.crane == crane and ticket.fate is :active)
      is some(held) {
    if held.ship != name { fail Refused { why: "BUSY" } }
    return @move_reply(held)
  }

  candidates = @candidates(name, low, high)
  first = candidates.first() else return "IDLE"
  move = candidates.first_where(number => @why_wait(name, number) is none)
    else return "WAIT {first} {@why_wait(name, first) else ""}"

  if @has_last_stamp(name) { fail Refused { why: "FULL" } }

  floor = @history(name).map(entry => entry.0).max() else 0
  ticket = Ticket { number: @tickets.size + 1, ship: name, move, crane, floor, fate: :active }
  @tickets.push(ticket)
  @move_reply(ticket)
}

fn Model.move_reply(self, ticket: Ticket) -> Text {
  move = @ship(ticket.ship).moves[ticket.move - 1]
  places =
    [move.from, move.to].map(place => if place.is_empty() { "quay" } else { joined(place, ":") })
  "MOVE {ticket.number} {ticket.move} {move.box} {move.weight} {places.join(" ")} {ticket.floor}"
}

// ## The other requests

fn Model.confirm(edit self, number: Int, stamp: Int) -> Text {
  ticket = copy @tickets[number - 1]
  match ticket.fate {
    :stale => fail Refused { why: "STALE" }
    :done(first_stamp) => if stamp != first_stamp { fail Refused { why: "CONFLICT" } }
    :active => if stamp <= ticket.floor { fail Refused { why: "EARLY {ticket.floor}" } }
  }

  @tickets[number - 1].fate = :done(stamp)
  edit ship = @ships.get(ticket.ship) else panic("the ship is held")
  ship.arrivals.push(Arrival { stamp, limits: ship.limits })

  done = @done(ticket.ship)
  position = 1 + (done.find(ticket.move) else panic("it's done"))
  "OK {position} {done.size - position} {joined(@ship(ticket.ship).moments_after(done), " ")}"
}

fn Model.abort(edit self, number: Int) -> Text {
  if @tickets[number - 1].fate is :done(_) { fail Refused { why: "CONFLICT" } }
  @tickets[number - 1].fate = :stale
  "OK"
}

fn Model.read_history(self, name: Str, first: Int, count: Int) -> Text {
  done = @done(name)
  var entries = List<Text>()
  for i, (stamp, move) in @history(name) {
    if first <= i + 1 < first + count {
      entries.push("{move}:{stamp}:{joined(@ship(name).moments_after(done[..i + 1]), ":")}")
    }
  }

  "TRACE {done.size} {listed(entries)}"
}

fn Model.status(self, name: Str) -> Text {
  (ship, done, active) = (@ship(name), @done(name), @active(name))
  pending = @candidates(name, -50, 50)
  state = if done.size + ship.cancelled.size == ship.moves.size {
    "COMPLETE"
  } else if active.size > 0 {
    "WORKING"
  } else if not @has_last_stamp(name) and pending.any(number => @why_wait(name, number) is none) {
    "READY"
  } else {
    "STUCK"
  }

  jobs = listed(active.map(ticket => "{ticket.move}:{ticket.crane}:{ticket.number}"))
  "STATUS {state} {pending.size} {done.size} {joined(ship.moments_after(done), " ")} {jobs}"
}

fn Model.show(self, name: Str) -> Text {
  (ship, done, active) = (@ship(name), @done(name), @active(name).map(ticket => ticket.move))
  var aboard = copy ship.stow
  for number in done {
    if not try_move(edit aboard, ship.moves[number - 1]) { panic("the history can be played") }
  }

  stow = aboard
    .sorted_by(box => box.place)
    .map(box => "{box.name}:{box.weight}:{joined(box.place, ":")}")
  moves = (active + @candidates(name, -50, 50)).sorted().map(number => {
    state = if active.has(number) { "ACTIVE" } else { "PENDING" }
    "{number}:{state}:{ship.moves[number - 1].entry}"
  })

  "SHOW {ship.moves.size} {listed(stow)} {listed(moves)}"
}

fn Model.amend(edit self, name: Str, last: Int, cancel: [Int], moves: Str) -> Text {
  var ship = @ship(name)
  if last != ship.moves.size { fail Refused { why: "CONFLICT {ship.moves.size}" } }

  pending = @candidates(name, -50, 50)
  if cancel.filter(number => not pending.has(number)).min() is some(least) {
    fail Refused { why: "NOT_PENDING {least}" }
  }

  ship.cancelled.extend(cancel)
  var aboard = copy ship.stow
  entries = ship.moves.map(move => move.entry) + entries_of(moves).map(entry => "{entry}")
  for i, entry in entries {
    if ship.cancelled.has(i + 1) { continue }

    move = play(edit aboard, entry) catch e { fail Refused { why: "BAD_MOVE {i + 1} {e.why}" } }
    if i >= last {
      ship.moves.push(move)
    } else if move.from != ship.moves[i].from or move.weight != ship.moves[i].weight {
      fail Refused { why: "BAD_MOVE {i + 1} CHANGED" }
    }
  }

  @ships[name] = ship
  "OK {ship.moves.size} {@candidates(name, -50, 50).size}"
}

fn Model.set_limits(edit self, name: Str, limits: List<Int>, gap: Int) -> Text {
  ship = Ship { ..@ship(name), limits, gap }
  active = @active(name).map(ticket => ticket.move)
  for i, number in active {
    for other in active[..i] {
      if ship.are_near(number, other) { fail Refused { why: "NEAR {number} {other}" } }
    }
  }

  if failing_axis(limits, ship.outcomes(@done(name), active)) is some(axis) {
    fail Refused { why: "UNSTABLE {axis}" }
  }

  @ships[name] = ship
  "OK"
}

fn Model.drop(edit self, name: Str) -> Text {
  if @active(name).size > 0 { fail Refused { why: "BUSY" } }
  _ = @ships.swap_remove(name)
  for edit ticket in @tickets {
    if ticket.ship == name { ticket.fate = :stale }
  }

  "OK"
}

// ## What the tests ask

pub fn Model.tickets_issued(self) -> Int { @tickets.size }

pub fn Model.shown(self, name: Str) -> Text {
  if @ships.has(name) { @show(name) } else { "ERR NO_SHIP" }
}

// An entry's limits are those that its ship had when its greatest stamp first reached the entry's.
pub fn Model.is_history_within_limits(self) -> Bool {
  for name, ship in @ships {
    done = @done(name)
    for i, (stamp, _) in @history(name) {
      first = ship.arrivals.first_where(arrival => arrival.stamp >= stamp) else panic("it's done")
      if failing_axis(first.limits, [ship.moments_after(done[..i + 1])]) is not none {
        return false
      }
    }
  }

  true
}

// Makes a move with real boxes, and returns false if it can't be made.
fn try_move(edit aboard: List<Box>, move: Move) -> Bool {
  found = aboard.first_where(box => box.name == move.box)
  if (found?.place else []) != move.from { return false }
  if not move.from.is_empty() and is_filled(aboard, move.from, 1) { return false }

  aboard.retain(box => box.name != move.box)
  if move.to.is_empty() { return true }
  if is_filled(aboard, move.to, 0) { return false }
  if move.to[2] > 1 and not is_filled(aboard, move.to, -1) { return false }
  aboard.push(Box { name: move.box, weight: move.weight, place: move.to })
  true
}

// Whether the history, and then the active moves, can be played with no box buried, floating or in
// another's slot. This doesn't use R6, so it tests that the blockers are enough.
pub fn Model.is_work_possible(self) -> Bool {
  for name, ship in @ships {
    var aboard = copy ship.stow
    for number in @done(name) + @active(name).map(ticket => ticket.move).reversed() {
      if not try_move(edit aboard, ship.moves[number - 1]) { return false }
    }
  }

  true
}
