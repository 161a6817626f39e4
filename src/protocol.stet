// Parses a line into a request. It makes checks 2 to 5 of SPEC.md's Failures, in that order.
import ./moves { Bays, MoveNumber }
import ./plans { Amendment, MoveEntry, Proposal, StowEntry }
import ./refusal { Refusal }
import ./stability { Limits }
import ./values {
  Bay, Count, Gap, Last, Limit, Name, Position, Row, Slot, Stack, Stamp, Ticket, Tier, Weight,
}

pub type Request = command(Command) | query(Query)

pub type Query =
  | trace(ship: Name, first: Position, count: Count)
  | status(ship: Name)
  | show(ship: Name)

pub type Command =
  | plan(ship: Name, proposal: Proposal)
  | next(ship: Name, crane: Name, range: Bays)
  | done(ticket: Ticket, stamp: Stamp)
  | abort(ticket: Ticket)
  | amend(ship: Name, amendment: Amendment)
  | limits(ship: Name, limits: Limits, gap: Gap)
  | drop(ship: Name)

pub fn parse(line: [u8]) -> Request {
  (word, _) = line.cut(' ')
  match word.utf8() else "" {
    "PLAN" => :command(parse_plan(fields(line, 8)))
    "NEXT" => :command(parse_next(fields(line, 5)))
    "DONE" => :command(parse_done(fields(line, 3)))
    "ABORT" => :command(:abort(parse_ticket(fields(line, 2)[1])))
    "TRACE" => :query(parse_trace(fields(line, 4)))
    "STATUS" => :query(:status(parse_name(fields(line, 2)[1])))
    "SHOW" => :query(:show(parse_name(fields(line, 2)[1])))
    "AMEND" => :command(parse_amend(fields(line, 5)))
    "LIMITS" => :command(parse_new_limits(fields(line, 6)))
    "DROP" => :command(:drop(parse_name(fields(line, 2)[1])))
    else => fail Refusal.unknown_command
  }
}

// Splits a line that should have `count` fields, including its command. They're counted first, so
// that a long line of spaces takes no memory.
fn fields(line: [u8], count: Int) -> List<Str> {
  found = line.count(byte => byte == ' ') + 1
  if found < count { fail Refusal.missing }
  if found > count { fail Refusal.malformed }
  (line.utf8() else fail Refusal.malformed).split(' ').list()
}

fn parse_plan(words: [Str]) -> Command {
  ship = parse_name(words[1])
  limits = parse_limits(words[2], words[3], words[4])
  gap = parse_gap(words[5])
  stow = parse_list(words[6], values.max_stow, parse_stow_entry)
  moves = parse_list(words[7], values.max_moves, parse_move_entry)

  :plan(ship, Proposal {
    limits,
    gap,
    stow: stow else fail Refusal.too_many,
    moves: moves else fail Refusal.too_many,
  })
}

fn parse_next(words: [Str]) -> Command {
  (low, high) = (parse_bay(words[3]), parse_bay(words[4]))
  if low > high { fail Refusal.malformed }
  :next(parse_name(words[1]), parse_name(words[2]), Bays { low, high })
}

fn parse_done(words: [Str]) -> Command {
  :done(parse_ticket(words[1]), Stamp.of(parse_integer(words[2])) else fail Refusal.malformed)
}

fn parse_trace(words: [Str]) -> Query {
  first = Position.of(parse_integer(words[2])) else fail Refusal.malformed
  count = Count.of(parse_integer(words[3])) else fail Refusal.malformed
  :trace(parse_name(words[1]), first, count)
}

fn parse_amend(words: [Str]) -> Command {
  ship = parse_name(words[1])
  last = Last.of(parse_integer(words[2])) else fail Refusal.malformed

  // A list that has more entries than there are move numbers isn't rising.
  cancel = parse_list(words[3], values.max_moves, parse_move_number) else fail Refusal.malformed
  if not plans.is_rising(cancel) { fail Refusal.malformed }

  moves = parse_list(words[4], values.max_moves, parse_move_entry) else fail Refusal.too_many
  if last + moves.size > values.max_moves { fail Refusal.too_many }
  :amend(ship, Amendment { last, cancel, moves })
}

fn parse_new_limits(words: [Str]) -> Command {
  :limits(parse_name(words[1]), parse_limits(words[2], words[3], words[4]), parse_gap(words[5]))
}

// Returns none if there are more than `max_size` entries. The rest are still parsed, but not kept,
// since MALFORMED comes before TOO_MANY.
fn parse_list<T: Owned>(
  word: Str,
  max_size: Int,
  parse_entry: fn([Str]) -> T fails Refusal,
) -> List<T>? {
  var entries = List<T>(), is_too_long = false
  if word == "-" { return entries }

  for text in word.split(',') {
    if text.count(":") >= max_entry_parts { fail Refusal.malformed }
    entry = parse_entry(text.split(':').list())
    if entries.size < max_size { entries.push(entry) } else { is_too_long = true }
  }

  if is_too_long { none } else { entries }
}

const max_entry_parts = 6

fn parse_stow_entry(parts: [Str]) -> StowEntry {
  [box, weight, bay, row, tier] = parts else fail Refusal.malformed
  StowEntry { box: parse_name(box), weight: parse_weight(weight), slot: parse_slot(bay, row, tier) }
}

fn parse_move_entry(parts: [Str]) -> MoveEntry {
  match parts {
    ["D", box] => MoveEntry { box: parse_name(box), action: :discharge }
    ["L", box, weight, bay, row, tier] => MoveEntry {
      box: parse_name(box),
      action: :load(parse_weight(weight), parse_slot(bay, row, tier)),
    }
    ["S", box, bay, row, tier] => MoveEntry {
      box: parse_name(box),
      action: :shift(parse_slot(bay, row, tier)),
    }
    else => fail Refusal.malformed
  }
}

fn parse_move_number(parts: [Str]) -> MoveNumber {
  [number] = parts else fail Refusal.malformed
  MoveNumber.of(parse_integer(number)) else fail Refusal.malformed
}

fn parse_limits(heel: Str, trim: Str, height: Str) -> Limits {
  Limits { heel: parse_limit(heel), trim: parse_limit(trim), height: parse_limit(height) }
}

fn parse_slot(bay: Str, row: Str, tier: Str) -> Slot {
  Slot {
    stack: Stack {
      bay: parse_bay(bay),
      row: Row.of(parse_integer(row)) else fail Refusal.malformed,
    },
    tier: Tier.of(parse_integer(tier)) else fail Refusal.malformed,
  }
}

fn parse_name(word: Str) -> Name { Name.of(word) else fail Refusal.malformed }
fn parse_bay(word: Str) -> Bay { Bay.of(parse_integer(word)) else fail Refusal.malformed }
fn parse_weight(word: Str) -> Weight { Weight.of(parse_integer(word)) else fail Refusal.malformed }
fn parse_ticket(word: Str) -> Ticket { Ticket.of(parse_integer(word)) else fail Refusal.malformed }
fn parse_limit(word: Str) -> Limit { Limit.of(parse_integer(word)) else fail Refusal.malformed }
fn parse_gap(word: Str) -> Gap { Gap.of(parse_integer(word)) else fail Refusal.malformed }

// There's one way to write each integer: no plus sign, no leading zeros and no -0.
fn parse_integer(word: Str) -> Int {
  if word == "0" { return 0 }
  if word.trim_prefix("-").get(0) is not some('1'..='9') { fail Refusal.malformed }
  word.to_int() else fail Refusal.malformed
}
