// The stored data.
part valid_state, changes, proofs/state

import server/saved_state
import server/store
import ./history { Confirmation }
import ./moves { MoveNumber }
import ./plans { Plan }
import ./refusal { Refusal }
import ./ships { Job, Progress, Ship }
import ./stability { Limits }
import ./timeline { Point }
import ./values { Floor, Name, Stamp, Ticket }
import ./work

// A change writes the whole of each row that it touches. So a ship's plan, which is large and
// seldom changes, is in a different table from its progress.
pub type State {
  plans: store.Table<Name, Frozen<Plan>> = store.Table(),
  progress: store.Table<Name, Progress, store.InMemory, JobIndexes> = store.Table(),
  history: store.Table<HistoryKey, DoneMove, store.InMemory, HistoryIndexes> = store.Table(),
  pub readonly tickets_issued: Int = 0,
}

// The store refuses a change that would give a crane or a ticket to two ships.
data JobIndexes { crane: store.Index<Name>, ticket: store.Index<Ticket> }

JobIndexes is store.Indexes<Name, Progress> {
  fn add_keys(edit self, _ship: Name, progress: Progress) {
    claim every crane: Name {
      @crane.has(crane)
        == ((old @crane).has(crane) or progress.active.any(job => job.crane == crane))
    }

    claim every ticket: Ticket {
      @ticket.has(ticket)
        == ((old @ticket).has(ticket) or progress.active.any(job => job.ticket == ticket))
    }

    for job in progress.active {
      @crane.add_unique(job.crane)
      @ticket.add_unique(job.ticket)
    }
  }
}

// The keys put each ship's done moves in the order of its history. A row has no moments, so a late
// confirmation doesn't rewrite the rows after it.
pub type HistoryKey = (Name, Stamp, MoveNumber)
data DoneMove { ticket: Ticket }
data HistoryIndexes { ticket: store.Index<Ticket> }

HistoryIndexes is store.Indexes<HistoryKey, DoneMove> {
  fn add_keys(edit self, _key: HistoryKey, done: DoneMove) { @ticket.add_unique(done.ticket) }
}

pub State is store.Tables

pub const database = saved_state.Database<State>.new()

pub fn State.new() -> State { State {} }

pub State is saved_state.Stored {
  // This runs after every change, and nothing is saved if a rule is broken.
  fn rules(before: State, after: State, edit tx: saved_state.Tx) {
    tx.guard_rule("there are at most 32 ships", after.plans.size() <= values.max_ships)
    counts_up = tx.keeps_rule(
      "the ticket counter never goes back",
      after.tickets_issued >= before.tickets_issued,
    )
    proved require counts_up

    // This never runs. It's proved of every change that the program can make.
    if not tx.skips_proof {
      proved require if before.is_valid() { after.is_valid() and may_follow(before, after) }
    }
  }
}

// ## Ships

pub fn State.check_room_for_ship(self, name: Name) {
  // PLAN's claim and its code both call this, so only this claim would notice a mistake in it.
  claim if @plans.row(name) is not none {
    fails Refusal.exists
  } else if @plans.size() >= 32 {
    fails Refusal.full
  } else {
    succeeds
  }

  if @plans.has(name) { fail Refusal.exists }
  if @plans.size() >= values.max_ships { fail Refusal.full }
}

pub fn State.add_ship(edit self, name: Name, ship: Ship) {
  @plans.insert(name, ship.plan)
  @progress.insert(name, ship.progress)
}

pub fn State.remove_ship(edit self, name: Name) {
  @plans.remove(name)
  @progress.remove(name)
  _ = @history.remove_range(:under(name))
}

// Returns a copy. To keep an edit of it, call `save_progress` or `save_plan`.
pub fn State.ship(self, name: Name) -> Ship {
  plan = @plans.get(name) else fail Refusal.no_ship
  Ship { plan, progress: @progress.get(name) else panic("every plan has its progress") }
}

pub fn State.save_progress(edit self, name: Name, ship: Ship) { @progress.put(name, ship.progress) }
pub fn State.save_plan(edit self, name: Name, ship: Ship) { @plans.put(name, ship.plan) }

// ## Cranes and tickets

// Returns the move that a crane holds, and the name of its ship.
pub fn State.job_of_crane(self, crane: Name) -> (Name, Job)? {
  claim (result is none) == @is_free(crane)
  claim if result is some((name, job)) { job.crane == crane and @jobs(name).has(job) }

  (name, progress) = try @progress.find(it => it.crane, crane)
  (
    name,
    progress.active.first_where(job => job.crane == crane) else panic("the index has the crane"),
  )
}

pub fn State.issue_ticket(edit self) -> Ticket {
  ticket = Ticket.of(@tickets_issued + 1) else fail Refusal.full
  @tickets_issued = ticket
  ticket
}

pub type TicketState =
  | active(ship: Name, index: Size)  // The index is in the ship's list of active moves.
  | done(ship: Name, stamp: Stamp, move: MoveNumber)
  | stale

// Nothing is kept for a stale ticket. It's one that was issued, and is neither active nor done.
pub fn State.ticket_state(self, ticket: Ticket) -> TicketState {
  claim if ticket > @tickets_issued { fails Refusal.no_ticket } else { succeeds }
  claim if succeeds {
    match result {
      :active(name, index) => @jobs(name).get(index)?.ticket == ticket
      :done(name, stamp, move) => @history.row((name, stamp, move))?.ticket == ticket
      :stale => @is_unused(ticket)
    }
  }

  if ticket > @tickets_issued { fail Refusal.no_ticket }

  if @progress.find(it => it.ticket, ticket) is some((name, progress)) {
    index = progress.active.find_where(job => job.ticket == ticket)
    return :active(name, index else panic("the index has the ticket"))
  }

  ((name, stamp, move), _) = @history.find(it => it.ticket, ticket) else return :stale
  :done(name, stamp, move)
}

// ## History

pub fn State.add_to_history(edit self, key: HistoryKey, ticket: Ticket) {
  @history.insert(key, DoneMove { ticket })
}

// Returns an entry's position, counted from 1, and the number of entries after it.
pub fn State.place_in_history(self, key: HistoryKey) -> (Size, Size) {
  (@history.all().under(key.0).through(key).count(), @history.all().under(key.0).after(key).count())
}

pub fn State.confirmations(self, name: Name) -> List<Confirmation> {
  claim if succeeds and @is_valid() and @record(name) is some(ship) {
    timeline.are_confirmations(result, ship.plan.value, @stamps(name))
  }

  ship = @ship(name)
  keys = @history_keys(name)
  confirmations = keys.map(((_, stamp, move)) => confirmation_of(ship, move, stamp))
  proof {
    if @is_valid() {
      keys_give_confirmations(self, name, ship, keys, confirmations)
    }
  }

  confirmations
}

fn State.history_keys(self, name: Name) -> List<HistoryKey> {
  claim every key in result { key.0 == name and @history.row(key) is not none }
  claim every key: HistoryKey {
    if key.0 == name and @history.row(key) is not none { result.has(key) }
  }

  claim every j in 0..result.size {
    every i in 0..j { result[i] != result[j] }
  }

  @history.all().under(name).keys()
}

fn confirmation_of(ship: Ship, move: MoveNumber, stamp: Stamp) -> Confirmation {
  claim result.move == move
    and result.stamp == stamp
    and timeline.has_true_change(result, ship.plan.value)

  Confirmation { move, stamp, change: ship.move(move).transfer().change() }
}
