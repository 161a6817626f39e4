// The stored data.
import server/saved_state
import server/store
import ./plans { Plan }
import ./refusal { Refusal }
import ./ships { Job, Progress, Ship }
import ./values { Name, Ticket }

// A change writes the whole of each row that it touches. So a ship's plan, which is large and never
// changes, is in a different table from its progress.
pub type State {
  plans: store.Table<Name, Frozen<Plan>> = store.Table(),
  progress: store.Table<Name, Progress, store.InMemory, JobIndexes> = store.Table(),
  tickets_issued: Int = 0,
}

// The store refuses a change that would give a crane two ships.
data JobIndexes { crane: store.Index<Name> }

JobIndexes is store.Indexes<Name, Progress> {
  fn add_keys(edit self, _ship: Name, progress: Progress) {
    for job in progress.active { @crane.add_unique(job.crane) }
  }
}

pub State is store.Tables

pub const database = saved_state.Database<State>.new()

pub fn State.new() -> State { State {} }

pub State is saved_state.Stored {
  // This runs after every change, and nothing is saved if a rule is broken.
  fn rules(before: State, after: State, edit tx: saved_state.Tx) {
    tx.guard_rule("there are at most 32 ships", after.plans.size() <= values.max_ships)
    tx.guard_rule(
      "the ticket counter never goes back",
      after.tickets_issued >= before.tickets_issued,
    )
  }
}

// ## Ships

pub fn State.check_room_for_ship(self, name: Name) {
  if @plans.has(name) { fail Refusal.exists }
  if @plans.size() >= values.max_ships { fail Refusal.full }
}

pub fn State.add_ship(edit self, name: Name, ship: Ship) {
  @plans.insert(name, ship.plan)
  @progress.insert(name, ship.progress)
}

// Returns a copy. To keep an edit of it, call `save_progress`.
pub fn State.ship(self, name: Name) -> Ship {
  plan = @plans.get(name) else fail Refusal.no_ship
  Ship { plan, progress: @progress.get(name) else panic("every plan has its progress") }
}

pub fn State.save_progress(edit self, name: Name, ship: Ship) { @progress.put(name, ship.progress) }

// ## Cranes and tickets

// Returns the move that a crane holds, and the name of its ship.
pub fn State.job_of_crane(self, crane: Name) -> (Name, Job)? {
  (name, progress) = try @progress.find(it => it.crane, crane)
  (
    name,
    progress.active.first_where(job => job.crane == crane) else panic("the index has the crane"),
  )
}

pub fn State.issue_ticket(edit self) -> Ticket {
  ticket = Ticket.of(@tickets_issued + 1) else fail Refusal.full
  @tickets_issued = ticket
  ticket
}
