// The stored data.
import server/saved_state
import server/store
import ./plans { Plan }
import ./refusal { Refusal }
import ./values { Name }

pub type State { plans: store.Table<Name, Frozen<Plan>> = store.Table() }

pub State is store.Tables

pub const database = saved_state.Database<State>.new()

pub fn State.new() -> State { State {} }

pub State is saved_state.Stored {
  // This runs after every change, and nothing is saved if a rule is broken.
  fn rules(_before: State, after: State, edit tx: saved_state.Tx) {
    tx.guard_rule("there are at most 32 ships", after.plans.size() <= values.max_ships)
  }
}

// ## Ships

pub fn State.check_room_for_ship(self, name: Name) {
  if @plans.has(name) { fail Refusal.exists }
  if @plans.size() >= values.max_ships { fail Refusal.full }
}

pub fn State.add_ship(edit self, name: Name, take plan: Plan) {
  @plans.insert(name, Frozen.of(plan))
}
