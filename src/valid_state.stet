// What's true of the stored data at all times. A new server starts out valid, and `State.rules` has
// every change prove that it keeps it so.
part of state

pub spec fn State.is_valid(self) -> Bool { @ships_are_sound() }

pub proof fn new_state_is_valid() { claim State {}.is_valid() }

// The ship that `State.ship` returns.
pub spec fn State.record(self, name: Name) -> Ship? {
  plan = try @plans.row(name)
  progress = try @progress.row(name)
  if any job in progress.active { job.move > plan.moves.size } { return none }
  Ship { plan, progress }
}

// Each plan has its progress, and together they make a sound ship.
pub spec fn State.ships_are_sound(self) -> Bool {
  every name: Name {
    if @record(name) is some(ship) {
      ships.is_sound(ship)
    } else {
      @plans.row(name) is none and @progress.row(name) is none
    }
  }
}
