// The requests that may change something. Each edits a draft of the State, which is discarded if
// the request is refused.
import ./plans { Proposal }
import ./protocol { Command }
import ./stability { Moments }
import ./state { State }
import ./values { Name }

// Returns the reply.
pub fn run(edit state: State, command: Command) -> Text {
  match command {
    :plan(name, proposal) => add_ship(edit state, name, proposal)
  }
}

fn add_ship(edit state: State, name: Name, proposal: Proposal) -> Text {
  state.check_room_for_ship(name)
  plan = plans.check(proposal)
  reply: Text = "OK {plan.moves.size} {moments_fields(plan.start)}"
  state.add_ship(name, plan)
  reply
}

fn moments_fields(moments: Moments) -> Text { "{moments.heel} {moments.trim} {moments.height}" }
