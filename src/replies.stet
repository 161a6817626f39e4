// The text of each reply that has fields, apart from the refusals in refusal.stet.
import ./history { Entry }
import ./moves { MoveNumber }
import ./plans { Plan, StowEntry }
import ./ships { Job, Obstacle, Ship }
import ./showing { OpenMove }
import ./stability { Moments }
import ./values { Slot }

pub fn planned(plan: Plan) -> Text { "OK {plan.moves.size} {moments_text(plan.start)}" }

pub fn amended(ship: Ship) -> Text { "OK {ship.plan.moves.size} {ship.pending_count()}" }

pub fn move(ship: Ship, job: Job) -> Text {
  move = ship.move(job.move)
  box = ship.plan.box_names[move.box]
  (from, to) = (place_text(move.source()), place_text(move.target()))
  "MOVE {job.ticket} {job.move} {box} {move.weight} {from} {to} {job.floor}"
}

pub fn wait(number: MoveNumber, obstacle: Obstacle) -> Text {
  match obstacle {
    :blocked(other) => "WAIT {number} BLOCKED {other}"
    :near(other) => "WAIT {number} NEAR {other}"
    :unstable(axis) => "WAIT {number} UNSTABLE {axis.name.upper_ascii()}"
  }
}

pub fn confirmed(position: Size, later: Size, moments: Moments) -> Text {
  "OK {position} {later} {moments_text(moments)}"
}

pub fn history_page(total: Size, entries: [Entry]) -> Text {
  "TRACE {total} {list_text(entries.map(entry_text))}"
}

pub fn status(ship: Ship) -> Text {
  progress = ship.progress
  done = progress.done.count()
  pending = ship.pending_count()
  active = list_text(progress.active.map(job => "{job.move}:{job.crane}:{job.ticket}"))
  state = ship.status().name.upper_ascii()
  "STATUS {state} {pending} {done} {moments_text(progress.moments)} {active}"
}

pub fn shown(last: Size, stow: [StowEntry], open: [OpenMove]) -> Text {
  "SHOW {last} {list_text(stow.map(stow_entry_text))} {list_text(open.map(open_move_text))}"
}

fn stow_entry_text(entry: StowEntry) -> Text {
  "{entry.box}:{entry.weight}:{place_text(entry.slot)}"
}

fn open_move_text(open: OpenMove) -> Text {
  box = open.entry.box
  move = match open.entry.action {
    :discharge => "D:{box}"
    :load(weight, to) => "L:{box}:{weight}:{place_text(to)}"
    :shift(to) => "S:{box}:{place_text(to)}"
  }

  "{open.number}:{if open.is_active { "ACTIVE" } else { "PENDING" }}:{move}"
}

fn entry_text(entry: Entry) -> Text {
  Entry { confirmation, moments } = entry
  "{confirmation.move}:{confirmation.stamp}:{moments.heel}:{moments.trim}:{moments.height}"
}

fn list_text(entries: [Text]) -> Text {
  if entries.is_empty() { "-" } else { entries.join(",") }
}

fn moments_text(moments: Moments) -> Text { "{moments.heel} {moments.trim} {moments.height}" }

fn place_text(place: Slot?) -> Text {
  slot = place else return "quay"
  "{slot.stack.bay}:{slot.stack.row}:{slot.tier}"
}
