// Why a request was refused. A refused request changes nothing.
import ./moves { MoveNumber }
import ./stability { Axis }
import ./values { Floor, Last }

pub type Refusal =
  | too_long
  | unknown_command
  | missing
  | malformed
  | too_many
  | no_ship
  | no_stow
  | no_ticket
  | exists
  | full
  | busy
  | early(Floor)
  | conflict
  | stale
  | wrong_last(Last)  // It has the ship's own.
  | not_pending(MoveNumber)
  | bad_stow(number: Int, fault: Fault)
  | bad_move(number: Int, fault: Fault)
  | near(move: MoveNumber, other: MoveNumber)
  | unstable(Axis)
  | unavailable  // The change couldn't be saved.

// What's wrong with one entry of a plan.
pub type Fault = absent | duplicate | buried | same_stack | occupied | floating | changed

pub fn Refusal.reply(self) -> Text {
  match self {
    :too_long => "ERR TOO_LONG"
    :unknown_command => "ERR UNKNOWN_COMMAND"
    :missing => "ERR MISSING"
    :malformed => "ERR MALFORMED"
    :too_many => "ERR TOO_MANY"
    :no_ship => "ERR NO_SHIP"
    :no_stow => "ERR NO_STOW"
    :no_ticket => "ERR NO_TICKET"
    :exists => "ERR EXISTS"
    :full => "ERR FULL"
    :busy => "ERR BUSY"
    :early(floor) => "ERR EARLY {floor}"
    :conflict => "ERR CONFLICT"
    :stale => "ERR STALE"
    :wrong_last(last) => "ERR CONFLICT {last}"
    :not_pending(number) => "ERR NOT_PENDING {number}"
    :bad_stow(number, fault) => "ERR BAD_STOW {number} {fault.name.upper_ascii()}"
    :bad_move(number, fault) => "ERR BAD_MOVE {number} {fault.name.upper_ascii()}"
    :near(move, other) => "ERR NEAR {move} {other}"
    :unstable(axis) => "ERR UNSTABLE {axis.name.upper_ascii()}"
    :unavailable => "ERR UNAVAILABLE"
  }
}
