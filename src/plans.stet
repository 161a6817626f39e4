// Checks what a planner sent, and works out the plan that the cranes will follow (R2 to R4).
import ./refusal { Fault, Refusal }
import ./stability { Limits, Moments }
import ./values { Gap, Name, Slot, Weight }

// A plan as the planner sent it.
pub data Proposal { limits: Limits, gap: Gap, stow: List<StowEntry> }
pub data StowEntry { box: Name, weight: Weight, slot: Slot }

// A plan that has passed its checks. It never changes.
pub data Plan { limits: Limits, gap: Gap, start: Moments }

pub fn check(proposal: Proposal) -> Plan {
  _ = check_stow(proposal.stow)

  var start = stability.zero
  for entry in proposal.stow {
    start = start.plus(stability.contribution(entry.weight, entry.slot))
  }

  if proposal.limits.first_exceeded(start, start) is some(axis) { fail Refusal.unstable(axis) }

  Plan { limits: proposal.limits, gap: proposal.gap, start }
}

// The boxes that are aboard at one point in a plan.
type Stow { boxes: Map<Text, Stowed> = Map(), filled: Set<Slot> = Set() }
data Stowed { weight: Weight, slot: Slot }

fn Stow.put(edit self, box: Name, weight: Weight, slot: Slot) {
  @boxes[box] = Stowed { weight, slot }
  @filled.add(slot)
}

fn is_floating(slot: Slot, filled: Set<Slot>) -> Bool {
  slot.below() is some(below) and not filled.has(below)
}

fn check_stow(entries: [StowEntry]) -> Stow {
  // A box may rest on one that comes later in the list.
  all_slots = Set.of(entries.map(entry => entry.slot))

  var stow = Stow {}
  for index, entry in entries {
    number = index + 1
    if stow.boxes.has(entry.box) { fail Refusal.bad_stow(number, :duplicate) }
    if stow.filled.has(entry.slot) { fail Refusal.bad_stow(number, :occupied) }
    if is_floating(entry.slot, all_slots) { fail Refusal.bad_stow(number, :floating) }
    stow.put(entry.box, entry.weight, entry.slot)
  }

  stow
}
