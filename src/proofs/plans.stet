// Why playing moves on a Stow follows R3.
part of plans

// The filled slots are the boxes' slots, and no two boxes have the same one.
spec fn Stow.is_consistent(self) -> Bool {
  (every _, stowed in @boxes { @filled.has(stowed.slot) })
    and (every slot in @filled {
      any _, stowed in @boxes { stowed.slot == slot }
    })
    and every a, one in @boxes {
      every b, other in @boxes { a == b or one.slot != other.slot }
    }
}

// Whether this is the stow after the first `count` moves.
spec fn Stow.is_after(self, script: Script, count: Int) -> Bool {
  @is_consistent() and every box: Text { @boxes.get(box) == find_box(script, count, box) }
}

// `move_fault`, read from a Stow.
spec fn Stow.fault(self, entry: MoveEntry) -> Fault? {
  was = @boxes.get(entry.box)
  if was is none and entry.action is not :load(_, _) { return :absent }
  if was is not none and entry.action is :load(_, _) { return :duplicate }
  if was?.slot.above() is some(above) and @filled.has(above) { return :buried }

  to = (try after_action(was, entry.action)).slot
  if was?.slot.stack == to.stack { return :same_stack }
  if @filled.has(to) { return :occupied }
  if to.below() is some(below) and not @filled.has(below) { return :floating }
  none
}

// Whether this is `before` with one entry played, as a move with this weight and route.
spec fn Stow.follows(self, before: Stow, entry: MoveEntry, weight: Weight, route: Route) -> Bool {
  was = before.boxes.get(entry.box)
  now = after_action(was, entry.action)
  move = Move { box: 0, weight, route }
  move.source() == was?.slot
    and move.target() == now?.slot
    and (was else now)?.weight == weight
    and every box: Text {
      @boxes.get(box) == if box == entry.box { now } else { before.boxes.get(box) }
    }
}

proof fn fault_is_found(script: Script, index: Int, entry: MoveEntry, stow: Stow) {
  require script.entry(index) == entry and stow.is_after(script, index)
  claim move_fault(script, index) == stow.fault(entry)
}

proof fn play_goes_on(
  script: Script,
  index: Int,
  entry: MoveEntry,
  before: Stow,
  after: Stow,
  move: Move,
) {
  require script.entry(index) == entry and before.is_after(script, index)
  require after.is_consistent() and after.follows(before, entry, move.weight, move.route)
  claim after.is_after(script, index + 1) and is_played(script, index, move)
}

// Each box's id is its position.
spec fn is_numbered(box_ids: Map<Text, BoxId>) -> Bool {
  every id, known in box_ids.entry_list() { known.value == id }
}

// A plan whose moves came from a script gives that script back.
proof fn script_is_kept(plan: Plan, script: Script) {
  require plan.stow == script.stow and plan.moves.size == script.moves.size
  require are_good_moves(script, plan.moves.size) and are_played(script, plan.moves, plan.box_names)
  require every i in 0..plan.moves.size { (script.entry(i) is none) == plan.cancelled.has(i + 1) }
  claim plan.script() == script

  prove every i in 0..plan.moves.size {
    plan.cancelled.has(i + 1) or plan.entry_at(i) == script.entry(i)
  }
}
