fn heel(moment: Int) -> Moments { Moments { heel: moment, trim: 0, height: 0 } }

const limits = Limits { heel: 5, trim: 5, height: 5 }

test "a box that hangs from a crane counts, though its move ends level" {
  expect unstable_axis(zero, limits, [Transfer { source: heel(6), target: heel(6) }]) == :heel
  expect unstable_axis(zero, limits, [Transfer { source: heel(5), target: heel(5) }]) is none
}

test "moves that would cancel out can't rely on each other" {
  to_port = Transfer { source: zero, target: heel(-4) }
  to_starboard = Transfer { source: zero, target: heel(4) }
  expect unstable_axis(zero, limits, [to_port, to_starboard]) is none
  expect unstable_axis(zero, limits, [to_port, to_starboard, to_starboard]) == :heel
}

test "height has no lower limit" {
  source = Moments { heel: 0, trim: 0, height: 20 }
  expect unstable_axis(zero, limits, [Transfer { source, target: zero }]) is none
}
