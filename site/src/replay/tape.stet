// The player that the replay runs in. It holds still for a moment at each near miss.

const ticks_a_second = 4.0
const hold_seconds = 1.4

pub data Tape { time: F64 = 0.0, hold: F64 = 0.0 }

// `stops` are the ticks to hold at. However long a frame takes, none is skipped.
pub fn Tape.advance(self, seconds: F64, stops: [Int], end: Int) -> Tape {
  claim if @hold > 0.0 {
    identical(result, Tape { time: @time, hold: @hold - seconds })
  }

  claim if @hold <= 0.0 and result.hold <= 0.0 {
    identical(result.time, min(@time + seconds * ticks_a_second, F64(end)))
  }

  claim every stop in stops { is_respected(stop, self, result) }

  // It begins to hold nowhere else.
  claim if @hold <= 0.0 and result.hold > 0.0 {
    any stop in stops { result.time == F64(stop) }
  }

  if @hold > 0.0 { return Tape { time: @time, hold: @hold - seconds } }
  var next = Tape { time: min(@time + seconds * ticks_a_second, F64(end)) }
  for stop in stops {
    if @time < F64(stop) <= next.time { next = Tape { time: F64(stop), hold: hold_seconds } }
  }

  next
}

// A tape that gets as far as this stop is exactly at it, and holds there for a second or more.
spec fn is_respected(stop: Int, before: Tape, after: Tape) -> Bool {
  if before.time < F64(stop) <= after.time { after.time == F64(stop) and after.hold >= 1.0 }
}

// The hold at the start also serves for a near miss at the door.
pub fn Tape.rewound() -> Tape { Tape { hold: 1.0 } }

expect Tape {}.advance(0.25, [2, 3], 9) == Tape { time: 1.0 }
expect Tape {}.advance(1.0, [2, 3], 9) == Tape { time: 2.0, hold: 1.4 }
expect Tape { time: 2.0, hold: 1.0 }.advance(0.5, [2, 3], 9) == Tape { time: 2.0, hold: 0.5 }
expect Tape { time: 3.0 }.advance(5.0, [2, 3], 9) == Tape { time: 9.0 }
expect Tape {}.advance(1.0, [3, 2], 9) == Tape { time: 2.0, hold: 1.4 }
