// The player that the replay runs in. It holds still for a moment at each near miss.

const ticks_a_second = 4.0
const hold_seconds = 1.4

pub data Tape { time: F64 = 0.0, hold: F64 = 0.0 }

// `stops` are the ticks to hold at, in order. However long a frame takes, none is skipped.
pub fn Tape.advance(self, seconds: F64, stops: [Int], end: Int) -> Tape {
  if @hold > 0.0 { return Tape { time: @time, hold: @hold - seconds } }
  time = min(@time + seconds * ticks_a_second, F64(end))
  match stops.first_where(stop => @time < F64(stop) <= time) {
    some(stop) => Tape { time: F64(stop), hold: hold_seconds }
    none => Tape { time }
  }
}

// The hold at the start also serves for a near miss at the door.
pub fn Tape.rewound() -> Tape { Tape { hold: 1.0 } }

expect Tape {}.advance(0.25, [2, 3], 9) == Tape { time: 1.0 }
expect Tape {}.advance(1.0, [2, 3], 9) == Tape { time: 2.0, hold: 1.4 }
expect Tape { time: 2.0, hold: 1.0 }.advance(0.5, [2, 3], 9) == Tape { time: 2.0, hold: 0.5 }
expect Tape { time: 3.0 }.advance(5.0, [2, 3], 9) == Tape { time: 9.0 }
