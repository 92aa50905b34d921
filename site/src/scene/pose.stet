// The rules go a square at a time. This works out where to draw a twin between two ticks.
import math { pi }
import ../rules/grid { Direction }
import ../rules/motion { Who }
import ../rules/trip { Frame, Trip }

// x and y are in squares.
pub data Pose { x: F64, y: F64, facing: Direction, stride: F64 = 0.0 }

// The tick that's under way at `time`, which counts ticks and has a fraction.
pub fn tick_at(trip: Trip, time: F64) -> Int { time.ceil().to_int_clamped(0, trip.last_tick()) }

pub fn pose_at(trip: Trip, time: F64, who: Who) -> Pose {
  tick = tick_at(trip, time)
  frame = trip.frames[tick]
  (from, to) = (trip.frames[max(tick - 1, 0)].twins.get(who), frame.twins.get(who))
  progress = 1.0 - max(F64(tick) - time, 0.0)
  is_walking = frame.control is not none and progress < 1.0
  stride = if is_walking { (progress * pi).sin() } else { 0.0 }

  // A twin who walks into something leans toward it, and bounces back.
  lean = if from.at == to.at { stride * 0.14 } else { 0.0 }
  traveled = progress * reach(frame)
  Pose {
    x: F64(from.at.x) + F64(to.at.x - from.at.x) * traveled + F64(to.facing.dx) * lean,
    y: F64(from.at.y) + F64(to.at.y - from.at.y) * traveled + F64(to.facing.dy) * lean,
    facing: to.facing,
    stride: if tick % 2 == 0 { stride } else { -stride },
  }
}

// Twins who bump stop short, so that they're drawn nose to nose.
fn reach(frame: Frame) -> F64 {
  if frame.outcome != :bumped { return 1.0 }
  if frame.twins.ava.at == frame.twins.otto.at { 0.75 } else { 0.25 }
}
