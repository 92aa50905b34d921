// A near miss is a stretch of a trip in which just one thing kept the twins from being spotted.
import ./floor { Floor }
import ./sight { distance_squared, faces, obstruction, sees, sight_squared }
import ./trip { Frame, Trip }

// This is about one square further than a twin can see.
const almost_in_sight_squared = 42

pub table Luck | label: Str {
  display      | "Saved by a display"
  coats        | "Hidden by the coats"
  looking_away | "Both looking elsewhere"
  too_far      | "Just out of sight"
}

pub fn luck_in(floor: Floor, frame: Frame) -> Luck? {
  claim if result is not none {
    not sees(floor, frame.twins.ava, frame.twins.otto.at)
      and not sees(floor, frame.twins.otto, frame.twins.ava.at)
  }

  if frame.outcome.is_meeting() { return none }
  (ava, otto) = (frame.twins.ava, frame.twins.otto)
  is_faced = faces(ava, otto.at) or faces(otto, ava.at)
  is_near = gap_squared(frame) <= sight_squared
  match (is_faced, is_near, obstruction(floor, ava.at, otto.at)) {
    (true, true, some(cell)) => if floor.tile(cell) == :coats { :coats } else { :display }
    (false, true, none) => :looking_away
    (true, false, none) if gap_squared(frame) <= almost_in_sight_squared => :too_far
    else => none
  }
}

fn gap_squared(frame: Frame) -> Int { distance_squared(frame.twins.ava.at, frame.twins.otto.at) }

// It runs from the tick `first` to `last`, and the twins are nearest at `closest`.
pub data NearMiss { luck: Luck, key first: Int, closest: Int, last: Int }

pub fn NearMiss.paces(self, trip: Trip) -> F64 { F64(gap_squared(trip.frames[@closest])).sqrt() }

pub fn find_near_misses(trip: Trip) -> List<NearMiss> {
  gather(trip.frames.map(frame => luck_in(trip.floor, frame)), trip.frames.map(gap_squared))
}

// Joins each run of ticks that have the same luck into one near miss.
fn gather(lucks: [Luck?], gaps: [Int]) -> List<NearMiss> {
  // None is left out, and none is made up.
  claim every tick in 0..lucks.size { lucks[tick] is none or is_covered(result, tick) }
  claim every miss in result { is_real(miss, lucks) }

  var misses = List<NearMiss>(), first = 0
  while first < lucks.size {
    if lucks[first] is some(luck) {
      miss = run_from(first, luck, lucks, gaps)
      misses.push(miss)
      first = miss.last
    }

    first += 1
  }

  misses
}

fn run_from(first: Int, luck: Luck, lucks: [Luck?], gaps: [Int]) -> NearMiss {
  require 0 <= first < lucks.size and lucks[first] == luck
  claim result.first == first and is_real(result, lucks)

  var miss = NearMiss { luck, first, closest: first, last: first }
  while miss.last + 1 < lucks.size and lucks[miss.last + 1] == luck {
    miss.last += 1
    if gaps[miss.last] < gaps[miss.closest] { miss.closest = miss.last }
  }

  miss
}

spec fn is_covered(misses: [NearMiss], tick: Int) -> Bool {
  any miss in misses { miss.first <= tick <= miss.last }
}

spec fn is_real(miss: NearMiss, lucks: [Luck?]) -> Bool {
  0 <= miss.first <= miss.closest <= miss.last < lucks.size
    and (every tick in miss.first..=miss.last { lucks[tick] == miss.luck })
}
