// A near miss is a stretch of a trip in which just one thing kept the twins from being spotted.
import ./floor { Floor, Tile }
import ./grid { Cell }
import ./motion { Twins }
import ./sight {
  distance_squared, faces, first_on_line, is_clear, obstruction, sees, sight_squared, touches,
}
import ./trip { Frame, Trip }

// This is about one square further than a twin can see.
const almost_in_sight_squared = 42

pub table Luck | label: Str {
  display      | "Saved by a display"
  coats        | "Hidden by the coats"
  looking_away | "Both looking elsewhere"
  too_far      | "Just out of sight"
}

// Displays and coats are one thing, "something tall".
fn are_alike(one: Luck?, other: Luck) -> Bool {
  one == other or (one is some(:display | :coats) and other is :display | :coats)
}

pub fn luck_in(floor: Floor, frame: Frame) -> Luck? {
  claim if result is not none {
    not sees(floor, frame.twins.ava, frame.twins.otto.at)
      and not sees(floor, frame.twins.otto, frame.twins.ava.at)
  }

  claim (result is none) == not is_close_call(floor, frame)
  claim if result is some(luck) { is_true_of(luck, floor, frame.twins) }

  if frame.outcome.is_meeting() { return none }
  (ava, otto) = (frame.twins.ava, frame.twins.otto)
  is_faced = faces(ava, otto.at) or faces(otto, ava.at)
  is_near = gap_squared(frame) <= sight_squared
  match (is_faced, is_near, savior(floor, frame.twins)) {
    (true, true, some(cell)) => if floor.tile(cell) == :coats { :coats } else { :display }
    (false, true, none) => :looking_away
    (true, false, none) if gap_squared(frame) <= almost_in_sight_squared => :too_far
    else => none
  }
}

// The tall square that a near miss is named for, and that the replay outlines.
pub fn savior(floor: Floor, twins: Twins) -> Cell? {
  claim (result is none) == is_clear(floor, twins.ava.at, twins.otto.at)
  claim if result is some(cell) {
    touches(twins.ava.at, twins.otto.at, cell)
      and floor.tile(cell) is :display | :coats
      and (floor.tile(cell) == :display) == is_true_of(:display, floor, twins)
      and (floor.tile(cell) == :coats) == is_true_of(:coats, floor, twins)
  }

  (from, to) = (twins.ava.at, twins.otto.at)
  if floor.tile(from) == :coats { return from }
  if floor.tile(to) == :coats { return to }
  first_on_line(from, to, cell => floor.tile(cell) == :display) else obstruction(floor, from, to)
}

// Three things can keep the twins from being spotted. It's a close call if just one of them did,
// and they're no more than a square out of range.
spec fn is_close_call(floor: Floor, frame: Frame) -> Bool {
  (ava, otto) = (frame.twins.ava, frame.twins.otto)
  is_hidden = not is_clear(floor, ava.at, otto.at)
  is_overlooked = not faces(ava, otto.at) and not faces(otto, ava.at)
  is_out_of_range = not are_within(frame.twins, half_squares: 11)
  not frame.outcome.is_meeting()
    and [is_hidden, is_overlooked, is_out_of_range].count(saves => saves) == 1
    and are_within(frame.twins, half_squares: 13)
}

// Whether what the replay says has saved them really has. Of a display and the coats, only one can
// be.
spec fn is_true_of(luck: Luck, floor: Floor, twins: Twins) -> Bool {
  (ava, otto) = (twins.ava, twins.otto)
  is_in_the_coats = floor.tile(ava.at) == :coats or floor.tile(otto.at) == :coats
  match luck {
    :display => is_on_the_line(:display, floor, twins) and not is_in_the_coats
    :coats => is_on_the_line(:coats, floor, twins)
      and (is_in_the_coats or not is_on_the_line(:display, floor, twins))
    :looking_away => not faces(ava, otto.at) and not faces(otto, ava.at)
    :too_far => not are_within(twins, half_squares: 11)
  }
}

spec fn is_on_the_line(tile: Tile, floor: Floor, twins: Twins) -> Bool {
  any cell: Cell {
    touches(twins.ava.at, twins.otto.at, cell) and floor.tile(cell) == tile
  }
}

spec fn is_behind_something_tall(trip: Trip, tick: Int) -> Bool {
  frame = trip.frames.get(tick) else return false
  is_close_call(trip.floor, frame)
    and not is_clear(trip.floor, frame.twins.ava.at, frame.twins.otto.at)
}

spec fn are_within(twins: Twins, half_squares: Int) -> Bool {
  4 * exact_gap_squared(twins) <= half_squares * half_squares
}

spec fn exact_gap_squared(twins: Twins) -> Int {
  (dx, dy) = (twins.ava.at.x - twins.otto.at.x, twins.ava.at.y - twins.otto.at.y)
  dx * dx + dy * dy
}

fn gap_squared(frame: Frame) -> Int {
  claim result == exact_gap_squared(frame.twins)

  distance_squared(frame.twins.ava.at, frame.twins.otto.at)
}

// It runs from the tick `first` to `last`, and the twins are nearest at `closest`.
pub data NearMiss { luck: Luck, key first: Int, closest: Int, last: Int }

pub fn NearMiss.paces(self, trip: Trip) -> F64 { F64(gap_squared(trip.frames[@closest])).sqrt() }

pub fn find_near_misses(trip: Trip) -> List<NearMiss> {
  // Every close call is in a near miss, and nothing else is.
  claim every tick, frame in trip.frames {
    is_covered(result, tick) == is_close_call(trip.floor, frame)
  }

  // Each is rightly named at its nearest tick.
  claim every miss in result {
    is_true_of(miss.luck, trip.floor, trip.frames[miss.closest].twins)
  }

  // One that's behind something tall is a whole stretch, and no more.
  claim every miss in result {
    if miss.luck is :display | :coats {
      every tick in miss.first - 1..=miss.last + 1 {
        is_behind_something_tall(trip, tick) == (miss.first <= tick <= miss.last)
      }
    }
  }

  spec lucks = trip.frames.map(frame => luck_in(trip.floor, frame))
  spec gaps = trip.frames.map(frame => exact_gap_squared(frame.twins))
  claim every miss in result { is_run(miss, lucks) and is_nearest(miss, gaps) }
  claim are_in_order(result)

  gather(trip.frames.map(frame => luck_in(trip.floor, frame)), trip.frames.map(gap_squared))
}

// Joins each run of ticks whose lucks are alike into one near miss, named for its nearest tick.
fn gather(lucks: [Luck?], gaps: [Int]) -> List<NearMiss> {
  require gaps.size == lucks.size

  // None is left out, and none is made up.
  claim every tick in 0..lucks.size { lucks[tick] is none or is_covered(result, tick) }
  claim every miss in result { is_run(miss, lucks) and is_nearest(miss, gaps) }
  claim are_in_order(result)

  var misses = List<NearMiss>(), first = 0
  while first < lucks.size {
    if lucks[first] is some(luck) {
      miss = run_from(first, luck, lucks, gaps)
      misses.push(miss)
      first = miss.last
    }

    first += 1
  }

  misses
}

fn run_from(first: Int, luck: Luck, lucks: [Luck?], gaps: [Int]) -> NearMiss {
  require 0 <= first < lucks.size and lucks[first] == luck
  require gaps.size == lucks.size
  claim result.first == first and is_real(result, lucks) and is_nearest(result, gaps)
  claim result.last == lucks.size - 1 or not are_alike(lucks[result.last + 1], result.luck)

  var miss = NearMiss { luck, first, closest: first, last: first }
  while miss.last + 1 < lucks.size and are_alike(lucks[miss.last + 1], luck) {
    miss.last += 1
    if gaps[miss.last] < gaps[miss.closest] { miss.closest = miss.last }
  }

  miss.luck = lucks[miss.closest] else panic("every tick of a run has some luck")
  miss
}

spec fn is_covered(misses: [NearMiss], tick: Int) -> Bool {
  any miss in misses { miss.first <= tick <= miss.last }
}

spec fn is_real(miss: NearMiss, lucks: [Luck?]) -> Bool {
  0 <= miss.first <= miss.closest <= miss.last < lucks.size
    and lucks[miss.closest] == miss.luck
    and (every tick in miss.first..=miss.last { are_alike(lucks[tick], miss.luck) })
}

// It has one kind of luck all through, and the ticks on either side of it don't.
spec fn is_run(miss: NearMiss, lucks: [Luck?]) -> Bool {
  is_real(miss, lucks)
    and (miss.first == 0 or not are_alike(lucks[miss.first - 1], miss.luck))
    and (miss.last == lucks.size - 1 or not are_alike(lucks[miss.last + 1], miss.luck))
}

// If several ticks tie for nearest, `closest` is the first of them.
spec fn is_nearest(miss: NearMiss, gaps: [Int]) -> Bool {
  0 <= miss.first <= miss.closest <= miss.last < gaps.size
    and (every tick in miss.first..miss.closest { gaps[tick] > gaps[miss.closest] })
    and (every tick in miss.closest..=miss.last { gaps[tick] >= gaps[miss.closest] })
}

// Each one ends before the next begins.
spec fn are_in_order(misses: [NearMiss]) -> Bool {
  every later in 0..misses.size {
    every earlier in 0..later { misses[earlier].last < misses[later].first }
  }
}
