// A visit to one floor, with every tick so far. The game and its replay are both drawn from this.
import ./floor { Floor }
import ./grid { Direction, columns, rows }
import ./motion { Control, Twins, is_on_sound_footing }
import ./outcome { Outcome, judge }
import ./sight { sees }

// A ride that's any longer has crossed some square the same way twice, and so would never let go.
// A move ends after this many ticks at the latest.
pub const longest_ride = columns * rows * 4

// How things stand after a tick, and the control that Ava was given for it.
pub data Frame { control: Control = none, twins: Twins, outcome: Outcome = :shopping }

pub fn Frame.next(self, floor: Floor, control: Control) -> Frame {
  claim result.control == control and result.twins == @twins.tick(floor, control)
  claim result.outcome == judge(floor, @twins, result.twins)

  twins = @twins.tick(floor, control)
  Frame { control, twins, outcome: judge(floor, @twins, twins) }
}

pub fn Frame.is_rolling_on(self) -> Bool { @outcome == :shopping and @twins.are_drifting() }

// Where a whole move would end, for a search that has no use for the ticks on the way.
pub fn Frame.after_move(self, floor: Floor, direction: Direction) -> Frame {
  claim result == ticks_of_move(floor, self, direction).last()

  var frame = @next(floor, direction)
  for ridden in 0..longest_ride {
    invariant ([frame] + ride(floor, frame, longest_ride - ridden)).last()
      == ticks_of_move(floor, self, direction).last()

    if not frame.is_rolling_on() { break }
    frame = frame.next(floor, none)
  }

  frame
}

pub type Trip { pub readonly floor: Floor, pub readonly frames: List<Frame> }
  claim @frames.size > 0 and @frames[0] == Frame { twins: Twins.entering(@floor) }
  // The first frame isn't judged as it's made, since nothing can have happened by then.
  claim @frames[0].outcome == judge(@floor, @frames[0].twins, @frames[0].twins)
  // Each frame comes from the last by the rules, and nothing follows a meeting or a purchase.
  claim every tick in 1..@frames.size {
    @frames[tick - 1].outcome == :shopping
      and @frames[tick] == @frames[tick - 1].next(@floor, @frames[tick].control)
  }
  claim every frame in @frames { frame.twins.otto.facing == frame.twins.ava.facing.mirrored() }
  claim every frame in @frames {
    is_on_sound_footing(@floor, frame.twins.ava) and is_on_sound_footing(@floor, frame.twins.otto)
  }
  // It's made of whole moves, so its route says all that there is to know about it.
  claim @frames == frames_along(@floor, route_of(@frames))
  // No meeting goes unnoticed, on any tick.
  claim every frame in @frames {
    frame.outcome.is_meeting() or are_unaware(@floor, frame.twins)
  }

spec fn are_unaware(floor: Floor, twins: Twins) -> Bool {
  twins.ava.at != twins.otto.at
    and not sees(floor, twins.ava, twins.otto.at)
    and not sees(floor, twins.otto, twins.ava.at)
}

pub fn Trip.new(take floor: Floor) -> Trip {
  claim result.floor == floor and result.frames.size == 1

  twins = Twins.entering(floor)
  Trip { floor, frames: [Frame { twins }] }
}

pub fn Trip.along(take floor: Floor, route: [Direction]) -> Trip {
  claim result.floor == floor and result.frames == frames_along(floor, route)

  var trip = Trip(floor)
  for direction in route { trip.move(direction) }
  trip
}

pub fn Trip.last_tick(self) -> Int { @frames.size - 1 }

pub fn Trip.now(self) -> Frame {
  claim result == @frames.last()

  @frames[@last_tick()]
}

pub fn Trip.route(self) -> List<Direction> {
  claim result == route_of(@frames)

  @frames.filter_map(frame => frame.control)
}

pub fn Trip.has_moves(self) -> Bool {
  claim result == not route_of(@frames).is_empty()

  @frames.any(frame => frame.control is not none)
}

// Whether it has a move, and is unfinished. A meeting doesn't finish a trip, since it can be
// undone.
pub fn Trip.is_under_way(self) -> Bool {
  claim result == (@has_moves() and (@now().outcome == :shopping or @now().outcome.is_meeting()))

  @has_moves() and @now().outcome is not :bought(_)
}

// A move is one tick with a control, and then as many without as the floor needs to let go.
pub fn Trip.move(edit self, direction: Direction) {
  claim @floor == old @floor
  claim if old @now().outcome != :shopping { self == old self }
  claim if old @now().outcome == :shopping {
    @frames == old @frames + ticks_of_move(@floor, old @now(), direction)
      and route_of(@frames) == route_of(old @frames) + [direction]
  }

  if @now().outcome != :shopping { return }
  var frame = @now().next(@floor, direction)
  proof a_move_begins(@floor, @frames, @now(), direction)
  @frames.push(frame)
  for ridden in 0..longest_ride {
    invariant @frames[@frames.size - 1] == frame
    invariant @frames + ride(@floor, frame, longest_ride - ridden)
      == old @frames + ticks_of_move(@floor, old @now(), direction)
    invariant route_of(@frames) == route_of(old @frames) + [direction]

    if not frame.is_rolling_on() { break }
    proof a_ride_goes_on(@floor, @frames, frame, longest_ride - ridden)
    frame = frame.next(@floor, none)
    @frames.push(frame)
  }
}

pub fn Trip.undo(edit self) {
  spec route = route_of(old @frames)
  claim @floor == old @floor
  claim route_of(@frames) == route[..max(route.size - 1, 0)]

  began = @frames.find_last_where(frame => frame.control is not none) else return
  proof the_last_move_comes_off(@floor, @frames, began)
  @frames.truncate(began)
}

// Undo leaves no trace of a move, however long its ride was and however it ended.
pub fn undo_takes_back_a_move(trip: Trip, direction: Direction) -> Bool {
  claim result

  var after = copy trip
  after.move(direction)
  after.undo()
  trip.now().outcome != :shopping or after == trip
}

// So it's enough to save a trip's route.
pub proof fn a_route_gives_back_its_trip(trip: Trip) {
  claim Trip.along(trip.floor, trip.route()) == trip
}

pub spec fn route_of(frames: [Frame]) -> [Direction] { frames.filter_map(frame => frame.control) }

// Every frame of the trip that takes this route. Moves after a meeting or a purchase are ignored.
pub spec fn frames_along(floor: Floor, route: [Direction]) -> [Frame] {
  claim result.size > 0

  direction = route.last() else return [Frame { twins: Twins.entering(floor) }]
  earlier = frames_along(floor, route[..route.size - 1])
  latest = earlier[earlier.size - 1]
  if latest.outcome == :shopping {
    earlier + ticks_of_move(floor, latest, direction)
  } else {
    earlier
  }
}

spec fn ticks_of_move(floor: Floor, from: Frame, direction: Direction) -> [Frame] {
  step = from.next(floor, direction)
  [step] + ride(floor, step, longest_ride)
}

// The frames that follow this one with no control, until the trip ends or nobody is being carried.
pub spec fn ride(floor: Floor, from: Frame, ticks_left: Int) -> [Frame] {
  claim every frame in result { frame.control is none }

  if ticks_left <= 0 or from.outcome != :shopping or not from.twins.are_drifting() { return [] }
  next = from.next(floor, none)
  [next] + ride(floor, next, ticks_left - 1)
}

// Without these two, the proof of `Trip.move` takes a long search.
proof fn a_move_begins(floor: Floor, so_far: [Frame], from: Frame, direction: Direction) {
  spec step = from.next(floor, direction)
  claim so_far + ticks_of_move(floor, from, direction)
    == (so_far + [step]) + ride(floor, step, longest_ride)
}

proof fn a_ride_goes_on(floor: Floor, so_far: [Frame], from: Frame, ticks_left: Int) {
  require ticks_left > 0 and from.is_rolling_on()

  spec next = from.next(floor, none)
  claim so_far + ride(floor, from, ticks_left)
    == (so_far + [next]) + ride(floor, next, ticks_left - 1)
}

proof fn the_last_move_comes_off(floor: Floor, frames: [Frame], began: Int) {
  require frames == frames_along(floor, route_of(frames))
  require 0 <= began < frames.size and frames[began].control is not none
  require every later in began + 1..frames.size { frames[later].control is none }

  spec route = route_of(frames)
  claim route.size > 0 and route_of(frames[..began]) == route[..route.size - 1]
  claim frames[..began] == frames_along(floor, route[..route.size - 1])

  prove frames == frames[..began] + [frames[began]] + frames[began + 1..]
  prove route == route_of(frames[..began]) + route_of([frames[began]])
  spec earlier = frames_along(floor, route[..route.size - 1])
  no_move_is_added(floor, route[..route.size - 1])
  spec last_move = ticks_of_move(floor, earlier[earlier.size - 1], route[route.size - 1])
  prove frames == earlier + last_move

  // Only a move's first frame has a control, so the last move begins just where undo cuts.
  prove began == earlier.size
}

proof fn no_move_is_added(floor: Floor, route: [Direction]) {
  claim route_of(frames_along(floor, route)).size <= route.size

  if route.size > 0 { no_move_is_added(floor, route[..route.size - 1]) }
}
