// A visit to one floor, with every tick so far. The game and its replay are both drawn from this.
import ./floor { Floor }
import ./grid { Direction }
import ./motion { Control, Twins, is_on_sound_footing }
import ./outcome { Outcome, judge }
import ./sight { sees }

// A ring of walkways would never let go, so a move ends after this many ticks at the latest.
const longest_ride = 100

// How things stand after a tick, and the control that Ava was given for it.
pub data Frame { control: Control = none, twins: Twins, outcome: Outcome = :shopping }

fn Frame.next(self, floor: Floor, control: Control) -> Frame {
  claim result.control == control and result.twins == @twins.tick(floor, control)
  claim result.outcome == judge(floor, @twins, result.twins)

  twins = @twins.tick(floor, control)
  Frame { control, twins, outcome: judge(floor, @twins, twins) }
}

fn Frame.is_rolling_on(self) -> Bool { @outcome == :shopping and @twins.are_drifting() }

// Where a whole move would end, for a search that has no use for the ticks on the way.
pub fn Frame.after_move(self, floor: Floor, direction: Direction) -> Frame {
  var frame = @next(floor, direction)
  for _ in 0..longest_ride {
    if not frame.is_rolling_on() { break }
    frame = frame.next(floor, none)
  }

  frame
}

pub type Trip { pub readonly floor: Floor, pub readonly frames: List<Frame> }
  claim @frames.size > 0 and @frames[0] == Frame { twins: Twins.entering(@floor) }
  // The first frame isn't judged as it's made, since nothing can have happened by then.
  claim @frames[0].outcome == judge(@floor, @frames[0].twins, @frames[0].twins)
  // Each frame comes from the last by the rules, and nothing follows a meeting or a purchase.
  claim every tick in 1..@frames.size {
    @frames[tick - 1].outcome == :shopping
      and @frames[tick] == @frames[tick - 1].next(@floor, @frames[tick].control)
  }
  claim every frame in @frames { frame.twins.otto.facing == frame.twins.ava.facing.mirrored() }
  claim every frame in @frames {
    is_on_sound_footing(@floor, frame.twins.ava) and is_on_sound_footing(@floor, frame.twins.otto)
  }
  // No meeting goes unnoticed, on any tick.
  claim every frame in @frames {
    frame.outcome.is_meeting() or are_unaware(@floor, frame.twins)
  }

spec fn are_unaware(floor: Floor, twins: Twins) -> Bool {
  twins.ava.at != twins.otto.at
    and not sees(floor, twins.ava, twins.otto.at)
    and not sees(floor, twins.otto, twins.ava.at)
}

pub fn Trip.new(take floor: Floor) -> Trip {
  twins = Twins.entering(floor)
  Trip { floor, frames: [Frame { twins }] }
}

pub fn Trip.along(take floor: Floor, route: [Direction]) -> Trip {
  var trip = Trip(floor)
  for direction in route { trip.move(direction) }
  trip
}

pub fn Trip.last_tick(self) -> Int { @frames.size - 1 }
pub fn Trip.now(self) -> Frame { @frames[@last_tick()] }
pub fn Trip.route(self) -> List<Direction> { @frames.filter_map(frame => frame.control) }

// A move is one tick with a control, and then as many without as the floor needs to let go.
pub fn Trip.move(edit self, direction: Direction) {
  if @now().outcome != :shopping { return }
  @tick(direction)
  for _ in 0..longest_ride {
    if not @now().is_rolling_on() { break }
    @tick(none)
  }
}

fn Trip.tick(edit self, control: Control) {
  require @now().outcome == :shopping

  @frames.push(@now().next(@floor, control))
}

pub fn Trip.undo(edit self) {
  while @frames.size > 1 {
    began_move = @now().control is not none
    @frames.truncate(@last_tick())
    if began_move { return }
  }
}
