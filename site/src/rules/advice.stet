// Finds the shortest way to a purchase, for hints.
import ./floor { Floor }
import ./grid { Direction }
import ./motion { Twin, Twins }
import ./trip { Frame, Trip, frames_along, route_of }

part proofs/advice

// Whether a player who makes these moves from the entrance ends up with the presents.
pub spec fn buys(floor: Floor, route: [Direction]) -> Bool {
  frames = frames_along(floor, route)
  frames[frames.size - 1].outcome is :bought(_)
}

spec fn has_a_way(floor: Floor, so_far: [Direction]) -> Bool {
  any rest: List<Direction> { buys(floor, so_far + rest) }
}

// The moves that are left to make, or none if no moves would do.
pub fn shortest_route(trip: Trip) -> List<Direction>? {
  spec so_far = route_of(trip.frames)
  claim if result is some(rest) { buys(trip.floor, so_far + rest) }
  claim every other: List<Direction> {
    if buys(trip.floor, so_far + other) { result is some(rest) and rest.size <= other.size }
  }

  claim if buys(trip.floor, so_far) { result is some(rest) and rest.is_empty() }

  var search = Search(trip.floor, trip.now())
  while search.next < search.visits.size
      and search.visits[search.next].frame.outcome is not :bought(_) {
    invariant search.floor == trip.floor and search.start == trip.now()

    search.explore_next()
  }

  prove every rest: List<Direction> {
    buys(trip.floor, so_far + rest) == (end_of(trip.floor, trip.now(), rest).outcome is :bought(_))
  } by {
    the_search_plays_by_the_rules(trip, rest)
  }

  prove every other: List<Direction> {
    if end_of(trip.floor, trip.now(), other).outcome is :bought(_) {
      search.next < search.visits.size and search.visits[search.next].moves <= other.size
    }
  } by {
    no_route_is_missed(search, other)
  }

  if search.next < search.visits.size { search.route_to(search.next) } else { none }
}

// A position that the search has reached in so many moves, with the index of the one before it and
// the move between.
data Visit { frame: Frame, moves: Int = 0, came_by: (Int, Direction)? = none }

// It goes breadth first. `seen` has the index of each position's visit, and the visits before
// `next` have been explored.
type Search { floor: Floor, start: Frame, visits: List<Visit>, seen: Map<Frame, Int>, next: Int }
  claim 0 <= @next <= @visits.size and is_tree(@floor, @start, @visits)
  claim is_index_of(@seen, @visits) and @seen.get(position(@start)) == 0
  claim is_queued(@visits, @next)
  claim every done in 0..@next { is_explored(@floor, @visits, @seen, done) }

fn Search.new(floor: Floor, start: Frame) -> Search {
  var seen = Map<Frame, Int>()
  seen[position(start)] = 0
  Search { floor, start, visits: [Visit { frame: start }], seen, next: 0 }
}

fn Search.explore_next(edit self) {
  require @next < @visits.size and @visits[@next].frame.outcome is not :bought(_)
  claim @floor == old @floor and @start == old @start and @next == old @next + 1

  if @visits[@next].frame.outcome == :shopping {
    for tried, direction in Direction.all {
      invariant @floor == old @floor and @start == old @start and @next == old @next
      invariant @next < @visits.size and @visits[@next] == old @visits[@next]
      invariant every way: Direction {
        if Int(way) < tried { is_followed(@floor, @visits, @seen, @visits[@next], way) }
      }

      @follow(direction)
    }
  }

  @next += 1
}

fn Search.follow(edit self, direction: Direction) {
  require @next < @visits.size and @visits[@next].frame.outcome == :shopping

  from = @visits[@next]
  frame = from.frame.after_move(@floor, direction)
  if frame.outcome.is_meeting() or @seen.has(position(frame)) { return }
  @seen[position(frame)] = @visits.size
  @visits.push(Visit { frame, moves: from.moves + 1, came_by: (@next, direction) })
}

fn Search.route_to(self, last: Int) -> List<Direction> {
  require 0 <= last < @visits.size
  claim end_of(@floor, @start, result) == @visits[last].frame and result.size == @visits[last].moves

  (earlier, direction) = @visits[last].came_by else return []
  @route_to(earlier) + [direction]
}

// The next move turns both twins, so the way that they face now makes no difference to it.
fn position(frame: Frame) -> Frame {
  (ava, otto) = (frame.twins.ava, frame.twins.otto)
  twins = Twins { ava: Twin { ..ava, facing: :up }, otto: Twin { ..otto, facing: :up } }
  Frame { twins, outcome: frame.outcome }
}

pub type Advice = go(direction: Direction, moves_left: Int) | undo(moves: Int)

// This is none once the presents are bought, or if they never could have been.
pub fn advise(take trip: Trip) -> Advice? {
  spec floor = old trip.floor
  spec so_far = route_of(old trip.frames)
  claim if result is some(:go(direction, moves_left)) {
    (any rest: List<Direction> {
      buys(floor, so_far + rest) and rest.first() == direction and rest.size == moves_left
    })
      and (every rest: List<Direction> {
        if buys(floor, so_far + rest) { rest.size >= moves_left }
      })
  }

  // "There's no way to the presents from here" is true, and no fewer undos would open one.
  claim if result is some(:undo(moves)) {
    0 < moves <= so_far.size
      and has_a_way(floor, so_far[..so_far.size - moves])
      and (every fewer in 0..moves { not has_a_way(floor, so_far[..so_far.size - fewer]) })
  }

  claim (result is none)
    == (buys(floor, so_far)
      or every moves in 0..=so_far.size { not has_a_way(floor, so_far[..so_far.size - moves]) })

  for undone in 0..trip.route().size + 1 {
    invariant trip.floor == floor
      and route_of(trip.frames) == so_far[..max(so_far.size - undone, 0)]

    if shortest_route(trip) is some(route) {
      return if undone > 0 { :undo(undone) } else { :go(try route.first(), route.size) }
    }

    trip.undo()
  }

  none
}
