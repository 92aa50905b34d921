// Plays the real rules and the plain model side by side.
import random
import ./advice { Advice, advise }
import ./departments { department }
import ./design { Design }
import ./floor { Floor }
import ./grid { Direction, columns, rows }
import ./model { Model, Scene, Walker, arrows }
import ./motion { Twin }
import ./near_misses { find_near_misses }
import ./trip { Frame, Trip }
import ./verdict { verdict_on }

fn walker_of(twin: Twin) -> Walker {
  looks = (twin.facing.dx, twin.facing.dy)
  Walker { x: twin.at.x, y: twin.at.y, looks, carried: twin.drift.map(way => (way.dx, way.dy)) }
}

fn scene_of(frame: Frame) -> Scene {
  ending = match frame.outcome {
    :shopping => ""
    :bumped => "bumped"
    :spotted(:both) => "both spot"
    :spotted(who) => "{who.name} spots"
    :bought(_) => "bought"
  }

  Scene { ava: walker_of(frame.twins.ava), otto: walker_of(frame.twins.otto), ending }
}

// Unlike the twelve floors, these may have rings of walkways, dead ends and nothing to buy.
fn random_floor(edit dice: random.Rng) -> (Model, Floor) {
  furniture = "==##%~~~^<v>12" + ".".repeat(dice.below(40))
  loop {
    var squares = List.filled_by(columns * rows, _ => furniture[dice.below(furniture.size)])
    squares[dice.below(squares.size)] = 'A'
    plan = squares.chunks(columns).map(line => line.utf8_lossy()).join("\n")
    if Floor.parse(plan, [:teapot, :robot]) is some(floor) { return (Model(plan), floor) }
  }
}

// Makes random moves and undos in both, and returns the model's ticks for each move that's left.
fn wander(edit dice: random.Rng, model: Model, edit trip: Trip, steps: Int) -> List<List<Scene>> {
  var moves: List<List<Scene>> = [[model.start()]]
  for _ in 0..steps {
    now = copy latest(moves)
    if dice.below(if now.ending == "" { 6 } else { 2 }) == 0 {
      trip.undo()
      moves.truncate(max(moves.size - 1, 1))
    } else {
      way = dice.below(4)
      trip.move([Direction.up, :left, :down, :right][way])
      if now.ending == "" { moves.push(model.move(now, arrows[way])) }
    }

    expect trip.frames.map(scene_of) == moves.flat_map(ticks => ticks)
  }

  moves
}

fn latest(moves: [List<Scene>]) -> Scene { moves.last()?.last() else panic("there's no start") }

test "the model needs exactly par on each floor" {
  shop = department(each(1..=12))
  model = Model(shop.plan)
  expect model.fewest_moves(model.start()) == shop.par
}

test "on any floor, every tick and near miss is the model's" (seed: u64) {
  var dice = random.new(seed)
  (model, floor) = random_floor(edit dice)
  var trip = Trip(floor)
  moves = wander(edit dice, model, edit trip, 60)
  expect find_near_misses(trip)
      .map(miss => (Text(miss.luck.name), miss.first, miss.closest, miss.last))
    == model.near_misses(moves.flat_map(ticks => ticks))
}

test "on any floor, a hint is true of the model" (seed: u64) {
  set_time_limit(120s)
  var dice = random.new(seed)
  (model, floor) = random_floor(edit dice)
  var trip = Trip(floor)
  moves = wander(edit dice, model, edit trip, 12)
  now = latest(moves)
  match advise(trip) {
    some(:go(direction, moves_left)) => {
      expect model.fewest_moves(now) == moves_left
      trip.move(direction)
      expect model.fewest_moves(scene_of(trip.now())) == moves_left - 1
    }
    some(:undo(undos)) => {
      expect model.fewest_moves(latest(moves[..moves.size - undos])) is not none
      expect model.fewest_moves(latest(moves[..moves.size - undos + 1])) is none
    }
    none => expect now.ending == "bought" or model.fewest_moves(model.start()) is none
  }
}

test "on any floor, the verdict is the model's" (seed: u64) {
  set_time_limit(120s)
  var dice = random.new(seed)
  (model, floor) = random_floor(edit dice)
  expect model.verdict() == match verdict_on(Design.of(floor)) {
    :no_pair => "no pair"
    :endless(ring) => ring.map(cell => "{cell.x},{cell.y}").join(" ")
    :unwinnable => "can't be won"
    :playable(made) => "par {made.par}"
    else => "refused"
  }
}
