// How the twins move. Neither one's step depends on who they are or on where the other is.
import ./floor { Floor }
import ./grid { Cell, Direction }

// What the player asks for on one tick. It's none while they wait for a slide or a ride to end.
pub type Control = Direction?

// `drift` is the way that the floor will carry this twin on the next tick, whatever the control is.
pub data Twin { at: Cell, facing: Direction = :up, drift: Direction? = none }

pub data Twins { ava: Twin, otto: Twin }

pub table Who | label: Str {
  ava         | "Ava"
  otto        | "Otto"
}

pub fn Twins.get(self, who: Who) -> Twin {
  if who == :ava { @ava } else { @otto }
}

pub fn mirror(control: Control) -> Control {
  claim (result == :left) == (control == :right) and (result == :right) == (control == :left)
  claim if control != :left and control != :right { result == control }

  (try control).mirrored()
}

pub fn Twin.step(self, floor: Floor, control: Control) -> Twin {
  // The store can stop a twin or carry one along, but only the control turns them.
  claim result.facing == (control else @facing)
  claim (result.at.x - @at.x).abs() + (result.at.y - @at.y).abs() <= 1
  claim result.at == @at or not floor.tile(result.at).blocks_walking()

  // Only polish and walkways carry a twin, and nobody moves unless they're carried or steered.
  claim result.drift is none or floor.tile(result.at) is :polish | :walkway(_)
  claim if @drift is none and control is none { result == self }

  // A twin whom the store leaves alone goes where they're told.
  claim if @drift is none and control is some(direction) {
    result.at == (floor.way_on(@at, direction) else @at)
  }

  // A twin who's being carried goes that way, whatever they're told.
  claim if @drift is some(direction) { result.at == (floor.way_on(@at, direction) else @at) }

  // A walkway that they've come onto carries them its own way, and polish the way that they came.
  // Both let go only when something is in the way.
  claim every onward: Direction {
    (result.drift == onward)
      == (result.at != @at
        and floor.way_on(result.at, onward) is not none
        and match floor.tile(result.at) {
          :walkway(direction) => direction == onward
          :polish => result.at.x - @at.x == onward.dx and result.at.y - @at.y == onward.dy
          else => false
        })
  }

  claim if is_on_sound_footing(floor, self) { is_on_sound_footing(floor, result) }

  standing = Twin { at: @at, facing: control else @facing }
  heading = (if @drift is none { control } else { @drift }) else return standing
  at = floor.way_on(@at, heading) else return standing
  Twin { ..standing, at, drift: drift_after(floor, at, heading) }
}

fn drift_after(floor: Floor, at: Cell, heading: Direction) -> Direction? {
  onward = match floor.tile(at) {
    :polish => heading
    :walkway(direction) => direction
    else => return none
  }

  if floor.way_on(at, onward) is none { none } else { onward }
}

pub fn Twins.entering(floor: Floor) -> Twins {
  claim result.ava == Twin { at: floor.entrance, facing: :up, drift: none }
  claim are_reflections(result)

  Twins { ava: Twin { at: floor.entrance }, otto: Twin { at: floor.entrance.mirrored() } }
}

pub fn Twins.tick(self, floor: Floor, control: Control) -> Twins {
  claim result.ava == @ava.step(floor, control)
  claim result.otto == @otto.step(floor, mirror(control))

  Twins { ava: @ava.step(floor, control), otto: @otto.step(floor, mirror(control)) }
}

pub fn Twins.are_drifting(self) -> Bool {
  claim result == not (@ava.drift is none and @otto.drift is none)

  @ava.drift is not none or @otto.drift is not none
}

// Nobody is inside a fixture, is carried into one, or stands still on a walkway that's running.
pub spec fn is_on_sound_footing(floor: Floor, twin: Twin) -> Bool {
  if twin.drift is some(onward) and floor.way_on(twin.at, onward) is none { return false }
  match floor.tile(twin.at) {
    :counter | :display => false
    :walkway(onward) if floor.way_on(twin.at, onward) is not none => twin.drift == onward
    :polish => true
    else => twin.drift is none
  }
}

spec fn are_reflections(twins: Twins) -> Bool {
  twins.otto.at == twins.ava.at.mirrored()
    and twins.otto.facing == twins.ava.facing.mirrored()
    and twins.otto.drift == mirror(twins.ava.drift)
}

// In a store that's truly symmetrical, nothing that the player does puts the twins out of step.
pub proof fn a_symmetrical_store_keeps_them_in_step(floor: Floor, twins: Twins, control: Control) {
  require every cell: Cell { floor.is_symmetrical_at(cell) }
  claim are_reflections(Twins.entering(floor))
  claim if are_reflections(twins) { are_reflections(twins.tick(floor, control)) }
}

// Even once they're out of step, their moves are mirrored unless the floor carries them differently
// or stops just one of them.
pub proof fn only_the_store_makes_them_differ(floor: Floor, twins: Twins, control: Control) {
  require twins.otto.drift == mirror(twins.ava.drift)
  require every heading: Direction {
    if heading == twins.ava.drift or heading == control {
      (floor.way_on(twins.ava.at, heading) is none)
        == (floor.way_on(twins.otto.at, heading.mirrored()) is none)
    }
  }

  spec next = twins.tick(floor, control)
  claim next.otto.at.x - twins.otto.at.x == twins.ava.at.x - next.ava.at.x
  claim next.otto.at.y - twins.otto.at.y == next.ava.at.y - twins.ava.at.y
}

// Neither twin has a will of their own. Put each where the other was, with the controls swapped
// too, and each does just what the other did.
pub proof fn the_store_treats_them_alike(floor: Floor, twins: Twins, control: Control) {
  spec next = twins.tick(floor, control)
  claim Twins { ava: twins.otto, otto: twins.ava }.tick(floor, mirror(control))
    == Twins { ava: next.otto, otto: next.ava }
}
