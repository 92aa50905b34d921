// Judges each tick: have the twins met, have they bought their presents, or do they go on?
import ./floor { Floor, Gift }
import ./motion { Control, Twins }
import ./sight { is_clear, is_in_view, sees }

pub type Spotter = ava | otto | both

pub type Outcome = shopping | bumped | spotted(Spotter) | bought(Gift)

pub fn Outcome.is_meeting(self) -> Bool {
  claim result == (self is not :shopping | :bought(_))

  self is :bumped | :spotted(_)
}

// Twins who change places end up back to back, but they've still walked into each other.
fn have_collided(before: Twins, now: Twins) -> Bool {
  now.ava.at == now.otto.at or (now.ava.at == before.otto.at and now.otto.at == before.ava.at)
}

pub fn judge(floor: Floor, before: Twins, now: Twins) -> Outcome {
  spec ava_can_see = is_in_view(now.ava, now.otto.at) and is_clear(floor, now.ava.at, now.otto.at)
  spec otto_can_see = is_in_view(now.otto, now.ava.at) and is_clear(floor, now.otto.at, now.ava.at)
  spec have_changed_places = (now.ava.at, now.otto.at) == (before.otto.at, before.ava.at)
  spec are_apart = now.ava.at != now.otto.at and not have_changed_places
  claim (result == :bumped) == not are_apart
  claim (result is :spotted(:ava) | :spotted(:both)) == (are_apart and ava_can_see)
  claim (result is :spotted(:otto) | :spotted(:both)) == (are_apart and otto_can_see)
  claim every gift: Gift {
    (result == :bought(gift))
      == (floor.tile(now.ava.at) == :gift(gift)
        and floor.tile(now.otto.at) == :gift(gift)
        and are_apart
        and not ava_can_see
        and not otto_can_see)
  }

  // One present is never sold to both of them.
  claim if result is :bought(_) { now.ava.at != now.otto.at }

  if have_collided(before, now) { return :bumped }
  if spotter(sees(floor, now.ava, now.otto.at), sees(floor, now.otto, now.ava.at)) is some(who) {
    return :spotted(who)
  }

  match (floor.tile(now.ava.at), floor.tile(now.otto.at)) {
    (:gift(hers), :gift(his)) if hers == his => :bought(hers)
    else => :shopping
  }
}

table spotter(ava_sees: Bool, otto_sees: Bool) -> Spotter? {
  true  | true  => :both
  true  | false => :ava
  false | true  => :otto
  false | false => none
}

// This says what a bump is without the rule's two cases. Let both twins glide evenly through a
// tick. If they're ever at one point after setting out, they've bumped.
pub proof fn nobody_walks_through_the_other(
  floor: Floor,
  before: Twins,
  control: Control,
  part: Int,
  whole: Int,
) {
  require 0 < part <= whole

  spec now = before.tick(floor, control)
  claim if coincide(before, now, part, whole) { judge(floor, before, now) == :bumped }
}

// And they never bump without being at one point, either halfway through the tick or at its end.
pub proof fn nobody_bumps_from_afar(floor: Floor, before: Twins, now: Twins) {
  require judge(floor, before, now) == :bumped
  claim coincide(before, now, 1, 2) or coincide(before, now, 1, 1)
}

// Whether the twins are at one point when `part / whole` of the tick has gone.
spec fn coincide(before: Twins, now: Twins, part: Int, whole: Int) -> Bool {
  spec left = whole - part
  (before.ava.at.x - before.otto.at.x) * left + (now.ava.at.x - now.otto.at.x) * part == 0
    and (before.ava.at.y - before.otto.at.y) * left + (now.ava.at.y - now.otto.at.y) * part == 0
}
