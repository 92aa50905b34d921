// The picture of the store, at one moment of a trip.
import ../rules/grid { rows }
import ../rules/motion { Who }
import ../rules/trip { Trip }
import ./fixtures { FixtureRow }
import ./ground { Ground }
import ./layout { floor_depth, floor_width }
import ./overlays { Gaze, SightLine }
import ./pose { pose_at, tick_at }
import ./room { Room }
import ./shoppers { GiftMats, Shopper }

// Its children are drawn on top.
pub view Scene(name: Str, hue: Int, trip: Trip, time: F64, children: view()) {
  live floor = trip.floor
  live frame = trip.frames[tick_at(trip, time.round())]

  <svg
    class="scene"
    viewBox="-12 -84 {floor_width + 24} {floor_depth + 98}"
    role="img"
    aria-label="The {name} floor"
  >
    <Room name={name} hue={hue}/>
    <Ground floor={@floor}/>
    for who in Who.all {
      <Gaze floor={@floor} who={who} twin={@frame.twins.get(who)}/>
    }
    <GiftMats floor={@floor} occupied={[@frame.twins.ava.at, @frame.twins.otto.at]}/>
    // Rows are drawn from the back, so that nearer things cover further ones.
    for y in 0..rows {
      for who in Who.all {
        pose = pose_at(trip, time, who)
        if pose.y.round() == F64(y) {
          <Shopper who={who} pose={pose} floor={@floor} frame={@frame}/>
        }
      }
      <FixtureRow floor={@floor} y={y} hue={hue}/>
    }
    if @frame.outcome is :spotted(_) and time == time.round() { <SightLine twins={@frame.twins}/> }
    children()
  </svg>
}
