// The picture of the store, at one moment of a trip.
import ../rules/departments { Department }
import ../rules/floor { Floor }
import ../rules/grid { rows }
import ../rules/motion { Twin, Twins, Who }
import ../rules/sight { distance_squared, sees }
import ../rules/trip { Trip }
import ./fixtures { FixtureRow }
import ./ground { Ground }
import ./layout { floor_depth, floor_width, tile_depth, tile_width }
import ./pose { pose_at, tick_at }
import ./room { Room }
import ./shoppers { GiftMats, Shopper }

pub view Scene(shop: Department, trip: Trip, time: F64) {
  live floor = trip.floor
  live frame = trip.frames[tick_at(trip, time.round())]

  <svg
    class="scene"
    viewBox="-12 -84 {floor_width + 24} {floor_depth + 98}"
    role="img"
    aria-label="The {shop.name} floor"
  >
    <Room name={shop.name} hue={shop.hue}/>
    <Ground floor={@floor}/>
    for who in Who.all {
      <Gaze floor={@floor} who={who} twin={@frame.twins.get(who)}/>
    }
    <GiftMats floor={@floor} occupied={[@frame.twins.ava.at, @frame.twins.otto.at]}/>
    // Rows are drawn from the back, so that nearer things cover further ones.
    for y in 0..rows {
      for who in Who.all {
        pose = pose_at(trip, time, who)
        if pose.y.round() == F64(y) {
          <Shopper who={who} pose={pose} floor={@floor} frame={@frame}/>
        }
      }
      <FixtureRow floor={@floor} y={y} hue={shop.hue}/>
    }
    if @frame.outcome is :spotted(_) and time == time.round() { <SightLine twins={@frame.twins}/> }
  </svg>
}

// Tints the squares that a twin sees, by the same rule that decides whether they spot the other.
view Gaze(floor: Floor, who: Who, twin: Twin) {
  <g class="gaze {who.name}">
    for i, cell in grid.cells key i {
      if not sees(floor, twin, cell) { continue }
      strength = 0.5 - 0.06 * F64(distance_squared(twin.at, cell)).sqrt()
      <rect
        x={cell.x * tile_width}
        y={cell.y * tile_depth}
        width={tile_width}
        height={tile_depth}
        fill-opacity={strength}
      />
    }
  </g>
}

view SightLine(twins: Twins) {
  ends = [twins.ava.at, twins.otto.at].map(
    at => "{at.x * tile_width + tile_width / 2},{at.y * tile_depth + tile_depth / 2}"
  )

  <polyline class="sight-line" points={ends.join(" ")}/>
}
