// What the security camera in the ceiling saw: a plan of the floor, both paths and the near misses.
import ../rules/floor { Floor }
import ../rules/grid { Cell, columns, rows }
import ../rules/motion { Twin, Twins, Who }
import ../rules/near_misses { NearMiss, savior }
import ../rules/sight { sees }
import ../rules/trip { Trip }
import ../scene/gifts { GiftPicture }
import ../scene/ground { degrees }
import ../scene/pose { pose_at, tick_at }

const side = 60

// Each cell's middle is at its coordinates times `side`.
fn middle(cell: Cell) -> Text { "{cell.x * side},{cell.y * side}" }

pub view Overhead(trip: Trip, misses: [NearMiss], time: F64, label: Str) {
  live floor = trip.floor
  live twins = trip.frames[tick_at(trip, time.round())].twins
  live places = number_places(trip, misses)

  <svg
    class="overhead"
    viewBox="-40 -40 {columns * side + 20} {rows * side + 20}"
    role="img"
    aria-label={label}
  >
    <Plan floor={@floor}/>
    for who in Who.all {
      <Gaze floor={@floor} who={who} twin={@twins.get(who)}/>
    }
    for who in Who.all { <Trail trip={trip} time={time} who={who}/> }
    for index, miss in misses {
      if F64(miss.closest) <= time {
        <Marker
          trip={trip}
          miss={miss}
          number={index + 1}
          place={@places[index]}
          is_current={F64(miss.closest) == time}
        />
      }
    }
    for who in Who.all { <Blip trip={trip} time={time} who={who}/> }
  </svg>
}

view Plan(floor: Floor) {
  for i, cell in grid.cells key i {
    <g transform="translate({middle(cell)})">
      <path class="square" d="M-30 -30h60v60h-60z"/>
      match floor.tile(cell) {
        :carpet => {}
        :counter => <path class="low" d="M-27 -27h54v54h-54z"/>
        :display => <path class="tall" d="M-28 -28h56v56h-56zL28 28M28 -28L-28 28"/>
        :coats => <path
          class="tall"
          d="M-28 0h56M-21 -20h8v40h-8zM-4 -20h8v40h-8zM13 -20h8v40h-8z"
        />
        :polish => <path class="shine" d="M-30 -30h60v60h-60zM-14 6L6 -14M-6 14L14 -6"/>
        :walkway(direction) => <path
          class="arrows"
          transform="rotate({degrees(direction)})"
          d="M-30 -22h60M-30 22h60M-18 -9l9 9l-9 9M10 -9l9 9l-9 9"
        />
        :gift(gift) => <GiftPicture gift={gift}/>
      }
    </g>
  }
}

view Gaze(floor: Floor, who: Who, twin: Twin) {
  seen = grid.cells.filter(cell => sees(floor, twin, cell))

  <path class="seen {who.name}" d={seen.map(outline).join("")}/>
}

fn outline(cell: Cell) -> Text { "M{middle(cell)}m-30 -30h60v60h-60z" }

view Trail(trip: Trip, time: F64, who: Who) {
  corners = trip.frames[..tick_at(trip, time)].map(frame => "{middle(frame.twins.get(who).at)} ")
  pose = pose_at(trip, time, who)

  <polyline
    class="trail {who.name}"
    points="{corners.join("")}{pose.x * F64(side)},{pose.y * F64(side)}"
  />
}

view Blip(trip: Trip, time: F64, who: Who) {
  pose = pose_at(trip, time, who)

  <g class="blip {who.name}" transform="translate({pose.x * F64(side)} {pose.y * F64(side)})">
    <path transform="rotate({degrees(pose.facing)})" d="M25 0L12 13A18 18 0 1 1 12 -13z"/>
    <text y="6">{who.label.first_bytes(1)}</text>
  </g>
}

// A point of the picture, in half squares, which is room enough for a near miss's number.
data Place { x: Int, y: Int }

fn Place.is_under(self, twins: Twins) -> Bool {
  [twins.ava.at, twins.otto.at].any(cell => self == Place { x: 2 * cell.x, y: 2 * cell.y })
}

const all_places = List.filled_by((2 * columns - 1) * (2 * rows - 1), index => Place {
  x: index % (2 * columns - 1),
  y: index / (2 * columns - 1),
})

// Each number goes halfway between the twins, or as near as it can without being under another
// number, or under a twin then or at the end. They only share once the whole picture is full.
fn number_places(trip: Trip, misses: [NearMiss]) -> List<Place> {
  var free = all_places.filter(place => not place.is_under(trip.now().twins))
  var places = List<Place>()
  for miss in misses {
    twins = trip.frames[miss.closest].twins
    ideal = Place { x: twins.ava.at.x + twins.otto.at.x, y: twins.ava.at.y + twins.otto.at.y }
    place = free
        .filter(it => not it.is_under(twins))
        .min_by(it => (it.x - ideal.x).pow(2) + (it.y - ideal.y).pow(2))
      else ideal
    free.retain(other => other != place)
    places.push(place)
  }

  places
}

view Marker(trip: Trip, miss: NearMiss, number: Int, place: Place, is_current: Bool) {
  twins = trip.frames[miss.closest].twins
  (from, to) = (twins.ava.at, twins.otto.at)

  <g class="marker" class.current={is_current}>
    if savior(trip.floor, twins) is some(cell) { <path class="savior" d={outline(cell)}/> }
    <polyline points="{middle(from)} {middle(to)}"/>
    <g transform="translate({place.x * side / 2} {place.y * side / 2})">
      <circle r="14"/>
      <text y="6">"{number}"</text>
    </g>
  </g>
}
