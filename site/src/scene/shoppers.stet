// The twins and the gifts, in their places on the floor.
import ../rules/floor { Floor }
import ../rules/grid { Cell }
import ../rules/motion { Who }
import ../rules/outcome { Outcome }
import ../rules/trip { Frame }
import ./figure { Figure, Mood }
import ./gifts { GiftPicture }
import ./layout { Square, tile_depth, tile_width }
import ./pose { Pose }

// `frame` is the last one that the twins have been seen to reach.
pub view Shopper(who: Who, pose: Pose, floor: Floor, frame: Frame) {
  cell = frame.twins.get(who).at
  mood = mood_of(who, frame.outcome)
  x = (pose.x + 0.5) * F64(tile_width)
  y = (pose.y + 0.75) * F64(tile_depth)

  <g class="shopper {who.name}" transform="translate({x} {y})" data-facing={pose.facing.name}>
    <ellipse class="footing" rx="19" ry="8"/>
    <g class={mood.name} class.hiding={floor.tile(cell) == :coats}>
      <Figure
        who={who}
        facing={if mood == :delighted { :down } else { pose.facing }}
        mood={mood}
        stride={pose.stride}
      />
      if mood == :startled {
        <path class="alarm" d="M-5 -94h10l-2 16h-6zM-3 -74h6v6h-6z"/>
      } else if floor.tile(cell) is :gift(gift) {
        <g transform="translate(0 -78)">
          <circle r="23" fill="#fff8dcd9"/><GiftPicture gift={gift}/>
        </g>
      }
    </g>
  </g>
}

table mood_of(who: Who, outcome: Outcome) -> Mood {
  _     | :bought(_)                 => :delighted
  _     | :bumped or :spotted(:both) => :startled
  :ava  | :spotted(:ava)             => :startled
  :otto | :spotted(:otto)            => :startled
  _     | _                          => :calm
}

// A gift leaves its mat while a twin stands there holding it.
pub view GiftMats(floor: Floor, occupied: [Cell]) {
  for i, cell in grid.cells key i {
    :gift(gift) = floor.tile(cell) else continue
    <Square cell={cell} class="mat">
      <ellipse class="halo" cx="32" cy="36" rx="31" ry="19"/>
      <ellipse cx="32" cy="36" rx="25" ry="14" fill="#ffe49a" stroke="#c9962c" stroke-width="2"/>
      if not occupied.has(cell) {
        <g transform="translate(32 19) scale(1.1)">
          <g class="floating"><GiftPicture gift={gift}/></g>
        </g>
      }
    </Square>
  }
}
