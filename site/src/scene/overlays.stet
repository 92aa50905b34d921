// Marks that are drawn over the store, to help the player read it.
import ../rules/floor { Floor }
import ../rules/grid { Cell, Direction }
import ../rules/motion { Twin, Twins, Who }
import ../rules/sight { distance_squared, sees }
import ./ground { degrees }
import ./layout { Square, floor_depth, floor_width, tile_depth, tile_width }

fn middle(cell: Cell) -> Text {
  "{cell.x * tile_width + tile_width / 2},{cell.y * tile_depth + tile_depth / 2}"
}

// Tints the squares that a twin sees, by the same rule that decides whether they spot the other.
pub view Gaze(floor: Floor, who: Who, twin: Twin) {
  seen = grid.cells.filter(cell => sees(floor, twin, cell))

  <g class="gaze {who.name}">
    for cell in seen key middle(cell) {
      strength = 0.42 - 0.055 * F64(distance_squared(twin.at, cell)).sqrt()
      <rect
        x={cell.x * tile_width}
        y={cell.y * tile_depth}
        width={tile_width}
        height={tile_depth}
        fill-opacity={strength}
      />
    }
    <path d={border(seen)}/>
  </g>
}

// Traces each side of these cells that doesn't adjoin another of them.
fn border(cells: [Cell]) -> Text {
  var path = ""
  for cell in cells {
    for side in Direction.all {
      if cell.neighbor(side) is some(next) and cells.has(next) { continue }
      path.add(
        "M{(cell.x + max(side.dx, 0)) * tile_width} {(cell.y + max(side.dy, 0)) * tile_depth}"
      )
      path.add(if side.dx == 0 { "h{tile_width}" } else { "v{tile_depth}" })
    }
  }

  path
}

expect border([Cell { x: 0, y: 0 }, Cell { x: 1, y: 0 }])
  == "M0 0h64M0 0v56M0 56h64M64 0h64M64 56h64M128 0v56"

pub view SightLine(twins: Twins) {
  <polyline class="sight-line" points="{middle(twins.ava.at)} {middle(twins.otto.at)}"/>
}

// Rings the squares that aren't like their mirror images.
pub view Differences(floor: Floor) {
  <path class="mirror" d="M{floor_width / 2} 0v{floor_depth}"/>
  for i, cell in grid.cells key i {
    if floor.is_symmetrical_at(cell) { continue }
    <Square cell={cell} class="difference">
      <rect x="3" y="3" width={tile_width - 6} height={tile_depth - 6} rx="10"/>
    </Square>
  }
}

pub view HintArrow(from: Cell, direction: Direction) {
  <g class="hint" transform="translate({middle(from)}) rotate({degrees(direction)})">
    <path d="M34 -6h14v-9l18 15l-18 15v-9h-14z"/>
  </g>
}
