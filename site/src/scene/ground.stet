// Everything that lies flat: the carpet, the polish and the walkways.
import ../rules/floor { Floor }
import ../rules/grid { Direction }
import ./layout { Square, floor_depth, floor_width, tile_depth, tile_width }

pub view Ground(floor: Floor) {
  <rect width={floor_width} height={floor_depth} fill="#f6ecd9"/>
  for i, cell in grid.cells key i {
    <Square cell={cell}>
      match floor.tile(cell) {
        :polish => <Polish/>
        :walkway(direction) => <Walkway direction={direction}/>
        else => if i % 2 == 0 {
          <rect width={tile_width} height={tile_depth} fill="#ede0c8"/>
        }
      }
    </Square>
  }
  <rect width={floor_width} height="7" fill="#0002"/>
}

pub view Polish() {
  <rect width={tile_width} height={tile_depth} fill="#a9e3d8" stroke="#dcf7f1"/>
  <path d="M6 56L38 0h13L19 56zM25 56L57 0h4L29 56z" fill="#fff6"/>
  <path class="glint" d="M15 8q1 6 7 7q-6 1 -7 7q-1 -6 -7 -7q6 -1 7 -7" fill="#fff"/>
}

pub table degrees(direction: Direction) -> Int {
  :right => 0
  :down  => 90
  :left  => 180
  :up    => 270
}

pub view Walkway(direction: Direction) {
  (length, width) = if direction.dx == 0 {
    (tile_depth, tile_width)
  } else {
    (tile_width, tile_depth)
  }

  turn = "translate({tile_width / 2} {tile_depth / 2}) rotate({degrees(direction)})"

  // The inner svg clips the arrows as they run off the end of the square.
  <g class="walkway" transform={turn}>
    <svg x={-length / 2} y={-width / 2} width={length} height={width}>
      <rect y="2" width={length} height={width - 4} fill="#c9cfd6"/>
      <rect y="7" width={length} height={width - 14} fill="#4b5563"/>
      <g class="belt" style.--stride="{length / 2}px">
        for arrow in -1..=1 {
          <path d="M{arrow * length / 2 + 8} {width / 2 - 10}l10 10l-10 10"/>
        }
      </g>
    </svg>
  </g>
}
