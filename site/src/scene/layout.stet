// Where things go in the picture of the store, which is seen from above and a little in front.
import ../rules/grid { Cell, columns, rows }

pub const tile_width = 64
pub const tile_depth = 56
pub const floor_width = columns * tile_width
pub const floor_depth = rows * tile_depth

// Draws its children from the top left corner of a cell.
pub view Square(cell: Cell, children: view(), ...g) {
  <g transform="translate({cell.x * tile_width} {cell.y * tile_depth})" ...>children()</g>
}
