// The squares of a shop floor, and the mirror that runs down its middle column.
import json { Json }

pub const columns = 13
pub const rows = 8

pub type Column = Int where 0 <= it < columns
pub type Row = Int where 0 <= it < rows

pub table Direction | dx: Int | dy: Int {
  up                | 0       | -1
  left              | -1      | 0
  down              | 0       | 1
  right             | 1       | 0
}

pub Direction is Json

pub fn Direction.mirrored(self) -> Direction {
  claim result.dx == -@dx and result.dy == @dy

  match self {
    :left => :right
    :right => :left
    else => self
  }
}

pub data Cell { x: Column, y: Row }

pub fn Cell.mirrored(self) -> Cell {
  claim result.x + @x == columns - 1 and result.y == @y

  Cell { x: columns - 1 - @x, y: @y }
}

// This is none where the wall is.
pub fn Cell.neighbor(self, direction: Direction) -> Cell? {
  Cell { x: try Column.of(@x + direction.dx), y: try Row.of(@y + direction.dy) }
}

// Every cell, in reading order.
pub const cells: List<Cell> = list_cells()

fn list_cells() -> List<Cell> {
  var found = List<Cell>()
  for y in 0..rows {
    for x in 0..columns { found.push(Cell { x, y }) }
  }

  found
}
