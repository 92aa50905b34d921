// What stands on each square of a floor, and how a floor is written down.
import ./grid { Cell, Column, Direction, Row, columns, rows }

pub type Gift =
  | perfume
  | scarf
  | book
  | teapot
  | umbrella
  | robot
  | hat
  | cactus
  | clock
  | skate
  | record
  | cake
  | kite
  | tulip
  | drum

pub type Tile = carpet | counter | display | coats | polish | walkway(Direction) | gift(Gift)

pub fn Tile.blocks_walking(self) -> Bool { self is :counter | :display }
pub fn Tile.blocks_sight(self) -> Bool { self is :display | :coats }

// Ava comes in at the entrance, and Otto at its mirror image.
pub type Floor { pub readonly tiles: List<Tile>, pub readonly entrance: Cell }
  claim @tiles.size == columns * rows
  // Each twin has a square of their own to come in on, and can stand still there.
  claim @entrance != @entrance.mirrored()
  claim @tiles[index_of(@entrance)] == :carpet
  claim @tiles[index_of(@entrance.mirrored())] is not :counter | :display | :walkway(_)

pub fn index_of(cell: Cell) -> Int { cell.y * columns + cell.x }

pub fn Floor.tile(self, cell: Cell) -> Tile { @tiles[index_of(cell)] }

// Where a step leads, or none if a wall or a fixture is in the way.
pub fn Floor.way_on(self, from: Cell, direction: Direction) -> Cell? {
  claim every to: Cell {
    (result == to)
      == (to.x == from.x + direction.dx
        and to.y == from.y + direction.dy
        and @tile(to) is not :counter | :display)
  }

  next = try from.neighbor(direction)
  if @tile(next).blocks_walking() { none } else { next }
}

pub fn Tile.mirrored(self) -> Tile {
  if self is :walkway(direction) { :walkway(direction.mirrored()) } else { self }
}

pub fn Floor.is_symmetrical_at(self, cell: Cell) -> Bool {
  claim result == match (@tile(cell), @tile(cell.mirrored())) {
    (:walkway(here), :walkway(there)) => here.dx == -there.dx and here.dy == there.dy
    (here, there) => here == there
  }

  @tile(cell.mirrored()) == @tile(cell).mirrored()
}

// Reads a plan that has a character for each square. `A` is the entrance, and the digits from 1
// stand for the kinds in `gifts`. A plan is refused if it leaves Otto nowhere to come in.
pub fn Floor.parse(plan: Str, gifts: [Gift]) -> Floor? {
  lines = plan.lines()
  if lines.any(line => line.size != columns) { return none }

  var tiles = List<Tile>(), entrance: Cell? = none
  for y, line in lines {
    for x, symbol in line.bytes {
      if symbol == 'A' { entrance = Cell { x: try Column.of(x), y: try Row.of(y) } }
      tiles.push(try parse_tile(symbol, gifts))
    }
  }

  if tiles.size != columns * rows { return none }
  Floor.of(tiles, try entrance)
}

// This is none if either twin would have no square of their own to stand on.
pub fn Floor.of(take tiles: List<Tile>, entrance: Cell) -> Floor? {
  require tiles.size == columns * rows
  claim if result is some(floor) { floor.tiles == tiles and floor.entrance == entrance }

  if entrance == entrance.mirrored() or tiles[index_of(entrance)] != :carpet { return none }
  if tiles[index_of(entrance.mirrored())] is :counter | :display | :walkway(_) { return none }
  Floor { tiles, entrance }
}

fn parse_tile(symbol: u8, gifts: [Gift]) -> Tile? {
  match symbol {
    '.' | 'A' => :carpet
    '=' => :counter
    '#' => :display
    '%' => :coats
    '~' => :polish
    '^' => :walkway(:up)
    '<' => :walkway(:left)
    'v' => :walkway(:down)
    '>' => :walkway(:right)
    '1'..='9' => :gift(try gifts.get(symbol - '1'))
    else => none
  }
}
