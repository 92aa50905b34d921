// A floor as it's being built, which may not be fit to play, and how one is written down.
import codec
import unicode
import ./departments { floor_plan }
import ./floor { Floor, Gift, Tile, index_of }
import ./grid { Cell, Column, Row, columns, rows }

pub const longest_name = 24

// One character can have any number of accents, and a browser takes very long to draw thousands.
pub const most_code_points = 500

pub type Name = Text
  where it.char_count() <= most_code_points and unicode.grapheme_count(it) <= longest_name

// As many of this text's whole characters as a name has room for.
pub fn name_from(text: Str) -> Name {
  var name: Name = ""
  for character in unicode.graphemes(text) { name = Name.of("{name}{character}") else break }
  name
}

pub fn or_untitled(name: Name) -> Name {
  if unicode.trim(name).is_empty() { "Untitled" } else { name }
}

pub type Design { tiles: List<Tile>, pub readonly entrance: Cell }
  claim @tiles.size == columns * rows and @tiles[index_of(@entrance)] == :carpet

pub fn Design.blank() -> Design {
  Design { tiles: List.filled(columns * rows, Tile.carpet), entrance: floor_plan(1).entrance }
}

pub fn Design.of(floor: Floor) -> Design {
  claim result.tiles == floor.tiles and result.entrance == floor.entrance

  Design { tiles: floor.tiles, entrance: floor.entrance }
}

// This is none if the entrance is refused.
pub fn Design.floor(self) -> Floor? {
  claim (result is none)
    == (@entrance.x == 6 or @tile(@entrance.mirrored()) is :counter | :display | :walkway(_))
  claim if result is some(floor) { floor.tiles == @tiles and floor.entrance == @entrance }

  Floor.of(@tiles, @entrance)
}

pub fn Design.tile(self, cell: Cell) -> Tile { @tiles[index_of(cell)] }

pub type Brush = tile(Tile) | entrance

pub fn Design.paint(edit self, brush: Brush, cell: Cell, mirrors: Bool) {
  claim @entrance == if brush == :entrance { cell } else { old @entrance }
  claim every square: Cell {
    @tile(square) == match brush {
      _ if square == @entrance => Tile.carpet
      :tile(tile) if square == cell => tile
      :tile(tile) if mirrors and square == cell.mirrored() => tile.mirrored()
      else => (old self).tile(square)
    }
  }

  match brush {
    :entrance => {
      @tiles[index_of(cell)] = :carpet
      @entrance = cell
    }
    :tile(tile) => {
      // On the middle column the two squares are one, which gets the brush's own tile.
      if mirrors and cell.mirrored() != @entrance {
        @tiles[index_of(cell.mirrored())] = tile.mirrored()
      }

      if cell != @entrance { @tiles[index_of(cell)] = tile }
    }
  }
}

// Links and saved floors give a tile by its place here, so new ones can only go at the end.
pub const all_tiles: List<Tile> = [
  :carpet,
  :counter,
  :display,
  :coats,
  :polish,
  :walkway(:up),
  :walkway(:left),
  :walkway(:down),
  :walkway(:right),
] + Gift.all.map(gift => Tile.gift(gift))

pub const design_size = 2 + columns * rows

fn byte_of(tile: Tile) -> u8 { u8(all_tiles.find(tile) else panic("a tile has no number")) }

pub fn Design.to_bytes(self) -> List<u8> {
  claim result.size == design_size

  [u8(@entrance.x), u8(@entrance.y)] + @tiles.map(byte_of)
}

pub fn Design.from_bytes(bytes: [u8]) -> Design? {
  if bytes.size != design_size or bytes[2..].any(byte => byte >= all_tiles.size) { return none }
  entrance = Cell { x: try Column.of(bytes[0]), y: try Row.of(bytes[1]) }
  tiles = bytes[2..].map(byte => all_tiles[byte])
  if tiles[index_of(entrance)] != :carpet { return none }
  Design { tiles, entrance }
}

// A design is saved as this, and so are the keys of all that's saved about its floor.
pub fn Design.code(self) -> Text { codec.base64_url(@to_bytes()) }

pub fn code_of(floor: Floor) -> Text { Design.of(floor).code() }

pub fn Design.from_code(code: Str) -> Design? {
  Design.from_bytes(try codec.from_base64_exact(code, codec.base64_url_safe))
}

// So no two designs share a code.
pub proof fn a_design_reads_back(design: Design) {
  claim Design.from_bytes(design.to_bytes()) == design
  claim Design.from_code(design.code()) == design
}
