import ./grid
import ./sketches { at }

fn painted(brush: Brush, cell: Cell, mirrors: Bool = true) -> List<(Cell, Tile)> {
  var design = Design.blank()
  design.paint(brush, cell, mirrors)
  grid.cells.map(it => (it, design.tile(it))).filter(((_, tile)) => tile != :carpet)
}

test "Mirror swaps left and right walkways, except on the middle column" {
  right = Brush.tile(:walkway(:right))
  expect painted(right, at(5, 0)) == [(at(5, 0), :walkway(:right)), (at(7, 0), :walkway(:left))]
  expect painted(right, at(5, 0), mirrors: false) == [(at(5, 0), :walkway(:right))]
  expect painted(right, at(6, 0)) == [(at(6, 0), :walkway(:right))]
}

test "a brush skips the entrance, from either side of the mirror" {
  expect painted(:tile(:counter), each(at(3, 7), at(9, 7))) == [(at(9, 7), :counter)]
}

test "the entrance brush clears its own square, and no other" {
  var design = Design.blank()
  design.paint(:tile(:coats), at(0, 0), true)
  design.paint(:entrance, at(0, 0), true)
  expect design.entrance == at(0, 0)
  expect design.tile(at(0, 0)) == :carpet and design.tile(at(12, 0)) == :coats
}

test "a name has 24 characters at most, however many bytes they take" {
  letter = each("a", "é", "🎁", "👨‍👩‍👧")
  expect name_from(letter.repeat(each(24, 25))) == letter.repeat(24)
}

test "a name keeps as many whole characters as fit in 500 code points" (accents: List<u8>) {
  characters = accents.map(count => "🎁" + "\u{301}".repeat(count))
  var kept = copy characters
  while kept.size > 24 or kept.sum(it => it.char_count()) > 500 { _ = kept.pop() }
  expect name_from(characters.join("")) == kept.join("")
}

expect or_untitled("") == "Untitled" and or_untitled(" \u{a0}") == "Untitled"
expect or_untitled(" Tea ") == " Tea "

test "links that are already out there keep their tiles" {
  expect all_tiles[..9] == [
    :carpet, :counter, :display, :coats, :polish, :walkway(:up), :walkway(:left), :walkway(:down),
    :walkway(:right),
  ]
  expect all_tiles[9..].map(tile => if tile is :gift(gift) { gift.name } else { "" }).join(" ")
    == "perfume scarf book teapot umbrella robot hat cactus clock skate record cake kite tulip drum"
}

test "bytes with no such square or tile, or with the entrance off the carpet, are no design" {
  var bytes = Design.blank().to_bytes()
  expect Design.from_bytes(bytes) == Design.blank() and Design.from_bytes(bytes[1..]) is none
  (place, byte) = each((0, 13), (1, 8), (2, 24), (2 + 7 * 13 + 3, 1))
  bytes[place] = u8(byte)
  expect Design.from_bytes(bytes) is none
}
