import ./design { Name }
import ./floor { Floor }
import ./listings { Listing }
import ./sketches { sketch }

fn shop(x: Int) -> Floor { sketch([".".repeat(x) + "="]) }

fn card(x: Int, name: Name) -> Listing { Listing.named(shop(x), name, Moment.from_seconds(x)) }

fn shelf_with(cards: [Listing]) -> Listings {
  var listings = Listings()
  for it in cards { listings.join(it) }
  listings
}

fn names(shelf: TabShelf) -> List<Text> { shelf.shown.newest_first().map(it => Text(it.name)) }

const later = Moment.from_seconds(100)

test "an update that's refused doesn't wait" {
  (tea, toys) = (card(1, "Tea"), card(2, "Toys"))
  var shelf = TabShelf(shelf_with([tea, toys]))
  expect not shelf.queue(:update(tea, toys.floor, "Quick", later))
  expect shelf.waiting.is_empty() and names(shelf) == ["Toys", "Tea"]
}

test "a waiting update is made afresh on what's stored, and a bookmark stays with its card" {
  (tea, toys) = (card(1, "Tea"), card(2, "Toys"))
  var shelf = TabShelf(shelf_with([tea]))
  bookmark = shelf.log.bookmark(tea.code())
  expect shelf.queue(:update(tea, toys.floor, "Quick", later))
  shelf.set_stored(shelf_with([tea, toys]))
  expect names(shelf) == ["Toys", "Tea"] and shelf.log.shown_code(bookmark) == tea.code()
  shelf.set_stored(shelf_with([tea]))
  expect names(shelf) == ["Quick"] and shelf.log.shown_code(bookmark) == toys.code()
  shelf.note_saved(shelf.all_floors(), shelf.shown)
  expect shelf.waiting.is_empty() and shelf.log.stored_code(toys.code()) == toys.code()
}
