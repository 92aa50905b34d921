import ./changes { Change }
import ./sketches { sketch }
import ./verdict { verdict_on }

const up: [Direction] = [:up]

// A move down only turns the twins, and then one up buys the teapots.
fn shop(x: Int) -> Floor {
  sketch([".".repeat(x) + "=", "", "", "", "", "", "1...........1"])
}

fn won(x: Int, route: [Direction], second: Int) -> Listing {
  made = verdict_on(Design.of(shop(x))).made_floor() else panic("it has no par")
  purchase =
    Purchase.ending(:made(made), Trip.along(made.floor, route)) else panic("it buys nothing")
  Listing.won(purchase, "Stale", Moment.from_seconds(second))
}

test "changes give the same listing in any order, and it reads back from its text" {
  var changes: List<Listing> = [
    Listing.named(shop(0), "Tea", Moment.from_seconds(1)),
    won(0, [:down, :up], 2),
    Listing.named(shop(0), "More tea", Moment.from_seconds(3)),
    won(0, [:left, :up], 4),
    won(0, [:down, :down, :up], 5),
  ]

  var listings = Listings()
  while not changes.is_empty() { listings.join(changes.remove(each(0..changes.size))) }
  [only] = listings.newest_first() else panic("there isn't just one")
  expect only.name == "More tea" and only.best?.route() == [:left, :up]
  expect only.place == Moment.from_seconds(1)
  expect Listing.read(only.code(), only.saved_text()) == only
}

test "a saved text gives nothing under another floor's code, and no stars for a bad route" {
  listing = won(0, up, 1)
  expect Listing.read(won(1, up, 1).code(), listing.saved_text()) is none
  back = Listing.read(listing.code(), listing.saved_text().replace(`"up"`, `"down"`))
  expect back is some(damaged) and damaged.best is none
}

test "a floor that's added after the clock was put back is still the newest" {
  var listings = Listings()
  listings.join(won(0, up, 100))
  listings.join(Listing.named(shop(1), "New", listings.next_moment(Moment.from_seconds(5))))
  expect listings.newest_first().map(listing => Text(listing.name)) == ["New", "Stale"]
}

fn names(listings: Listings) -> List<Text> { listings.newest_first().map(it => Text(it.name)) }

test "an update's changes give the same shelf in any order, even onto a floor that's out of sight" {
  card = won(0, up, 3)
  hidden = Listing { ..won(1, [:down, :up], 1), is_replaced: true }
  var after = Listings()
  after.join(card)
  expect after.update(card, shop(1), "Updated", Moment.from_seconds(4))
  var changes: List<Listing> = [
    card,
    hidden,
    Listing.named(shop(2), "Between", Moment.from_seconds(2)),
  ]
    + after.newest_first()
    + after.replaced()

  var listings = Listings()
  while not changes.is_empty() { listings.join(changes.remove(each(0..changes.size))) }
  expect names(listings) == ["Updated", "Between"]
  expect listings.newest_first()[0].best?.route() == [:down, :up]
  [former] = listings.replaced() else panic("there isn't just one")
  expect former.floor == shop(0) and former.best?.route() == up
  expect Listing.read(former.code(), former.text_to_keep() else "") == former
}

test "a replaced floor comes back at the top with its route, even if the clock was put back" {
  card = won(0, up, 1)
  var listings = Listings()
  listings.join(card)
  expect listings.update(card, shop(1), "Updated", Moment.from_seconds(100))
  now = listings.next_moment(Moment.from_seconds(5))
  expect Change.joining(listings, Listing.named(shop(0), "Back", now)).make_on(edit listings)
  expect names(listings) == ["Back", "Updated"] and listings.card(card.code())?.best == card.best
}

test "a listing that was saved before there were updates has a card" {
  listing = won(0, up, 1)
  text = `{"code":"`
    + listing.code()
    + `","added_at":1000000,"name":"Stale","named_at":0,"route":["up"],"bought_at":1000000}`
  expect Listing.read(listing.code(), text) == listing and not listing.is_replaced
}
