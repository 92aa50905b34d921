// The made floors that a player has. Every change is a listing that's joined to the one that was
// there, so two copies can be put together in any order.
import json { Json }
import ./bag { Purchase }
import ./design { Design, Name, code_of, name_from, or_untitled }
import ./floor { Floor }
import ./grid { Direction }
import ./trip { Trip }

// It has no par, which only a verdict can give.
pub type Listing {
  pub readonly floor: Floor,
  // Cards are in the order of their places. A card's place is the time when it was added, and an
  // update passes that on to the new floor.
  pub readonly place: Moment,
  pub readonly name: Name,
  named_at: Moment = Moment.epoch(),
  pub readonly best: Trip? = none,
  bought_at: Moment = Moment.epoch(),
  // An update has given its card to another floor. It's off the shelf, but keeps its route.
  pub readonly is_replaced: Bool = false,
  // When it last got or lost a card because of an update.
  card_changed_at: Moment = Moment.epoch(),
}
  claim if @best is some(trip) { trip.floor == @floor and trip.now().outcome is :bought(_) }

pub fn Listing.named(floor: Floor, name: Name, now: Moment) -> Listing {
  Listing { floor, place: now, name, named_at: now }
}

// Playing a floor doesn't name it, so this name only counts if no other is known.
pub fn Listing.played(floor: Floor, name: Name, now: Moment) -> Listing {
  Listing { floor, place: now, name }
}

pub fn Listing.won(purchase: Purchase, name: Name, now: Moment) -> Listing {
  claim result.floor == purchase.venue.floor() and result.best == purchase.trip

  Listing { floor: purchase.trip.floor, place: now, name, best: purchase.trip, bought_at: now }
}

// Joining this one gives a new card to a floor that an update had replaced.
pub fn Listing.with_new_card(self) -> Listing { Listing { ..self, card_changed_at: @place } }

// Joining this one adds its name and route, but no card.
pub fn Listing.out_of_sight(self) -> Listing { Listing { ..self, is_replaced: true } }

pub fn Listing.code(self) -> Text { code_of(@floor) }

fn Listing.beats(self, other: Listing) -> Bool {
  mine = @best else return false
  theirs = other.best else return true
  mine.route().size < theirs.route().size
    or (mine.route().size == theirs.route().size and @bought_at > other.bought_at)
}

// The later change of card counts. Of two that tie, it's one that has a card, and then the older
// card.
fn Listing.is_placed_after(self, other: Listing) -> Bool {
  if @card_changed_at != other.card_changed_at { return @card_changed_at > other.card_changed_at }
  if @is_replaced != other.is_replaced { return other.is_replaced }
  @place < other.place
}

fn Listing.joined(self, other: Listing) -> Listing {
  require @floor == other.floor

  namer = if other.named_at > @named_at { other } else { self }
  winner = if other.beats(self) { other } else { self }
  placer = if other.is_placed_after(self) { other } else { self }
  Listing {
    floor: @floor,
    place: placer.place,
    name: namer.name,
    named_at: namer.named_at,
    best: winner.best,
    bought_at: winner.bought_at,
    is_replaced: placer.is_replaced,
    card_changed_at: placer.card_changed_at,
  }
}

// The times are in microseconds. Players' browsers have these names, so `added_at` stands for a
// listing's `place`, and `moved_at` for its `card_changed_at`.
data SavedListing {
  code: Text,
  added_at: Int,
  name: Text,
  named_at: Int,
  route: List<Direction>,
  bought_at: Int,
  is_replaced: Bool = false,
  moved_at: Int = 0,
}

SavedListing is Json { is_saved = true }

pub fn Listing.saved_text(self) -> Text {
  claim json.try_decode<SavedListing>(result) is some(saved)
    and saved.code == @code()
    and saved.name == @name
    and saved.route == (if @best is some(trip) { trip.route() } else { [] })
    and (saved.added_at, saved.named_at, saved.bought_at)
      == (@place.micros(), @named_at.micros(), @bought_at.micros())
    and (saved.is_replaced, saved.moved_at) == (@is_replaced, @card_changed_at.micros())

  json.encode(SavedListing {
    code: @code(),
    added_at: @place.micros(),
    name: @name,
    named_at: @named_at.micros(),
    route: @best?.route() else [],
    bought_at: @bought_at.micros(),
    is_replaced: @is_replaced,
    moved_at: @card_changed_at.micros(),
  })
}

// Otherwise every update would leave a floor behind in storage.
pub fn Listing.text_to_keep(self) -> Text? {
  claim if result is none { @is_replaced and @best is none } else { result == @saved_text() }

  if @is_replaced and @best is none { none } else { @saved_text() }
}

// This is none if the text is damaged, or isn't of the floor that has this code. As in a bag, a
// route that doesn't end in a purchase counts for nothing. A name that's too long is cut.
pub fn Listing.read(code: Str, text: Str) -> Listing? {
  claim if result is some(listing) { Design.from_code(code) == Design.of(listing.floor) }

  saved = try json.try_decode<SavedListing>(text)
  if saved.code != code { return none }
  floor = try Design.from_code(code)?.floor()
  trip = Trip.along(floor, saved.route)
  Listing {
    floor,
    place: try Moment.checked_from_micros(saved.added_at),
    name: Name.of(saved.name) else or_untitled(name_from(saved.name)),
    named_at: try Moment.checked_from_micros(saved.named_at),
    best: if trip.now().outcome is :bought(_) { trip } else { none },
    bought_at: try Moment.checked_from_micros(saved.bought_at),
    is_replaced: saved.is_replaced,
    card_changed_at: try Moment.checked_from_micros(saved.moved_at),
  }
}

// Its floor, name, place and best trip all come back as they were.
pub fn a_saved_listing_reads_back(listing: Listing) -> Bool {
  claim result

  Listing.read(listing.code(), listing.saved_text()) == listing
}

pub type Listings { by_code: Map<Text, Listing> = Map() }
  claim every code, listing in @by_code { listing.code() == code }

pub fn Listings.new() -> Listings { Listings {} }

pub fn Listings.get(self, code: Str) -> Listing? {
  claim if result is some(listing) { listing.code() == code }

  @by_code.get(code)
}

// This is none unless the floor is on the shelf.
pub fn Listings.card(self, code: Str) -> Listing? {
  claim (result is not none) == (@get(code) is some(listing) and not listing.is_replaced)
  claim result is none or result == @get(code)

  listing = try @get(code)
  if listing.is_replaced { none } else { listing }
}

pub fn Listings.join(edit self, news: Listing) {
  claim every other: Text { other == news.code() or @get(other) == (old self).get(other) }
  claim @get(news.code()) is some(now) and match (old self).get(news.code()) {
    none => now == news
    some(was) => now.name == (if news.named_at > was.named_at { news.name } else { was.name })
      and (now.best == was.best or now.best == news.best)
      and if was.card_changed_at != news.card_changed_at {
        is_placed_as(now, if news.card_changed_at > was.card_changed_at { news } else { was })
      } else if was.is_replaced != news.is_replaced {
        is_placed_as(now, if was.is_replaced { news } else { was })
      } else {
        now.place == min(was.place, news.place) and now.is_replaced == was.is_replaced
      }
      and is_no_worse(now, was)
      and is_no_worse(now, news)
  }

  code = news.code()
  @by_code[code] = if @get(code) is some(was) { was.joined(news) } else { news }
}

spec fn is_placed_as(now: Listing, other: Listing) -> Bool {
  now.place == other.place and now.is_replaced == other.is_replaced
}

// A best route is never lost, and never gets longer.
spec fn is_no_worse(now: Listing, was: Listing) -> Bool {
  if was.best is some(trip) {
    now.best is some(best) and best.route().size <= trip.route().size
  }
}

pub fn Listings.has_card_in(self, place: Moment) -> Bool {
  @by_code.any((_, it) => not it.is_replaced and it.place == place)
}

// Puts another floor and name on this card. That's refused if the card has left its floor or its
// place, if a card has the new floor, or if either floor got or lost a card later.
pub fn Listings.update(edit self, card: Listing, floor: Floor, name: Name, now: Moment) -> Bool {
  spec code = code_of(floor)
  spec is_latest = every _, it in old @by_code { it.named_at < now and it.card_changed_at < now }
  claim if is_latest {
    result == ((old self).card(card.code())?.place == card.place and (old self).card(code) is none)
  }

  claim if result {
    @card(card.code()) is none
      and @card(code) is some(updated)
      and updated.floor == floor
      and (updated.name == name or not is_latest)
      and updated.place == card.place
  } else {
    identical(self, old self)
  }

  claim every other: Text {
    other == code or other == card.code() or @get(other) == (old self).get(other)
  }

  // No other card is touched, and the shelf has as many as it had.
  claim @card_count() == (old self).card_count()
  claim every other: Text {
    other == card.code() or (old self).card(other) is none or @get(other) == (old self).get(other)
  }

  // No floor loses its best route, and none gets another's.
  claim every any_code: Text { @get(any_code)?.best == (old self).get(any_code)?.best }

  former = @card(card.code()) else return false
  if former.place != card.place or former.card_changed_at >= now { return false }
  news = Listing { floor, place: card.place, name, named_at: now, card_changed_at: now }
  if @get(news.code()) is some(was) and (not was.is_replaced or was.card_changed_at >= now) {
    return false
  }

  @join(news)

  // The new floor has gained a card, and the old one is about to lose its own.
  prove @card_count() == (old self).card_count() + 1
  @join(Listing { ..former, is_replaced: true, card_changed_at: now })
  true
}

spec fn Listings.card_count(self) -> Int { @by_code.values().count(it => not it.is_replaced) }

pub fn Listings.remove(edit self, code: Str) {
  claim @get(code) is none
  claim every other: Text { other == code or @get(other) == (old self).get(other) }

  _ = @by_code.swap_remove(code)
}

pub fn Listings.replaced(self) -> List<Listing> { @by_code.values().filter(it => it.is_replaced) }

// The cards on the shelf.
pub fn Listings.newest_first(self) -> List<Listing> {
  claim is_permutation(result, @by_code.values().filter(it => not it.is_replaced))
  claim every i in 1..result.size { result[i - 1].place >= result[i].place }

  @by_code.values().filter(it => not it.is_replaced).sorted_by(listing => -listing.place.micros())
}

// A time for the next change that's later than any here, even if the clock has been put back.
pub fn Listings.next_moment(self, now: Moment) -> Moment {
  var moment = now
  for _, it in @by_code {
    moment =
      max(moment, max(max(it.place, it.card_changed_at), max(it.named_at, it.bought_at)) + 1ms)
  }

  moment
}
