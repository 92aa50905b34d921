// What a tab has done to the shelf. A change waits until it's saved, and meanwhile it's made afresh
// on whatever the browser has, since another tab may get there first.
import ./design { Design, Name }
import ./floor { Floor }
import ./listings { Listing, Listings }

pub type Change =
  // The place is that of the floor's card, if it had one.
  | shelve(news: Listing, place: Moment?)
  | update(card: Listing, floor: Floor, name: Name, at: Moment)
  | remove(card: Listing)

// The floors that it's about.
pub fn Change.codes(self) -> List<Text> {
  match self {
    :shelve(listing, _) | :remove(listing) => [listing.code()]
    :update(card, floor, _, _) => [card.code(), Design.of(floor).code()]
  }
}

// A shelf with some changes made, and the two codes of each update that took effect.
pub type Changed { pub readonly listings: Listings, moves: List<(Text, Text)> = [] }

pub fn Changed.new(stored: Listings, changes: [Change]) -> Changed {
  var listings = stored, moves = List<(Text, Text)>()
  for change in changes {
    match change {
      :shelve(news, place) => listings.keep_for_card(news, place)
      :update(card, floor, name, at) => if listings.update(card, floor, name, at) {
        moves.push((card.code(), Design.of(floor).code()))
      }
      :remove(card) => if listings.card(card.code())?.added_at == card.added_at {
        listings.remove(card.code())
      }
    }
  }

  Changed { listings, moves }
}

pub fn Changed.has_updated_card(self) -> Bool {
  @moves.any(((_, to)) => @listings.card(to) is not none)
}

// A card goes by its floor's code, which an update changes.
pub fn Changed.code_after(self, before: Str) -> Text {
  var code = Text(before)
  for (from, to) in @moves {
    if code == from { code = to }
  }

  code
}

pub fn Changed.code_before(self, after: Str) -> Text {
  var code = Text(after)
  for (from, to) in reverse @moves {
    if code == to { code = from }
  }

  code
}
