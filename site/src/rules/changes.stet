// What a tab can do to the shelf. A change finds its card by the floor's code. It may be made long
// after it was asked for, so it also has that card's place, which tells whether it's the same card.
import ./design { Name, code_of }
import ./floor { Floor }
import ./listings { Listing, Listings }

// A place is none if the floor had no card.
pub type Change =
  | join(news: Listing, place: Moment?)
  | update(card: Listing, floor: Floor, name: Name, at: Moment)
  | remove(code: Text, place: Moment?)

// Adds a floor, a name or a purchase. A floor that an update had replaced gets a new card.
pub fn Change.joining(shelf: Listings, news: Listing) -> Change {
  code = news.code()
  was_replaced = shelf.get(code)?.is_replaced else false
  :join(if was_replaced { news.with_new_card() } else { news }, shelf.card(code)?.place)
}

// The floors that it's about.
pub fn Change.codes(self) -> List<Text> {
  match self {
    :join(news, _) => [news.code()]
    :update(card, floor, _, _) => [card.code(), code_of(floor)]
    :remove(code, _) => [code]
  }
}

// This is false if what another tab has done rules the change out.
pub fn Change.make_on(self, edit shelf: Listings) -> Bool {
  match self {
    :join(news, place) => {
      // If its card has been updated since, it mustn't make a second card.
      is_updated = shelf.card(news.code()) is none and place is some(was) and shelf.has_card_in(was)
      shelf.join(if is_updated { news.out_of_sight() } else { news })
    }
    :update(card, floor, name, at) => return shelf.update(card, floor, name, at)
    :remove(code, place) => {
      if shelf.card(code)?.place != place { return false }
      shelf.remove(code)
    }
  }

  true
}
