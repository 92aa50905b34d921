// What a tab has done to the shelf. A change waits until it's saved, and meanwhile it's made afresh
// on whatever the browser has, since another tab may get there first.
import ./bookmark { Update, UpdateLog }
import ./design { Name, code_of }
import ./floor { Floor }
import ./listings { Listing, Listings }

pub type Change =
  // The place is that of the floor's card, if it had one.
  | shelve(news: Listing, place: Moment?)
  | update(card: Listing, floor: Floor, name: Name, at: Moment)
  | remove(card: Listing)

// The floors that it's about.
pub fn Change.codes(self) -> List<Text> {
  match self {
    :shelve(listing, _) | :remove(listing) => [listing.code()]
    :update(card, floor, _, _) => [card.code(), code_of(floor)]
  }
}

// A shelf with some changes made, and all the updates that led to it.
pub type Changed { pub readonly listings: Listings, pub readonly log: UpdateLog }

pub fn Changed.new(stored: Listings, changes: [Change], saved_log: UpdateLog) -> Changed {
  var listings = stored, updates = List<Update>(), log = saved_log
  for change in changes {
    match change {
      :shelve(news, place) => listings.keep_for_card(news, place)
      :update(card, floor, name, at) => {
        is_made = listings.update(card, floor, name, at)
        updates.push(Update {
          from: card.code(),
          to: if is_made { code_of(floor) } else { card.code() },
        })
      }
      :remove(card) => if listings.card(card.code())?.place == card.place {
        listings.remove(card.code())
      }
    }
  }

  log.set_waiting(updates)
  Changed { listings, log }
}

pub fn Changed.has_updated_card(self) -> Bool {
  @log.waiting().any(it => it.to != it.from and @listings.card(it.to) is not none)
}
