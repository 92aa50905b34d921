// The shelf as one tab has it. A change waits until it's saved, and meanwhile it's made afresh on
// whatever the browser has, since another tab may get there first.
import ./bookmark { Update, UpdateLog }
import ./changes { Change }
import ./design { code_of }
import ./listings { Listings }

pub type TabShelf {
  // What the browser had when it was last read.
  pub readonly stored: Listings,
  // This tab's changes that the browser doesn't have yet, oldest first.
  pub readonly waiting: List<Change> = [],
  // What the player sees, which is `stored` with those changes made.
  pub readonly shown: Listings,
  pub readonly log: UpdateLog = UpdateLog(),
}

pub fn TabShelf.new(stored: Listings) -> TabShelf { TabShelf { stored, shown: stored } }

// Makes a change, which then waits to be saved. If it's ruled out, this does nothing and is false.
pub fn TabShelf.queue(edit self, change: Change) -> Bool {
  if not change.make_on(edit @shown) { return false }
  @waiting.push(change)
  if as_update(change, is_made: true) is some(update) { @log.add(update) }
  true
}

pub fn TabShelf.set_stored(edit self, take stored: Listings) {
  @shown = copy stored
  @stored = stored
  @log.forget_waiting()
  for change in @waiting {
    is_made = change.make_on(edit @shown)
    if as_update(change, is_made: is_made) is some(update) { @log.add(update) }
  }
}

fn as_update(change: Change, is_made: Bool) -> Update? {
  :update(card, floor, _, _) = change else return none
  Update { from: card.code(), to: if is_made { code_of(floor) } else { card.code() } }
}

// These floors have been saved, and the browser now has `stored`.
pub fn TabShelf.note_saved(edit self, codes: Set<Text>, take stored: Listings) {
  @waiting.retain(change => not change.codes().all(code => codes.has(code)))
  if @updated_floors().is_empty() { @log.mark_saved() }
  @set_stored(stored)
}

// The old and new floors of the waiting updates. These are only ever saved all together.
pub fn TabShelf.updated_floors(self) -> List<Text> {
  @waiting.filter(change => change is :update(..)).flat_map(change => change.codes())
}

// Whether a waiting update has given a card the floor that it has.
pub fn TabShelf.has_updated_card(self) -> Bool {
  @log.waiting().any(it => it.to != it.from and @shown.card(it.to) is not none)
}

// Every floor that there's anything to save of, with the newest cards first.
pub fn TabShelf.all_floors(self) -> Set<Text> {
  listed = (@shown.newest_first() + @shown.replaced()).map(listing => listing.code())
  Set.of(listed + @waiting.flat_map(change => change.codes()))
}

// This is none if the floor's card came from a waiting update, which has since been dropped.
pub fn TabShelf.removal(self, code: Text) -> Change? {
  place = @shown.card(code)?.place
  if place is none and @updated_floors().has(code) { none } else { :remove(code, place) }
}
