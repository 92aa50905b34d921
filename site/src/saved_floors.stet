// This tab's shelf of made floors, for the screens to read. Only saving.stet changes it.
import storage
import ./rules/changes { Change }
import ./rules/listings { Listing }
import ./rules/tab_shelf { TabShelf }
import ./shelf_copies

pub var shelf = TabShelf(shelf_copies.read())

live other_tabs = storage.watch(shelf_copies.prefix, on.outside_change: catch_up_with_other_tabs())

pub live cards = @shelf.shown.newest_first()

pub fn find(code: Str) -> Listing? { @shelf.shown.card(code) }

// A tab that was frozen may have missed another's save, so this also comes before adding to the
// shelf or saving all of it.
pub fn catch_up_with_other_tabs() { @shelf.set_stored(shelf_copies.read()) }

pub fn queue(change: Change) -> ignorable Bool { @shelf.queue(change) }

// A tab doesn't hear of its own saves, so this reads back what they left.
pub fn note_saved(codes: Set<Text>) { @shelf.note_saved(codes, shelf_copies.read()) }
