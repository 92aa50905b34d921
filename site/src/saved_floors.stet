// The made floors as this tab has them: those in the browser, and its own changes that are waiting
// to be saved. saving.stet makes those changes, and saves them.
import storage
import ./rules/bookmark { UpdateLog }
import ./rules/changes { Change, Changed }
import ./rules/listings { Listing }
import ./shelf_copies

pub var stored = shelf_copies.read()

// This tab's changes that both copies don't have yet.
pub var unsaved = List<Change>()
var saved_log = UpdateLog()

live other_tabs = storage.watch(shelf_copies.prefix, on.outside_change: read_again())
pub live changed = Changed(@stored, @unsaved, @saved_log)
pub live known = @changed.listings

pub live listings = @known.newest_first()

pub fn find(code: Str) -> Listing? { @known.card(code) }

// A tab doesn't hear of its own saves, and one that was frozen may have missed another's.
pub fn read_again() { @stored = shelf_copies.read() }

pub fn queue(change: Change) { @unsaved.push(change) }

// The changes to these floors no longer have to wait.
pub fn note_saved(codes: Set<Text>) {
  if @changed.log.waiting().all(update => codes.has(update.from)) {
    @saved_log = @changed.log
    @saved_log.mark_saved()
  }

  @unsaved.retain(change => not change.codes().all(code => codes.has(code)))
  read_again()
}
