// A card goes by its floor's code, and an update changes that code. A bookmark stays with one card
// through all of a tab's updates, so whoever holds one never has to bring it up to date.

// It's the card that had this code once the tab had made this many updates.
pub type Bookmark {
  code: Text,
  updates_before: Size,
  // The browser had no code for this card when it was marked.
  pub readonly is_unsaved: Bool = false,
}

// A card's code before an update and after it. They're the same if the update was dropped.
pub data Update { from: Text, to: Text }

// The updates that one tab has made, oldest first. The browser has the first `saved` of them.
pub type UpdateLog { updates: List<Update> = [], saved: Size = 0 }
  claim @saved <= @updates.size

pub fn UpdateLog.new() -> UpdateLog { UpdateLog {} }

pub fn UpdateLog.waiting(self) -> List<Update> { @updates[@saved..] }

pub fn UpdateLog.add(edit self, update: Update) { @updates.push(update) }

// Another tab can get a waiting update dropped, so they're all added again whenever one has saved.
pub fn UpdateLog.forget_waiting(edit self) { @updates.truncate(@saved) }

pub fn UpdateLog.mark_saved(edit self) { @saved = @updates.size }

// The code that this card has in this tab.
pub fn UpdateLog.shown_code(self, card: Bookmark) -> Text {
  var code = copy card.code
  for index in card.updates_before..@updates.size {
    if code == @updates[index].from { code = @updates[index].to }
  }

  code
}

// The code that the card with this one has in the browser, which lacks the waiting updates.
pub fn UpdateLog.stored_code(self, shown: Str) -> Text {
  var code = Text(shown)
  for update in reverse @updates[@saved..] {
    if code == update.to { code = update.from }
  }

  code
}

// A bookmark for the card that has this code in the browser.
pub fn UpdateLog.bookmark_stored(self, code: Text) -> Bookmark {
  Bookmark { code, updates_before: @saved }
}

// A bookmark for the card that has this code in this tab.
pub fn UpdateLog.bookmark(self, code: Text) -> Bookmark {
  claim @shown_code(result) == code

  // One from before the waiting updates is right even if they're dropped.
  earliest = @bookmark_stored(@stored_code(code))
  if @shown_code(earliest) == code { return earliest }

  // A waiting update's old floor has been played again, and the browser knows its code as the
  // updated card's.
  Bookmark { code, updates_before: @updates.size, is_unsaved: true }
}
