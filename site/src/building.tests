// Helpers for the tests of made floors. A square is its column and row, from 1 at the top left.
import test_tabs { BrowserTab, TabStorageArea, css, in_row, role }
import ./playing { open_muted_tab, text_of }

// The tea floor's link, as it was made by the first version that had links.
pub const tea_link = "/#floor=ObN_SlRlYQMHAAAAAAAAAAAAAAAAAAAAAAAAAAAAAAAAAAAAAAAAAAAAAAAAAAAAAAAAAQAAAAAADAAAAAAAAAwAAAAAAAAAAAAAAAAAAAAAAAAAAAAAAAAAAAAAAAAAAAAAAAAAAAAAAAAAAAAAAAA"

pub const update = "Update and play"

pub fn open_workshop() -> BrowserTab {
  tab = open_muted_tab()
  tab.click("The Workshop")
  tab
}

pub fn square(x: Int, y: Int) -> Text { css("#square-{x}-{y}") }

pub fn paint(tab: BrowserTab, brush: Str, x: Int, y: Int) {
  tab.click(role(:radio, brush))
  tab.click(square(x, y))
}

pub fn tile_at(tab: BrowserTab, x: Int, y: Int) -> Text {
  label = tab.attribute(square(x, y), "aria-label") else panic("a square has no label")
  label.replace("Column {x}, row {y}: ", "")
}

pub fn count_of(tab: BrowserTab, tile: Str) -> Int {
  tab.count(css("[role=gridcell][aria-label*=': {tile}']"))
}

pub fn start_from(tab: BrowserTab, choice: Str) {
  tab.click("Start from")
  tab.click(role(:menuitem, choice))
}

// This leaves Mirror off.
pub fn paint_tea_floor(tab: BrowserTab) {
  if tab.is_checked("Mirror") { tab.click("Mirror") }
  paint(tab, "teapot", 4, 5)
  tab.click(square(10, 4))
  paint(tab, "counter", 4, 4)
}

// This is won by UUUU.
pub fn play_tea_floor(tab: BrowserTab, name: Str = "Tea") {
  tab.click("The Workshop")
  start_from(tab, "Blank")
  paint_tea_floor(tab)
  tab.type("Name", name)
  tab.click("Play")
}

// This is won by UUU.
pub fn play_pair_floor(tab: BrowserTab) {
  tab.click("The Workshop")
  start_from(tab, "Blank")
  paint(tab, "teapot", 4, 5)
  tab.click(square(10, 5))
  tab.type("Name", "Pair")
  tab.click("Play")
}

// Opens the Workshop, and gives the name that "Update and play" is offered with, if it is.
pub fn card_on_offer(tab: BrowserTab) -> Text? {
  tab.click(role(:button, "The Workshop"))
  if tab.is_visible(update) { text_of(tab, "#card-name") } else { none }
}

// On the tea floor, these make par 2, by UU.
pub fn paint_nearer_teapots(tab: BrowserTab) {
  tab.click(role(:button, "The Workshop"))
  paint(tab, "teapot", 4, 6)
  tab.click(square(10, 6))
}

pub fn copied_address(tab: BrowserTab) -> Text {
  link = tab.copied() else panic("nothing was copied")
  expect link.starts_with("http") and tab.is_visible("Link copied.")
  "/#{link.cut('#').1 else ""}"
}

// Opens the shelf, and gives each floor's name, par and stars.
pub fn shelf_of(tab: BrowserTab) -> List<Text> {
  tab.click(role(:button, "The shelf"))
  tab.texts(css(".shelf .facts"))
}

pub fn on_shelf(tab: BrowserTab, name: Str, button: Str) {
  tab.click(role(:button, "The shelf"))
  tab.click(in_row(name, button))
}

pub fn remove_floor(tab: BrowserTab, name: Str) {
  on_shelf(tab, name, "Remove")
  tab.click("Remove it")
}

// The key that the floor with this name is saved under.
pub fn key_of(tab: BrowserTab, name: Str) -> Text {
  tab.stored_keys(:local).first_where(
    key => key.starts_with("shelf/") and (tab.stored(:local, key) else "").contains(name)
  ) else panic("{name} isn't saved")
}

pub fn name_and_moves(tab: BrowserTab) -> Text { text_of(tab, ".panel h2, #moves") }

// Fills Chromium's real storage, until there's room for about this many more characters. Unlike
// `set_storage_full`, that still lets through any write which takes no more room.
pub fn fill_storage(tab: BrowserTab, spare: Int) {
  // The page's runtime has keys that a test can't see, and a prefix for those in `:unsent`.
  var room = 5 * 1024 * 1024 - 150 - bulk - spare - "bulkrest".size
  for (area, prefix_size) in [(TabStorageArea.local, 0), (TabStorageArea.unsent, 21)] {
    for key in tab.stored_keys(area).filter(it => it != "bulk" and it != "rest") {
      room -= prefix_size + key.size + (tab.stored(area, key) else "").utf16_size()
    }
  }

  if not tab.stored_keys(:local).has("bulk") { tab.store(:local, "bulk", "x".repeat(bulk)) }
  tab.store(:local, "rest", "x".repeat(room))
}

const bulk = 5_230_000

pub fn make_room(tab: BrowserTab) { tab.store(:local, "rest", none) }
