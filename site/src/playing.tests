// Helpers for the page's tests.
import test_tabs { BrowserTab, css, open_tab, wait }

// Sound would move a test to Chromium, where it's several times slower.
pub fn mute(tab: BrowserTab) { tab.click("Turn sound off") }

pub fn open_muted_tab(address: Str = "/") -> BrowserTab {
  tab = open_tab(address)
  mute(tab)
  tab
}

table arrow_for(letter: Char) -> Str {
  'U'  => "up"
  'L'  => "left"
  'D'  => "down"
  else => "right"
}

// Presses an arrow for each letter of a route such as "UULD", and waits for the twins to get there.
pub fn walk(tab: BrowserTab, route: Str) {
  for letter in route.chars {
    tab.press(arrow_for(letter))
    wait(300ms)
  }

  wait(500ms)
}

// Like `walk`, but it doesn't wait for the picture, which makes a test much quicker.
pub fn hurry(tab: BrowserTab, route: Str) {
  for letter in route.chars { tab.press(arrow_for(letter)) }
}

pub fn go_to_floor(tab: BrowserTab, number: Int) {
  tab.click(css("nav button:nth-child({number})"))
}

pub fn play_on(tab: BrowserTab, number: Int, route: Str) {
  go_to_floor(tab, number)
  hurry(tab, route)
}

// Whether a twin is drawn standing on this square.
pub fn stands_on(tab: BrowserTab, who: Str, x: Int, y: Int) -> Bool {
  tab.attribute(css(".shopper.{who}"), "transform") == "translate({x * 64 + 32} {y * 56 + 42})"
}

pub fn text_of(tab: BrowserTab, selector: Str) -> Text { tab.texts(css(selector)).join("|") }

pub fn caption(tab: BrowserTab) -> Text { text_of(tab, ".caption [role=status]") }

// The stars on a floor's button in the elevator.
pub fn stars_on(tab: BrowserTab, number: Int) -> Int {
  text_of(tab, "nav button:nth-child({number}) .stars").char_count()
}

// Whether the tab says that something, such as the "shelf", couldn't be saved.
pub fn is_warned(tab: BrowserTab, about: Str = "") -> Bool {
  tab.has_text(css("body"), "{about} couldn't be saved")
}

// Takes these steps with the browser refusing every save.
pub fn while_full(tab: BrowserTab, steps: fn(), is_full: Bool = true) {
  tab.set_storage_full(is_full)
  steps()
  tab.set_storage_full(false)
}
