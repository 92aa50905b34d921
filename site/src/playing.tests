// Helpers for the page's tests.
import test_tabs { BrowserTab, css, wait }

// Presses an arrow for each letter of a route such as "UULD", and waits for the twins to get there.
pub fn walk(tab: BrowserTab, route: Str) {
  for letter in route.chars {
    tab.press(match letter {
      'U' => "up"
      'L' => "left"
      'D' => "down"
      else => "right"
    })

    wait(300ms)
  }

  wait(500ms)
}

// Whether a twin is drawn standing on this square.
pub fn stands_on(tab: BrowserTab, who: Str, x: Int, y: Int) -> Bool {
  tab.attribute(css(".shopper.{who}"), "transform") == "translate({x * 64 + 32} {y * 56 + 42})"
}

pub fn text_of(tab: BrowserTab, selector: Str) -> Text { tab.texts(css(selector)).join("|") }

pub fn caption(tab: BrowserTab) -> Text { text_of(tab, ".caption [role=status]") }
