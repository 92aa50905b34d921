// A replay or a floor opens with its whole picture on a phone's screen.
import test_tabs { BrowserTab, becomes_true, css, open_blank_tab, wait }
import ./playing { hurry, play_on, text_of }

with test_tabs

data Phone { tab: BrowserTab, width: Int, height: Int }

fn open_phone(size: (Int, Int)) -> Phone {
  tab = open_blank_tab()
  tab.add_touch_screen()
  tab.resize(size.0, size.1)
  tab.set_frame_rate(10)

  // Otherwise the monitor is flat as it switches on, and would fit anywhere.
  tab.set_reduced_motion(true)
  tab.visit("/")
  tab.click("Turn sound off")
  Phone { tab, width: size.0, height: size.1 }
}

const store = ".scene"
const tape = ".monitor"

fn Phone.shows_all_of(self, picture: Str) -> Bool {
  box = @tab.bounding_box(css(picture))
  box.x >= 0.0
    and box.x + box.width <= F64(@width)
    and box.y >= 0.0
    and box.y + box.height <= F64(@height)
}

// This goes past the end of any page.
fn Phone.scroll_down(self) { @tab.scroll_by(css("main"), 0.0, 5000.0) }

test "on a phone that's on its side, the replay is all in sight, and Enter leads on" {
  set_time_limit(120s)
  phone = open_phone(each((667, 375), (740, 360), (844, 390)))
  tab = phone.tab
  hurry(tab, "UULUURUUR")
  expect becomes_true(10s, () => tab.is_visible("Next floor"))
  while tab.is_visible("Pause") {
    expect phone.shows_all_of(tape)
    wait(500ms)
  }

  expect phone.shows_all_of(tape) and text_of(tab, "#tick") == "Tick 9 of 9"
  tab.press("enter")
  expect text_of(tab, ".panel h2") == "Knitwear" and phone.shows_all_of(store)
}

test "on an upright phone, a tape or a floor that's low on the birthday opens in sight" {
  set_time_limit(120s)
  phone = open_phone(each((390, 800), (390, 664), (320, 568)))
  tab = phone.tab
  play_on(tab, 12, "LUURURRDDLURURRDDDRDDRURDLLL")
  for (number, picture) in [(12, tape), (11, store)] {
    tab.click("The birthday")
    phone.scroll_down()
    tab.tap(css(".tapes button:nth-child({number})"))
    wait(1s)
    expect phone.shows_all_of(picture)
  }
}
