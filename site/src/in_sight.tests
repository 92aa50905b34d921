// A replay or a floor opens with its whole picture on a phone's screen.
import test_tabs { becomes_true, css, role, wait }
import ./building {
  copied_address, on_shelf, paint_nearer_teapots, paint_tea_floor, play_tea_floor, update,
}
import ./phones { Phone, open_touch_phone }
import ./playing { hurry, play_on, text_of }

with test_tabs

const store = ".scene"
const tape = ".monitor"

test "on a phone that's on its side, the replay is all in sight, and Enter leads on" {
  set_time_limit(120s)
  phone = open_touch_phone(each((667, 375), (740, 360), (844, 390)))
  tab = phone.tab
  hurry(tab, "UULUURUUR")
  expect becomes_true(10s, () => tab.is_visible("Next floor"))
  while tab.is_visible("Pause") {
    expect phone.shows_all_of(tape)
    wait(500ms)
  }

  expect phone.shows_all_of(tape) and text_of(tab, "#tick") == "Tick 9 of 9"
  tab.press("enter")
  expect text_of(tab, ".panel h2") == "Knitwear" and phone.shows_all_of(store)
}

test "on an upright phone, a tape or a floor that's low on the birthday opens in sight" {
  set_time_limit(120s)
  phone = open_touch_phone(each((390, 800), (390, 664), (320, 568)))
  tab = phone.tab
  play_on(tab, 12, "LUURURRDDLURURRDDDRDDRURDLLL")
  for (number, picture) in [(12, tape), (11, store)] {
    tab.click("The birthday")
    phone.scroll_down()
    tab.tap(css(".tapes button:nth-child({number})"))
    wait(1s)
    expect phone.shows_all_of(picture)
  }
}

// These act from the bottom of the page. A button is pressed without scrolling back to it, as it
// can be by a key.
fn Phone.choose(self, target: Str) {
  @scroll_down()
  @tab.fire_event(target, "click")
}

fn Phone.press(self, key: Str) {
  @scroll_down()
  @tab.press(key)
}

fn Phone.buy_and_watch(self, route: Str) {
  hurry(@tab, route)
  @scroll_down()
  expect becomes_true(10s, () => @tab.count(css(tape)) == 1)
}

fn button(label: Str) -> Text { role(:button, label) }

// A name this wide would take many lines.
const wide_name = "﷽".repeat(24)

test "every way to open a floor or a replay shows all of it, however far the page was scrolled" {
  set_time_limit(120s)
  phone = open_touch_phone(each((320, 568), (667, 375), (932, 430)))
  tab = phone.tab

  // Floor 1's trip ends in a meeting, whose button takes the focus.
  hurry(tab, "R")
  phone.choose(button("Floor 2: Knitwear"))
  phone.choose(button("Floor 1: Perfumery"))
  expect phone.shows_all_of(store)
  phone.choose(button("Floor 1: Perfumery"))
  expect phone.shows_all_of(store)
  for _ in 0..2 { phone.choose(button("The birthday")) }
  expect phone.shows_all_of(store)
  phone.scroll_down()
  tab.reload()
  wait(300ms)
  expect phone.shows_all_of(store)

  // These lead to a replay, and back from it.
  phone.press("r")
  phone.buy_and_watch("UULUURUUR")
  expect phone.shows_all_of(tape)
  phone.press("z")
  expect phone.shows_all_of(store)
  phone.buy_and_watch("R")
  phone.press("r")
  expect phone.shows_all_of(store)
  phone.buy_and_watch("UULUURUUR")
  phone.choose(button("Try again"))
  expect phone.shows_all_of(store)

  // These go by way of the birthday.
  phone.choose(button("The birthday"))
  phone.choose(css(".recorded"))
  expect phone.shows_all_of(tape)
  phone.choose(button("Next floor"))
  expect phone.shows_all_of(store)
  phone.choose(button("The birthday"))
  phone.choose(css(".tapes button:last-child"))
  expect phone.shows_all_of(store)

  // The rest are on a made floor.
  tab.click("The Workshop")
  paint_tea_floor(tab)
  tab.paste("Name", wide_name)
  phone.choose(button("Play"))
  expect phone.shows_all_of(store)
  phone.buy_and_watch("UUUU")
  expect phone.shows_all_of(tape)
  for label in ["To the shelf", "Watch"] { phone.choose(button(label)) }
  expect phone.shows_all_of(tape)
  for label in ["The shelf", "Copy link", "Play"] { phone.choose(button(label)) }
  expect phone.shows_all_of(store)
  phone.scroll_down()
  tab.visit(copied_address(tab))
  expect phone.shows_all_of(store)
  phone.scroll_down()
  tab.back()
  tab.forward()
  wait(300ms)
  expect phone.shows_all_of(store)
  paint_nearer_teapots(tab)
  phone.choose(button(update))
  expect phone.shows_all_of(store) and text_of(tab, "#par") == "2"
}

test "a floor's picture and its replay's fit under the header, on a phone of any size" {
  set_time_limit(120s)
  phone = open_touch_phone((390, 800))
  tab = phone.tab
  play_tea_floor(tab, name: wide_name)
  picture = each(store, tape)
  if picture == tape {
    hurry(tab, "UUUU")
    on_shelf(tab, wide_name, "Watch")
  }

  tab.scroll_by(css("main"), 0.0, -5000.0)
  upright = [320, 360, 412, 540].flat_map(width => [568, 720].map(height => (width, height)))
  sideways = [667, 720, 760, 761, 932, 1020].flat_map(
    width => [360, 375, 430, 500, 501, 540].map(height => (width, height))
  )
  var too_small = List<(Int, Int)>()
  for (width, height) in upright + sideways {
    if not Phone(tab, width, height).shows_all_of(picture) { too_small.push((width, height)) }
  }

  expect too_small == []
}
