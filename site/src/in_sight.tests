// A replay or a floor opens with its whole picture on a phone's screen.
import test_tabs { BrowserTab, becomes_true, css, open_blank_tab, role, wait }
import ./building { on_shelf, paint_nearer_teapots, paint_tea_floor, play_tea_floor }
import ./playing { hurry, mute, play_on, text_of }

with test_tabs

data Phone { tab: BrowserTab, width: Int, height: Int }

fn open_phone(size: (Int, Int)) -> Phone {
  tab = open_blank_tab()
  tab.add_touch_screen()
  tab.resize(size.0, size.1)
  tab.set_frame_rate(10)

  // Otherwise the monitor is flat as it switches on, and would fit anywhere.
  tab.set_reduced_motion(true)
  tab.visit("/")
  mute(tab)
  Phone { tab, width: size.0, height: size.1 }
}

const store = ".scene"
const tape = ".monitor"

fn Phone.shows_all_of(self, picture: Str) -> Bool {
  box = @tab.bounding_box(css(picture))
  box.x >= 0.0
    and box.x + box.width <= F64(@width)
    and box.y >= 0.0
    and box.y + box.height <= F64(@height)
}

// This goes past the end of any page.
fn Phone.scroll_down(self) { @tab.scroll_by(css("main"), 0.0, 5000.0) }

test "on a phone that's on its side, the replay is all in sight, and Enter leads on" {
  set_time_limit(120s)
  phone = open_phone(each((667, 375), (740, 360), (844, 390)))
  tab = phone.tab
  hurry(tab, "UULUURUUR")
  expect becomes_true(10s, () => tab.is_visible("Next floor"))
  while tab.is_visible("Pause") {
    expect phone.shows_all_of(tape)
    wait(500ms)
  }

  expect phone.shows_all_of(tape) and text_of(tab, "#tick") == "Tick 9 of 9"
  tab.press("enter")
  expect text_of(tab, ".panel h2") == "Knitwear" and phone.shows_all_of(store)
}

test "on an upright phone, a tape or a floor that's low on the birthday opens in sight" {
  set_time_limit(120s)
  phone = open_phone(each((390, 800), (390, 664), (320, 568)))
  tab = phone.tab
  play_on(tab, 12, "LUURURRDDLURURRDDDRDDRURDLLL")
  for (number, picture) in [(12, tape), (11, store)] {
    tab.click("The birthday")
    phone.scroll_down()
    tab.tap(css(".tapes button:nth-child({number})"))
    wait(1s)
    expect phone.shows_all_of(picture)
  }
}

// Presses a button without scrolling back to it, as a key can.
fn Phone.choose(self, button: Str) {
  @scroll_down()
  @tab.fire_event(button, "click")
}

// A name this wide would take many lines.
const wide_name = "﷽".repeat(24)

test "every way to open a floor or a replay shows all of it, however far the page was scrolled" {
  set_time_limit(120s)
  phone = open_phone(each((320, 568), (667, 375), (932, 430)))
  tab = phone.tab
  var lost = List<Text>()

  // Floor 1's trip ends in a meeting, whose button takes the focus.
  for (steps, picture) in [
    ("walk R, Floor 2: Knitwear, Floor 1: Perfumery", store),
    ("Floor 1: Perfumery", store),
    ("The birthday, The birthday", store),
    ("reload", store),
    ("key r, walk UULUURUUR, wait", tape),
    ("key z", store),
    ("walk R, wait, key r", store),
    ("walk UULUURUUR, wait, Try again", store),
    ("The birthday, .recorded", tape),
    ("Next floor", store),
    ("The birthday, .tapes button:last-child", store),
    ("build, Play", store),
    ("walk UUUU, wait", tape),
    ("To the shelf, Watch", tape),
    ("The shelf, Copy link, Play", store),
    ("link", store),
    ("forward", store),
    ("repaint, Update and play", store),
  ] {
    for step in steps.split_text(", ") { phone.take_step(step) }
    if not phone.shows_all_of(picture) { lost.push(steps) }
  }

  expect lost == [] and text_of(tab, "#par") == "2"
}

fn Phone.take_step(self, step: Str) {
  match step.cut(' ') {
    ("walk", some(route)) => hurry(@tab, route)
    ("key", some(key)) => {
      @scroll_down()
      @tab.press(key)
    }
    ("wait", _) => {
      @scroll_down()
      expect becomes_true(10s, () => @tab.count(css(tape)) == 1)
    }
    ("reload", _) => {
      @scroll_down()
      @tab.reload()
      wait(300ms)
    }
    ("forward", _) => {
      @scroll_down()
      @tab.back()
      @tab.forward()
      wait(300ms)
    }
    ("link", _) => {
      @scroll_down()
      @tab.visit("/#{@tab.copied()?.cut('#').1 else panic("no link was copied")}")
    }
    ("build", _) => {
      @tab.click("The Workshop")
      paint_tea_floor(@tab)
      @tab.paste("Name", wide_name)
    }
    ("repaint", _) => paint_nearer_teapots(@tab)
    else => @choose(if step.starts_with(".") { css(step) } else { role(:button, step) })
  }
}

test "a floor's picture and its replay's fit under the header, on a phone of any size" {
  set_time_limit(120s)
  phone = open_phone((390, 800))
  tab = phone.tab
  play_tea_floor(tab, name: wide_name)
  picture = each(store, tape)
  if picture == tape {
    hurry(tab, "UUUU")
    on_shelf(tab, wide_name, "Watch")
  }

  tab.scroll_by(css("main"), 0.0, -5000.0)
  upright = [320, 360, 412, 540].flat_map(width => [568, 720].map(height => (width, height)))
  sideways = [667, 720, 760, 761, 932, 1020].flat_map(
    width => [360, 375, 430, 500, 501, 540].map(height => (width, height))
  )
  var too_small = List<(Int, Int)>()
  for (width, height) in upright + sideways {
    tab.resize(width, height)
    if not Phone { tab, width, height }.shows_all_of(picture) { too_small.push((width, height)) }
  }

  expect too_small == []
}
