import test_tabs { BrowserTab, css, open_tab, wait }
import ../playing { open_muted_tab, play_on, stands_on, text_of, walk }

with test_tabs

// The twins face each other across the middle display at tick 7, when they're four squares apart.
fn buy_perfume() -> BrowserTab {
  tab = open_tab("/")
  walk(tab, "UULUURRUU")
  wait(1500ms)
  tab
}

test "the replay draws both paths, and reveals a near miss when it gets there" {
  tab = buy_perfume()
  expect text_of(tab, "#tick") == "Tick 0 of 9" and tab.count(css(".marker")) == 0
  wait(3s)
  expect text_of(tab, "#tick") == "Tick 7 of 9"
  expect tab.attribute(css(".marker.current polyline"), "points") == "240,180 480,180"
  expect tab.attribute(css(".marker.current g"), "transform") == "translate(360 180)"
  expect tab.attribute(css(".savior"), "d") == "M360,180m-30 -30h60v60h-60z"
  wait(3s)
  expect tab.attribute(css(".trail.ava"), "points")
    == "180,420 180,360 180,300 120,300 120,240 120,180 180,180 240,180 240,120 240,60"
  expect tab.attribute(css(".trail.otto"), "points")
    == "540,420 540,360 540,300 600,300 600,240 600,180 540,180 480,180 480,120 480,60"
}

test "each near miss is listed, and choosing one stops the tape there" {
  tab = open_tab("/")
  walk(tab, "LRUULUURRRLUU")
  wait(2s)
  expect text_of(tab, ".incidents h3") == "2 near misses"
  expect text_of(tab, ".incidents span") == "Just out of sight|Saved by a display"
  expect text_of(tab, ".incidents small") == "6.0 paces|2.0 paces"
  tab.click(css(".incidents li:last-child button"))
  wait(3s)
  expect text_of(tab, "#tick") == "Tick 10 of 13" and tab.count(css(".marker")) == 2
  expect text_of(tab, ".marker text") == "1|2"

  // Otto's nose is against the display, so he sees only his own square.
  expect tab.attribute(css(".seen.otto"), "d") == "M420,180m-30 -30h60v60h-60z"
  expect tab.attribute(css(".blip.otto"), "transform") == "translate(420 180)"
}

// This trip has slides and rides, so it takes 40 ticks. In its third near miss the twins are
// nearest at tick 27, on the squares (5, 0) and (6, 1), which is neither its first tick nor its
// last.
test "a long trip's near misses are each named, measured and marked where they're closest" {
  tab = open_muted_tab()
  tab.click("Floor 12: Patisserie")
  walk(tab, "LUURURRDDLURURRDDDRDDRURDLLL")
  wait(4s)
  expect text_of(tab, ".receipt dd") == "× 2|28|28"
  (display, coats, looking) =
    ("Saved by a display", "Hidden by the coats", "Both looking elsewhere")
  expect tab.texts(css(".incidents span"))
    == [display, display, display, looking, coats, coats, coats, looking]
  expect text_of(tab, ".incidents small").replace(" paces", "") == "4.1|4.1|1.4|4.1|4.1|3.6|2.8|2.0"
  tab.click(css(".incidents li:nth-child(3) button"))
  expect text_of(tab, "#tick") == "Tick 27 of 40"
  expect tab.attribute(css(".marker.current polyline"), "points") == "300,0 360,60"
  tab.type("Position in the replay", "40")
  expect text_of(tab, ".marker text") == "1|2|3|4|5|6|7|8"
}

test "left to play, the tape holds where each near miss is closest, and nowhere else" {
  tab = open_muted_tab()
  walk(tab, "LRUULUURRRLUU")
  wait(1500ms)
  var shown = List<Text>()
  for _ in 0..40 {
    shown.push(text_of(tab, "#tick"))
    wait(200ms)
  }

  ticks = List.filled_by(12, index => index + 1)
  held = ticks.filter(tick => shown.count(text => text == "Tick {tick} of 13") > 4)
  expect held == [2, 10] and shown.last() == "Tick 13 of 13"
}

test "the tape can be wound, paused and played again from its end" {
  tab = buy_perfume()
  tab.type("Position in the replay", "9")
  tab.click("Play")
  tab.click("Pause")
  wait(3s)
  expect text_of(tab, "#tick") == "Tick 0 of 9"
  tab.click("Play")
  wait(6s)
  expect text_of(tab, "#tick") == "Tick 9 of 9"
}

test "the next floor's replay starts from its beginning" {
  tab = buy_perfume()
  tab.type("Position in the replay", "8")
  tab.click("Next floor")
  walk(tab, "UUURUUULL")
  wait(1500ms)
  expect text_of(tab, ".recording") == "Camera 2 · Knitwear"
  expect text_of(tab, "#tick") == "Tick 0 of 9" and tab.is_visible("Pause")
}

test "undoing a purchase goes back to the store, and stays there" {
  tab = open_tab("/")
  walk(tab, "UULUURRUU")
  wait(each(0s, 3s))
  tab.press("z")
  wait(3s)
  expect stands_on(tab, "ava", 4, 2)
}

// The twins' halfway point is the same in the last two near misses of this trip.
test "two near misses in one place both have their numbers showing" {
  set_time_limit(120s)
  tab = open_muted_tab()
  tab.set_frame_rate(10)
  tab.click("Floor 12: Patisserie")
  walk(tab, "LUURURRDDLURURRDDDRDDRURDLLL")
  wait(4s)
  tab.type("Position in the replay", "40")
  seventh = tab.bounding_box(css(".marker text", text: "7"))
  expect not seventh.overlaps(tab.bounding_box(css(".marker text", text: "8")))
}

fn watch_tape(number: Int, route: Str) -> BrowserTab {
  tab = open_muted_tab()
  play_on(tab, number, route)
  tab.click("The birthday")
  tab.click(css(".recorded"))
  tab
}

test "a stretch behind the coats is one near miss, even if a display is on the line for a while" {
  tab = watch_tape(6, "UUURUUURURRDRDDDR")
  (coats, looking) = ("Hidden by the coats", "Both looking elsewhere")
  expect tab.texts(css(".incidents span")) == [coats, coats, looking, coats, coats]
  expect text_of(tab, ".incidents small").replace(" paces", "") == "5.0|4.2|3.2|3.2|1.4"
  tab.click(css(".incidents li:last-child button"))
  expect text_of(tab, "#tick") == "Tick 16 of 17"
  for tick in 13..=17 {
    tab.type("Position in the replay", "{tick}")
    expect (text_of(tab, ".incidents [aria-current=true] b") == "5") == (14 <= tick <= 16)
  }

  // In the second, Ava is standing in the coats at (5, 4), with displays on the line too.
  tab.click(css(".incidents li:nth-child(2) button"))
  expect tab.attribute(css(".blip.ava"), "transform") == "translate(300 240)"
  expect tab.attribute(css(".current .savior"), "d") == "M300,240m-30 -30h60v60h-60z"
}

test "a stretch behind a display and the coats is named at its nearest tick" {
  tab = watch_tape(10, "ULLDRRRUUDRRUURULUURUUR")
  expect text_of(tab, ".incidents h3") == "8 near misses"
  fourth = ".incidents li:nth-child(4)"
  expect text_of(tab, "{fourth} span, {fourth} small") == "Saved by a display|2.2 paces"
  tab.click(css("{fourth} button"))
  expect text_of(tab, "#tick").starts_with("Tick 19 of")
  for tick in 18..=21 {
    tab.type("Position in the replay", "{tick}")
    expect (text_of(tab, ".incidents [aria-current=true] b") == "4") == (19 <= tick <= 20)
  }
}
