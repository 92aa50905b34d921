import test_tabs { becomes_true, css, open_tab, role, wait }
import ./building { on_shelf, open_workshop, paint, play_tea_floor, start_from }
import ./phones { Phone }
import ./playing { caption, go_to_floor, hurry, open_muted_tab, text_of, walk }

with test_tabs

test "the example in README.md goes as it says" {
  tab = open_muted_tab()
  walk(tab, "UULUURUUR")
  expect caption(tab) == "Sold: one perfume, twice. Neither suspects a thing."
  wait(2s)
  expect text_of(tab, ".receipt :is(dt, dd, p)") == "perfume|× 2|Moves|9|Par|9|★★★"
  expect text_of(tab, ".incidents :is(h3, span, small)")
    == "1 near miss|Saved by a display|4.0 paces"
  tab.press("enter")
  expect text_of(tab, ".panel hgroup .eyebrow") == "Floor 2"
}

test "the keys don't steer while the instructions are open" {
  tab = open_tab("/")
  tab.click("How to play")
  expect text_of(tab, "dialog .legend b") == "Counters|Displays|Polish|Walkways|Coats"
  walk(tab, "U")
  tab.click("Let's go shopping")
  walk(tab, "U")
  expect text_of(tab, "#moves") == "1" and tab.count(css("dialog")) == 0
}

test "the legend lists just what's on this floor" {
  tab = open_tab("/")
  tab.click("Floor 5: Travel")
  expect text_of(tab, ".legend b") == "Counters|Displays|Walkways"
}

test "the sound stays off after a reload" {
  tab = open_tab("/")
  tab.click("Turn sound off")
  tab.reload()
  expect tab.is_visible("Turn sound on")
}

test "no clicking about breaks the store or the replay" {
  set_time_limit(120s)
  tab = open_tab("/")
  walk(tab, each("", "UULUURRUU"))
  wait(2s)
  tab.run_random_steps(80)
}

test "each screen fits a phone, with the store and its pad both in sight" {
  tab = open_tab("/")
  tab.resize(390, 800)
  expect not tab.overflows_horizontally(css("html"))
  pad = tab.bounding_box(css(".pad"))
  expect pad.y + pad.height < 700.0
  for key in "wwawwddww".chars { tab.press("{key}") }
  expect becomes_true(10s, () => tab.is_visible("Next floor"))
  expect not tab.overflows_horizontally(css("html"))
  tab.click("The birthday")
  expect not tab.overflows_horizontally(css("html"))
}

test "on a phone that's on its side, the store, its caption and its pad all fit" {
  set_time_limit(120s)
  tab = open_workshop()
  phone = Phone(tab, 844, 390)
  start_from(tab, "Floor 7: Toys")
  paint(tab, "umbrella", 1, 1)
  tab.type("Name", "W".repeat(24))
  tab.click("Play")

  // Floor 1 has the longest caption, and a move right there brings one with a button.
  for step in 0..3 {
    if step == 1 { go_to_floor(tab, 1) }
    if step == 2 { walk(tab, "R") }
    expect phone.shows_all_of("main, header button, .scene, .caption p, .wishes, .steering button")
    parts = tab.bounding_boxes(css("header, .scene, .caption p, .wishes, .pad, .tools"))
    expect parts.all(part => parts.count(other => other.overlaps(part)) == 1)
    expect tab.bounding_box(css(".scene")).height > 280.0
  }
}

test "on a phone, the Workshop is all in sight, and its buttons and the shelf's suit a finger" {
  set_time_limit(120s)
  tab = open_workshop()
  phone = Phone(tab, 390, 800)
  expect phone.shows_all_of(".board, .caption, .panel input, .panel button")
  expect tab.bounding_boxes(css(".brushes input, .panel button"))
    .all(box => min(box.width, box.height) >= 44.0)
  play_tea_floor(tab, name: "W".repeat(24))
  hurry(tab, "UUUU")
  for number in ["1: Perfumery", "2: Knitwear", "3: Books", "4: Sports", "5: Travel"] {
    tab.click("The Workshop")
    start_from(tab, "Floor {number}")
    tab.click("Play")
  }

  tab.click("The shelf")
  expect not tab.overflows_horizontally(css("html, .shelf li"))
  expect tab.bounding_boxes(css(".shelf button")).all(box => min(box.width, box.height) >= 44.0)
  on_shelf(tab, "W".repeat(24), "Play")
  expect phone.shows_all_of("header, .scene, .pad")
}

test "on a phone, Update and play is in sight beside Play, however long its card's name is" {
  set_time_limit(120s)
  tab = open_workshop()
  phone = Phone(tab, 390, 800)
  play_tea_floor(tab, name: each("W", "🎁", "﷽").repeat(24))
  tab.click("The Workshop")
  paint(tab, "robot", 1, 1)
  expect phone.shows_all_of(".board, .caption, .panel input, .panel button, #card-name")
  buttons = tab.bounding_boxes(css(".onward button"))
  expect buttons.size == 3 and not tab.overflows_horizontally(css("html, .onward button"))
  expect buttons.all(box => box.y == buttons[0].y and min(box.width, box.height) >= 44.0)
}

test "no clicking about breaks the Workshop or the shelf" {
  set_time_limit(120s)
  tab = open_workshop()
  play_tea_floor(tab)
  hurry(tab, "UUUU")
  tab.click(role(:button, each("The Workshop", "The shelf")))
  tab.run_random_steps(40)
}
