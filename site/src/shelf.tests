import test_tabs { css, open_tab, wait }
import ./building {
  name_and_moves, on_shelf, open_workshop, paint, play_pair_floor, play_tea_floor, remove_floor,
  shelf_of, start_from,
}
import ./playing { caption, go_to_floor, hurry, open_muted_tab, play_on, stars_on, text_of }

with test_tabs

test "a copy of one of the twelve is a floor of its own, and so is a change to it" {
  tab = open_workshop()
  start_from(tab, "Floor 3: Books")
  tab.click("Play")
  hurry(tab, "UUURULURDDR")
  wait(4s)
  tab.click("To the shelf")
  expect tab.texts(css(".facts")) == ["Books Par 11 ★★★"] and stars_on(tab, 3) == 0
  tab.click("The birthday")
  expect text_of(tab, "#totals").starts_with("0 of 12 floors")
  tab.click("The Workshop")
  paint(tab, "carpet", 6, 4)
  expect caption(tab).starts_with("Par is 9.")
  tab.click("Play")
  expect shelf_of(tab) == ["Books Par 9 ☆☆☆", "Books Par 11 ★★★"]
  tab.click(css(".shelf li:first-child .primary"))
  hurry(tab, "UUUURDRUD")
  expect shelf_of(tab) == ["Books Par 9 ★★★", "Books Par 11 ★★★"]
}

test "a floor keeps its best route, under the name that it was last given" {
  tab = open_muted_tab()
  play_tea_floor(tab)
  expect shelf_of(tab) == ["Tea Par 4 ☆☆☆"] and not tab.is_visible("Watch")
  for (route, stars) in [("DDUUUU", "★★☆"), ("UUUU", "★★★"), ("DDDUUUU", "★★★")] {
    on_shelf(tab, "Tea", "Play")
    hurry(tab, route)
    expect shelf_of(tab) == ["Tea Par 4 {stars}"]
  }

  tab.click("The Workshop")
  tab.type("Name", "More tea")
  tab.click("Play")
  expect shelf_of(tab) == ["More tea Par 4 ★★★"]
  tab.reload()
  on_shelf(tab, "More tea", "Watch")
  expect text_of(tab, ".recording, .receipt dd") == "Camera · More tea|× 2|4|4"
}

test "Z and R don't touch a made floor's trip from its old tape" {
  tab = open_muted_tab()
  play_tea_floor(tab)
  hurry(tab, "UUUU")
  on_shelf(tab, "Tea", "Play")
  hurry(tab, "UU")
  on_shelf(tab, "Tea", "Watch")
  for key in ["z", "r"] { tab.press(key) }
  expect text_of(tab, ".recording") == "Camera · Tea"
  tab.click("Try again")
  expect name_and_moves(tab) == "Tea|2"
}

test "two tabs keep each other's floors, with the newest first" {
  (first, second) = (open_muted_tab(), open_tab("/"))
  play_tea_floor(first)
  hurry(first, "UUUU")
  play_pair_floor(second)
  hurry(second, "UUU")
  for tab in [first, second] {
    expect shelf_of(tab) == ["Pair Par 3 ★★★", "Tea Par 4 ★★★"]
    tab.reload()
    expect shelf_of(tab) == ["Pair Par 3 ★★★", "Tea Par 4 ★★★"]
  }
}

test "a floor and its copy each keep their own trip, and the page opens on the last" {
  tab = open_muted_tab()
  play_on(tab, 3, "UUUR")
  tab.click("The Workshop")
  start_from(tab, "Floor 3: Books")
  tab.type("Name", "Copy")
  tab.click("Play")
  hurry(tab, "UU")
  tab.reload()
  expect name_and_moves(tab) == "Copy|2" and tab.count(css("nav [aria-current=true]")) == 0
  go_to_floor(tab, 3)
  expect name_and_moves(tab) == "Books|4"
}

test "a draft can start from a floor on the shelf, and leaves that floor alone" {
  tab = open_muted_tab()
  play_tea_floor(tab)
  play_pair_floor(tab)
  tab.click("The Workshop")
  start_from(tab, "Shelf: Tea")
  expect caption(tab).starts_with("Par is 4.") and tab.value("Name") == "Tea"
  paint(tab, "carpet", 4, 4)
  expect shelf_of(tab) == ["Pair Par 3 ☆☆☆", "Tea Par 4 ☆☆☆"]
}

test "removing asks first, and forgets just that floor's route and trip" {
  tab = open_muted_tab()
  play_pair_floor(tab)
  hurry(tab, "U")
  play_tea_floor(tab)
  hurry(tab, "UUUU")
  on_shelf(tab, "Tea", "Play")
  hurry(tab, "UU")
  if each(true, false) {
    tab.reload()
  } else {
    for key in ["r", "up"] { tab.press(key) }
  }

  on_shelf(tab, "Tea", "Remove")
  tab.click("Keep it")
  expect shelf_of(tab) == ["Tea Par 4 ★★★", "Pair Par 3 ☆☆☆"]
  remove_floor(tab, "Tea")
  if each(true, false) {
    tab.reload()
  } else {
    for _ in 0..2 { tab.click("The birthday") }
  }

  expect name_and_moves(tab) == "Perfumery|0" and shelf_of(tab) == ["Pair Par 3 ☆☆☆"]
  tab.click("The Workshop")
  tab.click("Play")
  expect name_and_moves(tab) == "Tea|0" and tab.is_disabled("Undo")
  expect shelf_of(tab) == ["Tea Par 4 ☆☆☆", "Pair Par 3 ☆☆☆"]
  on_shelf(tab, "Pair", "Play")
  expect name_and_moves(tab) == "Pair|1"
}

test "a purchase in one move is the last change of a trip, like any other" {
  tab = open_workshop()
  paint(tab, "teapot", 4, 7)
  play_on(tab, 3, "UU")
  tab.click("The Workshop")
  tab.click("Play")
  hurry(tab, "U")
  tab.reload()
  expect name_and_moves(tab) == "Perfumery|0" and shelf_of(tab) == ["Untitled Par 1 ★★★"]
}
