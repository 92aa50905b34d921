import test_tabs { css, open_tab, role, wait }
import ../building {
  count_of, open_workshop, paint, paint_tea_floor, shelf_of, square, start_from, tile_at,
}
import ../playing {
  caption, go_to_floor, hurry, open_muted_tab, play_on, stars_on, text_of, while_full,
}

with test_tabs

test "a mirrored teapot gives a blank a par, and one Undo takes both away" {
  tab = open_workshop()
  expect caption(tab).starts_with("No kind of gift is on two squares.") and tab.is_disabled("Undo")
  expect count_of(tab, "carpet") == 104 and tile_at(tab, 4, 8) == "carpet, Ava's entrance"
  paint(tab, "teapot", 4, 5)
  expect tile_at(tab, 10, 5) == "teapot" and caption(tab).starts_with("Par is 3.")
  expect tab.is_enabled("Play")
  tab.click("Undo")
  expect count_of(tab, "carpet") == 104 and tab.is_disabled("Undo") and tab.is_disabled("Play")
  expect tab.is_disabled("Copy link")
}

test "the tea floor needs its counter, and has room for two more kinds of gift" {
  tab = open_workshop()
  paint_tea_floor(tab)
  paint(tab, "robot", 1, 1)
  paint(tab, "kite", 2, 1)
  expect caption(tab).starts_with("Par is 4.")
  paint(tab, "drum", 3, 1)
  expect caption(tab) == "There are more than three kinds of gift. Take away 1 kind."
  for _ in 0..4 { tab.press("z") }
  expect caption(tab).starts_with("This floor can't be won.")
}

test "an endless ride is marked, until the entrance is at fault" {
  tab = open_workshop()
  paint_tea_floor(tab)
  tab.click("Mirror")
  paint(tab, "right walkway", 6, 1)
  expect tile_at(tab, 8, 1) == "left walkway" and caption(tab).starts_with("Par is 4.")
  paint(tab, "polish", 7, 1)
  expect caption(tab) == "The marked squares would carry a twin round for ever."
  expect tab.count(css(".endless")) == 3
  for x in 6..=8 { expect tile_at(tab, x, 1).ends_with("endless ride") }
  paint(tab, "counter", 10, 8)
  expect tile_at(tab, 4, 8) == "carpet, Ava's entrance" and tab.count(css(".endless")) == 0
  expect caption(tab).starts_with("The entrance can't be opposite a counter")
  paint(tab, "Ava's entrance", 7, 3)
  expect caption(tab).starts_with("The entrance can't be on the middle column")
}

test "Undo takes back a Start from with its name, and a stroke without" {
  tab = open_workshop()
  paint(tab, "coats", 1, 1)
  tab.click(square(1, 1))
  tab.type("Name", "Fizz")
  start_from(tab, "Floor 3: Books")
  expect caption(tab).starts_with("Par is 11.") and tab.value("Name") == "Books"
  tab.click("Undo")
  expect count_of(tab, "coats") == 2 and tab.value("Name") == "Fizz"
  tab.click("Undo")
  expect count_of(tab, "coats") == 0 and tab.value("Name") == "Fizz" and tab.is_disabled("Undo")
}

test "no key in the Workshop touches the trip" {
  tab = open_workshop()
  go_to_floor(tab, 1)
  hurry(tab, "UU")
  tab.click("The Workshop")
  for key in ["z", "r", "up", "w"] { tab.press(key) }
  go_to_floor(tab, 1)
  expect text_of(tab, "#moves") == "2"
}

test "a held Z undoes one stroke after another, and never a move" {
  tab = open_muted_tab()
  play_on(tab, 3, "UUUR")
  tab.click("The Workshop")
  for x in 1..=3 { paint(tab, "coats", x, 1) }
  tab.key_down("z")
  tab.key_repeat("z")
  expect count_of(tab, "coats") == 2
  for _ in 0..5 { tab.key_repeat("z") }
  tab.key_up("z")
  expect count_of(tab, "coats") == 0
  go_to_floor(tab, 3)
  expect text_of(tab, "#moves") == "4"
}

test "the draft outlasts a reload, with as much of its name as fits" {
  tab = open_workshop()
  paint_tea_floor(tab)
  tab.type("Name", "🎁".repeat(23) + "ab")
  expect tab.value("Name") == "🎁".repeat(23) + "a"
  tab.reload()
  tab.click("The Workshop")
  expect caption(tab).starts_with("Par is 4.") and tab.value("Name") == "🎁".repeat(23) + "a"
}

test "a damaged draft is a blank, which can be painted even when storage is full" {
  tab = open_workshop()
  tab.store(:local, "draft", each("][", `{"code":"AAAA","name":""}`))
  expect count_of(tab, "carpet") == 104
  while_full(tab, () => paint_tea_floor(tab))
  expect caption(tab).starts_with("Par is 4.")
}

test "two tabs share the draft, and neither undoes the other's work" {
  (first, second) = (open_workshop(), open_tab("/"))
  second.click("The Workshop")
  paint(first, "coats", 1, 1)
  paint(second, "polish", 2, 2)
  expect count_of(first, "coats") == 2 and count_of(first, "polish") == 2
  expect first.is_disabled("Undo") and not second.is_disabled("Undo")
}

test "the keys alone can paint, and holding Space makes one stroke" {
  tab = open_workshop()
  tab.focus(role(:radio, "counter"))
  for key in ["right", "shift+tab", "up", "enter", "up", "up"] { tab.press(key) }
  expect tile_at(tab, 4, 7) == "display" and count_of(tab, "display") == 2
  tab.key_down("space")
  for _ in 0..5 { tab.press("left") }
  tab.key_up("space")
  tab.press("up")
  expect tile_at(tab, 1, 5) == "display" and count_of(tab, "display") == 10
  tab.press("z")
  expect count_of(tab, "display") == 2
}

test "a quick drag paints every square on its way, as one stroke" {
  tab = open_workshop()
  tab.click("Mirror")
  if each(true, false) {
    tab.drag(square(2, 2), square(9, 2))
    tab.hover(square(9, 5))
  } else {
    tab.finger_down(square(2, 2), 10, 10)
    tab.finger_down(square(5, 5), 10, 10, finger: 2)
    tab.finger_up(finger: 2)
    tab.finger_move(square(9, 2), 10, 10)
    tab.finger_up()
  }

  expect count_of(tab, "counter") == 8 and tile_at(tab, 9, 2) == "counter"
  tab.click(role(:radio, "Ava's entrance"))
  tab.drag(square(1, 2), square(5, 2))
  expect count_of(tab, "counter") == 7 and tile_at(tab, 5, 2) == "carpet, Ava's entrance"
  for _ in 0..2 { tab.click("Undo") }
  expect count_of(tab, "counter") == 0 and tab.is_disabled("Undo")
}

test "a made floor has hints, differences, Undo, Restart, stars and a replay" {
  tab = open_workshop()
  paint_tea_floor(tab)
  paint(tab, "robot", 1, 1)
  paint(tab, "kite", 2, 1)
  tab.click("Play")
  expect text_of(tab, ".panel h2, .wishes li, #par") == "Untitled|One teapot each|4"
  hurry(tab, "UU")
  for key in ["r", "z", "z", "h", "x"] { tab.press(key) }
  expect caption(tab) == "Send Ava up. From here, it can be done in 3 moves."
  expect tab.count(css(".difference")) == 8
  hurry(tab, "DUUUU")
  wait(3s)
  expect text_of(tab, ".receipt dd, .receipt p") == "× 2|6|4|★★☆"
  expect text_of(tab, ".recording") == "Camera · Untitled" and stars_on(tab, 1) == 0
}

test "the wish list has each kind that's on two squares, and any of them can be bought" {
  tab = open_workshop()
  paint(tab, "robot", 4, 6)
  paint(tab, "teapot", 4, 5)
  paint(tab, "kite", 7, 1)
  tab.click("Play")
  expect text_of(tab, ".wishes li") == "One teapot each|or one robot each"
  hurry(tab, "UU")
  wait(3s)
  expect text_of(tab, ".receipt dt") == "robot|Moves|Par"
  expect text_of(tab, ".receipt dd, .receipt p") == "× 2|2|2|★★★"
  expect shelf_of(tab) == ["Untitled Par 2 ★★★"]
}

test "a Z that's typed in the name or the menu undoes nothing" {
  tab = open_workshop()
  paint(tab, "coats", 1, 1)
  tab.press_in("Name", "z")
  tab.click("Start from")
  tab.press("z")
  expect count_of(tab, "coats") == 2
}
