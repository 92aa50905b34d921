import test_tabs { css, open_tab, wait }
import ./playing { caption, stands_on, text_of, walk }

with test_tabs

test "Otto mirrors each key and button" {
  tab = open_tab("/")
  expect stands_on(tab, "ava", 3, 7) and stands_on(tab, "otto", 9, 7)
  tab.press("w")
  tab.click("Ava up")
  walk(tab, "L")
  expect stands_on(tab, "ava", 2, 5) and stands_on(tab, "otto", 10, 5)
  expect tab.attribute(css(".shopper.otto"), "data-facing") == "right"
  expect text_of(tab, "#moves") == "3"
}

test "every key, button and swipe sends Ava its own way, and Otto the mirrored way" {
  set_time_limit(120s)
  (way, letter, dx, dy) =
    each(("up", "w", 0, -1), ("left", "a", -1, 0), ("down", "s", 0, 1), ("right", "d", 1, 0))
  tab = open_tab("/")
  tab.click("Floor 2: Knitwear")
  walk(tab, "U")
  for control in ["arrow", "letter", "pad", "swipe"] {
    match control {
      "arrow" => tab.press(way)
      "letter" => tab.press(letter)
      "pad" => tab.click("Ava {way}")
      else => {
        tab.point_at(css(".swipes"), 200, 200)
        tab.pointer_down()
        tab.point_at(css(".swipes"), F64(200 + 60 * dx), F64(200 + 60 * dy))
        tab.pointer_up()
      }
    }

    wait(500ms)
    expect tab.attribute(css(".shopper.ava"), "data-facing") == way
    expect stands_on(tab, "otto", 9 - dx, 6 + dy)
    tab.press("z")
  }
}

test "the tinted squares are the ones that each twin sees" {
  tab = open_tab("/")
  walk(tab, "LL")
  expect tab.count(css(".gaze.ava rect")) == 2 and tab.count(css(".gaze.otto rect")) == 2
  expect tab.count(css(".gaze.ava rect[x='0'][y='392']")) == 1
  expect tab.count(css(".gaze.otto rect[x='768'][y='392']")) == 1
}

test "a meeting stops the twins until it's taken back" {
  tab = open_tab("/")
  walk(tab, "RUU")
  expect caption(tab) == "“What are you doing here?” The twins spotted each other."
  expect stands_on(tab, "ava", 4, 7) and tab.count(css(".alarm")) == 2
  expect tab.attribute(css(".sight-line"), "points") == "288,420 544,420"
  tab.click("Take it back")
  walk(tab, "U")
  expect stands_on(tab, "ava", 3, 6) and text_of(tab, "#moves") == "1"
}

test "Undo and Take it back each take back one move, and Restart all of them" {
  tab = open_tab("/")
  walk(tab, "DLRR")
  tab.click("Take it back")
  expect stands_on(tab, "ava", 3, 7) and text_of(tab, "#moves") == "3"
  tab.click("Undo")
  expect stands_on(tab, "ava", 2, 7) and text_of(tab, "#moves") == "2"
  tab.click("Restart")
  expect stands_on(tab, "ava", 3, 7) and text_of(tab, "#moves") == "0"
}

test "walkways that bring the twins together end in a bump, and one undo takes back the ride" {
  tab = open_tab("/")
  tab.click("Floor 11: Music")
  walk(tab, "U")
  expect caption(tab) == "Oof! The twins walked right into each other."
  tab.click("Take it back")
  expect stands_on(tab, "ava", 3, 7) and stands_on(tab, "otto", 9, 7)
}

test "a purchase is announced once the twins are seen to get there" {
  tab = open_tab("/")
  walk(tab, "UULUURRU")
  tab.press("up")
  expect caption(tab).starts_with("You steer Ava")
  wait(400ms)
  expect caption(tab) == "Sold: one perfume, twice. Neither suspects a thing."
  expect tab.count(css(".shopper [data-gift=perfume]")) == 2
}

test "undo and restart work in the middle of a step" {
  tab = open_tab("/")
  tab.press("z")
  for key in ["up", "up", "z"] { tab.press(key) }
  wait(1s)
  expect stands_on(tab, "ava", 3, 6)
  tab.press("up")
  wait(80ms)
  tab.press("r")
  wait(1s)
  expect stands_on(tab, "ava", 3, 7) and tab.is_disabled("Restart") and not tab.is_disabled("Undo")
}

test "the elevator opens another floor, even in the middle of a step" {
  tab = open_tab("/")
  tab.press("up")
  wait(80ms)
  tab.click("Floor 12: Patisserie")
  expect stands_on(tab, "ava", 1, 7) and text_of(tab, "#par") == "28"
  expect tab.count(css(".display")) == 16 and tab.count(css(".counter")) == 4
  expect tab.count(css(".scene .walkway")) == 13 and tab.count(css(".coats")) == 1
  expect tab.count(css(".shopper")) == 2 and tab.count(css(".mat [data-gift=cake]")) == 2
}

test "a long swipe makes one move, and a tap makes none" {
  tab = open_tab("/")
  store = css(".swipes")
  tab.point_at(store, 200, 200)
  tab.pointer_down()
  tab.pointer_up()
  tab.point_at(store, 300, 200)
  tab.pointer_down()
  tab.point_at(store, 250, 210)
  tab.point_at(store, 100, 210)
  tab.pointer_up()
  wait(1s)
  expect stands_on(tab, "ava", 2, 7) and text_of(tab, "#moves") == "1"
}

test "a held key doesn't get ahead of the picture" {
  tab = open_tab("/")
  tab.key_down("left")
  for _ in 0..5 { tab.key_repeat("left") }
  wait(1s)
  tab.key_repeat("left")
  expect text_of(tab, "#moves") == "2"
}

test "a hint points the way from where Ava is, until she moves" {
  tab = open_tab("/")
  walk(tab, "UU")
  tab.click("Hint")
  expect caption(tab) == "Send Ava left. From here, it can be done in 7 moves."
  expect tab.attribute(css(".hint"), "transform") == "translate(224,308) rotate(180)"
  walk(tab, "R")
  expect tab.count(css(".hint")) == 0
  tab.press("h")
  expect caption(tab) == "There's no way to the presents from here. Undo 1 move."
}

test "at a dead end, the hint says how many moves to undo, and that's just enough" {
  tab = open_tab("/")
  tab.click("Floor 9: Garden")
  walk(tab, "UURRURL")
  for undos in ["2 moves", "1 move"] {
    tab.press("h")
    expect caption(tab) == "There's no way to the presents from here. Undo {undos}."
    tab.press("z")
  }

  tab.press("h")
  expect caption(tab).starts_with("Send Ava ")
}

test "the differences are the odd counter, the two scarves, and the squares opposite them" {
  tab = open_tab("/")
  tab.click("Differences")
  expect tab.count(css(".difference")) == 0
  tab.click("Floor 2: Knitwear")
  expect tab.count(css(".difference")) == 6
  expect tab.count(css(".difference[transform='translate(576 280)']")) == 1
  tab.press("x")
  expect tab.count(css(".difference")) == 0
}

test "gifts of different kinds aren't a purchase, and the page says why" {
  tab = open_tab("/")
  tab.click("Floor 7: Toys")
  walk(tab, "RUURUUUUDRRRRUURRUUD")
  wait(3s)
  expect caption(tab) == "A robot and a kite? These two would never choose different things."
}

test "a walkway carries a twin the way that its arrows point" {
  tab = open_tab("/")
  tab.click("Floor 5: Travel")
  ahead_of_ava = css(".scene [transform='translate(128 336)'] .walkway")
  expect tab.attribute(ahead_of_ava, "transform") == "translate(32 28) rotate(180)"
  walk(tab, "U")
  expect stands_on(tab, "ava", 0, 6) and text_of(tab, "#moves") == "1"
}

test "when just one twin sees the other, the page shows which" {
  tab = open_tab("/")
  tab.click("Floor 5: Travel")
  walk(tab, "RRUUURU")
  expect stands_on(tab, "ava", 4, 3) and stands_on(tab, "otto", 7, 0)
  expect caption(tab) == "“Otto? Is that you?” Ava spotted her brother."
  expect tab.count(css(".ava .alarm")) == 1 and tab.count(css(".otto .alarm")) == 0
}

test "when it's Otto who sees Ava, the page shows that too" {
  tab = open_tab("/")
  tab.click("Floor 8: China")
  walk(tab, "URURRUU")
  wait(2s)
  expect caption(tab) == "“Ava? Is that you?” Otto spotted his sister."
  expect tab.count(css(".ava .alarm")) == 0 and tab.count(css(".otto .alarm")) == 1
}
