import random
import test_tabs { BrowserTab, css, open_tab, role, wait }
import ./playing { caption, go_to_floor, hurry, open_muted_tab, play_on, stands_on, text_of, walk }

with test_tabs

test "the birthday's Go shopping goes back to the trip that's under way" {
  tab = open_tab("/")
  walk(tab, "UU")
  tab.click("The birthday")
  tab.click(css(".tapes button:first-child"))
  expect text_of(tab, "#moves") == "2" and stands_on(tab, "ava", 3, 5)
}

test "a trip is still there after a look at another floor" {
  tab = open_tab("/")
  walk(tab, "UU")
  tab.click("Floor 2: Knitwear")
  expect text_of(tab, "#moves") == "0"
  tab.click("Floor 1: Perfumery")
  expect text_of(tab, "#moves") == "2" and stands_on(tab, "ava", 3, 5)
}

test "a second try at a floor is still there after watching the first one's tape" {
  tab = open_muted_tab()
  walk(tab, "DUULUURRUU")
  tab.click("Floor 1: Perfumery")
  walk(tab, "UU")
  tab.click("The birthday")
  tab.click(css(".tapes button:first-child"))
  expect text_of(tab, ".receipt dd") == "× 2|10|9"
  tab.click(each("Floor 1: Perfumery", "Try again"))
  expect text_of(tab, "#moves") == "2" and stands_on(tab, "ava", 3, 5)
}

// Floors 1 and 2 have tapes, and floor 3 has none. On all three, a move down only turns the twins,
// so no trip here comes to an end.
test "wherever the player goes, a trip changes only by a move, Undo or Restart in its store" {
  set_time_limit(120s)
  var dice = random.new(each(0..8)), made = [0, 0, 0], thrown_away = [0, 0, 0]
  tab = open_muted_tab()
  for key in "wwawwddww".chars { tab.press("{key}") }
  tab.click("Floor 2: Knitwear")
  for key in "wwwdwwwaa".chars { tab.press("{key}") }
  tab.reload()

  for _ in 0..60 {
    match dice.below(4) {
      0 => tab.click(role(:button, "The birthday"))
      1 => {
        group = [".onward", ".tapes"].first_where(it => tab.count(css(it)) > 0) else "nav"
        place = 1 + dice.below(if group == ".onward" { 2 } else { 3 })
        tab.click(css("{group} button:nth-child({place})"))
      }
      else => {
        key = ["down", "down", "down", "z", "r"][dice.below(5)]
        if floor_in_play(tab) is some(number) {
          match (key, made[number - 1]) {
            ("down", _) => made[number - 1] += 1
            ("z", 0) => made[number - 1] = replace(edit thrown_away[number - 1], 0)
            ("z", _) => made[number - 1] -= 1
            (_, 0) => {}
            else => thrown_away[number - 1] = replace(edit made[number - 1], 0)
          }
        }

        tab.press(key)
      }
    }

    if floor_in_play(tab) is some(number) { expect text_of(tab, "#moves") == "{made[number - 1]}" }
  }
}

// This is none on the replay and the birthday.
fn floor_in_play(tab: BrowserTab) -> Int? {
  (try text_of(tab, ".panel hgroup .eyebrow").strip_prefix("Floor ")).to_int()
}

test "a held Z stops at no moves, and a fresh one brings back the trip that was restarted" {
  tab = open_muted_tab()
  play_on(tab, 3, "UUUR")
  for _ in 0..2 { tab.press("r") }
  hurry(tab, "UU")
  tab.key_down("z")
  for _ in 0..3 { tab.key_repeat("z") }
  tab.key_up("z")
  expect text_of(tab, "#moves") == "0" and not tab.is_disabled("Undo")
  tab.press("z")
  expect text_of(tab, "#moves") == "4" and stands_on(tab, "ava", 4, 4)
  hurry(tab, "ULURDDR")
  wait(3s)
  expect text_of(tab, ".receipt dd") == "× 2|11|11"
  tab.click("Try again")
  expect tab.is_disabled("Undo")
}

fn hold(tab: BrowserTab, key: Str, repeats: Int) {
  tab.key_down(key)
  for _ in 0..repeats { tab.key_repeat(key) }
  tab.key_up(key)
}

test "a Z that brings back a trip does no more while it's held, and the next one undoes" {
  tab = open_muted_tab()
  play_on(tab, 3, "UUUR")
  tab.press("r")
  hold(tab, "z", 6)
  expect text_of(tab, "#moves") == "4"
  hold(tab, "z", 2)
  expect text_of(tab, "#moves") == "1"
}

// DR ends in a meeting, whose button takes the focus when the trip comes back.
test "a trip that's brought back stays whole, whichever key is being held" {
  set_time_limit(120s)
  (route, way) = (each("DD", "DR"), each("z", "enter", "click"))
  tab = open_muted_tab()
  for key in ["z", "enter", "r", "h", "down", "s"].filter(it => way == "click" or it == way) {
    play_on(tab, 1, route)
    tab.press("r")
    if way == "click" {
      go_to_floor(tab, 2)
      tab.key_down(key)
      go_to_floor(tab, 1)
      tab.click("Undo")
    } else {
      tab.focus("Undo")
      tab.key_down(key)
    }

    for _ in 0..3 {
      tab.key_repeat(key)
      tab.press("x")
    }

    tab.key_up(key)
    expect (key, text_of(tab, "#moves")) == (key, "2")
    tab.press("r")
  }
}

test "Undo brings back just the last Restart's trip, once, on its own floor, meeting and all" {
  tab = open_muted_tab()
  for route in ["UUU", "DR"] {
    hurry(tab, route)
    tab.click("Restart")
  }

  go_to_floor(tab, 2)
  expect tab.is_disabled("Undo")
  go_to_floor(tab, 1)
  tab.click("Undo")
  expect text_of(tab, "#moves") == "2" and caption(tab).ends_with("The twins spotted each other.")
  for _ in 0..2 { tab.click("Undo") }
  expect tab.is_disabled("Undo")
}

test "a Restart with no moves doesn't even take away a hint" {
  tab = open_muted_tab()
  for key in ["h", "r"] { tab.press(key) }
  expect caption(tab).starts_with("Send Ava") and tab.is_disabled("Undo")
}

test "a thrown-away trip is forgotten at a reload, and at a purchase even if that's undone" {
  tab = open_muted_tab()
  hurry(tab, "UU")
  tab.press("r")
  if each(true, false) {
    tab.reload()
  } else {
    hurry(tab, "UULUURUUR")
    for _ in 0..9 { tab.press("z") }
  }

  expect text_of(tab, "#moves") == "0" and tab.is_disabled("Undo")
}
