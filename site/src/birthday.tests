import test_tabs { css, open_tab, wait }
import ./playing { caption, open_muted_tab, text_of, walk }

with test_tabs

test "before any shopping, the birthday leads back to the store" {
  tab = open_tab("/")
  tab.click("The birthday")
  expect text_of(tab, "h2") == "Nothing to unwrap yet"
  expect text_of(tab, "#totals") == "0 of 12 floors · 0 of 36 stars · 0 near misses"
  tab.click(css(".tapes button:nth-child(3)"))
  expect text_of(tab, "h2") == "Books"
}

test "a look at the birthday doesn't lose the trip that's under way" {
  tab = open_tab("/")
  walk(tab, "UU")
  tab.click("The birthday")
  for key in ["left", "r", "z"] { tab.press(key) }
  tab.click(each("Floor 1: Perfumery", "The birthday"))
  expect text_of(tab, "#moves") == "2"
}

test "the birthday adds up the best trips, and replays any of them" {
  tab = open_tab("/")
  walk(tab, "LRUULUURRUU")
  tab.click("Floor 2: Knitwear")
  walk(tab, "UUURUUULL")
  tab.click("The birthday")
  wait(3s)
  expect text_of(tab, "#totals") == "2 of 12 floors · 5 of 36 stars · 3 near misses"
  expect text_of(tab, ".recorded small") == "★★ 2 near misses|★★★ 1 near miss"
  expect tab.count(css(".present")) == 4 and tab.count(css(".present [data-gift=scarf]")) == 2
  tab.click(css(".tapes button:first-child"))
  expect text_of(tab, ".recording") == "Camera 1 · Perfumery"
  expect text_of(tab, "#tick") == "Tick 0 of 11"
}

test "doing what the hints say finishes every floor in par" {
  set_time_limit(120s)
  tab = open_muted_tab()
  tab.set_frame_rate(10)
  for number in 1..=top_floor {
    for _ in 0..department(number).par {
      tab.press("h")
      tab.press(caption(tab).replace("Send Ava ", "").cut('.').0)
    }

    wait(5s)
    tab.click(if number < top_floor { "Next floor" } else { "Unwrap them" })
  }

  expect text_of(tab, "#totals").starts_with("12 of 12 floors · 36 of 36 stars")
  expect text_of(tab, "h2") == "“Just what I got you!” they both said, twelve times."
}
