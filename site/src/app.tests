import test_tabs { becomes_true, css, open_tab, wait }
import ./playing { text_of, walk }

with test_tabs

test "the keys don't steer while the instructions are open" {
  tab = open_tab("/")
  tab.click("How to play")
  expect text_of(tab, "dialog .legend b") == "Counters|Displays|Polish|Walkways|Coats"
  walk(tab, "U")
  tab.click("Let's go shopping")
  walk(tab, "U")
  expect text_of(tab, "#moves") == "1" and tab.count(css("dialog")) == 0
}

test "the legend lists just what's on this floor" {
  tab = open_tab("/")
  tab.click("Floor 5: Travel")
  expect text_of(tab, ".legend b") == "Counters|Displays|Walkways"
}

test "the sound stays off after a reload" {
  tab = open_tab("/")
  tab.click("Turn sound off")
  tab.reload()
  expect tab.is_visible("Turn sound on")
}

test "no clicking about breaks the store or the replay" {
  set_time_limit(120s)
  tab = open_tab("/")
  walk(tab, each("", "UULUURRUU"))
  wait(2s)
  tab.run_random_steps(80)
}

test "each screen fits a phone, with the store and its pad both in sight" {
  tab = open_tab("/")
  tab.resize(390, 800)
  expect not tab.overflows_horizontally(css("html"))
  pad = tab.bounding_box(css(".pad"))
  expect pad.y + pad.height < 700.0
  for key in "wwawwddww".chars { tab.press("{key}") }
  expect becomes_true(10s, () => tab.is_visible("Next floor"))
  expect not tab.overflows_horizontally(css("html"))
  tab.click("The birthday")
  expect not tab.overflows_horizontally(css("html"))
}
