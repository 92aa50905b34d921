// Updates that there's no room to save.
import test_tabs { BrowserTab, css }
import ./building {
  card_on_offer, fill_storage, make_room, paint, paint_nearer_teapots, play_tea_floor, shelf_of,
}
import ./playing { caption, open_muted_tab }

with test_tabs

const update = "Update and play"

fn is_warned(tab: BrowserTab) -> Bool { tab.has_text(css("body"), "shelf couldn't be saved") }

test "after an update with storage really full, a reload finds one card, which is the draft's" {
  set_time_limit(120s)
  tab = open_muted_tab()
  play_tea_floor(tab)
  paint_nearer_teapots(tab)
  fill_storage(tab, each(0, 600))
  tab.click(update)
  expect is_warned(tab)
  tab.reload()
  expect shelf_of(tab) == ["Tea Par 4 ☆☆☆"] and card_on_offer(tab) == "Tea"
  expect caption(tab).starts_with("Par is 2.")
}

test "Save again saves the update along with the draft's card" {
  set_time_limit(120s)
  tab = open_muted_tab()
  play_tea_floor(tab)
  paint_nearer_teapots(tab)
  is_real = each(true, false)
  if is_real { fill_storage(tab, 0) } else { tab.set_storage_full(true) }
  tab.click(update)
  if is_real { make_room(tab) } else { tab.set_storage_full(false) }
  tab.click("Save again")
  tab.reload()
  expect shelf_of(tab) == ["Tea Par 2 ☆☆☆"] and card_on_offer(tab) is none
  paint(tab, "robot", 1, 1)
  expect card_on_offer(tab) == "Tea"
}
