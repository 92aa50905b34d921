// Updates that there's no room to save.
import test_tabs { BrowserTab, TabStorageArea, open_tab, wait }
import ./building {
  card_on_offer, copied_address, fill_storage, make_room, on_shelf, paint, paint_nearer_teapots,
  play_tea_floor, remove_floor, shelf_of, start_from, update,
}
import ./playing { caption, hurry, is_warned, open_muted_tab, play_on, stars_on, while_full }
import ./rules/design { Design }

with test_tabs

test "an update that can't be saved stays in its tab, and the saved card stays as it was" {
  (first, second) = (open_muted_tab(), open_tab("/"))
  play_tea_floor(first)
  (route, stars) = each(("", "☆☆☆"), ("UUUU", "★★★"))
  hurry(first, route)
  paint_nearer_teapots(first)
  while_full(first, () => first.click(update))
  expect is_warned(first, about: "shelf")
  expect shelf_of(first) == ["Tea Par 2 ☆☆☆"] and shelf_of(second) == ["Tea Par 4 {stars}"]
  if each(true, false) {
    first.reload()
    expect shelf_of(first) == ["Tea Par 4 {stars}"] and card_on_offer(first) == "Tea"
  } else {
    on_shelf(first, "Tea", "Play")
    hurry(first, "UU")
    expect not is_warned(first, about: "shelf")
    expect shelf_of(second) == ["Tea Par 2 ★★★"]
  }
}

test "after an update with storage really full, a reload finds one card, which is the draft's" {
  set_time_limit(120s)
  tab = open_muted_tab()
  play_tea_floor(tab)
  paint_nearer_teapots(tab)
  fill_storage(tab, each(0, 600))
  tab.click(update)
  expect is_warned(tab, about: "shelf")
  tab.reload()
  expect shelf_of(tab) == ["Tea Par 4 ☆☆☆"] and card_on_offer(tab) == "Tea"
  expect caption(tab).starts_with("Par is 2.")
}

test "Save again saves the update along with the draft's card" {
  set_time_limit(120s)
  tab = open_muted_tab()
  play_tea_floor(tab)
  paint_nearer_teapots(tab)
  if each(true, false) {
    fill_storage(tab, 0)
    tab.click(update)
    make_room(tab)
  } else {
    while_full(tab, () => tab.click(update))
  }

  tab.click("Save again")
  tab.reload()
  expect shelf_of(tab) == ["Tea Par 2 ☆☆☆"] and card_on_offer(tab) is none
  paint(tab, "robot", 1, 1)
  expect card_on_offer(tab) == "Tea"
}

fn saved_shelf(tab: BrowserTab) -> List<Text?> {
  [TabStorageArea.local, TabStorageArea.unsent].flat_map(
    area => tab.stored_keys(area)
      .filter(it => it.starts_with("shelf/"))
      .map(it => tab.stored(area, it))
  )
}

test "however little room there is, an update is all saved, or else nothing is" {
  set_time_limit(120s)
  (first, second) = (open_muted_tab(), open_tab("/"))
  play_tea_floor(first)
  (route, stars) = each(("", "☆☆☆"), ("UUUU", "★★★"))
  hurry(first, route)
  paint_nearer_teapots(first)
  before = saved_shelf(first)
  for spare in 0..=1500 by 100 {
    fill_storage(first, spare)
    first.click(update)
    if not is_warned(first, about: "shelf") { break }
    expect saved_shelf(first) == before and shelf_of(second) == ["Tea Par 4 {stars}"]
    first.reload()
    expect card_on_offer(first) == "Tea"
  }

  first.reload()
  for tab in [first, second] { expect shelf_of(tab) == ["Tea Par 2 ☆☆☆"] }
  expect card_on_offer(first) is none
  paint(first, "robot", 1, 1)
  expect card_on_offer(first) == "Tea"
}

// The card is "Tea" with par 4 in storage, and "Quick" with par 2 in this tab.
fn open_with_unsaved_update() -> BrowserTab {
  tab = open_muted_tab()
  play_tea_floor(tab)
  paint_nearer_teapots(tab)
  tab.type("Name", "Quick")
  while_full(tab, () => tab.click(update))
  tab
}

// Changes the draft, so that Update names its card.
fn card_of_draft(tab: BrowserTab, x: Int) -> Text? {
  tab.click("The Workshop")
  paint(tab, "coats", x, 1)
  card_on_offer(tab)
}

// What the tab does next, with the shelf and the draft's card that it then has.
table Sequel        | shelf: Str                        | card: Str {
  nothing           | "Quick Par 2 ☆☆☆"                 | "Quick"
  win               | "Quick Par 2 ★★★"                 | "Quick"
  update_again      | "Quick Par 1 ☆☆☆"                 | "Quick"
  update_back       | "Slow Par 4 ☆☆☆"                  | "Slow"
  start_from_it     | "Quick Par 2 ☆☆☆"                 | "Quick"
  play_the_original | "Slow Par 4 ☆☆☆, Quick Par 2 ☆☆☆" | "Slow"
}

test "whatever follows an unsaved update, a reload finds all of it or none, and the draft's card" {
  set_time_limit(120s)
  tab = open_with_unsaved_update()
  sequel = each(Sequel.all)
  if sequel == :win { while_full(tab, () => hurry(tab, "UU")) }
  tab.click("The Workshop")
  match sequel {
    :nothing | :win => {}
    :update_again => {
      paint(tab, "Ava's entrance", 4, 7)
      while_full(tab, () => tab.click(update))
    }
    :start_from_it => for choice in ["Blank", "Shelf: Quick"] { start_from(tab, choice) }
    :update_back | :play_the_original => {
      for _ in 0..2 { tab.click("Undo") }
      tab.type("Name", "Slow")
      while_full(tab, () => tab.click(if sequel == :update_back { update } else { "Play" }))
    }
  }

  expect shelf_of(tab).join(", ") == sequel.shelf and card_of_draft(tab, 1) == sequel.card
  if each(true, false) {
    tab.click("Save again")
    tab.reload()
    expect shelf_of(tab).join(", ") == sequel.shelf and card_of_draft(tab, 2) == sequel.card
  } else {
    tab.reload()
    expect shelf_of(tab) == ["Tea Par 4 ☆☆☆"] and card_of_draft(tab, 2) == "Tea"
  }
}

test "an update that's saved late brings a draft that couldn't be saved either" {
  set_time_limit(120s)
  tab = open_muted_tab()
  play_tea_floor(tab)
  fill_storage(tab, 0)
  tab.click("The Workshop")
  name = "👨‍👩‍👧‍👦".repeat(24)
  tab.paste("Name", name)
  paint_nearer_teapots(tab)
  tab.click(update)
  make_room(tab)
  tab.click("Save again")
  tab.reload()
  expect card_on_offer(tab) is none and caption(tab).starts_with("Par is 2.")
  expect tab.value("Name") != "Tea" and card_of_draft(tab, 1) == tab.value("Name")
}

test "removing a card whose update is unsaved takes it off the saved shelf too" {
  tab = open_with_unsaved_update()
  while_full(tab, () => remove_floor(tab, "Quick"))
  expect not is_warned(tab, about: "shelf")
  tab.reload()
  expect shelf_of(tab).is_empty()
}

// What another tab does, with the shelf and the draft's card that both then have.
table Rival    | shelf: Str                       | card: Str {
  same_update  | "Rival Par 2 ☆☆☆"                | "Rival"
  other_update | "Rival Par 1 ☆☆☆"                | "Rival"
  play         | "Rival Par 2 ☆☆☆, Tea Par 4 ☆☆☆" | "Rival"
  link         | "Rival Par 2 ☆☆☆, Tea Par 4 ☆☆☆" | "Tea"
  removal      | ""                               | ""
}

test "an unsaved update that another tab overtakes changes no card, in either tab" {
  set_time_limit(120s)
  (first, second) = (open_with_unsaved_update(), open_tab("/"))
  has_won = each(false, true)
  if has_won { while_full(first, () => hurry(first, "UU")) }
  wait(1s)
  expect card_on_offer(second) == "Tea"
  second.type("Name", "Rival")

  // As ever, a purchase that's unsaved would put back a floor that was removed.
  rival = each(Rival.all.filter(it => not (has_won and it == :removal)))
  match rival {
    :same_update => second.click(update)
    :other_update => {
      paint(second, "Ava's entrance", 4, 7)
      second.click(update)
    }
    :play => second.click("Play")
    :link => {
      second.click("Copy link")
      second.visit(copied_address(second))
    }
    :removal => remove_floor(second, "Tea")
  }

  shelf = rival.shelf.replace("Par 2 ☆☆☆", if has_won { "Par 2 ★★★" } else { "Par 2 ☆☆☆" })
  expect shelf_of(first).join(", ") == shelf
  first.click("Save again")
  expect not is_warned(first, about: "shelf") and shelf_of(second).join(", ") == shelf
  expect (card_of_draft(first, 1) else "") == rival.card
}

test "another tab's update leaves one card in a tab with an unsaved purchase, and keeps that" {
  (first, second) = (open_muted_tab(), open_tab("/"))
  play_tea_floor(first)
  while_full(first, () => hurry(first, "UUUU"))
  paint_nearer_teapots(second)
  second.click(update)
  expect shelf_of(first) == ["Tea Par 2 ☆☆☆"]
  first.click("Save again")
  second.click("The Workshop")
  second.click("Undo")
  second.click(update)
  expect shelf_of(second) == ["Tea Par 4 ★★★"]
}

test "undoing a Start from brings back a card whose update was saved meanwhile" {
  tab = open_with_unsaved_update()
  tab.click("The Workshop")
  start_from(tab, "Blank")
  tab.click("Save again")
  expect card_on_offer(tab) is none
  tab.click("Undo")
  paint(tab, "robot", 1, 1)
  for _ in 0..2 {
    expect card_on_offer(tab) == "Quick" and shelf_of(tab) == ["Quick Par 2 ☆☆☆"]
    tab.reload()
  }
}

test "a purchase on an updated floor saves the update, and a purchase on one of the twelve" {
  (first, second) = (open_muted_tab(), open_tab("/"))
  play_tea_floor(first)
  paint_nearer_teapots(first)
  while_full(first, () => {
    first.click(update)
    play_on(first, 1, "UULUURUUR")
  })

  expect stars_on(second, 1) == 0 and shelf_of(second) == ["Tea Par 4 ☆☆☆"]
  on_shelf(first, "Tea", "Play")
  hurry(first, "UU")
  expect stars_on(second, 1) == 3 and shelf_of(second) == ["Tea Par 2 ★★★"]
}

test "an unsaved update's old floor can be played again and updated, and keeps the draft" {
  tab = open_with_unsaved_update()
  tab.click("The Workshop")
  for _ in 0..2 { tab.click("Undo") }
  tab.type("Name", "Slow")
  while_full(tab, () => tab.click("Play"))
  tab.click("The Workshop")
  paint(tab, "robot", 1, 1)
  if each(true, false) {
    while_full(tab, () => tab.click(update))
    tab.click("Save again")
  } else {
    tab.click(update)
  }

  if each(true, false) { tab.reload() }
  expect shelf_of(tab) == ["Slow Par 4 ☆☆☆", "Quick Par 2 ☆☆☆"] and card_of_draft(tab, 2) == "Slow"
}

test "undoing a Start from brings back its own card, even if that card's update was dropped" {
  tab = open_muted_tab()
  play_tea_floor(tab)
  paint_nearer_teapots(tab)
  tab.type("Name", "Rival")
  tab.click("Copy link")
  link = copied_address(tab)
  for choice in ["Blank", "Shelf: Tea"] { start_from(tab, choice) }
  paint_nearer_teapots(tab)
  while_full(tab, () => tab.click(update))
  _ = open_tab(link)
  tab.click("The Workshop")
  for _ in 0..4 { tab.click("Undo") }
  expect shelf_of(tab) == ["Rival Par 2 ☆☆☆", "Tea Par 4 ☆☆☆"] and card_of_draft(tab, 1) == "Tea"
}

test "a card that Undo found by its new floor stays the draft's when that update is dropped" {
  tab = open_muted_tab()
  play_tea_floor(tab)
  paint_nearer_teapots(tab)
  tab.type("Name", "Rival")
  tab.click("Play")
  on_shelf(tab, "Rival", "Copy link")
  link = copied_address(tab)
  remove_floor(tab, "Rival")
  tab.click("The Workshop")
  start_from(tab, "Shelf: Tea")
  paint_nearer_teapots(tab)
  while_full(tab, () => tab.click(update))
  tab.click("The Workshop")
  for _ in 0..3 { tab.click("Undo") }
  _ = open_tab(link)
  expect shelf_of(tab) == ["Rival Par 2 ☆☆☆", "Tea Par 4 ☆☆☆"] and card_on_offer(tab) == "Tea"
}

test "an update that's saved late leaves alone a draft that its tab never heard of" {
  tab = open_with_unsaved_update()
  theirs = `{"code":"` + Design.blank().code() + `","name":"Theirs","card":null}`
  tab.store(:local, "draft", theirs, is_heard: false)
  tab.click("Save again")
  expect tab.stored(:local, "draft") == theirs
  expect card_of_draft(tab, 1) is none and tab.value("Name") == "Theirs"
}
