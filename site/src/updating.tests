// "Update and play", and the card that the draft remembers.
import test_tabs { css, open_tab }
import ./building {
  card_on_offer, copied_address, name_and_moves, on_shelf, open_workshop, paint,
  paint_nearer_teapots, play_pair_floor, play_tea_floor, remove_floor, shelf_of, start_from,
  tile_at,
}
import ./playing { caption, go_to_floor, hurry, open_muted_tab, text_of }

with test_tabs

const update = "Update and play"

test "updating a copy of floor 3 leaves one card, and floor 3 as it was" {
  tab = open_workshop()
  start_from(tab, "Floor 3: Books")
  tab.click("Play")
  expect card_on_offer(tab) is none
  paint(tab, "carpet", 6, 4)
  expect card_on_offer(tab) == "Books"
  tab.click(update)
  expect text_of(tab, ".panel h2, #par") == "Books|9"
  hurry(tab, "UUUURDRUD")
  expect shelf_of(tab) == ["Books Par 9 ★★★"]
  go_to_floor(tab, 3)
  expect text_of(tab, "#par") == "11"
}

test "six updates leave one card, with all their counters, and nothing else in storage" {
  tab = open_workshop()
  start_from(tab, "Floor 3: Books")
  tab.click("Play")
  tab.click("The shelf")
  counters = tab.count(css(".plan .low"))
  for x in 1..=6 {
    tab.click("The Workshop")
    paint(tab, "counter", x, 1)
    tab.click(update)
  }

  expect shelf_of(tab) == ["Books Par 11 ☆☆☆"] and tab.count(css(".plan .low")) == counters + 12
  expect tab.stored_keys(:local).count(key => key.starts_with("shelf/")) == 1
}

test "a card that Start from copied takes the draft's name, and keeps its place" {
  tab = open_muted_tab()
  play_tea_floor(tab)
  play_pair_floor(tab)
  tab.click("The Workshop")
  start_from(tab, "Shelf: Tea")
  paint_nearer_teapots(tab)
  (typed, name) = each(("Quick tea", "Quick tea"), (" ", "Untitled"))
  tab.type("Name", typed)
  expect card_on_offer(tab) == "Tea"
  tab.click(update)
  for _ in 0..2 {
    expect shelf_of(tab) == ["Pair Par 3 ☆☆☆", "{name} Par 2 ☆☆☆"]
    tab.reload()
  }
}

test "an update needs a par, and a change to the squares or the entrance" {
  tab = open_muted_tab()
  play_tea_floor(tab)
  tab.click("The Workshop")
  paint(tab, "carpet", 4, 4)
  expect caption(tab).starts_with("This floor can't be won.") and tab.is_disabled(update)
  expect shelf_of(tab) == ["Tea Par 4 ☆☆☆"]
  tab.click("The Workshop")
  tab.click("Undo")
  tab.type("Name", "Nearer")
  expect card_on_offer(tab) is none
  paint(tab, "Ava's entrance", 4, 7)
  tab.click(update)
  expect shelf_of(tab) == ["Nearer Par 3 ☆☆☆"]
}

test "Play makes a variation the draft's card, which outlasts a reload" {
  tab = open_muted_tab()
  play_tea_floor(tab)
  tab.click("The Workshop")
  paint(tab, "robot", 1, 1)
  tab.type("Name", "Toys")
  tab.click("Play")
  expect shelf_of(tab).size == 2
  tab.click("The Workshop")
  paint(tab, "kite", 2, 1)
  tab.reload()
  tab.click("The Workshop")
  tab.click(update)
  expect shelf_of(tab) == ["Toys Par 4 ☆☆☆", "Tea Par 4 ☆☆☆"]
  tab.click("The Workshop")
  for (name, squares) in [("Tea", ("carpet", "carpet")), ("Toys", ("robot", "kite"))] {
    start_from(tab, "Shelf: {name}")
    expect tile_at(tab, 1, 1) == squares.0 and tile_at(tab, 2, 1) == squares.1
  }
}

test "a link from before an update opens the floor as it was, on a new card" {
  tab = open_muted_tab()
  play_tea_floor(tab)
  on_shelf(tab, "Tea", "Copy link")
  link = copied_address(tab)
  paint_nearer_teapots(tab)
  tab.click("Copy link")
  expect shelf_of(tab) == ["Tea Par 4 ☆☆☆"] and card_on_offer(tab) == "Tea"
  tab.click(update)
  expect shelf_of(tab) == ["Tea Par 2 ☆☆☆"]
  tab.visit(link)
  expect text_of(tab, ".panel h2, #par") == "Tea|4"
  expect shelf_of(tab) == ["Tea Par 4 ☆☆☆", "Tea Par 2 ☆☆☆"] and card_on_offer(tab) is none
}

test "Start from a blank drops the card, Undo brings it back, and removing it ends the offer" {
  tab = open_muted_tab()
  play_tea_floor(tab)
  tab.click("The Workshop")
  paint(tab, "robot", 1, 1)
  start_from(tab, "Blank")
  expect card_on_offer(tab) is none
  tab.click("Undo")
  expect card_on_offer(tab) == "Tea"
  remove_floor(tab, "Tea")
  expect card_on_offer(tab) is none
}

test "a Start from that changes only the card is a step" {
  tab = open_workshop()
  start_from(tab, "Floor 3: Books")
  tab.click("Play")
  tab.click("The Workshop")
  start_from(tab, "Floor 3: Books")
  paint(tab, "carpet", 6, 4)
  expect card_on_offer(tab) is none
  for _ in 0..2 { tab.click("Undo") }
  paint(tab, "carpet", 6, 4)
  expect card_on_offer(tab) == "Books"
}

test "undoing a Start from brings back its card, even if that's been updated since" {
  tab = open_muted_tab()
  play_tea_floor(tab)
  play_pair_floor(tab)
  tab.click("The Workshop")
  start_from(tab, "Shelf: Tea")
  paint_nearer_teapots(tab)
  tab.type("Name", "Quick tea")
  tab.click(update)
  tab.click("The Workshop")

  // These go back over the nearer teapots, the shelf's Tea, Pair's teapots, and then the blank.
  for name in ["Quick tea", "Quick tea", "", "Pair", "Pair", "Quick tea"] {
    tab.click("Undo")
    expect (card_on_offer(tab) else "") == name
  }

  expect tab.value("Name") == "Tea" and caption(tab).starts_with("Par is 4.")
}

test "two tabs share the draft's card" {
  (first, second) = (open_muted_tab(), open_tab("/"))
  play_tea_floor(first)
  paint_nearer_teapots(first)
  expect card_on_offer(second) == "Tea"
  second.type("Name", "Quick tea")
  second.click(update)
  expect name_and_moves(second) == "Quick tea|0" and card_on_offer(first) is none
  paint(first, "robot", 1, 1)
  expect card_on_offer(first) == "Quick tea" and shelf_of(first) == ["Quick tea Par 2 ☆☆☆"]
}

test "a draft that was saved before there were cards opens with none" {
  tab = open_muted_tab()
  play_tea_floor(tab)
  key = tab.stored_keys(:local).first_where(it => it.starts_with("shelf/")) else panic("no floor")
  tab.store(:local, "draft", `{"code":"` + key.replace("shelf/", "") + `","name":"Old"}`)
  tab.reload()
  tab.click("The Workshop")
  paint(tab, "robot", 1, 1)
  expect caption(tab).starts_with("Par is 4.") and tab.value("Name") == "Old"
  expect card_on_offer(tab) is none
}
