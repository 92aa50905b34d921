// "Update and play", and the card that the draft remembers.
import random
import test_tabs { css, open_tab }
import ./building {
  card_on_offer, copied_address, key_of, name_and_moves, on_shelf, open_workshop, paint,
  paint_nearer_teapots, play_pair_floor, play_tea_floor, remove_floor, shelf_of, start_from,
  tile_at, update,
}
import ./playing { caption, go_to_floor, hurry, open_muted_tab, text_of }

with test_tabs

const ready = "Par is 4. This floor is ready to play."

fn taken_by(name: Str) -> Text { "{ready} “{name}” has this floor, so Update is disabled." }

test "updating a copy of floor 3 leaves one card, and floor 3 as it was" {
  tab = open_workshop()
  start_from(tab, "Floor 3: Books")
  tab.click("Play")
  expect card_on_offer(tab) is none
  paint(tab, "carpet", 6, 4)
  expect card_on_offer(tab) == "Books"
  tab.click(update)
  expect text_of(tab, ".panel h2, #par") == "Books|9"
  hurry(tab, "UUUURDRUD")
  expect shelf_of(tab) == ["Books Par 9 ★★★"]
  go_to_floor(tab, 3)
  expect text_of(tab, "#par") == "11"
}

test "six updates leave one card, with all their counters, and nothing else in storage" {
  tab = open_workshop()
  start_from(tab, "Floor 3: Books")
  tab.click("Play")
  tab.click("The shelf")
  counters = tab.count(css(".plan .low"))
  for x in 1..=6 {
    tab.click("The Workshop")
    paint(tab, "counter", x, 1)
    tab.click(update)
  }

  expect shelf_of(tab) == ["Books Par 11 ☆☆☆"] and tab.count(css(".plan .low")) == counters + 12
  expect tab.stored_keys(:local).count(key => key.starts_with("shelf/")) == 1
}

test "a card that Start from copied takes the draft's name, and keeps its place" {
  tab = open_muted_tab()
  play_tea_floor(tab)
  play_pair_floor(tab)
  tab.click("The Workshop")
  start_from(tab, "Shelf: Tea")
  paint_nearer_teapots(tab)
  (typed, name) = each(("Quick tea", "Quick tea"), (" ", "Untitled"))
  tab.type("Name", typed)
  expect card_on_offer(tab) == "Tea"
  tab.click(update)
  for _ in 0..2 {
    expect shelf_of(tab) == ["Pair Par 3 ☆☆☆", "{name} Par 2 ☆☆☆"]
    tab.reload()
  }
}

test "an update needs a par, and a change to the squares or the entrance" {
  tab = open_muted_tab()
  play_tea_floor(tab)
  tab.click("The Workshop")
  paint(tab, "carpet", 4, 4)
  expect caption(tab).starts_with("This floor can't be won.") and tab.is_disabled(update)
  expect shelf_of(tab) == ["Tea Par 4 ☆☆☆"]
  tab.click("The Workshop")
  tab.click("Undo")
  tab.type("Name", "Nearer")
  expect card_on_offer(tab) is none
  paint(tab, "Ava's entrance", 4, 7)
  tab.click(update)
  expect shelf_of(tab) == ["Nearer Par 3 ☆☆☆"]
}

test "Play makes a variation the draft's card, which outlasts a reload" {
  tab = open_muted_tab()
  play_tea_floor(tab)
  tab.click("The Workshop")
  paint(tab, "robot", 1, 1)
  tab.type("Name", "Toys")
  tab.click("Play")
  expect shelf_of(tab).size == 2
  tab.click("The Workshop")
  paint(tab, "kite", 2, 1)
  tab.reload()
  tab.click("The Workshop")
  tab.click(update)
  expect shelf_of(tab) == ["Toys Par 4 ☆☆☆", "Tea Par 4 ☆☆☆"]
  tab.click("The Workshop")
  for (name, squares) in [("Tea", ("carpet", "carpet")), ("Toys", ("robot", "kite"))] {
    start_from(tab, "Shelf: {name}")
    expect tile_at(tab, 1, 1) == squares.0 and tile_at(tab, 2, 1) == squares.1
  }
}

test "a link from before an update opens the floor as it was, on a new card" {
  tab = open_muted_tab()
  play_tea_floor(tab)
  on_shelf(tab, "Tea", "Copy link")
  link = copied_address(tab)
  paint_nearer_teapots(tab)
  tab.click("Copy link")
  expect shelf_of(tab) == ["Tea Par 4 ☆☆☆"] and card_on_offer(tab) == "Tea"
  tab.click(update)
  expect shelf_of(tab) == ["Tea Par 2 ☆☆☆"]
  tab.visit(link)
  expect text_of(tab, ".panel h2, #par") == "Tea|4"
  expect shelf_of(tab) == ["Tea Par 4 ☆☆☆", "Tea Par 2 ☆☆☆"] and card_on_offer(tab) is none
}

test "Start from a blank drops the card, Undo brings it back, and removing it ends the offer" {
  tab = open_muted_tab()
  play_tea_floor(tab)
  tab.click("The Workshop")
  paint(tab, "robot", 1, 1)
  start_from(tab, "Blank")
  expect card_on_offer(tab) is none
  tab.click("Undo")
  expect card_on_offer(tab) == "Tea"
  remove_floor(tab, "Tea")
  expect card_on_offer(tab) is none
}

test "a Start from that changes only the card is a step" {
  tab = open_workshop()
  start_from(tab, "Floor 3: Books")
  tab.click("Play")
  tab.click("The Workshop")
  start_from(tab, "Floor 3: Books")
  paint(tab, "carpet", 6, 4)
  expect card_on_offer(tab) is none
  for _ in 0..2 { tab.click("Undo") }
  paint(tab, "carpet", 6, 4)
  expect card_on_offer(tab) == "Books"
}

test "undoing a Start from brings back its card, even if that's been updated since" {
  tab = open_muted_tab()
  play_tea_floor(tab)
  play_pair_floor(tab)
  tab.click("The Workshop")
  start_from(tab, "Shelf: Tea")
  paint_nearer_teapots(tab)
  tab.type("Name", "Quick tea")
  tab.click(update)
  tab.click("The Workshop")

  // These go back over the nearer teapots, the shelf's Tea, Pair's teapots, and then the blank.
  for name in ["Quick tea", "Quick tea", "", "Pair", "Pair", "Quick tea"] {
    tab.click("Undo")
    expect (card_on_offer(tab) else "") == name
  }

  expect tab.value("Name") == "Tea" and caption(tab).starts_with("Par is 4.")
}

test "undoing a Start from brings back its card after two updates" {
  tab = open_muted_tab()
  play_tea_floor(tab)
  tab.click("The Workshop")
  for choice in ["Blank", "Shelf: Tea"] { start_from(tab, choice) }
  for (gift, x, name) in [("robot", 1, "Toys"), ("kite", 2, "Kites")] {
    paint(tab, gift, x, 1)
    tab.type("Name", name)
    tab.click(update)
    tab.click("The Workshop")
  }

  for _ in 0..3 { tab.click("Undo") }
  expect card_on_offer(tab) is none
  tab.click("Undo")
  expect tab.value("Name") == "Tea" and card_on_offer(tab) == "Kites"
  tab.click(update)
  expect shelf_of(tab) == ["Tea Par 4 ☆☆☆"]
}

test "two tabs share the draft's card" {
  (first, second) = (open_muted_tab(), open_tab("/"))
  play_tea_floor(first)
  paint_nearer_teapots(first)
  expect card_on_offer(second) == "Tea"
  second.type("Name", "Quick tea")
  second.click(update)
  expect name_and_moves(second) == "Quick tea|0" and card_on_offer(first) is none
  paint(first, "robot", 1, 1)
  expect card_on_offer(first) == "Quick tea" and shelf_of(first) == ["Quick tea Par 2 ☆☆☆"]
}

test "a draft that was saved before there were cards opens with none" {
  tab = open_muted_tab()
  play_tea_floor(tab)
  key = key_of(tab, "Tea")
  tab.store(:local, "draft", `{"code":"` + key.replace("shelf/", "") + `","name":"Old"}`)
  tab.reload()
  tab.click("The Workshop")
  paint(tab, "robot", 1, 1)
  expect caption(tab).starts_with("Par is 4.") and tab.value("Name") == "Old"
  expect card_on_offer(tab) is none
}

test "an update leaves the old floor's stars and trip to it, for when it comes back" {
  tab = open_muted_tab()
  play_tea_floor(tab)
  hurry(tab, "UUUU")
  on_shelf(tab, "Tea", "Copy link")
  link = copied_address(tab)
  on_shelf(tab, "Tea", "Play")
  hurry(tab, "U")

  // The old route and trip would both work on this floor too.
  tab.click("The Workshop")
  paint(tab, "robot", 1, 1)
  tab.type("Name", "Toys")
  tab.click(update)
  expect name_and_moves(tab) == "Toys|0"
  if each(true, false) {
    tab.reload()
    expect name_and_moves(tab) == "Perfumery|0"
  }

  expect shelf_of(tab) == ["Toys Par 4 ☆☆☆"]
  way = each("link", "Play", update)
  if way == "link" {
    tab.visit(link)
  } else {
    tab.click("The Workshop")
    paint(tab, "carpet", 1, 1)
    tab.type("Name", "Tea")
    tab.click(way)
  }

  expect name_and_moves(tab) == "Tea|1"
  tab.reload()
  expect shelf_of(tab).first() == "Tea Par 4 ★★★"
  expect shelf_of(tab)[1..] == if way == update { [] } else { ["Toys Par 4 ☆☆☆"] }
}

test "a tab that has missed another's change to the shelf updates nothing" {
  tab = open_muted_tab()
  play_tea_floor(tab)
  tea = key_of(tab, "Tea")
  expect tab.stored_keys(:local).count(key => key.starts_with("shelf/")) == 1
  tab.click("The Workshop")
  paint(tab, "robot", 1, 1)
  tab.click("Copy link")
  friend = open_tab(copied_address(tab), browser: "friend")
  [toys] = friend.stored_keys(:local) else panic("there isn't just one floor")
  (key, text, cards) =
    each<(Text, Text?, Int)>((tea, none, 0), (toys, friend.stored(:local, toys), 2))
  tab.store(:local, key, text, is_heard: false)
  tab.store(:unsent, key, text, is_heard: false)
  tab.click(update)
  expect caption(tab) == if cards == 0 { ready } else { taken_by("Tea") }
  expect shelf_of(tab).size == cards
}

test "Update is disabled while another card has the draft's floor, and the Workshop names that card" {
  tab = open_muted_tab()
  play_tea_floor(tab)
  hurry(tab, "UUUU")
  tab.click("The Workshop")
  paint(tab, "robot", 1, 1)
  tab.type("Name", "Toys")
  tab.click("Play")
  tab.click("The Workshop")
  tab.click("Undo")
  expect tab.is_disabled(update) and tab.is_enabled("Play") and caption(tab) == taken_by("Tea")
  paint(tab, "kite", 2, 1)
  expect caption(tab) == ready
  tab.click(update)
  expect shelf_of(tab) == ["Toys Par 4 ☆☆☆", "Tea Par 4 ★★★"]
  tab.click("The Workshop")
  for (name, second_square) in [("Tea", "carpet"), ("Toys", "kite")] {
    start_from(tab, "Shelf: {name}")
    expect tile_at(tab, 1, 1) == "carpet" and tile_at(tab, 2, 1) == second_square
    expect caption(tab) == ready
  }
}

test "a card that another tab adds disables Update, and a floor that's out of sight doesn't" {
  first = open_muted_tab()
  play_tea_floor(first)
  hurry(first, "UUUU")
  paint_nearer_teapots(first)
  first.click(update)
  first.click("The Workshop")
  for _ in 0..2 { first.click("Undo") }
  first.click(update)
  expect shelf_of(first) == ["Tea Par 4 ★★★"]
  first.click("The Workshop")
  paint(first, "robot", 1, 1)
  first.type("Name", "Toys")
  first.click("Copy link")
  second = open_tab(copied_address(first))
  expect first.is_disabled(update) and caption(first) == taken_by("Toys")
  remove_floor(second, "Toys")
  expect first.is_enabled(update) and caption(first) == ready
}

test "a tab that's on the old floor keeps its trip, and a move there puts the floor back" {
  (first, second) = (open_muted_tab(), open_tab("/"))
  play_tea_floor(first)
  hurry(first, "DDUUUU")
  on_shelf(first, "Tea", "Play")
  hurry(first, "U")
  paint_nearer_teapots(second)
  second.type("Name", "Quick tea")
  second.click(update)
  expect name_and_moves(first) == "Tea|1" and shelf_of(second) == ["Quick tea Par 2 ☆☆☆"]
  hurry(first, "U")
  second.reload()
  expect name_and_moves(second) == "Tea|2"
  expect shelf_of(second) == ["Tea Par 4 ★★☆", "Quick tea Par 2 ☆☆☆"]
}

test "an update holds even if one copy of the old floor has missed it" {
  tab = open_muted_tab()
  play_tea_floor(tab)
  hurry(tab, "UUUU")
  key = key_of(tab, "Tea")
  before = tab.stored(:local, key)
  paint_nearer_teapots(tab)
  tab.click(update)
  tab.store(each(:local, :unsent), key, before, is_heard: false)
  tab.reload()
  expect shelf_of(tab) == ["Tea Par 2 ☆☆☆"]
}

// The model's floors differ only in how far below the teapots the entrance is, which is their par.
data ModelCard { par: Int, name: Text }

test "two tabs that play, update and remove at random have a plain model's shelf" {
  set_time_limit(120s)
  var dice = random.new(each(0..4)), cards = List<ModelCard>(), won = Set<Int>()
  var draft_card: Int? = none
  tabs = [open_workshop(), open_tab("/")]
  paint(tabs[0], "teapot", 4, 4)
  for round in 0..10 {
    (tab, par, name) = (tabs[dice.below(2)], 1 + dice.below(4), "Round {round}")
    tab.click("The Workshop")
    if not cards.is_empty() and dice.below(4) == 0 {
      copied = cards[dice.below(cards.size)]
      start_from(tab, "Shelf: {copied.name}")
      draft_card = copied.par
    }

    paint(tab, "Ava's entrance", 4, 4 + par)
    tab.type("Name", name)
    offered = cards.find_where(card => card.par == draft_card and card.par != par)
    expect card_on_offer(tab) == offered.map(at => cards[at].name)
    card = ModelCard { par, name }
    is_taken = cards.any(other => other.par == par)
    if offered is not none { expect tab.is_disabled(update) == is_taken }
    if offered is some(at) and not is_taken and dice.below(3) > 0 {
      tab.click(update)
      cards[at] = card
    } else {
      tab.click("Play")
      if cards.find_where(other => other.par == par) is some(at) {
        cards[at] = card
      } else {
        cards.insert(0, card)
      }
    }

    draft_card = par
    if dice.below(3) == 0 {
      hurry(tab, "U".repeat(par))
      won.add(par)
    }

    if dice.below(6) == 0 {
      removed = cards.remove(dice.below(cards.size))
      remove_floor(tab, removed.name)
      _ = won.swap_remove(removed.par)
    }

    if dice.below(4) == 0 { tab.reload() }
    expected =
      cards.map(it => "{it.name} Par {it.par} {if won.has(it.par) { "★★★" } else { "☆☆☆" }}")
    for viewer in tabs { expect shelf_of(viewer) == expected }
  }
}
