import random
import test_tabs { TabStorageArea, open_tab }
import ./building {
  key_of, name_and_moves, on_shelf, play_pair_floor, play_tea_floor, remove_floor, shelf_of,
}
import ./playing { hurry, is_warned, open_muted_tab, play_on, stars_on, while_full }
import ./rules/design { Design }

with test_tabs

const copies: [TabStorageArea] = [:local, :unsent]

test "a floor is left out only if both its copies are damaged, and costs no other" {
  tab = open_muted_tab()
  play_pair_floor(tab)
  hurry(tab, "UUU")
  play_tea_floor(tab)
  hurry(tab, "UUUU")
  key = key_of(tab, "Tea")
  damage = each(none, some("]["), tab.stored(:local, key_of(tab, "Pair")))
  first = each(0, 1)
  tab.store(copies[first], key, damage, is_heard: false)
  tab.reload()
  expect shelf_of(tab) == ["Tea Par 4 ★★★", "Pair Par 3 ★★★"]
  tab.store(copies[1 - first], key, damage, is_heard: false)
  tab.reload()
  expect shelf_of(tab) == ["Pair Par 3 ★★★"]
}

test "a saved floor that would get no par is neither listed nor opened" {
  tab = open_muted_tab()
  listing = Listing.named(Design.blank().floor() else panic("it's refused"), "Bare", Moment.epoch())
  tab.store(:local, "shelf/{listing.code()}", listing.saved_text())
  tab.store(:local, "trip/last_floor", "made/{listing.code()}")
  tab.store(
    :local,
    "trip/made/{listing.code()}",
    `{"route":["up"],"made":"` + listing.code() + `"}`,
  )
  tab.reload()
  expect name_and_moves(tab) == "Perfumery|0" and shelf_of(tab).is_empty()
}

test "a trip's text gives no moves on another floor, even a floor that it could be played on" {
  tab = open_muted_tab()
  play_pair_floor(tab)
  hurry(tab, "UU")
  play_on(tab, 1, "U")
  play_tea_floor(tab)
  (tea, pair) = (key_of(tab, "Tea"), key_of(tab, "Pair"))
  text = tab.stored(:local, each(pair.replace("shelf/", "trip/made/"), "trip/1"))
  for key in [tea.replace("shelf/", "trip/made/"), "trip/2"] { tab.store(:local, key, text) }
  tab.reload()
  on_shelf(tab, "Tea", "Play")
  expect text is not none and name_and_moves(tab) == "Tea|0"
  play_on(tab, 2, "")
  expect name_and_moves(tab) == "Knitwear|0"
}

test "an unsaved floor and its purchase stay in their tab, until any later purchase saves them" {
  (first, second) = (open_muted_tab(), open_tab("/"))
  while_full(first, () => {
    play_tea_floor(first)
    hurry(first, "UUUU")
  })

  play_pair_floor(second)
  expect is_warned(first, about: "shelf")
  expect shelf_of(first).sorted() == ["Pair Par 3 ☆☆☆", "Tea Par 4 ★★★"]
  expect shelf_of(second) == ["Pair Par 3 ☆☆☆"]
  match each(0..3) {
    0 => play_on(first, 1, "UULUURUUR")
    1 => first.click("Save again")
    else => {
      on_shelf(first, "Pair", "Play")
      hurry(first, "UUU")
    }
  }

  expect not is_warned(first, about: "shelf")
  expect shelf_of(second).has("Tea Par 4 ★★★")
}

test "an unsaved name stays in its tab, until a purchase on one of the twelve saves it" {
  (first, second) = (open_muted_tab(), open_tab("/"))
  play_tea_floor(first)
  hurry(first, "UUUU")
  first.click("The Workshop")
  first.type("Name", "Chai")
  while_full(first, () => first.click("Play"))
  expect is_warned(first) and shelf_of(first) == ["Chai Par 4 ★★★"]
  expect shelf_of(second) == ["Tea Par 4 ★★★"]
  play_on(first, 1, "UULUURUUR")
  expect not is_warned(first) and shelf_of(second) == ["Chai Par 4 ★★★"]
}

test "removing a floor is saved at once, and leaves another that's unsaved waiting" {
  (first, second) = (open_muted_tab(), open_tab("/"))
  play_pair_floor(first)
  while_full(first, () => play_tea_floor(first))
  remove_floor(first, "Pair")
  expect is_warned(first) and shelf_of(first) == ["Tea Par 4 ☆☆☆"] and shelf_of(second).is_empty()
}

test "a purchase on a made floor saves one of the twelve's that was waiting" {
  tab = open_muted_tab()
  play_tea_floor(tab)
  while_full(tab, () => {
    hurry(tab, "U")
    expect not is_warned(tab)
    play_on(tab, 1, "UULUURUUR")
  })

  on_shelf(tab, "Tea", "Play")
  hurry(tab, "UUU")
  tab.reload()
  expect stars_on(tab, 1) == 3 and shelf_of(tab) == ["Tea Par 4 ★★★"]
}

test "a floor that's removed stays away, unless another tab goes on playing it" {
  (first, second) = (open_muted_tab(), open_tab("/"))
  play_tea_floor(first)
  hurry(first, "UUUU")
  on_shelf(first, "Tea", "Play")
  hurry(first, "U")
  remove_floor(second, "Tea")
  expect name_and_moves(first) == "Tea|1"
  if each(true, false) {
    hurry(first, "U")
    second.reload()
    expect name_and_moves(second) == "Tea|2" and shelf_of(second) == ["Tea Par 4 ☆☆☆"]
  } else {
    play_pair_floor(first)
    hurry(first, "UUU")
    expect shelf_of(second) == ["Pair Par 3 ★★★"]
  }
}

test "a tab keeps its own trip on a made floor, and a reload brings the newest" {
  (first, second) = (open_muted_tab(), open_tab("/"))
  play_tea_floor(first)
  hurry(first, "UU")
  on_shelf(second, "Tea", "Play")
  expect name_and_moves(second) == "Tea|0"
  hurry(second, "D")
  expect name_and_moves(first) == "Tea|2"
  first.reload()
  expect name_and_moves(first) == "Tea|1"
}

// `kept` has each floor's stars in storage, and `waiting` has those that each tab couldn't save.
test "whenever storage fills up, two tabs lose no stars on made floors or on the twelve" {
  set_time_limit(120s)
  var dice = random.new(each(0..4)), kept = [0, 0, 0], waiting = [[0, 0, 0], [0, 0, 0]]
  tabs = [open_muted_tab(), open_tab("/")]
  play_tea_floor(tabs[0])
  play_pair_floor(tabs[1])
  for round in 0..10 {
    (who, index, is_full) = (dice.below(2), dice.below(3), dice.below(2) == 0)
    stars = 1 + dice.below(1 + round / 4)
    tab = tabs[who]
    if index < 2 { on_shelf(tab, ["Pair", "Tea"][index], "Play") } else { play_on(tab, 1, "") }
    tab.press("r")
    route = "D".repeat([5, 1, 0][stars - 1]) + ["UUU", "UUUU", "UULUURUUR"][index]
    while_full(tab, () => hurry(tab, route), is_full: is_full)
    waiting[who][index] = max(waiting[who][index], stars)
    if not is_full {
      for i in 0..3 { kept[i] = max(kept[i], waiting[who][i]) }
    }

    if not is_full or stars > kept[index] { expect is_warned(tab) == is_full }
    if dice.below(4) == 0 {
      tab.reload()
      waiting[who] = [0, 0, 0]
    }

    for viewer, it in tabs {
      shown = shelf_of(it).map(card => card.split_text("★").list().size - 1) + [stars_on(it, 1)]
      for i in 0..3 { expect shown[i] == max(kept[i], waiting[viewer][i]) }
    }
  }
}
