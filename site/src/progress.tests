import random
import test_tabs { BrowserTab, TabStorageArea, css, open_tab, wait }
import ./playing { is_warned, open_muted_tab, play_on, stars_on, text_of, walk, while_full }

with test_tabs

const perfume_in_par =
  `{"routes":[{"floor_number":1,"route":["up","up","left","up","up","right","right","up","up"]}]}`

test "the receipt scores this trip, and the elevator keeps the best one" {
  tab = open_tab("/")
  walk(tab, "DDDDDUULUURRUU")
  wait(2s)
  expect text_of(tab, ".receipt dt") == "perfume|Moves|Par"
  expect text_of(tab, ".receipt dd") == "× 2|14|9"
  expect text_of(tab, ".receipt p") == "★☆☆" and text_of(tab, "nav .stars") == "★"
  tab.click("Try again")
  walk(tab, "UULUURRUU")
  tab.press("r")
  walk(tab, "DUULUURRUU")
  wait(2s)
  expect text_of(tab, ".receipt p") == "★★☆" and text_of(tab, "nav .stars") == "★★★"
}

test "a reload in the middle of the last step keeps the purchase, and opens the next floor" {
  tab = open_tab("/")
  walk(tab, "UULUURRU")
  tab.press("up")
  tab.reload()
  expect text_of(tab, ".panel h2") == "Knitwear" and text_of(tab, "nav .stars") == "★★★"
}

test "two tabs that shop at once keep each other's purchases" {
  (first, second) = (open_tab("/"), open_tab("/"))
  second.click("Floor 2: Knitwear")
  walk(first, "DUULUURRU")
  walk(second, "UUURUUULL")
  walk(first, "U")
  expect text_of(first, "nav .stars") == "★★|★★★" and text_of(second, "nav .stars") == "★★|★★★"
}

test "a saved route that's damaged or buys nothing earns no stars" {
  tab = open_tab("/")
  tab.store(:local, "bag", perfume_in_par)
  tab.reload()
  expect text_of(tab, "nav .stars") == "★★★"
  tab.store(:local, "bag", each("][", `{"routes":[{"floor_number":1,"route":["up"]}]}`))
  tab.reload()
  expect text_of(tab, ".panel h2") == "Perfumery" and text_of(tab, "nav .stars") == ""
}

test "a floor can be finished when the browser's storage is full" {
  tab = open_tab("/")
  while_full(tab, () => {
    walk(tab, "UULUURRUU")
    wait(2s)
  })

  expect text_of(tab, ".receipt p") == "★★★"
}

// A browser that's killed comes back with `:local` as it was up to a minute before.
test "a purchase outlasts a crash of the browser" {
  tab = open_muted_tab()
  walk(tab, "UULUURRUU")
  tab.store(:local, "bag", none, is_heard: false)
  tab.reload()
  expect text_of(tab, "nav .stars") == "★★★"
}

test "one damaged word in the saved text doesn't cost every floor its stars" {
  tab = open_muted_tab()
  walk(tab, "UULUURRUU")
  tab.click("Floor 2: Knitwear")
  walk(tab, "DUUURUUULL")
  tab.store(:local, "bag", tab.stored(:local, "bag")?.replace("down", "dawn"))
  tab.reload()
  expect text_of(tab, "nav .stars") == "★★★|★★"
}

// After each purchase, any one text that the page has saved is removed, cut short, or put back as
// it was before. A move down only turns the twins here, so it lengthens a route of par 9.
test "no mishap to one saved text loses or worsens a best route" {
  set_time_limit(120s)
  var dice = random.new(each(0..8)), stars = [0, 0]
  tab = open_muted_tab()
  areas: List<TabStorageArea> = [:local, :unsent]
  for _ in 0..5 {
    before = areas.map(area => Map.of(tab.stored_keys(area), key => (key, tab.stored(area, key))))
    (index, earned) = (dice.below(2), 1 + dice.below(3))
    tab.click(css("nav button:nth-child({index + 1})"))
    keys = "s".repeat([5, 1, 0][earned - 1]) + ["wwawwddww", "wwwdwwwaa"][index]
    for key in keys.chars { tab.press("{key}") }
    stars[index] = max(stars[index], earned)

    texts = areas
      .flat_map(area => tab.stored_keys(area).map(key => (area, key)))
      .filter(((_, key)) => key != "muted")
    (area, key) = texts[dice.below(texts.size)]
    earlier = before[if area == :local { 0 } else { 1 }].get(key) else none
    mishaps: List<Text?> = [none, `{"routes":[`, earlier]
    tab.store(area, key, mishaps[dice.below(3)], is_heard: false)
    tab.reload()
    expect tab.texts(css("nav .stars")) == stars.filter(n => n > 0).map(n => "★".repeat(n))
  }
}

test "routes that only one copy has are in both after the next purchase" {
  (area, key) = each((TabStorageArea.local, "bag"), (TabStorageArea.unsent, "spare_bag"))
  tab = open_muted_tab()
  tab.store(area, key, perfume_in_par)
  tab.click("Floor 2: Knitwear")
  walk(tab, "DUUURUUULL")
  tab.store(area, key, none)
  tab.reload()
  expect text_of(tab, "nav .stars") == "★★★|★★"
}

test "a purchase that couldn't be saved outlasts another tab's, and is saved with the next" {
  (first, second) = (open_muted_tab(), open_tab("/"))
  while_full(first, () => play_on(first, 1, "UULUURUUR"))
  play_on(second, 2, "UUURUUULL")
  expect [1, 2].map(number => stars_on(first, number)) == [3, 3]
  expect [1, 2].map(number => stars_on(second, number)) == [0, 3]
  first.click("The birthday")
  expect text_of(first, ".recorded b") == "Perfumery|Knitwear"
  play_on(first, 3, "UUURULURDDR")
  for tab in [first, second] {
    tab.reload()
    expect [1, 2, 3].map(number => stars_on(tab, number)) == [3, 3, 3]
  }
}

// `stored` has each floor's stars in storage, and `earned` has those of each tab since it loaded.
test "whenever storage fills up, a tab keeps its purchases, and saves them with its next" {
  set_time_limit(120s)
  var dice = random.new(each(0..6)), stored = [0, 0], earned = [[0, 0], [0, 0]]
  tabs = [open_muted_tab(), open_tab("/")]
  for round in 0..8 {
    (who, index, is_full) = (dice.below(2), dice.below(2), dice.below(2) == 0)

    // The early routes are long ones, so that later ones have something to beat.
    stars = 1 + dice.below(1 + round / 3)
    route = "D".repeat([5, 1, 0][stars - 1]) + ["UULUURUUR", "UUURUUULL"][index]
    while_full(tabs[who], () => play_on(tabs[who], index + 1, route), is_full: is_full)
    earned[who][index] = max(earned[who][index], stars)
    if not is_full {
      for i in 0..2 { stored[i] = max(stored[i], earned[who][i]) }
    }

    if not is_full or stars > stored[index] { expect is_warned(tabs[who]) == is_full }
    if dice.below(4) == 0 {
      tabs[who].reload()
      earned[who] = [0, 0]
    }

    for viewer, tab in tabs {
      for i in 0..2 {
        expect stars_on(tab, i + 1) == max(stored[i], earned[viewer][i])
      }
    }
  }
}

// Whether floor 1's tape is of UULUURRUU, and not of UULUURUUR, which is as short.
fn tape_ends_going_up(tab: BrowserTab) -> Bool {
  tab.click("The birthday")
  trail = tab.attribute(css(".recorded:first-child .trail.ava"), "points") else panic("no trail")
  trail.ends_with("240,120 240,60")
}

test "of an unsaved route and a saved one that's as short, the newer is kept" {
  (first, second, is_unsaved_newer) = (open_muted_tab(), open_tab("/"), each(true, false))
  if is_unsaved_newer { play_on(second, 1, "UULUURUUR") }
  while_full(first, () => play_on(first, 1, "UULUURRUU"))
  if not is_unsaved_newer { play_on(second, 1, "UULUURUUR") }
  play_on(second, 2, "UUURUUULL")
  expect tape_ends_going_up(first) == is_unsaved_newer
  play_on(first, 3, "UUURULURDDR")
  expect tape_ends_going_up(second) == is_unsaved_newer
}

test "a late save keeps a route that the tab never heard of" {
  tab = open_muted_tab()
  while_full(tab, () => play_on(tab, 2, "UUURUUULL"))
  (area, key) = each((TabStorageArea.local, "bag"), (TabStorageArea.unsent, "spare_bag"))
  tab.store(area, key, perfume_in_par, is_heard: false)
  play_on(tab, 3, "UUURULURDDR")
  tab.store(area, key, none)
  tab.reload()
  expect [1, 2, 3].map(number => stars_on(tab, number)) == [3, 3, 3]
}

test "a purchase sets an unreadable save aside, and says nothing of it" {
  tab = open_muted_tab()
  tab.store(:local, "bag", "][")
  tab.reload()
  play_on(tab, 1, "UULUURUUR")
  expect tab.stored(:local, "bag.unread") == "][" and not tab.is_visible("Dismiss")
}
