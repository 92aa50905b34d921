import random
import test_tabs { TabStorageArea, css, open_tab, wait }
import ./playing { play_on, stars_on, text_of, walk }

with test_tabs

const perfume_in_par =
  `{"routes":[{"floor_number":1,"route":["up","up","left","up","up","right","right","up","up"]}]}`

test "the receipt scores this trip, and the elevator keeps the best one" {
  tab = open_tab("/")
  walk(tab, "DDDDDUULUURRUU")
  wait(2s)
  expect text_of(tab, ".receipt dt") == "perfume|Moves|Par"
  expect text_of(tab, ".receipt dd") == "× 2|14|9"
  expect text_of(tab, ".receipt p") == "★☆☆" and text_of(tab, "nav .stars") == "★"
  tab.click("Try again")
  walk(tab, "UULUURRUU")
  tab.press("r")
  walk(tab, "DUULUURRUU")
  wait(2s)
  expect text_of(tab, ".receipt p") == "★★☆" and text_of(tab, "nav .stars") == "★★★"
}

test "a reload in the middle of the last step keeps the purchase, and opens the next floor" {
  tab = open_tab("/")
  walk(tab, "UULUURRU")
  tab.press("up")
  tab.reload()
  expect text_of(tab, ".panel h2") == "Knitwear" and text_of(tab, "nav .stars") == "★★★"
}

test "two tabs that shop at once keep each other's purchases" {
  (first, second) = (open_tab("/"), open_tab("/"))
  second.click("Floor 2: Knitwear")
  walk(first, "DUULUURRU")
  walk(second, "UUURUUULL")
  walk(first, "U")
  expect text_of(first, "nav .stars") == "★★|★★★" and text_of(second, "nav .stars") == "★★|★★★"
}

test "a saved route that's damaged or buys nothing earns no stars" {
  tab = open_tab("/")
  tab.store(:local, "bag", perfume_in_par)
  tab.reload()
  expect text_of(tab, "nav .stars") == "★★★"
  tab.store(:local, "bag", each("][", `{"routes":[{"floor_number":1,"route":["up"]}]}`))
  tab.reload()
  expect text_of(tab, ".panel h2") == "Perfumery" and text_of(tab, "nav .stars") == ""
}

test "a floor can be finished when the browser's storage is full" {
  tab = open_tab("/")
  tab.set_storage_full(true)
  walk(tab, "UULUURRUU")
  wait(2s)
  expect text_of(tab, ".receipt p") == "★★★"
}

// A browser that's killed comes back with `:local` as it was up to a minute before.
test "a purchase outlasts a crash of the browser" {
  tab = open_tab("/")
  tab.click("Turn sound off")
  walk(tab, "UULUURRUU")
  tab.store(:local, "bag", none, is_heard: false)
  tab.reload()
  expect text_of(tab, "nav .stars") == "★★★"
}

test "one damaged word in the saved text doesn't cost every floor its stars" {
  tab = open_tab("/")
  tab.click("Turn sound off")
  walk(tab, "UULUURRUU")
  tab.click("Floor 2: Knitwear")
  walk(tab, "DUUURUUULL")
  tab.store(:local, "bag", tab.stored(:local, "bag")?.replace("down", "dawn"))
  tab.reload()
  expect text_of(tab, "nav .stars") == "★★★|★★"
}

// After each purchase, any one text that the page has saved is removed, cut short, or put back as
// it was before. A move down only turns the twins here, so it lengthens a route of par 9.
test "no mishap to one saved text loses or worsens a best route" {
  set_time_limit(120s)
  var dice = random.new(each(0..8)), stars = [0, 0]
  tab = open_tab("/")
  tab.click("Turn sound off")
  areas: List<TabStorageArea> = [:local, :unsent]
  for _ in 0..5 {
    before = areas.map(area => Map.of(tab.stored_keys(area), key => (key, tab.stored(area, key))))
    (index, earned) = (dice.below(2), 1 + dice.below(3))
    tab.click(css("nav button:nth-child({index + 1})"))
    keys = "s".repeat([5, 1, 0][earned - 1]) + ["wwawwddww", "wwwdwwwaa"][index]
    for key in keys.chars { tab.press("{key}") }
    stars[index] = max(stars[index], earned)

    texts = areas
      .flat_map(area => tab.stored_keys(area).map(key => (area, key)))
      .filter(((_, key)) => key != "muted")
    (area, key) = texts[dice.below(texts.size)]
    earlier = before[if area == :local { 0 } else { 1 }].get(key) else none
    mishaps: List<Text?> = [none, `{"routes":[`, earlier]
    tab.store(area, key, mishaps[dice.below(3)], is_heard: false)
    tab.reload()
    expect tab.texts(css("nav .stars")) == stars.filter(n => n > 0).map(n => "★".repeat(n))
  }
}

test "routes that only one copy has are in both after the next purchase" {
  (area, key) = each((TabStorageArea.local, "bag"), (TabStorageArea.unsent, "spare_bag"))
  tab = open_tab("/")
  tab.click("Turn sound off")
  tab.store(area, key, perfume_in_par)
  tab.click("Floor 2: Knitwear")
  walk(tab, "DUUURUUULL")
  tab.store(area, key, none)
  tab.reload()
  expect text_of(tab, "nav .stars") == "★★★|★★"
}

test "a purchase that couldn't be saved outlasts another tab's, and is saved with the next" {
  (first, second) = (open_tab("/"), open_tab("/"))
  first.click("Turn sound off")
  first.set_storage_full(true)
  play_on(first, 1, "UULUURUUR")
  first.set_storage_full(false)
  play_on(second, 2, "UUURUUULL")
  expect [1, 2].map(number => stars_on(first, number)) == [3, 3]
  expect [1, 2].map(number => stars_on(second, number)) == [0, 3]
  first.click("The birthday")
  expect text_of(first, ".recorded b") == "Perfumery|Knitwear"
  play_on(first, 3, "UUURULURDDR")
  for tab in [first, second] {
    tab.reload()
    expect [1, 2, 3].map(number => stars_on(tab, number)) == [3, 3, 3]
  }
}
