import test_tabs { open_tab, wait }
import ./playing { text_of, walk }

with test_tabs

test "the receipt scores this trip, and the elevator keeps the best one" {
  tab = open_tab("/")
  walk(tab, "DDDDDUULUURRUU")
  wait(2s)
  expect text_of(tab, ".receipt dt") == "perfume|Moves|Par"
  expect text_of(tab, ".receipt dd") == "× 2|14|9"
  expect text_of(tab, ".receipt p") == "★☆☆" and text_of(tab, "nav .stars") == "★"
  tab.click("Try again")
  walk(tab, "UULUURRUU")
  tab.press("r")
  walk(tab, "DUULUURRUU")
  wait(2s)
  expect text_of(tab, ".receipt p") == "★★☆" and text_of(tab, "nav .stars") == "★★★"
}

test "a reload in the middle of the last step keeps the purchase, and opens the next floor" {
  tab = open_tab("/")
  walk(tab, "UULUURRU")
  tab.press("up")
  tab.reload()
  expect text_of(tab, ".panel h2") == "Knitwear" and text_of(tab, "nav .stars") == "★★★"
}

test "two tabs that shop at once keep each other's purchases" {
  (first, second) = (open_tab("/"), open_tab("/"))
  second.click("Floor 2: Knitwear")
  walk(first, "DUULUURRU")
  walk(second, "UUURUUULL")
  walk(first, "U")
  expect text_of(first, "nav .stars") == "★★|★★★" and text_of(second, "nav .stars") == "★★|★★★"
}

test "a saved route that's damaged or buys nothing earns no stars" {
  tab = open_tab("/")
  tab.store(
    :local,
    "bag",
    `{"routes":[{"floor_number":1,"route":["up","up","left","up","up","right","right","up","up"]}]}`,
  )
  tab.reload()
  expect text_of(tab, "nav .stars") == "★★★"
  tab.store(:local, "bag", each("][", `{"routes":[{"floor_number":1,"route":["up"]}]}`))
  tab.reload()
  expect text_of(tab, ".panel h2") == "Perfumery" and text_of(tab, "nav .stars") == ""
}

test "a floor can be finished when the browser's storage is full" {
  tab = open_tab("/")
  tab.set_storage_full(true)
  walk(tab, "UULUURRUU")
  wait(2s)
  expect text_of(tab, ".receipt p") == "★★★"
}

// A browser that's killed comes back with `:local` as it was up to a minute before.
test "a purchase outlasts a crash of the browser" {
  tab = open_tab("/")
  tab.click("Turn sound off")
  walk(tab, "UULUURRUU")
  tab.store(:local, "bag", none, is_heard: false)
  tab.reload()
  expect text_of(tab, "nav .stars") == "★★★"
}

test "one damaged word in the saved text doesn't cost every floor its stars" {
  tab = open_tab("/")
  tab.click("Turn sound off")
  walk(tab, "UULUURRUU")
  tab.click("Floor 2: Knitwear")
  walk(tab, "DUUURUUULL")
  tab.store(:local, "bag", tab.stored(:local, "bag")?.replace("down", "dawn"))
  tab.reload()
  expect text_of(tab, "nav .stars") == "★★★|★★"
}
