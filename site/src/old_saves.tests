// What an earlier version of the page left in the browser still opens. These texts are just as it
// wrote them, so don't change them to suit a new format.
import test_tabs { TabStorageArea }
import ./building { card_on_offer, name_and_moves, paint, shelf_of, update }
import ./playing { open_muted_tab, stars_on }

with test_tabs

// These are the codes of the tea floor, of that with the nearer teapots, and then with a robot too.
const tea = "AwcAAAAAAAAAAAAAAAAAAAAAAAAAAAAAAAAAAAAAAAAAAAAAAAAAAAAAAAABAAAAAAAMAAAAAAAADAAAAAAAAAAAAAAAAAAAAAAAAAAAAAAAAAAAAAAAAAAAAAAAAAAAAAAAAAAAAAAAAA"
const nearer = "AwcAAAAAAAAAAAAAAAAAAAAAAAAAAAAAAAAAAAAAAAAAAAAAAAAAAAAAAAABAAAAAAAMAAAAAAAADAAAAAAAAAAAAAAAAAwAAAAAAAwAAAAAAAAAAAAAAAAAAAAAAAAAAAAAAAAAAAAAAA"
const robot = "AwcOAAAAAAAAAAAAAAAAAAAAAAAAAAAAAAAAAAAAAAAAAAAAAAAAAAAAAAABAAAAAAAMAAAAAAAADAAAAAAAAAAAAAAAAAwAAAAAAAwAAAAAAAAAAAAAAAAAAAAAAAAAAAAAAAAAAAAAAA"

const bag =
  `{"routes":[{"floor_number":1,"route":["up","up","left","up","up","right","up","up","right"]}]}`

const replaced_tea = `{"code":"`
  + tea
  + `","added_at":1803891600000252,"name":"Tea",`
  + `"named_at":1803891600000252,"route":["up","up","up","up"],"bought_at":1803891600001252,`
  + `"is_replaced":true,"moved_at":1803891600002252}`

const updated_tea = `{"code":"`
  + nearer
  + `","added_at":1803891600000252,"name":"Tea",`
  + `"named_at":1803891600002252,"route":[],"bought_at":0,`
  + `"is_replaced":false,"moved_at":1803891600002252}`

test "an earlier version's stars, trip, shelf, draft and card all come back" {
  tab = open_muted_tab()
  for (area, bag_key) in [(TabStorageArea.local, "bag"), (TabStorageArea.unsent, "spare_bag")] {
    tab.store(area, bag_key, bag)
    tab.store(area, "shelf/{tea}", replaced_tea)
    tab.store(area, "shelf/{nearer}", updated_tea)
  }

  tab.store(:local, "draft", `{"code":"` + robot + `","name":"Tea","card":"` + nearer + `"}`)
  tab.store(:local, "trip/3", `{"floor_number":3,"route":["up","up","up","right"]}`)
  tab.store(:local, "trip/last_floor", "3")
  tab.reload()
  expect name_and_moves(tab) == "Books|4" and stars_on(tab, 1) == 3
  expect shelf_of(tab) == ["Tea Par 2 ☆☆☆"] and card_on_offer(tab) == "Tea"
  for (x, y) in [(1, 1), (4, 6), (10, 6)] { paint(tab, "carpet", x, y) }
  tab.click(update)
  expect shelf_of(tab) == ["Tea Par 4 ★★★"]
}
