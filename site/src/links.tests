import test_tabs { open_tab, wait }
import ./building {
  copied_address, count_of, name_and_moves, on_shelf, open_workshop, paint_tea_floor,
  play_tea_floor, shelf_of, tea_link,
}
import ./playing { go_to_floor, hurry, open_muted_tab, text_of }

with test_tabs

test "a link opens its floor under just its name, and leaves the draft alone" {
  name = "Tea & <b>café? 100% #1"
  tab = open_workshop()
  paint_tea_floor(tab)
  tab.type("Name", name)
  tab.click("Copy link")
  friend = open_tab(copied_address(tab), browser: "friend")
  expect text_of(friend, ".panel h2, #par") == "{name}|4"
  expect shelf_of(friend) == ["{name} Par 4 ☆☆☆"] and shelf_of(tab).is_empty()
  friend.click("The Workshop")
  expect count_of(friend, "carpet") == 104 and friend.value("Name") == ""
}

test "the shelf's link is the same whatever route has been found" {
  tab = open_muted_tab()
  play_tea_floor(tab)
  hurry(tab, each("", "UU", "UUUU"))
  on_shelf(tab, "Tea", "Copy link")
  expect copied_address(tab) == tea_link
}

test "a bad link brings a message, floor 1 and an empty shelf" {
  unreadable = "That link is cut short or unreadable."
  blank = "/#{Shared { design: Design.blank(), name: "Bare" }.fragment()}"
  (address, message) = each(
    (Text(tea_link.first_bytes(tea_link.size - 1)), unreadable),
    ("/#fl", unreadable),
    ("/#floor=%E0%", unreadable),
    (blank, "That link's floor has no par, so it can't be played."),
  )
  tab = open_tab(address)
  expect tab.is_visible(message) and name_and_moves(tab) == "Perfumery|0"
  expect shelf_of(tab).is_empty() and tab.stored_keys(:local).is_empty()
}

test "a linked floor's trip outlasts a reload, and the link is forgotten on another floor" {
  tab = open_muted_tab(address: tea_link)
  hurry(tab, "UU")
  tab.reload()
  expect name_and_moves(tab) == "Tea|2"
  go_to_floor(tab, 3)
  hurry(tab, "UUUR")
  tab.reload()
  expect name_and_moves(tab) == "Books|4"
  on_shelf(tab, "Tea", "Play")
  expect name_and_moves(tab) == "Tea|2"
  hurry(tab, "UU")
  wait(3s)
  expect text_of(tab, ".receipt dt") == "teapot|Moves|Par"
}

test "a reload opens the link again, until the player has been to another screen" {
  tab = open_tab(tea_link)
  tab.reload()
  expect name_and_moves(tab) == "Tea|0"
  for _ in 0..2 { tab.click(each("The Workshop", "The birthday")) }
  tab.reload()
  expect name_and_moves(tab) == "Perfumery|0" and tab.address() == "/"
}

test "a link that's pasted into an open tab renames the floor, and keeps its stars" {
  tab = open_muted_tab()
  play_tea_floor(tab, name: "Mine")
  hurry(tab, "UUUU")
  for _ in 0..2 {
    tab.visit(tea_link)
    expect name_and_moves(tab) == "Tea|0" and shelf_of(tab) == ["Tea Par 4 ★★★"]
  }
}

type RefusingCopier {}

RefusingCopier is Copier {
  fn put(self, _text: Str) -> Copier.put { :refused }
}

test "a link that the browser won't copy is shown" with Copier = RefusingCopier {} {
  tab = open_tab(tea_link)
  on_shelf(tab, "Tea", "Copy link")
  expect tab.value("Link").ends_with(tea_link) and tab.is_focused("Link")
  expect not tab.is_visible("Link copied.")
  tab.click("Done")
  expect not tab.is_visible("Link")
}
