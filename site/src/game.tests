import test_tabs { css, open_tab }
import ./playing { stands_on, text_of, walk }

with test_tabs

test "the birthday's Go shopping goes back to the trip that's under way" {
  tab = open_tab("/")
  walk(tab, "UU")
  tab.click("The birthday")
  tab.click(css(".tapes button:first-child"))
  expect text_of(tab, "#moves") == "2" and stands_on(tab, "ava", 3, 5)
}

test "a trip is still there after a look at another floor" {
  tab = open_tab("/")
  walk(tab, "UU")
  tab.click("Floor 2: Knitwear")
  expect text_of(tab, "#moves") == "0"
  tab.click("Floor 1: Perfumery")
  expect text_of(tab, "#moves") == "2" and stands_on(tab, "ava", 3, 5)
}

test "a second try at a floor is still there after watching the first one's tape" {
  tab = open_tab("/")
  tab.click("Turn sound off")
  walk(tab, "DUULUURRUU")
  tab.click("Floor 1: Perfumery")
  walk(tab, "UU")
  tab.click("The birthday")
  tab.click(css(".tapes button:first-child"))
  expect text_of(tab, ".receipt dd") == "× 2|10|9"
  tab.click(each("Floor 1: Perfumery", "Try again"))
  expect text_of(tab, "#moves") == "2" and stands_on(tab, "ava", 3, 5)
}
