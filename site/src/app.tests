import test_tabs { css, open_tab }
import ./playing { text_of, walk }

with test_tabs

test "the keys don't steer while the instructions are open" {
  tab = open_tab("/")
  tab.click("How to play")
  expect text_of(tab, "dialog .legend b") == "Counters|Displays|Polish|Walkways|Coats"
  walk(tab, "U")
  tab.click("Let's go shopping")
  walk(tab, "U")
  expect text_of(tab, "#moves") == "1" and tab.count(css("dialog")) == 0
}

test "the legend lists just what's on this floor" {
  tab = open_tab("/")
  tab.click("Floor 5: Travel")
  expect text_of(tab, ".legend b") == "Counters|Displays|Walkways"
}
