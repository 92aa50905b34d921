import test_tabs { css, open_tab }
import ./playing { text_of }

with test_tabs

test "a brisk pinch to zoom doesn't move the twins" {
  tab = open_tab("/")
  store = css(".swipes")
  tab.finger_down(store, 200, 200)
  tab.finger_down(store, 260, 200, finger: 2)
  tab.finger_move(store, 460, 200, finger: 2)
  tab.finger_up(2)
  tab.finger_up()
  expect text_of(tab, "#moves") == "0"
}
