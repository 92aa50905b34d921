import test_tabs { css, open_tab, wait }
import ./playing { text_of }

with test_tabs

test "a brisk pinch to zoom doesn't move the twins" {
  tab = open_tab("/")
  store = css(".swipes")
  tab.finger_down(store, 200, 200)
  tab.finger_down(store, 260, 200, finger: 2)
  tab.finger_move(store, 460, 200, finger: 2)
  tab.finger_up(2)
  tab.finger_up()
  expect text_of(tab, "#moves") == "0"
}

test "only a finger that's alone on the store steers, whichever finger it is and however it goes" {
  set_time_limit(120s)
  tab = open_tab("/")
  store = css(".swipes")
  for fingers in [2, 3, 1] {
    for moving in 1..=fingers {
      for (dx, dy) in [(0, -200), (-200, 0), (0, 200), (200, 0)] {
        for finger in 1..=fingers {
          tab.finger_down(store, F64(300 + 60 * finger), 260, finger: finger)
        }

        tab.finger_move(store, F64(300 + 60 * moving + dx), F64(260 + dy), finger: moving)
        for finger in 1..=fingers { tab.finger_up(finger) }
        expect text_of(tab, "#moves") == if fingers == 1 { "1" } else { "0" }
        tab.press("z")
      }
    }
  }
}

// Ava is drawn afresh when she changes rows, so the thing that the fingers came down on is gone.
test "swipes go on working after fingers come down on Ava and lift outside the store" {
  tab = open_tab("/")
  (store, fingers) = (css(".swipes"), each(1, 2))
  for finger in 1..=fingers {
    tab.finger_down(css(".shopper.ava"), F64(15 + finger), 30, finger: finger)
  }

  tab.press("up")
  wait(500ms)
  for finger in 1..=fingers {
    tab.finger_move(store, F64(230 + finger), 700, finger: finger)
  }

  for finger in 1..=fingers { tab.finger_up(finger) }
  tab.press("r")
  tab.finger_down(store, 300, 260)
  tab.finger_move(store, 100, 260)
  tab.finger_up()
  expect text_of(tab, "#moves") == "1"
}

test "the differences stay ringed while X is held" {
  tab = open_tab("/")
  tab.click("Floor 2: Knitwear")
  tab.key_down("x")
  tab.key_repeat("x")
  expect tab.count(css(".difference")) == 6
}

// Z is left out, since holding it is meant to go on undoing.
test "any other key's repeats change nothing until the picture has caught up" {
  set_time_limit(120s)
  tab = open_tab("/")
  for key in "abcdefghijklmnopqrstuvwxy".chars.map(it => "{it}") + ["up", "left", "down", "right"] {
    tab.key_down(key)
    after_the_press = tab.screen()
    tab.key_repeat(key)
    expect tab.screen() == after_the_press
    tab.key_up(key)
  }
}
