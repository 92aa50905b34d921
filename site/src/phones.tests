// Helpers for the tests of what's in sight on a small screen.
import test_tabs { BrowserTab, css, open_blank_tab }
import ./playing { mute }

// A tab, and the size of its window.
pub data Phone { tab: BrowserTab, width: Int, height: Int }

pub fn Phone.new(tab: BrowserTab, width: Int, height: Int) -> Phone {
  tab.resize(width, height)
  Phone { tab, width, height }
}

pub fn open_touch_phone(size: (Int, Int)) -> Phone {
  tab = open_blank_tab()
  tab.add_touch_screen()
  phone = Phone(tab, size.0, size.1)
  tab.set_frame_rate(10)

  // Otherwise the monitor is flat as it switches on, and would fit anywhere.
  tab.set_reduced_motion(true)
  tab.visit("/")
  mute(tab)
  phone
}

// Whether everything that this selector matches is wholly in the window. It has to match something.
pub fn Phone.shows_all_of(self, selector: Str) -> Bool {
  @tab.bounding_boxes(css(selector)).all(
    box => box.x >= 0.0
      and box.y >= 0.0
      and box.x + box.width <= F64(@width)
      and box.y + box.height <= F64(@height)
  )
}

// This goes past the end of any page.
pub fn Phone.scroll_down(self) { @tab.scroll_by(css("main"), 0.0, 5000.0) }
