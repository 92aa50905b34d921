// A name that's too long, whether it's in a link, pasted or already saved.
import codec
import crc
import test_tabs { TabStorageArea, open_tab }
import ./building { open_workshop, play_tea_floor, shelf_of, tea_link }
import ./playing { hurry, open_muted_tab, text_of }
import ./rules/link { Shared }

with test_tabs

// The tea floor's link with any name at all, as a prankster could make it.
fn link_named(name: Str) -> Text {
  tea = Shared.read(tea_link.replace("/#", "")) else panic("it's unreadable")
  contents = concat([name, tea.design.to_bytes()])
  var bytes = List<u8>()
  bytes.put_be32(crc.crc32(0, contents))
  "/#floor={codec.base64_url(bytes + contents)}"
}

fn accented(accents: Int) -> Text { "a" + "\u{301}".repeat(accents) }

test "a link's name can have 500 code points" {
  name = each("👨‍👩‍👧‍👦".repeat(24), accented(499))
  tab = open_tab(link_named(name))
  expect text_of(tab, ".panel h2, #par") == "{name}|4"
}

test "a link whose name has more is unreadable, and adds nothing" {
  tab = open_tab(link_named(accented(each(500, 100_000))))
  expect tab.is_visible("That link is cut short or unreadable.")
  expect shelf_of(tab).is_empty() and tab.stored_keys(:local).is_empty()
}

test "a name that's pasted keeps the whole characters that fit" {
  tab = open_workshop()
  tab.paste("Name", "Tea{accented(each(500, 100_000))}")
  expect tab.value("Name") == "Tea"
}

// Measuring the field has Chromium draw it, which would take minutes with all of these accents.
test "a huge paste doesn't freeze the Workshop" {
  tab = open_workshop()
  tab.paste("Name", "Tea{accented(300_000)}")
  expect tab.bounding_box("Name").height < 100.0 and tab.value("Name") == "Tea"
}

test "a saved name that has more is cut, and its card keeps its floor and stars" {
  tab = open_muted_tab()
  play_tea_floor(tab)
  hurry(tab, "UUUU")
  (start, name) = each(("Tea", "Tea"), ("", "Untitled"))
  for area in [TabStorageArea.local, TabStorageArea.unsent] {
    for key in tab.stored_keys(area) {
      text = tab.stored(area, key)?.replace(`"Tea"`, `"` + start + accented(100_000) + `"`)
      tab.store(area, key, text, is_heard: false)
    }
  }

  tab.reload()
  expect shelf_of(tab) == ["{name} Par 4 ★★★"]
  tab.click("The Workshop")
  expect tab.value("Name") == start
}
