import json
import test_tabs { BrowserTab, css, open_tab }
import ../helpers { copied_html, copied_plain, end_of, open_file, open_row, set_limit }
import ../rules/newsletter { Newsletter }
import ../rules/pictures { issue_with, row_of, seed_packets, seed_packets_in_plain }

with test_tabs

fn opened(issue: Newsletter) -> BrowserTab {
  tab = open_tab("/")
  open_file(tab, json.encode(issue))
  tab
}

fn with_seed_packets() -> BrowserTab { opened(issue_with(row_of(seed_packets()))) }

test "a picture that's typed in is exported, and outlasts a reload" {
  tab = with_seed_packets()
  expected = copied_html(tab)
  open_row(tab, "Seed packets on a table")
  tab.click("Delete row")

  tab.click("Add picture")
  tab.type("Picture’s address", "a.example/swap.jpg")
  tab.type("Description", "Seed packets on a table")
  tab.type("Link on the picture", "a.example/swap")
  tab.type("Caption", "Photo: the garden club")
  for _ in 0..11 { tab.press("shift+left") }
  tab.click("Link")
  tab.type("Link on “garden club”", "club@a.example")
  expect tab.count(css(".reminder")) == 0
  expect copied_html(tab) == expected and copied_plain(tab) == seed_packets_in_plain

  tab.reload()
  expect copied_html(tab) == expected and copied_plain(tab) == seed_packets_in_plain
  expect tab.texts(css(".html-size")) == ["{expected.size.with_commas()} bytes"]
  expect tab.texts(css(".sheet .anchor .box")) == ["Seed packets on a table"]
}

test "the box has the picture's width, follows the row's centering, and goes back with Undo" {
  tab = with_seed_packets()
  open_row(tab, "Seed packets on a table")
  full = tab.bounding_box(css(".box"))
  expect full.width == 536.0

  tab.click("Half")
  expect (tab.bounding_box(css(".box")).x, tab.bounding_box(css(".box")).width) == (full.x, 268.0)
  tab.click("Center")
  expect tab.bounding_box(css(".box")).x == full.x + 134.0
  tab.click("Quarter")
  expect tab.bounding_box(css(".box")).width == 134.0

  for _ in 0..3 { tab.click("Undo") }

  expect tab.bounding_box(css(".box")) == full
}

test "a picture is added to a column, and moved to another" {
  tab = open_tab("/")
  open_row(tab, "Work party")
  tab.click("Add to column 1")
  tab.click(css("[role=menuitem]", text: "Picture"))
  tab.type("Picture’s address", "a.example/fence.jpg")
  tab.type("Description", "Fence")
  expect copied_html(tab).contains(`alt="Fence" width="158"`)

  tab.focus("Move Fence")
  for key in ["space", "right", "space"] { tab.press(key) }

  expect copied_html(tab).contains(`alt="Fence" width="163"`)
}

test "a picture is lost whole with the last byte of its tag, and the mark is at its top" {
  set_time_limit(120s)
  tab = with_seed_packets()
  tab.click(each("Wide", "Narrow"))
  if each(false, true) { tab.click("Merge redundant wrappers") }
  end = end_of(`color:#2a2a28">`, copied_html(tab))
  expect copied_html(tab)[end..].starts_with("</a>")

  set_limit(tab, end - 1)
  box = tab.bounding_box(css(".box"))
  expect tab.bounding_box(css("#cut")).y == box.y and tab.bounding_box(css("#cut .line")).y == box.y
  expect tab.texts(css(".sheet .lost"))[..3]
    == ["Seed packets on a table", "Photo: the", "garden club"]
  expect tab.has_text(css(".alarm"), "The unsubscribe block falls past the limit.")

  set_limit(tab, end)
  expect tab.texts(css(".sheet .lost"))[..2] == ["Photo: the", "garden club"]
  expect tab.bounding_box(css(".box")) == box
  expect tab.bounding_box(css("#cut")).y >= box.y + box.height
  expect tab.texts(css("#cut + .lost")) == ["Photo: the"]
}
