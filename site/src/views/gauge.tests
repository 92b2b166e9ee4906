import test_tabs { css, open_tab }
import ../helpers { copied_html, open_row }

with test_tabs

test "every size on the page is a byte count of what's copied" {
  tab = open_tab("/")
  before = copied_html(tab).size
  open_row(tab, "The Watering Can")
  tab.type("Title", "The Watering Can é🌱&")

  // A space is one byte, é is two, 🌱 is four and &amp; is five.
  html = copied_html(tab)
  expect html.size == before + 12
  expect tab.texts(css(".html-size")) == ["{html.size.with_commas()} bytes"]
  expect tab.texts(css(".margin")) == ["{(8000 - html.size).with_commas()} to spare"]

  row_lines = html.lines().filter(line => line.starts_with("<tr>"))
  expect tab.texts(css(".weight")) == row_lines.map(line => "{(line.size + 1).with_commas()} bytes")

  tab.click("Copy plain text")
  plain = tab.copied() else panic("nothing was copied")
  expect tab.texts(css(".plain-size")) == ["Plain text: {plain.size.with_commas()} bytes"]

  helpers.set_limit(tab, html.size)
  expect tab.texts(css(".margin")) == ["0 to spare"]
  helpers.set_limit(tab, html.size - 1)
  expect tab.texts(css(".margin")) == ["1 over"]
}

test "a limit that makes no sense leaves the old one" {
  tab = open_tab("/")
  margin = tab.texts(css(".margin"))
  tab.type("Limit in bytes", each("", "0", "-5", "lots"))
  tab.click("Narrow")
  expect tab.texts(css(".margin")) == margin
  expect tab.value("Limit in bytes") == "8000"

  tab.click("Use Gmail’s")
  expect tab.value("Limit in bytes") == "102000"
}

test "merging saves what it says, and moves nothing" {
  tab = open_tab("/")
  tab.click(each("Wide", "Narrow"))
  landmarks = [
    css(".sheet"),
    css(".sheet h1"),
    css(".sheet ul"),
    css(".anchor", text: "Write to Tom"),
  ]
  places = landmarks.map(it => tab.bounding_box(it))
  merged = copied_html(tab)

  tab.click("Merge redundant wrappers")
  expect landmarks.map(it => tab.bounding_box(it)) == places

  // Five rows have one block, and two columns have two.
  saved = copied_html(tab).size - merged.size
  expect saved > 0
  expect tab.texts(css(".saving")) == ["Would save 7 tables, {saved} bytes"]
}

test "the bar is to scale, and the scissors stay under the pointer" {
  tab = open_tab("/")
  helpers.set_limit(tab, copied_html(tab).size)
  last_piece = tab.bounding_box(css(".piece.frame:not(:first-child)"))
  expect (last_piece.x + last_piece.width - tab.bounding_box(css(".beyond")).x).abs() < 1.0

  tab.click("Use Gmail’s")
  tab.point_at("Drag the limit", 400, 10)
  tab.pointer_down()
  tab.point_at("Drag the limit", 200, 10)
  expect (tab.bounding_box(css(".beyond")).x - tab.bounding_box("Drag the limit").x - 200.0).abs()
    < 2.0
}

test "the ruler picks out the frame, and the row that's open" {
  tab = open_tab("/")
  expect tab.count(css(".piece.frame")) == 2 and tab.count(css(".piece.open")) == 0
  open_row(tab, "Book a table")
  expect tab.count(css(".piece.open")) == 1 and tab.count(css(".piece.open:nth-child(4)")) == 1
}
