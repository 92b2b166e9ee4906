import test_tabs { BrowserTab, becomes_true, css, open_tab }
import ../helpers {
  copied_html, copied_plain, end_of, open_issue, open_row, select_words, set_limit,
}
import ../rules/blocks { Picture }
import ../rules/fixtures { issue_of, row_of, seed_packets, seed_packets_in_plain }

with test_tabs

fn with_seed_packets() -> BrowserTab {
  tab = open_tab("/")
  open_issue(tab, issue_of([row_of(:picture(seed_packets()))]))
  tab
}

test "a picture that's typed in is exported, and outlasts a reload" {
  set_time_limit(120s)
  tab = with_seed_packets()
  expected = copied_html(tab)
  open_row(tab, "Seed packets on a table")
  tab.click("Delete row")

  tab.click("Add picture")
  tab.type("Picture’s address", "a.example/swap.jpg")
  tab.type("Description", "Seed packets on a table")
  tab.type("Link on the picture", "a.example/swap")
  tab.type("Caption", "Photo: the garden club")
  select_words(tab, "garden club", field: "Caption")
  tab.click("Link")
  tab.type("Link on “garden club”", "club@a.example")
  expect tab.count(css(".note")) == 0
  expect copied_html(tab) == expected and copied_plain(tab) == seed_packets_in_plain

  tab.reload()
  expect copied_html(tab) == expected and copied_plain(tab) == seed_packets_in_plain
  expect tab.texts(css(".html-size")) == ["{expected.size.with_commas()} bytes"]
  expect tab.texts(css(".sheet .anchor .box")) == ["Seed packets on a table"]
}

test "the box has the picture's width, follows the row's centering, and goes back with Undo" {
  tab = with_seed_packets()
  open_row(tab, "Seed packets on a table")
  full = tab.bounding_box(css(".box"))
  expect full.width == 536.0

  tab.click("Half")
  expect (tab.bounding_box(css(".box")).x, tab.bounding_box(css(".box")).width) == (full.x, 268.0)
  tab.click("Center")
  expect tab.bounding_box(css(".box")).x == full.x + 134.0
  tab.click("Quarter")
  expect tab.bounding_box(css(".box")).width == 134.0

  for _ in 0..3 { tab.click("Undo") }

  expect tab.bounding_box(css(".box")) == full
}

test "a picture is added to a column, and moved to another" {
  set_time_limit(120s)
  tab = open_tab("/")
  open_row(tab, "Work party")
  tab.click("Add to column 1")
  tab.click(css("[role=menuitem]", text: "Picture"))
  tab.type("Picture’s address", "a.example/fence.jpg")
  tab.type("Description", "Fence")
  expect copied_html(tab).contains(`alt="Fence" width="158"`)

  tab.focus("Move Fence")
  for key in ["space", "right", "space"] { tab.press(key) }

  expect copied_html(tab).contains(`alt="Fence" width="163"`)
}

test "a picture is lost whole with the last byte of its tag, and the mark is at its top" {
  set_time_limit(120s)
  tab = with_seed_packets()
  tab.click(each("Wide", "Narrow"))
  if each(false, true) { tab.click("Merge redundant wrappers") }
  end = end_of(`color:#2a2a28">`, copied_html(tab))
  expect copied_html(tab)[end..].starts_with("</a>")

  set_limit(tab, end - 1)
  box = tab.bounding_box(css(".box"))
  expect tab.bounding_box(css("#cut")).y == box.y and tab.bounding_box(css("#cut .line")).y == box.y
  expect tab.texts(css(".sheet .lost"))[..3]
    == ["Seed packets on a table", "Photo: the", "garden club"]
  expect tab.has_text(css(".alarm"), "The unsubscribe block falls past the limit.")

  set_limit(tab, end)
  expect tab.texts(css(".sheet .lost"))[..2] == ["Photo: the", "garden club"]
  expect tab.bounding_box(css(".box")) == box
  expect tab.bounding_box(css("#cut")).y >= box.y + box.height
  expect tab.texts(css("#cut + .lost")) == ["Photo: the"]
}

// A test's browser gets no other site's pictures. test/pictures.mjs has one that does.
test "a picture is only asked for while the switch is on, and a failure changes no export" {
  tab = with_seed_packets()
  tab.reload()
  tab.click(each("Wide", "Narrow"))
  before = (copied_html(tab), copied_plain(tab), tab.texts(css(".html-size, .plain-size")))
  expect not tab.is_checked("Show pictures") and tab.count(css("img")) == 0
  expect tab.texts(css(".box")) == ["Seed packets on a table"]

  tab.click("Show pictures")
  expect becomes_true(10s, () => tab.is_visible("The picture couldn’t be loaded."))
  expect tab.has_text(css(".box"), "Seed packets on a table")
  expect (copied_html(tab), copied_plain(tab), tab.texts(css(".html-size, .plain-size"))) == before

  tab.click("Show pictures")
  expect tab.texts(css(".box")) == ["Seed packets on a table"]
}

test "the switch is off after a reload, and when a draft file is opened in any tab" {
  set_time_limit(120s)
  tab = with_seed_packets()
  tab.click("Show pictures")
  expect tab.is_checked("Show pictures")

  other_draft = issue_of([row_of(:picture(Picture { address: "b.example/spy.gif" }))])
  match each("reload", "same file", "other file", "other tab") {
    "reload" => tab.reload()
    "same file" => open_issue(tab, issue_of([row_of(:picture(seed_packets()))]))
    "other file" => open_issue(tab, other_draft)
    else => open_issue(open_tab("/"), other_draft)
  }

  expect not tab.is_checked("Show pictures") and tab.count(css("img")) == 0
}

test "only the wide and narrow previews have the switch" {
  tab = open_tab("/")
  for (form, has_switch) in [
    ("Plain text", false), ("Narrow", true), ("HTML", false), ("Wide", true),
  ] {
    tab.click(form)
    expect tab.is_visible("Show pictures") == has_switch
  }
}
