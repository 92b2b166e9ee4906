import test_tabs { BrowserTab, css, open_tab }
import ./helpers { open_row, row_titles, set_limit, start_blank }

with test_tabs

test "the example is shown in both editions, with the same links" {
  tab = open_tab("/")
  expect tab.texts(css(".sheet h1")) == ["The Watering Can"]
  expect tab.texts(css(".sheet .anchor"))
    == ["our guide to saving seed", "Book a table at the swap", "Write to Tom", "Unsubscribe"]

  tab.click("Plain text")
  expect tab.has_text(css(".typescript"), "read our guide to saving seed [1] for next time.")
  expect tab.has_text(css(".typescript"), "Write to Tom [3]")
  expect tab.has_text(css(".typescript"), "[3] mailto:tom@alderlane.example")
}

test "the steps in README.md give the sizes and the warning that it says" {
  tab = open_tab("/")
  sizes = css(".html-size, .plain-size")
  expect tab.texts(sizes) == ["6,941 bytes", "Plain text: 1,166 bytes"]
  open_row(tab, "The Watering Can")
  tab.type("Title", "The April Watering Can")
  expect tab.texts(sizes) == ["6,947 bytes", "Plain text: 1,178 bytes"]

  set_limit(tab, 6000)
  expect tab.is_visible("947 over") and tab.texts(css(".sheet .kept")).last() == "Write to T"
  expect tab.texts(css(".alarm strong")) == ["The unsubscribe block falls past the limit."]
  tab.click("Move it above the cut")
  expect row_titles(tab)[4].starts_with("You get this")
  expect tab.is_visible("947 over") and tab.count(css(".alarm")) == 0

  tab.click("Copy HTML")
  expect tab.is_visible("Copied the HTML, 6,947 bytes.")
  tab.click("Copy plain text")
  expect tab.is_visible("Copied the plain text, 1,178 bytes.")
}

test "columns stand side by side when wide, and stack when narrow" {
  tab = open_tab("/")
  (first, last) = (css(".sheet h3", text: "Work party"), css(".sheet h3", text: "Pond day"))
  expect tab.bounding_box(css(".sheet")).width == 600.0
  expect tab.bounding_box(first).y == tab.bounding_box(last).y

  tab.click("Narrow")
  expect tab.bounding_box(css(".sheet")).width == 360.0
  expect tab.bounding_box(first).x == tab.bounding_box(last).x
  expect tab.bounding_box(first).y < tab.bounding_box(last).y
}

test "on a phone, the warning shows on both sides, and a tap on a row edits it" {
  tab = open_tab("/")
  tab.resize(390, 800)
  tab.click(css("[role=tab]", text: "Preview"))
  set_limit(tab, 3000)
  expect tab.is_visible(css(".alarm")) and not tab.overflows_horizontally(css("html"))

  tab.click(css(".sheet h1"))
  expect tab.value("Title") == "The Watering Can"
  expect tab.is_visible(css(".alarm")) and not tab.overflows_horizontally(css("html"))
}

fn in_a_short_window() -> (BrowserTab, F64) {
  tab = open_tab("/")
  (width, height) = each((667, 331), (683, 325), (320, 300))
  tab.resize(width, height)
  (tab, F64(height))
}

test "in a short window, scrolling brings up the preview and its mark" {
  set_time_limit(120s)
  (tab, height) = in_a_short_window()
  tab.click(css("[role=tab]", text: "Preview"))
  set_limit(tab, 3000)
  tab.scroll_by(css("html"), 0.0, 1000.0)

  (stage, foot) = (tab.bounding_box(css(".stage")), tab.bounding_box(css(".sides")).y)
  (top, bottom) = (max(stage.y, 0.0), min(stage.y + stage.height, foot))
  expect bottom - top >= height / 2.0
  expect top < tab.bounding_box(css("#cut .flag")).y < bottom - 20.0

  tab.click("Move it above the cut")
  expect tab.count(css(".alarm")) == 0
}

// A click would look for a part that isn't covered.
fn press_middle(tab: BrowserTab, target: Str) {
  box = tab.bounding_box(target)
  tab.point_at(target, box.width / 2.0, box.height / 2.0)
  tab.pointer_down()
  tab.pointer_up()
}

test "in a short window, the rows of a blank newsletter don't cover the tabs" {
  set_time_limit(120s)
  (tab, _) = in_a_short_window()
  start_blank(tab)

  press_middle(tab, css("[role=tab]", text: "Preview"))
  expect tab.is_visible(css(".sheet")) and not tab.is_visible("Add heading")
  press_middle(tab, css("[role=tab]", text: "Write"))
  expect tab.is_visible("Add heading") and not tab.is_visible(css(".sheet"))
}

test "no run of clicks and keys breaks the page" {
  set_time_limit(300s)
  open_tab("/").run_random_steps(150)
}
