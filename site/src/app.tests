import test_tabs { css, open_tab }
import ./helpers { set_limit }

with test_tabs

test "the example is shown in both editions, with the same links" {
  tab = open_tab("/")
  expect tab.texts(css(".sheet h1")) == ["The Watering Can"]
  expect tab.texts(css(".sheet .anchor"))
    == ["our guide to saving seed", "Book a table at the swap", "Write to Tom", "Unsubscribe"]

  tab.click("Plain text")
  expect tab.has_text(css(".typescript"), "read our guide to saving seed [1] for next time.")
  expect tab.has_text(css(".typescript"), "Write to Tom [3]")
  expect tab.has_text(css(".typescript"), "[3] mailto:tom@alderlane.example")
}

test "columns stand side by side when wide, and stack when narrow" {
  tab = open_tab("/")
  (first, last) = (css(".sheet h3", text: "Work party"), css(".sheet h3", text: "Pond day"))
  expect tab.bounding_box(css(".sheet")).width == 600.0
  expect tab.bounding_box(first).y == tab.bounding_box(last).y

  tab.click("Narrow")
  expect tab.bounding_box(css(".sheet")).width == 360.0
  expect tab.bounding_box(first).x == tab.bounding_box(last).x
  expect tab.bounding_box(first).y < tab.bounding_box(last).y
}

test "on a phone, the warning shows on both sides, and a tap on a row edits it" {
  tab = open_tab("/")
  tab.resize(390, 800)
  tab.click(css("[role=tab]", text: "Preview"))
  set_limit(tab, 3000)
  expect tab.is_visible(css(".alarm")) and not tab.overflows_horizontally(css("html"))

  tab.click(css(".sheet h1"))
  expect tab.value("Title") == "The Watering Can"
  expect tab.is_visible(css(".alarm")) and not tab.overflows_horizontally(css("html"))
}

test "no run of clicks and keys breaks the page" {
  set_time_limit(120s)
  open_tab("/").run_random_steps(150)
}
