import test_tabs { css, open_tab }
import ../helpers { copied_html, end_of, set_limit }

with test_tabs

test "the cut is marked at the letter, in the preview and in the HTML" {
  tab = open_tab("/")
  if each(false, true) { tab.click("Merge redundant wrappers") }
  expect tab.count(css("#cut")) == 0

  limit = end_of("Count the frog", copied_html(tab))
  set_limit(tab, limit)
  expect tab.texts(css("#cut")) == ["Cut at {limit.with_commas()} bytes"]
  expect tab.texts(css(".sheet .kept")).last() == "Count the frog"
  expect tab.texts(css(".sheet .lost"))[0] == "spawn. Children welcome."
  expect tab.count(css(".lost-row")) == 3

  tab.click("HTML")
  expect tab.has_text(css(".html-text .lost"), "spawn. Children")
  expect not tab.has_text(css(".html-text .lost"), "gspawn")

  tab.click("Plain text")
  expect tab.count(css("#cut")) == 0
}

test "the plain edition is cut by its own bytes" {
  tab = open_tab("/")
  tab.click("Plain text")

  // The dot takes two bytes.
  set_limit(tab, 25)
  expect tab.texts(css(".typescript .kept")) == ["ALDER LANE GARDENS · MAR"]
  set_limit(tab, 20)
  expect tab.texts(css(".typescript .lost"))[0].starts_with("· MARCH")
}

test "a limit inside the start of the frame is marked before the first row's words" {
  tab = open_tab("/")
  set_limit(tab, 100)
  expect tab.count(css("#cut")) == 1 and tab.count(css(".sheet .kept")) == 0
  expect tab.texts(css("#cut + .lost")) == ["ALDER LANE GARDENS · MARCH"]
  expect tab.texts(css(".fate")) == List.filled(7, "Past the limit")
}

test "a limit inside the end of the frame is marked after the last row's words, and loses none" {
  tab = open_tab("/")
  set_limit(tab, 6940)
  expect tab.texts(css(".margin")) == ["1 over"] and tab.count(css("#cut")) == 1
  expect tab.texts(css(".sheet :is(.kept, #cut)")).reversed()[..2]
    == ["Cut at 6,940 bytes", "Unsubscribe"]
  expect tab.count(css(".lost, .lost-row, .fate, .alarm")) == 0

  set_limit(tab, 6941)
  expect tab.count(css("#cut")) == 0
}
