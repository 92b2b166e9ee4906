import test_tabs { BrowserTab, css, open_tab }
import ../helpers {
  choose, copied_html, open_file, open_issue, open_row, row_titles, select_words, start_blank,
}
import ../rules/blocks { Story }
import ../rules/fixtures { issue_of, row_of, with_links }
import ../rules/stretch { Stretch }

with test_tabs

test "starting over asks first, and can be undone" {
  tab = open_tab("/")
  choose(tab, "Start a blank newsletter")
  tab.click("Cancel")
  expect row_titles(tab).size == 7

  start_blank(tab)
  expect row_titles(tab) == ["Unsubscribe"]
  tab.click("Undo")
  expect row_titles(tab).size == 7
}

test "a saved draft opens in another browser as the same message" {
  tab = open_tab("/")
  tab.click("Add divider")
  choose(tab, "Save the draft to a file")

  other = open_tab("/", browser: "laptop")
  open_file(other, tab.downloads()[0].text())
  expect copied_html(other) == copied_html(tab)
}

test "a file that isn't a draft changes nothing" {
  tab = open_tab("/")
  with_a_column_too_many = json.encode(samples.example()).replace("thirds", "halves")
  with_a_link_past_its_text = json.encode(samples.example()).replace("seed for next time.", "")
  with_a_shared_id = json.encode(samples.example()).replace(`"id":2,"block"`, `"id":1,"block"`)
  open_file(
    tab,
    each("", "<html>", with_a_column_too_many, with_a_link_past_its_text, with_a_shared_id),
  )
  expect tab.is_visible("march.json isn’t a Pennypost draft.")
  tab.click("Cancel")
  expect tab.is_disabled("Undo")
}

test "a newsletter of a hundred rows is measured, cut at Gmail's limit and rescued" {
  set_time_limit(120s)
  var long = Newsletter { ..samples.example(), limit: newsletter.gmail_limit }
  for _ in 0..17 {
    for row in samples.example().rows.all { long.rows.insert(0, row) }
  }

  tab = open_tab("/")
  open_issue(tab, long)
  html = copied_html(tab)
  expect tab.texts(css(".margin")) == ["{(html.size - 102_000).with_commas()} over"]
  expect not html.first_bytes(102_000).contains("Unsubscribe</a>")

  tab.click("Move it above the cut")
  expect copied_html(tab).first_bytes(102_000).contains("Unsubscribe</a>")
  expect tab.count(css(".alarm")) == 0 and tab.count(css("#cut")) == 1
}

// Opens a draft of one story, in which "See" is bold and "map" is the only link.
fn with_a_gap(gap: Str) -> BrowserTab {
  var body = with_links("One{gap}See the map.", [("map", "a.example/map")])
  from = "One{gap}".char_count()
  body.toggle_bold(Stretch { from, to: from + "See".size })

  tab = open_tab("/")
  open_issue(tab, issue_of([row_of(:story(Story { body }))], way_out: ""))
  tab
}

test "a story with a carriage return keeps its link when it's typed in" {
  tab = with_a_gap("\r\n")
  open_row(tab, "One")
  tab.press_in("Text", "ctrl+end")
  tab.press("!")
  expect tab.texts(css(".sheet .anchor")) == ["map"]
  expect tab.has_text(css(".sheet"), "See the map.!")
}

test "whatever odd characters a story has, an edit changes just the words that it's made on" {
  set_time_limit(120s)
  controls = Text.from_chars(List.filled_by(32, code => Char(u8(code))))
  gap = each("\r", "\r\n\r\r\n\n\r", controls, "\u{7f}\u{85}\u{a0}\u{2028}\u{feff}\u{ffff}🌱")
  tab = with_a_gap(gap)
  before = copied_html(tab)

  open_row(tab, "One")
  select_words(tab, ".")
  for key in ["ctrl+b", "ctrl+end", "!"] { tab.press(key) }

  expect copied_html(tab) == before.replace("map</a>.", "map</a><b>.</b>!")
}

test "a draft whose next id is the largest number takes new rows, which outlast a reload" {
  tab = open_tab("/")
  saved = json.encode(samples.blank())
  expect saved.contains(`"next_id":2`)
  open_file(tab, saved.replace(`"next_id":2`, `"next_id":9223372036854775807`))
  for title in ["April", "May"] {
    tab.click("Add heading")
    tab.type("Title", title)
  }

  tab.reload()
  expect row_titles(tab) == ["April", "May", "Unsubscribe"]
}
