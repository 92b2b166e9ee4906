import test_tabs { css, open_tab }
import ../helpers { choose, copied_html, open_file, open_issue, row_titles, start_blank }

with test_tabs

test "starting over asks first, and can be undone" {
  tab = open_tab("/")
  choose(tab, "Start a blank newsletter")
  tab.click("Cancel")
  expect row_titles(tab).size == 7

  start_blank(tab)
  expect row_titles(tab) == ["Unsubscribe"]
  tab.click("Undo")
  expect row_titles(tab).size == 7
}

test "a saved draft opens in another browser as the same message" {
  tab = open_tab("/")
  tab.click("Add divider")
  choose(tab, "Save the draft to a file")

  other = open_tab("/", browser: "laptop")
  open_file(other, tab.downloads()[0].text())
  expect copied_html(other) == copied_html(tab)
}

test "a file that isn't a draft changes nothing" {
  tab = open_tab("/")
  with_a_column_too_many = json.encode(samples.example()).replace("thirds", "halves")
  with_a_link_past_its_text = json.encode(samples.example()).replace("seed for next time.", "")
  with_a_shared_id = json.encode(samples.example()).replace(`"id":2,"block"`, `"id":1,"block"`)
  open_file(
    tab,
    each("", "<html>", with_a_column_too_many, with_a_link_past_its_text, with_a_shared_id),
  )
  expect tab.is_visible("march.json isn’t a Pennypost draft.")
  tab.click("Cancel")
  expect tab.is_disabled("Undo")
}

test "a newsletter of a hundred rows is measured, cut at Gmail's limit and rescued" {
  set_time_limit(120s)
  var long = Newsletter { ..samples.example(), limit: newsletter.gmail_limit }
  for _ in 0..17 {
    for row in samples.example().rows.all { long.rows.insert(0, row) }
  }

  tab = open_tab("/")
  open_issue(tab, long)
  html = copied_html(tab)
  expect tab.texts(css(".margin")) == ["{(html.size - 102_000).with_commas()} over"]
  expect not html.first_bytes(102_000).contains("Unsubscribe</a>")

  tab.click("Move it above the cut")
  expect copied_html(tab).first_bytes(102_000).contains("Unsubscribe</a>")
  expect tab.count(css(".alarm")) == 0 and tab.count(css("#cut")) == 1
}

test "a draft whose next id is the largest number takes new rows, which outlast a reload" {
  tab = open_tab("/")
  saved = json.encode(samples.blank())
  expect saved.contains(`"next_id":2`)
  open_file(tab, saved.replace(`"next_id":2`, `"next_id":9223372036854775807`))
  for title in ["April", "May"] {
    tab.click("Add heading")
    tab.type("Title", title)
  }

  tab.reload()
  expect row_titles(tab) == ["April", "May", "Unsubscribe"]
}
