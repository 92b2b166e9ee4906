import test_tabs { css, open_tab }
import ../helpers {
  copied_html, copied_plain, end_of, open_issue, open_row, row_titles, set_limit, start_blank,
}
import ../rules/blocks { Quote }
import ../rules/fixtures { button, issue_of, row_of }

with test_tabs

const unsubscribe_ending = "Unsubscribe</a></p></td></tr>\n"

test "one more letter can push the unsubscribe block past the limit" {
  tab = open_tab("/")
  set_limit(tab, end_of(unsubscribe_ending, copied_html(tab)))
  expect tab.count(css(".alarm")) == 0 and tab.count(css(".fate")) == 0

  open_row(tab, "The Watering Can")
  tab.type("Title", "The Watering Cans")
  expect tab.count(css(".fate")) == 1
  for form in ["Wide", "Narrow", "Plain text", "HTML"] {
    tab.click(form)
    expect tab.has_text(css(".alarm"), "The unsubscribe block falls past the limit.")
  }
}

test "the warning's button moves the block no further than it has to" {
  tab = open_tab("/")
  limit = end_of(unsubscribe_ending, copied_html(tab)) - 1
  set_limit(tab, limit)
  tab.click("Move it above the cut")
  expect tab.count(css(".alarm")) == 0
  expect row_titles(tab)[5].starts_with("You get this")
  expect end_of(unsubscribe_ending, copied_html(tab)) <= limit
}

test "if no place would do, the page says so and the warning stays" {
  tab = open_tab("/")
  titles = row_titles(tab)
  set_limit(tab, 100)
  tab.click("Move it above the cut")
  expect tab.is_visible("Moving it wouldn’t be enough. Raise the limit, or use fewer words.")
  expect tab.count(css(".alarm")) == 1 and row_titles(tab) == titles
}

test "the warning also shows when only the plain edition loses the link" {
  tab = open_tab("/")
  set_limit(tab, 1000)
  tab.click("Move it above the cut")
  expect tab.is_visible("Moving it wouldn’t be enough. Raise the limit, or use fewer words.")

  set_limit(tab, 1200)
  tab.click("Move it above the cut")
  expect tab.count(css(".alarm")) == 0

  // The plain edition is 1,166 bytes, and its first footnote ends over 100 short of that.
  set_limit(tab, 1000)
  expect end_of(unsubscribe_ending, copied_html(tab)) <= 1000
  expect tab.has_text(css(".alarm"), "The HTML keeps it, but the plain text is cut short")
}

test "the warning shows when the footnote that's lost is one that an earlier row shares" {
  long_quote = row_of(:quote(Quote { words: "dig ".repeat(1000) }))
  tab = open_tab("/")
  open_issue(tab, issue_of([row_of(button("Leave", "*|UNSUB|*"))], below: [long_quote]))

  end = end_of("\n[1] *|UNSUB|*\n", copied_plain(tab))
  set_limit(tab, end)
  expect tab.count(css(".alarm")) == 0
  set_limit(tab, end - 1)
  expect tab.has_text(css(".alarm"), "The HTML keeps it, but the plain text is cut short")
}

const address_field = "Address, or a merge tag such as *|UNSUB|*"
const no_address = "The unsubscribe link has no usable address."
const past_limit = "The unsubscribe block falls past the limit."

test "an unsubscribe link with no usable address has a warning of its own" {
  tab = open_tab("/")
  open_row(tab, "Unsubscribe block")
  tab.type(address_field, each("", "*|UNSUB"))
  open_row(tab, "The Watering Can")
  expect tab.texts(css(".alarm strong")) == [no_address]
  expect copied_html(tab).contains(">Unsubscribe</p>")

  tab.click("Open its row")
  set_limit(tab, 1000)
  expect tab.texts(css(".alarm strong")) == [no_address, past_limit]
  tab.type(address_field, "*|UNSUB|*")
  expect tab.texts(css(".alarm strong")) == [past_limit]
}

test "on a phone, the address warning shows on both sides, and its button turns to the row" {
  tab = open_tab("/")
  tab.resize(390, 800)
  start_blank(tab)
  tab.click(css("[role=tab]", text: "Preview"))
  tab.click("Open its row")
  expect tab.is_visible(address_field) and tab.texts(css(".alarm strong")) == [no_address]
}
