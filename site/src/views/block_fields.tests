import test_tabs { css, open_tab }
import ../helpers { copied_html, copied_plain, open_issue, open_row, plain_text, start_blank }
import ../rules/fixtures { button, issue_of, row_of }
import ../rules/prose { Prose }

with test_tabs

test "a new heading is ready to type in, and typed markup stays text" {
  tab = open_tab("/")
  tab.click("Add heading")
  expect tab.is_focused("Title")

  typed = `<b>Q&amp;A</b> **"now"**`
  tab.type("Title", typed)
  expect tab.texts(css(".sheet h2")) == [typed]
  expect plain_text(tab).contains(typed)
}

test "a button is linked in neither edition until its address is a real one" {
  tab = open_tab("/")
  open_row(tab, "Book a table")
  tab.type("Address", "javascript:go()")
  expect tab.is_visible("That isn’t a web or email address, so it won’t be linked.")
  expect tab.count(css(".sheet .anchor")) == 3
  expect plain_text(tab).contains("Write to Tom [2]")

  tab.type("Address", "a.org")
  expect tab.is_visible("Leads to https://a.org")
  expect tab.count(css(".sheet .anchor")) == 4
  expect plain_text(tab).contains("[2] https://a.org [3]")
}

test "each field fills its own part of its block" {
  tab = open_tab("/")
  (title, upper_field, lower_field) = each(
    ("The Watering Can", "Small line above", "Title"),
    ("The seed swap is back", "Small line above", "Title"),
    ("I came for the tomatoes", "What was said", "Who said it"),
    ("Unsubscribe block", "Why they get this", "Words of the link"),
  )
  open_row(tab, title)
  tab.type(lower_field, "Lower")
  tab.type(upper_field, "Upper")
  expect plain_text(tab).contains("Upper Lower")
}

test "each mailing service's unsubscribe tag is exported as it was typed" {
  tab = open_tab("/")
  start_blank(tab)
  open_row(tab, "Unsubscribe block")

  for tag in [
    `{{ unsubscribe }}`, `{{ list.stop}}`, `{% unsubscribe_link %}`, `{$unsubscribe}`,
    "%unsubscribe_url%", "%%unsubscribe%%", "[[UNSUB_LINK_EN]]",
  ] {
    tab.type("Address, or a merge tag such as *|UNSUB|*", tag)
    expect copied_html(tab).contains("href=\"{tag}\"")
    expect copied_plain(tab) == "Unsubscribe [1]\n\n[1] {tag}\n"
    expect tab.count(css(".note, .alarm")) == 0
  }
}

test "a new picture is ready for its address, and says what that needs" {
  tab = open_tab("/")
  tab.click("Add picture")
  expect tab.is_focused("Picture’s address")
  expect tab.is_visible("The picture’s file isn’t counted in the message’s size.")

  tab.type("Picture’s address", "logo.png")
  expect tab.has_text(css(".address-hint.danger"), "https, a / and more after the site")
  tab.type("Picture’s address", "a.org/logo.png")
  expect tab.is_visible("Loads from https://a.org/logo.png")
  expect tab.count(css(".address-hint.danger")) == 0
}

test "opening a half-filled row puts the caret in its empty main field, but not in a story's" {
  set_time_limit(120s)
  cases: List<(Block, Text?)> = [
    (:heading(Heading { label: "May" }), "Title"),
    (:story(Story {}), "Title"),
    (:story(Story { body: Prose("Beans") }), none),
    (button("", "a.org"), "Words on the button"),
    (:picture(Picture { description: "Map" }), "Picture’s address"),
  ]

  (block, field) = cases[each(0..cases.size)]
  tab = open_tab("/")
  open_issue(tab, issue_of([row_of(block)]))
  tab.click(css(".cards > li:first-child .summary"))
  expect tab.is_visible("Delete row")
  if field is some(label) {
    expect tab.is_focused(label)
  } else {
    expect tab.count(css(":is(input, textarea):focus")) == 0
  }
}
