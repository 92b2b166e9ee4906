import test_tabs { css, open_tab }
import ../helpers { choose, copied_plain, open_issue, open_row, row_titles, select }
import ../rules/blocks { Block, Columns, Heading, Picture, Story }
import ../rules/fixtures { button, issue_of, row_of }

with test_tabs

test "a new row goes above the unsubscribe row, or below the one that's open" {
  tab = open_tab("/")
  tab.click("Add divider")
  expect row_titles(tab).find("Divider") == 6

  tab.click(css(".sheet h1"))
  tab.click("Add quote")
  expect row_titles(tab)[..3] == ["The Watering Can", "Quote", "The seed swap is back"]
}

test "a row is duplicated, and each copy is deleted by itself" {
  tab = open_tab("/")
  open_row(tab, "The Watering Can")
  tab.click("Duplicate row")
  expect tab.count(css(".sheet h1")) == 2
  tab.click("Delete row")
  expect tab.count(css(".sheet h1")) == 1
}

test "the unsubscribe row can't be deleted or duplicated" {
  tab = open_tab("/")
  open_row(tab, "Unsubscribe block")
  expect tab.is_visible("Center")
  expect not tab.is_visible("Delete row") and not tab.is_visible("Duplicate row")
}

test "a row is moved by the keys, unless the move is canceled" {
  tab = open_tab("/")
  last_key = each("space", "escape")
  tab.focus(css(".cards > li:first-child > button"))
  for key in ["space", "down", last_key] { tab.press(key) }

  first = if last_key == "space" { "The seed swap is back" } else { "The Watering Can" }
  expect row_titles(tab)[0] == first
  expect tab.texts(css(".sheet h1, .sheet h3"))[0] == first
}

test "a half-filled row has a note until it's finished, and copying points that out" {
  tab = open_tab("/")
  tab.click("Add button")
  expect tab.texts(css(".note")) == ["There’s nothing in this row yet."]
  tab.type("Words on the button", "Join")
  expect tab.texts(css(".note")) == ["A link or a button has no address that works."]
  tab.click("Copy HTML")
  expect tab.is_visible("Before you send it, see the notes on 1 row.")
  tab.type("Address", "a.org")
  expect tab.texts(css(".note")) == []

  open_row(tab, "Unsubscribe block")
  tab.type("Address, or a merge tag such as *|UNSUB|*", "")
  expect tab.texts(css(".note")) == ["The unsubscribe link needs an address."]
}

test "a row's background and alignment reach the export" {
  tab = open_tab("/")
  open_row(tab, "The seed swap is back")
  tab.click("Tinted")
  tab.click("Center")
  html = helpers.copied_html(tab)
  line = html.lines().first_where(it => it.contains("The seed swap is back"))
  expect line?.contains("background:#eef5e9;text-align:center") == true
}

const decoration = "A picture has no description, so it’s only decoration, and has no link."
const empty_row = "There’s nothing in this row yet."
const no_picture = "A picture has no address that works, so it’s left out."
const dead_link = "A link or a button has no address that works."
const false_footnote = "A number in square brackets will look like a footnote in the plain text."

test "a picture that's decoration hides no note about its caption" {
  set_time_limit(120s)
  tab = open_tab("/")
  tab.click("Add picture")
  tab.type("Picture’s address", "a.example/line.png")
  tab.type("Caption", "Book here")
  select(tab, 0, "Book".size, field: "Caption")
  tab.press("ctrl+k")
  tab.type("Link on “Book”", "a,example/book")
  expect tab.texts(css(".note")) == [decoration, dead_link]

  tab.press_in("Caption", "end")
  tab.paste("Caption", " [1]")
  expect tab.texts(css(".note")) == [decoration, dead_link, false_footnote]
  tab.click("Copy HTML")
  expect tab.is_visible("Before you send it, see the notes on 1 row.")

  tab.type("Link on “Book”", "a.example/book")
  expect tab.texts(css(".note")) == [decoration, false_footnote]
}

test "two dead buttons in the column after a picture that's decoration get one note" {
  book = button("Book", "a,example/book")
  line = Block.picture(Picture { address: "a.example/line.png" })
  tab = open_tab("/")
  open_issue(tab, issue_of([Row { body: :columns(Columns(:halves, [[line], [book, book]])) }]))
  expect tab.texts(css(".note")) == [decoration, dead_link]
}

test "an empty picture has just the notes about its row and a dead link, until it's described" {
  (link, description, expected, first_line) = each(
    ("a,example/book", "", [empty_row, dead_link][..], "Unsubscribe [1]"),
    ("a.example/book", "", [empty_row][..], "Unsubscribe [1]"),
    ("a,example/book", "Map", [no_picture, dead_link][..], "Map"),
  )
  tab = open_tab("/")
  open_issue(tab, issue_of([row_of(:picture(Picture { link, description }))]))
  expect tab.texts(css(".note")).join("|") == expected.join("|")
  expect copied_plain(tab).lines()[0] == first_line
}

test "a download counts the rows that have notes, and not the notes" {
  tab = open_tab("/")
  open_issue(tab, issue_of([button("Book [2]", "a,example/book"), :story(Story {})].map(row_of)))
  expect tab.texts(css(".cards > li:nth-child(1) .note")) == [dead_link, false_footnote]
  expect tab.texts(css(".cards > li:nth-child(2) .note")) == [empty_row]

  choose(tab, "Download the plain text")
  expect tab.is_visible("Before you send it, see the notes on 2 rows.")
  expect tab.downloads()[0].text() == "Book [2]\n\nUnsubscribe [1]\n\n[1] *|UNSUB|*\n"
}

test "a title is shortened in the list after 60 letters, and so is its underline" {
  (count, ending, size) = each((60, "", 214), (61, "…", 216))
  title = "é".repeat(count)
  tab = open_tab("/")
  open_issue(tab, issue_of([row_of(:heading(Heading { title }))]))
  expect row_titles(tab)[0] == "é".repeat(60) + ending

  plain = copied_plain(tab)
  expect plain.starts_with("{title}\n{"=".repeat(60)}\n\n") and plain.size == size
}

test "a row that was just added and typed in is moved by the keys" {
  set_time_limit(120s)
  tab = open_tab("/")
  (kind, field) = each(
    ("heading", "Title"),
    ("story", "Title"),
    ("list", "One item to a line"),
    ("quote", "What was said"),
    ("button", "Words on the button"),
  )
  tab.click("Add {kind}")
  expect tab.is_focused(field)
  tab.type(field, "New")
  for _ in 0..5 {
    if not tab.is_focused("Move New") { tab.press("shift+tab") }
  }

  for key in ["space", "up", "space"] { tab.press(key) }

  expect row_titles(tab)[5] == "New" and row_titles(tab)[6].contains("I came for the tomatoes")
  expect tab.value(field) == "New" and tab.is_focused("Move New")
}

test "a new row of any kind gets the caret, and never takes the focus back as it's moved" {
  set_time_limit(120s)
  tab = open_tab("/")
  kind = Kind.all[each(0..Kind.all.size)]
  tab.click("Add {kind.name}")
  expect tab.count(css(":is(input, textarea):focus")) == if kind == :divider { 0 } else { 1 }

  tab.focus("Move {kind.label}")
  for key in ["space", "down", "escape", "space", "up", "space"] {
    tab.press(key)
    expect tab.is_focused("Move {kind.label}")
  }

  expect row_titles(tab)[5] == kind.label
}
