import test_tabs { BrowserTab, css, open_tab, role }
import ../helpers { open_row, plain_text, start_blank }
import ../rules/kinds { Kind }

with test_tabs

fn titles_in_column(tab: BrowserTab, number: Int) -> List<Text> {
  tab.texts(css(".sheet .open td > div:nth-child({number}) h3"))
}

test "dropping the third column keeps its blocks" {
  tab = open_tab("/")
  open_row(tab, "Work party")
  tab.click("Wide left")
  expect titles_in_column(tab, 2) == ["Seed swap", "Pond day"]
  tab.click("Delete Seed swap")
  expect titles_in_column(tab, 2) == ["Pond day"]
}

test "the plain edition reads columns from the left, whichever was filled first" {
  tab = open_tab("/")
  tab.click("Add columns")
  for (column, words) in [(2, "Right"), (1, "Left")] {
    tab.click("Add to column {column}")
    tab.click(css("[role=menuitem]", text: "Button"))
    expect tab.is_focused("Words on the button")
    tab.type("Words on the button", words)
    tab.type("Address", "a.org/{column}")
  }

  expect plain_text(tab).contains("Left [4] Right [5]")
  expect plain_text(tab).contains("[4] https://a.org/1 [5] https://a.org/2")
}

test "a block moves to another column" {
  tab = open_tab("/")
  open_row(tab, "Work party")
  tab.focus("Move Work party")
  for key in ["space", "right", "down", "space"] { tab.press(key) }

  expect titles_in_column(tab, 1) == []
  expect titles_in_column(tab, 2) == ["Seed swap", "Work party"]
}

test "a button that was just added to a column is moved by the keys" {
  tab = open_tab("/")
  open_row(tab, "Work party")
  tab.click("Add to column 1")
  tab.click(css("[role=menuitem]", text: "Button"))
  tab.type("Words on the button", "New")
  tab.focus("Move New")
  for key in ["space", "up", "space"] { tab.press(key) }

  expect tab.texts(css(".block-title"))[..2] == ["New", "Work party"]
  expect tab.value("Words on the button") == "New" and tab.is_focused("Move New")
}

// It's left blank, and is drawn afresh each time that it changes columns.
test "a new block of any kind gets the caret, and never takes the focus back as it's moved" {
  set_time_limit(120s)
  tab = open_tab("/")
  start_blank(tab)
  tab.click("Add columns")

  kind = Kind.all[each(0..Kind.all.size)]
  tab.click("Add to column 1")
  tab.click(css("[role=menuitem]", text: kind.label))
  expect tab.count(css(".block-card :is(input, textarea):focus"))
    == if kind == :divider { 0 } else { 1 }

  handle = css(".lane li > button")
  tab.focus(handle)
  for key in ["space", "right", "escape", "space", "right", "space", "ctrl+z"] {
    tab.press(key)
    expect tab.count(css(":is(input, textarea):focus")) == 0
    expect key == "ctrl+z" or tab.is_focused(handle)
  }
}

test "a blank row or block that's opened again is ready to type in" {
  tab = open_tab("/")
  tab.click("Add list")
  for _ in 0..2 { open_row(tab, "List") }
  expect tab.is_focused("One item to a line")

  for control in ["Add columns", "Add to column 1"] { tab.click(control) }
  tab.click(css("[role=menuitem]", text: "Quote"))
  for _ in 0..2 { tab.click(css(".block-title")) }
  expect tab.is_focused("What was said")

  open_row(tab, "The Watering Can")
  expect not tab.is_focused("Title")
}
