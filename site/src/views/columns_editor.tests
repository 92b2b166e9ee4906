import test_tabs { BrowserTab, css, open_tab, role }
import ../helpers { open_row, plain_text }

with test_tabs

fn titles_in_column(tab: BrowserTab, number: Int) -> List<Text> {
  tab.texts(css(".sheet .open td > div:nth-child({number}) h3"))
}

test "dropping the third column keeps its blocks" {
  tab = open_tab("/")
  open_row(tab, "Work party")
  tab.click("Wide left")
  expect titles_in_column(tab, 2) == ["Seed swap", "Pond day"]
  tab.click("Delete Seed swap")
  expect titles_in_column(tab, 2) == ["Pond day"]
}

test "the plain edition reads columns from the left, whichever was filled first" {
  tab = open_tab("/")
  tab.click("Add columns")
  for (column, words) in [(2, "Right"), (1, "Left")] {
    tab.click("Add to column {column}")
    tab.click(css("[role=menuitem]", text: "Button"))
    expect tab.is_focused("Words on the button")
    tab.type("Words on the button", words)
    tab.type("Address", "a.org/{column}")
  }

  expect plain_text(tab).contains("Left [4] Right [5]")
  expect plain_text(tab).contains("[4] https://a.org/1 [5] https://a.org/2")
}

test "a block moves to another column" {
  tab = open_tab("/")
  open_row(tab, "Work party")
  tab.focus("Move Work party")
  for key in ["space", "right", "down", "space"] { tab.press(key) }

  expect titles_in_column(tab, 1) == []
  expect titles_in_column(tab, 2) == ["Seed swap", "Work party"]
}

test "a button that was just added to a column is moved by the keys" {
  tab = open_tab("/")
  open_row(tab, "Work party")
  tab.click("Add to column 1")
  tab.click(css("[role=menuitem]", text: "Button"))
  tab.type("Words on the button", "New")
  tab.focus("Move New")
  for key in ["space", "up", "space"] { tab.press(key) }

  expect tab.texts(css(".block-title"))[..2] == ["New", "Work party"]
  expect tab.value("Words on the button") == "New" and tab.is_focused("Move New")
}
