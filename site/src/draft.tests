import test_tabs { css, open_tab, wait }
import ./helpers { copied_html, row_titles, set_limit }

with test_tabs

test "the draft and its limit outlast a reload" {
  tab = open_tab("/")
  tab.click("Add heading")
  tab.type("Title", "Stop press")
  set_limit(tab, 5000)
  html = copied_html(tab)

  tab.reload()
  expect copied_html(tab) == html and html.contains("Stop press")
  expect tab.value("Limit in bytes") == "5000"
}

test "a burst of typing is one step to undo, and a deletion is another" {
  tab = open_tab("/")
  helpers.open_row(tab, "The Watering Can")
  tab.type("Title", "April")
  wait(2s)
  tab.type("Title", "May")
  tab.click("Delete row")

  for title in ["May", "April", "The Watering Can"] {
    tab.press("ctrl+z")
    expect row_titles(tab)[0] == title
  }

  expect tab.is_disabled("Undo")
  tab.click("Redo")
  expect tab.value("Title") == "April"
}

test "two tabs share the draft, and neither can undo the other's work" {
  (first, second) = (open_tab("/"), open_tab("/"))
  first.click("Add divider")
  second.click("Add quote")
  expect row_titles(first)[6..8] == ["Divider", "Quote"]
  expect first.is_disabled("Undo") and not second.is_disabled("Undo")
}

test "writing goes on when the browser's storage is full" {
  tab = open_tab("/")
  tab.set_storage_full(true)
  tab.click("Add heading")
  tab.type("Title", "Stop press")
  expect copied_html(tab).contains("Stop press")
}

test "a damaged draft is reported" {
  tab = open_tab("/")
  tab.store(:unsent, "newsletter", "not a draft")
  tab.reload()
  expect tab.is_visible("Your saved draft couldn’t be read, so this is the example.")
}

test "deleting a block just after typing in it doesn't lose the typing" {
  tab = open_tab("/")
  helpers.open_row(tab, "Work party")
  tab.click("Pond day")
  tab.type("Title", "Newt night")
  tab.click("Delete Newt night")
  tab.click("Undo")
  expect row_titles(tab)[3] == "Work party · Seed swap · Newt night"
}

test "undoing from inside a story brings back its link with its words" {
  tab = open_tab("/")
  before = copied_html(tab)
  helpers.open_row(tab, "The seed swap is back")
  tab.type("Text", "Oops")
  tab.press("ctrl+z")
  expect copied_html(tab) == before
}

test "undoing from a story's title brings back its text's link with its words" {
  tab = open_tab("/")
  before = copied_html(tab)
  helpers.open_row(tab, "The seed swap is back")
  tab.press_in("Text", "ctrl+a")
  tab.press("backspace")
  tab.press_in("Title", "ctrl+z")
  expect copied_html(tab) == before
}

test "wherever the focus is, undo and redo step through whole drafts" {
  tab = open_tab("/")
  helpers.open_row(tab, "The seed swap is back")
  marked = css(".sheet .anchor, .sheet b")
  before = tab.texts(marked)
  tab.press_in("Text", "ctrl+a")
  tab.press("backspace")

  tab.focus(each("Text", "Title", "Small line above", "Limit in bytes", "Center", "Copy HTML"))
  for redo in ["ctrl+shift+z", "ctrl+y"] {
    tab.press("ctrl+z")
    expect tab.texts(marked) == before
    tab.press(redo)
    expect tab.value("Text") == "" and tab.is_disabled("Redo")
  }
}

test "a half-typed limit is undone first, and the browser's next undo is the draft's" {
  tab = open_tab("/")
  before = copied_html(tab)
  helpers.open_row(tab, "The seed swap is back")
  tab.press_in("Text", "ctrl+a")
  tab.press("backspace")
  tab.press_in("Limit in bytes", "5")

  tab.press("ctrl+z")
  expect tab.value("Limit in bytes") == "8000" and tab.value("Text") == ""
  tab.press("ctrl+z")
  expect copied_html(tab) == before
}

test "a field that has the focus shows what's undone" {
  tab = open_tab("/")
  helpers.open_row(tab, "The seed swap is back")
  field = each("Title", "Limit in bytes")
  before = tab.value(field)
  tab.type(field, "500")
  tab.press("enter")
  tab.press("ctrl+z")
  expect tab.value(field) == before and tab.is_disabled("Undo")
}

test "a story that's typed over by a slip comes back" {
  tab = open_tab("/")
  tab.click("Add story")
  tab.type("Text", "Ask ")
  for key in ["ctrl+a", "n", "n", "ctrl+z"] { tab.press(key) }

  expect tab.value("Text") == "Ask "
}

test "whichever keys destroy what was just typed, one Undo brings it back" {
  set_time_limit(120s)
  tab = open_tab("/")
  helpers.open_row(tab, "Work party")
  tab.click("Pond day")
  field = each("Small line above", "Text")
  tab.type(field, "Newt night")

  (target, keys) = each(
    (field, "ctrl+a x y"),
    (field, "shift+left x"),
    (field, "ctrl+a delete"),
    (field, "backspace backspace"),
    (field, "ctrl+backspace"),
    (field, "ctrl+a ctrl+x"),
    ("Delete Pond day", "enter"),
  )
  if target != field { tab.focus(target) }
  for key in keys.words() { tab.press(key) }

  expect not tab.has_text(css(".sheet"), "Newt night")
  tab.click("Undo")
  expect tab.has_text(css(".sheet"), "Newt night")
}
