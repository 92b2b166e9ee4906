import test_tabs { BrowserTab, css, open_tab }
import ../helpers { copied_html, copied_plain, plain_text }

with test_tabs

fn select(tab: BrowserTab, from: Int, to: Int) {
  tab.press_in("Text", "home")
  for _ in 0..from { tab.press("right") }
  for _ in from..to { tab.press("shift+right") }
}

fn type_keys(tab: BrowserTab, words: Str) {
  for key in words.chars {
    tab.press(if key == ' ' { "space" } else { "{key}" })
  }
}

// A new story says "a map b", and "map" is a bold link.
fn with_a_link() -> BrowserTab {
  tab = open_tab("/")
  tab.click("Add story")
  tab.type("Text", "a map b")
  select(tab, 2, 5)
  tab.press("ctrl+b")
  tab.press("ctrl+k")
  tab.type("Link on “map”", "a.org")
  tab
}

test "new words that are typed over a link's are all linked" {
  tab = with_a_link()
  select(tab, 2, 5)
  type_keys(tab, "site plan")
  expect plain_text(tab).contains("a site plan [4] b")
}

test "words that replace a selection join a link wholly or not at all, typed or pasted" {
  set_time_limit(120s)
  tab = with_a_link()
  is_pasted = each(true, false)

  for (from, to) in [
    (2, 5), (3, 5), (2, 4), (3, 4), (0, 4), (3, 7), (2, 7), (0, 7), (2, 2), (5, 5),
  ] {
    // They start as the old ones did, so the two texts alone don't show what was replaced.
    words = "{"a map b"[from..to]}x y"
    select(tab, from, to)
    if is_pasted { tab.paste("Text", words) } else { type_keys(tab, words) }

    is_within = 2 <= from < to <= 5
    (head, tail) = ("a map b"[2..from.clamp(2, 5)], "a map b"[to.clamp(2, 5)..5])
    linked = if is_within { "{head}{words}{tail}" } else { "{head}{tail}" }
    expect tab.texts(css(".sheet .open .anchor")).join("|") == linked
    expect tab.texts(css(".sheet .open b")).join("|") == linked
    tab.press("ctrl+z")
  }
}

test "a link that's being typed over ends at a new line, or when the caret is moved" {
  tab = with_a_link()
  select(tab, 2, 5)
  type_keys(tab, "plam")
  for key in "backspace n {each("enter", "left right")} x".words() { tab.press(key) }

  expect tab.texts(css(".sheet .open .anchor")) == ["plan"]
}

test "Bold works on a selection that starts inside a link" {
  tab = with_a_link()
  select(tab, 3, 5)
  tab.press("ctrl+b")
  expect tab.texts(css(".sheet b")) == ["Saturday, March 13"]
}

// In a blank newsletter, a story has "See" in bold and a link on "map".
fn with_two_sentences() -> BrowserTab {
  tab = open_tab("/")
  for control in ["File", "Start a blank newsletter", "Replace", "Add story"] { tab.click(control) }
  tab.type("Text", "See the map. Bring gloves. ")
  select(tab, 0, 3)
  tab.press("ctrl+b")
  select(tab, 8, 11)
  tab.press("ctrl+k")
  tab.type("Link on “map”", "a.example/map")
  tab
}

test "a sentence that's moved keeps its link and its bold, and takes two steps to undo" {
  tab = with_two_sentences()
  before = copied_html(tab)
  select(tab, 0, 13)
  for key in ["ctrl+x", "end", "ctrl+v"] { tab.press(key) }

  expect copied_plain(tab)
    == "Bring gloves. See the map [1]. \n\nUnsubscribe\n\n[1] https://a.example/map\n"
  expect copied_html(tab).contains("Bring gloves. <b>See</b> the <a href")

  tab.click("Undo")
  expect tab.value("Text") == "Bring gloves. "
  tab.click("Undo")
  expect copied_html(tab) == before
}

test "part of a link is copied to another field with its address, but other text has none" {
  tab = with_two_sentences()
  select(tab, 8, 10)
  tab.press("ctrl+c")
  tab.click("Add list")
  tab.press("ctrl+v")
  tab.click("Add list")
  tab.paste("One item to a line", "mat")
  expect plain_text(tab)
    == "See the map [1]. Bring gloves. * ma [2] * mat Unsubscribe "
      + "[1] https://a.example/map [2] https://a.example/map"
}
