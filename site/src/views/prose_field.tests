import test_tabs { BrowserTab, css, open_tab }
import ../helpers {
  copied_html, copied_plain, open_issue, open_row, plain_text, select, select_words, start_blank,
}
import ../rules/blocks { Story }
import ../rules/fixtures { issue_of, row_of, with_links }

with test_tabs

fn type_keys(tab: BrowserTab, words: Str) {
  for key in words.chars {
    tab.press(if key == ' ' { "space" } else { "{key}" })
  }
}

fn links_shown(tab: BrowserTab) -> List<Text> { tab.texts(css(".sheet .open .anchor")) }

fn bold_shown(tab: BrowserTab) -> List<Text> { tab.texts(css(".sheet .open b")) }

// A new story says "a map b", and "map" is a bold link.
fn with_a_link() -> BrowserTab {
  tab = open_tab("/")
  tab.click("Add story")
  tab.type("Text", "a map b")
  select(tab, 2, 5)
  tab.press("ctrl+b")
  tab.press("ctrl+k")
  tab.type("Link on “map”", "a.org")
  tab
}

test "selected words are linked, stay linked as the text changes, and are unlinked" {
  tab = open_tab("/")
  tab.click("Add story")
  tab.type("Text", "🌱 see map")
  select_words(tab, " map")
  tab.click("Link")
  expect tab.is_focused("Link on “map”")
  tab.type("Link on “map”", "a.org")

  tab.press_in("Text", "end")
  for key in ["s", "left", "left", "left", "left", "m", "y", "space"] { tab.press(key) }

  expect tab.attribute(css(".sheet .anchor", text: "map"), "title") == "https://a.org"
  expect plain_text(tab).contains("🌱 see my maps [4]")

  tab.click("Unlink “map”")
  expect plain_text(tab).contains("🌱 see my maps You get")
}

test "Bold asks for a selection, and a second press takes it off" {
  tab = open_tab("/")
  tab.click("Add story")
  tab.type("Text", "go now")
  tab.click("Bold")
  expect tab.is_visible("Select some words first.")

  select_words(tab, "now")
  tab.click("Bold")
  expect tab.texts(css(".sheet b")) == ["Saturday, March 13", "now"]
  tab.click("Bold")
  expect tab.texts(css(".sheet b")) == ["Saturday, March 13"]
  tab.press("ctrl+b")
  expect tab.texts(css(".sheet b")) == ["Saturday, March 13", "now"]
}

test "new words that are typed over a link's are all linked" {
  tab = with_a_link()
  select(tab, 2, 5)
  type_keys(tab, "site plan")
  expect plain_text(tab).contains("a site plan [4] b")
}

test "words that replace a selection join a link wholly or not at all, typed or pasted" {
  set_time_limit(120s)
  tab = with_a_link()
  is_pasted = each(true, false)

  for (from, to) in [
    (2, 5), (3, 5), (2, 4), (3, 4), (0, 4), (3, 7), (2, 7), (0, 7), (2, 2), (5, 5),
  ] {
    // They start as the old ones did, so the two texts alone don't show what was replaced.
    words = "{"a map b"[from..to]}x y"
    select(tab, from, to)
    if is_pasted { tab.paste("Text", words) } else { type_keys(tab, words) }

    is_within = 2 <= from < to <= 5
    (head, tail) = ("a map b"[2..from.clamp(2, 5)], "a map b"[to.clamp(2, 5)..5])
    linked = if is_within { "{head}{words}{tail}" } else { "{head}{tail}" }
    expect links_shown(tab).join("|") == linked
    expect bold_shown(tab).join("|") == linked
    tab.press("ctrl+z")
  }
}

test "a link that's being typed over ends at a new line, or when the caret is moved" {
  tab = with_a_link()
  select(tab, 2, 5)
  type_keys(tab, "plam")
  for key in "backspace n {each("enter", "left right")} x".words() { tab.press(key) }

  expect links_shown(tab) == ["plan"]
}

test "Bold works on a selection that starts inside a link" {
  tab = with_a_link()
  select(tab, 3, 5)
  tab.press("ctrl+b")
  expect tab.texts(css(".sheet b")) == ["Saturday, March 13"]
}

// In a blank newsletter, a story has "See" in bold and a link on "map".
fn with_two_sentences() -> BrowserTab {
  tab = open_tab("/")
  start_blank(tab)
  tab.click("Add story")
  tab.type("Text", "See the map. Bring gloves. ")
  select(tab, 0, 3)
  tab.press("ctrl+b")
  select(tab, 8, 11)
  tab.press("ctrl+k")
  tab.type("Link on “map”", "a.example/map")
  tab
}

test "a sentence that's moved keeps its link and its bold, and takes two steps to undo" {
  set_time_limit(120s)
  tab = with_two_sentences()
  before = copied_html(tab)
  select(tab, 0, 13)
  for key in ["ctrl+x", "end", "ctrl+v"] { tab.press(key) }

  expect copied_plain(tab)
    == "Bring gloves. See the map [1]. \n\nUnsubscribe\n\n[1] https://a.example/map\n"
  expect copied_html(tab).contains("Bring gloves. <b>See</b> the <a href")

  tab.click("Undo")
  expect tab.value("Text") == "Bring gloves. "
  tab.click("Undo")
  expect copied_html(tab) == before
}

test "part of a link is copied to another field with its address, but other text has none" {
  set_time_limit(120s)
  tab = with_two_sentences()
  select(tab, 8, 10)
  tab.press("ctrl+c")
  tab.click("Add list")
  tab.press("ctrl+v")
  tab.click("Add list")
  tab.paste("One item to a line", "mat")
  expect plain_text(tab)
    == "See the map [1]. Bring gloves. * ma [1] * mat Unsubscribe [1] https://a.example/map"
}

test "whatever is cut, pasting it back restores the message" {
  set_time_limit(120s)
  tab = with_a_link()
  before = copied_html(tab)
  edges = [0, 2, 3, 4, 5, 7]
  for index, from in edges {
    for to in edges[index + 1..] {
      select(tab, from, to)
      for key in ["ctrl+x", "ctrl+v"] { tab.press(key) }

      expect copied_html(tab) == before
    }
  }
}

test "words keep their link and bold as they're moved through each field that can have those" {
  set_time_limit(120s)
  tab = with_a_link()
  var field = "Text"
  for (row, block, next_field) in [
    ("Work party", "Pond day", "Text"),
    ("To do this month", "Sow peas and broad beans", "One item to a line"),
    ("Unsubscribe block", "", "Why they get this"),
    ("The seed swap is back", "", "Text"),
  ] {
    select_words(tab, "a map b", field: field)
    tab.press("ctrl+x")
    expect not links_shown(tab).has("map")

    open_row(tab, row)
    if not block.is_empty() { tab.click(block) }
    field = next_field
    tab.press_in(field, "ctrl+end")
    tab.press("ctrl+v")
    expect links_shown(tab).has("map") and bold_shown(tab).has("map")
    expect tab.attribute(css(".sheet .anchor", text: "map"), "title") == "https://a.org"
  }
}

test "a pasted link outlasts the next key, and can be pasted again" {
  tab = with_a_link()
  select(tab, 1, 5)

  // The second copy has no selection, so it leaves the clipboard as it was.
  for key in ["ctrl+c", "end", "ctrl+v", "s", "ctrl+c", "ctrl+v"] { tab.press(key) }

  expect links_shown(tab) == ["map", "map", "map"] and bold_shown(tab) == ["map", "map", "map"]
  expect plain_text(tab).contains("a map [4] b maps [4] map [4]")
}

test "a link can be pasted over the same words" {
  tab = with_a_link()
  tab.press_in("Text", "end")
  type_keys(tab, " map")
  select(tab, 2, 5)
  tab.press("ctrl+c")
  select(tab, 8, 11)
  tab.press("ctrl+v")
  expect links_shown(tab) == ["map", "map"]
}

test "only a paste of just the words last copied, since the page loaded, brings their link" {
  tab = with_a_link()
  select(tab, 2, 5)
  for key in ["ctrl+c", "end", "m", "a", "p"] { tab.press(key) }
  for text in [" map", "map ", "Map"] { tab.paste("Text", text) }

  tab.reload()
  open_row(tab, "a map b")
  tab.press_in("Text", "end")
  tab.paste("Text", "map")
  expect tab.value("Text") == "a map bmap mapmap Mapmap" and links_shown(tab) == ["map"]
}

test "line ends, odd spaces and emoji don't keep a link from being pasted" {
  tab = with_a_link()
  tab.press_in("Text", "home")
  tab.paste("Text", "🌱\u{a0}\t\n\n")
  for key in ["ctrl+a", "ctrl+x", "ctrl+v"] { tab.press(key) }

  // Windows changes the line ends on its clipboard.
  tab.set_clipboard("🌱\u{a0}\t\r\n\r\na map b")
  tab.press("ctrl+v")
  expect links_shown(tab) == ["map", "map"]
}

test "a link on partly bold words is still one link when its start is cut and put back" {
  set_time_limit(120s)
  tab = with_two_sentences()
  select(tab, 0, 11)
  tab.press("ctrl+k")
  select(tab, 0, 4)
  for key in ["ctrl+x", "ctrl+v"] { tab.press(key) }

  expect links_shown(tab) == ["See the map"] and bold_shown(tab) == ["See the map"]
}

const guide = "our guide to saving seed"

// The example's first story is open, and its link is on `guide`.
fn in_the_lead_story() -> BrowserTab {
  tab = open_tab("/")
  open_row(tab, "The seed swap is back")
  tab
}

test "when a link's last word is changed, its number stays with the words that are still linked" {
  set_time_limit(120s)
  tab = in_the_lead_story()
  end = tab.value("Text").char_count() - " for next time.".size
  select(tab, end, end)
  for key in each("backspace backspace backspace backspace", "ctrl+backspace").words() {
    tab.press(key)
  }

  type_keys(tab, "beans")
  expect links_shown(tab)[0] == "our guide to saving"
  plain = copied_plain(tab)
  expect plain.lines()
    .has("Nothing to trade? Come anyway, and read our guide to saving [1] beans for next time.")
  expect plain.size == 1167

  tab.reload()
  expect copied_plain(tab) == plain
}

test "a slip that's corrected while typing over a link makes no difference" {
  set_time_limit(120s)
  tab = in_the_lead_story()
  select_words(tab, guide)
  for key in each("", "y backspace", "y y backspace backspace").words() { tab.press(key) }
  type_keys(tab, "the seed guide")

  (html, plain) = (copied_html(tab), copied_plain(tab))
  expect plain.contains("and read the seed guide [1] for next time.\n")
  expect plain.contains("\n[1] https://alderlane.example/seeds\n")
  expect html.contains(">the seed guide</a> for next time.")
  expect (html.size, plain.size) == (6931, 1156)
}

test "a letter that's typed over a link and taken back leaves no link, and later words get none" {
  set_time_limit(120s)
  tab = in_the_lead_story()
  select_words(tab, guide)
  for key in ["y", "backspace"] { tab.press(key) }

  (html, plain) = (copied_html(tab), copied_plain(tab))
  expect plain.contains("and read  for next time.\n") and tab.count(css(".note")) == 0
  expect not (html + plain).contains("alderlane.example/seeds")

  tab.focus("Text")
  for key in ["left", "right", "i", "t"] { tab.press(key) }

  expect copied_plain(tab).contains("and read it for next time.\n")
}

test "Enter over a link's words doesn't link the next line" {
  tab = with_a_link()
  select(tab, 2, 5)
  tab.press("enter")
  type_keys(tab, "gloves")
  expect tab.value("Text") == "a \ngloves b" and links_shown(tab) == []
}

test "a link that's being typed over ends at Page Up, even if Page Down brings the caret back" {
  tab = with_a_link()
  select(tab, 5, 7)
  tab.press("backspace")
  select(tab, 2, 5)
  for key in ["y", "pageup", "pagedown", "x"] { tab.press(key) }

  expect tab.value("Text") == "a yx" and links_shown(tab) == ["y"]
}

test "typing over a link goes on after tabbing out of the field and back" {
  set_time_limit(120s)
  tab = in_the_lead_story()
  select_words(tab, guide)
  type_keys(tab, "the")
  for key in ["tab", "shift+tab"] { tab.press(key) }
  type_keys(tab, " guide")

  expect copied_plain(tab).contains("and read the guide [1] for next time.\n")
  expect copied_plain(tab).contains("\n[1] https://alderlane.example/seeds\n")
  expect links_shown(tab) == ["the guide"]
}

test "typing over a link goes on after a paste of ordinary words, but not after one of bold words" {
  set_time_limit(120s)
  (copied, ending, linked, bold) = each(
    ("Nothing", "Nothing much [1]", "Nothing much", "Saturday, March 13"),
    ("March", "March [1] much", "March", "Saturday, March 13|March"),
  )
  tab = in_the_lead_story()
  select_words(tab, copied)
  tab.press("ctrl+c")
  select_words(tab, guide)
  tab.press("ctrl+v")
  type_keys(tab, " much")

  expect copied_plain(tab).contains("and read {ending} for next time.\n")
  expect links_shown(tab) == [linked] and bold_shown(tab).join("|") == bold
}

// Opens a draft of one story, in which "See" is bold and "map" is the only link.
fn with_a_gap(gap: Str) -> BrowserTab {
  var body = with_links("One{gap}See the map.", [("map", "a.example/map")])
  from = "One{gap}".char_count()
  body.toggle_bold(Stretch { from, to: from + "See".size })

  tab = open_tab("/")
  open_issue(tab, issue_of([row_of(:story(Story { body }))], way_out: ""))
  tab
}

test "a story with a carriage return keeps its link when it's typed in" {
  tab = with_a_gap("\r\n")
  open_row(tab, "One")
  tab.press_in("Text", "ctrl+end")
  tab.press("!")
  expect tab.texts(css(".sheet .anchor")) == ["map"]
  expect tab.has_text(css(".sheet"), "See the map.!")
}

test "whatever odd characters a story has, an edit changes just the words that it's made on" {
  set_time_limit(120s)
  controls = Text.from_chars(List.filled_by(32, code => Char(u8(code))))
  gap = each("\r", "\r\n\r\r\n\n\r", controls, "\u{7f}\u{85}\u{a0}\u{2028}\u{feff}\u{ffff}🌱")
  tab = with_a_gap(gap)
  before = copied_html(tab)

  open_row(tab, "One")
  select_words(tab, ".")
  for key in ["ctrl+b", "ctrl+end", "!"] { tab.press(key) }

  expect copied_html(tab) == before.replace("map</a>.", "map</a><b>.</b>!")
}
