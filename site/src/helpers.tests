import json
import test_tabs { BrowserTab, css, wait }
import ./rules/newsletter { Newsletter }

pub fn row_titles(tab: BrowserTab) -> List<Text> { tab.texts(css(".summary strong")) }

pub fn open_row(tab: BrowserTab, title: Str) { tab.click(css(".summary", showing: title)) }

// The plain edition, with each run of spaces and line ends as one space.
pub fn plain_text(tab: BrowserTab) -> Text {
  tab.click("Plain text")
  text = tab.texts(css(".typescript"))[0]
  tab.click("Wide")
  text.words().list().join(" ")
}

pub fn copied_html(tab: BrowserTab) -> Text {
  tab.click("Copy HTML")
  tab.copied() else panic("nothing was copied")
}

pub fn copied_plain(tab: BrowserTab) -> Text {
  tab.click("Copy plain text")
  tab.copied() else panic("nothing was copied")
}

pub fn choose(tab: BrowserTab, item: Str) {
  tab.click("File")
  tab.click(item)
}

pub fn start_blank(tab: BrowserTab) {
  choose(tab, "Start a blank newsletter")
  tab.click("Replace")
}

pub fn open_file(tab: BrowserTab, text: Str) {
  tab.add_file("march.json", "application/json", text.bytes)
  choose(tab, "Open a draft…")
  tab.drop_files(css(".drop-zone"), ["march.json"])
  wait(1s)
}

pub fn open_issue(tab: BrowserTab, issue: Newsletter) { open_file(tab, json.encode(issue)) }

pub fn set_limit(tab: BrowserTab, bytes: Int) {
  tab.type("Limit in bytes", "{bytes}")
  tab.press("enter")
}

// Takes the caret to `from` by the keys, starting at the field's nearer end, and then selects as
// far as `to`, which may be on either side.
pub fn select(tab: BrowserTab, from: Int, to: Int, field: Str = "Text") {
  after = tab.value(field).char_count() - from
  (end, arrow) = if from <= after { ("ctrl+home", "right") } else { ("ctrl+end", "left") }
  tab.press_in(field, end)
  for _ in 0..min(from, after) { tab.press(arrow) }
  for _ in from..to { tab.press("shift+right") }
  for _ in to..from { tab.press("shift+left") }
}

// Selects the last such words in the field, from right to left.
pub fn select_words(tab: BrowserTab, words: Str, field: Str = "Text") {
  text = tab.value(field)
  (before, some(_)) = text.cut_last_text(words) else panic("the field doesn't have those words")
  select(tab, before.char_count() + words.char_count(), before.char_count(), field: field)
}

// How many bytes of `text` it takes to reach the end of `part`.
pub fn end_of(part: Str, text: Str) -> Int {
  (text.bytes.find_bytes(part) else panic("the text doesn't have that part")) + part.size
}
