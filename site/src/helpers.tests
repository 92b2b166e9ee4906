import json
import test_tabs { BrowserTab, css, wait }
import ./rules/newsletter { Newsletter }

pub fn row_titles(tab: BrowserTab) -> List<Text> { tab.texts(css(".summary strong")) }

pub fn open_row(tab: BrowserTab, title: Str) { tab.click(css(".summary", showing: title)) }

// The plain edition, with each run of spaces and line ends as one space.
pub fn plain_text(tab: BrowserTab) -> Text {
  tab.click("Plain text")
  text = tab.texts(css(".typescript"))[0]
  tab.click("Wide")
  text.words().list().join(" ")
}

pub fn copied_html(tab: BrowserTab) -> Text {
  tab.click("Copy HTML")
  tab.copied() else panic("nothing was copied")
}

pub fn copied_plain(tab: BrowserTab) -> Text {
  tab.click("Copy plain text")
  tab.copied() else panic("nothing was copied")
}

pub fn choose(tab: BrowserTab, item: Str) {
  tab.click("File")
  tab.click(item)
}

pub fn open_file(tab: BrowserTab, text: Str) {
  tab.add_file("march.json", "application/json", text.bytes)
  choose(tab, "Open a draft…")
  tab.drop_files(css(".drop-zone"), ["march.json"])
  wait(1s)
}

pub fn open_issue(tab: BrowserTab, issue: Newsletter) { open_file(tab, json.encode(issue)) }

pub fn set_limit(tab: BrowserTab, bytes: Int) {
  tab.type("Limit in bytes", "{bytes}")
  tab.press("enter")
}

// How many bytes of `text` it takes to reach the end of `part`.
pub fn end_of(part: Str, text: Str) -> Int {
  (text.bytes.find_bytes(part) else panic("the text doesn't have that part")) + part.size
}
