import test_tabs { css, open_tab }
import ./helpers { choose, copied_html, copied_plain, open_issue, open_row, plain_text }
import ./rules/fixtures { swap_issue, swap_issue_in_plain }

with test_tabs

test "both editions are copied with the latest words" {
  tab = open_tab("/")
  open_row(tab, "The Watering Can")
  tab.type("Title", "<Peas & beans>")

  html = copied_html(tab)
  expect html.starts_with("<!doctype html>") and html.ends_with("</html>\n")
  expect html.contains(">&lt;Peas &amp; beans&gt;</h1>")

  tab.click("Copy plain text")
  plain = tab.copied() else panic("nothing was copied")
  expect plain.contains("\n<Peas & beans>\n")
  expect plain.ends_with("[4] https://alderlane.example/unsubscribe\n")
}

test "a download has the bytes that a copy reports" {
  tab = open_tab("/")
  format = each("HTML", "plain text")
  tab.click("File")
  tab.click("Download the {format}")
  tab.click("Copy {format}")

  bytes = tab.downloads()[0].body
  expect bytes.utf8() == tab.copied()
  expect tab.is_visible("Copied the {format}, {bytes.size.with_commas()} bytes.")
}

test "a draft that repeats an address lists it once, whether previewed, copied or downloaded" {
  tab = open_tab("/")
  open_issue(tab, swap_issue())
  choose(tab, "Download the plain text")
  expect tab.downloads()[0].text() == swap_issue_in_plain
  expect copied_plain(tab) == swap_issue_in_plain
  expect plain_text(tab) == swap_issue_in_plain.words().list().join(" ")
  expect tab.texts(css(".plain-size")) == ["Plain text: 194 bytes"]
}

test "a footnote outlasts the row that linked to it first, and Undo brings the numbers back" {
  tab = open_tab("/")
  open_issue(tab, swap_issue())
  open_row(tab, "Seed packets")
  tab.click("Delete row")
  expect copied_plain(tab)
    == "Swap\n----\n\nRead about the swap [1] here.\n\nBook [1]\n\nUnsubscribe [2]\n\n"
      + "[1] https://a.example/swap\n[2] *|UNSUB|*\n"
  expect tab.texts(css(".plain-size")) == ["Plain text: 110 bytes"]

  tab.click("Undo")
  expect copied_plain(tab) == swap_issue_in_plain
}
