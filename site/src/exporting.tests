import test_tabs { open_tab }
import ./helpers { copied_html, open_row }

with test_tabs

test "both editions are copied with the latest words" {
  tab = open_tab("/")
  open_row(tab, "The Watering Can")
  tab.type("Title", "<Peas & beans>")

  html = copied_html(tab)
  expect html.starts_with("<!doctype html>") and html.ends_with("</html>\n")
  expect html.contains(">&lt;Peas &amp; beans&gt;</h1>")

  tab.click("Copy plain text")
  plain = tab.copied() else panic("nothing was copied")
  expect plain.contains("\n<Peas & beans>\n")
  expect plain.ends_with("[4] https://alderlane.example/unsubscribe\n")
}

test "a download has the bytes that a copy reports" {
  tab = open_tab("/")
  format = each("HTML", "plain text")
  tab.click("File")
  tab.click("Download the {format}")
  tab.click("Copy {format}")

  bytes = tab.downloads()[0].body
  expect bytes.utf8() == tab.copied()
  expect tab.is_visible("Copied the {format}, {bytes.size.with_commas()} bytes.")
}
