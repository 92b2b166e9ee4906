import test_tabs { css, open_tab }
import ../helpers { copied_html, plain_text }

test "a style reaches the preview and the export, and changes no words" with test_tabs {
  tab = open_tab("/")
  words = plain_text(tab)
  for button in ["Style", "Plum", "Modern"] { tab.click(button) }

  tab.press("escape")
  html = copied_html(tab)
  expect html.contains("#6d3475") and not html.contains("#2f6142") and not html.contains("Georgia")
  expect tab.attribute(css(".sheet h1"), "style")?.contains("Arial") == true
  expect plain_text(tab) == words
}
