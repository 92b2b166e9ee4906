import test_tabs { BrowserTab, css, open_tab }
import ../helpers { plain_text }

with test_tabs

fn select(tab: BrowserTab, from: Int, to: Int) {
  tab.press_in("Text", "home")
  for _ in 0..from { tab.press("right") }
  for _ in from..to { tab.press("shift+right") }
}

fn type_keys(tab: BrowserTab, words: Str) {
  for key in words.chars {
    tab.press(if key == ' ' { "space" } else { "{key}" })
  }
}

// A new story says "a map b", with a link on "map".
fn with_a_link() -> BrowserTab {
  tab = open_tab("/")
  tab.click("Add story")
  tab.type("Text", "a map b")
  select(tab, 2, 5)
  tab.press("ctrl+k")
  tab.type("Link on “map”", "a.org")
  tab
}

test "new words that are typed over a link's are all linked" {
  tab = with_a_link()
  select(tab, 2, 5)
  type_keys(tab, "site plan")
  expect plain_text(tab).contains("a site plan [4] b")
}
