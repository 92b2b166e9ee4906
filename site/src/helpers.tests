import test_tabs { BrowserTab, css }

pub fn row_titles(tab: BrowserTab) -> List<Text> { tab.texts(css(".summary strong")) }

pub fn open_row(tab: BrowserTab, title: Str) { tab.click(css(".summary", showing: title)) }
