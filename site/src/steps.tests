// What a person does on the page, for the page tests to share.
import test_tabs { BrowserTab, css, open_tab }

pub fn tab_with(lines: Str) -> BrowserTab {
  tab = open_tab("/")
  tab.type("Lines from your statement", lines)
  tab.click("Read these lines")
  tab
}

pub fn heading(tab: BrowserTab) -> Text { tab.texts(css("h1")).join(" / ") }

pub fn statuses(tab: BrowserTab) -> List<Text> { tab.texts(css("tbody .badge")) }

pub fn totals(tab: BrowserTab) -> List<Text> { tab.texts(css(".totals dd")) }
