// What a person does on the page, for the page tests to share.
import json
import test_tabs { BrowserTab, css, open_tab }
import ./rules/interview { Interview }

pub fn tab_with(lines: Str) -> BrowserTab {
  tab = open_tab("/")
  tab.type("Lines from your statement", lines)
  tab.click("Read these lines")
  tab
}

// A tab that opens on a saved interview.
pub fn tab_holding(interview: Interview) -> BrowserTab {
  tab = open_tab("/")
  tab.store(:local, "interview", json.encode(interview))
  tab.reload()
  tab
}

pub fn heading(tab: BrowserTab) -> Text { tab.texts(css("h1")).join(" / ") }

pub fn statuses(tab: BrowserTab) -> List<Text> { tab.texts(css("tbody .badge")) }

pub fn totals(tab: BrowserTab) -> List<Text> { tab.texts(css(".totals dd")) }

// Opens a charge, and answers as far as the question about purchases.
pub fn look_into(tab: BrowserTab, name: Str) {
  if tab.is_visible("All charges") { tab.click("All charges") }
  tab.click(name)
  if tab.is_visible("Yes, I have it") { tab.click("Yes, I have it") }
  tab.click("Keep looking")
}

// Pastes this one line, whose first word is its date and whose last is its amount, and answers as
// far as the question about purchases.
pub fn looking_into(line: Str) -> BrowserTab {
  tab = tab_with(line)
  words = line.words().list()
  look_into(tab, words[1..words.size - 1].join(" "))
  tab
}

// The fields that aren't given are left as the form has them.
pub fn add_purchase(
  tab: BrowserTab,
  what: Str,
  price: Str,
  date: Str = "",
  installments: Str = "",
  currency: Str = "",
) {
  tab.click("Add a purchase")
  tab.type("What was it?", what)
  tab.type("Whole price", price)
  if not date.is_empty() { tab.type("Day you bought it (optional)", date) }
  if not installments.is_empty() { tab.type("Installments", installments) }
  if not currency.is_empty() { tab.type("Currency", currency) }
  tab.click("Save")
}

// Pastes one line and lists these purchases, each with its price. That brings her to the first
// lead, or else to the next question.
pub fn after_listing(line: Str, purchases: [(Str, Str)], installments: Str = "") -> BrowserTab {
  tab = looking_into(line)
  for (what, price) in purchases { add_purchase(tab, what, price, installments: installments) }
  tab.click("That's all I remember")
  tab
}

pub fn contest(tab: BrowserTab) { tab.click("It's mine, but I was overcharged") }

// Answers every question from the one about purchases on, with nothing to add.
pub fn deny_everything(tab: BrowserTab) {
  for answer in ["That's all I remember", "Nobody else uses it", "It isn't a trial of mine"] {
    tab.click(answer)
  }
}

// All that the page has put in the browser's storage.
pub fn stored_text(tab: BrowserTab) -> Text {
  [test_tabs.TabStorageArea.local, :session, :device, :tab, :unsent]
    .flat_map(area => tab.stored_keys(area).filter_map(key => tab.stored(area, key)))
    .join("\n")
}

pub fn letter_says(tab: BrowserTab, words: Str) -> Bool { tab.has_text(css(".letter pre"), words) }

// The rest of each of the letter's lines that starts with these words.
pub fn letter_after(tab: BrowserTab, start: Str) -> List<Text> {
  tab.click("Copy the letter")
  (tab.copied() else "").lines().filter_map(line => line.strip_prefix(start).map(rest => "{rest}"))
}

// Ticks these rows of the statement, which are counted from 1.
pub fn tick(tab: BrowserTab, rows: [Int]) {
  for row in rows {
    tab.click(css("tbody tr[aria-rowindex='{row + 1}'] .tick input"))
  }
}
