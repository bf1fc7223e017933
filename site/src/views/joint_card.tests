import json
import test_tabs { BrowserTab, css }
import ../rules/helpers { charge_of, day, paid }
import ../rules/interview { Interview }
import ../rules/payment { Payment }
import ../steps {
  deny_everything, heading, letter_after, letter_says, look_into, tab_holding, tab_with, totals,
}

with test_tabs

const offer = "Read the joint letter"

test "two disputes that were drafted one by one are offered as one letter" {
  set_time_limit(120s)
  tab = tab_with("13/12/2026 DOIS 70,00\n12/12/2026 UM 50,00\n14/12/2026 TRES 1,00")
  for name in ["DOIS", "UM"] {
    expect not tab.is_visible(offer)
    look_into(tab, name)
    deny_everything(tab)
    tab.click("Back to my statement")
  }

  expect totals(tab) == ["R$ 0,00", "R$ 120,00", "R$ 1,00"]
  tab.click(offer)
  tab.reload()
  expect heading(tab) == "One letter for 2 charges."
  expect tab.texts(css(".lede strong")) == ["R$ 120,00"]
  expect tab.is_visible("1 line is still open, and isn't in this letter.")
  expect tab.texts(css(".line-top > b, .printed-line > *"))
    == ["1", "UM", "12 Dec 2026", "R$ 50,00", "2", "DOIS", "13 Dec 2026", "R$ 70,00"]
  expect letter_after(tab, "Descrição: ") == ["UM", "DOIS"]
  tab.click("Download")
  expect tab.downloads().map(file => file.name) == ["contestacao-conjunta.txt"]
  expect tab.downloads()[0].text() == tab.copied()
  tab.click("English")
  expect letter_says(tab, "a refund of R$ 120,00")

  tab.click("Open line 2")
  expect letter_after(tab, "Descrição: ") == ["DOIS"]
  tab.click("I recognize it after all")
  tab.click("Back to my statement")
  expect heading(tab) == "Which charge looks wrong?" and not tab.is_visible(offer)
}

// UM has a near miss, and DOIS has a loose end.
fn two_disputes() -> Interview {
  var interview = Interview()
  interview.confirm_card_at_hand()
  _ = interview.add_charges([charge_of(5000, name: "UM"), charge_of(7000, name: "DOIS")])
  interview.book.remember(Payment { ..paid(0, 5000), date: day("2026-02-12") })
  for id in [1, 2] { interview.answer_cardholders(id, :nobody_else) }
  interview.answer_trials(1, :ruled_out)
  interview.answer_trials(2, :unsure)
  interview.open_joint_letter()
  interview
}

test "each listed line has its own near misses and loose ends, which lead to that line" {
  set_time_limit(120s)
  tab = tab_holding(two_disputes())
  expect tab.is_visible("No line is still open.")
  expect tab.count(css(".clues li")) == 2
  expect tab.has_text(css(".lines > li:first-child .near-misses"), "the dates don't fit")
  expect tab.has_text(css(".lines > li:last-child .loose-ends"), "weren't sure about free trials")
  expect letter_says(tab, "Quanto ao lançamento 1: A cobrança não corresponde")

  tab.click("Go back to trials")
  expect tab.texts(css(".slip-name")) == ["DOIS"]
  for step in ["It isn't a trial of mine", "Back to my statement", offer] { tab.click(step) }
  expect tab.count(css(".loose-ends li")) == 0
  expect letter_says(tab, "Quanto aos lançamentos 1 e 2: As cobranças não correspondem")
}

test "the joint letter gives way to the statement if another tab leaves one dispute" {
  var interview = two_disputes()
  tab = tab_holding(interview)
  interview.book.settle(1, :recognized)
  tab.store(:local, "interview", json.encode(interview))
  expect heading(tab) == "Every charge has an answer." and not tab.is_visible(offer)
}

test "a line's own letter says to send only one just while there's a joint letter" {
  set_time_limit(120s)
  warning = "The joint letter has this line too. Send only one of the two letters."
  tab = tab_holding(two_disputes())
  expect not tab.is_visible(warning)
  tab.click("Open line 2")
  expect tab.is_visible(warning)
  for step in ["I recognize it after all", "Back to my statement", "UM"] { tab.click(step) }
  expect letter_says(tab, "Descrição: UM") and not tab.is_visible(warning)
}
