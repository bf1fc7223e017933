import test_tabs { BrowserTab, css }
import ../rules/helpers { charge_of }
import ../rules/interview { Interview }
import ../steps { look_into, tab_holding, tab_with }

with test_tabs

test "finding another cardholder's card doesn't say that hers has turned up" {
  set_time_limit(120s)
  tab = tab_with("12/12/2026 LOJA 10,00")
  tab.click("My card is missing")
  tab.click("I can't block it yet")
  look_into(tab, "LOJA")
  for step in [
    "That's all I remember", "Their card is missing", "It isn't missing after all",
    "I haven't asked yet", "I'm not sure",
  ] {
    tab.click(step)
  }

  expect tab.count(css(".notice.urgent")) == 1
  expect tab.has_text(css(".letter pre"), "o bloqueio imediato")
  expect not tab.has_text(css(".letter pre"), "O cartão está comigo")
}

type Whose = hers | theirs
type Answer = blocked | not_yet | found

table button_for(answer: Answer) -> Str {
  :blocked => "I've blocked it"
  :not_yet => "I can't block it yet"
  :found   => "It isn't missing after all"
}

// She has her card, and has reached the question about other cardholders.
fn at_cardholders() -> BrowserTab {
  var interview = Interview()
  interview.confirm_card_at_hand()
  _ = interview.add_charges([charge_of(1000)])
  interview.open_charge = 1
  interview.finish_topic(1, :purchases)
  tab_holding(interview)
}

test "the warnings and the letter follow the last word about each card" {
  set_time_limit(120s)
  (hers, theirs) = (Answer.all[each(0..3)], Answer.all[each(0..3)])
  tab = at_cardholders()
  var last = Map<Whose, Answer>()
  for (whose, answer) in [
    (Whose.theirs, Answer.not_yet),
    (Whose.hers, hers),
    (Whose.theirs, theirs),
  ] {
    tab.click(if whose == :hers { "My card is missing" } else { "Their card is missing" })
    tab.click(button_for(answer))
    last[whose] = answer
    expect tab.count(css(".notice.urgent")) == last.count((_, said) => said == :not_yet)
  }

  is_theirs_lost = last.get(:theirs) is some(:blocked | :not_yet)
  expect tab.is_visible("Nobody else uses it") == not is_theirs_lost
  tab.click("I haven't asked yet")
  tab.click("I'm not sure")

  is_any_lost = last.any((_, said) => said != :found)
  is_any_unblocked = last.any((_, said) => said == :not_yet)
  for (words, is_true) in [
    ("O cartão está comigo", not is_any_lost),
    ("Um cartão desta conta foi perdido", is_any_lost),
    ("Já fiz o bloqueio", is_any_lost and not is_any_unblocked),
    ("o bloqueio imediato", is_any_unblocked),
  ] {
    expect tab.has_text(css(".letter pre"), words) == is_true
  }
}

test "each warning says whose card it is, and leads back to the advice for that card" {
  set_time_limit(120s)
  tab = at_cardholders()
  for step in [
    "Their card is missing",
    "I can't block it yet",
    "My card is missing",
    "I can't block it yet",
    "How to block theirs",
  ] {
    tab.click(step)
  }

  expect tab.is_visible("Another cardholder's card")
  tab.click("I've blocked it")
  expect tab.texts(css(".notice strong")) == ["Your missing card still isn't blocked."]
}

const erase_detail = "Your statement lines, the payments you remembered and your drafts will be removed from this browser."
const erase_warning = "The warning about the missing card will go too, so block the card first."

test "erasing says that the warning will go too, just while a missing card is unblocked" {
  set_time_limit(120s)
  whose = each("My card is missing", "Their card is missing")
  tab = at_cardholders()
  stages: List<(List<Text>, Bool)> = [
    ([], false),
    ([whose], true),
    (["I can't block it yet"], true),
    ([whose, "I've blocked it"], false),
  ]
  for (steps, is_unblocked) in stages {
    for step in steps { tab.click(step) }
    tab.click("Erase everything")
    expect tab.is_visible(
      if is_unblocked { "{erase_detail} {erase_warning}" } else { erase_detail }
    )
    tab.click("Cancel")
  }
}
