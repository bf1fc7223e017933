import test_tabs { css }
import ../steps { look_into, tab_with }

with test_tabs

test "finding another cardholder's card doesn't say that hers has turned up" {
  set_time_limit(120s)
  tab = tab_with("12/12/2026 LOJA 10,00")
  tab.click("My card is missing")
  tab.click("I can't block it yet")
  look_into(tab, "LOJA")
  for step in [
    "That's all I remember", "Their card is missing", "It isn't missing after all",
    "I haven't asked yet", "I'm not sure",
  ] {
    tab.click(step)
  }

  expect tab.count(css(".notice.urgent")) == 1
  expect tab.has_text(css(".letter pre"), "o bloqueio imediato")
  expect not tab.has_text(css(".letter pre"), "O cartão está comigo")
}
