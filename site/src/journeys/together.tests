// Several lines in one interview, from ticking them to their letters.
import test_tabs { BrowserTab, css, open_tab }
import ../steps { add_purchase, heading, letter_after, letter_says, statuses, tab_with, tick }

with test_tabs

const bar_and_shop = "10/12/2026 BAR DO ZE 110,00\n12/12/2026 MP*LOJA 100,00"
const two_alike = "10/12/2026 PAG*ADEGA24H 189,00\n10/12/2026 PAG*ADEGA24H 189,00"

// With the card at hand, she has come to the question about the name.
fn begun(lines: Str, rows: [Int]) -> BrowserTab {
  tab = tab_with(lines)
  tick(tab, rows)
  tab.click("Look into them together")
  expect heading(tab) == "Do you have the card with you?"
  tab.click("Yes, I have it")
  tab
}

fn in_view(tab: BrowserTab) -> List<Text> { tab.texts(css(".slips strong, .slip-name")) }

test "an exact match comes before an older line's estimate, which a yes takes away" {
  set_time_limit(120s)
  tab = begun(bar_and_shop, [1, 2])
  tab.click("Keep looking")
  add_purchase(tab, "Livro", "100,00")
  expect tab.is_visible("2 leads found")
  expect tab.texts(css(".checks dd")) == ["exact", "no match", "no match", "estimate", "no match"]
  tab.click("That's all I remember")
  expect in_view(tab) == ["MP*LOJA"] and tab.texts(css(".stamp")) == ["Exact match"]
  expect tab.is_visible("A lead, with 1 more to come")

  if each(false, true) {
    tab.click("No, that's not it")
    expect in_view(tab) == ["BAR DO ZE"] and tab.texts(css(".stamp")) == ["Estimate"]
    expect tab.has_text(css(".sum"), "A tip of 10%")
    return
  }

  tab.click("Yes, that's it")
  expect heading(tab) == "Does anyone else use this card?" and in_view(tab) == ["BAR DO ZE"]
  tab.click("Nobody else uses it")
  tab.click("It isn't a trial of mine")
  expect heading(tab) == "Nothing you remember explains it."
  expect letter_says(tab, "Descrição: BAR DO ZE") and letter_says(tab, "o estorno de R$ 110,00")
  tab.click("Back to my statement")
  expect statuses(tab) == ["Dispute drafted", "Explained exactly"]
  expect not tab.is_visible("Read the joint letter") and tab.count(css(".tick")) == 0
}

test "a purchase that's confirmed for one of two equal lines makes the other a duplicate" {
  set_time_limit(120s)
  tab = begun("{two_alike}\n12/12/2026 POSTO AVENIDA 199,90", [1, 2, 3])
  tab.click("Keep looking")
  add_purchase(tab, "Vinho", "189,00")
  tab.click("That's all I remember")
  expect tab.is_visible("1 of the 3 that you ticked")
  tab.click("Yes, that's it")
  expect in_view(tab) == ["PAG*ADEGA24H", "POSTO AVENIDA"]
  expect tab.has_text(css(".near-misses"), "PAG*ADEGA24H, 10 Dec 2026: “Vinho” would fit")
  tab.click("Nobody else uses it")
  tab.click("It isn't a trial of mine")

  expect letter_after(tab, "Descrição: ") == ["PAG*ADEGA24H", "POSTO AVENIDA"]
  expect letter_says(tab, "Valor contestado: R$ 189,00\nHá outro lançamento")
  expect letter_says(tab, "Valor contestado: R$ 199,90\nConferi as compras")
  expect letter_says(tab, "o estorno de R$ 388,90")
  tab.click("Back to my statement")
  expect statuses(tab) == ["Explained exactly", "Dispute drafted", "Dispute drafted"]
}

test "a double click on one line's lead doesn't answer the same lead for the next" {
  set_time_limit(120s)
  tab = begun(two_alike, [1, 2])
  tab.click("Keep looking")
  add_purchase(tab, "Vinho", "189,00")
  tab.click("Take a look")
  tab.double_click("No, that's not it")
  expect tab.is_visible("2 of the 2 that you ticked") and tab.is_visible("No, that's not it")
}

test "neither a reload nor the advice loses her place, and a later line isn't in the letter" {
  set_time_limit(120s)
  tab = begun(bar_and_shop, [1, 2])
  tab.click("Keep looking")
  tab.click("That's all I remember")
  tab.reload()
  question = "Does anyone else use this card?"
  both: List<Text> = ["BAR DO ZE", "MP*LOJA"]
  expect heading(tab) == question and in_view(tab) == both
  tab.click("My card is missing")
  expect heading(tab) == "Block the card now."
  tab.click("I can't block it yet")
  expect heading(tab) == question and in_view(tab) == both
  tab.click("Nobody else uses it")
  tab.click("It isn't a trial of mine")
  expect letter_says(tab, "o estorno de R$ 210,00")
  expect letter_after(tab, "- o bloqueio imediato").size == 1

  tab.click("Back to my statement")
  tab.click("Add lines")
  tab.type("Lines from your statement", "11/12/2026 FARMACIA 30,00")
  tab.click("Read these lines")
  expect statuses(tab) == ["Dispute drafted", "Dispute drafted", "Not looked into"]
  tab.click("Read the joint letter")
  expect letter_after(tab, "Descrição: ") == both
}

test "each line has its own clues, and one that she recognizes drops out" {
  set_time_limit(120s)
  tab = begun("{bar_and_shop}\n09/12/2026 PAG*JR 03/10 5,00\n13/12/2026 OUTRA 1,00", [1, 2, 3])
  expect in_view(tab) == ["PAG*JR 03/10", "BAR DO ZE", "MP*LOJA"]
  expect [1, 2, 3].map(row => tab.count(css(".lines > li:nth-child({row}) .clues li"))) == [2, 0, 1]
  tab.click("I know this charge, and it's right: BAR DO ZE")
  expect in_view(tab) == ["PAG*JR 03/10", "MP*LOJA"]
  tab.click("I know this charge, and it's right: MP*LOJA")
  tab.click("I know this charge, and it's right")
  expect statuses(tab) == List<Text>.filled(3, "You recognized it") + ["Not looked into"]
}

test "a contested line drops out, and isn't given the later answers" {
  set_time_limit(120s)
  tab = begun("10/12/2026 BAR DO ZE 110,00\n12/12/2026 TRX 7,77", [1, 2])
  tab.click("Keep looking")
  add_purchase(tab, "Jantar", "100,00")
  for step in [
    "That's all I remember",
    "It's mine, but I was overcharged",
    "Nobody else uses it",
    "It isn't a trial of mine",
  ] {
    tab.click(step)
  }

  expect letter_says(tab, "o estorno de R$ 17,77")
  expect letter_after(tab, "Quanto a").map(rest => rest.cut(':').0[..])
    == ["o lançamento 2", "o lançamento 2"]
  for step in ["Open line 1", "Reopen this charge", "No, that's not it"] { tab.click(step) }
  expect heading(tab) == "Does anyone else use this card?"
}

test "she can go back to a question for all the lines, or leave and go on with one" {
  set_time_limit(120s)
  tab = begun(bar_and_shop, [1, 2])
  for step in ["Keep looking", "That's all I remember", "Nobody else uses it", "Cardholders"] {
    tab.click(step)
  }

  expect tab.is_visible("Your answer counts for each of these 2 lines.")
  for step in ["I asked, and it isn't theirs", "All charges", "MP*LOJA", "I'm not sure"] {
    tab.click(step)
  }

  expect letter_says(tab, "Consultei") and not letter_says(tab, "Ninguém mais")
  tab.click("Back to my statement")
  expect statuses(tab) == ["In progress", "Dispute drafted"]
}

test "ticks can be taken back, outlast the advice, and go with everything else" {
  set_time_limit(120s)
  tab = tab_with(bar_and_shop)
  tick(tab, [1, 2, 1])
  tab.click("My card is missing")
  tab.click("I've blocked it")
  expect tab.is_visible("1 ticked") and tab.is_checked("Tick MP*LOJA, 12 Dec 2026")
  tab.click("Erase everything")
  tab.click("Erase")
  tab.type("Lines from your statement", bar_and_shop)
  tab.click("Read these lines")
  expect tab.count(css(".tick input")) == 2 and tab.count(css(".tick input:checked")) == 0
}

test "two tabs share one interview, and each can answer" {
  set_time_limit(120s)
  first = begun(bar_and_shop, [1, 2])
  second = open_tab("/")
  second.click("Keep looking")
  first.click("That's all I remember")
  second.click("Nobody else uses it")
  first.click("I'm not sure")
  expect [heading(first), heading(second)] == List<Text>.filled(2, "One letter for 2 charges.")
}

test "on a phone she can tick lines by touch, and each screen fits" {
  set_time_limit(120s)
  tab = test_tabs.open_blank_tab()
  tab.add_touch_screen()
  tab.resize(360, 700)
  tab.visit("/")
  tab.click("Try an example")
  for name in ["MP*3PRODUTOS", "EBN*XSOLLA", "TRX DIGITAL"] {
    tab.tap(css("input[aria-label^='Tick {name}']"))
  }

  for step in [
    "Look into them together", "Yes, I have it", "Keep looking", "That's all I remember",
    "Yes, that's it", "No, that's not it", "I haven't asked yet", "I'm not sure",
  ] {
    tab.click(step)
    expect not tab.overflows_horizontally(css("html")) and tab.is_focused(css("h1"))
    expect 0.0 <= tab.bounding_box(css("h1")).y < 600.0
  }

  expect heading(tab) == "One letter for 2 charges."
}

test "on a phone, each question's heading is in sight below a long run of lines" {
  set_time_limit(120s)
  rows = List.filled_by(12, at => at + 1)
  tab = begun(rows.map(row => "{row}/12/2026 LOJA {row},00").join("\n"), rows)
  tab.resize(360, 700)
  for step in ["Keep looking", "That's all I remember", "Nobody else uses it"] {
    tab.click(step)
    expect in_view(tab).size == 12 and 0.0 <= tab.bounding_box(css("h1")).y < 640.0
  }
}

test "clicking at random among several lines never breaks the page" {
  set_time_limit(120s)
  tab = open_tab("/")
  tab.click("Try an example")
  tick(tab, [1, 2, 3, 6])
  tab.click("Look into them together")
  tab.run_random_steps(80)
}
