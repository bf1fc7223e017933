// The example in README.md, step by step. Change the two together.
import test_tabs { css }
import ../steps { add_purchase, heading, tab_with }

with test_tabs

test "the README's example ends with an explanation and a letter" {
  set_time_limit(120s)
  tab = tab_with("12/12/2026 PAG*JRSILVA 03/10 189,99\n14/12/2026 TRX DIGITAL 347,15")
  for step in ["PAG*JRSILVA 03/10", "Yes, I have it", "Keep looking"] { tab.click(step) }
  add_purchase(tab, "Fridge", "1.899,97")
  tab.click("That's all I remember")
  expect heading(tab) == "Installment 3 of 10 for “Fridge”"
  expect tab.texts(css(".stamp")) == ["Exact match"]
  expect tab.texts(css("figcaption")) == ["R$ 190,06 + 9 × R$ 189,99 = R$ 1.899,97"]
  tab.click("Yes, that's it")
  expect heading(tab) == "Mystery solved."

  for step in [
    "Back to my statement", "TRX DIGITAL", "Keep looking", "That's all I remember",
    "Nobody else uses it", "It isn't a trial of mine", "English", "Copy the letter",
  ] {
    tab.click(step)
  }

  expect tab.copied() == """
    To: [your bank]
    Subject: dispute of a charge on the card ending in [last 4 digits]

    I dispute this line of my statement:
    Description: TRX DIGITAL
    Date: 14 Dec 2026
    Amount charged: R$ 347,15
    Amount disputed: R$ 347,15

    I have checked the purchases that I remember, and I don't recognize this charge. I have the card with me. Nobody else uses the card. The charge doesn't match any free trial or subscription that I signed up for.

    I ask for:
    - a refund of R$ 347,15, and of any fees on that amount;
    - the amount to be suspended during the review;
    - a case number and a written reply.

    Sincerely,
    [your name]
    """
}
