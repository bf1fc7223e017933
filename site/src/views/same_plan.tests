// What she's told of a second line, once its purchase explains another.
import test_tabs { BrowserTab, css }
import ../steps { add_purchase, contest, deny_everything, heading, letter_says, tab_with }

with test_tabs

const third = "12/11/2026 MAGALU 03/10 100,00"
const fridge = "Geladeira Magalu"

fn open_row(tab: BrowserTab, row: Int) {
  if tab.is_visible("All charges") { tab.click("All charges") }
  tab.click(css("tbody tr[aria-rowindex='{row + 1}'] button"))
}

// She confirms the purchase for the first line, and denies the second.
fn at_the_second(lines: [Str], what: Str, price: Str) -> BrowserTab {
  tab = tab_with(lines.join("\n"))
  open_row(tab, 1)
  for step in ["Yes, I have it", "Keep looking"] { tab.click(step) }
  add_purchase(tab, what, price)
  for step in ["Take a look", "Yes, that's it"] { tab.click(step) }
  open_row(tab, 2)
  tab.click("Keep looking")
  deny_everything(tab)
  tab
}

fn is_told(tab: BrowserTab, words: Str) -> Bool { tab.has_text(css(".near-misses"), words) }

test "there's nothing to dispute in another month, with interest or with the odd centavos" {
  set_time_limit(120s)
  (first, second, price) = each(
    (third, "12/12/2026 MAGALU 04/10 100,00", "1.000,00"),
    ("12/11/2026 MAGALU 03/10 112,00", "12/12/2026 MAGALU 04/10 112,00", "1.000,00"),
    ("12/12/2026 MAGALU 02/03 33,33", "12/11/2026 MAGALU 01/03 33,34", "100,00"),
  )
  expect is_told(at_the_second([first, second], fridge, price), "nothing to dispute")
}

test "an installment that's billed again is pointed out, whichever letter it gets" {
  set_time_limit(120s)
  (date, headline) = each(
    ("12/12/2026", "Nothing you remember explains it."),
    ("13/11/2026", "It looks as if you were charged twice."),
    ("12/11/2026", "It looks as if you were charged twice."),
  )
  tab = at_the_second([third, "{date} MAGALU 03/10 100,00"], fridge, "1.000,00")
  expect is_told(tab, "Installment 3 has already been billed") and heading(tab) == headline
  expect not is_told(tab, "nothing to dispute")
}

test "an installment is pointed out as billed once she has recognized a line just like it" {
  set_time_limit(120s)
  fourth = "12/12/2026 MAGALU 04/10 100,00"
  tab = at_the_second([third, fourth, fourth], fridge, "1.000,00")
  open_row(tab, 3)
  tab.click("I know this charge, and it's right")
  open_row(tab, 2)
  expect is_told(tab, "Installment 4 has already been billed")
  expect not is_told(tab, "nothing to dispute")
}

test "a line with no mark is to be checked against her plan" {
  set_time_limit(120s)
  tab = at_the_second([third, "12/12/2026 MAGALU 100,00"], fridge, "1.000,00")
  expect is_told(
    tab,
    "Check this line against your plan, and recognize it only if it's a month that you haven't paid.",
  )
  expect not is_told(tab, "nothing to dispute")
}

test "a higher installment is pointed out, and can be contested as she's told" {
  set_time_limit(120s)
  tab = at_the_second([third, "12/12/2026 MAGALU 04/10 400,00"], fridge, "1.000,00")
  expect is_told(tab, "an estimated R$ 300,00 higher")
  expect is_told(tab, "To contest it, reopen that line and mark it as recognized")
  expect not is_told(tab, "nothing to dispute")

  open_row(tab, 1)
  for step in ["Reopen this charge", "The name", "I know this charge, and it's right"] {
    tab.click(step)
  }

  open_row(tab, 2)
  contest(tab)
  expect letter_says(tab, "o estorno de R$ 300,00")
}

test "an installment of a price that was billed whole is pointed out" {
  set_time_limit(120s)
  lines = ["12/11/2026 MAGALU 1.000,00", "12/12/2026 MAGALU 02/10 100,00"]
  tab = at_the_second(lines, "Geladeira", "1.000,00")
  expect is_told(tab, "The whole price has already been billed")
  expect not is_told(tab, "nothing to dispute")
}
