import ./charge { Slot }
import ./dispute { Ground }
import ./helpers { day, in_dollars, line, paid }
import ./lead { Grade }

fn first_lead(text: Str, payments: [Payment]) -> Lead { search.find_leads(line(text), payments)[0] }

fn after(lead: Lead, text: Str) -> (Theory, Grade) {
  reworked = confirmed(lead, line(text))
  (reworked.theory, reworked.grade())
}

fn of_ten(number: Int) -> Slot { Slot { number, count: 10 } }

test "a tip is worked back from the corrected amount, for as long as it could be one" {
  tipped = first_lead("10/12 BAR 110,00", [paid(1, 10_000)])
  expect after(tipped, "10/12 BAR 115,00") == (:tip(15), :estimate)
  expect after(tipped, "10/12 BAR 10/12 110,00") == (:tip(10), :estimate)
  expect after(tipped, "10/12 BAR 100,00") == (:as_paid, :exact)
  for amount in ["90,00", "130,00"] {
    expect after(tipped, "10/12 BAR {amount}") == (:other_price, :estimate)
  }
}

test "an exact match that no longer adds up is an estimate, with no tip or plan made up for it" {
  for prices in [List.filled(1, 10_000), List.filled(2, 5000)] {
    whole = first_lead("10/12 BAR 100,00", List.filled_by(prices.size, at => paid(at, prices[at])))
    for amount in ["100,01", "110,00", "50,00"] {
      off = confirmed(whole, line("10/12 BAR {amount}"))
      expect (off.theory, off.grade()) == (:other_price, :estimate)
      expect confirmed(off, whole.charge) == whole
    }

    expect after(whole, "10/12 BAR 03/10 100,00") == (:same_price, :estimate)
    expect after(whole, "10/12 BAR 03/10 10,00") == (:installment(of_ten(3)), :exact)
  }
}

test "a plan follows the corrected mark" {
  plan = first_lead("10/12 LOJA 03/10 100,00", [paid(1, 100_003)])
  expect after(plan, "10/12 LOJA 04/10 100,00") == (:installment(of_ten(4)), :exact)
  expect after(plan, "10/12 LOJA 01/10 100,00") == (:installment(of_ten(1)), :estimate)
  expect after(plan, "10/12 LOJA 03/10 900,00") == (:near_installment(of_ten(3)), :estimate)
  expect after(plan, "10/12 LOJA 03/12 100,00")
    == (:near_installment(Slot { number: 3, count: 12 }), :estimate)
  expect after(plan, "10/12 LOJA 100,00") == (:installment(of_ten(3)), :exact)
  expect after(plan, "10/12 LOJA 100,03") == (:installment(of_ten(1)), :exact)
  expect after(plan, "10/12 LOJA 900,00") == (:other_price, :estimate)
}

test "an unmarked installment's number follows the corrected date" {
  plan = first_lead("10/12 LOJA 100,00", [Payment { ..paid(1, 100_000), date: day("2026-08-10") }])
  expect plan.theory == :installment(of_ten(5))
  expect after(plan, "10/10 LOJA 100,00") == (:installment(of_ten(3)), :exact)
}

test "a foreign price stays converted, and is divided by a new mark" {
  abroad = first_lead("10/12 APP 592,00", [in_dollars(1, 10_000)])
  expect after(abroad, "10/12 APP 550,00") == (:converted, :estimate)
  expect after(abroad, "10/12 APP 02/10 59,20") == (:near_installment(of_ten(2)), :estimate)
}

fn ground_after(lead: Lead, text: Str) -> Ground? {
  dispute.ground_against(try contested(lead, line(text)))
}

test "an overcharge is kept just while there's something to ask back" {
  tipped = first_lead("10/12 BAR 110,00", [paid(1, 10_000)])
  expect ground_after(tipped, "10/12 BAR 100,01") == :overcharged(10_000)
  expect ground_after(tipped, "10/12 BAR 10/12 900,00") == :overcharged(10_000)
  expect ground_after(tipped, "10/12 BAR 02/10 10,01")
    == :overcharged_installment(10_000, of_ten(2))
  for rest in ["100,00", "90,00", "02/10 10,00", "02/10 100,00"] {
    expect ground_after(tipped, "10/12 BAR {rest}") is none
  }
}

test "above the whole price, a line is an installment just if she gave its mark's count" {
  split = each(
    payment.Split.unknown,
    payment.Split.at_once,
    payment.Split.into(10),
    payment.Split.into(12),
  )
  plan =
    first_lead("10/12 MAGALU 03/10 120,00", [Payment { ..paid(1, 100_000), what: "Magalu", split }])
  kept = contested(plan, line("10/12 MAGALU 03/10 1.200,00")) else panic("it's still too high")
  is_plan = split == :into(10)
  expect (kept.slot() is not none) == is_plan
  expect dispute.ground_against(kept)
    == if is_plan {
      Ground.overcharged_installment(100_000, of_ten(3))
    } else {
      Ground.overcharged(100_000)
    }
}

test "a canceled subscription is contested at any amount" {
  bill = first_lead("10/12 APP 30,00", [Payment { ..paid(1, 3000), source: :trial }])
  for rest in ["3,00", "300,00", "02/10 3,00"] {
    expect ground_after(bill, "10/12 APP {rest}") == :canceled("Order 1")
  }
}

type Choice = Int where 0 <= it <= 5

test "a correction that has no bearing on a sum leaves every kind of lead as it was" (
  is_marked: Bool,
  choices: [(Choice, Choice, Choice); 3],
) {
  charge = line(if is_marked { "10/12 MAGALU 02/03 100,00" } else { "10/12 MAGALU 100,00" })
  var payments = List<Payment>()
  for id, (price, kind, age) in choices {
    var payment = paid(id, [10_000, 9000, 5000, 15_000, 30_002, 28_000][price])
    match kind {
      0 => payment.is_rough = true
      1 | 2 => payment.split = :into(3)
      3 => payment = in_dollars(id, 1700)
      else => {}
    }

    if kind % 2 == 1 { payment.what = "Magalu" }
    if age < 3 { payment.date = charge.date.plus_days(-30 * age) }
    payments.push(payment)
  }

  renamed = Charge { ..charge, name: "{charge.name} SP" }
  for lead in search.find_leads(charge, payments) {
    expect confirmed(lead, renamed) == Lead { ..lead, charge: renamed }
    if dispute.ground_against(lead) is some(ground) {
      expect contested(lead, renamed) is some(kept) and dispute.ground_against(kept) == ground
    }
  }
}
