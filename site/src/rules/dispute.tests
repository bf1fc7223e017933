import ./helpers { charge_of, day, in_dollars, paid }
import ./letter
import ./payment { Payment }

// The interview about charge 1 has run out of questions.
fn finished(charges: [Charge]) -> Interview {
  var interview = Interview()
  interview.confirm_card_at_hand()
  _ = interview.add_charges(charges)
  interview.answer_trials(1, :unsure)
  interview
}

test "there's no dispute while a question or a lead is open, or once the charge is explained" {
  var interview = finished([charge_of(5000), charge_of(100)])
  expect dispute_for(interview, 1)?.ground == :unrecognized
  expect dispute_for(interview, 2) is none

  interview.book.remember(paid(0, 5000))
  expect dispute_for(interview, 1) is none
  interview.book.settle(1, :recognized)
  expect dispute_for(interview, 1) is none
}

test "a line is a duplicate only if its twin is accounted for, and is days away" {
  var interview = finished([charge_of(5000), charge_of(5000)])
  expect dispute_for(interview, 1)?.ground == :unrecognized
  interview.book.settle(2, :recognized)
  expect dispute_for(interview, 1)?.ground == :duplicate(charge_of(5000))

  for other in [
    Charge { ..charge_of(5000), date: day("2026-11-12") },
    charge_of(5001),
    charge_of(5000, name: "OUTRA"),
  ] {
    interview = finished([charge_of(5000), other])
    interview.book.settle(2, :recognized)
    expect dispute_for(interview, 1)?.ground == :unrecognized
  }
}

test "a third line's letter doesn't deny one of the two purchases that she has accepted" {
  var interview = finished([charge_of(800), charge_of(800), charge_of(800)])
  for id in [2, 3] { interview.book.settle(id, :recognized) }
  drafted = dispute_for(interview, 1) else panic("the third line is unexplained")
  expect drafted.ground == :duplicate(charge_of(800))
  expect not letter.write(drafted, letter.Signer {}, :english).contains("only one")
}

test "an overcharge disputes only the difference" {
  var interview = finished([charge_of(9460)])
  interview.book.remember(paid(0, 8600))
  interview.book.settle(1, :contested(interview.open_leads(1)[0]))
  expect dispute_for(interview, 1)?.amount() == 860
}

test "an overcharge isn't worked out from a guess" {
  for payment in [Payment { ..paid(1, 8600), is_rough: true }, in_dollars(1, 8600), paid(1, 9999)] {
    expect ground_against(Lead {
      charge: charge_of(9460),
      payments: [payment],
      theory: :other_price,
    }) is none
  }
}

test "each charge's dispute has that charge's own answers" {
  var interview = finished([charge_of(5000), charge_of(100)])
  interview.answer_cardholders(2, :not_theirs)
  interview.answer_trials(2, :ruled_out)
  expect dispute_for(interview, 1)?.facts == [:card_at_hand]
  expect dispute_for(interview, 2)?.facts == [:card_at_hand, :cardholders_deny, :no_trial]
}

test "a twin may be three days before or after, but not four" {
  for (date, is_duplicate) in [
    ("2026-12-08", false), ("2026-12-09", true), ("2026-12-15", true), ("2026-12-16", false),
  ] {
    var interview = finished([charge_of(5000), Charge { ..charge_of(5000), date: day(date) }])
    interview.book.settle(2, :recognized)
    expect (dispute_for(interview, 1)?.ground is some(:duplicate(_))) == is_duplicate
  }
}

test "an installment is contested above the agreed one, and above the price if she gave its count" {
  // The agreed installment is R$ 33,33, and two centavos more may only be the shop's rounding.
  for (charged, split, asked) in [
    (3000, payment.Split.unknown, 0),
    (3335, :unknown, 0),
    (3336, :unknown, 3),
    (3333, :into(4), 0),
    (3334, :into(4), 1),
    (9999, :at_once, 6666),
    (10_000, :unknown, 0),
    (10_001, :unknown, 0),
    (10_000, :into(3), 0),
    (10_001, :into(3), 6668),
    (10_001, :into(4), 0),
    (10_001, :at_once, 0),
  ] {
    var interview = finished([
      Charge { ..charge_of(charged, name: "MAGALU"), slot: Slot { number: 2, count: 3 } },
    ])
    interview.book.remember(Payment { ..paid(0, 10_000), what: "Magalu", split })
    expect interview.book.settle(1, :contested(interview.open_leads(1)[0])) == (asked > 0)
    expect (dispute_for(interview, 1)?.amount() else 0) == asked
  }
}

test "an installment's overcharge isn't worked out from a guess" {
  slot = Slot { number: 2, count: 3 }
  for payment in [Payment { ..paid(1, 10_000), is_rough: true }, in_dollars(1, 10_000)] {
    for charged in [4000, 25_000] {
      charge = Charge { ..charge_of(charged), slot }
      expect ground_against(Lead { charge, payments: [payment], theory: :near_installment(slot) })
        is none
    }
  }
}

test "an installment that was saved as an overcharge of the whole price asks back all its excess" {
  charge = Charge { ..charge_of(120_000), slot: Slot { number: 3, count: 10 } }
  var interview = finished([charge])
  interview.book.remember(Payment { ..paid(0, 100_000), split: :into(10) })
  saved = Lead { charge, payments: interview.book.free_payments(), theory: :other_price }
  expect interview.book.settle(1, :contested(saved))
  expect dispute_for(interview, 1)?.amount() == 110_000
}
