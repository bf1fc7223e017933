import ./helpers { charge_of, day, in_dollars, line, paid, today }

// Charge 1 is for R$ 50,00.
fn begun() -> Interview {
  var interview = Interview { card: :at_hand, open_charge: 1 }
  _ = interview.add_charges([charge_of(5000)])
  interview
}

test "the card is asked about first, and then each topic in turn" {
  var interview = Interview { ..begun(), card: :unasked }
  expect interview.step(1) == :ask_card
  interview.card = :at_hand
  for topic in Topic.all {
    expect interview.step(1) == :ask(topic)
    interview.finish_topic(1, topic)
  }

  expect interview.step(1) == :unexplained
}

test "a late yes to the first question doesn't undo a report" (reply: Reply?) {
  var interview = Interview()
  interview.report_card_missing(:own)
  if reply is some(given) { interview.answer_advice(:own, given) }
  card = copy interview.card
  interview.confirm_card_at_hand()
  expect interview.card == card
}

test "leads wait for the end of a topic, and come one at a time" {
  var interview = begun()
  interview.finish_topic(1, :shop_name)
  for amount in [4500, 5000] { expect interview.save_payment([1], paid(0, amount), true) }
  expect interview.step(1) == :ask(:purchases)

  interview.finish_topic(1, :purchases)
  for amount in [5000, 4500] {
    :confirm(lead) = interview.step(1) else panic("there's a lead to confirm")
    expect lead.subtotal() == amount
    interview.reject(1, lead)
  }

  expect interview.step(1) == :ask(:cardholders)
  interview.restore_leads(1)
  expect interview.step(1) is :confirm(_)
}

test "a payment that's remembered later brings an unexplained charge back" {
  var interview = begun()
  interview.answer_trials(1, :ruled_out)
  interview.book.remember(paid(0, 5000))
  expect interview.step(1) is :confirm(_)
}

test "a payment that explains one charge isn't a lead for another" {
  var interview = begun()
  _ = interview.add_charges([charge_of(5000, name: "OUTRA")])
  interview.book.remember(paid(0, 5000))
  expect interview.open_leads(2).size == 1
  expect interview.book.settle(1, :confirmed(interview.open_leads(1)[0]))
  expect interview.open_leads(2).is_empty()
}

test "a line that's pasted again isn't added, but one that's printed twice is" {
  var interview = begun()
  expect interview.add_charges([charge_of(5000)]) == 0
  expect interview.add_charges([charge_of(5000), charge_of(5000), charge_of(100)]) == 2
}

test "removing the open charge leaves its interview" {
  var interview = begun()
  interview.remove_charge(1)
  expect interview.screen() == :paste
}

test "a finished interview is still finished when it's loaded" {
  var interview = begun()
  interview.answer_trials(1, :ruled_out)
  expect json.try_decode<Interview>(json.encode(interview)) == interview
}

test "a save from before there were estimates that depart from a plan still opens" {
  saved = [
    `{"book":{"charges":[[1,{"date":"2026-12-12","name":"LOJA 02/03","amount":3334,`,
    `"slot":{"number":2,"count":3}}],[2,{"date":"2026-12-12","name":"LOJA","amount":9460}]],`,
    `"payments":[[3,{"id":3,"what":"Order 0","amount":10000,"is_rough":false,`,
    `"split":"unknown","source":"own"}],[4,{"id":4,"what":"Order 0","amount":8600,`,
    `"is_rough":false,"split":"unknown","source":"own"}]],"findings":[[1,`,
    `{"confirmed":{"charge":{"date":"2026-12-12","name":"LOJA 02/03","amount":3334,`,
    `"slot":{"number":2,"count":3}},"payments":[{"id":3,"what":"Order 0","amount":10000,`,
    `"is_rough":false,"split":"unknown","source":"own"}],"theory":{"installment":{"number":2,`,
    `"count":3}}}}],[2,{"contested":{"charge":{"date":"2026-12-12","name":"LOJA",`,
    `"amount":9460},"payments":[{"id":4,"what":"Order 0","amount":8600,"is_rough":false,`,
    `"split":"unknown","source":"own"}],"theory":{"tip":10}}}]],"next_id":5},"card":"at_hand",`,
    `"other_card":"unasked","answers":[[1,{"topic":null,"is_checking_leads":true,`,
    `"rejected":[],"cardholders":"not_asked","trials":"unsure"}]],"is_example":false}`,
  ].join("")
  interview = json.try_decode<Interview>(saved) else panic("the save wasn't read")
  expect interview.step(1) is :settled(:confirmed(lead)) and lead.gap() == 1
  expect interview.step(2) is :settled(:contested(lead)) and lead.theory == :tip(10)
  expect interview.screen() == :statement and interview.last_had_card is none
}

test "a save from before `other_price` had that name still opens, and is written as it was" {
  charge = `{"date":"2026-12-10","name":"MAGALU","amount":17000}`
  payment =
    `{"id":2,"what":"Magalu","amount":10000,"is_rough":false,"split":"unknown","source":"own"}`
  finding = [
    `{"contested":{"charge":`,
    charge,
    `,"payments":[`,
    payment,
    `],"theory":"same_name"}}`,
  ].join("")
  saved = [
    `{"charges":[[1,`,
    charge,
    `]],"payments":[[2,`,
    payment,
    `]],"findings":[[1,`,
    finding,
    `]],"next_id":3}`,
  ].join("")
  book = json.try_decode<Casebook>(saved) else panic("the save wasn't read")
  expect book.findings.get(1) is some(:contested(lead)) and lead.theory == :other_price
  expect json.encode(book) == saved
}

test "the day that she last had the card may be today, but only while her own card is lost" {
  var interview = begun()
  interview.report_card_missing(:other)
  expect not interview.set_last_had_card(today(), today())
  interview.report_card_missing(:own)
  interview.answer_advice(:own, :has_blocked)
  expect interview.set_last_had_card(today(), today())
  expect not interview.set_last_had_card(day("2027-01-09"), today())

  interview.answer_advice(:other, :has_found)
  interview.report_card_missing(:own)
  expect interview.last_had_card == today()
  interview.answer_advice(:own, :has_found)
  expect interview.last_had_card is none
}

test "the day only outlasts the example if the missing card does" (is_blocked: Bool) {
  var interview = Interview { card: if is_blocked { :blocked } else { :not_yet_blocked } }
  expect interview.set_last_had_card(today(), today())
  interview.start_example(Casebook())
  expect interview.last_had_card == today()
  interview.leave_example()
  expect (interview.last_had_card is none) == is_blocked
}

// Every question about line 1 has been answered, and she has come to its first lead.
fn at_lead(text: Str, payments: [Payment]) -> Interview {
  var interview = Interview { card: :at_hand, open_charge: 1 }
  _ = interview.add_charges([line(text)])
  for payment in payments { interview.book.remember(payment) }
  interview.answer_trials(1, :ruled_out)
  interview
}

fn named() -> Payment { Payment { ..paid(0, 10_000), what: "Magalu" } }

fn correct(edit interview: Interview, text: Str) -> Corrected {
  was = copy interview.book.charges[1]
  interview.correct_charge(1, was, line(text))
}

test "a lead stays ruled out, though a correction changes its sum" {
  cases: List<(Str, Str, List<Payment>)> = [
    ("10/12 BAR 110,00", "11/12 ZECA 115,00", [paid(0, 10_000)]),
    ("10/12 BAR 100,00", "10/12 MAGALU 170,00", [named()]),
    ("10/12 BAR 100,00", "10/12 BAR 03/10 100,00", [paid(0, 10_000)]),
    ("10/12 BAR 100,00", "09/12 BAR 100,00", [paid(0, 3000), paid(0, 7000)]),
    ("10/12 LOJA 03/10 100,00", "10/12 LOJA 04/10 110,00", [paid(0, 100_000)]),
    ("10/12 LOJA 100,00", "10/12 LOJA 04/10 100,00", [paid(0, 100_000)]),
    ("10/12 APP 59,00", "10/12 APP USD 10,00 61,00", [in_dollars(0, 1000)]),
  ]
  for (was, now, payments) in cases {
    var interview = at_lead(was, payments)
    interview.reject(1, interview.open_leads(1)[0])
    for text in [now, was] {
      expect correct(edit interview, text) == :saved
      expect interview.leads(1).size == 1 and interview.step(1) == :unexplained
    }
  }
}

test "a lead that's new after a correction comes before the letter" {
  for (was, now) in [
    ("10/12 BAR 110,00", "10/12 BAR 100,00"),
    ("10/12 BAR 100,00", "10/12 BAR 110,00"),
    ("10/12 MAGALU 170,00", "10/12 MAGALU 100,00"),
    ("10/12 LOJA 03/10 11,00", "10/12 LOJA 03/10 10,00"),
    ("10/12 LOJA 03/10 10,00", "10/12 LOJA 03/05 20,00"),
  ] {
    var interview = at_lead(was, [named()])
    interview.reject(1, interview.open_leads(1)[0])
    expect interview.step(1) == :unexplained
    expect correct(edit interview, now) == :saved
    expect interview.step(1) is :confirm(lead) and lead.charge == line(now)
  }
}

test "an overcharge that's corrected away goes to its lead or her purchases, and not to a letter" {
  var interview = at_lead("10/12 BAR 110,00", [paid(0, 10_000)])
  interview.book.settle(1, :contested(interview.open_leads(1)[0]))
  if each(true, false) {
    expect correct(edit interview, "10/12 BAR 100,00") == :reopened
    expect interview.step(1) is :confirm(lead) and lead.grade() == :exact
  } else {
    expect correct(edit interview, "10/12 BAR 90,00") == :reopened
    expect interview.step(1) == :ask(:purchases)
  }

  expect interview.answers_for(1).trials == :ruled_out
}

test "a correction changes nothing if it's empty, or its line has changed or gone" {
  var interview = at_lead("10/12 BAR 110,00", [paid(0, 10_000)])
  interview.book.settle(1, :contested(interview.open_leads(1)[0]))
  saved = json.encode(interview)
  expect correct(edit interview, "10/12 BAR 110,00") == :saved
  for id in [1, 9] {
    expect interview.correct_charge(id, charge_of(100), charge_of(200)) == :out_of_date
  }

  expect json.encode(interview) == saved
}

test "a corrected line isn't added again, as it was pasted or as it is now" {
  (pasted, now) = ("12/12 STEAM 286,00 50,00", "12/12 STEAM USD 50,00 286,00")
  var interview = at_lead(pasted, [])
  for text in ["12/12 STEAM 50,00", now] { expect correct(edit interview, text) == :saved }
  interview = json.decode<Interview>(json.encode(interview))
  for text in [pasted, now] { expect interview.add_charges([line(text)]) == 0 }
  expect interview.book.charges.values() == [line(now)]

  if each(true, false) {
    expect interview.add_charges([line(pasted), line(pasted)]) == 1
  } else {
    interview.remove_charge(1)
    expect not json.encode(interview).contains("STEAM")
  }
}
