import ../helpers { charge_of, in_dollars, line, paid }

test "a line that's pasted again isn't added, but one that's printed twice is" {
  var interview = begun()
  expect interview.add_charges([charge_of(5000)]) == 0
  expect interview.add_charges([charge_of(5000), charge_of(5000), charge_of(100)]) == 2
}

// Every question about line 1 has been answered, and she has come to its first lead.
fn at_lead(text: Str, payments: [Payment]) -> Interview {
  var interview = Interview { card: :at_hand, open_charge: 1 }
  _ = interview.add_charges([line(text)])
  for payment in payments { interview.book.remember(payment) }
  interview.answer_trials(1, :ruled_out)
  interview
}

fn named() -> Payment { Payment { ..paid(0, 10_000), what: "Magalu" } }

fn correct(edit interview: Interview, text: Str) -> Corrected {
  was = copy interview.book.charges[1]
  interview.correct_charge(1, was, line(text))
}

test "a lead stays ruled out, though a correction changes its sum" {
  cases: List<(Str, Str, List<Payment>)> = [
    ("10/12 BAR 110,00", "11/12 ZECA 115,00", [paid(0, 10_000)]),
    ("10/12 BAR 100,00", "10/12 MAGALU 170,00", [named()]),
    ("10/12 BAR 100,00", "10/12 BAR 03/10 100,00", [paid(0, 10_000)]),
    ("10/12 BAR 100,00", "09/12 BAR 100,00", [paid(0, 3000), paid(0, 7000)]),
    ("10/12 LOJA 03/10 100,00", "10/12 LOJA 04/10 110,00", [paid(0, 100_000)]),
    ("10/12 LOJA 100,00", "10/12 LOJA 04/10 100,00", [paid(0, 100_000)]),
    ("10/12 APP 59,00", "10/12 APP USD 10,00 61,00", [in_dollars(0, 1000)]),
  ]
  for (was, now, payments) in cases {
    var interview = at_lead(was, payments)
    interview.reject(1, interview.open_leads(1)[0])
    for text in [now, was] {
      expect correct(edit interview, text) == :saved
      expect interview.leads(1).size == 1 and interview.step(1) == :unexplained
    }
  }
}

test "a lead that's new after a correction comes before the letter" {
  for (was, now) in [
    ("10/12 BAR 110,00", "10/12 BAR 100,00"),
    ("10/12 BAR 100,00", "10/12 BAR 110,00"),
    ("10/12 MAGALU 170,00", "10/12 MAGALU 100,00"),
    ("10/12 LOJA 03/10 11,00", "10/12 LOJA 03/10 10,00"),
    ("10/12 LOJA 03/10 10,00", "10/12 LOJA 03/05 20,00"),
  ] {
    var interview = at_lead(was, [named()])
    interview.reject(1, interview.open_leads(1)[0])
    expect interview.step(1) == :unexplained
    expect correct(edit interview, now) == :saved
    expect interview.step(1) is :confirm(lead) and lead.charge == line(now)
  }
}

test "an overcharge that's corrected away goes to its lead or her purchases, and not to a letter" {
  var interview = at_lead("10/12 BAR 110,00", [paid(0, 10_000)])
  interview.book.settle(1, :contested(interview.open_leads(1)[0]))
  if each(true, false) {
    expect correct(edit interview, "10/12 BAR 100,00") == :reopened
    expect interview.step(1) is :confirm(lead) and lead.grade() == :exact
  } else {
    expect correct(edit interview, "10/12 BAR 90,00") == :reopened
    expect interview.step(1) == :ask(:purchases)
  }

  expect interview.answers_for(1).trials == :ruled_out
}

test "a correction changes nothing if it's empty, or its line has changed or gone" {
  var interview = at_lead("10/12 BAR 110,00", [paid(0, 10_000)])
  interview.book.settle(1, :contested(interview.open_leads(1)[0]))
  saved = json.encode(interview)
  expect correct(edit interview, "10/12 BAR 110,00") == :saved
  for id in [1, 9] {
    expect interview.correct_charge(id, charge_of(100), charge_of(200)) == :out_of_date
  }

  expect json.encode(interview) == saved
}

test "a corrected line isn't added again, as it was pasted or as it is now" {
  (pasted, now) = ("12/12 STEAM 286,00 50,00", "12/12 STEAM USD 50,00 286,00")
  var interview = at_lead(pasted, [])
  for text in ["12/12 STEAM 50,00", now] { expect correct(edit interview, text) == :saved }
  interview = json.decode<Interview>(json.encode(interview))
  for text in [pasted, now] { expect interview.add_charges([line(text)]) == 0 }
  expect interview.book.charges.values() == [line(now)]

  if each(true, false) {
    expect interview.add_charges([line(pasted), line(pasted)]) == 1
  } else {
    interview.remove_charge(1)
    expect not json.encode(interview).contains("STEAM")
  }
}
