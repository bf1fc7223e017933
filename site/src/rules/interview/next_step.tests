import ../helpers { charge_of, paid }

test "the card is asked about first, and then each topic in turn" {
  var interview = Interview { ..begun(), card: :unasked }
  expect interview.step(1) == :ask_card
  interview.card = :at_hand
  for topic in Topic.all {
    expect interview.step(1) == :ask(topic)
    interview.finish_topic(1, topic)
  }

  expect interview.step(1) == :unexplained
}

test "leads wait for the end of a topic, and come one at a time" {
  var interview = begun()
  interview.finish_topic(1, :shop_name)
  for amount in [4500, 5000] { expect interview.save_payment([1], paid(0, amount), true) }
  expect interview.step(1) == :ask(:purchases)

  interview.finish_topic(1, :purchases)
  for amount in [5000, 4500] {
    :confirm(lead) = interview.step(1) else panic("there's a lead to confirm")
    expect lead.subtotal() == amount
    interview.reject(1, lead)
  }

  expect interview.step(1) == :ask(:cardholders)
  interview.restore_leads(1)
  expect interview.step(1) is :confirm(_)
}

test "a payment that's remembered later brings an unexplained charge back" {
  var interview = begun()
  interview.answer_trials(1, :ruled_out)
  interview.book.remember(paid(0, 5000))
  expect interview.step(1) is :confirm(_)
}

test "a payment that explains one charge isn't a lead for another" {
  var interview = begun()
  _ = interview.add_charges([charge_of(5000, name: "OUTRA")])
  interview.book.remember(paid(0, 5000))
  expect interview.open_leads(2).size == 1
  expect interview.book.settle(1, :confirmed(interview.open_leads(1)[0]))
  expect interview.open_leads(2).is_empty()
}
