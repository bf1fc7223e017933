import ./charge { Charge }
import ./helpers { charge_of, day, paid }

test "the disputes are listed oldest first, and those of one day in their pasted order" {
  var interview = Interview()
  interview.confirm_card_at_hand()
  _ = interview.add_charges([
    charge_of(9460, name: "B"),
    Charge { ..charge_of(700), date: day("2027-01-02") },
    charge_of(300, name: "A"),
    Charge { ..charge_of(500), date: day("2026-11-30") },
    charge_of(1100),
    charge_of(1300),
  ])
  expect items(interview).is_empty()

  for id in [3, 2, 4] { interview.answer_trials(id, :unsure) }
  interview.book.remember(paid(0, 8600))
  expect interview.book.settle(1, :contested(interview.open_leads(1)[0]))
  expect interview.book.settle(5, :recognized)
  expect items(interview).map(item => (item.id, item.dispute.amount()))
    == [(4, 500), (1, 860), (3, 300), (2, 700)]
  expect overview.totals(interview).disputed == 2360
}
