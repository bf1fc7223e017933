import ../helpers { day, today }

test "a late yes to the first question doesn't undo a report" (reply: Reply?) {
  var interview = Interview()
  interview.report_card_missing(:own)
  if reply is some(given) { interview.answer_advice(:own, given) }
  card = copy interview.card
  interview.confirm_card_at_hand()
  expect interview.card == card
}

test "the day that she last had the card may be today, but only while her own card is lost" {
  var interview = begun()
  interview.report_card_missing(:other)
  expect not interview.set_last_had_card(today(), today())
  interview.report_card_missing(:own)
  interview.answer_advice(:own, :has_blocked)
  expect interview.set_last_had_card(today(), today())
  expect not interview.set_last_had_card(day("2027-01-09"), today())

  interview.answer_advice(:other, :has_found)
  interview.report_card_missing(:own)
  expect interview.last_had_card == today()
  interview.answer_advice(:own, :has_found)
  expect interview.last_had_card is none
}
