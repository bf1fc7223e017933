import ../helpers { today }

test "the day only outlasts the example if the missing card does" (is_blocked: Bool) {
  var interview = Interview { card: if is_blocked { :blocked } else { :not_yet_blocked } }
  expect interview.set_last_had_card(today(), today())
  interview.start_example(Casebook())
  expect interview.last_had_card == today()
  interview.leave_example()
  expect (interview.last_had_card is none) == is_blocked
}
