test "removing the open charge leaves its interview" {
  var interview = begun()
  interview.remove_charge(1)
  expect interview.screen() == :paste
}
