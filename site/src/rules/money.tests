test "amounts are written the Brazilian way" {
  expect reais(5) == "R$ 0,05"
  expect reais(123_456_789) == "R$ 1.234.567,89"
  expect reais(-1050) == "− R$ 10,50"
  expect Currency.usd.show(1999) == "US$ 19,99"
}

test "an amount is read with either decimal mark" {
  for typed in ["1.234,50", "1,234.50", "1234,5", "1234.50", " r$ 1.234,50 ", "R$\u{a0}1234,50"] {
    expect read_amount(typed) == 123_450
  }
}

test "three digits after a mark are thousands" {
  expect read_amount("1.200") == 120_000
  expect read_amount("1,200") == 120_000
  expect read_amount("1.200.000") == 120_000_000
}

test "what isn't plainly an amount is refused, and never rounded" {
  for typed in [
    "", "0", "0,00", "-5", "abc", "12,3456", "0,125", "1.2.3", "1,234,56", "12,", "1e3",
  ] {
    expect read_amount(typed) is none
  }

  expect read_amount("99.999.999,99") == 9_999_999_999
  expect read_amount("100.000.000,00") is none
  expect read_amount("9".repeat(30)) is none
}

test "every amount reads back as it was written" (cents: Cents) {
  expect read_amount(reais(cents)) == cents
}

test "every rate reads back as it was written" (rate: Rate) {
  expect read_rate(show_rate(rate.units)) == rate
}

test "a rate is positive, and shows two to four places" {
  expect read_rate("0") is none and read_rate("five") is none
  expect [55_000, 40, 54_321].map(show_rate) == ["5,50", "0,004", "5,4321"]
}

test "a share is rounded to the nearest centavo" {
  expect thousandths_of(8645, 100) == 865
  expect thousandths_of(8644, 100) == 864
}
