// The tests of saving. Each part has its own, which can use `begun` too.
import ./helpers { charge_of }

// Charge 1 is for R$ 50,00.
fn begun() -> Interview {
  var interview = Interview { card: :at_hand, open_charge: 1 }
  _ = interview.add_charges([charge_of(5000)])
  interview
}

test "a finished interview is still finished when it's loaded" {
  var interview = begun()
  interview.answer_trials(1, :ruled_out)
  expect json.try_decode<Interview>(json.encode(interview)) == interview
}

test "a save from before there were estimates that depart from a plan still opens" {
  saved = [
    `{"book":{"charges":[[1,{"date":"2026-12-12","name":"LOJA 02/03","amount":3334,`,
    `"slot":{"number":2,"count":3}}],[2,{"date":"2026-12-12","name":"LOJA","amount":9460}]],`,
    `"payments":[[3,{"id":3,"what":"Order 0","amount":10000,"is_rough":false,`,
    `"split":"unknown","source":"own"}],[4,{"id":4,"what":"Order 0","amount":8600,`,
    `"is_rough":false,"split":"unknown","source":"own"}]],"findings":[[1,`,
    `{"confirmed":{"charge":{"date":"2026-12-12","name":"LOJA 02/03","amount":3334,`,
    `"slot":{"number":2,"count":3}},"payments":[{"id":3,"what":"Order 0","amount":10000,`,
    `"is_rough":false,"split":"unknown","source":"own"}],"theory":{"installment":{"number":2,`,
    `"count":3}}}}],[2,{"contested":{"charge":{"date":"2026-12-12","name":"LOJA",`,
    `"amount":9460},"payments":[{"id":4,"what":"Order 0","amount":8600,"is_rough":false,`,
    `"split":"unknown","source":"own"}],"theory":{"tip":10}}}]],"next_id":5},"card":"at_hand",`,
    `"other_card":"unasked","answers":[[1,{"topic":null,"is_checking_leads":true,`,
    `"rejected":[],"cardholders":"not_asked","trials":"unsure"}]],"is_example":false}`,
  ].join("")
  interview = json.try_decode<Interview>(saved) else panic("the save wasn't read")
  expect interview.step(1) is :settled(:confirmed(lead)) and lead.gap() == 1
  expect interview.step(2) is :settled(:contested(lead)) and lead.theory == :tip(10)
  expect interview.screen() == :statement and interview.last_had_card is none
}

test "a save from before `other_price` had that name still opens, and is written as it was" {
  charge = `{"date":"2026-12-10","name":"MAGALU","amount":17000}`
  payment =
    `{"id":2,"what":"Magalu","amount":10000,"is_rough":false,"split":"unknown","source":"own"}`
  finding = [
    `{"contested":{"charge":`,
    charge,
    `,"payments":[`,
    payment,
    `],"theory":"same_name"}}`,
  ].join("")
  saved = [
    `{"charges":[[1,`,
    charge,
    `]],"payments":[[2,`,
    payment,
    `]],"findings":[[1,`,
    finding,
    `]],"next_id":3}`,
  ].join("")
  book = json.try_decode<Casebook>(saved) else panic("the save wasn't read")
  expect book.findings.get(1) is some(:contested(lead)) and lead.theory == :other_price
  expect json.encode(book) == saved
}
