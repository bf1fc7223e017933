import ./charge { Slot }
import ./helpers { charge_of }

test "a middleman is known by how the name starts, however it's spaced" {
  expect about(charge_of(100, name: "Mp *Beto"), [])[0].contains("Mercado Pago")
  expect about(charge_of(100, name: "CAMP*BETO"), []).is_empty()
}

test "an installment's mark suggests the whole price and its age" {
  charge = Charge { ..charge_of(18_999), slot: Slot { number: 3, count: 10 } }
  expect about(charge, [])[0].ends_with("about R$ 1.899,90, made about 2 months before this bill.")
}

test "a line of IOF is traced to the purchase that it taxes" {
  tax = charge_of(400, name: "IOF COMPRA EXTERIOR")
  statement = [charge_of(9000), charge_of(11_440, name: "STEAM"), tax]
  expect about(tax, statement)[0].ends_with("3,5% of the R$ 114,40 for STEAM.")
  expect about(tax, [tax])[0].ends_with("a line of its own.")
  expect about(charge_of(400, name: "BIOFARMA"), statement).is_empty()
}
