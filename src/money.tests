test "an amount is written with its commas and both places, as a Decimal is" (amount: Price) {
  expect dollars(amount.units) == "${amount.text().with_commas()}"
}
