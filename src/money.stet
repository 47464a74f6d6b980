// Amounts of money, which are exact to the cent.
pub type Usd = Decimal(2)
pub type Price = Usd where it >= 0, "can't be negative"

// Writes an amount of 0 or more. It takes cents, since a saving can be too large for a Usd.
pub fn dollars(cents: i128) -> Text {
  odd_cents = Int(cents % 100)
  "${(cents / 100).text().with_commas()}.{odd_cents / 10}{odd_cents % 10}"
}
