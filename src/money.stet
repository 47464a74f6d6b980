// Amounts of money, which are exact to the cent.
pub type Usd = Decimal(2)
pub type Price = Usd where it >= 0, "can't be negative"
