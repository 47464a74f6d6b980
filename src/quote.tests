import ./hold { HeldItem }
import ./order { order_for }
import ./samples { sample_hold, sample_job }

fn price_sample(change: fn(edit List<HeldItem>)) -> Quote {
  var hold = sample_hold()
  change(edit hold.items)
  price(order_for(sample_job()), hold, Rates { labor_per_square: 185.50 })
}

fn price_at(rates: Rates) -> Quote { price(order_for(sample_job()), sample_hold(), rates) }

test "a quote has the held prices, in whatever order they come" {
  is_reversed = each(false, true)
  quote = price_sample(items => if is_reversed { items.reverse() })
  expect quote.materials.map(line => (line.material.sku, line.unit_price, line.amount))
    == [("ARCH-SLATE", 38.45, 2768.40), ("SYN-10", 112.99, 338.97)]
  expect quote.rates.labor_per_square == 185.50 and quote.labor == 4452.00
  expect quote.total == 7559.37
}

test "the homeowner pays for what the roof needs, even if more is held" {
  expect price_sample(items => items[0].quantity = 100).total == 7559.37
}

test "a hold that leaves out an item, holds too few or has two prices can't be quoted" {
  expect price_sample(items => items.truncate(1)) fails NotHeld(e) and e.item.sku == "SYN-10"
  expect price_sample(items => items[0].quantity = 71) fails NotHeld(e) and e.item.quantity == 72
  expect price_sample(items => items.push(HeldItem { ..items[0], unit_price: 50 })) fails NotHeld(_)
}

test "a hold whose item has no quantity, no price or a price of 0 can't be quoted" {
  rolls = each(
    HeldItem { sku: "SYN-10", quantity: none, unit_price: 112.99 },
    HeldItem { sku: "SYN-10", quantity: 3, unit_price: each(none, 0) },
  )
  expect price_sample(items => items[1] = rolls) fails NotHeld(e) and e.item.sku == "SYN-10"
}

test "labor for part of a square is rounded to the nearest cent" {
  expect for_squares(1, 100) == 33.33
  expect for_squares(2, 100) == 66.67
}

test "a line or a total that's too large to count is refused" {
  most = Int.max_value()
  unit_price: Price = Usd.units(each(most, most / 72))
  expect price_sample(items => items[0].unit_price = unit_price) fails TooLarge(_)
  expect for_squares(4, Usd.units(most)) fails TooLarge(_)
}

test "charges that are too large to count are refused" {
  half: Price = Usd.units(Int.max_value() / 2)
  charge = each(Charge { name: "Crane", amount: half }, Charge { name: "Crane", per_square: half })
  expect price_at(Rates { labor_per_square: 0, charges: [charge, charge] }) fails TooLarge(_)
}

fn marked_up(held_price: Price, markup_percent: Markup, less: Discount = 0) -> Price {
  quoted_price(held_price, Rates { labor_per_square: 0, markup_percent, discount_percent: less })
}

test "a markup is rounded to the nearest cent, and half a cent goes up" {
  expect marked_up(38.45, 10) == 42.30 and marked_up(38.35, 10) == 42.19
  expect marked_up(38.44, 10) == 42.28 and marked_up(49.99, 0.01) == 49.99
  expect marked_up(50, 0.01) == 50.01 and marked_up(0.01, 250) == 0.04
}

test "a markup that's too large to count is refused" {
  markup_percent: Markup = company.Percent.units(Int.max_value())
  expect price_at(Rates { labor_per_square: 0, markup_percent }) fails TooLarge(_)
}

test "a discount comes off the rounded price, and half a cent of the new price goes up" {
  // 42.30 less 5% is 40.185. It would be 40.18 from the unrounded 42.295, or with 2.115 rounded up.
  expect marked_up(38.45, 10, less: 5) == 40.19 and marked_up(112.99, 10, less: 5) == 118.08
  expect marked_up(25, 100, less: 0.01) == 50.00 and marked_up(25.01, 100, less: 0.01) == 50.01
}

test "a discount stops at the held price" {
  expect marked_up(100, 25, less: 19.99) == 100.01
  expect marked_up(100, 25, less: each(20, 20.01, 100)) == 100
  expect marked_up(38.45, 0, less: 10) == 38.45 and marked_up(0.01, 20, less: 100) == 0.01
}

test "a total that fits is quoted, even if it would be too large without its discount" {
  markup_percent: Markup = company.Percent.units(Int.max_value())
  expect price_at(Rates { labor_per_square: 0, markup_percent, discount_percent: 100 }).total
    == 3107.37
}

test "the largest price, markup and discount are refused, and don't overflow" {
  most = Int.max_value()
  expect marked_up(
    Usd.units(most),
    company.Percent.units(most),
    less: each(0, 0.01, 99.99),
  ) fails TooLarge(_)
}

test "tax is rounded once, on the sum of the materials' lines" {
  // By itself, the first line's tax would be 8.3052 and the second's 1.01691, which round to 9.33.
  expect price_at(Rates { labor_per_square: 185.50, tax_percent: 0.3 }).tax == 9.32
}

test "half a cent of tax goes up" {
  expect sales_tax(10, 8.25) == 0.83 and sales_tax(10, 8.249) == 0.82 and sales_tax(10, 100) == 10
}

test "a total that only its tax makes too large is refused" {
  var hold = sample_hold()
  hold.items[0].unit_price = Usd.units(Int.max_value() / 100)
  order = order_for(sample_job())
  expect price(order, hold, Rates { labor_per_square: 0, tax_percent: 38 }).tax > 0
  expect price(order, hold, Rates { labor_per_square: 0, tax_percent: 39 }) fails TooLarge(_)
}
