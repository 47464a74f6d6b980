// Prices a job from the supplier's hold and the roofer's rate for labor.
import ./hold { Hold, Item }
import ./job { Line }
import ./money { Price, Usd }
import ./order { Order }
import ./roof
import ./takeoff { TooLarge }

pub data LineItem { unit_price: Price, amount: Usd }

pub type Quote {
  pub readonly order: Order,
  pub readonly hold: Hold,
  pub readonly shingles: LineItem,
  pub readonly underlayment: LineItem,
  pub readonly labor: LineItem,  // Its unit is a square.
  pub readonly total: Usd,
}
  claim @total.units == @shingles.amount.units + @underlayment.amount.units + @labor.amount.units
  claim is_as_held(@shingles, @order.shingles, @hold)
  claim is_as_held(@underlayment, @order.underlayment, @hold)

  // No homeowner is quoted $0.00 for shingles or underlayment.
  claim @shingles.unit_price > 0 and @shingles.amount > 0
  claim @underlayment.unit_price > 0 and @underlayment.amount > 0

  // Labor is for the squares of shingles, to the nearest cent.
  claim -1 <= 3 * @labor.amount.units - @labor.unit_price.units * @order.shingles.quantity <= 1

spec fn is_as_held(line: LineItem, item: Item, hold: Hold) -> Bool {
  hold.promises(item, line.unit_price)
    and line.amount.units == line.unit_price.units * item.quantity
}

pub data NotHeld { item: Item }
pub data NoPrice { sku: Line }

fn from_cents(cents: i128) -> Usd { Usd.units(Int.of(cents) else fail TooLarge {}) }

fn material_line(item: Item, hold: Hold) -> LineItem {
  unit_price = hold.price_of(item) else fail NotHeld { item }
  LineItem { unit_price, amount: from_cents(i128(unit_price.units) * item.quantity) }
}

fn labor_line(bundles: Int, per_square: Price) -> LineItem {
  amount = per_square.mul_div(bundles, roof.bundles_per_square, :half_up) else fail TooLarge {}
  LineItem { unit_price: per_square, amount }
}

pub fn price(order: Order, hold: Hold, labor_per_square: Price) -> Quote {
  claim if succeeds { result.order == order and result.hold == hold }
  claim if succeeds { result.labor.unit_price == labor_per_square }

  // It's refused only if the hold doesn't cover the order, or has a product at 0, or if the total
  // is too large to count.
  claim fails == match (hold.price_of(order.shingles), hold.price_of(order.underlayment)) {
    (some(per_bundle), some(per_roll)) => per_bundle == 0
      or per_roll == 0
      or per_bundle.units * order.shingles.quantity
          + per_roll.units * order.underlayment.quantity
          + (labor_per_square.units * order.shingles.quantity + 1) / 3
        > Int.max_value()
    else => true
  }

  // This comes first, so that a 0 is reported whatever else is wrong with the hold.
  for item in [order.shingles, order.underlayment] {
    if hold.gives_zero_for(item) { fail NoPrice { sku: item.sku } }
  }

  shingles = material_line(order.shingles, hold)
  underlayment = material_line(order.underlayment, hold)
  labor = labor_line(order.shingles.quantity, labor_per_square)
  total = from_cents(i128(shingles.amount.units) + underlayment.amount.units + labor.amount.units)
  Quote { order, hold, shingles, underlayment, labor, total }
}
