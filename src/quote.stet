// Prices a job from the supplier's hold and the roofer's own rates.
//
// Each calculation comes just after the spec function that checks it, as `full_price` does after
// `full_price_cents`. The two are written apart on purpose, so that one slip can't change both.
import ./company { Company, Markup }
import ./hold { Hold, Item }
import ./job { Charge, Discount, Job, Positive, TaxPercent }
import ./money { Price, Usd }
import ./order { Material, Order, total_of }
import ./roof
import ./takeoff { TooLarge }

// All that the roofer adds to the held prices, or takes off again.
pub data Rates {
  labor_per_square: Price,
  markup_percent: Markup = 0,
  discount_percent: Discount = 0,
  charges: List<Charge> = [],
  tax_percent: TaxPercent = 0,
}

pub fn rates_for(job: Job, company: Company) -> Rates {
  claim result.labor_per_square == company.labor_per_square
  claim result.markup_percent == company.markup_percent
  claim result.discount_percent == job.discount_percent
  claim result.charges == job.charges and result.tax_percent == job.tax_percent

  Rates {
    labor_per_square: company.labor_per_square,
    markup_percent: company.markup_percent,
    discount_percent: job.discount_percent,
    charges: job.charges,
    tax_percent: job.tax_percent,
  }
}

pub data MaterialLine { material: Material, held_price: Price, unit_price: Price, amount: Usd }
pub data ChargeLine { charge: Charge, amount: Usd }

pub type Quote {
  pub readonly order: Order,
  pub readonly hold: Hold,
  pub readonly rates: Rates,
  pub readonly materials: List<MaterialLine>,
  pub readonly labor: Usd,
  pub readonly charges: List<ChargeLine>,
  pub readonly tax: Usd,
  pub readonly total: Usd,
}
  claim @total.units
    == @materials.sum(line => line.amount.units)
      + @labor.units
      + @charges.sum(line => line.amount.units)
      + @tax.units

  claim are_material_lines(@materials, @order, @hold, @rates)

  // No material is quoted unless the hold covers all of it, along with any others of its SKU.
  claim every line in @materials {
    @hold.covers(line.material.sku, total_of(@order.materials, line.material.sku))
  }

  // Nor is one quoted for less than its held price.
  claim every line in @materials { line.unit_price.units >= @hold.cents_for(line.material.sku) }

  // No homeowner is quoted $0.00 for a material.
  claim every line in @materials { line.unit_price > 0 and line.amount > 0 }

  // A discount never raises a price, and a discount of 0 changes none.
  claim every line in @materials {
    full = full_price_cents(@hold.cents_for(line.material.sku), @rates)
    line.unit_price.units <= full
      and if @rates.discount_percent == 0 { line.unit_price.units == full }
  }

  // Each charge has its own line. Labor and charges are at the roofer's rates, with no markup or
  // discount.
  claim is_for_squares(@labor, @rates.labor_per_square, @order.bundles)
  claim @charges.size == @rates.charges.size
    and every at, line in @charges { line.charge == @rates.charges[at] }
  claim every line in @charges {
    match line.charge.per_square {
      some(rate) => is_for_squares(line.amount, rate, @order.bundles)
      none => line.charge.amount == line.amount
    }
  }

  // Tax is on the materials' lines alone.
  claim @tax.units == sales_tax_cents(@materials.sum(line => line.amount.units), @rates.tax_percent)

pub data NotHeld { item: Item }

fn from_cents(cents: i128) -> Usd { Usd.units(Int.of(cents) else fail TooLarge {}) }

// ## The price of one unit

// A price before its discount is in an i128 of cents, since only what's quoted has to fit in a Usd.
fn share_of(cents: i128, hundredths_of_percent: i128) -> i128 {
  (cents * hundredths_of_percent).div_round(100 * 100, :half_up) else panic("the divisor isn't 0")
}

// The markup is in hundredths of a percent, and half a cent goes up.
spec fn full_price_cents(held: Int, rates: Rates) -> Int {
  (held * (10_000 + rates.markup_percent.units) + 5000) / 10_000
}

fn full_price(held_price: Price, rates: Rates) -> i128 {
  claim result == full_price_cents(held_price.units, rates)

  held_price.units + share_of(held_price.units, rates.markup_percent.units)
}

// The discount is in hundredths of a percent, comes off the rounded price, and is rounded likewise.
spec fn discounted_price_cents(held: Int, rates: Rates) -> Int {
  full = full_price_cents(held, rates)
  (full * (10_000 - rates.discount_percent.units) + 5000) / 10_000
}

fn discounted_price(held_price: Price, rates: Rates) -> i128 {
  claim result == discounted_price_cents(held_price.units, rates)

  share_of(full_price(held_price, rates), 100 * 100 - rates.discount_percent.units)
}

spec fn quoted_price_cents(held: Int, rates: Rates) -> Int {
  max(held, discounted_price_cents(held, rates))
}

// A discount stops at the held price, since no material may be quoted for less.
fn quoted_price(held_price: Price, rates: Rates) -> Price {
  claim if succeeds { result.units == quoted_price_cents(held_price.units, rates) }
  claim fails == (quoted_price_cents(held_price.units, rates) > Int.max_value())

  from_cents(max(discounted_price(held_price, rates), held_price.units))
}

// ## The materials' lines

fn material_line(material: Material, held_price: Price, rates: Rates) -> MaterialLine {
  spec cents = quoted_price_cents(held_price.units, rates)
  claim if succeeds {
    result.material == material
      and result.held_price == held_price
      and result.unit_price.units == cents
      and result.amount.units == cents * material.quantity
  }

  claim fails == (cents * material.quantity > Int.max_value())

  unit_price = quoted_price(held_price, rates)
  amount = from_cents(i128(unit_price.units) * material.quantity)
  MaterialLine { material, held_price, unit_price, amount }
}

// A line's amount, from the hold itself. `material_lines` is checked by this and the next two.
spec fn material_line_cents(material: Material, hold: Hold, rates: Rates) -> Int {
  claim result >= 0

  quoted_price_cents(hold.cents_for(material.sku), rates) * material.quantity
}

// The hold covers every material of this SKU, at a cent or more.
spec fn is_priced(material: Material, order: Order, hold: Hold) -> Bool {
  hold.covers(material.sku, total_of(order.materials, material.sku))
    and hold.cents_for(material.sku) > 0
}

// Each of the order's materials has its own line. Its unit price comes from the held price, and its
// amount is its quantity times that.
spec fn are_material_lines(lines: [MaterialLine], order: Order, hold: Hold, rates: Rates) -> Bool {
  lines.size == order.materials.size and every at, line in lines {
    line.material == order.materials[at]
      and line.held_price.units == hold.cents_for(line.material.sku)
      and line.unit_price.units == quoted_price_cents(line.held_price.units, rates)
      and line.amount.units == line.unit_price.units * line.material.quantity
  }
}

fn material_lines(order: Order, hold: Hold, rates: Rates) -> List<MaterialLine> {
  spec is_held = order.materials.all(material => is_priced(material, order, hold))
  spec cents = order.materials.sum(material => material_line_cents(material, hold, rates))
  claim if succeeds { are_material_lines(result, order, hold, rates) }
  claim if succeeds { is_held and result.sum(line => line.amount.units) == cents }
  claim if fails { not is_held or cents > Int.max_value() }

  prices = hold.price_list()
  totals = order.totals()
  order.materials.map(material => {
    item = Item { sku: material.sku, quantity: totals[material.sku] }
    held_price = prices.price_of(item) else fail NotHeld { item }

    // This ties the line to the hold, which the prover otherwise only finds by a long search.
    prove held_price.units == hold.cents_for(material.sku)
    material_line(material, held_price, rates)
  })
}

// ## Labor, charges and tax

// The amount is for the squares of shingles, to the nearest cent.
spec fn is_for_squares(amount: Usd, per_square: Price, bundles: Int) -> Bool {
  -1 <= 3 * amount.units - per_square.units * bundles <= 1
}

fn for_squares(bundles: Int, per_square: Price) -> Usd {
  claim if succeeds { is_for_squares(result, per_square, bundles) }

  per_square.mul_div(bundles, roof.bundles_per_square, :half_up) else fail TooLarge {}
}

spec fn charge_line_cents(charge: Charge, bundles: Positive) -> Int {
  claim result >= 0

  match charge.per_square {
    some(rate) => (rate.units * bundles + 1) / 3
    none => charge.amount?.units else 0
  }
}

fn charge_line(charge: Charge, bundles: Positive) -> ChargeLine {
  claim if succeeds { result.amount.units == charge_line_cents(charge, bundles) }
  claim fails == (charge_line_cents(charge, bundles) > Int.max_value())

  amount = match charge.per_square {
    some(rate) => for_squares(bundles, rate)
    none => charge.amount else panic("a charge with no rate has an amount")
  }

  ChargeLine { charge, amount }
}

// The rate is in thousandths of a percent, and half a cent goes up.
spec fn sales_tax_cents(taxed: Int, percent: TaxPercent) -> Int {
  (taxed * percent.units + 50_000) / 100_000
}

fn sales_tax(amount: Usd, percent: TaxPercent) -> Usd {
  claim if amount >= 0 { result.units == sales_tax_cents(amount.units, percent) }

  amount.mul_div(percent.units, 100 * 1000, :half_up) else panic("tax is at most the amount")
}

// ## The whole quote

// What the total would be, if there were no limit to it.
spec fn total_cents(order: Order, hold: Hold, rates: Rates) -> Int {
  materials = order.materials.sum(material => material_line_cents(material, hold, rates))
  materials
    + (rates.labor_per_square.units * order.bundles + 1) / 3
    + rates.charges.sum(charge => charge_line_cents(charge, order.bundles))
    + sales_tax_cents(materials, rates.tax_percent)
}

pub fn price(order: Order, hold: Hold, rates: Rates) -> Quote {
  claim if succeeds {
    result.order == order and result.hold == hold and result.rates == rates
  }

  // It's refused only if the hold doesn't cover the order, or has no price for a product, or if the
  // total is too large to count.
  claim fails
    == (not order.materials.all(material => is_priced(material, order, hold))
      or total_cents(order, hold, rates) > Int.max_value())

  materials = material_lines(order, hold, rates)
  labor = for_squares(order.bundles, rates.labor_per_square)
  charges = rates.charges.map(charge => charge_line(charge, order.bundles))
  prove charges.sum(line => line.amount.units)
    == rates.charges.sum(charge => charge_line_cents(charge, order.bundles))
  taxed = from_cents(materials.sum(line => i128(line.amount.units)))
  tax = sales_tax(taxed, rates.tax_percent)
  charged = charges.sum(line => i128(line.amount.units))
  total = from_cents(charged + taxed.units + labor.units + tax.units)
  Quote { order, hold, rates, materials, labor, charges, tax, total }
}

// What the quoted materials cost the roofer. It's no more than their lines, so it can't overflow.
pub fn Quote.cost(self) -> Usd {
  claim result.units
    == @order.materials.sum(material => @hold.cents_for(material.sku) * material.quantity)

  @materials.sum(line => line.held_price * line.material.quantity)
}

// Says whether some material got less than the whole discount, since it stopped at the held price.
pub fn Quote.is_discount_limited(self) -> Bool {
  @materials.any(line => line.unit_price.units > discounted_price(line.held_price, @rates))
}

// What a material's line would be with no discount.
spec fn undiscounted_line_cents(material: Material, hold: Hold, rates: Rates) -> Int {
  full_price_cents(hold.cents_for(material.sku), rates) * material.quantity
}

// What the discount took off the materials' lines. It can be too large for a Usd, though the total
// isn't.
pub fn Quote.cents_saved(self) -> i128 {
  claim result
    == @order.materials.sum(material => undiscounted_line_cents(material, @hold, @rates))
      - @materials.sum(line => line.amount.units)
  claim result >= 0
  claim if @rates.discount_percent == 0 { result == 0 }

  @materials.sum(line => {
    full_price(line.held_price, @rates) * line.material.quantity - line.amount.units
  })
}
