// Prices a job from the supplier's hold and the roofer's rate for labor.
import ./hold { Hold, Item }
import ./job { Line }
import ./money { Price, Usd }
import ./order { Material, Order, total_of }
import ./roof
import ./takeoff { TooLarge }

pub data LineItem { unit_price: Price, amount: Usd }
pub data MaterialLine { material: Material, unit_price: Price, amount: Usd }

pub type Quote {
  pub readonly order: Order,
  pub readonly hold: Hold,
  pub readonly materials: List<MaterialLine>,
  pub readonly labor: LineItem,  // Its unit is a square.
  pub readonly total: Usd,
}
  claim @total.units == @materials.sum(line => line.amount.units) + @labor.amount.units

  // Each of the order's materials has its own line.
  claim @materials.size == @order.materials.size
    and every at, line in @materials { line.material == @order.materials[at] }

  claim every line in @materials {
    line.unit_price.units == @hold.cents_for(line.material.sku)
      and line.amount.units == line.unit_price.units * line.material.quantity
  }

  // No material is quoted unless the hold covers all of it, along with any others of its SKU.
  claim every line in @materials {
    @hold.covers(line.material.sku, total_of(@order.materials, line.material.sku))
  }

  // No homeowner is quoted $0.00 for a material.
  claim every line in @materials { line.unit_price > 0 and line.amount > 0 }

  // Labor is for the squares of shingles, to the nearest cent.
  claim -1 <= 3 * @labor.amount.units - @labor.unit_price.units * @order.bundles <= 1

pub data NotHeld { item: Item }
pub data NoPrice { sku: Line }

fn from_cents(cents: i128) -> Usd { Usd.units(Int.of(cents) else fail TooLarge {}) }

fn material_line(material: Material, unit_price: Price) -> MaterialLine {
  amount = from_cents(i128(unit_price.units) * material.quantity)
  MaterialLine { material, unit_price, amount }
}

fn material_lines(order: Order, hold: Hold) -> List<MaterialLine> {
  prices = hold.price_list()

  // This comes first, so that a 0 is reported whatever else is wrong with the hold.
  for material in order.materials {
    if prices.gives_zero_for(material.sku) { fail NoPrice { sku: material.sku } }
  }

  totals = order.totals()
  order.materials.map(material => {
    item = Item { sku: material.sku, quantity: totals[material.sku] }
    material_line(material, prices.price_of(item) else fail NotHeld { item })
  })
}

fn labor_line(bundles: Int, per_square: Price) -> LineItem {
  amount = per_square.mul_div(bundles, roof.bundles_per_square, :half_up) else fail TooLarge {}
  LineItem { unit_price: per_square, amount }
}

spec fn is_priced(material: Material, order: Order, hold: Hold) -> Bool {
  hold.covers(material.sku, total_of(order.materials, material.sku))
    and hold.cents_for(material.sku) > 0
}

pub fn price(order: Order, hold: Hold, labor_per_square: Price) -> Quote {
  claim if succeeds { result.order == order and result.hold == hold }
  claim if succeeds { result.labor.unit_price == labor_per_square }

  // It's refused only if the hold doesn't cover the order, or has a product at 0, or if the total
  // is too large to count.
  claim fails
    == (not order.materials.all(material => is_priced(material, order, hold))
      or order.materials.sum(material => hold.cents_for(material.sku) * material.quantity)
          + (labor_per_square.units * order.bundles + 1) / 3
        > Int.max_value())

  materials = material_lines(order, hold)
  labor = labor_line(order.bundles, labor_per_square)
  total = from_cents(materials.sum(line => i128(line.amount.units)) + labor.amount.units)
  Quote { order, hold, materials, labor, total }
}
