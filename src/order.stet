// What a job needs from the supplier.
import ./hold { Item }
import ./job { Job, Line, Positive }
import ./takeoff { TooLarge }

// Shingles are counted in bundles, and underlayment in rolls.
pub type Kind = shingles | underlayment | accessory(name: Line)
pub data Material { kind: Kind, sku: Line, quantity: Positive }

// The materials are in the quote's order. `bundles` is for the planes alone, and sets the labor.
pub data Order { bundles: Positive, materials: List<Material> }

// The job's own products: every plane's bundles, the fewest rolls that cover as much, and then each
// of its accessories.
pub spec fn Order.is_for(self, job: Job) -> Bool {
  if @materials.size != 2 + job.accessories.size { return false }

  rolls = @materials[1].quantity
  bundles_per_roll = job.underlayment.squares_per_roll * 3

  @bundles == job.planes.sum(plane => plane.bundles())
    and @materials[0] == Material { kind: :shingles, sku: job.shingles.sku, quantity: @bundles }
    and @materials[1].kind is :underlayment
    and @materials[1].sku == job.underlayment.sku
    and (rolls - 1) * bundles_per_roll < @bundles <= rolls * bundles_per_roll
    and every at, accessory in job.accessories {
      material = @materials[2 + at]
      material.kind == :accessory(accessory.name)
        and material.sku == accessory.sku
        and takeoff.is_count_of(material.quantity, accessory)
    }
}

pub fn order_for(job: Job) -> Order {
  claim if succeeds { result.is_for(job) }
  claim fails == (job.planes.sum(plane => plane.bundles()) > Int.max_value())

  needs = takeoff.measure(job)
  products: List<Material> = [
    Material { kind: :shingles, sku: job.shingles.sku, quantity: needs.bundles },
    Material { kind: :underlayment, sku: job.underlayment.sku, quantity: needs.rolls },
  ]
  accessories = job.accessories.map(accessory => Material {
    kind: :accessory(accessory.name),
    sku: accessory.sku,
    quantity: takeoff.count_of(accessory),
  })

  Order { bundles: needs.bundles, materials: products + accessories }
}

pub spec fn total_of(materials: [Material], sku: Str) -> Int {
  materials.sum(material => if material.sku == sku { material.quantity } else { 0 })
}

spec fn Order.has_too_many(self) -> Bool {
  @materials.any(material => total_of(@materials, material.sku) > Int.max_value())
}

// Returns how many of each SKU the materials need in all, in order of first mention.
pub fn Order.totals(self) -> Map<Line, Positive> {
  claim if succeeds {
    every sku: Line { (result.get(sku) else 0) == total_of(@materials, sku) }
  }

  claim fails == @has_too_many()

  var totals = Map<Line, Positive>()
  for material in @materials {
    so_far = totals.get(material.sku) else 0
    totals[material.sku] = material.quantity.checked_add(so_far) else fail TooLarge {}
  }

  totals
}

// The items have each of the order's SKUs once, for the sum of its materials, and nothing else.
pub spec fn Order.adds_up_to(self, items: [Item]) -> Bool {
  @materials.all(material => items.count(item => item.sku == material.sku) == 1)
    and items.all(item => item.quantity == total_of(@materials, item.sku))
}

// Returns what the supplier is asked to hold.
pub fn Order.items(self) -> List<Item> {
  claim if succeeds { @adds_up_to(result) }
  claim fails == @has_too_many()

  @totals().map((sku, quantity) => Item { sku, quantity })
}
