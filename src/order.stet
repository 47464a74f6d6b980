// What a job needs from the supplier.
import ./hold { Item }
import ./job { Job }
import ./takeoff

// Bundles of shingles, and rolls of underlayment.
pub data Order { shingles: Item, underlayment: Item }

// The job's own products: every plane's bundles, and the fewest rolls that cover as much.
pub spec fn Order.is_for(self, job: Job) -> Bool {
  bundles = @shingles.quantity
  rolls = @underlayment.quantity
  bundles_per_roll = job.underlayment.squares_per_roll * 3

  @shingles.sku == job.shingles.sku
    and @underlayment.sku == job.underlayment.sku
    and bundles == job.planes.sum(plane => plane.bundles())
    and (rolls - 1) * bundles_per_roll < bundles <= rolls * bundles_per_roll
}

pub fn order_for(job: Job) -> Order {
  claim if succeeds { result.is_for(job) }
  claim fails == (job.planes.sum(plane => plane.bundles()) > Int.max_value())

  needs = takeoff.measure(job)
  Order {
    shingles: Item { sku: job.shingles.sku, quantity: needs.bundles },
    underlayment: Item { sku: job.underlayment.sku, quantity: needs.rolls },
  }
}
