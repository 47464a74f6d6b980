// The takeoff, which is a roofer's list of how much material a job needs.
import unicode
import ./job { Accessory, Job, Positive }
import ./roof

pub data Takeoff { bundles: Positive, rolls: Positive }
pub data TooLarge {}

pub fn measure(job: Job) -> Takeoff {
  // Every plane gets its own bundles, and the rolls are the fewest that cover as much as those do.
  claim if succeeds { result.bundles == job.planes.sum(plane => plane.bundles()) }
  claim if succeeds {
    per_roll = job.underlayment.squares_per_roll * 3
    (result.rolls - 1) * per_roll < result.bundles <= result.rolls * per_roll
  }

  claim fails == (job.planes.sum(plane => plane.bundles()) > Int.max_value())

  sum = job.planes.sum(plane => i128(plane.bundles()))
  bundles = Int.of(sum) else fail TooLarge {}
  squares = bundles.ceil_div(roof.bundles_per_square)
  Takeoff { bundles, rolls: squares.ceil_div(job.underlayment.squares_per_roll) }
}

// It's the quantity that was given, or else the fewest units that reach the feet.
pub spec fn is_count_of(count: Int, accessory: Accessory) -> Bool {
  match (accessory.feet, accessory.feet_per_unit) {
    (some(feet), some(per_unit)) =>
      (count - 1) * per_unit.units < feet.units <= count * per_unit.units
    else => accessory.quantity is some(quantity) and count == quantity
  }
}

pub fn count_of(accessory: Accessory) -> Positive {
  claim is_count_of(result, accessory)
  claim never panics

  match (accessory.feet, accessory.feet_per_unit) {
    (some(feet), some(per_unit)) => feet.units.ceil_div(per_unit.units)
    else => accessory.quantity else panic("an accessory with no feet has a quantity")
  }
}

// Gives a number of bundles as squares, such as "24 1/3".
pub fn squares_text(bundles: Int) -> Text {
  whole = bundles / roof.bundles_per_square
  thirds = bundles % roof.bundles_per_square
  if thirds == 0 { return "{whole.with_commas()}" }
  if whole == 0 { "{thirds}/3" } else { "{whole.with_commas()} {thirds}/3" }
}

fn plane_row(plane: roof.Plane) -> List<Text> {
  [
    plane.name,
    plane.plan_area.text().with_commas(),
    "{plane.pitch}/12",
    roof.Multiplier.units(roof.multiplier(plane.pitch)).text(),
    "{plane.complexity().waste_percent}%",
    squares_text(plane.bundles()),
    plane.bundles().with_commas(),
  ]
}

// Shows the working for each plane, so that the roofer can check it.
pub fn report(job: Job) -> Text {
  takeoff = measure(job)

  var rows: List<List<Text>> = [
    ["Plane", "Plan sq ft", "Pitch", "Multiplier", "Waste", "Squares", "Bundles"],
  ]
  for plane in job.planes { rows.push(plane_row(plane)) }
  rows.push(["Total", "", "", "", "", squares_text(takeoff.bundles), takeoff.bundles.with_commas()])

  planes = unicode.format_table(rows, [:left, :right, :right, :right, :right, :right, :right])
  var text = "{planes}\nUnderlayment: {takeoff.rolls.with_noun("roll", "rolls")}\n"
  for accessory in job.accessories {
    text.add("{accessory.name} ({accessory.sku}): {count_of(accessory).with_commas()}\n")
  }

  text
}
