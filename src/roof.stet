// Turns a roof's planes into bundles of shingles. A square is 100 square feet of roof.
import json { Json }

const square_feet_per_square = 100
pub const bundles_per_square = 3

pub type SquareFeet = Decimal(2)
pub type PlanArea = SquareFeet where it > 0, "must be more than 0"
pub type Multiplier = Decimal(4)

// Inches of rise in 12 inches of run.
pub type Pitch = Int where 0 <= it <= 24

// A part of the roof with one slope, as it's measured from above.
pub data Plane is Json {
  name: Text,
  plan_area: PlanArea,
  pitch: Pitch,
  valleys: Bool = false,
  hips: Bool = false,
  dormers: Bool = false,
}

// The sloped area for each unit of plan area, in ten-thousandths.
pub table multiplier(pitch: Pitch) -> Int {
  0  => 10_000
  1  => 10_035
  2  => 10_138
  3  => 10_308
  4  => 10_541
  5  => 10_833
  6  => 11_180
  7  => 11_577
  8  => 12_019
  9  => 12_500
  10 => 13_017
  11 => 13_566
  12 => 14_142
  13 => 14_743
  14 => 15_366
  15 => 16_008
  16 => 16_667
  17 => 17_341
  18 => 18_028
  19 => 18_727
  20 => 19_437
  21 => 20_156
  22 => 20_883
  23 => 21_619
  24 => 22_361
}

// Each multiplier is the nearest ten-thousandth to sqrt(12² + pitch²) / 12. Both sides are doubled
// and squared here, to keep to whole numbers.
claim every pitch: Pitch {
  below = 2 * multiplier(pitch) - 1
  above = 2 * multiplier(pitch) + 1
  144 * below * below < 20_000 * 20_000 * (144 + pitch * pitch) < 144 * above * above
}

pub table Complexity | waste_percent: Int {
  simple             | 10
  moderate           | 15
  complex            | 20
}

// The waste in percent that README.md gives. It's written out apart from the code, to check that.
spec fn waste_due(plane: Plane) -> Int {
  match (plane.valleys, plane.hips, plane.dormers) {
    (false, false, false) => 10
    (true, false, false) | (false, true, false) | (false, false, true) => 15
    else => 20
  }
}

pub fn Plane.complexity(self) -> Complexity {
  claim result.waste_percent == waste_due(self)

  match [@valleys, @hips, @dormers].count(is_present => is_present) {
    0 => :simple
    1 => :moderate
    else => :complex
  }
}

// Says whether the bundles reach SPEC.md's product. Its fractions are multiplied out: the area is
// in hundredths, the multiplier in ten-thousandths and the waste in percent.
spec fn reaches_product(bundles: Int, plane: Plane) -> Bool {
  bundles * 100 * (100 * 10_000 * 100)
    >= 3 * plane.plan_area.units * multiplier(plane.pitch) * (100 + waste_due(plane))
}

pub fn Plane.bundles(self) -> Int {
  // It's the fewest bundles that reach the product.
  claim reaches_product(result, self) and not reaches_product(result - 1, self)
  claim never panics

  // Nothing is rounded until the end, and an i128 holds the product for any area.
  needed = i128(@plan_area.units) * multiplier(@pitch) * (100 + @complexity().waste_percent)
  per_square: i128 = square_feet_per_square * 100 * 10_000 * 100
  Int((needed * bundles_per_square + per_square - 1) / per_square)
}

// Whatever the tables say, the crew isn't left short: by Pythagoras, the bundles cover the slope.
pub proof fn bundles_cover_the_slope(plane: Plane) {
  spec covered = plane.bundles() * 100 * 100  // in 300ths of a square foot
  spec flat = plane.plan_area.units * 3
  claim covered > 0 and covered * covered * 144 >= flat * flat * (144 + plane.pitch * plane.pitch)

  // The waste more than makes up for a multiplier that was rounded down.
  spec ratio = multiplier(plane.pitch) + 1
  squares_keep_order(covered, flat, ratio, 144 + plane.pitch * plane.pitch)
}

// Nor does it cost the crew bundles to note a feature, a steeper pitch or more area.
pub proof fn a_harder_plane_never_gets_less(easier: Plane, harder: Plane) {
  require easier.plan_area <= harder.plan_area and easier.pitch <= harder.pitch
  require easier.valleys <= harder.valleys and easier.hips <= harder.hips
  require easier.dormers <= harder.dormers
  claim easier.bundles() <= harder.bundles()
}

proof fn squares_keep_order(covered: Int, flat: Int, ratio: Int, slope: Int) {
  require flat > 0 and ratio > 0 and covered * 10_000 >= flat * ratio
  require ratio * ratio * 144 >= 10_000 * 10_000 * slope
  claim covered * covered * 144 >= flat * flat * slope

  prove (covered * 10_000) * (covered * 10_000) >= (flat * ratio) * (flat * ratio)
}
