fn plain(plan_area: PlanArea, pitch: Pitch) -> Plane { Plane { name: "front", plan_area, pitch } }

test "a plane's bundles include its slope and its waste" {
  expect plain(1000, 6).bundles() == 37  // 1,000 × 1.1180 × 1.10 = 1,229.8 square feet
  expect Plane { ..plain(1000, 12), hips: true }.bundles() == 49  // × 1.4142 × 1.15 = 1,626.33
}

test "an exact number of bundles isn't rounded up, and a sliver more is" {
  expect plain(1000, 0).bundles() == 33
  expect plain(1000.01, 0).bundles() == 34
  expect plain(0.01, 0).bundles() == 1
}

test "the bundles for the largest plane don't overflow" {
  largest = Plane { ..plain(SquareFeet.units(Int.max_value()), 24), hips: true, dormers: true }
  expect largest.bundles() == 7_424_777_596_179_948
}

test "waste grows with the kinds of feature that a plane has" {
  flat = plain(1000, 0)
  expect flat.complexity().waste_percent == 10

  one = each(
    Plane { ..flat, valleys: true },
    Plane { ..flat, hips: true },
    Plane { ..flat, dormers: true },
  )
  expect one.complexity().waste_percent == 15
  expect Plane {
    ..flat,
    valleys: true,
    hips: true,
    dormers: each(false, true),
  }.complexity().waste_percent == 20
}
