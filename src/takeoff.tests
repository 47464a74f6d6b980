import ./samples { sample_job }

fn flat_roof(areas: [roof.PlanArea]) -> Job {
  planes = areas.map(plan_area => roof.Plane { name: "flat", plan_area, pitch: 0 })
  Job { ..sample_job(), planes }
}

test "each plane is rounded up by itself" {
  expect measure(flat_roof([1, 1, 1])) == Takeoff { bundles: 3, rolls: 1 }
}

test "a roll of ten squares goes under 30 bundles, and not 31" {
  expect measure(flat_roof([900])) == Takeoff { bundles: 30, rolls: 1 }
  expect measure(flat_roof([910])) == Takeoff { bundles: 31, rolls: 2 }
}

test "a roof with more bundles than can be counted is refused" {
  vast: roof.PlanArea = roof.SquareFeet.units(Int.max_value())
  expect measure(flat_roof(List.filled(4000, vast))) fails TooLarge {}
}

expect [1, 3, 74, 3001].map(squares_text) == ["1/3", "1", "24 2/3", "1,000 1/3"]
