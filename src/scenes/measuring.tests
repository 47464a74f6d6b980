// What `measure` prints.
import server/scenarios { CommandResult, Peers, run_command, write_file }
import ../main { FakeSupplier, with_tool }
import ../samples { barn_json, porch_json, roof_json, whole_job_json }

with scenarios, Peers = FakeSupplier {}

test "measure shows the working for each plane" {
  with_tool(() => {
    expect run_command("measure job.json") == CommandResult {
      stdout: """
        Plane   Plan sq ft  Pitch  Multiplier  Waste  Squares  Bundles
        Front       720.00   6/12      1.1180    20%    9 2/3       29
        Back        720.00   6/12      1.1180    10%        9       27
        Garage      412.50   4/12      1.0541    15%    5 1/3       16
        Total                                              24       72

        Underlayment: 3 rolls

        """,
    }
  })
}

test "measure rounds a sliver up but not an exact area, and adds waste for each feature" {
  job = roof_json([
    `{"name": "Flat", "plan_area": 1000, "pitch": 0}`,
    `{"name": "Sliver more", "plan_area": 1000.01, "pitch": 0}`,
    `{"name": "Tower", "plan_area": 100, "pitch": 24, "valleys": true, "hips": true, "dormers": true}`,
    `{"name": "Dormer", "plan_area": 250, "pitch": 12, "dormers": true, "hips": false}`,
  ])
  with_tool(() => {
    write_file("job.json", job)
    expect run_command("measure job.json") == CommandResult {
      stdout: """
        Plane        Plan sq ft  Pitch  Multiplier  Waste  Squares  Bundles
        Flat           1,000.00   0/12      1.0000    10%       11       33
        Sliver more    1,000.01   0/12      1.0000    10%   11 1/3       34
        Tower            100.00  24/12      2.2361    20%        3        9
        Dormer           250.00  12/12      1.4142    15%    4 1/3       13
        Total                                               29 2/3       89

        Underlayment: 3 rolls

        """,
    }
  })
}

test "the smallest plane takes a bundle, and its accents don't shift the columns" {
  job = roof_json([
    `{"name": "Patio", "plan_area": 900, "pitch": 0}`,
    `{"name": "Cañón", "plan_area": 0.01, "pitch": 0}`,
  ])
  with_tool(() => {
    write_file("job.json", job)
    expect run_command("measure job.json") == CommandResult {
      stdout: """
        Plane  Plan sq ft  Pitch  Multiplier  Waste  Squares  Bundles
        Patio      900.00   0/12      1.0000    10%       10       30
        Cañón        0.01   0/12      1.0000    10%      1/3        1
        Total                                         10 1/3       31

        Underlayment: 2 rolls

        """,
    }
  })
}

test "a barn is measured in thousands" {
  with_tool(() => {
    write_file("job.json", barn_json)
    expect run_command("measure job.json") == CommandResult {
      stdout: """
        Plane  Plan sq ft  Pitch  Multiplier  Waste  Squares  Bundles
        Barn    30,000.00   6/12      1.1180    10%      369    1,107
        Total                                            369    1,107

        Underlayment: 93 rolls

        """,
    }
  })
}

test "measure lists the accessories after the underlayment" {
  with_tool(() => {
    plain = run_command("measure job.json").stdout
    write_file("job.json", whole_job_json)
    expect run_command("measure job.json") == CommandResult {
      stdout: plain + """
        Ridge cap (RC-25): 3
        Eave drip edge (DE-10): 13
        Pipe boots (BOOT-3): 2
        Rake drip edge (DE-10): 9

        """,
    }
  })
}

test "feet become the fewest units that reach them, and accessories add no squares" {
  accessories = [
    `{"name": "Exact", "sku": "RC-25", "feet": 75, "feet_per_unit": 25}`,
    `{"name": "Just over", "sku": "RC-25", "feet": 75.01, "feet_per_unit": 25}`,
    `{"name": "Sliver", "sku": "RC-25", "feet": 0.01, "feet_per_unit": 25}`,
    `{"name": "Hip cap", "sku": "HC-33", "feet": 99.9, "feet_per_unit": 33.3}`,
    `{"name": "Starter", "sku": "ARCH-SLATE", "quantity": 2}`,
    `{"name": "Cap nails", "sku": "CN-1", "quantity": 1200}`,
  ]
  with_tool(() => {
    write_file("job.json", porch_json("\"accessories\": [{accessories.join(", ")}]"))
    expect run_command("measure job.json") == CommandResult {
      stdout: """
        Plane  Plan sq ft  Pitch  Multiplier  Waste  Squares  Bundles
        Porch      100.00   4/12      1.0541    10%    1 1/3        4
        Total                                          1 1/3        4

        Underlayment: 1 roll
        Exact (RC-25): 3
        Just over (RC-25): 4
        Sliver (RC-25): 1
        Hip cap (HC-33): 3
        Starter (ARCH-SLATE): 2
        Cap nails (CN-1): 1,200

        """,
    }
  })
}
