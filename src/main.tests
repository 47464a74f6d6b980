// These tests run the real main on a simulated machine.
import server/scenarios { CommandResult, run_command, write_file }
import ./samples { job_json }

with scenarios

fn with_tool(scene: fn()) {
  scenarios.run(main, autostart: false, files: [("job.json", job_json)], scene)
}

// ## Measuring

test "measure shows the working for each plane" {
  with_tool(() => {
    expect run_command("measure job.json") == CommandResult {
      stdout: """
        Plane   Plan sq ft  Pitch  Multiplier  Waste  Squares  Bundles
        Front       720.00   6/12      1.1180    20%    9 2/3       29
        Back        720.00   6/12      1.1180    10%        9       27
        Garage      412.50   4/12      1.0541    15%    5 1/3       16
        Total                                              24       72

        Underlayment: 3 rolls

        """,
    }
  })
}

table Mistake     | right: Str               | wrong: Str                          | named: Str {
  no_area         | "412.5"                  | "0"                                 | "planes[2].plan_area"
  negative_area   | "412.5"                  | "-412.5"                            | "planes[2].plan_area"
  too_many_places | "412.5"                  | "412.504"                           | "planes[2].plan_area"
  too_steep       | `"pitch": 4`             | `"pitch": 25`                       | "planes[2].pitch"
  half_pitch      | `"pitch": 4`             | `"pitch": 4.5`                      | "planes[2].pitch"
  misspelled      | "valleys"                | "valley"                            | "valley isn't allowed"
  two_addresses   | "zoe@home.example"       | "zoe@home.example,eve@else.example" | "homeowner.email"
  line_break      | "Road"                   | `Road\r\nBcc: eve@else.example`     | "address"
  one_sku         | "SYN-10"                 | "ARCH-SLATE"                        | "different SKUs"
  empty_roll      | `"squares_per_roll": 10` | `"squares_per_roll": 0`             | "squares_per_roll"
}

test "a mistake in a job is refused by name" {
  mistake = each(Mistake.all)
  with_tool(() => {
    write_file("job.json", job_json.replace(mistake.right, mistake.wrong))
    run = run_command("measure job.json")
    expect run.exit_code == 2 and run.stdout == "" and run.stderr.contains(mistake.named)
  })
}

test "a missing job is refused" {
  with_tool(() => {
    expect run_command("measure x")
      == CommandResult { exit_code: 2, stderr: "roofquote: \"x\": no such file or folder\n" }
  })
}
