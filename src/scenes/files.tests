// Which jobs and companies' files are refused, and what their optional fields mean.
import server/scenarios { CommandResult, Peers, run_command, write_file }
import ../main {
  FakeSupplier, preview_command, refusal_by_both, reply_with, send_command, sent_quote, with_tool,
}
import ../samples { company_json, hold_json, job_json, porch_json, whole_hold }

with scenarios, Peers = FakeSupplier {}

// ## A job

// Expects each command to refuse the job, and to say where the mistake is.
fn expect_job_refused(job: Str, named: Str) {
  with_tool(() => {
    write_file("job.json", job)
    for command in ["measure job.json", preview_command, send_command] {
      run = run_command(command)
      expect run.exit_code == 2 and run.stdout == "" and run.stderr.contains(named)
    }

    expect Peers.holds.is_empty()
  })
}

test "a missing job is refused" {
  with_tool(() => {
    expect run_command("measure x")
      == CommandResult { exit_code: 2, stderr: "roofquote: \"x\": no such file or folder\n" }
  })
}

table Mistake     | right: Str               | wrong: Str                          | named: Str {
  no_area         | "412.5"                  | "0"                                 | "planes[2].plan_area"
  negative_area   | "412.5"                  | "-412.5"                            | "planes[2].plan_area"
  too_many_places | "412.5"                  | "412.504"                           | "planes[2].plan_area"
  too_steep       | `"pitch": 4`             | `"pitch": 25`                       | "planes[2].pitch"
  half_pitch      | `"pitch": 4`             | `"pitch": 4.5`                      | "planes[2].pitch"
  misspelled      | "valleys"                | "valley"                            | "valley isn't allowed"
  two_addresses   | "zoe@home.example"       | "zoe@home.example,eve@else.example" | "homeowner.email"
  line_break      | "Road"                   | `Road\r\nBcc: eve@else.example`     | "address"
  one_sku         | "SYN-10"                 | "ARCH-SLATE"                        | "different SKUs"
  empty_roll      | `"squares_per_roll": 10` | `"squares_per_roll": 0`             | "squares_per_roll"
}

test "a mistake in a job is refused by name" {
  mistake = each(Mistake.all)
  expect_job_refused(job_json.replace(mistake.right, mistake.wrong), mistake.named)
}

test "a misspelled field of a job is told its right name" {
  expect_job_refused(job_json.replace("valleys", "valley"), "valleys")
}

test "an accessory needs either a quantity or both lengths, all more than 0" {
  (amounts, named) = each(
    ("", "accessories[0]"),
    (`, "feet": 62.5`, "accessories[0]"),
    (`, "feet_per_unit": 25`, "accessories[0]"),
    (`, "quantity": 3, "feet": 62.5`, "accessories[0]"),
    (`, "quantity": 3, "feet_per_unit": 25`, "accessories[0]"),
    (`, "quantity": 3, "feet": 62.5, "feet_per_unit": 25`, "accessories[0]"),
    (`, "quantity": 0`, "accessories[0].quantity"),
    (`, "quantity": 2.5`, "accessories[0].quantity"),
    (`, "quantity": null, "feet": 62.5, "feet_per_unit": 25`, "accessories[0].quantity"),
    (`, "feet": 0, "feet_per_unit": 25`, "accessories[0].feet"),
    (`, "feet": 62.501, "feet_per_unit": 25`, "accessories[0].feet"),
    (`, "feet": 62.5, "feet_per_unit": 0`, "accessories[0].feet_per_unit"),
    (`, "quantity": 3, "waste": 10`, "accessories[0]"),
  )
  expect_job_refused(
    porch_json(`"accessories": [{"name": "Ridge cap", "sku": "RC-25"` + amounts + `}]`),
    named,
  )
}

test "an accessory's name and SKU have to fit in one line" {
  (labels, named) = each(
    (`"name": "Cap\nTotal: $1.00", "sku": "RC-25"`, "accessories[0].name"),
    (`"name": "Ridge cap", "sku": " "`, "accessories[0].sku"),
    (`"name": "Ridge cap"`, "accessories[0]"),
  )
  expect_job_refused(porch_json(`"accessories": [{"quantity": 3, ` + labels + `}]`), named)
}

test "a charge needs either an amount or a per_square, of 0 or more" {
  (charge, named) = each(
    (`{"name": "Tear-off"}`, "charges[1]"),
    (`{"name": "Tear-off", "amount": 0, "per_square": 55}`, "charges[1]"),
    (`{"name": "Tear-off", "amount": null, "per_square": 55}`, "charges[1].amount"),
    (`{"name": "Discount", "amount": -0.01}`, "charges[1].amount"),
    (`{"name": "Tear-off", "per_square": -55}`, "charges[1].per_square"),
    (`{"name": "Tear-off", "per_square": 55.001}`, "charges[1].per_square"),
    (`{"name": "Tear-off", "amount": 5, "per_sqaure": 55}`, "charges[1]"),
    (`{"name": "Tear\noff", "amount": 5}`, "charges[1].name"),
  )
  expect_job_refused(
    porch_json(`"charges": [{"name": "Permit", "amount": 250}, ` + charge + `]`),
    named,
  )
}

test "what's ignored in a hold is still refused in a job" {
  boots = `{"name": "Pipe boots", "sku": "BOOT-3", "quantity": 2}`
  (fields, named) = each(
    ("\"accessories\": [{boots.replace("2", "0")}]", "accessories[0].quantity"),
    ("\"accessories\": [{boots}, {boots.replace("2", "1.5")}]", "accessories[1].quantity"),
    (`"charges": [{"name": "Rebate", "amount": -5}]`, "charges[0].amount"),
    (`"charges": [{"name": "Delivery", "amount": null}]`, "charges[0]"),
  )
  expect_job_refused(porch_json(fields), named)
}

test "a rate of tax is 0 to 100, to three places" {
  percent = each("100.001", "-0.001", "8.2501", "null", `"8.25%"`)
  expect_job_refused(porch_json(`"tax_percent": ` + percent), "tax_percent")
}

test "a discount is 0 to 100, to two places" {
  percent = each("-5", "-0.01", "100.01", "7.125", "null", `"10%"`)
  expect_job_refused(porch_json(`"discount_percent": ` + percent), "discount_percent")
}

test "a job's empty lists and a tax of 0 mean the same as leaving them out" {
  fields = `"accessories": [], "charges": [], "tax_percent": 0, "planes"`
  with_tool(() => {
    measured = run_command("measure job.json")
    reply_with(hold_json(whole_hold()))
    sent = sent_quote()
    write_file("job.json", job_json.replace(`"planes"`, fields))
    expect run_command("measure job.json") == measured and sent_quote() == sent
  })
}

// ## The company

test "a quote needs --company" {
  command = each("preview job.json", "send job.json")
  with_tool(() => {
    run = run_command(command)
    expect run.exit_code == 2 and run.stdout == "" and run.stderr.contains("--company")
  })
}

test "a mistake in the company's file is named, and no hold is placed" {
  (right, wrong, named) = each(
    ("185.50", each("-185.50", "185.125"), "labor_per_square"),
    (`"hold_days": 4`, `"hold_days": 0`, "hold_days"),
    (`"hold_days": 4`, `"markup_percent": ` + each("-0.01", "20.001", "null"), "markup_percent"),
    ("hold_days", "hold_day", "hold_day isn't allowed"),
  )
  with_tool(() => {
    write_file("company.json", company_json.replace(right, wrong))
    expect refusal_by_both(2).contains(named) and Peers.holds.is_empty()
  })
}
