// What a discount takes off, and what the homeowner and the roofer are told of it.
import server/scenarios { CommandResult, Peers, run_command, write_file }
import ../main {
  FakeSupplier, no_settings, reply_with, run_preview, run_send, sent_quote, set_markup,
  whole_request, with_settings, with_tool, with_whole_job,
}
import ../samples { hold_json, job_json, porch_json, sample_hold, whole_hold, whole_job_json }

with scenarios, Peers = FakeSupplier {}

fn set_discount(job: Str, percent: Str) {
  write_file("job.json", job.replace(`"planes"`, "\"discount_percent\": {percent}, \"planes\""))
}

test "a job with a discount is accepted, and is measured like one without" {
  percent = each("10", "7.25", "100")
  with_settings(no_settings, () => {
    write_file("job.json", whole_job_json)
    measured = run_command("measure job.json")
    set_discount(whole_job_json, percent)
    expect run_command("measure job.json") == measured
    run = run_preview()
    expect run.exit_code == 2 and run.stderr.contains("SUPPLIER_URL")
  })
}

test "a discount comes off the materials and their tax, but not the request or the cost" {
  with_whole_job(() => {
    set_discount(whole_job_json, "10")
    reply_with(hold_json(whole_hold()))
    sent = sent_quote()
    expect sent.request == whole_request
    expect sent.text.contains("""
      Shingles (ARCH-SLATE): 72 bundles at $41.53 = $2,990.16
      Underlayment (SYN-10): 3 rolls at $122.03 = $366.09
      Ridge cap (RC-25): 3 at $66.96 = $200.88
      Eave drip edge (DE-10): 13 at $9.45 = $122.85
      Pipe boots (BOOT-3): 2 at $15.66 = $31.32
      Rake drip edge (DE-10): 9 at $9.45 = $85.05
      Labor: 24 squares at $185.50 = $4,452.00
      Tear-off: 24 squares at $55.00 = $1,320.00
      Permit: $250.00
      Sales tax on materials (8.25%): $313.20

      Total: $10,131.55

      These prices include your discount, which saves you $421.50 on materials.

      A square is 100 square feet of roof. The quantities allow for slope and waste.
      """)

    expect run_preview()
      == CommandResult { stdout: "{sent.text}\nNot sent. The materials cost you $3,514.87.\n" }
  })
}

test "a discount comes off each unit's marked-up price" {
  with_tool(() => {
    set_markup("10")
    set_discount(job_json, "5")
    expect sent_quote().text.contains("""
      Shingles (ARCH-SLATE): 72 bundles at $40.19 = $2,893.68
      Underlayment (SYN-10): 3 rolls at $118.08 = $354.24
      Labor: 24 squares at $185.50 = $4,452.00

      Total: $7,699.92

      These prices include your discount, which saves you $170.55 on materials.
      """)
  })
}

test "a discount that's deeper than the markup is quoted at the held prices" {
  percent = each("10", "100")
  with_tool(() => {
    set_markup("10")
    set_discount(job_json, percent)
    expect sent_quote().text.contains("""
      Shingles (ARCH-SLATE): 72 bundles at $38.45 = $2,768.40
      Underlayment (SYN-10): 3 rolls at $112.99 = $338.97
      Labor: 24 squares at $185.50 = $4,452.00

      Total: $7,559.37

      These prices include your discount, which saves you $311.10 on materials.
      """)
  })
}

test "the roofer is warned just if the held price kept some of the discount from being given" {
  warning = "roofquote: the quote gives less than discount_percent, "
    + "since no material goes below its held price\n"

  // At 16.67% both prices come to just the held ones. At 16.68%, only the roll's would be less.
  (markup, percent, is_limited) = each(
    ("20", "16.67", false),
    ("20", "16.68", true),
    ("20", "100", true),
    ("0", "10", true),
    ("0", "0", false),
  )
  with_tool(() => {
    set_markup(markup)
    set_discount(job_json, percent)
    reply_with(hold_json(sample_hold(per_bundle: 20)))
    for run in [run_preview(), run_send()] {
      expect run.exit_code == 0 and run.stderr == if is_limited { warning } else { "" }
    }
  })
}

test "a saving of one cent is stated" {
  with_tool(() => {
    set_markup("10")
    set_discount(porch_json(`"tax_percent": 0`), "0.01")  // It comes off the one roll alone.
    expect sent_quote().text.contains("which saves you $0.01 on materials.")
  })
}

test "a saving is exact, even if it's more than any total could be" {
  with_tool(() => {
    set_markup("90000000000000000")
    set_discount(job_json, "100")
    expect sent_quote().text.contains("saves you $2,796,633,000,000,000,000.00 on materials.")
  })
}

test "a discount that takes nothing off changes nothing in the email" {
  (markup, percent) = each(("20", "0"), ("0", "0"), ("0", "10"), ("10", "0.01"))
  with_tool(() => {
    set_markup(markup)
    reply_with(hold_json(sample_hold(per_roll: 40)))
    sent = sent_quote()
    set_discount(job_json, percent)
    expect sent_quote() == sent
  })
}
