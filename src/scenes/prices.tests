// The lines and the total that the homeowner is quoted. Discounts have a file of their own.
import server/scenarios { Peers, write_file }
import ../main {
  FakeSupplier, refusal, reply_with, sent_quote, set_markup, whole_request, with_tool,
  with_whole_job,
}
import ../samples { company_json, hold_json, porch_json, whole_hold }

with scenarios, Peers = FakeSupplier {}

test "the whole job is held in one request, and quoted line by line" {
  with_whole_job(() => {
    reply_with(hold_json(whole_hold()))
    sent = sent_quote()
    expect sent.request == whole_request
    expect sent.text.contains("""
      Shingles (ARCH-SLATE): 72 bundles at $46.14 = $3,322.08
      Underlayment (SYN-10): 3 rolls at $135.59 = $406.77
      Ridge cap (RC-25): 3 at $74.40 = $223.20
      Eave drip edge (DE-10): 13 at $10.50 = $136.50
      Pipe boots (BOOT-3): 2 at $17.40 = $34.80
      Rake drip edge (DE-10): 9 at $10.50 = $94.50
      Labor: 24 squares at $185.50 = $4,452.00
      Tear-off: 24 squares at $55.00 = $1,320.00
      Permit: $250.00
      Sales tax on materials (8.25%): $347.97

      Total: $10,587.82
      """)

    expect sent.text.contains("We are holding these prices for you")
    for secret in ["supplier", "markup", "20%", "38.45", "112.99", "62.00", "8.75", "14.50"] {
      expect not sent.text.contains(secret)
    }
  })
}

test "a markup is added to each unit's price, and not to labor" {
  with_tool(() => {
    set_markup("10")
    expect sent_quote().text.contains("""
      Shingles (ARCH-SLATE): 72 bundles at $42.30 = $3,045.60
      Underlayment (SYN-10): 3 rolls at $124.29 = $372.87
      Labor: 24 squares at $185.50 = $4,452.00

      Total: $7,870.47
      """)
  })
}

test "it's the roofer who holds the prices just if there's a markup, however small" {
  (percent, words) = each(("0.00", "Our supplier is holding"), ("0.01", "We are holding"))
  with_tool(() => {
    set_markup(percent)
    expect sent_quote().text.contains(words)
  })
}

test "a starter course shares the shingles' SKU, but adds no squares to labor or a charge" {
  fields = `"accessories": [{"name": "Starter", "sku": "ARCH-SLATE", "quantity": 2}], `
    + `"charges": [{"name": "Tear-off", "per_square": 50}, {"name": "Cleanup", "amount": 0}], `
    + `"tax_percent": 6.000`
  with_tool(() => {
    write_file("job.json", porch_json(fields))
    sent = sent_quote()
    expect sent.request
      == `{"items":[{"sku":"ARCH-SLATE","quantity":6},{"sku":"SYN-10","quantity":1}],"days":4}`
    expect sent.text.contains("Our supplier is holding")
    expect sent.text.contains("""
      Shingles (ARCH-SLATE): 4 bundles at $38.45 = $153.80
      Underlayment (SYN-10): 1 roll at $112.99 = $112.99
      Starter (ARCH-SLATE): 2 at $38.45 = $76.90
      Labor: 1 1/3 squares at $185.50 = $247.33
      Tear-off: 1 1/3 squares at $50.00 = $66.67
      Cleanup: $0.00
      Sales tax on materials (6%): $20.62

      Total: $678.31
      """)
  })
}

test "labor can be free" {
  with_tool(() => {
    write_file("company.json", company_json.replace("185.50", "0"))
    expect sent_quote().total == "$3,107.37"
  })
}

test "a quote that's too large to count isn't sent" {
  with_tool(() => {
    write_file("company.json", company_json.replace("185.50", "90000000000000000"))
    expect refusal(2) == "roofquote: the job is too large to work out\n"
  })
}
