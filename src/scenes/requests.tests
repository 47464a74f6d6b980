// What the supplier is asked to hold.
import server/scenarios { Peers, checkpoint, write_file }
import ../main { FakeSupplier, refusal, reply_with, run_preview, run_send, sent_quote, with_tool }
import ../samples { barn_json, company_json, porch_json }

with scenarios, Peers = FakeSupplier {}

test "the supplier is asked for all that a barn needs, for the company's number of days" {
  days = each(30, 1, 366, Int.max_value())
  with_tool(() => {
    write_file("job.json", barn_json)
    write_file("company.json", company_json.replace(`"hold_days": 4`, "\"hold_days\": {days}"))
    reply_with("", status: 422)
    since = checkpoint()
    _ = refusal(1)

    items = `[{"sku":"TL-30","quantity":1107},{"sku":"FELT-15","quantity":93}]`
    expect since.outgoing_calls("POST") is [request]
      and request.body == `{"items":` + items + `,"days":` + "{days}" + `}`
  })
}

test "prices are held for three days unless the company says otherwise" {
  with_tool(() => {
    write_file("company.json", company_json.replace(",\n  \"hold_days\": 4", ""))
    expect run_send().stdout.contains("expires on Thursday, March 4, 2027 at 3:00 AM CST")
  })
}

test "a sum that's too large to ask for is refused before a hold is placed" {
  starter = `{"name": "Starter", "sku": "ARCH-SLATE", "quantity": 9223372036854775807}`
  with_tool(() => {
    write_file("job.json", porch_json("\"accessories\": [{starter}]"))
    expect refusal(2) == "roofquote: the job is too large to work out\n" and Peers.holds.is_empty()
  })
}

test "a send after a preview places its own hold" {
  with_tool(() => {
    expect run_preview().stdout.contains("under hold H-1.")
    expect sent_quote().text.contains("under hold H-2.")
  })
}
