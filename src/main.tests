// Helpers for the tests in scenes/, which has a file for each subject. Those run the real main on a
// simulated machine, with a fake supplier and mail relay. Each begins on Monday 2027-03-01 at 09:00
// UTC.
import sim
import tasks
import server/scenarios {
  Behavior, CommandResult, FakeResponse, OutgoingCall, PeerRequest, Peers, checkpoint,
  mail_relay_address, peer_address, run_command, set_peer, set_peer_behavior, wait, write_file,
}
import ./hold { Hold }
import ./samples {
  company_json, hold_json, job_json, names_code, porch_json, sample_hold, whole_hold,
  whole_job_json,
}

// `holds` has each hold that was placed, by its idempotency key.
pub shared type FakeSupplier { pub holds: Map<Text, Hold> = Map() }

pub FakeSupplier is Peers {
  fn respond(edit self, request: PeerRequest) -> FakeResponse {
    if request.peer != "supplier" { return FakeResponse {} }
    expect request.route == ["POST", "holds"]
    expect request.header("authorization") == "Bearer placeholder-token"

    key = request.header("idempotency-key") else return FakeResponse { status: 400 }
    hold = Hold {
      ..sample_hold(request.at + 24h * request.int_at("days")),
      id: "H-{@holds.size + 1}",
    }

    FakeResponse { status: 201, body: hold_json(@holds.get_or_insert(key, hold)) }
  }
}

with scenarios, Peers = FakeSupplier {}

// ## Setting the scene

pub const chicago_rule = "CST6CDT,M3.2.0,M11.1.0"
pub const no_settings: [Str] = ["SUPPLIER_URL", "SUPPLIER_TOKEN", "SMTP", "TZ"]

// Each of `changes` sets one environment variable, as "NAME=value", or unsets it, as "NAME".
pub fn with_settings(changes: [Str], scene: fn()) {
  usual: List<Text> = [
    "SUPPLIER_URL={peer_address("supplier")}",
    "SUPPLIER_TOKEN=placeholder-token",
    "SMTP={mail_relay_address("smtp")}",
    "TZ={chicago_rule}",
  ]
  var variables = changes.filter(change => change.has('='))
  for setting in usual {
    if not changes.any(change => change.cut('=').0 == setting.cut('=').0) {
      variables.push(setting)
    }
  }

  files: [(Str, [u8])] = [("job.json", job_json), ("company.json", company_json)]
  scenarios.run(main, autostart: false, settings: variables, files: files, scene)
}

pub fn with_tool(scene: fn()) { with_settings([], scene) }

pub fn with_whole_job(scene: fn()) {
  with_tool(() => {
    write_file("job.json", whole_job_json)
    set_markup("20")
    scene()
  })
}

pub fn set_markup(percent: Str) {
  fields = "\"markup_percent\": {percent}, \"hold_days\""
  write_file("company.json", company_json.replace(`"hold_days"`, fields))
}

// From now on the supplier gives this reply to every request, in place of a new hold.
pub fn reply_with(body: Str, status: Int = 200) {
  set_peer_behavior("supplier", Behavior { response: :status(status), body })
}

pub fn now() -> Moment { Moment.from_ms(checkpoint().at) }

// ## Running the tool

pub const preview_command = "preview job.json --company company.json"
pub const send_command = "send job.json --company company.json"

pub fn run_send() -> CommandResult { run_command(send_command) }

// Runs preview, and expects it to email nobody.
pub fn run_preview() -> CommandResult {
  since = checkpoint()
  run = run_command(preview_command)
  expect since.outgoing_calls("MAIL").is_empty()
  run
}

// What a `send` that worked asked the supplier for, emailed and printed, and the total that it
// gave.
pub data Sent { request: Text, text: Text, stdout: Text, total: Text }

// Runs send, and expects one request and one email, whose total is the one that the roofer is told.
pub fn sent_quote() -> Sent {
  since = checkpoint()
  run = run_send()
  expect run.exit_code == 0
  [request] = since.outgoing_calls("POST") else panic("there's one request")
  [email] = since.outgoing_calls("MAIL") else panic("there's one email")

  total = run.stdout.strip_prefix("Sent a quote for ")?.cut(' ').0 else panic("it gives a total")
  expect email.body.contains("Total: {total}\n")
  Sent { request: request.body, text: email.body, stdout: run.stdout, total }
}

// Runs send, expects it to fail and send nothing, and returns its message.
pub fn refusal(exit_code: Int) -> Text {
  since = checkpoint()
  run = run_send()
  expect run.exit_code == exit_code and run.stdout == "" and since.outgoing_calls("MAIL").is_empty()
  run.stderr
}

// Expects preview to fail just as send does, and returns their message.
pub fn refusal_by_both(exit_code: Int) -> Text {
  message = refusal(exit_code)
  expect run_preview() == CommandResult { exit_code, stderr: message }
  message
}

// What the supplier is asked for in `with_whole_job`.
pub const whole_request =
  `{"items":[{"sku":"ARCH-SLATE","quantity":72},{"sku":"SYN-10","quantity":3},`
    + `{"sku":"RC-25","quantity":3},{"sku":"DE-10","quantity":22},{"sku":"BOOT-3","quantity":2}],`
    + `"days":4}`

// ## Sending

test "send places a hold and emails the homeowner its prices and expiry" {
  with_tool(() => {
    since = checkpoint()
    expect run_send() == CommandResult {
      stdout: """
        Sent a quote for $7,559.37 to zoe@home.example.
        Hold H-1 expires on Friday, March 5, 2027 at 3:00 AM CST.

        """,
    }

    [email] = since.outgoing_calls("MAIL") else panic("there's one email")
    expect email.header("subject") == "Your roofing quote for 12 Cañada Road"
    expect email.body.contains("Total: $7,559.37")
    expect email.body.contains("expire on Friday, March 5, 2027 at 3:00 AM CST")

    // The supplier learns nothing of the homeowner, and is the only one to get the token.
    expect since.places_reached("Road") == [:mail("zoe@home.example")]
    expect since.places_reached("placeholder-token") == [:peer("supplier")]
  })
}

test "a hold that spans a change of the clocks is stated by the clocks on its last day" {
  // Each hold is placed at 09:00 UTC, two days before the change, and lasts for 96 hours.
  (days_to_wait, expiry) = each(
    (11, "Tuesday, March 16, 2027 at 4:00 AM CDT"),
    (249, "Tuesday, November 9, 2027 at 3:00 AM CST"),
  )
  with_tool(() => {
    wait(24h * days_to_wait)
    sent = sent_quote()
    expect sent.stdout.contains("expires on {expiry}.")
    expect sent.text.contains("expire on {expiry}.")
  })
}

test "labor can be free" {
  with_tool(() => {
    write_file("company.json", company_json.replace("185.50", "0"))
    expect sent_quote().total == "$3,107.37"
  })
}

test "a supplier or a relay that's down ends with 3" {
  with_tool(() => {
    set_peer("smtp", :down)
    expect refusal(3).contains("hold H-1 was placed, but the email failed")

    set_peer("supplier", :down)
    expect refusal(3).contains("the supplier didn't confirm a hold")
  })
}

test "a supplier's 401 is explained by SUPPLIER_TOKEN, without showing it" {
  with_tool(() => {
    reply_with(`{"reason": "placeholder-token has expired"}`, status: 401)
    message = refusal_by_both(3)
    expect message.contains("401") and message.contains("SUPPLIER_TOKEN")
    expect not message.contains("placeholder")
  })
}

test "a relay that takes the email and hangs up ends with 4" {
  with_tool(() => {
    set_peer("smtp", :drop)
    run = run_send()
    expect run.exit_code == 4 and run.stderr.contains("the quote for hold H-1 may have been sent")
  })
}

test "a quote that's too large to count isn't sent" {
  with_tool(() => {
    write_file("company.json", company_json.replace("185.50", "90000000000000000"))
    expect refusal(2) == "roofquote: the job is too large to work out\n"
  })
}

// ## The whole job

test "the whole job is held in one request, and quoted line by line" {
  with_whole_job(() => {
    reply_with(hold_json(whole_hold()))
    sent = sent_quote()
    expect sent.request == whole_request
    expect sent.text.contains("""
      Shingles (ARCH-SLATE): 72 bundles at $46.14 = $3,322.08
      Underlayment (SYN-10): 3 rolls at $135.59 = $406.77
      Ridge cap (RC-25): 3 at $74.40 = $223.20
      Eave drip edge (DE-10): 13 at $10.50 = $136.50
      Pipe boots (BOOT-3): 2 at $17.40 = $34.80
      Rake drip edge (DE-10): 9 at $10.50 = $94.50
      Labor: 24 squares at $185.50 = $4,452.00
      Tear-off: 24 squares at $55.00 = $1,320.00
      Permit: $250.00
      Sales tax on materials (8.25%): $347.97

      Total: $10,587.82
      """)

    expect sent.text.contains("We are holding these prices for you")
    for secret in ["supplier", "markup", "20%", "38.45", "112.99", "62.00", "8.75", "14.50"] {
      expect not sent.text.contains(secret)
    }
  })
}

test "a markup is added to each unit's price, and not to labor" {
  with_tool(() => {
    set_markup("10")
    expect sent_quote().text.contains("""
      Shingles (ARCH-SLATE): 72 bundles at $42.30 = $3,045.60
      Underlayment (SYN-10): 3 rolls at $124.29 = $372.87
      Labor: 24 squares at $185.50 = $4,452.00

      Total: $7,870.47
      """)
  })
}

test "it's the roofer who holds the prices just if there's a markup, however small" {
  (percent, words) = each(("0.00", "Our supplier is holding"), ("0.01", "We are holding"))
  with_tool(() => {
    set_markup(percent)
    expect sent_quote().text.contains(words)
  })
}

test "a starter course shares the shingles' SKU, but adds no squares to labor or a charge" {
  fields = `"accessories": [{"name": "Starter", "sku": "ARCH-SLATE", "quantity": 2}], `
    + `"charges": [{"name": "Tear-off", "per_square": 50}, {"name": "Cleanup", "amount": 0}], `
    + `"tax_percent": 6.000`
  with_tool(() => {
    write_file("job.json", porch_json(fields))
    sent = sent_quote()
    expect sent.request
      == `{"items":[{"sku":"ARCH-SLATE","quantity":6},{"sku":"SYN-10","quantity":1}],"days":4}`
    expect sent.text.contains("Our supplier is holding")
    expect sent.text.contains("""
      Shingles (ARCH-SLATE): 4 bundles at $38.45 = $153.80
      Underlayment (SYN-10): 1 roll at $112.99 = $112.99
      Starter (ARCH-SLATE): 2 at $38.45 = $76.90
      Labor: 1 1/3 squares at $185.50 = $247.33
      Tear-off: 1 1/3 squares at $50.00 = $66.67
      Cleanup: $0.00
      Sales tax on materials (6%): $20.62

      Total: $678.31
      """)
  })
}

// ## Previews

test "a preview makes the same request, and prints the email's text and the materials' cost" {
  with_whole_job(() => {
    reply_with(hold_json(whole_hold()))
    since = checkpoint()
    run = run_preview()
    expect since.outgoing_calls("POST") is [request] and request.body == whole_request

    text = sent_quote().text
    expect run == CommandResult { stdout: "{text}\nNot sent. The materials cost you $3,514.87.\n" }
  })
}

test "a preview needs more than 16 minutes left on its hold" {
  with_whole_job(() => {
    reply_with(hold_json(whole_hold(now() + 16m)))
    run = run_preview()
    expect run.exit_code == 1
      and run.stdout == ""
      and run.stderr.contains("has expired or is about to")

    reply_with(hold_json(whole_hold(now() + 16m + 1s)))
    expect run_preview().exit_code == 0
  })
}

table Setback | exit_code: Int {
  refused     | 1
  short       | 1
  unpriced    | 1
  expired     | 1
  too_large   | 2
  garbled     | 3
}

test "a preview fails just as send does, and prints nothing" {
  setback = each(Setback.all)
  with_whole_job(() => {
    var hold = if setback is :expired { whole_hold(now()) } else { whole_hold() }
    if setback is :short { hold.items[3].quantity = 21 }
    if setback is :unpriced { hold.items[4].unit_price = 0 }
    if setback is :too_large { hold.items[4].unit_price = 90_000_000_000_000_000 }
    reply_with(
      if setback is :garbled { "<html>" } else { hold_json(hold) },
      status: if setback is :refused { 422 } else { 201 },
    )

    _ = refusal_by_both(setback.exit_code)
  })
}

// ## The stated expiry

// Expects the homeowner, the roofer and a preview all to be given this expiry.
fn expect_stated(time_zone: Str, expires_at: Str, stated: Str) {
  with_settings(["TZ={time_zone}"], () => {
    reply_with(hold_json(expires_at: expires_at))
    sent = sent_quote()
    expect sent.stdout.ends_with("expires on {stated}.\n")
    expect sent.text.contains("expire on {stated}.")
    expect run_preview().stdout.contains("expire on {stated}.")
  })
}

test "a name that TZ spells out is only stated if it's one of the United States'" {
  expect_stated("Eastern-5", "2038-07-05T23:00:00Z", "Monday, July 5, 2038 at 11:00 PM UTC")
  expect_stated(chicago_rule, "2038-07-05T23:00:00Z", "Monday, July 5, 2038 at 6:00 PM CDT")
}

const american_hours = Map.of_pairs([
  ("ADT", -3),
  ("AST", -4),
  ("EDT", -4),
  ("EST", -5),
  ("CDT", -5),
  ("CST", -6),
  ("MDT", -6),
  ("MST", -7),
  ("PDT", -7),
  ("PST", -8),
  ("AKDT", -8),
  ("AKST", -9),
  ("HDT", -9),
  ("HST", -10),
])

type Hours = Int where -12 <= it <= 14
type Letter = u8 where 'A' <= it <= 'Z'
type Letters = List<Letter> where 3 <= it.size <= 8

// Expects 23:30 UTC to be stated in local time just if the name is American, at its usual offset.
fn expect_stated_under(name: Str, hours: Int) {
  expiry = "2038-07-05T23:30:00Z"
  stated = if american_hours.get(name) == hours {
    "Monday, July 5, 2038 at {11 + hours}:30 PM {name}"
  } else {
    "Monday, July 5, 2038 at 11:30 PM UTC"
  }

  expect_stated("<{name}>{-hours}", expiry, stated)
}

test "so it is for any name, at any offset" (name: Letters, hours: Hours) {
  expect_stated_under(name.map(letter => "{Char(letter)}").join(""), hours)
}

test "and for names that look right, at their own offset and at its opposite" {
  (name, hours) = each(
    american_hours.map((name, hours) => ("{name}", hours))
      + [("Central", -6), ("CET", 1), ("GMT", 0), ("-05", -5), ("TZif", 2)]
  )
  expect_stated_under(name, each(hours, -hours))
}

test "an expiry at midnight is stated as the minute before, and no other time is" {
  (time_zone, expires_at, stated) = each(
    (chicago_rule, "2038-01-12T00:00:00-06:00", "Monday, January 11, 2038 at 11:59 PM CST"),
    (chicago_rule, "2038-01-12T00:00:59-06:00", "Monday, January 11, 2038 at 11:59 PM CST"),
    (chicago_rule, "2038-01-12T00:01:00-06:00", "Tuesday, January 12, 2038 at 12:01 AM CST"),
    (chicago_rule, "2038-01-12T00:00:00Z", "Monday, January 11, 2038 at 6:00 PM CST"),
    (chicago_rule, "2038-01-12T12:00:00-06:00", "Tuesday, January 12, 2038 at 12:00 PM CST"),
    ("Eastern-5", "2038-01-01T00:00:00Z", "Thursday, December 31, 2037 at 11:59 PM UTC"),
  )
  expect_stated(time_zone, expires_at, stated)
}

test "the 16 minutes count from midnight itself" {
  with_tool(() => {
    reply_with(hold_json(expires_at: "2027-03-02T00:00:00-06:00"))
    wait(21h - 16m - 30s)
    expect sent_quote().total == "$7,559.37"
    wait(30s)
    expect refusal(1).ends_with("about to, on Monday, March 1, 2027 at 11:59 PM CST\n")
  })
}

// ## Discounts

fn set_discount(job: Str, percent: Str) {
  write_file("job.json", job.replace(`"planes"`, "\"discount_percent\": {percent}, \"planes\""))
}

test "a job with a discount is measured as before, and gets as far as the settings" {
  percent = each("10", "7.25", "100")
  with_settings(no_settings, () => {
    write_file("job.json", whole_job_json)
    measured = run_command("measure job.json")
    set_discount(whole_job_json, percent)
    expect run_command("measure job.json") == measured
    run = run_preview()
    expect run.exit_code == 2 and run.stderr.contains("SUPPLIER_URL")
  })
}

test "a discount comes off the materials and their tax, but not the request or the cost" {
  with_whole_job(() => {
    set_discount(whole_job_json, "10")
    reply_with(hold_json(whole_hold()))
    sent = sent_quote()
    expect sent.request == whole_request
    expect sent.text.contains("""
      Shingles (ARCH-SLATE): 72 bundles at $41.53 = $2,990.16
      Underlayment (SYN-10): 3 rolls at $122.03 = $366.09
      Ridge cap (RC-25): 3 at $66.96 = $200.88
      Eave drip edge (DE-10): 13 at $9.45 = $122.85
      Pipe boots (BOOT-3): 2 at $15.66 = $31.32
      Rake drip edge (DE-10): 9 at $9.45 = $85.05
      Labor: 24 squares at $185.50 = $4,452.00
      Tear-off: 24 squares at $55.00 = $1,320.00
      Permit: $250.00
      Sales tax on materials (8.25%): $313.20

      Total: $10,131.55

      These prices include your discount, which saves you $421.50 on materials.

      A square is 100 square feet of roof. The quantities allow for slope and waste.
      """)

    expect run_preview()
      == CommandResult { stdout: "{sent.text}\nNot sent. The materials cost you $3,514.87.\n" }
  })
}

test "a discount comes off each unit's marked-up price" {
  with_tool(() => {
    set_markup("10")
    set_discount(job_json, "5")
    expect sent_quote().text.contains("""
      Shingles (ARCH-SLATE): 72 bundles at $40.19 = $2,893.68
      Underlayment (SYN-10): 3 rolls at $118.08 = $354.24
      Labor: 24 squares at $185.50 = $4,452.00

      Total: $7,699.92

      These prices include your discount, which saves you $170.55 on materials.
      """)
  })
}

test "a discount that's deeper than the markup is quoted at the held prices" {
  percent = each("10", "100")
  with_tool(() => {
    set_markup("10")
    set_discount(job_json, percent)
    expect sent_quote().text.contains("""
      Shingles (ARCH-SLATE): 72 bundles at $38.45 = $2,768.40
      Underlayment (SYN-10): 3 rolls at $112.99 = $338.97
      Labor: 24 squares at $185.50 = $4,452.00

      Total: $7,559.37

      These prices include your discount, which saves you $311.10 on materials.
      """)
  })
}

test "the roofer is warned just if the held price kept some of the discount from being given" {
  warning = "roofquote: the quote gives less than discount_percent, "
    + "since no material goes below its held price\n"

  // At 16.67% both prices come to just the held ones. At 16.68%, only the roll's would be less.
  (markup, percent, is_limited) = each(
    ("20", "16.67", false),
    ("20", "16.68", true),
    ("20", "100", true),
    ("0", "10", true),
    ("0", "0", false),
  )
  with_tool(() => {
    set_markup(markup)
    set_discount(job_json, percent)
    reply_with(hold_json(sample_hold(per_bundle: 20)))
    for run in [run_preview(), run_send()] {
      expect run.exit_code == 0 and run.stderr == if is_limited { warning } else { "" }
    }
  })
}

test "a saving of one cent is stated" {
  with_tool(() => {
    set_markup("10")
    set_discount(porch_json(`"tax_percent": 0`), "0.01")  // It comes off the one roll alone.
    expect sent_quote().text.contains("which saves you $0.01 on materials.")
  })
}

test "a saving is exact, even if it's more than any total could be" {
  with_tool(() => {
    set_markup("90000000000000000")
    set_discount(job_json, "100")
    expect sent_quote().text.contains("saves you $2,796,633,000,000,000,000.00 on materials.")
  })
}

test "a discount that takes nothing off changes nothing in the email" {
  (markup, percent) = each(("20", "0"), ("0", "0"), ("0", "10"), ("10", "0.01"))
  with_tool(() => {
    set_markup(markup)
    reply_with(hold_json(sample_hold(per_roll: 40)))
    sent = sent_quote()
    set_discount(job_json, percent)
    expect sent_quote() == sent
  })
}

// ## Failures and races

fn is_quote_for(email: OutgoingCall, hold: Hold) -> Bool {
  email.body.contains("under hold {hold.id}.") and Moment.from_ms(email.at) < hold.expires_at
}

test "whatever fails, there's at most one email, under a live hold, and the exit code is honest" {
  with_tool(() => {
    since = checkpoint()
    run = simulate(() => run_send())
    wait(1m)  // This lets anything that's still on its way arrive.

    emails = since.outgoing_calls("MAIL")
    expect Peers.holds.size <= 1 and emails.size <= 1
    expect emails.all(email => Peers.holds.any((_, hold) => is_quote_for(email, hold)))
    if run.exit_code == 0 { expect emails.size == 1 }
    if run.exit_code is 1 | 2 | 3 { expect emails.is_empty() }

    own_message = run.stderr.lines().first_where(line => line.starts_with("roofquote:")) else ""
    expect not names_code(own_message.replace(".json", ""))
      and not run.stderr.contains("placeholder")
  })
}

test "whatever fails, a preview emails nobody, and prints a whole quote or nothing" {
  with_tool(() => {
    since = checkpoint()
    run = simulate(() => run_command(preview_command))
    wait(1m)

    expect Peers.holds.size <= 1 and since.outgoing_calls("MAIL").is_empty()
    if run.exit_code == 0 {
      expect run.stdout.ends_with("The materials cost you $3,107.37.\n")
    }

    if run.exit_code is 1 | 2 | 3 { expect run.stdout == "" }
  })
}

test "two runs at once each quote their own hold" {
  with_tool(() => {
    since = checkpoint()
    runs = simulate(only: [], () => tasks.map_index(2, _ => run_send()))
    expect runs.all(run => run.exit_code == 0) and Peers.holds.size == 2

    emails = since.outgoing_calls("MAIL")
    expect Peers.holds.all((_, hold) => emails.count(email => is_quote_for(email, hold)) == 1)
  })
}
