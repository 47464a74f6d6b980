// Helpers for the tests in scenes/, which has a file for each subject. Those run the real main on a
// simulated machine, with a fake supplier and mail relay. Each begins on Monday 2027-03-01 at 09:00
// UTC.
import sim
import tasks
import server/scenarios {
  Behavior, CommandResult, FakeResponse, OutgoingCall, PeerRequest, Peers, checkpoint,
  mail_relay_address, peer_address, run_command, set_peer, set_peer_behavior, wait, write_file,
}
import ./hold { Hold }
import ./samples {
  company_json, hold_json, job_json, names_code, sample_hold, whole_hold, whole_job_json,
}

// `holds` has each hold that was placed, by its idempotency key.
pub shared type FakeSupplier { pub holds: Map<Text, Hold> = Map() }

pub FakeSupplier is Peers {
  fn respond(edit self, request: PeerRequest) -> FakeResponse {
    if request.peer != "supplier" { return FakeResponse {} }
    expect request.route == ["POST", "holds"]
    expect request.header("authorization") == "Bearer placeholder-token"

    key = request.header("idempotency-key") else return FakeResponse { status: 400 }
    hold = Hold {
      ..sample_hold(request.at + 24h * request.int_at("days")),
      id: "H-{@holds.size + 1}",
    }

    FakeResponse { status: 201, body: hold_json(@holds.get_or_insert(key, hold)) }
  }
}

with scenarios, Peers = FakeSupplier {}

// ## Setting the scene

pub const chicago_rule = "CST6CDT,M3.2.0,M11.1.0"
pub const no_settings: [Str] = ["SUPPLIER_URL", "SUPPLIER_TOKEN", "SMTP", "TZ"]

// Each of `changes` sets one environment variable, as "NAME=value", or unsets it, as "NAME".
pub fn with_settings(changes: [Str], scene: fn()) {
  usual: List<Text> = [
    "SUPPLIER_URL={peer_address("supplier")}",
    "SUPPLIER_TOKEN=placeholder-token",
    "SMTP={mail_relay_address("smtp")}",
    "TZ={chicago_rule}",
  ]
  var variables = changes.filter(change => change.has('='))
  for setting in usual {
    if not changes.any(change => change.cut('=').0 == setting.cut('=').0) {
      variables.push(setting)
    }
  }

  files: [(Str, [u8])] = [("job.json", job_json), ("company.json", company_json)]
  scenarios.run(main, autostart: false, settings: variables, files: files, scene)
}

pub fn with_tool(scene: fn()) { with_settings([], scene) }

pub fn with_whole_job(scene: fn()) {
  with_tool(() => {
    write_file("job.json", whole_job_json)
    set_markup("20")
    scene()
  })
}

pub fn set_markup(percent: Str) {
  fields = "\"markup_percent\": {percent}, \"hold_days\""
  write_file("company.json", company_json.replace(`"hold_days"`, fields))
}

// From now on the supplier gives this reply to every request, in place of a new hold.
pub fn reply_with(body: Str, status: Int = 200) {
  set_peer_behavior("supplier", Behavior { response: :status(status), body })
}

pub fn now() -> Moment { Moment.from_ms(checkpoint().at) }

// ## Running the tool

pub const preview_command = "preview job.json --company company.json"
pub const send_command = "send job.json --company company.json"

pub fn run_send() -> CommandResult { run_command(send_command) }

// Runs preview, and expects it to email nobody.
pub fn run_preview() -> CommandResult {
  since = checkpoint()
  run = run_command(preview_command)
  expect since.outgoing_calls("MAIL").is_empty()
  run
}

// What a `send` that worked asked the supplier for, emailed and printed, and the total that it
// gave.
pub data Sent { request: Text, text: Text, stdout: Text, total: Text }

// Runs send, and expects one request and one email, whose total is the one that the roofer is told.
pub fn sent_quote() -> Sent {
  since = checkpoint()
  run = run_send()
  expect run.exit_code == 0
  [request] = since.outgoing_calls("POST") else panic("there's one request")
  [email] = since.outgoing_calls("MAIL") else panic("there's one email")

  total = run.stdout.strip_prefix("Sent a quote for ")?.cut(' ').0 else panic("it gives a total")
  expect email.body.contains("Total: {total}\n")
  Sent { request: request.body, text: email.body, stdout: run.stdout, total }
}

// Runs send, expects it to fail and send nothing, and returns its message.
pub fn refusal(exit_code: Int) -> Text {
  since = checkpoint()
  run = run_send()
  expect run.exit_code == exit_code and run.stdout == "" and since.outgoing_calls("MAIL").is_empty()
  run.stderr
}

// Expects preview to fail just as send does, and returns their message.
pub fn refusal_by_both(exit_code: Int) -> Text {
  message = refusal(exit_code)
  expect run_preview() == CommandResult { exit_code, stderr: message }
  message
}

// What the supplier is asked for in `with_whole_job`.
pub const whole_request =
  `{"items":[{"sku":"ARCH-SLATE","quantity":72},{"sku":"SYN-10","quantity":3},`
    + `{"sku":"RC-25","quantity":3},{"sku":"DE-10","quantity":22},{"sku":"BOOT-3","quantity":2}],`
    + `"days":4}`

// ## Sending

test "send places a hold and emails the homeowner its prices and expiry" {
  with_tool(() => {
    since = checkpoint()
    expect run_send() == CommandResult {
      stdout: """
        Sent a quote for $7,559.37 to zoe@home.example.
        Hold H-1 expires on Friday, March 5, 2027 at 3:00 AM CST.

        """,
    }

    [email] = since.outgoing_calls("MAIL") else panic("there's one email")
    expect email.header("subject") == "Your roofing quote for 12 Cañada Road"
    expect email.body.contains("Total: $7,559.37")
    expect email.body.contains("expire on Friday, March 5, 2027 at 3:00 AM CST")

    // The supplier learns nothing of the homeowner, and is the only one to get the token.
    expect since.places_reached("Road") == [:mail("zoe@home.example")]
    expect since.places_reached("placeholder-token") == [:peer("supplier")]
  })
}

test "a hold that spans a change of the clocks is stated by the clocks on its last day" {
  // Each hold is placed at 09:00 UTC, two days before the change, and lasts for 96 hours.
  (days_to_wait, expiry) = each(
    (11, "Tuesday, March 16, 2027 at 4:00 AM CDT"),
    (249, "Tuesday, November 9, 2027 at 3:00 AM CST"),
  )
  with_tool(() => {
    wait(24h * days_to_wait)
    sent = sent_quote()
    expect sent.stdout.contains("expires on {expiry}.")
    expect sent.text.contains("expire on {expiry}.")
  })
}

test "a supplier or a relay that's down ends with 3" {
  with_tool(() => {
    set_peer("smtp", :down)
    expect refusal(3).contains("hold H-1 was placed, but the email failed")

    set_peer("supplier", :down)
    expect refusal(3).contains("the supplier didn't confirm a hold")
  })
}

test "a supplier's 401 is explained by SUPPLIER_TOKEN, without showing it" {
  with_tool(() => {
    reply_with(`{"reason": "placeholder-token has expired"}`, status: 401)
    message = refusal_by_both(3)
    expect message.contains("401") and message.contains("SUPPLIER_TOKEN")
    expect not message.contains("placeholder")
  })
}

test "a relay that takes the email and hangs up ends with 4" {
  with_tool(() => {
    set_peer("smtp", :drop)
    run = run_send()
    expect run.exit_code == 4 and run.stderr.contains("the quote for hold H-1 may have been sent")
  })
}

// ## Previews

test "a preview makes the same request, and prints the email's text and the materials' cost" {
  with_whole_job(() => {
    reply_with(hold_json(whole_hold()))
    since = checkpoint()
    run = run_preview()
    expect since.outgoing_calls("POST") is [request] and request.body == whole_request

    text = sent_quote().text
    expect run == CommandResult { stdout: "{text}\nNot sent. The materials cost you $3,514.87.\n" }
  })
}

test "a preview needs more than 16 minutes left on its hold" {
  with_whole_job(() => {
    reply_with(hold_json(whole_hold(now() + 16m)))
    run = run_preview()
    expect run.exit_code == 1
      and run.stdout == ""
      and run.stderr.contains("has expired or is about to")

    reply_with(hold_json(whole_hold(now() + 16m + 1s)))
    expect run_preview().exit_code == 0
  })
}

table Setback | exit_code: Int {
  refused     | 1
  short       | 1
  unpriced    | 1
  expired     | 1
  too_large   | 2
  garbled     | 3
}

test "a preview fails just as send does, and prints nothing" {
  setback = each(Setback.all)
  with_whole_job(() => {
    var hold = if setback is :expired { whole_hold(now()) } else { whole_hold() }
    if setback is :short { hold.items[3].quantity = 21 }
    if setback is :unpriced { hold.items[4].unit_price = 0 }
    if setback is :too_large { hold.items[4].unit_price = 90_000_000_000_000_000 }
    reply_with(
      if setback is :garbled { "<html>" } else { hold_json(hold) },
      status: if setback is :refused { 422 } else { 201 },
    )

    _ = refusal_by_both(setback.exit_code)
  })
}

// ## The stated expiry

// Expects the homeowner, the roofer and a preview all to be given this expiry.
fn expect_stated(time_zone: Str, expires_at: Str, stated: Str) {
  with_settings(["TZ={time_zone}"], () => {
    reply_with(hold_json(expires_at: expires_at))
    sent = sent_quote()
    expect sent.stdout.ends_with("expires on {stated}.\n")
    expect sent.text.contains("expire on {stated}.")
    expect run_preview().stdout.contains("expire on {stated}.")
  })
}

test "a name that TZ spells out is only stated if it's one of the United States'" {
  expect_stated("Eastern-5", "2038-07-05T23:00:00Z", "Monday, July 5, 2038 at 11:00 PM UTC")
  expect_stated(chicago_rule, "2038-07-05T23:00:00Z", "Monday, July 5, 2038 at 6:00 PM CDT")
}

const american_hours = Map.of_pairs([
  ("ADT", -3),
  ("AST", -4),
  ("EDT", -4),
  ("EST", -5),
  ("CDT", -5),
  ("CST", -6),
  ("MDT", -6),
  ("MST", -7),
  ("PDT", -7),
  ("PST", -8),
  ("AKDT", -8),
  ("AKST", -9),
  ("HDT", -9),
  ("HST", -10),
])

type Hours = Int where -12 <= it <= 14
type Letter = u8 where 'A' <= it <= 'Z'
type Letters = List<Letter> where 3 <= it.size <= 8

// Expects 23:30 UTC to be stated in local time just if the name is American, at its usual offset.
fn expect_stated_under(name: Str, hours: Int) {
  expiry = "2038-07-05T23:30:00Z"
  stated = if american_hours.get(name) == hours {
    "Monday, July 5, 2038 at {11 + hours}:30 PM {name}"
  } else {
    "Monday, July 5, 2038 at 11:30 PM UTC"
  }

  expect_stated("<{name}>{-hours}", expiry, stated)
}

test "so it is for any name, at any offset" (name: Letters, hours: Hours) {
  expect_stated_under(name.map(letter => "{Char(letter)}").join(""), hours)
}

test "and for names that look right, at their own offset and at its opposite" {
  (name, hours) = each(
    american_hours.map((name, hours) => ("{name}", hours))
      + [("Central", -6), ("CET", 1), ("GMT", 0), ("-05", -5), ("TZif", 2)]
  )
  expect_stated_under(name, each(hours, -hours))
}

test "an expiry at midnight is stated as the minute before, and no other time is" {
  (time_zone, expires_at, stated) = each(
    (chicago_rule, "2038-01-12T00:00:00-06:00", "Monday, January 11, 2038 at 11:59 PM CST"),
    (chicago_rule, "2038-01-12T00:00:59-06:00", "Monday, January 11, 2038 at 11:59 PM CST"),
    (chicago_rule, "2038-01-12T00:01:00-06:00", "Tuesday, January 12, 2038 at 12:01 AM CST"),
    (chicago_rule, "2038-01-12T00:00:00Z", "Monday, January 11, 2038 at 6:00 PM CST"),
    (chicago_rule, "2038-01-12T12:00:00-06:00", "Tuesday, January 12, 2038 at 12:00 PM CST"),
    ("Eastern-5", "2038-01-01T00:00:00Z", "Thursday, December 31, 2037 at 11:59 PM UTC"),
  )
  expect_stated(time_zone, expires_at, stated)
}

test "the 16 minutes count from midnight itself" {
  with_tool(() => {
    reply_with(hold_json(expires_at: "2027-03-02T00:00:00-06:00"))
    wait(21h - 16m - 30s)
    expect sent_quote().total == "$7,559.37"
    wait(30s)
    expect refusal(1).ends_with("about to, on Monday, March 1, 2027 at 11:59 PM CST\n")
  })
}

// ## Failures and races

fn is_quote_for(email: OutgoingCall, hold: Hold) -> Bool {
  email.body.contains("under hold {hold.id}.") and Moment.from_ms(email.at) < hold.expires_at
}

test "whatever fails, there's at most one email, under a live hold, and the exit code is honest" {
  with_tool(() => {
    since = checkpoint()
    run = simulate(() => run_send())
    wait(1m)  // This lets anything that's still on its way arrive.

    emails = since.outgoing_calls("MAIL")
    expect Peers.holds.size <= 1 and emails.size <= 1
    expect emails.all(email => Peers.holds.any((_, hold) => is_quote_for(email, hold)))
    if run.exit_code == 0 { expect emails.size == 1 }
    if run.exit_code is 1 | 2 | 3 { expect emails.is_empty() }

    own_message = run.stderr.lines().first_where(line => line.starts_with("roofquote:")) else ""
    expect not names_code(own_message.replace(".json", ""))
      and not run.stderr.contains("placeholder")
  })
}

test "whatever fails, a preview emails nobody, and prints a whole quote or nothing" {
  with_tool(() => {
    since = checkpoint()
    run = simulate(() => run_command(preview_command))
    wait(1m)

    expect Peers.holds.size <= 1 and since.outgoing_calls("MAIL").is_empty()
    if run.exit_code == 0 {
      expect run.stdout.ends_with("The materials cost you $3,107.37.\n")
    }

    if run.exit_code is 1 | 2 | 3 { expect run.stdout == "" }
  })
}

test "two runs at once each quote their own hold" {
  with_tool(() => {
    since = checkpoint()
    runs = simulate(only: [], () => tasks.map_index(2, _ => run_send()))
    expect runs.all(run => run.exit_code == 0) and Peers.holds.size == 2

    emails = since.outgoing_calls("MAIL")
    expect Peers.holds.all((_, hold) => emails.count(email => is_quote_for(email, hold)) == 1)
  })
}
