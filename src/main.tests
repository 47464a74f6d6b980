// Helpers for the tests in scenes/, which has a file for each subject. Those run the real main on a
// simulated machine, with a fake supplier and mail relay. Each begins on Monday 2027-03-01 at 09:00
// UTC.
import server/scenarios {
  Behavior, CommandResult, FakeResponse, PeerRequest, Peers, checkpoint, mail_relay_address,
  peer_address, run_command, set_peer_behavior, write_file,
}
import ./hold { Hold }
import ./samples { company_json, hold_json, job_json, sample_hold, whole_job_json }

// `holds` has each hold that was placed, by its idempotency key.
pub shared type FakeSupplier { pub holds: Map<Text, Hold> = Map() }

pub FakeSupplier is Peers {
  fn respond(edit self, request: PeerRequest) -> FakeResponse {
    if request.peer != "supplier" { return FakeResponse {} }
    expect request.route == ["POST", "holds"]
    expect request.header("authorization") == "Bearer placeholder-token"

    key = request.header("idempotency-key") else return FakeResponse { status: 400 }
    hold = Hold {
      ..sample_hold(request.at + 24h * request.int_at("days")),
      id: "H-{@holds.size + 1}",
    }

    FakeResponse { status: 201, body: hold_json(@holds.get_or_insert(key, hold)) }
  }
}

// ## Setting the scene

pub const chicago_rule = "CST6CDT,M3.2.0,M11.1.0"
pub const no_settings: [Str] = ["SUPPLIER_URL", "SUPPLIER_TOKEN", "SMTP", "TZ"]

// Each of `changes` sets one environment variable, as "NAME=value", or unsets it, as "NAME".
pub fn with_settings(changes: [Str], scene: fn()) {
  usual: List<Text> = [
    "SUPPLIER_URL={peer_address("supplier")}",
    "SUPPLIER_TOKEN=placeholder-token",
    "SMTP={mail_relay_address("smtp")}",
    "TZ={chicago_rule}",
  ]
  var variables = changes.filter(change => change.has('='))
  for setting in usual {
    if not changes.any(change => change.cut('=').0 == setting.cut('=').0) {
      variables.push(setting)
    }
  }

  files: [(Str, [u8])] = [("job.json", job_json), ("company.json", company_json)]
  scenarios.run(main, autostart: false, settings: variables, files: files, scene)
}

pub fn with_tool(scene: fn()) { with_settings([], scene) }

pub fn with_whole_job(scene: fn()) {
  with_tool(() => {
    write_file("job.json", whole_job_json)
    set_markup("20")
    scene()
  })
}

pub fn set_markup(percent: Str) {
  fields = "\"markup_percent\": {percent}, \"hold_days\""
  write_file("company.json", company_json.replace(`"hold_days"`, fields))
}

// From now on the supplier gives this reply to every request, in place of a new hold.
pub fn reply_with(body: Str, status: Int = 200) {
  set_peer_behavior("supplier", Behavior { response: :status(status), body })
}

pub fn now() -> Moment { Moment.from_ms(checkpoint().at) }

// ## Running the tool

pub const preview_command = "preview job.json --company company.json"
pub const send_command = "send job.json --company company.json"

pub fn run_send() -> CommandResult { run_command(send_command) }

// Runs preview, and expects it to email nobody.
pub fn run_preview() -> CommandResult {
  since = checkpoint()
  run = run_command(preview_command)
  expect since.outgoing_calls("MAIL").is_empty()
  run
}

// What a `send` that worked asked the supplier for, emailed and printed, and the total that it
// gave.
pub data Sent { request: Text, text: Text, stdout: Text, total: Text }

// Runs send, and expects one request and one email, whose total is the one that the roofer is told.
pub fn sent_quote() -> Sent {
  since = checkpoint()
  run = run_send()
  expect run.exit_code == 0
  [request] = since.outgoing_calls("POST") else panic("there's one request")
  [email] = since.outgoing_calls("MAIL") else panic("there's one email")

  total = run.stdout.strip_prefix("Sent a quote for ")?.cut(' ').0 else panic("it gives a total")
  expect email.body.contains("Total: {total}\n")
  Sent { request: request.body, text: email.body, stdout: run.stdout, total }
}

// Runs send, expects it to fail and send nothing, and returns its message.
pub fn refusal(exit_code: Int) -> Text {
  since = checkpoint()
  run = run_send()
  expect run.exit_code == exit_code and run.stdout == "" and since.outgoing_calls("MAIL").is_empty()
  run.stderr
}

// Expects preview to fail just as send does, and returns their message.
pub fn refusal_by_both(exit_code: Int) -> Text {
  message = refusal(exit_code)
  expect run_preview() == CommandResult { exit_code, stderr: message }
  message
}

// What the supplier is asked for in `with_whole_job`.
pub const whole_request =
  `{"items":[{"sku":"ARCH-SLATE","quantity":72},{"sku":"SYN-10","quantity":3},`
    + `{"sku":"RC-25","quantity":3},{"sku":"DE-10","quantity":22},{"sku":"BOOT-3","quantity":2}],`
    + `"days":4}`
