// Which settings are refused, and what the roofer is told of them.
import server/scenarios { Peers, write_file }
import ../main {
  FakeSupplier, no_settings, refusal, refusal_by_both, run_preview, run_send, set_markup,
  with_settings,
}
import ../samples { barn_json, company_json, names_code, porch_json, whole_job_json }

with scenarios, Peers = FakeSupplier {}

test "a bad setting is named, and no hold is placed" {
  setting = each(
    "SUPPLIER_URL=nowhere",
    "SUPPLIER_TOKEN=",
    "SMTP=",
    "SMTP=log",
    "SMTP_TLS=maybe",
    "SMTP_LOGIN=ann:secret@another.example",
    "TZ=Mars/Olympus",
  )
  with_settings([setting], () => {
    expect refusal(2).contains(setting.cut('=').0) and Peers.holds.is_empty()
  })
}

test "a missing or malformed SMTP is explained without suggesting log, which is refused" {
  with_settings([each("SMTP=", "SMTP=relay.example")], () => {
    message = refusal(2)
    expect message.contains("HOST:PORT") and not message.contains("log")
  })
}

test "a setting that would send something unencrypted is named, and no function is" {
  (changes, named) = each(
    ("SMTP=mail.example:25 SMTP_TLS=off", "SMTP_TLS"),
    ("SUPPLIER_URL=http://supplier.example", "SUPPLIER_URL"),
    ("SMTP_LOGIN=ann:placeholder@127.0.0.1 SMTP_TLS=off", "SMTP_LOGIN SMTP_TLS"),
  )
  with_settings(changes.words().list(), () => {
    message = refusal(2)
    expect named.words().all(name => message.contains(name)) and Peers.holds.is_empty()
    expect not names_code(message) and not message.contains("SUPPLIER_TOKEN")
  })
}

test "with no settings, SUPPLIER_URL is named, unless the company's file has a mistake" {
  (terms, named) = each(
    (`185.5, "hold_days": 30`, "SUPPLIER_URL"),
    ("0", "SUPPLIER_URL"),
    ("-0.01", "labor_per_square"),
  )
  with_settings(no_settings, () => {
    write_file("job.json", barn_json)
    write_file("company.json", company_json.replace("185.50,\n  \"hold_days\": 4", terms))
    expect refusal(2).contains(named)
  })
}

// ## Previews

test "a preview checks the company, the supplier's settings and TZ before it places a hold" {
  (changes, markup, named) = each(
    ("SUPPLIER_URL SUPPLIER_TOKEN SMTP TZ", "20", "SUPPLIER_URL"),
    ("SUPPLIER_URL SUPPLIER_TOKEN SMTP TZ", "-0.01", "markup_percent"),
    ("SUPPLIER_TOKEN", "20", "SUPPLIER_TOKEN"),
    ("TZ=Mars/Olympus", "20", "TZ"),
  )
  with_settings(changes.words().list(), () => {
    write_file("job.json", whole_job_json)
    set_markup(markup)
    expect refusal_by_both(2).contains(named) and Peers.holds.is_empty()
  })
}

test "a preview ignores the mail settings, and costs only what's quoted" {
  changes = each(
    "SMTP",
    "SMTP=log",
    "SMTP=a:b:c SMTP_TLS=maybe SMTP_LOGIN=ann",
    "SMTP_TLS=off SMTP_LOGIN=a:b@c",
  )
  with_settings(changes.words().list(), () => {
    write_file("job.json", porch_json(`"tax_percent": 6`))
    run = run_preview()  // The hold has 72 bundles and 3 rolls, and the porch needs 4 and 1.
    expect run.exit_code == 0
      and run.stdout.ends_with("\n\nNot sent. The materials cost you $266.79.\n")
  })
}

// ## Any one or two changes

// Every token and password here has the word "placeholder". A change that isn't `is_wrong` by
// itself can still clash with another.
table Change             | setting: Str                              | is_wrong: Bool {
  no_url                 | "SUPPLIER_URL"                            | true
  not_a_url              | "SUPPLIER_URL=nowhere"                    | true
  url_with_login         | "SUPPLIER_URL=https://ann:placeholder@supplier.example" | true
  url_with_dots          | "SUPPLIER_URL=https://supplier.example/a/../b" | true
  remote_http            | "SUPPLIER_URL=http://supplier.example/?key=placeholder" | true
  remote_https           | "SUPPLIER_URL=https://supplier.example"   | false
  no_token               | "SUPPLIER_TOKEN"                          | true
  empty_token            | "SUPPLIER_TOKEN="                         | true
  token_with_scheme      | "SUPPLIER_TOKEN=Bearer placeholder-token" | true
  token_with_space       | "SUPPLIER_TOKEN=placeholder-token "       | true
  no_relay               | "SMTP"                                    | true
  log_relay              | "SMTP=log"                                | true
  relay_with_login       | "SMTP=ann:placeholder@mail.example:25"    | true
  remote_relay           | "SMTP=mail.example:25"                    | false
  unclear_tls            | "SMTP_TLS=maybe"                          | true
  tls_on                 | "SMTP_TLS=on"                             | false
  tls_off                | "SMTP_TLS=off"                            | false
  login_without_host     | "SMTP_LOGIN=ann:placeholder"              | true
  login_without_password | "SMTP_LOGIN=ann:@127.0.0.1"               | true
  local_login            | "SMTP_LOGIN=ann:placeholder@127.0.0.1"    | false
  remote_login           | "SMTP_LOGIN=ann:placeholder@mail.example" | false
  unknown_zone           | "TZ=Mars/Olympus"                         | true
  no_zone                | "TZ"                                      | false
}

fn Change.variable(self) -> Str { @setting.cut('=').0 }

// What README.md says that each setting needs.
table readme_terms(variable: Str) -> Str {
  "SUPPLIER_URL"   => "https"
  "SUPPLIER_TOKEN" => "bearer token"
  "SMTP"           => "HOST:PORT"
  "SMTP_TLS"       => "on this machine"
  "SMTP_LOGIN"     => "user:password@HOST"
  else             => "America/Chicago"
}

// Gives each setting that would have to change, and words that its message needs.
fn faults_of(changes: [Change]) -> List<(Text, Text)> {
  var faults = List<(Text, Text)>()
  for change in changes {
    if change.is_wrong {
      faults.push((change.variable(), readme_terms(change.variable())))
    }
  }

  is_remote = changes.has(:remote_relay)
  if changes.has(if is_remote { :local_login } else { :remote_login }) {
    faults.push(("SMTP_LOGIN", readme_terms("SMTP_LOGIN")))
  }

  if changes.has(:tls_off) {
    if is_remote { faults.push(("SMTP_TLS", readme_terms("SMTP_TLS"))) }
    if changes.any(change => change.variable() == "SMTP_LOGIN") {
      faults.push(("SMTP_LOGIN", "SMTP_TLS"))
    }
  }

  faults
}

test "settings are refused just if one is wrong, and the message says which and what it needs" {
  first = each(Change.all)
  second = each(Change.all.filter(other => other == first or other.variable() > first.variable()))
  changes: List<Change> = if first == second { [first] } else { [first, second] }
  faults = faults_of(changes)
  with_settings(changes.map(change => change.setting), () => {
    if faults.is_empty() {
      is_unreachable = changes.has(:remote_https) or changes.has(:remote_relay)
      expect run_send().exit_code == if is_unreachable { 3 } else { 0 }
      return
    }

    message = refusal(2)
    expect not names_code(message) and not message.contains("placeholder")
    expect faults.any(
      ((name, needs)) => message.starts_with("roofquote: {name} ") and message.contains(needs)
    )
    expect Peers.holds.is_empty()
  })
}
