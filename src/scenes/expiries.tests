// How a hold's expiry is stated, in the email and to the roofer.
import server/scenarios { Peers, wait }
import ../main {
  FakeSupplier, chicago_rule, refusal, reply_with, run_preview, sent_quote, with_settings,
  with_tool,
}
import ../samples { hold_json }

with scenarios, Peers = FakeSupplier {}

// Expects the homeowner, the roofer and a preview all to be given this expiry.
fn expect_stated(time_zone: Str, expires_at: Str, stated: Str) {
  with_settings(["TZ={time_zone}"], () => {
    reply_with(hold_json(expires_at: expires_at))
    sent = sent_quote()
    expect sent.stdout.ends_with("expires on {stated}.\n")
    expect sent.text.contains("expire on {stated}.")
    expect run_preview().stdout.contains("expire on {stated}.")
  })
}

test "a hold that spans a change of the clocks is stated by the clocks on its last day" {
  // Each hold is placed at 09:00 UTC, two days before the change, and lasts for 96 hours.
  (days_to_wait, expiry) = each(
    (11, "Tuesday, March 16, 2027 at 4:00 AM CDT"),
    (249, "Tuesday, November 9, 2027 at 3:00 AM CST"),
  )
  with_tool(() => {
    wait(24h * days_to_wait)
    sent = sent_quote()
    expect sent.stdout.contains("expires on {expiry}.")
    expect sent.text.contains("expire on {expiry}.")
  })
}

// ## A name that TZ spells out

test "a name that TZ spells out is only stated if it's one of the United States'" {
  expect_stated("Eastern-5", "2038-07-05T23:00:00Z", "Monday, July 5, 2038 at 11:00 PM UTC")
  expect_stated(chicago_rule, "2038-07-05T23:00:00Z", "Monday, July 5, 2038 at 6:00 PM CDT")
}

const american_hours = Map.of_pairs([
  ("ADT", -3),
  ("AST", -4),
  ("EDT", -4),
  ("EST", -5),
  ("CDT", -5),
  ("CST", -6),
  ("MDT", -6),
  ("MST", -7),
  ("PDT", -7),
  ("PST", -8),
  ("AKDT", -8),
  ("AKST", -9),
  ("HDT", -9),
  ("HST", -10),
])

type Hours = Int where -12 <= it <= 14
type Letter = u8 where 'A' <= it <= 'Z'

type Letters = List<Letter> where 3 <= it.size <= 8

// Expects 23:30 UTC to be stated in local time just if the name is American, at its usual offset.
fn expect_stated_under(name: Str, hours: Int) {
  expiry = "2038-07-05T23:30:00Z"
  stated = if american_hours.get(name) == hours {
    "Monday, July 5, 2038 at {11 + hours}:30 PM {name}"
  } else {
    "Monday, July 5, 2038 at 11:30 PM UTC"
  }

  expect_stated("<{name}>{-hours}", expiry, stated)
}

test "any name that TZ spells out, at any offset, gives UTC unless it's American and right" (
  name: Letters,
  hours: Hours,
) {
  expect_stated_under(name.map(letter => "{Char(letter)}").join(""), hours)
}

test "a familiar name in TZ is only stated if it's American, and not at its opposite offset" {
  (name, hours) = each(
    american_hours.map((name, hours) => ("{name}", hours))
      + [("Central", -6), ("CET", 1), ("GMT", 0), ("-05", -5), ("TZif", 2)]
  )
  expect_stated_under(name, each(hours, -hours))
}

// ## Midnight

test "an expiry at midnight is stated as the minute before, and no other time is" {
  (time_zone, expires_at, stated) = each(
    (chicago_rule, "2038-01-12T00:00:00-06:00", "Monday, January 11, 2038 at 11:59 PM CST"),
    (chicago_rule, "2038-01-12T00:00:59-06:00", "Monday, January 11, 2038 at 11:59 PM CST"),
    (chicago_rule, "2038-01-12T00:01:00-06:00", "Tuesday, January 12, 2038 at 12:01 AM CST"),
    (chicago_rule, "2038-01-12T00:00:00Z", "Monday, January 11, 2038 at 6:00 PM CST"),
    (chicago_rule, "2038-01-12T12:00:00-06:00", "Tuesday, January 12, 2038 at 12:00 PM CST"),
    ("Eastern-5", "2038-01-01T00:00:00Z", "Thursday, December 31, 2037 at 11:59 PM UTC"),
  )
  expect_stated(time_zone, expires_at, stated)
}

test "a hold that ends at midnight has its 16 minutes counted from midnight itself" {
  with_tool(() => {
    reply_with(hold_json(expires_at: "2027-03-02T00:00:00-06:00"))
    wait(21h - 16m - 30s)
    expect sent_quote().total == "$7,559.37"
    wait(30s)
    expect refusal(1).ends_with("about to, on Monday, March 1, 2027 at 11:59 PM CST\n")
  })
}
