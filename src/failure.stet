// What the roofer is told when a run fails, and the code that it ends with. The other modules fail
// with the facts, and all the wording is here, since the libraries' own is often for programmers.
import error
import web
import ./commands { BadFile }
import ./config { BadSetting }
import ./issuer { Unsent }
import ./local_time { time_text }
import ./quote { NotHeld }
import ./reply { HoldFailure, Unconfirmed }
import ./takeoff { TooLarge }

pub table Problem | exit_code: u8 {
  no_valid_hold   | 1
  bad_input       | 2
  service_failed  | 3
  perhaps_sent    | 4
}

pub data Failure { problem: Problem, message: Text }

// Runs a command, and turns whatever it fails with into a Failure.
pub fn explained(
  command: fn() fails BadFile | BadSetting | TooLarge | HoldFailure | NotHeld | Unsent,
) fails Failure {
  command() catch e {
    fail match e {
      BadFile(bad) => bad_input(bad.reason)
      BadSetting(bad) => bad_input(setting_needs(bad))
      TooLarge(_) => bad_input("the job is too large to work out")
      HoldFailure(failure) => explain_hold_failure(failure)
      NotHeld(missing) => not_sent(
        :no_valid_hold,
        "the supplier's hold doesn't give one price for {missing.item.quantity} of {missing.item.sku}",
      )
      Unsent(unsent) => explain_unsent(unsent)
    }
  }
}

fn bad_input(message: Str) -> Failure { Failure { problem: :bad_input, message } }

fn not_sent(problem: Problem, why: Str) -> Failure {
  Failure { problem, message: "the quote wasn't sent: {why}" }
}

// ## Settings

// These are fixed texts, which can't show the token or the password.
table setting_needs(bad: BadSetting) -> Str {
  :supplier_url       => "SUPPLIER_URL has to be the supplier's server, as https://HOST or https://HOST:PORT, in ASCII, with no spaces, login or #, and no . or .. in its path"
  :remote_http        => "SUPPLIER_URL has to be https, unless the supplier's server is on this machine"
  :supplier_token     => "SUPPLIER_TOKEN has to be the supplier's bearer token alone, without \"Bearer\", spaces around it or control characters, and at most 16,384 bytes of UTF-8"
  :smtp               => "SMTP has to be the mail relay, as HOST:PORT, with no spaces"
  :smtp_tls           => "SMTP_TLS has to be unset, or off for a relay on this machine that has no TLS"
  :remote_without_tls => "SMTP_TLS can't be off, since a relay without TLS has to be on this machine. Unset it, or set SMTP to localhost:PORT"
  :smtp_login         => "SMTP_LOGIN has to be user:password@HOST, where HOST is the host in SMTP, without its port"
  :login_without_tls  => "SMTP_LOGIN can't be sent to a relay without TLS. Unset SMTP_TLS, or unset SMTP_LOGIN if the relay needs no login"
  :time_zone          => "TZ has to be a time zone that this machine has, such as America/Chicago"
}

// ## The supplier

fn explain_hold_failure(failure: HoldFailure) -> Failure {
  match failure {
    :refused(given) =>
      not_sent(:no_valid_hold, "the supplier refused a hold: {refusal_reason(given)}")
    :no_price(sku) => not_sent(:no_valid_hold, "the supplier gave no price for {sku}")
    :unconfirmed(why) =>
      not_sent(:service_failed, "the supplier didn't confirm a hold: {unconfirmed_reason(why)}")
  }
}

pub fn refusal_reason(given: Text?) -> Text { given?.trim() else "it gave no reason" }

pub fn unconfirmed_reason(why: Unconfirmed) -> Text {
  match why {
    :no_response(sent) => no_response_reason(sent)
    :other_status(status) => answered(status)
    :unreadable(status, :items) =>
      answered(status, but: "its reply isn't JSON with one list of items")
    :unreadable(status, :id) => answered(status, but: "its id isn't one line of text")
    :unreadable(status, :expiry) =>
      answered(status, but: "its expires_at isn't one date and time with an offset from UTC")
  }
}

// For these cases, the library's own words would send the roofer to options in the code.
fn no_response_reason(sent: web.SendResult) -> Text {
  match sent {
    :too_large(status, _) => answered(status, but: "its reply is too large")
    :truncated(status, :timed_out | :stalled | :out_of_time) =>
      answered(status, but: "the rest of its reply didn't come in time")
    :truncated(status, :unmarked_end) =>
      answered(status, but: "its reply has no length, and may have broken off")
    :truncated(status, _) => answered(status, but: "its reply broke off or is damaged")
    :not_sent(:timed_out | :no_turn(_)) => "not sent, because time ran out before it could connect"
    else => sent.describe()
  }
}

fn answered(status: Int, but: Str? = none) -> Text {
  var text = "it answered with status {status}"
  if but is some(fault) { text.add(", but {fault}") }
  if status == 401 { text.add(". Check SUPPLIER_TOKEN") }
  text
}

// ## The email

fn explain_unsent(unsent: Unsent) -> Failure {
  id = unsent.hold.id
  match unsent.why {
    :expired => not_sent(
      :no_valid_hold,
      "hold {id} has expired or is about to, on {time_text(unsent.hold.expires_at, unsent.local)}",
    )
    :not_sent(e) =>
      not_sent(:service_failed, "hold {id} was placed, but the email failed: {relay_reason(e)}")
    :perhaps_sent(e) => Failure {
      problem: :perhaps_sent,
      message: "the quote for hold {id} may have been sent, so check before you send another: {relay_reason(e)}",
    }
  }
}

// The library only says what happened in its message's first sentence, as in "the mail was refused
// (550 5.1.1 at end_of_data)". Any more is advice for programmers, which may be in the parentheses.
pub fn relay_reason(failure: error.Error) -> Text {
  var facts = failure.operator_message().cut_text(". ").0.replace("_", " ")
  if facts.count("(") > facts.count(")") { facts.add(")") }
  if facts.contains("(530 ") {
    facts.add(". The relay may want a login, which SMTP_LOGIN sets")
  }

  facts
}
