// Reads the settings that README.md lists: the supplier, the mail relay and the time zone.
import settings
import system
import web
import zone
import server/mail
import ./local_time { LocalZone }
import ./supplier { Supplier }

// The libraries' own messages are for programmers, so each refusal of a setting has one of these.
// They're fixed texts, which can't show the token or the password.
pub table BadSetting | message: Str {
  supplier_url       | "SUPPLIER_URL has to be the supplier's server, as https://HOST or https://HOST:PORT, in ASCII, with no spaces, login or #, and no . or .. in its path"
  remote_http        | "SUPPLIER_URL has to be https, unless the supplier's server is on this machine"
  supplier_token     | "SUPPLIER_TOKEN has to be the supplier's bearer token alone, without \"Bearer\", spaces around it or control characters, and at most 16,384 bytes of UTF-8"
  smtp               | "SMTP has to be the mail relay, as HOST:PORT, with no spaces"
  smtp_tls           | "SMTP_TLS has to be unset, or off for a relay on this machine that has no TLS"
  remote_without_tls | "SMTP_TLS can't be off, since a relay without TLS has to be on this machine. Unset it, or set SMTP to localhost:PORT"
  smtp_login         | "SMTP_LOGIN has to be user:password@HOST, where HOST is the host in SMTP, without its port"
  login_without_tls  | "SMTP_LOGIN can't be sent to a relay without TLS. Unset SMTP_TLS, or unset SMTP_LOGIN if the relay needs no login"
  time_zone          | "TZ has to be a time zone that this machine has, such as America/Chicago"
}

pub fn configured_supplier() -> Supplier fails BadSetting {
  // The address is checked by itself first, so that only the token can be at fault after that.
  url = (settings.url("SUPPLIER_URL") catch _ { none }) else fail BadSetting.supplier_url
  _ = web.site(url) catch _ { fail BadSetting.supplier_url }
  _ = web.origin_for_secrets(url) catch _ { fail BadSetting.remote_http }

  api = web.from_env(url: "SUPPLIER_URL", bearer: "SUPPLIER_TOKEN") catch _ {
    fail BadSetting.supplier_token
  }

  Supplier(api)
}

pub fn configured_relay() -> mail.Relay fails BadSetting {
  // The library also takes SMTP=log. It would only print the email, and we'd report it as sent.
  if (settings.peer("SMTP") catch _ { none }) is none { fail BadSetting.smtp }

  has_tls = (settings.bool("SMTP_TLS") catch _ { fail BadSetting.smtp_tls }) else true
  relay = if has_tls {
    mail.relay("SMTP") catch _ { fail BadSetting.smtp }
  } else {
    mail.relay_plain("SMTP") catch _ { fail BadSetting.remote_without_tls }
  }

  if not settings.has("SMTP_LOGIN") { return relay }
  if not has_tls { fail BadSetting.login_without_tls }

  relay.with_login_from_env("SMTP_LOGIN") catch _ { fail BadSetting.smtp_login }
}

pub fn configured_zone() -> LocalZone fails BadSetting {
  // This is a zone's file if TZ names one of this machine's, and otherwise TZ's own text.
  found = system.time_zone()
  LocalZone {
    zone: zone.local(found) catch _ { fail BadSetting.time_zone },
    is_spelled_out: zone.parse_posix(found) is not none,
  }
}
