// Reads the settings that README.md lists: the supplier, the mail relay and the time zone.
import settings
import system
import web
import zone
import server/mail
import ./local_time { LocalZone }
import ./supplier { Supplier }

pub type BadSetting =
  | supplier_url
  | remote_http
  | supplier_token
  | smtp
  | smtp_tls
  | remote_without_tls
  | smtp_login
  | login_without_tls
  | time_zone

pub fn configured_supplier() -> Supplier fails BadSetting {
  // The address is checked by itself first, so that only the token can be at fault after that.
  url = (settings.url("SUPPLIER_URL") catch _ { none }) else fail BadSetting.supplier_url
  _ = web.site(url) catch _ { fail BadSetting.supplier_url }
  _ = web.origin_for_secrets(url) catch _ { fail BadSetting.remote_http }

  api = web.from_env(url: "SUPPLIER_URL", bearer: "SUPPLIER_TOKEN") catch _ {
    fail BadSetting.supplier_token
  }

  Supplier(api)
}

pub fn configured_relay() -> mail.Relay fails BadSetting {
  // The library also takes SMTP=log. It would only print the email, and we'd report it as sent.
  if (settings.peer("SMTP") catch _ { none }) is none { fail BadSetting.smtp }

  has_tls = (settings.bool("SMTP_TLS") catch _ { fail BadSetting.smtp_tls }) else true
  relay = if has_tls {
    mail.relay("SMTP") catch _ { fail BadSetting.smtp }
  } else {
    mail.relay_plain("SMTP") catch _ { fail BadSetting.remote_without_tls }
  }

  if not settings.has("SMTP_LOGIN") { return relay }
  if not has_tls { fail BadSetting.login_without_tls }

  relay.with_login_from_env("SMTP_LOGIN") catch _ { fail BadSetting.smtp_login }
}

pub fn configured_zone() -> LocalZone fails BadSetting {
  // This is a zone's file if TZ names one of this machine's, and otherwise TZ's own text.
  found = system.time_zone()
  LocalZone {
    zone: zone.local(found) catch _ { fail BadSetting.time_zone },
    is_spelled_out: zone.parse_posix(found) is not none,
  }
}
