// Issues a quote: places a price hold, prices the job from it, and emails the homeowner.
// A preview stops short of the email.
import error
import smtp
import server/mail
import ./company { Company }
import ./hold { Hold }
import ./job { Job }
import ./letter
import ./local_time { LocalZone }
import ./order { order_for }
import ./quote { Quote }
import ./supplier { Supplier }

pub type Issuer { pub company: Company, pub supplier: Supplier, pub local: LocalZone }

pub type SendFailure = expired | not_sent(error.Error) | perhaps_sent(error.Error)

// A quote whose hold was placed, but which may not have gone out. `local` is for stating its
// expiry.
pub data Unsent { hold: Hold, why: SendFailure, local: LocalZone }

// A claim in main.stet keeps the whole attempt inside the hold's sending margin.
const mail_options = mail.Options { command_timeout: 2m, stall_timeout: 30s, timeout: 15m }

fn is_still_held(hold: Hold) -> Bool {
  claim last Clock.now returned now and result == hold.has_time_to_send(now)

  hold.has_time_to_send(Clock.now())
}

// A relay can be slow, so the hold is checked again just before the line that completes the email.
// There's only one attempt, since a second might give the homeowner two copies.
fn send_while_held(relay: mail.Relay, take message: smtp.Mail, hold: Hold) fails SendFailure {
  if not is_still_held(hold) { fail SendFailure.expired }

  var has_expired = false
  verdict = mail.try_send_smtp_if(relay, "", message, mail_options, confirm: () => {
    // This is SPEC.md's rule. The next claim implies it, but that one changes with the time limit,
    // and this one never may.
    claim if succeeds and result { last Clock.now returned now and now < hold.expires_at }

    // The last line only goes if the hold would outlast the wait for the relay's answer.
    claim if succeeds and result {
      last Clock.now returned now and hold.expires_at - now > mail_options.timeout + 1m
    }

    has_expired = not is_still_held(hold)
    not has_expired
  })

  match verdict {
    :done(_) => {}
    :outcome_unknown(e) => fail SendFailure.perhaps_sent(e)
    :give_up(e, _) | :retry(e) | :busy(e) => {
      if not e.had_no_effect() { fail SendFailure.perhaps_sent(e) }
      if has_expired { fail SendFailure.expired }
      fail SendFailure.not_sent(e)
    }
  }
}

// A quote under a hold that has been placed, and the email that would give it to the homeowner.
pub data Draft { quote: Quote, message: smtp.Mail }

fn Issuer.draft(self, job: Job) -> Draft {
  order = order_for(job)
  hold = @supplier.place_hold(order.items(), @company.hold_days)
  priced = quote.price(order, hold, quote.rates_for(job, @company))
  Draft { quote: priced, message: letter.compose(priced, job, @company.sender, @local) }
}

pub fn Issuer.issue(self, job: Job, relay: mail.Relay) -> Quote {
  Draft { quote: priced, message } = @draft(job)
  send_while_held(relay, message, priced.hold) catch why {
    fail Unsent { hold: priced.hold, why, local: @local }
  }

  priced
}

// Fails wherever `issue` would before it calls the relay.
pub fn Issuer.preview(self, job: Job) -> Draft {
  draft = @draft(job)
  if not is_still_held(draft.quote.hold) {
    fail Unsent { hold: draft.quote.hold, why: :expired, local: @local }
  }

  draft
}
