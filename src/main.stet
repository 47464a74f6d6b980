// roofquote measure JOB
// roofquote preview JOB --company FILE
// roofquote send JOB --company FILE
//
// README.md lists the settings that say where the supplier and the mail relay are.
import cli
import client
import io
import settings
import system
import server/mail
import ./commands
import ./company { Company }
import ./failure { explained }
import ./issuer
import ./job { Job }
import ./letter
import ./order
import ./supplier { Supplier }

// Works out a roofing quote, and emails it under a price hold.
data Options { command: Command }

type Command =
  | measure(job: cli.File)                // print the squares and materials that a job needs
  | preview(job: cli.File, QuoteOptions)  // place a price hold, and only print the quote
  | send(job: cli.File, QuoteOptions)     // place a price hold, and email the homeowner a quote

data QuoteOptions {
  company: cli.File,  // your name, address for replies, rate for labor and markup
}

Options is cli.Cli { command as "COMMAND" }
QuoteOptions is cli.Cli { company as "--company FILE" }

fn run(command: Command) {
  // The HTTP library would otherwise log each failure too, with advice for programmers.
  with Http = client.new_pool(quiet: true) {
    match command {
      :measure(job_file) => commands.print_takeoff(job_file)
      :preview(job_file, preview) => commands.preview_quote(job_file, preview.company)
      :send(job_file, send) => commands.send_quote(job_file, send.company)
    }
  }
}

spec fn was_accepted() -> Bool { last mail.try_send_smtp_if returned :done(_) }

spec fn may_have_gone() -> Bool {
  any mail.try_send_smtp_if returned verdict {
    match verdict {
      :done(_) | :outcome_unknown(_) => true
      :give_up(e, _) | :retry(e) | :busy(e) => not e.had_no_effect()
    }
  }
}

fn main() -> u8 {
  // `send` ends with 0 just if the relay accepted the email. It ends with 4 just if the email may
  // have gone otherwise, so every other code means that it didn't.
  claim if last cli.read<Options>(_, _, _, _, _) returned options
      and options.command is :send(_, _) {
    (result == 0) == was_accepted() and (result == 4) == (may_have_gone() and not was_accepted())
  }

  options = cli.read<Options>("roofquote") catch e { return cli.report(e) }
  explained(() => run(options.command)) catch failure {
    return io.report(
      failure.problem.exit_code,
      "roofquote: {system.unquoted_line(failure.message)}",
    )
  }

  0
}

// ## Claims about a whole run
//
// These cover every command, and any that's added later. Stet only takes them in this file.

// The only email is the letter for a quote, and that quote has the hold that the supplier placed.
claim before mail.try_send_smtp_if(_, _, message, _, _, _) {
  last Supplier.place_hold returned hold
    and last letter.compose(priced, _, _, _) returned composed
    and priced.hold == hold
    and identical(composed, message)
}

// That quote is for the job and the company that `send` was given, and so is the letter.
claim before mail.try_send_smtp_if(_, _, _, _, _, _) {
  last cli.read<Options>(_, _, _, _, _) returned options
    and options.command is :send(job_file, send)
    and commands.was_composed_for(job_file, send.company)
}

// The supplier is asked to hold just what that job needs, for the company's number of days.
claim before Supplier.place_hold(_, items, days) {
  last commands.read_json<Job>(_) returned job
    and last commands.read_json<Company>(_) returned company
    and last order.order_for(_) returned needed
    and needed.is_for(job)
    and needed.adds_up_to(items)
    and days == company.hold_days
    and Supplier.place_hold never called
}

// An email is only begun if that hold has just been found to be live, and a run never begins two.
claim before mail.try_send_smtp_if(_, _, _, _, _, _) {
  last Supplier.place_hold returned hold
    and last issuer.is_still_held(checked) returned true
    and checked == hold
    and mail.try_send_smtp_if never called
}

// The hold outlasts the whole attempt, up to the relay's answer, with a minute over for the clocks.
claim before mail.try_send_smtp_if(_, _, _, options, _, _) {
  last issuer.is_still_held(hold) returned true and every now: Moment {
    if hold.has_time_to_send(now) { hold.expires_at - now > options.timeout + 1m }
  }
}

// A write that stalls is given up much sooner than that.
claim before mail.try_send_smtp_if(_, _, _, options, _, _) { options.stall_timeout <= 30s }

// TLS is required unless SMTP_TLS turns it off, and there's no other way to get a relay.
claim before mail.relay_plain(_) { last settings.bool("SMTP_TLS") returned some(false) }
claim never uses mail.any_relay except [mail.relay, mail.relay_plain]
claim never uses mail.log_relay except [mail.relay, mail.relay_plain]

claim never uses network except [Supplier.place_hold, mail.try_send_smtp_if]
