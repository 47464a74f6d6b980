// What each command reads, does and prints. failure.stet words whatever they fail with.
import cli
import io
import json { Json }
import ./company { Company }
import ./config { configured_relay, configured_supplier, configured_zone }
import ./issuer { Issuer }
import ./job { Job }
import ./letter
import ./local_time { time_text }
import ./money { dollars }
import ./quote
import ./supplier { Supplier }
import ./takeoff

pub data BadFile { reason: Text }

// An unknown field is refused, since a misspelled "valleys" would leave the roofer short.
fn read_json<T: Json + Owned>(file: cli.File) -> T {
  contents = io.read(file.path()) catch e { fail BadFile { reason: "{e}" } }
  json.decode_strict<T>(contents) catch e { fail BadFile { reason: "{file.path()}: {e}" } }
}

pub fn print_takeoff(job_file: cli.File) {
  Console.print(takeoff.report(read_json<Job>(job_file)).trim_end())
}

// Reads the files and the settings that `preview` and `send` both need.
fn prepare(job_file: cli.File, company_file: cli.File) -> (Job, Issuer) {
  job = read_json<Job>(job_file)
  company = read_json<Company>(company_file)
  (job, Issuer { company, supplier: configured_supplier(), local: configured_zone() })
}

// Without this, the roofer might promise a discount that the quote doesn't give.
fn warn_if_limited(priced: quote.Quote) {
  if not priced.is_discount_limited() { return }

  io.print_error(
    "roofquote: the quote gives less than discount_percent, since no material goes below its held price"
  )
}

// The latest letter is for the job and the company in these files, and so is its quote.
pub spec fn was_composed_for(job_file: cli.File, company_file: cli.File) -> Bool {
  last read_json<Job>(job_file) returned job
    and last read_json<Company>(company_file) returned company
    and last letter.compose(priced, addressed, sender, _) returned _
    and priced.order.is_for(job)
    and priced.rates == quote.rates_for(job, company)
    and addressed == job
    and sender == company.sender
}

pub fn preview_quote(job_file: cli.File, company_file: cli.File) {
  // It emails nobody, and doesn't read the mail settings.
  claim never uses network except [Supplier.place_hold]
  claim configured_relay never called

  // It prints the letter that `send` would email under the same hold, or else nothing.
  claim if fails { io.printed() == "".bytes }
  claim if succeeds {
    was_composed_for(job_file, company_file)
      and last Supplier.place_hold returned hold
      and last issuer.is_still_held(checked) returned true
      and last letter.compose(priced, _, _, _) returned message
      and priced.hold == hold
      and checked == hold
      and io.printed()
        == "{message.text}\nNot sent. The materials cost you {dollars(priced.cost().units)}.\n".bytes
  }

  (job, issuer) = prepare(job_file, company_file)
  draft = issuer.preview(job)
  cost = dollars(draft.quote.cost().units)
  Console.print("{draft.message.text}\nNot sent. The materials cost you {cost}.")
  warn_if_limited(draft.quote)
}

pub fn send_quote(job_file: cli.File, company_file: cli.File) {
  // Every file and setting is checked first, so that a mistake in one doesn't waste a hold.
  (job, issuer) = prepare(job_file, company_file)
  relay = configured_relay()

  sent = issuer.issue(job, relay)
  expiry = time_text(sent.hold.expires_at, issuer.local)
  summary = """
    Sent a quote for {dollars(sent.total.units)} to {job.homeowner.email}.
    Hold {sent.hold.id} expires on {expiry}.
    """

  // The email has gone, so lost output mustn't make the run look like a failure.
  io.write_stdout("{summary}\n") catch e { io.print_error("roofquote: {e.unquoted()}\n{summary}") }
  warn_if_limited(sent)
}
