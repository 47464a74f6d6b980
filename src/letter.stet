// The email that gives the homeowner a quote.
import smtp
import zone { Zone }
import ./job { Contact, Job }
import ./money { Price, Usd }
import ./quote { ChargeLine, MaterialLine, Quote }
import ./takeoff

pub fn dollars(amount: Usd) -> Text { "${amount.text().with_commas()}" }

// The roofer's time zone, which is either one of this machine's or a rule that TZ spells out.
pub data LocalZone { zone: Zone, is_spelled_out: Bool }

// The hours from UTC that a zone's name means to a homeowner in the United States.
table usual_hours(name: Str) -> Int? {
  "UTC" or "UCT" or "GMT" => 0
  "ADT"                   => -3
  "AST" or "EDT"          => -4
  "EST" or "CDT"          => -5
  "CST" or "MDT"          => -6
  "MST" or "PDT"          => -7
  "PST" or "AKDT"         => -8
  "AKST" or "HDT"         => -9
  "HST"                   => -10
  else                    => none
}

// TZ can give any name to any offset, and its sign is easy to get wrong: EST-5 is ahead of UTC.
fn is_misnamed(offset: zone.Offset) -> Bool {
  if offset.name.bytes.any(byte => byte.is_digit()) {
    return zone.parse("%z", offset.name)?.offset != offset.seconds
  }

  usual_hours(offset.name.upper_ascii()) is some(hours) and offset.seconds != 3600 * hours
}

// Says whether it's one of the United States' abbreviations, at its usual offset. GMT isn't one.
fn is_american(offset: zone.Offset) -> Bool {
  offset.seconds != 0
    and usual_hours(offset.name.upper_ascii()) is some(hours)
    and offset.seconds == 3600 * hours
}

// Says whether the local time, with its zone's name, could be taken for another moment.
fn would_mislead(moment: Moment, local: LocalZone) -> Bool {
  offset = local.zone.offset_at(moment)
  if is_misnamed(offset) or (local.is_spelled_out and not is_american(offset)) { return true }

  // When the clocks go back, only the name tells an hour from its repeat.
  local.zone.to_moment(local.zone.to_local(moment)) is :ambiguous(first, second)
    and local.zone.offset_at(first).name == local.zone.offset_at(second).name
}

// The seconds are dropped, so the time that's stated is never later than the real one.
fn minute_text(moment: Moment, local: LocalZone) -> Text {
  pattern = "%A, %B %-d, %Y at %-I:%M %p %Z"
  if would_mislead(moment, local) {
    zone.format(pattern, moment)
  } else {
    local.zone.format(pattern, moment)
  }
}

// "Tuesday at 12:00 AM" reads as Tuesday night, so midnight is stated as the minute before.
pub fn time_text(moment: Moment, local: LocalZone) -> Text {
  text = minute_text(moment, local)
  if text.contains(" at 12:00 AM ") { minute_text(moment - 1m, local) } else { text }
}

fn mailbox(contact: Contact) -> smtp.Mailbox {
  address = smtp.Address.parse(contact.email) else panic("an Email is a valid address")
  smtp.Mailbox { name: contact.name, address }
}

// A line of the quote, which ends with its amount.
data Row { label: Text, amount: Usd }

fn material_row(line: MaterialLine) -> Row {
  claim result.amount == line.amount

  count = line.material.quantity
  (name, quantity): (Text, Text) = match line.material.kind {
    :shingles => ("Shingles", count.with_noun("bundle", "bundles"))
    :underlayment => ("Underlayment", count.with_noun("roll", "rolls"))
    :accessory(given) => (given, count.with_commas())
  }

  label = "{name} ({line.material.sku}): {quantity} at {dollars(line.unit_price)} ="
  Row { label, amount: line.amount }
}

fn squares_row(name: Str, bundles: Int, per_square: Price, amount: Usd) -> Row {
  claim result.amount == amount

  unit = if bundles <= 3 { "square" } else { "squares" }
  label = "{name}: {takeoff.squares_text(bundles)} {unit} at {dollars(per_square)} ="
  Row { label, amount }
}

fn charge_row(line: ChargeLine, bundles: Int) -> Row {
  claim result.amount == line.amount

  match line.charge.per_square {
    some(rate) => squares_row(line.charge.name, bundles, rate, line.amount)
    none => Row { label: "{line.charge.name}:", amount: line.amount }
  }
}

fn tax_row(quote: Quote) -> Row {
  claim result.amount == quote.tax

  rate = quote.rates.tax_percent.text().without_trailing_zeros()
  Row { label: "Sales tax on materials ({rate}%):", amount: quote.tax }
}

fn rows(quote: Quote) -> List<Row> {
  // The total is the exact sum of the lines that the homeowner sees.
  claim result.sum(row => row.amount.units) == quote.total.units

  bundles = quote.order.bundles
  materials = quote.materials.map(material_row)
  labor = squares_row("Labor", bundles, quote.rates.labor_per_square, quote.labor)
  charges = quote.charges.map(line => charge_row(line, bundles))
  prove materials.sum(row => row.amount.units) == quote.materials.sum(line => line.amount.units)
  prove charges.sum(row => row.amount.units) == quote.charges.sum(line => line.amount.units)

  var rows = materials + [labor] + charges
  prove rows.sum(row => row.amount.units) == quote.total.units - quote.tax.units
  if quote.tax != 0 { rows.push(tax_row(quote)) }
  rows
}

// The rows aren't set in columns, since most mail programs use a proportional font.
fn listing(quote: Quote) -> Text {
  rows(quote).map(row => "{row.label} {dollars(row.amount)}").join("\n")
}

fn dollars_from_cents(cents: i128) -> Text {
  "${(cents / 100).text().with_commas()}.{Int(cents % 100).zero_pad(2)}"
}

// It begins with the blank line that sets it apart, and is empty if nothing was saved.
fn saving_paragraph(quote: Quote) -> Text {
  claim if quote.cents_saved() >= 1 {
    result.contains(" saves you {dollars_from_cents(quote.cents_saved())} on materials.")
  } else {
    result == ""
  }

  saved = quote.cents_saved()
  if saved == 0 { return "" }

  amount = dollars_from_cents(saved)
  "\nThese prices include your discount, which saves you {amount} on materials.\n"
}

fn body(quote: Quote, job: Job, sender: Contact, local: LocalZone) -> Text {
  // The prices are only the supplier's if nothing has been added to them.
  who_is = if quote.rates.markup_percent > 0 { "We are" } else { "Our supplier is" }

  """
    Dear {job.homeowner.name},

    Here is our quote for the roof at {job.address}.

    {listing(quote)}

    Total: {dollars(quote.total)}
    {saving_paragraph(quote)}
    A square is 100 square feet of roof. The quantities allow for slope and waste.

    {who_is} holding these prices for you, under hold {quote.hold.id}.
    The hold and this quote expire on {time_text(quote.hold.expires_at, local)}.
    To accept, please reply before then.

    {sender.name}

    """
}

spec fn is_mailbox_of(mailbox: smtp.Mailbox, contact: Contact) -> Bool {
  mailbox.name == contact.name and mailbox.address.as_str() == contact.email
}

pub fn compose(quote: Quote, job: Job, sender: Contact, local: LocalZone) -> smtp.Mail {
  // It goes from the sender to the homeowner, and to nobody else.
  claim is_mailbox_of(result.sender, sender) and result.reply_to.is_empty()
  claim result.to.size == 1 and is_mailbox_of(result.to[0], job.homeowner)
  claim result.cc.is_empty() and result.bcc.is_empty()

  // It states the quote's lines, their total and its hold's expiry, and has no other version to
  // show instead.
  claim result.text.contains("\n\n{listing(quote)}\n\nTotal: {dollars(quote.total)}\n")
  claim result.text.contains("expire on {time_text(quote.hold.expires_at, local)}.\n")
  claim result.html is none

  // Any saving comes just after the total.
  claim result.text.contains("Total: {dollars(quote.total)}\n{saving_paragraph(quote)}\nA square")

  smtp.Mail {
    sender: mailbox(sender),
    to: [mailbox(job.homeowner)],
    subject: "Your roofing quote for {job.address}",
    text: body(quote, job, sender, local),
  }
}
