// The email that gives the homeowner a quote.
import smtp
import ./job { Contact, Job }
import ./local_time { LocalZone, time_text }
import ./money { Price, Usd, dollars }
import ./quote { ChargeLine, MaterialLine, Quote }
import ./takeoff

fn mailbox(contact: Contact) -> smtp.Mailbox {
  address = smtp.Address.parse(contact.email) else panic("an Email is a valid address")
  smtp.Mailbox { name: contact.name, address }
}

// A line of the quote, which ends with its amount.
data Row { label: Text, amount: Usd }

fn material_row(line: MaterialLine) -> Row {
  claim result.amount == line.amount

  count = line.material.quantity
  (name, quantity): (Text, Text) = match line.material.kind {
    :shingles => ("Shingles", count.with_noun("bundle", "bundles"))
    :underlayment => ("Underlayment", count.with_noun("roll", "rolls"))
    :accessory(given) => (given, count.with_commas())
  }

  label = "{name} ({line.material.sku}): {quantity} at {dollars(line.unit_price.units)} ="
  Row { label, amount: line.amount }
}

fn squares_row(name: Str, bundles: Int, per_square: Price, amount: Usd) -> Row {
  claim result.amount == amount

  unit = if bundles <= 3 { "square" } else { "squares" }
  label = "{name}: {takeoff.squares_text(bundles)} {unit} at {dollars(per_square.units)} ="
  Row { label, amount }
}

fn charge_row(line: ChargeLine, bundles: Int) -> Row {
  claim result.amount == line.amount

  match line.charge.per_square {
    some(rate) => squares_row(line.charge.name, bundles, rate, line.amount)
    none => Row { label: "{line.charge.name}:", amount: line.amount }
  }
}

fn tax_row(quote: Quote) -> Row {
  claim result.amount == quote.tax

  rate = quote.rates.tax_percent.text().without_trailing_zeros()
  Row { label: "Sales tax on materials ({rate}%):", amount: quote.tax }
}

fn rows(quote: Quote) -> List<Row> {
  // The total is the exact sum of the lines that the homeowner sees.
  claim result.sum(row => row.amount.units) == quote.total.units

  bundles = quote.order.bundles
  materials = quote.materials.map(material_row)
  labor = squares_row("Labor", bundles, quote.rates.labor_per_square, quote.labor)
  charges = quote.charges.map(line => charge_row(line, bundles))
  prove materials.sum(row => row.amount.units) == quote.materials.sum(line => line.amount.units)
  prove charges.sum(row => row.amount.units) == quote.charges.sum(line => line.amount.units)

  var rows = materials + [labor] + charges
  prove rows.sum(row => row.amount.units) == quote.total.units - quote.tax.units
  if quote.tax != 0 { rows.push(tax_row(quote)) }
  rows
}

// The rows aren't set in columns, since most mail programs use a proportional font.
fn listing(quote: Quote) -> Text {
  rows(quote).map(row => "{row.label} {dollars(row.amount.units)}").join("\n")
}

// It begins with the blank line that sets it apart, and is empty if nothing was saved.
fn saving_paragraph(quote: Quote) -> Text {
  claim if quote.cents_saved() >= 1 {
    result.contains(" saves you {dollars(quote.cents_saved())} on materials.")
  } else {
    result == ""
  }

  saved = quote.cents_saved()
  if saved == 0 { return "" }

  "\nThese prices include your discount, which saves you {dollars(saved)} on materials.\n"
}

fn body(quote: Quote, job: Job, sender: Contact, local: LocalZone) -> Text {
  // The prices are only the supplier's if nothing has been added to them.
  who_is = if quote.rates.markup_percent > 0 { "We are" } else { "Our supplier is" }

  """
    Dear {job.homeowner.name},

    Here is our quote for the roof at {job.address}.

    {listing(quote)}

    Total: {dollars(quote.total.units)}
    {saving_paragraph(quote)}
    A square is 100 square feet of roof. The quantities allow for slope and waste.

    {who_is} holding these prices for you, under hold {quote.hold.id}.
    The hold and this quote expire on {time_text(quote.hold.expires_at, local)}.
    To accept, please reply before then.

    {sender.name}

    """
}

spec fn is_mailbox_of(mailbox: smtp.Mailbox, contact: Contact) -> Bool {
  mailbox.name == contact.name and mailbox.address.as_str() == contact.email
}

pub fn compose(quote: Quote, job: Job, sender: Contact, local: LocalZone) -> smtp.Mail {
  // It goes from the sender to the homeowner, and to nobody else.
  claim is_mailbox_of(result.sender, sender) and result.reply_to.is_empty()
  claim result.to.size == 1 and is_mailbox_of(result.to[0], job.homeowner)
  claim result.cc.is_empty() and result.bcc.is_empty()

  // It states the quote's lines, their total and its hold's expiry, and has no other version to
  // show instead.
  claim result.text.contains("\n\n{listing(quote)}\n\nTotal: {dollars(quote.total.units)}\n")
  claim result.text.contains("expire on {time_text(quote.hold.expires_at, local)}.\n")
  claim result.html is none

  // Any saving comes just after the total.
  claim result.text.contains(
    "Total: {dollars(quote.total.units)}\n{saving_paragraph(quote)}\nA square"
  )

  smtp.Mail {
    sender: mailbox(sender),
    to: [mailbox(job.homeowner)],
    subject: "Your roofing quote for {job.address}",
    text: body(quote, job, sender, local),
  }
}
