import time
import zone
import ./job { Line, TaxPercent }
import ./order { order_for }
import ./roof { Plane }
import ./samples { sample_company, sample_hold, sample_job }

fn letter_for(job: Job) -> smtp.Mail {
  company = sample_company()
  expiry = time.parse("2027-03-05T23:00:59Z") else panic("that's a time")
  chicago = zone.parse_posix("CST6CDT,M3.2.0,M11.1.0") else panic("that's a zone")
  priced = quote.price(order_for(job), sample_hold(expiry), quote.rates_for(job, company))
  compose(priced, job, company.sender, LocalZone { zone: chicago, is_spelled_out: true })
}

fn written(mail: smtp.Mail) -> Text {
  var message = ""
  mail.write(Moment.epoch(), "unique-id", edit message)
  message
}

test "the letter has each line item, the total and the hold's expiry in local time" {
  expect letter_for(sample_job()).text == """
    Dear Zoë Müller,

    Here is our quote for the roof at 12 Cañada Road.

    Shingles (ARCH-SLATE): 72 bundles at $38.45 = $2,768.40
    Underlayment (SYN-10): 3 rolls at $112.99 = $338.97
    Labor: 24 squares at $185.50 = $4,452.00

    Total: $7,559.37

    A square is 100 square feet of roof. The quantities allow for slope and waste.

    Our supplier is holding these prices for you, under hold H-1042.
    The hold and this quote expire on Friday, March 5, 2027 at 5:00 PM CST.
    To accept, please reply before then.

    Ridgeline Roofing

    """
}

test "a small repair is worded in the singular" {
  text = letter_for(Job {
    ..sample_job(),
    planes: [Plane { name: "porch", plan_area: 20, pitch: 3 }],
  }).text

  expect text.contains("1 bundle at $38.45") and text.contains("1 roll at $112.99")
  expect text.contains("Labor: 1/3 square at $185.50 = $61.83")
}

table Rate | percent: TaxPercent | shown: Str {
  tens     | 10                  | "(10%): $310.74"
  most     | 100                 | "(100%): $3,107.37"
  half     | 7.5                 | "(7.5%): $233.05"
  least    | 0.001               | "(0.001%): $0.03"
}

test "a rate of tax has no trailing zeros" {
  rate = each(Rate.all)
  text = letter_for(Job { ..sample_job(), tax_percent: rate.percent }).text
  expect text.contains("\nSales tax on materials {rate.shown}\n\nTotal: ")
}

test "a tax that rounds to 0 has no line" {
  porch = Job { ..sample_job(), planes: [Plane { name: "porch", plan_area: 20, pitch: 3 }] }
  expect letter_for(Job { ..porch, tax_percent: 0.001 }).text == letter_for(porch).text
}

test "accents in the headers are encoded" {
  message = written(letter_for(sample_job()))
  expect message.is_ascii()
  expect message.contains("To: =?utf-8?") and message.contains("Subject: =?utf-8?")
}

test "any name and address that a job can have make a valid email" (name: Line, address: Line) {
  homeowner = Contact { name, email: "zoe@home.example" }
  expect written(letter_for(Job { ..sample_job(), homeowner, address })).is_ascii()
}
