# Notes

## Open questions
- If a hold has a price of 0 and an id that can't be read, which counts? For now the 0 is named, and
  the run ends with 1, as it does when the expiry can't be read.

## Rules that must always hold
1. I never run short of shingles. A plane's bundles are its plan area, times its pitch multiplier,
   times one plus its waste, rounded up to a third of a square, and never less than that product.
2. The quote's total is the exact sum of the lines that the homeowner sees, in cents.
3. The homeowner is quoted all that their roof needs, at the held prices plus my markup, less any
   discount, with labor, charges and tax at my rates. The quote goes to nobody else.
4. No quote is emailed before a price hold has been placed for it.
5. No quote is emailed at or after its hold's expiry, and each one states that expiry, never a later one,
   and never as 12:00 AM.
6. I'm never told that a quote wasn't sent when it may have been, or that it was when it wasn't.
7. No homeowner is quoted $0.00 for a material.
8. A hold that lists each of the job's SKUs once, with enough whole units, at whole cents above 0, is
   quoted whatever else it lists, unless it has 16 minutes or less left or is too large to count.
9. The supplier is asked for exactly what the job needs, for my number of days.
10. No material is quoted unless the hold covers all of it, and none for less than its held price.
11. A preview emails nobody, and shows just the text that `send` would email under the same hold.
12. A discount never raises a price, and the saving that the email states is exactly what came off the
    materials' lines.
13. A job with no discount, or with a discount of 0, is quoted at the held prices plus my markup, and
    its email says nothing of a discount.

## Other rules
- The supplier's API is the one that README.md gives.
- A multiplier is the slope's length over its run, to the nearest ten-thousandth. Waste is 10% for a
  plain plane, 15% with one of valleys, hips and dormers, and 20% with two or three.
- Each plane is rounded up to whole bundles by itself, three to a square.
- Underlayment, labor and a `per_square` charge are for the planes' squares of shingles, so they
  include waste and rounding, but no accessory. Labor and each such charge go to the nearest cent.
- The materials are the shingles, the underlayment and the accessories. An accessory's feet become
  the fewest whole units that reach them, with no waste.
- An accessory may share a SKU with any other material, but the shingles' and the underlayment's have
  to differ. Each material is rounded up by itself, and has its own line.
- One hold covers all the materials. The supplier is asked for each SKU once, for the sum, in order
  of first mention. A hold that has less than a sum, or lists one of those SKUs twice, isn't quoted.
- A supplier's 0 means that it has no price. If a hold gives 0 for one of the job's SKUs, the message
  names it (the first in the request, if several are 0), whatever else is wrong with its items, its
  expiry or its id. A labor rate or a charge of 0 is allowed.
- Otherwise a hold whose id, expiry or list of items can't be read ends the run with 3.
- Otherwise, whatever is wrong with the quantity or the price of one of the job's SKUs ends the run with
  1, and names that SKU (the first in the request, if there are several). That includes one that's
  missing, given twice or too large to count.
- An item that doesn't name one of the job's SKUs is ignored, whatever else it has or lacks. The reply
  as a whole still has to be JSON, so a `NaN` anywhere in it ends the run with 3.
- A material's full price is its held price plus the markup, to the nearest cent. Its unit price is
  that less the discount, to the nearest cent again, or its held price if that's more. Its line is its
  quantity times its unit price. Labor and charges aren't marked up or discounted.
- Tax is on the sum of the materials' lines, rounded once. Half a cent goes up, here and in prices.
- The saving is what the materials' lines would add up to at their full prices, less what they do add
  up to, so it has no tax in it. If it's a cent or more, it has its own paragraph just after the total.
- If a held price kept any of the discount from being given, `preview` and `send` say so on standard
  error, and still end with 0.
- The email's lines are shingles, underlayment, accessories, labor, charges and tax, with each list in
  the job's order. A tax that rounds to $0.00 has no line, and its rate has no trailing zeros.
- The email never states my markup, or a held price beside mine. With a markup above 0, it says "We
  are holding" these prices, and not "Our supplier is holding".
- `preview` places a hold and checks it as `send` does, with the same exit codes and messages. It
  ignores the three mail settings, and prints nothing on standard output if it fails.
- A preview's cost is the quoted quantities at the held prices, without tax.
- An email is sent when the relay gets its last line. That line can't be recalled, so a hold needs
  more than 16 minutes left. That margin is enough, though a relay that stalls for longer can still
  get the email after the expiry, when the tool has ended with 4.
- This machine's clock decides whether a hold has expired.
- The supplier's expiry counts, even if it isn't the days that were asked for. The email states it
  to the minute, rounded down.
- An expiry that would be stated as 12:00 AM is stated as the minute before, to me too. That's 11:59 PM
  unless the clocks change at that moment. The 16 minutes still count from the real expiry. The first
  minute of the year 0 has none before it, so I'm told of such a long-expired hold at 12:00 AM.
- The expiry is stated in UTC if the local time could be taken for another: when the hour comes twice
  under one name, or when its zone's name means another offset to a homeowner in the United States, as
  with China's CST. Any other name that one of this machine's zones has, such as CET, is taken on trust.
- An expiry with no offset from UTC isn't guessed at, and its hold isn't quoted.
- A refusal of a setting names the setting to change, and says what it needs in README.md's terms. It
  never names a function, or shows a setting's value. If several are wrong, only one is named.
- A failed login or certificate is a server's failure, and not a wrong setting. Its message gives any
  status code, and names `SMTP_LOGIN` for a relay's 530 and `SUPPLIER_TOKEN` for a supplier's 401. It
  never shows a token or a password.
- The tool's own message, which begins `roofquote:`, never names a function. The runtime may add lines
  of its own, as when a TLS handshake fails.
- A call for a hold is tried up to three times, for 10 seconds each, and the last answer counts. An
  email is tried once, for 15 minutes at most.
- If `send` can't print that the quote went, it says so on standard error, and still ends with 0.
- Each `send` of a job places a new hold and sends a new email, even after a preview.
- A hold that isn't quoted is left to expire.
- An unknown field in a job or a company's file is refused, so that a misspelling can't lower a quote.
  So is a null, even for an optional field.
- A preview that can't be printed doesn't end with 0.
- Email addresses have to be ASCII. Names and street addresses can be in any script, but
  can't have the invisible marks that set the direction of text.
