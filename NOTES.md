# Notes
These rules are in the roofer's words.

## Rules that must always hold
1. I never run short of shingles. A plane's bundles are its plan area, times its pitch multiplier,
   times one plus its waste, rounded up to a third of a square, and never less than that product.
2. The supplier is asked for exactly what the job needs, for my number of days.
3. A hold that lists each of the job's SKUs once, with enough whole units, at whole cents above 0, is
   quoted whatever else it lists, unless it has 16 minutes or less left or is too large to count. No
   material is quoted unless the hold covers all of it.
4. The homeowner is quoted all that their roof needs, with labor, charges and tax at my rates. Each
   material is at its held price plus my markup, less any discount, but never below its held price and
   never at $0.00. A discount never raises a price, and a discount of 0 changes none.
5. The email's figures are exact, in cents. Its total is the sum of the lines that the homeowner sees,
   and its saving is what came off the materials' lines. If nothing did, it says nothing of a discount.
6. A quote is emailed to the homeowner alone, only after a price hold has been placed for it, and never
   at or after that hold's expiry. It states that expiry, never a later one, and never as 12:00 AM.
7. I'm never told that a quote wasn't sent when it may have been, or that it was when it wasn't.
8. A preview emails nobody, and shows just the text that `send` would email under the same hold.

## Other rules
These are the ones that neither SPEC.md nor README.md gives.

### Files
- An unknown field in a job or a company's file is refused, so that a misspelling can't lower a quote.
  So is a null, even for an optional field.
- An accessory may share a SKU with any other material, but the shingles' and the underlayment's have
  to differ.
- Email addresses have to be ASCII. Names and street addresses can be in any script, but can't have
  the invisible marks that set the direction of text.

### Quantities and prices
- A multiplier is the slope's length over its run, to the nearest ten-thousandth.
- Each plane is rounded up to whole bundles by itself, three to a square. Each material is rounded up by
  itself too, and an accessory has no waste.
- Underlayment, labor and a `per_square` charge are for the planes' squares of shingles, so they
  include waste and rounding, but no accessory.
- Amounts go to the nearest cent, and half a cent goes up. A material's price is rounded after its
  markup, and again after its discount. Its line is its quantity times that price. Tax is rounded once,
  on the sum of those lines.
- Labor and charges aren't marked up or discounted. A labor rate may be 0.
- The saving has no tax in it, and nor does a preview's cost, which is the quoted quantities at the
  held prices.

### The hold
- A call for a hold is tried up to three times, for 10 seconds each, and the last answer counts.
- If a hold has several faults, the first of these counts. Where several SKUs have that fault, the
  first in the request is named.
  1. The reply isn't JSON with a list of items, as when it has a `NaN` anywhere. The run ends with 3.
  2. One of the job's SKUs has a price of 0, which means that the supplier has no price. The run ends
     with 1 and names it, even if the hold's id or expiry can't be read.
  3. The id or the expiry can't be read. An expiry with no offset from UTC isn't guessed at. The run
     ends with 3.
  4. Anything else is wrong with the quantity or the price of one of the job's SKUs, which includes one
     that's missing, given twice or too large to count. The run ends with 1 and names it.
- The supplier's expiry counts, even if it isn't the days that were asked for. This machine's clock
  decides whether it has passed.
- A hold that isn't quoted is left to expire.

### The email
- Its lines are shingles, underlayment, accessories, labor, charges and tax, with each list in the
  job's order. Materials that share a SKU still have a line each. A tax that rounds to $0.00 has no
  line, and its rate has no trailing zeros. A saving has its own paragraph, just after the total.
- It never states my markup, or a held price beside mine. With a markup above 0, it says "We are
  holding" these prices, and not "Our supplier is holding".
- It's tried once, for 15 minutes at most, and a write that stalls for 30 seconds is given up.
- It's sent when the relay gets its last line. That line can't be recalled, which is why a hold needs
  more than 16 minutes left. A relay that stalls for longer can still get the email after the expiry,
  when the tool has ended with 4.

### The stated expiry
- It's stated to the minute, rounded down, and in the same way to me as to the homeowner.
- The minute before midnight is 11:59 PM unless the clocks change at that moment. The 16 minutes still
  count from the real expiry. The first minute of the year 0 has none before it, so I'm told of such a
  long-expired hold at 12:00 AM.
- It's stated in UTC if the local time could be taken for another: when the hour comes twice under one
  name, or when its zone's name means another offset to a homeowner in the United States, as with
  China's CST. Any other name that one of this machine's zones has, such as CET, is taken on trust.

### Messages and exit codes
- The tool's own message begins `roofquote:`, and never names a function or shows a token or a
  password. The runtime may add lines of its own, as when a TLS handshake fails.
- A refusal of a setting names the setting to change, and says what it needs in README.md's terms,
  without showing its value. If several are wrong, only one is named. `SMTP=log`, with which the mail
  library would only print the email, is refused.
- A failed login or certificate is a server's failure, and not a wrong setting. A server's failure is
  given with any status code, and names `SMTP_LOGIN` for a relay's 530 and `SUPPLIER_TOKEN` for a
  supplier's 401. A supplier's status is lost if its reply breaks off on a retry.
- `preview` checks its hold as `send` does, with the same exit codes and messages, and prints nothing
  on standard output if it fails. A preview that can't be printed doesn't end with 0.
- If `send` can't print that the quote went, it says so on standard error, and still ends with 0. A
  warning that a discount stopped at a held price doesn't change the exit code either.
