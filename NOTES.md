# Notes

## Open questions
None.

## Rules that must always hold
1. I never run short of shingles. A plane's bundles are its plan area, times its pitch multiplier,
   times one plus its waste, rounded up to a third of a square, and never less than that product.
2. The quote's total is the exact sum of its line items, in cents.
3. The homeowner is quoted the prices that the supplier holds, for all that their roof needs, and
   labor at my rate. The quote goes to nobody else.
4. No quote is emailed before a price hold has been placed for it.
5. No quote is emailed at or after its hold's expiry, and each one states that expiry, never a later one.
6. I'm never told that a quote wasn't sent when it may have been, or that it was when it wasn't.
7. No homeowner is quoted $0.00 for shingles or underlayment.
8. A hold that lists each of the job's products once, with enough of it and at a cent or more, is
   quoted, unless it has 16 minutes or less left or the total is too large to count.
9. The supplier is asked for exactly what the job needs, for my number of days.

## Other rules
- The supplier's API is the one that README.md gives.
- A multiplier is the slope's length over its run, to the nearest ten-thousandth. Waste is 10% for a
  plain plane, 15% with one of valleys, hips and dormers, and 20% with two or three.
- Each plane is rounded up to whole bundles by itself, three to a square.
- Underlayment and labor are for the squares of shingles, so they include waste and rounding.
- A quote has no tax or markup, and materials are at the supplier's held prices.
- A supplier's 0 means that it has no price. If a hold gives 0 for one of the job's products, the
  message names that SKU (the shingles', if both are 0), whatever else is wrong with its items or its
  expiry. A 0 on any other item doesn't matter, and a labor rate of 0 is allowed.
- A hold that lists a SKU twice isn't quoted, and a job's two SKUs have to differ.
- An email is sent when the relay gets its last line. That line can't be recalled, so a hold needs
  more than 16 minutes left. That margin is enough, though a relay that stalls for longer can still
  get the email after the expiry, when the tool has ended with 4.
- This machine's clock decides whether a hold has expired.
- The supplier's expiry counts, even if it isn't the days that were asked for. The email states it
  to the minute, rounded down.
- The expiry is stated in UTC if the local time could be taken for another: when the hour comes twice
  under one name, or when its zone's name means another offset to a homeowner in the United States, as
  with `TZ=EST-5`, `TZ=UTC-5` and China's CST. A name from elsewhere, such as CET, is taken on trust.
- An expiry with no offset from UTC isn't guessed at, and its hold isn't quoted.
- A refusal of a setting names the setting to change, and says what it needs in README.md's terms. It
  never names a function, or shows a setting's value. If several are wrong, only one is named.
- A call for a hold is tried up to three times, for 10 seconds each, and the last answer counts. An
  email is tried once, for 15 minutes at most.
- If `send` can't print that the quote went, it says so on standard error, and still ends with 0.
- Each `send` of a job places a new hold and sends a new email.
- A hold that isn't quoted is left to expire.
- An unknown field in a job or a company's file is refused, so that a misspelling can't lower a quote.
- Email addresses have to be ASCII. Names and street addresses can be in any script, but
  can't have the invisible marks that set the direction of text.
