# Reviews

## 2027-01-07, of 329dd94
Two bugs, both in holds that end with 3 when they shouldn't. I saw no wrong amount, and no email
without a live hold.

### Bugs
Both use example/job.json and example/company.json, with `send` or `preview`. The supplier answers 201
with a hold that has four days left.

1. **A hold that covers the job isn't quoted, because of an item that the job didn't ask for.**
   - Input: the hold's items are these.

         {"sku": "ARCH-SLATE", "quantity": 72, "unit_price": 38.45},
         {"sku": "SYN-10", "quantity": 3, "unit_price": 112.99},
         {"sku": "DELIVERY", "quantity": 0, "unit_price": 0}

   - Right answer: a quote for $7,559.37, as when DELIVERY's quantity is 1. NOTES.md's rule 8 says
     that a hold with enough of each of the job's SKUs is quoted, and "A 0 on any other item doesn't
     matter".
   - What it did: it gave no quote, and ended with 3: `the supplier didn't confirm a hold:
     items[2].quantity: the response isn't the expected JSON: must be at least 1`. It also ends with 3
     if the third item is one REBATE at -5, or one FUEL at 0.125. The roofer can't quote at all while
     the supplier adds such a line.
2. **A hold with none of a material is reported as the supplier's failure, and no SKU is named.**
   - Input: ARCH-SLATE is as above, and the other item is
     `{"sku": "SYN-10", "quantity": 0, "unit_price": 0}`, as a supplier might list what's sold out.
   - Right answer: it ends with 1 and names SYN-10. README.md gives 1 for a hold that "doesn't cover
     the job" or "gives 0 as a material's price". NOTES.md says that a SKU at 0 is named "whatever else
     is wrong with its items or its expiry".
   - What it did: it ended with 3: `the supplier didn't confirm a hold: items[1].quantity: the response
     isn't the expected JSON: must be at least 1`. So it does for 0 of SYN-10 at 112.99, though a hold
     with 1 of it, or without it, ends with 1 and names it. With ARCH-SLATE at a price of 0, that isn't
     named either if SYN-10's quantity is 0, or if the expiry has no offset. No email goes.

### For the owner to decide
- **A discount can give less than you entered, or nothing** (NOTES.md's open question). The example
  job with `"discount_percent": 10` and example/company.json, which has no markup, is emailed at the
  full $7,559.37 with no word of a discount. A discount of 10% on a markup of 10% is cut short too.
  `send` warns only after the email has gone, and ends with 0.
- **Such a discount shows the homeowner your cost and your markup.** With a markup of 20% and a discount
  of 25%, a bundle is quoted at its held $38.45, and "saves you $621.48" is just the markup in dollars.
- **A hold may be far shorter than you asked for, with no warning.** With `"hold_days": 30` and a hold
  that has 17 minutes left, the homeowner is emailed a quote that expires in 17 minutes.
- **An unknown name in `TZ` is trusted.** With `TZ=Eastern-5`, an expiry of 23:00 UTC on July 5 is stated
  as "July 6, 2027 at 4:00 AM Eastern", which is nine hours late. `EST-5` is caught.
- **A `send` that's interrupted prints nothing,** even if the relay already has the email. Sending
  again gives the homeowner a second quote, under another hold.

### What I tried
All of it was through the built program, with a scripted supplier and relay.
- Amounts: 1,000 random jobs against a model of my own, with their lines, total, saving and warning,
  and the ticket's two emails. All agreed.
- Files: odd numbers, nulls, repeated and unknown fields, a byte order mark, a link, a pipe, and a file
  that's cut short, doubled or replaced during a run. Names with quotes, other scripts or header syntax.
- The supplier: odd prices, quantities and expiries, redirects, errors, slow and broken replies, and the
  edge of the 16 minutes, also with a slow relay.
- The relay: refusals, nonsense and a hang-up through the exchange. Signals, closed and full outputs,
  eight runs at once, wrong settings, and 35 values of `TZ`. I didn't try TLS.
- Size: 300,000 accessories with their own SKUs are sent in 1.4 s, and as many planes measured in 0.3 s.

## 2027-01-07, a second review, of 6cbde9c
No new bug. The code is as it was for the review above, so I looked where that one didn't. Its two
bugs are still there, and the first also happens if the unasked item's price is `null`.

### For the owner to decide
Each uses example/job.json and example/company.json. None sends a wrong amount or a late email.
- **If you forget `SMTP_LOGIN`, you're told of a function and not of the setting.** With a relay that
  answers MAIL with `530 5.7.0 Authentication required`, `send` ends with 3 and says "The relay may want
  a login, which Relay.with_login_from_env sets". NOTES.md's rule against naming functions is only for
  refused settings, and it counts this as a server's failure, but it's a likely mistake on a first run.
- **A failure leaves out the server's own words.** A relay's `550 5.7.1 Relaying denied: your address
  is on a block list` becomes "refused, perhaps because of a sending limit or a setting (550 5.7.1 at
  recipients)". A supplier's 401 with `{"reason": "token expired"}` becomes "it answered with status
  401", with no word of `SUPPLIER_TOKEN`.
- **A hold that ends at midnight is easy to read as a day longer.** `2027-01-12T00:00:00-06:00` with
  `TZ=America/Chicago` is stated as "Tuesday, January 12, 2027 at 12:00 AM CST". That's right, but a
  homeowner may take it for Tuesday night, and it ends on Monday night.
- **One kind of supplier works over http but not over https.** If its reply has no length, and it hangs
  up without TLS's closing message, a whole and good hold ends with 3, and so does a 422. HTTP's
  standard calls such a reply incomplete, so I don't count it against rule 8. The message says to "set
  Request.allow_close_delimited", which a roofer can't do.
- **A slow supplier may not get its third try.** If the first try passes its 10 seconds, and the second
  gets a 409 with `Retry-After: 3` because that key is still being worked on, the run ends with 3.

### What I tried
All of it was through the built program, with a scripted supplier and relay.
- TLS: STARTTLS, port 465, HTTPS, TLS 1.2, and expired or misnamed certificates on both servers. STARTTLS
  that's left out, refused, or followed by a planted reply. No login or email went to such a relay.
- Logins: PLAIN and LOGIN, relays that offer neither, and passwords with `@`, `:`, spaces and accents.
- The exchange: 16 endings after the email's last line, pipelining, replies that come early, and a
  process that's paused until its hold has too little left. Each exit code was true to what the relay said.
- The email's bytes: 500 random jobs with dots, `=`, encoded words, emoji and words of 1,100 letters in
  the names, the address, a SKU and the hold's id. Each email, as Python read it, was its preview's text,
  with the right subject and one recipient.
- Expiries: every zone on the machine at three moments against Python, and 15 odd expiries, such as the
  years 0 and 9999. `TZ=localtime` is refused. `23:59:60` is read as the next minute.
- HTTP: a path or a query in `SUPPLIER_URL`, chunks, 100 and 103, gzip, `Retry-After`, proxy settings,
  and unknown fields, which are ignored in a hold even if they say `"status": "pending"`.
- The command: swapped, repeated and extra arguments, files that aren't UTF-8, 22 spellings of a discount,
  and a link to the program. A copy without its stet-tls file stops with 101 before any hold, and says why.
- Size: 200,000 accessories of one SKU with as many charges are sent over TLS in 0.4 s, and a name and
  an address of 6 MB each in 0.5 s.
