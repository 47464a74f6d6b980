// Which of the supplier's replies are quoted, and how the others are refused.
import json
import sim
import server/scenarios { Peers }
import ../hold { HeldItem }
import ../job { Positive }
import ../main {
  FakeSupplier, now, refusal, refusal_by_both, reply_with, run_preview, sent_quote, with_tool,
  with_whole_job,
}
import ../money { Price, Usd, dollars }
import ../samples { hold_json, listing_json, listings_of, sample_hold, whole_hold }

with scenarios, Peers = FakeSupplier {}

// ## Holds that are refused or fall short

test "a hold that's refused, expired or short ends with 1" {
  with_tool(() => {
    reply_with(`{"reason":"sold out"}`, status: 422)
    expect refusal(1) == "roofquote: the quote wasn't sent: the supplier refused a hold: sold out\n"

    reply_with(hold_json(sample_hold(now())))
    expect refusal(1).contains("hold H-1042 has expired or is about to, on Monday, March 1")

    reply_with(hold_json(items: []))
    expect refusal(1).contains("doesn't give one price for 72 of ARCH-SLATE")
  })
}

test "a supplier's reason with a line break or a terminal's codes is shown safely, on one line" {
  with_tool(() => {
    reply_with(`{"reason":"sold out\nuntil \u001b[1mMay\n"}`, status: 422)
    expect refusal(1).ends_with(`refused a hold: sold out\x0auntil \x1b[1mMay` + "\n")
  })
}

test "a hold that covers either line of a SKU, but not in one listing of their sum, isn't quoted" {
  quantities: List<Positive> = each([21], [13, 9], [22, 22], [])
  with_whole_job(() => {
    var hold = whole_hold()
    edge = hold.items.remove(3)
    hold.items.extend(quantities.map(quantity => HeldItem { ..edge, quantity }))
    reply_with(hold_json(hold))
    expect refusal(1).contains("doesn't give one price for 22 of DE-10")
  })
}

test "a SKU that's sold out, or has a wrong quantity or price, is named" {
  (quantity, price) =
    each(("0", each("0", "112.99", "null")), ("3.5", "112.99"), ("3", each("-5", "112.995")))
  var items = listings_of(sample_hold())
  items[1] = listing_json("SYN-10", quantity, price)
  with_tool(() => {
    reply_with(hold_json(items: items))
    expect refusal_by_both(1).contains("SYN-10")
  })
}

test "a SKU that's listed again as sold out is named" {
  with_tool(() => {
    reply_with(
      hold_json(items: listings_of(sample_hold()) + [listing_json("SYN-10", "0", "112.99")])
    )
    expect refusal_by_both(1).contains("SYN-10")
  })
}

const no_offset = "2038-07-05T23:00:00"

test "a hold whose only fault is an expiry with no offset ends with 3" {
  with_tool(() => {
    reply_with(hold_json(expires_at: no_offset))
    expect refusal_by_both(3).contains("expires_at")
  })
}

// ## A price of 0

table Unpriced | per_bundle: Price | per_roll: Price | sku: Str {
  shingles     | 0                 | 112.99          | "ARCH-SLATE"
  underlayment | 38.45             | 0               | "SYN-10"
  both         | 0                 | 0               | "ARCH-SLATE"
}

test "a product that's held at 0 isn't quoted, and is named" {
  unpriced = each(Unpriced.all)
  with_tool(() => {
    reply_with(hold_json(sample_hold(per_bundle: unpriced.per_bundle, per_roll: unpriced.per_roll)))
    expect refusal(1)
      == "roofquote: the quote wasn't sent: the supplier gave no price for {unpriced.sku}\n"
  })
}

test "of several accessories at 0, the job's first is named" {
  is_reversed = each(false, true)
  with_whole_job(() => {
    var hold = whole_hold()
    hold.items[2].unit_price = 0
    hold.items[4].unit_price = 0
    if is_reversed { hold.items.reverse() }
    reply_with(hold_json(hold))
    expect refusal(1) == "roofquote: the quote wasn't sent: the supplier gave no price for RC-25\n"
  })
}

test "a price of 0 is named before a sold-out SKU or an expiry with no offset" {
  items: List<Text> = [
    listing_json("ARCH-SLATE", "72", "0"),
    listing_json("SYN-10", each("3", "0"), "112.99"),
  ]
  hold = each(hold_json(items: items), hold_json(items: items, expires_at: no_offset))
  with_tool(() => {
    reply_with(hold)
    expect refusal_by_both(1).ends_with("the supplier gave no price for ARCH-SLATE\n")
  })
}

test "a held price of one cent is quoted" {
  with_tool(() => {
    reply_with(hold_json(sample_hold(per_bundle: 0.01)))
    expect sent_quote().total == "$4,791.69"
  })
}

// ## Items that the job didn't ask for

test "a price of 0 on an item that the job didn't ask for doesn't stop the quote" {
  with_tool(() => {
    reply_with(hold_json(items: listings_of(sample_hold()) + [listing_json("DELIVERY", "1", "0")]))
    expect sent_quote().total == "$7,559.37"
  })
}

test "items that the job didn't ask for change nothing" {
  extras: List<Text> = [
    listing_json("DELIVERY", "0", "0"),
    listing_json("REBATE", "1", "-5"),
    listing_json("FUEL", "1", "0.125"),
    listing_json("PALLET", "1", "null"),
    `{"note": "thanks"}`,
  ]
  with_tool(() => {
    reply_with(hold_json())
    usual = sent_quote()
    reply_with(hold_json(items: listings_of(sample_hold()) + extras))
    expect sent_quote() == usual and usual.total == "$7,559.37"
    expect run_preview().stdout.ends_with("The materials cost you $3,107.37.\n")
  })
}

test "the parts of a hold that the job doesn't need may be nested to any depth" {
  deep = "[".repeat(20_000) + "]".repeat(20_000)
  var items = listings_of(sample_hold())
  items[1] = items[1].replace(`}`, `, "lots": ` + deep + `}`)
  items.insert(0, deep)
  with_tool(() => {
    reply_with(hold_json(items: items))
    expect sent_quote().total == "$7,559.37"
  })
}

type FieldName = sku | quantity | unit_price | note

// An item can be any JSON at all, or an object that has, lacks or repeats any of the usual fields.
type StrayItem = anything(json.Sample) | fields(List<(FieldName, json.Sample)>)

fn StrayItem.json(self) -> Text {
  match self {
    :anything(sample) => sample.tree().json()
    :fields(fields) => {
      members = fields.map(((field, value)) => "\"{field.name}\": {value.tree().json()}")
      "\{{members.join(", ")}\}"
    }
  }
}

type Spare = Int where 0 <= it <= 1_000_000
type Cents = Int where 1 <= it <= 1_000_000_000

// JSON has several ways to write one number.
type Notation = plain | trailing_zeros | exponent

fn Notation.write(self, hundredths: Int) -> Text {
  match self {
    :plain => Usd.units(hundredths).text().without_trailing_zeros()
    :trailing_zeros => "{Usd.units(hundredths).text()}0"
    :exponent => "{hundredths}e-2"
  }
}

// A listing that has at least what the job needs.
data Enough { spare: Spare, cents: Cents, notation: Notation }

fn Enough.json(self, sku: Str, needed: Int) -> Text {
  listing_json(sku, @notation.write(100 * (needed + @spare)), @notation.write(@cents))
}

test "a hold that has enough of each SKU, at whole cents, is quoted whatever else it lists" (
  shingles: Enough,
  rolls: Enough,
  strays: List<StrayItem>,
) {
  var items = strays
    .map(stray => stray.json())
    .filter(item => not item.contains(`"ARCH-SLATE"`) and not item.contains(`"SYN-10"`))
  items.insert(Sim.below(items.size + 1), shingles.json("ARCH-SLATE", 72))
  items.insert(Sim.below(items.size + 1), rolls.json("SYN-10", 3))
  cost = dollars(72 * shingles.cents + 3 * rolls.cents)
  with_tool(() => {
    reply_with(hold_json(items: items))
    run = run_preview()
    expect run.exit_code == 0 and run.stdout.ends_with("The materials cost you {cost}.\n")
  })
}

// ## Any mix of faults

// Each is what an item has after its SKU. No good quantity is too few for either of the products.
table QuantityField | written: Str                         | is_good: Bool {
  plenty            | `, "quantity": 100`                  | true
  too_few           | `, "quantity": 2`                    | false
  sold_out          | `, "quantity": 0`                    | false
  negative          | `, "quantity": -100`                 | false
  fraction          | `, "quantity": 100.5`                | false
  uncountable       | `, "quantity": 1e30`                 | false
  words             | `, "quantity": "plenty"`             | false
  null              | `, "quantity": null`                 | false
  missing           | ""                                   | false
  repeated          | `, "quantity": 100, "quantity": 200` | false
}

table PriceField | written: Str                              | is_good: Bool {
  cents          | `, "unit_price": 38.45`                   | true
  in_quotes      | `, "unit_price": "38.45"`                 | true
  zero           | `, "unit_price": 0.00`                    | false
  negative       | `, "unit_price": -5`                      | false
  fraction       | `, "unit_price": 0.001`                   | false
  uncountable    | `, "unit_price": 1e30`                    | false
  object         | `, "unit_price": {"usd": 5}`              | false
  null           | `, "unit_price": null`                    | false
  missing        | ""                                        | false
  repeated       | `, "unit_price": 38.45, "unit_price": 50` | false
}

// The ways that a hold can list one of the job's SKUs.
type Listed =
  | usual
  | absent
  | once(QuantityField, PriceField)
  | twice(QuantityField, PriceField)  // The other listing is a usual one.
  | with_another_sku

fn Listed.items(self, sku: Str) -> List<Text> {
  start = `{"sku": ` + json.quote(sku)
  usual = listing_json(sku, "100", "38.45")
  match self {
    :usual => [usual]
    :absent => []
    :once(quantity, price) => [start + quantity.written + price.written + `}`]
    :twice(quantity, price) => [usual, start + quantity.written + price.written + `}`]
    :with_another_sku => [usual.replace(`}`, `, "sku": "DELIVERY"}`)]
  }
}

fn Listed.has_zero(self) -> Bool { self is :once(_, :zero) | :twice(_, :zero) }

fn Listed.is_good(self) -> Bool {
  self is :usual or (self is :once(quantity, price) and quantity.is_good and price.is_good)
}

table Unreadable | right: Str   | wrong: Str | field: Str {
  no_offset      | `Z"`         | `"`        | "expires_at"
  no_expiry      | "expires_at" | "until"    | "expires_at"
  two_expiries   | `"items"`    | `"expires_at": "2039-07-05T23:00:00Z", "items"` | "expires_at"
  blank_id       | "H-1042"     | " "        | "id"
  id_is_a_number | `"H-1042"`   | "1042"     | "id"
}

test "a price of 0 is named first, then an unreadable id or expiry, then any SKU that isn't held" (
  shingles: Listed,
  rolls: Listed,
  unreadable: Unreadable?,
) {
  var hold = hold_json(items: rolls.items("SYN-10") + shingles.items("ARCH-SLATE"))
  if unreadable is some(flaw) { hold = hold.replace(flaw.right, flaw.wrong) }

  products = [(shingles, "ARCH-SLATE"), (rolls, "SYN-10")]
  with_tool(() => {
    reply_with(hold)
    if products.first_where(((listed, _)) => listed.has_zero()) is some((_, sku)) {
      expect refusal_by_both(1).ends_with("the supplier gave no price for {sku}\n")
    } else if unreadable is some(flaw) {
      expect refusal_by_both(3).contains("but its {flaw.field} isn't")
    } else if products.first_where(((listed, _)) => not listed.is_good()) is some((_, sku)) {
      message = refusal_by_both(1)
      expect message.contains("doesn't give one price for") and message.ends_with(" of {sku}\n")
    } else {
      expect sent_quote().total == "$7,335.75"
    }
  })
}
