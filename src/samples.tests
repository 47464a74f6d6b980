// The files in example/ and a hold that suits them, for tests to start from.
import json
import time
import ./company { Company }
import ./hold { HeldItem, Hold }
import ./job { Job }
import ./money { Price }

pub const job_json: Str = embed "../example/job.json"
pub const whole_job_json: Str = embed "../example/whole_job.json"
pub const company_json: Str = embed "../example/company.json"

// A job whose quantities are in the thousands.
pub const barn_json = """
  \{"homeowner": \{"name": "Homeowner", "email": "owner@home.example"\}, "address": "1 Farm Lane",
    "shingles": \{"sku": "TL-30"\}, "underlayment": \{"sku": "FELT-15", "squares_per_roll": 4\},
    "planes": [\{"name": "Barn", "plan_area": 30000, "pitch": 6\}]\}
  """

// The example's job, with these planes in place of its own.
pub fn roof_json(planes: [Str]) -> Text {
  job_json.cut_text(`"planes"`).0 + `"planes": [` + planes.join(", ") + `]}`
}

// A job with the example's products, one small plane and these other fields.
pub fn porch_json(fields: Str) -> Text {
  roof_json([`{"name": "Porch", "plan_area": 100, "pitch": 4}`])
    .replace(`"planes"`, fields + `, "planes"`)
}

pub fn sample_job() -> Job {
  json.decode_strict<Job>(job_json) catch e { panic("{e}") }
}

pub fn sample_company() -> Company {
  json.decode_strict<Company>(company_json) catch e { panic("{e}") }
}

const july_2038 = Moment.from_seconds(2_161_983_600)  // Monday, July 5, at 23:00 UTC

// Holds just what example/job.json needs.
pub fn sample_hold(
  expires_at: Moment = july_2038,
  per_bundle: Price = 38.45,
  per_roll: Price = 112.99,
) -> Hold {
  Hold {
    id: "H-1042",
    expires_at,
    items: [
      HeldItem { sku: "ARCH-SLATE", quantity: 72, unit_price: per_bundle },
      HeldItem { sku: "SYN-10", quantity: 3, unit_price: per_roll },
    ],
  }
}

// Holds just what example/whole_job.json needs.
pub fn whole_hold(expires_at: Moment = july_2038) -> Hold {
  var hold = sample_hold(expires_at)
  hold.items.extend([
    HeldItem { sku: "RC-25", quantity: 3, unit_price: 62.00 },
    HeldItem { sku: "DE-10", quantity: 22, unit_price: 8.75 },
    HeldItem { sku: "BOOT-3", quantity: 2, unit_price: 14.50 },
  ])

  hold
}

// An item of a supplier's reply, with its quantity and price just as they're written here.
pub fn listing_json(sku: Str, quantity: Str, unit_price: Str) -> Text {
  `{"sku": ` + json.quote(sku) + `, "quantity": ` + quantity + `, "unit_price": ` + unit_price + `}`
}

// The items of a reply that grants the hold.
pub fn listings_of(hold: Hold) -> List<Text> {
  hold.items.map(item => {
    listing_json(item.sku, json.encode(item.quantity), json.encode(item.unit_price))
  })
}

// The reply that grants a hold. `items` and `expires_at` replace the hold's own, just as they're
// written, so they can be what no Hold could have.
pub fn hold_json(
  hold: Hold = sample_hold(),
  items: List<Text>? = none,
  expires_at: Str? = none,
) -> Text {
  expiry = json.quote(expires_at else time.format(hold.expires_at))
  listed = (items else listings_of(hold)).join(", ")
  "\{\"id\": {json.quote(hold.id)}, \"expires_at\": {expiry}, \"items\": [{listed}]\}"
}

// Says whether a message has a name from some code, such as any_relay or mail.relay. A setting's
// name and a code such as 5.7.0 have no small letters.
pub fn names_code(message: Str) -> Bool {
  message.words()
    .any(word => word != word.upper_ascii() and (word.has('_') or word.trim_chars(".").has('.')))
}
