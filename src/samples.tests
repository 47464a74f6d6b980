// The files in example/ and a hold that suits them, for tests to start from.
import json
import ./company { Company }
import ./hold { HeldItem, Hold }
import ./job { Job }

pub const job_json: Str = embed "../example/job.json"
pub const whole_job_json: Str = embed "../example/whole_job.json"
pub const company_json: Str = embed "../example/company.json"

// A job with the example's products, one small plane and these other fields.
pub fn porch_json(fields: Str) -> Text {
  planes = `"planes": [{"name": "Porch", "plan_area": 100, "pitch": 4}], `
  job_json.cut_text(`"planes"`).0 + planes + fields + `}`
}

pub fn sample_job() -> Job {
  json.decode_strict<Job>(job_json) catch e { panic("{e}") }
}

pub fn sample_company() -> Company {
  json.decode_strict<Company>(company_json) catch e { panic("{e}") }
}

pub fn sample_hold(expires_at: Moment) -> Hold {
  Hold {
    id: "H-1042",
    expires_at,
    items: [
      HeldItem { sku: "ARCH-SLATE", quantity: 72, unit_price: 38.45 },
      HeldItem { sku: "SYN-10", quantity: 3, unit_price: 112.99 },
    ],
  }
}

// An item of a supplier's reply, with its quantity and price just as they're written here.
pub fn listing_json(sku: Str, quantity: Str, unit_price: Str) -> Text {
  `{"sku": ` + json.quote(sku) + `, "quantity": ` + quantity + `, "unit_price": ` + unit_price + `}`
}

pub const shingles_json = `{"sku": "ARCH-SLATE", "quantity": 72, "unit_price": 38.45}`
pub const rolls_json = `{"sku": "SYN-10", "quantity": 3, "unit_price": 112.99}`

pub fn hold_json(items: [Text], expires_at: Str = "2038-07-05T23:00:00Z") -> Text {
  `{"id": "H-1042", "expires_at": "` + expires_at + `", "items": [` + items.join(", ") + `]}`
}

// Says whether a message has a name from some code, such as any_relay or mail.relay. A setting's
// name and a code such as 5.7.0 have no small letters.
pub fn names_code(message: Str) -> Bool {
  message.words()
    .any(word => word != word.upper_ascii() and (word.has('_') or word.trim_chars(".").has('.')))
}
