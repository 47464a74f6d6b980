// Reads the reply with which the supplier grants a hold. It's someone else's JSON, so only the
// parts that the job needs have to make sense.
import error
import json { Json }
import web
import ./hold { HeldItem, Hold, Item }
import ./job { Line, Positive }
import ./money { Price }

// After `unconfirmed`, the supplier may have placed a hold that we know nothing of.
pub type HoldFailure = refused(reason: Text?) | no_price(sku: Line) | unconfirmed(Unconfirmed)

pub type Unconfirmed =
  | no_response(web.SendResult)
  | other_status(status: Int)
  | unreadable(status: Int, part: HoldPart)

pub type HoldPart = items | id | expiry

// The reply is decoded in two halves, so that a fault in one doesn't hide a fault in the other. The
// items stay as raw text, since decoding them as a list would fail on any one that's odd.
data Terms is Json { id: Line, expires_at: Moment }
data Listings is Json { items: json.RawJson }

// JSON lets an object repeat a name. An item that isn't an object has no values.
fn values_of(item: json.Node, name: Str) -> List<json.Node> {
  members = item.entries() catch _ { return [] }
  members.filter(member => member.name == name).map(member => member.value)
}

// A field that's given twice could mean either value.
fn only_value(item: json.Node, name: Str) -> json.Node? {
  [value] = values_of(item, name) else return none
  value
}

fn listed_quantity(item: json.Node) -> Positive? {
  value = try only_value(item, "quantity")
  value.decimal(1, Int.max_value(), places: 0) catch _ { none }
}

fn listed_price(item: json.Node) -> Price? {
  value = try only_value(item, "unit_price")
  value.decode<Price>() catch _ { none }
}

// Leaves out each item that doesn't name one of the SKUs that were asked for.
fn held_items(listings: Listings, asked: [Item]) -> List<HeldItem> {
  // The raw text has to be parsed to be read. Without these options, an item that repeats a field
  // or is nested over 100 deep would spoil the whole list, even if the job doesn't need it.
  options = json.Options { allow_duplicates: true, keep_deeper_raw: true }
  listed = json.parse_with(listings.items.text(), options)
  skus = Set.of(asked.map(item => item.sku))

  var held = List<HeldItem>()
  for item in listed.root().items() {
    named = values_of(item, "sku")
    for value in named {
      sku = Line.of(value.as_text() else continue) else continue
      if not skus.has(sku) { continue }

      // With several SKUs, there's no telling which one the quantity and the price are for.
      held.push(
        if named.size == 1 {
          HeldItem { sku, quantity: listed_quantity(item), unit_price: listed_price(item) }
        } else {
          HeldItem { sku, quantity: none, unit_price: none }
        }
      )
    }
  }

  held
}

// A supplier's 0 means that it has no price.
fn first_unpriced(asked: [Item], items: [HeldItem]) -> Item? {
  claim result
    == asked.first_where(item => items.any(held => held.sku == item.sku and held.unit_price == 0))

  unpriced = Set.of(items.filter(held => held.unit_price == 0).map(held => held.sku))
  asked.first_where(item => unpriced.has(item.sku))
}

fn unreadable(response: web.Response, part: HoldPart) -> HoldFailure {
  :unconfirmed(:unreadable(response.status, part))
}

pub fn read_hold(response: web.Response, asked: [Item]) -> Hold {
  // Each part of the hold is just what was read from this response.
  claim if succeeds {
    terms = response.parse_json<Terms>()
    result.id == terms.id and result.expires_at == terms.expires_at
  }

  claim if succeeds {
    result.items == held_items(response.parse_json<Listings>(), asked)
  }

  // The items come first, so that a 0 is reported whatever else is wrong with the hold.
  items = held_items(response.parse_json<Listings>(), asked) catch _ {
    fail unreadable(response, :items)
  }

  if first_unpriced(asked, items) is some(item) { fail HoldFailure.no_price(item.sku) }

  Terms { id, expires_at } = response.parse_json<Terms>() catch e {
    fail unreadable(response, if error.field_of(e) == "id" { :id } else { :expiry })
  }

  Hold { id, expires_at, items }
}
