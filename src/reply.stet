// Reads the reply with which the supplier grants a hold. It's someone else's JSON, so only the
// parts that the job needs have to make sense.
import json { Json }
import web
import ./hold { HeldItem, Hold, Item }
import ./job { Line }
import ./money { Price }

data Terms is Json { id: Line, expires_at: Moment }
data Listings is Json { items: json.RawJson }

// JSON lets an object repeat a name. An item that isn't an object has no values.
fn values_of(item: json.Node, name: Str) -> List<json.Node> {
  members = item.entries() catch _ { return [] }
  members.filter(member => member.name == name).map(member => member.value)
}

fn held_item(item: json.Node) -> HeldItem {
  if ["sku", "quantity", "unit_price"].any(name => values_of(item, name).size > 1) {
    fail item.error("repeats a field")
  }

  HeldItem {
    sku: item.at("sku").decode<Line>(),
    quantity: item.at("quantity").decimal(1, Int.max_value(), 0),
    unit_price: item.at("unit_price").decode<Price>(),
  }
}

// Leaves out each item that doesn't name one of the SKUs that were asked for.
fn held_items(listings: Listings, asked: [Item]) -> List<HeldItem> {
  options = json.Options { allow_duplicates: true, keep_deeper_raw: true }
  listed = json.parse_with(listings.items.text(), options)
  skus = Set.of(asked.map(item => "{item.sku}"))

  var held = List<HeldItem>()
  for item in listed.root().items() {
    if values_of(item, "sku").any(value => value.as_text() is some(sku) and skus.has(sku)) {
      held.push(held_item(item))
    }
  }

  held
}

pub fn read_hold(response: web.Response, asked: [Item]) -> Hold {
  claim if succeeds {
    terms = response.parse_json<Terms>()
    result.id == terms.id and result.expires_at == terms.expires_at
  }

  items = held_items(response.parse_json<Listings>(), asked)
  Terms { id, expires_at } = response.parse_json<Terms>()
  Hold { id, expires_at, items }
}
