// A price hold, which is the supplier's promise to sell some items at fixed prices for a time.
import json { Json }
import ./job { Line, Positive }
import ./money { Price }

pub data Item is Json { sku: Line, quantity: Positive }

// A quantity or a price is none if the supplier didn't give one that could be used.
pub data HeldItem { sku: Line, quantity: Positive?, unit_price: Price? }

// reply.stet builds this from the supplier's reply, with just the items that were asked for.
pub data Hold { id: Line, expires_at: Moment, items: List<HeldItem> }

// The hold lists the SKU just once, and holds at least that many.
pub spec fn Hold.covers(self, sku: Str, quantity: Int) -> Bool {
  @items.count(held => held.sku == sku) == 1
    and @items.any(held => held.sku == sku and held.quantity is some(count) and count >= quantity)
}

// The price in cents of a SKU that the hold lists once, or 0 if it has none.
pub spec fn Hold.cents_for(self, sku: Str) -> Int {
  @items.first_where(held => held.sku == sku)?.unit_price?.units else 0
}

// A hold's items by SKU, so that a long order doesn't search the whole hold for each material.
pub type PriceList { pub readonly hold: read Hold, by_sku: Map<Line, List<HeldItem>> }
  claim every sku: Line {
    match @by_sku.get(sku) {
      some(listed) => listed == @hold.items.filter(held => held.sku == sku)
      none => not @hold.items.any(held => held.sku == sku)
    }
  }

pub fn Hold.price_list(self) -> PriceList {
  PriceList { hold: self, by_sku: @items.group_by(held => held.sku) }
}

// Returns none unless the hold lists the item just once, and holds enough of it at a cent or more.
pub fn PriceList.price_of(self, item: Item) -> Price? {
  claim if result is some(price) { price.units == @hold.cents_for(item.sku) }
  claim (result is not none)
    == (@hold.covers(item.sku, item.quantity) and @hold.cents_for(item.sku) > 0)

  listed = try @by_sku.get(item.sku)
  [held] = listed else return none
  quantity = try held.quantity
  price = try held.unit_price

  // `read_hold` has already refused a 0, so that it's named before any other fault. But any code
  // can make a Hold, so this is the check that proves that no material is quoted at $0.00.
  if quantity >= item.quantity and price > 0 { price } else { none }
}

// A relay has 15 minutes to take an email, which can't be recalled once its last line is written.
// The other minute is there because the supplier's clock may be a little ahead of ours.
pub const sending_margin = 16m

pub fn Hold.has_time_to_send(self, now: Moment) -> Bool {
  // This is SPEC.md's rule. The next claim implies it, but that one changes with the margin, and
  // this one never may.
  claim if result { now < @expires_at }

  claim result == (@expires_at - now > 16m)

  now + sending_margin < @expires_at
}
