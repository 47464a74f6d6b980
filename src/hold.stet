// A price hold, which is the supplier's promise to sell some items at fixed prices for a time.
import json { Json }
import ./job { Line, Positive }
import ./money { Price, Usd }

pub data Item is Json { sku: Line, quantity: Positive }
pub data HeldItem is Json { sku: Line, quantity: Positive, unit_price: Price }
pub data Hold is Json { id: Line, expires_at: Moment, items: List<HeldItem> }

pub spec fn Hold.promises(self, item: Item, price: Usd) -> Bool {
  @items.any(
    held => held.sku == item.sku and held.quantity >= item.quantity and held.unit_price == price
  )
}

// Returns none unless the hold lists the item just once, and holds enough of it.
pub fn Hold.price_of(self, item: Item) -> Price? {
  claim if result is some(price) { @promises(item, price) }
  claim (result is not none)
    == (@items.count(held => held.sku == item.sku) == 1
      and @items.any(held => held.sku == item.sku and held.quantity >= item.quantity))

  if @items.count(held => held.sku == item.sku) > 1 { return none }
  found = try @items.first_where(held => held.sku == item.sku)
  if found.quantity >= item.quantity { found.unit_price } else { none }
}

// A supplier's 0 means that it has no price.
pub fn Hold.gives_zero_for(self, item: Item) -> Bool {
  @items.any(held => held.sku == item.sku and held.unit_price == 0)
}

// A relay has 15 minutes to take an email, which can't be recalled once its last line is written.
// The other minute is there because the supplier's clock may be a little ahead of ours.
pub const sending_margin = 16m

pub fn Hold.has_time_to_send(self, now: Moment) -> Bool {
  claim if result { now < @expires_at }
  claim result == (@expires_at - now > 16m)

  now + sending_margin < @expires_at
}
