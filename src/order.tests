import ./job { Accessory }
import ./samples { sample_job }

fn items_with(accessories: [(Line, Positive)]) -> List<Item> {
  order_for(Job {
    ..sample_job(),
    accessories: accessories.map(((sku, quantity)) => Accessory { name: "Trim", sku, quantity }),
  }).items()
}

test "each SKU is asked for once, for its sum, in order of first mention" {
  expect items_with([("Z", 1), ("SYN-10", 4), ("A", 2), ("Z", 5), ("ARCH-SLATE", 8)]) == [
    Item { sku: "ARCH-SLATE", quantity: 80 },
    Item { sku: "SYN-10", quantity: 7 },
    Item { sku: "Z", quantity: 6 },
    Item { sku: "A", quantity: 2 },
  ]
}

test "an order whose sum for a SKU is too large to count is refused" {
  expect items_with([("SYN-10", Int.max_value() - 3)])[1].quantity == Int.max_value()
  expect items_with([("SYN-10", Int.max_value() - 2)]) fails TooLarge {}
}
