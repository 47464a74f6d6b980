{
  "homeowner": { "name": "Zoë Müller", "email": "zoe@home.example" },
  "address": "12 Cañada Road",
  "shingles": { "sku": "ARCH-SLATE" },
  "underlayment": { "sku": "SYN-10", "squares_per_roll": 10 },
  "planes": [
    { "name": "Front", "plan_area": 720, "pitch": 6, "valleys": true, "dormers": true },
    { "name": "Back", "plan_area": 720, "pitch": 6 },
    { "name": "Garage", "plan_area": 412.5, "pitch": 4, "hips": true }
  ],
  "accessories": [
    { "name": "Ridge cap", "sku": "RC-25", "feet": 62.5, "feet_per_unit": 25 },
    { "name": "Eave drip edge", "sku": "DE-10", "feet": 124, "feet_per_unit": 10 },
    { "name": "Pipe boots", "sku": "BOOT-3", "quantity": 2 },
    { "name": "Rake drip edge", "sku": "DE-10", "feet": 85, "feet_per_unit": 10 }
  ],
  "charges": [
    { "name": "Tear-off", "per_square": 55 },
    { "name": "Permit", "amount": 250 }
  ],
  "tax_percent": 8.25
}
