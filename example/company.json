{
  "sender": { "name": "Ridgeline Roofing", "email": "quotes@ridgeline.example" },
  "labor_per_square": 185.50,
  "hold_days": 4
}
