{
  "sender": { "name": "Ridgeline Roofing", "email": "quotes@ridgeline.example" },
  "labor_per_square": 185.50,
  "markup_percent": 20,
  "hold_days": 4
}
