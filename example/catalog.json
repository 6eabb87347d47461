{
  "suppliers": {
    "acme": {"free_shipping": 100},
    "brix": {"free_shipping": 250}
  },
  "parts": {
    "bolt": {
      "safety_stock": 20,
      "sources": [
        {"supplier": "acme", "pack": 50, "minimum": 100, "pack_price": 12.50, "lead_days": 5},
        {"supplier": "brix", "pack": 20, "pack_price": 6.00, "lead_days": 3}
      ]
    },
    "nut": {
      "sources": [{"supplier": "acme", "pack": 100, "pack_price": 4.00, "lead_days": 10}]
    }
  }
}
