[
  {
    "id": "1042",
    "items": [
      {"name": "Milk", "category": "dairy", "price": 1.50, "quantity": 2},
      {"name": "Bread", "category": "bakery", "price": 4.02}
    ],
    "vouchers": [
      {"name": "Grocery", "value": 3.00, "covers": ["dairy", "bakery"]},
      {"name": "Dairy", "value": 2.00, "covers": ["dairy"]}
    ],
    "cash": 5.00
  },
  {
    "id": "1043",
    "items": [
      {"name": "Sandwich", "category": "deli", "price": 5.50, "percent_off": 20},
      {"name": "Beer", "category": "drinks", "price": 2.75, "quantity": 4, "tax_percent": 8.875},
      {"name": "Juice", "category": "drinks", "price": 2.20}
    ],
    "vouchers": [
      {"name": "Meal", "value": 10.00, "covers": ["deli", "drinks"], "excludes": ["Beer"]}
    ],
    "cards": [{"name": "Visa", "limit": 10.00}],
    "cash": 5.00
  },
  {
    "id": "1044",
    "items": [{"name": "Batteries", "category": "household", "price": 6.99, "tax_percent": 8.875}],
    "cards": [{"name": "Gift card", "limit": 5.00}]
  }
]
