[{
  "id": "1",
  "items": [
    {"name": "Milk", "category": "dairy", "price": 3.00},
    {"name": "Bread", "category": "bakery", "price": 4.02}
  ],
  "vouchers": [
    {"name": "Grocery", "value": 3.00, "covers": ["dairy", "bakery"]},
    {"name": "Dairy", "value": 2.00, "covers": ["dairy"]}
  ],
  "cash": 5.00
}]
