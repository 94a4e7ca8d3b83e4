[
  {
    "name": "birch",
    "currency": "USD",
    "exposure": 8145000.00,
    "a": {
      "name": "Alder Bank",
      "rating": "AA-",
      "holds": [
        {"asset": "cash", "market_value": 944000.00},
        {"asset": "treasury", "market_value": 2000000.00},
        {"asset": "equity", "market_value": 500000.00}
      ]
    },
    "b": {"name": "Birch Capital", "rating": "A"},
    "steps": [
      {"step": "threshold",
       "a": {"base": "unlimited"},
       "b": {"base": 0, "by_rating": {"A-": 5000000}}},
      {"step": "collateral", "a": {"cash": 0}, "b": {"cash": 0, "treasury": 2}},
      {"step": "minimum", "a": 100000, "b": 250000},
      {"step": "rounding",
       "deliveries": {"direction": "up", "multiple": 10000},
       "returns": {"direction": "down", "multiple": 10000}}
    ]
  },
  {
    "name": "cedar",
    "currency": "EUR",
    "exposure": 400000.00,
    "a": {"name": "Alder Bank", "rating": "AA-"},
    "b": {"name": "Cedar Fund"},
    "steps": [
      {"step": "threshold", "a": {"base": "unlimited"}, "b": {"base": 1000000}},
      {"step": "independent_amount", "a": 0, "b": 500000},
      {"step": "collateral", "a": {}, "b": {"cash": 0}},
      {"step": "minimum", "a": 50000, "b": 50000}
    ]
  },
  {
    "name": "damson",
    "currency": "GBP",
    "exposure": -1250000.00,
    "a": {"name": "Alder Bank", "holds": [{"asset": "gilt", "market_value": 300000.00}]},
    "b": {"name": "Damson Securities"},
    "steps": [
      {"step": "collateral", "a": {"cash": 0, "gilt": 3}, "b": {"cash": 0, "gilt": 3}},
      {"step": "minimum", "a": 100000, "b": 100000}
    ]
  }
]
