[
  {"party": "Alder Bank", "asset": "cash", "currency": "GBP", "market_value": 400000},
  {"party": "Alder Bank", "asset": "gilt", "currency": "GBP", "market_value": 2000000, "lot": 10000}
]
