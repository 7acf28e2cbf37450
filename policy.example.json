{
  "callers": {
    "shop": "client",
    "olga": "officer",
    "sortly_1": {"worker": {"firm": "sortly", "purpose": "complaints"}},
    "sortly_2": {"worker": {"firm": "sortly", "purpose": "complaints"}},
    "triage_1": {"worker": {"firm": "triage", "purpose": "complaints"}},
    "vanco_1": {"worker": {"firm": "vanco", "purpose": "deliveries"}}
  },
  "purposes": {
    "complaints": {
      "name": "replace_words",
      "email": "replace",
      "age": {"coarsen": {"band": 10}},
      "product": "keep",
      "gift": "ignore",
      "message": "free_text"
    },
    "deliveries": {
      "name": "replace_words",
      "address": "replace_address",
      "postcode": {"coarsen": {"first": 3}},
      "email": "remove",
      "parcels": "keep",
      "note": "free_text"
    }
  },
  "detect": {
    "complaints": ["phone", "card", "iban", "email"],
    "deliveries": ["phone", "card"]
  },
  "readable": {
    "complaints": ["0345 600 1234", "help@shop.example"]
  }
}
