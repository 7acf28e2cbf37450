{
  "callers": {
    "shop": "client",
    "olga": "officer",
    "sortly_1": {"worker": {"firm": "sortly", "purpose": "complaints"}},
    "vanco_1": {"worker": {"firm": "vanco", "purpose": "deliveries"}}
  }
}
