{
  "plans": {
    "sedan": {
      "service": { "price": 250, "every_km": 15000, "every_months": 12 },
      "tires": { "price": 400, "every_km": 40000 },
      "excess_per_km": 0.05,
      "unused_per_km": 0.02,
      "min_history_days": 90
    }
  },
  "contracts": [
    {
      "car": "TX-101", "plan": "sedan", "pool": "city",
      "term": { "start": "2025-01-01", "months": 24 },
      "distance_km": 100000, "monthly_charge": 300,
      "band": { "under_percent": 10, "over_percent": 10 },
      "start_odometer_km": 0,
      "readings": [
        { "date": "2025-07-10", "km": 38000, "new_odometer_km": 0 },
        { "date": "2026-01-01", "km": 35000 }
      ]
    },
    {
      "car": "TX-102", "plan": "sedan", "pool": "city",
      "term": { "start": "2025-01-01", "months": 24 },
      "distance_km": 100000, "monthly_charge": 300,
      "band": { "under_percent": 10, "over_percent": 10 },
      "start_odometer_km": 12000,
      "readings": [{ "date": "2026-01-01", "km": 48500 }]
    },
    {
      "car": "TX-103", "plan": "sedan",
      "term": { "start": "2025-01-01", "months": 24 },
      "distance_km": 100000, "monthly_charge": 300,
      "band": { "under_percent": 10, "over_percent": 7.5 },
      "start_odometer_km": 0,
      "readings": [{ "date": "2026-01-01", "km": 52000 }]
    },
    {
      "car": "TX-104", "plan": "sedan", "pool": "city",
      "term": { "start": "2025-12-15", "months": 36 },
      "distance_km": 180000, "monthly_charge": 345.50,
      "band": { "under_percent": 10, "over_percent": 10 },
      "start_odometer_km": 0,
      "readings": [{ "date": "2026-01-01", "km": 5100 }]
    }
  ]
}
