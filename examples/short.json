{
  "plan_year": {"starts": "2026-07-01", "ends": "2027-06-30"},
  "original_plan": [{"name": "Therapy", "limit": 600, "services": ["speech"]}],
  "revised_plan": [{"name": "Therapy", "limit": 250, "services": ["speech"]}],
  "providers": [{"name": "Bright", "notice_days": 2}],
  "invoices": [
    {"number": "B-1", "provider": "Bright", "service": "speech", "date": "2026-12-01", "amount": 100}
  ],
  "sessions": [
    {"provider": "Bright", "service": "speech", "date": "2027-01-12", "price": 100,
     "repeats": {"until": "2027-01-26"}}
  ],
  "private_budget": 50
}
