{
  "plan_year": {"starts": "2026-07-01", "ends": "2027-06-30"},
  "original_plan": [
    {"name": "Therapy", "limit": 4000, "services": ["speech", "occupational", "device support"]},
    {"name": "Core", "limit": 1500, "services": ["respite", "occupational", "music"]}
  ],
  "revised_plan": [
    {"name": "Therapy", "limit": 2400, "services": ["speech", "occupational", "device support"]},
    {"name": "Core", "limit": 1300, "services": ["respite", "occupational"]}
  ],
  "providers": [
    {"name": "Bright Speech", "notice_days": 2, "counting": "business_days", "holidays": ["2027-01-26"]},
    {"name": "Hands On OT", "notice_days": 7, "late_fee_percent": 50},
    {"name": "Harbor Respite", "notice_days": 14},
    {"name": "Little Notes", "notice_days": 3, "late_fee_percent": 25}
  ],
  "invoices": [
    {"number": "BS-104", "provider": "Bright Speech", "service": "speech", "date": "2026-08-12",
     "amount": 1163.94, "claimed": [{"category": "Therapy", "amount": 1163.94}]},
    {"number": "OT-31", "provider": "Hands On OT", "service": "occupational", "date": "2026-09-03",
     "amount": 960, "claimed": [{"category": "Therapy", "amount": 960}]},
    {"number": "LN-7", "provider": "Little Notes", "service": "music", "date": "2026-10-17",
     "amount": 180, "claimed": [{"category": "Core", "amount": 180}]},
    {"number": "HR-55", "provider": "Harbor Respite", "service": "respite", "date": "2026-11-21",
     "amount": 420}
  ],
  "sessions": [
    {"provider": "Little Notes", "service": "music", "date": "2027-01-08", "price": 90},
    {"provider": "Hands On OT", "service": "occupational", "date": "2027-01-11", "price": 160},
    {"provider": "Bright Speech", "service": "device support", "date": "2027-01-13", "price": 240, "essential": true},
    {"provider": "Bright Speech", "service": "speech", "date": "2027-01-20", "price": 193.99},
    {"provider": "Bright Speech", "service": "device support", "date": "2027-01-27", "price": 240},
    {"provider": "Harbor Respite", "service": "respite", "date": "2027-01-30", "price": 420},
    {"provider": "Bright Speech", "service": "speech", "date": "2027-02-03", "price": 193.99},
    {"provider": "Hands On OT", "service": "occupational", "date": "2027-02-08", "price": 160},
    {"provider": "Bright Speech", "service": "device support", "date": "2027-02-10", "price": 240}
  ],
  "priorities": ["device support", "speech"],
  "private_budget": 400
}
