{
  "name": "Maya Okafor",
  "schedule": {
    "monday": { "morning": 4, "afternoon": 4 },
    "tuesday": { "morning": 4, "afternoon": 4 },
    "wednesday": { "morning": 4, "afternoon": 4 },
    "thursday": { "morning": 4, "afternoon": 4 },
    "friday": { "morning": 4 }
  },
  "policy": { "monthly_hours": 10, "cap": 100, "carryover_expires": "03-31" },
  "balance": { "as_of": "2027-01-01", "this_year": 14, "carryover": 24 },
  "approved": [
    { "first": "2027-01-21", "last": "2027-01-22", "starts_at_midday": true },
    { "first": "2027-05-24", "last": "2027-06-02" }
  ],
  "holidays": {
    "2027-01-01": "New Year's Day",
    "2027-01-18": "Martin Luther King Jr. Day",
    "2027-02-15": "Presidents' Day",
    "2027-05-31": "Memorial Day",
    "2027-06-18": "Juneteenth",
    "2027-07-05": "Independence Day",
    "2027-09-06": "Labor Day",
    "2027-11-25": "Thanksgiving",
    "2027-12-24": "Christmas",
    "2027-12-31": "New Year's Day"
  }
}
