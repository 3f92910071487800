import ./samples { category, date, expense, year_2027 }

fn therapy_ledger(expenses: [Expense]) -> Ledger {
  Ledger.for_one_plan(year_2027(), [category("Therapy", 100, "speech physio")], expenses)
}

test "a category pays up to its limit, and an expense is paid up to its amount" {
  var ledger = therapy_ledger([expense("speech", 60.25), expense("physio", 60)])
  ledger.pay(0, 0, 500)
  ledger.pay(1, 0, 500)
  expect ledger.shares == [[60.25], [39.75]]
  expect ledger.room(0) == 0 and ledger.unfunded(0) == 0 and ledger.unfunded(1) == 20.25
}

test "a category pays nothing for a service that it doesn't allow" {
  var ledger = therapy_ledger([expense("respite", 10)])
  ledger.pay(0, 0, 10)
  expect ledger.unfunded(0) == 10
}

test "the year's first and last days are covered, and the days around them aren't" {
  days = ["2026-12-31", "2027-01-01", "2027-12-31", "2028-01-01"]
  var ledger = therapy_ledger(days.map(day => expense("speech", 10, on: day)))
  for at in 0..4 { ledger.pay(at, 0, 10) }
  expect ledger.shares == [[0], [10], [10], [0]]
}

test "what's withdrawn can be spent again" {
  var ledger = therapy_ledger([expense("speech", 100), expense("physio", 60)])
  ledger.pay(0, 0, 100)
  ledger.withdraw(0, 0, 30)
  ledger.pay(1, 0, 60)
  expect ledger.shares == [[70], [30]]
}

test "what a category allows changes on the day that the revision starts" {
  var ledger = Ledger.new(
    Calendar { year: year_2027(), revision_starts: date("2027-03-01") },
    [LedgerCategory { name: "Therapy", limit: 100, earlier: ["music"], later: ["speech"] }],
    [
      expense("music", 10, on: "2027-02-28"),
      expense("music", 10, on: "2027-03-01"),
      expense("speech", 10, on: "2027-02-28"),
      expense("speech", 10, on: "2027-03-01"),
    ],
  )
  for at in 0..4 { ledger.pay(at, 0, 10) }
  expect ledger.shares == [[10], [0], [0], [10]]
}
