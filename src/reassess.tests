import ./samples { category, invoice, situation_with }

test "a cut falls on the latest invoices, whatever order they're entered in" {
  answer = reassess(Situation {
    ..situation_with([category("Therapy", 150, "speech")]),
    invoices: [
      invoice("2", "speech", 100, claimed_from: "Therapy", on: "2027-04-01"),
      invoice("1", "speech", 100, claimed_from: "Therapy", on: "2027-03-01"),
    ],
  })

  expect answer.invoices.map(each => each.family_paid) == [50, 0]
  expect answer.spent(0) == 150
}

test "an invoice that the family paid gets what the claims leave" {
  answer = reassess(Situation {
    ..situation_with([category("Core", 130, "speech")]),
    original_plan: [category("Therapy", 500, "speech")],
    invoices: [
      invoice("1", "speech", 100, on: "2027-03-01"),
      invoice("2", "speech", 100, claimed_from: "Therapy", on: "2027-04-01"),
    ],
  })

  expect answer.invoices.map(each => each.funded) == [[30], [100]]
}

test "a mistake in the situation is refused" {
  expect reassess(Situation {
    ..situation_with([]),
    priorities: ["speech"],
  }) fails :unknown_priority("speech")
}
