import ./samples { category, date, invoice, situation_with }

fn two_categories() -> List<Category> {
  [category("Core", 100, "speech"), category("Therapy", 100, "speech")]
}

test "a claim that no longer fits is partly moved and partly repaid" {
  funding = InvoiceFunding {
    invoice: invoice("1", "speech", 100, claimed_from: "Therapy"),
    funded: [30, 50],
    family_paid: 20,
  }

  expect moves(funding, two_categories()) == [
    Move { from: :category("Therapy"), to: :category("Core"), amount: 30 },
    Move { from: :category("Therapy"), to: :family, amount: 20 },
  ]
}

test "what the family paid can be claimed back" {
  funding = InvoiceFunding {
    invoice: invoice("1", "speech", 100),
    funded: [0, 70],
    family_paid: 30,
  }

  expect moves(funding, two_categories())
    == [Move { from: :family, to: :category("Therapy"), amount: 70 }]
}

test "each reason for going unfunded" {
  entered = situation_with(two_categories())
  expect reason_unfunded(entered, "speech", date("2028-01-01")) == :outside_plan_year
  expect reason_unfunded(entered, "physio", date("2027-05-01")) == :service_not_allowed
  expect reason_unfunded(entered, "speech", date("2027-05-01")) == :no_room_left
}

test "a closed day is only the reason if some category allows the service" {
  entered = Situation {
    ..situation_with(two_categories()),
    claims_closed_through: date("2027-05-01"),
  }

  expect reason_unfunded(entered, "speech", date("2026-12-31")) == :outside_plan_year
  expect reason_unfunded(entered, "physio", date("2027-05-01")) == :service_not_allowed
  expect reason_unfunded(entered, "speech", date("2027-05-01")) == :claims_closed
  expect reason_unfunded(entered, "speech", date("2027-05-02")) == :no_room_left
}
