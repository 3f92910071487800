import ./samples { category, date, invoice, session, situation_with }

fn on_june_1(entered: Situation) -> Reassessment { reassess(entered, date("2027-06-01")) }

fn advice(entered: Situation) -> List<(Decision, Amount)> {
  on_june_1(entered).bookings.map(each => (each.decision, each.family_paid))
}

// One category allows both services. A session before June 8 costs half its price to cancel.
fn with_one_category(limit: Amount, sessions: [Session], private_budget: Amount = 0) -> Situation {
  Situation {
    ..situation_with([category("Core", limit, "device physio")]),
    sessions,
    priorities: ["device"],
    private_budget,
  }
}

test "a cut falls on the latest invoices, whatever order they're entered in" {
  answer = on_june_1(Situation {
    ..situation_with([category("Therapy", 150, "speech")]),
    invoices: [
      invoice("2", "speech", 100, claimed_from: "Therapy", on: "2027-04-01"),
      invoice("1", "speech", 100, claimed_from: "Therapy", on: "2027-03-01"),
    ],
  })

  expect answer.invoices.map(each => each.family_paid) == [50, 0]
  expect answer.spent(0) == 150
}

test "an invoice that the family paid gets what the claims leave" {
  answer = on_june_1(Situation {
    ..situation_with([category("Core", 130, "speech")]),
    original_plan: [category("Therapy", 500, "speech")],
    invoices: [
      invoice("1", "speech", 100, on: "2027-03-01"),
      invoice("2", "speech", 100, claimed_from: "Therapy", on: "2027-04-01"),
    ],
  })

  expect answer.invoices.map(each => each.funded) == [[30], [100]]
}

test "what the family paid is claimed back oldest first, whatever order it's entered in" {
  answer = on_june_1(Situation {
    ..situation_with([category("Therapy", 150, "speech")]),
    invoices: [
      invoice("3", "speech", 100, on: "2027-04-01"),
      invoice("1", "speech", 100, on: "2027-03-01"),
      invoice("2", "speech", 100, on: "2027-03-01"),
    ],
  })

  expect answer.invoices.map(each => each.family_paid) == [100, 0, 50]
}

test "a mistake in the situation is refused" {
  expect on_june_1(Situation {
    ..situation_with([]),
    priorities: ["speech"],
  }) fails :unknown_priority("speech")
}

test "a priority is funded first, and then the earliest sessions" {
  sessions = [
    session("physio", 100, "2027-08-01"),
    session("physio", 100, "2027-07-01"),
    session("device", 100, "2027-09-01"),
  ]
  expect advice(with_one_category(200, sessions)) == [(:cancel, 0), (:keep, 0), (:keep, 0)]
  expect on_june_1(with_one_category(200, sessions)).bookings[0].last_free_day == date("2027-07-25")
}

test "an essential session outranks a priority, and goes ahead over the private budget" {
  sessions = [
    session("device", 100, "2027-07-01"),
    session("physio", 150, "2027-08-01", essential: true),
  ]
  expect advice(with_one_category(100, sessions)) == [(:cancel, 0), (:pay_privately, 50)]
}

test "sessions that must go ahead are funded by priority and then by date" {
  sessions = [
    session("physio", 100, "2027-07-01", essential: true),
    session("device", 100, "2027-09-01", essential: true),
    session("device", 100, "2027-08-01", essential: true),
  ]
  expect advice(with_one_category(150, sessions))
    == [(:pay_privately, 100), (:pay_privately, 50), (:keep, 0)]
}

test "the private budget tops up a priority, to the cent" {
  sessions = [session("device", 100, "2027-07-01"), session("physio", 50, "2027-07-01")]
  expect advice(with_one_category(90, sessions, private_budget: 10))
    == [(:pay_privately, 10), (:cancel, 0)]
  expect advice(with_one_category(90, sessions, private_budget: 9.99)) == [(:cancel, 0), (:keep, 0)]
}

test "unfunded invoices and fees come out of the private budget first" {
  var entered = with_one_category(
    0,
    [session("device", 30, "2027-07-01"), session("physio", 100, "2027-06-02")],
    private_budget: 100,
  )
  expect advice(entered) == [(:pay_privately, 30), (:cancel, 50)]
  entered.invoices.push(invoice("1", "physio", 20.01))
  expect advice(entered) == [(:cancel, 0), (:cancel, 50)]
}

test "a session that's past its free day is kept unless the fee is cheaper" {
  sessions = [session("device", 50, "2027-06-08"), session("physio", 100, "2027-06-07")]
  expect advice(with_one_category(50, sessions)) == [(:cancel, 0), (:pay_privately, 50)]
  expect advice(with_one_category(49.99, sessions)) == [(:cancel, 0), (:cancel, 50)]
}

test "over the private budget, a session is canceled if its funding saves more on another" {
  var entered = Situation {
    ..situation_with([category("A", 60, "speech physio"), category("B", 120, "physio")]),
    sessions: [session("speech", 100, "2027-06-02"), session("physio", 200, "2027-06-03")],
    private_budget: 120,
  }

  expect advice(entered) == [(:pay_privately, 40), (:pay_privately, 80)]
  entered.private_budget = 119.99
  expect advice(entered) == [(:cancel, 50), (:pay_privately, 20)]
}

test "where canceling either of two sessions would meet the budget, the less important goes" {
  sessions = [
    session("physio", 100, "2027-06-02"),
    session("device", 100, "2027-06-03"),
    session("physio", 200, "2027-06-04"),
  ]
  expect advice(with_one_category(300, sessions, private_budget: 50))
    == [(:cancel, 50), (:keep, 0), (:keep, 0)]
}

test "a session that has been held, or costs nothing, is never canceled" {
  sessions = [session("physio", 100, "2027-05-31"), session("swimming", 0, "2027-07-01")]
  expect advice(with_one_category(0, sessions)) == [(:pay_privately, 100), (:keep, 0)]
}

test "a session after the plan year is refused" {
  entered = with_one_category(500, [session("device", 100, "2028-01-01")])
  expect advice(entered) fails :session_outside_plan_year("Clinic", _)
}

test "no claim is moved for a session that's canceled anyway" {
  answer = on_june_1(Situation {
    ..situation_with([category("A", 100, "speech device"), category("B", 60, "speech")]),
    invoices: [invoice("1", "speech", 100, claimed_from: "A")],
    sessions: [session("device", 100, "2027-07-01")],
  })

  expect answer.bookings[0].decision == :cancel and answer.invoices[0].funded == [100, 0]
}

test "a claim moves to fund the session that's ahead, even if the total is the same" {
  answer = on_june_1(Situation {
    ..situation_with([category("A", 200, "speech physio"), category("B", 200, "physio")]),
    invoices: [invoice("1", "physio", 200, claimed_from: "A")],
    sessions: [session("speech", 200, "2027-07-01"), session("physio", 200, "2027-07-02")],
    private_budget: 200,
  })

  expect answer.invoices[0].funded == [0, 200]
  expect answer.bookings.map(each => each.family_paid) == [0, 200]
}

test "a claim that was moved goes back, once there's room for it again" {
  answer = on_june_1(Situation {
    ..situation_with([
      category("A", 100, "speech physio"),
      category("B", 50, "physio"),
      category("C", 50, "speech"),
    ]),
    invoices: [
      invoice("1", "speech", 50, claimed_from: "A", on: "2027-02-01"),
      invoice("2", "physio", 100, claimed_from: "A", on: "2027-03-01"),
      invoice("3", "physio", 50, on: "2027-04-01"),
    ],
  })

  // The first claim has to move for all three to be funded, and then the second needn't.
  expect answer.invoices.map(each => each.funded) == [[0, 0, 50], [100, 0, 0], [0, 50, 0]]
}

test "a claim isn't moved where unclaimed money can make the same room" {
  answer = on_june_1(Situation {
    ..situation_with([
      category("A", 100, "speech device"),
      category("B", 50, "speech physio"),
      category("C", 50, "physio"),
    ]),
    invoices: [
      invoice("1", "speech", 50, claimed_from: "A"),
      invoice("2", "speech", 50),
      invoice("3", "physio", 50, claimed_from: "B"),
    ],
    sessions: [session("device", 50, "2027-07-01")],
  })

  expect answer.bookings[0].decision == :keep
  expect answer.invoices.map(each => each.funded) == [[50, 0, 0], [0, 50, 0], [0, 0, 50]]
}

test "where only one of two moved claims can go back, the older does" {
  answer = on_june_1(Situation {
    ..situation_with([
      category("A", 150, "speech device"),
      category("B", 100, "speech physio"),
      category("C", 100, "physio"),
    ]),
    invoices: [
      invoice("2", "speech", 50, claimed_from: "A", on: "2027-03-01"),
      invoice("1", "speech", 50, claimed_from: "A", on: "2027-02-01"),
      invoice("3", "speech", 50, on: "2027-04-01"),
      invoice("4", "physio", 100, claimed_from: "B"),
    ],
    sessions: [session("device", 100, "2027-07-01")],
  })

  expect answer.invoices.map(each => each.funded)
    == [[0, 50, 0], [50, 0, 0], [0, 50, 0], [0, 0, 100]]
}
