// Advice that follows the rules and could still surprise a family.
import server/scenarios
import ../bright { booked, family, paid, therapy, weekly }
import ../main { refusal, report_on, run_on, with_tool }
import ../notice { Provider }
import ../samples { category }
import ../situation { Invoice, Session }

test "a category that was only renamed is taken for two, each with its limit" with scenarios {
  with_tool(() => {
    printed = report_on(
      family(
        [paid("B-1", "2026-12-01", "Therapy", amount: 300)],
        [weekly("2027-01-12", "2027-02-02")],
        revised_plan: [category("Therapies", 300, "speech")],
        revision_starts: "2027-01-01",
      )
    )
    expect printed.rows_under("Change these claims").is_empty()
    expect printed.rows_under("Keep") == [
      "Sun 2027-01-10 Tue 2027-01-12 Bright speech 100.00 0.00 Therapies 100.00",
      "Sun 2027-01-17 Tue 2027-01-19 Bright speech 100.00 0.00 Therapies 100.00",
      "Sun 2027-01-24 Tue 2027-01-26 Bright speech 100.00 0.00 Therapies 100.00",
    ]
    expect printed.days_under("Cancel") == ["2027-02-02"]
    expect printed.rows_under("Categories")
      == ["Therapies - 300.00 300.00 0.00", "Therapy 300.00 - 300.00 -"]
    expect printed.summary()[0]
      == "Unfunded if every session went ahead: 100.00 (under the original plan: 400.00)"
  })
}

test "an invoice is claimed twice if its provider differs by an apostrophe or an inner space"
    with scenarios {
  with_tool(() => {
    first = Invoice { ..paid("B-1", "2026-12-01", "Therapy"), provider: "St Mary's" }
    var entered = family([first, Invoice { ..first, provider: "St Mary’s", claimed: [] }])
    expect report_on(entered).rows_under("Paid invoices") == [
      "B-1 2026-12-01 St Mary's speech 100.00 0.00 Therapy 100.00",
      "B-1 2026-12-01 St Mary’s speech 100.00 0.00 Therapy 100.00",
    ]
    expect report_on(entered).rows_under("Change these claims")
      == ["B-1 2026-12-01 St Mary’s speech 100.00 claim from Therapy"]
    expect report_on(entered).rows_under("Categories") == ["Therapy 300.00 300.00 200.00 100.00"]

    entered.invoices[1].provider = "St  Mary's"
    expect report_on(entered).rows_under("Categories") == ["Therapy 300.00 300.00 200.00 100.00"]

    entered.invoices[1].provider = "st mary's"
    expect run_on(entered) == refusal("invoice B-1 is entered twice for the same service and day")
  })
}

test "a prepaid invoice is claimed before its day, and ahead of any session" with scenarios {
  with_tool(() => {
    printed = report_on(family([paid("B-1", "2027-06-01", amount: 300)], [booked("2027-01-12")]))
    expect printed.rows_under("Change these claims")
      == ["B-1 2027-06-01 Bright speech 300.00 claim from Therapy"]
    expect printed.rows_under("Cancel")
      == ["Sun 2027-01-10 Tue 2027-01-12 Bright speech 100.00 0.00 not enough left"]
    expect printed.you_pay() == "0.00"
  })
}

test "the earlier of two late sessions is kept, though canceling it would meet the budget"
    with scenarios {
  with_tool(() => {
    var entered = family(
      sessions: [booked("2027-01-08"), Session { ..booked("2027-01-09"), provider: "Clear" }],
      plan: therapy(100),
    )
    entered.private_budget = 20
    entered.providers = [
      Provider { name: "Bright", notice_days: 7, late_fee_percent: 10 },
      Provider { name: "Clear", notice_days: 7, late_fee_percent: 90 },
    ]

    printed = report_on(entered)
    expect printed.days_under("Keep") == ["2027-01-08"]
    expect printed.rows_under("Cancel")
      == ["Sat 2027-01-02 (passed) Sat 2027-01-09 Clear speech 100.00 90.00 not enough left"]
    expect printed.summary()[1]
      == "You pay if you follow this advice: 90.00 (70.00 over your private budget of 20.00)"
  })
}

test "a small late fee outranks a priority, unless that's marked essential" with scenarios {
  with_tool(() => {
    var entered = family(sessions: [booked("2027-01-07"), booked("2027-01-12", "device")], plan: [
      category("Therapy", 100, "speech device"),
    ])
    entered.priorities = ["device"]
    entered.providers[0].late_fee_percent = 1
    expect report_on(entered).days_under("Cancel") == ["2027-01-12"]

    entered.sessions[1].essential = true
    expect report_on(entered).days_under("Cancel") == ["2027-01-07"]
  })
}
