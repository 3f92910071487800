// Sessions that are still in the file once they've been invoiced.
import server/scenarios { CommandResult }
import ../bright { booked, family, paid, therapy, weekly }
import ../main { example_report, refusal, report_on, run_changed, run_on, with_tool }
import ../situation { Session, Situation }

const already_invoiced: Str =
  "invoice B-1 matches a session on 2027-01-05; remove the session, or mark it \"separate\": true"

const paid_week: Str = `invoice B-1 matches a standing booking on 2027-01-05; add that day to its `
  + `"except", and if it was a second session, enter it by itself with "separate": true`

// Yesterday's session has been invoiced, and is still among the bookings.
fn left_in_bookings() -> Situation {
  family(
    [paid("B-1", "2027-01-05", "Therapy")],
    [booked("2027-01-05"), booked("2027-01-20")],
    plan: therapy(200),
  )
}

test "a session that's left in the file after its invoice is entered is refused" with scenarios {
  with_tool(() => {
    var entered = left_in_bookings()
    expect run_on(entered) == refusal(already_invoiced)

    _ = entered.sessions.remove(0)
    expect report_on(entered).rows_under("Keep")
      == ["Mon 2027-01-18 Wed 2027-01-20 Bright speech 100.00 0.00 Therapy 100.00"]
  })
}

test "a session at another price still matches, until it's marked separate" with scenarios {
  with_tool(() => {
    var entered = left_in_bookings()
    entered.invoices[0].provider = "bright "
    entered.sessions[0].price = 60
    expect run_on(entered) == refusal(already_invoiced)

    entered.sessions[0].separate = true
    expect report_on(entered).rows_under("Keep")
      == ["Sun 2027-01-03 (passed) Tue 2027-01-05 Bright speech 60.00 0.00 Therapy 60.00"]
    expect report_on(entered).rows_under("Cancel")
      == ["Mon 2027-01-18 Wed 2027-01-20 Bright speech 100.00 0.00 not enough left"]
  })
}

test "marking a session separate changes nothing where no invoice matches it" with scenarios {
  with_tool(() => {
    expect run_changed(`"price"`, `"separate": true, "price"`)
      == CommandResult { stdout: example_report }
  })
}

test "another provider's invoice for the same service and day is for another session"
    with scenarios {
  with_tool(() => {
    var entered = left_in_bookings()
    entered.invoices[0].provider = "Harbor"
    expect report_on(entered).rows_under("Keep")
      == ["Sun 2027-01-03 (passed) Tue 2027-01-05 Bright speech 100.00 0.00 Therapy 100.00"]
    expect report_on(entered).rows_under("Cancel")
      == ["Mon 2027-01-18 Wed 2027-01-20 Bright speech 100.00 0.00 not enough left"]
  })
}

test "any day of a booking that matches an invoice is refused, until it's off" with scenarios {
  with_tool(() => {
    var entered = family(sessions: [weekly("2026-12-29", "2027-01-12")])
    entered.invoices = [paid("B-1", "2027-01-05", "Therapy")]
    expect run_on(entered) == refusal(paid_week)

    entered.invoices.push(paid("B-0", "2026-12-29", "Therapy"))
    entered.sessions = [weekly("2026-12-29", "2027-01-12", except: ["2026-12-29", "2027-01-05"])]
    expect report_on(entered).days_under("Keep") == ["2027-01-12"]
      and report_on(entered).unfunded() == "0.00"
  })
}

test "a paid day of a standing booking is to be taken off, which keeps the weeks to come"
    with scenarios {
  with_tool(() => {
    var entered = family(sessions: [weekly("2027-01-05", "2027-01-19")])
    entered.invoices = [paid("B-1", "2027-01-05")]
    expect run_on(entered) == refusal(paid_week)

    entered.sessions = [weekly("2027-01-05", "2027-01-19", except: ["2027-01-05"])]
    expect report_on(entered).days_under("Keep") == ["2027-01-12", "2027-01-19"]
    expect report_on(entered).you_pay() == "0.00"

    entered.sessions.push(booked("2027-01-05"))
    expect run_on(entered) == refusal(already_invoiced)
    entered.sessions[1].separate = true
    expect report_on(entered).days_under("Cancel") == ["2027-01-19"]

    entered.sessions = [booked("2027-01-05")]
    expect run_on(entered) == refusal(already_invoiced)
  })
}

test "a standing booking can't be marked separate" with scenarios {
  with_tool(() => {
    var entered =
      family(sessions: [Session { ..weekly("2027-01-12", "2027-01-19"), separate: true }])
    expect run_on(entered) == refusal(
      `the booking with "Bright" from 2027-01-12 repeats, so it can't be marked "separate"; `
        + `put the one day in its "except", and enter it by itself`
    )

    entered.sessions[0].separate = false
    expect report_on(entered).days_under("Keep") == ["2027-01-12", "2027-01-19"]
  })
}
