// Invoices and sessions that are dated outside the plan year.
import server/scenarios { CommandResult }
import ../bright { booked, closed_through, family, paid, weekly }
import ../main { refusal, report_on, run_on, with_tool }
import ../samples { date }
import ../situation { Situation }

pub fn runs_outside(day: Str) -> CommandResult {
  refusal(
    "the booking with \"Bright\" has a session on {day}, which is outside the plan year; "
      + `check its "date" and "until"`
  )
}

test "an invoice from outside the plan year is refused, claimed, closed or not" with scenarios {
  with_tool(() => {
    outside = refusal(
      "invoice B-1 is dated 2026-06-20, which is outside the plan year; "
        + "check the date or leave it out"
    )
    var entered = family([paid("B-1", "2026-06-20", "Therapy")])
    expect run_on(entered) == outside
    expect run_on(closed_through("2026-09-30", entered)) == outside
    expect run_on(Situation { ..entered, invoices: [paid("B-1", "2026-06-20")] }) == outside

    entered.invoices[0].date = date("2026-07-01")
    expect report_on(entered).rows_under("Change these claims").is_empty()
    expect report_on(entered).rows_under("Paid invoices")
      == ["B-1 2026-07-01 Bright speech 100.00 0.00 Therapy 100.00"]
  })
}

test "a session after the plan year is refused, and one on its last day isn't" with scenarios {
  with_tool(() => {
    expect report_on(family(sessions: [booked("2027-06-30")])).days_under("Keep") == ["2027-06-30"]
    expect run_on(family(sessions: [booked("2027-07-01")])) == refusal(
      `the session with "Bright" on 2027-07-01 is outside the plan year; `
        + "check the date or leave it out"
    )
  })
}

test "a booking is refused for its first day outside the plan year that isn't off" with scenarios {
  with_tool(() => {
    expect run_on(family(sessions: [weekly("2027-06-22", "2027-07-13")]))
      == runs_outside("2027-07-06")
    expect run_on(family(sessions: [weekly("2027-06-22", "2027-07-13", except: ["2027-07-06"])]))
      == runs_outside("2027-07-13")
    expect run_on(family(sessions: [weekly("2026-06-23", "2026-07-14")]))
      == runs_outside("2026-06-23")

    for entry in [
      weekly("2027-06-22", "2027-07-05"),
      weekly("2027-06-22", "2027-07-13", except: ["2027-07-06", "2027-07-13"]),
    ] {
      expect report_on(family(sessions: [entry])).days_under("Keep") == ["2027-06-22", "2027-06-29"]
      expect report_on(family(sessions: [entry])).rows_under("Cancel").is_empty()
    }
  })
}
