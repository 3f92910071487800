// What the report asks the family to check: spellings, and sessions that are past.
import server/scenarios
import ../bright { booked, family, paid, therapy, weekly }
import ../main { report_on, with_tool }
import ../situation { Session }

fn check_past(count: Int, first: Str) -> Text {
  "Check past sessions: {count} counted as held and unpaid, the first on {first}. "
    + `Take out any that were paid or canceled (by "except" in a standing booking).`
}

test "a service that neither plan names is pointed out, and the advice stays" with scenarios {
  with_tool(() => {
    var entered = family(
      [paid("S-1", "2026-08-01", service: "swimming", amount: 40)],
      [booked("2027-01-20", "speach"), booked("2027-01-27", "speach")],
      plan: therapy(200),
    )
    expect report_on(entered).rows_under("Cancel") == [
      "Mon 2027-01-18 Wed 2027-01-20 Bright speach 100.00 0.00 no category allows it",
      "Mon 2027-01-25 Wed 2027-01-27 Bright speach 100.00 0.00 no category allows it",
    ]

    you_pay = "You pay if you follow this advice: 40.00 (40.00 over your private budget of 0.00)"
    expect report_on(entered).summary()[1..] == [
      you_pay,
      `Check the spelling: neither plan names "swimming"`,
      `Check the spelling: neither plan names "speach"`,
    ]

    entered.original_plan[0].services.push("swimming")
    expect report_on(entered).summary()[1..]
      == [you_pay, `Check the spelling: neither plan names "speach"`]
  })
}

test "past sessions that may be on a month's invoice are pointed out, and the advice stays"
    with scenarios {
  with_tool(() => {
    var entered = family(
      [paid("B-1", "2026-12-31", amount: 400)],
      [weekly("2026-12-08", "2027-01-12")],
      plan: therapy(600),
    )
    expect report_on(entered).you_pay() == "300.00"
      and report_on(entered).days_under("Cancel") == ["2027-01-12"]
    expect report_on(entered).warnings() == [check_past(5, "2026-12-08")]

    december = ["2026-12-08", "2026-12-15", "2026-12-22", "2026-12-29"]
    entered.sessions = [weekly("2026-12-08", "2027-01-12", except: december)]
    expect report_on(entered).rows_under("Keep") == [
      "Sun 2027-01-03 (passed) Tue 2027-01-05 Bright speech 100.00 0.00 Therapy 100.00",
      "Sun 2027-01-10 Tue 2027-01-12 Bright speech 100.00 0.00 Therapy 100.00",
    ]
    expect report_on(entered).you_pay() == "0.00"
    expect report_on(entered).warnings() == [check_past(1, "2027-01-05")]
  })
}

test "the line about past sessions follows those about spelling, and leaves out today's"
    with scenarios {
  with_tool(() => {
    expect report_on(family(sessions: [booked("2027-01-05"), booked("2026-12-30", "music")]))
        .warnings()
      == [`Check the spelling: neither plan names "music"`, check_past(2, "2026-12-30")]
    expect report_on(family(sessions: [booked("2027-01-06")])).warnings().is_empty()
  })
}

test "a past day that's off isn't pointed out, and a second session on it is" with scenarios {
  with_tool(() => {
    var entered = family(sessions: [weekly("2027-01-05", "2027-01-19", except: ["2027-01-05"])])
    entered.invoices = [paid("B-1", "2027-01-05")]
    expect report_on(entered).warnings().is_empty()

    entered.sessions.push(Session { ..booked("2027-01-05"), separate: true })
    expect report_on(entered).warnings() == [check_past(1, "2027-01-05")]
  })
}
