// Claims that the funder takes no more changes to.
import server/scenarios
import ../bright { booked, closed_through, family, paid, therapy }
import ../main { refusal, report_on, run_on, with_tool }
import ../samples { category }
import ../situation { Situation }
import ./revision { cut_below_spending, music_dropped }

test "a closed claim isn't moved, even to make room for a session" with scenarios {
  with_tool(() => {
    both = [category("Therapy", 100, "speech ot"), category("Core", 100, "ot")]
    entered = family(
      [paid("O-1", "2026-09-30", "Therapy", "ot")],
      [booked("2027-01-20")],
      plan: both,
      revision_starts: "2027-01-01",
    )

    open = closed_through("2026-09-29", entered)
    expect report_on(open).rows_under("Change these claims")
      == ["O-1 2026-09-30 Bright ot 100.00 move from Therapy to Core"]
    expect report_on(open).rows_under("Keep")
      == ["Mon 2027-01-18 Wed 2027-01-20 Bright speech 100.00 0.00 Therapy 100.00"]

    closed = closed_through("2026-09-30", entered)
    expect report_on(closed).rows_under("Change these claims").is_empty()
    expect report_on(closed).rows_under("Cancel")
      == ["Mon 2027-01-18 Wed 2027-01-20 Bright speech 100.00 0.00 not enough left"]
    expect report_on(closed).summary()[0]
      == "Unfunded if every session went ahead: 100.00 (under the original plan: 0.00)"
  })
}

test "nothing more is claimed for a day that's closed" with scenarios {
  with_tool(() => {
    invoices = [paid("B-1", "2026-08-01", "Therapy"), paid("B-2", "2026-10-01")]
    var entered = closed_through(
      "2026-09-30",
      family(invoices, [booked("2026-09-15")], plan: therapy(500), revision_starts: "2027-01-01"),
    )
    entered.invoices[0].claimed[0].amount = 60
    expect report_on(entered).rows_under("Change these claims")
      == ["B-2 2026-10-01 Bright speech 100.00 claim from Therapy"]
    expect report_on(entered).rows_under("Paid invoices")[0]
      == "B-1 2026-08-01 Bright speech 100.00 40.00 Therapy 60.00; claims are closed"
    expect report_on(entered).rows_under("Pay privately")
      == ["Sun 2026-09-13 (passed) Tue 2026-09-15 Bright speech 100.00 100.00 claims are closed"]
    expect report_on(entered).you_pay() == "140.00"
  })
}

test "closed claims that break the plan's rules are refused" with scenarios {
  with_tool(() => {
    entered = closed_through("2026-08-31", cut_below_spending())
    expect run_on(entered) == run_on(cut_below_spending())
    expect run_on(closed_through("2026-09-30", entered)) == refusal(
      `the closed claims on "Therapy" come to 200.00, which is over its limit of 150.00; `
        + "a limit includes what's been spent"
    )
    expect run_on(Situation { ..entered, revision_starts: none }) == refusal(
      `invoice M-1 has a closed claim on "Therapy", which may not pay for that service on that day`
    )
  })
}

test "claims can only be closed through a day that has passed" with scenarios {
  with_tool(() => {
    entered = music_dropped("2026-12-31")
    expect run_on(closed_through("2027-01-06", entered))
      == refusal(`"claims_closed_through" has to be before today`)
    expect run_on(closed_through("2027-01-05", entered)) == run_on(entered)
  })
}
