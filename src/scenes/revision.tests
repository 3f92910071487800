// Which plan says who may pay, before and after `revision_starts`.
import json
import server/scenarios
import ../bright { booked, family, paid, therapy }
import ../main { example_file, refusal, report_on, run_on, with_tool }
import ../samples { category, date }
import ../situation { Situation }

pub fn music_dropped(invoiced_on: Str) -> Situation {
  family(
    [paid("M-1", invoiced_on, "Therapy", "music")],
    [booked("2027-01-20"), booked("2027-01-27")],
    plan: [category("Therapy", 400, "speech music")],
    revised_plan: therapy(200),
    revision_starts: "2027-01-01",
  )
}

pub fn cut_below_spending() -> Situation {
  family(
    [paid("M-1", "2026-08-01", "Therapy", "music"), paid("M-2", "2026-09-01", "Therapy", "music")],
    plan: [category("Therapy", 400, "speech music")],
    revised_plan: therapy(150),
    revision_starts: "2027-01-01",
  )
}

test "a claim from before the revision stays, and counts against the revised limit" with scenarios {
  with_tool(() => {
    entered = music_dropped("2026-12-31")
    expect report_on(entered).rows_under("Change these claims").is_empty()
    expect report_on(entered).rows_under("Keep")
      == ["Mon 2027-01-18 Wed 2027-01-20 Bright speech 100.00 0.00 Therapy 100.00"]
    expect report_on(entered).rows_under("Cancel")
      == ["Mon 2027-01-25 Wed 2027-01-27 Bright speech 100.00 0.00 not enough left"]
    expect report_on(entered).you_pay() == "0.00"
  })
}

test "the revised plan applies from its very first day" with scenarios {
  with_tool(() => {
    entered = music_dropped("2027-01-01")
    expect report_on(entered).rows_under("Change these claims")
      == ["M-1 2027-01-01 Bright music 100.00 repay to Therapy"]
    expect report_on(entered).rows_under("Paid invoices")
      == ["M-1 2027-01-01 Bright music 100.00 100.00 no category allows it"]
    expect report_on(entered).rows_under("Keep").size == 2
      and report_on(entered).you_pay() == "100.00"
  })
}

test "earlier spending that's over the revised limit is repaid" with scenarios {
  with_tool(() => {
    expect report_on(cut_below_spending()).rows_under("Change these claims")
      == ["M-2 2026-09-01 Bright music 50.00 repay to Therapy"]
    expect report_on(cut_below_spending()).rows_under("Paid invoices")[1]
      == "M-2 2026-09-01 Bright music 100.00 50.00 Therapy 50.00; not enough left"
  })
}

test "a dropped category pays until the revision starts, up to its original limit" with scenarios {
  with_tool(() => {
    var entered = family(
      [paid("O-1", "2026-10-01", service: "ot")],
      [booked("2027-01-20", "music"), booked("2027-01-27", "music"), booked("2027-02-01", "music")],
      plan: [category("Therapy", 100, "speech"), category("Arts", 150, "music")],
      revised_plan: [category("Therapy", 200, "speech ot")],
      revision_starts: "2027-02-01",
    )
    expect report_on(entered).rows_under("Paid invoices")
      == ["O-1 2026-10-01 Bright ot 100.00 100.00 no category allows it"]
    expect report_on(entered).rows_under("Keep")
      == ["Mon 2027-01-18 Wed 2027-01-20 Bright music 100.00 0.00 Arts 100.00"]
    expect report_on(entered).rows_under("Cancel") == [
      "Mon 2027-01-25 Wed 2027-01-27 Bright music 100.00 0.00 not enough left",
      "Sat 2027-01-30 Mon 2027-02-01 Bright music 100.00 0.00 no category allows it",
    ]
    expect report_on(entered).rows_under("Categories")
      == ["Therapy 100.00 200.00 0.00 200.00", "Arts 150.00 - 100.00 -"]

    entered.sessions.clear()
    expect report_on(entered).rows_under("Categories")[1] == "Arts 150.00 - - -"
  })
}

test "the revised plan's categories pay first, and then the dropped ones in their order"
    with scenarios {
  with_tool(() => {
    entered = family(
      [paid("B-1", "2026-08-01", amount: 40), paid("B-2", "2026-09-01", amount: 60)],
      plan: ["Old", "B", "Aged", "A"].map(name => category(name, 30, "speech")),
      revised_plan: ["New", "A", "B"].map(name => category(name, 30, "speech")),
      revision_starts: "2027-01-01",
    )
    expect report_on(entered).rows_under("Change these claims") == [
      "B-1 2026-08-01 Bright speech 30.00 claim from A",
      "B-1 2026-08-01 Bright speech 10.00 claim from B",
      "B-2 2026-09-01 Bright speech 20.00 claim from B",
      "B-2 2026-09-01 Bright speech 30.00 claim from Old",
      "B-2 2026-09-01 Bright speech 10.00 claim from Aged",
    ]
  })
}

test "the revision has to start within the plan year" with scenarios {
  with_tool(() => {
    var entered = music_dropped("2026-12-31")
    for outside in ["2026-06-30", "2027-07-01"] {
      entered.revision_starts = date(outside)
      expect run_on(entered) == refusal(`"revision_starts" is outside the plan year`)
    }

    entered.revision_starts = date("2027-06-30")
    expect run_on(entered).exit_code == 0
    entered.revision_starts = date("2026-07-01")
    expect run_on(entered) == run_on(Situation { ..entered, revision_starts: none })
  })
}

test "the example keeps its music claim if the revision starts in January" with scenarios {
  with_tool(() => {
    example = json.decode_strict<Situation>(example_file)
    entered = Situation { ..example, revision_starts: date("2027-01-01") }
    expect report_on(entered).rows_under("Change these claims") == [
      "OT-31 2026-09-03 Hands On OT occupational 540.00 move from Therapy to Core",
      "HR-55 2026-11-21 Harbor Respite respite 420.00 claim from Core",
    ]
    expect report_on(entered).rows_under("Paid invoices")[2]
      == "LN-7 2026-10-17 Little Notes music 180.00 0.00 Core 180.00"
    expect report_on(entered).rows_under("Cancel") == report_on(example).rows_under("Cancel")
    expect report_on(entered).rows_under("Pay privately") == [
      "Tue 2027-01-05 (passed) Fri 2027-01-08 Little Notes music 90.00 90.00 no category allows it",
      "Mon 2027-01-18 Wed 2027-01-20 Bright Speech speech 193.99 97.93 Therapy 96.06; not enough left",
      "Mon 2027-02-01 Wed 2027-02-03 Bright Speech speech 193.99 193.99 not enough left",
    ]
    expect report_on(entered).you_pay() == "381.92"
  })
}
