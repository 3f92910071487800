// Which claims the family is asked to change, and in what order.
import server/scenarios
import ../bright { booked, family, paid, therapy }
import ../main { report_on, with_tool }
import ../plan { Category }
import ../samples { category, date }
import ../situation { Invoice, Situation }

test "a repayment is listed before the claim that it makes room for" with scenarios {
  with_tool(() => {
    entered = family(
      [paid("B-1", "2026-08-01"), paid("M-1", "2026-09-01", "Therapy", "music")],
      plan: [category("Therapy", 100, "speech music")],
      revised_plan: therapy(100),
    )
    expect report_on(entered).rows_under("Change these claims") == [
      "M-1 2026-09-01 Bright music 100.00 repay to Therapy",
      "B-1 2026-08-01 Bright speech 100.00 claim from Therapy",
    ]
  })
}

test "moves are listed before new claims, and are to be made together" with scenarios {
  with_tool(() => {
    invoices = [
      paid("B-1", "2026-07-10", amount: 50),
      paid("B-2", "2026-08-01", "Therapy"),
      paid("O-1", "2026-09-01", "Core", "ot"),
    ]
    entered = family(
      invoices,
      plan: [category("Therapy", 100, "speech ot"), category("Core", 100, "speech ot")],
      revised_plan: [category("Therapy", 100, "ot"), category("Core", 150, "speech")],
    )
    expect report_on(entered).rows_under("Change these claims") == [
      "B-2 2026-08-01 Bright speech 100.00 move from Therapy to Core",
      "O-1 2026-09-01 Bright ot 100.00 move from Core to Therapy",
      "B-1 2026-07-10 Bright speech 50.00 claim from Core",
      "Ask the funder to make the moves together.",
    ]
  })
}

test "a claim that was split in being moved goes back whole, in any order of entry" with scenarios {
  with_tool(() => {
    revised_plan: List<Category> = [
      category("Core", 100, "speech music"),
      category("Therapy", 200, "speech ot music"),
      category("Daily", 200, "speech ot"),
      category("Arts", 200, "music"),
    ]
    var original_plan = revised_plan + [category("Old", 100, "speech")]
    original_plan[1].limit = 300

    // Five invoices have 120 orders, and the first is the one shown.
    for order in 0..120 {
      var left: List<Invoice> = [
        paid("M-2", "2026-12-01", "Core", "music"),
        paid("S-2", "2026-10-01", "Therapy", amount: 200),
        paid("M-1", "2026-09-01", "Therapy", "music"),
        paid("S-1", "2026-08-01", "Old"),
        paid("O-1", "2026-11-01", service: "ot", amount: 200),
      ]
      var entered = family(plan: original_plan, revised_plan: revised_plan)
      for orders_of_rest in [24, 6, 2, 1, 1] {
        entered.invoices.push(left.remove(order / orders_of_rest % left.size))
      }

      expect report_on(entered).rows_under("Change these claims").sorted() == [
        "Ask the funder to make the moves together.",
        "M-1 2026-09-01 Bright music 100.00 move from Therapy to Arts",
        "M-2 2026-12-01 Bright music 100.00 move from Core to Arts",
        "O-1 2026-11-01 Bright ot 200.00 claim from Daily",
        "S-1 2026-08-01 Bright speech 100.00 move from Old to Core",
      ]
      expect report_on(entered).you_pay() == "0.00"
    }
  })
}

test "the first category pays once a claim has gone back and left it room" with scenarios {
  with_tool(() => {
    both: List<Category> = [
      category("Arts", 100, "music"),
      category("Therapy", 100, "speech ot"),
      category("Core", 200, "speech respite music"),
      category("Daily", 100, "ot"),
      category("Breaks", 100, "respite"),
      category("Social", 100, "music"),
    ]
    invoices = [paid("S-1", "2026-08-01", "Therapy"), paid("M-1", "2026-09-01", "Core", "music")]
    sessions = [
      booked("2027-01-12", "respite"),
      booked("2027-01-13", "ot"),
      booked("2027-01-14", "ot"),
      booked("2027-01-15", "music"),
    ]
    kept = family(invoices, sessions, plan: both)
    dropped = Situation { ..kept, revised_plan: both[..5], revision_starts: date("2027-02-01") }

    for (entered, social) in [
      (kept, "Social 100.00 100.00 0.00 100.00"),
      (dropped, "Social 100.00 - - -"),
    ] {
      expect report_on(entered).rows_under("Change these claims")
        == ["S-1 2026-08-01 Bright speech 100.00 move from Therapy to Core"]
      expect report_on(entered).rows_under("Keep").size == 4
      expect report_on(entered).rows_under("Keep")[3]
        == "Wed 2027-01-13 Fri 2027-01-15 Bright music 100.00 0.00 Arts 100.00"
      expect report_on(entered).rows_under("Categories")[5] == social
    }
  })
}
