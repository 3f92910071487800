// Bookings that repeat.
import json
import server/scenarios { CommandResult, run_command, write_file }
import ../bright { booked, family, weekly }
import ../main { example_file, example_report, refusal, report_on, run_changed, run_on, with_tool }
import ../notice { Provider }
import ../samples { date }
import ../situation { Session, Situation }
import ./plan_year { runs_outside }

fn five_tuesdays() -> Situation { family(sessions: [weekly("2027-01-12", "2027-02-09")]) }

// Runs the command on the example, with these fields in its first session's `repeats`.
fn run_repeating(fields: Str) -> CommandResult {
  run_changed(`"price": 90`, `"price": 90, "repeats": {` + fields + "}")
}

test "each day of a booking that repeats gets its own decision and its own row" with scenarios {
  with_tool(() => {
    expect report_on(five_tuesdays()).rows_under("Keep") == [
      "Sun 2027-01-10 Tue 2027-01-12 Bright speech 100.00 0.00 Therapy 100.00",
      "Sun 2027-01-17 Tue 2027-01-19 Bright speech 100.00 0.00 Therapy 100.00",
      "Sun 2027-01-24 Tue 2027-01-26 Bright speech 100.00 0.00 Therapy 100.00",
    ]
    expect report_on(five_tuesdays()).rows_under("Cancel") == [
      "Sun 2027-01-31 Tue 2027-02-02 Bright speech 100.00 0.00 not enough left",
      "Sun 2027-02-07 Tue 2027-02-09 Bright speech 100.00 0.00 not enough left",
    ]
    expect report_on(five_tuesdays()).you_pay() == "0.00"
    expect report_on(five_tuesdays()).summary()[0]
      == "Unfunded if every session went ahead: 200.00 (under the original plan: 200.00)"
  })
}

test "no session is counted after a booking's last day" with scenarios {
  with_tool(() => {
    four = family(sessions: [weekly("2027-01-12", "2027-02-08")])
    expect report_on(four).days_under("Keep").size == 3
      and report_on(four).days_under("Cancel") == ["2027-02-02"]
    expect run_on(family(sessions: [weekly("2027-01-12", "2027-01-12")]))
      == run_on(family(sessions: [booked("2027-01-12")]))
  })
}

test "a booking may skip weeks, and have days off" with scenarios {
  with_tool(() => {
    fortnightly = family(sessions: [weekly("2027-01-12", "2027-02-09", every_weeks: 2)])
    expect report_on(fortnightly).days_under("Keep") == ["2027-01-12", "2027-01-26", "2027-02-09"]
    with_breaks =
      family(sessions: [weekly("2027-01-12", "2027-02-09", except: ["2027-01-12", "2027-01-26"])])
    expect report_on(with_breaks).days_under("Keep") == ["2027-01-19", "2027-02-02", "2027-02-09"]
    for entered in [fortnightly, with_breaks] {
      expect report_on(entered).rows_under("Cancel").is_empty()
        and report_on(entered).unfunded() == "0.00"
    }
  })
}

test "a booking whose days are all off adds nothing, though its names are checked" with scenarios {
  with_tool(() => {
    var entered =
      family(sessions: [weekly("2027-01-12", "2027-01-19", except: ["2027-01-12", "2027-01-19"])])
    entered.sessions[0].service = "swimming"
    entered.priorities = ["swimming"]
    expect run_on(entered) == run_on(family())

    entered.sessions[0].provider = "Brite"
    expect run_on(entered) == refusal(`a session is with "Brite", who isn't among the providers`)
  })
}

test "every session of an essential booking goes ahead" with scenarios {
  with_tool(() => {
    var entered = five_tuesdays()
    entered.sessions[0].essential = true
    expect report_on(entered).days_under("Keep") == ["2027-01-12", "2027-01-19", "2027-01-26"]
    expect report_on(entered).days_under("Pay privately") == ["2027-02-02", "2027-02-09"]
    expect report_on(entered).you_pay() == "200.00"
  })
}

test "a provider's holiday moves a deadline, and doesn't take a day off" with scenarios {
  with_tool(() => {
    var entered = family(sessions: [weekly("2027-01-20", "2027-02-03")])
    entered.providers[0].counting = :business_days
    entered.providers[0].holidays = [date("2027-01-26")]
    expect report_on(entered).rows_under("Keep") == [
      "Mon 2027-01-18 Wed 2027-01-20 Bright speech 100.00 0.00 Therapy 100.00",
      "Fri 2027-01-22 Wed 2027-01-27 Bright speech 100.00 0.00 Therapy 100.00",
      "Mon 2027-02-01 Wed 2027-02-03 Bright speech 100.00 0.00 Therapy 100.00",
    ]

    entered.sessions = five_tuesdays().sessions
    expect report_on(entered).days_under("Keep") == ["2027-01-12", "2027-01-19", "2027-01-26"]
  })
}

test "each day of a booking comes under the plan that's in force on it" with scenarios {
  with_tool(() => {
    var entered =
      family(sessions: [Session { ..weekly("2027-01-13", "2027-01-27"), service: "music" }])
    entered.original_plan[0].services.push("music")
    entered.revision_starts = date("2027-01-20")
    expect report_on(entered).days_under("Keep") == ["2027-01-13"]
    expect report_on(entered).rows_under("Cancel") == [
      "Mon 2027-01-18 Wed 2027-01-20 Bright music 100.00 0.00 no category allows it",
      "Mon 2027-01-25 Wed 2027-01-27 Bright music 100.00 0.00 no category allows it",
    ]
  })
}

test "in a tie, each day of a booking has its entry's place" with scenarios {
  with_tool(() => {
    var entered = family(sessions: [
      weekly("2027-01-12", "2027-01-26"),
      Session { ..booked("2027-01-26"), provider: "Clear" },
    ])
    entered.providers.push(Provider { name: "Clear", notice_days: 2 })
    expect report_on(entered).rows_under("Cancel")
      == ["Sun 2027-01-24 Tue 2027-01-26 Clear speech 100.00 0.00 not enough left"]

    entered.sessions.reverse()
    expect report_on(entered).rows_under("Cancel")
      == ["Sun 2027-01-24 Tue 2027-01-26 Bright speech 100.00 0.00 not enough left"]
  })
}

test "the example gets the same advice with its standing bookings entered once" with scenarios {
  with_tool(() => {
    once = example_file.lines()
      .filter(line => not line.contains("2027-02-03") and not line.contains("2027-02-08"))
      .join("\n")
      .replace(`"2027-01-20"`, `"2027-01-20", "repeats": {"until": "2027-02-03", "every_weeks": 2}`)
      .replace(`"2027-01-11"`, `"2027-01-11", "repeats": {"until": "2027-02-08", "every_weeks": 4}`)
    expect json.decode_strict<Situation>(once).sessions.size == 7
    write_file("once", once)
    expect run_command("once --today 2027-01-06") == CommandResult { stdout: example_report }
  })
}

test "a booking has to end from 0 to 366 days after it begins" with scenarios {
  with_tool(() => {
    for until in ["2027-01-11", "2028-01-14", "0000-01-01", "9999-12-31"] {
      expect run_on(family(sessions: [weekly("2027-01-12", until)])) == refusal(
        `the booking with "Bright" from 2027-01-12 needs an "until" that's 0 to 366 days after that`
      )
    }

    var longest = family(sessions: [weekly("2027-01-12", "2028-01-13")])
    expect run_on(longest) == runs_outside("2027-07-06")
    longest.plan_year.ends = date("2028-01-11")
    expect report_on(longest).days_under("Keep").size == 3
      and report_on(longest).days_under("Cancel").size == 50
    expect report_on(longest).rows_under("Cancel")[49]
      == "Sun 2028-01-09 Tue 2028-01-11 Bright speech 100.00 0.00 not enough left"
  })
}

test "a day off has to be one that the booking falls on" with scenarios {
  with_tool(() => {
    for (day, every_weeks) in [
      ("2027-01-20", 1),
      ("2027-02-16", 1),
      ("2027-01-05", 1),
      ("2027-01-19", 2),
    ] {
      entered =
        family(sessions: [weekly("2027-01-12", "2027-02-09", every_weeks, ["2027-01-26", day])])
      expect run_on(entered) == refusal(
        "the booking with \"Bright\" from 2027-01-12 has {day} in \"except\", "
          + "but doesn't fall on that day"
      )
    }
  })
}

test "a booking repeats every 1 to 52 whole weeks, and a mistake in its fields is named"
    with scenarios {
  with_tool(() => {
    expect run_repeating(`"until": "2027-06-30", "every_weeks": 52`)
      == CommandResult { stdout: example_report }
    for weeks in ["0", "-1", "53"] {
      expect run_repeating(`"until": "2027-06-30", "every_weeks": ` + weeks)
        == refusal(`"sessions[0].repeats.every_weeks": must be 1 to 52`)
    }

    for weeks in ["1.5", `"2"`] {
      expect run_repeating(`"until": "2027-06-30", "every_weeks": ` + weeks)
        == refusal(`"sessions[0].repeats.every_weeks": must be a whole number`)
    }

    expect run_repeating(`"every_weeks": 2`) == refusal(`"sessions[0].repeats.until": is needed`)
    expect run_repeating(`"until": "2027-06-30", "exept": []`)
      == refusal(`"sessions[0].repeats": line 28: exept isn't allowed here. Did you mean except?`)
  })
}
