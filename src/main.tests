// These tests run the real main on a simulated machine. So do those in scenes/, which has a file
// for each topic and uses the helpers here.
import tasks
import server/scenarios { CommandResult, run_command, write_file }
import ./bright { booked, closed_through, family, paid, therapy, weekly }
import ./printed { Printed }
import ./samples { category, date }
import ./situation { Invoice, Session }

pub const example_file: Str = embed "../examples/family.json"
pub const example_report: Str = embed "../examples/family.txt"

pub fn with_tool(scene: fn()) {
  scenarios.run(main, autostart: false, files: [("in", example_file)], scene)
}

// Runs the command on the example, with one piece of it replaced.
pub fn run_changed(before: Str, after: Str, today: Str = "2027-01-06") -> CommandResult {
  write_file("changed", example_file.replace(before, after))
  run_command("changed --today {today}")
}

pub fn run_on(entered: Situation) -> CommandResult {
  write_file("entered", json.encode(entered))
  run_command("entered --today 2027-01-06")
}

pub fn report_on(entered: Situation) -> Printed { Printed { text: run_on(entered).stdout } }

pub fn refusal(message: Str) -> CommandResult {
  CommandResult { exit_code: 1, stderr: "reassess: {message}\n" }
}

test "the example gets its advice" with scenarios {
  with_tool(() => {
    expect run_command("in --today 2027-01-06") == CommandResult { stdout: example_report }
  })
}

test "the report shows a fee, a deadline that's today and a private budget that's exceeded"
    with scenarios {
  with_tool(() => {
    output = run_changed(`"private_budget": 400`, `"private_budget": 100`).stdout
    expect output.contains("202.50 (102.50 over your private budget of 100.00)")
    expect output.lines().any(
      line => line.words().list().join(" ")
        == "Tue 2027-01-05 (passed) Fri 2027-01-08 Little Notes music 90.00 22.50 no category allows it"
    )
    expect run_command("in --today 2027-01-11").stdout.contains("Mon 2027-01-11 (today)")
  })
}

test "the report shows a category that was dropped and one that's new" with scenarios {
  with_tool(() => {
    output = run_changed(`"Core", "limit": 1300`, `"Daily life", "limit": 1300`).stdout
    expect output.ends_with(
      "Daily life         -  1,300.00  1,300.00  0.00\nCore        1,500.00         -         -     -\n"
    )
  })
}

test "a mistake in the file is named, and no advice is given" with scenarios {
  with_tool(() => {
    expect run_changed(`"essential"`, `"esential"`)
      == refusal(`"sessions[2]": line 30: esential isn't allowed here. Did you mean essential?`)
    expect run_changed(`"price": 90`, `"price": -90`)
      == refusal(`"sessions[0].price": can't be negative`)
    expect run_changed(`"price": 90`, `"price": 90.005`)
      == refusal(`"sessions[0].price": must have at most 2 digits after the point`)
    expect run_changed(`"2027-01-30"`, `"2027-02-30"`)
      == refusal(`"sessions[5].date": must be a date, such as 2026-01-02`)
    expect run_changed(`"ends": "2027`, `"ends": "2025`)
      == refusal(`"plan_year": ends before it starts`)
    expect run_changed(`"late_fee_percent": 25`, `"late_fee_percent": 101`)
      == refusal(`"providers[3].late_fee_percent": must be 0 to 100`)
    expect run_changed(`"price": 90}`, `"price": 90`)
      == refusal(`must be JSON, but has a syntax error at line 29, column 5`)
    expect run_changed(`"name": "Little Notes"`, `"name": "Big Notes"`)
      == refusal("a session is with \"Little Notes\", who isn't among the providers")
  })
}

test "a missing file or a bad date is a usage error" with scenarios {
  with_tool(() => {
    expect run_command("x --today 2027-01-06")
      == CommandResult { exit_code: 2, stderr: "reassess: \"x\": no such file or folder\n" }
    expect run_command("in --today tomorrow").exit_code == 2
  })
}

// Yesterday's session has been invoiced, and is still among the bookings.
fn left_in_bookings() -> Situation {
  family(
    [paid("B-1", "2027-01-05", "Therapy")],
    [booked("2027-01-05"), booked("2027-01-20")],
    plan: therapy(200),
  )
}

const already_invoiced: Str =
  "invoice B-1 matches a session on 2027-01-05; remove the session, or mark it \"separate\": true"

test "a session that's left in the file after its invoice is entered is refused" with scenarios {
  with_tool(() => {
    var entered = left_in_bookings()
    expect run_on(entered) == refusal(already_invoiced)

    _ = entered.sessions.remove(0)
    expect report_on(entered).rows_under("Keep")
      == ["Mon 2027-01-18 Wed 2027-01-20 Bright speech 100.00 0.00 Therapy 100.00"]
  })
}

test "a session at another price still matches, until it's marked separate" with scenarios {
  with_tool(() => {
    var entered = left_in_bookings()
    entered.invoices[0].provider = "bright "
    entered.sessions[0].price = 60
    expect run_on(entered) == refusal(already_invoiced)

    entered.sessions[0].separate = true
    expect report_on(entered).rows_under("Keep")
      == ["Sun 2027-01-03 (passed) Tue 2027-01-05 Bright speech 60.00 0.00 Therapy 60.00"]
    expect report_on(entered).rows_under("Cancel")
      == ["Mon 2027-01-18 Wed 2027-01-20 Bright speech 100.00 0.00 not enough left"]
  })
}

test "marking a session separate changes nothing where no invoice matches it" with scenarios {
  with_tool(() => {
    expect run_changed(`"price"`, `"separate": true, "price"`)
      == CommandResult { stdout: example_report }
  })
}

test "another provider's invoice for the same service and day is for another session"
    with scenarios {
  with_tool(() => {
    var entered = left_in_bookings()
    entered.invoices[0].provider = "Harbor"
    expect report_on(entered).rows_under("Keep")
      == ["Sun 2027-01-03 (passed) Tue 2027-01-05 Bright speech 100.00 0.00 Therapy 100.00"]
    expect report_on(entered).rows_under("Cancel")
      == ["Mon 2027-01-18 Wed 2027-01-20 Bright speech 100.00 0.00 not enough left"]
  })
}

fn holidays_refusal(provider: Str) -> CommandResult {
  refusal("\"{provider}\" lists holidays, which only apply with \"counting\": \"business_days\"")
}

test "holidays are refused unless the provider counts business days" with scenarios {
  with_tool(() => {
    var entered = family(sessions: [booked("2027-01-11")], plan: therapy(200))
    entered.providers[0].holidays = [date("2027-01-08")]
    expect run_on(entered) == holidays_refusal("Bright")

    entered.providers[0].counting = :business_days
    expect report_on(entered).rows_under("Keep")
      == ["Wed 2027-01-06 (today) Mon 2027-01-11 Bright speech 100.00 0.00 Therapy 100.00"]

    expect run_changed(`"counting": "business_days",`, "") == holidays_refusal("Bright Speech")
    expect run_changed("business_days", "calendar_days") == holidays_refusal("Bright Speech")
  })
}

test "an empty list of holidays is fine with calendar days" with scenarios {
  with_tool(() => {
    expect run_changed(`"notice_days": 14`, `"notice_days": 14, "holidays": []`)
      == CommandResult { stdout: example_report }
  })
}

test "a service that neither plan names is pointed out, and the advice stays" with scenarios {
  with_tool(() => {
    var entered = family(
      [paid("S-1", "2026-08-01", service: "swimming", amount: 40)],
      [booked("2027-01-20", "speach"), booked("2027-01-27", "speach")],
      plan: therapy(200),
    )
    expect report_on(entered).rows_under("Cancel") == [
      "Mon 2027-01-18 Wed 2027-01-20 Bright speach 100.00 0.00 no category allows it",
      "Mon 2027-01-25 Wed 2027-01-27 Bright speach 100.00 0.00 no category allows it",
    ]

    you_pay = "You pay if you follow this advice: 40.00 (40.00 over your private budget of 0.00)"
    expect report_on(entered).summary()[1..] == [
      you_pay,
      `Check the spelling: neither plan names "swimming"`,
      `Check the spelling: neither plan names "speach"`,
    ]

    entered.original_plan[0].services.push("swimming")
    expect report_on(entered).summary()[1..]
      == [you_pay, `Check the spelling: neither plan names "speach"`]
  })
}

const paid_week: Str = `invoice B-1 matches a standing booking on 2027-01-05; add that day to its `
  + `"except", and if it was a second session, enter it by itself with "separate": true`

test "any day of a booking that matches an invoice is refused, until it's off" with scenarios {
  with_tool(() => {
    var entered = family(sessions: [weekly("2026-12-29", "2027-01-12")])
    entered.invoices = [paid("B-1", "2027-01-05", "Therapy")]
    expect run_on(entered) == refusal(paid_week)

    entered.invoices.push(paid("B-0", "2026-12-29", "Therapy"))
    entered.sessions = [weekly("2026-12-29", "2027-01-12", except: ["2026-12-29", "2027-01-05"])]
    expect report_on(entered).days_under("Keep") == ["2027-01-12"]
      and report_on(entered).unfunded() == "0.00"
  })
}

test "a paid day of a standing booking is to be taken off, which keeps the weeks to come"
    with scenarios {
  with_tool(() => {
    var entered = family(sessions: [weekly("2027-01-05", "2027-01-19")])
    entered.invoices = [paid("B-1", "2027-01-05")]
    expect run_on(entered) == refusal(paid_week)

    entered.sessions = [weekly("2027-01-05", "2027-01-19", except: ["2027-01-05"])]
    expect report_on(entered).days_under("Keep") == ["2027-01-12", "2027-01-19"]
    expect report_on(entered).you_pay() == "0.00"

    entered.sessions.push(booked("2027-01-05"))
    expect run_on(entered) == refusal(already_invoiced)
    entered.sessions[1].separate = true
    expect report_on(entered).days_under("Cancel") == ["2027-01-19"]

    entered.sessions = [booked("2027-01-05")]
    expect run_on(entered) == refusal(already_invoiced)
  })
}

test "a standing booking can't be marked separate" with scenarios {
  with_tool(() => {
    var entered =
      family(sessions: [Session { ..weekly("2027-01-12", "2027-01-19"), separate: true }])
    expect run_on(entered) == refusal(
      `the booking with "Bright" from 2027-01-12 repeats, so it can't be marked "separate"; `
        + `put the one day in its "except", and enter it by itself`
    )

    entered.sessions[0].separate = false
    expect report_on(entered).days_under("Keep") == ["2027-01-12", "2027-01-19"]
  })
}

fn check_past(count: Int, first: Str) -> Text {
  "Check past sessions: {count} counted as held and unpaid, the first on {first}. "
    + `Take out any that were paid or canceled (by "except" in a standing booking).`
}

test "past sessions that may be on a month's invoice are pointed out, and the advice stays"
    with scenarios {
  with_tool(() => {
    var entered = family(
      [paid("B-1", "2026-12-31", amount: 400)],
      [weekly("2026-12-08", "2027-01-12")],
      plan: therapy(600),
    )
    expect report_on(entered).you_pay() == "300.00"
      and report_on(entered).days_under("Cancel") == ["2027-01-12"]
    expect report_on(entered).warnings() == [check_past(5, "2026-12-08")]

    december = ["2026-12-08", "2026-12-15", "2026-12-22", "2026-12-29"]
    entered.sessions = [weekly("2026-12-08", "2027-01-12", except: december)]
    expect report_on(entered).rows_under("Keep") == [
      "Sun 2027-01-03 (passed) Tue 2027-01-05 Bright speech 100.00 0.00 Therapy 100.00",
      "Sun 2027-01-10 Tue 2027-01-12 Bright speech 100.00 0.00 Therapy 100.00",
    ]
    expect report_on(entered).you_pay() == "0.00"
    expect report_on(entered).warnings() == [check_past(1, "2027-01-05")]
  })
}

test "the line about past sessions follows those about spelling, and leaves out today's"
    with scenarios {
  with_tool(() => {
    expect report_on(family(sessions: [booked("2027-01-05"), booked("2026-12-30", "music")]))
        .warnings()
      == [`Check the spelling: neither plan names "music"`, check_past(2, "2026-12-30")]
    expect report_on(family(sessions: [booked("2027-01-06")])).warnings().is_empty()
  })
}

test "a past day that's off isn't pointed out, and a second session on it is" with scenarios {
  with_tool(() => {
    var entered = family(sessions: [weekly("2027-01-05", "2027-01-19", except: ["2027-01-05"])])
    entered.invoices = [paid("B-1", "2027-01-05")]
    expect report_on(entered).warnings().is_empty()

    entered.sessions.push(Session { ..booked("2027-01-05"), separate: true })
    expect report_on(entered).warnings() == [check_past(1, "2027-01-05")]
  })
}

// Changes one byte of the example, and expects advice or a refusal.
test "damaged input doesn't crash or hang the library" (position: u16, new_byte: u8, today: Date) {
  var input = copy example_file.bytes
  input[Int(position) % input.size] = new_byte
  situation = json.decode_strict<Situation>(input) catch _ { return }
  _ = tasks.isolated(limits: tasks.Limits { cpu: :total(5s), memory: 1 << 28 }, () => {
    answer = reassess(situation, today) catch _ { return 0 }
    report.text(situation, answer, today).size
  })
}
