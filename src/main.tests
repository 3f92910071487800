// These tests run the real main on a simulated machine. So do those in scenes/, which has a file
// for each topic and uses the helpers here.
import tasks
import server/scenarios { CommandResult, run_command, write_file }
import ./bright { booked, family, paid }
import ./printed { Printed }
import ./samples { date }
import ./situation { Session }

pub const example_file: Str = embed "../examples/family.json"
pub const example_report: Str = embed "../examples/family.txt"

pub fn with_tool(scene: fn()) {
  scenarios.run(main, autostart: false, files: [("in", example_file)], scene)
}

// Runs the command on the example, with one piece of it replaced.
pub fn run_changed(before: Str, after: Str, today: Str = "2027-01-06") -> CommandResult {
  write_file("changed", example_file.replace(before, after))
  run_command("changed --today {today}")
}

pub fn run_on(entered: Situation) -> CommandResult {
  write_file("entered", json.encode(entered))
  run_command("entered --today 2027-01-06")
}

pub fn report_on(entered: Situation) -> Printed { Printed { text: run_on(entered).stdout } }

pub fn refusal(message: Str) -> CommandResult {
  CommandResult { exit_code: 1, stderr: "reassess: {message}\n" }
}

test "the example gets its advice" with scenarios {
  with_tool(() => {
    expect run_command("in --today 2027-01-06") == CommandResult { stdout: example_report }
  })
}

test "the report shows a fee, a deadline that's today and a private budget that's exceeded"
    with scenarios {
  with_tool(() => {
    output = run_changed(`"private_budget": 400`, `"private_budget": 100`).stdout
    expect output.contains("202.50 (102.50 over your private budget of 100.00)")
    expect output.lines().any(
      line => line.words().list().join(" ")
        == "Tue 2027-01-05 (passed) Fri 2027-01-08 Little Notes music 90.00 22.50 no category allows it"
    )
    expect run_command("in --today 2027-01-11").stdout.contains("Mon 2027-01-11 (today)")
  })
}

test "the report shows a category that was dropped and one that's new" with scenarios {
  with_tool(() => {
    output = run_changed(`"Core", "limit": 1300`, `"Daily life", "limit": 1300`).stdout
    expect output.ends_with(
      "Daily life         -  1,300.00  1,300.00  0.00\nCore        1,500.00         -         -     -\n"
    )
  })
}

test "a file with only the required fields gets just the table of categories" with scenarios {
  with_tool(() => {
    plan = `[{"name": "Therapy", "limit": 300, "services": ["speech"]}]`
    write_file(
      "least",
      `{"plan_year": {"starts": "2026-07-01", "ends": "2027-06-30"}, `
        + "\"original_plan\": {plan}, \"revised_plan\": {plan}}",
    )
    stdout = """
      Support budget reassessed on Wed 2027-01-06

      Unfunded if every session went ahead: 0.00 (under the original plan: 0.00)
      You pay if you follow this advice: 0.00 (within your private budget of 0.00)

      Categories
      Category  Original  Revised  Used    Left
      Therapy     300.00   300.00  0.00  300.00

      """
    expect run_command("least --today 2027-01-06") == CommandResult { stdout }
  })
}

test "a mistake in the file is named, and no advice is given" with scenarios {
  with_tool(() => {
    expect run_changed(`"essential"`, `"esential"`)
      == refusal(`"sessions[2]": line 30: esential isn't allowed here. Did you mean essential?`)
    expect run_changed(`"price": 90`, `"price": -90`)
      == refusal(`"sessions[0].price": can't be negative`)
    expect run_changed(`"price": 90`, `"price": 90.005`)
      == refusal(`"sessions[0].price": must have at most 2 digits after the point`)
    expect run_changed(`"2027-01-30"`, `"2027-02-30"`)
      == refusal(`"sessions[5].date": must be a date, such as 2026-01-02`)
    expect run_changed(`"ends": "2027`, `"ends": "2025`)
      == refusal(`"plan_year": ends before it starts`)
    expect run_changed(`"late_fee_percent": 25`, `"late_fee_percent": 101`)
      == refusal(`"providers[3].late_fee_percent": must be 0 to 100`)
    expect run_changed(`"price": 90}`, `"price": 90`)
      == refusal(`must be JSON, but has a syntax error at line 29, column 5`)
    expect run_changed(`"name": "Little Notes"`, `"name": "Big Notes"`)
      == refusal("a session is with \"Little Notes\", who isn't among the providers")
  })
}

test "mending each refusal brings the next, until there's advice" with scenarios {
  with_tool(() => {
    var entered = family(
      [paid("B-1", "2026-06-20", "Gone"), paid("B-2", "2027-01-05")],
      [booked("2027-01-05"), Session { ..booked("2027-01-12"), provider: "Brite" }],
    )
    entered.priorities = ["art"]
    entered.providers[0].holidays = [date("2027-01-26")]

    expect run_on(entered)
      == refusal(`the priority "art" isn't a service in any plan, invoice or session`)
    entered.priorities.clear()
    expect run_on(entered)
      == refusal(`invoice B-1 was claimed from "Gone", which is in neither plan`)
    entered.invoices[0].claimed.clear()
    expect run_on(entered) == refusal(`a session is with "Brite", who isn't among the providers`)
    entered.sessions[1].provider = "Bright"
    expect run_on(entered) == refusal(
      `invoice B-2 matches a session on 2027-01-05; remove the session, or mark it "separate": true`
    )
    _ = entered.sessions.remove(0)
    expect run_on(entered)
      == refusal(`"Bright" lists holidays, which only apply with "counting": "business_days"`)
    entered.providers[0].holidays.clear()
    expect run_on(entered) == refusal(
      "invoice B-1 is dated 2026-06-20, which is outside the plan year; "
        + "check the date or leave it out"
    )
    _ = entered.invoices.remove(0)

    printed = report_on(entered)
    expect printed.days_under("Keep") == ["2027-01-12"] and printed.you_pay() == "0.00"
    expect printed.rows_under("Change these claims")
      == ["B-2 2027-01-05 Bright speech 100.00 claim from Therapy"]
  })
}

test "a missing file or a bad date is a usage error" with scenarios {
  with_tool(() => {
    expect run_command("x --today 2027-01-06")
      == CommandResult { exit_code: 2, stderr: "reassess: \"x\": no such file or folder\n" }
    expect run_command("in --today tomorrow").exit_code == 2
  })
}

// Changes one byte of the example, and expects advice or a refusal.
test "damaged input doesn't crash or hang the library" (position: u16, new_byte: u8, today: Date) {
  var input = copy example_file.bytes
  input[Int(position) % input.size] = new_byte
  situation = json.decode_strict<Situation>(input) catch _ { return }
  _ = tasks.isolated(limits: tasks.Limits { cpu: :total(5s), memory: 1 << 28 }, () => {
    answer = reassess(situation, today) catch _ { return 0 }
    report.text(situation, answer, today).size
  })
}
