// These tests run the real main on a simulated machine. So do those in scenes/, which has a file
// for each topic and uses the helpers here.
import tasks
import server/scenarios { CommandResult, run_command, write_file }
import ./printed { Printed }

pub const example_file: Str = embed "../examples/family.json"
pub const example_report: Str = embed "../examples/family.txt"

pub fn with_tool(scene: fn()) {
  scenarios.run(main, autostart: false, files: [("in", example_file)], scene)
}

// Runs the command on the example, with one piece of it replaced.
pub fn run_changed(before: Str, after: Str, today: Str = "2027-01-06") -> CommandResult {
  write_file("changed", example_file.replace(before, after))
  run_command("changed --today {today}")
}

pub fn run_on(entered: Situation) -> CommandResult {
  write_file("entered", json.encode(entered))
  run_command("entered --today 2027-01-06")
}

pub fn report_on(entered: Situation) -> Printed { Printed { text: run_on(entered).stdout } }

pub fn refusal(message: Str) -> CommandResult {
  CommandResult { exit_code: 1, stderr: "reassess: {message}\n" }
}

test "the example gets its advice" with scenarios {
  with_tool(() => {
    expect run_command("in --today 2027-01-06") == CommandResult { stdout: example_report }
  })
}

test "the report shows a fee, a deadline that's today and a private budget that's exceeded"
    with scenarios {
  with_tool(() => {
    output = run_changed(`"private_budget": 400`, `"private_budget": 100`).stdout
    expect output.contains("202.50 (102.50 over your private budget of 100.00)")
    expect output.lines().any(
      line => line.words().list().join(" ")
        == "Tue 2027-01-05 (passed) Fri 2027-01-08 Little Notes music 90.00 22.50 no category allows it"
    )
    expect run_command("in --today 2027-01-11").stdout.contains("Mon 2027-01-11 (today)")
  })
}

test "the report shows a category that was dropped and one that's new" with scenarios {
  with_tool(() => {
    output = run_changed(`"Core", "limit": 1300`, `"Daily life", "limit": 1300`).stdout
    expect output.ends_with(
      "Daily life         -  1,300.00  1,300.00  0.00\nCore        1,500.00         -         -     -\n"
    )
  })
}

test "a mistake in the file is named, and no advice is given" with scenarios {
  with_tool(() => {
    expect run_changed(`"essential"`, `"esential"`)
      == refusal(`"sessions[2]": line 30: esential isn't allowed here. Did you mean essential?`)
    expect run_changed(`"price": 90`, `"price": -90`)
      == refusal(`"sessions[0].price": can't be negative`)
    expect run_changed(`"price": 90`, `"price": 90.005`)
      == refusal(`"sessions[0].price": must have at most 2 digits after the point`)
    expect run_changed(`"2027-01-30"`, `"2027-02-30"`)
      == refusal(`"sessions[5].date": must be a date, such as 2026-01-02`)
    expect run_changed(`"ends": "2027`, `"ends": "2025`)
      == refusal(`"plan_year": ends before it starts`)
    expect run_changed(`"late_fee_percent": 25`, `"late_fee_percent": 101`)
      == refusal(`"providers[3].late_fee_percent": must be 0 to 100`)
    expect run_changed(`"price": 90}`, `"price": 90`)
      == refusal(`must be JSON, but has a syntax error at line 29, column 5`)
    expect run_changed(`"name": "Little Notes"`, `"name": "Big Notes"`)
      == refusal("a session is with \"Little Notes\", who isn't among the providers")
  })
}

test "a missing file or a bad date is a usage error" with scenarios {
  with_tool(() => {
    expect run_command("x --today 2027-01-06")
      == CommandResult { exit_code: 2, stderr: "reassess: \"x\": no such file or folder\n" }
    expect run_command("in --today tomorrow").exit_code == 2
  })
}

// Changes one byte of the example, and expects advice or a refusal.
test "damaged input doesn't crash or hang the library" (position: u16, new_byte: u8, today: Date) {
  var input = copy example_file.bytes
  input[Int(position) % input.size] = new_byte
  situation = json.decode_strict<Situation>(input) catch _ { return }
  _ = tasks.isolated(limits: tasks.Limits { cpu: :total(5s), memory: 1 << 28 }, () => {
    answer = reassess(situation, today) catch _ { return 0 }
    report.text(situation, answer, today).size
  })
}
