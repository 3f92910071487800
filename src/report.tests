import ./notice { Provider }
import ./reassess { reassess }
import ./samples { category, date, session, situation_with }
import ./situation { Session }

// The rows of the table with this title, with one space between words.
fn rows_under(title: Str, entered: Situation, today: Date) -> List<Text> {
  printed = text(entered, reassess(entered, today), today)
  found =
    printed.split_text("\n\n").first_where(each => each.starts_with("{title}\n")) else return []
  found.lines()[2..].map(line => line.words().list().join(" "))
}

// The later session, which is entered last, needs a month's notice and so has the earlier deadline.
fn crossed_deadlines(limit: Amount) -> Situation {
  var entered = situation_with([category("Core", limit, "physio respite")])
  entered.providers.push(Provider { name: "Camp", notice_days: 30 })
  entered.sessions = [
    session("physio", 100, "2027-07-01"),
    Session { ..session("respite", 400, "2027-07-10"), provider: "Camp" },
  ]
  entered
}

test "the most urgent cancellation comes first, even if its session is later" {
  expect rows_under("Cancel", crossed_deadlines(0), date("2027-06-01")) == [
    "Thu 2027-06-10 Sat 2027-07-10 Camp respite 400.00 0.00 not enough left",
    "Thu 2027-06-24 Thu 2027-07-01 Clinic physio 100.00 0.00 not enough left",
  ]
}

test "sessions that go ahead are listed by their own dates" {
  var entered = crossed_deadlines(500)
  entered.sessions.reverse()
  expect rows_under("Keep", entered, date("2027-06-01")) == [
    "Thu 2027-06-24 Thu 2027-07-01 Clinic physio 100.00 0.00 Core 100.00",
    "Thu 2027-06-10 Sat 2027-07-10 Camp respite 400.00 0.00 Core 400.00",
  ]
}

test "paying exactly the private budget is within it" {
  entered = Situation { ..crossed_deadlines(0), private_budget: 100 }
  today = date("2027-06-01")
  expect text(entered, reassess(entered, today), today)
    .contains("100.00 (within your private budget of 100.00)")
}
