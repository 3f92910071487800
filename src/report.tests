import ./families { Families }
import ./model { Service, Step }
import ./notice { Provider }
import ./plan { Name }
import ./printed { Printed }
import ./reassess { reassess }
import ./samples { category, date, session, situation_with }
import ./situation { Session }

fn report_on(entered: Situation, today: Date) -> Printed {
  Printed { text: text(entered, reassess(entered, today), today) }
}

// The later session, which is entered last, needs a month's notice and so has the earlier deadline.
fn crossed_deadlines(limit: Amount) -> Situation {
  var entered = situation_with([category("Core", limit, "physio respite")])
  entered.providers.push(Provider { name: "Camp", notice_days: 30 })
  entered.sessions = [
    session("physio", 100, "2027-07-01"),
    Session { ..session("respite", 400, "2027-07-10"), provider: "Camp" },
  ]
  entered
}

test "the most urgent cancellation comes first, even if its session is later" {
  expect report_on(crossed_deadlines(0), date("2027-06-01")).rows_under("Cancel") == [
    "Thu 2027-06-10 Sat 2027-07-10 Camp respite 400.00 0.00 not enough left",
    "Thu 2027-06-24 Thu 2027-07-01 Clinic physio 100.00 0.00 not enough left",
  ]
}

test "sessions that go ahead are listed by their own dates" {
  var entered = crossed_deadlines(500)
  entered.sessions.reverse()
  expect report_on(entered, date("2027-06-01")).rows_under("Keep") == [
    "Thu 2027-06-24 Thu 2027-07-01 Clinic physio 100.00 0.00 Core 100.00",
    "Thu 2027-06-10 Sat 2027-07-10 Camp respite 400.00 0.00 Core 400.00",
  ]
}

test "paying exactly the private budget is within it" {
  entered = Situation { ..crossed_deadlines(0), private_budget: 100 }
  today = date("2027-06-01")
  expect text(entered, reassess(entered, today), today)
    .contains("100.00 (within your private budget of 100.00)")
}

test "a service's name can't break its line, or send commands to the terminal" {
  var entered = crossed_deadlines(0)
  entered.sessions[0].service = "phy\nsio\u{1b}[2J"
  expect report_on(entered, date("2027-06-01")).warnings()
    == ["Check the spelling: neither plan names \"phy\u{fffd}sio\u{fffd}[2J\""]
}

// Taking a service off a plan's lists is the same as spelling it differently everywhere else.
fn without(categories: [Category], dropped: [Bool]) -> List<Category> {
  names = Service.all.filter(each => dropped[Int(each)]).map(each => Name(each.name))
  categories.map(each => Category {
    ..each,
    services: each.services.filter(one => not names.has(one)),
  })
}

test "each service that neither plan names is pointed out once, in order of first mention" (
  families: Families,
  not_in_original: [Bool; 4],
  not_in_revised: [Bool; 4],
) {
  for (before, today) in families.list() {
    entered = Situation {
      ..before,
      original_plan: without(before.original_plan, not_in_original),
      revised_plan: without(before.revised_plan, not_in_revised),
      priorities: [],
      claims_closed_through: none,  // A closed claim for a service that's taken off is refused.
    }

    mentions =
      entered.invoices.map(each => each.service) + entered.sessions.map(each => each.service)
    unnamed = Service.all
      .map(each => Name(each.name))
      .filter(name => mentions.has(name))
      .filter(name => entered.original_plan.all(each => not each.services.has(name)))
      .filter(name => entered.revised_plan.all(each => not each.services.has(name)))
      .sorted_by(name => mentions.find(name) else panic("not mentioned"))
    expect report_on(entered, today).warnings()
      == unnamed.map(name => "Check the spelling: neither plan names \"{name}\"")
        + past_warning(entered, today)
  }
}

// The line that the report should have about sessions before today, if there are any.
fn past_warning(entered: Situation, today: Date) -> List<Text> {
  days = model.typed_out(entered).sessions.map(each => each.date).sorted()
  count = days.partition_point(each => each < today)
  if count == 0 { return [] }
  [
    "Check past sessions: {count} counted as held and unpaid, the first on {days[0]}. "
      + `Take out any that were paid or canceled (by "except" in a standing booking).`,
  ]
}

test "no session before today is counted without a word" (families: Families, days_later: Step) {
  for (before, first_asked) in families.with_repeats() {
    entered = Situation { ..before, invoices: [] }  // One that matched a booking would be refused.
    today = first_asked.plus_days(days_later) else panic("outside the calendar")
    expect report_on(entered, today)
        .warnings()
        .filter(line => not line.starts_with("Check the spelling"))
      == past_warning(entered, today)
  }
}

// How the report should write a day. It doesn't use the report's own helper.
fn written(on: Date) -> Text {
  weekdays = ["Mon", "Tue", "Wed", "Thu", "Fri", "Sat", "Sun"]
  "{weekdays[on.weekday() - 1]} {on}"
}

// How a booking's row should begin, up to what the family pays.
fn row_start(booking: Booking, today: Date) -> Text {
  booked = booking.session
  var row = written(booking.last_free_day)
  if today == booking.last_free_day { row.add(" (today)") }
  if today > booking.last_free_day { row.add(" (passed)") }
  row.add(" {written(booked.date)} {booked.provider} {booked.service}")
  if booked.essential { row.add(" (essential)") }
  "{row} {booked.price} {booking.family_paid}"
}

test "each booking is printed under its decision, in order, with its deadline and its cost" (
  families: Families,
) {
  titles = [(Decision.cancel, "Cancel"), (:pay_privately, "Pay privately"), (:keep, "Keep")]
  for (entered, today) in families.list() {
    for (decision, title) in titles {
      listed = reassess(entered, today).bookings
        .filter(each => each.decision == decision)
        .sorted_by(
          each => (if decision == :cancel { each.last_free_day } else { today }, each.session.date)
        )
      rows = report_on(entered, today).rows_under(title)
      expect rows.size == listed.size
      for at, booking in listed {
        expect "{rows[at]} ".starts_with("{row_start(booking, today)} ")
      }
    }
  }
}

test "each invoice is printed with who pays how much of it" (families: Families) {
  for (entered, today) in families.list() {
    rows = report_on(entered, today).rows_under("Paid invoices")
    expect rows.size == entered.invoices.size
    for at, each in reassess(entered, today).invoices {
      paid = each.invoice
      categories = model.all_categories(entered)
      var parts = List<Text>()
      for c, funded in each.funded {
        if funded > 0 { parts.push("{categories[c].name} {funded}") }
      }

      if each.family_paid > 0 {
        parts.push(
          if categories.any(one => model.may_pay(entered, one.name, paid.service, paid.date)) {
            if model.is_open(entered, paid.date) { "not enough left" } else { "claims are closed" }
          } else {
            "no category allows it"
          }
        )
      }

      cells = "{paid.number} {paid.date} {paid.provider} {paid.service} {paid.amount}"
      expect rows[at] == "{cells} {each.family_paid} {parts.join("; ")}".trim_end()
    }
  }
}

const make_together: Str = "Ask the funder to make the moves together."

// A printed change to a claim. A generated invoice's number is its position.
data Change { invoice: Int, amount: Money, out_of: Text? = none, into: Text? = none }

fn printed_changes(entered: Situation, today: Date) -> List<Change> {
  rows =
    report_on(entered, today).rows_under("Change these claims").filter(row => row != make_together)
  rows.map(row => {
    words = row.words().map(word => Text(word))
    invoice = words[0].to_int() else panic("not an invoice's number")
    amount = Money.read(words[4]) else panic("not an amount")
    match words[5..] {
      ["repay", "to", source] => Change { invoice, amount, out_of: source }
      ["move", "from", source, "to", target] => Change {
        invoice,
        amount,
        out_of: source,
        into: target,
      }
      ["claim", "from", target] => Change { invoice, amount, into: target }
      else => panic("not a change")
    }
  })
}

test "made in the order listed, no new claim takes a category over its limit" (families: Families) {
  for (entered, today) in families.list() {
    var drawn = Map<Text, Money>()
    for share in entered.invoices.flat_map(each => each.claimed) {
      drawn.get_or_insert(share.category, 0) += share.amount
    }

    for change in printed_changes(entered, today) {
      if change.out_of is some(name) { drawn[name] -= change.amount }
      if change.into is some(name) { drawn.get_or_insert(name, 0) += change.amount }
      if change.out_of is none {
        expect model.all_categories(entered)
          .all(each => (drawn.get(each.name) else 0) <= each.limit)
      }
    }

    answer = reassess(entered, today)
    for c, category in entered.categories() {
      expect (drawn.get(category.name) else 0) == answer.invoices.sum(each => each.funded[c])
    }
  }
}

test "repayments, moves and new claims are listed in turn, each in the order of entry" (
  families: Families,
) {
  for (entered, today) in families.list() {
    changes = printed_changes(entered, today)
    repayments = changes.filter(each => each.into is none)
    moves = changes.filter(each => each.out_of is not none and each.into is not none)
    new_claims = changes.filter(each => each.out_of is none)
    expect changes == repayments + moves + new_claims
    for kind in [repayments, moves, new_claims] {
      expect kind.map(each => each.invoice).is_sorted()
    }

    expect report_on(entered, today).rows_under("Change these claims")[changes.size..]
      == if moves.size >= 2 { [Text(make_together)] } else { List<Text>() }
  }
}
