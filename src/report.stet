// Writes a reassessment for the family to read, with what's most urgent first.
pub module

import printf
import time { Date }
import unicode
import zone
import ./explain { Payer, Reason }
import ./plan { Amount, Category, Money, named }
import ./reassess { Booking, Decision, Reassessment }
import ./situation { Situation }

type Report {
  situation: read Situation,
  answer: read Reassessment,
  categories: List<Category>,  // `situation.categories()`, which the `funded` amounts are for.
  today: Date,
}

pub fn text(situation: Situation, answer: Reassessment, today: Date) -> Text {
  report = Report { situation, answer, categories: situation.categories(), today }
  sections = [
    report.summary() + report.spelling_checks() + report.past_check(),
    report.cancellations(),
    report.going_ahead("Pay privately", :pay_privately),
    report.going_ahead("Keep", :keep),
    report.moves(),
    report.invoices(),
    report.limits(),
  ]
  sections.filter(each => not each.is_empty()).join("\n")
}

fn Report.summary(self) -> Text {
  paid = @answer.family_paid()
  budget = @situation.private_budget
  standing = if paid > budget { "{money(paid - budget)} over" } else { "within" }
  original = explain.shortfall(@situation, @situation.original_plan)
  revised = explain.revised_shortfall(@situation)
  """
    Support budget reassessed on {day(@today)}

    Unfunded if every session went ahead: {money(revised)} (under the original plan: {money(original)})
    You pay if you follow this advice: {money(paid)} ({standing} your private budget of {money(budget)})

    """
}

fn Report.spelling_checks(self) -> Text {
  var lines = ""
  for service in explain.unnamed_services(@situation) {
    lines.add(
      "Check the spelling: neither plan names \"{printf.replace_control_chars(service)}\"\n"
    )
  }

  lines
}

// The file can't tell whether a session that's past has since been paid or canceled.
fn Report.past_check(self) -> Text {
  past = @answer.bookings.map(each => each.session.date).filter(date => date < @today)
  first = past.min() else return ""
  "Check past sessions: {past.size} counted as held and unpaid, the first on {first}. "
    + "Take out any that were paid or canceled (by \"except\" in a standing booking).\n"
}

fn Report.cancellations(self) -> Text {
  rows = @bookings(:cancel)
    .sorted_by(each => each.last_free_day)
    .map(
      each => @booking_cells(each)
        + [money(each.family_paid), @reason(each.session.service, each.session.date)]
    )
  section("Cancel", "Last free day|Session|Provider|Service|>Price|>Fee today|Why", rows)
}

fn Report.going_ahead(self, title: Str, decision: Decision) -> Text {
  rows = @bookings(decision).map(
    each => @booking_cells(each)
      + @funding_cells(each.funded, each.family_paid, each.session.service, each.session.date)
  )
  section(title, "Last free day|Session|Provider|Service|>Price|>You pay|Funding", rows)
}

fn Report.moves(self) -> Text {
  changes = explain.claim_changes(@answer, @situation.revised_plan)
  rows: List<List<Text>> = changes.map(each => [
    each.invoice.number,
    "{each.invoice.date}",
    each.invoice.provider,
    each.invoice.service,
    money(each.move.amount),
    instruction(each.move.from, each.move.to),
  ])

  var listed = section("Change these claims", "Invoice|Date|Provider|Service|>Amount|To do", rows)
  if changes.count(each => each.move.kind() == :between_categories) >= 2 {
    listed.add("Ask the funder to make the moves together.\n")
  }

  listed
}

fn Report.invoices(self) -> Text {
  var rows = List<List<Text>>()
  for each in @answer.invoices {
    invoice = each.invoice
    cells: List<Text> = [
      invoice.number,
      "{invoice.date}",
      invoice.provider,
      invoice.service,
      money(invoice.amount),
    ]
    rows.push(cells + @funding_cells(each.funded, each.family_paid, invoice.service, invoice.date))
  }

  section("Paid invoices", "Invoice|Date|Provider|Service|>Amount|>You pay|Funding", rows)
}

fn Report.limits(self) -> Text {
  var rows = List<List<Text>>()
  for at, category in @situation.revised_plan {
    spent = @answer.spent(at)
    before = if named(@situation.original_plan, category.name) is some(was) {
      money(was.limit)
    } else {
      "-"
    }

    rows.push([
      category.name,
      before,
      money(category.limit),
      money(spent),
      money(category.limit - spent),
    ])
  }

  // These are shown even if the revision starts with the year, when they can't pay for anything.
  for category in @situation.only_in_original() {
    used = if @categories.find(category) is some(at) and @answer.spent(at) > 0 {
      money(@answer.spent(at))
    } else {
      "-"
    }

    rows.push([category.name, money(category.limit), "-", used, "-"])
  }

  section("Categories", "Category|>Original|>Revised|>Used|>Left", rows)
}

fn Report.bookings(self, decision: Decision) -> List<Booking> {
  @answer.bookings.filter(each => each.decision == decision).sorted_by(each => each.session.date)
}

fn Report.booking_cells(self, booking: Booking) -> List<Text> {
  session = booking.session
  last = booking.last_free_day
  urgency = if last < @today { " (passed)" } else if last == @today { " (today)" } else { "" }
  mark = if session.essential { " (essential)" } else { "" }
  [
    "{day(last)}{urgency}",
    day(session.date),
    session.provider,
    "{session.service}{mark}",
    money(session.price),
  ]
}

// What the family pays, and then what each category pays and why that isn't all.
fn Report.funding_cells(
  self,
  funded: [Amount],
  family_paid: Amount,
  service: Str,
  date: Date,
) -> List<Text> {
  var parts = List<Text>()
  for at, category in @categories {
    if funded[at] > 0 { parts.push("{category.name} {money(funded[at])}") }
  }

  if family_paid > 0 { parts.push(@reason(service, date)) }
  [money(family_paid), parts.join("; ")]
}

fn Report.reason(self, service: Str, date: Date) -> Text {
  wording(explain.reason_unfunded(@situation, service, date))
}

table wording(reason: Reason) -> Str {
  :outside_plan_year   => "outside the plan year"
  :service_not_allowed => "no category allows it"
  :claims_closed       => "claims are closed"
  :no_room_left        => "not enough left"
}

fn instruction(from: Payer, to: Payer) -> Text {
  match (from, to) {
    (:category(source), :category(target)) => "move from {source} to {target}"
    (:category(source), :family) => "repay to {source}"
    (:family, :category(target)) => "claim from {target}"
    (:family, :family) => panic("a move is between two payers")
  }
}

// A table under a title, or nothing if it has no rows. `headings` are separated by |, and a column
// whose heading begins with > is aligned to the right.
fn section(title: Str, headings: Str, rows: [List<Text>]) -> Text {
  if rows.is_empty() { return "" }

  columns = headings.split('|').list()
  alignments = columns.map(each => if each.starts_with(">") {
    unicode.Align.right
  } else {
    unicode.Align.left
  })

  header = columns.map(each => Text(each.trim_prefix(">")))
  "{title}\n" + unicode.format_table([header] + rows, alignments)
}

fn money(amount: Money) -> Text { amount.text().with_commas() }

fn day(date: Date) -> Text { zone.format("%a %Y-%m-%d", date.start_of_day()) }
