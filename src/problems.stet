// The mistakes for which a situation is refused, and how each is put to the family.
part of situation

pub type Problem =
  | repeated_category(Text)
  | repeated_provider(Text)
  | repeated_invoice(Text)
  | already_invoiced(invoice: Text, date: Date)
  | booked_day_invoiced(invoice: Text, date: Date)
  | spelled_two_ways(Text, Text)
  | unknown_category(invoice: Text, category: Text)
  | unknown_provider(Text)
  | unknown_priority(Text)
  | overclaimed(invoice: Text)
  | until_out_of_range(provider: Text, first: Date)
  | day_off_not_booked(provider: Text, first: Date, day: Date)
  | separate_repeats(provider: Text, first: Date)
  | notice_too_long(provider: Text)
  | holidays_need_business_days(provider: Text)
  | total_too_large
  | invoice_outside_plan_year(invoice: Text, date: Date)
  | session_outside_plan_year(provider: Text, date: Date)
  | booked_day_outside_plan_year(provider: Text, date: Date)
  | revision_outside_plan_year
  | closing_not_before_today
  | closed_claim_not_allowed(invoice: Text, category: Text)
  | closed_claims_over_limit(category: Text, limit: Amount, total: Amount)

Problem is Shown {
  fn text(self) -> Text {
    match self {
      :repeated_category(name) => "a plan has two categories named \"{name}\""
      :repeated_provider(name) => "two providers are named \"{name}\""
      :repeated_invoice(number) => "invoice {number} is entered twice for the same service and day"
      :already_invoiced(invoice, date) => "invoice {invoice} matches a session on {date}; "
        + "remove the session, or mark it \"separate\": true"
      :booked_day_invoiced(invoice, date) =>
        "invoice {invoice} matches a standing booking on {date}; add that day to its \"except\", "
          + "and if it was a second session, enter it by itself with \"separate\": true"
      :spelled_two_ways(one, other) => "\"{one}\" is also spelled \"{other}\""
      :unknown_category(invoice, category) =>
        "invoice {invoice} was claimed from \"{category}\", which is in neither plan"
      :unknown_provider(name) => "a session is with \"{name}\", who isn't among the providers"
      :unknown_priority(name) =>
        "the priority \"{name}\" isn't a service in any plan, invoice or session"
      :overclaimed(invoice) => "more was claimed for invoice {invoice} than its amount"
      :until_out_of_range(provider, first) =>
        "the booking with \"{provider}\" from {first} needs an \"until\" that's 0 to "
          + "{max_span_days} days after that"
      :day_off_not_booked(provider, first, day) =>
        "the booking with \"{provider}\" from {first} has {day} in \"except\", "
          + "but doesn't fall on that day"
      :separate_repeats(provider, first) =>
        "the booking with \"{provider}\" from {first} repeats, so it can't be marked "
          + "\"separate\"; put the one day in its \"except\", and enter it by itself"
      :notice_too_long(provider) => "the notice for \"{provider}\" reaches back before the year 0"
      :holidays_need_business_days(provider) =>
        "\"{provider}\" lists holidays, which only apply with \"counting\": \"business_days\""
      :total_too_large => "the invoices and sessions come to too much to add up"
      :invoice_outside_plan_year(invoice, date) =>
        "invoice {invoice} is dated {date}, which is outside the plan year; "
          + "check the date or leave it out"
      :session_outside_plan_year(provider, date) =>
        "the session with \"{provider}\" on {date} is outside the plan year; "
          + "check the date or leave it out"
      :booked_day_outside_plan_year(provider, date) =>
        "the booking with \"{provider}\" has a session on {date}, which is outside the plan year; "
          + "check its \"date\" and \"until\""
      :revision_outside_plan_year => "\"revision_starts\" is outside the plan year"
      :closing_not_before_today => "\"claims_closed_through\" has to be before today"
      :closed_claim_not_allowed(invoice, category) =>
        "invoice {invoice} has a closed claim on \"{category}\", "
          + "which may not pay for that service on that day"
      :closed_claims_over_limit(category, limit, total) =>
        "the closed claims on \"{category}\" come to {total.text().with_commas()}, which is over "
          + "its limit of {limit.text().with_commas()}; a limit includes what's been spent"
    }
  }
}

// What can be wrong with one day of an entry in `sessions`.
type DayMistake = invoiced(invoice: Text) | outside_plan_year

// A standing booking has refusals of its own, since taking it out would lose its other days too.
fn Session.problem_on(self, day: Date, mistake: DayMistake) -> Problem {
  match (mistake, @repeats) {
    (:invoiced(invoice), none) => :already_invoiced(invoice, day)
    (:invoiced(invoice), some(_)) => :booked_day_invoiced(invoice, day)
    (:outside_plan_year, none) => :session_outside_plan_year(@provider, day)
    (:outside_plan_year, some(_)) => :booked_day_outside_plan_year(@provider, day)
  }
}
