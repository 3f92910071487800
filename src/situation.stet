// All that a family enters, and the mistakes in it that would spoil the advice.
pub module

import json { Json }
import time { Date }
import unicode
import ./notice { Provider }
import ./plan { Amount, Category, Expense, Money, Name, PlanYear, Share, named }
import ./repeats { Repeats, max_span_days }

pub data Situation {
  plan_year: PlanYear,
  original_plan: List<Category>,
  revised_plan: List<Category>,
  providers: List<Provider> = [],
  invoices: List<Invoice> = [],
  sessions: List<Session> = [],
  priorities: List<Name> = [],  // Services, with the most important first.
  private_budget: Amount = 0,  // The most that the family wants to pay itself over the year.
  revision_starts: Date? = none,  // The revised plan's first day. By default it's the year's.
  claims_closed_through: Date? = none,  // The last day of service whose claims can't be changed.
}

pub Situation is Json

// A paid invoice for one service. `date` is the day of the service. Whatever hasn't been `claimed`
// from the plan was paid by the family.
pub data Invoice {
  number: Name,
  provider: Name,
  service: Name,
  date: Date,
  amount: Amount,
  claimed: List<Share> = [],
}

// A booked session that hasn't been paid for, or with `repeats` a standing booking of several.
pub data Session {
  provider: Name,
  service: Name,
  date: Date,
  price: Amount,  // For one session.
  essential: Bool = false,
  separate: Bool = false,  // It isn't the one on an invoice for the same provider, service and day.
  repeats: Repeats? = none,
}

pub type Problem =
  | repeated_category(Text)
  | repeated_provider(Text)
  | repeated_invoice(Text)
  | already_invoiced(invoice: Text, date: Date)
  | booked_day_invoiced(invoice: Text, date: Date)
  | spelled_two_ways(Text, Text)
  | unknown_category(invoice: Text, category: Text)
  | unknown_provider(Text)
  | unknown_priority(Text)
  | overclaimed(invoice: Text)
  | until_out_of_range(provider: Text, first: Date)
  | day_off_not_booked(provider: Text, first: Date, day: Date)
  | separate_repeats(provider: Text, first: Date)
  | notice_too_long(provider: Text)
  | holidays_need_business_days(provider: Text)
  | total_too_large
  | invoice_outside_plan_year(invoice: Text, date: Date)
  | session_outside_plan_year(provider: Text, date: Date)
  | booked_day_outside_plan_year(provider: Text, date: Date)
  | revision_outside_plan_year
  | closing_not_before_today
  | closed_claim_not_allowed(invoice: Text, category: Text)
  | closed_claims_over_limit(category: Text, limit: Amount, total: Amount)

Problem is Shown {
  fn text(self) -> Text {
    match self {
      :repeated_category(name) => "a plan has two categories named \"{name}\""
      :repeated_provider(name) => "two providers are named \"{name}\""
      :repeated_invoice(number) => "invoice {number} is entered twice for the same service and day"
      :already_invoiced(invoice, date) => "invoice {invoice} matches a session on {date}; "
        + "remove the session, or mark it \"separate\": true"
      :booked_day_invoiced(invoice, date) =>
        "invoice {invoice} matches a standing booking on {date}; add that day to its \"except\", "
          + "and if it was a second session, enter it by itself with \"separate\": true"
      :spelled_two_ways(one, other) => "\"{one}\" is also spelled \"{other}\""
      :unknown_category(invoice, category) =>
        "invoice {invoice} was claimed from \"{category}\", which is in neither plan"
      :unknown_provider(name) => "a session is with \"{name}\", who isn't among the providers"
      :unknown_priority(name) =>
        "the priority \"{name}\" isn't a service in any plan, invoice or session"
      :overclaimed(invoice) => "more was claimed for invoice {invoice} than its amount"
      :until_out_of_range(provider, first) =>
        "the booking with \"{provider}\" from {first} needs an \"until\" that's 0 to "
          + "{max_span_days} days after that"
      :day_off_not_booked(provider, first, day) =>
        "the booking with \"{provider}\" from {first} has {day} in \"except\", "
          + "but doesn't fall on that day"
      :separate_repeats(provider, first) =>
        "the booking with \"{provider}\" from {first} repeats, so it can't be marked "
          + "\"separate\"; put the one day in its \"except\", and enter it by itself"
      :notice_too_long(provider) => "the notice for \"{provider}\" reaches back before the year 0"
      :holidays_need_business_days(provider) =>
        "\"{provider}\" lists holidays, which only apply with \"counting\": \"business_days\""
      :total_too_large => "the invoices and sessions come to too much to add up"
      :invoice_outside_plan_year(invoice, date) =>
        "invoice {invoice} is dated {date}, which is outside the plan year; "
          + "check the date or leave it out"
      :session_outside_plan_year(provider, date) =>
        "the session with \"{provider}\" on {date} is outside the plan year; "
          + "check the date or leave it out"
      :booked_day_outside_plan_year(provider, date) =>
        "the booking with \"{provider}\" has a session on {date}, which is outside the plan year; "
          + "check its \"date\" and \"until\""
      :revision_outside_plan_year => "\"revision_starts\" is outside the plan year"
      :closing_not_before_today => "\"claims_closed_through\" has to be before today"
      :closed_claim_not_allowed(invoice, category) =>
        "invoice {invoice} has a closed claim on \"{category}\", "
          + "which may not pay for that service on that day"
      :closed_claims_over_limit(category, limit, total) =>
        "the closed claims on \"{category}\" come to {total.text().with_commas()}, which is over "
          + "its limit of {limit.text().with_commas()}; a limit includes what's been spent"
    }
  }
}

pub spec fn Situation.has_distinct_providers(self) -> Bool {
  every i, one in @providers {
    every j, other in @providers { i == j or one.name != other.name }
  }
}

// Whether the invoice seems to be for this very session.
pub spec fn Session.would_repeat(self, invoice: Invoice) -> Bool {
  not @separate
    and @service == invoice.service
    and @date == invoice.date
    and unicode.name_key(@provider) == unicode.name_key(invoice.provider)
}

// Whether no standing booking has a session for an invoice's provider, service and day.
pub spec fn Situation.has_paid_days_off(self) -> Bool {
  every entry in @sessions {
    every invoice in @invoices {
      if entry.repeats is some(repeats) and repeats.has_session_on(entry.date, invoice.date) {
        entry.service != invoice.service
          or unicode.name_key(entry.provider) != unicode.name_key(invoice.provider)
      }
    }
  }
}

spec fn Situation.counts_once(self, sessions: [Session]) -> Bool {
  every session in sessions {
    every invoice in @invoices { not session.would_repeat(invoice) }
  }
}

// What the entry's session on this day would be.
spec fn Session.on(self, day: Date) -> Session { Session { ..self, date: day, repeats: none } }

// Whether the session is one of this entry's.
spec fn Session.books(self, session: Session) -> Bool {
  session == @on(session.date) and match @repeats {
    some(repeats) => repeats.has_session_on(@date, session.date)
    none => session.date == @date
  }
}

// Whether the plan that's in force on that day has a category of this name that allows the service.
pub spec fn Situation.lets_pay(self, name: Name, service: Name, date: Date) -> Bool {
  if @revision_starts is some(first) and date < first {
    any each in @original_plan { each.name == name and each.services.has(service) }
  } else {
    any each in @revised_plan { each.name == name and each.services.has(service) }
  }
}

pub spec fn Situation.has_closed(self, date: Date) -> Bool {
  match @claims_closed_through {
    some(last) => date <= last
    none => false
  }
}

// What the category has paid of the invoice, in claims that are closed.
pub spec fn Situation.closed_part(self, invoice: Invoice, name: Name) -> Money {
  if @has_closed(invoice.date) { plan.claimed_from(invoice.claimed, name) } else { 0 }
}

// Whether the invoice's claims, if they're closed, are all on categories that may pay for it.
pub spec fn Situation.allows_closed_claims(self, invoice: Invoice) -> Bool {
  not @has_closed(invoice.date) or every share in invoice.claimed {
    share.amount == 0 or @lets_pay(share.category, invoice.service, invoice.date)
  }
}

// Whether every invoice and every session is dated within the plan year.
pub spec fn Situation.is_within_year(self) -> Bool {
  @invoices.all(each => @plan_year.starts <= each.date <= @plan_year.ends)
    and @single_sessions().all(each => @plan_year.starts <= each.date <= @plan_year.ends)
}

pub spec fn Situation.has_distinct_categories(self) -> Bool {
  plan.has_distinct_names(@original_plan) and plan.has_distinct_names(@revised_plan)
}

// Whether the list names every category of each plan that's in force on some day of the year.
pub spec fn Situation.is_covered_by(self, categories: [Category]) -> Bool {
  (every one in @revised_plan {
    any each in categories { each.name == one.name }
  })
    and if @revision_starts is some(first) and first > @plan_year.starts {
      every one in @original_plan {
        any each in categories { each.name == one.name }
      }
    }
}

// Fails with the first mistake that it finds. Without `today`, it can't tell whether
// `claims_closed_through` is in the past.
pub fn Situation.validate(self, today: Date? = none) fails Problem {
  claim if succeeds {
    @has_distinct_providers() and @counts_once(@single_sessions())
  }

  claim if succeeds { @has_paid_days_off() }
  claim if succeeds { @has_distinct_categories() }
  claim if succeeds { @is_within_year() }
  claim if succeeds {
    every each in @invoices { @allows_closed_claims(each) }
  }

  claim if succeeds {
    every each in @providers { each.holidays.is_empty() or each.counting == :business_days }
  }

  for categories in [@original_plan, @revised_plan] {
    if first_repeat(categories.map(each => each.name)) is some(name) {
      fail :repeated_category(name)
    }
  }

  provider_names = @providers.map(each => each.name)
  if first_repeat(provider_names) is some(name) { fail :repeated_provider(name) }
  check_spelling(provider_names)
  check_entered_once(@invoices)

  categories = @original_plan + @revised_plan
  category_names = categories.map(each => each.name)
  services = categories.flat_map(each => each.services)
    + @invoices.map(each => each.service)
    + @sessions.map(each => each.service)
  check_spelling(category_names)
  check_spelling(services + @priorities)
  for service in @priorities {
    if not services.has(service) { fail :unknown_priority(service) }
  }

  for invoice in @invoices { invoice.check_claims(category_names) }
  for done, entry in @sessions {
    invariant @sessions[..done].all(each => each.repeats is none or not each.separate)

    _ = @provider_of(entry)  // It has to be listed, even if every day is off.
    entry.check_repeats()
    for session in entry.single_sessions() { _ = @last_free_day(session) }
  }

  var total: Money = 0
  for each in @expenses() {
    total = total.checked_add(each.amount) else fail :total_too_large
  }

  @check_not_invoiced()
  for each in @providers {
    if each.counting != :business_days and not each.holidays.is_empty() {
      fail :holidays_need_business_days(each.name)
    }
  }

  @check_within_year()
  if not @plan_year.has(@first_revised_day()) { fail :revision_outside_plan_year }
  if today is some(day) and @is_closed(day) { fail :closing_not_before_today }
  @check_closed_claims()
}

// One session for each day that's booked, in order of entry and then of day. None of them repeats.
pub fn Situation.single_sessions(self) -> List<Session> {
  // A session is counted once for each entry that books it.
  claim every session: Session {
    result.count(each => each == session) == @sessions.count(entry => entry.books(session))
  }

  // None is counted for a day that's off, or after its booking has ended.
  claim every each in result {
    any entry in @sessions {
      each == entry.on(each.date) and match entry.repeats {
        some(repeats) => each.date <= repeats.until and not repeats.except.has(each.date)
        none => each.date == entry.date
      }
    }
  }

  // If nothing repeats, they're just as they were entered.
  claim if @sessions.all(each => each.repeats is none) { result == @sessions }

  @sessions.flat_map(each => each.single_sessions())
}

fn Session.single_sessions(self) -> List<Session> {
  claim every session: Session {
    result.count(each => each == session) == if @books(session) { 1 } else { 0 }
  }

  claim every i, one in result {
    every j, other in result {
      if i < j { one.date < other.date }
    }
  }

  repeats = @repeats else return [self]
  repeats.days(@date).map(date => Session { ..self, date, repeats: none })
}

pub fn Situation.first_revised_day(self) -> Date { @revision_starts else @plan_year.starts }

// The plan that says which categories may pay for a service on this day.
pub fn Situation.plan_on(self, date: Date) -> [Category] {
  if date < @first_revised_day() { @original_plan } else { @revised_plan }
}

// The original plan's categories that the revised plan doesn't have.
internal fn Situation.only_in_original(self) -> List<Category> {
  @original_plan.filter(each => named(@revised_plan, each.name) is none)
}

// Those categories, if the year has any days before the revision for them to pay for.
pub fn Situation.dropped_categories(self) -> List<Category> {
  claim every each in result { @original_plan.has(each) }
  claim if @has_distinct_categories() { plan.has_distinct_names(@revised_plan + result) }
  claim @is_covered_by(@revised_plan + result)

  if @first_revised_day() <= @plan_year.starts { return [] }
  @only_in_original()
}

// The categories that may pay, in the order that they're asked to, each with the limit that binds
// it. An answer's `funded` lists have an amount for each of these.
pub fn Situation.categories(self) -> List<Category> { @revised_plan + @dropped_categories() }

// Whether the funder takes no more changes for a service on this day.
pub fn Situation.is_closed(self, date: Date) -> Bool {
  @claims_closed_through is some(last) and date <= last
}

// What the category has paid in claims that are closed.
pub fn Situation.closed_total(self, category: Name) -> Amount {
  claim result == @invoices.sum(each => @closed_part(each, category))

  @invoices.sum(each => if @is_closed(each.date) { each.claimed_from(category) } else { 0 })
}

// The provider that the session names, if there's exactly one.
pub spec fn Situation.terms(self, session: Session) -> Provider? {
  named = @providers.filter(each => each.name == session.provider)
  if named.size == 1 { named[0] } else { none }
}

pub fn Situation.provider_of(self, session: Session) -> read Provider fails Problem {
  claim if succeeds and @has_distinct_providers() { @terms(session) == result }

  @providers.first_where(each => each.name == session.provider)
    else fail :unknown_provider(session.provider)
}

pub fn Situation.last_free_day(self, session: Session) -> Date fails Problem {
  @provider_of(session).last_free_day(session.date) else fail :notice_too_long(session.provider)
}

spec fn is_for(expense: Expense, service: Str, date: Date, amount: Amount) -> Bool {
  expense.service == service and expense.date == date and expense.amount == amount
}

// The invoices, followed by the single sessions.
pub fn Situation.expenses(self) -> List<Expense> {
  claim result.size == @invoices.size + @single_sessions().size
  claim every at, each in @invoices { is_for(result[at], each.service, each.date, each.amount) }
  claim every at, each in @invoices { result[at].claimed == each.claimed }
  claim every at, each in @single_sessions() {
    is_for(result[@invoices.size + at], each.service, each.date, each.price)
      and result[@invoices.size + at].claimed.is_empty()
  }

  invoices = @invoices.map(each => Expense {
    service: each.service,
    date: each.date,
    amount: each.amount,
    claimed: each.claimed,
  })

  sessions = @single_sessions()
    .map(each => Expense { service: each.service, date: each.date, amount: each.price })

  invoices + sessions
}

// Lower is more important. Services that aren't among the priorities share the last place.
pub fn Situation.rank(self, service: Str) -> Size {
  @priorities.find_where(each => each == service) else @priorities.size
}

pub fn Invoice.claimed_from(self, category: Name) -> Amount { plan.total_on(@claimed, category) }

fn Invoice.check_claims(self, category_names: [Name]) fails Problem {
  var unclaimed = @amount
  for share in @claimed {
    if not category_names.has(share.category) { fail :unknown_category(@number, share.category) }
    if share.amount > unclaimed { fail :overclaimed(@number) }
    unclaimed -= share.amount
  }
}

// A day off that's mistyped would leave the real one counted, and `separate` would let every paid
// day count twice.
fn Session.check_repeats(self) fails Problem {
  claim if succeeds { @repeats is none or not @separate }

  repeats = @repeats else return
  if not (0 <= time.days_between(@date, repeats.until) <= max_span_days) {
    fail :until_out_of_range(@provider, @date)
  }

  for day in repeats.except {
    if not repeats.falls_on(@date, day) { fail :day_off_not_booked(@provider, @date, day) }
  }

  if @separate { fail :separate_repeats(@provider, @date) }
}

// An invoice that's entered twice would be claimed twice, however its number and provider are
// typed.
fn check_entered_once(invoices: [Invoice]) fails Problem {
  var seen = Set<(Text, Text, Text, Date)>()
  for each in invoices {
    key = (unicode.name_key(each.number), unicode.name_key(each.provider), each.service, each.date)
    if not seen.add(key) { fail :repeated_invoice(each.number) }
  }
}

// A session that's left in the file after its invoice is entered would be paid for twice.
fn Situation.check_not_invoiced(self) fails Problem {
  claim succeeds == @counts_once(@single_sessions())
  claim if succeeds and @sessions.all(each => each.repeats is none or not each.separate) {
    @has_paid_days_off()
  }

  invoiced = @invoices.map(each => (each.date, each.service, unicode.name_key(each.provider)))
  for done, entry in @sessions {
    invariant every earlier in @sessions[..done] { @counts_once(earlier.single_sessions()) }

    for each in entry.single_sessions() {
      if each.separate { continue }
      at = invoiced.find((each.date, each.service, unicode.name_key(each.provider))) else continue
      if entry.repeats is none { fail :already_invoiced(@invoices[at].number, each.date) }
      fail :booked_day_invoiced(@invoices[at].number, each.date)
    }
  }

  prove every entry in @sessions {
    every paid in @invoices {
      if entry.books(entry.on(paid.date)) { entry.single_sessions().has(entry.on(paid.date)) }
    }
  }
}

// Another year's plan may pay for a day outside this one, so it can't be counted as the family's.
fn Situation.check_within_year(self) fails Problem {
  claim succeeds == @is_within_year()

  for each in @invoices {
    if not @plan_year.has(each.date) { fail :invoice_outside_plan_year(each.number, each.date) }
  }

  for done, entry in @sessions {
    invariant every earlier in @sessions[..done] {
      earlier.single_sessions().all(each => @plan_year.starts <= each.date <= @plan_year.ends)
    }

    for each in entry.single_sessions() {
      if @plan_year.has(each.date) { continue }
      if entry.repeats is none { fail :session_outside_plan_year(each.provider, each.date) }
      fail :booked_day_outside_plan_year(each.provider, each.date)
    }
  }
}

// A closed claim can't be moved or repaid, so no advice could mend one that breaks a plan's rules.
fn Situation.check_closed_claims(self) fails Problem {
  proved require @invoices.all(each => @plan_year.starts <= each.date)
  claim if succeeds {
    every each in @invoices { @allows_closed_claims(each) }
  }

  for invoice in @invoices {
    if not @is_closed(invoice.date) { continue }
    for share in invoice.claimed {
      is_allowed = @plan_on(invoice.date)
        .any(each => each.name == share.category and each.allows(invoice.service))
      if share.amount > 0 and not is_allowed {
        fail :closed_claim_not_allowed(invoice.number, share.category)
      }
    }
  }

  for each in @categories() {
    total = @closed_total(each.name)
    if total > each.limit { fail :closed_claims_over_limit(each.name, each.limit, total) }
  }
}

// Names are compared exactly, so "Speech" would go unfunded by a category that allows "speech".
fn check_spelling(names: [Name]) fails Problem {
  var spellings = Map<Text, Text>()
  for name in names {
    first = spellings.get_or_insert(unicode.name_key(name), name)
    if first != name { fail :spelled_two_ways(first, name) }
  }
}

fn first_repeat<T: Key + Copy + Owned>(items: [T]) -> T? {
  claim if result is none {
    every i, one in items {
      every j, other in items { i == j or one != other }
    }
  }

  var seen = Set<T>()
  for item in items {
    if not seen.add(item) { return item }
  }

  none
}
