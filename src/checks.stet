// Looks for the mistakes in a situation.
part of situation

// Fails with the first mistake that it finds. Without `today`, it can't tell whether
// `claims_closed_through` is in the past.
pub fn Situation.validate(self, today: Date? = none) fails Problem {
  claim if succeeds {
    @has_distinct_providers() and @counts_once(@single_sessions())
  }

  claim if succeeds { @has_paid_days_off() }
  claim if succeeds { @has_distinct_categories() }
  claim if succeeds { @is_within_year() }
  claim if succeeds {
    every each in @invoices { @allows_closed_claims(each) }
  }

  claim if succeeds { @counts_no_holiday() }

  // A family is only told of one mistake at a time, so it sees this order.
  check_category_names(@original_plan)
  check_category_names(@revised_plan)
  @check_provider_names()
  @check_entered_once()
  check_spelling(@category_names())
  @check_services()
  @check_claims()
  @check_sessions()
  @check_total()
  @check_not_invoiced()
  @check_holidays()
  @check_within_year()
  @check_revision_day()
  @check_closing_day(today)
  @check_closed_claims()
}

fn check_category_names(categories: [Category]) fails Problem {
  claim if succeeds { plan.has_distinct_names(categories) }

  if first_repeat(categories.map(each => each.name)) is some(name) { fail :repeated_category(name) }
}

fn Situation.check_provider_names(self) fails Problem {
  claim if succeeds { @has_distinct_providers() }

  names = @providers.map(each => each.name)
  if first_repeat(names) is some(name) { fail :repeated_provider(name) }
  check_spelling(names)
}

// An invoice that's entered twice would be claimed twice, however its number and provider are
// typed.
fn Situation.check_entered_once(self) fails Problem {
  var seen = Set<(Text, Text, Text, Date)>()
  for each in @invoices {
    key = (unicode.name_key(each.number), unicode.name_key(each.provider), each.service, each.date)
    if not seen.add(key) { fail :repeated_invoice(each.number) }
  }
}

// Each service has to be spelled one way, and each priority has to be one of them.
fn Situation.check_services(self) fails Problem {
  services = (@original_plan + @revised_plan).flat_map(each => each.services)
    + @invoices.map(each => each.service)
    + @sessions.map(each => each.service)
  check_spelling(services + @priorities)
  for service in @priorities {
    if not services.has(service) { fail :unknown_priority(service) }
  }
}

fn Situation.check_claims(self) fails Problem {
  names = @category_names()
  for invoice in @invoices {
    var unclaimed = invoice.amount
    for share in invoice.claimed {
      if not names.has(share.category) { fail :unknown_category(invoice.number, share.category) }
      if share.amount > unclaimed { fail :overclaimed(invoice.number) }
      unclaimed -= share.amount
    }
  }
}

fn Situation.check_sessions(self) fails Problem {
  claim if succeeds {
    @sessions.all(each => each.repeats is none or not each.separate)
  }

  for entry in @sessions {
    _ = @provider_of(entry)  // It has to be listed, even if every day is off.
    entry.check_repeats()
    for session in entry.single_sessions() { _ = @last_free_day(session) }
  }
}

// A day off that's mistyped would leave the real one counted, and `separate` would let every paid
// day count twice.
fn Session.check_repeats(self) fails Problem {
  claim if succeeds { @repeats is none or not @separate }

  repeats = @repeats else return
  if not (0 <= time.days_between(@date, repeats.until) <= max_span_days) {
    fail :until_out_of_range(@provider, @date)
  }

  for day in repeats.except {
    if not repeats.falls_on(@date, day) { fail :day_off_not_booked(@provider, @date, day) }
  }

  if @separate { fail :separate_repeats(@provider, @date) }
}

fn Situation.check_total(self) fails Problem {
  var total: Money = 0
  for each in @expenses() {
    total = total.checked_add(each.amount) else fail :total_too_large
  }
}

// A session that's left in the file after its invoice is entered would be paid for twice.
fn Situation.check_not_invoiced(self) fails Problem {
  claim succeeds == @counts_once(@single_sessions())
  claim if succeeds and @sessions.all(each => each.repeats is none or not each.separate) {
    @has_paid_days_off()
  }

  invoiced = @invoices.map(each => (each.date, each.service, unicode.name_key(each.provider)))
  for done, entry in @sessions {
    invariant every earlier in @sessions[..done] { @counts_once(earlier.single_sessions()) }

    for each in entry.single_sessions() {
      if each.separate { continue }
      at = invoiced.find((each.date, each.service, unicode.name_key(each.provider))) else continue
      fail entry.problem_on(each.date, :invoiced(@invoices[at].number))
    }
  }

  prove every entry in @sessions {
    every paid in @invoices {
      if entry.books(entry.on(paid.date)) { entry.single_sessions().has(entry.on(paid.date)) }
    }
  }
}

fn Situation.check_holidays(self) fails Problem {
  claim if succeeds { @counts_no_holiday() }

  for each in @providers {
    if each.counting != :business_days and not each.holidays.is_empty() {
      fail :holidays_need_business_days(each.name)
    }
  }
}

// Another year's plan may pay for a day outside this one, so it can't be counted as the family's.
fn Situation.check_within_year(self) fails Problem {
  claim succeeds == @is_within_year()

  for each in @invoices {
    if not @plan_year.has(each.date) { fail :invoice_outside_plan_year(each.number, each.date) }
  }

  for done, entry in @sessions {
    invariant every earlier in @sessions[..done] {
      earlier.single_sessions().all(each => @plan_year.starts <= each.date <= @plan_year.ends)
    }

    for each in entry.single_sessions() {
      if not @plan_year.has(each.date) { fail entry.problem_on(each.date, :outside_plan_year) }
    }
  }
}

fn Situation.check_revision_day(self) fails Problem {
  if not @plan_year.has(@first_revised_day()) { fail :revision_outside_plan_year }
}

fn Situation.check_closing_day(self, today: Date?) fails Problem {
  if today is some(day) and @is_closed(day) { fail :closing_not_before_today }
}

// A closed claim can't be moved or repaid, so no advice could mend one that breaks a plan's rules.
fn Situation.check_closed_claims(self) fails Problem {
  proved require @invoices.all(each => @plan_year.starts <= each.date)
  claim if succeeds {
    every each in @invoices { @allows_closed_claims(each) }
  }

  for invoice in @invoices {
    if not @is_closed(invoice.date) { continue }
    for share in invoice.claimed {
      is_allowed = @plan_on(invoice.date)
        .any(each => each.name == share.category and each.allows(invoice.service))
      if share.amount > 0 and not is_allowed {
        fail :closed_claim_not_allowed(invoice.number, share.category)
      }
    }
  }

  for each in @categories() {
    total = @closed_total(each.name)
    if total > each.limit { fail :closed_claims_over_limit(each.name, each.limit, total) }
  }
}

// Names are compared exactly, so "Speech" would go unfunded by a category that allows "speech".
fn check_spelling(names: [Name]) fails Problem {
  var spellings = Map<Text, Text>()
  for name in names {
    first = spellings.get_or_insert(unicode.name_key(name), name)
    if first != name { fail :spelled_two_ways(first, name) }
  }
}

fn Situation.category_names(self) -> List<Name> {
  (@original_plan + @revised_plan).map(each => each.name)
}

fn first_repeat<T: Key + Copy + Owned>(items: [T]) -> T? {
  claim if result is none {
    every i, one in items {
      every j, other in items { i == j or one != other }
    }
  }

  var seen = Set<T>()
  for item in items {
    if not seen.add(item) { return item }
  }

  none
}

// The rest are terms for claims. They never run.

// Whether no standing booking has a session for an invoice's provider, service and day.
pub spec fn Situation.has_paid_days_off(self) -> Bool {
  every entry in @sessions {
    every invoice in @invoices {
      if entry.repeats is some(repeats) and repeats.has_session_on(entry.date, invoice.date) {
        entry.service != invoice.service
          or unicode.name_key(entry.provider) != unicode.name_key(invoice.provider)
      }
    }
  }
}

// Whether the invoice seems to be for this very session.
pub spec fn Session.duplicates(self, invoice: Invoice) -> Bool {
  not @separate
    and @service == invoice.service
    and @date == invoice.date
    and unicode.name_key(@provider) == unicode.name_key(invoice.provider)
}

// The earlier name for `duplicates`, which is only here because a caller's claims may use it.
pub spec fn Session.would_repeat(self, invoice: Invoice) -> Bool { @duplicates(invoice) }

spec fn Situation.counts_once(self, sessions: [Session]) -> Bool {
  every session in sessions {
    every invoice in @invoices { not session.duplicates(invoice) }
  }
}

// Whether no provider has terms under which its holidays would be counted as days of notice.
internal spec fn Situation.counts_no_holiday(self) -> Bool {
  every each in @providers { each.holidays.is_empty() or each.counting == :business_days }
}

// Whether every invoice and every session is dated within the plan year.
pub spec fn Situation.is_within_year(self) -> Bool {
  @invoices.all(each => @plan_year.starts <= each.date <= @plan_year.ends)
    and @single_sessions().all(each => @plan_year.starts <= each.date <= @plan_year.ends)
}

// Whether the invoice's claims, if they're closed, are all on categories that may pay for it.
pub spec fn Situation.allows_closed_claims(self, invoice: Invoice) -> Bool {
  not @has_closed(invoice.date) or every share in invoice.claimed {
    share.amount == 0 or @lets_pay(share.category, invoice.service, invoice.date)
  }
}
