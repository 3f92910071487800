// All that a family enters, and the questions that can be asked of it. problems.stet has the
// mistakes that would spoil the advice, and checks.stet finds them.
pub module

part checks, problems

import json { Json }
import time { Date }
import unicode
import ./notice { Provider }
import ./plan { Amount, Category, Expense, Money, Name, PlanYear, Share, named }
import ./repeats { Repeats, max_span_days }

pub data Situation {
  plan_year: PlanYear,
  original_plan: List<Category>,
  revised_plan: List<Category>,
  providers: List<Provider> = [],
  invoices: List<Invoice> = [],
  sessions: List<Session> = [],
  priorities: List<Name> = [],  // Services, with the most important first.
  private_budget: Amount = 0,  // The most that the family wants to pay itself over the year.
  revision_starts: Date? = none,  // The revised plan's first day. By default it's the year's.
  claims_closed_through: Date? = none,  // The last day of service whose claims can't be changed.
}

pub Situation is Json

// A paid invoice for one service. `date` is the day of the service. Whatever hasn't been `claimed`
// from the plan was paid by the family.
pub data Invoice {
  number: Name,
  provider: Name,
  service: Name,
  date: Date,
  amount: Amount,
  claimed: List<Share> = [],
}

// A booked session that hasn't been paid for, or with `repeats` a standing booking of several.
pub data Session {
  provider: Name,
  service: Name,
  date: Date,
  price: Amount,  // For one session.
  essential: Bool = false,
  separate: Bool = false,  // It isn't the one on an invoice for the same provider, service and day.
  repeats: Repeats? = none,
}

// One session for each day that's booked, in order of entry and then of day. None of them repeats.
pub fn Situation.single_sessions(self) -> List<Session> {
  // A session is counted once for each entry that books it.
  claim every session: Session {
    result.count(each => each == session) == @sessions.count(entry => entry.books(session))
  }

  // None is counted for a day that's off, or after its booking has ended.
  claim every each in result {
    any entry in @sessions {
      each == entry.on(each.date) and match entry.repeats {
        some(repeats) => each.date <= repeats.until and not repeats.except.has(each.date)
        none => each.date == entry.date
      }
    }
  }

  // If nothing repeats, they're just as they were entered.
  claim if @sessions.all(each => each.repeats is none) { result == @sessions }

  @sessions.flat_map(each => each.single_sessions())
}

fn Session.single_sessions(self) -> List<Session> {
  claim every session: Session {
    result.count(each => each == session) == if @books(session) { 1 } else { 0 }
  }

  claim every i, one in result {
    every j, other in result {
      if i < j { one.date < other.date }
    }
  }

  repeats = @repeats else return [self]
  repeats.days(@date).map(date => Session { ..self, date, repeats: none })
}

pub fn Situation.first_revised_day(self) -> Date { @revision_starts else @plan_year.starts }

// The plan that says which categories may pay for a service on this day.
pub fn Situation.plan_on(self, date: Date) -> [Category] {
  if date < @first_revised_day() { @original_plan } else { @revised_plan }
}

// The original plan's categories that the revised plan doesn't have.
internal fn Situation.only_in_original(self) -> List<Category> {
  @original_plan.filter(each => named(@revised_plan, each.name) is none)
}

// Those categories, if the year has any days before the revision for them to pay for.
pub fn Situation.dropped_categories(self) -> List<Category> {
  claim every each in result { @original_plan.has(each) }
  claim if @has_distinct_categories() { plan.has_distinct_names(@revised_plan + result) }
  claim @is_covered_by(@revised_plan + result)

  if @first_revised_day() <= @plan_year.starts { return [] }
  @only_in_original()
}

// The categories that may pay, in the order that they're asked to, each with the limit that binds
// it. An answer's `funded` lists have an amount for each of these.
pub fn Situation.categories(self) -> List<Category> { @revised_plan + @dropped_categories() }

// Whether the funder takes no more changes for a service on this day.
pub fn Situation.is_closed(self, date: Date) -> Bool {
  @claims_closed_through is some(last) and date <= last
}

// What the category has paid in claims that are closed.
pub fn Situation.closed_total(self, category: Name) -> Amount {
  claim result == @invoices.sum(each => @closed_part(each, category))

  @invoices.sum(each => if @is_closed(each.date) { each.claimed_from(category) } else { 0 })
}

pub fn Situation.provider_of(self, session: Session) -> read Provider fails Problem {
  claim if succeeds and @has_distinct_providers() { @terms(session) == result }

  @providers.first_where(each => each.name == session.provider)
    else fail :unknown_provider(session.provider)
}

pub fn Situation.last_free_day(self, session: Session) -> Date fails Problem {
  @provider_of(session).last_free_day(session.date) else fail :notice_too_long(session.provider)
}

// The invoices, followed by the single sessions.
pub fn Situation.expenses(self) -> List<Expense> {
  claim result.size == @invoices.size + @single_sessions().size
  claim every at, each in @invoices { is_for(result[at], each.service, each.date, each.amount) }
  claim every at, each in @invoices { result[at].claimed == each.claimed }
  claim every at, each in @single_sessions() {
    is_for(result[@invoices.size + at], each.service, each.date, each.price)
      and result[@invoices.size + at].claimed.is_empty()
  }

  invoices = @invoices.map(each => Expense {
    service: each.service,
    date: each.date,
    amount: each.amount,
    claimed: each.claimed,
  })

  sessions = @single_sessions()
    .map(each => Expense { service: each.service, date: each.date, amount: each.price })

  invoices + sessions
}

// Lower is more important. Services that aren't among the priorities share the last place.
pub fn Situation.rank(self, service: Str) -> Size {
  @priorities.find_where(each => each == service) else @priorities.size
}

pub fn Invoice.claimed_from(self, category: Name) -> Amount { plan.total_on(@claimed, category) }

// The rest are terms for claims. They never run.

pub spec fn Situation.has_distinct_providers(self) -> Bool {
  every i, one in @providers {
    every j, other in @providers { i == j or one.name != other.name }
  }
}

pub spec fn Situation.has_distinct_categories(self) -> Bool {
  plan.has_distinct_names(@original_plan) and plan.has_distinct_names(@revised_plan)
}

// Whether the list names every category of each plan that's in force on some day of the year.
pub spec fn Situation.is_covered_by(self, categories: [Category]) -> Bool {
  (every one in @revised_plan {
    any each in categories { each.name == one.name }
  })
    and if @revision_starts is some(first) and first > @plan_year.starts {
      every one in @original_plan {
        any each in categories { each.name == one.name }
      }
    }
}

// Whether the plan that's in force on that day has a category of this name that allows the service.
pub spec fn Situation.lets_pay(self, name: Name, service: Name, date: Date) -> Bool {
  if @revision_starts is some(first) and date < first {
    any each in @original_plan { each.name == name and each.services.has(service) }
  } else {
    any each in @revised_plan { each.name == name and each.services.has(service) }
  }
}

pub spec fn Situation.has_closed(self, date: Date) -> Bool {
  match @claims_closed_through {
    some(last) => date <= last
    none => false
  }
}

// What the category has paid of the invoice, in claims that are closed.
pub spec fn Situation.closed_part(self, invoice: Invoice, name: Name) -> Money {
  if @has_closed(invoice.date) { plan.claimed_from(invoice.claimed, name) } else { 0 }
}

// The provider that the session names, if there's exactly one.
pub spec fn Situation.terms(self, session: Session) -> Provider? {
  named = @providers.filter(each => each.name == session.provider)
  if named.size == 1 { named[0] } else { none }
}

// What the entry's session on this day would be.
spec fn Session.on(self, day: Date) -> Session { Session { ..self, date: day, repeats: none } }

// Whether the session is one of this entry's.
spec fn Session.books(self, session: Session) -> Bool {
  session == @on(session.date) and match @repeats {
    some(repeats) => repeats.has_session_on(@date, session.date)
    none => session.date == @date
  }
}

spec fn is_for(expense: Expense, service: Str, date: Date, amount: Amount) -> Bool {
  expense.service == service and expense.date == date and expense.amount == amount
}
