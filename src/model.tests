// A slow, plain account of what a plan can fund and of the advice, which shares no code with the
// library.
import time { Date }
import ./notice { Provider }
import ./plan { Amount, Category, Expense, Money, Name, Share }
import ./situation { Invoice, Session, Situation }

// A small world, so that generated categories overlap and run out.
pub type Service = speech | physio | device | respite
pub type Step = Int where 0 <= it <= 8
pub data SmallCategory { limit: Step, allows: [Bool; 4] }

pub fn amount_of(steps: Step) -> Amount { Money.units(steps * 2505) }

pub fn categories_of(small: [SmallCategory]) -> List<Category> {
  List.filled_by(small.size, at => Category {
    name: "C{at}",
    limit: amount_of(small[at].limit),
    services: Service.all.filter(each => small[at].allows[Int(each)]).map(each => Name(each.name)),
  })
}

pub fn is_in_year(entered: Situation, day: Date) -> Bool {
  entered.plan_year.starts <= day <= entered.plan_year.ends
}

// Whether the plan that's in force on that day lets the category pay for the service.
pub fn may_pay(entered: Situation, category: Str, service: Name, day: Date) -> Bool {
  is_revised = day >= (entered.revision_starts else entered.plan_year.starts)
  in_force = if is_revised { entered.revised_plan[..] } else { entered.original_plan[..] }
  is_in_year(entered, day)
    and in_force.any(each => each.name == category and each.services.has(service))
}

// The revised plan's categories, and then those that it drops.
pub fn all_categories(entered: Situation) -> List<Category> {
  entered.revised_plan
    + entered.original_plan.filter(each => entered.revised_plan.all(kept => kept.name != each.name))
}

pub fn is_open(entered: Situation, day: Date) -> Bool {
  last = entered.claims_closed_through else return true
  day > last
}

pub fn closed_claims(entered: Situation) -> List<Share> {
  entered.invoices.filter(each => not is_open(entered, each.date)).flat_map(each => each.claimed)
}

// The categories, each with what the closed claims leave of its limit.
fn open_categories(entered: Situation) -> List<Category> {
  var categories = all_categories(entered)
  for share in closed_claims(entered) {
    for edit each in categories {
      if each.name == share.category { each.limit -= share.amount }
    }
  }

  categories
}

// The most that any allocation can fund of the expenses that are open. Pick any set of categories:
// no allocation funds more than their limits, plus the expenses that some other category may pay
// for. By the max-flow min-cut theorem, the best allocation meets the least of those bounds.
pub fn most_fundable(entered: Situation, categories: [Category], expenses: [Expense]) -> Money {
  // A set of categories has a bit for each.
  var payers = List.filled(expenses.size, 0)
  for e, each in expenses {
    if not is_open(entered, each.date) { continue }
    for c, category in categories {
      if may_pay(entered, category.name, each.service, each.date) { payers[e] += 1 << c }
    }
  }

  var least: Money = expenses.sum(each => each.amount)
  for set in 0..(1 << categories.size) {
    var bound: Money = 0
    for c, category in categories {
      if ((set >> c) & 1) == 1 { bound += category.limit }
    }

    for e, each in expenses {
      if (payers[e] & set) != payers[e] { bound += each.amount }
    }

    least = min(least, bound)
  }

  least
}

// Each day that the entry falls on, off or not, found by stepping from one to the next.
pub fn days_of(entry: Session) -> List<Date> {
  repeats = entry.repeats else return [entry.date]
  var days = List<Date>(), day = entry.date
  while day <= repeats.until {
    days.push(day)
    day = day.plus_days(7 * repeats.every_weeks) else break
  }

  days
}

// A single session for each of the entry's days that isn't off.
pub fn sessions_of(entry: Session) -> List<Session> {
  days_of(entry)
    .filter(day => not (entry.repeats is some(repeats) and repeats.except.has(day)))
    .map(day => Session { ..entry, date: day, repeats: none })
}

// What the family would have entered, if it had typed each session by hand. The rest of the model
// is for a situation in which nothing repeats.
pub fn typed_out(entered: Situation) -> Situation {
  Situation { ..entered, sessions: entered.sessions.flat_map(entry => sessions_of(entry)) }
}

// Whether both are for the same provider, service and day. Generated names are all ASCII.
pub fn is_match(invoice: Invoice, session: Session) -> Bool {
  invoice.provider.trim().equals_no_case_ascii(session.provider.trim())
    and invoice.service == session.service
    and invoice.date == session.date
}

fn terms(entered: Situation, session: Session) -> Provider {
  entered.providers.filter(each => each.name == session.provider)[0]
}

// Whether canceling on this day is free, by counting the days from it up to the session's.
pub fn is_free_to_cancel(entered: Situation, session: Session, day: Date) -> Bool {
  provider = terms(entered, session)
  notice = day.through(session.date).count(
    each => each != session.date
      and (provider.counting == :calendar_days
        or (each.weekday() < 6 and not provider.holidays.has(each)))
  )
  day <= session.date and (provider.late_fee_percent == 0 or notice >= provider.notice_days)
}

pub fn fee_on(entered: Situation, session: Session, day: Date) -> Money {
  if is_free_to_cancel(entered, session, day) { return 0 }
  if day > session.date { return session.price }
  Money.units((session.price.units * terms(entered, session).late_fee_percent + 50) / 100)
}

// What the family must pay for the invoices and these sessions, if the plan is used to the full.
pub fn least_unfunded(entered: Situation, sessions: [Int]) -> Money {
  var expenses = entered.invoices.map(each => Expense {
    service: each.service,
    date: each.date,
    amount: each.amount,
  })

  for at in sessions {
    each = entered.sessions[at]
    expenses.push(Expense { service: each.service, date: each.date, amount: each.price })
  }

  expenses.sum(each => each.amount)
    - closed_claims(entered).sum(each => each.amount)
    - most_fundable(entered, open_categories(entered), expenses)
}

// The least that the year can cost the family, if these sessions go ahead and the rest don't.
pub fn year_cost(entered: Situation, today: Date, ahead: [Int]) -> Money {
  var cost = least_unfunded(entered, ahead)
  for at, each in entered.sessions {
    if not ahead.has(at) { cost += fee_on(entered, each, today) }
  }

  cost
}

// The sessions that go ahead, in the order of funding that README.md gives.
pub fn sessions_ahead(entered: Situation, today: Date) -> List<Int> {
  sessions = entered.sessions
  fees = sessions.map(each => fee_on(entered, each, today))
  order = List
    .filled_by(sessions.size, at => at)
    .sorted_by(at => (entered.priorities.find(sessions[at].service) else 99, sessions[at].date, at))

  var ahead = order.filter(at => sessions[at].essential or fees[at] == sessions[at].price)
  loop {
    for at in order {
      if ahead.has(at) or fees[at] == 0 { continue }
      if year_cost(entered, today, ahead + [at]) <= year_cost(entered, today, ahead) {
        ahead.push(at)
      }
    }

    cost = year_cost(entered, today, ahead)
    if cost <= entered.private_budget { break }
    dropped = order.last_where(
      at => not sessions[at].essential
        and year_cost(entered, today, ahead.filter(other => other != at)) < cost
    ) else break
    ahead.retain(at => at != dropped)
  }

  for at in order {
    if ahead.has(at) { continue }
    most = max(year_cost(entered, today, ahead), entered.private_budget)
    if year_cost(entered, today, ahead + [at]) <= most { ahead.push(at) }
  }

  ahead
}

// What each session costs the family. One that goes ahead costs what it adds to those before it.
pub fn session_costs(entered: Situation, today: Date) -> List<Money> {
  ahead = sessions_ahead(entered, today)
  var costs = entered.sessions.map(each => fee_on(entered, each, today))
  for turn, at in ahead {
    costs[at] = least_unfunded(entered, ahead[..turn + 1]) - least_unfunded(entered, ahead[..turn])
  }

  costs
}

// What each invoice costs the family. Closed claims stand. The plan is then asked for the claims
// that still fit, then for the other claims, and then for the rest. Each part gets what it adds to
// the most that can be funded.
pub fn invoice_costs(entered: Situation) -> List<Money> {
  invoices = entered.invoices
  oldest_first = List
    .filled_by(invoices.size, at => at)
    .filter(at => is_open(entered, invoices[at].date))
    .sorted_by(at => (invoices[at].date, at))
  var fitting = List<Money>.filled(invoices.size, 0)
  for category in open_categories(entered) {
    var left: Money = category.limit
    for at in oldest_first {
      invoice = invoices[at]
      if not may_pay(entered, category.name, invoice.service, invoice.date) { continue }
      for share in invoice.claimed.filter(each => each.category == category.name) {
        fitting[at] += min(share.amount, left)
        left -= min(share.amount, left)
      }
    }
  }

  claimed = invoices.map(each => Money(each.claimed.sum(share => share.amount)))
  parts = oldest_first.map(at => (at, fitting[at]))
    + oldest_first.map(at => (at, claimed[at] - fitting[at]))
    + oldest_first.map(at => (at, invoices[at].amount - claimed[at]))

  var costs = invoices.map(each => Money(each.amount)), asked = List<Expense>(), funded: Money = 0
  for at, each in invoices {
    if not is_open(entered, each.date) { costs[at] -= claimed[at] }
  }

  for (at, amount) in parts {
    asked.push(Expense { service: invoices[at].service, date: invoices[at].date, amount })
    most = most_fundable(entered, open_categories(entered), asked)
    costs[at] -= most - funded
    funded = most
  }

  costs
}
