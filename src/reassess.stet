// The library's entry point, which fits a family's invoices and sessions into its revised plan.
pub module

import time { Date }
import ./bookings { Candidate }
import ./bottleneck { is_at_best, keeps_most }
import ./ledger { Ledger, share_at }
import ./opening
import ./plan { Amount, Category, Money, Name, Share }
import ./refit
import ./situation { Invoice, Problem, Session, Situation }

// The lists are in the order that the family entered them. An entry that repeats has a booking for
// each of its sessions, earliest first.
pub data Reassessment {
  invoices: List<InvoiceFunding>,
  bookings: List<Booking>,

  // Those of `Situation.categories` that come after the revised plan's.
  dropped: List<Category> = [],
}

// `funded` has an amount for each of `Situation.categories`.
pub data InvoiceFunding { invoice: Invoice, funded: List<Amount>, family_paid: Amount }

pub type Decision =
  | keep           // The plan pays all of it.
  | pay_privately  // It goes ahead, and the family pays some or all of it.
  | cancel

// `session` is for one day, and never repeats. If it's canceled, `family_paid` is the fee for doing
// that today.
pub data Booking {
  session: Session,
  decision: Decision,
  funded: List<Amount>,
  family_paid: Amount,
  last_free_day: Date,
}

// What a category pays in all, given its position in `funded`.
pub fn Reassessment.spent(self, category: Size) -> Money {
  @invoices.sum(each => each.funded[category]) + @bookings.sum(each => each.funded[category])
}

// What the family pays over the year, if it follows the advice.
pub fn Reassessment.family_paid(self) -> Money {
  claim result == @total_cost()

  @invoices.sum(each => each.family_paid) + @bookings.sum(each => each.family_paid)
}

pub spec fn Reassessment.total_cost(self) -> Money {
  @invoices.sum(each => each.family_paid) + @bookings.sum(each => each.family_paid)
}

// What `spent` gives, for any position.
spec fn Reassessment.paid_by(self, category: Int) -> Money {
  @invoices.sum(each => share_at(each.funded, category))
    + @bookings.sum(each => share_at(each.funded, category))
}

// Whether a category only pays more than was claimed from it when each earlier one that may pay has
// nothing left.
spec fn asks_in_order(
  funded: [Amount],
  claims: [Share],
  service: Name,
  date: Date,
  answer: Reassessment,
  situation: Situation,
) -> Bool {
  categories = situation.categories()
  every c, payer in categories {
    if share_at(funded, c) > plan.claimed_from(claims, payer.name) {
      every earlier, other in categories {
        if earlier < c and situation.lets_pay(other.name, service, date) {
          answer.paid_by(earlier) == other.limit
        }
      }
    }
  }
}

spec fn Reassessment.pays_in_order(self, situation: Situation) -> Bool {
  (every each in @invoices {
    paid = each.invoice
    asks_in_order(each.funded, paid.claimed, paid.service, paid.date, self, situation)
  })
    and every each in @bookings {
      asks_in_order(each.funded, [], each.session.service, each.session.date, self, situation)
    }
}

spec fn only_allowed(
  funded: [Amount],
  categories: [Category],
  situation: Situation,
  service: Name,
  date: Date,
) -> Bool {
  funded.size == categories.size and every c in 0..funded.size {
    if funded[c] > 0 { situation.lets_pay(categories[c].name, service, date) }
  }
}

// Whether each category pays just what was claimed from it, and the family pays the rest.
pub spec fn keeps_claims(funding: InvoiceFunding, categories: [Category]) -> Bool {
  claims = funding.invoice.claimed
  funding.family_paid == funding.invoice.amount - claims.sum(each => each.amount)
    and every c, each in categories {
      share_at(funding.funded, c) == plan.claimed_from(claims, each.name)
    }
}

// Whether `rival` leaves the family no more to pay than the answer does, on each invoice and on
// each session that goes ahead. A Ledger is any allocation that keeps to its plan's rules.
spec fn is_as_good(rival: Ledger, answer: Reassessment) -> Bool {
  (every at, each in answer.invoices { rival.gap(at) <= each.family_paid })
    and every at, each in answer.bookings {
      each.decision == :cancel or rival.gap(answer.invoices.size + at) <= each.family_paid
    }
}

// Whether `rival` saves the family nothing on those, and pays too little of each canceled session
// for the family to make up the rest from the fee that it would save and its `spare` budget.
spec fn is_no_better(rival: Ledger, answer: Reassessment, spare: Money) -> Bool {
  (every at, each in answer.invoices { rival.gap(at) >= each.family_paid })
    and every at, each in answer.bookings {
      gap = rival.gap(answer.invoices.size + at)
      if each.decision == :cancel {
        gap > each.family_paid + max(spare, 0)
      } else {
        gap >= each.family_paid
      }
    }
}

// How much more of the invoice's claim on the category stays there in `rival` than in the answer. A
// ledger leaves out closed claims, which stay in both.
spec fn more_kept(
  rival: Ledger,
  answer: Reassessment,
  situation: Situation,
  at: Int,
  c: Int,
) -> Money {
  each = answer.invoices.get(at) else return 0
  category = rival.categories.get(c) else return 0
  if situation.has_closed(each.invoice.date) { return 0 }

  claimed = plan.claimed_from(each.invoice.claimed, category.name)
  min(rival.share(at, c), claimed) - min(share_at(each.funded, c), claimed)
}

// Whether `rival` moves or repays some claim that the answer leaves, or else leaves no more of any.
spec fn saves_no_change(rival: Ledger, answer: Reassessment, situation: Situation) -> Bool {
  moves_no_other = every at in 0..answer.invoices.size {
    every c in 0..rival.categories.size { more_kept(rival, answer, situation, at, c) >= 0 }
  }

  not moves_no_other or every at in 0..answer.invoices.size {
    every c in 0..rival.categories.size { more_kept(rival, answer, situation, at, c) == 0 }
  }
}

pub fn reassess(situation: Situation, today: Date) -> Reassessment fails Problem {
  spec categories = situation.categories()

  // Every invoice is in the answer, and its funded and family-paid parts add up to it.
  claim if succeeds {
    result.invoices.size == situation.invoices.size and every at, each in result.invoices {
      each.invoice == situation.invoices[at]
        and each.funded.sum() + each.family_paid == each.invoice.amount
    }
  }

  // Every session is in the answer, and an essential one is never canceled. `single_sessions`
  // claims which those are.
  claim if succeeds {
    result.bookings.size == situation.single_sessions().size and every at, each in result.bookings {
      each.session == situation.single_sessions()[at]
        and not (each.session.essential and each.decision == :cancel)
    }
  }

  // No session is counted again beside its invoice.
  claim if succeeds {
    every each in result.bookings {
      every paid in result.invoices { not each.session.duplicates(paid.invoice) }
    }
  }

  // However a standing booking is marked, it has no session on a day that's been invoiced.
  claim if succeeds { situation.has_paid_days_off() }

  // A session that's kept costs the family nothing, and one to pay for privately costs something.
  // One that's canceled gets no funding, and costs less than its price.
  claim if succeeds {
    every each in result.bookings {
      match each.decision {
        :keep => each.funded.sum() == each.session.price and each.family_paid == 0
        :pay_privately =>
          each.funded.sum() + each.family_paid == each.session.price and each.family_paid > 0
        :cancel => each.funded.sum() == 0 and each.family_paid < each.session.price
      }
    }
  }

  // No category pays for a service that it didn't allow on the day of that service.
  claim if succeeds {
    result.invoices.all(
      each => only_allowed(
        each.funded, categories, situation, each.invoice.service, each.invoice.date,
      )
    )
      and result.bookings.all(
        each => only_allowed(
          each.funded, categories, situation, each.session.service, each.session.date,
        )
      )
  }

  // A caller who has just the revised plan can tell the categories from the answer.
  claim if succeeds { situation.revised_plan + result.dropped == categories }

  // A category can be told by its name, as the changes to claims need.
  claim if succeeds { plan.has_distinct_names(categories) }

  // Each category that could pay for some day is there to be asked.
  claim if succeeds { situation.is_covered_by(categories) }

  // No category pays more than its revised limit, or than its original one if it was dropped.
  claim if succeeds {
    every each in result.dropped { situation.original_plan.has(each) }
  }

  claim if succeeds {
    every c, category in categories {
      result.invoices.sum(each => share_at(each.funded, c))
          + result.bookings.sum(each => share_at(each.funded, c))
        <= category.limit
    }
  }

  // A closed invoice keeps exactly its claims, and a closed session gets no funding.
  claim if succeeds {
    every each in result.invoices {
      if situation.has_closed(each.invoice.date) { keeps_claims(each, categories) }
    }
  }

  claim if succeeds {
    every each in result.bookings {
      if situation.has_closed(each.session.date) { each.funded.sum() == 0 }
    }
  }

  // Nothing that's dated outside the plan year is counted.
  claim if succeeds {
    year = situation.plan_year
    result.invoices.all(each => year.starts <= each.invoice.date <= year.ends)
      and result.bookings.all(each => year.starts <= each.session.date <= year.ends)
  }

  // By the terms of the session's provider, canceling is free up to the day that's given and no
  // later. A canceled session costs what those terms charge today.
  claim if succeeds {
    every each in result.bookings {
      situation.terms(each.session) is some(terms)
        and terms.is_free_until(each.last_free_day, each.session.date)
        and if each.decision == :cancel {
          each.family_paid.units == terms.cents_due(each.session.price, each.session.date, today)
        }
    }
  }

  // No advice is given on terms whose holidays would be counted as days of notice.
  claim if succeeds {
    every each in situation.providers {
      each.holidays.is_empty() or each.counting == :business_days
    }
  }

  // If the family pays more than its private budget, its part of each session is no more than that
  // session's cancellation fee, unless it's essential.
  claim if succeeds and result.total_cost() > situation.private_budget {
    every each in result.bookings {
      each.session.essential
        or situation.terms(each.session) is some(terms)
          and each.family_paid.units
            <= terms.cents_due(each.session.price, each.session.date, today)
    }
  }

  // No way of moving open spending would help the family with one thing, without costing it on
  // another. `ledger_for` claims which ways those are.
  claim if succeeds {
    every rival: Ledger {
      if rival.has_inputs_of(opening.ledger_for(situation)) and is_as_good(rival, result) {
        is_no_better(rival, result, situation.private_budget - result.total_cost())
      }
    }
  }

  // No claim is moved or repaid if a cent more could have stayed, with nothing funded less and no
  // other claim moved.
  claim if succeeds {
    every rival: Ledger {
      if rival.has_inputs_of(opening.ledger_for(situation)) and is_as_good(rival, result) {
        saves_no_change(rival, result, situation)
      }
    }
  }

  // No category pays more of anything than was claimed from it, while one that's asked earlier may
  // pay and has money left.
  claim if succeeds { result.pays_in_order(situation) }

  situation.validate(today)
  sessions = situation.single_sessions()
  candidates = candidates_of(situation, sessions, today)
  listed = situation.categories()
  var ledger = opening.ledger_for(situation)
  goes_ahead = fund_year(edit ledger, situation, candidates)
  prove opening.is_ledger_for(ledger, situation, sessions, categories)

  answer = Reassessment {
    invoices: List.filled_by(
      situation.invoices.size,
      at => funding_of(ledger, situation, listed, at),
    ),
    bookings: List.filled_by(
      candidates.size,
      at => booking_of(ledger, sessions[at], candidates[at], goes_ahead[at]),
    ),
    dropped: situation.dropped_categories(),
  }

  prove answer.invoices.sum(each => each.family_paid)
    == range_list(0, situation.invoices.size).sum(e => ledger.gap(e))
  prove answer.bookings.sum(each => each.family_paid)
    == bookings.total_cost(ledger, candidates, goes_ahead, candidates.size)
  prove every rival: Ledger {
    if rival.has_inputs_of(ledger) and is_as_good(rival, answer) {
      is_no_better(rival, answer, situation.private_budget - answer.total_cost())
        and saves_no_change(rival, answer, situation)
    }
  } by {
    prove rival.funds_as_much_as(ledger)
    leaves_claims(ledger, rival, situation, answer)
  }

  prove every at, each in answer.bookings {
    each.funded == ledger.shares[situation.invoices.size + at]
  }

  prove every c, category in categories {
    category.limit - answer.paid_by(c) == ledger.categories[c].limit - ledger.spent[c]
  } by {
    leaves_same_room(ledger, situation, answer, c, category)
  }

  proof follows_order(ledger, situation, sessions, answer)

  answer
}

// A category pays its closed claims and what the ledger has it pay, so it has the ledger's room
// left.
proof fn leaves_same_room(
  ledger: Ledger,
  situation: Situation,
  answer: Reassessment,
  c: Int,
  category: Category,
) {
  require 0 <= c < ledger.categories.size and answer.invoices.size == situation.invoices.size
  require ledger.shares.size == answer.invoices.size + answer.bookings.size
  require ledger.categories[c].limit
    == category.limit - situation.invoices.sum(each => situation.closed_part(each, category.name))
  require every at, each in answer.invoices {
    share_at(each.funded, c)
      == share_at(ledger.shares[at], c)
        + situation.closed_part(situation.invoices[at], category.name)
  }

  require every at, each in answer.bookings {
    each.funded == ledger.shares[answer.invoices.size + at]
  }

  claim category.limit - answer.paid_by(c) == ledger.categories[c].limit - ledger.spent[c]

  count = answer.invoices.size
  prove ledger.shares == ledger.shares[..count] + answer.bookings.map(each => each.funded)
}

// The answer passes over no category, since the ledger doesn't and closed claims stay as they were.
proof fn follows_order(
  ledger: Ledger,
  situation: Situation,
  sessions: [Session],
  answer: Reassessment,
) {
  spec categories = situation.categories()

  require opening.is_ledger_for(ledger, situation, sessions, categories)
  require opening.has_open_claims(ledger, situation)
  require ledger.pays_in_order_before(ledger.categories.size)
  require answer.invoices.size == situation.invoices.size and answer.bookings.size == sessions.size
  require every c, category in categories {
    category.limit - answer.paid_by(c) == ledger.categories[c].limit - ledger.spent[c]
  }

  require every at, each in answer.invoices {
    each.invoice == situation.invoices[at]
      and if situation.has_closed(each.invoice.date) {
        keeps_claims(each, categories)
      } else {
        each.funded == ledger.shares[at]
      }
  }

  require every at, each in answer.bookings {
    each.session == sessions[at] and each.funded == ledger.shares[answer.invoices.size + at]
  }

  claim answer.pays_in_order(situation)
}

// The answer's open claims are the ledger's, so no rival keeps more of them.
proof fn leaves_claims(ledger: Ledger, rival: Ledger, situation: Situation, answer: Reassessment) {
  require rival.funds_as_much_as(ledger) and opening.has_open_claims(ledger, situation)
  require answer.invoices.size == situation.invoices.size <= ledger.expenses.size
  require every at, each in answer.invoices {
    each.invoice == situation.invoices[at]
      and (situation.has_closed(each.invoice.date) or each.funded == ledger.shares[at])
  }

  require every e in 0..situation.invoices.size {
    every c in 0..ledger.categories.size { keeps_most(ledger, e, c) }
  }

  claim saves_no_change(rival, answer, situation)

  prove every e in 0..ledger.expenses.size {
    every c in 0..ledger.categories.size {
      more_kept(rival, answer, situation, e, c) == rival.kept(e, c) - ledger.kept(e, c)
    }
  }
}

// What's left of the private budget, once the family has paid its part of the invoices.
spec fn allowance_in(ledger: Ledger, situation: Situation) -> Money {
  situation.private_budget - range_list(0, situation.invoices.size).sum(e => ledger.gap(e))
}

// Funds the invoices and then the sessions, and returns whether each session goes ahead.
fn fund_year(edit ledger: Ledger, situation: Situation, candidates: [Candidate]) -> List<Bool> {
  proved require ledger.expenses.size == situation.invoices.size + candidates.size
  proved require every at, each in candidates { each.expense == situation.invoices.size + at }
  claim ledger.has_inputs_of(old ledger) and result.size == candidates.size
  claim every at, each in candidates {
    result[at]
      or not each.must_go_ahead() and ledger.gap(each.expense) == (old ledger).gap(each.expense)
  }

  claim bookings.total_cost(ledger, candidates, result, candidates.size)
      <= allowance_in(ledger, situation)
    or bookings.none_cheaper_to_cancel(ledger, candidates, result)

  claim every e in 0..situation.invoices.size { is_at_best(ledger, e) }
  claim every e in 0..situation.invoices.size {
    every c in 0..ledger.categories.size { keeps_most(ledger, e, c) }
  }

  claim ledger.pays_in_order_before(ledger.categories.size)
  claim bookings.are_at_best(ledger, candidates, result)
  claim every at, each in candidates {
    result[at]
      or bookings.is_out_of_reach(
        ledger,
        each,
        allowance_in(ledger, situation)
          - bookings.total_cost(ledger, candidates, result, candidates.size),
      )
  }

  oldest_first = List<Size>
    .filled_by(situation.invoices.size, at => at)
    .sorted_by(at => situation.invoices[at].date)
  fund_invoices(edit ledger, oldest_first)
  prove every e in 0..situation.invoices.size { oldest_first.has(e) and is_at_best(ledger, e) }

  var allowance: Money = situation.private_budget
  for at in 0..situation.invoices.size {
    invariant allowance == situation.private_budget - range_list(0, at).sum(e => ledger.gap(e))

    allowance -= ledger.unfunded(at)
  }

  goes_ahead = bookings.choose(edit ledger, candidates, allowance)
  spec chosen = ledger
  refit.restore_claims(edit ledger, oldest_first)
  refit.prefer_earlier(edit ledger)
  prove allowance == allowance_in(ledger, situation)
  prove bookings.total_cost(ledger, candidates, goes_ahead, candidates.size)
    == bookings.total_cost(chosen, candidates, goes_ahead, candidates.size)
  goes_ahead
}

fn candidates_of(situation: Situation, sessions: [Session], today: Date) -> List<Candidate>
    fails Problem {
  proved require situation.has_distinct_providers()
  claim if succeeds {
    result.size == sessions.size and every at, each in result {
      each.expense == situation.invoices.size + at
        and each.price == sessions[at].price
        and each.is_essential == sessions[at].essential
    }
  }

  claim if succeeds {
    every at, session in sessions {
      situation.terms(session) is some(terms)
        and terms.is_free_until(result[at].last_free_day, session.date)
        and result[at].fee.units == terms.cents_due(session.price, session.date, today)
    }
  }

  var candidates = List<Candidate>()
  for at, session in sessions {
    candidates.push(Candidate {
      expense: situation.invoices.size + at,
      rank: situation.rank(session.service),
      date: session.date,
      price: session.price,
      last_free_day: situation.last_free_day(session),
      fee: situation.provider_of(session).fee(session.price, session.date, today),
      is_essential: session.essential,
    })
  }

  candidates
}

// Claims come first, so that the family doesn't repay one invoice only to claim another.
fn fund_invoices(edit ledger: Ledger, oldest_first: [Size]) {
  claim ledger.has_inputs_of(old ledger)
  claim every e in 0..ledger.expenses.size {
    oldest_first.has(e) or ledger.gap(e) == (old ledger).gap(e)
  }

  claim every e in oldest_first { is_at_best(ledger, e) }

  refit.fund_claims(edit ledger, oldest_first)
  for at in oldest_first { refit.fund(edit ledger, at) }
}

// The ledger leaves out closed claims, which stay just as they were entered.
fn funding_of(
  ledger: Ledger,
  situation: Situation,
  categories: [Category],
  at: Size,
) -> InvoiceFunding {
  proved require opening.is_ledger_for(ledger, situation, situation.single_sessions(), categories)
    and at < situation.invoices.size
  proved require plan.has_distinct_names(categories) and situation.is_covered_by(categories)
  proved require situation.allows_closed_claims(situation.invoices[at])
  proved require situation.plan_year.starts <= situation.invoices[at].date
  claim result.invoice == situation.invoices[at] and result.family_paid == ledger.gap(at)
  claim result.funded.sum() + result.family_paid == result.invoice.amount
  claim only_allowed(
    result.funded, categories, situation, result.invoice.service, result.invoice.date,
  )
  claim if situation.has_closed(result.invoice.date) { keeps_claims(result, categories) }
  claim situation.has_closed(result.invoice.date) or result.funded == ledger.shares[at]
  claim every c, each in categories {
    share_at(result.funded, c)
      == share_at(ledger.shares[at], c) + situation.closed_part(result.invoice, each.name)
  }

  invoice = situation.invoices[at]
  family_paid = ledger.unfunded(at)
  if not situation.is_closed(invoice.date) {
    return InvoiceFunding { invoice, funded: ledger.shares[at], family_paid }
  }

  prove every c in 0..categories.size { not ledger.is_allowed(at, c) and ledger.shares[at][c] == 0 }
  proof plan.claims_add_up(invoice.claimed, categories)
  InvoiceFunding {
    invoice,
    funded: categories.map(each => invoice.claimed_from(each.name)),
    family_paid,
  }
}

fn booking_of(ledger: Ledger, session: Session, candidate: Candidate, goes_ahead: Bool) -> Booking {
  unfunded = ledger.unfunded(candidate.expense)
  Booking {
    session,
    decision: if not goes_ahead { :cancel } else if unfunded == 0 { :keep } else { :pay_privately },
    funded: ledger.shares[candidate.expense],
    family_paid: if goes_ahead { unfunded } else { candidate.fee },
    last_free_day: candidate.last_free_day,
  }
}
