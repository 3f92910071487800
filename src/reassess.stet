// The library's entry point, which fits a family's invoices and sessions into its revised plan.
// answer.stet has the types that it returns, promises.stet spells out its claims, and lemmas.stet
// helps to prove them.
pub module

part answer, lemmas, promises

import time { Date }
import ./bookings { Candidate }
import ./bottleneck { is_at_best, keeps_most }
import ./ledger { Ledger, share_at }
import ./opening
import ./plan { Amount, Category, Money, Name, Share }
import ./refit
import ./situation { Invoice, Problem, Session, Situation }

pub fn reassess(situation: Situation, today: Date) -> Reassessment fails Problem {
  spec categories = situation.categories()

  // Every invoice is in the answer, and its funded and family-paid parts add up to it.
  claim if succeeds {
    result.invoices.size == situation.invoices.size and every at, each in result.invoices {
      each.invoice == situation.invoices[at]
        and each.funded.sum() + each.family_paid == each.invoice.amount
    }
  }

  // Every session is in the answer, and an essential one is never canceled. `single_sessions`
  // claims which those are.
  claim if succeeds {
    result.bookings.size == situation.single_sessions().size and every at, each in result.bookings {
      each.session == situation.single_sessions()[at]
        and not (each.session.essential and each.decision == :cancel)
    }
  }

  // No session is counted again beside its invoice.
  claim if succeeds {
    every each in result.bookings {
      every paid in result.invoices { not each.session.duplicates(paid.invoice) }
    }
  }

  // However a standing booking is marked, it has no session on a day that's been invoiced.
  claim if succeeds { situation.has_paid_days_off() }

  // A session that's kept costs the family nothing, and one to pay for privately costs something.
  // One that's canceled gets no funding, and costs less than its price.
  claim if succeeds {
    every each in result.bookings {
      match each.decision {
        :keep => each.funded.sum() == each.session.price and each.family_paid == 0
        :pay_privately =>
          each.funded.sum() + each.family_paid == each.session.price and each.family_paid > 0
        :cancel => each.funded.sum() == 0 and each.family_paid < each.session.price
      }
    }
  }

  // No category pays for a service that it didn't allow on the day of that service.
  claim if succeeds {
    result.invoices.all(
      each => only_allowed(
        each.funded, categories, situation, each.invoice.service, each.invoice.date,
      )
    )
      and result.bookings.all(
        each => only_allowed(
          each.funded, categories, situation, each.session.service, each.session.date,
        )
      )
  }

  // A caller who has just the revised plan can tell the categories from the answer.
  claim if succeeds { situation.revised_plan + result.dropped == categories }

  // A category can be told by its name, as the changes to claims need.
  claim if succeeds { plan.has_distinct_names(categories) }

  // Each category that could pay for some day is there to be asked.
  claim if succeeds { situation.is_covered_by(categories) }

  // No category pays more than its revised limit, or than its original one if it was dropped.
  claim if succeeds {
    every each in result.dropped { situation.original_plan.has(each) }
  }

  claim if succeeds {
    every c, category in categories {
      result.invoices.sum(each => share_at(each.funded, c))
          + result.bookings.sum(each => share_at(each.funded, c))
        <= category.limit
    }
  }

  // A closed invoice keeps exactly its claims, and a closed session gets no funding.
  claim if succeeds {
    every each in result.invoices {
      if situation.has_closed(each.invoice.date) { keeps_claims(each, categories) }
    }
  }

  claim if succeeds {
    every each in result.bookings {
      if situation.has_closed(each.session.date) { each.funded.sum() == 0 }
    }
  }

  // Nothing that's dated outside the plan year is counted.
  claim if succeeds {
    year = situation.plan_year
    result.invoices.all(each => year.starts <= each.invoice.date <= year.ends)
      and result.bookings.all(each => year.starts <= each.session.date <= year.ends)
  }

  // By the terms of the session's provider, canceling is free up to the day that's given and no
  // later. A canceled session costs what those terms charge today.
  claim if succeeds {
    every each in result.bookings {
      situation.terms(each.session) is some(terms)
        and terms.is_free_until(each.last_free_day, each.session.date)
        and if each.decision == :cancel {
          each.family_paid.units == terms.cents_due(each.session.price, each.session.date, today)
        }
    }
  }

  // No advice is given on terms whose holidays would be counted as days of notice.
  claim if succeeds {
    every each in situation.providers {
      each.holidays.is_empty() or each.counting == :business_days
    }
  }

  // If the family pays more than its private budget, its part of each session is no more than that
  // session's cancellation fee, unless it's essential.
  claim if succeeds and result.total_cost() > situation.private_budget {
    every each in result.bookings {
      each.session.essential
        or situation.terms(each.session) is some(terms)
          and each.family_paid.units
            <= terms.cents_due(each.session.price, each.session.date, today)
    }
  }

  // No way of moving open spending would help the family with one thing, without costing it on
  // another. `ledger_for` claims which ways those are.
  claim if succeeds {
    every rival: Ledger {
      if rival.has_inputs_of(opening.ledger_for(situation)) and is_as_good(rival, result) {
        is_no_better(rival, result, situation.private_budget - result.total_cost())
      }
    }
  }

  // No claim is moved or repaid if a cent more could have stayed, with nothing funded less and no
  // other claim moved.
  claim if succeeds {
    every rival: Ledger {
      if rival.has_inputs_of(opening.ledger_for(situation)) and is_as_good(rival, result) {
        saves_no_change(rival, result, situation)
      }
    }
  }

  // No category pays more of anything than was claimed from it, while one that's asked earlier may
  // pay and has money left.
  claim if succeeds { result.pays_in_order(situation) }

  situation.validate(today)
  sessions = situation.single_sessions()
  candidates = candidates_of(situation, sessions, today)
  listed = situation.categories()
  var ledger = opening.ledger_for(situation)
  goes_ahead = fund_year(edit ledger, situation, candidates)
  prove opening.is_ledger_for(ledger, situation, sessions, categories)

  answer = Reassessment {
    invoices: List.filled_by(
      situation.invoices.size,
      at => funding_of(ledger, situation, listed, at),
    ),
    bookings: List.filled_by(
      candidates.size,
      at => booking_of(ledger, sessions[at], candidates[at], goes_ahead[at]),
    ),
    dropped: situation.dropped_categories(),
  }

  prove answer.invoices.sum(each => each.family_paid)
    == range_list(0, situation.invoices.size).sum(e => ledger.gap(e))
  prove answer.bookings.sum(each => each.family_paid)
    == bookings.total_cost(ledger, candidates, goes_ahead, candidates.size)
  prove every rival: Ledger {
    if rival.has_inputs_of(ledger) and is_as_good(rival, answer) {
      is_no_better(rival, answer, situation.private_budget - answer.total_cost())
        and saves_no_change(rival, answer, situation)
    }
  } by {
    prove rival.funds_as_much_as(ledger)
    leaves_claims(ledger, rival, situation, answer)
  }

  prove every at, each in answer.bookings {
    each.funded == ledger.shares[situation.invoices.size + at]
  }

  prove every c, category in categories {
    category.limit - answer.paid_by(c) == ledger.categories[c].limit - ledger.spent[c]
  } by {
    leaves_same_room(ledger, situation, answer, c, category)
  }

  proof follows_order(ledger, situation, sessions, answer)

  answer
}

// Funds the invoices and then the sessions, and returns whether each session goes ahead.
fn fund_year(edit ledger: Ledger, situation: Situation, candidates: [Candidate]) -> List<Bool> {
  proved require ledger.expenses.size == situation.invoices.size + candidates.size
  proved require every at, each in candidates { each.expense == situation.invoices.size + at }
  claim ledger.has_inputs_of(old ledger) and result.size == candidates.size
  claim every at, each in candidates {
    result[at]
      or not each.must_go_ahead() and ledger.gap(each.expense) == (old ledger).gap(each.expense)
  }

  claim bookings.total_cost(ledger, candidates, result, candidates.size)
      <= allowance_in(ledger, situation)
    or bookings.none_cheaper_to_cancel(ledger, candidates, result)

  claim every e in 0..situation.invoices.size { is_at_best(ledger, e) }
  claim every e in 0..situation.invoices.size {
    every c in 0..ledger.categories.size { keeps_most(ledger, e, c) }
  }

  claim ledger.pays_in_order_before(ledger.categories.size)
  claim bookings.are_at_best(ledger, candidates, result)
  claim every at, each in candidates {
    result[at]
      or bookings.is_out_of_reach(
        ledger,
        each,
        allowance_in(ledger, situation)
          - bookings.total_cost(ledger, candidates, result, candidates.size),
      )
  }

  oldest_first = List<Size>
    .filled_by(situation.invoices.size, at => at)
    .sorted_by(at => situation.invoices[at].date)
  fund_invoices(edit ledger, oldest_first)
  prove every e in 0..situation.invoices.size { oldest_first.has(e) and is_at_best(ledger, e) }

  var allowance: Money = situation.private_budget
  for at in 0..situation.invoices.size {
    invariant allowance == situation.private_budget - range_list(0, at).sum(e => ledger.gap(e))

    allowance -= ledger.unfunded(at)
  }

  goes_ahead = bookings.choose(edit ledger, candidates, allowance)
  spec chosen = ledger
  refit.restore_claims(edit ledger, oldest_first)
  refit.prefer_earlier(edit ledger)
  prove allowance == allowance_in(ledger, situation)
  prove bookings.total_cost(ledger, candidates, goes_ahead, candidates.size)
    == bookings.total_cost(chosen, candidates, goes_ahead, candidates.size)
  goes_ahead
}

// What's left of the private budget, once the family has paid its part of the invoices.
spec fn allowance_in(ledger: Ledger, situation: Situation) -> Money {
  situation.private_budget - range_list(0, situation.invoices.size).sum(e => ledger.gap(e))
}

// Claims come first, so that the family doesn't repay one invoice only to claim another.
fn fund_invoices(edit ledger: Ledger, oldest_first: [Size]) {
  claim ledger.has_inputs_of(old ledger)
  claim every e in 0..ledger.expenses.size {
    oldest_first.has(e) or ledger.gap(e) == (old ledger).gap(e)
  }

  claim every e in oldest_first { is_at_best(ledger, e) }

  refit.fund_claims(edit ledger, oldest_first)
  for at in oldest_first { refit.fund(edit ledger, at) }
}

fn candidates_of(situation: Situation, sessions: [Session], today: Date) -> List<Candidate>
    fails Problem {
  proved require situation.has_distinct_providers()
  claim if succeeds {
    result.size == sessions.size and every at, each in result {
      each.expense == situation.invoices.size + at
        and each.price == sessions[at].price
        and each.is_essential == sessions[at].essential
    }
  }

  claim if succeeds {
    every at, session in sessions {
      situation.terms(session) is some(terms)
        and terms.is_free_until(result[at].last_free_day, session.date)
        and result[at].fee.units == terms.cents_due(session.price, session.date, today)
    }
  }

  var candidates = List<Candidate>()
  for at, session in sessions {
    candidates.push(Candidate {
      expense: situation.invoices.size + at,
      rank: situation.rank(session.service),
      date: session.date,
      price: session.price,
      last_free_day: situation.last_free_day(session),
      fee: situation.provider_of(session).fee(session.price, session.date, today),
      is_essential: session.essential,
    })
  }

  candidates
}

// The ledger leaves out closed claims, which stay just as they were entered.
fn funding_of(
  ledger: Ledger,
  situation: Situation,
  categories: [Category],
  at: Size,
) -> InvoiceFunding {
  proved require opening.is_ledger_for(ledger, situation, situation.single_sessions(), categories)
    and at < situation.invoices.size
  proved require plan.has_distinct_names(categories) and situation.is_covered_by(categories)
  proved require situation.allows_closed_claims(situation.invoices[at])
  proved require situation.plan_year.starts <= situation.invoices[at].date
  claim result.invoice == situation.invoices[at] and result.family_paid == ledger.gap(at)
  claim result.funded.sum() + result.family_paid == result.invoice.amount
  claim only_allowed(
    result.funded, categories, situation, result.invoice.service, result.invoice.date,
  )
  claim if situation.has_closed(result.invoice.date) { keeps_claims(result, categories) }
  claim situation.has_closed(result.invoice.date) or result.funded == ledger.shares[at]
  claim every c, each in categories {
    share_at(result.funded, c)
      == share_at(ledger.shares[at], c) + situation.closed_part(result.invoice, each.name)
  }

  invoice = situation.invoices[at]
  family_paid = ledger.unfunded(at)
  if not situation.is_closed(invoice.date) {
    return InvoiceFunding { invoice, funded: ledger.shares[at], family_paid }
  }

  prove every c in 0..categories.size { not ledger.is_allowed(at, c) and ledger.shares[at][c] == 0 }
  proof plan.claims_add_up(invoice.claimed, categories)
  InvoiceFunding {
    invoice,
    funded: categories.map(each => invoice.claimed_from(each.name)),
    family_paid,
  }
}

fn booking_of(ledger: Ledger, session: Session, candidate: Candidate, goes_ahead: Bool) -> Booking {
  unfunded = ledger.unfunded(candidate.expense)
  Booking {
    session,
    decision: if not goes_ahead { :cancel } else if unfunded == 0 { :keep } else { :pay_privately },
    funded: ledger.shares[candidate.expense],
    family_paid: if goes_ahead { unfunded } else { candidate.fee },
    last_free_day: candidate.last_free_day,
  }
}
