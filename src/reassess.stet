// The library's entry point, which fits a family's invoices and sessions into its revised plan.
// answer.stet has the types that it returns, promises.stet spells out its claims, and lemmas.stet
// helps to prove them.
pub module

part answer, lemmas, promises

import time { Date }
import ./bookings { Candidate }
import ./bottleneck { is_at_best, no_more_can_stay }
import ./ledger { Ledger, share_at }
import ./opening
import ./plan { Amount, Category, Money, Name, PlanYear, Share }
import ./refit
import ./settle { settle }
import ./situation { Invoice, Problem, Session, Situation }

// Says who pays for each invoice and which sessions go ahead, or fails with the first mistake in
// the situation.
pub fn reassess(situation: Situation, today: Date) -> Reassessment fails Problem {
  // The three rules in SPEC.md.
  claim if succeeds {
    result.keeps_to_limits(situation.categories())
      and result.pays_only_what_is_allowed(situation, situation.categories())
  }

  claim if succeeds { result.cancels_nothing_essential() }
  claim if succeeds { result.invoices_add_up() }

  // What's counted.
  claim if succeeds {
    result.lists_every_entry(situation, situation.single_sessions())
  }

  claim if succeeds { result.lists_categories(situation, situation.categories()) }
  claim if succeeds {
    result.counts_no_paid_session() and situation.has_paid_days_off()
  }

  claim if succeeds { result.is_within(situation.plan_year) }

  // What the sessions cost.
  claim if succeeds { result.bookings_add_up() }
  claim if succeeds { result.follows_notice_terms(situation, today) }
  claim if succeeds { situation.counts_no_holiday() }
  claim if succeeds { result.respects_private_budget(situation, today) }

  // Where the plan's money goes. `ledger_for` claims which other ways of spending it there are.
  claim if succeeds {
    result.leaves_closed_days_alone(situation, situation.categories())
  }

  claim if succeeds {
    result.funds_all_it_can(situation, opening.ledger_for(situation))
  }

  claim if succeeds {
    result.moves_no_claim_needlessly(situation, opening.ledger_for(situation))
  }

  claim if succeeds { result.pays_in_order(situation, situation.categories()) }

  situation.validate(today)
  sessions = situation.single_sessions()
  candidates = candidates_of(situation, sessions, today)
  categories = situation.categories()
  var ledger = opening.ledger_for(situation)
  goes_ahead = fund_year(edit ledger, situation, candidates)
  prove opening.is_ledger_for(ledger, situation, sessions, categories)

  answer = Reassessment {
    invoices: List.filled_by(
      situation.invoices.size,
      at => funding_of(ledger, situation, categories, at),
    ),
    bookings: List.filled_by(
      candidates.size,
      at => booking_of(ledger, sessions[at], candidates[at], goes_ahead[at]),
    ),
    dropped: situation.dropped_categories(),
  }

  // The rest only proves the claims.
  prove answer.invoices.sum(each => each.family_paid)
    == range_list(0, situation.invoices.size).sum(e => ledger.gap(e))
  prove answer.bookings.sum(each => each.family_paid)
    == bookings.total_cost(ledger, candidates, goes_ahead, candidates.size)
  prove every rival: Ledger {
    if rival.has_inputs_of(ledger) and is_as_good(rival, answer) {
      is_no_better(rival, answer, situation.private_budget - answer.total_cost())
        and saves_no_change(rival, answer, situation)
    }
  } by {
    prove rival.funds_as_much_as(ledger)
    no_rival_saves_a_change(ledger, rival, situation, answer)
  }

  prove every at, each in answer.bookings {
    each.funded == ledger.shares[situation.invoices.size + at]
  }

  prove every at, each in answer.bookings {
    if situation.has_closed(each.session.date) { each.funded.sum() == 0 }
  } by {
    funds_no_closed_session(ledger, situation, sessions, categories, at)
  }

  prove every c, category in categories {
    category.limit - answer.paid_by(c) == ledger.categories[c].limit - ledger.spent[c]
  } by {
    leaves_same_room(ledger, situation, answer, c, category)
  }

  proof follows_order(ledger, situation, sessions, categories, answer)

  answer
}

// Funds the invoices and then the sessions, and returns whether each session goes ahead.
fn fund_year(edit ledger: Ledger, situation: Situation, candidates: [Candidate]) -> List<Bool> {
  proved require ledger.expenses.size == situation.invoices.size + candidates.size
  proved require every at, each in candidates { each.expense == situation.invoices.size + at }
  claim ledger.has_inputs_of(old ledger) and result.size == candidates.size
  claim every at, each in candidates {
    result[at]
      or not each.must_go_ahead() and ledger.gap(each.expense) == (old ledger).gap(each.expense)
  }

  claim bookings.total_cost(ledger, candidates, result, candidates.size)
      <= allowance_in(ledger, situation)
    or bookings.none_cheaper_to_cancel(ledger, candidates, result)

  claim every e in 0..situation.invoices.size { is_at_best(ledger, e) }
  claim every e in 0..situation.invoices.size {
    every c in 0..ledger.categories.size { no_more_can_stay(ledger, e, c) }
  }

  claim ledger.pays_in_order_before(ledger.categories.size)
  claim bookings.are_at_best(ledger, candidates, result)
  claim every at, each in candidates {
    result[at]
      or bookings.is_out_of_reach(
        ledger,
        each,
        allowance_in(ledger, situation)
          - bookings.total_cost(ledger, candidates, result, candidates.size),
      )
  }

  oldest_first = List<Size>
    .filled_by(situation.invoices.size, at => at)
    .sorted_by(at => situation.invoices[at].date)
  fund_invoices(edit ledger, oldest_first)
  prove every e in 0..situation.invoices.size { oldest_first.has(e) and is_at_best(ledger, e) }

  var allowance: Money = situation.private_budget
  for at in 0..situation.invoices.size {
    invariant allowance == situation.private_budget - range_list(0, at).sum(e => ledger.gap(e))

    allowance -= ledger.unfunded(at)
  }

  goes_ahead = bookings.choose(edit ledger, candidates, allowance)
  spec chosen = ledger
  settle(edit ledger, oldest_first)
  prove allowance == allowance_in(ledger, situation)
  prove bookings.total_cost(ledger, candidates, goes_ahead, candidates.size)
    == bookings.total_cost(chosen, candidates, goes_ahead, candidates.size)
  goes_ahead
}

// What's left of the private budget, once the family has paid its part of the invoices.
spec fn allowance_in(ledger: Ledger, situation: Situation) -> Money {
  situation.private_budget - range_list(0, situation.invoices.size).sum(e => ledger.gap(e))
}

// Claims come first, so that the family doesn't repay one invoice only to claim another.
fn fund_invoices(edit ledger: Ledger, oldest_first: [Size]) {
  claim ledger.has_inputs_of(old ledger)
  claim every e in 0..ledger.expenses.size {
    oldest_first.has(e) or ledger.gap(e) == (old ledger).gap(e)
  }

  claim every e in oldest_first { is_at_best(ledger, e) }

  refit.fund_claims(edit ledger, oldest_first)
  for at in oldest_first { refit.fund(edit ledger, at) }
}

fn candidates_of(situation: Situation, sessions: [Session], today: Date) -> List<Candidate>
    fails Problem {
  proved require situation.has_distinct_providers()
  claim if succeeds {
    result.size == sessions.size and every at, each in result {
      each.expense == situation.invoices.size + at
        and each.price == sessions[at].price
        and each.is_essential == sessions[at].essential
    }
  }

  claim if succeeds {
    every at, session in sessions {
      situation.terms(session) is some(terms)
        and terms.is_free_until(result[at].last_free_day, session.date)
        and result[at].fee.units == terms.cents_due(session.price, session.date, today)
    }
  }

  var candidates = List<Candidate>()
  for at, session in sessions {
    candidates.push(Candidate {
      expense: situation.invoices.size + at,
      rank: situation.rank(session.service),
      date: session.date,
      price: session.price,
      last_free_day: situation.last_free_day(session),
      fee: situation.provider_of(session).fee(session.price, session.date, today),
      is_essential: session.essential,
    })
  }

  candidates
}

// The ledger leaves out closed claims, which stay just as they were entered.
fn funding_of(
  ledger: Ledger,
  situation: Situation,
  categories: [Category],
  at: Size,
) -> InvoiceFunding {
  proved require opening.is_ledger_for(ledger, situation, situation.single_sessions(), categories)
    and at < situation.invoices.size
  proved require plan.has_distinct_names(categories) and situation.is_covered_by(categories)
  proved require situation.allows_closed_claims(situation.invoices[at])
  proved require situation.plan_year.starts <= situation.invoices[at].date
  claim result.invoice == situation.invoices[at] and result.family_paid == ledger.gap(at)
  claim result.funded.sum() + result.family_paid == result.invoice.amount
  claim only_allowed(
    result.funded, categories, situation, result.invoice.service, result.invoice.date,
  )
  claim if situation.has_closed(result.invoice.date) { is_funded_as_claimed(result, categories) }
  claim situation.has_closed(result.invoice.date) or result.funded == ledger.shares[at]
  claim every c, each in categories {
    share_at(result.funded, c)
      == share_at(ledger.shares[at], c) + situation.closed_part(result.invoice, each.name)
  }

  invoice = situation.invoices[at]
  family_paid = ledger.unfunded(at)
  if not situation.is_closed(invoice.date) {
    return InvoiceFunding { invoice, funded: ledger.shares[at], family_paid }
  }

  prove every c in 0..categories.size { not ledger.is_allowed(at, c) and ledger.shares[at][c] == 0 }
  proof plan.claims_add_up(invoice.claimed, categories)
  InvoiceFunding {
    invoice,
    funded: categories.map(each => invoice.claimed_from(each.name)),
    family_paid,
  }
}

fn booking_of(ledger: Ledger, session: Session, candidate: Candidate, goes_ahead: Bool) -> Booking {
  unfunded = ledger.unfunded(candidate.expense)
  Booking {
    session,
    decision: if not goes_ahead { :cancel } else if unfunded == 0 { :keep } else { :pay_privately },
    funded: ledger.shares[candidate.expense],
    family_paid: if goes_ahead { unfunded } else { candidate.fee },
    last_free_day: candidate.last_free_day,
  }
}
