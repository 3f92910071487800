// Chooses which sessions go ahead, and funds them.
import time { Date }
import ./bottleneck { is_at_best, must_leave }
import ./ledger { Ledger }
import ./plan { Amount, Money }
import ./refit

// A session, with what matters in choosing whether it goes ahead.
pub data Candidate {
  expense: Size,  // Its position in the ledger.
  rank: Size,     // Its service's position among the family's priorities.
  date: Date,
  price: Amount,
  last_free_day: Date,
  fee: Amount,  // What canceling it today would cost.
  is_essential: Bool,
}

// Whether it goes ahead however little of it is funded.
pub fn Candidate.must_go_ahead(self) -> Bool { @is_essential or @fee >= @price }

// Whether the sessions are the ledger's last expenses, in the same order.
pub spec fn are_last_expenses(candidates: [Candidate], ledger: Ledger) -> Bool {
  every at, each in candidates { each.expense == ledger.expenses.size - candidates.size + at }
}

// Whether the invoices, and the sessions that don't go ahead, are funded as they were `before`.
pub spec fn only_funds_those_ahead(ledger: Ledger, before: Ledger, goes_ahead: [Bool]) -> Bool {
  first = ledger.expenses.size - goes_ahead.size
  ledger.funds_as_much_as(before) and every e in 0..ledger.expenses.size {
    (e >= first and goes_ahead[e - first]) or ledger.gap(e) == before.gap(e)
  }
}

// What the first `count` sessions cost the family.
pub spec fn total_cost(
  ledger: Ledger,
  candidates: [Candidate],
  goes_ahead: [Bool],
  count: Int,
) -> Money {
  range_list(0, count).sum(at => cost(ledger, candidates, goes_ahead, at))
}

pub spec fn cost(ledger: Ledger, candidates: [Candidate], goes_ahead: [Bool], at: Int) -> Money {
  each = candidates.get(at) else return 0
  if goes_ahead.get(at) == true { ledger.gap(each.expense) } else { each.fee }
}

// Whether each session that goes ahead by choice costs no more than canceling it would.
pub spec fn none_cheaper_to_cancel(
  ledger: Ledger,
  candidates: [Candidate],
  goes_ahead: [Bool],
) -> Bool {
  goes_ahead.size == candidates.size and every at, each in candidates {
    if goes_ahead[at] {
      each.is_essential or each.fee >= each.price or ledger.gap(each.expense) <= each.fee
    }
  }
}

// Whether going ahead would cost the family more than the fee plus `extra`, however money moved.
pub spec fn is_out_of_reach(ledger: Ledger, candidate: Candidate, extra: Money) -> Bool {
  must_leave(ledger, candidate.expense, candidate.fee + max(extra, 0) + 0.01)
}

// Whether each session that goes ahead has all the funding that it could.
pub spec fn are_at_best(ledger: Ledger, candidates: [Candidate], goes_ahead: [Bool]) -> Bool {
  goes_ahead.size == candidates.size and every at, each in candidates {
    if goes_ahead[at] { is_at_best(ledger, each.expense) }
  }
}

// The same, for just the sessions that must go ahead.
spec fn funds_those_that_must(ledger: Ledger, candidates: [Candidate]) -> Bool {
  every each in candidates {
    if each.must_go_ahead() { is_at_best(ledger, each.expense) }
  }
}

// Returns whether each session goes ahead. `allowance` is what's left of the private budget, and is
// negative if the family is over it already.
pub fn choose(edit ledger: Ledger, candidates: [Candidate], allowance: Money) -> List<Bool> {
  proved require are_last_expenses(candidates, ledger)
  claim only_funds_those_ahead(ledger, old ledger, result)
  claim result.size == candidates.size
  claim every at, each in candidates {
    if each.must_go_ahead() { result[at] }
  }

  claim total_cost(ledger, candidates, result, candidates.size) <= allowance
    or none_cheaper_to_cancel(ledger, candidates, result)

  claim are_at_best(ledger, candidates, result)
  claim every at, each in candidates {
    result[at]
      or is_out_of_reach(
        ledger,
        each,
        allowance - total_cost(ledger, candidates, result, candidates.size),
      )
  }

  // Within a service the earliest come first, which leaves the most time to cancel the rest.
  order = List<Size>
    .filled_by(candidates.size, at => at)
    .sorted_by(at => (candidates[at].rank, candidates[at].date))

  for turn, at in order {
    invariant only_funds_those_ahead(
      ledger,
      old ledger,
      candidates.map(each => each.must_go_ahead()),
    )
    invariant every done in order[..turn] {
      if candidates[done].must_go_ahead() { is_at_best(ledger, candidates[done].expense) }
    }

    if candidates[at].must_go_ahead() { refit.fund(edit ledger, candidates[at].expense) }
  }

  fee_order = order_for_fees(ledger, candidates, order, allowance)
  var goes_ahead = avoid_fees(edit ledger, candidates, fee_order)

  // Only now is it known what the family can't avoid paying, and so what it has to spare.
  var spare = left_of(allowance, ledger, candidates, goes_ahead)
  for turn, at in order {
    invariant are_at_best(ledger, candidates, goes_ahead)

    // Those that are left cost more than their fees, so going ahead never adds to what's spare.
    invariant every i, other in candidates {
      goes_ahead[i] or other.fee == 0 or is_out_of_reach(ledger, other, 0)
    }

    invariant every done in order[..turn] {
      goes_ahead[done] or is_out_of_reach(ledger, candidates[done], spare)
    }

    invariant spare == allowance - total_cost(ledger, candidates, goes_ahead, candidates.size)

    // Only what's spare is ever spent by choice, so a family that's over its budget has spent none.
    invariant spare >= 0 or none_cheaper_to_cancel(ledger, candidates, goes_ahead)

    spec ledger_before = ledger
    spec ahead_before = goes_ahead
    each = candidates[at]
    if goes_ahead[at] or not fund_if_affordable(edit ledger, each, extra: max(spare, 0)) {
      continue
    }

    prove ledger.funds_as_much_as(ledger_before) and ledger.gap(each.expense) >= each.fee
    goes_ahead[at] = true
    spare -= ledger.unfunded(each.expense) - each.fee
    proof sum_differs_at(
      range_list(0, candidates.size),
      at,
      i => cost(ledger, candidates, goes_ahead, i).units,
      i => cost(ledger_before, candidates, ahead_before, i).units,
    )
  }

  goes_ahead
}

// Funds each session that would cost a fee to cancel, if the family then pays no more for it than
// the fee. Returns which sessions go ahead so far, including those that must.
fn avoid_fees(edit ledger: Ledger, candidates: [Candidate], order: [Size]) -> List<Bool> {
  proved require are_last_expenses(candidates, ledger) and funds_those_that_must(ledger, candidates)
  proved require every at in 0..candidates.size { order.has(at) }
  claim only_funds_those_ahead(ledger, old ledger, result)
  claim are_at_best(ledger, candidates, result)
  claim none_cheaper_to_cancel(ledger, candidates, result)
  claim every at, each in candidates {
    result[at] or not each.must_go_ahead() and (each.fee == 0 or is_out_of_reach(ledger, each, 0))
  }

  var goes_ahead = candidates.map(each => each.must_go_ahead())
  for turn, at in order {
    invariant are_at_best(ledger, candidates, goes_ahead)
    invariant every done in order[..turn] {
      goes_ahead[done] or candidates[done].fee == 0 or is_out_of_reach(ledger, candidates[done], 0)
    }

    if goes_ahead[at] or candidates[at].fee == 0 { continue }
    if fund_if_affordable(edit ledger, candidates[at], extra: 0) { goes_ahead[at] = true }
  }

  goes_ahead
}

// Returns the order in which to avoid fees. That's the family's own, unless it would put the family
// over its budget with a session that's cheaper to cancel. Such sessions then lose their places,
// least important first. The year's cost falls each time, so this ends.
fn order_for_fees(
  ledger: Ledger,
  candidates: [Candidate],
  by_priority: [Size],
  allowance: Money,
) -> List<Size> {
  proved require are_last_expenses(candidates, ledger) and funds_those_that_must(ledger, candidates)
  proved require every at in 0..candidates.size { by_priority.has(at) }
  claim every at in 0..candidates.size { result.has(at) }

  var order = copy by_priority
  loop {
    invariant every at in 0..candidates.size { order.has(at) }

    var trial = ledger
    goes_ahead = avoid_fees(edit trial, candidates, order)
    if left_of(allowance, trial, candidates, goes_ahead) >= 0 { return order }

    chosen = by_priority.filter(at => goes_ahead[at] and not candidates[at].must_go_ahead())
    short = chosen.map(at => candidates[at].expense).filter(each => trial.unfunded(each) > 0)
    dropped = chosen.last_where(
      at => saved_without(trial, candidates[at].expense, short) > candidates[at].fee
    ) else return order
    order = order.filter(at => goes_ahead[at] and at != dropped)
      + by_priority.filter(at => not goes_ahead[at] or at == dropped)
  }
}

// How much less would be unfunded, if the expense were dropped and its funding went to `short`.
fn saved_without(ledger: Ledger, expense: Size, short: [Size]) -> Money {
  var trial = ledger
  for category, share in ledger.shares[expense] { trial.withdraw(expense, category, share) }

  var saved: Money = ledger.unfunded(expense)
  for other in short {
    if other == expense { continue }
    refit.fund(edit trial, other)
    saved += ledger.unfunded(other) - trial.unfunded(other)
  }

  saved
}

// What's left of the allowance, once the family has paid for each session or for canceling it.
fn left_of(allowance: Money, ledger: Ledger, candidates: [Candidate], goes_ahead: [Bool]) -> Money {
  claim result == allowance - total_cost(ledger, candidates, goes_ahead, candidates.size)

  var spare = allowance
  for at, each in candidates {
    invariant spare == allowance - total_cost(ledger, candidates, goes_ahead, at)

    spare -= if goes_ahead[at] { ledger.unfunded(each.expense) } else { each.fee }
  }

  spare
}

// Funds the session if the family would then pay at most `extra` more than it would to cancel.
// Otherwise it leaves the ledger as it was, and returns false.
fn fund_if_affordable(edit ledger: Ledger, candidate: Candidate, extra: Amount) -> Bool {
  claim ledger.only_adds_to(old ledger, candidate.expense)
  claim if result {
    ledger.gap(candidate.expense) - candidate.fee <= extra and is_at_best(ledger, candidate.expense)
  } else {
    ledger == old ledger and is_out_of_reach(ledger, candidate, extra)
  }

  var trial = ledger
  refit.fund(edit trial, candidate.expense)
  if trial.unfunded(candidate.expense) - candidate.fee > extra { return false }

  ledger = trial
  true
}
