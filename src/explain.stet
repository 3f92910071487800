// What the revision changes for the family, and why.
pub module

import time { Date }
import ./ledger { Ledger }
import ./plan { Amount, Category, Money, Name }
import ./reassess { InvoiceFunding, Reassessment }
import ./refit
import ./situation { Invoice, Situation }

pub type Payer = category(Name) | family

// Part of an invoice that one payer has paid, and that another should pay instead.
pub data Move { from: Payer, to: Payer, amount: Amount }

// These are in the order that they should be made, since each kind may make room for the next.
pub type MoveKind = repayment | between_categories | new_claim

pub data ClaimChange { invoice: Invoice, move: Move }

pub type Reason = outside_plan_year | service_not_allowed | no_room_left

pub fn Move.kind(self) -> MoveKind {
  if @to == :family {
    :repayment
  } else if @from == :family {
    :new_claim
  } else {
    :between_categories
  }
}

// Returns every invoice's moves: the repayments, then the moves between categories, then the new
// claims, each in the order that the invoices were entered. Moves between categories can depend on
// each other, so the funder should make those together.
pub fn claim_changes(answer: Reassessment, revised_plan: [Category]) -> List<ClaimChange> {
  var changes = List<ClaimChange>()
  for funding in answer.invoices {
    for move in moves(funding, revised_plan) {
      changes.push(ClaimChange { invoice: funding.invoice, move })
    }
  }

  changes.sorted_by(each => Int(each.move.kind()))
}

// Returns the moves that take an invoice from how it was paid to how it's now funded.
pub fn moves(funding: InvoiceFunding, revised_plan: [Category]) -> List<Move> {
  // How much more each payer pays now. These add up to nothing.
  var changes = Map<Payer, Money>()
  for share in funding.invoice.claimed {
    changes.get_or_insert(:category(share.category), 0) -= share.amount
  }

  for at, category in revised_plan {
    changes.get_or_insert(:category(category.name), 0) += funding.funded[at]
  }

  changes[:family] = funding.family_paid
    - (funding.invoice.amount - funding.invoice.claimed.sum(share => share.amount))

  var found = List<Move>()
  payers = changes.keys()
  for from in payers {
    for to in payers {
      amount = min(-changes[from], changes[to])
      if amount <= 0 { continue }
      found.push(Move { from, to, amount })
      changes[from] += amount
      changes[to] -= amount
    }
  }

  found
}

// Says why an invoice or a session that isn't fully funded wasn't.
pub fn reason_unfunded(situation: Situation, service: Str, date: Date) -> Reason {
  if not situation.plan_year.has(date) { return :outside_plan_year }
  if situation.revised_plan.any(category => category.allows(service)) {
    :no_room_left
  } else {
    :service_not_allowed
  }
}

// The services of invoices and then of sessions that neither plan names, each at its first mention.
// One may be misspelled, or may really be bought privately.
pub fn unnamed_services(situation: Situation) -> List<Name> {
  categories = situation.original_plan + situation.revised_plan
  Set.of(situation.expenses().map(each => each.service))
    .into_list()
    .filter(service => not categories.any(category => category.allows(service)))
}

// What a plan would leave unfunded at best, if every session went ahead.
pub fn shortfall(situation: Situation, categories: [Category]) -> Money {
  var ledger = Ledger.new(situation.plan_year, categories, situation.expenses())
  var total: Money = 0
  for at in 0..ledger.expenses.size {
    refit.fund(edit ledger, at)
    total += ledger.unfunded(at)
  }

  total
}
