// What the revision changes for the family, and why.
pub module

import time { Date }
import ./ledger { Ledger, share_at }
import ./opening
import ./plan { Amount, Category, Money, Name, claimed_from, has_distinct_names }
import ./reassess { InvoiceFunding, Reassessment, is_funded_as_claimed, reassess }
import ./refit
import ./situation { Invoice, Situation }

pub type Payer = category(Name) | family

// Part of an invoice that one payer has paid, and that another should pay instead.
pub data Move { from: Payer, to: Payer, amount: Amount }

// These are in the order that they should be made, since each kind may make room for the next.
pub type MoveKind = repayment | between_categories | new_claim

pub data ClaimChange { invoice: Invoice, move: Move }

// Only a caller's own date can be `outside_plan_year`, since `reassess` refuses such an entry.
pub type Reason = outside_plan_year | service_not_allowed | claims_closed | no_room_left

pub fn Move.kind(self) -> MoveKind {
  if @to == :family {
    :repayment
  } else if @from == :family {
    :new_claim
  } else {
    :between_categories
  }
}

// How much more the payer pays after the move.
spec fn Move.added_to(self, payer: Payer) -> Money {
  (if @to == payer { @amount } else { 0 }) - (if @from == payer { @amount } else { 0 })
}

// Whether the invoice is shared out exactly, among the family and categories with different names.
spec fn adds_up(funding: InvoiceFunding, categories: [Category]) -> Bool {
  has_distinct_names(categories)
    and funding.funded.size == categories.size
    and funding.funded.sum() + funding.family_paid == funding.invoice.amount
}

// What the category has paid, once these changes have been made.
spec fn drawn_from(name: Name, invoices: [InvoiceFunding], made: [ClaimChange]) -> Money {
  invoices.sum(each => claimed_from(each.invoice.claimed, name))
    + made.sum(each => each.move.added_to(:category(name)))
}

// Returns every invoice's moves: the repayments, then the moves between categories, then the new
// claims, each in the order that the invoices were entered. Moves between categories can depend on
// each other, so the funder should make those together.
pub fn claim_changes(answer: Reassessment, revised_plan: [Category]) -> List<ClaimChange> {
  spec categories = revised_plan + answer.dropped

  // Once they're all made, each category has paid what the answer gives it.
  claim if answer.invoices.all(each => adds_up(each, categories)) {
    every c, category in categories {
      drawn_from(category.name, answer.invoices, result)
        == answer.invoices.sum(each => share_at(each.funded, c))
    }
  }

  // An invoice that keeps its claims isn't listed.
  claim if has_distinct_names(categories) {
    every change in result {
      any each in answer.invoices {
        each.invoice == change.invoice and not is_funded_as_claimed(each, categories)
      }
    }
  }

  claim every i, one in result {
    every j, other in result {
      if i < j { Int(one.move.kind()) <= Int(other.move.kind()) }
    }
  }

  // This is `Situation.categories`, for a caller who passes just the revised plan.
  paying = revised_plan + answer.dropped
  var changes = List<ClaimChange>()
  for at, funding in answer.invoices {
    invariant if answer.invoices.all(each => adds_up(each, categories)) {
      every c, category in categories {
        drawn_from(category.name, answer.invoices[..at], changes)
          == answer.invoices[..at].sum(each => share_at(each.funded, c))
      }
    }

    spec before = changes
    found = moves(funding, paying)
    for done, move in found {
      invariant every category in categories {
        changes.sum(each => each.move.added_to(:category(category.name)))
          == before.sum(each => each.move.added_to(:category(category.name)))
            + found[..done].sum(each => each.added_to(:category(category.name)))
      }

      changes.push(ClaimChange { invoice: funding.invoice, move })
    }
  }

  changes.sorted_by(each => Int(each.move.kind()))
}

// Once any new claim has been made, with all that's listed before it, no category is over its
// limit.
pub proof fn no_new_claim_overdraws(
  situation: Situation,
  today: Date,
  answer: Reassessment,
  changes: [ClaimChange],
  at: Int,
) {
  require reassess(situation, today) succeeds and answer == reassess(situation, today)
  require changes == claim_changes(answer, situation.revised_plan)
  require 0 <= at < changes.size
    and changes[at].move.from == :family
    and changes[at].move.to != :family
  claim every category in situation.categories() {
    drawn_from(category.name, answer.invoices, changes[..at + 1]) <= category.limit
  }

  // In the end, each category has paid its part of the invoices, which is within its limit.
  categories = situation.categories()
  prove categories == situation.revised_plan + answer.dropped
  prove answer.invoices.all(each => adds_up(each, categories))
  prove every c, category in categories {
    answer.invoices.sum(each => share_at(each.funded, c)) <= category.limit
  }

  prove every category in categories {
    drawn_from(category.name, answer.invoices, changes) <= category.limit
  }

  // Only new claims are left, and those only add to what a category has paid in the end.
  prove every each in changes[at + 1..] { each.move.from == :family }
}

// The family is never asked to move, repay or add to a claim that's closed.
pub proof fn no_closed_claim_changes(situation: Situation, today: Date, answer: Reassessment) {
  require reassess(situation, today) succeeds and answer == reassess(situation, today)
  claim every each in claim_changes(answer, situation.revised_plan) {
    not situation.has_closed(each.invoice.date)
  }
}

// Returns the moves that take an invoice from how it was paid to how it's now funded. `categories`
// are those that `funded` is for, which `Situation.categories` gives.
pub fn moves(funding: InvoiceFunding, categories: [Category]) -> List<Move> {
  require funding.funded.size == categories.size
  claim if adds_up(funding, categories) {
    every c, category in categories {
      claimed_from(funding.invoice.claimed, category.name)
          + result.sum(each => each.added_to(:category(category.name)))
        == funding.funded[c]
    }
  }

  claim if has_distinct_names(categories) and is_funded_as_claimed(funding, categories) {
    result.is_empty()
  }

  pair_off(balances_for(funding, categories))
}

// How much more of an invoice each payer should pay than it has. One that has paid too much has a
// negative balance.
type Balances = Map<Payer, Money>

spec fn balance_of(balances: Balances, payer: Payer) -> Money { balances.get(payer) else 0 }

spec fn nobody_owes(balances: Balances) -> Bool {
  every payer: Payer { balance_of(balances, payer) <= 0 }
}

// The categories that were claimed from come first, then the other categories, and then the family.
fn balances_for(funding: InvoiceFunding, categories: [Category]) -> Balances {
  proved require funding.funded.size == categories.size
  claim if adds_up(funding, categories) {
    result.values().sum() == 0 and every c, category in categories {
      balance_of(result, :category(category.name))
        == funding.funded[c] - claimed_from(funding.invoice.claimed, category.name)
    }
  }

  claim if has_distinct_names(categories) and is_funded_as_claimed(funding, categories) {
    nobody_owes(result)
  }

  var balances = Map<Payer, Money>()
  for at, share in funding.invoice.claimed {
    invariant not balances.has(:family)
    invariant balances.values().sum() == -funding.invoice.claimed[..at].sum(each => each.amount)
    invariant every category in categories {
      balance_of(balances, :category(category.name))
        == -claimed_from(funding.invoice.claimed[..at], category.name)
    }

    invariant nobody_owes(balances)

    balances.get_or_insert(:category(share.category), 0) -= share.amount
  }

  for at, category in categories {
    invariant not balances.has(:family) and at <= funding.funded.size
    invariant balances.values().sum()
      == funding.funded[..at].sum() - funding.invoice.claimed.sum(each => each.amount)
    invariant if has_distinct_names(categories) {
      every c, each in categories {
        balance_of(balances, :category(each.name))
          == (if c < at { share_at(funding.funded, c) } else { 0 })
            - claimed_from(funding.invoice.claimed, each.name)
      }
    }

    invariant if has_distinct_names(categories) and is_funded_as_claimed(funding, categories) {
      nobody_owes(balances)
    }

    balances.get_or_insert(:category(category.name), 0) += funding.funded[at]
  }

  balances[:family] = funding.family_paid
    - (funding.invoice.amount - funding.invoice.claimed.sum(share => share.amount))
  balances
}

// Has each payer that has paid too much pass the excess to those that owe, both in the order
// listed.
fn pair_off(take balances: Balances) -> List<Move> {
  claim if (old balances).values().sum() == 0 {
    every payer: Payer {
      result.sum(each => each.added_to(payer)) == balance_of(old balances, payer)
    }
  }

  claim if nobody_owes(old balances) { result.is_empty() }

  var found = List<Move>()
  payers = balances.keys()
  for i, from in payers {
    invariant balances.keys() == payers and is_left_of(balances, old balances, found)
    invariant are_paired(balances, payers[..i], payers)

    for j, to in payers {
      invariant balances.keys() == payers and is_left_of(balances, old balances, found)
      invariant are_paired(balances, payers[..i], payers)
        and are_paired(balances, [from], payers[..j])

      amount = min(-balances[from], balances[to])
      if amount <= 0 { continue }
      found.push(Move { from, to, amount })
      balances[from] += amount
      balances[to] -= amount
    }
  }

  // Nobody is left with an excess while another owes, so balances that add up to 0 are all 0.
  proof all_zero_if_balanced(balances.values())
  found
}

// Whether `left` is what remains of the balances that were `due`, once these moves are made.
spec fn is_left_of(left: Balances, due: Balances, made: [Move]) -> Bool {
  left.values().sum() == due.values().sum()
    and (not nobody_owes(due) or made.is_empty())
    and every payer: Payer {
      balance_of(left, payer) + made.sum(each => each.added_to(payer)) == balance_of(due, payer)
    }
}

// Whether none of `sources` has an excess while one of `targets` owes.
spec fn are_paired(balances: Balances, sources: [Payer], targets: [Payer]) -> Bool {
  every from in sources {
    every to in targets {
      balance_of(balances, from) >= 0 or balance_of(balances, to) <= 0
    }
  }
}

proof fn all_zero_if_balanced(amounts: [Money]) {
  require amounts.all(each => each >= 0) or amounts.all(each => each <= 0)
  claim if amounts.sum() == 0 { amounts.all(each => each == 0) }
}

// Says why an invoice or a session that isn't fully funded wasn't.
pub fn reason_unfunded(situation: Situation, service: Str, date: Date) -> Reason {
  if not situation.plan_year.has(date) { return :outside_plan_year }
  if not situation.plan_on(date).any(category => category.allows(service)) {
    return :service_not_allowed
  }

  if situation.is_closed(date) { :claims_closed } else { :no_room_left }
}

// The services of invoices and then of sessions that neither plan names, each at its first mention.
// One may be misspelled, or may really be bought privately.
pub fn unnamed_services(situation: Situation) -> List<Name> {
  categories = situation.original_plan + situation.revised_plan
  Set.of(situation.expenses().map(each => each.service))
    .into_list()
    .filter(service => not categories.any(category => category.allows(service)))
}

// What would be left unfunded at best, if every session went ahead. The situation has to be one
// that `reassess` accepts.
pub fn revised_shortfall(situation: Situation) -> Money {
  least_unfunded(opening.ledger_for(situation))
}

// The same, if just this plan applied all year and no claim was closed.
pub fn shortfall(situation: Situation, categories: [Category]) -> Money {
  least_unfunded(Ledger.for_one_plan(situation.plan_year, categories, situation.expenses()))
}

fn least_unfunded(take unfunded: Ledger) -> Money {
  var ledger = unfunded
  var total: Money = 0
  for at in 0..ledger.expenses.size {
    refit.fund(edit ledger, at)
    total += ledger.unfunded(at)
  }

  total
}
