// Proves that an expense can't be funded any further, once it's behind a set of full categories
// that no spending can leave. Nothing here runs.
import ./ledger { Ledger, share_at }
import ./plan { Amount, Money }

// Whether no way of funding the expenses, within the plan's rules, leaves less than `least` of this
// one unfunded, unless it funds some expense less than `ledger` does.
pub spec fn must_leave(ledger: Ledger, expense: Int, least: Money) -> Bool {
  every rival: Ledger {
    if rival.funds_as_much_as(ledger) { rival.gap(expense) >= least }
  }
}

// Whether the expense can't be funded any more, unless another is funded less.
pub spec fn is_at_best(ledger: Ledger, expense: Int) -> Bool {
  must_leave(ledger, expense, ledger.gap(expense))
}

// Whether every category that may pay for the expense is in the set.
pub spec fn is_behind(ledger: Ledger, expense: Int, set: [Bool]) -> Bool {
  every c, is_in in set { is_in or not ledger.is_allowed(expense, c) }
}

// Whether all that the category pays for is behind the set.
pub spec fn is_enclosed(ledger: Ledger, category: Int, set: [Bool]) -> Bool {
  every e, row in ledger.shares { share_at(row, category) == 0 or is_behind(ledger, e, set) }
}

pub spec fn is_bottleneck(ledger: Ledger, set: [Bool]) -> Bool {
  set.size == ledger.categories.size and every c, is_in in set {
    if is_in {
      ledger.spent[c] == ledger.categories[c].limit and is_enclosed(ledger, c, set)
    }
  }
}

pub proof fn blocks(ledger: Ledger, set: [Bool], expense: Int) {
  require is_bottleneck(ledger, set)
  require 0 <= expense < ledger.expenses.size and is_behind(ledger, expense, set)
  claim is_at_best(ledger, expense)

  prove every rival: Ledger {
    if rival.funds_as_much_as(ledger) { rival.gap(expense) >= ledger.gap(expense) }
  } by {
    rival_does_no_better(ledger, rival, set, expense)
  }
}

// The cents that a category pays for an expense, if the category is in the set.
spec fn cell(row: [Amount], set: [Bool], category: Int) -> Int {
  if set.get(category) == true { share_at(row, category).units } else { 0 }
}

// The cents that the set's categories pay for an expense.
spec fn paid_by(row: [Amount], set: [Bool]) -> Int {
  range_list(0, set.size).sum(c => cell(row, set, c))
}

spec fn paid_for(ledger: Ledger, expense: Int, set: [Bool]) -> Int {
  if 0 <= expense < ledger.shares.size { paid_by(ledger.shares[expense], set) } else { 0 }
}

spec fn spent_in(ledger: Ledger, set: [Bool], category: Int) -> Int {
  if set.get(category) == true and category < ledger.spent.size {
    ledger.spent[category].units
  } else {
    0
  }
}

// The set pays no more in all for the rival, since it's full already. It pays no less for any one
// expense either, so it pays just the same for each.
proof fn rival_does_no_better(ledger: Ledger, rival: Ledger, set: [Bool], expense: Int) {
  require is_bottleneck(ledger, set) and rival.funds_as_much_as(ledger)
  require 0 <= expense < ledger.expenses.size and is_behind(ledger, expense, set)
  claim rival.gap(expense) >= ledger.gap(expense)

  expenses = range_list(0, ledger.expenses.size)
  adds_up_by_category(ledger, set)
  adds_up_by_category(rival, set)
  sum_le(range_list(0, set.size), c => spent_in(rival, set, c), c => spent_in(ledger, set, c))
  prove every e in 0..ledger.expenses.size {
    paid_for(ledger, e, set) <= paid_for(rival, e, set)
  } by {
    pays_no_less(ledger, rival, set, e)
  }

  sum_le(expenses.without(expense), e => paid_for(ledger, e, set), e => paid_for(rival, e, set))
  pays_all(rival, set, expense)
}

proof fn pays_no_less(ledger: Ledger, rival: Ledger, set: [Bool], expense: Int) {
  require is_bottleneck(ledger, set) and rival.funds_as_much_as(ledger)
  require 0 <= expense < ledger.expenses.size
  claim paid_for(ledger, expense, set) <= paid_for(rival, expense, set)

  if is_behind(ledger, expense, set) { pays_all(rival, set, expense) }
}

proof fn pays_all(ledger: Ledger, set: [Bool], expense: Int) {
  require set.size == ledger.categories.size
  require 0 <= expense < ledger.expenses.size and is_behind(ledger, expense, set)
  claim paid_for(ledger, expense, set) == ledger.shares[expense].sum().units
}

proof fn adds_up_by_category(ledger: Ledger, set: [Bool]) {
  require set.size == ledger.categories.size
  claim range_list(0, ledger.expenses.size).sum(e => paid_for(ledger, e, set))
    == range_list(0, set.size).sum(c => spent_in(ledger, set, c))

  sum_by_rows_or_columns(
    ledger.shares,
    range_list(0, set.size),
    (row, c) => cell(row, set, c),
    row => paid_by(row, set),
    c => spent_in(ledger, set, c),
  )
}
