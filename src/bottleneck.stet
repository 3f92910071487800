// Proves that a set of full categories, which no spending can leave, can't pay more of anything. So
// an expense that's behind the set can't be funded any further, and a claim can't be put back in
// it. Nothing here runs.
import ./ledger { Ledger, Movable, share_at }
import ./plan { Amount, Money }

// Whether no way of funding the expenses, within the plan's rules, leaves less than `least` of this
// one unfunded, unless it funds some expense less than `ledger` does.
pub spec fn must_leave(ledger: Ledger, expense: Int, least: Money) -> Bool {
  every rival: Ledger {
    if rival.funds_as_much_as(ledger) { rival.gap(expense) >= least }
  }
}

// Whether the expense can't be funded any more, unless another is funded less.
pub spec fn is_at_best(ledger: Ledger, expense: Int) -> Bool {
  must_leave(ledger, expense, ledger.gap(expense))
}

// Whether no more of the expense's claim on the category can stay there, unless something is funded
// less or another claim is moved.
pub spec fn no_more_can_stay(ledger: Ledger, expense: Int, category: Int) -> Bool {
  every rival: Ledger {
    if rival.funds_as_much_as(ledger) and rival.moves_no_claim_of(ledger) {
      rival.kept(expense, category) <= ledger.kept(expense, category)
    }
  }
}

// Whether every category that may pay for the expense is in the set.
pub spec fn is_behind(ledger: Ledger, expense: Int, set: [Bool]) -> Bool {
  every c, is_in in set { is_in or not ledger.is_allowed(expense, c) }
}

// Whether nothing that the category pays for the expense can be moved out of the set.
pub spec fn is_trapped(
  ledger: Ledger,
  expense: Int,
  category: Int,
  set: [Bool],
  movable: Movable,
) -> Bool {
  ledger.share(expense, category) == ledger.pinned(expense, category, movable)
    or is_behind(ledger, expense, set)
}

pub spec fn is_enclosed(ledger: Ledger, category: Int, set: [Bool], movable: Movable) -> Bool {
  every e in 0..ledger.expenses.size { is_trapped(ledger, e, category, set, movable) }
}

pub spec fn is_bottleneck(ledger: Ledger, set: [Bool], movable: Movable) -> Bool {
  set.size == ledger.categories.size and every c, is_in in set {
    if is_in {
      ledger.spent[c] == ledger.categories[c].limit and is_enclosed(ledger, c, set, movable)
    }
  }
}

// Whether `rival` funds nothing less than `ledger` does, and only moves money that may be moved.
spec fn is_reachable(rival: Ledger, ledger: Ledger, movable: Movable) -> Bool {
  rival.funds_as_much_as(ledger) and (movable == :any_money or rival.moves_no_claim_of(ledger))
}

pub proof fn blocks(ledger: Ledger, set: [Bool], expense: Int) {
  require is_bottleneck(ledger, set, :any_money)
  require 0 <= expense < ledger.expenses.size and is_behind(ledger, expense, set)
  claim is_at_best(ledger, expense)

  prove every rival: Ledger {
    if rival.funds_as_much_as(ledger) { rival.gap(expense) >= ledger.gap(expense) }
  } by {
    pays_no_more(ledger, rival, set, expense, :any_money)
    pays_all(rival, set, expense)
  }
}

// All that the set pays for this expense is claimed, so no category in it can pay more of the
// expense unless another gives up a claim.
pub proof fn blocks_claim(ledger: Ledger, set: [Bool], expense: Int, category: Int) {
  require is_bottleneck(ledger, set, :unclaimed_money) and set.get(category) == true
  require 0 <= expense < ledger.expenses.size and not is_behind(ledger, expense, set)
  claim no_more_can_stay(ledger, expense, category)

  prove every rival: Ledger {
    if rival.funds_as_much_as(ledger) and rival.moves_no_claim_of(ledger) {
      rival.kept(expense, category) <= ledger.kept(expense, category)
    }
  } by {
    pays_no_more(ledger, rival, set, expense, :unclaimed_money)
    sum_le(
      range_list(0, set.size).without(category),
      c => cell(ledger.shares[expense], set, c),
      c => cell(rival.shares[expense], set, c),
    )
  }
}

// If all that's funded of an expense is claimed, more of a claim could only stay if more were
// funded.
pub proof fn nothing_left_to_put_back(ledger: Ledger, expense: Int, category: Int) {
  require 0 <= expense < ledger.expenses.size and 0 <= category < ledger.categories.size
  require is_at_best(ledger, expense)
  require every c in 0..ledger.categories.size {
    ledger.share(expense, c) == ledger.kept(expense, c)
  }

  claim no_more_can_stay(ledger, expense, category)
}

// The cents that a category pays for an expense, if the category is in the set.
spec fn cell(row: [Amount], set: [Bool], category: Int) -> Int {
  if set.get(category) == true { share_at(row, category).units } else { 0 }
}

// The cents that the set's categories pay for an expense.
spec fn paid_by(row: [Amount], set: [Bool]) -> Int {
  range_list(0, set.size).sum(c => cell(row, set, c))
}

spec fn paid_for(ledger: Ledger, expense: Int, set: [Bool]) -> Int {
  if 0 <= expense < ledger.shares.size { paid_by(ledger.shares[expense], set) } else { 0 }
}

spec fn spent_in(ledger: Ledger, set: [Bool], category: Int) -> Int {
  if set.get(category) == true and category < ledger.spent.size {
    ledger.spent[category].units
  } else {
    0
  }
}

// The set pays no more in all for the rival, since it's full already. It pays no less for any one
// expense either, so it pays just the same for each.
proof fn pays_no_more(ledger: Ledger, rival: Ledger, set: [Bool], expense: Int, movable: Movable) {
  require is_bottleneck(ledger, set, movable) and is_reachable(rival, ledger, movable)
  require 0 <= expense < ledger.expenses.size
  claim paid_for(rival, expense, set) <= paid_for(ledger, expense, set)

  expenses = range_list(0, ledger.expenses.size)
  adds_up_by_category(ledger, set)
  adds_up_by_category(rival, set)
  sum_le(range_list(0, set.size), c => spent_in(rival, set, c), c => spent_in(ledger, set, c))
  prove every e in 0..ledger.expenses.size {
    paid_for(ledger, e, set) <= paid_for(rival, e, set)
  } by {
    pays_no_less(ledger, rival, set, e, movable)
  }

  sum_le(expenses.without(expense), e => paid_for(ledger, e, set), e => paid_for(rival, e, set))
}

proof fn pays_no_less(ledger: Ledger, rival: Ledger, set: [Bool], expense: Int, movable: Movable) {
  require is_bottleneck(ledger, set, movable) and is_reachable(rival, ledger, movable)
  require 0 <= expense < ledger.expenses.size
  claim paid_for(ledger, expense, set) <= paid_for(rival, expense, set)

  if is_behind(ledger, expense, set) {
    pays_all(rival, set, expense)
  } else {
    sum_le(
      range_list(0, set.size),
      c => cell(ledger.shares[expense], set, c),
      c => cell(rival.shares[expense], set, c),
    )
  }
}

proof fn pays_all(ledger: Ledger, set: [Bool], expense: Int) {
  require set.size == ledger.categories.size
  require 0 <= expense < ledger.expenses.size and is_behind(ledger, expense, set)
  claim paid_for(ledger, expense, set) == ledger.shares[expense].sum().units
}

proof fn adds_up_by_category(ledger: Ledger, set: [Bool]) {
  require set.size == ledger.categories.size
  claim range_list(0, ledger.expenses.size).sum(e => paid_for(ledger, e, set))
    == range_list(0, set.size).sum(c => spent_in(ledger, set, c))

  sum_by_rows_or_columns(
    ledger.shares,
    range_list(0, set.size),
    (row, c) => cell(row, set, c),
    row => paid_by(row, set),
    c => spent_in(ledger, set, c),
  )
}
