// Records which category pays how much of each expense. Money only enters the ledger through
// `pay`, so the code that decides where it should go can't break a plan's rules.
import time { Date }
import ./plan { Amount, Category, Expense, Money, Name, PlanYear }

// The days that decide what may be paid for.
pub data Calendar { year: PlanYear, revision_starts: Date, closed_through: Date? = none }

// A category as it stands over the whole year, with the services that it allows before the revision
// starts and from then on.
pub data LedgerCategory { name: Name, limit: Amount, earlier: List<Name>, later: List<Name> }

// Moving money that has been claimed means paperwork for the family, so it's the last resort.
pub type Movable = unclaimed_money | any_money

// Expenses and categories are identified by their positions in these lists.
pub type Ledger {
  pub readonly calendar: Calendar,
  pub readonly categories: List<LedgerCategory>,
  pub readonly expenses: List<Expense>,
  pub readonly shares: List<List<Amount>>,  // By expense, and then by category.
  pub readonly spent: List<Amount>,         // By category.
}
  claim @shares.size == @expenses.size and @spent.size == @categories.size
  claim every row in @shares { row.size == @categories.size }

  // No category pays more than its limit.
  claim every c in 0..@categories.size { @spent[c] == @shares.sum(row => share_at(row, c)) }
  claim every c in 0..@categories.size { @spent[c] <= @categories[c].limit }

  // No category pays for a service that it doesn't allow on that day, or for a day that's
  // closed or outside the year.
  claim every e in 0..@expenses.size {
    every c in 0..@categories.size {
      if @shares[e][c] > 0 { covers(@calendar, @categories[c], @expenses[e]) }
    }
  }

  // No expense is paid more than once over.
  claim every e in 0..@expenses.size { @shares[e].sum() <= @expenses[e].amount }

spec fn covers(calendar: Calendar, category: LedgerCategory, expense: Expense) -> Bool {
  calendar.year.starts <= expense.date <= calendar.year.ends
    and not (calendar.closed_through is some(last) and expense.date <= last)
    and if expense.date < calendar.revision_starts {
      category.earlier.has(expense.service)
    } else {
      category.later.has(expense.service)
    }
}

pub spec fn share_at(row: [Amount], category: Int) -> Money { row.get(category) else 0 }

pub spec fn Ledger.share(self, expense: Int, category: Int) -> Money {
  if 0 <= expense < @shares.size { share_at(@shares[expense], category) } else { 0 }
}

// What had been claimed from the category for the expense, before any change.
pub spec fn Ledger.claimed(self, expense: Int, category: Int) -> Money {
  entry = @expenses.get(expense) else return 0
  named = @categories.get(category) else return 0
  plan.claimed_from(entry.claimed, named.name)
}

// How much of that claim stays where it was made.
pub spec fn Ledger.kept(self, expense: Int, category: Int) -> Money {
  min(@share(expense, category), @claimed(expense, category))
}

// How much of what the category pays for the expense has to stay in it.
pub spec fn Ledger.pinned(self, expense: Int, category: Int, movable: Movable) -> Money {
  if movable == :any_money { 0 } else { @kept(expense, category) }
}

// Whether both ledgers are for the same plan and the same expenses.
pub spec fn Ledger.has_inputs_of(self, other: Ledger) -> Bool {
  @calendar == other.calendar and @categories == other.categories and @expenses == other.expenses
}

// The part of the expense that's left to the family.
pub spec fn Ledger.gap(self, expense: Int) -> Money {
  if 0 <= expense < @expenses.size { @expenses[expense].amount - @shares[expense].sum() } else { 0 }
}

// Whether both ledgers fund each expense by the same amount, though maybe from other categories.
pub spec fn Ledger.funds_same_as(self, other: Ledger) -> Bool {
  @has_inputs_of(other) and every e in 0..@expenses.size { @gap(e) == other.gap(e) }
}

// The same, except that this one may fund more of one expense.
pub spec fn Ledger.only_adds_to(self, other: Ledger, expense: Int) -> Bool {
  @has_inputs_of(other)
    and @gap(expense) <= other.gap(expense)
    and every e in 0..@expenses.size { e == expense or @gap(e) == other.gap(e) }
}

// Whether this one funds every expense at least as much as the other does.
pub spec fn Ledger.funds_as_much_as(self, other: Ledger) -> Bool {
  @has_inputs_of(other) and every e in 0..@expenses.size { @gap(e) <= other.gap(e) }
}

// Whether this one leaves in place every claim that the other does.
pub spec fn Ledger.moves_no_claim_of(self, other: Ledger) -> Bool {
  every e in 0..other.expenses.size {
    every c in 0..other.categories.size { @share(e, c) >= other.kept(e, c) }
  }
}

pub spec fn Ledger.is_allowed(self, expense: Int, category: Int) -> Bool {
  0 <= expense < @expenses.size
    and 0 <= category < @categories.size
    and covers(@calendar, @categories[category], @expenses[expense])
}

// Whether the category may pay for the expense and has room, while a later one pays more of it than
// was claimed there.
pub spec fn Ledger.passes_over(self, expense: Int, category: Int) -> Bool {
  @is_allowed(expense, category)
    and @spent[category] < @categories[category].limit
    and any later in category + 1..@categories.size {
      @share(expense, later) > @claimed(expense, later)
    }
}

// Whether none of the first `count` categories is passed over.
pub spec fn Ledger.pays_in_order_before(self, count: Int) -> Bool {
  every e in 0..@expenses.size {
    every c in 0..count { not @passes_over(e, c) }
  }
}

// Returns a ledger in which nothing is funded yet.
pub fn Ledger.new(
  calendar: Calendar,
  take categories: List<LedgerCategory>,
  take expenses: List<Expense>,
) -> Ledger {
  zeros = List<Amount>.filled(categories.size, 0)
  Ledger { calendar, shares: List.filled(expenses.size, zeros), spent: zeros, categories, expenses }
}

// The same, for a plan that applies all year.
pub fn Ledger.for_one_plan(
  year: PlanYear,
  categories: [Category],
  take expenses: List<Expense>,
) -> Ledger {
  all_year = categories.map(each => LedgerCategory {
    name: each.name,
    limit: each.limit,
    earlier: [],
    later: each.services,
  })

  Ledger.new(Calendar { year, revision_starts: year.starts }, all_year, expenses)
}

pub fn Ledger.may_pay(self, expense: Size, category: Size) -> Bool {
  claim result == @is_allowed(expense, category)

  entry = @expenses[expense]
  if not @calendar.year.has(entry.date) { return false }
  if @calendar.closed_through is some(last) and entry.date <= last { return false }

  if entry.date < @calendar.revision_starts {
    @categories[category].earlier.has(entry.service)
  } else {
    @categories[category].later.has(entry.service)
  }
}

// What the category has left.
pub fn Ledger.room(self, category: Size) -> Amount {
  @categories[category].limit - @spent[category]
}

// The part of the expense that no category pays.
pub fn Ledger.unfunded(self, expense: Size) -> Amount {
  claim result == @gap(expense)

  @expenses[expense].amount - @shares[expense].sum()
}

// What had been claimed from the category for the expense, before any change.
pub fn Ledger.claimed_amount(self, expense: Size, category: Size) -> Amount {
  claim result == @claimed(expense, category)

  @expenses[expense].claimed_from(@categories[category].name)
}

// How much of what the category pays for the expense may be moved out of it.
pub fn Ledger.movable_amount(self, expense: Size, category: Size, movable: Movable) -> Amount {
  claim result == @share(expense, category) - @pinned(expense, category, movable)

  share = @shares[expense][category]
  match movable {
    :any_money => share
    :unclaimed_money => share - min(share, @claimed_amount(expense, category))
  }
}

// Has the category pay as much of `wanted` as the plan's rules let it.
pub fn Ledger.pay(edit self, expense: Size, category: Size, wanted: Amount) {
  if not @may_pay(expense, category) { return }

  amount = min(wanted, min(@room(category), @unfunded(expense)))
  @shares[expense][category] += amount
  @spent[category] += amount
}

// Gives part of what the category pays for the expense back to the category.
pub fn Ledger.withdraw(edit self, expense: Size, category: Size, amount: Amount) {
  require expense < @shares.size and category < @spent.size
  require amount <= @shares[expense][category]

  @shares[expense][category] -= amount
  @spent[category] -= amount
}
