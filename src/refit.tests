import ./model { Service, SmallCategory, Step, amount_of, categories_of, most_fundable }
import ./plan { Category, Expense }
import ./samples { category, expense, year_2027 }

fn funded_in_order(categories: [Category], expenses: [Expense]) -> Ledger {
  var ledger = Ledger.new(year_2027(), categories, expenses)
  for at in 0..expenses.size { fund(edit ledger, at) }
  ledger
}

test "an expense is split when no one category has room for it" {
  ledger = funded_in_order(
    [category("A", 30, "speech"), category("B", 50, "speech")],
    [expense("speech", 100)],
  )
  expect ledger.shares == [[30, 50]] and ledger.unfunded(0) == 20
}

test "spending moves along a chain of categories, and no more of it than is needed" {
  ledger = funded_in_order(
    [
      category("A", 100, "device speech"),
      category("B", 100, "speech physio"),
      category("C", 100, "physio"),
    ],
    [expense("speech", 100), expense("physio", 100), expense("device", 40)],
  )
  expect ledger.shares == [[60, 40, 0], [0, 60, 40], [40, 0, 0]]
}

test "a later expense never takes an earlier one's funding" {
  ledger = funded_in_order(
    [category("A", 100, "device speech"), category("B", 25, "speech")],
    [expense("speech", 100), expense("device", 100)],
  )
  expect ledger.shares == [[75, 25], [25, 0]]
}

test "a plan with no categories funds nothing" {
  expect funded_in_order([], [expense("speech", 10)]).unfunded(0) == 10
}

test "each expense gets all that any allocation could add for it" (
  small: [SmallCategory; 4],
  costs: List<(Service, Step)>,
) {
  categories = categories_of(small)
  expenses = costs.map(((service, steps)) => expense(service.name, amount_of(steps)))
  ledger = funded_in_order(categories, expenses)
  for at in 0..expenses.size {
    expect ledger.shares[at].sum()
      == most_fundable(year_2027(), categories, expenses[..at + 1])
        - most_fundable(year_2027(), categories, expenses[..at])
  }
}
