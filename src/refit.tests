import random { Rng }
import tasks
import ./model { Service, SmallCategory, Step, amount_of, categories_of, most_fundable }
import ./plan { Category, Expense, Money, Share }
import ./samples { category, expense, situation_with, year_2027 }
import ./settle { settle }

fn funded_in_order(categories: [Category], expenses: [Expense]) -> Ledger {
  var ledger = Ledger.for_one_plan(year_2027(), categories, expenses)
  for at in 0..expenses.size { fund(edit ledger, at) }
  ledger
}

test "an expense is split when no one category has room for it" {
  ledger = funded_in_order(
    [category("A", 30, "speech"), category("B", 50, "speech")],
    [expense("speech", 100)],
  )
  expect ledger.shares == [[30, 50]] and ledger.unfunded(0) == 20
}

test "spending moves along a chain of categories, and no more of it than is needed" {
  ledger = funded_in_order(
    [
      category("A", 100, "device speech"),
      category("B", 100, "speech physio"),
      category("C", 100, "physio"),
    ],
    [expense("speech", 100), expense("physio", 100), expense("device", 40)],
  )
  expect ledger.shares == [[60, 40, 0], [0, 60, 40], [40, 0, 0]]
}

test "a later expense never takes an earlier one's funding" {
  ledger = funded_in_order(
    [category("A", 100, "device speech"), category("B", 25, "speech")],
    [expense("speech", 100), expense("device", 100)],
  )
  expect ledger.shares == [[75, 25], [25, 0]]
}

test "a plan with no categories funds nothing" {
  expect funded_in_order([], [expense("speech", 10)]).unfunded(0) == 10
}

test "each expense gets all that any allocation could add for it" (
  small: [SmallCategory; 4],
  costs: List<(Service, Step)>,
) {
  categories = categories_of(small)
  expenses = costs.map(((service, steps)) => expense(service.name, amount_of(steps)))
  ledger = funded_in_order(categories, expenses)
  for at in 0..expenses.size {
    expect ledger.shares[at].sum()
      == most_fundable(situation_with(categories), categories, expenses[..at + 1])
        - most_fundable(situation_with(categories), categories, expenses[..at])
  }
}

fn claimed_expense(service: Str, amount: Amount, from: Str, part: Amount) -> Expense {
  Expense { ..expense(service, amount), claimed: [Share { category: from, amount: part }] }
}

test "a claim that still fits stays, even if an earlier one has lost its category" {
  var ledger = Ledger.for_one_plan(
    year_2027(),
    [category("A", 20, "speech"), category("B", 100, "speech physio")],
    [claimed_expense("speech", 100, "Dropped", 100), claimed_expense("physio", 100, "B", 90)],
  )
  fund_claims(edit ledger, [0, 1])
  expect ledger.shares == [[20, 10], [0, 90]]
}

test "money that hasn't been claimed is moved before money that has" {
  var ledger = Ledger.for_one_plan(
    year_2027(),
    [category("A", 100, "speech device"), category("B", 100, "speech")],
    [
      claimed_expense("speech", 50, "A", 50),
      expense("speech", 50),
      expense("device", 50),
      expense("device", 20),
    ],
  )
  fund_claims(edit ledger, [0])
  for at in 1..3 { fund(edit ledger, at) }
  expect ledger.shares == [[50, 0], [0, 50], [50, 0], [0, 0]]
  fund(edit ledger, 3)
  expect ledger.shares == [[30, 20], [0, 50], [50, 0], [20, 0]]
}

// Funds the claims and then the rest, and settles who pays. Fails if that takes far too long.
fn unfunded_promptly(categories: [Category], expenses: [Expense]) -> Money {
  tasks.isolated(limits: tasks.Limits { cpu: :total(2s) }, () => {
    var ledger = Ledger.for_one_plan(year_2027(), categories, expenses)
    order = List<Size>.filled_by(expenses.size, at => at)
    fund_claims(edit ledger, order)
    for at in order { fund(edit ledger, at) }
    settle(edit ledger, order)
    order.sum(at => ledger.unfunded(at))
  })
}

// The shortest way from A to H moves two claims, and a cent from B to C. A longer way, which moves
// no claim, then takes that cent back.
test "a large sum isn't moved a cent at a time" {
  categories = [
    category("A", 2_000_000, "a ab ad"),
    category("B", 1_000_000.01, "ab bc bf"),
    category("C", 1_000_000, "bc ch ec"),
    category("D", 1_000_000, "ad de"),
    category("E", 1_000_000, "de ec"),
    category("F", 1_000_000, "bf fg"),
    category("G", 1_000_000, "fg gh"),
    category("H", 2_000_000, "ch gh"),
  ]
  var expenses: List<Expense> = [
    claimed_expense("ab", 1_000_000, "A", 1_000_000),
    claimed_expense("ch", 1_000_000, "C", 1_000_000),
    expense("bc", 0.01),
  ]
  for service in "ad de ec bf fg gh".words() { expenses.push(expense(service, 1_000_000)) }
  expenses.push(expense("a", 2_000_000))
  expect unfunded_promptly(categories, expenses) == 0
}

// A plan in which chains of full categories lead from the first, which a new expense needs, to the
// last, which has room. Each link is about a billion that either of two categories may pay, and
// expenses of a few cents cross between the chains.
fn tangled_plan(edit rng: Rng) -> (List<Category>, List<Expense>) {
  lengths = List.filled_by(rng.between(2, 4), _ => rng.between(3, 7))
  last = lengths.sum() + 1
  var links = List<(Int, Int, Int)>(), next = 1
  for length in lengths {
    chain = [0] + List.filled_by(length, at => next + at) + [last]
    for at in 0..=length { links.push((chain[at], chain[at + 1], 100_000_000_000)) }
    next += length
  }

  for _ in 0..rng.between(1, last) {
    from = rng.below(last)
    links.push((from, rng.between(from + 1, last), 1))
  }

  var categories = List.filled_by(last + 1, at => category("C{at}", 0, ""))
  var expenses = List<Expense>()
  for at, (from, to, cents) in links {
    amount = Money.units(cents * rng.between(1, 3))
    claimed_part: Amount = if rng.chance(0.2) { amount } else { 0 }
    categories[from].limit += amount
    for payer in [from, to] { categories[payer].services.push("{at}") }
    expenses.push(claimed_expense("{at}", amount, "C{from}", claimed_part))
  }

  total = expenses.sum(each => each.amount)
  categories[0].services.push("new")
  categories[last].limit = total
  expenses.push(expense("new", total))
  (categories, expenses)
}

test "however large the amounts, funding a small plan takes little time" (seed: u64) {
  var rng = random.new(seed)
  for _ in 0..20 {
    (categories, expenses) = tangled_plan(edit rng)

    // What was claimed decides which money moves, but not how much can be funded.
    expect unfunded_promptly(categories, expenses)
      == unfunded_promptly(categories, expenses.map(each => Expense { ..each, claimed: [] }))
  }
}
