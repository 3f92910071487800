// Funds an expense, moving other spending to make room for it, but never funding that any less.
//
// This is a maximum flow, found one augmenting path at a time. lib/graph's would start afresh for
// each expense, and wouldn't keep what earlier, more important expenses have been given.
import ./bottleneck { is_at_best }
import ./ledger { Ledger, Movable }
import ./plan { Amount }
import ./routes { pay_by, shortest_route }

// Funds what has been claimed already: where it was claimed if it still fits, or else elsewhere.
// Expenses are taken in the given order.
pub fn fund_claims(edit ledger: Ledger, order: [Size]) {
  claim ledger.has_inputs_of(old ledger)
  claim every e in 0..ledger.expenses.size { order.has(e) or ledger.gap(e) == (old ledger).gap(e) }

  for expense in order {
    for category in 0..ledger.categories.size {
      ledger.pay(expense, category, ledger.claimed_amount(expense, category))
    }
  }

  for expense in order {
    entry = ledger.expenses[expense]
    fund(edit ledger, expense, leaving: entry.amount - entry.claimed.sum(share => share.amount))
  }
}

// Funds the expense until only `leaving` is unfunded, or as nearly as can be done without any other
// expense getting less.
pub fn fund(edit ledger: Ledger, expense: Size, leaving: Amount = 0) {
  claim ledger.only_adds_to(old ledger, expense)
  claim if leaving == 0 { is_at_best(ledger, expense) }

  targets = List.filled_by(ledger.categories.size, category => ledger.may_pay(expense, category))

  // One kind of route is used up before the next. If they took turns, each could undo a shift that
  // the other had made, and a large sum would move a cent at a time.
  for movable in [Movable.unclaimed_money, :any_money] {
    while ledger.unfunded(expense) > leaving {
      route = shortest_route(ledger, targets, movable) else break
      pay_by(edit ledger, route, expense, ledger.unfunded(expense) - leaving)
    }
  }
}
