// Sets up the ledger for a family's year, in which the revised plan takes over from the original.
import ./ledger { Budget, Calendar, Ledger }
import ./plan { Category, Expense, Name, named }
import ./situation { Situation }

// Returns a ledger in which nothing is funded yet, for a situation that `validate` accepts. Closed
// claims are taken off both the limits and the invoices, so nothing that moves money can reach
// them.
pub fn ledger_for(situation: Situation) -> Ledger {
  calendar = Calendar {
    year: situation.plan_year,
    revision_starts: situation.first_revised_day(),
    closed_through: situation.claims_closed_through,
  }

  budgets = situation.categories().map(each => Budget {
    name: each.name,
    limit: each.limit - situation.closed_total(each.name),
    earlier: services_in(situation.original_plan, each.name),
    later: services_in(situation.revised_plan, each.name),
  })

  expenses = situation.expenses()
    .map(each => if situation.is_closed(each.date) { unclaimed_part(each) } else { each })
  Ledger.new(calendar, budgets, expenses)
}

fn unclaimed_part(expense: Expense) -> Expense {
  Expense {
    ..expense,
    amount: expense.amount - expense.claimed.sum(share => share.amount),
    claimed: [],
  }
}

fn services_in(categories: [Category], name: Str) -> List<Name> {
  if named(categories, name) is some(category) { category.services } else { [] }
}
