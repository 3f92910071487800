// Sets up the ledger for a family's year, in which the revised plan takes over from the original.
import time { Date }
import ./ledger { LedgerCategory, Calendar, Ledger }
import ./plan { Category, Expense, Money, Name, named }
import ./situation { Session, Situation }

// Whether the ledger's expense is for this much, and may be paid by just those of the categories
// that allowed the service on its day, provided that the day is in the year and isn't closed.
spec fn has_entry(
  ledger: Ledger,
  expense: Int,
  situation: Situation,
  categories: [Category],
  service: Name,
  date: Date,
  amount: Money,
) -> Bool {
  0 <= expense < ledger.expenses.size
    and ledger.expenses[expense].amount == amount
    and every c, category in categories {
      ledger.is_allowed(expense, c)
        == (situation.plan_year.starts <= date <= situation.plan_year.ends
          and not situation.has_closed(date)
          and situation.lets_pay(category.name, service, date))
    }
}

// Whether the ledger has the situation's invoices and then these sessions, and these categories,
// each without its closed claims.
pub spec fn is_ledger_for(
  ledger: Ledger,
  situation: Situation,
  sessions: [Session],
  categories: [Category],
) -> Bool {
  ledger.categories.size == categories.size
    and ledger.expenses.size == situation.invoices.size + sessions.size
    and (every c, each in categories {
      ledger.categories[c].name == each.name
        and ledger.categories[c].limit
          == each.limit
            - situation.invoices.sum(invoice => situation.closed_part(invoice, each.name))
    })
    and (every at, each in situation.invoices {
      closed = if situation.has_closed(each.date) {
        each.claimed.sum(share => share.amount)
      } else {
        0
      }

      has_entry(ledger, at, situation, categories, each.service, each.date, each.amount - closed)
    })
    and every at, each in sessions {
      has_entry(
        ledger,
        situation.invoices.size + at,
        situation,
        categories,
        each.service,
        each.date,
        each.price,
      )
    }
}

// Whether the ledger has the claims of each invoice that's open, and no others.
pub spec fn has_open_claims(ledger: Ledger, situation: Situation) -> Bool {
  every e, expense in ledger.expenses {
    if situation.invoices.get(e) is some(invoice) and not situation.has_closed(invoice.date) {
      expense.claimed == invoice.claimed
    } else {
      expense.claimed.is_empty()
    }
  }
}

// Returns a ledger in which nothing is funded yet, for a situation that `validate` accepts. Closed
// claims are taken off both the limits and the invoices, so nothing that moves money can reach
// them.
pub fn ledger_for(situation: Situation) -> Ledger {
  claim if situation.has_distinct_categories() {
    is_ledger_for(result, situation, situation.single_sessions(), situation.categories())
  }

  claim has_open_claims(result, situation)
  claim every e in 0..result.expenses.size { result.gap(e) == result.expenses[e].amount }

  calendar = Calendar {
    year: situation.plan_year,
    revision_starts: situation.first_revised_day(),
    closed_through: situation.claims_closed_through,
  }

  categories = situation.categories().map(each => LedgerCategory {
    name: each.name,
    limit: each.limit - situation.closed_total(each.name),
    earlier: services_in(situation.original_plan, each.name),
    later: services_in(situation.revised_plan, each.name),
  })

  expenses = situation.expenses()
    .map(each => if situation.is_closed(each.date) { unclaimed_part(each) } else { each })
  Ledger.new(calendar, categories, expenses)
}

fn unclaimed_part(expense: Expense) -> Expense {
  Expense {
    ..expense,
    amount: expense.amount - expense.claimed.sum(share => share.amount),
    claimed: [],
  }
}

fn services_in(categories: [Category], name: Name) -> List<Name> {
  claim if plan.has_distinct_names(categories) {
    every service: Name {
      result.has(service)
        == any each in categories { each.name == name and each.services.has(service) }
    }
  }

  if named(categories, name) is some(category) { category.services } else { [] }
}
