#!/bin/sh
# Adds the library to a new project, which proves things of its own from the library's claims. Run it
# from an empty folder.
set -eu
library=$(cd "$(dirname "$0")/../src" && pwd)

stet new caller tool empty
cd caller
stet add "$library" family/reassess
cat > src/main.stet <<'END'
import time { Date }
import family/reassess { Reassessment, keeps_claims, reassess }
import family/reassess/plan { Amount, Expense, claimed_from, has_distinct_names }
import family/reassess/situation { Invoice, Problem, Situation }

spec fn share(funded: [Amount], c: Int) -> plan.Money { funded.get(c) else 0 }

pub fn advise(entered: Situation, today: Date) -> Reassessment fails Problem {
  claim if succeeds { has_distinct_names(entered.revised_plan + result.dropped) }
  claim if succeeds {
    every c, category in entered.revised_plan + result.dropped {
      result.invoices.sum(each => share(each.funded, c))
          + result.bookings.sum(each => share(each.funded, c))
        <= category.limit
    }
  }

  claim if succeeds {
    every each in result.invoices {
      each.funded.sum() + each.family_paid == each.invoice.amount
        and if entered.has_closed(each.invoice.date) {
          keeps_claims(each, entered.revised_plan + result.dropped)
        }
    }
  }

  claim if succeeds {
    every each in result.bookings {
      not (each.session.essential and each.decision == :cancel)
        and every paid in result.invoices { not each.session.would_repeat(paid.invoice) }
    }
  }

  reassess(entered, today)
}

pub fn from_core(invoice: Invoice, expense: Expense) -> (Amount, Amount) {
  claim result.0 == claimed_from(invoice.claimed, "Core")
  claim result.1 == claimed_from(expense.claimed, "Core")

  (invoice.claimed_from("Core"), expense.claimed_from("Core"))
}

fn main() {}
END

stet prove advise from_core
