// The library's entry point, which fits a family's invoices and sessions into its revised plan.
import ./ledger { Ledger, share_at }
import ./plan { Amount, Category, Expense, Money }
import ./refit
import ./situation { Invoice, Problem, Situation }

// The lists are in the order that the family entered them.
pub data Reassessment { invoices: List<InvoiceFunding> }

// `funded` has an amount for each category of the revised plan, in that plan's order.
pub data InvoiceFunding { invoice: Invoice, funded: List<Amount>, family_paid: Amount }

// What a category of the revised plan pays in all.
pub fn Reassessment.spent(self, category: Size) -> Money {
  @invoices.sum(each => each.funded[category])
}

spec fn only_allowed(funded: [Amount], categories: [Category], service: Str) -> Bool {
  funded.size == categories.size and every c in 0..funded.size {
    if funded[c] > 0 { categories[c].services.has(service) }
  }
}

pub fn reassess(situation: Situation) -> Reassessment fails Problem {
  // Every invoice is in the answer, and its funded and family-paid parts add up to it.
  claim if succeeds {
    result.invoices.size == situation.invoices.size and every at, each in result.invoices {
      each.invoice == situation.invoices[at]
        and each.funded.sum() + each.family_paid == each.invoice.amount
    }
  }

  // No category pays for a service that it doesn't allow.
  claim if succeeds {
    every each in result.invoices {
      only_allowed(each.funded, situation.revised_plan, each.invoice.service)
    }
  }

  // No category pays more than its revised limit.
  claim if succeeds {
    every c, category in situation.revised_plan {
      result.invoices.sum(each => share_at(each.funded, c)) <= category.limit
    }
  }

  situation.validate()
  var ledger = Ledger.new(situation.plan_year, situation.revised_plan, expenses_of(situation))
  fund_invoices(edit ledger, situation.invoices)

  Reassessment {
    invoices: List.filled_by(situation.invoices.size, at => InvoiceFunding {
      invoice: situation.invoices[at],
      funded: ledger.shares[at],
      family_paid: ledger.unfunded(at),
    }),
  }
}

fn expenses_of(situation: Situation) -> List<Expense> {
  situation.invoices.map(each => Expense {
    service: each.service,
    date: each.date,
    amount: each.amount,
    claimed: each.claimed,
  })
}

// Claims come first, so that the family doesn't repay one invoice only to claim another.
fn fund_invoices(edit ledger: Ledger, invoices: [Invoice]) {
  oldest_first = positions(invoices.size).sorted_by(at => invoices[at].date)
  refit.fund_claims(edit ledger, oldest_first)
  for at in oldest_first { refit.fund(edit ledger, at) }
}

fn positions(count: Size) -> List<Size> { List<Size>.filled_by(count, at => at) }
