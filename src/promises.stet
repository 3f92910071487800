// Spells out what `reassess` claims of its answer. Nothing here runs.
part of reassess

pub spec fn Reassessment.total_cost(self) -> Money {
  @invoices.sum(each => each.family_paid) + @bookings.sum(each => each.family_paid)
}

// What `spent` gives, for any position.
spec fn Reassessment.paid_by(self, category: Int) -> Money {
  @invoices.sum(each => share_at(each.funded, category))
    + @bookings.sum(each => share_at(each.funded, category))
}

spec fn only_allowed(
  funded: [Amount],
  categories: [Category],
  situation: Situation,
  service: Name,
  date: Date,
) -> Bool {
  funded.size == categories.size and every c in 0..funded.size {
    if funded[c] > 0 { situation.lets_pay(categories[c].name, service, date) }
  }
}

// Whether each category pays just what was claimed from it, and the family pays the rest.
pub spec fn keeps_claims(funding: InvoiceFunding, categories: [Category]) -> Bool {
  claims = funding.invoice.claimed
  funding.family_paid == funding.invoice.amount - claims.sum(each => each.amount)
    and every c, each in categories {
      share_at(funding.funded, c) == plan.claimed_from(claims, each.name)
    }
}

// Whether a category only pays more than was claimed from it when each earlier one that may pay has
// nothing left.
spec fn asks_in_order(
  funded: [Amount],
  claims: [Share],
  service: Name,
  date: Date,
  answer: Reassessment,
  situation: Situation,
) -> Bool {
  categories = situation.categories()
  every c, payer in categories {
    if share_at(funded, c) > plan.claimed_from(claims, payer.name) {
      every earlier, other in categories {
        if earlier < c and situation.lets_pay(other.name, service, date) {
          answer.paid_by(earlier) == other.limit
        }
      }
    }
  }
}

spec fn Reassessment.pays_in_order(self, situation: Situation) -> Bool {
  (every each in @invoices {
    paid = each.invoice
    asks_in_order(each.funded, paid.claimed, paid.service, paid.date, self, situation)
  })
    and every each in @bookings {
      asks_in_order(each.funded, [], each.session.service, each.session.date, self, situation)
    }
}

// Whether `rival` leaves the family no more to pay than the answer does, on each invoice and on
// each session that goes ahead. A Ledger is any allocation that keeps to its plan's rules.
spec fn is_as_good(rival: Ledger, answer: Reassessment) -> Bool {
  (every at, each in answer.invoices { rival.gap(at) <= each.family_paid })
    and every at, each in answer.bookings {
      each.decision == :cancel or rival.gap(answer.invoices.size + at) <= each.family_paid
    }
}

// Whether `rival` saves the family nothing on those, and pays too little of each canceled session
// for the family to make up the rest from the fee that it would save and its `spare` budget.
spec fn is_no_better(rival: Ledger, answer: Reassessment, spare: Money) -> Bool {
  (every at, each in answer.invoices { rival.gap(at) >= each.family_paid })
    and every at, each in answer.bookings {
      gap = rival.gap(answer.invoices.size + at)
      if each.decision == :cancel {
        gap > each.family_paid + max(spare, 0)
      } else {
        gap >= each.family_paid
      }
    }
}

// How much more of the invoice's claim on the category stays there in `rival` than in the answer. A
// ledger leaves out closed claims, which stay in both.
spec fn more_kept(
  rival: Ledger,
  answer: Reassessment,
  situation: Situation,
  at: Int,
  c: Int,
) -> Money {
  each = answer.invoices.get(at) else return 0
  category = rival.categories.get(c) else return 0
  if situation.has_closed(each.invoice.date) { return 0 }

  claimed = plan.claimed_from(each.invoice.claimed, category.name)
  min(rival.share(at, c), claimed) - min(share_at(each.funded, c), claimed)
}

// Whether `rival` moves or repays some claim that the answer leaves, or else leaves no more of any.
spec fn saves_no_change(rival: Ledger, answer: Reassessment, situation: Situation) -> Bool {
  moves_no_other = every at in 0..answer.invoices.size {
    every c in 0..rival.categories.size { more_kept(rival, answer, situation, at, c) >= 0 }
  }

  not moves_no_other or every at in 0..answer.invoices.size {
    every c in 0..rival.categories.size { more_kept(rival, answer, situation, at, c) == 0 }
  }
}
