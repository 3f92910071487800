// Spells out what `reassess` claims of its answer. Nothing here runs.
part of reassess

// No category pays more than its limit, over all invoices and bookings together.
spec fn Reassessment.keeps_to_limits(self, categories: [Category]) -> Bool {
  every c, category in categories { @paid_by(c) <= category.limit }
}

// What `spent` gives, for any position.
spec fn Reassessment.paid_by(self, category: Int) -> Money {
  @invoices.sum(each => share_at(each.funded, category))
    + @bookings.sum(each => share_at(each.funded, category))
}

// No category pays for a service that it didn't allow on the day of that service.
spec fn Reassessment.pays_only_what_is_allowed(
  self,
  situation: Situation,
  categories: [Category],
) -> Bool {
  (every each in @invoices {
    only_allowed(each.funded, categories, situation, each.invoice.service, each.invoice.date)
  })
    and every each in @bookings {
      only_allowed(each.funded, categories, situation, each.session.service, each.session.date)
    }
}

spec fn only_allowed(
  funded: [Amount],
  categories: [Category],
  situation: Situation,
  service: Name,
  date: Date,
) -> Bool {
  funded.size == categories.size and every c in 0..funded.size {
    if funded[c] > 0 { situation.lets_pay(categories[c].name, service, date) }
  }
}

spec fn Reassessment.cancels_nothing_essential(self) -> Bool {
  every each in @bookings { not (each.session.essential and each.decision == :cancel) }
}

// Each invoice's funded and family-paid parts add up to it.
spec fn Reassessment.invoices_add_up(self) -> Bool {
  every each in @invoices { each.funded.sum() + each.family_paid == each.invoice.amount }
}

// Every invoice and every session is in the answer, in order. `single_sessions` claims which the
// sessions are.
spec fn Reassessment.lists_every_entry(self, situation: Situation, sessions: [Session]) -> Bool {
  @invoices.size == situation.invoices.size
    and @bookings.size == sessions.size
    and (every at, each in @invoices { each.invoice == situation.invoices[at] })
    and every at, each in @bookings { each.session == sessions[at] }
}

// The categories are the revised plan's, and then any that were dropped, with their original
// limits. Each that could pay for some day is there, and can be told by its name.
spec fn Reassessment.lists_categories(self, situation: Situation, categories: [Category]) -> Bool {
  categories == situation.revised_plan + @dropped
    and (every each in @dropped { situation.original_plan.has(each) })
    and situation.is_covered_by(categories)
    and plan.has_distinct_names(categories)
}

// No session is counted again beside its invoice.
spec fn Reassessment.counts_no_paid_session(self) -> Bool {
  every each in @bookings {
    every paid in @invoices { not each.session.duplicates(paid.invoice) }
  }
}

// Nothing that's dated outside the plan year is counted.
spec fn Reassessment.is_within(self, year: PlanYear) -> Bool {
  @invoices.all(each => year.starts <= each.invoice.date <= year.ends)
    and @bookings.all(each => year.starts <= each.session.date <= year.ends)
}

// A session that's kept costs the family nothing, and one to pay for privately costs something. One
// that's canceled gets no funding, and costs less than its price.
spec fn Reassessment.bookings_add_up(self) -> Bool {
  every each in @bookings {
    match each.decision {
      :keep => each.funded.sum() == each.session.price and each.family_paid == 0
      :pay_privately =>
        each.funded.sum() + each.family_paid == each.session.price and each.family_paid > 0
      :cancel => each.funded.sum() == 0 and each.family_paid < each.session.price
    }
  }
}

// By the terms of the session's provider, canceling is free up to the day that's given and no
// later. A canceled session costs what those terms charge today.
spec fn Reassessment.follows_notice_terms(self, situation: Situation, today: Date) -> Bool {
  every each in @bookings {
    situation.terms(each.session) is some(terms)
      and terms.is_free_until(each.last_free_day, each.session.date)
      and if each.decision == :cancel {
        each.family_paid.units == terms.cents_due(each.session.price, each.session.date, today)
      }
  }
}

// If the family pays more than its private budget, its part of each session is no more than that
// session's cancellation fee, unless it's essential.
spec fn Reassessment.respects_private_budget(self, situation: Situation, today: Date) -> Bool {
  @total_cost() <= situation.private_budget or every each in @bookings {
    each.session.essential
      or situation.terms(each.session) is some(terms)
        and each.family_paid.units <= terms.cents_due(each.session.price, each.session.date, today)
  }
}

pub spec fn Reassessment.total_cost(self) -> Money {
  @invoices.sum(each => each.family_paid) + @bookings.sum(each => each.family_paid)
}

// A closed invoice keeps exactly its claims, and a closed session gets no funding.
spec fn Reassessment.leaves_closed_days_alone(
  self,
  situation: Situation,
  categories: [Category],
) -> Bool {
  (every each in @invoices {
    if situation.has_closed(each.invoice.date) { is_funded_as_claimed(each, categories) }
  })
    and every each in @bookings {
      if situation.has_closed(each.session.date) { each.funded.sum() == 0 }
    }
}

// Whether each category pays just what was claimed from it, and the family pays the rest.
pub spec fn is_funded_as_claimed(funding: InvoiceFunding, categories: [Category]) -> Bool {
  claims = funding.invoice.claimed
  funding.family_paid == funding.invoice.amount - claims.sum(each => each.amount)
    and every c, each in categories {
      share_at(funding.funded, c) == plan.claimed_from(claims, each.name)
    }
}

// The earlier name for `is_funded_as_claimed`, which is only here because a caller's claims may use
// it.
pub spec fn keeps_claims(funding: InvoiceFunding, categories: [Category]) -> Bool {
  is_funded_as_claimed(funding, categories)
}

// No other way of filling in the `blank` ledger would help the family with one thing, without
// costing it on another.
spec fn Reassessment.funds_all_it_can(self, situation: Situation, blank: Ledger) -> Bool {
  every rival: Ledger {
    if rival.has_inputs_of(blank) and is_as_good(rival, self) {
      is_no_better(rival, self, situation.private_budget - @total_cost())
    }
  }
}

// Whether `rival` leaves the family no more to pay than the answer does, on each invoice and on
// each session that goes ahead. A Ledger is any allocation that keeps to its plan's rules.
spec fn is_as_good(rival: Ledger, answer: Reassessment) -> Bool {
  (every at, each in answer.invoices { rival.gap(at) <= each.family_paid })
    and every at, each in answer.bookings {
      each.decision == :cancel or rival.gap(answer.invoices.size + at) <= each.family_paid
    }
}

// Whether `rival` saves the family nothing on those, and pays too little of each canceled session
// for the family to make up the rest from the fee that it would save and its `spare` budget.
spec fn is_no_better(rival: Ledger, answer: Reassessment, spare: Money) -> Bool {
  (every at, each in answer.invoices { rival.gap(at) >= each.family_paid })
    and every at, each in answer.bookings {
      gap = rival.gap(answer.invoices.size + at)
      if each.decision == :cancel {
        gap > each.family_paid + max(spare, 0)
      } else {
        gap >= each.family_paid
      }
    }
}

// No claim is moved or repaid if a cent more could have stayed, with nothing funded less and no
// other claim moved.
spec fn Reassessment.moves_no_claim_needlessly(self, situation: Situation, blank: Ledger) -> Bool {
  every rival: Ledger {
    if rival.has_inputs_of(blank) and is_as_good(rival, self) {
      saves_no_change(rival, self, situation)
    }
  }
}

// Whether `rival` moves or repays some claim that the answer leaves, or else leaves no more of any.
spec fn saves_no_change(rival: Ledger, answer: Reassessment, situation: Situation) -> Bool {
  moves_no_other = every at in 0..answer.invoices.size {
    every c in 0..rival.categories.size { more_kept(rival, answer, situation, at, c) >= 0 }
  }

  not moves_no_other or every at in 0..answer.invoices.size {
    every c in 0..rival.categories.size { more_kept(rival, answer, situation, at, c) == 0 }
  }
}

// How much more of the invoice's claim on the category stays there in `rival` than in the answer. A
// ledger leaves out closed claims, which stay in both.
spec fn more_kept(
  rival: Ledger,
  answer: Reassessment,
  situation: Situation,
  at: Int,
  c: Int,
) -> Money {
  each = answer.invoices.get(at) else return 0
  category = rival.categories.get(c) else return 0
  if situation.has_closed(each.invoice.date) { return 0 }

  claimed = plan.claimed_from(each.invoice.claimed, category.name)
  min(rival.share(at, c), claimed) - min(share_at(each.funded, c), claimed)
}

// No category pays more of anything than was claimed from it, while one that's asked earlier may
// pay and has money left.
spec fn Reassessment.pays_in_order(self, situation: Situation, categories: [Category]) -> Bool {
  (every each in @invoices {
    paid = each.invoice
    asks_in_order(each.funded, paid.claimed, paid.service, paid.date, self, situation, categories)
  })
    and every each in @bookings {
      booked = each.session
      asks_in_order(each.funded, [], booked.service, booked.date, self, situation, categories)
    }
}

// The same, for one invoice or session.
spec fn asks_in_order(
  funded: [Amount],
  claims: [Share],
  service: Name,
  date: Date,
  answer: Reassessment,
  situation: Situation,
  categories: [Category],
) -> Bool {
  every c, category in categories {
    if share_at(funded, c) > plan.claimed_from(claims, category.name) {
      every earlier, other in categories {
        if earlier < c and situation.lets_pay(other.name, service, date) {
          answer.paid_by(earlier) == other.limit
        }
      }
    }
  }
}
