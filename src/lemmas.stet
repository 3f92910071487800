// Carries what's proved of the ledger over to the answer of `reassess`. Nothing here runs.
part of reassess

// A category pays its closed claims and what the ledger has it pay, so it has the ledger's room
// left.
proof fn leaves_same_room(
  ledger: Ledger,
  situation: Situation,
  answer: Reassessment,
  c: Int,
  category: Category,
) {
  require 0 <= c < ledger.categories.size and answer.invoices.size == situation.invoices.size
  require ledger.shares.size == answer.invoices.size + answer.bookings.size
  require ledger.categories[c].limit
    == category.limit - situation.invoices.sum(each => situation.closed_part(each, category.name))
  require every at, each in answer.invoices {
    share_at(each.funded, c)
      == share_at(ledger.shares[at], c)
        + situation.closed_part(situation.invoices[at], category.name)
  }

  require every at, each in answer.bookings {
    each.funded == ledger.shares[answer.invoices.size + at]
  }

  claim category.limit - answer.paid_by(c) == ledger.categories[c].limit - ledger.spent[c]

  count = answer.invoices.size
  prove ledger.shares == ledger.shares[..count] + answer.bookings.map(each => each.funded)
}

// No category may pay for a session on a closed day, so the ledger gives it nothing.
proof fn funds_no_closed_session(
  ledger: Ledger,
  situation: Situation,
  sessions: [Session],
  categories: [Category],
  at: Int,
) {
  spec expense = situation.invoices.size + at

  require opening.is_ledger_for(ledger, situation, sessions, categories)
  require 0 <= at < sessions.size and situation.has_closed(sessions[at].date)

  claim ledger.shares[expense].sum() == 0
}

// The answer passes over no category, since the ledger doesn't and closed claims stay as they were.
proof fn follows_order(
  ledger: Ledger,
  situation: Situation,
  sessions: [Session],
  categories: [Category],
  answer: Reassessment,
) {
  require opening.is_ledger_for(ledger, situation, sessions, categories)
  require opening.has_open_claims(ledger, situation)
  require ledger.pays_in_order_before(ledger.categories.size)
  require answer.invoices.size == situation.invoices.size and answer.bookings.size == sessions.size
  require every c, category in categories {
    category.limit - answer.paid_by(c) == ledger.categories[c].limit - ledger.spent[c]
  }

  require every at, each in answer.invoices {
    each.invoice == situation.invoices[at]
      and if situation.has_closed(each.invoice.date) {
        is_funded_as_claimed(each, categories)
      } else {
        each.funded == ledger.shares[at]
      }
  }

  require every at, each in answer.bookings {
    each.session == sessions[at] and each.funded == ledger.shares[answer.invoices.size + at]
  }

  claim answer.pays_in_order(situation, categories)
}

// The answer's open claims are the ledger's, so no rival keeps more of them.
proof fn no_rival_saves_a_change(
  ledger: Ledger,
  rival: Ledger,
  situation: Situation,
  answer: Reassessment,
) {
  require rival.funds_as_much_as(ledger) and opening.has_open_claims(ledger, situation)
  require answer.invoices.size == situation.invoices.size <= ledger.expenses.size
  require every at, each in answer.invoices {
    each.invoice == situation.invoices[at]
      and (situation.has_closed(each.invoice.date) or each.funded == ledger.shares[at])
  }

  require every e in 0..situation.invoices.size {
    every c in 0..ledger.categories.size { no_more_can_stay(ledger, e, c) }
  }

  claim saves_no_change(rival, answer, situation)

  prove every e in 0..ledger.expenses.size {
    every c in 0..ledger.categories.size {
      more_kept(rival, answer, situation, e, c) == rival.kept(e, c) - ledger.kept(e, c)
    }
  }
}
