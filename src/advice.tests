// Tries the whole library on generated families, against a model and against what would harm them.
import ./explain
import ./families { Families }
import ./model { Step, fee_on, is_free_to_cancel, least_unfunded, year_cost }
import ./notice { Counting }
import ./plan { Expense, Money, Share }
import ./reassess { Reassessment, reassess }
import ./report
import ./situation { Invoice, Situation }

fn going_ahead(answer: Reassessment) -> List<Int> {
  List
    .filled_by(answer.bookings.size, at => at)
    .filter(at => answer.bookings[at].decision != :cancel)
}

test "the sessions that go ahead are the model's, at the least cost to the family" (
  families: Families,
) {
  for (entered, today) in families.list() {
    answer = reassess(entered, today)
    expect going_ahead(answer) == model.sessions_ahead(entered, today).sorted()
    expect answer.family_paid() == year_cost(entered, today, going_ahead(answer))
  }
}

test "the revised plan and the answer's dropped categories are the situation's categories" (
  families: Families,
) {
  for (entered, today) in families.list() {
    expect entered.revised_plan + reassess(entered, today).dropped == entered.categories()
  }
}

test "each invoice and each session costs the family what the model says" (families: Families) {
  for (entered, today) in families.list() {
    answer = reassess(entered, today)
    expect answer.invoices.map(each => Money(each.family_paid)) == model.invoice_costs(entered)
    expect answer.bookings.map(each => Money(each.family_paid))
      == model.session_costs(entered, today)
  }
}

test "standing bookings get the same advice, or the same day refused, as sessions typed by hand" (
  families: Families,
) {
  for (entered, today) in families.with_repeats() {
    by_hand = model.typed_out(entered)
    answer = reassess(entered, today) catch problem {
      expect reassess(by_hand, today) fails :already_invoiced(number, day)
        and problem == :booked_day_invoiced(number, day)
      continue
    }

    expect answer.bookings.map(each => each.session) == by_hand.sessions
    expect answer == reassess(by_hand, today)
    expect report.text(entered, answer, today) == report.text(by_hand, answer, today)
  }
}

// Takes the first step that the refusal's words give, on the entry that the invoice matches.
fn follow_refusal(edit entered: Situation, message: Str) {
  number = message.words().list()[1]
  paid = entered.invoices.first_where(each => each.number == number) else panic("no such invoice")
  at = entered.sessions.find_where(
    entry => model.sessions_of(entry).any(each => model.is_match(paid, each) and not each.separate)
  ) else panic("no session matches")

  if message.contains("remove the session") {
    _ = entered.sessions.remove(at)
  } else {
    expect message.contains(`add that day to its "except"`)
    edit repeats = entered.sessions[at].repeats else panic("not a standing booking")
    repeats.except.push(paid.date)
  }
}

test "a family that does as the refusals say loses each paid session, and no other" (
  families: Families,
  position: u8,
) {
  for (before, today) in families.with_repeats() {
    booked = model.typed_out(before).sessions
    if booked.is_empty() { continue }
    held = booked[Int(position) % booked.size]
    var entered = copy before
    entered.invoices.push(Invoice {
      number: "new",
      provider: held.provider,
      service: held.service,
      date: held.date,
      amount: held.price,
    })

    loop {
      answer = reassess(entered, today) catch problem {
        follow_refusal(edit entered, "{problem}")
        continue
      }

      expect answer.bookings.map(each => each.session) == booked.filter(
        each => each.separate or not entered.invoices.any(paid => model.is_match(paid, each))
      )
      break
    }
  }
}

test "canceling is free on the day that's given, and not on the next" (families: Families) {
  for (entered, today) in families.list() {
    for booking in reassess(entered, today).bookings {
      day_after = booking.last_free_day.plus_days(1) else panic("outside the calendar")
      expect is_free_to_cancel(entered, booking.session, booking.last_free_day)
      expect not is_free_to_cancel(entered, booking.session, day_after)
    }
  }
}

test "a listed holiday is never taken for a day of notice, however the days are counted" (
  families: Families,
  countings: [Counting; 3],
) {
  for (before, today) in families.list() {
    var entered = copy before
    for at, counting in countings { entered.providers[at].counting = counting }
    answer = reassess(entered, today) catch _ {
      expect entered.providers.any(
        each => each.counting == :calendar_days and each.holidays.size > 0
      )
      continue
    }

    for booking in answer.bookings {
      terms = entered.provider_of(booking.session)
      notice = booking.last_free_day.through(booking.session.date)
        .count(day => day != booking.session.date and not terms.holidays.has(day))
      expect notice >= terms.notice_days or terms.late_fee_percent == 0
    }
  }
}

test "no session is canceled that the plan and the private budget could cover" (
  families: Families,
) {
  for (entered, today) in families.list() {
    answer = reassess(entered, today)
    for at, booking in answer.bookings {
      if booking.decision != :cancel { continue }
      expect year_cost(entered, today, going_ahead(answer) + [at])
        > max(answer.family_paid(), entered.private_budget)
      expect booking.funded.sum() == 0

      // A late fee of less than half a cent is rounded away.
      percent = entered.provider_of(booking.session).late_fee_percent
      is_rounded_away = booking.session.price.units * percent < 50
      expect (booking.family_paid == 0) == (today <= booking.last_free_day or is_rounded_away)
    }
  }
}

test "over its budget, a family only pays for what's essential or dearer to cancel" (
  families: Families,
) {
  for (entered, today) in families.list() {
    answer = reassess(entered, today)
    if answer.family_paid() <= entered.private_budget { continue }

    for booking in answer.bookings {
      expect booking.session.essential
        or booking.family_paid <= fee_on(entered, booking.session, today)
    }
  }
}

test "over its budget, a family can't lower the year's cost by canceling one more session" (
  families: Families,
) {
  for (entered, today) in families.list() {
    answer = reassess(entered, today)
    if answer.family_paid() <= entered.private_budget { continue }

    ahead = going_ahead(answer)
    for at in ahead {
      expect entered.sessions[at].essential
        or year_cost(entered, today, ahead.filter(other => other != at)) >= answer.family_paid()
    }
  }
}

test "each plan's shortfall is the least that any allocation leaves" (families: Families) {
  for (entered, _) in families.list() {
    every_session = List.filled_by(entered.sessions.size, at => at)
    expect explain.revised_shortfall(entered) == least_unfunded(entered, every_session)

    undated = Situation { ..entered, revision_starts: none, claims_closed_through: none }
    expect explain.shortfall(entered, entered.revised_plan)
      == least_unfunded(undated, every_session)
    expect explain.shortfall(entered, entered.original_plan)
      == least_unfunded(Situation { ..undated, revised_plan: entered.original_plan }, every_session)
  }
}

test "once the family has made the moves, the advice stands and asks for no more" (
  families: Families,
) {
  for (before, today) in families.list() {
    var entered = copy before
    answer = reassess(entered, today)
    for at, funding in answer.invoices {
      var paid = Map<Text, Money>()
      for share in funding.invoice.claimed { paid.get_or_insert(share.category, 0) += share.amount }
      for move in explain.moves(funding, entered.categories()) {
        if move.from is :category(name) { paid[name] -= move.amount }
        if move.to is :category(name) { paid.get_or_insert(name, 0) += move.amount }
      }

      expect entered.categories().map(each => paid.get(each.name) else 0)
        == funding.funded.map(each => Money(each))
      expect paid.values().sum() == funding.funded.sum()
      entered.invoices[at].claimed = paid.map((category, amount) => Share { category, amount })
    }

    again = reassess(entered, today)
    expect going_ahead(again) == going_ahead(answer) and again.family_paid() == answer.family_paid()
    expect again.invoices.all(each => explain.moves(each, entered.categories()).is_empty())
  }
}

test "a family that follows the advice isn't told to cancel more once deadlines have passed" (
  families: Families,
  days_later: Step,
) {
  for (before, today) in families.list() {
    answer = reassess(before, today)
    fees = answer.bookings.filter(each => each.decision == :cancel).sum(each => each.family_paid)
    entered = Situation {
      ..before,
      sessions: going_ahead(answer).map(at => before.sessions[at]),
      private_budget: max(before.private_budget - fees, 0),
    }

    again = reassess(entered, today.plus_days(days_later) else panic("outside the calendar"))
    expect again.bookings.all(each => each.decision != :cancel)
    expect again.family_paid() + fees == answer.family_paid()
  }
}

// Whether a cent more of the invoice could be in the category, with nothing funded less and every
// other claim that's in its place left there.
fn could_keep_more(entered: Situation, answer: Reassessment, invoice: Int, category: Int) -> Bool {
  var left = model.all_categories(entered), rest = List<Expense>()
  for at, each in answer.invoices {
    var movable: Money = each.funded.sum()
    for c, funded in each.funded {
      cent: Money = if at == invoice and c == category { 0.01 } else { 0 }
      staying = min(funded, claimed_from(each.invoice, left[c].name)) + cent
      if staying > left[c].limit { return false }
      left[c].limit -= staying
      movable -= staying
    }

    rest.push(Expense {
      service: each.invoice.service,
      date: each.invoice.date,
      amount: max(movable, 0),
    })
  }

  for each in answer.bookings {
    rest.push(Expense {
      service: each.session.service,
      date: each.session.date,
      amount: each.funded.sum(),
    })
  }

  model.most_fundable(entered, left, rest) == rest.sum(each => each.amount)
}

fn claimed_from(invoice: Invoice, category: Str) -> Money {
  invoice.claimed.filter(each => each.category == category).sum(each => each.amount)
}

test "no claim is moved or repaid that could have stayed" (families: Families) {
  for (entered, today) in families.list() {
    answer = reassess(entered, today)
    for at, each in answer.invoices {
      invoice = each.invoice
      for c, category in model.all_categories(entered) {
        if not model.may_pay(entered, category.name, invoice.service, invoice.date) { continue }
        expect each.funded[c] >= claimed_from(invoice, category.name)
          or not could_keep_more(entered, answer, at, c)
      }
    }
  }
}

test "the changes take no more out of a category than the claim that doesn't stay there" (
  families: Families,
) {
  for (entered, today) in families.list() {
    answer = reassess(entered, today)
    changes = explain.claim_changes(answer, entered.revised_plan)
    for each in answer.invoices {
      for c, category in entered.categories() {
        taken = changes
          .filter(one => one.invoice == each.invoice and one.move.from == :category(category.name))
          .sum(one => one.move.amount)
        expect taken == max(claimed_from(each.invoice, category.name) - each.funded[c], 0)
      }
    }
  }
}

test "nothing is changed or funded for a day that's closed" (families: Families) {
  for (entered, today) in families.list() {
    answer = reassess(entered, today)
    for change in explain.claim_changes(answer, entered.revised_plan) {
      expect model.is_open(entered, change.invoice.date)
    }

    for each in answer.bookings {
      expect model.is_open(entered, each.session.date) or each.family_paid == each.session.price
    }
  }
}

test "once the family has made the changes, closing its claims costs it nothing" (
  families: Families,
) {
  for (before, today) in families.list() {
    answer = reassess(before, today)
    var entered = Situation { ..before, claims_closed_through: today.plus_days(-1) }
    for at, funding in answer.invoices {
      entered.invoices[at].claimed = List.filled_by(funding.funded.size, c => Share {
        category: before.categories()[c].name,
        amount: funding.funded[c],
      })
    }

    // A session that was held and never invoiced would lose its funding.
    if answer.bookings.any(each => each.session.date < today and each.funded.sum() > 0) { continue }
    again = reassess(entered, today)
    expect going_ahead(again) == going_ahead(answer) and again.family_paid() == answer.family_paid()
  }
}
