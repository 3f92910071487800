// Settles which category pays, once it's been decided how much of each expense is funded. The
// routes that made room may have moved more claims, or used later categories, than the end result
// needs.
import ./bottleneck { is_at_best, no_more_can_stay }
import ./ledger { Ledger }
import ./routes { pay_by, shortest_route }

// Leaves every claim where it was made if it can, and has the earliest categories pay the rest.
// Where only some claims can go back, those that are first in `order` do.
pub fn settle(edit ledger: Ledger, order: [Size]) {
  proved require every e in order { is_at_best(ledger, e) }
  claim ledger.funds_same_as(old ledger)
  claim every e in order {
    every c in 0..ledger.categories.size { no_more_can_stay(ledger, e, c) }
  }

  claim ledger.pays_in_order_before(ledger.categories.size)

  restore_claims(edit ledger, order)
  prefer_earlier(edit ledger)
}

// Puts claims back where they were made, as far as moving unclaimed money can make room for them.
// A route may move a claim where other money would have done, and later routes may free its place.
fn restore_claims(edit ledger: Ledger, order: [Size]) {
  proved require every e in order { is_at_best(ledger, e) }
  claim ledger.funds_same_as(old ledger)
  claim every e in order {
    every c in 0..ledger.categories.size { no_more_can_stay(ledger, e, c) }
  }

  for turn, expense in order {
    invariant ledger.funds_same_as(old ledger)
    invariant every e in order[..turn] {
      every c in 0..ledger.categories.size { no_more_can_stay(ledger, e, c) }
    }

    for to in 0..ledger.categories.size {
      invariant every e in order[..turn] {
        every c in 0..ledger.categories.size { no_more_can_stay(ledger, e, c) }
      }

      invariant every c in 0..to { no_more_can_stay(ledger, expense, c) }

      if ledger.may_pay(expense, to) { restore_claim(edit ledger, expense, to) }
    }
  }
}

// Moves as much of the expense as it can back to a category that it was claimed from.
fn restore_claim(edit ledger: Ledger, expense: Size, to: Size) {
  proved require ledger.is_allowed(expense, to) and is_at_best(ledger, expense)
  claim ledger.funds_same_as(old ledger) and ledger.moves_no_claim_of(old ledger)
  claim no_more_can_stay(ledger, expense, to)

  // A route may shift some of this very expense to a category that's had its turn, so one round
  // isn't enough. But a route shifts each expense at most once, since the search reaches all of an
  // expense's categories together. So a round leaves no more behind than it puts back, and what's
  // left to move at least halves.
  while ledger.shares[expense][to] < ledger.claimed_amount(expense, to)
      and has_unclaimed_money(ledger, expense) {
    invariant ledger.funds_same_as(old ledger) and ledger.moves_no_claim_of(old ledger)

    for from in 0..ledger.categories.size {
      if not move_back(edit ledger, expense, from, to) { return }
    }
  }

  prove if ledger.share(expense, to) < ledger.claimed(expense, to) {
    no_more_can_stay(ledger, expense, to)
  } by {
    bottleneck.nothing_left_to_put_back(ledger, expense, to)
  }
}

fn has_unclaimed_money(ledger: Ledger, expense: Size) -> Bool {
  claim result
    or every c in 0..ledger.categories.size { ledger.share(expense, c) == ledger.kept(expense, c) }

  for category in 0..ledger.categories.size {
    if ledger.movable_amount(expense, category, :unclaimed_money) > 0 { return true }
  }

  false
}

// Moves the expense's unclaimed money from one category, back to one that it was claimed from.
// Returns false if no more room can be made there.
fn move_back(edit ledger: Ledger, expense: Size, from: Size, to: Size) -> Bool {
  proved require ledger.is_allowed(expense, to)
  claim ledger.funds_same_as(old ledger) and ledger.moves_no_claim_of(old ledger)
  claim result or no_more_can_stay(ledger, expense, to)

  amount = min(
    ledger.claimed_amount(expense, to) - ledger.shares[expense][to],
    ledger.movable_amount(expense, from, :unclaimed_money),
  )
  if amount <= 0 { return true }

  // Withdrawing it first lets other spending take its place.
  leaving = ledger.unfunded(expense)
  ledger.withdraw(expense, from, amount)
  targets = List.filled_by(ledger.categories.size, category => category == to)
  while ledger.unfunded(expense) > leaving {
    invariant ledger.has_inputs_of(old ledger) and ledger.moves_no_claim_of(old ledger)
    invariant every e in 0..ledger.expenses.size {
      e == expense or ledger.gap(e) == (old ledger).gap(e)
    }

    invariant 0
      <= ledger.gap(expense) - leaving
      <= ledger.categories[from].limit - ledger.spent[from]

    route = shortest_route(ledger, targets, :unclaimed_money) else {
      ledger.pay(expense, from, ledger.unfunded(expense) - leaving)
      return false
    }

    pay_by(edit ledger, route, expense, ledger.unfunded(expense) - leaving)
  }

  true
}

// Moves unclaimed money to the earliest category that may pay it and has room. Putting a claim back
// can free a category that was full when a later one was asked.
fn prefer_earlier(edit ledger: Ledger) {
  claim ledger.funds_same_as(old ledger) and ledger.moves_no_claim_of(old ledger)
  claim ledger.pays_in_order_before(ledger.categories.size)

  for to in 0..ledger.categories.size {
    // Money only leaves the categories after `to`, so one that's had its turn never gets room back.
    invariant ledger.pays_in_order_before(to)

    for expense in 0..ledger.expenses.size {
      invariant ledger.funds_same_as(old ledger) and ledger.moves_no_claim_of(old ledger)
      invariant ledger.pays_in_order_before(to)
      invariant every e in 0..expense { not ledger.passes_over(e, to) }

      if ledger.room(to) > 0 and ledger.may_pay(expense, to) { move_up(edit ledger, expense, to) }
    }
  }
}

// Moves what fits of the expense's unclaimed money to a category, from those after it, last first.
fn move_up(edit ledger: Ledger, expense: Size, to: Size) {
  proved require ledger.is_allowed(expense, to)
  claim ledger.funds_same_as(old ledger) and ledger.moves_no_claim_of(old ledger)
  claim not ledger.passes_over(expense, to) and passes_over_no_more(ledger, old ledger, to)

  for from in reverse to + 1..ledger.categories.size {
    invariant ledger.funds_same_as(old ledger) and ledger.moves_no_claim_of(old ledger)
    invariant ledger.spent[to] == ledger.categories[to].limit
      or every c in from..ledger.categories.size {
        ledger.share(expense, c) <= ledger.claimed(expense, c)
      }

    amount = min(ledger.room(to), ledger.movable_amount(expense, from, :unclaimed_money))
    ledger.withdraw(expense, from, amount)
    ledger.pay(expense, to, amount)
  }
}

// Whether no category, up to and including `last`, is passed over where it wasn't `before`.
spec fn passes_over_no_more(ledger: Ledger, before: Ledger, last: Int) -> Bool {
  every e in 0..ledger.expenses.size {
    every c in 0..=last { before.passes_over(e, c) or not ledger.passes_over(e, c) }
  }
}
