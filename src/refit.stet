// Finds room for an expense, by moving other spending to other categories that may pay for it.
//
// This is a maximum flow, found one augmenting path at a time. lib/graph's would start afresh for
// each expense, and wouldn't keep what earlier, more important expenses have been given.
import ./bottleneck { is_at_best, is_behind, is_enclosed, is_trapped, no_more_can_stay }
import ./ledger { Ledger, Movable }
import ./plan { Amount }

// Up to `most` of an expense can go from one category to another, which leaves room in the first.
type Shift { expense: Size, from: Size, to: Size, most: Amount }

// A way to make room in `target`. The first shift goes to `spare`, which has room, and each later
// one goes into the room that the one before it left. With no shifts, `spare` is `target`.
type Route { target: Size, spare: Size, shifts: List<Shift> }

// Where the room is, after that many of the route's shifts.
spec fn Route.room_after(self, shifts: Int) -> Int {
  if 1 <= shifts <= @shifts.size { @shifts[shifts - 1].from } else { @spare }
}

// Whether the shifts join up from `spare` to `target`, and each goes to a category that may pay.
spec fn Route.is_sound(self, ledger: Ledger) -> Bool {
  @target == @room_after(@shifts.size) and every at, shift in @shifts {
    shift.to == @room_after(at) and ledger.is_allowed(shift.expense, shift.to)
  }
}

// Whether each shift takes only money that may be moved, and no two take it from one category.
spec fn Route.only_moves(self, ledger: Ledger, movable: Movable) -> Bool {
  (every shift in @shifts { shift.only_moves(ledger, movable) }) and every i, one in @shifts {
    every j, other in @shifts { i == j or one.from != other.from }
  }
}

spec fn Shift.only_moves(self, ledger: Ledger, movable: Movable) -> Bool {
  @most <= ledger.share(@expense, @from) - ledger.pinned(@expense, @from, movable)
}

// Funds what has been claimed already: where it was claimed if it still fits, or else elsewhere.
// Expenses are taken in the given order.
pub fn fund_claims(edit ledger: Ledger, order: [Size]) {
  claim ledger.has_inputs_of(old ledger)
  claim every e in 0..ledger.expenses.size { order.has(e) or ledger.gap(e) == (old ledger).gap(e) }

  for expense in order {
    for category in 0..ledger.categories.size {
      ledger.pay(expense, category, ledger.claimed_amount(expense, category))
    }
  }

  for expense in order {
    entry = ledger.expenses[expense]
    fund(edit ledger, expense, leaving: entry.amount - entry.claimed.sum(share => share.amount))
  }
}

// Funds the expense until only `leaving` is unfunded, or as nearly as can be done without any other
// expense getting less.
pub fn fund(edit ledger: Ledger, expense: Size, leaving: Amount = 0) {
  claim ledger.only_adds_to(old ledger, expense)
  claim if leaving == 0 { is_at_best(ledger, expense) }

  targets = List.filled_by(ledger.categories.size, category => ledger.may_pay(expense, category))

  // One kind of route is used up before the next. If they took turns, each could undo a shift that
  // the other had made, and a large sum would move a cent at a time.
  for movable in [Movable.unclaimed_money, :any_money] {
    while ledger.unfunded(expense) > leaving {
      route = shortest_route(ledger, targets, movable) else break
      pay_by(edit ledger, route, expense, ledger.unfunded(expense) - leaving)
    }
  }
}

// Puts claims back where they were made, as far as moving unclaimed money can make room for them.
// A route may move a claim where other money would have done, and later routes may free its place.
pub fn restore_claims(edit ledger: Ledger, order: [Size]) {
  proved require every e in order { is_at_best(ledger, e) }
  claim ledger.funds_same_as(old ledger)
  claim every e in order {
    every c in 0..ledger.categories.size { no_more_can_stay(ledger, e, c) }
  }

  for turn, expense in order {
    invariant ledger.funds_same_as(old ledger)
    invariant every e in order[..turn] {
      every c in 0..ledger.categories.size { no_more_can_stay(ledger, e, c) }
    }

    for to in 0..ledger.categories.size {
      invariant every e in order[..turn] {
        every c in 0..ledger.categories.size { no_more_can_stay(ledger, e, c) }
      }

      invariant every c in 0..to { no_more_can_stay(ledger, expense, c) }

      if ledger.may_pay(expense, to) { restore_claim(edit ledger, expense, to) }
    }
  }
}

// Moves as much of the expense as it can back to a category that it was claimed from.
fn restore_claim(edit ledger: Ledger, expense: Size, to: Size) {
  proved require ledger.is_allowed(expense, to) and is_at_best(ledger, expense)
  claim ledger.funds_same_as(old ledger) and ledger.moves_no_claim_of(old ledger)
  claim no_more_can_stay(ledger, expense, to)

  // A route may shift some of this very expense to a category that's had its turn, so one round
  // isn't enough. Each round puts back at least half of what's left to move.
  while ledger.shares[expense][to] < ledger.claimed_amount(expense, to)
      and has_unclaimed_money(ledger, expense) {
    invariant ledger.funds_same_as(old ledger) and ledger.moves_no_claim_of(old ledger)

    for from in 0..ledger.categories.size {
      if not move_back(edit ledger, expense, from, to) { return }
    }
  }

  prove if ledger.share(expense, to) < ledger.claimed(expense, to) {
    no_more_can_stay(ledger, expense, to)
  } by {
    bottleneck.nothing_left_to_put_back(ledger, expense, to)
  }
}

// Moves the expense's unclaimed money from one category, back to one that it was claimed from.
// Returns false if no more room can be made there.
fn move_back(edit ledger: Ledger, expense: Size, from: Size, to: Size) -> Bool {
  proved require ledger.is_allowed(expense, to)
  claim ledger.funds_same_as(old ledger) and ledger.moves_no_claim_of(old ledger)
  claim result or no_more_can_stay(ledger, expense, to)

  amount = min(
    ledger.claimed_amount(expense, to) - ledger.shares[expense][to],
    ledger.movable_amount(expense, from, :unclaimed_money),
  )
  if amount <= 0 { return true }

  // Withdrawing it first lets other spending take its place.
  leaving = ledger.unfunded(expense)
  ledger.withdraw(expense, from, amount)
  targets = List.filled_by(ledger.categories.size, category => category == to)
  while ledger.unfunded(expense) > leaving {
    invariant ledger.has_inputs_of(old ledger) and ledger.moves_no_claim_of(old ledger)
    invariant every e in 0..ledger.expenses.size {
      e == expense or ledger.gap(e) == (old ledger).gap(e)
    }

    invariant 0
      <= ledger.gap(expense) - leaving
      <= ledger.categories[from].limit - ledger.spent[from]

    route = shortest_route(ledger, targets, :unclaimed_money) else {
      ledger.pay(expense, from, ledger.unfunded(expense) - leaving)
      return false
    }

    pay_by(edit ledger, route, expense, ledger.unfunded(expense) - leaving)
  }

  true
}

// Moves unclaimed money to the earliest category that may pay it and has room. Putting a claim back
// can free a category that was full when a later one was asked.
pub fn prefer_earlier(edit ledger: Ledger) {
  claim ledger.funds_same_as(old ledger) and ledger.moves_no_claim_of(old ledger)
  claim ledger.pays_in_order_before(ledger.categories.size)

  for to in 0..ledger.categories.size {
    // Money only leaves the categories after `to`, so one that's had its turn never gets room back.
    invariant ledger.pays_in_order_before(to)

    for expense in 0..ledger.expenses.size {
      invariant ledger.funds_same_as(old ledger) and ledger.moves_no_claim_of(old ledger)
      invariant ledger.pays_in_order_before(to)
      invariant every e in 0..expense { not ledger.passes_over(e, to) }

      if ledger.room(to) > 0 and ledger.may_pay(expense, to) { move_up(edit ledger, expense, to) }
    }
  }
}

// Moves what fits of the expense's unclaimed money to a category, from those after it, last first.
fn move_up(edit ledger: Ledger, expense: Size, to: Size) {
  proved require ledger.is_allowed(expense, to)
  claim ledger.funds_same_as(old ledger) and ledger.moves_no_claim_of(old ledger)
  claim not ledger.passes_over(expense, to) and passes_over_no_more(ledger, old ledger, to)

  for from in reverse to + 1..ledger.categories.size {
    invariant ledger.funds_same_as(old ledger) and ledger.moves_no_claim_of(old ledger)
    invariant ledger.spent[to] == ledger.categories[to].limit
      or every c in from..ledger.categories.size {
        ledger.share(expense, c) <= ledger.claimed(expense, c)
      }

    amount = min(ledger.room(to), ledger.movable_amount(expense, from, :unclaimed_money))
    ledger.withdraw(expense, from, amount)
    ledger.pay(expense, to, amount)
  }
}

// Whether no category, up to and including `last`, is passed over where it wasn't `before`.
spec fn passes_over_no_more(ledger: Ledger, before: Ledger, last: Int) -> Bool {
  every e in 0..ledger.expenses.size {
    every c in 0..=last { before.passes_over(e, c) or not ledger.passes_over(e, c) }
  }
}

// Makes room along the route, and pays as much of `wanted` as then fits.
fn pay_by(edit ledger: Ledger, route: Route, expense: Size, wanted: Amount) {
  proved require route.is_sound(ledger) and wanted <= ledger.gap(expense)
  proved require ledger.is_allowed(expense, route.target)
  claim ledger.only_adds_to(old ledger, expense)
  claim if route.only_moves(old ledger, :unclaimed_money) { ledger.moves_no_claim_of(old ledger) }
  claim (old ledger).gap(expense) - ledger.gap(expense) <= wanted
  claim every c in 0..ledger.spent.size {
    ledger.spent[c] - (old ledger).spent[c] <= (old ledger).gap(expense) - ledger.gap(expense)
  }

  amount = min(wanted, capacity(ledger, route))
  for at, shift in route.shifts {
    invariant ledger.funds_same_as(old ledger)
    invariant every c in 0..ledger.spent.size {
      ledger.spent[c] + (if c == route.room_after(at) { amount } else { 0 })
        == (old ledger).spent[c] + (if c == route.spare { amount } else { 0 })
    }

    invariant if route.only_moves(old ledger, :unclaimed_money) {
      ledger.moves_no_claim_of(old ledger) and every j in at..route.shifts.size {
        later = route.shifts[j]
        ledger.share(later.expense, later.from) >= (old ledger).share(later.expense, later.from)
      }
    }

    ledger.withdraw(shift.expense, shift.from, amount)
    ledger.pay(shift.expense, shift.to, amount)
  }

  ledger.pay(expense, route.target, amount)
}

fn has_unclaimed_money(ledger: Ledger, expense: Size) -> Bool {
  claim result
    or every c in 0..ledger.categories.size { ledger.share(expense, c) == ledger.kept(expense, c) }

  for category in 0..ledger.categories.size {
    if ledger.movable_amount(expense, category, :unclaimed_money) > 0 { return true }
  }

  false
}

// The most room that the route can make.
fn capacity(ledger: Ledger, route: Route) -> Amount {
  claim route.spare < ledger.spent.size
    and result <= ledger.categories[route.spare].limit - ledger.spent[route.spare]
  claim every shift in route.shifts { result <= shift.most }

  var amount = ledger.room(route.spare)
  for shift in route.shifts { amount = min(amount, shift.most) }
  amount
}

// Whether following `reached_by` back from any category that's been reached is a way to a target.
spec fn is_trail(
  ledger: Ledger,
  targets: [Bool],
  movable: Movable,
  is_reached: [Bool],
  reached_by: [Shift?],
) -> Bool {
  is_reached.size == targets.size
    and reached_by.size == targets.size
    and every c, step in reached_by {
      match step {
        some(shift) => shift.to == c
          and ledger.is_allowed(shift.expense, c)
          and shift.only_moves(ledger, movable)
          and shift.from < is_reached.size
          and is_reached[shift.from]
        none => targets[c] or not is_reached[c]
      }
    }
}

// Whether the targets have been reached, and all that's been reached is full. The search has also
// followed every way out of each such category, unless it's `pending`.
spec fn is_searched(
  ledger: Ledger,
  targets: [Bool],
  movable: Movable,
  is_reached: [Bool],
  pending: [Size],
) -> Bool {
  is_reached.size == ledger.categories.size
    and targets.size == is_reached.size
    and (every c in pending { c < is_reached.size and is_reached[c] })
    and every c, is_in in is_reached {
      if is_in {
        ledger.spent[c] == ledger.categories[c].limit
          and (pending.has(c) or is_enclosed(ledger, c, is_reached, movable))
      } else {
        not targets[c]
      }
    }
}

spec fn has_room_for(ledger: Ledger, expense: Int) -> Bool {
  any c in 0..ledger.categories.size {
    ledger.is_allowed(expense, c) and ledger.spent[c] < ledger.categories[c].limit
  }
}

// Searches breadth first, from the categories that are marked in `targets` to one that has room. A
// target is a category in which the caller wants room.
fn shortest_route(ledger: Ledger, targets: [Bool], movable: Movable) -> Route? {
  proved require targets.size == ledger.categories.size
  claim if result is some(route) {
    route.is_sound(ledger) and route.target < targets.size and targets[route.target]
  }

  claim if result is some(route) { route.only_moves(ledger, movable) }

  // If there's no route, no other way of moving money would help either.
  claim if result is none and movable == :any_money {
    every e in 0..ledger.expenses.size {
      if is_behind(ledger, e, targets) { is_at_best(ledger, e) }
    }
  }

  // Nor could a target take back more of a claim, if the expense may go where there's room.
  claim if result is none and movable == :unclaimed_money {
    every e in 0..ledger.expenses.size {
      every c, is_target in targets {
        if is_target and has_room_for(ledger, e) { no_more_can_stay(ledger, e, c) }
      }
    }
  }

  count = ledger.categories.size
  var is_reached = copy targets
  var reached_by = List<Shift?>.filled(count, none), waiting = Deque<Size>()
  for category in 0..count {
    invariant every c in waiting.items() { c < count and is_reached[c] }
    invariant every c in 0..category {
      if targets[c] {
        waiting.items().has(c) and ledger.spent[c] == ledger.categories[c].limit
      }
    }

    if not is_reached[category] { continue }
    if ledger.room(category) > 0 { return route_to(category, reached_by) }
    waiting.push_back(category)
  }

  while waiting.pop_front() is some(from) {
    invariant is_trail(ledger, targets, movable, is_reached, reached_by)
    invariant is_searched(ledger, targets, movable, is_reached, waiting.items())

    for other in 0..ledger.expenses.size {
      invariant is_trail(ledger, targets, movable, is_reached, reached_by)
      invariant is_searched(ledger, targets, movable, is_reached, [from] + waiting.items())
      invariant every e in 0..other { is_trapped(ledger, e, from, is_reached, movable) }

      most = ledger.movable_amount(other, from, movable)
      if most == 0 { continue }
      for to in 0..count {
        invariant is_searched(ledger, targets, movable, is_reached, [from] + waiting.items())
        invariant every c in 0..to { is_reached[c] or not ledger.is_allowed(other, c) }

        if is_reached[to] or not ledger.may_pay(other, to) { continue }
        is_reached[to] = true
        reached_by[to] = Shift { expense: other, from, to, most }
        if ledger.room(to) > 0 { return route_to(to, reached_by) }
        waiting.push_back(to)
      }
    }
  }

  prove every e in 0..ledger.expenses.size {
    if movable == :any_money and is_behind(ledger, e, targets) { is_at_best(ledger, e) }
  } by {
    bottleneck.blocks(ledger, is_reached, e)
  }

  prove every e in 0..ledger.expenses.size {
    every c, is_target in targets {
      if movable == :unclaimed_money and is_target and has_room_for(ledger, e) {
        no_more_can_stay(ledger, e, c)
      }
    }
  } by {
    bottleneck.blocks_claim(ledger, is_reached, e, c)
  }

  none
}

fn route_to(spare: Size, reached_by: [Shift?]) -> Route {
  claim result.spare == spare and result.target == result.room_after(result.shifts.size)
  claim result.follows(reached_by) and reached_by.get(result.target) == some(none)
  claim every i, one in result.shifts {
    every j, other in result.shifts { i == j or one.from != other.from }
  }

  var route = Route { target: spare, spare, shifts: [] }
  while reached_by[route.target] is some(shift) {
    invariant route.spare == spare and route.target == route.room_after(route.shifts.size)

    route.shifts.push(shift)
    route.target = shift.from
  }

  prove every i in 0..=route.shifts.size {
    every j in i + 1..=route.shifts.size { route.room_after(i) != route.room_after(j) }
  } by {
    never_returns(route, reached_by, i, j)
  }

  route
}

// Whether each shift is the one by which its category was reached.
spec fn Route.follows(self, reached_by: [Shift?]) -> Bool {
  every at, shift in @shifts {
    0 <= @room_after(at) < reached_by.size and reached_by[@room_after(at)] == shift
  }
}

// A route that came back to a category would go round for ever, and this one ends.
proof fn never_returns(route: Route, reached_by: [Shift?], i: Int, j: Int) {
  require route.follows(reached_by) and 0 <= i < j <= route.shifts.size
  require reached_by.get(route.room_after(route.shifts.size)) == some(none)
  claim route.room_after(i) != route.room_after(j)
  decreases route.shifts.size - j

  if j < route.shifts.size { never_returns(route, reached_by, i + 1, j + 1) }
}
