// Makes room in a category, by moving spending along a route of other categories that may pay for
// it.
import ./bottleneck { is_at_best, is_behind, is_enclosed, is_trapped, no_more_can_stay }
import ./ledger { Ledger, Movable }
import ./plan { Amount }

// Up to `most` of an expense can go from one category to another, which leaves room in the first.
type Shift { expense: Size, from: Size, to: Size, most: Amount }

// A way to make room in `target`. The first shift goes to `spare`, which has room, and each later
// one goes into the room that the one before it left. With no shifts, `spare` is `target`.
pub type Route { target: Size, spare: Size, shifts: List<Shift> }

// Searches breadth first, from the categories that are marked in `targets` to one that has room. A
// target is a category in which the caller wants room.
pub fn shortest_route(ledger: Ledger, targets: [Bool], movable: Movable) -> Route? {
  proved require targets.size == ledger.categories.size
  claim if result is some(route) {
    route.is_sound(ledger) and route.target < targets.size and targets[route.target]
  }

  claim if result is some(route) { route.only_moves(ledger, movable) }

  // If there's no route, no other way of moving money would help either.
  claim if result is none and movable == :any_money {
    every e in 0..ledger.expenses.size {
      if is_behind(ledger, e, targets) { is_at_best(ledger, e) }
    }
  }

  // Nor could a target take back more of a claim, if the expense may go where there's room.
  claim if result is none and movable == :unclaimed_money {
    every e in 0..ledger.expenses.size {
      every c, is_target in targets {
        if is_target and has_room_for(ledger, e) { no_more_can_stay(ledger, e, c) }
      }
    }
  }

  count = ledger.categories.size
  var is_reached = copy targets
  var reached_by = List<Shift?>.filled(count, none), waiting = Deque<Size>()
  for category in 0..count {
    invariant every c in waiting.items() { c < count and is_reached[c] }
    invariant every c in 0..category {
      if targets[c] {
        waiting.items().has(c) and ledger.spent[c] == ledger.categories[c].limit
      }
    }

    if not is_reached[category] { continue }
    if ledger.room(category) > 0 { return route_to(category, reached_by) }
    waiting.push_back(category)
  }

  while waiting.pop_front() is some(from) {
    invariant is_trail(ledger, targets, movable, is_reached, reached_by)
    invariant is_searched(ledger, targets, movable, is_reached, waiting.items())

    for other in 0..ledger.expenses.size {
      invariant is_trail(ledger, targets, movable, is_reached, reached_by)
      invariant is_searched(ledger, targets, movable, is_reached, [from] + waiting.items())
      invariant every e in 0..other { is_trapped(ledger, e, from, is_reached, movable) }

      most = ledger.movable_amount(other, from, movable)
      if most == 0 { continue }
      for to in 0..count {
        invariant is_searched(ledger, targets, movable, is_reached, [from] + waiting.items())
        invariant every c in 0..to { is_reached[c] or not ledger.is_allowed(other, c) }

        if is_reached[to] or not ledger.may_pay(other, to) { continue }
        is_reached[to] = true
        reached_by[to] = Shift { expense: other, from, to, most }
        if ledger.room(to) > 0 { return route_to(to, reached_by) }
        waiting.push_back(to)
      }
    }
  }

  prove every e in 0..ledger.expenses.size {
    if movable == :any_money and is_behind(ledger, e, targets) { is_at_best(ledger, e) }
  } by {
    bottleneck.blocks(ledger, is_reached, e)
  }

  prove every e in 0..ledger.expenses.size {
    every c, is_target in targets {
      if movable == :unclaimed_money and is_target and has_room_for(ledger, e) {
        no_more_can_stay(ledger, e, c)
      }
    }
  } by {
    bottleneck.blocks_claim(ledger, is_reached, e, c)
  }

  none
}

fn route_to(spare: Size, reached_by: [Shift?]) -> Route {
  claim result.spare == spare and result.target == result.room_after(result.shifts.size)
  claim result.follows(reached_by) and reached_by.get(result.target) == some(none)
  claim every i, one in result.shifts {
    every j, other in result.shifts { i == j or one.from != other.from }
  }

  var route = Route { target: spare, spare, shifts: [] }
  while reached_by[route.target] is some(shift) {
    invariant route.spare == spare and route.target == route.room_after(route.shifts.size)

    route.shifts.push(shift)
    route.target = shift.from
  }

  prove every i in 0..=route.shifts.size {
    every j in i + 1..=route.shifts.size { route.room_after(i) != route.room_after(j) }
  } by {
    never_returns(route, reached_by, i, j)
  }

  route
}

// Makes room along the route, and pays as much of `wanted` as then fits.
pub fn pay_by(edit ledger: Ledger, route: Route, expense: Size, wanted: Amount) {
  proved require route.is_sound(ledger) and wanted <= ledger.gap(expense)
  proved require ledger.is_allowed(expense, route.target)
  claim ledger.only_adds_to(old ledger, expense)
  claim if route.only_moves(old ledger, :unclaimed_money) { ledger.moves_no_claim_of(old ledger) }
  claim (old ledger).gap(expense) - ledger.gap(expense) <= wanted
  claim every c in 0..ledger.spent.size {
    ledger.spent[c] - (old ledger).spent[c] <= (old ledger).gap(expense) - ledger.gap(expense)
  }

  amount = min(wanted, capacity(ledger, route))
  for at, shift in route.shifts {
    invariant ledger.funds_same_as(old ledger)
    invariant every c in 0..ledger.spent.size {
      ledger.spent[c] + (if c == route.room_after(at) { amount } else { 0 })
        == (old ledger).spent[c] + (if c == route.spare { amount } else { 0 })
    }

    invariant if route.only_moves(old ledger, :unclaimed_money) {
      ledger.moves_no_claim_of(old ledger) and every j in at..route.shifts.size {
        later = route.shifts[j]
        ledger.share(later.expense, later.from) >= (old ledger).share(later.expense, later.from)
      }
    }

    ledger.withdraw(shift.expense, shift.from, amount)
    ledger.pay(shift.expense, shift.to, amount)
  }

  ledger.pay(expense, route.target, amount)
}

// The most room that the route can make.
fn capacity(ledger: Ledger, route: Route) -> Amount {
  claim route.spare < ledger.spent.size
    and result <= ledger.categories[route.spare].limit - ledger.spent[route.spare]
  claim every shift in route.shifts { result <= shift.most }

  var amount = ledger.room(route.spare)
  for shift in route.shifts { amount = min(amount, shift.most) }
  amount
}

// The rest are terms for claims, and a lemma. They never run.

// Where the room is, after that many of the route's shifts.
spec fn Route.room_after(self, shifts: Int) -> Int {
  if 1 <= shifts <= @shifts.size { @shifts[shifts - 1].from } else { @spare }
}

// Whether the shifts join up from `spare` to `target`, and each goes to a category that may pay.
spec fn Route.is_sound(self, ledger: Ledger) -> Bool {
  @target == @room_after(@shifts.size) and every at, shift in @shifts {
    shift.to == @room_after(at) and ledger.is_allowed(shift.expense, shift.to)
  }
}

// Whether each shift takes only money that may be moved, and no two take it from one category.
spec fn Route.only_moves(self, ledger: Ledger, movable: Movable) -> Bool {
  (every shift in @shifts { shift.only_moves(ledger, movable) }) and every i, one in @shifts {
    every j, other in @shifts { i == j or one.from != other.from }
  }
}

spec fn Shift.only_moves(self, ledger: Ledger, movable: Movable) -> Bool {
  @most <= ledger.share(@expense, @from) - ledger.pinned(@expense, @from, movable)
}

// Whether following `reached_by` back from any category that's been reached is a way to a target.
spec fn is_trail(
  ledger: Ledger,
  targets: [Bool],
  movable: Movable,
  is_reached: [Bool],
  reached_by: [Shift?],
) -> Bool {
  is_reached.size == targets.size
    and reached_by.size == targets.size
    and every c, step in reached_by {
      match step {
        some(shift) => shift.to == c
          and ledger.is_allowed(shift.expense, c)
          and shift.only_moves(ledger, movable)
          and shift.from < is_reached.size
          and is_reached[shift.from]
        none => targets[c] or not is_reached[c]
      }
    }
}

// Whether the targets have been reached, and all that's been reached is full. The search has also
// followed every way out of each such category, unless it's `pending`.
spec fn is_searched(
  ledger: Ledger,
  targets: [Bool],
  movable: Movable,
  is_reached: [Bool],
  pending: [Size],
) -> Bool {
  is_reached.size == ledger.categories.size
    and targets.size == is_reached.size
    and (every c in pending { c < is_reached.size and is_reached[c] })
    and every c, is_in in is_reached {
      if is_in {
        ledger.spent[c] == ledger.categories[c].limit
          and (pending.has(c) or is_enclosed(ledger, c, is_reached, movable))
      } else {
        not targets[c]
      }
    }
}

spec fn has_room_for(ledger: Ledger, expense: Int) -> Bool {
  any c in 0..ledger.categories.size {
    ledger.is_allowed(expense, c) and ledger.spent[c] < ledger.categories[c].limit
  }
}

// Whether each shift is the one by which its category was reached.
spec fn Route.follows(self, reached_by: [Shift?]) -> Bool {
  every at, shift in @shifts {
    0 <= @room_after(at) < reached_by.size and reached_by[@room_after(at)] == shift
  }
}

// A route that came back to a category would go round for ever, and this one ends.
proof fn never_returns(route: Route, reached_by: [Shift?], i: Int, j: Int) {
  require route.follows(reached_by) and 0 <= i < j <= route.shifts.size
  require reached_by.get(route.room_after(route.shifts.size)) == some(none)
  claim route.room_after(i) != route.room_after(j)
  decreases route.shifts.size - j

  if j < route.shifts.size { never_returns(route, reached_by, i + 1, j + 1) }
}
