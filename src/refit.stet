// Finds room for an expense, by moving other spending to other categories that may pay for it.
//
// This is a maximum flow, found one augmenting path at a time. lib/graph's would start afresh for
// each expense, and wouldn't keep what earlier, more important expenses have been given.
import ./ledger { Ledger }
import ./plan { Amount }

// Part of an expense goes from one category to another, which leaves room in the first.
type Shift { expense: Size, from: Size, to: Size }

// A way to make room in `payer`. The first shift goes to `spare`, which has room, and each later
// one goes into the room that the one before it left. With no shifts, `spare` is `payer`.
type Route { payer: Size, spare: Size, shifts: List<Shift> }

// Funds as much of the expense as can be done without any other expense getting less.
pub fn fund(edit ledger: Ledger, expense: Size) {
  while ledger.unfunded(expense) > 0 {
    route = shortest_route(ledger, expense) else return
    amount = min(ledger.unfunded(expense), capacity(ledger, route))
    for shift in route.shifts {
      ledger.withdraw(shift.expense, shift.from, amount)
      ledger.pay(shift.expense, shift.to, amount)
    }

    ledger.pay(expense, route.payer, amount)
  }
}

// The most room that the route can make.
fn capacity(ledger: Ledger, route: Route) -> Amount {
  var amount = ledger.room(route.spare)
  for shift in route.shifts {
    amount = min(amount, ledger.shares[shift.expense][shift.from])
  }

  amount
}

// Searches breadth first, from the categories that may pay for the expense to one that has room.
fn shortest_route(ledger: Ledger, expense: Size) -> Route? {
  count = ledger.categories.size
  var is_reached = List.filled_by(count, category => ledger.may_pay(expense, category))
  var reached_by = List<Shift?>.filled(count, none), waiting = Deque<Size>()
  for category in 0..count {
    if not is_reached[category] { continue }
    if ledger.room(category) > 0 { return route_to(category, reached_by) }
    waiting.push_back(category)
  }

  while waiting.pop_front() is some(from) {
    for other, shares in ledger.shares {
      if shares[from] == 0 { continue }
      for to in 0..count {
        if is_reached[to] or not ledger.may_pay(other, to) { continue }
        is_reached[to] = true
        reached_by[to] = Shift { expense: other, from, to }
        if ledger.room(to) > 0 { return route_to(to, reached_by) }
        waiting.push_back(to)
      }
    }
  }

  none
}

fn route_to(spare: Size, reached_by: [Shift?]) -> Route {
  var route = Route { payer: spare, spare, shifts: [] }
  while reached_by[route.payer] is some(shift) {
    route.shifts.push(shift)
    route.payer = shift.from
  }

  route
}
