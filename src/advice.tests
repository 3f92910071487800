// Tries the whole library on generated families, against a model and against what would harm them.
import time { Date }
import ./explain
import ./model { Service, SmallCategory, Step, amount_of, categories_of, most_fundable }
import ./notice { Provider }
import ./plan { Expense, Money, Name, Share }
import ./reassess { Decision, Reassessment, reassess }
import ./samples { date, year_2027 }
import ./situation { Invoice, Session, Situation }

// Today is June 1, and each provider asks for a week's notice.
table Day      | text: Str {
  last_year    | "2026-12-31"
  yesterday    | "2027-05-31"
  today        | "2027-06-01"
  too_late     | "2027-06-07"
  just_in_time | "2027-06-08"
  later        | "2027-09-01"
  next_year    | "2028-01-01"
}

table Fee | percent: Int {
  nothing | 0
  fifth   | 20
  whole   | 100
}

type CategoryNumber = Int where 0 <= it <= 3

data SmallInvoice {
  service: Service,
  day: Day,
  claimed: Step,
  unclaimed: Step,
  from: CategoryNumber,
}

data SmallSession { service: Service, day: Day, price: Step, fee: Fee, essential: Step }

data Family {
  original: [SmallCategory; 4],
  revised: [SmallCategory; 3],
  invoices: [SmallInvoice?; 4],
  sessions: List<SmallSession>,
  priorities: [Service?; 2],
  private_budget: Step,
}

fn Family.situation(self) -> Situation {
  var original_plan = categories_of(@original)
  original_plan[3].services = Service.all.map(each => Name(each.name))  // So any can be a priority.

  var invoices = List<Invoice>()
  for at, each in @invoices.filter_map(each => each) {
    invoices.push(Invoice {
      number: "{at}",
      provider: "Clinic",
      service: each.service.name,
      date: date(each.day.text),
      amount: amount_of(each.claimed) + amount_of(each.unclaimed),
      claimed: [Share { category: "C{each.from}", amount: amount_of(each.claimed) }],
    })
  }

  Situation {
    plan_year: year_2027(),
    original_plan,
    revised_plan: categories_of(@revised),
    providers: Fee.all.map(fee => Provider {
      name: fee.name,
      notice_days: 7,
      late_fee_percent: fee.percent,
    }),
    invoices,
    sessions: @sessions.map(each => Session {
      provider: each.fee.name,
      service: each.service.name,
      date: date(each.day.text),
      price: amount_of(each.price),
      essential: each.essential == 3,
    }),
    priorities: @priorities.filter_map(each => each).map(each => Name(each.name)),
    private_budget: amount_of(@private_budget) * 3,
  }
}

fn today() -> Date { date(Day.today.text) }

fn SmallSession.fee_today(self) -> Money {
  match @day {
    :last_year | :yesterday => amount_of(@price)
    :today | :too_late => Money.units(amount_of(@price).units * @fee.percent / 100)
    :just_in_time | :later | :next_year => 0
  }
}

// What the family must pay for the invoices and these sessions, if the plan is used to the full.
fn least_unfunded(entered: Situation, sessions: [Int]) -> Money {
  var expenses = entered.invoices.map(each => Expense {
    service: each.service,
    date: each.date,
    amount: each.amount,
  })

  for at in sessions {
    each = entered.sessions[at]
    expenses.push(Expense { service: each.service, date: each.date, amount: each.price })
  }

  expenses.sum(each => each.amount)
    - most_fundable(entered.plan_year, entered.revised_plan, expenses)
}

// The least that the year can cost the family, if these sessions go ahead and the rest don't.
fn Family.cost(self, ahead: [Int]) -> Money {
  var cost = least_unfunded(@situation(), ahead)
  for at, each in @sessions {
    if not ahead.has(at) { cost += each.fee_today() }
  }

  cost
}

// The sessions that go ahead, by the order of funding that README.md gives.
fn Family.expected_to_go_ahead(self) -> List<Int> {
  entered = @situation()
  order = List
    .filled_by(@sessions.size, at => at)
    .sorted_by(
      at => (
        entered.priorities.find(entered.sessions[at].service) else 99,
        entered.sessions[at].date,
      )
    )

  var ahead = order.filter(
    at => entered.sessions[at].essential or @sessions[at].fee_today() == entered.sessions[at].price
  )
  for at in order {
    if ahead.has(at) or @sessions[at].fee_today() == 0 { continue }
    if @cost(ahead + [at]) <= @cost(ahead) { ahead.push(at) }
  }

  for at in order {
    if ahead.has(at) { continue }
    if @cost(ahead + [at]) <= max(@cost(ahead), entered.private_budget) { ahead.push(at) }
  }

  ahead.sorted()
}

fn going_ahead(answer: Reassessment) -> List<Int> {
  List
    .filled_by(answer.bookings.size, at => at)
    .filter(at => answer.bookings[at].decision != :cancel)
}

test "the sessions that go ahead are the model's, at the least cost to the family" (
  family: Family,
) {
  answer = reassess(family.situation(), today())
  expect going_ahead(answer) == family.expected_to_go_ahead()
  expect answer.family_paid() == family.cost(going_ahead(answer))
}

test "no session is canceled that the plan and the private budget could cover" (family: Family) {
  entered = family.situation()
  answer = reassess(entered, today())
  for at, booking in answer.bookings {
    if booking.decision != :cancel { continue }
    expect family.cost(going_ahead(answer) + [at])
      > max(answer.family_paid(), entered.private_budget)
    expect booking.funded.sum() == 0
    expect (booking.family_paid == 0) == (today() <= booking.last_free_day)
  }
}

test "over its budget, a family only pays for what's essential or dearer to cancel" (
  family: Family,
) {
  entered = family.situation()
  answer = reassess(entered, today())
  if answer.family_paid() <= entered.private_budget { return }

  for at, booking in answer.bookings {
    expect booking.session.essential or booking.family_paid <= family.sessions[at].fee_today()
  }
}

test "each plan's shortfall is the least that any allocation leaves" (family: Family) {
  entered = family.situation()
  every_session = List.filled_by(entered.sessions.size, at => at)
  expect explain.shortfall(entered, entered.revised_plan) == least_unfunded(entered, every_session)
  expect explain.shortfall(entered, entered.original_plan)
    == least_unfunded(Situation { ..entered, revised_plan: entered.original_plan }, every_session)
}

test "once the family has made the moves, the advice stands and asks for no more" (family: Family) {
  var entered = family.situation()
  answer = reassess(entered, today())
  for at, funding in answer.invoices {
    var paid = Map<Text, Money>()
    for share in funding.invoice.claimed { paid[share.category] = share.amount }
    for move in explain.moves(funding, entered.revised_plan) {
      if move.from is :category(name) { paid[name] -= move.amount }
      if move.to is :category(name) { paid.get_or_insert(name, 0) += move.amount }
    }

    expect entered.revised_plan.map(each => paid.get(each.name) else 0)
      == funding.funded.map(each => Money(each))
    expect paid.values().sum() == funding.funded.sum()
    entered.invoices[at].claimed = paid.map((category, amount) => Share { category, amount })
  }

  again = reassess(entered, today())
  expect going_ahead(again) == going_ahead(answer) and again.family_paid() == answer.family_paid()
  expect again.invoices.all(each => explain.moves(each, entered.revised_plan).is_empty())
}
