// Generated families, for the tests of the whole library.
import random { Rng }
import time { Date }
import ./model { Service, SmallCategory, Step, amount_of, categories_of }
import ./notice { Provider }
import ./plan { Amount, Category, Money, Name, PlanYear, Share }
import ./repeats { Repeats }
import ./samples { date, year_2027 }
import ./situation { Invoice, Session, Situation }

// A test takes one of these as its parameter.
pub data Families { round: RoundFamily, seed: u64 }

// Returns what each family entered, and the day on which it asks for advice.
pub fn Families.list(self) -> List<(Situation, Date)> {
  var families: List<(Situation, Date)> = [(@round.situation(), date(Day.today.text))]
  var dice = Dice { rng: random.new(@seed) }
  for _ in 0..8 { families.push(dice.family()) }
  for _ in 0..4 { families.push(dice.late_family()) }
  for edit family in families { widen_year(edit family.0) }
  for (entered, today) in copy families {
    dated = dice.dated(entered)
    families.push((dated, today))
    families.push((dice.closed(if dice.rng.chance(0.3) { entered } else { dated }, today), today))
  }

  families.map(((entered, today)) => (with_matches_marked(entered), today))
}

// The same families, with some of their sessions made into standing bookings. One of those may come
// to match an invoice.
pub fn Families.with_repeats(self) -> List<(Situation, Date)> {
  var families = @list(), dice = Dice { rng: random.new(~@seed) }
  for edit family in families {
    for edit entry in family.0.sessions {
      if dice.rng.chance(0.4) { entry = dice.repeating(entry) }
    }

    widen_year(edit family.0)
  }

  families
}

// Makes the plan year take in every invoice and session, since one outside it would be refused. A
// day that's off may still be outside.
fn widen_year(edit entered: Situation) {
  booked = model.typed_out(entered).sessions
  for day in entered.invoices.map(each => each.date) + booked.map(each => each.date) {
    year = entered.plan_year
    entered.plan_year = PlanYear { starts: min(year.starts, day), ends: max(year.ends, day) }
  }
}

// A session that happens to match an invoice is a second one on that day.
fn with_matches_marked(entered: Situation) -> Situation {
  Situation {
    ..entered,
    sessions: entered.sessions.map(session => Session {
      ..session,
      separate: entered.invoices.any(invoice => model.is_match(invoice, session)),
    }),
  }
}

// In a round family, amounts are multiples of 25.05, so that they often tie. Today is June 1, and
// each provider asks for a week's notice.
pub table Day  | text: Str {
  first_day    | "2027-01-01"
  yesterday    | "2027-05-31"
  today        | "2027-06-01"
  too_late     | "2027-06-07"
  just_in_time | "2027-06-08"
  later        | "2027-09-01"
  last_day     | "2027-12-31"
}

pub table Fee | percent: Int {
  nothing     | 0
  fifth       | 20
  whole       | 100
}

pub type CategoryNumber = Int where 0 <= it <= 3

pub data SmallInvoice {
  service: Service,
  day: Day,
  claimed: Step,
  unclaimed: Step,
  from: CategoryNumber,
}

pub data SmallSession { service: Service, day: Day, price: Step, fee: Fee, essential: Step }

pub data RoundFamily {
  original: [SmallCategory; 4],
  revised: [SmallCategory; 3],
  invoices: [SmallInvoice?; 4],
  sessions: List<SmallSession>,
  priorities: [Service?; 2],
  private_budget: Step,
}

fn RoundFamily.situation(self) -> Situation {
  var original_plan = categories_of(@original)
  original_plan[3].services = Service.all.map(each => Name(each.name))  // So any can be a priority.

  var invoices = List<Invoice>()
  for at, each in @invoices.filter_map(each => each) {
    invoices.push(Invoice {
      number: "{at}",
      provider: "Clinic",
      service: each.service.name,
      date: date(each.day.text),
      amount: amount_of(each.claimed) + amount_of(each.unclaimed),
      claimed: [Share { category: "C{each.from}", amount: amount_of(each.claimed) }],
    })
  }

  Situation {
    plan_year: year_2027(),
    original_plan,
    revised_plan: categories_of(@revised),
    providers: Fee.all.map(fee => Provider {
      name: fee.name,
      notice_days: 7,
      late_fee_percent: fee.percent,
    }),
    invoices,
    sessions: @sessions.map(each => Session {
      provider: each.fee.name,
      service: each.service.name,
      date: date(each.day.text),
      price: amount_of(each.price),
      essential: each.essential == 3,
    }),
    priorities: @priorities.filter_map(each => each).map(each => Name(each.name)),
    private_budget: amount_of(@private_budget) * 3,
  }
}

// Draws families with any number of cents, any notice terms, and claims that are split.
type Dice { rng: Rng, most_cents: Int = 1 }

fn Dice.family(edit self) -> (Situation, Date) {
  // With only a few cents, many decisions turn on a single one.
  @most_cents = if @rng.chance(0.5) { 9 } else { 30_000 }
  today = @day_near(date("2028-02-29"), 200, 200)
  entered = Situation {
    plan_year: PlanYear { starts: @day_near(today, 40, -5), ends: @day_near(today, -5, 60) },
    original_plan: @categories(5)
      + [Category { name: "Old", limit: 0, services: Service.all.map(each => Name(each.name)) }],
    revised_plan: @categories(@rng.between(0, 9).clamp(0, 4)),
    providers: List.filled_by(3, at => @provider("P{at}", today)),
    invoices: List.filled_by(@rng.between(0, 7), at => @invoice("{at}", today)),
    sessions: List.filled_by(@rng.between(0, 7), _ => @session(today)),
    priorities: List.filled_by(@rng.between(0, 3), _ => @service()),
    private_budget: @amount() * @rng.between(0, 4),
  }

  (entered, today)
}

// A family that hears of the revision late, so that many sessions with fees compete for the plan.
fn Dice.late_family(edit self) -> (Situation, Date) {
  (drawn, today) = @family()
  var entered = Situation { ..drawn, invoices: drawn.invoices.first_items(2) }
  for edit provider in entered.providers { provider.notice_days += 14 }
  for _ in 0..5 {
    entered.sessions.push(Session { ..@session(today), essential: false })
  }

  (entered, today)
}

// The same family, with a revision that starts on a day of its own. The revised plan may have a new
// category, and the original one is in any order.
fn Dice.dated(edit self, undated: Situation) -> Situation {
  var entered = copy undated
  year = entered.plan_year
  entered.revision_starts = min(max(@telling_day(entered), year.starts), year.ends)
  if @rng.chance(0.5) and @rng.choice(undated.revised_plan) is some(new) {
    entered.original_plan.retain(each => each.name != new.name)
  }

  @rng.shuffle(edit entered.original_plan)
  entered
}

// The same family, with claims closed through a day that has passed. A closed claim that would be
// refused is put on a category that may pay it, and cut to what that has left.
fn Dice.closed(edit self, open: Situation, today: Date) -> Situation {
  var entered = copy open, left = model.all_categories(open)
  last = min(@telling_day(open), @day_near(today, 1, -1))
  entered.claims_closed_through = last
  for edit invoice in entered.invoices {
    if invoice.date > last { continue }
    payers = List
      .filled_by(left.size, at => at)
      .filter(at => model.may_pay(open, left[at].name, invoice.service, invoice.date))
    if payers.is_empty() { invoice.claimed.clear() }
    for edit share in invoice.claimed {
      at = payers.first_where(each => left[each].name == share.category)
        else payers[@rng.below(payers.size)]
      share = Share { category: left[at].name, amount: min(share.amount, left[at].limit) }
      left[at].limit -= share.amount
    }
  }

  entered
}

// A day on or beside that of an invoice or a session, or an end of the plan year.
fn Dice.telling_day(edit self, entered: Situation) -> Date {
  days = [entered.plan_year.starts, entered.plan_year.ends]
    + entered.invoices.map(each => each.date)
    + entered.sessions.map(each => each.date)
  @day_near(days[@rng.below(days.size)], 1, 1)
}

fn Dice.categories(edit self, count: Size) -> List<Category> {
  List.filled_by(count, at => Category {
    name: "C{at}",
    limit: @amount() * @rng.between(1, 4),
    services: List.filled_by(@rng.between(1, 3), _ => @service()),
  })
}

fn Dice.provider(edit self, name: Str, today: Date) -> Provider {
  var drawn = Provider {
    name,
    notice_days: @rng.between(0, 12),
    counting: if @rng.chance(0.5) { :business_days } else { :calendar_days },
    holidays: List.filled_by(@rng.between(0, 4), _ => @day_near(today, 5, 15)),
    late_fee_percent: @rng.between(-15, 115).clamp(0, 100),
  }

  if drawn.counting == :calendar_days { drawn.holidays.clear() }  // Or it would be refused.
  drawn
}

fn Dice.invoice(edit self, number: Str, today: Date) -> Invoice {
  claimed = List.filled_by(@rng.between(0, 2), _ => Share {
    category: "C{@rng.below(5)}",
    amount: @amount(),
  })

  unclaimed: Amount = if claimed.is_empty() or @rng.chance(0.3) { @amount() } else { 0 }
  Invoice {
    number,
    provider: "P0",
    service: @service(),
    date: @day_near(today, 10, 0),
    amount: claimed.sum(each => each.amount) + unclaimed,
    claimed,
  }
}

fn Dice.session(edit self, today: Date) -> Session {
  Session {
    provider: "P{@rng.below(3)}",
    service: @service(),
    date: @day_near(today, 2, 16),
    price: @amount(),
    essential: @rng.chance(0.25),
  }
}

// The session as a standing booking, which may have begun up to two weeks earlier. One that's
// marked separate would be refused.
fn Dice.repeating(edit self, single: Session) -> Session {
  first = @day_near(single.date, 14, 0)
  var repeats = Repeats { until: @day_near(first, 0, 45), every_weeks: @rng.between(1, 3) }
  entry = Session { ..single, date: first, separate: false, repeats }
  repeats.except = model.days_of(entry).filter(_ => @rng.chance(0.3))
  @rng.shuffle(edit repeats.except)
  Session { ..entry, repeats }
}

fn Dice.amount(edit self) -> Amount { Money.units(@rng.between(0, @most_cents)) }

fn Dice.service(edit self) -> Name { Service.all[@rng.below(Service.all.size)].name }

fn Dice.day_near(edit self, day: Date, days_before: Int, days_after: Int) -> Date {
  day.plus_days(@rng.between(-days_before, days_after)) else panic("outside the calendar")
}
