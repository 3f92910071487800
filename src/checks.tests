import ./families { Families }
import ./model
import ./repeats { Repeats, Weeks }
import ./samples { category, date, invoice, session, situation_with }

fn sound() -> Situation {
  Situation {
    ..situation_with([category("Therapy", 100, "speech")]),
    invoices: [invoice("1", "speech", 50, claimed_from: "Therapy")],
    sessions: [session("swimming", 30, "2027-07-01")],
    priorities: ["speech", "swimming"],
  }
}

test "a service that no plan covers isn't a mistake, and nor is a category that was dropped" {
  sound().validate()
  Situation { ..sound(), revised_plan: [] }.validate()
}

test "a category or a provider can't be entered twice" {
  twice = [category("Therapy", 1, ""), category("Therapy", 2, "")]
  expect Situation { ..sound(), original_plan: twice }.validate() fails :repeated_category(
    "Therapy"
  )
  expect Situation { ..sound(), revised_plan: twice }.validate() fails :repeated_category("Therapy")
  expect Situation {
    ..sound(),
    providers: sound().providers + sound().providers,
  }.validate() fails :repeated_provider("Clinic")
}

test "an invoice may have several lines, but not the same one twice" {
  var entered = sound()
  entered.invoices.push(invoice("1", "physio", 50))
  entered.invoices.push(invoice("1", "speech", 50, on: "2027-03-08"))
  entered.validate()
  entered.invoices.push(invoice("1", "speech", 20))
  expect entered.validate() fails :repeated_invoice("1")
}

test "an invoice that's entered twice is refused, whatever the case or the spaces around it" {
  var entered = Situation { ..sound(), invoices: [invoice("BS-1", "speech", 50)] }
  entered.invoices.push(Invoice {
    ..entered.invoices[0],
    number: each("BS-1", "bs-1", " BS-1"),
    provider: each("Clinic", "clinic", "Clinic "),
  })

  expect entered.validate() fails :repeated_invoice(_)
}

test "of several matches, the refusal is for the first unmarked session and its first invoice" {
  expect Situation {
    ..sound(),
    invoices: [
      invoice("1", "speech", 50, on: "2027-03-01"),
      invoice("3", "speech", 50, on: "2027-03-08"),
      invoice("2", "speech", 50, on: "2027-03-08"),
    ],
    sessions: [
      Session { ..session("speech", 50, "2027-03-08"), separate: true },
      session("speech", 50, "2027-03-08"),
      session("speech", 50, "2027-03-01"),
    ],
    priorities: [],
  }.validate() fails :already_invoiced("3", day) and day == date("2027-03-08")
}

// Invoices for the session, and others that differ from those in one way.
fn invoices_like(booked: Session, amount: Amount) -> List<Invoice> {
  same = Invoice {
    number: "new",
    provider: booked.provider,
    service: booked.service,
    date: booked.date,
    amount,
  }

  [
    same,
    Invoice { ..same, provider: " {booked.provider.upper_ascii()}" },
    Invoice { ..same, provider: "{booked.provider.lower_ascii()} " },
    Invoice { ..same, provider: "{booked.provider} West" },
    Invoice { ..same, service: "art" },
    Invoice { ..same, date: booked.date.plus_days(1) else panic("outside the calendar") },
  ]
}

test "a session is refused just when it matches an invoice and isn't marked separate" (
  families: Families,
  amount: model.Step,
  position: u8,
) {
  for (before, _) in families.list() {
    for added in before.sessions.flat_map(each => invoices_like(each, model.amount_of(amount))) {
      var entered = copy before
      entered.plan_year.ends = max(before.plan_year.ends, added.date)  // It may be a day later.
      entered.invoices.insert(Int(position) % (before.invoices.size + 1), added)
      if entered.sessions.any(each => model.is_match(added, each) and not each.separate) {
        expect entered.validate() fails :already_invoiced("new", day) and day == added.date
        for edit each in entered.sessions { each.separate = true }
      }

      entered.validate()
    }
  }
}

type Span = Int where -10 <= it <= 380

test "a booking is refused just when its last day is out of range or a day off isn't its own" (
  span: Span,
  every_weeks: Weeks,
) {
  first = date("2027-07-01")
  until = first.plus_days(span) else panic("outside the calendar")
  var entered = sound()
  entered.plan_year.ends = date("2028-07-01")
  entered.sessions[0].repeats = Repeats { until, every_weeks }
  if until < first or until > date("2028-07-01") {
    expect entered.validate() fails :until_out_of_range("Clinic", from) and from == first
    return
  }

  days = model.days_of(entered.sessions[0])
  expect entered.single_sessions().map(each => each.date) == days
  for off in date("2027-06-20").through(date("2028-07-10")) {
    entered.sessions[0].repeats = Repeats { until, every_weeks, except: [off] }
    if days.has(off) {
      entered.validate()
    } else {
      expect entered.validate() fails :day_off_not_booked("Clinic", _, day) and day == off
    }
  }
}

test "a provider can't be given two sets of terms under two spellings" {
  var entered = sound()
  entered.providers.push(Provider { name: "clinic ", notice_days: 30 })
  expect entered.validate() fails :spelled_two_ways("Clinic", "clinic ")
}

test "holidays need business days, even where no session or fee turns on them" {
  var entered = sound()
  entered.providers.push(Provider {
    name: "Camp",
    notice_days: each(0, 2),
    holidays: [date("2027-12-25")],
    late_fee_percent: each(0, 100),
  })

  expect entered.validate() fails :holidays_need_business_days("Camp")
}

test "two providers may use the same invoice number, for the same service and day" {
  var entered = sound()
  entered.invoices.push(Invoice { ..entered.invoices[0], provider: "Another clinic" })
  entered.validate()
}

test "a name has to be spelled one way" {
  expect Situation {
    ..sound(),
    sessions: [session("Speech ", 1, "2027-07-01")],
  }.validate() fails :spelled_two_ways("speech", "Speech ")

  expect Situation {
    ..sound(),
    revised_plan: [category("therapy", 1, "")],
  }.validate() fails :spelled_two_ways("Therapy", "therapy")
}

test "a name has to refer to something" {
  expect Situation { ..sound(), priorities: ["speach"] }.validate() fails :unknown_priority(
    "speach"
  )
  expect Situation { ..sound(), providers: [] }.validate() fails :unknown_provider("Clinic")
  expect Situation {
    ..sound(),
    invoices: [invoice("1", "speech", 5, claimed_from: "Core")],
  }.validate() fails :unknown_category("1", "Core")
}

test "a claim on a category that's in neither plan is refused, even for nothing" {
  var entered = Situation { ..sound(), invoices: [invoice("1", "speech", 0, claimed_from: "Core")] }
  expect entered.validate() fails :unknown_category("1", "Core")
  entered.claims_closed_through = date("2027-03-31")
  expect entered.validate() fails :unknown_category("1", "Core")
}

test "an invoice's claims can't come to more than it does" {
  var entered = sound()
  entered.invoices[0].claimed.push(Share { category: "Therapy", amount: 0.01 })
  expect entered.validate() fails :overclaimed("1")
}

test "names are checked first, then each invoice and session in turn, and then the total" {
  twice = [category("Core", 1, "Speech"), category("Core", 1, "")]
  clinic = sound().providers[0]
  slow = Provider { name: "Camp", notice_days: 1_000_000 }
  var entered = Situation {
    ..sound(),
    original_plan: [category("core", 1, ""), category("core", 1, "")],
    revised_plan: twice,
    providers: [slow, Provider { ..clinic, name: "clinic" }, clinic, clinic],
    invoices: [
      Invoice { ..invoice("1", "speech", 50, claimed_from: "Core"), amount: 49 },
      invoice("2", "speech", Money.units(Int.max_value()), claimed_from: "Gone"),
      invoice("2", "speech", 50),
    ],
    sessions: [
      Session {
        ..session("speech", 30, "2027-03-01"),
        provider: "Camping",
        separate: true,
        repeats: Repeats { until: date("2027-02-01"), except: [date("2027-03-02")] },
      },
      Session { ..session("speech", 30, "2027-03-01"), provider: "Nobody" },
    ],
  }

  expect entered.validate() fails :repeated_category("core")
  _ = entered.original_plan.pop()
  expect entered.validate() fails :repeated_category("Core")
  _ = entered.revised_plan.pop()
  expect entered.validate() fails :repeated_provider("Clinic")
  _ = entered.providers.pop()
  expect entered.validate() fails :spelled_two_ways("clinic", "Clinic")
  entered.providers = [slow, clinic]
  expect entered.validate() fails :repeated_invoice("2")
  _ = entered.invoices.pop()
  expect entered.validate() fails :spelled_two_ways("core", "Core")
  entered.original_plan.clear()
  expect entered.validate() fails :spelled_two_ways("Speech", "speech")
  entered.revised_plan[0].services.clear()
  expect entered.validate() fails :unknown_priority("swimming")
  entered.priorities.clear()
  expect entered.validate() fails :overclaimed("1")
  entered.invoices[0].amount = 50
  expect entered.validate() fails :unknown_category("2", "Gone")
  entered.invoices[1].claimed.clear()
  expect entered.validate() fails :unknown_provider("Camping")
  entered.sessions[0].provider = "Camp"
  expect entered.validate() fails :until_out_of_range("Camp", _)
  entered.sessions[0].repeats = Repeats { until: date("2027-03-08"), except: [date("2027-03-02")] }
  expect entered.validate() fails :day_off_not_booked("Camp", _, _)
  entered.sessions[0].repeats = Repeats { until: date("2027-03-08") }
  expect entered.validate() fails :separate_repeats("Camp", _)
  entered.sessions[0].separate = false
  expect entered.validate() fails :notice_too_long("Camp")
  entered.sessions[0].provider = "Clinic"
  expect entered.validate() fails :unknown_provider("Nobody")
  _ = entered.sessions.pop()
  expect entered.validate() fails :total_too_large
  _ = entered.invoices.pop()
  expect entered.validate() fails :booked_day_invoiced("1", _)
}

test "the plan year is checked last, then the two dates, and then the closed claims" {
  today = date("2027-06-01")
  var entered = Situation {
    ..sound(),
    invoices: [
      invoice("1", "speech", 101, claimed_from: "Therapy"),
      invoice("3", "swimming", 5, claimed_from: "Therapy", on: "2027-04-01"),
      invoice("2", "speech", 5, claimed_from: "Therapy", on: "2026-12-31"),
    ],
    revision_starts: date("2028-01-01"),
    claims_closed_through: today,
  }

  entered.providers[0].holidays.push(today)
  expect entered.validate(today) fails :holidays_need_business_days("Clinic")
  entered.providers[0].holidays.clear()
  expect entered.validate(today) fails :invoice_outside_plan_year("2", _)
  entered.invoices[2] = invoice("2", "swimming", 5, claimed_from: "Therapy", on: "2027-01-01")
  expect entered.validate(today) fails :revision_outside_plan_year
  entered.revision_starts = none
  expect entered.validate(today) fails :closing_not_before_today
  entered.claims_closed_through = date("2027-05-31")
  expect entered.validate(today) fails :closed_claim_not_allowed("3", "Therapy")
  entered.invoices[1].claimed[0].amount = 0
  expect entered.validate(today) fails :closed_claim_not_allowed("2", "Therapy")
  entered.invoices[2].claimed.clear()
  expect entered.validate(today) fails :closed_claims_over_limit("Therapy", limit, total)
    and limit == 100
    and total == 101
  entered.invoices[0].claimed[0].amount = 100
  entered.validate(today)
}

// The refusal for the first day that's outside the plan year, if there is one.
fn outside_year_problem(entered: Situation) -> Problem? {
  for paid in entered.invoices.filter(each => not model.is_in_year(entered, each.date)) {
    return :invoice_outside_plan_year(paid.number, paid.date)
  }

  for entry in entered.sessions {
    days = model.sessions_of(entry).map(each => each.date)
    day = days.filter(each => not model.is_in_year(entered, each)).min() else continue
    if entry.repeats is none { return :session_outside_plan_year(entry.provider, day) }
    return :booked_day_outside_plan_year(entry.provider, day)
  }

  none
}

test "a file is refused just when a day is outside the plan year, and the first is named" (
  families: Families,
  days_cut: (model.Step, model.Step),
) {
  for (before, today) in families.with_repeats() {
    starts = before.plan_year.starts.plus_days(days_cut.0) else panic("outside the calendar")
    ends = before.plan_year.ends.plus_days(-days_cut.1) else panic("outside the calendar")
    var entered = Situation {
      ..before,
      plan_year: PlanYear { starts, ends: max(starts, ends) },
      invoices: before.invoices.map(each => Invoice { ..each, provider: "Matches no session" }),
      revision_starts: none,
      claims_closed_through: none,
    }

    // Taking out each entry that's refused brings the next to light.
    while outside_year_problem(entered) is some(expected) {
      expect entered.validate(today) fails problem and problem == expected
      if expected is :invoice_outside_plan_year(number, _) {
        entered.invoices.retain(each => each.number != number)
      } else {
        _ = entered.sessions.remove(0)
      }
    }

    entered.validate(today)
  }
}

// Why the closed claims should be refused, if they should.
fn closed_claims_problem(entered: Situation) -> Problem? {
  for paid in entered.invoices.filter(each => not model.is_open(entered, each.date)) {
    for share in paid.claimed.filter(each => each.amount > 0) {
      if not model.may_pay(entered, share.category, paid.service, paid.date) {
        return :closed_claim_not_allowed(paid.number, share.category)
      }
    }
  }

  for each in model.all_categories(entered) {
    total = model.closed_claims(entered)
      .filter(share => share.category == each.name)
      .sum(share => share.amount)
    if total > each.limit {
      return :closed_claims_over_limit(each.name, each.limit, total)
    }
  }

  none
}

test "closed claims are refused just when they aren't allowed or are over a limit" (
  families: Families,
  days_ago: model.Step,
) {
  for (before, today) in families.list() {
    var entered = Situation { ..before, claims_closed_through: today.plus_days(-1 - days_ago) }

    // Taking out each claim that's refused brings the next problem to light.
    while closed_claims_problem(entered) is some(expected) {
      expect entered.validate(today) fails problem and problem == expected
      :closed_claim_not_allowed(number, name) = expected else break
      for edit paid in entered.invoices {
        if paid.number == number { paid.claimed.retain(share => share.category != name) }
      }
    }

    if closed_claims_problem(entered) is none { entered.validate(today) }
  }
}

test "numbers that can't be worked with are refused" {
  var entered = sound()
  entered.invoices[0].amount = Money.units(Int.max_value())
  expect entered.validate() fails :total_too_large

  entered = sound()
  entered.sessions[0].price = Money.units(Int.max_value() / 2)
  entered.validate()
  entered.sessions[0].repeats = Repeats { until: date("2027-07-08") }
  expect entered.validate() fails :total_too_large

  entered = sound()
  entered.providers[0].notice_days = 1_000_000
  expect entered.validate() fails :notice_too_long("Clinic")
}
