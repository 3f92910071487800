// The family in the tests of the command, which books speech with a provider named Bright.
import ./notice { Provider }
import ./plan { Amount, Category, PlanYear }
import ./repeats { Repeats, Weeks }
import ./samples { category, date }
import ./situation { Invoice, Session, Situation }

// The revised plan is the same as the original `plan`, unless it's given. Bright asks for two days'
// notice or the whole price.
pub fn family(
  invoices: [Invoice] = [],
  sessions: [Session] = [],
  plan: List<Category> = therapy(300),
  revised_plan: List<Category>? = none,
  revision_starts: Str? = none,
) -> Situation {
  Situation {
    plan_year: PlanYear { starts: date("2026-07-01"), ends: date("2027-06-30") },
    original_plan: plan,
    revised_plan: revised_plan else plan,
    providers: [Provider { name: "Bright", notice_days: 2 }],
    invoices,
    sessions,
    revision_starts: revision_starts.map(day => date(day)),
  }
}

// A plan with one category, which pays for speech.
pub fn therapy(limit: Amount) -> List<Category> { [category("Therapy", limit, "speech")] }

pub fn closed_through(day: Str, entered: Situation) -> Situation {
  Situation { ..entered, claims_closed_through: date(day) }
}

pub fn paid(
  number: Str,
  on: Str,
  claimed_from: Str? = none,
  service: Str = "speech",
  amount: Amount = 100,
) -> Invoice {
  Invoice { ..samples.invoice(number, service, amount, claimed_from, on), provider: "Bright" }
}

pub fn booked(on: Str, service: Str = "speech") -> Session {
  Session { ..samples.session(service, 100, on), provider: "Bright" }
}

pub fn weekly(from: Str, until: Str, every_weeks: Weeks = 1, except: [Str] = []) -> Session {
  Session {
    ..booked(from),
    repeats: Repeats { until: date(until), every_weeks, except: except.map(day => date(day)) },
  }
}
