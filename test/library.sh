#!/bin/sh
# Adds the library to a new project, which builds a situation in code and uses each public module.
set -eu
library=$(cd "$(dirname "$0")/../src" && pwd)

stet new caller tool empty
cd caller
stet add "$library" family/reassess
cat > src/main.stet <<'END'
import time { Date }
import family/reassess { InvoiceFunding, keeps_claims, reassess }
import family/reassess/explain
import family/reassess/notice { Provider }
import family/reassess/plan { Category, PlanYear, Share }
import family/reassess/repeats { Repeats }
import family/reassess/report
import family/reassess/situation { Invoice, Session, Situation }

// These two terms have newer names, and a caller's claims may still use the old ones.
pub spec fn uses_old_names(funding: InvoiceFunding, session: Session) -> Bool {
  keeps_claims(funding, []) and session.would_repeat(funding.invoice)
}

fn june(day: Int) -> Date { Date { year: 2027, month: 6, day } }

fn main() {
  entered = Situation {
    plan_year: PlanYear { starts: june(1), ends: june(30) },
    original_plan: [Category { name: "Core", limit: 100, services: ["speech"] }],
    revised_plan: [Category { name: "Core", limit: 60, services: ["speech"] }],
    providers: [Provider { name: "Clinic", notice_days: 7 }],
    sessions: [
      Session { provider: "Clinic", service: "speech", date: june(20), price: 100 },
      Session { provider: "Clinic", service: "speach", date: june(27), price: 100 },
    ],
  }

  answer = reassess(entered, june(1))
  for booking in answer.bookings { Console.print("{booking.decision} by {booking.last_free_day}") }
  Console.print("{explain.shortfall(entered, entered.revised_plan)} short")
  for service in explain.unnamed_services(entered) { Console.print("{service} is unnamed") }
  Console.print(report.text(entered, answer, june(1)).lines()[0])

  unclaimed =
    Invoice { number: "1", provider: "Clinic", service: "speech", date: june(2), amount: 50 }
  claimed = [Share { category: "Core", amount: 50 }]
  paid = Situation {
    ..entered,
    invoices: [unclaimed, Invoice { ..unclaimed, number: "2", service: "music", claimed }],
  }

  for each in explain.claim_changes(reassess(paid, june(3)), paid.revised_plan) {
    Console.print("{each.move.kind()} of {each.move.amount} for invoice {each.invoice.number}")
  }

  twice = Situation { ..entered, invoices: [Invoice { ..unclaimed, date: june(20) }] }
  ignored = Situation {
    ..entered,
    providers: [Provider { name: "Clinic", notice_days: 7, holidays: [june(18)] }],
  }

  arts = Category { name: "Arts", limit: 80, services: ["music"] }
  music = Invoice { ..unclaimed, service: "music", claimed: [Share { category: "Arts", amount: 20 }] }
  dated = Situation {
    ..entered,
    original_plan: entered.original_plan + [arts],
    invoices: [Invoice { ..music, date: june(1) }, Invoice { ..music, number: "2" }],
    revision_starts: june(10),
    claims_closed_through: june(1),
  }

  advice = reassess(dated, june(3))
  for at, each in advice.dropped {
    Console.print("{each.name} pays {advice.spent(dated.revised_plan.size + at)}")
  }

  for each in explain.claim_changes(advice, dated.revised_plan) {
    Console.print("{each.move.kind()} of {each.move.amount} for invoice {each.invoice.number}")
  }

  Console.print("{explain.revised_shortfall(dated)} short")

  weekly = Session {
    provider: "Clinic",
    service: "speech",
    date: june(9),
    price: 20,
    repeats: Repeats { until: june(30), except: [june(16)] },
  }

  standing = Situation { ..entered, sessions: [weekly, Session { ..weekly, repeats: none }] }
  for each in reassess(standing, june(1)).bookings {
    Console.print("{each.decision} {each.session.date}")
  }

  Console.print("{explain.revised_shortfall(standing)} short")

  shifted = Situation { ..entered, sessions: [Session { ..weekly, date: june(10) }] }
  closed_today = Situation { ..dated, claims_closed_through: june(3) }
  never_allowed = Situation { ..dated, revision_starts: none }
  for slip in [twice, ignored, closed_today, never_allowed, shifted] {
    _ = reassess(slip, june(3)) catch problem { Console.print("{problem}") }
  }
}
END

stet run src/main.stet > printed
diff - printed <<'END'
cancel by 2027-06-13
cancel by 2027-06-20
140.00 short
speach is unnamed
Support budget reassessed on Tue 2027-06-01
repayment of 50.00 for invoice 2
new_claim of 50.00 for invoice 1
Arts pays 70.00
new_claim of 30.00 for invoice 2
170.00 short
keep 2027-06-09
keep 2027-06-23
cancel 2027-06-30
keep 2027-06-09
20.00 short
invoice 1 matches a session on 2027-06-20; remove the session, or mark it "separate": true
"Clinic" lists holidays, which only apply with "counting": "business_days"
"claims_closed_through" has to be before today
invoice 1 has a closed claim on "Arts", which may not pay for that service on that day
the booking with "Clinic" from 2027-06-10 has 2027-06-16 in "except", but doesn't fall on that day
END
