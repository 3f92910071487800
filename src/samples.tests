// Short ways to write the values that several modules' tests need.
import time { Date }
import ./notice { Provider }
import ./plan { Amount, Category, Expense, Name, PlanYear, Share }
import ./situation { Invoice, Session, Situation }

pub fn date(text: Str) -> Date { Date.read(text) else panic("not a date") }

pub fn year_2027() -> PlanYear {
  PlanYear { starts: date("2027-01-01"), ends: date("2027-12-31") }
}

// `services` are separated by spaces.
pub fn category(name: Str, limit: Amount, services: Str) -> Category {
  Category { name, limit, services: services.words().map(word => Name(word)) }
}

pub fn expense(service: Str, amount: Amount, on: Str = "2027-03-01") -> Expense {
  Expense { service, date: date(on), amount }
}

pub fn invoice(
  number: Str,
  service: Str,
  amount: Amount,
  claimed_from: Str? = none,
  on: Str = "2027-03-01",
) -> Invoice {
  var claimed = List<Share>()
  if claimed_from is some(name) { claimed.push(Share { category: name, amount }) }
  Invoice { number, provider: "Clinic", service, date: date(on), amount, claimed }
}

pub fn session(service: Str, price: Amount, on: Str, essential: Bool = false) -> Session {
  Session { provider: "Clinic", service, date: date(on), price, essential }
}

// Both plans have these categories, and the one provider asks for a week's notice or half the
// price.
pub fn situation_with(categories: [Category]) -> Situation {
  Situation {
    plan_year: year_2027(),
    original_plan: categories,
    revised_plan: categories,
    providers: [Provider { name: "Clinic", notice_days: 7, late_fee_percent: 50 }],
  }
}
