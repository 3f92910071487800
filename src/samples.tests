// Short ways to write the values that several modules' tests need.
import time { Date }
import ./plan { Amount, Category, Expense, Name, PlanYear }

pub fn date(text: Str) -> Date { Date.read(text) else panic("not a date") }

pub fn year_2027() -> PlanYear {
  PlanYear { starts: date("2027-01-01"), ends: date("2027-12-31") }
}

// `services` are separated by spaces.
pub fn category(name: Str, limit: Amount, services: Str) -> Category {
  Category { name, limit, services: services.words().map(word => Name(word)) }
}

pub fn expense(service: Str, amount: Amount, on: Str = "2027-03-01") -> Expense {
  Expense { service, date: date(on), amount }
}
