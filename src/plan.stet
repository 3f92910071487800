// A funding plan, and the expenses that it may be asked to pay for.
pub module

import time { Date }

pub type Money = Decimal(2)
pub type Amount = Money where it >= 0, "can't be negative"
pub type Name = Text where not it.is_blank(), "can't be blank"

// Both days belong to the year.
pub data PlanYear { starts: Date, ends: Date } where starts <= ends, "ends before it starts"

// `limit` is for the whole plan year, so it includes whatever has been spent already.
pub data Category { name: Name, limit: Amount, services: List<Name> }

// The part of an invoice that a category has paid.
pub data Share { category: Name, amount: Amount }

// An invoice or a session, as far as funding goes.
pub data Expense { service: Name, date: Date, amount: Amount, claimed: List<Share> = [] }

pub spec fn has_distinct_names(categories: [Category]) -> Bool {
  every i, one in categories {
    every j, other in categories { i == j or one.name != other.name }
  }
}

pub spec fn claimed_from(shares: [Share], name: Name) -> Money {
  shares.sum(each => if each.category == name { each.amount } else { 0 })
}

// Claims that are all on these categories add up to what each of the categories has paid.
pub proof fn claims_add_up(shares: [Share], categories: [Category]) {
  require has_distinct_names(categories)
  require every share in shares {
    share.amount == 0 or any each in categories { each.name == share.category }
  }

  claim categories.sum(each => claimed_from(shares, each.name)) == shares.sum(each => each.amount)

  if shares.last() is some(last) {
    rest = shares[..shares.size - 1]
    claims_add_up(rest, categories)
  }
}

pub fn named(categories: [Category], name: Str) -> read Category? {
  categories.first_where(each => each.name == name)
}

pub fn PlanYear.has(self, date: Date) -> Bool { @starts <= date <= @ends }

pub fn Category.allows(self, service: Str) -> Bool { @services.any(allowed => allowed == service) }

pub fn Expense.claimed_from(self, category: Str) -> Amount { total_on(@claimed, category) }

// What the shares that are on this category come to.
internal fn total_on(shares: [Share], category: Str) -> Amount {
  shares.sum(share => if share.category == category { share.amount } else { 0 })
}
