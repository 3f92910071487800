// What `reassess` returns.
part of reassess

// The lists are in the order that the family entered them. An entry that repeats has a booking for
// each of its sessions, earliest first.
pub data Reassessment {
  invoices: List<InvoiceFunding>,
  bookings: List<Booking>,

  // Those of `Situation.categories` that come after the revised plan's.
  dropped: List<Category> = [],
}

// `funded` has an amount for each of `Situation.categories`.
pub data InvoiceFunding { invoice: Invoice, funded: List<Amount>, family_paid: Amount }

pub type Decision =
  | keep           // The plan pays all of it.
  | pay_privately  // It goes ahead, and the family pays some or all of it.
  | cancel

// `session` is for one day, and never repeats. If it's canceled, `family_paid` is the fee for doing
// that today.
pub data Booking {
  session: Session,
  decision: Decision,
  funded: List<Amount>,
  family_paid: Amount,
  last_free_day: Date,
}

// What a category pays in all, given its position in `funded`.
pub fn Reassessment.spent(self, category: Size) -> Money {
  @invoices.sum(each => each.funded[category]) + @bookings.sum(each => each.funded[category])
}

// What the family pays over the year, if it follows the advice.
pub fn Reassessment.family_paid(self) -> Money {
  claim result == @total_cost()

  @invoices.sum(each => each.family_paid) + @bookings.sum(each => each.family_paid)
}
