// A provider's cancellation terms: how much notice is free, and what less notice costs.
pub module

import time { Date, epoch_day }
import ./plan { Amount, Money, Name }

pub type Percent = Int where 0 <= it <= 100
pub type Counting = calendar_days | business_days

// Business days are Monday to Friday, apart from the provider's `holidays`.
pub data Provider {
  name: Name,
  notice_days: Size,
  counting: Counting = :calendar_days,
  holidays: List<Date> = [],
  late_fee_percent: Percent = 100,
}

// The days of notice that the provider gets from a cancellation on the day numbered `from`. That
// day counts, and the session's doesn't.
spec fn Provider.notice_given(self, from: Int, session_day: Int) -> Int {
  if from >= session_day { return 0 }

  day = time.date_of_epoch_day(from)
  is_closed = time.weekday_of(day) is 6 | 7 or @holidays.has(day)
  @notice_given(from + 1, session_day)
    + if @counting is :business_days and is_closed { 0 } else { 1 }
}

// Whether the provider's terms let a session be canceled for nothing on the day numbered `day`.
pub spec fn Provider.is_free_on(self, day: Int, session_day: Date) -> Bool {
  day <= epoch_day(session_day)
    and (@late_fee_percent == 0 or @notice_given(day, epoch_day(session_day)) >= @notice_days)
}

// Whether canceling is free on `last` and on every day before it, and on no day after it.
pub spec fn Provider.is_free_until(self, last: Date, session_day: Date) -> Bool {
  every day: Date { @is_free_on(epoch_day(day), session_day) == (day <= last) }
}

// What the provider's terms charge for canceling on `day`, in cents.
pub spec fn Provider.cents_due(self, price: Amount, session_day: Date, day: Date) -> Int {
  if day > session_day { return price.units }
  if @is_free_on(epoch_day(day), session_day) { return 0 }
  (price.units * @late_fee_percent + 50) / 100
}

// Returns the last day on which a session can be canceled for nothing, or none if that would be
// before the calendar begins.
pub fn Provider.last_free_day(self, session_day: Date) -> Date? {
  // The day gives the notice that's asked for, and the day after it wouldn't.
  claim if @late_fee_percent == 0 or @notice_days == 0 {
    result == session_day
  } else if result is some(last) {
    @notice_given(epoch_day(last), epoch_day(session_day)) == @notice_days
      and @notice_given(epoch_day(last) + 1, epoch_day(session_day)) < @notice_days
  }

  // A day is returned unless none is free.
  claim match result {
    some(last) => @is_free_until(last, session_day)
    none => every day: Date { not @is_free_on(epoch_day(day), session_day) }
  }

  if @late_fee_percent == 0 { return session_day }

  var day = session_day, days_left = @notice_days
  while days_left > 0 {
    invariant 0 <= days_left and epoch_day(day) <= epoch_day(session_day)
    invariant @notice_given(epoch_day(day), epoch_day(session_day)) + days_left == @notice_days

    proof time.date_round_trip_from_day(epoch_day(day) - 1)
    day = try day.plus_days(-1)
    if @counts(day) { days_left -= 1 }
  }

  day
}

// Whether the day counts toward the notice.
fn Provider.counts(self, day: Date) -> Bool {
  match @counting {
    :calendar_days => true
    :business_days => day.weekday() <= 5 and not @holidays.has(day)
  }
}

// What it costs to cancel a session today. One whose day has gone by is owed in full.
pub fn Provider.fee(self, price: Amount, session_day: Date, today: Date) -> Amount {
  claim result <= price
  claim result.units == @cents_due(price, session_day, today)
  claim if today <= session_day and @last_free_day(session_day) is some(last) and today <= last {
    result == 0
  }

  if today > session_day { return price }
  if @last_free_day(session_day) is some(last) and today <= last { return 0 }

  price.mul_div(@late_fee_percent, 100, :half_up) else never
}
