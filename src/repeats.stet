// The days of a standing booking, such as speech every Tuesday.
pub module

import time { Date, epoch_day }

pub const max_span_days = 366  // From a booking's first day to its `until`.

pub type Weeks = Int where 1 <= it <= 52

// A booking falls on its first day and again every `every_weeks` weeks, up to and including
// `until`. `except` lists those of its days that are off.
pub data Repeats { until: Date, every_weeks: Weeks = 1, except: List<Date> = [] }

// Whether a booking that begins on `first` has a session on the day.
pub spec fn Repeats.has_session_on(self, first: Date, day: Date) -> Bool {
  first <= day <= @until
    and (epoch_day(day) - epoch_day(first)) % (7 * @every_weeks) == 0
    and not @except.has(day)
}

// Whether a booking that begins on `first` falls on the day, even if that day is off.
pub fn Repeats.falls_on(self, first: Date, day: Date) -> Bool {
  first <= day <= @until and time.days_between(first, day) % (7 * @every_weeks) == 0
}

// The days that have a session, earliest first.
pub fn Repeats.days(self, first: Date) -> List<Date> {
  claim every day: Date { result.has(day) == @has_session_on(first, day) }
  claim every i, one in result {
    every j, other in result {
      if i < j { one < other }
    }
  }

  first.through(@until).filter(day => @falls_on(first, day) and not @except.has(day))
}
