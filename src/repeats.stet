// The days of a standing booking, such as speech every Tuesday.
pub module

import time { Date }

pub const max_span_days = 366  // From a booking's first day to its `until`.

pub type Weeks = Int where 1 <= it <= 52

// A booking falls on its first day and again every `every_weeks` weeks, up to and including
// `until`. `except` lists those of its days that are off.
pub data Repeats { until: Date, every_weeks: Weeks = 1, except: List<Date> = [] }

// Whether a booking that begins on `first` falls on the day, even if that day is off.
pub fn Repeats.falls_on(self, first: Date, day: Date) -> Bool {
  first <= day <= @until and time.days_between(first, day) % (7 * @every_weeks) == 0
}

// The days that have a session, earliest first.
pub fn Repeats.days(self, first: Date) -> List<Date> {
  first.through(@until).filter(day => @falls_on(first, day) and not @except.has(day))
}
