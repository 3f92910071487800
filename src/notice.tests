import ./samples { date }

fn business_days(notice_days: Size, holidays: [Str] = []) -> Provider {
  Provider {
    name: "Clinic",
    notice_days,
    counting: :business_days,
    holidays: holidays.map(day => date(day)),
  }
}

test "calendar days run across weekends, months and leap days" {
  provider = Provider { name: "Clinic", notice_days: 7, holidays: [date("2028-02-28")] }
  expect provider.last_free_day(date("2028-03-03")) == date("2028-02-25")
}

test "business days skip weekends and holidays" {
  tuesday = date("2027-03-30")
  expect business_days(1).last_free_day(tuesday) == date("2027-03-29")
  expect business_days(2).last_free_day(tuesday) == date("2027-03-26")
  expect business_days(2, ["2027-03-29", "2027-03-26"]).last_free_day(tuesday) == date("2027-03-24")
}

test "a weekend session's notice is counted back from Friday" {
  sunday = date("2027-03-07")
  expect business_days(1).last_free_day(sunday) == date("2027-03-05")
  expect business_days(0).last_free_day(sunday) == sunday
}

test "with no late fee, canceling is free up to the day itself" {
  provider = Provider { name: "Clinic", notice_days: 7, late_fee_percent: 0 }
  expect provider.last_free_day(date("2027-03-10")) == date("2027-03-10")
}

test "there's no free day before the calendar begins" {
  expect business_days(5).last_free_day(date("0000-01-03")) is none
  expect business_days(1 << 56).last_free_day(date("2027-03-10")) is none
}

test "the fee starts after the last free day, and is the whole price once the day has gone by" {
  provider = Provider { name: "Clinic", notice_days: 2, late_fee_percent: 50 }
  session_day = date("2027-03-10")
  expect provider.fee(193.99, session_day, today: date("2027-03-08")) == 0
  expect provider.fee(193.99, session_day, today: date("2027-03-09")) == 97
  expect provider.fee(193.99, session_day, today: date("2027-03-10")) == 97
  expect provider.fee(193.99, session_day, today: date("2027-03-11")) == 193.99
}

test "a late fee is rounded to the nearest cent, and a half goes up" {
  provider = Provider { name: "Clinic", notice_days: 2, late_fee_percent: 10 }
  day = date("2027-03-10")
  expect provider.fee(1.24, day, today: day) == 0.12
  expect provider.fee(1.25, day, today: day) == 0.13
  expect provider.fee(1.35, day, today: day) == 0.14
}
