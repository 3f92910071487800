import ./samples { date }

fn days_from(first: Str, repeats: Repeats) -> Text {
  repeats.days(date(first)).map(day => "{day}").join(" ")
}

test "a booking falls on its first day and each week after, up to and including the last" {
  expect days_from("2027-12-21", Repeats { until: date("2028-01-04") })
    == "2027-12-21 2027-12-28 2028-01-04"
  expect days_from("2027-12-21", Repeats { until: date("2028-01-03") }) == "2027-12-21 2027-12-28"
  expect days_from("2027-12-21", Repeats { until: date("2027-12-21") }) == "2027-12-21"
}

test "a day off doesn't shift the days after it, even if it's the first" {
  repeats = Repeats { until: date("2028-03-28"), every_weeks: 2, except: [date("2028-02-15")] }
  expect days_from("2028-02-01", repeats) == "2028-02-01 2028-02-29 2028-03-14 2028-03-28"
  expect days_from("2028-02-15", repeats) == "2028-02-29 2028-03-14 2028-03-28"
}

test "days off may be in any order, be listed twice, and leave nothing" {
  except = ["2027-01-19", "2027-01-12", "2027-01-19"].map(day => date(day))
  expect days_from("2027-01-12", Repeats { until: date("2027-01-25"), except }) == ""
}

test "a booking may run to the end of the calendar" {
  expect days_from("9999-12-24", Repeats { until: date("9999-12-31") }) == "9999-12-24 9999-12-31"
  expect days_from("9999-12-24", Repeats { until: date("9999-12-31"), every_weeks: 52 })
    == "9999-12-24"
}
