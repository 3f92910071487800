// A provider's holidays, which only apply to business days.
import server/scenarios { CommandResult }
import ../bright { booked, family, therapy }
import ../main { example_report, refusal, report_on, run_changed, run_on, with_tool }
import ../samples { date }

fn holidays_refusal(provider: Str) -> CommandResult {
  refusal("\"{provider}\" lists holidays, which only apply with \"counting\": \"business_days\"")
}

test "holidays are refused unless the provider counts business days" with scenarios {
  with_tool(() => {
    var entered = family(sessions: [booked("2027-01-11")], plan: therapy(200))
    entered.providers[0].holidays = [date("2027-01-08")]
    expect run_on(entered) == holidays_refusal("Bright")

    entered.providers[0].counting = :business_days
    expect report_on(entered).rows_under("Keep")
      == ["Wed 2027-01-06 (today) Mon 2027-01-11 Bright speech 100.00 0.00 Therapy 100.00"]

    expect run_changed(`"counting": "business_days",`, "") == holidays_refusal("Bright Speech")
    expect run_changed("business_days", "calendar_days") == holidays_refusal("Bright Speech")
  })
}

test "an empty list of holidays is fine with calendar days" with scenarios {
  with_tool(() => {
    expect run_changed(`"notice_days": 14`, `"notice_days": 14, "holidays": []`)
      == CommandResult { stdout: example_report }
  })
}
