import ./samples { date }

test "each mistake is explained, with its names in the right places" {
  messages: List<(Problem, Str)> = [
    (:repeated_category("Core"), `a plan has two categories named "Core"`),
    (:repeated_provider("Clinic"), `two providers are named "Clinic"`),
    (:repeated_invoice("7"), "invoice 7 is entered twice for the same service and day"),
    (
      :already_invoiced("7", date("2027-03-01")),
      `invoice 7 matches a session on 2027-03-01; remove the session, or mark it "separate": true`,
    ),
    (:spelled_two_ways("speech", "Speech"), `"speech" is also spelled "Speech"`),
    (:unknown_category("7", "Core"), `invoice 7 was claimed from "Core", which is in neither plan`),
    (
      :unknown_priority("art"),
      `the priority "art" isn't a service in any plan, invoice or session`,
    ),
    (:overclaimed("7"), "more was claimed for invoice 7 than its amount"),
    (:notice_too_long("Clinic"), `the notice for "Clinic" reaches back before the year 0`),
    (:total_too_large, "the invoices and sessions come to too much to add up"),
  ]
  for (problem, message) in messages { expect "{problem}" == message }
}
