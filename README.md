# Support Budget Reassessed

This is a library, with a small command, for a family whose child's funding plan has been revised
partway through the year. You enter both plans, the invoices that you've paid and the sessions that
you've booked. It moves spending among the categories that may pay for it, and finds what's left
unfunded. Then it tells you which bookings to keep, pay for privately or cancel, and the last day on
which each can be canceled for free.

## An example
In [examples/short.json](examples/short.json), Therapy has been cut from 600 to 250. The family has
paid one invoice, has booked three weekly sessions, and can spare 50 of its own.

```json
{
  "plan_year": {"starts": "2026-07-01", "ends": "2027-06-30"},
  "original_plan": [{"name": "Therapy", "limit": 600, "services": ["speech"]}],
  "revised_plan": [{"name": "Therapy", "limit": 250, "services": ["speech"]}],
  "providers": [{"name": "Bright", "notice_days": 2}],
  "invoices": [
    {"number": "B-1", "provider": "Bright", "service": "speech", "date": "2026-12-01", "amount": 100}
  ],
  "sessions": [
    {"provider": "Bright", "service": "speech", "date": "2027-01-12", "price": 100,
     "repeats": {"until": "2027-01-26"}}
  ],
  "private_budget": 50
}
```

To get its advice, run this from the project's folder:

```sh
stet run src/main.stet -- --today 2027-01-06 examples/short.json
```

It prints:

```text
Support budget reassessed on Wed 2027-01-06

Unfunded if every session went ahead: 150.00 (under the original plan: 0.00)
You pay if you follow this advice: 50.00 (within your private budget of 50.00)

Cancel
Last free day   Session         Provider  Service   Price  Fee today  Why
Sun 2027-01-24  Tue 2027-01-26  Bright    speech   100.00       0.00  not enough left

Pay privately
Last free day   Session         Provider  Service   Price  You pay  Funding
Sun 2027-01-17  Tue 2027-01-19  Bright    speech   100.00    50.00  Therapy 50.00; not enough left

Keep
Last free day   Session         Provider  Service   Price  You pay  Funding
Sun 2027-01-10  Tue 2027-01-12  Bright    speech   100.00     0.00  Therapy 100.00

Change these claims
Invoice  Date        Provider  Service  Amount  To do
B-1      2026-12-01  Bright    speech   100.00  claim from Therapy

Paid invoices
Invoice  Date        Provider  Service  Amount  You pay  Funding
B-1      2026-12-01  Bright    speech   100.00     0.00  Therapy 100.00

Categories
Category  Original  Revised    Used  Left
Therapy     600.00   250.00  250.00  0.00
```

[examples/family.json](examples/family.json) is a fuller example, and its report is in
[examples/family.txt](examples/family.txt). To build a command that you can keep, run
`stet release -o out/reassess`, and then give `out/reassess` the same arguments.

Without `--today`, the command uses the local date. It exits with 1 for a mistake in the file, 2 for
a bad command line or a file that it can't read, and 3 if the output was lost.

## What you enter
Start from a copy of [examples/family.json](examples/family.json). Amounts have at most two decimal
places. The first three fields are required.

| Field | What it holds |
|-|-|
| `plan_year` | The days on which it `starts` and `ends`. Every invoice and session has to be dated within them. |
| `original_plan`, `revised_plan` | Categories, each with a `name`, the `services` that it allows, and a `limit` **for the whole year, including what's been spent**. |
| `providers` | Each one's `name` and `notice_days`. Optionally `counting` (`calendar_days`, the default, or `business_days`), `holidays` that aren't business days (refused without `business_days`), and `late_fee_percent` (100 by default). |
| `invoices` | What's been paid: `number`, `provider`, `service`, the service's `date`, `amount`, and what was `claimed` from each category. An invoice for several services or days is entered once for each. |
| `sessions` | What's booked and not yet paid: `provider`, `service`, `date`, `price`, whether it's `essential` or `separate`, and how it `repeats` (see below). |
| `priorities` | Services, with the most important first. |
| `private_budget` | The most that you want to pay yourselves over the year, counting unfunded invoices and fees. It's 0 by default. |
| `revision_starts` | The revised plan's first day, past or future, within the plan year. By default it's the year's first day. |
| `claims_closed_through` | The last day of service for which the funder takes no more changes. It has to be before today. By default nothing is closed. |

**A file covers one plan year.** It's refused if an invoice or a session is dated outside that year,
since another year's plan may pay for it. Check the date, or leave it out.

When you enter a session's invoice, take the session out. One with the same provider, service and
day as an invoice is refused. If it really is a second session that day, mark it `"separate": true`.
A standing booking has its own steps, below.

A session before today is counted as held and unpaid, since the file can't tell whether it was
canceled, or paid on an invoice with another date. If there are any, the report says how many and
gives the earliest. Take out those that were paid or canceled, and ask again.

If neither plan names the service of an invoice or a session, the report says to check its spelling.
The advice stays, since you may really buy it privately.

### Standing bookings
Enter a booking that repeats just once. This is speech every second Tuesday, apart from April 6:

```json
{"provider": "Bright Speech", "service": "speech", "date": "2027-01-12", "price": 193.99,
 "repeats": {"until": "2027-06-29", "every_weeks": 2, "except": ["2027-04-06"]}}
```

| Field | What it holds |
|-|-|
| `until` | The last day on which it may fall, from 0 to 366 days after `date`. It's required. It may be after the plan year, so long as no session is. |
| `every_weeks` | A whole number from 1 to 52. It's 1 by default. |
| `except` | The days that are off, which may include the first, or all of them. Each has to be a day that the booking falls on. A provider's `holidays` don't take a day off. |

Each remaining day is a session at that `price`, with its own decision and its own row in the report.
Where ties go by the order of entry, they all have the entry's place.

**Once one of its sessions is paid or canceled, add that day to `except`.** The file is refused if one
of its days matches an invoice. `essential` applies to every day of the entry, and an entry that
repeats can't be marked `separate`. If there really was a second session on an invoice's day, put
that day in `except`, enter it by itself and mark that.

### When the revision starts
For an invoice or a session before `revision_starts`, the original plan says which categories may
pay. From that day on, the revised plan does.
- A category in both plans has only its revised limit. Earlier spending counts against that, and any
  excess is moved or repaid.
- A category that's new in the revised plan pays for no earlier day.
- A category that the revised plan drops may pay for earlier days, up to its original limit. It's
  asked after the revised plan's categories, and the Categories table shows what it pays under Used.

### Closed claims
An invoice dated on or before `claims_closed_through` keeps exactly the claims that you entered, and
you pay the rest of it. A session on or before that day gets no funding. This works with or without
`revision_starts`.

The file is refused if a closed claim is on a category that may not pay for that service on that day,
or if a category's closed claims are over its limit. If the original plan allowed the claim, check
`revision_starts`.

"Unfunded if every session went ahead" follows both dates. The original plan's figure beside it
ignores them.

## How it decides
Closed claims count against their categories' limits first. The rest of the plan's money goes to
these groups in turn, and nothing loses its funding to a later group:
1. Paid invoices: claims that still fit, then other claims, then what you paid yourselves, each
   oldest first. A claim that fits stays in its category, unless moving it lets more be funded, or
   funds something that's ahead in this order. So a move may leave your total the same.
2. Sessions that go ahead whatever happens: those that are essential, and those that cost as much
   to cancel as to attend.
3. Sessions that would cost a fee to cancel, if going ahead costs you no more than the fee.
4. The rest, if the plan pays in full or what's left of your private budget covers the difference.

Within 2 to 4, sessions go by priority and then by date. Any that's left is proposed for
cancellation.

That order has one exception. While you'd be over your private budget, a session in group 3 is
canceled if that lowers what you pay in all, the least important first. Its funding is offered to
the sessions that still go ahead, and then to those that were left out.

Categories are asked in the revised plan's order, and then any dropped ones in their original order.
Apart from the claims that stay, a later one only pays when each earlier one that may pay is used up.

The changes to claims are listed in the order to make them: repayments, then moves between
categories, then new claims, each in the order that you entered the invoices. Moves can depend on
each other, so if there are two or more, the report says to ask the funder to make them together.

## Limits that you should know
Some slips in the file aren't caught:
- **A category that was only renamed counts as two,** since categories are matched by name. You'd be
  advised as if you had both limits to spend. Give it its new name throughout the file, in the
  original plan and in your claims too.
- **One invoice can be claimed twice,** if it's entered under providers' names that differ by a curly
  apostrophe or an inner space, such as "St Mary's" and "St Mary’s". Those are different providers.
- **A paid session can be counted twice.** An invoice's provider needn't be among the `providers`, so
  an invoice from "Brite" doesn't match a session with "Bright". And a session that's marked
  `separate` is never compared with invoices, so remember to take it out once it's paid.
- **Two bookings that are alike count as two sessions,** so don't enter one twice.
- **A misspelled service in a plan's own list may get no warning.** There's none if the other plan
  spells it right, or if you made the same slip in the invoice or the session.

Some of the advice may not be what you'd choose:
- **A prepaid invoice is claimed before its day, and ahead of any session.** Your funder may not take
  that claim yet, and you may be told to cancel an earlier session because of it.
- **Avoiding any late fee, however small, can outrank a priority.** If a session has to go ahead,
  mark it `essential`.
- **It doesn't look for the cheapest mix of sessions,** or the one with the most. Say that the plan
  can pay for one of two sessions of 100, whose late fees are 10 and 90. If the first is ahead by
  priority or date, it's kept and you pay 90, even if that's over your private budget.

And two things are left to you:
- **Once a session is canceled and taken out, take its fee off `private_budget` by hand.** Nothing is
  remembered between runs.
- **Notice is in whole days.** If a provider asks for 48 hours, enter 2, and on the last free day
  cancel before the session's time of day.

## Using the library
`reassess` in src/reassess.stet takes a `Situation` and a date. It returns each invoice's funding and
each booking's decision, or fails with a `Problem`. src/explain.stet gives the claims to change, in
order (`claim_changes`), the services that neither plan names (`unnamed_services`), and what's
unfunded if every session goes ahead (`revised_shortfall`, or `shortfall` for one plan with both dates
ignored). src/report.stet writes it all as text. None of them reads a file or the clock. Only
`reassess` refuses mistakes, such as a day outside the plan year, so call it first.

A `Session` may have a `Repeats`, from src/repeats.stet. The answer has one booking for each session,
in order of entry and then of day, so its positions are those of `situation.single_sessions()`. A
booking's `session` has its own `date`, and no `repeats`.

Each `funded` list has an amount for each of `situation.categories()`, and `answer.spent(n)` is what
the one at position `n` pays in all. Those are the revised plan's categories, and then the answer's
`dropped` ones, of which there are only any if the revision starts after the year does.

In your own project, run `stet add THIS_FOLDER/src family/reassess`, and then:

```stet
import io
import json
import time { Date }
import family/reassess { reassess }
import family/reassess/situation { Situation }

fn main() {
  situation = json.decode_strict<Situation>(io.read("examples/family.json"))
  answer = reassess(situation, Date { year: 2027, month: 1, day: 6 })
  for booking in answer.bookings.filter(each => each.decision == :cancel) {
    Console.print("Cancel {booking.session.service} by {booking.last_free_day}")
  }
}
```

A year of 1,000 invoices and sessions takes about 0.2 seconds. The time grows a little faster than
the square of their number, to about 25 seconds for 10,000. Each day of a standing booking counts as
one. If you're over your budget, it can grow with the cube of the number of sessions that are past
their free days. The worst case that we found takes a second for 400 of those.

## What's proved, and what's tested
These are proved for every answer that `reassess` returns. The first three are the rules in SPEC.md.
- No category pays more than its limit, over all invoices and bookings together. That's its revised
  limit, or its original one if it was dropped. Nor does it pay for a service that it didn't allow on
  the day of that service.
- An essential session is never proposed for cancellation.
- Each invoice's funded and family-paid parts add up to it exactly. So do those of each session that
  goes ahead, and one to keep is funded in full.
- Every invoice and session that you enter is listed, and none is dated outside the plan year. A
  standing booking is listed once for each day that it falls on through its `until`, apart from those
  in its `except`.
- No session has the same provider, service and day as an invoice, unless it's a single session that's
  marked separate.
- By the terms of a session's own provider, canceling is free up to the last free day that you're
  given, and on no day after it. A provider's holiday is never counted as a day of notice.
- A session to cancel gets no funding. It costs exactly what its provider's terms charge today, which
  is less than its price.
- If you pay more than your private budget, your part of each session is no more than that session's
  cancellation fee, unless it's essential.
- An invoice dated on or before `claims_closed_through` keeps exactly its claims, and you're asked
  for no change to it. A session on such a day gets no funding.
- Without paying less of something else or changing a closed claim, the plan can't pay more of any
  invoice, or of any session that goes ahead. Nor can it pay enough of a canceled session for you to
  afford the rest, from the fee that you'd save and what's left of your private budget.
- The funding moves or repays no claim if a cent more of it could have stayed, with nothing funded
  less and no other claim moved. That needn't be the fewest changes overall.
- No category pays more of an invoice or a session than was claimed from it, while one that's asked
  earlier may pay and has money left.
- Once you've made the repayments and moves that `claim_changes` lists, no new claim, made in the
  order listed, takes a category over its limit.

The proofs take your entries as they stand, so they don't catch the slips listed above. They take the
calendar from Stet's `time` module, and whether two providers' names are the same from its
`unicode.name_key`.

The rest is only tested. Most of it is tried on generated families, with any number of cents, varied
notice terms and split claims, each with and without the two dates:
- `reassess` accepts a sound file and finishes without crashing. It's quick even where amounts of a
  few cents are mixed with huge ones.
- When there's too little for all, the money goes in the order under "How it decides". Which sessions
  go ahead, what each invoice and session costs you, and each plan's shortfall agree with a plain
  model. Standing bookings get the same report as their sessions entered one by one.
- If you pay more than your private budget, canceling one more session that isn't essential wouldn't
  lower what you pay in all, even with its funding spent on the rest.
- If you make the cancellations, take their fees off your private budget and ask again on a later
  day, you aren't told to cancel more, and the year costs the same.
- The changes to claims are printed in the right order, lead to each invoice's funding, and touch no
  claim that stays.
- The report has the right rows for invoices, the right order, deadlines and costs for bookings, and
  the right warnings about spelling and past sessions.
- The right refusal is given for a day outside the plan year, a closed claim, and a booking's `until`
  or `except`. If you do as you're told when a session matches an invoice, just the paid sessions are
  gone.

A few things are only tested by examples. They are the other refusals and their order, reading the
file, the order of dropped categories, which expense gets an earlier category that can't pay for all,
and the rest of the report.

As a situation is read or built, it's checked that no amount is negative, no name is blank, a
percentage is from 0 to 100, `every_weeks` is from 1 to 52 and the plan year doesn't end before it
starts.

## Finding your way in the code
Start with `reassess` and `fund_year`, at the top of src/reassess.stet. They take these steps:
1. checks.stet refuses a situation that has a mistake, in the words of problems.stet.
2. opening.stet sets up a `Ledger`, from ledger.stet, which can't break a plan's rules.
3. refit.stet funds the invoices, and routes.stet makes room by moving other spending.
4. bookings.stet chooses the sessions that go ahead, and funds them in the same way.
5. settle.stet puts back the claims that needn't have moved, and has the earliest categories pay.

promises.stet spells out what's proved of the answer. The tests of the command are in src/main.tests
and src/scenes/, and advice.tests compares the library with the plain model in model.tests. To check
a change, run `stet prove --thorough` and then `stet test --thorough --scripts`. If you changed a
public claim, also run slow/caller_proofs.sh.
