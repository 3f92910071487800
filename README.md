# Support Budget Reassessed

A library, with a small command, for a family whose child's funding plan has been revised partway
through the year. It moves spending among the categories that may pay for it, finds what's left
unfunded, and lists the bookings to keep, pay for privately or cancel, each with its last free
cancellation day.

    stet release -o out/reassess
    out/reassess --today 2027-01-06 examples/family.json

That prints [examples/family.txt](examples/family.txt). Without `--today`, it uses the local date.
It exits with 1 for a mistake in the file, 2 for a bad command line or a file that it can't read,
and 3 if the output was lost.

## What you enter
Start from a copy of [examples/family.json](examples/family.json). Amounts have at most two decimal
places. The first three fields are required.

| Field | What it holds |
|-|-|
| `plan_year` | The days on which it `starts` and `ends`. Every invoice and session has to be dated within them. |
| `original_plan`, `revised_plan` | Categories, each with a `name`, the `services` that it allows, and a `limit` **for the whole year, including what's been spent**. |
| `providers` | Each one's `name` and `notice_days`. Optionally `counting` (`calendar_days`, the default, or `business_days`), `holidays` that aren't business days (refused without `business_days`), and `late_fee_percent` (100 by default). |
| `invoices` | What's been paid: `number`, `provider`, `service`, the service's `date`, `amount`, and what was `claimed` from each category. An invoice for several services or days is entered once for each. |
| `sessions` | What's booked and not yet paid: `provider`, `service`, `date`, `price`, whether it's `essential` or `separate`, and how it `repeats` (see below). |
| `priorities` | Services, with the most important first. |
| `private_budget` | The most that you want to pay yourselves over the year, counting unfunded invoices and fees. It's 0 by default. |
| `revision_starts` | The revised plan's first day, past or future, within the plan year. By default it's the year's first day. |
| `claims_closed_through` | The last day of service for which the funder takes no more changes. It has to be before today. By default nothing is closed. |

**A file covers one plan year.** It's refused if an invoice or a session is dated outside that year,
since another year's plan may pay for it. Check the date, or leave it out.

When you enter a session's invoice, take the session out. One with the same provider, service and
day as an invoice is refused. If it really is a second session that day, mark it `"separate": true`.
A marked session is never compared with invoices, so remember to take it out once it's paid too.
A standing booking has its own steps, below.

A session before today is counted as held and unpaid, since the file can't tell whether it was
canceled, or paid on an invoice with another date. If there are any, the report says how many and
gives the earliest. Take out those that were paid or canceled, and ask again.

Two slips aren't caught. Two bookings that are alike count as two sessions, so don't enter one twice.
And an invoice's provider needn't be among the `providers`, so an invoice from "Brite" doesn't match
a session with "Bright", and both count.

If neither plan names the service of an invoice or a session, the report says to check its spelling.
The advice stays, since you may really buy it privately. A slip in a plan's own list may not be
caught: there's no warning if the other plan spells it right, or if you made the same slip in both
places.

Notice is in whole days. If a provider asks for 48 hours, enter 2, and on the last free day cancel
before the session's time of day.

### Standing bookings
Enter a booking that repeats just once. This is speech every second Tuesday, apart from April 6:

```json
{"provider": "Bright Speech", "service": "speech", "date": "2027-01-12", "price": 193.99,
 "repeats": {"until": "2027-06-29", "every_weeks": 2, "except": ["2027-04-06"]}}
```

| Field | What it holds |
|-|-|
| `until` | The last day on which it may fall, from 0 to 366 days after `date`. It's required. It may be after the plan year, so long as no session is. |
| `every_weeks` | A whole number from 1 to 52. It's 1 by default. |
| `except` | The days that are off, which may include the first, or all of them. Each has to be a day that the booking falls on. A provider's `holidays` don't take a day off. |

Each remaining day is a session at that `price`, with its own decision and its own row in the report.
Where ties go by the order of entry, they all have the entry's place.

**Once one of its sessions is paid or canceled, add that day to `except`.** The file is refused if one
of its days matches an invoice. `essential` applies to every day of the entry, and an entry that
repeats can't be marked `separate`. If there really was a second session on an invoice's day, put
that day in `except`, enter it by itself and mark that.

### When the revision starts
For an invoice or a session before `revision_starts`, the original plan says which categories may
pay. From that day on, the revised plan does.
- A category in both plans has only its revised limit. Earlier spending counts against that, and any
  excess is moved or repaid.
- A category that's new in the revised plan pays for no earlier day.
- A category that the revised plan drops may pay for earlier days, up to its original limit. It's
  asked after the revised plan's categories, and the Categories table shows what it pays under Used.

Categories are matched by name. **If one was only renamed, give it its new name throughout the
file,** in the original plan and in your claims too. Otherwise it's taken for one that was dropped
and one that's new, and you'd be advised as if you had both limits to spend.

### Closed claims
An invoice dated on or before `claims_closed_through` keeps exactly the claims that you entered, and
you pay the rest of it. A session on or before that day gets no funding. This works with or without
`revision_starts`.

The file is refused if a closed claim is on a category that may not pay for that service on that day,
or if a category's closed claims are over its limit. If the original plan allowed the claim, check
`revision_starts`.

"Unfunded if every session went ahead" follows both dates. The original plan's figure beside it
ignores them.

## How it decides
Closed claims count against their categories' limits first. The rest of the plan's money goes to these in turn, and nothing loses its funding to a later group:
1. Paid invoices: claims that still fit, then other claims, then what you paid yourselves, each
   oldest first. A claim that fits stays in its category, unless moving it lets more be funded, or
   funds something that's ahead in this order. So a move may leave your total the same.
2. Sessions that go ahead whatever happens: those that are essential, and those that cost as much
   to cancel as to attend.
3. Sessions that would cost a fee to cancel, if going ahead costs you no more than the fee.
4. The rest, if the plan pays in full or what's left of your private budget covers the difference.

Within 2 to 4, sessions go by priority and then by date. Any that's left is proposed for
cancellation. It doesn't look for the mix with the most sessions, or the cheapest one.

That order has one exception. While you'd be over your private budget, a session in group 3 is
canceled if that lowers what you pay in all, the least important first. Its funding is offered to
the sessions that still go ahead, and then to those that were left out.

Categories are asked in the revised plan's order. Apart from the claims that stay, a later one only
pays when each earlier one that may pay is used up.

The changes to claims are listed in the order to make them: repayments, then moves between
categories, then new claims, each in the order that you entered the invoices. Moves can depend on
each other, so if there are two or more, the report says to ask the funder to make them together.

## Using the library
`reassess` in src/reassess.stet takes a `Situation` and a date. It returns each invoice's funding and
each booking's decision, or fails with a `Problem`. src/explain.stet gives the claims to change, in
order (`claim_changes`), the services that neither plan names (`unnamed_services`), and what's
unfunded if every session goes ahead (`revised_shortfall`, or `shortfall` for one plan with both dates
ignored). src/report.stet writes it all as text. None of them reads a file or the clock. Only
`reassess` refuses mistakes, such as a day outside the plan year, so call it first.

A `Session` may have a `Repeats`, from src/repeats.stet. The answer has one booking for each session,
in order of entry and then of day, so its positions are those of `situation.single_sessions()`. A
booking's `session` has its own `date`, and no `repeats`.

Each `funded` list has an amount for each category of the revised plan, and then for each of the
answer's `dropped` categories. There are only any of those if the revision starts after the year
does, and `answer.spent(situation.revised_plan.size + n)` is what `answer.dropped[n]` pays in all.

In your own project, run `stet add THIS_FOLDER/src family/reassess`, and then:

```stet
import io
import json
import time { Date }
import family/reassess { reassess }
import family/reassess/situation { Situation }

fn main() {
  situation = json.decode_strict<Situation>(io.read("examples/family.json"))
  answer = reassess(situation, Date { year: 2027, month: 1, day: 6 })
  for booking in answer.bookings.filter(each => each.decision == :cancel) {
    Console.print("Cancel {booking.session.service} by {booking.last_free_day}")
  }
}
```

A year of 1,000 invoices and sessions takes about 0.2 seconds. The time grows a little faster than
the square of their number, to about 25 seconds for 10,000. Each day of a standing booking counts as
one. If you're over your budget, it can grow with the cube of the number of sessions that are past
their free days. The worst case that we found takes a second for 400 of those.

## What's proved, and what's tested
Proved, for every answer that `reassess` returns:
- No category pays more than its limit, over all invoices and bookings together. That's its revised
  limit, or its original one if it was dropped.
- No category pays for a service that it didn't allow on the day of that service.
- No invoice or session that's dated outside the plan year is counted.
- An invoice dated on or before `claims_closed_through` keeps exactly its claims, and you're asked
  for no change to it. A session on such a day gets no funding.
- Every session that you enter is listed. A standing booking is listed once for each day that it
  falls on, and never for a day in its `except` or after its `until`.
- An essential session is never proposed for cancellation.
- No session has the same provider, service and day as an invoice, unless it's marked separate. No
  day of a standing booking does, however it's marked.
- Every invoice is listed, and its funded and family-paid parts add up to it exactly. So do the
  parts of each session that goes ahead, and one to keep is funded in full.
- By the terms of a session's own provider, canceling is free on the last free day that you're given
  and on every day before it, and on none after it.
- A provider's holiday is never counted as a day of notice.
- A session to cancel gets no funding. It costs exactly what its provider's terms charge today, which
  is less than its price.
- If you pay more than your private budget, your part of each session is no more than that session's
  cancellation fee, unless it's essential.
- The plan can't pay more of any invoice, or of any session that goes ahead, unless it pays less of
  another or a closed claim is changed.
- Without doing one of those, it can't pay enough of a canceled session for you to afford the rest,
  from the fee that you'd save and what's left of your private budget.
- The funding moves or repays no claim if a cent more of it could have stayed, with nothing funded
  less and no other claim moved. That needn't be the fewest changes overall.
- No category pays more of an invoice or a session than was claimed from it, while one that's asked
  earlier may pay and has money left.
- Once you've made the repayments and moves that `claim_changes` lists, no new claim, made in the
  order listed, takes a category over its limit.

Where the proofs stop:
- They don't say that `reassess` returns an answer. That it accepts a sound file, and finishes
  without crashing, is only tested.
- They don't say which invoice or session gets the money when there's too little for all, or which
  of them gets an earlier category that can't pay for all. Nor do they say that dropped categories are
  asked in their original order.
- They don't say that you stay within your private budget whenever you could. Canceling a different
  session may cost less.
- They take your entries as they stand. A session that's entered twice counts twice, and a category
  that's entered under two names has two limits.
- They cover the library's answer, and not reading the file or printing the report.
- They take the calendar and its weekdays from Stet's `time` module, and whether two providers'
  names are the same from its `unicode.name_key`.

Only tested, on generated families with any number of cents, varied notice terms and split claims,
each with and without the two dates:
- The order above. Which sessions go ahead, and what each invoice and session costs you, are
  compared with a plain model.
- If you pay more than your private budget, canceling any one more session wouldn't lower what you
  pay in all, even with its funding spent on the rest. That leaves out essential sessions.
- That each invoice's changes lead to its funding and touch no claim that stays, and the report's
  order of changes. Made as printed, no new claim takes a category over its limit.
- Each plan's shortfall.
- Standing bookings get the same answer and report as their sessions entered one by one, in order of
  entry and then of day.
- If you do as you're told when a session matches an invoice, just the paid sessions are gone.
- Which day outside the plan year a refusal names.
- Which closed claims are refused, and what the refusal names.
- Which services you're told to check the spelling of, and their order.
- How many past sessions you're told to check, and the earliest.
- If you make the cancellations, take their fees off your private budget and ask again on a later
  day, you aren't told to cancel more, and the year costs the same.
- Moving spending is quick even where amounts of a few cents are mixed with huge ones.
- The report's rows for invoices, and the order, deadlines and costs of those for bookings.

Which `until` and which days in `except` are refused is only tested, on generated bookings.

Only tested by examples: which other input is accepted or refused, reading the file, the order of
dropped categories, and the rest of the report.

Checked at run time: that no amount is negative, no name is blank, a percentage is from 0 to 100,
`every_weeks` is from 1 to 52 and the plan year doesn't end before it starts.
