#!/usr/bin/env python3
# Runs the built program on a year that's busier than any real one, and checks that what it prints
# for each invoice, session and category adds up. It does that without the two dates, and then with.
# Last, it compares long standing bookings with the same sessions entered one by one.
import collections, datetime, json, os, random, re, subprocess
from decimal import Decimal

COUNT = 1000  # Of invoices, and also of sessions.
rng = random.Random(1)
services = [f"service{n}" for n in range(30)]


def plan(dollars_each):
    return [
        {"name": f"C{n}", "limit": int(2 * COUNT * dollars_each * rng.uniform(0.5, 1.5) / 15),
         "services": rng.sample(services, 5)}
        for n in range(15)
    ]


def day(first, last):
    return str(datetime.date(2027, 1, 1) + datetime.timedelta(rng.randint(first, last)))


situation = {
    "plan_year": {"starts": "2027-01-01", "ends": "2027-12-31"},
    "original_plan": plan(160),
    "revised_plan": plan(95),
    "providers": [
        {"name": "Clinic", "notice_days": 5, "counting": "business_days", "late_fee_percent": 50}
    ],
    "invoices": [
        {"number": str(n), "provider": "Clinic", "service": rng.choice(services),
         "date": day(0, 150), "amount": 193.99,
         "claimed": [{"category": f"C{rng.randrange(15)}", "amount": 193.99}]}
        for n in range(COUNT)
    ],
    "sessions": [
        {"provider": "Clinic", "service": rng.choice(services), "date": day(151, 364),
         "price": rng.randint(50, 250), "essential": n % 20 == 0}
        for n in range(COUNT)
    ],
    "priorities": services[:3],
    "private_budget": 50 * COUNT,
}


def money(text):
    return Decimal(text.replace(",", ""))


def by_name(plan):
    return {category["name"]: category for category in situation[plan]}


def in_force(date):
    return by_name("original_plan" if date < situation.get("revision_starts", "") else "revised_plan")


def printed():
    with open("large.json", "w") as file:
        json.dump(situation, file)

    command = [os.environ["PROGRAM"], "--today", "2027-06-01", "large.json"]
    return subprocess.run(command, check=True, capture_output=True, text=True, timeout=60).stdout


def checked_tables():
    tables = {}
    for section in printed().split("\n\n")[2:]:
        title, _headings, *rows = section.splitlines()
        tables[title] = [re.split(r" {2,}", row) for row in rows]

    assert len(tables["Paid invoices"]) == COUNT
    assert sum(len(tables[title]) for title in ["Cancel", "Pay privately", "Keep"]) == COUNT
    assert not any("(essential)" in row[3] for row in tables["Cancel"])

    used = collections.Counter()
    for row in tables["Paid invoices"] + tables["Pay privately"] + tables["Keep"]:
        service, amount, family_paid, funding = row[3:]
        shares = re.findall(r"(C\d+) ([\d,.]+)", funding)
        assert sum(money(share) for _, share in shares) + money(family_paid) == money(amount), row
        for name, share in shares:
            allowed = in_force(row[1][-10:])[name]["services"]
            assert service.removesuffix(" (essential)") in allowed, row
            used[name] += money(share)

    categories = by_name("original_plan") | by_name("revised_plan")
    for name, _original, _revised, spent, _left in tables["Categories"]:
        assert used[name] == money(spent) <= categories[name]["limit"], name

    return tables


checked_tables()

# Three categories are dropped, and January's claims are closed, each on a category that allowed it.
del situation["revised_plan"][:3]
situation |= {"revision_starts": "2027-04-01", "claims_closed_through": "2027-01-31"}
closed = {each["number"]: each for each in situation["invoices"] if each["date"] <= "2027-01-31"}
for invoice in closed.values():
    payers = [each for each in situation["original_plan"] if invoice["service"] in each["services"]]
    invoice["claimed"] = [{"category": rng.choice(payers)["name"], "amount": 100}] if payers else []

tables = checked_tables()
assert closed and not any(row[0] in closed for row in tables["Change these claims"])
for row in tables["Paid invoices"]:
    if row[0] in closed:
        claims = [f"{each['category']} 100.00" for each in closed[row[0]]["claimed"]]
        assert row[-1].split("; ")[:-1] == claims, row

situation["plan_year"]["ends"] = "2028-12-31"  # So that the longest bookings are within it.
standing, by_hand = [], []
for entry in situation["sessions"][:60]:
    first, every_weeks = datetime.date.fromisoformat(entry["date"]), rng.choice([1, 1, 2, 5, 52])
    days = [str(first + datetime.timedelta(n)) for n in range(0, 367, 7 * every_weeks)]
    off = [each for each in days if rng.random() < 0.2]
    until = str(first + datetime.timedelta(366))
    standing.append(entry | {"repeats": {"until": until, "every_weeks": every_weeks, "except": off}})
    by_hand += [entry | {"date": each} for each in days if each not in off]

situation["sessions"] = by_hand
expected = printed()
situation["sessions"] = standing
assert len(by_hand) > COUNT and printed() == expected
