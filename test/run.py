#!/usr/bin/env python3
# Runs the built program over real sockets, on the demo's company and on a very large one.
import collections

import many_addresses
from harness import ACCOUNTS, PEOPLE, account, ago, person, rows_of, run_cleanly

rows = rows_of(run_cleanly(PEOPLE, ACCOUNTS, "--csv", page_size=3))
assert [(row["category"], row["account"], row["possible_saving"]) for row in rows] == [
    ("departed", "john", "12.50"),
    ("ownerless", "stranger", "12.50"),
    ("duplicate", "ann-old", "12.50"),
    ("unused", "omar", "12.50"),
    ("unsponsored_robot", "backup", "0.00"),
    ("needs_review", "li", "0.00"),
    ("sponsored_robot", "deploy", "0.00"),
    ("keep", "ann", "0.00"),
    ("keep", "jane", "0.00"),
    ("keep", "zoe", "0.00"),
    ("closed", "trial", "0.00"),
], rows

# A quarter have left. Each name is shared by 100 people, and one address by 1,000.
COUNT = 100_000
people, accounts = [], []
for n in range(COUNT):
    name, email = f"Name {n // 100}", "desk" if n < 1000 else f"user{n}"
    people.append(person(f"E{n}", name, [email], (2000, 500 if n % 4 == 0 else None)))
    accounts.append(account(f"a{n}", name, email, 1990, 510 if n % 4 == 0 else 2))

rows = rows_of(run_cleanly(people, accounts, "--csv"))
assert rows_of(run_cleanly(people, accounts, "--csv", page_size=COUNT)) == rows
assert len({row["account"] for row in rows}) == COUNT
counts = collections.Counter(row["category"] for row in rows)
assert counts == {"needs_review": 1000, "departed": 24_750, "keep": 74_250}, counts

# With numbers, the shared address's accounts are linked, and each of its 250 leavers' bears the name
# of a colleague who has had it too. Another 250 leavers' accounts are still in use.
for n in range(1000):
    accounts[n]["employee_number"] = f"E{n}"
    accounts[1000 + n]["last_used"] = ago(2)

rows = rows_of(run_cleanly(people, accounts, "--csv"))
counts = collections.Counter(row["category"] for row in rows)
assert counts == {"needs_review": 500, "departed": 24_500, "keep": 75_000}, counts

# Everyone but its last holder, who works here, has given up the shared address. That sends the other
# 749 employees' accounts to review.
for n in range(999):
    people[n]["emails"][0]["until"] = ago(300)

rows = rows_of(run_cleanly(people, accounts, "--csv"))
counts = collections.Counter(row["category"] for row in rows)
assert counts == {"needs_review": 1249, "departed": 24_500, "keep": 74_251}, counts

for reason, company in many_addresses.companies(4000).items():
    rows = rows_of(run_cleanly(*company, "--csv"))
    counts = collections.Counter((row["category"], reason in row["evidence"]) for row in rows)
    assert counts == {("needs_review", True): 4000}, (reason, counts)
