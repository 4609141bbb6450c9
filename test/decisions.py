#!/usr/bin/env python3
# Runs the built program with real decisions files: a month's round on the demo's company, and then a
# decision for each of 100,000 accounts.
import collections
import csv
import io
import pathlib
import tempfile

from harness import ACCOUNTS, PEOPLE, account, ago, person, rows_of, run


def run_with_file(contents, people=PEOPLE, accounts=ACCOUNTS, options=("--csv",)):
    """Runs with these bytes as the file, or with no such file if they're None."""
    with tempfile.TemporaryDirectory() as folder:
        file = pathlib.Path(folder, "decisions.csv")
        if contents is not None:
            file.write_bytes(contents)
        done = run(people, accounts, *options, "--decisions", str(file))
        assert contents is None or file.read_bytes() == contents
        return done


def file_of(rows):
    out = io.StringIO()
    writer = csv.DictWriter(out, rows[0].keys())
    writer.writeheader()
    writer.writerows(rows)
    return out.getvalue().encode()


for contents, message in (None, b"can't read the decisions"), (b"account,note\na,Jos\xe9", b"row 2"):
    done = run_with_file(contents)
    assert (done.returncode, done.stdout) == (2, b"") and message in done.stderr, done

rows = {row["account"]: row for row in rows_of(run_with_file(b"account,owner,keep_until,note\n"))}
rows["li"]["owner"] = "E6"
rows["backup"]["owner"] = "E1"
rows["john"].update(keep_until=ago(-30), note="Legal hold")
next_month = run_with_file(file_of(list(rows.values())))
found = {row["account"]: row["category"] for row in rows_of(next_month)}
changed = {id: category for id, category in found.items() if category != rows[id]["category"]}
assert changed == {"li": "departed", "backup": "sponsored_robot", "john": "held"}, changed

# No account matches anyone. A quarter of the owners have left, and half of those accounts are held.
# Each id needs a ' in the report, and 10,000 more decisions are for accounts that are gone.
COUNT = 100_000
people = [person(f"E{n}", f"Name {n}", [f"user{n}"], (2000, 500 if n % 4 == 0 else None)) for n in range(COUNT)]
accounts = [account(f"0{n}", "", f"other{n}", 1990, 510 if n % 4 == 0 else 2) for n in range(COUNT)]
decisions = [
    {"account": f"0{n}", "owner": f"E{n}", "keep_until": ago(-30 if n % 8 == 0 else 30), "note": f"={n}"}
    for n in range(COUNT + 10_000)
]

first = run_with_file(file_of(decisions), people, accounts)
counts = collections.Counter(row["category"] for row in rows_of(first))
assert counts == {"departed": 12_500, "held": 12_500, "keep": 75_000}, counts
assert len(first.stderr.splitlines()) == 10_000

again = run_with_file(first.stdout, people, accounts)
assert (again.returncode, again.stderr) == (0, b"") and again.stdout == first.stdout

# With --to-do and only the leavers' decisions, the employees' own accounts are left out of the CSV.
# The held ones stay in it, though the text doesn't list them.
for n in range(COUNT):
    if n % 4 != 0:
        accounts[n]["employee_number"] = f"E{n}"

to_do = run_with_file(file_of(decisions[:COUNT:4]), people, accounts, ["--csv", "--to-do"])
assert rows_of(to_do) == rows_of(first)[:25_000]

text = run_with_file(to_do.stdout, people, accounts, ["--to-do"])
assert (text.returncode, text.stderr) == (0, b"") and text.stdout.endswith(b"\n\nNot listed: 87500\n")
assert text.stdout.count(b"\n    ") == text.stdout.count(b"could save") == 12_500
