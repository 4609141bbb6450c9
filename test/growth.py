#!/usr/bin/env python3
# Checks that what records have in common doesn't slow the audit. Each company is timed against one
# of the same size in which nothing is shared, so the speed of the machine doesn't matter.
import math
import resource
import subprocess

import many_addresses
from harness import account, person, run_cleanly

COUNT = 6000


def cpu_seconds(people, accounts):
    def used():
        usage = resource.getrusage(resource.RUSAGE_CHILDREN)
        return usage.ru_utime + usage.ru_stime

    before = used()
    try:
        run_cleanly(people, accounts, page_size=COUNT, timeout=30)
    except subprocess.TimeoutExpired:
        return math.inf
    return used() - before


def leaver(n, name):
    return person(f"E{n}", name, [f"user{n}"], (2000, 500))


def own_account(n):
    return account(f"a{n}", f"Name {n}", f"user{n}", 1990, 510)


everyone = range(COUNT)
accounts = [own_account(n) for n in everyone]
usual = cpu_seconds([leaver(n, f"Name {n}") for n in everyone], accounts)


def stints(*last_ones):
    """One person, with a record for each two days of work."""
    jobs = [(3 * n + 501, 3 * n + 500) for n in everyone] + list(last_ones)
    return [person("E0", "Name 0", ["user0"], job) for job in jobs]


erased = [leaver(n, "Former employee") for n in everyone]
strangers = [account(f"a{n}", "Former employee", f"other{n}", 1990, 510) for n in everyone]
companies = {
    "leavers with one name": (erased, accounts),
    "and one of them is back": (erased + [person("N1", "Former employee", [], (9, None))], accounts),
    "ownerless accounts with that name": (erased, strangers),
    "one leaver with many records": (stints(), accounts),
    "one employee with many records": (stints((9, None)), accounts),
    "one employee with many accounts": (
        [person("E0", "Name 0", ["user0"], (2000, None))],
        [{**own_account(0), "id": f"a{n}"} for n in everyone],
    ),
    **many_addresses.companies(COUNT),
}

times = {title: round(cpu_seconds(*company), 1) for title, company in companies.items()}
assert max(times.values()) < 5 * usual + 1 < math.inf, f"{times}, against {usual:.1f} s"
