#!/usr/bin/env python3
# Checks that what records have in common doesn't slow the audit. Each company is timed against one
# of the same size in which nothing is shared, so the speed of the machine doesn't matter.
import os
import resource
import sys

sys.path.insert(0, os.path.join(os.path.dirname(os.path.abspath(__file__)), "..", "demo"))
import services
from services import account, person

COUNT = 10_000


def cpu_seconds(people, accounts):
    def used():
        usage = resource.getrusage(resource.RUSAGE_CHILDREN)
        return usage.ru_utime + usage.ru_stime

    before = used()
    done = services.run([os.environ["PROGRAM"]], people, accounts, COUNT, capture_output=True, timeout=60)
    assert (done.returncode, done.stderr) == (0, b""), (done.returncode, done.stderr)
    return used() - before


def leaver(n, name):
    return person(f"E{n}", name, [f"user{n}"], (2000, 500))


def own_account(n):
    return account(f"a{n}", f"Name {n}", f"user{n}", 1990, 510)


everyone = range(COUNT)
accounts = [own_account(n) for n in everyone]
usual = cpu_seconds([leaver(n, f"Name {n}") for n in everyone], accounts)


def check(title, people, accounts):
    seconds = cpu_seconds(people, accounts)
    assert seconds < 5 * usual + 1, f"{title}: {seconds:.1f} s, against {usual:.1f} s"


check("leavers whose names were erased", [leaver(n, "Former employee") for n in everyone], accounts)
