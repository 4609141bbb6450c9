"""Companies in which one person, Cat, has had all of the others' addresses."""
import os
import sys

sys.path.insert(0, os.path.join(os.path.dirname(os.path.abspath(__file__)), "..", "demo"))
from services import account, ago, person


def companies(count):
    """Returns the people and the accounts, by what each account's evidence has to say."""
    everyone = range(count)

    def holders(job):
        people = [person(f"E{n}", f"Name {n}", [f"user{n}"], job) for n in everyone]
        for one in people:
            one["emails"][0]["until"] = ago(500)
        return people

    def cat(start):
        return [person("C1", "Cat Hall", [f"user{n}" for n in everyone], (start, None))]

    def accounts(last_used):
        return [account(f"a{n}", "", f"user{n}", 1990, last_used) for n in everyone]

    leavers = holders((2000, 500))
    return {
        "several who have had it fit": (leavers + cat(3000), accounts(510)),
    }
