"""Companies in which one person, Cat, has had all of the others' addresses."""
from harness import account, ago, person


def companies(count):
    """Returns the people and the accounts, by what each account's evidence has to say."""
    everyone = range(count)

    def holders(job, until=500, name=None):
        people = [person(f"E{n}", name or f"Name {n}", [f"user{n}"], job) for n in everyone]
        for one in people:
            one["emails"][0]["until"] = ago(until)
        return people

    def cat(start):
        return [person("C1", "Cat Hall", [f"user{n}" for n in everyone], (start, None))]

    def accounts(last_used, name="", **more):
        return [account(f"a{n}", name, f"user{n}", 1990, last_used, **more) for n in everyone]

    # There's one for each doubt that can name another holder of an account's address.
    leavers = holders((2000, 500))
    return {
        "several who have had it fit": (leavers + cat(3000), accounts(510)),
        "those who have had it don't fit": (holders((1900, 500)) + cat(100), accounts(510)),
        "may be the first of these": (holders((1900, 500)) + cat(3000), accounts(510)),
        "That number wasn't found": (leavers + cat(100), accounts(510, employee_number="X1")),
        "has been used since": (leavers + cat(100), accounts(400)),
        "bears the name of": (leavers + cat(100), accounts(510, "Cat Hall")),
        "may be the same person": (holders((2000, 500), name="Cat Hall") + cat(100), accounts(510)),
        "has it now": (holders((2000, None)) + cat(100), accounts(5)),
        "may have had its address": (holders((2000, None), until=None) + cat(100), accounts(5)),
    }
