import ./samples { account, day, record, today }

fn staff(is_complete: Bool = true) -> Directory {
  Directory.new(
    [
      record("E1", "Ann Lee", ["ann@x"], ["2015-01-01.."]),
      record("E2", "Bo Gone", ["bo@x"], ["2015-01-01..2020-06-30"]),
      record("E3", "Cy Back", ["cy@x"], ["2015-01-01..2020-06-30", "2027-02-01.."]),
    ],
    is_complete,
  )
}

fn outcomes(listed: [Account], is_complete: Bool = true) -> List<Text> {
  audit(listed, staff(is_complete), Policy { today: today(), idle_days: 90 })
    .map(finding => "{finding.category.name} {finding.saving}")
}

fn last_used(base: Account, date: Str) -> Account {
  Account { ..base, last_used: Date.parse(date) }
}

test "each account gets its category and its saving" {
  listed = [
    account("a", "E1"),
    account("b", email: "bo@x"),
    account("c", email: "who@x"),
    account("d", "E2", "ann@x"),
  ]
  expect outcomes(listed) == ["keep 0.00", "departed 10.00", "ownerless 10.00", "needs_review 0.00"]
  expect outcomes(listed, is_complete: false)
    == ["keep 0.00", "needs_review 0.00", "needs_review 0.00", "needs_review 0.00"]
}

test "a name alone links nobody" {
  expect outcomes([account("a", name: each("Ann Lee", "Bo Gone"))]) == ["ownerless 10.00"]
}

test "a paid place is unused after more than 90 idle days" {
  ann = account("a", "E1")
  expect outcomes([last_used(ann, each("2026-12-01", "9999-12-31"))]) == ["keep 0.00"]
  expect outcomes([last_used(ann, each("2026-11-30", "never"))]) == ["unused 10.00"]
  expect outcomes([Account { ..last_used(ann, "never"), monthly_cost: 0 }]) == ["keep 0.00"]
}

test "a new account, and a rehire's old one, get time to be used" {
  fresh = Account { ..account("a", "E1"), created: day("2027-02-01"), last_used: none }
  expect outcomes([fresh, last_used(account("c", "E3"), "2020-06-30")])
    == ["keep 0.00", "keep 0.00"]
}

test "a suspended account is closed only if it's no longer paid for" {
  suspended = Account { ..account("a", "E1"), is_suspended: true }
  expect outcomes([suspended]) == ["unused 10.00"]
  expect outcomes([Account { ..suspended, monthly_cost: 0 }]) == ["closed 0.00"]
}

fn robot(sponsor: Str) -> Account { Account { ..account("r", sponsor), kind: :robot } }

test "a working robot needs a sponsor who's still here, but is never a saving" {
  listed = [robot("E1"), robot("E2"), robot("")]
  expect outcomes(listed)
    == ["sponsored_robot 0.00", "unsponsored_robot 0.00", "unsponsored_robot 0.00"]
  expect outcomes(listed, is_complete: false)
    == ["sponsored_robot 0.00", "needs_review 0.00", "needs_review 0.00"]
}

test "an idle robot is a saving, however lately its sponsor came back" {
  expect outcomes([last_used(robot("E3"), "2020-01-01"), last_used(robot("E2"), "2020-01-01")])
    == ["unused 10.00", "unsponsored_robot 10.00"]
}

test "of a person's accounts, the one used last is kept, however each is linked" {
  listed = [
    last_used(account("a", "E1"), "2027-02-01"),
    account("b", email: "ann@x"),
    last_used(account("c", "E1"), "never"),
  ]
  expect outcomes(listed) == ["duplicate 10.00", "keep 0.00", "duplicate 10.00"]
}

test "a tie goes to the lower id, in either order" {
  expect outcomes([account("a", "E1"), account("b", "E1")]) == ["keep 0.00", "duplicate 10.00"]
  expect outcomes([account("b", "E1"), account("a", "E1")]) == ["duplicate 10.00", "keep 0.00"]
}

test "a free account displaces a paid one only if that's unused" {
  free = Account { ..account("a", "E1"), monthly_cost: 0 }
  paid = account("b", "E1")
  expect outcomes([free, last_used(paid, "2027-02-01")]) == ["duplicate 0.00", "keep 0.00"]
  expect outcomes([free, last_used(paid, "2020-01-01")]) == ["keep 0.00", "duplicate 10.00"]
}

test "a suspended account isn't kept in place of an open one" {
  suspended = Account { ..account("a", "E1"), is_suspended: true }
  idle = last_used(account("b", "E1"), "2020-01-01")
  expect outcomes([suspended, idle]) == ["duplicate 10.00", "unused 10.00"]
}

test "robots, closed accounts and a leaver's accounts aren't duplicates" {
  closed = Account { ..account("a", "E1"), is_suspended: true, monthly_cost: 0 }
  expect outcomes([closed, robot("E1"), robot("E1"), account("b", "E1")])
    == ["closed 0.00", "sponsored_robot 0.00", "sponsored_robot 0.00", "keep 0.00"]
  expect outcomes([account("a", "E2"), account("b", "E2")]) == ["departed 10.00", "departed 10.00"]
}
