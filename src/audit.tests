import ./accounts { Clues }
import ./directory { Record }
import ./samples { account, complete, day, given_to, numbered, policy, record }

fn staff(is_complete: Bool = true) -> Directory {
  Directory.new(
    [
      record("E1", "Ann Lee", ["ann@x"], ["2015-01-01.."]),
      record("E2", "Bo Gone", ["bo@x"], ["2015-01-01..2020-06-30"]),
      record("E3", "Cy Back", ["cy@x"], ["2015-01-01..2020-06-30", "2027-02-01.."]),
    ],
    is_complete,
  )
}

fn outcomes(listed: [Account], is_complete: Bool = true) -> List<Text> {
  audit(listed, staff(is_complete), policy())
    .map(finding => "{finding.category.name} {finding.saving}")
}

fn last_used(base: Account, date: Str) -> Account {
  Account { ..base, last_used: Date.parse(date) }
}

test "each account gets its category and its saving" {
  listed = [
    account("a", "E1"),
    last_used(account("b", email: "bo@x"), "2020-06-30"),
    last_used(account("c", email: "who@x"), "2020-06-30"),
    account("d", "E2", "ann@x"),
  ]
  expect outcomes(listed) == ["keep 0.00", "departed 10.00", "ownerless 10.00", "needs_review 0.00"]
  expect outcomes(listed, is_complete: false)
    == ["keep 0.00", "needs_review 0.00", "needs_review 0.00", "needs_review 0.00"]
}

test "a leaver's account is in use even if its last use is dated today or later" {
  used = each("2027-03-01", "2027-03-02", "9999-12-31")
  expect outcomes([last_used(account("a", "E2"), used)]) == ["needs_review 0.00"]
}

test "a name alone links nobody" {
  named = account("a", name: each("Ann Lee", "Bo Gone"))
  expect outcomes([named]) == ["needs_review 0.00"]
  expect outcomes([last_used(named, "2020-06-30")]) == ["ownerless 10.00"]
}

test "an unmatched account that's made or used lately or later needs review, whatever it costs" {
  date = each("2026-12-01", "2027-03-01", "2027-03-02", "9999-12-31")
  stale = last_used(account("a", email: "who@x"), "2020-06-30")
  live = each(last_used(stale, date), Account { ..stale, created: day(date) })
  expect outcomes([Account { ..live, monthly_cost: each(0, 10) }]) == ["needs_review 0.00"]
  expect outcomes([Account { ..live, is_suspended: true }]) == ["ownerless 10.00"]
}

test "a paid place is unused after more than 90 idle days" {
  ann = account("a", "E1")
  expect outcomes([last_used(ann, each("2026-12-01", "9999-12-31"))]) == ["keep 0.00"]
  expect outcomes([last_used(ann, each("2026-11-30", "never"))]) == ["unused 10.00"]
  expect outcomes([Account { ..last_used(ann, "never"), monthly_cost: 0 }]) == ["keep 0.00"]
}

test "a new account, and a rehire's old one, get time to be used" {
  fresh = Account { ..account("a", "E1"), created: day("2027-02-01"), last_used: none }
  expect outcomes([fresh, last_used(account("c", "E3"), "2020-06-30")])
    == ["keep 0.00", "keep 0.00"]
}

test "a suspended account is closed only if it's no longer paid for" {
  suspended = Account { ..account("a", "E1"), is_suspended: true }
  expect outcomes([suspended]) == ["unused 10.00"]
  expect outcomes([Account { ..suspended, monthly_cost: 0 }]) == ["closed 0.00"]
}

fn robot(sponsor: Str) -> Account { Account { ..account("r", sponsor), kind: :robot } }

test "a working robot needs a sponsor who's still here, but is never a saving" {
  listed = [robot("E1"), robot("E2"), robot("")]
  expect outcomes(listed)
    == ["sponsored_robot 0.00", "unsponsored_robot 0.00", "unsponsored_robot 0.00"]
  expect outcomes(listed, is_complete: false)
    == ["sponsored_robot 0.00", "needs_review 0.00", "needs_review 0.00"]
}

test "an idle robot is a saving, however lately its sponsor came back" {
  expect outcomes([last_used(robot("E3"), "2020-01-01"), last_used(robot("E2"), "2020-01-01")])
    == ["unused 10.00", "unsponsored_robot 10.00"]
}

test "of a person's accounts, the one used last is kept, however each is linked" {
  listed = [
    last_used(account("a", "E1"), "2027-02-01"),
    account("b", email: "ann@x"),
    last_used(account("c", "E1"), "never"),
  ]
  expect outcomes(listed) == ["duplicate 10.00", "keep 0.00", "duplicate 10.00"]
}

test "a tie goes to the lower id, in either order" {
  expect outcomes([account("a", "E1"), account("b", "E1")]) == ["keep 0.00", "duplicate 10.00"]
  expect outcomes([account("b", "E1"), account("a", "E1")]) == ["duplicate 10.00", "keep 0.00"]
}

test "a free account displaces a paid one only if that's unused" {
  free = Account { ..account("a", "E1"), monthly_cost: 0 }
  paid = account("b", "E1")
  expect outcomes([free, last_used(paid, "2027-02-01")]) == ["duplicate 0.00", "keep 0.00"]
  expect outcomes([free, last_used(paid, "2020-01-01")]) == ["keep 0.00", "duplicate 10.00"]
}

test "a suspended account isn't kept in place of an open one" {
  suspended = Account { ..account("a", "E1"), is_suspended: true }
  idle = last_used(account("b", "E1"), "2020-01-01")
  expect outcomes([suspended, idle]) == ["duplicate 10.00", "unused 10.00"]
}

test "robots, closed accounts and a leaver's accounts aren't duplicates" {
  closed = Account { ..account("a", "E1"), is_suspended: true, monthly_cost: 0 }
  expect outcomes([closed, robot("E1"), robot("E1"), account("b", "E1")])
    == ["closed 0.00", "sponsored_robot 0.00", "sponsored_robot 0.00", "keep 0.00"]
  left_behind = [account("a", "E2"), account("b", "E2")].map(one => last_used(one, "2020-06-30"))
  expect outcomes(left_behind) == ["departed 10.00", "departed 10.00"]
}

// ## A leaver's account that bears another name

// It was Bo's, at bo@x, and hasn't been used since he left.
fn bos(name: Str) -> Account { last_used(account("a", "E2", "bo@x", name), "2020-06-30") }

fn finding_beside(others: [Record], one: Account) -> Finding {
  audit([one], complete(staff().records + others), policy())[0]
}

fn di(email: Str = "bo@x", jobs: [Str] = ["2024-01-01.."]) -> Record {
  record("E9", "Dí Roy", [email], jobs)
}

test "anyone who hasn't left and has had the address holds back an account with their name" {
  others: List<Record> = each(
    [di()],
    [di("bo@x 2025-01-01")],
    [di(jobs: ["2010-01-01..2027-03-01"])],
    [di(jobs: ["2027-06-01.."])],
    [di(jobs: [])],
    [di(jobs: ["2024-01-01..2022-01-01"])],
    [di("di@x"), record("E9", "Di Old", ["bo@x"], ["2021-01-01..2022-01-01"])],
    [di("di@x", ["2021-01-01..2022-01-01"]), record("E9", "Di New", ["bo@x"], ["2024-01-01.."])],
    [record("E8", "Dí Roy", ["bo@x"], ["2021-01-01..2022-01-01"]), di()],
  )
  named = Account { ..bos(each("Dí Roy", " DI\u{301} ROY ")), is_suspended: each(false, true) }
  found = finding_beside(others, named)
  expect found.category is :needs_review and found.saving == 0
  expect found.ownership is :in_doubt(:may_not_have_left(leaver, _, :named_for_holder(holder)))
    and leaver.id == numbered("E2")
    and (holder.person, holder.name) == (numbered("E9"), "Dí Roy")
}

test "a name holds nothing back unless one person has it, has had the address and hasn't left" {
  (others, one): (List<Record>, Account) = each(
    ([di()], bos("Di Roy")),
    ([di("di@x")], bos("Dí Roy")),
    ([di("di@x"), record("E8", "Ed", ["bo@x"], ["2024-01-01.."])], bos("Dí Roy")),
    ([di(jobs: ["2024-01-01..2027-02-28"])], bos("Dí Roy")),
    ([di()], last_used(account("a", "E2", name: "Dí Roy"), "2020-06-30")),
    ([record("E9", " ", ["bo@x"], ["2024-01-01.."])], bos(" ")),
  )
  found = finding_beside(others, one)
  expect found.category is :departed and found.saving == 10
}

test "a name changes nothing for a robot, a closed account or one that's already in doubt" {
  one = each(
    Account { ..bos(""), kind: :robot },
    Account { ..bos(""), is_suspended: true, monthly_cost: 0 },
    last_used(bos(""), "2027-02-28"),
  )
  named = finding_beside([di()], Account { ..one, name: "Dí Roy" })
  expect Finding { ..named, account: one } == finding_beside([di()], one)
}

// ## An address that passed from one employee to another

fn john(emails: [Str]) -> Record { record("E7", "John Smith", emails, ["2015-01-01.."]) }

fn jane(email: Str = "js@x", jobs: [Str] = ["2023-02-01.."]) -> Record {
  record("E8", "Jane Smith", [email], jobs)
}

// John still works here, and gave up js@x before Jane started.
fn smiths() -> List<Record> { [john(["js@x 2022-12-31", "john@x"]), jane()] }

// Both accounts were made before Jane's time, and John last used his on 2027-02-27.
fn smiths_outcomes(old_one: Account, people: Directory = complete(smiths())) -> List<Text> {
  johns = last_used(account("john", "E7", "john@x"), "2027-02-27")
  audit([old_one, johns], people, policy())
    .map(finding => "{finding.category.name} {finding.saving}")
}

test "an account that may have passed on with its address isn't compared with its first owner's" {
  used = each("2027-02-28", "2027-02-26", "2023-02-01", "2023-01-01", "never")
  inherited = Account {
    ..last_used(account("js", each("", "E7"), "js@x"), used),
    is_suspended: each(false, true),
  }

  people = Directory.new(smiths(), is_complete: each(true, false))
  expect smiths_outcomes(inherited, people) == ["needs_review 0.00", "keep 0.00"]
}

fn johns_old() -> Account { last_used(account("js", "E7", "js@x"), "2027-02-26") }

test "an address passes to anyone whose time with it ends later, in any of their records" {
  others: List<Record> = each(
    [jane("js@x 2023-01-01")],
    [jane("js@x 2027-02-28")],
    [jane(jobs: ["2023-02-01..2027-02-28"])],
    [jane("js@x 2027-03-01")],
    [jane("js@x 9999-12-31")],
    [jane(jobs: ["2023-02-01..2027-03-01"])],
    [jane(jobs: ["2028-01-01.."])],
    [jane(jobs: [])],
    [jane(jobs: ["2024-01-01..2022-01-01"])],
    [jane("js@x 2024-01-01"), jane()],
    [jane(jobs: ["2023-02-01..2024-01-01"]), jane("jane@x")],
  )
  expect smiths_outcomes(johns_old(), complete([john(["js@x 2022-12-31"])] + others))
    == ["needs_review 0.00", "keep 0.00"]
}

test "it's still their duplicate if they have the address in any record, or nobody had it later" {
  gave_up = john(["js@x 2022-12-31"])
  records: List<Record> = each(
    [gave_up],
    [gave_up, jane("js@x 2015-12-31")],
    [gave_up, jane(jobs: ["2010-01-01..2015-12-31"])],
    [gave_up, john(["js@x"]), jane()],
    [john(["js@x 2022-12-31", "js@x"]), jane()],
  )
  old_one = each(johns_old(), last_used(account("js", email: "js@x"), each("2023-01-01", "never")))
  expect smiths_outcomes(old_one, complete(records)) == ["duplicate 10.00", "keep 0.00"]
}

test "with no number, a use in another holder's time is enough for review" {
  records: List<Record> =
    each([john(["js@x"]), jane()], [john(["js@x 2022-12-31"]), jane("js@x 2027-02-28")])
  inherited =
    last_used(account("js", email: "js@x"), each("2027-02-28", "2027-02-26", "2023-02-01"))
  expect smiths_outcomes(inherited, complete(records)) == ["needs_review 0.00", "keep 0.00"]
}

test "an address that has passed on changes nothing for a robot or a closed account" {
  expect smiths_outcomes(Account { ..johns_old(), kind: :robot })
    == ["sponsored_robot 0.00", "keep 0.00"]
  expect smiths_outcomes(Account { ..johns_old(), is_suspended: true, monthly_cost: 0 })
    == ["closed 0.00", "keep 0.00"]
}

// Ann's record was read. The rest may have a colleague who has had ann@x too.
test "with part of the directory, only numbers show that two accounts are one person's" {
  (first, second) = (account("a", "E1"), account("b", "E1"))
  by_address = account(each("0", "c"), email: "ann@x")
  expect outcomes([first, second, by_address], is_complete: false)
    == ["keep 0.00", "duplicate 10.00", "keep 0.00"]
  expect outcomes([account("a", email: "ann@x"), by_address], is_complete: false)
    == ["keep 0.00", "keep 0.00"]
}

test "with part of the directory, an address is still someone's through its `until`, in any record" {
  (records, expected): (List<Record>, Text) = each(
    ([john(["js@x 2027-02-28", "john@x"])], "needs_review 0.00"),
    ([john(["john@x"])], "needs_review 0.00"),
    ([john(["js@x 2027-03-01", "john@x"])], "duplicate 10.00"),
    ([john(["js@x 2022-12-31", "john@x"]), john(["js@x"])], "duplicate 10.00"),
  )
  expect smiths_outcomes(johns_old(), Directory.new(records, is_complete: false))
    == [expected, "keep 0.00"]
}

test "part of the directory raises no such doubt about a robot or a closed account" {
  people = Directory.new([john(["js@x 2022-12-31", "john@x"])], is_complete: false)
  expect smiths_outcomes(Account { ..johns_old(), kind: :robot }, people)
    == ["sponsored_robot 0.00", "keep 0.00"]
  expect smiths_outcomes(Account { ..johns_old(), is_suspended: true, monthly_cost: 0 }, people)
    == ["closed 0.00", "keep 0.00"]
}

// ## Decided owners

test "an owner settles the doubts about a leaver's rehire, name and address" {
  (others, one): (List<Record>, Account) = each(
    ([record("E9", "Bo Gone", ["bo2@x"], ["2024-01-01.."])], bos("")),
    ([di()], bos("Dí Roy")),
    ([di()], last_used(bos(""), "2025-01-01")),
    ([], last_used(account("a", "E2", "ann@x"), "never")),
    ([di(jobs: [])], last_used(account("a", "E9"), "never")),
  )
  expect finding_beside(others, one).category is :needs_review
  found = finding_beside(others, given_to("E2", one))
  expect found.category is :departed and found.saving == 10
}

test "an owner whose dates are missing or backward needs review" {
  undated = di(jobs: each([], ["2024-01-01..2022-01-01"]))
  one = each(account("a", "E1"), robot("E1"), bos(""))
  expect finding_beside([undated], given_to("E9", one)).category is :needs_review
}

test "an account that links to an employee isn't departed, even if its address has passed on" {
  people = complete(smiths() + staff().records)
  dormant = last_used(account("js", each("", "E7"), "js@x"), "never")
  expect smiths_outcomes(given_to("E2", dormant), people) == ["needs_review 0.00", "keep 0.00"]
}

test "a robot that's given to a leaver is unsponsored, whoever sponsored it" {
  expect outcomes([given_to("E2", robot("E1"))]) == ["unsponsored_robot 0.00"]
  expect outcomes([given_to("E2", robot("E1"))], is_complete: false) == ["needs_review 0.00"]
}

test "with part of the directory, an owner counts as a number" {
  listed = [account("a", "E1"), given_to("E1", account("b")), given_to("E3", account("c", "E1"))]
  expect outcomes(listed, is_complete: false) == ["keep 0.00", "duplicate 10.00", "keep 0.00"]
}

// ## Generated companies
// These know who really owns each account. Names and addresses are few, so they're often shared.

type Few = Int where 0 <= it <= 3

type Career =
  | stays
  | leaves
  | back_in_same_record
  | back_in_new_record
  | back_with_new_number
  | new_number_before_leaving
  | back_as_a_stranger
  | renamed_at_old_address

type Hint = number | address | both
data Login { hint: Hint, idle_years: Few }
data Worker { name: Few, address: Few, hired: Few, career: Career, logins: List<Login> }

fn records_of(at: Int, worker: Worker) -> List<Record> {
  start = "{2010 + 2 * worker.hired}-01-01.."
  first = "{start}{2013 + 2 * worker.hired}-06-30"
  second = "2024-01-01.."
  name = "Name {worker.name}"
  email = "{worker.address}@x"
  past = record("E{at}", name, [email], [first])
  match worker.career {
    :stays => [record("E{at}", name, [email], [start])]
    :leaves => [past]
    :back_in_same_record => [record("E{at}", name, [email], [first, second])]
    :back_in_new_record => [past, record("E{at}", "Married {at}", ["new{at}@x"], [second])]
    :back_with_new_number => [past, record("N{at}", name, ["new{at}@x"], [second])]
    :new_number_before_leaving => [
      past,
      record("N{at}", name, ["new{at}@x"], ["{2013 + 2 * worker.hired}-06-29.."]),
    ]
    :back_as_a_stranger => [past, record("N{at}", "Married {at}", ["new{at}@x"], [second])]
    :renamed_at_old_address => [past, record("N{at}", "Married {at}", [email], [second])]
  }
}

// Each is made in the worker's first year, and its id begins with the worker's position.
fn accounts_of(at: Int, worker: Worker) -> List<Account> {
  created = day("{2010 + 2 * worker.hired}-03-01")
  name = if worker.career is :renamed_at_old_address {
    "Married {at}"
  } else {
    "Name {worker.name}"
  }

  List.filled_by(worker.logins.size, n => {
    login = worker.logins[n]
    number = if login.hint is :address { "" } else { "E{at}" }
    email = if login.hint is :number { "" } else { "{worker.address}@x" }
    base = account("{at}/{n}", number, email, name)
    Account {
      ..base,
      clues: Clues { ..base.clues, since: created },
      created,
      last_used: max(created, day("{2027 - 5 * login.idle_years}-02-01")),
    }
  })
}

fn company(workers: [Worker]) -> (List<Record>, List<Account>) {
  var records = List<Record>(), listed = List<Account>()
  for at, worker in workers {
    records.append(records_of(at, worker))
    listed.append(accounts_of(at, worker))
  }

  (records, listed)
}

fn categories(records: [Record], listed: [Account]) -> Map<Text, Category> {
  findings = audit(listed, complete(records), policy())
  Map.of(findings, finding => (finding.account.id, finding.category))
}

test "no verdict is wrong about who really owns the account" (workers: List<Worker>) {
  (records, listed) = company(workers)
  found = categories(records, listed)
  for at, worker in workers {
    own = accounts_of(at, worker).map(one => found.get(one.id) else panic("it's in the list"))
    if worker.career is :leaves {
      expect own.all(category => category is :departed | :needs_review)
    } else if worker.career is :new_number_before_leaving | :back_as_a_stranger
        | :renamed_at_old_address {
      // The directory can't show that they're back, so only the account itself can.
      for n, login in worker.logins {
        shows_them = worker.career is :renamed_at_old_address and login.hint is not :number
        is_protected = login.idle_years == 0 or shows_them
        expect own[n] is :needs_review or (own[n] is :departed and not is_protected)
      }
    } else {
      expect not own.has(:departed) and not own.has(:ownerless)
      expect own.count(category => category is :keep | :unused) <= 1
      expect own.is_empty() or not own.all(category => category is :duplicate)
    }

    // With nothing shared and no new number, the only doubt is a leaver's account that's in use.
    lookalikes =
      workers.count(other => other.name == worker.name or other.address == worker.address)
    if lookalikes == 1 and not records.any(one => one.person == numbered("N{at}")) {
      for n, login in worker.logins {
        expect (own[n] is :needs_review) == (worker.career is :leaves and login.idle_years == 0)
      }
    }
  }
}

test "order doesn't change a category" (workers: List<Worker>) {
  (records, listed) = company(workers)
  expect categories(records.reversed(), listed.reversed()) == categories(records, listed)
}

test "an account's name can only hold it back from departed" (workers: List<Worker>, name: Few) {
  (records, listed) = company(workers)
  unnamed = categories(records, listed.map(one => Account { ..one, name: "" }))
  renamed = listed.map(one => Account { ..one, name: "Name {name}" })
  for id, category in categories(records, each(listed, renamed)) {
    expect unnamed.get(id) == category
      or (unnamed.get(id) == :departed and category is :needs_review)
  }
}

test "an account that's given to an employee is judged as if it had just their number" (
  workers: List<Worker>,
  owner: Few,
  is_complete: Bool,
) {
  (records, listed) = company(workers)
  number = "E{owner}"
  people = Directory.new(records + [record(number, "Owner", [], ["2026-12-15.."])], is_complete)
  var decided = copy listed, renumbered = copy listed
  for at in 0..listed.size by 2 {
    decided[at] = given_to(number, listed[at])
    renumbered[at].clues = account("", number).clues
  }

  expect audit(decided, people, policy()).map(one => (one.category, one.saving, one.kept))
    == audit(renumbered, people, policy()).map(one => (one.category, one.saving, one.kept))
}

// ## An address that goes from hand to hand
// Each holder has js@x for two years in turn, and an address of their own. These tests know whose
// each account really is.

type DaysLate = Int where 0 <= it <= 90
type Handover = renames | leaves | leaves_with_no_until | renames_and_later_leaves

// `starts_late` counts from the start of their turn. It's none if they were here long before.
data Turn { starts_late: DaysLate?, handover: Handover }
type Turns = List<Turn> where 2 <= it.size <= 4

fn turn_begins(at: Int) -> Date { day("{2016 + 2 * at}-01-01") }

fn holders_in_turn(turns: [Turn], last_keeps_it: Bool) -> List<Record> {
  List.filled_by(turns.size, at => {
    start = if turns[at].starts_late is some(days) {
      turn_begins(at).plus_days(days) else panic("it's within a year")
    } else {
      day("2010-01-01")
    }

    end: Text = "{2017 + 2 * at}-12-31"
    (until, last_day): (Text, Text) = match turns[at].handover {
      _ if last_keeps_it and at == turns.size - 1 => ("", "")
      :renames => (" {end}", "")
      :leaves => (" {end}", end)
      :leaves_with_no_until => ("", end)
      :renames_and_later_leaves => (" {end}", "2027-02-01")
    }

    record("E{at}", "Name {at}", ["js@x{until}", "{at}@x"], ["{start}..{last_day}"])
  })
}

fn made_on(created: Date, base: Account) -> Account {
  Account { ..base, clues: Clues { ..base.clues, since: created }, created }
}

test "however early it was made, an account is never taken for another holder's" (
  turns: Turns,
  last_keeps_it: Bool,
) {
  records = holders_in_turn(turns, last_keeps_it)
  listed = List.filled_by(turns.size, at => Account {
    ..made_on(turn_begins(at), account("{at}", email: "js@x")),
    last_used: none,
  })

  kind: Kind = each(Kind.all)
  findings = audit(
    listed.map(one => Account { ..one, kind }),
    complete(each(records, records.reversed())),
    policy(),
  )
  for at, finding in findings {
    if finding.ownership is :employed(owner, _) | :left(owner, _) {
      expect owner.id == numbered("E{at}")
    } else {
      expect finding.category is :needs_review
    }
  }
}

// The first holder's account went with the address to each of the others. Those who handed it on
// and still work here got a new one, so nobody has two, and every account was used this week.
fn accounts_after_handovers(turns: [Turn]) -> List<Account> {
  handed_on = made_on(turn_begins(0), account("js", each("", "E0"), "js@x"))
  var listed: List<Account> = [last_used(handed_on, each("2027-02-26", "2027-02-28"))]
  for at, turn in turns[..turns.size - 1] {
    if turn.handover is not :renames { continue }
    own = made_on(turn_begins(at + 1), account("{at}", "E{at}", "{at}@x"))
    listed.push(last_used(own, "2027-02-27"))
  }

  listed
}

fn expect_only_the_handed_on_account_in_doubt(turns: [Turn], people: Directory) {
  for finding in audit(accounts_after_handovers(turns), people, policy()) {
    expect finding.saving == 0
    expect finding.category == if finding.account.id == "js" { :needs_review } else { :keep }
  }
}

test "however often an account changes hands, nobody is told to remove their only one" (
  turns: Turns,
  last_keeps_it: Bool,
) {
  records = holders_in_turn(turns, last_keeps_it)
  expect_only_the_handed_on_account_in_doubt(turns, complete(each(records, records.reversed())))
}

test "nor are they, whichever records go unread" (turns: Turns, last_keeps_it: Bool) {
  read = holders_in_turn(turns, last_keeps_it).filter(_ => each(true, false))
  people = Directory.new(read, is_complete: false)
  for finding in audit(accounts_after_handovers(turns), people, policy()) {
    expect finding.saving == 0 and finding.category is :keep | :needs_review
  }
}
