import ./samples { complete, day, numbered, record, today }

// John left, and his address went to Jane. Ann changed her name, left and came back.
fn staff() -> Directory {
  complete([
    record("E1", "John Smith", ["js@x"], ["2015-01-01..2020-06-30"]),
    record("E2", "Jane Smith", ["js@x"], ["2023-02-01.."]),
    record("E3", "Ann Lee", ["lee@x 2018-01-01", "ann@x"], ["2016-01-01..2019-01-01"]),
    record("E3", "Ann Roy", ["roy@x"], ["2024-01-01.."]),
  ])
}

fn clues(number: Str, address: Str, since: Str) -> Clues {
  Clues { number: EmployeeNumber.read(number), address: Address.read(address), since: day(since) }
}

fn link_in(people: Directory, given: Clues) -> Link { link(Roster(people, today()), given) }

fn owner_of(number: Str, address: Str, since: Str) -> PersonId? {
  if link_in(staff(), clues(number, address, since)) is :owner(owner) { owner.id } else { none }
}

test "a number links an account, whatever address of theirs or of nobody's it has" {
  expect owner_of("e3", each("", "lee@x", "roy@x", "private@y"), "2017-01-01") == numbered("E3")
}

test "a past address links an account that was made while it was theirs" {
  expect owner_of("", "LEE@x", "2018-01-01") == numbered("E3")
  expect link_in(staff(), clues("", "lee@x", "2018-01-02")) is :unclear(:dates_fit_nobody(_))
}

test "a rehire's address links an account from either employment" {
  expect owner_of("", each("ann@x", "roy@x"), each("2016-05-01", "2024-05-01")) == numbered("E3")
}

test "a reused address goes to whoever worked here when the account was made" {
  expect owner_of("", "js@x", "2020-06-30") == numbered("E1")
  expect owner_of("", "js@x", "2023-02-01") == numbered("E2")
  expect link_in(staff(), clues("", "js@x", "2020-07-01")) is :unclear(:dates_fit_nobody(_))
}

test "an account may be made up to 30 days before the first day" {
  expect owner_of("", "js@x", "2023-01-02") == numbered("E2")
  expect owner_of("", "js@x", "2023-01-01") is none
}

test "a reused address is unclear if both may have worked here then, unless there's a number" {
  john = record("E1", "John Smith", ["js@x"], ["2015-01-01..2020-06-30"])
  jobs: List<Str> = each(["2010-01-01.."], ["2024-01-01..2012-01-01"], [])
  both = complete([john, record("E2", "Jane Smith", ["js@x"], jobs)])
  expect link_in(both, clues("", "js@x", "2016-01-01")) is :unclear(:dates_fit_several(_))
  expect link_in(both, clues("E1", "js@x", "2016-01-01"))
    == :owner(Owner { id: numbered("E1"), name: "John Smith", basis: :number })
}

test "only a holder whose time ended before the linked person's is an earlier one" {
  (janes, johns, is_earlier) = each(
    ("js@x 2020-01-01", "js@x 2020-01-02", true),
    ("js@x 2020-01-01", "js@x 2020-01-01", false),
    ("js@x 2020-01-01", "js@x 2019-12-31", false),
    ("js@x 2027-02-28", "js@x", true),
    ("js@x 2027-03-01", "js@x", false),
    ("js@x 2028-01-01", "js@x 2029-01-01", false),
  )
  both = complete([
    record("E1", "John Smith", [johns], ["2015-01-01.."]),
    record("E2", "Jane Smith", [janes], ["2017-01-01.."]),
  ])
  found = link_in(both, clues("", "js@x", "2016-01-01"))
  expect if is_earlier { found is :unclear(:earlier_holder(_, _)) } else { found is :owner(_) }
  expect link_in(both, clues("E1", "js@x", "2016-01-01")) is :owner(_)
}

test "a number and an address that disagree link nobody" {
  expect link_in(staff(), clues("E1", "roy@x", "2016-01-01"))
    is :unclear(:number_and_address_differ(_))
  expect link_in(staff(), clues("E9", "roy@x", "2024-01-01")) is :unclear(:unknown_number(_))
}

test "clues that nobody has match nothing" {
  expect link_in(staff(), clues(each("", "E9"), each("", "who@x"), "2024-01-01")) is :no_match
}
