import ./samples { address, complete, day, numbered, record, today }

fn standing_of(jobs: [Str]) -> Standing {
  complete([record("E1", "Ann", [], jobs)]).standing(numbered("E1"), today())
}

test "someone has left only once their last day is over" {
  expect standing_of(["2015-01-01..2027-02-28"]) == :left(day("2027-02-28"))
  expect standing_of(["2015-01-01..2027-03-01"]) == :employed(day("2015-01-01"))
  expect standing_of(["2015-01-01..9999-12-31"]) == :employed(day("2015-01-01"))
}

test "a rehire is employed, even before their first day back" {
  expect standing_of(["2024-01-01..", "2015-01-01..2020-01-01"]) == :employed(day("2024-01-01"))
  expect standing_of(["2015-01-01..2020-01-01", "2027-06-01.."]) == :employed(day("2027-06-01"))
}

test "someone who left twice has the later last day" {
  expect standing_of(["2022-01-01..2023-01-01", "2015-01-01..2020-01-01"])
    == :left(day("2023-01-01"))
}

test "the last day and the start are taken from all of a person's records, in any order" {
  (jobs, expected): (List<Str>, Standing) = each(
    (["2015-01-01..2023-01-01", "2018-01-01..2020-01-01"], :left(day("2023-01-01"))),
    (
      ["2015-01-01..2023-01-01", "2025-01-01..", "2024-01-01..2027-03-01"],
      :employed(day("2024-01-01")),
    ),
  )
  records = jobs.map(job => record("E1", "Ann", [], [job]))
  expect complete(each(records, records.reversed())).standing(numbered("E1"), today()) == expected
}

test "missing or backward dates don't make a leaver" {
  expect standing_of([]) == :unknown
  expect standing_of(["2024-01-01..2020-01-01"]) == :unknown
}

test "records that share a number are one person" {
  first = record("E1", "Ann Old", [], ["2015-01-01..2020-01-01"])
  rehired = complete([first, record(" e1 ", "Ann New", [], ["2024-01-01.."])])
  expect rehired.standing(numbered("E1"), today()) == :employed(day("2024-01-01"))

  undated = complete([first, record("E1", "Ann New", [], [])])
  expect undated.standing(numbered("E1"), today()) == :unknown
}

test "a number's case doesn't count, in any alphabet" {
  (first, second) = each(("Ö12", "ö12"), ("тн-7", "ТН-7"), ("É1", "e\u{301}1"))
  rehired = complete([
    record(first, "Ann Old", [], ["2015-01-01..2020-01-01"]),
    record(second, "Ann New", [], ["2024-01-01.."]),
  ])
  expect rehired.standing(numbered(first), today()) == :employed(day("2024-01-01"))
}

test "leading zeros, accents and tags count" {
  expect numbered("007") != numbered("7") and numbered("Ö12") != numbered("O12")
  expect address(each("ann+app@x", "a.nn@x", "ánn@x")) != address("ann@x")
}

test "an address finds each record that has had it, once" {
  john = record("E1", "John", ["JS@x 2018-01-01", "js@x 2020-01-01"], [])
  jane = record("E2", "Jane", ["js@x"], [])
  staff = complete([john, record("E3", "Bo", ["bo@x"], []), jane])
  expect staff.find(:address(address(" Js@X"))) == [john, jane]
  expect staff.find(:address(address("nobody@x"))).is_empty()
}

test "a blank is no number, address or name" {
  blank = each("", " ", "\u{a0}\t")
  expect EmployeeNumber.read(blank) is none
  expect Address.read(blank) is none
  expect NameKey.read(blank) is none
}
