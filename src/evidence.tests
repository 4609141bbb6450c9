import ./samples { account, complete, day, given_to, policy, record }

fn staff() -> List<Record> {
  [
    record("E1", "Ann", ["ann@x"], ["2015-01-01.."]),
    record("E2", "Bo", ["bo@x"], ["2015-01-01..2020-06-30"]),
    record("E3", "Cy", ["c@x"], ["2015-01-01..2020-06-30"]),
    record("E4", "Col", ["c@x"], ["2022-01-01.."]),
  ]
}

// Returns the evidence for the last of these accounts.
fn evidence_for(listed: [Account], records: List<Record>? = none) -> Text {
  people = complete(records else staff())
  findings = audit.audit(listed, people, policy())
  explain(findings[findings.size - 1], findings, people)
}

test "a leaver's account says how it's linked, and warns if it was used later" {
  expect evidence_for([Account { ..account("a", "E2"), last_used: day("2020-06-30") }])
    == "Linked to Bo (E2) by employee number. Their last day was 2020-06-30. "
      + "Made 2016-01-01, last used 2020-06-30."
  expect evidence_for([Account { ..account("a", email: "bo@x"), last_used: day("2020-07-01") }])
    == "Linked to Bo (E2) by the address bo@x and their employment dates. "
      + "Their last day was 2020-06-30. Made 2016-01-01, last used 2020-07-01. "
      + "It was used after they left, so find out by whom."
}

test "a leaver's account that's still in use gives the last day and the last use" {
  expect evidence_for([account("a", "E2")])
    == "Linked to Bo (E2) by employee number. Their last day was 2020-06-30. "
      + "But it was used on 2027-02-28, so find out who is using it. "
      + "Made 2016-01-01, last used 2027-02-28."
}

test "a leaver's account says who else has had its address" {
  expect evidence_for([Account { ..account("a", email: "c@x"), last_used: none }])
    .ends_with("never used. Its address has also belonged to Col (E4).")
}

test "a leaver's account that bears another holder's name gives both people" {
  expect evidence_for([Account { ..account("a", email: "c@x", name: "Col"), last_used: none }])
    == "Linked to Cy (E3) by the address c@x and their employment dates. "
      + "Their last day was 2020-06-30. "
      + "But it bears the name of Col (E4), who has had its address too. "
      + "Made 2016-01-01, never used."
}

test "a duplicate names the account to keep" {
  expect evidence_for([account("a", "E1"), account("b", "E1")])
    .ends_with("They also have account a (last used 2027-02-28).")
}

test "an ownerless account says what was looked for, and mentions a namesake" {
  expect evidence_for([Account { ..account("a", "E9", "who@x", "ann"), last_used: none }])
    == "Nobody in the directory has had the number E9 or the address who@x. "
      + "Only the name matches Ann (E1), which isn't a link. Made 2016-01-01, never used."
}

test "if it's in use, it also says to find out whose it is" {
  expect evidence_for([account("a", "E9", "who@x", "ann")])
    == "Nobody in the directory has had the number E9 or the address who@x. "
      + "Only the name matches Ann (E1), which isn't a link. "
      + "But it's new or in use, so find out whose account it is. "
      + "Made 2016-01-01, last used 2027-02-28."
}

test "a doubt names the people involved" {
  expect evidence_for([account("a", "E2", "ann@x")])
    .contains("different people: Bo (E2), Ann (E1).")
  expect evidence_for([account("a", email: "c@x")]).contains("Col (E4) has had its address too.")

  desk = List.filled_by(5, n => record("D{n}", "Di", ["desk@x"], ["2015-01-01.."]))
  expect evidence_for([account("a", email: "desk@x")], desk)
    .contains("fit 2016-01-01: Di (D0), Di (D1), Di (D2) and 2 more.")
}

test "every other reason for review is explained" {
  records = staff() + [
    record("E5", "Di", ["di@x"], []),
    record("E6", "Ed", ["ed@x"], ["2010-01-01..2012-01-01"]),
    record("E7", "Bo", ["bo2@x"], ["2024-01-01.."]),
  ]
  (number, email, reason) = each(
    ("E5", "", "Linked to Di (E5) by employee number. Their employment dates are missing"),
    ("E9", "ann@x", "That number wasn't found, but the address was: Ann (E1)."),
    ("", "ed@x", "The dates of those who have had it don't fit 2016-01-01: Ed (E6)."),
    ("E6", "", "Their last day was 2012-01-01. But it became theirs on 2016-01-01"),
    ("E2", "", "But Bo (E7) may be the same person, rehired."),
  )
  expect evidence_for([account("a", number, email)], records).contains(reason)
}

test "an employee's account that may have passed on names both people" {
  heir = record("E5", "Al", ["ann@x"], ["2024-01-01.."])
  expect evidence_for([account("a", email: "ann@x")], staff() + [heir])
    == "Linked to Ann (E1) by the address ann@x and their employment dates. "
      + "But Al (E5) may have had its address when it was last used. "
      + "Made 2016-01-01, last used 2027-02-28."
}

test "an account whose address has passed on names its owner and the first who had it later" {
  records = [
    record("E1", "Ann", ["a@x 2020-01-01"], ["2015-01-01.."]),
    record("E5", "Amy", ["a@x 2015-06-01"], ["2015-01-01.."]),
    record("E2", "Abe", ["a@x 2027-02-28"], ["2021-01-01.."]),
    record("E3", "Ada", ["a@x"], ["2021-01-01..2022-01-01"]),
    record("E4", "Al", ["a@x"], ["2024-01-01.."]),
  ]
  expect evidence_for([account("a", "E1", "a@x")], records)
    == "Linked to Ann (E1) by employee number. "
      + "But they've given up its address, and Abe (E2) had it until 2027-02-28, after them. "
      + "Made 2016-01-01, last used 2027-02-28."
  expect evidence_for([account("a", email: "a@x")], records.reversed())
    .contains("But they've given up its address, and Al (E4) has it now.")
  expect evidence_for([account("a", "E1", "a@x")], [records[0], records[3]])
    .contains("Ada (E3) had it until 2022-01-01, after them.")
}

test "an account that may be an earlier holder's names them, and then the later one" {
  earlier = record("E5", "Al", ["ann@x 2020-01-01"], ["2017-01-01.."])
  expect evidence_for([account("a", email: "ann@x")], staff() + [earlier])
    == "It has the address ann@x. It may be the first of these people's, whose time with the "
      + "address ended on or after 2016-01-01, and before the second's: Al (E5), Ann (E1). "
      + "Made 2016-01-01, last used 2027-02-28."
}

test "an account with nothing to link it by says so" {
  expect evidence_for([Account { ..account("a", name: each("", "Nobody")), last_used: none }])
    .starts_with("There's no employee number or address to link it by. Made")
}

test "an owner that was decided says so, and why it's still in doubt" {
  bo = "Linked to Bo (E2) by your decision. Their last day was 2020-06-30."
  (owner, number, email, expected): (Str, Str, Str, Text) = each(
    ("E2", "", "", bo),
    ("E2", "E1", "bo@x", "{bo} But it has the number of Ann (E1), who works here."),
    ("E2", "", "ann@x", "{bo} But its address links it to Ann (E1), who works here."),
    (
      "e9",
      "E1",
      "",
      "By your decision its owner is E9. But nobody in the directory has that number.",
    ),
  )
  expect evidence_for([given_to(owner, Account { ..account("a", number, email), last_used: none })])
    == "{expected} Made 2016-01-01, never used."
}
