import ./samples { complete, today }

fn row(category: Category, id: Str, saving: Cost) -> Row {
  Row { category, id, name: "Ann", email: "", cost: 1000, saving, evidence: "Why." }
}

fn report_of(listed: [Row], warnings: [Text] = []) -> Report {
  Report { today: today(), rows: listed, warnings }
}

test "the text has the warnings, the totals, and then each account under its category" {
  listed = [row(:keep, "a", 0), row(:unused, "b", 8.25), row(:unused, "c", 1000)]
  expect report_of(listed, ["a page failed"]).text() == """
    Account audit as of 2027-03-01
    INCOMPLETE: a page failed

    Category           Accounts  Possible saving a month
    departed                  0                     0.00
    ownerless                 0                     0.00
    duplicate                 0                     0.00
    unused                    2                 1,008.25
    unsponsored_robot         0                     0.00
    needs_review              0                     0.00
    sponsored_robot           0                     0.00
    keep                      1                     0.00
    closed                    0                     0.00
    total                     3                 1,008.25

    unused: paid for, but idle or suspended
      c  Ann  could save 1000.00 a month
        Why.
      b  Ann  could save 8.25 a month
        Why.

    keep: the person works here
      a  Ann
        Why.

    """
}

test "an account that can't be read is still listed" {
  listed =
    rows([], [Unreadable { id: none, position: 4, problem: "no id" }], complete([]), none, today())
  expect report_of(listed).csv().lines()[1]
    == "needs_review,entry 4,,,,0.00,The application's entry can't be read: no id."
}

test "a name can't forge a line, drive the terminal or run as a formula" {
  hostile = report_of([Row { ..row(:keep, "a", 0), name: "=1+1\n\u{1b}[2J", evidence: "x\ny" }])
  expect hostile.text().ends_with("  a  =1+1\u{fffd}\u{fffd}[2J\n    x\u{fffd}y\n")
  expect csv.rows(hostile.csv(), ',')[1][2].starts_with("'=1+1")
}

test "both layouts have each account once" (kinds: List<Category>) {
  review = report_of(List.filled_by(kinds.size, at => row(kinds[at], "id{at}", 0)))
  cells = csv.rows(review.csv(), ',')
  expect cells.size == kinds.size + 1
  for at, category in kinds {
    expect cells.count(line => line[0] == category.name and line[1] == "id{at}") == 1
    expect review.text().count("  id{at}  ") == 1
  }
}

test "an account's line has just the parts that it has" {
  full = Row { ..row(:unused, "a", 1), email: "ann@x" }
  expect full.text() == "  a  Ann  ann@x  could save 1.00 a month\n    Why.\n"
  expect Row { ..full, id: "", name: "", saving: 0 }.text() == "  ann@x\n    Why.\n"
}

test "a total can be more than any one account may cost" {
  dearest = Row { ..row(:unused, "a", 1_000_000_000), cost: 1_000_000_000 }
  expect report_of([dearest, dearest, row(:departed, "c", 0.01)])
    .text()
    .contains("\ntotal                     3         2,000,000,000.01\n")
}

test "whatever a decision says, the CSV gives it back as it was" (
  id: Text,
  owner: Text,
  keep_until: Date?,
  note: Text,
) {
  decision = Decision { owner, keep_until, note: note + each("x", "'007", ",=x\r\n") }
  account = id + each("a", "7")
  listed = [row(:keep, "", 0), Row { ..row(:unused, account, 1), name: note, decision }]
  expect decisions.parse(Report { ..report_of(listed), shows_decisions: true }.csv())
    == Map.of_pairs([(account, decision)])
}

test "a decision that a spreadsheet would change is marked, and still reads back" {
  cell: Text =
    each("007", "1E5", "3-4", "true", "-x", "=ask Ann", "@a", "'007", "''=x", "'90s", "\ta")
  decision = Decision { owner: cell, note: cell }
  listed = [Row { ..row(:keep, cell, 0), decision }]
  sheet = Report { ..report_of(listed), shows_decisions: true }.csv()
  expect csv.rows(sheet, ',')[1][7..] == ["'{cell}", "", "'{cell}"]
  expect decisions.parse(sheet) == Map.of_pairs([(cell, decision)])
}
