// Runs with --to-do.
import json
import server/scenarios { Peers, run_command }
import ./entries {
  DecidedSeats, account_entry, ago, ann_and_bob, bobs_account, decision_rows, entries_of,
  person_entry, robot_entry,
}
import ./runs { Reports, audited, run_both_layouts, with_services }
import ./services { Services }

with scenarios
with Peers = Services {}

fn guests_account() -> json.Writer { account_entry("guest", "guest@example.com", used: 5) }

fn three_fine_accounts() -> List<json.Writer> {
  [
    robot_entry("deploy", sponsor: "E1", used: 1),
    account_entry("ann", "ann@example.com", used: 1),
    account_entry("trial", "", used: none, cost: 0).put("suspended", true),
  ]
}

fn one_of_each() -> List<json.Writer> {
  three_fine_accounts() + [
    guests_account(),
    robot_entry("backup", sponsor: "E2", used: 1),
    robot_entry("sync", sponsor: "E1", used: 91),
    account_entry("ann-old", "ann@example.com", used: 400),
    account_entry("stranger", "", used: 300),
    bobs_account(),
  ]
}

const six_to_do = "bob departed 10.00, stranger ownerless 10.00, ann-old duplicate 10.00, "
  + "sync unused 10.00, backup unsponsored_robot 0.00, guest needs_review 0.00"

data Compared { to_do: Reports, usual: Reports }

// --to-do mustn't change what's logged, or the exit code.
fn compared(
  accounts: [json.Writer],
  options: Str = "",
  decided: Str? = none,
  people: [Text] = ann_and_bob(),
  exit_code: Int = 0,
) -> Compared {
  to_do = audited(people, accounts, "--to-do {options}", decided, exit_code)
  usual = audited(people, accounts, options, decided, exit_code)
  expect to_do.text.stderr == usual.text.stderr
  Compared { to_do, usual }
}

// Returns the outcomes that the text lists. The sections to do come first, so up to its closing
// line it has to be the start of the usual text.
fn Compared.listed(self, left_out: Int) -> Text {
  body = @to_do.text.stdout.strip_suffix("\nNot listed: {left_out}\n")
    else panic("it has that closing line")
  expect @usual.text.stdout.starts_with(body)

  var found = List<Text>()
  for section in body.split_text("\n\n")[2..] {
    lines = section.lines()
    expect lines.size > 1
    (category, _) = lines[0].cut(':')
    for at in 1..lines.size by 2 {
      (account, _) = lines[at].trim().cut(' ')
      (_, saving) = lines[at].trim_suffix(" a month").cut_text("could save ")
      found.push("{account} {category} {saving else "0.00"}")
    }
  }

  found.join(", ")
}

fn Compared.summary_has(self, line: Str) -> Bool {
  @to_do.text.stdout.lines().any(one => one.words().list().join(" ") == line)
}

test "--to-do lists the accounts that need something, and counts the others" {
  run = compared(one_of_each())
  expect run.listed(left_out: 3) == six_to_do
  expect run.summary_has("total 9 40.00")
  expect run.to_do.text.stdout.contains("They also have account ann (")
}

test "with nothing to do, the text is its first line, the summary and the number left out" {
  run = compared(three_fine_accounts())
  expect run.listed(left_out: 3) == ""
  expect run.summary_has("total 3 0.00")
}

test "with nothing to leave out, --to-do changes nothing" {
  run = compared(each([bobs_account(), guests_account()], []))
  expect run.to_do == run.usual
}

test "--to-do follows --idle-days" {
  run = compared(one_of_each(), "--idle-days 91")
  expect run.summary_has("total 9 30.00")
  expect run.listed(left_out: 4) == six_to_do.replace("sync unused 10.00, ", "")
}

test "--to-do counts a held account without listing it" {
  run = compared(one_of_each(), decided: "bob,,{ago(-30)},")
  expect run.summary_has("held 1 0.00") and run.summary_has("total 9 30.00")
  expect run.listed(left_out: 4) == six_to_do.replace("bob departed 10.00, ", "")
}

test "--to-do lists an account again once its hold has run out" {
  run = compared(one_of_each(), decided: "bob,,{ago(1)},")
  expect run.listed(left_out: 3) == six_to_do
  expect run.to_do.text.stdout.contains("Your hold ran out after {ago(1)}.")
}

test "--to-do keeps the warnings about part of a directory" {
  Peers.broken = ("directory", 2)
  run = compared(
    one_of_each(),
    people: ann_and_bob() + [person_entry("E3", "Cy", ["cy"], 10)],
    exit_code: 3,
  )
  expect run.to_do.text.stdout.count("\nINCOMPLETE: ") == 2
  expect run.summary_has("total 9 20.00")
  expect run.listed(left_out: 3)
    == "ann-old unused 10.00, sync unused 10.00, backup needs_review 0.00, "
      + "bob needs_review 0.00, guest needs_review 0.00, stranger needs_review 0.00"
}

test "--to-do lists an unreadable account" {
  accounts = one_of_each() + [json.object().put("id", "broken").put("monthly_cost", 10)]
  expected = six_to_do.replace("guest", "broken needs_review 0.00, guest")
  run = compared(accounts, exit_code: 3)
  expect run.listed(left_out: 3) == expected and run.to_do.outcomes() == expected
}

test "--to-do leaves the same rows out of the CSV, and the others as they are" {
  run = compared(one_of_each())
  expect run.to_do.outcomes() == six_to_do
  expect run.to_do.sheet.stdout.lines() == run.usual.sheet.stdout.lines()[..7]
}

test "with nothing to do, the CSV is just the header" {
  run = compared(three_fine_accounts(), decided: each(none, ""))
  expect run.to_do.sheet.stdout.lines() == run.usual.sheet.stdout.lines()[..1]
}

test "--to-do keeps a row that has a decision in the CSV, though not in the text" {
  decided = "bob,,{ago(-30)},\nbackup,E1,,\nann,,{ago(-30)},\ntrial,,,Ask Ann\ngone,E2,,"
  run = compared(one_of_each(), decided: decided)
  expect run.listed(left_out: 5)
    == "stranger ownerless 10.00, ann-old duplicate 10.00, sync unused 10.00, guest needs_review 0.00"
  expect run.to_do.sheet.stderr.contains("account gone has a decision")
  expect run.to_do.sheet.stdout.lines() == run.usual.sheet.stdout.lines()
    .filter(line => not line.starts_with("sponsored_robot,deploy,"))
}

test "a CSV made with --to-do, given back as the file, yields the same reports" (
  seats: DecidedSeats,
) {
  run = compared(entries_of(seats), decided: decision_rows(seats))
  expect run.to_do.sheet.stdout.lines()[0] == run.usual.sheet.stdout.lines()[0]
  expect run.to_do.rows() == run.usual.rows().filter(
    row => row.category is not "held" | "sponsored_robot" | "keep" | "closed"
      or (row.owner, row.keep_until, row.note) != ("", "", "")
  )

  // `audited` has already given the CSV back with --to-do.
  expect run_both_layouts("", run.to_do.sheet.stdout) == run.usual
}

test "the help describes --to-do" {
  with_services(() => {
    line = run_command("--help").stdout.lines().first_where(one => one.contains("--to-do"))
    expect line is some(text) and text.contains("leave out held, sponsored_robot, keep and closed")
  })
}
