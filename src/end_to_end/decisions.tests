// Runs with --decisions.
import json
import server/scenarios { Peers, run_command, write_file }
import ./entries {
  DecidedSeat, DecidedSeats, account_entry, ago, ann_and_bob, anns_account, bobs_account,
  decision_rows, entries_of, jane, john, johns_new, johns_old, only_bob, person_entry, robot_entry,
}
import ./runs { audited, outcomes_of, run_both_layouts, with_services }
import ./services { Services }

with scenarios
with Peers = Services {}

// ## The file

const legal_note = `"Legal hold, see ""Ray"""`

test "a note is added to the evidence, and changes nothing else" {
  run = audited(ann_and_bob(), [bobs_account()], decided: "bob,,,{legal_note}")
  expect run.outcomes() == "bob departed 10.00" and run.sheet.stderr == ""
  expect run.row("bob").evidence.ends_with(`. Your note: Legal hold, see "Ray"`)
  expect run.text.stdout.contains(`. Your note: Legal hold, see "Ray"`)
}

test "with decisions, the CSV has their three columns at its end" {
  run = audited(ann_and_bob(), [anns_account(), bobs_account()], decided: "ann, e1 ,{ago(-30)},Hi")
  expect run.sheet.stdout.lines()[0]
    == "category,account,name,email,monthly_cost,possible_saving,evidence,owner,keep_until,note"
  expect run.rows().map(row => "{row.owner}|{row.keep_until}|{row.note}")
    == ["||", "' e1 |{ago(-30)}|Hi"]
}

test "a decision for an account that wasn't read is named, and the report is still complete" {
  run = audited(ann_and_bob(), [anns_account()], decided: "gone,E2,,\nANN,,,Hi\nundecided,,,")
  expect run.outcomes() == "ann keep 0.00" and not run.text.stdout.contains("INCOMPLETE")
  expect run.sheet.stderr
    == "account-audit: account gone has a decision, but wasn't among those read\n"
      + "account-audit: account ANN has a decision, but wasn't among those read\n"
}

test "an unreadable account needs review whatever is decided, and keeps its decision" {
  run = audited(
    ann_and_bob(),
    [json.object().put("id", "odd")],
    decided: "odd,E1,{ago(-30)},Hi",
    exit_code: 3,
  )
  expect run.outcomes() == "odd needs_review 0.00"
  expect run.row("odd").evidence.ends_with(" Your note: Hi")
    and run.row("odd").keep_until == ago(-30)
  expect not run.sheet.stderr.contains("has a decision")
}

test "an entry with no id doesn't take the decision for an id that's spelled like its label" {
  run = audited(
    ann_and_bob(),
    [json.object(), account_entry("entry 1", "", used: 300)],
    decided: "entry 1,,,Hi",
    exit_code: 3,
  )
  expect run.rows().map(row => "{row.category} {row.note}") == ["ownerless Hi", "needs_review "]
}

test "a bad decisions file is refused before any call" {
  (file, message): (Text?, Text) = each(
    (none, "can't read the decisions: "),
    ("account\n", "row 1 of the decisions: the header needs one of"),
    (
      "account,Keep until,keep_until,note\n",
      "row 1 of the decisions: the header repeats keep_until",
    ),
    ("account,keep_until\na,30/06/2027\n", "row 2 of the decisions: keep_until has to be a date"),
    ("account,keep_until\na,2027-02-30\n", "row 2 of the decisions: keep_until has to be a date"),
    ("account,owner\n,E1\n", "row 2 of the decisions: the decision has no account"),
    ("account,owner\na,E1\na,E1\n", "row 3 of the decisions: account a already has a decision"),
    ("account,owner\na,E1\na,E2\n", "row 3 of the decisions: account a already has a decision"),
  )
  with_services(() => {
    if file is some(text) { write_file("mine.csv", text) }
    run = run_command("--decisions mine.csv")
    expect run.exit_code == 2 and run.stdout == ""
    expect run.stderr.starts_with("account-audit: {message}")
    expect Peers.tokens.is_empty() and Peers.asked.is_empty()
  })
}

test "only the last --decisions is read" {
  Peers.people = only_bob()
  Peers.accounts = [bobs_account().finish()]
  (first, last, expected) = each(
    ("empty.csv", "hold.csv", "bob held 0.00"),
    ("hold.csv", "empty.csv", "bob departed 10.00"),
  )
  with_services(() => {
    write_file("empty.csv", "account,keep_until\n")
    write_file("hold.csv", "account,keep_until\nbob,{ago(-30)}\n")
    run = run_command("--csv --decisions {first} --decisions {last}")
    expect run.exit_code == 0 and run.stderr == "" and outcomes_of(run) == expected
  })
}

// ## Decided owners

fn work_and_home() -> List<json.Writer> {
  [
    account_entry("work", "ann@example.com", used: 40),
    account_entry("home", "ann.lee@mail.example", used: 1),
  ]
}

test "an account that's given to an employee is compared with their others" {
  expect audited(ann_and_bob(), work_and_home(), decided: "").outcomes()
    == "home needs_review 0.00, work keep 0.00"
  run = audited(ann_and_bob(), work_and_home(), decided: "home, e1 ,,")
  expect run.outcomes() == "work duplicate 10.00, home keep 0.00"
  expect run.row("home").evidence.starts_with("Linked to Ann Lee (E1) by your decision.")
}

fn made_after_bob_left(used: Int? = none) -> json.Writer {
  account_entry("old", "bob@example.com", made: 150, used).put("employee_number", "E2")
}

test "an owner settles the doubt about when an account was made" {
  (owner, used, expected): (Str, Int?, Str) = each(
    ("", none, "old needs_review 0.00"),
    ("E2", none, "old departed 10.00"),
    ("E2", 91, "old departed 10.00"),
    ("E2", 90, "old needs_review 0.00"),
    ("E9", none, "old needs_review 0.00"),
    ("E1", none, "old unused 10.00"),
  )
  run = audited(ann_and_bob(), [made_after_bob_left(used)], decided: "old,{owner},,")
  expect run.outcomes() == expected
  expect run.row("old").evidence.contains("your decision") == (owner != "")
}

test "an owner who has left isn't enough without the whole directory" {
  Peers.broken = ("directory", 2)
  people = ann_and_bob() + [person_entry("E3", "Cy", ["cy"], 10)]
  run = audited(people, [made_after_bob_left()], decided: "old,E2,,", exit_code: 3)
  expect run.outcomes() == "old needs_review 0.00"
}

test "an employee's account isn't departed because it's given to a leaver" {
  one = each(
    account_entry("a", "ann@example.com", used: 300),
    account_entry("a", "bob@example.com", used: 300).put("employee_number", "E1"),
  )
  run = audited(ann_and_bob(), [one], decided: "a,E2,,")
  expect run.outcomes() == "a needs_review 0.00"
  expect run.row("a").evidence.contains("Ann Lee (E1), who works here")
}

test "a closed account stays closed, whatever is decided" {
  closed = account_entry("a", "ann@example.com", used: 300, cost: 0).put("suspended", true)
  expect audited(ann_and_bob(), [closed], decided: "a,E2,{each("", ago(-30))},").outcomes()
    == "a closed 0.00"
}

test "an owner settles whose an account is once its address has passed on" {
  (owner, expected) =
    each(("E3", "new keep 0.00, old keep 0.00"), ("E1", "new duplicate 10.00, old keep 0.00"))
  run = audited([john(), jane(start: 200)], [johns_old(), johns_new()], decided: "old,{owner},,")
  expect run.outcomes() == expected
}

test "a robot's owner is its sponsor" {
  (owner, used, expected) = each(
    ("", 1, "bot unsponsored_robot 0.00"),
    ("E2", 1, "bot unsponsored_robot 0.00"),
    ("E2", 91, "bot unsponsored_robot 10.00"),
    ("E1", 1, "bot sponsored_robot 0.00"),
    ("E1", 91, "bot unused 10.00"),
    ("E9", 91, "bot needs_review 0.00"),
  )
  robot = robot_entry("bot", sponsor: "E2", used)
  expect audited(ann_and_bob(), [robot, anns_account()], decided: "bot,{owner},,").outcomes()
    == "{expected}, ann keep 0.00"
}

// ## Holds

test "a duplicate can be held, and a hold doesn't choose which account is kept" {
  run = audited(ann_and_bob(), work_and_home(), decided: "home, e1 ,,\nwork,,{ago(-30)},")
  expect run.outcomes() == "work held 0.00, home keep 0.00"
  expect run.row("work").evidence
    .ends_with(" You're keeping it until {ago(-30)}, or it would be duplicate.")
  expect run.text.stdout.contains("\ntotal                     2                     0.00\n")
  expect audited(ann_and_bob(), work_and_home(), decided: "home, e1 ,{ago(-30)},").outcomes()
    == "work duplicate 10.00, home keep 0.00"
}

test "a hold lasts through its date, and has its line in the summary after needs_review" {
  run = audited(ann_and_bob(), [bobs_account()], decided: "bob,,{ago(0)},{legal_note}")
  expect run.outcomes() == "bob held 0.00"
  expect run.row("bob").evidence
    .ends_with(`or it would be departed. Your note: Legal hold, see "Ray"`)
  expect run.text.stdout.contains(
    "needs_review              0                     0.00\n"
      + "held                      1                     0.00\n"
      + "sponsored_robot "
  )
}

test "a hold gives the same report however its heading is written" {
  header = each(
    "account,owner,Keep_until,note",
    "account, owner, keep_until, note",
    "Account,Owner,Keep until,Note",
    "ACCOUNT,OWNER,KEEP-UNTIL,NOTE",
  )
  row: Text = "bob,,{ago(-30)},"
  exact = audited(ann_and_bob(), [bobs_account()], decided: row)
  expect exact.outcomes() == "bob held 0.00"
  expect run_both_layouts("", "{header}\n{row}") == exact
}

test "once a hold has run out, the evidence says when" {
  run = audited(ann_and_bob(), [bobs_account()], decided: "bob,,{ago(1)},{legal_note}")
  expect run.outcomes() == "bob departed 10.00"
  expect run.row("bob").evidence
    .ends_with(" Your hold ran out after {ago(1)}. Your note: Legal hold, see \"Ray\"")
}

test "an id that a spreadsheet would change is held by itself, and again next month" {
  listed = [account_entry("007", "", used: 300), account_entry("7", "", used: 300)]
  run = audited(ann_and_bob(), listed, decided: "007,E1,{ago(-30)},=ask Ann\ngone,E2,,")
  expect run.outcomes() == "7 ownerless 10.00, '007 held 0.00"
  expect run.row("'007").evidence.contains("or it would be unused.")
  expect run.sheet.stderr.contains("account gone has a decision")
}

test "without the option, nothing mentions a hold" {
  with_services(() => {
    expect not run_command(each("", "--csv")).stdout.contains("held")
  })
}

test "a hold changes only its own account, and no decision does harm" (seats: DecidedSeats) {
  listed = entries_of(seats)
  unheld_seats = seats.map(seat => DecidedSeat { ..seat, kept_until: none, note: "" })
  (held, unheld) = (
    audited(ann_and_bob(), listed, decided: decision_rows(seats)),
    audited(ann_and_bob(), listed, decided: decision_rows(unheld_seats)),
  )
  for at, seat in seats {
    (row, usual) = (held.row("'0{at}"), unheld.row("'0{at}"))
    is_kept = seat.kept_until is some(days) and days <= 0
    if is_kept and usual.category is not "keep" | "sponsored_robot" | "closed" {
      expect row.category == "held" and row.evidence.contains("it would be {usual.category}.")
    } else {
      expect row.category == usual.category and row.possible_saving == usual.possible_saving
    }

    if is_kept { expect row.possible_saving == "0.00" }
    if seat.owner is not :undecided { expect usual.category != "ownerless" }
    if seat.owner is :employee | :stranger or (seat.is_in_use and not seat.is_suspended) {
      expect usual.category != "departed"
    }
  }
}
