// These keep README.md's limits true. They show what the program does, and not what would be best.
// Some other limits have tests in the files on their topics.
import json
import server/scenarios { Peers }
import ./entries {
  account_entry, ago, ann_and_bob, anns_account, bobs_account, only_ann, person_entry, robot_entry,
}
import ./runs { audited }
import ./services { Services }

with scenarios
with Peers = Services {}

fn cats_account() -> json.Writer { account_entry("cat", "cat@example.com", used: 1) }

fn with_placeholder(id: Str, name: Str, address: Str) -> Text {
  person_entry(id, name, [address], 1000).replace(`number":"` + id, `number":"N/A`)
}

test "a placeholder employee number makes several people one" {
  people = [with_placeholder("E1", "Ann Lee", "ann"), with_placeholder("E3", "Cat Hall", "cat")]
  expect audited(people, [anns_account(), cats_account()]).outcomes()
    == "ann duplicate 10.00, cat keep 0.00"
}

test "a rehire's new account is the duplicate of their old one until it's used" {
  (used, expected): (Int?, Str) =
    each((none, "new duplicate 10.00, old keep 0.00"), (1, "old duplicate 10.00, new keep 0.00"))
  listed = [
    account_entry("old", "", used: 805).put("employee_number", "E1"),
    account_entry("new", "", made: 3, used).put("employee_number", "E1"),
  ]
  expect audited([person_entry("E1", "Ann Lee", ["ann"], 2)], listed).outcomes() == expected
}

test "a decided owner who works here overrides another employee's number" {
  people = only_ann() + [person_entry("E3", "Cat Hall", ["cat"], 1000)]
  listed = [anns_account(), cats_account().put("employee_number", "E3")]
  expect audited(people, listed, decided: "cat,E1,,").outcomes()
    == "ann duplicate 10.00, cat keep 0.00"
}

test "a decided owner who has left overrides a robot's newer sponsor" {
  robot = robot_entry("bot", sponsor: "E1", used: 91)
  expect audited(ann_and_bob(), [robot], decided: "bot,E2,,").outcomes()
    == "bot unsponsored_robot 10.00"
}

test "a decision for an account that wasn't read is missing from the CSV, even after an exit of 0" {
  run = audited(ann_and_bob(), [], decided: "bob,,{ago(-30)},", exit_code: 0)
  expect run.rows().is_empty() and run.sheet.stderr.contains("account bob has a decision")
}

test "an id that a spreadsheet may take for a date isn't marked" {
  expect audited(only_ann(), [account_entry("MAR12", "")]).outcomes() == "MAR12 ownerless 10.00"
}

test "the CSV has no mark of an incomplete audit" {
  listed = [bobs_account(), anns_account()]
  whole = audited(ann_and_bob(), listed)
  Peers.broken = ("app", 2)
  cut_short = audited(ann_and_bob(), listed + [cats_account()], exit_code: 3)
  expect cut_short.sheet.stdout == whole.sheet.stdout
}
