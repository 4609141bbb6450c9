// Accounts whose person has left, or isn't in the directory.
import json
import server/scenarios { Peers }
import /src/accounts { Money }
import ./entries {
  account_entry, ago, anns_account, bobs_account, only_ann, only_bob, person_entry,
}
import ./runs { audited }
import ./services { Services }

with scenarios
with Peers = Services {}

// ## Rehires with new numbers

test "a contractor who joined the staff before the contract ended keeps using her account" {
  people = [
    person_entry("C1", "Ann Lee", ["ann.ext"], 900, 100),
    person_entry("E9", "Ann Lee", ["ann"], 101),
  ]
  in_use = account_entry("a", "ann.ext@example.com", made: 890, used: 1).put("name", "Ann Lee")
  expect audited(people, [in_use]).outcomes() == "a needs_review 0.00"
}

test "a rehire whose name is now spelled differently keeps using his account" {
  people = [
    person_entry("E1", "José Núñez", ["jose"], 2000, 500),
    person_entry("E9", "Jose Nunez", ["jose.n"], 100),
  ]
  in_use = account_entry("a", "jose@example.com", made: 1990, used: 1).put("name", "José Núñez")
  expect audited(people, [in_use]).outcomes() == "a needs_review 0.00"
}

test "a leaver's account is in use for --idle-days after its last use" {
  (used, options, expected) = each(
    (90, "", "bob needs_review 0.00"),
    (91, "", "bob departed 10.00"),
    (90, "--idle-days 30", "bob departed 10.00"),
  )
  expect audited(only_bob(), [bobs_account(used)], options).outcomes() == expected
}

test "only a use after the leaver's last day holds their account back" {
  (used, expected) = each((200, "bob departed 10.00"), (199, "bob needs_review 0.00"))
  expect audited(only_bob(), [bobs_account(used)], "--idle-days 365").outcomes() == expected
}

test "a leaver's suspended account isn't in use" {
  (cost, expected): (Money, Str) = each((10, "bob departed 10.00"), (0, "bob closed 0.00"))
  suspended = bobs_account(used: 1, cost).put("suspended", true)
  expect audited(only_bob(), [suspended]).outcomes() == expected
}

test "a leaver's robot that's in use still needs a sponsor" {
  robot = account_entry("a", "robot@example.com", made: 990, used: 1)
    .put("kind", "robot")
    .raw("sponsor", `{"employee_number": "E2"}`)
  expect audited(only_bob(), [robot]).outcomes() == "a unsponsored_robot 0.00"
}

// Ann Lee left, and Ann Roy has had her address for three days.
fn two_anns() -> List<Text> {
  [person_entry("E1", "Ann Lee", ["ann"], 2000, 500), person_entry("E9", "Ann Roy", ["ann"], 3)]
}

fn accounts_of_two_anns(old_name: Str) -> List<json.Writer> {
  [
    account_entry("old", "ann@example.com", made: 1990, used: 505).put("name", old_name),
    account_entry("new", "ann@example.com", made: 3, used: 1).put("employee_number", "E9"),
  ]
}

test "an old account that was renamed for a rehire is held back, and isn't her duplicate" {
  run = audited(two_anns(), accounts_of_two_anns("Ann Roy"))
  expect run.outcomes() == "old needs_review 0.00, new keep 0.00"
  evidence = run.row("old").evidence
  expect evidence.contains("Ann Lee (E1)") and evidence.contains("Ann Roy (E9)")
}

test "an old account that still bears the leaver's name is departed" {
  run = audited(two_anns(), accounts_of_two_anns("Ann Lee"))
  expect run.outcomes() == "old departed 10.00, new keep 0.00"
}

test "a likely rehire is the only reason given, until a decided owner leaves just the recent use" {
  people = only_bob() + [person_entry("E9", "Bob Ray", ["bob.ray"], 100)]
  (decided, basis, reason): (Str?, Str, Text) = each(
    (
      none,
      "the address bob@example.com and their employment dates",
      "Bob Ray (E9) may be the same person, rehired",
    ),
    ("bob,E2,,", "your decision", "it was used on {ago(1)}, so find out who is using it"),
  )
  run = audited(people, [bobs_account(used: 1)], decided: decided)
  expect run.outcomes() == "bob needs_review 0.00"
  expect run.row("bob").evidence
    == "Linked to Bob Ray (E2) by {basis}. Their last day was {ago(200)}. But {reason}. "
      + "Made {ago(900)}, last used {ago(1)}."
}

// ## Dates that are backward

test "an employment that ends before it starts is current through its end date" {
  (end, expected) = each(
    (-10, "b duplicate 10.00, a keep 0.00"),
    (0, "b duplicate 10.00, a keep 0.00"),
    (1, "a needs_review 0.00, b needs_review 0.00"),
  )
  listed = [
    account_entry("a", "ann@example.com", used: 400),
    account_entry("b", "ann@example.com", used: 500),
  ]
  expect audited([person_entry("E1", "Ann Lee", ["ann"], -60, end)], listed).outcomes() == expected
}

// ## Accounts that match nobody

test "an account that matches nobody isn't ownerless for --idle-days after its last use" {
  (used, options, expected) = each(
    (1, "", "a needs_review 0.00"),
    (90, "", "a needs_review 0.00"),
    (91, "", "a ownerless 10.00"),
    (90, "--idle-days 30", "a ownerless 10.00"),
  )
  unmatched = account_entry("a", "ann.lee@mail.example", used: used).put("name", "Ann Lee")
  run = audited(only_ann(), [unmatched, anns_account()], options)
  expect run.outcomes() == "{expected}, ann keep 0.00"
}

test "a newcomer's account isn't ownerless for --idle-days after it's made, unless it's suspended" {
  (made, is_suspended, expected) = each(
    (2, false, "a needs_review 0.00"),
    (90, false, "a needs_review 0.00"),
    (91, false, "a ownerless 10.00"),
    (2, true, "a ownerless 10.00"),
  )
  fresh = account_entry("a", "new@example.com", made, used: none).put("suspended", is_suspended)
  expect audited(only_ann(), [fresh]).outcomes() == expected
}

test "a working robot with no sponsor is unsponsored" {
  robot = account_entry("a", "robot@example.com", used: 1).put("kind", "robot")
  expect audited(only_ann(), [robot]).outcomes() == "a unsponsored_robot 0.00"
}
