// Accounts whose address more than one person has had.
import json
import server/scenarios { Peers }
import ./entries { account_entry, ago, jane, john, johns_new, johns_old, only_bob, person_entry }
import ./runs { Reports, audited }
import ./services { Services }

with scenarios
with Peers = Services {}

// ## An address that passed to a colleague

test "an account whose address has passed on needs review, whatever its number, name or last use" {
  unnamed = each(johns_old(), johns_old(number: none, used: 305))
  old_one = unnamed.put("name", each("Jane Stone", "John Smith"))
  janes = account_entry("third", "js@example.com", made: 199, used: 3).put("employee_number", "E3")
  run = audited([john(), jane(start: 200)], [old_one, johns_new(), janes])
  expect run.outcomes() == "old needs_review 0.00, new keep 0.00, third keep 0.00"
  evidence = run.row("old").evidence
  expect evidence.contains("John Smith (E1)") and evidence.contains("Jane Stone (E3)")
}

test "an address is given up on the day after its `until`" {
  run = audited([john("js 1"), jane(start: 200)], [johns_old(), johns_new()])
  expect run.outcomes() == "old needs_review 0.00, new keep 0.00"
}

test "an address hasn't passed on if its first holder still has it" {
  run = audited([john(each("js 0", "js")), jane(start: 200)], [johns_old(), johns_new()])
  expect run.outcomes() == "new duplicate 10.00, old keep 0.00"
}

// ## An account that was made well before its person started

// Amy's address went to Abe, who was here before her.
fn amy_then_abe(abes_end: Int? = none) -> List<Text> {
  [
    person_entry("E5", "Amy Fox", ["desk 500", "amy"], 800),
    person_entry("E6", "Abe Orr", ["abe", "desk"], 1000, abes_end),
  ]
}

fn hers_and_his(hers_made: Int = 831) -> List<json.Writer> {
  [
    account_entry("hers", "desk@example.com", hers_made, used: 3),
    account_entry("his", "abe@example.com", made: 990, used: 5),
  ]
}

test "an account that was made 31 days early doesn't go to a later holder of its address" {
  run = audited(amy_then_abe(), hers_and_his())
  expect run.outcomes() == "hers needs_review 0.00, his keep 0.00"
  evidence = run.row("hers").evidence
  expect evidence.contains("Amy Fox (E5)") and evidence.contains("Abe Orr (E6)")
}

test "nor is it departed when that holder leaves" {
  expect audited(amy_then_abe(abes_end: 2), hers_and_his()).outcomes()
    == "his departed 10.00, hers needs_review 0.00"
}

test "of several earlier holders, the evidence names the first in the directory" {
  people: List<Text> = [
    person_entry("E1", "Ann Lee", ["desk"], 1000),
    person_entry("E5", "Amy Fox", ["desk 600"], 800),
    person_entry("E6", "Abe Orr", ["desk 400"], 700),
  ]
  (listed, named, unnamed): (List<Text>, Str, Str) = each(
    (people, "Amy Fox (E5), Ann Lee (E1).", "Abe"),
    (people.reversed(), "Abe Orr (E6), Ann Lee (E1).", "Amy"),
  )
  run = audited(listed, [account_entry("desk", "desk@example.com", used: 1)])
  evidence = run.row("desk").evidence
  expect run.outcomes() == "desk needs_review 0.00"
  expect evidence.contains(named) and not evidence.contains(unnamed)
}

test "an account is the later holder's once it's made after the earlier one's time" {
  (made, expected) = each(
    (500, "hers needs_review 0.00, his keep 0.00"),
    (499, "his duplicate 10.00, hers keep 0.00"),
  )
  expect audited(amy_then_abe(), hers_and_his(made)).outcomes() == expected
}

test "an owner settles which holder an early account was made for, and a hold sets it aside" {
  expect audited(amy_then_abe(), hers_and_his(), decided: "hers,E5,,").outcomes()
    == "hers keep 0.00, his keep 0.00"
  expect audited(amy_then_abe(), hers_and_his(), decided: "hers,,{ago(-30)},").outcomes()
    == "hers held 0.00, his keep 0.00"
}

fn bob_then_ann(anns_start: Int) -> List<Text> {
  [
    person_entry("E2", "Bob Ray", [each("bob 200", "bob")], 800, 200),
    person_entry("E1", "Ann Lee", ["ann", "bob"], anns_start),
  ]
}

test "a leaver's early account isn't kept in place of the colleague's who gets his mail" {
  listed = [
    account_entry("bob", "bob@example.com", made: 831, used: 1),
    account_entry("own", "ann@example.com", used: 5),
  ]
  expect audited(bob_then_ann(1000), listed).outcomes() == "bob needs_review 0.00, own keep 0.00"
}

test "an early account links to nobody, so it's departed if it's given to the leaver" {
  bobs = account_entry("bob", "bob@example.com", made: 831, used: 210)
  expect audited(bob_then_ann(1000), [bobs], decided: "bob,E2,,").outcomes() == "bob departed 10.00"
}

test "a later holder raises no doubt about whom an account was made for" {
  bobs = account_entry("bob", "bob@example.com", made: 810, used: 210)
  expect audited(bob_then_ann(100), [bobs]).outcomes() == "bob departed 10.00"
}

test "a robot's sponsor is in the same doubt, on the day that they became its sponsor" {
  (since, expected): (Int?, Str) =
    each((none, "bot needs_review 0.00"), (840, "bot needs_review 0.00"), (499, "bot unused 10.00"))
  sponsor =
    json.object().put("email", "desk@example.com").put("since", since.map(days => ago(days)))
  robot = account_entry("bot", "", used: 100).put("kind", "robot").raw("sponsor", sponsor.finish())
  expect audited(amy_then_abe(), [robot]).outcomes() == expected
}

// ## An address that changed hands and was given up again

const old_in_doubt = "old needs_review 0.00, new keep 0.00"
const new_is_spare = "new duplicate 10.00, old keep 0.00"

test "an account needs review though the colleague who took its address has given it up too" {
  number: Str? = each(none, "E1")
  run = audited([john(), jane("js 20")], [johns_old(number, used: each(1, 9)), johns_new(number)])
  expect run.outcomes() == old_in_doubt and run.row("old").evidence.contains("Jane Stone (E3)")
}

test "it also does if that colleague has left" {
  run = audited([john(), jane(end: 100)], [johns_old(used: each(1, 9)), johns_new()])
  expect run.outcomes() == old_in_doubt and run.row("old").evidence.contains("Jane Stone (E3)")
}

test "an owner settles whose an account is once its address has been given up twice" {
  run = audited([john(), jane("js 20")], [johns_old(), johns_new()], decided: "old,E1,,")
  expect run.outcomes() == new_is_spare
}

test "only a colleague whose time with the address ended later raises that doubt" {
  (people, expected): (List<Text>, Str) = each(
    ([john(), jane("js 299", start: 800)], old_in_doubt),
    ([john(), jane("js 300", start: 800)], new_is_spare),
    ([john(), jane("js 301", start: 800)], new_is_spare),
    ([john()], new_is_spare),
  )
  expect audited(people, [johns_old(), johns_new()]).outcomes() == expected
}

// ## An address that may have passed to someone whose record wasn't read

// The directory gives John. Then Jane's page fails, or her record can't be read.
fn without_janes_record(accounts: [json.Writer], decided: Str = "") -> Reports {
  people: List<Text> = if each(true, false) {
    Peers.broken = ("directory", 2)
    [john(), only_bob()[0], jane()]
  } else {
    [john(), jane().replace(`"Jane Stone"`, "null")]
  }

  audited(people, accounts, decided: decided, exit_code: 3)
}

test "with part of the directory, an account needs review unless its address is still its owner's" {
  run = without_janes_record([
    johns_old(address: each("js@example.com", "jane@example.com")),
    johns_new(),
  ])
  expect run.outcomes() == "old needs_review 0.00, new keep 0.00"
  expect run.row("old").evidence.contains("the directory is incomplete")
}

test "it's compared as usual if the address is still theirs, it has none, or its owner is decided" {
  (address, decided) = each(("john@example.com", ""), ("", ""), ("js@example.com", "old,E1,,"))
  expect without_janes_record([johns_old(address: address), johns_new()], decided).outcomes()
    == "new duplicate 10.00, old keep 0.00"
}

test "with part of the directory, an idle account at an address that was given up isn't unused" {
  expect without_janes_record([johns_old(number: none, used: 100)]).outcomes()
    == "old needs_review 0.00"
}

test "a colleague who was read is the only reason given, and an unread owner is said to be unread" {
  Peers.broken = ("directory", 2)
  (decided, reason): (Str?, Text) = each(
    (
      none,
      "Linked to John Smith (E1) by the address js@example.com and their employment dates. "
        + "But they've given up its address, and Jane Stone (E3) has it now.",
    ),
    (
      "old,E2,,",
      "By your decision its owner is E2. But nobody in the part that was read has that number. "
        + "The directory is incomplete.",
    ),
  )
  run = audited(
    [john(), jane()] + only_bob(),
    [johns_old(number: none)],
    decided: decided,
    exit_code: 3,
  )
  expect run.outcomes() == "old needs_review 0.00"
  expect run.row("old").evidence == "{reason} Made {ago(900)}, last used {ago(1)}."
}

// ## A leaver's address that went to a colleague

// John gave the address up, and left 50 days ago.
fn after_john_left(account: json.Writer) -> Reports { audited([john(end: 50), jane()], [account]) }

test "a leaver's account is departed though a colleague has had its address, and says so" {
  run = after_john_left(johns_old(number: none, used: 50))
  expect run.outcomes() == "old departed 10.00"
  expect run.row("old").evidence.ends_with("Its address has also belonged to Jane Stone (E3).")
}

test "it needs review if it bears that colleague's name" {
  run = after_john_left(johns_old(number: none, used: 50).put("name", "Jane Stone"))
  expect run.outcomes() == "old needs_review 0.00"
  expect run.row("old").evidence.contains("But it bears the name of Jane Stone (E3)")
}

test "a use since the leaver's last day is the only reason given, whatever its name" {
  name: Str? = each(none, "Jane Stone")
  run = after_john_left(johns_old(number: none, used: 49).put("name", name))
  expect run.outcomes() == "old needs_review 0.00"
  expect run.row("old").evidence.ends_with(
    "Their last day was {ago(50)}. "
      + "But it has been used since, and Jane Stone (E3) has had its address too. "
      + "Made {ago(900)}, last used {ago(49)}."
  )
}
