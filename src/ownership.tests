import ./accounts { Kind }
import ./directory { Record }
import ./samples { account, complete, day, policy, record, today }

fn john() -> Record {
  record("E1", "John Smith", ["js@x"], ["2015-01-01..2020-06-30"])
}

fn judge_in(staff: Directory, one: Account) -> Ownership {
  judge(Roster(staff, today()), one, policy().idle_days)
}

// Judges an account for js@x that was made in John's time.
fn judged(staff: Directory, last_used: Str = "2020-06-30", kind: Kind = :person) -> Ownership {
  judge_in(staff, Account { ..account("a", email: "js@x"), kind, last_used: day(last_used) })
}

fn sign(ownership: Ownership) -> Sign? {
  if ownership is :in_doubt(:may_not_have_left(_, _, found)) { found } else { none }
}

test "a leaver has left, though their account was used long ago or their robot is still working" {
  (last_used, kind): (Str, Kind) =
    each(("2020-06-30", :person), ("2026-11-30", :person), ("2027-02-01", :robot))
  expect judged(complete([john()]), last_used, kind) is :left(owner, last_day)
    and owner.name == "John Smith"
    and last_day == day("2020-06-30")
}

test "a leaver's own account is in doubt while someone still uses it" {
  expect judged(complete([john()]), "2027-02-01")
      is :in_doubt(:may_not_have_left(owner, last_day, found))
    and owner.name == "John Smith"
    and last_day == day("2020-06-30")
    and found == :still_in_use(day("2027-02-01"))
}

test "a rehire with the same number is employed" {
  back = record("E1", "John Jones", ["jj@x"], ["2026-01-01.."])
  expect judged(complete([john(), back])) is :employed(_, since) and since == day("2026-01-01")
}

test "a namesake who may be a rehire with a new number holds the account back" {
  namesake = each(
    record("E2", "JOHN SMITH", ["john@x"], ["2020-06-30.."]),
    record("E2", "John Smith", ["js@x"], ["2020-06-01.."]),
    record("E2", "John Smith", ["john@x"], []),
  )
  expect sign(judged(complete([john(), namesake]))) == :possible_rehire(namesake)
}

test "a namesake shares an address with the leaver, whichever of their records have it" {
  namesake = record("E2", "John Smith", ["john@x"], ["2020-06-01.."])
  other_record = each(
    record("E1", "Jack Smith", ["john@x"], ["2010-01-01..2012-01-01"]),
    record("E2", "Jack Smith", ["js@x"], ["2024-01-01.."]),
  )
  expect sign(judged(complete([john(), namesake, other_record]))) == :possible_rehire(namesake)
}

test "a namesake who worked beside the leaver, or has left too, changes nothing" {
  namesake =
    record("E2", "John Smith", ["john@x"], [each("2020-06-29..", "2022-01-01..2023-01-01")])
  expect judged(complete([john(), namesake])) is :left(_, _)
}

test "an account with a reused address is the leaver's until it's used again" {
  jane = record("E2", "Jane Smith", ["js@x"], ["2023-02-01.."])
  expect judged(complete([john(), jane]), "2020-06-30") is :left(_, _)
  expect sign(judged(complete([john(), jane]), "2020-07-01")) == :used_by_successor(jane)
}

test "an account that was made for someone after they left is in doubt" {
  clues = Clues { number: EmployeeNumber.read("E1"), address: none, since: day("2020-07-01") }
  late = Account { ..account("a"), clues, last_used: none }
  expect sign(judge_in(complete([john()]), late)) == :given_after_leaving
}

test "someone with no employment dates is in doubt" {
  expect judged(complete([record("E1", "John", ["js@x"], [])])) is :in_doubt(:unusable_dates(_))
}

test "only a whole directory can show that there's no owner, or that they left" {
  other = record("E2", "Bo", ["bo@x"], ["2015-01-01.."])
  expect judged(complete([other])) is :nobody
  expect judged(Directory.new([other], is_complete: false)) is :in_doubt(:no_match_so_far)
  expect sign(judged(Directory.new([john()], is_complete: false))) == :directory_partly_read
}
