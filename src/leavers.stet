// Once an account's person has left, this looks for a reason to think that someone still needs it.
// The evidence gives only the first that's found, so the order of the checks matters.
import time { Date }
import ./accounts { Account, Clues }
import ./addresses { has_had }
import ./directory {
  Directory, NameKey, PersonId, Record, has_key, is_current, is_leaver, works_here,
}
import ./linking { Owner, belongs_to }
import ./roster { Roster }

// Why an account may be a current employee's, though it links to a leaver.
pub type Sign =
  | directory_partly_read
  | given_after_leaving
  | used_by_successor(Record)
  | possible_rehire(Record)
  | still_in_use(last_used: Date)
  | named_for_holder(Record)
  | has_an_employees_number(Record)
  | links_to_an_employee(Owner)

// For an account that's linked to the leaver by its own number or address.
pub fn sign_against_a_link(
  roster: Roster,
  account: Account,
  leaver: Owner,
  last_day: Date,
  idle_days: Int,
) -> Sign? {
  if sign_in_the_directory(roster, account, leaver, last_day) is some(sign) { return sign }

  // The directory can't always tell a rehire from a newcomer, or show that an account changed
  // hands.
  if not account.is_personal_and_open() { return none }
  sign_of_use(roster, account, last_day, idle_days)
    else :named_for_holder(try holder_with_its_name(roster, account))
}

// A decision settles most doubts, but it can't remove an account that someone may depend on.
pub fn sign_against_a_decision(
  roster: Roster,
  account: Account,
  last_day: Date,
  idle_days: Int,
) -> Sign? {
  if not roster.staff.is_complete { return :directory_partly_read }
  if not account.is_personal_and_open() { return none }
  sign_of_use(roster, account, last_day, idle_days) else sign_of_an_employee(roster, account.clues)
}

fn sign_in_the_directory(roster: Roster, account: Account, leaver: Owner, last_day: Date) -> Sign? {
  claim (result is none) == raises_no_doubt(
    roster.staff, leaver.id, last_day, account.clues, account.last_used, roster.today,
  )

  if not roster.staff.is_complete { return :directory_partly_read }
  if account.clues.since > last_day { return :given_after_leaving }

  // Whoever inherits an address can reset the password, and so inherit the account.
  if account.last_used is some(used)
      and used > last_day
      and account.clues.address is some(address)
      and roster.find_stayers(:address(address)).first() is some(holder) {
    return :used_by_successor(holder)
  }

  :possible_rehire(try possible_rehire(roster, leaver, last_day))
}

// Looks for the leaver under a new employee number. A name never links an account, but it can hold
// one back for review. A namesake who was already working here, at another address, is someone
// else.
fn possible_rehire(roster: Roster, leaver: Owner, last_day: Date) -> Record? {
  claim (result is not none)
    == may_be_rehired(leaver.id, last_day, roster.staff.records, roster.today)

  records = roster.staff.find(:person(leaver.id))
  for at, record in records {
    invariant every earlier in records[..at] {
      not has_a_likely_namesake(earlier, last_day, roster.staff.records, roster.today)
    }

    name = record.name_key else continue
    namesakes = roster.find_stayers(:name(name))
    for n, namesake in namesakes {
      invariant every earlier in namesakes[..n] {
        not could_be(earlier.person, leaver.id, last_day, roster.staff.records, roster.today)
      }

      may_be_them = match roster.standing(namesake.person) {
        :employed(since) =>
          since >= last_day or shares_an_address(roster.staff, namesake.person, records)
        :unknown => true
        :left(_) => panic("a stayer hasn't left")
      }

      prove may_be_them
        == could_be(namesake.person, leaver.id, last_day, roster.staff.records, roster.today)
      if may_be_them { return namesake }
    }
  }

  none
}

// Whether the person has had an address that one of these records has had.
fn shares_an_address(staff: Directory, person: PersonId, others: [Record]) -> Bool {
  claim result == any mine in staff.records {
    mine.person == person and any theirs in others {
      any email in mine.emails { has_had(theirs, email.address) }
    }
  }

  staff.has_record(:person(person), one => others.any(other => {
    one.emails.any(mine => other.emails.any(theirs => mine.address == theirs.address))
  }))
}

fn sign_of_use(roster: Roster, account: Account, last_day: Date, idle_days: Int) -> Sign? {
  used = try account.last_used
  is_in_use = not account.is_suspended and used > last_day and roster.days_since(used) <= idle_days
  if is_in_use { :still_in_use(used) } else { none }
}

// Looks for someone who hasn't left and has had the account's address, and returns their record
// that has its name.
fn holder_with_its_name(roster: Roster, account: Account) -> Record? {
  claim (result is not none) == bears_a_holders_name(account, roster.staff, roster.today)

  name = try NameKey.read(account.name)
  for holder in roster.find_stayers(:address(try account.clues.address)) {
    records = roster.staff.find(:person(holder.person))
    if records.first_where(record => record.name_key == name) is some(named) { return named }
  }

  none
}

// A decision can be mistaken, or out of date. This looks for an employee who may have the account.
fn sign_of_an_employee(roster: Roster, clues: Clues) -> Sign? {
  claim (result is not none) == suggests_an_employee(clues, roster.staff, roster.today)

  if clues.number is some(number) {
    return :has_an_employees_number(
      try roster.staff.first_record(
        :person(:numbered(number)),
        record => record.employments.any(job => job.is_open(roster.today)),
      )
    )
  }

  :owner(linked) = linking.link(roster, clues) else return none
  if roster.standing(linked.id) is :employed(_) { :links_to_an_employee(linked) } else { none }
}

// ## The terms in the claims

// The whole directory shows nothing to suggest that the leaver is back, or that someone else has
// the account now.
pub spec fn raises_no_doubt(
  staff: Directory,
  leaver: PersonId,
  last_day: Date,
  clues: Clues,
  last_used: Date?,
  today: Date,
) -> Bool {
  staff.is_complete
    and clues.since <= last_day
    and not (last_used is some(used)
      and used > last_day
      and has_a_successor(clues, staff.records, today))
    and not may_be_rehired(leaver, last_day, staff.records, today)
}

// Someone who hasn't left has had the address.
spec fn has_a_successor(clues: Clues, records: [Record], today: Date) -> Bool {
  any holder in records {
    has_had(holder, clues.address) and not is_leaver(holder.person, records, today)
  }
}

// Someone with one of the leaver's names could be them, under a new number.
spec fn may_be_rehired(leaver: PersonId, last_day: Date, records: [Record], today: Date) -> Bool {
  any record in records {
    record.person == leaver and has_a_likely_namesake(record, last_day, records, today)
  }
}

spec fn has_a_likely_namesake(
  record: Record,
  last_day: Date,
  records: [Record],
  today: Date,
) -> Bool {
  record.name_key is some(name) and any namesake in records {
    has_key(namesake, :name(name))
      and could_be(namesake.person, record.person, last_day, records, today)
  }
}

// They haven't left, and they share an address with the leaver or weren't yet in their present job.
spec fn could_be(
  person: PersonId,
  leaver: PersonId,
  last_day: Date,
  records: [Record],
  today: Date,
) -> Bool {
  opaque
  was_a_colleague = any record in records {
    record.person == person
      and any job in record.employments { is_current(job, today) and job.start < last_day }
  }

  not is_leaver(person, records, today)
    and (not was_a_colleague or have_shared_an_address(person, leaver, records))
}

spec fn have_shared_an_address(one: PersonId, other: PersonId, records: [Record]) -> Bool {
  any mine in records {
    mine.person == one and any theirs in records {
      theirs.person == other and any email in mine.emails { has_had(theirs, email.address) }
    }
  }
}

// The name and the address may be in different records of one person.
pub spec fn bears_a_holders_name(account: Account, staff: Directory, today: Date) -> Bool {
  name = NameKey.read(account.name) else return false
  address = account.clues.address else return false
  any holder in staff.records {
    has_key(holder, :address(address))
      and not is_leaver(holder.person, staff.records, today)
      and any named in staff.records { named.person == holder.person and named.name_key == name }
  }
}

// The clues have a current employee's number, or link to a current employee.
pub spec fn suggests_an_employee(clues: Clues, staff: Directory, today: Date) -> Bool {
  any record in staff.records {
    works_here(record, today)
      and ((clues.number is some(number) and record.person == :numbered(number))
        or belongs_to(clues, record.person, staff.records, today))
  }
}
