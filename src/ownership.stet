// Decides whether an account's person is still here. Wrongly saying that they aren't gets a working
// account removed, so anything short of sure is a doubt for a person to review.
import time { Date }
import ./accounts { Clues }
import ./addresses { Handover, has_had }
import ./directory {
  Directory, EmployeeNumber, PersonId, Record, has_key, is_current, is_employed_since,
  is_last_day_of, is_leaver, works_here,
}
import ./linking { Conflict, Owner, belongs_to, points_to }
import ./roster { Roster }

pub type Ownership =
  | employed(Owner, since: Date)
  | left(Owner, last_day: Date)
  | nobody
  | in_doubt(Doubt)

pub type Doubt =
  | conflict(Conflict)
  | no_match_so_far
  | no_match_but_live
  | unknown_owner(EmployeeNumber)
  | unusable_dates(Owner)
  | may_not_have_left(Owner, last_day: Date, Sign)
  | may_be_handed_over(Owner, Handover)

// Why an account may be a current employee's, though it links to a leaver.
pub type Sign =
  | directory_partly_read
  | given_after_leaving
  | used_by_successor(Record)
  | possible_rehire(Record)
  | still_in_use(last_used: Date)
  | named_for_holder(Record)
  | has_an_employees_number(Record)
  | links_to_an_employee(Owner)

// Whether the directory shows that the account is this person's, and that they left on this day,
// and shows nothing to suggest that they're back or that someone else has it now.
pub spec fn shows_a_leaver(
  staff: Directory,
  person: PersonId,
  last_day: Date,
  clues: Clues,
  last_used: Date?,
  today: Date,
) -> Bool {
  opaque
  staff.is_complete
    and belongs_to(clues, person, staff.records, today)
    and is_leaver(person, staff.records, today)
    and is_last_day_of(person, last_day, staff.records)
    and clues.since <= last_day
    and not (last_used is some(used)
      and used > last_day
      and has_a_successor(clues, staff.records, today))
    and not may_be_rehired(person, last_day, staff.records, today)
}

// Whether the directory shows that the account is this person's, and that they work here.
pub spec fn shows_an_employee(
  staff: Directory,
  person: PersonId,
  clues: Clues,
  today: Date,
) -> Bool {
  belongs_to(clues, person, staff.records, today)
    and any record in staff.records { record.person == person and works_here(record, today) }
}

// Someone who hasn't left has had the address.
spec fn has_a_successor(clues: Clues, records: [Record], today: Date) -> Bool {
  any holder in records {
    has_had(holder, clues.address) and not is_leaver(holder.person, records, today)
  }
}

// Someone with one of the leaver's names could be them, under a new number.
spec fn may_be_rehired(leaver: PersonId, last_day: Date, records: [Record], today: Date) -> Bool {
  any record in records {
    record.person == leaver and has_a_likely_namesake(record, last_day, records, today)
  }
}

spec fn has_a_likely_namesake(
  record: Record,
  last_day: Date,
  records: [Record],
  today: Date,
) -> Bool {
  record.name_key is some(name) and any namesake in records {
    has_key(namesake, :name(name))
      and could_be(namesake.person, record.person, last_day, records, today)
  }
}

// They haven't left, and they share an address with the leaver or weren't yet in their present job.
spec fn could_be(
  person: PersonId,
  leaver: PersonId,
  last_day: Date,
  records: [Record],
  today: Date,
) -> Bool {
  opaque
  was_a_colleague = any record in records {
    record.person == person
      and any job in record.employments { is_current(job, today) and job.start < last_day }
  }

  not is_leaver(person, records, today)
    and (not was_a_colleague or have_shared_an_address(person, leaver, records))
}

spec fn have_shared_an_address(one: PersonId, other: PersonId, records: [Record]) -> Bool {
  any mine in records {
    mine.person == one and any theirs in records {
      theirs.person == other and any email in mine.emails { has_had(theirs, email.address) }
    }
  }
}

pub fn judge(roster: Roster, clues: Clues, last_used: Date?) -> Ownership {
  claim if result is :in_doubt(:may_not_have_left(owner, _, _)) {
    belongs_to(clues, owner.id, roster.staff.records, roster.today)
  }

  claim (result is :nobody)
    == (roster.staff.is_complete
      and every record in roster.staff.records { not points_to(clues, record) })

  // It finds every leaver and employee that the directory shows, and no others.
  claim if result is :left(owner, last_day) {
    shows_a_leaver(roster.staff, owner.id, last_day, clues, last_used, roster.today)
  }

  claim every person: PersonId {
    every day: Date {
      if shows_a_leaver(roster.staff, person, day, clues, last_used, roster.today) {
        result is :left(owner, last_day) and owner.id == person and last_day == day
      }
    }
  }

  claim if result is :employed(owner, since) {
    shows_an_employee(roster.staff, owner.id, clues, roster.today)
      and is_employed_since(owner.id, since, roster.staff.records, roster.today)
  }

  claim every person: PersonId {
    if shows_an_employee(roster.staff, person, clues, roster.today) {
      result is :employed(owner, _) and owner.id == person
    }
  }

  owner = match linking.link(roster, clues) {
    :owner(found) => found
    :no_match => return if roster.staff.is_complete { :nobody } else { :in_doubt(:no_match_so_far) }
    :unclear(conflict) => return :in_doubt(:conflict(conflict))
  }

  match roster.standing(owner.id) {
    :employed(since) => :employed(owner, since)
    :unknown => :in_doubt(:unusable_dates(owner))
    :left(last_day) => match sign_against(roster, owner, last_day, clues, last_used) {
      some(sign) => :in_doubt(:may_not_have_left(owner, last_day, sign))
      none => :left(owner, last_day)
    }
  }
}

// A decision says who the person is, so it's only left to see whether they're still here.
pub fn judge_decided(roster: Roster, number: EmployeeNumber) -> Ownership {
  named = roster.staff.find(:person(:numbered(number))).last()
    else return :in_doubt(:unknown_owner(number))
  owner = Owner { id: named.person, name: named.name, basis: :decision }
  match roster.standing(owner.id) {
    :employed(since) => :employed(owner, since)
    :unknown => :in_doubt(:unusable_dates(owner))
    :left(last_day) if roster.staff.is_complete => :left(owner, last_day)
    :left(last_day) => :in_doubt(:may_not_have_left(owner, last_day, :directory_partly_read))
  }
}

// The clues have a current employee's number, or link to a current employee.
pub spec fn suggests_an_employee(clues: Clues, staff: Directory, today: Date) -> Bool {
  any record in staff.records {
    works_here(record, today)
      and ((clues.number is some(number) and record.person == :numbered(number))
        or belongs_to(clues, record.person, staff.records, today))
  }
}

// A decision can be mistaken, or out of date. This looks for an employee who may have the account.
pub fn sign_of_an_employee(roster: Roster, clues: Clues) -> Sign? {
  claim (result is not none) == suggests_an_employee(clues, roster.staff, roster.today)

  if clues.number is some(number) {
    return :has_an_employees_number(
      try roster.staff.first_record(
        :person(:numbered(number)),
        record => record.employments.any(job => job.is_open(roster.today)),
      )
    )
  }

  :owner(linked) = linking.link(roster, clues) else return none
  if roster.standing(linked.id) is :employed(_) { :links_to_an_employee(linked) } else { none }
}

fn sign_against(
  roster: Roster,
  leaver: Owner,
  last_day: Date,
  clues: Clues,
  last_used: Date?,
) -> Sign? {
  claim (result is none)
    == (roster.staff.is_complete
      and clues.since <= last_day
      and not (last_used is some(used)
        and used > last_day
        and has_a_successor(clues, roster.staff.records, roster.today))
      and not may_be_rehired(leaver.id, last_day, roster.staff.records, roster.today))

  if not roster.staff.is_complete { return :directory_partly_read }
  if clues.since > last_day { return :given_after_leaving }

  // Whoever inherits an address can reset the password, and so inherit the account.
  if last_used is some(used)
      and used > last_day
      and clues.address is some(address)
      and roster.find_stayers(:address(address)).first() is some(holder) {
    return :used_by_successor(holder)
  }

  :possible_rehire(try possible_rehire(roster, leaver, last_day))
}

// Looks for the leaver under a new employee number. A name never links an account, but it can hold
// one back for review. A namesake who was already working here, at another address, is someone
// else.
fn possible_rehire(roster: Roster, leaver: Owner, last_day: Date) -> Record? {
  claim (result is not none)
    == may_be_rehired(leaver.id, last_day, roster.staff.records, roster.today)

  records = roster.staff.find(:person(leaver.id))
  for at, record in records {
    invariant every earlier in records[..at] {
      not has_a_likely_namesake(earlier, last_day, roster.staff.records, roster.today)
    }

    name = record.name_key else continue
    namesakes = roster.find_stayers(:name(name))
    for n, namesake in namesakes {
      invariant every earlier in namesakes[..n] {
        not could_be(earlier.person, leaver.id, last_day, roster.staff.records, roster.today)
      }

      may_be_them = match roster.standing(namesake.person) {
        :employed(since) =>
          since >= last_day or shares_an_address(roster.staff, namesake.person, records)
        :unknown => true
        :left(_) => panic("a stayer hasn't left")
      }

      prove may_be_them
        == could_be(namesake.person, leaver.id, last_day, roster.staff.records, roster.today)
      if may_be_them { return namesake }
    }
  }

  none
}

// Whether the person has had an address that one of these records has had.
fn shares_an_address(staff: Directory, person: PersonId, others: [Record]) -> Bool {
  claim result == any mine in staff.records {
    mine.person == person and any theirs in others {
      any email in mine.emails { has_had(theirs, email.address) }
    }
  }

  staff.has_record(:person(person), one => others.any(other => {
    one.emails.any(mine => other.emails.any(theirs => mine.address == theirs.address))
  }))
}
