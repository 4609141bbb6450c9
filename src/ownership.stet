// Decides whether an account's person is still here. Wrongly saying that they aren't gets a working
// account removed, so anything short of sure is a doubt for a person to review.
import time { Date }
import ./directory { Directory, PersonId, Record, has_key, is_last_day_of, works_here }
import ./linking { Candidates, Clues, Conflict, Owner, points_to }

pub type Ownership =
  | employed(Owner, since: Date)
  | left(Owner, last_day: Date)
  | nobody
  | in_doubt(Doubt)

pub type Doubt =
  | conflict(Conflict, Candidates)
  | no_match_so_far
  | unusable_dates(Owner)
  | may_not_have_left(Owner, last_day: Date, Sign)

// Why an account may be a current employee's, though it links to a leaver.
pub type Sign =
  | directory_partly_read
  | given_after_leaving
  | used_by_successor(Record)
  | possible_rehire(Record)
  | still_in_use(last_used: Date)
  | named_for_holder(Record)

pub fn judge(staff: Directory, clues: Clues, last_used: Date?, today: Date) -> Ownership {
  claim if result is :left(_, _) | :nobody { staff.is_complete }
  claim if result is :employed(owner, _)
      | :left(owner, _)
      | :in_doubt(:may_not_have_left(owner, _, _)) {
    any record in staff.records { record.person == owner.id and points_to(clues, record) }
  }

  claim (result is :nobody)
    == (staff.is_complete and every record in staff.records { not points_to(clues, record) })
  claim if result is :left(owner, last_day) { is_last_day_of(owner.id, last_day, staff.records) }
  claim if result is :left(owner, last_day) {
    every record in staff.records {
      if works_here(record, today) {
        record.person != owner.id
          and not (clues.number is some(number) and record.person == :numbered(number))
          and not (points_to(clues, record) and last_used is some(used) and used > last_day)
      }
    }
  }

  owner = match linking.link(staff, clues) {
    :owner(found) => found
    :no_match => return if staff.is_complete { :nobody } else { :in_doubt(:no_match_so_far) }
    :unclear(conflict, candidates) => return :in_doubt(:conflict(conflict, candidates))
  }

  match staff.standing(owner.id, today) {
    :employed(since) => :employed(owner, since)
    :unknown => :in_doubt(:unusable_dates(owner))
    :left(last_day) => match sign_against(staff, owner, last_day, clues, last_used, today) {
      some(sign) => :in_doubt(:may_not_have_left(owner, last_day, sign))
      none => :left(owner, last_day)
    }
  }
}

fn sign_against(
  staff: Directory,
  leaver: Owner,
  last_day: Date,
  clues: Clues,
  last_used: Date?,
  today: Date,
) -> Sign? {
  claim if result is none { staff.is_complete }
  claim if result is none and last_used is some(used) and used > last_day {
    every record in staff.records {
      if clues.address is some(address) and has_key(record, :address(address)) {
        not works_here(record, today)
      }
    }
  }

  if not staff.is_complete { return :directory_partly_read }
  if clues.since > last_day { return :given_after_leaving }

  // Whoever inherits an address can reset the password, and so inherit the account.
  if last_used is some(used) and used > last_day {
    for holder in linking.holders(staff, clues.address) {
      if staff.standing(holder.person, today) is not :left(_) { return :used_by_successor(holder) }
    }
  }

  :possible_rehire(try possible_rehire(staff, leaver, last_day, today))
}

// Looks for the leaver under a new employee number. A name never links an account, but it can hold
// one back for review. A namesake who was already working here, at another address, is someone
// else.
fn possible_rehire(staff: Directory, leaver: Owner, last_day: Date, today: Date) -> Record? {
  records = staff.find(:person(leaver.id))
  for record in records {
    name = record.name_key else continue
    for namesake in staff.find(:name(name)) {
      may_be_them = match staff.standing(namesake.person, today) {
        :employed(since) => since >= last_day or shares_an_address(staff, namesake.person, records)
        :unknown => true
        :left(_) => false
      }

      if may_be_them { return namesake }
    }
  }

  none
}

// Whether the person has had an address that one of these records has had.
fn shares_an_address(staff: Directory, person: PersonId, others: [Record]) -> Bool {
  staff.has_record(:person(person), one => others.any(other => {
    one.emails.any(mine => other.emails.any(theirs => mine.address == theirs.address))
  }))
}
