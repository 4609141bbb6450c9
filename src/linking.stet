// Links an account to the person who answers for it.
import time { Date }
import ./directory { Address, Directory, EmployeeNumber, PersonId, Record }

// Accounts are often set up ahead of someone's first day.
const lead_days = 30

// What an account says about its person. There's deliberately no name here. `since` is the day that
// the account became theirs.
pub data Clues { number: EmployeeNumber?, address: Address?, since: Date }

pub type Basis = number | address
pub data Owner { id: PersonId, name: Text, basis: Basis }

// Why the clues point to someone, but not to one person.
pub type Conflict =
  | number_and_address_differ
  | unknown_number
  | dates_fit_nobody
  | dates_fit_several

// A shared mailbox can have thousands of holders, so only the first few are kept for the evidence.
pub data Candidates { first: List<Record>, count: Size }

pub fn Candidates.of(records: [Record]) -> Candidates {
  Candidates { first: records.first_items(3), count: records.size }
}

pub type Link = owner(Owner) | no_match | unclear(Conflict, Candidates)

pub spec fn points_to(clues: Clues, record: Record) -> Bool {
  (clues.number is some(number) and record.person == :numbered(number))
    or any email in record.emails { clues.address == email.address }
}

// Returns the records that have, or once had, this address.
pub fn holders(staff: Directory, address: Address?) -> List<Record> {
  if address is some(known) { staff.find(:address(known)) } else { [] }
}

pub fn link(staff: Directory, clues: Clues) -> Link {
  claim if result is :owner(owner) {
    any record in staff.records { record.person == owner.id and points_to(clues, record) }
  }

  claim if result is :owner(owner) and clues.number is some(number) {
    owner.id == :numbered(number)
  }

  claim (result is :no_match) == every record in staff.records { not points_to(clues, record) }

  by_address = holders(staff, clues.address)
  if clues.number is some(number) { return link_by_number(staff, number, by_address) }

  address = clues.address else return :no_match
  if by_address.is_empty() { return :no_match }

  fitting = by_address.filter(record => could_own(staff, record, address, clues.since))
  chosen = fitting.last() else return :unclear(:dates_fit_nobody, Candidates.of(by_address))
  if fitting.any(record => record.person != chosen.person) {
    return :unclear(:dates_fit_several, Candidates.of(fitting))
  }

  :owner(Owner { id: chosen.person, name: chosen.name, basis: :address })
}

// A number settles who owns a reused address, but it can't overrule an address that has only ever
// been someone else's. One of the two is then a mistake.
fn link_by_number(staff: Directory, number: EmployeeNumber, by_address: [Record]) -> Link {
  chosen = staff.find(:person(:numbered(number))).last() else {
    return if by_address.is_empty() {
      :no_match
    } else {
      :unclear(:unknown_number, Candidates.of(by_address))
    }
  }

  if not by_address.is_empty() and by_address.all(record => record.person != chosen.person) {
    return :unclear(:number_and_address_differ, Candidates.of([chosen] + by_address))
  }

  :owner(Owner { id: chosen.person, name: chosen.name, basis: :number })
}

// Whether this person worked here on the day that the account became someone's, and hadn't yet
// given up its address. When they got the address doesn't matter, since an account can be renamed.
fn could_own(staff: Directory, holder: Record, address: Address, since: Date) -> Bool {
  holder.emails.any(email => email.address == address and email.lasts_to(since))
    and staff.find(:person(holder.person)).any(record => may_have_worked_on(record, since))
}

// A record whose dates are missing or backward rules nobody out.
fn may_have_worked_on(record: Record, day: Date) -> Bool {
  record.employments.is_empty() or record.employments.any(job => {
    job.is_backward() or (time.days_between(day, job.start) <= lead_days and job.is_open(day))
  })
}
