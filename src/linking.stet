// Links an account to the person who answers for it.
import time { Date }
import ./accounts { Clues }
import ./addresses { dates_fit, has_an_earlier_holder, has_had }
import ./directory { Address, Directory, EmployeeNumber, NameKey, PersonId, Record }
import ./roster { Roster }

pub type Basis = number | address | decision
pub data Owner { id: PersonId, name: Text, basis: Basis }

// Why the clues point to someone, but not to one person.
pub type Conflict =
  | number_and_address_differ(Candidates)
  | unknown_number(Candidates)
  | dates_fit_nobody(Candidates)
  | dates_fit_several(Candidates)
  | earlier_holder(earlier: Record, fitting: Record)

// A shared mailbox can have thousands of holders, so only the first few are kept for the evidence.
pub data Candidates { first: List<Record>, count: Size }

const candidates_kept = 3

pub fn Candidates.of(records: [Record]) -> Candidates {
  Candidates { first: records.first_items(candidates_kept), count: records.size }
}

pub fn Candidates.named(name: NameKey, staff: Directory) -> Candidates {
  (first, count) = staff.sample(:name(name), candidates_kept)
  Candidates { first, count }
}

pub type Link = owner(Owner) | no_match | unclear(Conflict)

pub spec fn points_to(clues: Clues, record: Record) -> Bool {
  (clues.number is some(number) and record.person == :numbered(number))
    or any email in record.emails { clues.address == email.address }
}

// Whether the clues settle on this person. A number does, unless the address has only ever been
// someone else's. Without a number, they have to be the only holder of the address whose dates fit,
// and it mustn't have come to them from an earlier one since.
pub spec fn belongs_to(clues: Clues, person: PersonId, records: [Record], today: Date) -> Bool {
  match (clues.number, clues.address) {
    (some(number), address) => person == :numbered(number) and number_fits(person, address, records)
    (none, some(address)) => is_only_fit(person, address, clues.since, records)
      and not has_an_earlier_holder(person, address, clues.since, records, today)
    (none, none) => false
  }
}

spec fn number_fits(person: PersonId, address: Address?, records: [Record]) -> Bool {
  (any record in records { record.person == person })
    and ((every record in records { not has_had(record, address) })
      or any record in records { record.person == person and has_had(record, address) })
}

pub spec fn is_only_fit(
  person: PersonId,
  address: Address,
  since: Date,
  records: [Record],
) -> Bool {
  (any holder in records {
    holder.person == person and dates_fit(holder, address, since, records)
  })
    and every holder in records {
      holder.person == person or not dates_fit(holder, address, since, records)
    }
}

pub fn link(roster: Roster, clues: Clues) -> Link {
  claim (result is :no_match)
    == every record in roster.staff.records { not points_to(clues, record) }

  // It links an account just when the clues settle on someone, and to that person.
  claim if result is :owner(owner) {
    belongs_to(clues, owner.id, roster.staff.records, roster.today)
  }

  claim every person: PersonId {
    if belongs_to(clues, person, roster.staff.records, roster.today) {
      result is :owner(owner) and owner.id == person
    }
  }

  by_address = addresses.holders(roster.staff, clues.address)
  if clues.number is some(number) { return link_by_number(roster.staff, number, by_address) }

  address = clues.address else return :no_match
  if by_address.is_empty() { return :no_match }

  fitting =
    by_address.filter(record => addresses.could_own(roster.staff, record, address, clues.since))
  chosen = fitting.last() else return :unclear(:dates_fit_nobody(Candidates.of(by_address)))
  if fitting.any(record => record.person != chosen.person) {
    return :unclear(:dates_fit_several(Candidates.of(fitting)))
  }

  if addresses.earlier_holder(roster, chosen.person, address, clues.since) is some(holder) {
    return :unclear(:earlier_holder(earlier: holder, fitting: chosen))
  }

  :owner(Owner { id: chosen.person, name: chosen.name, basis: :address })
}

// A number settles who owns a reused address, but it can't overrule an address that has only ever
// been someone else's. One of the two is then a mistake.
fn link_by_number(staff: Directory, number: EmployeeNumber, by_address: [Record]) -> Link {
  chosen = staff.find(:person(:numbered(number))).last() else {
    return if by_address.is_empty() {
      :no_match
    } else {
      :unclear(:unknown_number(Candidates.of(by_address)))
    }
  }

  if not by_address.is_empty() and by_address.all(record => record.person != chosen.person) {
    return :unclear(:number_and_address_differ(Candidates.of([chosen] + by_address)))
  }

  :owner(Owner { id: chosen.person, name: chosen.name, basis: :number })
}
