// Links an account to the person who answers for it.
import time { Date }
import ./directory { Address, Directory, EmployeeNumber, NameKey, PersonId, Record, has_key }
import ./roster { Roster }
import ./tenures { compares_by_ends, outlasts, runs_to }

// Accounts are often set up ahead of someone's first day.
const lead_days = 30

// What an account says about its person. There's deliberately no name here. `since` is the day that
// the account became theirs.
pub data Clues { number: EmployeeNumber?, address: Address?, since: Date }

pub type Basis = number | address | decision
pub data Owner { id: PersonId, name: Text, basis: Basis }

// Why the clues point to someone, but not to one person.
pub type Conflict =
  | number_and_address_differ
  | unknown_number
  | dates_fit_nobody
  | dates_fit_several
  | earlier_holder

// A shared mailbox can have thousands of holders, so only the first few are kept for the evidence.
pub data Candidates { first: List<Record>, count: Size }

const candidates_kept = 3

pub fn Candidates.of(records: [Record]) -> Candidates {
  Candidates { first: records.first_items(candidates_kept), count: records.size }
}

pub fn Candidates.named(name: NameKey, staff: Directory) -> Candidates {
  (first, count) = staff.sample(:name(name), candidates_kept)
  Candidates { first, count }
}

pub type Link = owner(Owner) | no_match | unclear(Conflict, Candidates)

pub spec fn points_to(clues: Clues, record: Record) -> Bool {
  (clues.number is some(number) and record.person == :numbered(number))
    or any email in record.emails { clues.address == email.address }
}

pub spec fn has_had(record: Record, address: Address?) -> Bool {
  any email in record.emails { address == email.address }
}

// Whether the clues settle on this person. A number does, unless the address has only ever been
// someone else's. Without a number, they have to be the only holder of the address whose dates fit,
// and it mustn't have come to them from an earlier one since.
pub spec fn belongs_to(clues: Clues, person: PersonId, records: [Record], today: Date) -> Bool {
  match (clues.number, clues.address) {
    (some(number), address) => person == :numbered(number) and number_fits(person, address, records)
    (none, some(address)) => is_only_fit(person, address, clues.since, records)
      and not has_an_earlier_holder(person, address, clues.since, records, today)
    (none, none) => false
  }
}

spec fn number_fits(person: PersonId, address: Address?, records: [Record]) -> Bool {
  (any record in records { record.person == person })
    and ((every record in records { not has_had(record, address) })
      or any record in records { record.person == person and has_had(record, address) })
}

pub spec fn is_only_fit(
  person: PersonId,
  address: Address,
  since: Date,
  records: [Record],
) -> Bool {
  (any holder in records {
    holder.person == person and dates_fit(holder, address, since, records)
  })
    and every holder in records {
      holder.person == person or not dates_fit(holder, address, since, records)
    }
}

// Another holder's time with the address ended on or after that day, and before this person's.
pub spec fn has_an_earlier_holder(
  person: PersonId,
  address: Address,
  since: Date,
  records: [Record],
  today: Date,
) -> Bool {
  opaque
  any holder in records {
    runs_to(since, holder.person, address, records, today)
      and outlasts(person, holder.person, address, records, today)
  }
}

// On that day, this holder hadn't yet given up the address, and may have worked here.
spec fn dates_fit(holder: Record, address: Address, day: Date, records: [Record]) -> Bool {
  (any email in holder.emails {
    email.address == address and not (email.until is some(until) and until < day)
  }) and any record in records { record.person == holder.person and not was_away(record, day) }
}

// The record has usable dates, and each employment was over by this day or more than 30 days off.
spec fn was_away(record: Record, day: Date) -> Bool {
  record.employments.size > 0 and every job in record.employments {
    not (job.end is some(end) and end < job.start)
      and ((job.end is some(end) and end < day) or job.start.day_number() - day.day_number() > 30)
  }
}

// Returns the records that have, or once had, this address.
pub fn holders(staff: Directory, address: Address?) -> List<Record> {
  claim every record in result { staff.records.has(record) and has_had(record, address) }
  claim every record in staff.records {
    if has_had(record, address) { result.has(record) }
  }

  if address is some(known) { staff.find(:address(known)) } else { [] }
}

pub fn link(roster: Roster, clues: Clues) -> Link {
  claim (result is :no_match)
    == every record in roster.staff.records { not points_to(clues, record) }

  // It links an account just when the clues settle on someone, and to that person.
  claim if result is :owner(owner) {
    belongs_to(clues, owner.id, roster.staff.records, roster.today)
  }

  claim every person: PersonId {
    if belongs_to(clues, person, roster.staff.records, roster.today) {
      result is :owner(owner) and owner.id == person
    }
  }

  by_address = holders(roster.staff, clues.address)
  if clues.number is some(number) { return link_by_number(roster.staff, number, by_address) }

  address = clues.address else return :no_match
  if by_address.is_empty() { return :no_match }

  fitting = by_address.filter(record => could_own(roster.staff, record, address, clues.since))
  chosen = fitting.last() else return :unclear(:dates_fit_nobody, Candidates.of(by_address))
  if fitting.any(record => record.person != chosen.person) {
    return :unclear(:dates_fit_several, Candidates.of(fitting))
  }

  if earlier_holder(roster, chosen.person, address, clues.since) is some(holder) {
    return :unclear(:earlier_holder, Candidates.of([holder, chosen]))
  }

  :owner(Owner { id: chosen.person, name: chosen.name, basis: :address })
}

// An account can be made long before its person starts, and the directory doesn't say when anyone
// got an address. This looks for someone who may have had it first.
fn earlier_holder(roster: Roster, person: PersonId, address: Address, since: Date) -> Record? {
  claim (result is not none)
    == has_an_earlier_holder(person, address, since, roster.staff.records, roster.today)

  own = roster.tenures.of_holder(person, address)
  roster.staff.first_record(:address(address), holder => {
    theirs = roster.tenures.of_holder(holder.person, address)
    theirs is :ended(last_day) and last_day >= since and own.ends_after(theirs)
  })
}

// A number settles who owns a reused address, but it can't overrule an address that has only ever
// been someone else's. One of the two is then a mistake.
fn link_by_number(staff: Directory, number: EmployeeNumber, by_address: [Record]) -> Link {
  chosen = staff.find(:person(:numbered(number))).last() else {
    return if by_address.is_empty() {
      :no_match
    } else {
      :unclear(:unknown_number, Candidates.of(by_address))
    }
  }

  if not by_address.is_empty() and by_address.all(record => record.person != chosen.person) {
    return :unclear(:number_and_address_differ, Candidates.of([chosen] + by_address))
  }

  :owner(Owner { id: chosen.person, name: chosen.name, basis: :number })
}

// The person has had the address, and someone else's time with it ended later than theirs or hasn't
// ended. So if they work here, they've given it up.
pub spec fn has_passed_on(
  address: Address,
  person: PersonId,
  records: [Record],
  today: Date,
) -> Bool {
  opaque
  (any record in records { record.person == person and has_had(record, address) })
    and any holder in records {
      has_had(holder, address) and outlasts(holder.person, person, address, records, today)
    }
}

// If the owner has given up the address, this looks for a colleague who has had it since.
pub fn heir(roster: Roster, address: Address, owner: PersonId) -> Record? {
  claim (result is not none) == has_passed_on(address, owner, roster.staff.records, roster.today)

  own = try roster.tenures.find(owner, address)
  proof compares_by_ends(roster.tenures, roster.staff, owner, address, own, roster.today)
  prove every holder in roster.staff.records {
    if has_had(holder, address) { has_key(holder, :address(address)) }
  }

  // Nobody's time can end after one that's ongoing, so this saves a search.
  if own is :ongoing { return none }
  roster.staff.first_record(
    :address(address),
    holder => roster.tenures.of_holder(holder.person, address).ends_after(own),
  )
}

fn has_on(record: Record, address: Address, day: Date) -> Bool {
  record.emails.any(email => email.address == address and email.lasts_to(day))
}

// The account has no number, and the dates of another holder of its address fit its last use.
pub spec fn may_have_changed_hands(
  clues: Clues,
  owner: PersonId,
  last_used: Date?,
  records: [Record],
) -> Bool {
  clues.number is none
    and clues.address is some(address)
    and last_used is some(used)
    and any holder in records {
      holder.person != owner and dates_fit(holder, address, used, records)
    }
}

// An address only shows whose account it was when it was made. This looks for someone else who may
// have been the last to use it.
pub fn later_holder(staff: Directory, clues: Clues, owner: PersonId, last_used: Date?) -> Record? {
  claim (result is not none) == may_have_changed_hands(clues, owner, last_used, staff.records)

  if clues.number is not none { return none }
  address = try clues.address
  used = try last_used
  holders(staff, address)
    .first_where(holder => holder.person != owner and could_own(staff, holder, address, used))
}

// Whether this person worked here on that day, and hadn't yet given up the account's address. When
// they got the address doesn't matter, since an account can be renamed.
fn could_own(staff: Directory, holder: Record, address: Address, day: Date) -> Bool {
  claim result == dates_fit(holder, address, day, staff.records)

  has_on(holder, address, day)
    and staff.has_record(:person(holder.person), record => may_have_worked_on(record, day))
}

// A record whose dates are missing or backward rules nobody out.
fn may_have_worked_on(record: Record, day: Date) -> Bool {
  claim result == not was_away(record, day)

  record.employments.is_empty() or record.employments.any(job => {
    job.is_backward() or (time.days_between(day, job.start) <= lead_days and job.is_open(day))
  })
}
