// Addresses get reused, and the directory only says when each was given up. This works out who may
// have had one on a given day, and has the four rules that then put an account in doubt:
//
// - `earlier_holder` doubts whom the account was made for, so it links to nobody.
// - `later_holder`, `holder_at_last_use` and `unconfirmed_address` doubt that an employee still has
//   the account that's linked to them. Each is a sign of a `Handover`.
//
// A rule's function, its case and the spec function that defines it are all named after it.
import time { Date }
import ./accounts { Account, is_suspended_and_free }
import ./directory { Address, Directory, PersonId, Record, has_key, works_here }
import ./roster { Roster }
import ./tenures { Tenure, compares_by_ends, outlasts, runs_to, still_has }

// Accounts are often set up ahead of someone's first day.
const lead_days = 30

// ## Who has had an address

// Returns the records that have, or once had, this address.
pub fn holders(staff: Directory, address: Address?) -> List<Record> {
  claim every record in result { staff.records.has(record) and has_had(record, address) }
  claim every record in staff.records {
    if has_had(record, address) { result.has(record) }
  }

  if address is some(known) { staff.find(:address(known)) } else { [] }
}

pub spec fn has_had(record: Record, address: Address?) -> Bool {
  any email in record.emails { address == email.address }
}

// Whether this person worked here on that day, and hadn't yet given up the account's address. When
// they got the address doesn't matter, since an account can be renamed.
pub fn could_own(staff: Directory, holder: Record, address: Address, day: Date) -> Bool {
  claim result == dates_fit(holder, address, day, staff.records)

  has_on(holder, address, day)
    and staff.has_record(:person(holder.person), record => may_have_worked_on(record, day))
}

fn has_on(record: Record, address: Address, day: Date) -> Bool {
  record.emails.any(email => email.address == address and email.lasts_to(day))
}

// A record whose dates are missing or backward rules nobody out.
fn may_have_worked_on(record: Record, day: Date) -> Bool {
  claim result == not was_away(record, day)

  record.employments.is_empty() or record.employments.any(job => {
    job.is_backward() or (time.days_between(day, job.start) <= lead_days and job.is_open(day))
  })
}

// On that day, this holder hadn't yet given up the address, and may have worked here.
pub spec fn dates_fit(holder: Record, address: Address, day: Date, records: [Record]) -> Bool {
  (any email in holder.emails {
    email.address == address and not (email.until is some(until) and until < day)
  }) and any record in records { record.person == holder.person and not was_away(record, day) }
}

// The record has usable dates, and each employment was over by this day or more than 30 days off.
spec fn was_away(record: Record, day: Date) -> Bool {
  record.employments.size > 0 and every job in record.employments {
    not (job.end is some(end) and end < job.start)
      and ((job.end is some(end) and end < day) or job.start.day_number() - day.day_number() > 30)
  }
}

// ## Whom an account was made for

// An account can be made long before its person starts, and the directory doesn't say when anyone
// got an address. This looks for someone who may have had it first.
pub fn earlier_holder(roster: Roster, person: PersonId, address: Address, since: Date) -> Record? {
  claim (result is not none)
    == has_an_earlier_holder(person, address, since, roster.staff.records, roster.today)

  own = roster.tenures.of_holder(person, address)
  roster.staff.first_record(:address(address), holder => {
    theirs = roster.tenures.of_holder(holder.person, address)
    theirs is :ended(last_day) and last_day >= since and own.ends_after(theirs)
  })
}

// Another holder's time with the address ended on or after that day, and before this person's.
pub spec fn has_an_earlier_holder(
  person: PersonId,
  address: Address,
  since: Date,
  records: [Record],
  today: Date,
) -> Bool {
  opaque
  any holder in records {
    runs_to(since, holder.person, address, records, today)
      and outlasts(person, holder.person, address, records, today)
  }
}

// ## Whether an employee still has their account

// Why an employee's account may have gone to a colleague along with its address.
pub type Handover = later_holder(Record, Tenure) | holder_at_last_use(Record) | unconfirmed_address

// Returns the first of the three signs that applies.
pub fn sign_of_a_handover(roster: Roster, account: Account, employee: PersonId) -> Handover? {
  proved require any record in roster.staff.records {
    record.person == employee and works_here(record, roster.today)
  }

  claim (result is not none) == suggests_a_handover(account, employee, roster.staff, roster.today)

  if not account.is_personal_and_open() { return none }
  address = try account.clues.address
  if later_holder(roster, employee, address) is some(holder) {
    return :later_holder(holder, roster.tenures.of_holder(holder.person, address))
  }

  if holder_at_last_use(roster.staff, employee, address, account) is some(holder) {
    return :holder_at_last_use(holder)
  }

  if is_unconfirmed_address(roster, employee, address) { :unconfirmed_address } else { none }
}

pub spec fn suggests_a_handover(
  account: Account,
  employee: PersonId,
  staff: Directory,
  today: Date,
) -> Bool {
  account.kind is :person
    and not is_suspended_and_free(account)
    and account.clues.address is some(address)
    and (has_a_later_holder(employee, address, staff.records, today)
      or has_a_holder_at_last_use(employee, address, account, staff.records)
      or has_an_unconfirmed_address(employee, address, staff, today))
}

// If the employee has given up the address, this looks for a colleague who has had it since.
fn later_holder(roster: Roster, employee: PersonId, address: Address) -> Record? {
  claim (result is not none)
    == has_a_later_holder(employee, address, roster.staff.records, roster.today)

  own = try roster.tenures.find(employee, address)
  proof compares_by_ends(roster.tenures, roster.staff, employee, address, own, roster.today)
  prove every holder in roster.staff.records {
    if has_had(holder, address) { has_key(holder, :address(address)) }
  }

  // Nobody's time can end after one that's ongoing, so this saves a search.
  if own is :ongoing { return none }
  roster.staff.first_record(
    :address(address),
    holder => roster.tenures.of_holder(holder.person, address).ends_after(own),
  )
}

// The person has had the address, and someone else's time with it ended later than theirs or hasn't
// ended. So if they work here, they've given it up.
spec fn has_a_later_holder(
  person: PersonId,
  address: Address,
  records: [Record],
  today: Date,
) -> Bool {
  opaque
  (any record in records { record.person == person and has_had(record, address) })
    and any holder in records {
      has_had(holder, address) and outlasts(holder.person, person, address, records, today)
    }
}

// Without a number, the address only shows whose account it was when it was made. This looks for
// someone else who may have been the last to use it.
fn holder_at_last_use(
  staff: Directory,
  employee: PersonId,
  address: Address,
  account: Account,
) -> Record? {
  claim (result is not none) == has_a_holder_at_last_use(employee, address, account, staff.records)

  if account.clues.number is not none { return none }
  used = try account.last_used
  holders(staff, address)
    .first_where(holder => holder.person != employee and could_own(staff, holder, address, used))
}

// The account has no number, and the dates of another holder of its address fit its last use.
spec fn has_a_holder_at_last_use(
  person: PersonId,
  address: Address,
  account: Account,
  records: [Record],
) -> Bool {
  account.clues.number is none and account.last_used is some(used) and any holder in records {
    holder.person != person and dates_fit(holder, address, used, records)
  }
}

// The part of the directory that wasn't read may have a later holder, unless the part that was
// shows that the employee still has the address.
fn is_unconfirmed_address(roster: Roster, employee: PersonId, address: Address) -> Bool {
  not roster.staff.is_complete and roster.tenures.find(employee, address) != :ongoing
}

spec fn has_an_unconfirmed_address(
  person: PersonId,
  address: Address,
  staff: Directory,
  today: Date,
) -> Bool {
  not staff.is_complete and not any record in staff.records {
    record.person == person and still_has(record, address, today)
  }
}
