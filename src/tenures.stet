// When each person's time with each of their addresses ended.
import time { Date }
import ./directory { Address, Directory, Email, PersonId, Record, is_leaver }

// A person's time with an address ends when they give it up or, if they've left, on their last day,
// whichever is earlier. It has only `ended` once that day is past.
pub type Tenure = ended(last_day: Date) | ongoing

// Of two that are ongoing, neither ends after the other.
pub fn Tenure.ends_after(self, other: Tenure) -> Bool {
  :ended(others_last_day) = other else return false
  :ended(last_day) = self else return true
  last_day > others_last_day
}

pub type Tenures { by_holder: Map<(PersonId, Address), Tenure> }

// Returns none if they've never had the address.
pub fn Tenures.find(self, person: PersonId, address: Address) -> Tenure? {
  @by_holder.get((person, address))
}

pub fn Tenures.of_holder(self, person: PersonId, address: Address) -> Tenure {
  @find(person, address) else panic("they've had the address")
}

pub spec fn still_has(record: Record, address: Address, day: Date) -> Bool {
  any email in record.emails {
    address == email.address and not (email.until is some(until) and until < day)
  }
}

// The person's time with the address runs at least to this day.
pub spec fn runs_to(
  day: Date,
  person: PersonId,
  address: Address,
  records: [Record],
  today: Date,
) -> Bool {
  day <= today
    and not is_leaver(person, records, day)
    and any record in records { record.person == person and still_has(record, address, day) }
}

// The other's time with the address has ended, and this person's ended later or hasn't.
pub spec fn outlasts(
  person: PersonId,
  other: PersonId,
  address: Address,
  records: [Record],
  today: Date,
) -> Bool {
  opaque
  any day: Date {
    runs_to(day, person, address, records, today)
      and not runs_to(day, other, address, records, today)
  }
}

// The proofs compare tenures by the days that they've reached.
pub spec fn has_reached(tenure: Tenure, day: Date, today: Date) -> Bool {
  if tenure is :ended(last_day) { day <= last_day } else { day <= today }
}

spec fn is_ongoing_or_past(tenure: Tenure, today: Date) -> Bool {
  not (tenure is :ended(last_day) and last_day >= today)
}

// Each holder of an address has a tenure, which reaches just the days that their time runs to.
pub spec fn are_tenures(tenures: Tenures, staff: Directory, today: Date) -> Bool {
  opaque
  (every record in staff.records {
    every email in record.emails { tenures.find(record.person, email.address) is not none }
  })
    and (every _, tenure in tenures.by_holder { is_ongoing_or_past(tenure, today) })
    and every person: PersonId {
      every address: Address {
        every day: Date {
          runs_to(day, person, address, staff.records, today)
            == (tenures.find(person, address) is some(tenure) and has_reached(tenure, day, today))
        }
      }
    }
}

// What the rules need to know of one person's tenure.
pub proof fn compares_by_ends(
  tenures: Tenures,
  staff: Directory,
  person: PersonId,
  address: Address,
  tenure: Tenure,
  today: Date,
) {
  require are_tenures(tenures, staff, today), tenures.find(person, address) == tenure

  spec end = if tenure is :ended(last_day) { last_day } else { today }
  claim any record in staff.records { record.person == person and still_has(record, address, end) }
  claim every other: PersonId {
    outlasts(other, person, address, staff.records, today)
      == (tenures.find(other, address) is some(theirs) and theirs.ends_after(tenure))
  }
}

pub fn Tenures.new(staff: Directory, today: Date) -> Tenures {
  claim are_tenures(result, staff, today)

  var by_holder = Map<(PersonId, Address), Tenure>(), times_here = Map<PersonId, Tenure>()
  for at, record in staff.records {
    invariant every person, here in times_here { is_time_here(here, person, staff.records, today) }
    invariant runs_to_each(by_holder, staff.records, today)
    invariant every earlier in staff.records[..at] {
      every email in earlier.emails {
        covers(by_holder, earlier.person, email, staff.records, today)
      }
    }

    here = times_here.get_or_insert_by(record.person, () => time_here(staff, record, today))
    prove is_time_here(here, record.person, staff.records, today)
    for n, email in record.emails {
      invariant runs_to_each(by_holder, staff.records, today)
      invariant every earlier in staff.records[..at] {
        every one in earlier.emails { covers(by_holder, earlier.person, one, staff.records, today) }
      }

      invariant every one in record.emails[..n] {
        covers(by_holder, record.person, one, staff.records, today)
      }

      listed = time_listed(email, today)
      tenure = if listed.ends_after(here) { here } else { listed }
      prove every day: Date {
        if has_reached(tenure, day, today) {
          runs_to(day, record.person, email.address, staff.records, today)
        }
      }

      edit latest = by_holder.get_or_insert((record.person, email.address), tenure)
      if tenure.ends_after(latest) { latest = tenure }
    }
  }

  Tenures { by_holder }
}

// How long the address is theirs, going by this entry alone.
fn time_listed(email: Email, today: Date) -> Tenure {
  if email.until is some(until) and until < today { :ended(until) } else { :ongoing }
}

// How long any address can be theirs, which is until they leave.
fn time_here(staff: Directory, record: Record, today: Date) -> Tenure {
  proved require staff.records.has(record)
  claim is_time_here(result, record.person, staff.records, today)

  if staff.standing(record.person, today) is :left(last_day) { :ended(last_day) } else { :ongoing }
}

spec fn is_time_here(here: Tenure, person: PersonId, records: [Record], today: Date) -> Bool {
  is_ongoing_or_past(here, today) and every day: Date {
    has_reached(here, day, today) == (day <= today and not is_leaver(person, records, day))
  }
}

// No tenure is too long.
spec fn runs_to_each(
  by_holder: Map<(PersonId, Address), Tenure>,
  records: [Record],
  today: Date,
) -> Bool {
  every key, tenure in by_holder {
    is_ongoing_or_past(tenure, today) and every day: Date {
      if has_reached(tenure, day, today) { runs_to(day, key.0, key.1, records, today) }
    }
  }
}

// The person's tenure isn't too short for this entry of theirs.
spec fn covers(
  by_holder: Map<(PersonId, Address), Tenure>,
  person: PersonId,
  email: Email,
  records: [Record],
  today: Date,
) -> Bool {
  by_holder.get((person, email.address)) is some(tenure) and every day: Date {
    if day <= today
        and not is_leaver(person, records, day)
        and not (email.until is some(until) and until < day) {
      has_reached(tenure, day, today)
    }
  }
}
