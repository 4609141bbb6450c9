// When each person's time with each of their addresses ended.
import time { Date }
import ./directory { Address, Directory, Email, PersonId, Record, is_leaver }

// A person's time with an address ends when they give it up or, if they've left, on their last day,
// whichever is earlier. One that hasn't ended runs to today.
pub type Tenures { ends: Map<(PersonId, Address), Date> }

// Returns none if they've never had the address.
pub fn Tenures.find(self, person: PersonId, address: Address) -> Date? {
  @ends.get((person, address))
}

pub fn Tenures.end(self, person: PersonId, address: Address) -> Date {
  @find(person, address) else panic("they've had the address")
}

pub spec fn still_has(record: Record, address: Address, day: Date) -> Bool {
  any email in record.emails {
    address == email.address and not (email.until is some(until) and until < day)
  }
}

// The person's time with the address runs at least to this day.
pub spec fn runs_to(
  day: Date,
  person: PersonId,
  address: Address,
  records: [Record],
  today: Date,
) -> Bool {
  day <= today
    and not is_leaver(person, records, day)
    and any record in records { record.person == person and still_has(record, address, day) }
}

// The other's time with the address has ended, and this person's ended later or hasn't.
pub spec fn outlasts(
  person: PersonId,
  other: PersonId,
  address: Address,
  records: [Record],
  today: Date,
) -> Bool {
  opaque
  any day: Date {
    runs_to(day, person, address, records, today)
      and not runs_to(day, other, address, records, today)
  }
}

// Each holder of an address has an end, which is the last day that their time with it runs to.
pub spec fn are_tenures(tenures: Tenures, staff: Directory, today: Date) -> Bool {
  opaque
  (every record in staff.records {
    every email in record.emails { tenures.find(record.person, email.address) is not none }
  })
    and every person: PersonId {
      every address: Address {
        every day: Date {
          runs_to(day, person, address, staff.records, today)
            == (tenures.find(person, address) is some(end) and day <= end)
        }
      }
    }
}

// What the rules need to know of one person's end.
pub proof fn compares_by_ends(
  tenures: Tenures,
  staff: Directory,
  person: PersonId,
  address: Address,
  end: Date,
  today: Date,
) {
  require are_tenures(tenures, staff, today), tenures.find(person, address) == end
  claim end <= today
  claim any record in staff.records { record.person == person and still_has(record, address, end) }
  claim every other: PersonId {
    outlasts(other, person, address, staff.records, today)
      == (tenures.find(other, address) is some(later) and later > end)
  }
}

pub fn Tenures.new(staff: Directory, today: Date) -> Tenures {
  claim are_tenures(result, staff, today)

  var ends = Map<(PersonId, Address), Date>(), last_days = Map<PersonId, Date>()
  for at, record in staff.records {
    invariant every person, day in last_days { is_here_until(day, person, staff.records, today) }
    invariant runs_to_each(ends, staff.records, today)
    invariant every earlier in staff.records[..at] {
      every email in earlier.emails { covers(ends, earlier.person, email, staff.records, today) }
    }

    last_day =
      last_days.get_or_insert_by(record.person, () => last_day_so_far(staff, record, today))
    prove is_here_until(last_day, record.person, staff.records, today)
    for n, email in record.emails {
      invariant runs_to_each(ends, staff.records, today)
      invariant every earlier in staff.records[..at] {
        every one in earlier.emails { covers(ends, earlier.person, one, staff.records, today) }
      }

      invariant every one in record.emails[..n] {
        covers(ends, record.person, one, staff.records, today)
      }

      end = min(email.until else today, last_day)
      prove every day: Date {
        if day <= end {
          runs_to(day, record.person, email.address, staff.records, today)
        }
      }

      edit latest = ends.get_or_insert((record.person, email.address), end)
      latest = max(latest, end)
    }
  }

  Tenures { ends }
}

// No end is too late.
spec fn runs_to_each(ends: Map<(PersonId, Address), Date>, records: [Record], today: Date) -> Bool {
  every key, end in ends {
    every day: Date {
      if day <= end { runs_to(day, key.0, key.1, records, today) }
    }
  }
}

// The person's end isn't too early for this entry of theirs.
spec fn covers(
  ends: Map<(PersonId, Address), Date>,
  person: PersonId,
  email: Email,
  records: [Record],
  today: Date,
) -> Bool {
  ends.get((person, email.address)) is some(end) and every day: Date {
    if day <= today
        and not is_leaver(person, records, day)
        and not (email.until is some(until) and until < day) {
      day <= end
    }
  }
}

spec fn is_here_until(last_day: Date, person: PersonId, records: [Record], today: Date) -> Bool {
  every day: Date {
    (day <= last_day) == (day <= today and not is_leaver(person, records, day))
  }
}

// Returns today for someone who hasn't left.
fn last_day_so_far(staff: Directory, record: Record, today: Date) -> Date {
  proved require staff.records.has(record)
  claim is_here_until(result, record.person, staff.records, today)

  if staff.standing(record.person, today) is :left(last_day) { last_day } else { today }
}
