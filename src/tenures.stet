// When each person's time with each of their addresses ended.
import time { Date }
import ./directory { Address, Directory, PersonId, Record, is_leaver }

// A person's time with an address ends when they give it up or, if they've left, on their last day,
// whichever is earlier. One that hasn't ended runs to today.
pub type Tenures { ends: Map<(PersonId, Address), Date> }

// Returns none if they've never had the address.
pub fn Tenures.find(self, person: PersonId, address: Address) -> Date? {
  @ends.get((person, address))
}

pub fn Tenures.end(self, person: PersonId, address: Address) -> Date {
  @find(person, address) else panic("they've had the address")
}

pub spec fn still_has(record: Record, address: Address, day: Date) -> Bool {
  any email in record.emails {
    address == email.address and not (email.until is some(until) and until < day)
  }
}

// The person's time with the address runs at least to this day.
pub spec fn runs_to(
  day: Date,
  person: PersonId,
  address: Address,
  records: [Record],
  today: Date,
) -> Bool {
  day <= today
    and not is_leaver(person, records, day)
    and any record in records { record.person == person and still_has(record, address, day) }
}

// The other's time with the address has ended, and this person's ended later or hasn't.
pub spec fn outlasts(
  person: PersonId,
  other: PersonId,
  address: Address,
  records: [Record],
  today: Date,
) -> Bool {
  any day: Date {
    runs_to(day, person, address, records, today)
      and not runs_to(day, other, address, records, today)
  }
}

pub spec fn are_tenures(tenures: Tenures, staff: Directory, today: Date) -> Bool {
  every person: PersonId {
    every address: Address {
      every day: Date {
        runs_to(day, person, address, staff.records, today)
          == (tenures.find(person, address) is some(end) and day <= end)
      }
    }
  }
}

pub fn Tenures.new(staff: Directory, today: Date) -> Tenures {
  claim are_tenures(result, staff, today)

  var ends = Map<(PersonId, Address), Date>(), last_days = Map<PersonId, Date>()
  for record in staff.records {
    last_day = last_days.get_or_insert_by(
      record.person,
      () => if staff.standing(record.person, today) is :left(day) { day } else { today },
    )
    for email in record.emails {
      end = min(email.until else today, last_day)
      edit latest = ends.get_or_insert((record.person, email.address), end)
      latest = max(latest, end)
    }
  }

  Tenures { ends }
}
