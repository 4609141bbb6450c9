// The directory as it stands on the report's date, with what's worked out from it once for all of
// the accounts.
import time { Date }
import ./directory { Directory, Key, PersonId, Record, Standing, has_key, is_leaver }
import ./tenures { Tenures, are_tenures }

// `stayers` is there so that the search for a rehire doesn't pass over every leaver with the name.
// Where leavers' names are erased, that would be all of them.
pub type Roster {
  pub readonly staff: read Directory,
  pub readonly today: Date,
  pub readonly tenures: Tenures,
  stayers: Directory,
}
  claim are_tenures(@tenures, @staff, @today)
  claim are_stayers(@stayers, @staff, @today)

pub fn Roster.new(staff: Directory, today: Date) -> Roster {
  claim identical(result.staff, staff) and result.today == today

  Roster { staff, today, tenures: Tenures(staff, today), stayers: without_leavers(staff, today) }
}

pub fn Roster.standing(self, person: PersonId) -> Standing { @staff.standing(person, @today) }

// A day that's still to come gives a negative number.
pub fn Roster.days_since(self, day: Date) -> Int { time.days_between(day, @today) }

// Like `staff.find`, but leaves out everyone who has left.
pub fn Roster.find_stayers(self, key: Key) -> List<Record> {
  claim every record in result {
    @staff.records.has(record)
      and has_key(record, key)
      and not is_leaver(record.person, @staff.records, @today)
  }

  claim every record in @staff.records {
    if has_key(record, key) and not is_leaver(record.person, @staff.records, @today) {
      result.has(record)
    }
  }

  @stayers.find(key)
}

// `stayers` has the records of everyone in `staff` who hasn't left, and no others.
spec fn are_stayers(stayers: Directory, staff: Directory, today: Date) -> Bool {
  (every record in stayers.records {
    staff.records.has(record) and not is_leaver(record.person, staff.records, today)
  })
    and every record in staff.records {
      is_leaver(record.person, staff.records, today) or stayers.records.has(record)
    }
}

fn without_leavers(staff: Directory, today: Date) -> Directory {
  claim are_stayers(result, staff, today)

  var has_left = Map<PersonId, Bool>(), kept = List<Record>()
  for record in staff.records {
    invariant every person, left in has_left { left == is_leaver(person, staff.records, today) }
    invariant every one in kept {
      staff.records.has(one) and not is_leaver(one.person, staff.records, today)
    }

    left = has_left.get_or_insert_by(
      record.person,
      () => staff.standing(record.person, today) is :left(_),
    )
    if not left { kept.push(record) }
  }

  Directory.new(kept, staff.is_complete)
}
