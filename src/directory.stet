// The staff directory: who is or was employed, and how to find their records.
import json { Json }
import time { Date }
import unicode

// These are compared without regard to case or to spaces around them. A blank one is none, so that
// two blanks never match.
pub type EmployeeNumber = distinct Text
pub type Address = distinct Text
pub type NameKey = distinct Text

pub fn EmployeeNumber.read(text: Str) -> EmployeeNumber? {
  EmployeeNumber(unicode.upper(unicode.name_key(try nonblank(text))))
}

pub fn Address.read(text: Str) -> Address? { Address(unicode.name_key(try nonblank(text))) }
pub fn NameKey.read(text: Str) -> NameKey? { NameKey(unicode.name_key(try nonblank(text))) }

fn nonblank(text: Str) -> Str? {
  trimmed = unicode.trim(text)
  if trimmed.is_empty() { none } else { trimmed }
}

// `end` is the last day of work.
pub data Employment is Json { start: Date, end: Date? }

// An employment that hasn't begun is open too, so that someone who is due back isn't a leaver.
pub fn Employment.is_open(self, today: Date) -> Bool { not (@end is some(end) and end < today) }

// This is what a rehire looks like when the start date was updated and the old end date was left,
// so such an end can't be trusted.
pub fn Employment.is_backward(self) -> Bool { @end is some(end) and end < @start }

// `until` is the last day that a past address was the person's.
pub data Email { address: Address, until: Date? }

pub fn Email.lasts_to(self, day: Date) -> Bool { not (@until is some(until) and until < day) }

// Records with the same employee number are one person. A record with none is a person by itself.
pub type PersonId = numbered(EmployeeNumber) | unnumbered(record_id: Text)

// A record can be large, and the findings of thousands of accounts can mention it. So it's shared,
// and never copied.
pub type Record = Frozen<Details>

pub data Details {
  person: PersonId,
  name: Text,
  name_key: NameKey?,
  emails: List<Email>,
  employments: List<Employment>,
}

fn Details.has_left(self, today: Date) -> Bool {
  not @employments.is_empty()
    and @employments.all(job => not job.is_open(today) and not job.is_backward())
}

// What records can be looked up by.
pub type Key = person(PersonId) | address(Address) | name(NameKey)

pub spec fn has_key(record: Record, key: Key) -> Bool {
  match key {
    :person(id) => record.person == id
    :address(address) => any email in record.emails { email.address == address }
    :name(name) => record.name_key == name
  }
}

fn keys_of(record: Record) -> Set<Key> {
  claim every key: Key { result.has(key) == has_key(record, key) }

  var keys = Set<Key>()
  keys.add(:person(record.person))
  if record.name_key is some(name) { keys.add(:name(name)) }
  for email in record.emails { keys.add(:address(email.address)) }
  keys
}

pub type Directory {
  pub readonly records: List<Record>,
  pub readonly is_complete: Bool,
  positions: Map<Key, List<Size>>,
}
  // The index finds every record that has a key, and no other.
  claim every key, found in @positions {
    every at in found { at < @records.size and has_key(@records[at], key) }
  }
  claim every at, record in @records {
    every key: Key {
      if has_key(record, key) { @positions.get(key) is some(found) and found.has(at) }
    }
  }

pub fn Directory.new(records: [Record], is_complete: Bool) -> Directory {
  claim result.records == records and result.is_complete == is_complete

  var positions = Map<Key, List<Size>>()
  for at, record in records {
    for key in keys_of(record) { positions.get_or_insert(key, []).push(at) }
  }

  Directory { records: copy records, is_complete, positions }
}

pub fn Directory.find(self, key: Key) -> List<Record> {
  claim every record in result { @records.has(record) and has_key(record, key) }
  claim every record in @records {
    if has_key(record, key) { result.has(record) }
  }

  found = @positions.get(key) else return []
  found.map(at => @records[at])
}

// Like `find(key).any(passes)`, but makes no list.
pub fn Directory.has_record(self, key: Key, passes: fn(Record) -> Bool) -> Bool {
  found = @positions.get(key) else return false
  found.any(at => passes(@records[at]))
}

// Like `find(key).first_where(passes)`, but makes no list.
pub fn Directory.first_record(self, key: Key, passes: fn(Record) -> Bool) -> Record? {
  found = try @positions.get(key)
  @records[try found.first_where(at => passes(@records[at]))]
}

// Returns the first few records that have the key, and how many have it.
pub fn Directory.sample(self, key: Key, limit: Size) -> (List<Record>, Size) {
  found = @positions.get(key) else return ([], 0)
  (found.first_items(limit).map(at => @records[at]), found.size)
}

// Current employment, as the claims define it: one with no last day, or whose last day isn't past.
pub spec fn is_current(job: Employment, today: Date) -> Bool {
  job.end is none or (job.end is some(end) and end >= today)
}

pub spec fn works_here(record: Record, today: Date) -> Bool {
  any job in record.employments { is_current(job, today) }
}

// Each of the person's records has employments, and each of those began and is over.
pub spec fn is_leaver(person: PersonId, records: [Record], today: Date) -> Bool {
  every record in records {
    if record.person == person {
      record.employments.size > 0
        and every job in record.employments { job.end is some(end) and job.start <= end < today }
    }
  }
}

// One of the person's employments ended on this day, and none ended later.
pub spec fn is_last_day_of(person: PersonId, day: Date, records: [Record]) -> Bool {
  (any record in records {
    record.person == person and any job in record.employments { job.end == day }
  })
    and every record in records {
      if record.person == person {
        every job in record.employments { not (job.end is some(end) and end > day) }
      }
    }
}

// One of the person's current employments starts on this day, and none of those starts earlier.
pub spec fn is_employed_since(person: PersonId, day: Date, records: [Record], today: Date) -> Bool {
  (any record in records {
    record.person == person
      and any job in record.employments { is_current(job, today) and job.start == day }
  })
    and every record in records {
      if record.person == person {
        every job in record.employments { not (is_current(job, today) and job.start < day) }
      }
    }
}

// `:employed` has the start of the open employment, and `:left` has the last day of work.
pub type Standing = employed(since: Date) | left(last_day: Date) | unknown

// Judges a person by all of their records together.
pub fn Directory.standing(self, person: PersonId, today: Date) -> Standing {
  claim (result is :employed(_))
    == any record in @records { record.person == person and works_here(record, today) }
  claim if result is :employed(since) { is_employed_since(person, since, @records, today) }
  claim if result is :left(last_day) { is_last_day_of(person, last_day, @records) }
  claim if any record in @records { record.person == person } {
    (result is :left(_)) == is_leaver(person, @records, today)
  }

  records = @find(:person(person))
  jobs = records.flat_map(record => record.employments)

  // These are just the person's employments. Saying so keeps the proofs quick.
  prove every job in jobs {
    any record in @records { record.person == person and record.employments.has(job) }
  }

  prove every record in @records {
    if record.person == person {
      every job in record.employments { jobs.has(job) }
    }
  }

  if jobs.filter(job => job.is_open(today)).map(job => job.start).min() is some(since) {
    prove any job in jobs { is_current(job, today) and job.start == since }
    return :employed(since)
  }

  if records.all(record => record.has_left(today))
      and jobs.filter_map(job => job.end).max() is some(last_day) {
    return :left(last_day)
  }

  :unknown
}
