// Short ways to write the people and accounts that tests need.
import time { Date }
import ./accounts { Account, Clues, Policy }
import ./directory {
  Address, Details, Directory, Email, EmployeeNumber, Employment, NameKey, PersonId, Record,
}

pub fn day(text: Str) -> Date { Date.parse(text) else panic("a test has a bad date") }
pub fn today() -> Date { day("2027-03-01") }
pub fn policy() -> Policy { Policy { today: today(), idle_days: 90 } }

pub fn numbered(number: Str) -> PersonId {
  :numbered(EmployeeNumber.read(number) else panic("a test has a blank number"))
}

pub fn address(text: Str) -> Address { Address.read(text) else panic("a test has a blank address") }

// An email is "ann@x", or "ann@x 2020-06-30" for a past one. A job is "2015-01-01..2020-06-30", or
// "2015-01-01.." if it has no end.
pub fn record(number: Str, name: Str, emails: [Str], jobs: [Str]) -> Record {
  Frozen.of(Details {
    person: numbered(number),
    name,
    name_key: NameKey.read(name),
    emails: emails.map(email => {
      (text, until) = email.cut(' ')
      Email { address: address(text), until: until.map(date => day(date)) }
    }),
    employments: jobs.map(job => Employment { start: day(job[..10]), end: Date.parse(job[12..]) }),
  })
}

pub fn complete(records: [Record]) -> Directory { Directory.new(records, is_complete: true) }

// An account that costs 10 a month, was made in 2016 and was used yesterday.
pub fn account(id: Str, number: Str = "", email: Str = "", name: Str = "Someone") -> Account {
  created = day("2016-01-01")
  Account {
    id,
    name,
    email,
    kind: :person,
    clues: Clues {
      number: EmployeeNumber.read(number),
      address: Address.read(email),
      since: created,
    },
    created,
    last_used: day("2027-02-28"),
    is_suspended: false,
    monthly_cost: 10,
  }
}

pub fn given_to(number: Str, base: Account) -> Account {
  Account { ..base, decided_owner: EmployeeNumber.read(number) }
}
