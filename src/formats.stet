// Turns the two services' JSON into people and accounts.
import json { Json }
import time { Date }
import ./accounts { Account, Clues, Cost, Kind }
import ./directory {
  Address, Details, Directory, Email, EmployeeNumber, Employment, NameKey, Record,
}
import ./listing { Entry, Listing }

// `position` counts from 1, and identifies an entry that has no id.
pub data Unreadable { id: Text?, position: Int, problem: Text }

pub fn Unreadable.label(self) -> Text { @id else "entry {@position}" }

data PersonJson is Json {
  id: Text,
  employee_number: Text?,
  name: Text,
  emails: List<EmailJson>,
  employments: List<Employment>,
}

data EmailJson is Json { address: Text, until: Date? }

data AccountJson is Json {
  id: Text,
  name: Text?,
  email: Text?,
  employee_number: Text?,
  kind: Kind?,
  sponsor: SponsorJson?,
  created: Date,
  last_used: Date?,
  suspended: Bool?,
  monthly_cost: Cost,
}

data SponsorJson is Json { employee_number: Text?, email: Text?, since: Date? }

// An empty directory isn't believed, since that's what a client without permission often sees.
pub fn read_directory(people: Listing) -> (Directory, List<Unreadable>) {
  claim result.0.is_complete
    == (people.gap is none and result.0.records.size == people.entries.size > 0)

  (records, unreadable) =
    decode_each(people.entries, value => record_of(value.decode<PersonJson>()))
  is_complete = people.gap is none and unreadable.is_empty() and not records.is_empty()
  (Directory.new(records, is_complete), unreadable)
}

pub fn read_accounts(listed: Listing) -> (List<Account>, List<Unreadable>) {
  claim result.0.size + result.1.size == listed.entries.size

  decode_each(listed.entries, value => account_of(value.decode<AccountJson>()))
}

fn decode_each<T: Owned>(
  entries: [Entry],
  decode: fn(json.RawJson) -> T fails json.Error,
) -> (List<T>, List<Unreadable>) {
  var values = List<T>(), unreadable = List<Unreadable>()
  for at, entry in entries {
    invariant values.size + unreadable.size == at

    value = decode(entry.value) catch e {
      unreadable.push(Unreadable { id: entry.id, position: at + 1, problem: "{e}" })
      continue
    }

    values.push(value)
  }

  (values, unreadable)
}

fn record_of(person: PersonJson) -> Record {
  number = EmployeeNumber.read(person.employee_number else "")
  Frozen.of(Details {
    person: if number is some(known) { :numbered(known) } else { :unnumbered(person.id) },
    name: person.name,
    name_key: NameKey.read(person.name),
    emails: person.emails.filter_map(email => Email {
      address: try Address.read(email.address),
      until: email.until,
    }),
    employments: person.employments,
  })
}

fn account_of(account: AccountJson) -> Account {
  kind = account.kind else :person
  Account {
    id: account.id,
    name: account.name else "",
    email: account.email else "",
    kind,
    clues: match kind {
      :person => clues_of(account.employee_number, account.email, account.created)
      :robot => {
        sponsor = account.sponsor
          else SponsorJson { employee_number: none, email: none, since: none }
        clues_of(sponsor.employee_number, sponsor.email, sponsor.since else account.created)
      }
    },
    created: account.created,
    last_used: account.last_used,
    is_suspended: account.suspended else false,
    monthly_cost: account.monthly_cost,
  }
}

fn clues_of(number: Str?, email: Str?, since: Date) -> Clues {
  Clues { number: EmployeeNumber.read(number else ""), address: Address.read(email else ""), since }
}
