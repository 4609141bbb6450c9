// An account in the application.
import time { Date }
import ./directory { Address, EmployeeNumber }

pub type Money = Decimal(2)

// The upper limit is only there to keep totals from overflowing.
pub type Cost = Money where 0 <= it <= 1_000_000_000

pub type Kind = person | robot

// What an account says about its person. There's deliberately no name here. `since` is the day that
// the account became theirs.
pub data Clues { number: EmployeeNumber?, address: Address?, since: Date }

// `email` is as the application spells it, for the report. A robot's `clues` are about its sponsor.
// `last_used` is none if it never was. `decided_owner` is the administrator's word on whose it is,
// or who sponsors it, and overrides the clues.
pub data Account {
  id: Text,
  name: Text,
  email: Text,
  kind: Kind,
  clues: Clues,
  created: Date,
  last_used: Date?,
  is_suspended: Bool,
  monthly_cost: Cost,
  decided_owner: EmployeeNumber? = none,
}

pub fn Account.is_closed(self) -> Bool { @is_suspended and @monthly_cost == 0 }

// Most of the doubts about whose an account is are only for these.
pub fn Account.is_personal_and_open(self) -> Bool { @kind is :person and not @is_closed() }

pub spec fn is_suspended_and_free(account: Account) -> Bool {
  account.is_suspended and account.monthly_cost == 0
}

// ## Recent use

// An account is idle if it has gone unused for more than `idle_days`.
pub data Policy { today: Date, idle_days: Int }

pub fn Account.last_active(self) -> Date { max(@created, @last_used else @created) }

pub spec fn is_recent(day: Date, policy: Policy) -> Bool {
  policy.today.day_number() - day.day_number() <= policy.idle_days
}

pub spec fn is_live(account: Account, policy: Policy) -> Bool {
  not account.is_suspended
    and (is_recent(account.created, policy)
      or (account.last_used is some(used) and is_recent(used, policy)))
}

pub spec fn is_in_use_after(account: Account, last_day: Date, policy: Policy) -> Bool {
  not account.is_suspended
    and account.last_used is some(used)
    and used > last_day
    and is_recent(used, policy)
}
