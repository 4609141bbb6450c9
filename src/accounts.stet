// An account in the application.
import time { Date }
import ./directory { EmployeeNumber }
import ./linking { Clues }

pub type Money = Decimal(2)

// The upper limit is only there to keep totals from overflowing.
pub type Cost = Money where 0 <= it <= 1_000_000_000

pub type Kind = person | robot

// `email` is as the application spells it, for the report. A robot's `clues` are about its sponsor.
// `last_used` is none if it never was. `decided_owner` is the administrator's word on whose it is,
// or who sponsors it, and overrides the clues.
pub data Account {
  id: Text,
  name: Text,
  email: Text,
  kind: Kind,
  clues: Clues,
  created: Date,
  last_used: Date?,
  is_suspended: Bool,
  monthly_cost: Cost,
  decided_owner: EmployeeNumber? = none,
}

pub fn Account.is_closed(self) -> Bool { @is_suspended and @monthly_cost == 0 }
