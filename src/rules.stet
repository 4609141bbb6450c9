// The exact rules for each account's category and saving. `audit` claims these, and the safeguards
// in safeguards.stet. They're only for the prover, and share no code with what they check.
import time { Date }
import ./accounts { Account, Policy, is_in_use_after, is_live, is_recent, is_suspended_and_free }
import ./addresses { suggests_a_handover }
import ./audit { Finding }
import ./directory {
  Directory, EmployeeNumber, PersonId, is_employed_since, is_last_day_of, is_leaver, works_here,
}
import ./leavers { bears_a_holders_name, suggests_an_employee }
import ./ownership { matches_nobody, shows_a_leaver, shows_an_employee }

pub spec fn follows_the_rules(finding: Finding, staff: Directory, policy: Policy) -> Bool {
  (finding.category is :closed) == is_suspended_and_free(finding.account)
    and finding.category is not :held
    and finds_an_unused_place(finding, policy)
    and saves_what_it_should(finding, policy)
    and match finding.account.decided_owner {
      some(number) => follows_its_decision(finding, :numbered(number), staff, policy)
      none => follows_its_clues(finding, staff, policy)
    }
}

// ## Every account

// Unless it's closed or a duplicate, an employee's account or robot is unused if it's wasted, and
// otherwise it stays. Nobody else's is in these categories.
spec fn finds_an_unused_place(finding: Finding, policy: Policy) -> Bool {
  if finding.ownership is not :employed(_, _) {
    return finding.category is not :unused | :keep | :sponsored_robot | :duplicate
  }

  match finding.category {
    :closed => true
    :duplicate => finding.account.kind is :person
    :unused => is_wasted_place(finding, policy)
    :keep => finding.account.kind is :person and not is_wasted_place(finding, policy)
    :sponsored_robot => finding.account.kind is :robot and not is_wasted_place(finding, policy)
    :departed | :ownerless | :unsponsored_robot | :needs_review | :held => false
  }
}

// It's paid for. It's also suspended, or else it wasn't made or used lately, and its person didn't
// start lately.
spec fn is_wasted_place(finding: Finding, policy: Policy) -> Bool {
  account = finding.account
  is_active = is_recent(account.created, policy)
    or (account.last_used is some(used) and is_recent(used, policy))
    or (account.kind is :person
      and finding.ownership is :employed(_, since)
      and is_recent(since, policy))
  account.monthly_cost > 0 and (account.is_suspended or not is_active)
}

// An account to remove saves its whole cost. An unsponsored robot is only one if it's wasted.
spec fn saves_what_it_should(finding: Finding, policy: Policy) -> Bool {
  can_go = finding.category is :departed | :ownerless | :duplicate | :unused
    or (finding.category is :unsponsored_robot and is_wasted_place(finding, policy))
  if can_go { finding.saving == finding.account.monthly_cost } else { finding.saving == 0 }
}

// ## An account whose owner hasn't been decided

pub spec fn follows_its_clues(finding: Finding, staff: Directory, policy: Policy) -> Bool {
  lists_a_leaver_unless_held_back(finding, staff, policy)
    and is_departed_only_if_shown(finding, staff, policy.today)
    and finds_an_unsponsored_robot(finding, staff, policy.today)
    and finds_an_ownerless_account(finding, staff, policy)
    and finds_an_employee(finding, staff, policy.today)
}

// Once the directory shows that a person has left, only its recent use or its name keeps their open
// account from being departed, with its whole cost as the saving.
spec fn lists_a_leaver_unless_held_back(
  finding: Finding,
  staff: Directory,
  policy: Policy,
) -> Bool {
  account = finding.account
  if account.kind is :robot or is_suspended_and_free(account) { return true }
  every person: PersonId {
    every last_day: Date {
      if shows_a_leaver(staff, person, last_day, account.clues, account.last_used, policy.today) {
        if is_in_use_after(account, last_day, policy)
            or bears_a_holders_name(account, staff, policy.today) {
          finding.category is :needs_review
        } else {
          finding.category is :departed and finding.saving == account.monthly_cost
        }
      }
    }
  }
}

// No other account is departed.
spec fn is_departed_only_if_shown(finding: Finding, staff: Directory, today: Date) -> Bool {
  if finding.category is not :departed { return true }
  account = finding.account
  account.kind is :person
    and finding.ownership is :left(leaver, last_day)
    and shows_a_leaver(staff, leaver.id, last_day, account.clues, account.last_used, today)
}

// A robot is unsponsored just when it's open, and its sponsor has left or is nobody.
spec fn finds_an_unsponsored_robot(finding: Finding, staff: Directory, today: Date) -> Bool {
  account = finding.account
  sponsor_has_left = any person: PersonId {
    any last_day: Date {
      shows_a_leaver(staff, person, last_day, account.clues, account.last_used, today)
    }
  }

  (finding.category is :unsponsored_robot)
    == (account.kind is :robot
      and not is_suspended_and_free(account)
      and (sponsor_has_left or matches_nobody(account, staff)))
}

// A person's open account that matches nobody needs review if it's live. Otherwise it's ownerless,
// with its whole cost as the saving.
spec fn finds_an_ownerless_account(finding: Finding, staff: Directory, policy: Policy) -> Bool {
  account = finding.account
  if account.kind is :robot
      or is_suspended_and_free(account)
      or not matches_nobody(account, staff) {
    return finding.category is not :ownerless
  }

  if is_live(account, policy) {
    finding.category is :needs_review
  } else {
    finding.category is :ownerless and finding.saving == account.monthly_cost
  }
}

// An account is an employee's just when the directory shows that, unless it may have passed on with
// its address. The rules on unused places and duplicates rest on this one.
spec fn finds_an_employee(finding: Finding, staff: Directory, today: Date) -> Bool {
  clues = finding.account.clues
  if finding.ownership is :employed(owner, since) {
    shows_an_employee(staff, owner.id, clues, today)
      and is_employed_since(owner.id, since, staff.records, today)
      and not suggests_a_handover(finding.account, owner.id, staff, today)
  } else {
    every person: PersonId {
      if shows_an_employee(staff, person, clues, today) {
        suggests_a_handover(finding.account, person, staff, today)
          and finding.category is :needs_review
      }
    }
  }
}

// ## An account with a decided owner

// An account is its decided owner's if they work here. If they've left, it's departed or
// unsponsored, unless the directory is incomplete or an employee may have it. Any other open one
// needs review.
spec fn follows_its_decision(
  finding: Finding,
  person: PersonId,
  staff: Directory,
  policy: Policy,
) -> Bool {
  account = finding.account
  today = policy.today
  if any record in staff.records { record.person == person and works_here(record, today) } {
    return finding.ownership is :employed(owner, since)
      and owner.id == person
      and is_employed_since(person, since, staff.records, today)
  }

  if is_suspended_and_free(account) { return true }
  has_left = (any record in staff.records { record.person == person })
    and is_leaver(person, staff.records, today)
  if not has_left or not staff.is_complete { return finding.category is :needs_review }
  if account.kind is :robot { return finding.category is :unsponsored_robot }

  (:left(leaver, last_day) | :in_doubt(:may_not_have_left(leaver, last_day, _))) =
    finding.ownership else return false
  is_in_doubt =
    is_in_use_after(account, last_day, policy) or suggests_an_employee(account.clues, staff, today)
  leaver.id == person
    and is_last_day_of(person, last_day, staff.records)
    and if is_in_doubt { finding.category is :needs_review } else { finding.category is :departed }
}

// ## Duplicates

// Both are open accounts of one employee's own, as the whole directory or their numbers show.
pub spec fn are_one_persons(one: Finding, other: Finding, staff: Directory) -> Bool {
  (staff.is_complete
      or (number_of(one.account) is not none and number_of(other.account) is not none))
    and one.account.kind is :person
    and other.account.kind is :person
    and one.category is not :closed
    and other.category is not :closed
    and one.ownership is :employed(owner, _)
    and other.ownership is :employed(other_owner, _)
    and owner.id == other_owner.id
}

// A decided owner counts as the account's number, in place of its own.
pub spec fn number_of(account: Account) -> EmployeeNumber? {
  account.decided_owner else account.clues.number
}

// The one to keep is a paid one that isn't wasted, then one that isn't suspended, then the one used
// last, or made last if neither was used, and then the lowest id.
pub spec fn is_as_good_to_keep(kept: Finding, other: Finding, policy: Policy) -> Bool {
  mine = kept.account
  theirs = other.account
  is_in_use = mine.monthly_cost > 0 and not is_wasted_place(kept, policy)
  if is_in_use != (theirs.monthly_cost > 0 and not is_wasted_place(other, policy)) {
    return is_in_use
  }

  if mine.is_suspended != theirs.is_suspended { return theirs.is_suspended }
  days_later = match (mine.last_used, theirs.last_used) {
    (some(used), some(other_used)) => used.day_number() - other_used.day_number()
    (some(_), none) => return true
    (none, some(_)) => return false
    (none, none) => mine.created.day_number() - theirs.created.day_number()
  }

  days_later > 0 or (days_later == 0 and mine.id <= theirs.id)
}
