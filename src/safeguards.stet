// The audit's must-hold rules from NOTES.md, put plainly. Most of them also follow from the exact
// rules in rules.stet. They stay on purpose: if an exact rule and its code are both changed in a
// way that does harm, one of these still fails.
import time { Date }
import ./accounts { Account, Policy, is_in_use_after, is_live, is_recent, is_suspended_and_free }
import ./addresses { has_an_earlier_holder, suggests_a_handover }
import ./audit { Finding }
import ./directory { Directory, PersonId, is_current, is_last_day_of, works_here }
import ./linking { is_only_fit, points_to }
import ./ownership { shows_an_employee }
import ./rules { number_of }

pub spec fn does_no_harm(finding: Finding, staff: Directory, policy: Policy) -> Bool {
  never_drops_an_employee(finding, staff, policy.today)
    and never_drops_an_account_in_use(finding, policy)
    and never_calls_a_live_account_ownerless(finding, policy)
    and spares_a_working_account(finding, policy)
    and match finding.account.decided_owner {
      some(number) => is_not_harmed_by_its_decision(finding, :numbered(number), staff, policy)
      none => is_not_harmed_by_its_clues(finding, staff, policy.today)
    }
}

pub spec fn is_not_harmed_by_its_clues(finding: Finding, staff: Directory, today: Date) -> Bool {
  is_linked_by_number_or_address(finding, staff)
    and never_takes_a_colleagues_account(finding, staff)
    and never_saves_on_a_reused_address(finding, staff, today)
}

// The person who's listed as departed has no current employment in any of their records, and nor
// has anyone with the account's number.
spec fn never_drops_an_employee(finding: Finding, staff: Directory, today: Date) -> Bool {
  if finding.category is not :departed { return true }
  account = finding.account
  :left(leaver, last_day) = finding.ownership else return false
  staff.is_complete
    and is_last_day_of(leaver.id, last_day, staff.records)
    and every record in staff.records {
      if works_here(record, today) {
        record.person != leaver.id
          and not (account.clues.number is some(number) and record.person == :numbered(number))
      }
    }
}

// Whatever the directory says, somebody depends on an account that's still in use.
spec fn never_drops_an_account_in_use(finding: Finding, policy: Policy) -> Bool {
  if finding.category is not :departed { return true }
  finding.ownership is :left(_, last_day) and not is_in_use_after(finding.account, last_day, policy)
}

// Whatever the directory lacks, somebody is using a live account or is about to.
spec fn never_calls_a_live_account_ownerless(finding: Finding, policy: Policy) -> Bool {
  finding.category is not :ownerless or not is_live(finding.account, policy)
}

// Whatever the directory says, an account that's being used isn't called unused, and nobody is
// offered a saving for removing a robot that's working.
spec fn spares_a_working_account(finding: Finding, policy: Policy) -> Bool {
  account = finding.account
  is_working =
    not account.is_suspended and account.last_used is some(used) and is_recent(used, policy)
  if not is_working { return true }
  finding.category is not :unused and (account.kind is :person or finding.saving == 0)
}

// No decision makes an account ownerless. None makes it departed if the directory is incomplete,
// its owner works here, or it's been used lately and since every employment of theirs ended.
spec fn is_not_harmed_by_its_decision(
  finding: Finding,
  person: PersonId,
  staff: Directory,
  policy: Policy,
) -> Bool {
  if finding.category is not :departed { return finding.category is not :ownerless }
  staff.is_complete
    and (every record in staff.records {
      record.person != person or not works_here(record, policy.today)
    })
    and any record in staff.records {
      record.person == person and any job in record.employments {
        job.end is some(end) and not is_in_use_after(finding.account, end, policy)
      }
    }
}

// A name never links an account to anyone.
spec fn is_linked_by_number_or_address(finding: Finding, staff: Directory) -> Bool {
  if finding.ownership is :employed(owner, _)
      | :left(owner, _)
      | :in_doubt(:may_not_have_left(owner, _, _) | :may_be_handed_over(owner, _)) {
    any record in staff.records {
      record.person == owner.id and points_to(finding.account.clues, record)
    }
  } else {
    true
  }
}

// An account with no number isn't counted as one person's if it was last used on a day when someone
// else worked here and had its address. So it's neither their duplicate nor kept in place of
// theirs.
spec fn never_takes_a_colleagues_account(finding: Finding, staff: Directory) -> Bool {
  account = finding.account
  if account.kind is :robot or account.clues.number is not none { return true }
  if finding.category is not :keep | :unused | :duplicate { return true }
  used = account.last_used else return true
  finding.ownership is :employed(owner, _) and every record in staff.records {
    record.person == owner.id
      or not (any job in record.employments { job.start <= used and is_current(job, used) })
      or every email in record.emails {
        account.clues.address != email.address or (email.until is some(until) and until < used)
      }
  }
}

// If another holder of its address may depend on an account, it's never a saving.
spec fn never_saves_on_a_reused_address(finding: Finding, staff: Directory, today: Date) -> Bool {
  not may_be_another_holders(finding.account, staff, today)
    or (finding.category is :needs_review and finding.saving == 0)
}

// It's open, and one of the four rules in addresses.stet puts it in doubt.
pub spec fn may_be_another_holders(account: Account, staff: Directory, today: Date) -> Bool {
  clues = account.clues
  has_an_earlier_one = clues.number is none
    and clues.address is some(address)
    and any person: PersonId {
      is_only_fit(person, address, clues.since, staff.records)
        and has_an_earlier_holder(person, address, clues.since, staff.records, today)
    }

  may_be_handed_over = any person: PersonId {
    shows_an_employee(staff, person, clues, today)
      and suggests_a_handover(account, person, staff, today)
  }

  not is_suspended_and_free(account) and (has_an_earlier_one or may_be_handed_over)
}

// ## Duplicates

// The person with a duplicate has another account of their own, which is neither a duplicate nor
// closed.
pub spec fn leaves_an_account(finding: Finding, findings: [Finding]) -> Bool {
  if finding.category is not :duplicate { return true }
  finding.kept is some(at)
    and at < findings.size
    and findings[at].category is not :duplicate | :closed
    and findings[at].account.kind is :person
    and finding.ownership is :employed(owner, _)
    and findings[at].ownership is :employed(keeper, _)
    and keeper.id == owner.id
}

// The unread part of a directory may give any address to someone else. So without all of it, a
// duplicate and the account that's kept in its place have the same employee number.
pub spec fn is_duplicate_only_if_sure(
  finding: Finding,
  findings: [Finding],
  staff: Directory,
) -> Bool {
  if finding.category is not :duplicate or staff.is_complete { return true }
  number_of(finding.account) is some(number)
    and finding.kept is some(at)
    and at < findings.size
    and number_of(findings[at].account) == number
}
