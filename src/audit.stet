// Puts each account in one category, and says what removing it could save. rules.stet and
// safeguards.stet define the terms in its claims.
import time { Date }
import ./accounts { Account, Cost, Kind, Policy }
import ./directory { Directory, PersonId }
import ./ownership { Ownership }
import ./roster { Roster }
import ./rules { are_one_persons, follows_its_clues, follows_the_rules, is_as_good_to_keep }
import ./safeguards {
  does_no_harm, is_duplicate_only_if_sure, is_not_harmed_by_its_clues, leaves_an_account,
  may_be_another_holders,
}

// In the order of the report. Only a hold makes an account `held`, once the audit is done.
pub type Category =
  | departed
  | ownerless
  | duplicate
  | unused
  | unsponsored_robot
  | needs_review
  | held
  | sponsored_robot
  | keep
  | closed

// A duplicate's `kept` is the position of the account that its person keeps.
pub data Finding {
  account: Account,
  ownership: Ownership,
  category: Category,
  saving: Cost,
  kept: Size? = none,
}

pub fn audit(accounts: [Account], staff: Directory, policy: Policy) -> List<Finding> {
  claim result.size == accounts.size
  claim every at, finding in result { finding.account == accounts[at] }
  claim every finding in result { follows_the_rules(finding, staff, policy) }
  claim every finding in result { does_no_harm(finding, staff, policy) }
  claim every finding in result { leaves_an_account(finding, result) }
  claim every finding in result { is_duplicate_only_if_sure(finding, result, staff) }

  // Nobody is told to give up an account for one whose address puts it in doubt, unless it's been
  // decided that it's theirs.
  claim every finding in result {
    if finding.category is :duplicate and finding.kept is some(at) {
      at < accounts.size
        and (accounts[at].decided_owner is not none
          or not may_be_another_holders(accounts[at], staff, policy.today))
    }
  }

  // Beside the account that an employee keeps, each of their others is a duplicate, and no better.
  claim every at, kept in result {
    every other_at, other in result {
      if at != other_at
          and are_one_persons(kept, other, staff)
          and kept.category is not :duplicate {
        other.category is :duplicate
          and other.kept == at
          and is_as_good_to_keep(kept, other, policy)
      }
    }
  }

  findings = assess_each(accounts, staff, policy)
  keepers = choose_keepers(findings, staff)
  List.filled_by(findings.size, at => mark_if_duplicate(findings[at], at, keepers, staff))
}

// Returns the current employee whose own open account this surely is, if it's one. An address is
// only sure with the whole directory, since the rest may give it to someone else too.
fn Finding.employee(self, staff: Directory) -> PersonId? {
  if @account.kind is :robot or @category is :closed { return none }
  has_a_number = @account.decided_owner is not none or @account.clues.number is not none
  if not staff.is_complete and not has_a_number { return none }
  if @ownership is :employed(owner, _) { owner.id } else { none }
}

fn mark_if_duplicate(
  finding: Finding,
  at: Size,
  keepers: Map<PersonId, Size>,
  staff: Directory,
) -> Finding {
  person = finding.employee(staff) else return finding
  kept = keepers.get(person) else panic("each employee keeps an account")
  if kept == at { return finding }
  Finding { ..finding, category: :duplicate, saving: finding.account.monthly_cost, kept }
}

// Returns the position of the one account that each employee should keep.
fn choose_keepers(findings: [Finding], staff: Directory) -> Map<PersonId, Size> {
  claim every person, at in result {
    at < findings.size and findings[at].employee(staff) == person
  }

  claim every finding in findings {
    if finding.employee(staff) is some(person) {
      result.get(person) is some(kept)
        and kept < findings.size
        and not is_better_to_keep(finding, findings[kept])
    }
  }

  var keepers = Map<PersonId, Size>()
  for at, finding in findings {
    person = finding.employee(staff) else continue
    edit kept = keepers.get_or_insert(person, at)
    if is_better_to_keep(finding, findings[kept]) { kept = at }
  }

  keepers
}

// A paid place that's in use comes first, so that a free guest account can't displace it. The id
// breaks a tie, so that the order of the list doesn't matter.
fn is_better_to_keep(one: Finding, other: Finding) -> Bool {
  if merit(one) != merit(other) { return merit(one) > merit(other) }
  one.account.id < other.account.id
}

fn merit(finding: Finding) -> (Bool, Bool, Bool, Int) {
  account = finding.account
  (
    finding.category is :keep and account.monthly_cost > 0,
    not account.is_suspended,
    account.last_used is not none,
    (account.last_used else account.created).day_number(),
  )
}

fn assess_each(accounts: [Account], staff: Directory, policy: Policy) -> List<Finding> {
  // These, and the claims on `assess`, are steps in the proof of those on `audit`.
  claim result.size == accounts.size
  claim every at, finding in result {
    finding.account == accounts[at]
      and finding.category is not :duplicate
      and follows_the_rules(finding, staff, policy)
      and does_no_harm(finding, staff, policy)
  }

  roster = Roster(staff, policy.today)
  var findings = List<Finding>()
  for account in accounts { findings.push(assess(account, roster, policy.idle_days)) }
  findings
}

fn assess(account: Account, roster: Roster, idle_days: Int) -> Finding {
  spec policy = Policy { today: roster.today, idle_days }
  claim result.account == account and result.category is not :duplicate
  claim follows_the_rules(result, roster.staff, policy)
  claim does_no_harm(result, roster.staff, policy)

  owned = ownership.judge(roster, account, idle_days)
  is_wasted = account.monthly_cost > 0 and is_idle(account, owned, roster, idle_days)
  category = if account.is_closed() {
    Category.closed
  } else {
    category_of(account.kind, owned, is_wasted)
  }

  saving: Cost = match category {
    :departed | :ownerless | :duplicate | :unused => account.monthly_cost
    // A robot that's still working needs a new sponsor, and removing it would break something.
    :unsponsored_robot => if is_wasted { account.monthly_cost } else { 0 }
    :needs_review | :held | :sponsored_robot | :keep | :closed => 0
  }

  finding = Finding { account, ownership: owned, category, saving }

  // Taking the accounts with no decided owner first keeps the proof quick.
  prove if account.decided_owner is none { follows_its_clues(finding, roster.staff, policy) }

  // Without this one too, the proof needs a much longer search.
  prove if account.decided_owner is none {
    is_not_harmed_by_its_clues(finding, roster.staff, policy.today)
  }

  finding
}

table category_of(kind: Kind, owned: Ownership, is_wasted: Bool) -> Category {
  _       | :in_doubt(_)           | _     => :needs_review
  :person | :left(_, _)            | _     => :departed
  :person | :nobody                | _     => :ownerless
  :robot  | :left(_, _) or :nobody | _     => :unsponsored_robot
  _       | :employed(_, _)        | true  => :unused
  :person | :employed(_, _)        | false => :keep
  :robot  | :employed(_, _)        | false => :sponsored_robot
}

// The idle days can't begin before the account was made, or before its person started or came back.
fn is_idle(account: Account, owned: Ownership, roster: Roster, idle_days: Int) -> Bool {
  var latest = account.last_active()
  if account.kind is :person and owned is :employed(_, since) { latest = max(latest, since) }
  account.is_suspended or roster.days_since(latest) > idle_days
}
