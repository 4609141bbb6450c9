// Puts each account in one category, and says what removing it could save.
import time { Date }
import ./accounts { Account, Cost, Kind }
import ./directory {
  Directory, EmployeeNumber, NameKey, PersonId, Record, are_stayers, has_key, is_current,
  is_employed_since, is_last_day_of, is_leaver, works_here,
}
import ./linking {
  Owner, has_an_earlier_holder, has_passed_on, is_only_fit, may_have_changed_hands, points_to,
}
import ./ownership {
  Doubt, Ownership, Sign, shows_a_leaver, shows_an_employee, suggests_an_employee,
}
import ./tenures { Tenures, are_tenures, still_has }

// In the order of the report. Only a hold makes an account `held`, once the audit is done.
pub type Category =
  | departed
  | ownerless
  | duplicate
  | unused
  | unsponsored_robot
  | needs_review
  | held
  | sponsored_robot
  | keep
  | closed

// An account is idle if it has gone unused for more than `idle_days`.
pub data Policy { today: Date, idle_days: Int }

// A duplicate's `kept` is the position of the account that its person keeps.
pub data Finding {
  account: Account,
  ownership: Ownership,
  category: Category,
  saving: Cost,
  kept: Size? = none,
}

// Returns the current employee whose own open account this surely is, if it's one. An address is
// only sure with the whole directory, since the rest may give it to someone else too.
fn Finding.employee(self, staff: Directory) -> PersonId? {
  if @account.kind is :robot or @category is :closed { return none }
  has_a_number = @account.decided_owner is not none or @account.clues.number is not none
  if not staff.is_complete and not has_a_number { return none }
  if @ownership is :employed(owner, _) { owner.id } else { none }
}

// The rules that each finding keeps.
spec fn is_sound(finding: Finding, staff: Directory, policy: Policy) -> Bool {
  never_drops_an_employee(finding, staff, policy.today)
    and never_drops_an_account_in_use(finding, policy)
    and (finding.category is :closed) == is_suspended_and_free(finding.account)
    and finding.category is not :held
    and never_calls_a_live_account_ownerless(finding, policy)
    and finds_an_unused_place(finding, policy)
    and saves_what_it_should(finding, policy)
    and spares_a_working_account(finding, policy)
    and match finding.account.decided_owner {
      some(number) => follows_its_decision(finding, :numbered(number), staff, policy)
        and is_not_harmed_by_its_decision(finding, :numbered(number), staff, policy)
      none => follows_its_clues(finding, staff, policy)
    }
}

// The rules for an account whose owner hasn't been decided.
spec fn follows_its_clues(finding: Finding, staff: Directory, policy: Policy) -> Bool {
  lists_a_leaver_unless_held_back(finding, staff, policy)
    and is_departed_only_if_shown(finding, staff, policy.today)
    and finds_an_unsponsored_robot(finding, staff, policy.today)
    and finds_an_ownerless_account(finding, staff, policy)
    and is_linked_by_number_or_address(finding, staff)
    and finds_an_employee(finding, staff, policy.today)
    and never_takes_a_colleagues_account(finding, staff)
    and never_saves_on_a_doubtful_address(finding, staff, policy.today)
}

// An account is its decided owner's if they work here. If they've left, it's departed or
// unsponsored, unless the directory is incomplete or an employee may have it. Any other open one
// needs review.
spec fn follows_its_decision(
  finding: Finding,
  person: PersonId,
  staff: Directory,
  policy: Policy,
) -> Bool {
  account = finding.account
  today = policy.today
  if any record in staff.records { record.person == person and works_here(record, today) } {
    return finding.ownership is :employed(owner, since)
      and owner.id == person
      and is_employed_since(person, since, staff.records, today)
  }

  if is_suspended_and_free(account) { return true }
  has_left = (any record in staff.records { record.person == person })
    and is_leaver(person, staff.records, today)
  if not has_left or not staff.is_complete { return finding.category is :needs_review }
  if account.kind is :robot { return finding.category is :unsponsored_robot }

  (:left(leaver, last_day) | :in_doubt(:may_not_have_left(leaver, last_day, _))) =
    finding.ownership else return false
  is_in_doubt =
    is_in_use_after(account, last_day, policy) or suggests_an_employee(account.clues, staff, today)
  leaver.id == person
    and is_last_day_of(person, last_day, staff.records)
    and if is_in_doubt { finding.category is :needs_review } else { finding.category is :departed }
}

// No decision makes an account ownerless. None makes it departed if the directory is incomplete,
// its owner works here, or it's been used lately and since every employment of theirs ended.
spec fn is_not_harmed_by_its_decision(
  finding: Finding,
  person: PersonId,
  staff: Directory,
  policy: Policy,
) -> Bool {
  if finding.category is not :departed { return finding.category is not :ownerless }
  staff.is_complete
    and (every record in staff.records {
      record.person != person or not works_here(record, policy.today)
    })
    and any record in staff.records {
      record.person == person and any job in record.employments {
        job.end is some(end) and not is_in_use_after(finding.account, end, policy)
      }
    }
}

// The person who's listed as departed has no current employment in any of their records, and nor
// has anyone with the account's number.
spec fn never_drops_an_employee(finding: Finding, staff: Directory, today: Date) -> Bool {
  if finding.category is not :departed { return true }
  account = finding.account
  :left(leaver, last_day) = finding.ownership else return false
  staff.is_complete
    and is_last_day_of(leaver.id, last_day, staff.records)
    and every record in staff.records {
      if works_here(record, today) {
        record.person != leaver.id
          and not (account.clues.number is some(number) and record.person == :numbered(number))
      }
    }
}

// Whatever the directory says, somebody depends on an account that's still in use.
spec fn never_drops_an_account_in_use(finding: Finding, policy: Policy) -> Bool {
  if finding.category is not :departed { return true }
  finding.ownership is :left(_, last_day) and not is_in_use_after(finding.account, last_day, policy)
}

spec fn is_in_use_after(account: Account, last_day: Date, policy: Policy) -> Bool {
  not account.is_suspended
    and account.last_used is some(used)
    and used > last_day
    and is_recent(used, policy)
}

// The name and the address may be in different records of one person.
spec fn bears_a_holders_name(account: Account, staff: Directory, today: Date) -> Bool {
  name = NameKey.read(account.name) else return false
  address = account.clues.address else return false
  any holder in staff.records {
    has_key(holder, :address(address))
      and not is_leaver(holder.person, staff.records, today)
      and any named in staff.records { named.person == holder.person and named.name_key == name }
  }
}

// Once the directory shows that a person has left, only those two things keep their open account
// from being departed, with its whole cost as the saving.
spec fn lists_a_leaver_unless_held_back(
  finding: Finding,
  staff: Directory,
  policy: Policy,
) -> Bool {
  account = finding.account
  if account.kind is :robot or is_suspended_and_free(account) { return true }
  every person: PersonId {
    every last_day: Date {
      if shows_a_leaver(staff, person, last_day, account.clues, account.last_used, policy.today) {
        if is_in_use_after(account, last_day, policy)
            or bears_a_holders_name(account, staff, policy.today) {
          finding.category is :needs_review
        } else {
          finding.category is :departed and finding.saving == account.monthly_cost
        }
      }
    }
  }
}

// No other account is departed.
spec fn is_departed_only_if_shown(finding: Finding, staff: Directory, today: Date) -> Bool {
  if finding.category is not :departed { return true }
  account = finding.account
  account.kind is :person
    and finding.ownership is :left(leaver, last_day)
    and shows_a_leaver(staff, leaver.id, last_day, account.clues, account.last_used, today)
}

// A robot is unsponsored just when it's open, and its sponsor has left or is nobody.
spec fn finds_an_unsponsored_robot(finding: Finding, staff: Directory, today: Date) -> Bool {
  account = finding.account
  sponsor_has_left = any person: PersonId {
    any last_day: Date {
      shows_a_leaver(staff, person, last_day, account.clues, account.last_used, today)
    }
  }

  (finding.category is :unsponsored_robot)
    == (account.kind is :robot
      and not is_suspended_and_free(account)
      and (sponsor_has_left or matches_nobody(account, staff)))
}

// A person's open account that matches nobody needs review if it's live. Otherwise it's ownerless,
// with its whole cost as the saving.
spec fn finds_an_ownerless_account(finding: Finding, staff: Directory, policy: Policy) -> Bool {
  account = finding.account
  if account.kind is :robot
      or is_suspended_and_free(account)
      or not matches_nobody(account, staff) {
    return finding.category is not :ownerless
  }

  if is_live(account, policy) {
    finding.category is :needs_review
  } else {
    finding.category is :ownerless and finding.saving == account.monthly_cost
  }
}

spec fn matches_nobody(account: Account, staff: Directory) -> Bool {
  staff.is_complete and every record in staff.records { not points_to(account.clues, record) }
}

spec fn is_suspended_and_free(account: Account) -> Bool {
  account.is_suspended and account.monthly_cost == 0
}

spec fn is_linked_by_number_or_address(finding: Finding, staff: Directory) -> Bool {
  if finding.ownership is :employed(owner, _)
      | :left(owner, _)
      | :in_doubt(
        :may_not_have_left(owner, _, _)
          | :passed_on(owner, _, _)
          | :may_have_passed_on(owner, _)
          | :address_not_shown(owner)
      ) {
    any record in staff.records {
      record.person == owner.id and points_to(finding.account.clues, record)
    }
  } else {
    true
  }
}

// Whatever the directory lacks, somebody is using a live account or is about to.
spec fn never_calls_a_live_account_ownerless(finding: Finding, policy: Policy) -> Bool {
  finding.category is not :ownerless or not is_live(finding.account, policy)
}

spec fn is_live(account: Account, policy: Policy) -> Bool {
  not account.is_suspended
    and (is_recent(account.created, policy)
      or (account.last_used is some(used) and is_recent(used, policy)))
}

// An account is an employee's just when the directory shows that, unless it may have passed on with
// its address. The rules on unused places and duplicates rest on this one.
spec fn finds_an_employee(finding: Finding, staff: Directory, today: Date) -> Bool {
  clues = finding.account.clues
  if finding.ownership is :employed(owner, since) {
    shows_an_employee(staff, owner.id, clues, today)
      and is_employed_since(owner.id, since, staff.records, today)
      and not is_contested(finding.account, owner.id, staff, today)
  } else {
    every person: PersonId {
      if shows_an_employee(staff, person, clues, today) {
        is_contested(finding.account, person, staff, today) and finding.category is :needs_review
      }
    }
  }
}

spec fn is_contested(account: Account, owner: PersonId, staff: Directory, today: Date) -> Bool {
  account.kind is :person
    and not is_suspended_and_free(account)
    and (may_have_lost_its_address(owner, account, staff, today)
      or may_have_changed_hands(account.clues, owner, account.last_used, staff.records))
}

// The account's address has passed to a colleague, or else the directory is incomplete and doesn't
// show that it's still the owner's.
spec fn may_have_lost_its_address(
  owner: PersonId,
  account: Account,
  staff: Directory,
  today: Date,
) -> Bool {
  address = account.clues.address else return false
  is_still_theirs = any record in staff.records {
    record.person == owner and still_has(record, address, today)
  }

  has_passed_on(address, owner, staff.records, today) or not (staff.is_complete or is_still_theirs)
}

// An account with no number isn't counted as one person's if it was last used on a day when someone
// else worked here and had its address. So it's neither their duplicate nor kept in place of
// theirs.
spec fn never_takes_a_colleagues_account(finding: Finding, staff: Directory) -> Bool {
  account = finding.account
  if account.kind is :robot or account.clues.number is not none { return true }
  if finding.category is not :keep | :unused | :duplicate { return true }
  used = account.last_used else return true
  finding.ownership is :employed(owner, _) and every record in staff.records {
    record.person == owner.id
      or not (any job in record.employments { job.start <= used and is_current(job, used) })
      or every email in record.emails {
        account.clues.address != email.address or (email.until is some(until) and until < used)
      }
  }
}

// Whatever its name or last use, another holder of its address may depend on it.
spec fn never_saves_on_a_doubtful_address(finding: Finding, staff: Directory, today: Date) -> Bool {
  not is_at_a_doubtful_address(finding.account, staff, today)
    or (finding.category is :needs_review and finding.saving == 0)
}

spec fn is_at_a_doubtful_address(account: Account, staff: Directory, today: Date) -> Bool {
  not is_suspended_and_free(account)
    and (may_be_an_earlier_holders(account, staff, today)
      or may_be_a_colleagues(account, staff, today))
}

// It has no number, and the one person whose dates fit may have got its address from someone else.
spec fn may_be_an_earlier_holders(account: Account, staff: Directory, today: Date) -> Bool {
  clues = account.clues
  clues.number is none and clues.address is some(address) and any person: PersonId {
    is_only_fit(person, address, clues.since, staff.records)
      and has_an_earlier_holder(person, address, clues.since, staff.records, today)
  }
}

// It's an employee's own account, and its address has or may have passed to a colleague.
spec fn may_be_a_colleagues(account: Account, staff: Directory, today: Date) -> Bool {
  account.kind is :person and any person: PersonId {
    shows_an_employee(staff, person, account.clues, today)
      and may_have_lost_its_address(person, account, staff, today)
  }
}

// Unless it's closed or a duplicate, an employee's account or robot is unused if it's wasted, and
// otherwise it stays. Nobody else's is in these categories.
spec fn finds_an_unused_place(finding: Finding, policy: Policy) -> Bool {
  if finding.ownership is not :employed(_, _) {
    return finding.category is not :unused | :keep | :sponsored_robot | :duplicate
  }

  match finding.category {
    :closed => true
    :duplicate => finding.account.kind is :person
    :unused => is_wasted_place(finding, policy)
    :keep => finding.account.kind is :person and not is_wasted_place(finding, policy)
    :sponsored_robot => finding.account.kind is :robot and not is_wasted_place(finding, policy)
    :departed | :ownerless | :unsponsored_robot | :needs_review | :held => false
  }
}

// It's paid for. It's also suspended, or else it wasn't made or used lately, and its person didn't
// start lately.
spec fn is_wasted_place(finding: Finding, policy: Policy) -> Bool {
  account = finding.account
  is_active = is_recent(account.created, policy)
    or (account.last_used is some(used) and is_recent(used, policy))
    or (account.kind is :person
      and finding.ownership is :employed(_, since)
      and is_recent(since, policy))
  account.monthly_cost > 0 and (account.is_suspended or not is_active)
}

spec fn is_recent(day: Date, policy: Policy) -> Bool {
  policy.today.day_number() - day.day_number() <= policy.idle_days
}

// An account to remove saves its whole cost. An unsponsored robot is only one if it's wasted.
spec fn saves_what_it_should(finding: Finding, policy: Policy) -> Bool {
  can_go = finding.category is :departed | :ownerless | :duplicate | :unused
    or (finding.category is :unsponsored_robot and is_wasted_place(finding, policy))
  if can_go { finding.saving == finding.account.monthly_cost } else { finding.saving == 0 }
}

// Whatever the directory says, an account that's being used isn't called unused, and nobody is
// offered a saving for removing a robot that's working.
spec fn spares_a_working_account(finding: Finding, policy: Policy) -> Bool {
  account = finding.account
  is_working =
    not account.is_suspended and account.last_used is some(used) and is_recent(used, policy)
  if not is_working { return true }
  finding.category is not :unused and (account.kind is :person or finding.saving == 0)
}

// The person with a duplicate has another account of their own, which is neither a duplicate nor
// closed.
spec fn leaves_an_account(finding: Finding, findings: [Finding]) -> Bool {
  if finding.category is not :duplicate { return true }
  finding.kept is some(at)
    and at < findings.size
    and findings[at].category is not :duplicate | :closed
    and findings[at].account.kind is :person
    and finding.ownership is :employed(owner, _)
    and findings[at].ownership is :employed(keeper, _)
    and keeper.id == owner.id
}

// A decided owner counts as the account's number, in place of its own.
spec fn number_of(account: Account) -> EmployeeNumber? {
  account.decided_owner else account.clues.number
}

// The unread part of a directory may give any address to someone else. So without all of it, a
// duplicate and the account that's kept in its place have the same employee number.
spec fn is_duplicate_only_if_sure(finding: Finding, findings: [Finding], staff: Directory) -> Bool {
  if finding.category is not :duplicate or staff.is_complete { return true }
  number_of(finding.account) is some(number)
    and finding.kept is some(at)
    and at < findings.size
    and number_of(findings[at].account) == number
}

// Both are open accounts of one employee's own, as the whole directory or their numbers show.
spec fn are_one_persons(one: Finding, other: Finding, staff: Directory) -> Bool {
  (staff.is_complete
      or (number_of(one.account) is not none and number_of(other.account) is not none))
    and one.account.kind is :person
    and other.account.kind is :person
    and one.category is not :closed
    and other.category is not :closed
    and one.ownership is :employed(owner, _)
    and other.ownership is :employed(other_owner, _)
    and owner.id == other_owner.id
}

// The one to keep is a paid one that isn't wasted, then one that isn't suspended, then the one used
// last, or made last if neither was used, and then the lowest id.
spec fn is_as_good_to_keep(kept: Finding, other: Finding, policy: Policy) -> Bool {
  mine = kept.account
  theirs = other.account
  is_in_use = mine.monthly_cost > 0 and not is_wasted_place(kept, policy)
  if is_in_use != (theirs.monthly_cost > 0 and not is_wasted_place(other, policy)) {
    return is_in_use
  }

  if mine.is_suspended != theirs.is_suspended { return theirs.is_suspended }
  days_later = match (mine.last_used, theirs.last_used) {
    (some(used), some(other_used)) => used.day_number() - other_used.day_number()
    (some(_), none) => return true
    (none, some(_)) => return false
    (none, none) => mine.created.day_number() - theirs.created.day_number()
  }

  days_later > 0 or (days_later == 0 and mine.id <= theirs.id)
}

pub fn audit(accounts: [Account], staff: Directory, policy: Policy) -> List<Finding> {
  claim result.size == accounts.size
  claim every at, finding in result { finding.account == accounts[at] }
  claim every finding in result { is_sound(finding, staff, policy) }
  claim every finding in result { leaves_an_account(finding, result) }
  claim every finding in result { is_duplicate_only_if_sure(finding, result, staff) }

  // Nobody is told to give up an account for one whose address puts it in doubt, unless it's been
  // decided that it's theirs.
  claim every finding in result {
    if finding.category is :duplicate and finding.kept is some(at) {
      at < accounts.size
        and (accounts[at].decided_owner is not none
          or not is_at_a_doubtful_address(accounts[at], staff, policy.today))
    }
  }

  // Beside the account that an employee keeps, each of their others is a duplicate, and no better.
  claim every at, kept in result {
    every other_at, other in result {
      if at != other_at
          and are_one_persons(kept, other, staff)
          and kept.category is not :duplicate {
        other.category is :duplicate
          and other.kept == at
          and is_as_good_to_keep(kept, other, policy)
      }
    }
  }

  findings = assess_each(accounts, staff, policy)
  keepers = choose_keepers(findings, staff)
  List.filled_by(findings.size, at => mark_if_duplicate(findings[at], at, keepers, staff))
}

fn mark_if_duplicate(
  finding: Finding,
  at: Size,
  keepers: Map<PersonId, Size>,
  staff: Directory,
) -> Finding {
  person = finding.employee(staff) else return finding
  kept = keepers.get(person) else panic("each employee keeps an account")
  if kept == at { return finding }
  Finding { ..finding, category: :duplicate, saving: finding.account.monthly_cost, kept }
}

// Returns the position of the one account that each employee should keep.
fn choose_keepers(findings: [Finding], staff: Directory) -> Map<PersonId, Size> {
  claim every person, at in result {
    at < findings.size and findings[at].employee(staff) == person
  }

  claim every finding in findings {
    if finding.employee(staff) is some(person) {
      result.get(person) is some(kept)
        and kept < findings.size
        and not is_better_to_keep(finding, findings[kept])
    }
  }

  var keepers = Map<PersonId, Size>()
  for at, finding in findings {
    person = finding.employee(staff) else continue
    edit kept = keepers.get_or_insert(person, at)
    if is_better_to_keep(finding, findings[kept]) { kept = at }
  }

  keepers
}

// A paid place that's in use comes first, so that a free guest account can't displace it. The id
// breaks a tie, so that the order of the list doesn't matter.
fn is_better_to_keep(one: Finding, other: Finding) -> Bool {
  if merit(one) != merit(other) { return merit(one) > merit(other) }
  one.account.id < other.account.id
}

fn merit(finding: Finding) -> (Bool, Bool, Bool, Int) {
  account = finding.account
  (
    finding.category is :keep and account.monthly_cost > 0,
    not account.is_suspended,
    account.last_used is not none,
    (account.last_used else account.created).day_number(),
  )
}

fn assess_each(accounts: [Account], staff: Directory, policy: Policy) -> List<Finding> {
  claim result.size == accounts.size
  claim every at, finding in result {
    finding.account == accounts[at]
      and finding.category is not :duplicate
      and is_sound(finding, staff, policy)
  }

  stayers = staff.without_leavers(policy.today)
  tenures = Tenures(staff, policy.today)
  var findings = List<Finding>()
  for account in accounts {
    findings.push(assess(account, staff, stayers, tenures, policy))
  }

  findings
}

fn assess(
  account: Account,
  staff: Directory,
  stayers: Directory,
  tenures: Tenures,
  policy: Policy,
) -> Finding {
  proved require are_stayers(stayers, staff, policy.today),
    are_tenures(tenures, staff, policy.today)
  claim result.account == account and result.category is not :duplicate
  claim is_sound(result, staff, policy)

  owned = match account.decided_owner {
    some(number) => decided_ownership_of(account, number, staff, tenures, policy)
    none => ownership_of(account, staff, stayers, tenures, policy)
  }

  is_wasted = account.monthly_cost > 0 and is_idle(account, owned, policy)
  category = if account.is_closed() {
    Category.closed
  } else {
    category_of(account.kind, owned, is_wasted)
  }

  saving: Cost = match category {
    :departed | :ownerless | :duplicate | :unused => account.monthly_cost
    // A robot that's still working needs a new sponsor, and removing it would break something.
    :unsponsored_robot => if is_wasted { account.monthly_cost } else { 0 }
    :needs_review | :held | :sponsored_robot | :keep | :closed => 0
  }

  finding = Finding { account, ownership: owned, category, saving }

  // Taking the two kinds of account in turn keeps the proof quick.
  prove if account.decided_owner is none { follows_its_clues(finding, staff, policy) }
  prove if account.decided_owner is some(number) {
    follows_its_decision(finding, :numbered(number), staff, policy)
  }

  finding
}

// The directory may lack a person or an address, and can't always tell a rehire from a newcomer, or
// show that an account changed hands. So a person's open account is also held back by what it shows
// itself.
fn ownership_of(
  account: Account,
  staff: Directory,
  stayers: Directory,
  tenures: Tenures,
  policy: Policy,
) -> Ownership {
  proved require are_stayers(stayers, staff, policy.today),
    are_tenures(tenures, staff, policy.today)

  owned = ownership.judge(staff, stayers, tenures, account.clues, account.last_used, policy.today)
  if account.kind is :robot or account.is_closed() { return owned }
  if owned is :nobody and not is_idle(account, owned, policy) {
    return :in_doubt(:no_match_but_live)
  }

  if owned is :employed(owner, _) {
    return :in_doubt(
      doubt_about_address(account, owner, staff, tenures, policy.today) else return owned
    )
  }

  :left(leaver, last_day) = owned else return owned
  if sign_of_use(account, last_day, policy) is some(sign) {
    return :in_doubt(:may_not_have_left(leaver, last_day, sign))
  }

  holder = holder_with_its_name(account, staff, stayers, policy.today) else return owned
  :in_doubt(:may_not_have_left(leaver, last_day, :named_for_holder(holder)))
}

// Looks for a reason to think that a colleague has this employee's account now.
fn doubt_about_address(
  account: Account,
  owner: Owner,
  staff: Directory,
  tenures: Tenures,
  today: Date,
) -> Doubt? {
  proved require are_tenures(tenures, staff, today)
  proved require any record in staff.records {
    record.person == owner.id and works_here(record, today)
  }

  claim (result is not none)
    == (may_have_lost_its_address(owner.id, account, staff, today)
      or may_have_changed_hands(account.clues, owner.id, account.last_used, staff.records))

  address = try account.clues.address
  if linking.heir(staff, tenures, address, owner.id, today) is some(heir) {
    end = tenures.end(heir.person, address)
    return :passed_on(owner, heir, until: if end < today { end } else { none })
  }

  if linking.later_holder(staff, account.clues, owner.id, account.last_used) is some(holder) {
    return :may_have_passed_on(owner, holder)
  }

  if staff.is_complete or tenures.find(owner.id, address) == today { return none }
  :address_not_shown(owner)
}

// A decision settles the doubts above, but it can't remove an account that someone may depend on.
fn decided_ownership_of(
  account: Account,
  number: EmployeeNumber,
  staff: Directory,
  tenures: Tenures,
  policy: Policy,
) -> Ownership {
  proved require are_tenures(tenures, staff, policy.today)

  owned = ownership.judge_decided(staff, number, policy.today)
  if account.kind is :robot or account.is_closed() { return owned }

  :left(leaver, last_day) = owned else return owned
  sign = sign_of_use(account, last_day, policy)
    else ownership.sign_of_an_employee(staff, tenures, account.clues, policy.today)
  :in_doubt(:may_not_have_left(leaver, last_day, sign else return owned))
}

fn sign_of_use(account: Account, last_day: Date, policy: Policy) -> Sign? {
  used = try account.last_used
  is_in_use = not account.is_suspended
    and used > last_day
    and time.days_between(used, policy.today) <= policy.idle_days
  if is_in_use { :still_in_use(used) } else { none }
}

// Looks for someone who hasn't left and has had the account's address, and returns their record
// that has its name.
fn holder_with_its_name(
  account: Account,
  staff: Directory,
  stayers: Directory,
  today: Date,
) -> Record? {
  proved require are_stayers(stayers, staff, today)
  claim (result is not none) == bears_a_holders_name(account, staff, today)

  name = try NameKey.read(account.name)
  for holder in linking.holders(stayers, account.clues.address) {
    records = staff.find(:person(holder.person))
    if records.first_where(record => record.name_key == name) is some(named) { return named }
  }

  none
}

table category_of(kind: Kind, owned: Ownership, is_wasted: Bool) -> Category {
  _       | :in_doubt(_)           | _     => :needs_review
  :person | :left(_, _)            | _     => :departed
  :person | :nobody                | _     => :ownerless
  :robot  | :left(_, _) or :nobody | _     => :unsponsored_robot
  _       | :employed(_, _)        | true  => :unused
  :person | :employed(_, _)        | false => :keep
  :robot  | :employed(_, _)        | false => :sponsored_robot
}

// The idle days can't begin before the account was made, or before its person started or came back.
fn is_idle(account: Account, owned: Ownership, policy: Policy) -> Bool {
  var latest = account.created
  if account.last_used is some(used) { latest = max(latest, used) }
  if account.kind is :person and owned is :employed(_, since) { latest = max(latest, since) }
  account.is_suspended or time.days_between(latest, policy.today) > policy.idle_days
}
