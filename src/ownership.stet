// Decides whose an account is, and whether they're still here. Wrongly saying that they aren't gets
// a working account removed, so anything short of sure is a doubt for a person to review.
import time { Date }
import ./accounts { Account, Clues, Policy, is_in_use_after, is_live, is_suspended_and_free }
import ./addresses { Handover, suggests_a_handover }
import ./directory {
  Directory, EmployeeNumber, PersonId, is_employed_since, is_last_day_of, is_leaver, works_here,
}
import ./leavers { Sign, bears_a_holders_name, raises_no_doubt }
import ./linking { Conflict, Owner, belongs_to, points_to }
import ./roster { Roster }

pub type Ownership =
  | employed(Owner, since: Date)
  | left(Owner, last_day: Date)
  | nobody
  | in_doubt(Doubt)

pub type Doubt =
  | conflict(Conflict)
  | no_match_so_far
  | no_match_but_live
  | unknown_owner(EmployeeNumber)
  | unusable_dates(Owner)
  | may_not_have_left(Owner, last_day: Date, Sign)
  | may_be_handed_over(Owner, Handover)

// This has the last word on whose an account is, or who sponsors a robot.
pub fn judge(roster: Roster, account: Account, idle_days: Int) -> Ownership {
  match account.decided_owner {
    some(number) => judge_by_decision(roster, account, number, idle_days)
    none => judge_by_clues(roster, account, idle_days)
  }
}

// A decision says who the person is, so it's only left to see whether they're still here.
fn judge_by_decision(
  roster: Roster,
  account: Account,
  number: EmployeeNumber,
  idle_days: Int,
) -> Ownership {
  named = roster.staff.find(:person(:numbered(number))).last()
    else return :in_doubt(:unknown_owner(number))
  owner = Owner { id: named.person, name: named.name, basis: :decision }
  match roster.standing(owner.id) {
    :employed(since) => :employed(owner, since)
    :unknown => :in_doubt(:unusable_dates(owner))
    :left(last_day) => {
      sign = leavers.sign_against_a_decision(roster, account, last_day, idle_days)
        else return :left(owner, last_day)
      :in_doubt(:may_not_have_left(owner, last_day, sign))
    }
  }
}

fn judge_by_clues(roster: Roster, account: Account, idle_days: Int) -> Ownership {
  // These are steps in the proof of the audit's claims. The rules themselves are in rules.stet.
  spec policy = Policy { today: roster.today, idle_days }
  claim is_right_about_nobody(result, account, roster.staff, policy)
  claim is_right_about_leavers(result, account, roster.staff, policy)
  claim is_right_about_employees(result, account, roster.staff, roster.today)
  claim if result is :in_doubt(:may_not_have_left(owner, _, _) | :may_be_handed_over(owner, _)) {
    belongs_to(account.clues, owner.id, roster.staff.records, roster.today)
  }

  owner = match linking.link(roster, account.clues) {
    :owner(found) => found
    :no_match => return judge_unmatched(roster, account, idle_days)
    :unclear(conflict) => return :in_doubt(:conflict(conflict))
  }

  match roster.standing(owner.id) {
    :employed(since) => {
      handover =
        addresses.sign_of_a_handover(roster, account, owner.id) else return :employed(owner, since)
      :in_doubt(:may_be_handed_over(owner, handover))
    }
    :unknown => :in_doubt(:unusable_dates(owner))
    :left(last_day) => {
      sign = leavers.sign_against_a_link(roster, account, owner, last_day, idle_days)
        else return :left(owner, last_day)
      :in_doubt(:may_not_have_left(owner, last_day, sign))
    }
  }
}

// Even a whole directory may lack a newcomer, or one of someone's addresses.
fn judge_unmatched(roster: Roster, account: Account, idle_days: Int) -> Ownership {
  if not roster.staff.is_complete { return :in_doubt(:no_match_so_far) }
  is_active = not account.is_suspended and roster.days_since(account.last_active()) <= idle_days
  if account.kind is :person and is_active { :in_doubt(:no_match_but_live) } else { :nobody }
}

// ## The terms in the claims

// An account is nobody's just when it matches nobody, unless it's a person's and live.
spec fn is_right_about_nobody(
  owned: Ownership,
  account: Account,
  staff: Directory,
  policy: Policy,
) -> Bool {
  if not matches_nobody(account, staff) { return owned is not :nobody }
  if account.kind is :person and is_live(account, policy) {
    owned is :in_doubt(:no_match_but_live)
  } else {
    owned is :nobody
  }
}

// It finds every leaver that the directory shows, and no others. The account's use or its name can
// put that in doubt.
spec fn is_right_about_leavers(
  owned: Ownership,
  account: Account,
  staff: Directory,
  policy: Policy,
) -> Bool {
  today = policy.today
  if owned is :left(owner, last_day)
      and not shows_a_leaver(staff, owner.id, last_day, account.clues, account.last_used, today) {
    return false
  }

  every person: PersonId {
    every day: Date {
      if shows_a_leaver(staff, person, day, account.clues, account.last_used, today) {
        if account.kind is :person
            and not is_suspended_and_free(account)
            and (is_in_use_after(account, day, policy)
              or bears_a_holders_name(account, staff, today)) {
          owned is :in_doubt(:may_not_have_left(leaver, left_on, _))
            and leaver.id == person
            and left_on == day
        } else {
          owned is :left(leaver, left_on) and leaver.id == person and left_on == day
        }
      }
    }
  }
}

// It finds every employee that the directory shows, and no others. A handover can put that in
// doubt.
spec fn is_right_about_employees(
  owned: Ownership,
  account: Account,
  staff: Directory,
  today: Date,
) -> Bool {
  if owned is :employed(owner, since)
      and not (shows_an_employee(staff, owner.id, account.clues, today)
        and is_employed_since(owner.id, since, staff.records, today)) {
    return false
  }

  every person: PersonId {
    if shows_an_employee(staff, person, account.clues, today) {
      if suggests_a_handover(account, person, staff, today) {
        owned is :in_doubt(:may_be_handed_over(employee, _)) and employee.id == person
      } else {
        owned is :employed(employee, _) and employee.id == person
      }
    }
  }
}

// Whether the directory shows that the account is this person's, and that they left on this day,
// and raises no doubt about that.
pub spec fn shows_a_leaver(
  staff: Directory,
  person: PersonId,
  last_day: Date,
  clues: Clues,
  last_used: Date?,
  today: Date,
) -> Bool {
  opaque
  belongs_to(clues, person, staff.records, today)
    and is_leaver(person, staff.records, today)
    and is_last_day_of(person, last_day, staff.records)
    and raises_no_doubt(staff, person, last_day, clues, last_used, today)
}

// Whether the directory shows that the account is this person's, and that they work here.
pub spec fn shows_an_employee(
  staff: Directory,
  person: PersonId,
  clues: Clues,
  today: Date,
) -> Bool {
  belongs_to(clues, person, staff.records, today)
    and any record in staff.records { record.person == person and works_here(record, today) }
}

pub spec fn matches_nobody(account: Account, staff: Directory) -> Bool {
  staff.is_complete and every record in staff.records { not points_to(account.clues, record) }
}
