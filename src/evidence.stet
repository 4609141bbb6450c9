// Explains a finding in sentences that an administrator can check.
import time { Date }
import ./accounts { Account, Clues }
import ./addresses { Handover }
import ./audit { Category, Finding }
import ./decisions { Decision }
import ./directory { Directory, NameKey, PersonId, Record }
import ./holds
import ./leavers { Sign }
import ./linking { Candidates, Conflict, Owner }
import ./ownership { Doubt }

pub fn explain(finding: Finding, findings: [Finding], staff: Directory) -> Text {
  account = finding.account
  var sentences = List<Text>()
  if account.kind is :robot { sentences.push("A robot, judged by its sponsor.") }
  sentences.push(about_owner(finding, staff))
  sentences.push("Made {account.created}, {usage(account)}.")
  if finding.kept is some(at) {
    kept = findings[at].account
    sentences.push("They also have account {kept.id} ({usage(kept)}).")
  }

  if account.kind is :person and finding.ownership is :left(leaver, last_day) {
    if account.last_used is some(used) and used > last_day {
      sentences.push("It was used after they left, so find out by whom.")
    }

    others = addresses.holders(staff, account.clues.address).filter(one => one.person != leaver.id)
    if not others.is_empty() {
      sentences.push("Its address has also belonged to {labels(Candidates.of(others))}.")
    }
  }

  sentences.join(" ")
}

// Each sentence begins with a space, since these follow the rest of the evidence. `held_from` is
// the category that a held account would have had.
pub fn about_decision(decision: Decision, held_from: Category?, today: Date) -> Text {
  var out = ""
  if decision.keep_until is some(day) {
    if held_from is some(category) {
      out.add(" You're keeping it until {day}, or it would be {category.name}.")
    } else if holds.has_run_out(day, today) {
      out.add(" Your hold ran out after {day}.")
    }
  }

  if not decisions.is_blank(decision.note) { out.add(" Your note: {decision.note}") }
  out
}

fn usage(account: Account) -> Text {
  used: Text = if account.last_used is some(day) { "last used {day}" } else { "never used" }
  if account.is_suspended { "{used}, suspended" } else { used }
}

fn about_owner(finding: Finding, staff: Directory) -> Text {
  clues = finding.account.clues
  match finding.ownership {
    :employed(owner, since) => "{linked(owner, clues)} Their employment runs from {since}."
    :left(owner, last_day) => left(owner, clues, last_day)
    :nobody => about_nobody(finding.account, staff)
    :in_doubt(doubt) => about_doubt(doubt, finding.account, staff)
  }
}

fn linked(owner: Owner, clues: Clues) -> Text {
  basis: Text = match owner.basis {
    :number => "employee number"
    :address => "{identifiers(clues)} and their employment dates"
    :decision => "your decision"
  }

  "Linked to {label(owner.name, owner.id)} by {basis}."
}

fn left(owner: Owner, clues: Clues, last_day: Date) -> Text {
  "{linked(owner, clues)} Their last day was {last_day}."
}

fn about_nobody(account: Account, staff: Directory) -> Text {
  unmatched(account.clues, "the directory") + namesakes(account, staff)
}

fn unmatched(clues: Clues, searched: Str) -> Text {
  if clues.number is none and clues.address is none {
    return "There's no employee number or address to link it by."
  }

  "Nobody in {searched} has had {identifiers(clues)}."
}

fn namesakes(account: Account, staff: Directory) -> Text {
  name = NameKey.read(account.name) else return ""
  found = Candidates.named(name, staff)
  if found.count == 0 {
    ""
  } else {
    " Only the name matches {labels(found)}, which isn't a link."
  }
}

fn about_doubt(doubt: Doubt, account: Account, staff: Directory) -> Text {
  clues = account.clues
  match doubt {
    :conflict(conflict) =>
      "It has {identifiers(clues, "and")}. {about_conflict(conflict, clues.since)}."
    :no_match_so_far => "{unmatched(clues, "the part that was read")} The directory is incomplete."
    :no_match_but_live =>
      "{about_nobody(account, staff)} But it's new or in use, so find out whose account it is."
    :unknown_owner(number) => "By your decision its owner is {number}. {about_unknown_owner(staff)}"
    :unusable_dates(owner) =>
      "{linked(owner, clues)} Their employment dates are missing or backward."
    :may_not_have_left(owner, last_day, sign) =>
      "{left(owner, clues, last_day)} {about_sign(sign, clues.since)}"
    :may_be_handed_over(owner, handover) => "{linked(owner, clues)} {about_handover(handover)}"
  }
}

fn about_handover(handover: Handover) -> Text {
  match handover {
    :later_holder(holder, :ongoing) =>
      "But they've given up its address, and {label_of(holder)} has it now."
    :later_holder(holder, :ended(last_day)) => "But they've given up its address, and {label_of(holder)} had it until {last_day}, after them."
    :holder_at_last_use(holder) =>
      "But {label_of(holder)} may have had its address when it was last used."
    :unconfirmed_address => "But the directory is incomplete, and the part that was read doesn't show that its address is still theirs."
  }
}

fn about_unknown_owner(staff: Directory) -> Text {
  if staff.is_complete { return "But nobody in the directory has that number." }
  "But nobody in the part that was read has that number. The directory is incomplete."
}

fn about_conflict(conflict: Conflict, since: Date) -> Text {
  match conflict {
    :number_and_address_differ(people) => "Those belong to different people: {labels(people)}"
    :unknown_number(people) => "That number wasn't found, but the address was: {labels(people)}"
    :dates_fit_nobody(people) =>
      "The dates of those who have had it don't fit {since}: {labels(people)}"
    :dates_fit_several(people) =>
      "The dates of several who have had it fit {since}: {labels(people)}"
    :earlier_holder(earlier, fitting) => "It may be the first of these people's, whose time with the address ended on or after {since}, and before the second's: {label_of(earlier)}, {label_of(fitting)}"
  }
}

fn about_sign(sign: Sign, since: Date) -> Text {
  match sign {
    :directory_partly_read => "But the directory is incomplete, and the rest may show a rehire."
    :given_after_leaving => "But it became theirs on {since}, so they may be back."
    :used_by_successor(holder) =>
      "But it has been used since, and {label_of(holder)} has had its address too."
    :possible_rehire(namesake) => "But {label_of(namesake)} may be the same person, rehired."
    :still_in_use(last_used) => "But it was used on {last_used}, so find out who is using it."
    :named_for_holder(holder) =>
      "But it bears the name of {label_of(holder)}, who has had its address too."
    :has_an_employees_number(employee) =>
      "But it has the number of {label_of(employee)}, who works here."
    :links_to_an_employee(employee) =>
      "But its address links it to {label(employee.name, employee.id)}, who works here."
  }
}

fn identifiers(clues: Clues, conjunction: Str = "or") -> Text {
  var parts = List<Text>()
  if clues.number is some(number) { parts.push("the number {number}") }
  if clues.address is some(address) { parts.push("the address {address}") }
  parts.join(" {conjunction} ")
}

fn labels(people: Candidates) -> Text {
  named = people.first.map(one => label_of(one)).join(", ")
  rest = people.count - people.first.size
  if rest == 0 { named } else { "{named} and {rest} more" }
}

fn label_of(record: Record) -> Text { label(record.name, record.person) }

fn label(name: Str, person: PersonId) -> Text {
  match person {
    :numbered(number) => "{name} ({number})"
    :unnumbered(id) => "{name} (record {id})"
  }
}
