// account-audit [--idle-days N] [--csv] [--decisions FILE] [--to-do]
//
// Reads an application's accounts and the staff directory, and prints a review list. README.md has
// the settings that say where the two services are.
import cli
import io
import settings
import system
import time
import web
import ./accounts { Policy }
import ./audit
import ./decisions { Decisions, Mistake }
import ./formats { Unreadable }
import ./listing { Listing }
import ./report { Report }
import ./session { Endpoints, Session }

// Finds an application's departed users, duplicates and unused paid places. For each of DIRECTORY
// and APP, set NAME_URL, NAME_TOKEN_URL, NAME_CLIENT_ID and NAME_CLIENT_SECRET.
data Options {
  idle_days: IdleDays = 90,  // a paid place is unused after more than this many idle days
  csv: Bool,                 // print CSV, for a spreadsheet
  decisions: cli.File?,      // a CSV of your decisions: account, and owner, keep_until or note
  // leave out held, sponsored_robot, keep and closed accounts, except CSV rows with a decision
  to_do: Bool,
}

Options is cli.Cli { decisions as "--decisions FILE" }

type IdleDays = Int where it >= 1

// Every call goes through the one function that's claimed only to read.
claim never uses network except [Session.get]

// The decisions file is never changed, and nor is any other.
claim never uses files except [files.read]

const accounts_path: Url = "/accounts"
const people_path: Url = "/people"

const exit_no_report: u8 = 1
const exit_bad_setting: u8 = 2
const exit_incomplete: u8 = 3

fn service_url(name: Literal) -> Url {
  url = settings.url(name) else fail settings.invalid(name, "isn't set")
  if not session.can_call(url) {
    fail settings.invalid(
      name,
      "has to be https, unless it's on this machine, and have no . or .. in its path",
    )
  }

  url
}

fn connect(url: Literal, token_url: Literal, client_id: Literal, secret: Literal) -> Session {
  api_url = service_url(url)
  issuer = service_url(token_url)
  id = settings.text(client_id) else fail settings.invalid(client_id, "isn't set")
  Session.new(Endpoints {
    api_url,
    token_url: issuer,
    client_id: "{id}",
    secret: web.body_field_from_env("client_secret", secret, issuer),
  })
}

data Unreachable { message: Text }

fn review(
  take app: Session,
  take directory: Session,
  idle_days: Int,
  decided: Decisions?,
) -> Report {
  // The report is on just what the two reads gave. Each list is read once, the accounts first.
  claim if succeeds {
    listing.read_all.calls.size == 2 and any listing.read_all(_, first_path) returned listed {
      first_path == accounts_path
        and last listing.read_all(_, last_path) returned people
        and last_path == people_path
        and any report_on(of_accounts, of_people, policy, applied) returned made {
          of_accounts == listed
            and of_people == people
            and policy.idle_days == idle_days
            and identical(applied, decided)
            and made == result
        }
    }
  }

  // The date in the last time zone to reach it, so that nobody is a leaver during their last day.
  today = time.date(Clock.now() - 12h)

  // Accounts come first. Otherwise someone who's hired between the two reads would have an account
  // and no record.
  listed = listing.read_all(edit app, accounts_path) catch e {
    fail Unreachable { message: "can't read the accounts: {e.message()}" }
  }

  people = listing.read_all(edit directory, people_path) catch e {
    fail Unreachable { message: "can't read the directory: {e.message()}" }
  }

  report_on(listed, people, Policy { today, idle_days }, decided)
}

fn report_on(listed: Listing, people: Listing, policy: Policy, decided: Decisions?) -> Report {
  spec readable = formats.read_accounts(listed).0
  spec directory = formats.read_directory(people).0
  spec has_all_accounts = listed.gap is none and readable.size == listed.entries.size
  spec has_all_people = people.gap is none and directory.records.size == people.entries.size > 0

  // There's a warning just when something is missing or unreadable.
  claim result.warnings.is_empty() == (has_all_accounts and has_all_people)
  claim if not has_all_people {
    every row in result.rows {
      row.category is not :departed | :ownerless | :unsponsored_robot
    }
  }

  // Each entry has one row, which gives the audit's verdict unless it's held, or needs review if
  // it's unreadable.
  spec owned = decisions.with_owners(readable, decided)
  claim result.today == policy.today and result.rows.size == listed.entries.size
  claim every at, finding in audit.audit(owned, directory, policy) {
    result.rows[at].id == readable[at].id
      and report.is_row_for(result.rows[at], finding, decided, policy.today)
  }

  claim every row in result.rows[readable.size..] {
    row.category is :needs_review and row.saving == 0
  }

  // Nobody is offered a saving on an account that they've agreed to keep.
  claim every row in result.rows {
    if decided is some(given)
        and given.get(row.id) is some(decision)
        and decision.keep_until is some(day)
        and day >= policy.today {
      row.saving == 0
    }
  }

  // --to-do never hides a saving, or an account that needs review or a sponsor.
  claim every row in result.rows {
    if row.saving != 0 or row.category is :needs_review | :unsponsored_robot {
      report.is_listed(row.category, to_do: true)
    }
  }

  claim result.shows_decisions == (decided is not none)
  claim if decided is none {
    result.strays.is_empty() and every row in result.rows { row.category is not :held }
  }

  (accounts, bad_accounts) = formats.read_accounts(listed)
  (staff, bad_people) = formats.read_directory(people)
  findings = audit.audit(decisions.with_owners(accounts, decided), staff, policy)

  var warnings = warnings_about("the account list", listed, bad_accounts)
  warnings.append(warnings_about("the directory", people, bad_people))
  if people.entries.is_empty() { warnings.push("the directory lists nobody") }
  if not staff.is_complete {
    warnings.push(
      "without the whole directory, no account is called departed or ownerless, or a duplicate by its address"
    )
  }

  Report {
    today: policy.today,
    rows: report.rows(findings, bad_accounts, staff, decided, policy.today),
    warnings,
    shows_decisions: decided is not none,
    strays: if decided is some(given) { strays(given, listed) } else { [] },
  }
}

fn strays(decided: Decisions, listed: Listing) -> List<Text> {
  claim every id: Text {
    result.has(id) == (decided.has(id) and every entry in listed.entries { entry.id != id })
  }

  ids = Set.of(listed.entries.filter_map(entry => entry.id))
  decided.keys().filter(id => not ids.has(id))
}

fn warnings_about(source: Str, read: Listing, unreadable: [Unreadable]) -> List<Text> {
  var warnings = List<Text>()
  if read.gap is some(gap) {
    warnings.push("{source} gave {read.entries.size} of {read.total} entries: {gap.message()}")
  }

  if unreadable.first() is some(first) {
    count = unreadable.size.with_noun("unreadable entry", "unreadable entries")
    warnings.push("{source} has {count}, starting with {first.label()}: {first.problem}")
  }

  warnings
}

fn warn(warning: Str) {
  claim Log.line called

  Log.line("account-audit: {system.unquoted_line(warning)}")
}

fn name_stray(id: Str) {
  Log.line("account-audit: account {id} has a decision, but wasn't among those read")
}

fn read_decisions(file: cli.File?) -> Decisions? { decisions.parse(io.read(try file?.path())) }

pub fn main() -> u8 {
  // Once it has a report, it prints just that and logs each warning. It exits with 3 if there are
  // any. If it can't get the report or print it, it exits with 1.
  claim not review returned _
    or io.write_stdout failed _
    or (last review(_, _, idle_days, _) returned made
      and result == (if made.warnings.is_empty() { 0 } else { 3 })
      and warn.calls.size == made.warnings.size
      and any cli.read<Options>(_, _, _, _, _) returned options {
        idle_days == options.idle_days
          and io.printed()
            == (if options.csv { made.csv(options.to_do) } else { made.text(options.to_do) }).bytes
      })

  claim before warn(warning) {
    last review returned made and made.warnings.get(warn.calls.size) == warning
  }

  // The review is given the decisions that were read, so a bad file stops it before any call.
  claim before review(_, _, _, applied) {
    last read_decisions returned read and identical(read, applied)
  }

  claim if review failed _ or io.write_stdout failed _ { result == 1 }
  claim if cli.read<Options> returned _ and review never called { result == 2 }

  options = cli.read<Options>("account-audit") catch e { return cli.report(e) }
  (app, directory) = (
    connect("APP_URL", "APP_TOKEN_URL", "APP_CLIENT_ID", "APP_CLIENT_SECRET"),
    connect(
      "DIRECTORY_URL",
      "DIRECTORY_TOKEN_URL",
      "DIRECTORY_CLIENT_ID",
      "DIRECTORY_CLIENT_SECRET",
    ),
  ) catch e {
    return io.report(exit_bad_setting, "account-audit: {e}")
  }

  decided = read_decisions(options.decisions) catch e {
    return io.report(exit_bad_setting, match e {
      io.Error(reason) => "account-audit: can't read the decisions: {reason}"
      Mistake(mistake) =>
        "account-audit: row {mistake.row} of the decisions: {system.unquoted_line(mistake.problem)}"
    })
  }

  result = review(app, directory, options.idle_days, decided) catch e {
    return io.report(exit_no_report, "account-audit: {system.unquoted_line(e.message)}")
  }

  io.write_stdout(
    if options.csv { result.csv(options.to_do) } else { result.text(options.to_do) }
  ) catch e {
    return io.report(exit_no_report, "account-audit: can't write the report: {e}")
  }

  for id in result.strays { name_stray(id) }
  for warning in result.warnings { warn(warning) }
  if result.warnings.is_empty() { 0 } else { exit_incomplete }
}
