// The command as a whole: its options, settings, warnings and exit codes. These run the real main
// against fake services, as do the tests of each topic in end_to_end/.
import csv
import server/scenarios { Peers, run_command, set_peer, wait }
import ./end_to_end/entries { Seat, ann_and_bob }
import ./end_to_end/runs { audited, outcomes_of, with_services }
import ./end_to_end/services { Services, accounts_json, people_json, whole_audit }

with scenarios
with Peers = Services {}

test "it audits every account, renewing tokens before they expire" {
  with_services(() => {
    run = run_command("--csv")
    expect run.exit_code == 0 and run.stderr == "" and outcomes_of(run) == whole_audit
    expect Peers.tokens.size == 4 and Peers.refusals == 0
    expect run_command("").stdout.contains("total                     5                    20.00\n")
  })
}

test "each of an account's details is in its own column" {
  with_services(() => {
    cells = csv.rows(run_command("--csv").stdout, ',')
    expect cells[0].join("|") == "category|account|name|email|monthly_cost|possible_saving|evidence"
    expect cells[2].join("|").starts_with("ownerless|who|Ann|who@x|10.00|10.00|")
    expect cells[3].join("|").starts_with("keep|ann||ann@x|10.00|0.00|")
  })
}

test "it carries on when tokens expire sooner than they said" {
  Peers.stated_lifetime = "{Int.max_value() >> 8}"
  with_services(() => {
    run = run_command("--csv")
    expect run.exit_code == 0 and outcomes_of(run) == whole_audit and Peers.refusals == 2
  })
}

test "someone has left only once their last day is over everywhere" {
  with_services(() => {
    expect outcomes_of(run_command("--csv")).contains("di keep 0.00")
    wait(3h)
    expect outcomes_of(run_command("--csv")).contains("di departed 10.00")
  })
}

test "--idle-days sets when a place is unused" {
  with_services(() => {
    expect outcomes_of(run_command("--csv --idle-days 26")).contains("ann unused 10.00")
    expect outcomes_of(run_command("--csv --idle-days 27")) == whole_audit
  })
}

test "with part of the directory, nobody is departed or ownerless" {
  Peers.broken = ("directory", 4)
  with_services(() => {
    run = run_command("--csv")
    expect outcomes_of(run)
      == "bo needs_review 0.00, cy needs_review 0.00, who needs_review 0.00, ann keep 0.00, di keep 0.00"
    expect run.exit_code == 3 and run.stderr.contains("the directory gave 4 of 5 entries")
    expect run_command("").stdout.contains("\nINCOMPLETE: the directory gave 4 of 5 entries")
  })
}

test "an unreadable record or an empty directory counts as a partial read" {
  Peers.people = each(people_json.map(text => text.replace("2024-01-01", "soon")), [])
  with_services(() => {
    run = run_command("--csv")
    expect run.exit_code == 3
    expect outcomes_of(run).contains("bo needs_review 0.00, cy needs_review 0.00")
    expect outcomes_of(run).contains("who needs_review 0.00")
  })
}

test "with part of the account list, it reports that part and says so" {
  Peers.broken = ("app", 2)
  with_services(() => {
    run = run_command("--csv")
    expect outcomes_of(run) == "bo departed 10.00, ann keep 0.00"
    expect run.exit_code == 3 and run.stderr.contains("the account list gave 2 of 5 entries")
  })
}

test "an unreadable account is listed for review" {
  Peers.accounts = [`{"id": "odd"}`]
  with_services(() => {
    run = run_command("--csv")
    expect run.exit_code == 3 and outcomes_of(run) == "odd needs_review 0.00"
  })
}

test "if a service can't be read at all, there's no report" {
  with_services(() => {
    set_peer(each("app", "app-login", "directory", "directory-login"), each(:status(401), :stall))
    run = run_command("")
    expect run.exit_code == 1 and run.stdout == "" and run.stderr.contains("can't read the ")
    expect not run.stderr.contains("secret") and not run.stderr.contains("token0")
  })
}

test "a bad option or setting is refused before any call" {
  with_services(() => {
    run = run_command(
      each(
        "--idle-days 0",
        "DIRECTORY_URL=",
        "APP_URL=ftp://x",
        "DIRECTORY_URL=http://directory.example",
        "DIRECTORY_CLIENT_SECRET=",
        "APP_CLIENT_ID=",
        "APP_TOKEN_URL=",
      )
    )
    expect run.exit_code == 2 and Peers.tokens.is_empty()
  })
}

test "any URL that can't be used is refused by its name, before any call" {
  name = each("APP", "DIRECTORY") + each("_URL", "_TOKEN_URL")
  url = each(
    "http://api.example",
    "http://localhost.example",
    "ws://api.example",
    "https://api.example/v1/../v2",
    "https://me@api.example",
    "https://api.example/#top",
    "api.example",
  )
  with_services(() => {
    run = run_command("{name}={url}")
    expect run.exit_code == 2 and run.stderr.contains(name) and Peers.tokens.is_empty()
  })
}

test "whatever fails, the audit is right or says that it's incomplete" {
  with_services(() => {
    set_peer("directory", :flaky(each(0, 70)), optional: true)
    run = simulate(() => run_command("--csv"))
    if run.exit_code == 0 {
      expect outcomes_of(run) == whole_audit
    } else if run.exit_code == 3 {
      found = outcomes_of(run)
      expect found.split_text(", ")
        .all(one => whole_audit.contains(one) or one.ends_with(" needs_review 0.00"))
      if run.stderr.contains("the directory gave") {
        expect not found.contains("departed") and not found.contains("ownerless")
      }
    } else {
      // 137 and 143 are runs that the simulation ended, by SIGKILL and SIGTERM.
      expect run.exit_code is 1 | 137 | 143 and run.stdout == ""
    }
  })
}

// ## From the services' lists to what's printed

type Flaw = unreadable_entry | repeated_entry | broken_page

type Seats = List<Seat> where 3 <= it.size <= 8

fn as_amount(cents: Int) -> Text { "{cents / 100}.{(cents % 100).zero_pad(2)}" }

// No seat has been used, so each saves its cost. The employee keeps the first of theirs.
fn category_for(at: Int, seats: [Seat]) -> Text {
  match seats[at].holder {
    :leaver => "departed"
    :stranger => "ownerless"
    :employee if seats[..at].any(seat => seat.holder is :employee) => "duplicate"
    :employee => if seats[at].cents() > 0 { "unused" } else { "keep" }
  }
}

test "both layouts print each account once, and the totals add up" (seats: Seats) {
  run = audited(ann_and_bob(), List.filled_by(seats.size, at => seats[at].entry("seat{at}")))
  lines = run.text.stdout.lines().map(line => line.words().list().join(" "))
  expect run.rows().size == seats.size
    and lines.count(line => line.starts_with("seat")) == seats.size

  var totals = Map<Text, (Int, Int)>()
  for at, seat in seats {
    (category, saving) = (category_for(at, seats), as_amount(seat.cents()))
    row = run.row("seat{at}")
    expect row.category == category and row.monthly_cost == saving and row.possible_saving == saving
    expect lines.has(
      "seat{at}" + if seat.cents() > 0 { " could save {saving} a month" } else { "" }
    )
    for title in [category, "total"] {
      edit total = totals.get_or_insert(title, (0, 0))
      total = (total.0 + 1, total.1 + seat.cents())
    }
  }

  for title, (count, cents) in totals {
    expect lines.has("{title} {count} {as_amount(cents).with_commas()}")
  }
}

test "each flaw in either list gives a warning, in the report and the log, and exit 3" {
  (service, source) = each(("app", "the account list"), ("directory", "the directory"))
  var entries = if service == "app" { accounts_json } else { people_json }
  problem = match each(Flaw.all) {
    :unreadable_entry => {
      entries.push(`{"id": "odd"}`)
      "has 1 unreadable entry, starting with odd"
    }
    :repeated_entry => {
      entries.push(entries[0])
      "gave 5 of 6 entries: it changed while it was being read"
    }
    :broken_page => {
      Peers.broken = (service, 4)
      "gave 4 of 5 entries: a page failed"
    }
  }

  if service == "app" { Peers.accounts = entries } else { Peers.people = entries }
  with_services(() => {
    (text, sheet) = (run_command(""), run_command("--csv"))
    expect text.exit_code == 3 and text.stderr.starts_with("account-audit: {source} {problem}")
    expect sheet.exit_code == 3 and sheet.stderr == text.stderr
    expect text.stdout.contains("\nINCOMPLETE: {source} {problem}")
    expect outcomes_of(sheet).contains("departed") == (service == "app")
  })
}
