// Reading from services that bend the format, or are busy.
import json
import server/scenarios { Peers, run_command }
import ./entries { Seat, ago, ann_and_bob, anns_account, bobs_account, only_ann, only_bob }
import ./runs { audited, outcomes_of, with_services }
import ./services { Services, accounts_json }

with scenarios
with Peers = Services {}

// ## Services that bend the format

test "a token's lifetime may be in quotes, a fraction or nonsense" {
  Peers.stated_lifetime = each(`"3599"`, "3599.5", `"soon"`, "-1")
  expect audited(only_ann(), [anns_account()]).outcomes() == "ann keep 0.00"

  // Each layout's run needed just one token for each service.
  expect Peers.tokens.values().map(token => token.0) == ["app", "directory", "app", "directory"]
}

test "an account whose kind and suspended are null is a person's, and open" {
  nulls = anns_account().raw("kind", "null").raw("suspended", "null")
  expect audited(only_ann(), [nulls]).outcomes() == "ann keep 0.00"
}

test "an account whose cost is null is unreadable" {
  Peers.people = only_ann()
  Peers.accounts = [anns_account().finish().replace(`"monthly_cost":10.00`, `"monthly_cost":null`)]
  with_services(() => {
    run = run_command("--csv")
    expect run.exit_code == 3 and outcomes_of(run) == "ann needs_review 0.00"
  })
}

test "an account whose date has a time is unreadable" {
  timed = json.object()
    .put("id", "bob")
    .put("email", "bob@example.com")
    .put("created", ago(900))
    .put("last_used", "{ago(210)}T09:00:00Z")
    .put("monthly_cost", 10)
  run = audited(only_bob(), [timed], exit_code: 3)
  expect run.outcomes() == "bob needs_review 0.00"
  expect run.row("bob").evidence.starts_with("The application's entry can't be read")
}

test "a record whose name, emails or employments is null makes the directory incomplete" {
  null_field = each("name", "emails", "employments")
  var record = json.object().put("id", "odd")
  for (field, value) in [("name", `"Odd"`), ("emails", "[]"), ("employments", "[]")] {
    record = record.raw(field, if field == null_field { "null" } else { value })
  }

  run = audited(only_bob() + [record.finish()], [bobs_account()], exit_code: 3)
  expect run.outcomes() == "bob needs_review 0.00"
  expect run.sheet.stderr.contains("the directory has 1 unreadable entry, starting with odd")
}

// The service's first page leads to a second, which leads to itself.
fn go_in_a_circle(service: Str, first: [Text], second: [Text]) {
  for (cursor, items) in [("0", first), ("x", second)] {
    Peers.canned[(service, cursor)] =
      json.object().raw_list("items", items).put("next", "x").put("total", 6).finish()
  }
}

const no_id = `{"email": "who@example.com", "created": "2020-01-01", "monthly_cost": 10}`

test "an entry with no id is listed once, though the cursors go in a circle" {
  Peers.people = only_ann()
  go_in_a_circle("app", [anns_account().finish()], [no_id])
  with_services(() => {
    run = run_command("--csv")
    expect run.exit_code == 3 and outcomes_of(run) == "entry 2 needs_review 0.00, ann keep 0.00"
    expect run.stderr.contains("the account list gave 2 of 6 entries: its cursors went in a circle")
    expect Peers.asked.count(cursor => cursor == "x") == 1
  })
}

test "a directory whose cursors go in a circle is incomplete" {
  Peers.accounts = [anns_account().finish(), accounts_json[4]]
  go_in_a_circle("directory", only_ann(), [no_id])
  with_services(() => {
    run = run_command("--csv")
    expect run.exit_code == 3 and outcomes_of(run) == "who needs_review 0.00, ann keep 0.00"
    expect run.stderr.contains("the directory gave 2 of 6 entries: its cursors went in a circle")
    expect Peers.asked.count(cursor => cursor == "x") == 1
  })
}

// ## A busy service

// The application has a quick page for each list of statuses, and gives those before the page.
fn expect_whole_audit_despite(hiccups: [List<u16>]) {
  Peers.page_ms = 10
  Peers.hiccups = hiccups.flat_map(statuses => statuses + [200])
  Peers.people = ann_and_bob()
  seat = Seat { holder: :leaver, price: :cents(1) }
  Peers.accounts = List.filled_by(2 * hiccups.size, at => seat.entry("seat{at}").finish())
  with_services(() => {
    run = run_command("--csv")
    expect run.stderr == "" and run.exit_code == 0
    expect outcomes_of(run).count("departed") == 2 * hiccups.size
  })
}

test "a long list is read whole from a service that refuses every other call as too soon" {
  expect_whole_audit_despite(List.filled(100, [429]))
}

table Hiccup      | status: u16 {
  too_soon        | 429
  fault           | 500
  bad_gateway     | 502
  unavailable     | 503
  gateway_timeout | 504
}

type Hiccups = List<Hiccup> where it.size <= 4
type Pattern = List<Hiccups> where 1 <= it.size <= 3

test "however long a service stays busy, each page that comes within five tries is read" (
  pattern: Pattern,
) {
  expect_whole_audit_despite(
    List.filled_by(60, at => pattern[at % pattern.size].map(one => one.status))
  )
}

test "a later page that gets a 408 isn't asked for again, so the rest of the list is lost" {
  Peers.people = only_bob()
  Peers.accounts = [bobs_account().finish(), anns_account().finish()]
  Peers.canned[("app", "0")] =
    json.object().raw_list("items", Peers.accounts[..1]).put("next", "1").put("total", 2).finish()
  Peers.hiccups = [408]
  with_services(() => {
    run = run_command("--csv")
    expect run.exit_code == 3 and outcomes_of(run) == "bob departed 10.00"
    expect run.stderr.contains("the account list gave 1 of 2 entries")
    expect Peers.asked.count(cursor => cursor == "1") == 1
  })
}

test "nor is a first page, so there's no report" {
  Peers.hiccups = [408]
  with_services(() => {
    run = run_command("--csv")
    expect run.exit_code == 1 and run.stdout == "" and Peers.asked == ["0"]
  })
}
