// These run the real main against a fake directory and a fake application, on a simulated network
// and clock. Each test begins on 2027-03-01 at 09:00 UTC.
import csv
import json
import server/scenarios {
  CommandResult, FakeResponse, PeerRequest, Peers, peer_address, read_file, run_command, set_peer,
  wait, write_file,
}
import ./accounts { Money }
import ./samples { day }

with scenarios

// ## The fake services

// Bo has left. Cy left too, and the record of his return is on the last page.
const people_json: List<Text> = [
  `{"id": "1", "employee_number": "E1", "name": "Ann", "emails": [{"address": "ann@x"}], "employments": [{"start": "2015-01-01"}]}`,
  `{"id": "2", "employee_number": "E2", "name": "Bo", "emails": [], "employments": [{"start": "2015-01-01", "end": "2020-06-30"}]}`,
  `{"id": "3", "employee_number": "E3", "name": "Cy", "emails": [], "employments": [{"start": "2015-01-01", "end": "2020-06-30"}]}`,
  `{"id": "4", "name": "Di", "emails": [{"address": "di@x"}], "employments": [{"start": "2015-01-01", "end": "2027-02-28"}]}`,
  `{"id": "5", "employee_number": "E3", "name": "Cy", "emails": [], "employments": [{"start": "2024-01-01"}]}`,
]

const accounts_json: List<Text> = [
  `{"id": "ann", "email": "ann@x", "created": "2016-01-01", "last_used": "2027-02-01", "monthly_cost": 10}`,
  `{"id": "bo", "employee_number": "E2", "created": "2016-01-01", "monthly_cost": 10}`,
  `{"id": "cy", "employee_number": "E3", "created": "2016-01-01", "last_used": "2027-02-27", "monthly_cost": 10}`,
  `{"id": "di", "email": "di@x", "created": "2016-01-01", "last_used": "2027-02-27", "monthly_cost": 10}`,
  `{"id": "who", "name": "Ann", "email": "who@x", "created": "2016-01-01", "monthly_cost": 10}`,
]

const whole_audit =
  "bo departed 10.00, who ownerless 10.00, ann keep 0.00, cy keep 0.00, di keep 0.00"

// `tokens` has each token's service and expiry. `broken` is a service and a cursor that it refuses.
// `hiccups` are the statuses of the next tries for a page, where 200 is a try that works.
// `canned` has pages by their service and cursor, and `asked` has each cursor that was sent.
shared type Services {
  people: List<Text> = people_json,
  accounts: List<Text> = accounts_json,
  tokens: Map<Text, (Text, Moment)> = Map(),
  stated_lifetime: Text = "30",
  refusals: Int = 0,
  broken: (Text, Int)? = none,
  hiccups: List<u16> = [],
  canned: Map<(Text, Text), Text> = Map(),
  asked: List<Text> = [],
  page_ms: Int = 20_000,
}

Services is Peers {
  fn respond(edit self, request: PeerRequest) -> FakeResponse {
    if request.peer.strip_suffix("-login") is some(service) { return @grant(service, request) }

    // The audit only reads, and a service only ever sees its own tokens.
    expect request.route == ["GET", if request.peer == "app" { "accounts" } else { "people" }]
    (issued_for, expiry) =
      @tokens.get(request.header("authorization") else "") else panic("no token")
    expect issued_for == request.peer and not request.header_text.contains("secret")
    if request.at >= expiry {
      @refusals += 1
      return FakeResponse { status: 401 }
    }

    cursor: Text = request.query.get("cursor") else "0"
    @asked.push(cursor)
    if @canned.get((request.peer, cursor)) is some(body) { return FakeResponse { body } }

    start = cursor.to_int() else panic("a made-up cursor")
    if @broken == (request.peer, start) { return FakeResponse { status: 503 } }
    status = if @hiccups.is_empty() { 200 } else { @hiccups.remove(0) }
    if status != 200 { return FakeResponse { status } }
    page(if request.peer == "app" { @accounts } else { @people }, start, @page_ms)
  }
}

fn Services.grant(edit self, service: Str, request: PeerRequest) -> FakeResponse {
  expect request.route == ["POST", "token"]
  expect request.body
    == "grant_type=client_credentials&client_id=audit&client_secret={service}-secret%2B1"
  token = "token{@tokens.size}"
  @tokens["Bearer {token}"] = (service, request.at + 30s)
  FakeResponse {
    body: json.object().put("access_token", token).raw("expires_in", @stated_lifetime).finish(),
  }
}

// A page has two entries and usually takes 20 s, so a token doesn't last for a whole list.
fn page(entries: [Text], start: Int, delay_ms: Int) -> FakeResponse {
  end = min(start + 2, entries.size)
  next: Text = if end < entries.size { "{end}" } else { "" }
  body = json.object()
    .raw_list("items", entries[start..end])
    .put("next", next)
    .put("total", entries.size)
  FakeResponse { body: body.finish(), delay_ms }
}

with Peers = Services {}

// ## Running the tool

fn with_services(scene: fn()) {
  variables: [Str] = [
    "APP_URL={peer_address("app")}",
    "APP_TOKEN_URL={peer_address("app-login")}/token",
    "APP_CLIENT_ID=audit",
    "APP_CLIENT_SECRET=app-secret+1",
    "DIRECTORY_URL={peer_address("directory")}",
    "DIRECTORY_TOKEN_URL={peer_address("directory-login")}/token",
    "DIRECTORY_CLIENT_ID=audit",
    "DIRECTORY_CLIENT_SECRET=directory-secret+1",
  ]
  scenarios.run(main, autostart: false, settings: variables, scene)
}

data Reports { sheet: CommandResult, text: CommandResult }

// Audits these lists in both layouts. If there's to be a decisions file, `decided` has its rows,
// and the CSV has to give the same reports again when it's used as the file.
fn audited(
  people: [Text],
  accounts: [json.Writer],
  options: Str = "",
  decided: Str? = none,
  exit_code: Int = 0,
) -> Reports {
  Peers.people = people
  Peers.accounts = accounts.map(entry => entry.finish())
  file: Text? = if decided is some(rows) { "account,owner,keep_until,note\n{rows}" } else { none }
  first = run_both_layouts(options, file)
  expect first.sheet.exit_code == exit_code
  if decided is not none {
    again = run_both_layouts(options, first.sheet.stdout)
    expect again.sheet.stdout == first.sheet.stdout and again.text.stdout == first.text.stdout
    expect again.sheet.exit_code == exit_code
    expect again.sheet.stderr.lines()
      == first.sheet.stderr.lines().filter(line => not line.contains("has a decision"))
  } else if exit_code == 0 {
    expect first.sheet.stderr == ""
  }

  first
}

// The two runs have to log the same, exit in the same way and leave the decisions file alone.
fn run_both_layouts(options: Str, file: Str?) -> Reports {
  var runs = List<CommandResult>()
  with_services(() => {
    if file is some(contents) { write_file("mine.csv", contents) }
    given: Text = if file is none { options } else { "{options} --decisions mine.csv" }
    runs = [run_command("{given} --csv"), run_command(given)]
    if file is some(contents) { expect read_file("mine.csv") == contents }
  })

  [sheet, text] = runs else panic("it ran twice")
  expect text.stderr == sheet.stderr and text.exit_code == sheet.exit_code
  Reports { sheet, text }
}

// ## Reading its report

// The last three are blank in a report that's made without decisions.
data Row {
  category: Text,
  account: Text,
  name: Text,
  email: Text,
  monthly_cost: Text,
  possible_saving: Text,
  evidence: Text,
  owner: Text,
  keep_until: Text,
  note: Text,
}

fn rows_of(sheet: CommandResult) -> List<Row> {
  lines = csv.rows(sheet.stdout, ',')
  header = lines[0]
  lines[1..].map(cells => Row {
    category: cell("category", header, cells),
    account: cell("account", header, cells),
    name: cell("name", header, cells),
    email: cell("email", header, cells),
    monthly_cost: cell("monthly_cost", header, cells),
    possible_saving: cell("possible_saving", header, cells),
    evidence: cell("evidence", header, cells),
    owner: cell("owner", header, cells),
    keep_until: cell("keep_until", header, cells),
    note: cell("note", header, cells),
  })
}

fn cell(heading: Str, header: [Text], cells: [Text]) -> Text {
  cells[header.find_where(one => one == heading) else return ""]
}

// Returns each row's account, category and saving, as in "bo departed 10.00, ann keep 0.00".
fn outcomes_of(sheet: CommandResult) -> Text {
  rows_of(sheet).map(row => "{row.account} {row.category} {row.possible_saving}").join(", ")
}

fn Reports.outcomes(self) -> Text { outcomes_of(@sheet) }
fn Reports.rows(self) -> List<Row> { rows_of(@sheet) }

fn Reports.row(self, account: Str) -> Row {
  @rows().first_where(row => row.account == account) else panic("the account is listed")
}

// ## Tests

test "it audits every account, renewing tokens before they expire" {
  with_services(() => {
    run = run_command("--csv")
    expect run.exit_code == 0 and run.stderr == "" and outcomes_of(run) == whole_audit
    expect Peers.tokens.size == 4 and Peers.refusals == 0
    expect run_command("").stdout.contains("total                     5                    20.00\n")
  })
}

test "each of an account's details is in its own column" {
  with_services(() => {
    cells = csv.rows(run_command("--csv").stdout, ',')
    expect cells[0].join("|") == "category|account|name|email|monthly_cost|possible_saving|evidence"
    expect cells[2].join("|").starts_with("ownerless|who|Ann|who@x|10.00|10.00|")
    expect cells[3].join("|").starts_with("keep|ann||ann@x|10.00|0.00|")
  })
}

test "it carries on when tokens expire sooner than they said" {
  Peers.stated_lifetime = "{Int.max_value() >> 8}"
  with_services(() => {
    run = run_command("--csv")
    expect run.exit_code == 0 and outcomes_of(run) == whole_audit and Peers.refusals == 2
  })
}

test "someone has left only once their last day is over everywhere" {
  with_services(() => {
    expect outcomes_of(run_command("--csv")).contains("di keep 0.00")
    wait(3h)
    expect outcomes_of(run_command("--csv")).contains("di departed 10.00")
  })
}

test "--idle-days sets when a place is unused" {
  with_services(() => {
    expect outcomes_of(run_command("--csv --idle-days 26")).contains("ann unused 10.00")
    expect outcomes_of(run_command("--csv --idle-days 27")) == whole_audit
  })
}

test "with part of the directory, nobody is departed or ownerless" {
  Peers.broken = ("directory", 4)
  with_services(() => {
    run = run_command("--csv")
    expect outcomes_of(run)
      == "bo needs_review 0.00, cy needs_review 0.00, who needs_review 0.00, ann keep 0.00, di keep 0.00"
    expect run.exit_code == 3 and run.stderr.contains("the directory gave 4 of 5 entries")
    expect run_command("").stdout.contains("\nINCOMPLETE: the directory gave 4 of 5 entries")
  })
}

test "an unreadable record or an empty directory counts as a partial read" {
  Peers.people = each(people_json.map(text => text.replace("2024-01-01", "soon")), [])
  with_services(() => {
    run = run_command("--csv")
    expect run.exit_code == 3
    expect outcomes_of(run).contains("bo needs_review 0.00, cy needs_review 0.00")
    expect outcomes_of(run).contains("who needs_review 0.00")
  })
}

test "with part of the account list, it reports that part and says so" {
  Peers.broken = ("app", 2)
  with_services(() => {
    run = run_command("--csv")
    expect outcomes_of(run) == "bo departed 10.00, ann keep 0.00"
    expect run.exit_code == 3 and run.stderr.contains("the account list gave 2 of 5 entries")
  })
}

test "an unreadable account is listed for review" {
  Peers.accounts = [`{"id": "odd"}`]
  with_services(() => {
    run = run_command("--csv")
    expect run.exit_code == 3 and outcomes_of(run) == "odd needs_review 0.00"
  })
}

test "if a service can't be read at all, there's no report" {
  with_services(() => {
    set_peer(each("app", "app-login", "directory", "directory-login"), each(:status(401), :stall))
    run = run_command("")
    expect run.exit_code == 1 and run.stdout == "" and run.stderr.contains("can't read the ")
    expect not run.stderr.contains("secret") and not run.stderr.contains("token0")
  })
}

test "a bad option or setting is refused before any call" {
  with_services(() => {
    run = run_command(
      each(
        "--idle-days 0",
        "DIRECTORY_URL=",
        "APP_URL=ftp://x",
        "DIRECTORY_URL=http://directory.example",
        "DIRECTORY_CLIENT_SECRET=",
        "APP_CLIENT_ID=",
        "APP_TOKEN_URL=",
      )
    )
    expect run.exit_code == 2 and Peers.tokens.is_empty()
  })
}

test "any URL that can't be used is refused by its name, before any call" {
  name = each("APP", "DIRECTORY") + each("_URL", "_TOKEN_URL")
  url = each(
    "http://api.example",
    "http://localhost.example",
    "ws://api.example",
    "https://api.example/v1/../v2",
    "https://me@api.example",
    "https://api.example/#top",
    "api.example",
  )
  with_services(() => {
    run = run_command("{name}={url}")
    expect run.exit_code == 2 and run.stderr.contains(name) and Peers.tokens.is_empty()
  })
}

test "whatever fails, the audit is right or says that it's incomplete" {
  with_services(() => {
    set_peer("directory", :flaky(each(0, 70)), optional: true)
    run = simulate(() => run_command("--csv"))
    if run.exit_code == 0 {
      expect outcomes_of(run) == whole_audit
    } else if run.exit_code == 3 {
      found = outcomes_of(run)
      expect found.split_text(", ")
        .all(one => whole_audit.contains(one) or one.ends_with(" needs_review 0.00"))
      if run.stderr.contains("the directory gave") {
        expect not found.contains("departed") and not found.contains("ownerless")
      }
    } else {
      // 137 and 143 are runs that the simulation ended, by SIGKILL and SIGTERM.
      expect run.exit_code is 1 | 137 | 143 and run.stdout == ""
    }
  })
}

// ## Rehires with new numbers
// Days count back from the report's date.

fn ago(days: Int) -> Text {
  "{day("2027-02-28").plus_days(-days) else panic("too long ago")}"
}

// An address is "js" for js@example.com, or "js 500" if it was theirs until 500 days ago.
fn person_entry(number: Str, name: Str, addresses: [Str], start: Int, end: Int? = none) -> Text {
  emails = addresses.map(text => {
    (mailbox, until) = text.cut(' ')
    json.object()
      .put("address", "{mailbox}@example.com")
      .put("until", until.map(days => ago(days.to_int() else panic("a test has a bad number"))))
      .finish()
  })

  job = json.object().put("start", ago(start)).put("end", end.map(days => ago(days)))
  json.object()
    .put("id", number)
    .put("employee_number", number)
    .put("name", name)
    .raw_list("emails", emails)
    .raw_list("employments", [job.finish()])
    .finish()
}

// Each `put` on the result adds a field.
fn account_entry(
  id: Str,
  address: Str,
  made: Int = 900,
  used: Int? = none,
  cost: Money = 10,
) -> json.Writer {
  json.object()
    .put("id", id)
    .put("email", address)
    .put("created", ago(made))
    .put("last_used", used.map(days => ago(days)))
    .put("monthly_cost", cost)
}

fn robot_entry(id: Str, sponsor: Str, used: Int) -> json.Writer {
  account_entry(id, "", used: used)
    .put("kind", "robot")
    .raw("sponsor", json.object().put("employee_number", sponsor).finish())
}

test "a contractor who joined the staff before the contract ended keeps using her account" {
  people = [
    person_entry("C1", "Ann Lee", ["ann.ext"], 900, 100),
    person_entry("E9", "Ann Lee", ["ann"], 101),
  ]
  in_use = account_entry("a", "ann.ext@example.com", made: 890, used: 1).put("name", "Ann Lee")
  expect audited(people, [in_use]).outcomes() == "a needs_review 0.00"
}

test "a rehire whose name is now spelled differently keeps using his account" {
  people = [
    person_entry("E1", "José Núñez", ["jose"], 2000, 500),
    person_entry("E9", "Jose Nunez", ["jose.n"], 100),
  ]
  in_use = account_entry("a", "jose@example.com", made: 1990, used: 1).put("name", "José Núñez")
  expect audited(people, [in_use]).outcomes() == "a needs_review 0.00"
}

fn only_bob() -> List<Text> { [person_entry("E2", "Bob Ray", ["bob"], 1000, 200)] }

fn bobs_account(used: Int = 210, cost: Money = 10) -> json.Writer {
  account_entry("bob", "bob@example.com", used: used, cost: cost)
}

test "a leaver's account is in use for --idle-days after its last use" {
  (used, options, expected) = each(
    (90, "", "bob needs_review 0.00"),
    (91, "", "bob departed 10.00"),
    (90, "--idle-days 30", "bob departed 10.00"),
  )
  expect audited(only_bob(), [bobs_account(used)], options).outcomes() == expected
}

test "only a use after the leaver's last day holds their account back" {
  (used, expected) = each((200, "bob departed 10.00"), (199, "bob needs_review 0.00"))
  expect audited(only_bob(), [bobs_account(used)], "--idle-days 365").outcomes() == expected
}

test "a leaver's suspended account isn't in use" {
  (cost, expected): (Money, Str) = each((10, "bob departed 10.00"), (0, "bob closed 0.00"))
  suspended = bobs_account(used: 1, cost).put("suspended", true)
  expect audited(only_bob(), [suspended]).outcomes() == expected
}

test "a leaver's robot that's in use still needs a sponsor" {
  robot = account_entry("a", "robot@example.com", made: 990, used: 1)
    .put("kind", "robot")
    .raw("sponsor", `{"employee_number": "E2"}`)
  expect audited(only_bob(), [robot]).outcomes() == "a unsponsored_robot 0.00"
}

// Ann Lee left, and Ann Roy has had her address for three days.
fn two_anns() -> List<Text> {
  [person_entry("E1", "Ann Lee", ["ann"], 2000, 500), person_entry("E9", "Ann Roy", ["ann"], 3)]
}

fn accounts_of_two_anns(old_name: Str) -> List<json.Writer> {
  [
    account_entry("old", "ann@example.com", made: 1990, used: 505).put("name", old_name),
    account_entry("new", "ann@example.com", made: 3, used: 1).put("employee_number", "E9"),
  ]
}

test "an old account that was renamed for a rehire is held back, and isn't her duplicate" {
  run = audited(two_anns(), accounts_of_two_anns("Ann Roy"))
  expect run.outcomes() == "old needs_review 0.00, new keep 0.00"
  evidence = run.row("old").evidence
  expect evidence.contains("Ann Lee (E1)") and evidence.contains("Ann Roy (E9)")
}

test "an old account that still bears the leaver's name is departed" {
  run = audited(two_anns(), accounts_of_two_anns("Ann Lee"))
  expect run.outcomes() == "old departed 10.00, new keep 0.00"
}

// ## Accounts that match nobody

fn only_ann() -> List<Text> { [person_entry("E1", "Ann Lee", ["ann"], 1000)] }
fn anns_account() -> json.Writer { account_entry("ann", "ann@example.com", used: 5) }

test "an account that matches nobody isn't ownerless for --idle-days after its last use" {
  (used, options, expected) = each(
    (1, "", "a needs_review 0.00"),
    (90, "", "a needs_review 0.00"),
    (91, "", "a ownerless 10.00"),
    (90, "--idle-days 30", "a ownerless 10.00"),
  )
  unmatched = account_entry("a", "ann.lee@mail.example", used: used).put("name", "Ann Lee")
  run = audited(only_ann(), [unmatched, anns_account()], options)
  expect run.outcomes() == "{expected}, ann keep 0.00"
}

test "a newcomer's account isn't ownerless for --idle-days after it's made, unless it's suspended" {
  (made, is_suspended, expected) = each(
    (2, false, "a needs_review 0.00"),
    (90, false, "a needs_review 0.00"),
    (91, false, "a ownerless 10.00"),
    (2, true, "a ownerless 10.00"),
  )
  fresh = account_entry("a", "new@example.com", made, used: none).put("suspended", is_suspended)
  expect audited(only_ann(), [fresh]).outcomes() == expected
}

test "a working robot with no sponsor is unsponsored" {
  robot = account_entry("a", "robot@example.com", used: 1).put("kind", "robot")
  expect audited(only_ann(), [robot]).outcomes() == "a unsponsored_robot 0.00"
}

// ## An address that passed to a colleague

// John works here, and has given up js@example.com.
fn john(js: Str = "js 300") -> Text { person_entry("E1", "John Smith", [js, "john"], 1000) }

// Jane has had it after him.
fn jane(js: Str = "js", start: Int = 290, end: Int? = none) -> Text {
  person_entry("E3", "Jane Stone", [js, "jane"], start, end)
}

fn johns_old(number: Str? = "E1", used: Int = 1, address: Str = "js@example.com") -> json.Writer {
  account_entry("old", address, used: used).put("employee_number", number)
}

fn johns_new(number: Str? = "E1") -> json.Writer {
  account_entry("new", "john@example.com", made: 300, used: 5).put("employee_number", number)
}

test "an account whose address has passed on needs review, whatever its number, name or last use" {
  unnamed = each(johns_old(), johns_old(number: none, used: 305))
  old_one = unnamed.put("name", each("Jane Stone", "John Smith"))
  janes = account_entry("third", "js@example.com", made: 199, used: 3).put("employee_number", "E3")
  run = audited([john(), jane(start: 200)], [old_one, johns_new(), janes])
  expect run.outcomes() == "old needs_review 0.00, new keep 0.00, third keep 0.00"
  evidence = run.row("old").evidence
  expect evidence.contains("John Smith (E1)") and evidence.contains("Jane Stone (E3)")
}

test "an address is given up on the day after its `until`" {
  run = audited([john("js 1"), jane(start: 200)], [johns_old(), johns_new()])
  expect run.outcomes() == "old needs_review 0.00, new keep 0.00"
}

test "an address hasn't passed on if its first holder still has it" {
  run = audited([john(each("js 0", "js")), jane(start: 200)], [johns_old(), johns_new()])
  expect run.outcomes() == "new duplicate 10.00, old keep 0.00"
}

// ## An account that was made well before its person started

// Amy's address went to Abe, who was here before her.
fn amy_then_abe(abes_end: Int? = none) -> List<Text> {
  [
    person_entry("E5", "Amy Fox", ["desk 500", "amy"], 800),
    person_entry("E6", "Abe Orr", ["abe", "desk"], 1000, abes_end),
  ]
}

fn hers_and_his(hers_made: Int = 831) -> List<json.Writer> {
  [
    account_entry("hers", "desk@example.com", hers_made, used: 3),
    account_entry("his", "abe@example.com", made: 990, used: 5),
  ]
}

test "an account that was made 31 days early doesn't go to a later holder of its address" {
  run = audited(amy_then_abe(), hers_and_his())
  expect run.outcomes() == "hers needs_review 0.00, his keep 0.00"
  evidence = run.row("hers").evidence
  expect evidence.contains("Amy Fox (E5)") and evidence.contains("Abe Orr (E6)")
}

test "nor is it departed when that holder leaves" {
  expect audited(amy_then_abe(abes_end: 2), hers_and_his()).outcomes()
    == "his departed 10.00, hers needs_review 0.00"
}

test "an account is the later holder's once it's made after the earlier one's time" {
  (made, expected) = each(
    (500, "hers needs_review 0.00, his keep 0.00"),
    (499, "his duplicate 10.00, hers keep 0.00"),
  )
  expect audited(amy_then_abe(), hers_and_his(made)).outcomes() == expected
}

test "an owner settles which holder an early account was made for, and a hold sets it aside" {
  expect audited(amy_then_abe(), hers_and_his(), decided: "hers,E5,,").outcomes()
    == "hers keep 0.00, his keep 0.00"
  expect audited(amy_then_abe(), hers_and_his(), decided: "hers,,{ago(-30)},").outcomes()
    == "hers held 0.00, his keep 0.00"
}

fn bob_then_ann(anns_start: Int) -> List<Text> {
  [
    person_entry("E2", "Bob Ray", [each("bob 200", "bob")], 800, 200),
    person_entry("E1", "Ann Lee", ["ann", "bob"], anns_start),
  ]
}

test "a leaver's early account isn't kept in place of the colleague's who gets his mail" {
  listed = [
    account_entry("bob", "bob@example.com", made: 831, used: 1),
    account_entry("own", "ann@example.com", used: 5),
  ]
  expect audited(bob_then_ann(1000), listed).outcomes() == "bob needs_review 0.00, own keep 0.00"
}

test "an early account links to nobody, so it's departed if it's given to the leaver" {
  bobs = account_entry("bob", "bob@example.com", made: 831, used: 210)
  expect audited(bob_then_ann(1000), [bobs], decided: "bob,E2,,").outcomes() == "bob departed 10.00"
}

test "a later holder raises no doubt about whom an account was made for" {
  bobs = account_entry("bob", "bob@example.com", made: 810, used: 210)
  expect audited(bob_then_ann(100), [bobs]).outcomes() == "bob departed 10.00"
}

test "a robot's sponsor is in the same doubt, on the day that they became its sponsor" {
  (since, expected): (Int?, Str) =
    each((none, "bot needs_review 0.00"), (840, "bot needs_review 0.00"), (499, "bot unused 10.00"))
  sponsor =
    json.object().put("email", "desk@example.com").put("since", since.map(days => ago(days)))
  robot = account_entry("bot", "", used: 100).put("kind", "robot").raw("sponsor", sponsor.finish())
  expect audited(amy_then_abe(), [robot]).outcomes() == expected
}

// ## An address that changed hands and was given up again

const old_in_doubt = "old needs_review 0.00, new keep 0.00"
const new_is_spare = "new duplicate 10.00, old keep 0.00"

test "an account needs review though the colleague who took its address has given it up too" {
  number: Str? = each(none, "E1")
  run = audited([john(), jane("js 20")], [johns_old(number, used: each(1, 9)), johns_new(number)])
  expect run.outcomes() == old_in_doubt and run.row("old").evidence.contains("Jane Stone (E3)")
}

test "it also does if that colleague has left" {
  run = audited([john(), jane(end: 100)], [johns_old(used: each(1, 9)), johns_new()])
  expect run.outcomes() == old_in_doubt and run.row("old").evidence.contains("Jane Stone (E3)")
}

test "an owner settles whose an account is once its address has been given up twice" {
  run = audited([john(), jane("js 20")], [johns_old(), johns_new()], decided: "old,E1,,")
  expect run.outcomes() == new_is_spare
}

test "only a colleague whose time with the address ended later raises that doubt" {
  (people, expected): (List<Text>, Str) = each(
    ([john(), jane("js 299", start: 800)], old_in_doubt),
    ([john(), jane("js 300", start: 800)], new_is_spare),
    ([john(), jane("js 301", start: 800)], new_is_spare),
    ([john()], new_is_spare),
  )
  expect audited(people, [johns_old(), johns_new()]).outcomes() == expected
}

// ## An address that may have passed to someone whose record wasn't read

// The directory gives John. Then Jane's page fails, or her record can't be read.
fn without_janes_record(accounts: [json.Writer], decided: Str = "") -> Reports {
  people: List<Text> = if each(true, false) {
    Peers.broken = ("directory", 2)
    [john(), only_bob()[0], jane()]
  } else {
    [john(), jane().replace(`"Jane Stone"`, "null")]
  }

  audited(people, accounts, decided: decided, exit_code: 3)
}

test "with part of the directory, an account needs review unless its address is still its owner's" {
  run = without_janes_record([
    johns_old(address: each("js@example.com", "jane@example.com")),
    johns_new(),
  ])
  expect run.outcomes() == "old needs_review 0.00, new keep 0.00"
  expect run.row("old").evidence.contains("the directory is incomplete")
}

test "it's compared as usual if the address is still theirs, it has none, or its owner is decided" {
  (address, decided) = each(("john@example.com", ""), ("", ""), ("js@example.com", "old,E1,,"))
  expect without_janes_record([johns_old(address: address), johns_new()], decided).outcomes()
    == "new duplicate 10.00, old keep 0.00"
}

test "with part of the directory, an idle account at an address that was given up isn't unused" {
  expect without_janes_record([johns_old(number: none, used: 100)]).outcomes()
    == "old needs_review 0.00"
}

// ## Services that bend the format

test "a token's lifetime may be in quotes, a fraction or nonsense" {
  Peers.stated_lifetime = each(`"3599"`, "3599.5", `"soon"`, "-1")
  expect audited(only_ann(), [anns_account()]).outcomes() == "ann keep 0.00"

  // Each layout's run needed just one token for each service.
  expect Peers.tokens.values().map(token => token.0) == ["app", "directory", "app", "directory"]
}

test "an account whose kind and suspended are null is a person's, and open" {
  nulls = anns_account().raw("kind", "null").raw("suspended", "null")
  expect audited(only_ann(), [nulls]).outcomes() == "ann keep 0.00"
}

test "an account whose cost is null is unreadable" {
  Peers.people = only_ann()
  Peers.accounts = [anns_account().finish().replace(`"monthly_cost":10.00`, `"monthly_cost":null`)]
  with_services(() => {
    run = run_command("--csv")
    expect run.exit_code == 3 and outcomes_of(run) == "ann needs_review 0.00"
  })
}

// The service's first page leads to a second, which leads to itself.
fn go_in_a_circle(service: Str, first: [Text], second: [Text]) {
  for (cursor, items) in [("0", first), ("x", second)] {
    Peers.canned[(service, cursor)] =
      json.object().raw_list("items", items).put("next", "x").put("total", 6).finish()
  }
}

const no_id = `{"email": "who@example.com", "created": "2020-01-01", "monthly_cost": 10}`

test "an entry with no id is listed once, though the cursors go in a circle" {
  Peers.people = only_ann()
  go_in_a_circle("app", [anns_account().finish()], [no_id])
  with_services(() => {
    run = run_command("--csv")
    expect run.exit_code == 3 and outcomes_of(run) == "entry 2 needs_review 0.00, ann keep 0.00"
    expect run.stderr.contains("the account list gave 2 of 6 entries: its cursors went in a circle")
    expect Peers.asked.count(cursor => cursor == "x") == 1
  })
}

test "a directory whose cursors go in a circle is incomplete" {
  Peers.accounts = [anns_account().finish(), accounts_json[4]]
  go_in_a_circle("directory", only_ann(), [no_id])
  with_services(() => {
    run = run_command("--csv")
    expect run.exit_code == 3 and outcomes_of(run) == "who needs_review 0.00, ann keep 0.00"
    expect run.stderr.contains("the directory gave 2 of 6 entries: its cursors went in a circle")
    expect Peers.asked.count(cursor => cursor == "x") == 1
  })
}

// ## From the services' lists to what's printed

type Flaw = unreadable_entry | repeated_entry | broken_page

// An account that has only an employee number to link it by. Ann is the employee and Bob the
// leaver.
data Seat { holder: Holder, price: Price }
type Price = free | cents(u16)

table Holder | number: Str {
  leaver     | "E2"
  stranger   | "E0"
  employee   | "E1"
}

fn Seat.cents(self) -> Int {
  if @price is :cents(cents) { cents } else { 0 }
}

fn Seat.entry(self, id: Str, used: Int? = none) -> json.Writer {
  account_entry(id, "", used: used, cost: Money.units(@cents()))
    .put("employee_number", @holder.number)
}

type Seats = List<Seat> where 3 <= it.size <= 8

fn as_amount(cents: Int) -> Text { "{cents / 100}.{(cents % 100).zero_pad(2)}" }

// No seat has been used, so each saves its cost. The employee keeps the first of theirs.
fn category_for(at: Int, seats: [Seat]) -> Text {
  match seats[at].holder {
    :leaver => "departed"
    :stranger => "ownerless"
    :employee if seats[..at].any(seat => seat.holder is :employee) => "duplicate"
    :employee => if seats[at].cents() > 0 { "unused" } else { "keep" }
  }
}

test "both layouts print each account once, and the totals add up" (seats: Seats) {
  run = audited(ann_and_bob(), List.filled_by(seats.size, at => seats[at].entry("seat{at}")))
  lines = run.text.stdout.lines().map(line => line.words().list().join(" "))
  expect run.rows().size == seats.size
    and lines.count(line => line.starts_with("seat")) == seats.size

  var totals = Map<Text, (Int, Int)>()
  for at, seat in seats {
    (category, saving) = (category_for(at, seats), as_amount(seat.cents()))
    row = run.row("seat{at}")
    expect row.category == category and row.monthly_cost == saving and row.possible_saving == saving
    expect lines.has(
      "seat{at}" + if seat.cents() > 0 { " could save {saving} a month" } else { "" }
    )
    for title in [category, "total"] {
      edit total = totals.get_or_insert(title, (0, 0))
      total = (total.0 + 1, total.1 + seat.cents())
    }
  }

  for title, (count, cents) in totals {
    expect lines.has("{title} {count} {as_amount(cents).with_commas()}")
  }
}

test "each flaw in either list gives a warning, in the report and the log, and exit 3" {
  (service, source) = each(("app", "the account list"), ("directory", "the directory"))
  var entries = if service == "app" { accounts_json } else { people_json }
  problem = match each(Flaw.all) {
    :unreadable_entry => {
      entries.push(`{"id": "odd"}`)
      "has 1 unreadable entry, starting with odd"
    }
    :repeated_entry => {
      entries.push(entries[0])
      "gave 5 of 6 entries: it changed while it was being read"
    }
    :broken_page => {
      Peers.broken = (service, 4)
      "gave 4 of 5 entries: a page failed"
    }
  }

  if service == "app" { Peers.accounts = entries } else { Peers.people = entries }
  with_services(() => {
    (text, sheet) = (run_command(""), run_command("--csv"))
    expect text.exit_code == 3 and text.stderr.starts_with("account-audit: {source} {problem}")
    expect sheet.exit_code == 3 and sheet.stderr == text.stderr
    expect text.stdout.contains("\nINCOMPLETE: {source} {problem}")
    expect outcomes_of(sheet).contains("departed") == (service == "app")
  })
}

// ## A busy service

// The application has a quick page for each list of statuses, and gives those before the page.
fn expect_whole_audit_despite(hiccups: [List<u16>]) {
  Peers.page_ms = 10
  Peers.hiccups = hiccups.flat_map(statuses => statuses + [200])
  Peers.people = ann_and_bob()
  seat = Seat { holder: :leaver, price: :cents(1) }
  Peers.accounts = List.filled_by(2 * hiccups.size, at => seat.entry("seat{at}").finish())
  with_services(() => {
    run = run_command("--csv")
    expect run.stderr == "" and run.exit_code == 0
    expect outcomes_of(run).count("departed") == 2 * hiccups.size
  })
}

test "a long list is read whole from a service that refuses every other call as too soon" {
  expect_whole_audit_despite(List.filled(100, [429]))
}

table Hiccup      | status: u16 {
  too_soon        | 429
  fault           | 500
  bad_gateway     | 502
  unavailable     | 503
  gateway_timeout | 504
}

type Hiccups = List<Hiccup> where it.size <= 4
type Pattern = List<Hiccups> where 1 <= it.size <= 3

test "however long a service stays busy, each page that comes within five tries is read" (
  pattern: Pattern,
) {
  expect_whole_audit_despite(
    List.filled_by(60, at => pattern[at % pattern.size].map(one => one.status))
  )
}

// ## Decisions
// Ann works here, and Bob left 200 days ago.

fn ann_and_bob() -> List<Text> { only_ann() + only_bob() }

const legal_note = `"Legal hold, see ""Ray"""`

test "a note is added to the evidence, and changes nothing else" {
  run = audited(ann_and_bob(), [bobs_account()], decided: "bob,,,{legal_note}")
  expect run.outcomes() == "bob departed 10.00" and run.sheet.stderr == ""
  expect run.row("bob").evidence.ends_with(`. Your note: Legal hold, see "Ray"`)
  expect run.text.stdout.contains(`. Your note: Legal hold, see "Ray"`)
}

test "with decisions, the CSV has their three columns at its end" {
  run = audited(ann_and_bob(), [anns_account(), bobs_account()], decided: "ann, e1 ,{ago(-30)},Hi")
  expect run.sheet.stdout.lines()[0]
    == "category,account,name,email,monthly_cost,possible_saving,evidence,owner,keep_until,note"
  expect run.rows().map(row => "{row.owner}|{row.keep_until}|{row.note}")
    == ["||", "' e1 |{ago(-30)}|Hi"]
}

test "a decision for an account that wasn't read is named, and the report is still complete" {
  run = audited(ann_and_bob(), [anns_account()], decided: "gone,E2,,\nANN,,,Hi\nundecided,,,")
  expect run.outcomes() == "ann keep 0.00" and not run.text.stdout.contains("INCOMPLETE")
  expect run.sheet.stderr
    == "account-audit: account gone has a decision, but wasn't among those read\n"
      + "account-audit: account ANN has a decision, but wasn't among those read\n"
}

test "an unreadable account needs review whatever is decided, and keeps its decision" {
  run = audited(
    ann_and_bob(),
    [json.object().put("id", "odd")],
    decided: "odd,E1,{ago(-30)},Hi",
    exit_code: 3,
  )
  expect run.outcomes() == "odd needs_review 0.00"
  expect run.row("odd").evidence.ends_with(" Your note: Hi")
    and run.row("odd").keep_until == ago(-30)
  expect not run.sheet.stderr.contains("has a decision")
}

test "an entry with no id doesn't take the decision for an id that's spelled like its label" {
  run = audited(
    ann_and_bob(),
    [json.object(), account_entry("entry 1", "", used: 300)],
    decided: "entry 1,,,Hi",
    exit_code: 3,
  )
  expect run.rows().map(row => "{row.category} {row.note}") == ["ownerless Hi", "needs_review "]
}

test "a bad decisions file is refused before any call" {
  (file, message): (Text?, Text) = each(
    (none, "can't read the decisions: "),
    ("account\n", "row 1 of the decisions: the header needs one of"),
    (
      "account,Keep until,keep_until,note\n",
      "row 1 of the decisions: the header repeats keep_until",
    ),
    ("account,keep_until\na,30/06/2027\n", "row 2 of the decisions: keep_until has to be a date"),
    ("account,keep_until\na,2027-02-30\n", "row 2 of the decisions: keep_until has to be a date"),
    ("account,owner\n,E1\n", "row 2 of the decisions: the decision has no account"),
    ("account,owner\na,E1\na,E1\n", "row 3 of the decisions: account a already has a decision"),
    ("account,owner\na,E1\na,E2\n", "row 3 of the decisions: account a already has a decision"),
  )
  with_services(() => {
    if file is some(text) { write_file("mine.csv", text) }
    run = run_command("--decisions mine.csv")
    expect run.exit_code == 2 and run.stdout == ""
    expect run.stderr.starts_with("account-audit: {message}")
    expect Peers.tokens.is_empty() and Peers.asked.is_empty()
  })
}

// ## Decided owners

fn work_and_home() -> List<json.Writer> {
  [
    account_entry("work", "ann@example.com", used: 40),
    account_entry("home", "ann.lee@mail.example", used: 1),
  ]
}

test "an account that's given to an employee is compared with their others" {
  expect audited(ann_and_bob(), work_and_home(), decided: "").outcomes()
    == "home needs_review 0.00, work keep 0.00"
  run = audited(ann_and_bob(), work_and_home(), decided: "home, e1 ,,")
  expect run.outcomes() == "work duplicate 10.00, home keep 0.00"
  expect run.row("home").evidence.starts_with("Linked to Ann Lee (E1) by your decision.")
}

fn made_after_bob_left(used: Int? = none) -> json.Writer {
  account_entry("old", "bob@example.com", made: 150, used).put("employee_number", "E2")
}

test "an owner settles the doubt about when an account was made" {
  (owner, used, expected): (Str, Int?, Str) = each(
    ("", none, "old needs_review 0.00"),
    ("E2", none, "old departed 10.00"),
    ("E2", 91, "old departed 10.00"),
    ("E2", 90, "old needs_review 0.00"),
    ("E9", none, "old needs_review 0.00"),
    ("E1", none, "old unused 10.00"),
  )
  run = audited(ann_and_bob(), [made_after_bob_left(used)], decided: "old,{owner},,")
  expect run.outcomes() == expected
  expect run.row("old").evidence.contains("your decision") == (owner != "")
}

test "an owner who has left isn't enough without the whole directory" {
  Peers.broken = ("directory", 2)
  people = ann_and_bob() + [person_entry("E3", "Cy", ["cy"], 10)]
  run = audited(people, [made_after_bob_left()], decided: "old,E2,,", exit_code: 3)
  expect run.outcomes() == "old needs_review 0.00"
}

test "an employee's account isn't departed because it's given to a leaver" {
  one = each(
    account_entry("a", "ann@example.com", used: 300),
    account_entry("a", "bob@example.com", used: 300).put("employee_number", "E1"),
  )
  run = audited(ann_and_bob(), [one], decided: "a,E2,,")
  expect run.outcomes() == "a needs_review 0.00"
  expect run.row("a").evidence.contains("Ann Lee (E1), who works here")
}

test "a closed account stays closed, whatever is decided" {
  closed = account_entry("a", "ann@example.com", used: 300, cost: 0).put("suspended", true)
  expect audited(ann_and_bob(), [closed], decided: "a,E2,{each("", ago(-30))},").outcomes()
    == "a closed 0.00"
}

test "an owner settles whose an account is once its address has passed on" {
  (owner, expected) =
    each(("E3", "new keep 0.00, old keep 0.00"), ("E1", "new duplicate 10.00, old keep 0.00"))
  run = audited([john(), jane(start: 200)], [johns_old(), johns_new()], decided: "old,{owner},,")
  expect run.outcomes() == expected
}

test "a robot's owner is its sponsor" {
  (owner, used, expected) = each(
    ("", 1, "bot unsponsored_robot 0.00"),
    ("E2", 1, "bot unsponsored_robot 0.00"),
    ("E2", 91, "bot unsponsored_robot 10.00"),
    ("E1", 1, "bot sponsored_robot 0.00"),
    ("E1", 91, "bot unused 10.00"),
    ("E9", 91, "bot needs_review 0.00"),
  )
  robot = robot_entry("bot", sponsor: "E2", used)
  expect audited(ann_and_bob(), [robot, anns_account()], decided: "bot,{owner},,").outcomes()
    == "{expected}, ann keep 0.00"
}

// ## Holds

test "a duplicate can be held, and a hold doesn't choose which account is kept" {
  run = audited(ann_and_bob(), work_and_home(), decided: "home, e1 ,,\nwork,,{ago(-30)},")
  expect run.outcomes() == "work held 0.00, home keep 0.00"
  expect run.row("work").evidence
    .ends_with(" You're keeping it until {ago(-30)}, or it would be duplicate.")
  expect run.text.stdout.contains("\ntotal                     2                     0.00\n")
  expect audited(ann_and_bob(), work_and_home(), decided: "home, e1 ,{ago(-30)},").outcomes()
    == "work duplicate 10.00, home keep 0.00"
}

test "a hold lasts through its date, and has its line in the summary after needs_review" {
  run = audited(ann_and_bob(), [bobs_account()], decided: "bob,,{ago(0)},{legal_note}")
  expect run.outcomes() == "bob held 0.00"
  expect run.row("bob").evidence
    .ends_with(`or it would be departed. Your note: Legal hold, see "Ray"`)
  expect run.text.stdout.contains(
    "needs_review              0                     0.00\n"
      + "held                      1                     0.00\n"
      + "sponsored_robot "
  )
}

test "a hold gives the same report however its heading is written" {
  header = each(
    "account,owner,Keep_until,note",
    "account, owner, keep_until, note",
    "Account,Owner,Keep until,Note",
    "ACCOUNT,OWNER,KEEP-UNTIL,NOTE",
  )
  row: Text = "bob,,{ago(-30)},"
  exact = audited(ann_and_bob(), [bobs_account()], decided: row)
  expect exact.outcomes() == "bob held 0.00"
  expect run_both_layouts("", "{header}\n{row}") == exact
}

test "once a hold has run out, the evidence says when" {
  run = audited(ann_and_bob(), [bobs_account()], decided: "bob,,{ago(1)},{legal_note}")
  expect run.outcomes() == "bob departed 10.00"
  expect run.row("bob").evidence
    .ends_with(" Your hold ran out after {ago(1)}. Your note: Legal hold, see \"Ray\"")
}

test "an id that a spreadsheet would change is held by itself, and again next month" {
  listed = [account_entry("007", "", used: 300), account_entry("7", "", used: 300)]
  run = audited(ann_and_bob(), listed, decided: "007,E1,{ago(-30)},=ask Ann\ngone,E2,,")
  expect run.outcomes() == "7 ownerless 10.00, '007 held 0.00"
  expect run.row("'007").evidence.contains("or it would be unused.")
  expect run.sheet.stderr.contains("account gone has a decision")
}

test "without the option, nothing mentions a hold" {
  with_services(() => {
    expect not run_command(each("", "--csv")).stdout.contains("held")
  })
}

// ## Drawn decisions

type DrawnOwner = undecided | employee | leaver | stranger
type DrawnDays = Int where -1 <= it <= 1

// A seat, how it's used, and its row in the decisions file.
data DecidedSeat {
  seat: Seat,
  is_robot: Bool,
  is_in_use: Bool,
  is_suspended: Bool,
  owner: DrawnOwner,
  kept_until: DrawnDays?,
  note: Text,
}

type DecidedSeats = List<DecidedSeat> where 2 <= it.size <= 6

// Each id needs a ' in the report.
fn entries_of(seats: [DecidedSeat]) -> List<json.Writer> {
  List.filled_by(seats.size, at => {
    drawn = seats[at]
    drawn.seat.entry("0{at}", used: if drawn.is_in_use { 1 } else { 300 })
      .put("kind", if drawn.is_robot { "robot" } else { "person" })
      .raw("sponsor", json.object().put("employee_number", drawn.seat.holder.number).finish())
      .put("suspended", drawn.is_suspended)
  })
}

fn decision_rows(seats: [DecidedSeat]) -> Text {
  var out = csv.Writer.for_programs(',')
  for at, seat in seats {
    owner = match seat.owner {
      :undecided => ""
      :employee => "e1"
      :leaver => "E2"
      :stranger => "09"
    }

    out.write_row(["0{at}", owner, seat.kept_until.map(days => ago(days)) else "", seat.note])
  }

  out.take_text()
}

test "a hold changes only its own account, and no decision does harm" (seats: DecidedSeats) {
  listed = entries_of(seats)
  unheld_seats = seats.map(seat => DecidedSeat { ..seat, kept_until: none, note: "" })
  (held, unheld) = (
    audited(ann_and_bob(), listed, decided: decision_rows(seats)),
    audited(ann_and_bob(), listed, decided: decision_rows(unheld_seats)),
  )
  for at, seat in seats {
    (row, usual) = (held.row("'0{at}"), unheld.row("'0{at}"))
    is_kept = seat.kept_until is some(days) and days <= 0
    if is_kept and usual.category is not "keep" | "sponsored_robot" | "closed" {
      expect row.category == "held" and row.evidence.contains("it would be {usual.category}.")
    } else {
      expect row.category == usual.category and row.possible_saving == usual.possible_saving
    }

    if is_kept { expect row.possible_saving == "0.00" }
    if seat.owner is not :undecided { expect usual.category != "ownerless" }
    if seat.owner is :employee | :stranger or (seat.is_in_use and not seat.is_suspended) {
      expect usual.category != "departed"
    }
  }
}

// ## Only what's left to do

fn guests_account() -> json.Writer { account_entry("guest", "guest@example.com", used: 5) }

fn three_fine_accounts() -> List<json.Writer> {
  [
    robot_entry("deploy", sponsor: "E1", used: 1),
    account_entry("ann", "ann@example.com", used: 1),
    account_entry("trial", "", used: none, cost: 0).put("suspended", true),
  ]
}

fn one_of_each() -> List<json.Writer> {
  three_fine_accounts() + [
    guests_account(),
    robot_entry("backup", sponsor: "E2", used: 1),
    robot_entry("sync", sponsor: "E1", used: 91),
    account_entry("ann-old", "ann@example.com", used: 400),
    account_entry("stranger", "", used: 300),
    bobs_account(),
  ]
}

const six_to_do = "bob departed 10.00, stranger ownerless 10.00, ann-old duplicate 10.00, "
  + "sync unused 10.00, backup unsponsored_robot 0.00, guest needs_review 0.00"

data Compared { to_do: Reports, usual: Reports }

// --to-do mustn't change what's logged, or the exit code.
fn compared(
  accounts: [json.Writer],
  options: Str = "",
  decided: Str? = none,
  people: [Text] = ann_and_bob(),
  exit_code: Int = 0,
) -> Compared {
  to_do = audited(people, accounts, "--to-do {options}", decided, exit_code)
  usual = audited(people, accounts, options, decided, exit_code)
  expect to_do.text.stderr == usual.text.stderr
  Compared { to_do, usual }
}

// Returns the outcomes that the text lists. The sections to do come first, so up to its closing
// line it has to be the start of the usual text.
fn Compared.listed(self, left_out: Int) -> Text {
  body = @to_do.text.stdout.strip_suffix("\nNot listed: {left_out}\n")
    else panic("it has that closing line")
  expect @usual.text.stdout.starts_with(body)

  var found = List<Text>()
  for section in body.split_text("\n\n")[2..] {
    lines = section.lines()
    expect lines.size > 1
    (category, _) = lines[0].cut(':')
    for at in 1..lines.size by 2 {
      (account, _) = lines[at].trim().cut(' ')
      (_, saving) = lines[at].trim_suffix(" a month").cut_text("could save ")
      found.push("{account} {category} {saving else "0.00"}")
    }
  }

  found.join(", ")
}

fn Compared.summary_has(self, line: Str) -> Bool {
  @to_do.text.stdout.lines().any(one => one.words().list().join(" ") == line)
}

test "--to-do lists the accounts that need something, and counts the others" {
  run = compared(one_of_each())
  expect run.listed(left_out: 3) == six_to_do
  expect run.summary_has("total 9 40.00")
  expect run.to_do.text.stdout.contains("They also have account ann (")
}

test "with nothing to do, the text is its first line, the summary and the number left out" {
  run = compared(three_fine_accounts())
  expect run.listed(left_out: 3) == ""
  expect run.summary_has("total 3 0.00")
}

test "with nothing to leave out, --to-do changes nothing" {
  run = compared(each([bobs_account(), guests_account()], []))
  expect run.to_do == run.usual
}

test "--to-do follows --idle-days" {
  run = compared(one_of_each(), "--idle-days 91")
  expect run.summary_has("total 9 30.00")
  expect run.listed(left_out: 4) == six_to_do.replace("sync unused 10.00, ", "")
}

test "--to-do counts a held account without listing it" {
  run = compared(one_of_each(), decided: "bob,,{ago(-30)},")
  expect run.summary_has("held 1 0.00") and run.summary_has("total 9 30.00")
  expect run.listed(left_out: 4) == six_to_do.replace("bob departed 10.00, ", "")
}

test "--to-do lists an account again once its hold has run out" {
  run = compared(one_of_each(), decided: "bob,,{ago(1)},")
  expect run.listed(left_out: 3) == six_to_do
  expect run.to_do.text.stdout.contains("Your hold ran out after {ago(1)}.")
}

test "--to-do keeps the warnings about part of a directory" {
  Peers.broken = ("directory", 2)
  run = compared(
    one_of_each(),
    people: ann_and_bob() + [person_entry("E3", "Cy", ["cy"], 10)],
    exit_code: 3,
  )
  expect run.to_do.text.stdout.count("\nINCOMPLETE: ") == 2
  expect run.summary_has("total 9 20.00")
  expect run.listed(left_out: 3)
    == "ann-old unused 10.00, sync unused 10.00, backup needs_review 0.00, "
      + "bob needs_review 0.00, guest needs_review 0.00, stranger needs_review 0.00"
}

test "--to-do lists an unreadable account" {
  accounts = one_of_each() + [json.object().put("id", "broken").put("monthly_cost", 10)]
  expected = six_to_do.replace("guest", "broken needs_review 0.00, guest")
  run = compared(accounts, exit_code: 3)
  expect run.listed(left_out: 3) == expected and run.to_do.outcomes() == expected
}

test "--to-do leaves the same rows out of the CSV, and the others as they are" {
  run = compared(one_of_each())
  expect run.to_do.outcomes() == six_to_do
  expect run.to_do.sheet.stdout.lines() == run.usual.sheet.stdout.lines()[..7]
}

test "with nothing to do, the CSV is just the header" {
  run = compared(three_fine_accounts(), decided: each(none, ""))
  expect run.to_do.sheet.stdout.lines() == run.usual.sheet.stdout.lines()[..1]
}

test "--to-do keeps a row that has a decision in the CSV, though not in the text" {
  decided = "bob,,{ago(-30)},\nbackup,E1,,\nann,,{ago(-30)},\ntrial,,,Ask Ann\ngone,E2,,"
  run = compared(one_of_each(), decided: decided)
  expect run.listed(left_out: 5)
    == "stranger ownerless 10.00, ann-old duplicate 10.00, sync unused 10.00, guest needs_review 0.00"
  expect run.to_do.sheet.stderr.contains("account gone has a decision")
  expect run.to_do.sheet.stdout.lines() == run.usual.sheet.stdout.lines()
    .filter(line => not line.starts_with("sponsored_robot,deploy,"))
}

test "a CSV made with --to-do, given back as the file, yields the same reports" (
  seats: DecidedSeats,
) {
  run = compared(entries_of(seats), decided: decision_rows(seats))
  expect run.to_do.sheet.stdout.lines()[0] == run.usual.sheet.stdout.lines()[0]
  expect run.to_do.rows() == run.usual.rows().filter(
    row => row.category is not "held" | "sponsored_robot" | "keep" | "closed"
      or (row.owner, row.keep_until, row.note) != ("", "", "")
  )

  // `audited` has already given the CSV back with --to-do.
  expect run_both_layouts("", run.to_do.sheet.stdout) == run.usual
}

test "the help describes --to-do" {
  with_services(() => {
    line = run_command("--help").stdout.lines().first_where(one => one.contains("--to-do"))
    expect line is some(text) and text.contains("leave out held, sponsored_robot, keep and closed")
  })
}
