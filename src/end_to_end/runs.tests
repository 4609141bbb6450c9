// Runs the real main against the fake services, on a simulated network and clock, and reads its
// report. Each test begins on 2027-03-01 at 09:00 UTC, when the report's date is 2027-02-28.
import csv
import json
import server/scenarios { CommandResult, Peers, peer_address, read_file, run_command, write_file }
import /src/main
import ./services { Services }

with scenarios
with Peers = Services {}

// ## Running the tool

pub fn with_services(scene: fn()) {
  variables: [Str] = [
    "APP_URL={peer_address("app")}",
    "APP_TOKEN_URL={peer_address("app-login")}/token",
    "APP_CLIENT_ID=audit",
    "APP_CLIENT_SECRET=app-secret+1",
    "DIRECTORY_URL={peer_address("directory")}",
    "DIRECTORY_TOKEN_URL={peer_address("directory-login")}/token",
    "DIRECTORY_CLIENT_ID=audit",
    "DIRECTORY_CLIENT_SECRET=directory-secret+1",
  ]
  scenarios.run(main.main, autostart: false, settings: variables, scene)
}

pub data Reports { sheet: CommandResult, text: CommandResult }

// Audits these lists in both layouts. If there's to be a decisions file, `decided` has its rows,
// and the CSV has to give the same reports again when it's used as the file.
pub fn audited(
  people: [Text],
  accounts: [json.Writer],
  options: Str = "",
  decided: Str? = none,
  exit_code: Int = 0,
) -> Reports {
  Peers.people = people
  Peers.accounts = accounts.map(entry => entry.finish())
  file: Text? = if decided is some(rows) { "account,owner,keep_until,note\n{rows}" } else { none }
  first = run_both_layouts(options, file)
  expect first.sheet.exit_code == exit_code
  if decided is not none {
    again = run_both_layouts(options, first.sheet.stdout)
    expect again.sheet.stdout == first.sheet.stdout and again.text.stdout == first.text.stdout
    expect again.sheet.exit_code == exit_code
    expect again.sheet.stderr.lines()
      == first.sheet.stderr.lines().filter(line => not line.contains("has a decision"))
  } else if exit_code == 0 {
    expect first.sheet.stderr == ""
  }

  first
}

// The two runs have to log the same, exit in the same way and leave the decisions file alone.
pub fn run_both_layouts(options: Str, file: Str?) -> Reports {
  var runs = List<CommandResult>()
  with_services(() => {
    if file is some(contents) { write_file("mine.csv", contents) }
    given: Text = if file is none { options } else { "{options} --decisions mine.csv" }
    runs = [run_command("{given} --csv"), run_command(given)]
    if file is some(contents) { expect read_file("mine.csv") == contents }
  })

  [sheet, text] = runs else panic("it ran twice")
  expect text.stderr == sheet.stderr and text.exit_code == sheet.exit_code
  Reports { sheet, text }
}

// ## Reading its report

// The last three are blank in a report that's made without decisions.
pub data Row {
  category: Text,
  account: Text,
  name: Text,
  email: Text,
  monthly_cost: Text,
  possible_saving: Text,
  evidence: Text,
  owner: Text,
  keep_until: Text,
  note: Text,
}

pub fn rows_of(sheet: CommandResult) -> List<Row> {
  lines = csv.rows(sheet.stdout, ',')
  header = lines[0]
  lines[1..].map(cells => Row {
    category: cell("category", header, cells),
    account: cell("account", header, cells),
    name: cell("name", header, cells),
    email: cell("email", header, cells),
    monthly_cost: cell("monthly_cost", header, cells),
    possible_saving: cell("possible_saving", header, cells),
    evidence: cell("evidence", header, cells),
    owner: cell("owner", header, cells),
    keep_until: cell("keep_until", header, cells),
    note: cell("note", header, cells),
  })
}

fn cell(heading: Str, header: [Text], cells: [Text]) -> Text {
  cells[header.find_where(one => one == heading) else return ""]
}

// Returns each row's account, category and saving, as in "bo departed 10.00, ann keep 0.00".
pub fn outcomes_of(sheet: CommandResult) -> Text {
  rows_of(sheet).map(row => "{row.account} {row.category} {row.possible_saving}").join(", ")
}

pub fn Reports.outcomes(self) -> Text { outcomes_of(@sheet) }
pub fn Reports.rows(self) -> List<Row> { rows_of(@sheet) }

pub fn Reports.row(self, account: Str) -> Row {
  @rows().first_where(row => row.account == account) else panic("the account is listed")
}
