// The administrator's own decisions about accounts, and the CSV file that has them.
import csv
import time { Date }
import unicode
import ./accounts { Account }
import ./directory { EmployeeNumber }

// `owner` and `note` are as they were written, so that the report can give them back.
pub data Decision { owner: Text = "", keep_until: Date? = none, note: Text = "" }

// The key is an account's exact id.
pub type Decisions = Map<Text, Decision>

// An account with no decision has a blank one. So does an entry with no id.
pub fn about(id: Str?, decisions: Decisions?) -> Decision {
  claim if id is some(account) and decisions is some(given) and given.has(account) {
    given.get(account) == result
  } else {
    result.owner == "" and result.keep_until is none and result.note == ""
  }

  if id is some(account) and decisions is some(given) and given.get(account) is some(found) {
    return found
  }

  Decision {}
}

// The owner is all that the audit learns of a decision, so a date or a note can't sway it.
pub fn with_owners(take listed: List<Account>, decisions: Decisions?) -> List<Account> {
  claim result.size == (old listed).size
  claim every at, account in old listed {
    result[at] == Account {
      ..account,
      decided_owner: EmployeeNumber.read(about(account.id, decisions).owner),
    }
  }

  for edit account in listed {
    account.decided_owner = EmployeeNumber.read(about(account.id, decisions).owner)
  }

  listed
}

// What's wrong with the file. The header is row 1.
pub data Mistake { row: Int, problem: Text }

// The position of each heading that the file has.
data Columns { account: Size, owner: Size?, keep_until: Size?, note: Size?, count: Size }

pub fn parse(contents: [u8]) -> Decisions {
  var reader = reader_of(text_of(contents))
  if not next_row(edit reader) { fail Mistake { row: 1, problem: "there's no header" } }
  columns = columns_of(reader.row)

  var decisions = Decisions()
  while next_row(edit reader) {
    row = reader.row_number
    decision = decision_in(reader.row, columns, row) else continue
    account = cell_at(reader.row, columns.account)
    if is_blank(account) { fail Mistake { row, problem: "the decision has no account" } }
    if decisions.has(account) {
      fail Mistake { row, problem: "account {account} already has a decision" }
    }

    decisions[account] = decision
  }

  decisions
}

fn text_of(contents: [u8]) -> Text {
  at = contents.find_invalid_utf8() else return contents.utf8_lossy()

  // The first bad byte is in the last row of the text that ends with it.
  so_far = contents[..at + 1].utf8_lossy()
  var reader = reader_of(so_far), row = 1
  while reader.next() catch _ { false } { row = reader.row_number }
  fail Mistake { row: max(row, reader.row_number), problem: "it isn't UTF-8" }
}

// Blank lines above the header are left out, so that it's always row 1.
fn reader_of(text: Str) -> csv.Reader {
  var rest = text.trim_prefix("\u{feff}")
  while (rest.strip_prefix("\n") else rest.strip_prefix("\r\n")) is some(after) { rest = after }
  csv.reader(rest, ',')
}

fn next_row(edit reader: csv.Reader) -> Bool {
  reader.next() catch e {
    fail Mistake { row: reader.row_number, problem: "{e.kind.message()}" }
  }
}

fn columns_of(cells: [Text]) -> Columns {
  header = cells.map(cell => heading_of(cell))
  columns = Columns {
    account: column_of(header, "account")
      else fail Mistake { row: 1, problem: "the header lacks account" },
    owner: column_of(header, "owner"),
    keep_until: column_of(header, "keep_until"),
    note: column_of(header, "note"),
    count: header.size,
  }

  if columns.owner is none and columns.keep_until is none and columns.note is none {
    fail Mistake { row: 1, problem: "the header needs one of owner, keep_until and note" }
  }

  columns
}

// Case and surrounding spaces don't count, and a space or a hyphen stands for an underscore.
fn heading_of(cell: Str) -> Text { unicode.name_key(cell).replace(" ", "_").replace("-", "_") }

fn column_of(header: [Text], heading: Str) -> Size? {
  if header.count(cell => cell == heading) > 1 {
    fail Mistake { row: 1, problem: "the header repeats {heading}" }
  }

  header.find_where(cell => cell == heading)
}

// Returns none for a row that decides nothing.
fn decision_in(cells: [Text], columns: Columns, row: Int) -> Decision? {
  if cells.size > columns.count and not cells[columns.count..].all(cell => is_blank(cell)) {
    fail Mistake { row, problem: "it has more cells than the header" }
  }

  owner = cell_at(cells, columns.owner)
  date = cell_at(cells, columns.keep_until)
  note = cell_at(cells, columns.note)
  if is_blank(owner) and is_blank(date) and is_blank(note) { return none }

  keep_until = Date.parse(unicode.trim(date))
  if keep_until is none and not is_blank(date) {
    fail Mistake { row, problem: "keep_until has to be a date such as 2027-06-30, not {date}" }
  }

  Decision { owner, keep_until, note }
}

fn cell_at(cells: [Text], column: Size?) -> Text {
  at = column else return ""
  unmarked(cells.get(at) else return "")
}

// Takes off a ' only where the report would have added it. The library alone would also take it off
// '90s or 'a1.
fn unmarked(cell: Str) -> Text {
  plain = csv.unescape_formula(cell)
  if plain == cell { return plain }

  var out = csv.Writer.for_people(',', [:words])
  out.write_row([plain])
  written = csv.rows(out.take_text(), ',') catch _ { panic("what's written as CSV reads back") }
  if written[0][0] == cell { plain } else { cell }
}

pub fn is_blank(cell: Str) -> Bool { unicode.trim(cell).is_empty() }
