// Lays out the review list, for reading or for a spreadsheet.
import csv
import printf
import time { Date }
import unicode
import ./accounts { Cost, Money }
import ./audit { Category, Finding }
import ./decisions { Decision, Decisions }
import ./directory { Directory }
import ./evidence
import ./formats { Unreadable }
import ./holds

// `cost` is none for an account that couldn't be read.
pub data Row {
  category: Category,
  id: Text,
  name: Text,
  email: Text,
  cost: Cost?,
  saving: Cost,
  evidence: Text,
  decision: Decision = Decision {},
}

// Each warning says how the audit is incomplete. `strays` are the accounts that have a decision but
// weren't among those read.
pub data Report {
  today: Date,
  rows: List<Row>,
  warnings: List<Text>,
  shows_decisions: Bool = false,
  strays: List<Text> = [],
}

pub fn rows(
  findings: [Finding],
  unreadable: [Unreadable],
  staff: Directory,
  decided: Decisions?,
  today: Date,
) -> List<Row> {
  claim result.size == findings.size + unreadable.size
  claim every at, finding in findings { is_row_for(result[at], finding, decided, today) }
  claim every row in result[findings.size..] { row.category is :needs_review and row.saving == 0 }
  claim every at, entry in unreadable {
    result[findings.size + at].decision == decisions.about(entry.id, decided)
  }

  judged = findings.map(finding => {
    decision = decisions.about(finding.account.id, decided)
    verdict = holds.apply(finding, decision.keep_until, today)
    held_from = if verdict.category is :held { finding.category } else { none }
    Row {
      category: verdict.category,
      id: finding.account.id,
      name: finding.account.name,
      email: finding.account.email,
      cost: finding.account.monthly_cost,
      saving: verdict.saving,
      evidence: evidence.explain(finding, findings, staff)
        + evidence.about_decision(decision, held_from, today),
      decision,
    }
  })

  judged + unreadable.map(entry => {
    decision = decisions.about(entry.id, decided)
    Row {
      category: :needs_review,
      id: entry.label(),
      name: "",
      email: "",
      cost: none,
      saving: 0,
      evidence: "The application's entry can't be read: {entry.problem}."
        + evidence.about_decision(decision, held_from: none, today),
      decision,
    }
  })
}

// The row has the account's decision, and the audit's verdict unless the account's own hold
// applies.
pub spec fn is_row_for(row: Row, finding: Finding, decided: Decisions?, today: Date) -> Bool {
  verdict = holds.apply(finding, row.decision.keep_until, today)
  row.id == finding.account.id
    and row.decision == decisions.about(finding.account.id, decided)
    and row.category == verdict.category
    and row.saving == verdict.saving
}

table advice(category: Category) -> Str {
  :departed          => "the person has left"
  :ownerless         => "nobody in the directory matches"
  :duplicate         => "the person has another account"
  :unused            => "paid for, but idle or suspended"
  :unsponsored_robot => "find it a sponsor before you remove anything"
  :needs_review      => "the evidence doesn't settle it"
  :held              => "you've decided to keep it for now"
  :sponsored_robot   => "its sponsor works here"
  :keep              => "the person works here"
  :closed            => "suspended and free"
}

// With `to_do`, the accounts that need nothing from the administrator are left out.
pub fn is_listed(category: Category, to_do: Bool) -> Bool {
  claim result == not (to_do and category is :held | :sponsored_robot | :keep | :closed)

  match category {
    :departed | :ownerless | :duplicate | :unused | :unsponsored_robot | :needs_review => true
    :held | :sponsored_robot | :keep | :closed => not to_do
  }
}

// The largest savings come first.
fn Report.rows_in(self, category: Category) -> List<Row> {
  claim every row: Row {
    result.count_of(row) == if row.category == category { @rows.count_of(row) } else { 0 }
  }

  var found = @rows.filter(row => row.category == category)
  found.sort_by(row => (-row.saving.units, row.id[..]))
  found
}

pub fn Report.text(self, to_do: Bool = false) -> Text {
  // It's the warnings, the totals, the accounts and the number left out, and nothing else. Each has
  // its own claims.
  claim result
    == @heading().bytes
      + ['\n']
      + aligned(@summary()).bytes
      + @details(to_do).bytes
      + @closing(to_do).bytes

  "{@heading()}\n{aligned(@summary())}{@details(to_do)}{@closing(to_do)}"
}

fn aligned(lines: [List<Text>]) -> Text { unicode.format_table(lines, [:left, :right, :right]) }

fn Report.heading(self) -> Text {
  claim result
    == "Account audit as of {@today}\n".bytes
      + @warnings.flat_map(warning => "INCOMPLETE: {printf.replace_control_chars(warning)}\n".bytes)

  var out = "Account audit as of {@today}\n"
  for warning in @warnings {
    out.add("INCOMPLETE: {printf.replace_control_chars(warning)}\n")
  }

  out
}

// The line gives the number of these rows, and the sum of their savings.
spec fn adds_up(line: [Text], title: Str, counted: [Row]) -> Bool {
  line.size == 3
    and line[0] == title
    and line[1] == signed_decimal(counted.size)
    and any saving: Money {
      saving.units == counted.sum(row => row.saving.units) and line[2] == amount(saving)
    }
}

// Without decisions nothing can be held, so the summary has no line for it.
fn Report.categories(self) -> List<Category> {
  claim every category: Category {
    result.count_of(category) == if category is :held and not @shows_decisions { 0 } else { 1 }
  }

  Category.all.filter(category => @shows_decisions or category is not :held)
}

fn Report.summary(self) -> List<List<Text>> {
  claim result.size == @categories().size + 2
  claim every at, category in @categories() {
    adds_up(result[at + 1], category.name, @rows.filter(row => row.category == category))
  }

  claim adds_up(result[result.size - 1], "total", @rows)

  var lines: List<List<Text>> = [["Category", "Accounts", "Possible saving a month"]]
  for category in @categories() {
    lines.push(summary_line(category.name, @rows.filter(row => row.category == category)))
  }

  lines.push(summary_line("total", @rows))
  lines
}

fn summary_line(title: Str, counted: [Row]) -> List<Text> {
  claim adds_up(result, title, counted)

  [title, "{counted.size}", amount(counted.sum(row => row.saving))]
}

fn amount(money: Money) -> Text { money.text().with_commas() }

fn Report.details(self, to_do: Bool) -> Text {
  claim result
    == listed_categories(to_do).flat_map(category => section(category, @rows_in(category)).bytes)

  listed = listed_categories(to_do)
  var out = ""
  for at, category in listed {
    // Without this, a fresh search doesn't always find the proof.
    invariant out == listed[..at].flat_map(one => section(one, @rows_in(one)).bytes)

    out.add(section(category, @rows_in(category)))
  }

  out
}

fn listed_categories(to_do: Bool) -> List<Category> {
  claim every category: Category {
    result.count_of(category) == if is_listed(category, to_do) { 1 } else { 0 }
  }

  // They come in the order in which the categories are declared.
  claim every at in 1..result.size { Int(result[at - 1]) < Int(result[at]) }

  Category.all.filter(category => is_listed(category, to_do))
}

fn Report.closing(self, to_do: Bool) -> Text {
  spec count = @rows.count(row => not is_listed(row.category, to_do))
  claim if count == 0 {
    result == ""
  } else {
    result == "\nNot listed: ".bytes + signed_decimal(count) + ['\n']
  }

  claim to_do or result == ""

  left_out = @rows.count(row => not is_listed(row.category, to_do))
  if left_out == 0 { "" } else { "\nNot listed: {left_out}\n" }
}

fn section(category: Category, listed: [Row]) -> Text {
  claim if listed.is_empty() {
    result == ""
  } else {
    result
      == "\n{category.name}: {advice(category)}\n".bytes + listed.flat_map(row => row.text().bytes)
  }

  if listed.is_empty() { return "" }
  var out = "\n{category.name}: {advice(category)}\n"
  for row in listed { out.add(row.text()) }
  out
}

fn Row.text(self) -> Text {
  // Whatever the services sent, an account takes two lines, and so can't pass for several.
  claim result.bytes.count_of('\n') == 2
  claim result.starts_with("  {printf.replace_control_chars(@id)}")
  claim if @saving > 0 {
    result.ends_with(
      "could save {@saving} a month\n    {printf.replace_control_chars(@evidence)}\n"
    )
  }

  var heading = printf.replace_control_chars(@id)
  add_part(edit heading, printf.replace_control_chars(@name))
  add_part(edit heading, printf.replace_control_chars(@email))
  if @saving > 0 { add_part(edit heading, "could save {@saving} a month") }
  "  {heading}\n    {printf.replace_control_chars(@evidence)}\n"
}

fn add_part(edit line: Text, part: Str) {
  if not line.is_empty() and not part.is_empty() { line.add("  ") }
  line.add(part)
}

// Every row, in the order that it's printed.
fn Report.in_order(self) -> List<Row> {
  claim is_permutation(result, @rows)

  var listed = List<Row>()
  for at, category in Category.all {
    invariant every row: Row {
      listed.count_of(row) == if Int(row.category) < at { @rows.count_of(row) } else { 0 }
    }

    listed.append(@rows_in(category))
  }

  listed
}

// The CSV's columns, in order. A case's name is its heading. :words stops a spreadsheet from
// changing a cell that looks like a number, such as the owner 007, which has to come back as it
// was.
table Column      | format: csv.ColumnFormat | is_decision: Bool {
  category        | :general                 | false
  account         | :words                   | false
  name            | :words                   | false
  email           | :general                 | false
  monthly_cost    | :general                 | false
  possible_saving | :general                 | false
  evidence        | :general                 | false
  owner           | :words                   | true
  keep_until      | :general                 | true
  note            | :words                   | true
}

const usual_columns: List<Column> = Column.all.filter(column => not column.is_decision)

fn csv_columns(shows_decisions: Bool) -> [Column] {
  if shows_decisions { Column.all } else { usual_columns }
}

fn csv_header(shows_decisions: Bool) -> List<Text> {
  csv_columns(shows_decisions).map(column => column.name)
}

fn Row.cell(self, column: Column) -> Text {
  match column {
    :category => @category.name
    :account => @id
    :name => @name
    :email => @email
    :monthly_cost => if @cost is some(cost) { "{cost}" } else { "" }
    :possible_saving => "{@saving}"
    :evidence => @evidence
    :owner => @decision.owner
    :keep_until => if @decision.keep_until is some(day) { "{day}" } else { "" }
    :note => @decision.note
  }
}

fn Row.cells(self, shows_decisions: Bool) -> List<Text> {
  // What an administrator acts on is under the right heading.
  spec header = csv_header(shows_decisions)
  claim result.size == header.size == if shows_decisions { 10 } else { 7 }
  claim header[0] == "category" and result[0] == @category.name
  claim header[1] == "account" and result[1] == @id
  claim header[5] == "possible_saving" and result[5] == "{@saving}"
  claim if shows_decisions {
    header[7] == "owner"
      and result[7] == @decision.owner
      and header[8] == "keep_until"
      and (if @decision.keep_until is some(day) { result[8] == "{day}" } else { result[8] == "" })
      and header[9] == "note"
      and result[9] == @decision.note
  }

  csv_columns(shows_decisions).map(column => @cell(column))
}

// The CSV may be next month's decisions file, so a row that has a decision is never left out of it.
fn Row.is_in_csv(self, to_do: Bool) -> Bool {
  is_listed(@category, to_do) or @decision != Decision {}
}

fn Report.csv_rows(self, to_do: Bool) -> List<Row> {
  claim every row: Row {
    has_decision =
      row.decision.owner != "" or row.decision.keep_until is not none or row.decision.note != ""
    result.count_of(row)
      == if is_listed(row.category, to_do) or has_decision { @rows.count_of(row) } else { 0 }
  }

  claim to_do or result == @in_order()

  var listed = @in_order()
  listed.retain(row => row.is_in_csv(to_do))
  listed
}

pub fn Report.csv(self, to_do: Bool = false) -> Text {
  // It reads back as the header, and then a line for each row that isn't left out.
  claim result.starts_with("\u{feff}")
    and csv.is_written_table(
      result.bytes[3..],
      [csv_header(@shows_decisions)] + @csv_rows(to_do).map(row => row.cells(@shows_decisions)),
      ',',
      true,
    )

  listed = @csv_rows(to_do)
  header = csv_header(@shows_decisions)
  spec lines = [header] + listed.map(row => row.cells(@shows_decisions))
  var out = csv.Writer.for_people(',', csv_columns(@shows_decisions).map(column => column.format))
  out.write_row(header)
  proof csv.written_table_grows(out.pending_text(), [], lines, 0, out)
  for at, row in listed {
    // What's been written so far reads back as the lines so far.
    invariant csv.is_written_table(out.pending_text(), lines[..at + 1], ',', true)

    spec before = out.pending_text()
    out.write_row(row.cells(@shows_decisions))
    proof csv.written_table_grows(out.pending_text(), before, lines, at + 1, out)
  }

  // Without this mark, Excel garbles accented names.
  "\u{feff}{out.take_text()}"
}
