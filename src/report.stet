// Lays out the review list, for reading or for a spreadsheet.
import csv
import printf
import time { Date }
import unicode
import ./accounts { Cost, Money }
import ./audit { Category, Finding }
import ./directory { Directory }
import ./evidence
import ./formats { Unreadable }

// `cost` is none for an account that couldn't be read.
pub data Row {
  category: Category,
  id: Text,
  name: Text,
  email: Text,
  cost: Cost?,
  saving: Cost,
  evidence: Text,
}

// Each warning says how the audit is incomplete.
pub data Report { today: Date, rows: List<Row>, warnings: List<Text> }

pub fn rows(findings: [Finding], unreadable: [Unreadable], staff: Directory) -> List<Row> {
  claim result.size == findings.size + unreadable.size
  claim every at, finding in findings {
    result[at].id == finding.account.id
      and result[at].category == finding.category
      and result[at].saving == finding.saving
  }

  judged = findings.map(finding => Row {
    category: finding.category,
    id: finding.account.id,
    name: finding.account.name,
    email: finding.account.email,
    cost: finding.account.monthly_cost,
    saving: finding.saving,
    evidence: evidence.explain(finding, findings, staff),
  })

  judged + unreadable.map(entry => Row {
    category: :needs_review,
    id: entry.label(),
    name: "",
    email: "",
    cost: none,
    saving: 0,
    evidence: "The application's entry can't be read: {entry.problem}.",
  })
}

table advice(category: Category) -> Str {
  :departed          => "the person has left"
  :ownerless         => "nobody in the directory matches"
  :duplicate         => "the person has another account"
  :unused            => "paid for, but idle or suspended"
  :unsponsored_robot => "find it a sponsor before you remove anything"
  :needs_review      => "the evidence doesn't settle it"
  :sponsored_robot   => "its sponsor works here"
  :keep              => "the person works here"
  :closed            => "suspended and free"
}

// The largest savings come first.
fn Report.rows_in(self, category: Category) -> List<Row> {
  claim every row: Row {
    result.count_of(row) == if row.category == category { @rows.count_of(row) } else { 0 }
  }

  var found = @rows.filter(row => row.category == category)
  found.sort_by(row => (-row.saving.units, row.id[..]))
  found
}

pub fn Report.text(self) -> Text {
  var out = "Account audit as of {@today}\n"
  for warning in @warnings {
    out.add("INCOMPLETE: {printf.replace_control_chars(warning)}\n")
  }

  var summary: List<List<Text>> = [["Category", "Accounts", "Possible saving a month"]]
  var details = ""
  for category in Category.all {
    found = @rows_in(category)
    summary.push(summary_line(category.name, found))
    if found.is_empty() { continue }
    details.add("\n{category.name}: {advice(category)}\n")
    for row in found { details.add(row.text()) }
  }

  summary.push(summary_line("total", @rows))
  "{out}\n{unicode.format_table(summary, [:left, :right, :right])}{details}"
}

fn summary_line(title: Str, counted: [Row]) -> List<Text> {
  saving: Money = counted.sum(row => row.saving)
  [title, "{counted.size}", saving.text().with_commas()]
}

fn Row.text(self) -> Text {
  var parts: List<Text> = [@id, @name, @email]
  if @saving > 0 { parts.push("could save {@saving} a month") }
  heading = parts.filter(part => not part.is_empty()).join("  ")
  "  {printf.replace_control_chars(heading)}\n    {printf.replace_control_chars(@evidence)}\n"
}

// Every row, in the order that it's printed.
fn Report.in_order(self) -> List<Row> {
  claim is_permutation(result, @rows)

  var listed = List<Row>()
  for at, category in Category.all {
    invariant every row: Row {
      listed.count_of(row) == if Int(row.category) < at { @rows.count_of(row) } else { 0 }
    }

    listed.append(@rows_in(category))
  }

  listed
}

const csv_header: List<Text> = [
  "category", "account", "name", "email", "monthly_cost", "possible_saving", "evidence",
]

fn Row.cells(self) -> List<Text> {
  // What an administrator acts on is under the right heading.
  claim result.size == csv_header.size
  claim csv_header[0] == "category" and result[0] == @category.name
  claim csv_header[1] == "account" and result[1] == @id
  claim csv_header[5] == "possible_saving" and result[5] == "{@saving}"

  cost: Text = if @cost is some(known) { "{known}" } else { "" }
  [@category.name, @id, @name, @email, cost, "{@saving}", @evidence]
}

pub fn Report.csv(self) -> Text {
  // It reads back as the header, and then a line for each row.
  claim result.starts_with("\u{feff}")
    and csv.is_written_table(
      result.bytes[3..],
      [csv_header] + @in_order().map(row => row.cells()),
      ',',
      true,
    )

  listed = @in_order()
  spec lines = [csv_header] + listed.map(row => row.cells())
  var out = csv.Writer.for_people(',', [:general, :words, :words])
  out.write_row(csv_header)
  proof csv.written_table_grows(out.pending_text(), [], lines, 0, out)
  for at, row in listed {
    invariant out.escapes_formulas() and out.separator_byte() == ','
    invariant csv.is_written_table(out.pending_text(), lines[..at + 1], ',', true)

    spec before = out.pending_text()
    out.write_row(row.cells())
    proof csv.written_table_grows(out.pending_text(), before, lines, at + 1, out)
  }

  // Without this mark, Excel garbles accented names.
  "\u{feff}{out.take_text()}"
}
