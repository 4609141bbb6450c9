// Lays out the review list, for reading or for a spreadsheet.
import csv
import printf
import time { Date }
import unicode
import ./accounts { Cost, Money }
import ./audit { Category, Finding }
import ./directory { Directory }
import ./evidence
import ./formats { Unreadable }

// `cost` is none for an account that couldn't be read.
pub data Row {
  category: Category,
  id: Text,
  name: Text,
  email: Text,
  cost: Cost?,
  saving: Cost,
  evidence: Text,
}

// Each warning says how the audit is incomplete.
pub data Report { today: Date, rows: List<Row>, warnings: List<Text> }

pub fn rows(findings: [Finding], unreadable: [Unreadable], staff: Directory) -> List<Row> {
  claim result.size == findings.size + unreadable.size
  claim every at, finding in findings {
    result[at].id == finding.account.id
      and result[at].category == finding.category
      and result[at].saving == finding.saving
  }

  judged = findings.map(finding => Row {
    category: finding.category,
    id: finding.account.id,
    name: finding.account.name,
    email: finding.account.email,
    cost: finding.account.monthly_cost,
    saving: finding.saving,
    evidence: evidence.explain(finding, findings, staff),
  })

  judged + unreadable.map(entry => Row {
    category: :needs_review,
    id: entry.label(),
    name: "",
    email: "",
    cost: none,
    saving: 0,
    evidence: "The application's entry can't be read: {entry.problem}.",
  })
}

table advice(category: Category) -> Str {
  :departed          => "the person has left"
  :ownerless         => "nobody in the directory matches"
  :duplicate         => "the person has another account"
  :unused            => "paid for, but idle or suspended"
  :unsponsored_robot => "find it a sponsor before you remove anything"
  :needs_review      => "the evidence doesn't settle it"
  :sponsored_robot   => "its sponsor works here"
  :keep              => "the person works here"
  :closed            => "suspended and free"
}

// The largest savings come first.
fn Report.rows_in(self, category: Category) -> List<Row> {
  var found = @rows.filter(row => row.category == category)
  found.sort_by(row => (-row.saving.units, row.id[..]))
  found
}

pub fn Report.text(self) -> Text {
  var out = "Account audit as of {@today}\n"
  for warning in @warnings {
    out.add("INCOMPLETE: {printf.replace_control_chars(warning)}\n")
  }

  var summary: List<List<Text>> = [["Category", "Accounts", "Possible saving a month"]]
  var details = ""
  for category in Category.all {
    found = @rows_in(category)
    summary.push(summary_line(category.name, found))
    if found.is_empty() { continue }
    details.add("\n{category.name}: {advice(category)}\n")
    for row in found { details.add(row.text()) }
  }

  summary.push(summary_line("total", @rows))
  "{out}\n{unicode.format_table(summary, [:left, :right, :right])}{details}"
}

fn summary_line(title: Str, counted: [Row]) -> List<Text> {
  saving: Money = counted.sum(row => row.saving)
  [title, "{counted.size}", saving.text().with_commas()]
}

fn Row.text(self) -> Text {
  var parts: List<Text> = [@id, @name, @email]
  if @saving > 0 { parts.push("could save {@saving} a month") }
  heading = parts.filter(part => not part.is_empty()).join("  ")
  "  {printf.replace_control_chars(heading)}\n    {printf.replace_control_chars(@evidence)}\n"
}

pub fn Report.csv(self) -> Text {
  var out = csv.Writer.for_people(',', [:general, :words, :words])
  out.write_row([
    "category", "account", "name", "email", "monthly_cost", "possible_saving", "evidence",
  ])
  for category in Category.all {
    for row in @rows_in(category) {
      cost: Text = if row.cost is some(known) { "{known}" } else { "" }
      out.write_row([
        category.name,
        row.id,
        row.name,
        row.email,
        cost,
        "{row.saving}",
        row.evidence,
      ])
    }
  }

  // Without this mark, Excel garbles accented names.
  "\u{feff}{out.take_text()}"
}
