// What the fake services list. Each number of days counts back from the report's date.
import csv
import json
import /src/accounts { Money }
import /src/samples { day }

pub fn ago(days: Int) -> Text {
  "{day("2027-02-28").plus_days(-days) else panic("too long ago")}"
}

// An address is "js" for js@example.com, or "js 500" if it was theirs until 500 days ago.
pub fn person_entry(
  number: Str,
  name: Str,
  addresses: [Str],
  start: Int,
  end: Int? = none,
) -> Text {
  emails = addresses.map(text => {
    (mailbox, until) = text.cut(' ')
    json.object()
      .put("address", "{mailbox}@example.com")
      .put("until", until.map(days => ago(days.to_int() else panic("a test has a bad number"))))
      .finish()
  })

  job = json.object().put("start", ago(start)).put("end", end.map(days => ago(days)))
  json.object()
    .put("id", number)
    .put("employee_number", number)
    .put("name", name)
    .raw_list("emails", emails)
    .raw_list("employments", [job.finish()])
    .finish()
}

// Each `put` on the result adds a field.
pub fn account_entry(
  id: Str,
  address: Str,
  made: Int = 900,
  used: Int? = none,
  cost: Money = 10,
) -> json.Writer {
  json.object()
    .put("id", id)
    .put("email", address)
    .put("created", ago(made))
    .put("last_used", used.map(days => ago(days)))
    .put("monthly_cost", cost)
}

pub fn robot_entry(id: Str, sponsor: Str, used: Int) -> json.Writer {
  account_entry(id, "", used: used)
    .put("kind", "robot")
    .raw("sponsor", json.object().put("employee_number", sponsor).finish())
}

// ## Ann works here, and Bob has left

pub fn only_ann() -> List<Text> { [person_entry("E1", "Ann Lee", ["ann"], 1000)] }

pub fn only_bob() -> List<Text> { [person_entry("E2", "Bob Ray", ["bob"], 1000, 200)] }

pub fn ann_and_bob() -> List<Text> { only_ann() + only_bob() }

pub fn anns_account() -> json.Writer { account_entry("ann", "ann@example.com", used: 5) }

pub fn bobs_account(used: Int = 210, cost: Money = 10) -> json.Writer {
  account_entry("bob", "bob@example.com", used: used, cost: cost)
}

// ## John and Jane have had the same address

// John has given up js@example.com.
pub fn john(js: Str = "js 300", end: Int? = none) -> Text {
  person_entry("E1", "John Smith", [js, "john"], 1000, end)
}

// Jane has had it after him.
pub fn jane(js: Str = "js", start: Int = 290, end: Int? = none) -> Text {
  person_entry("E3", "Jane Stone", [js, "jane"], start, end)
}

pub fn johns_old(
  number: Str? = "E1",
  used: Int = 1,
  address: Str = "js@example.com",
) -> json.Writer {
  account_entry("old", address, used: used).put("employee_number", number)
}

pub fn johns_new(number: Str? = "E1") -> json.Writer {
  account_entry("new", "john@example.com", made: 300, used: 5).put("employee_number", number)
}

// ## Drawn accounts

// An account that has only an employee number to link it by. Ann is the employee and Bob the
// leaver.
pub data Seat { holder: Holder, price: Price }
pub type Price = free | cents(u16)

pub table Holder | number: Str {
  leaver         | "E2"
  stranger       | "E0"
  employee       | "E1"
}

pub fn Seat.cents(self) -> Int {
  if @price is :cents(cents) { cents } else { 0 }
}

pub fn Seat.entry(self, id: Str, used: Int? = none) -> json.Writer {
  account_entry(id, "", used: used, cost: Money.units(@cents()))
    .put("employee_number", @holder.number)
}

pub type DrawnOwner = undecided | employee | leaver | stranger
pub type DrawnDays = Int where -1 <= it <= 1

// A seat, how it's used, and its row in the decisions file.
pub data DecidedSeat {
  seat: Seat,
  is_robot: Bool,
  is_in_use: Bool,
  is_suspended: Bool,
  owner: DrawnOwner,
  kept_until: DrawnDays?,
  note: Text,
}

pub type DecidedSeats = List<DecidedSeat> where 2 <= it.size <= 6

// Each id needs a ' in the report.
pub fn entries_of(seats: [DecidedSeat]) -> List<json.Writer> {
  List.filled_by(seats.size, at => {
    drawn = seats[at]
    drawn.seat.entry("0{at}", used: if drawn.is_in_use { 1 } else { 300 })
      .put("kind", if drawn.is_robot { "robot" } else { "person" })
      .raw("sponsor", json.object().put("employee_number", drawn.seat.holder.number).finish())
      .put("suspended", drawn.is_suspended)
  })
}

pub fn decision_rows(seats: [DecidedSeat]) -> Text {
  var out = csv.Writer.for_programs(',')
  for at, seat in seats {
    owner = match seat.owner {
      :undecided => ""
      :employee => "e1"
      :leaver => "E2"
      :stranger => "09"
    }

    out.write_row(["0{at}", owner, seat.kept_until.map(days => ago(days)) else "", seat.note])
  }

  out.take_text()
}
