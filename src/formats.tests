import ./samples { address, day, record }

fn listing_of(texts: [Str]) -> Listing {
  entries = texts.map(text => Entry {
    id: none,
    value: json.RawJson.read_json(text) else panic("it's JSON"),
  })

  Listing { entries, total: entries.size, gap: none }
}

const ann = """
  \{"id": "1", "employee_number": "E1", "name": "Ann", "title": "Engineer",
   "emails": [\{"address": "Old@x", "until": "2018-01-01"}, \{"address": " "}, \{"address": "ann@x"}],
   "employments": [\{"start": "2015-01-01", "end": "2020-01-01"}, \{"start": "2024-01-01", "end": null}]}
  """

test "a person is read with their history" {
  (staff, unreadable) = read_directory(listing_of([ann]))
  expect staff.is_complete and unreadable.is_empty()
  expect staff.records == [
    record("E1", "Ann", ["old@x 2018-01-01", "ann@x"], ["2015-01-01..2020-01-01", "2024-01-01.."]),
  ]
}

test "people with blank numbers aren't one person" {
  blank = ann.replace("E1", "")
  (staff, _) = read_directory(listing_of([blank, blank.replace(`"1"`, `"2"`)]))
  expect staff.records.map(one => one.person) == [:unnumbered("1"), :unnumbered("2")]
}

test "a directory with an unreadable record, or with nobody, is incomplete" {
  bad = each(ann.replace("2020-01-01", "2020-02-30"), ann.replace("emails", "mail"), "null")
  (staff, unreadable) = read_directory(listing_of([ann, bad]))
  expect not staff.is_complete and staff.records.size == 1 and unreadable[0].position == 2
  expect not read_directory(listing_of([])).0.is_complete
}

fn account_with(fields: Str) -> (List<Account>, List<Unreadable>) {
  read_accounts(listing_of(["\{\"id\": \"a\", \"created\": \"2020-01-01\", {fields}}"]))
}

test "each of an account's fields is read, and its name is no clue" {
  fields = `"name": "bo@x", "email": " Ann@X", "employee_number": "e1 ", "monthly_cost": 0.07, `
    + `"last_used": "2026-05-01", "suspended": true, "sponsor": {"employee_number": "E2"}`
  expect account_with(fields).0 == [
    Account {
      id: "a",
      name: "bo@x",
      email: " Ann@X",
      kind: :person,
      clues: Clues {
        number: EmployeeNumber.read("E1"),
        address: address("ann@x"),
        since: day("2020-01-01"),
      },
      created: day("2020-01-01"),
      last_used: day("2026-05-01"),
      is_suspended: true,
      monthly_cost: 0.07,
    },
  ]

  bare = account_with(`"name": "bo@x", "monthly_cost": 1`).0[0]
  expect bare.clues == Clues { number: none, address: none, since: day("2020-01-01") }
  expect bare.last_used is none and not bare.is_suspended
}

// Returns the entry with each <field> left out, and with any choice of them null.
fn left_out_and_null(template: Str) -> (Listing, Listing) {
  var left_out = "", nulls = ""
  for piece in template.split('>') {
    (required, optional) = piece.cut('<')
    left_out.add(required)
    nulls.add(required)
    if optional is some(field) and each(false, true) { nulls.add(", \"{field}\": null") }
  }

  (listing_of([left_out]), listing_of([nulls]))
}

test "in each of an account's optional fields, null counts as left out" {
  optional = each(
    "<name> <email> <employee_number> <kind> <sponsor> <last_used> <suspended>",
    `, "kind": "robot", "sponsor": {"team": "IT" <employee_number> <email> <since>}`,
  )
  (left_out, nulls) =
    left_out_and_null(`{"id": "a", "created": "2020-01-01", "monthly_cost": 1` + optional + "}")
  expect read_accounts(nulls).0.size == 1 and read_accounts(nulls) == read_accounts(left_out)
}

test "in each of a person's optional fields, null counts as left out" {
  (left_out, nulls) = left_out_and_null(
    `{"id": "1", "name": "Ann" <employee_number>, "emails": [{"address": "ann@x" <until>}], `
      + `"employments": [{"start": "2015-01-01" <end>}]}`
  )
  (staff, _) = read_directory(nulls)
  expect staff.is_complete and staff.records == read_directory(left_out).0.records
}

// Taking any of these as missing could turn an account that's needed into a saving.
test "an optional field that's there has to be readable" {
  field = each(
    `"last_used": "yesterday"`,
    `"last_used": ""`,
    `"employee_number": 7`,
    `"suspended": "no"`,
    `"kind": "robot", "sponsor": "E1"`,
  )
  (read, unreadable) = account_with(`"monthly_cost": 1, ` + field)
  expect read.is_empty() and unreadable.size == 1
}

test "a cost can be up to a billion, in whole cents" {
  expect account_with(`"monthly_cost": 1000000000`).0[0].monthly_cost == 1_000_000_000
  expect account_with(`"monthly_cost": ` + each("1000000000.01", "-0.01", "1.005")).1.size == 1
}

test "a robot is linked by its sponsor, and not by its own address or number" {
  own = `"monthly_cost": 0, "kind": "robot", "email": "bot@x", "employee_number": "E1"`
  expect account_with(own).0[0].clues
    == Clues { number: none, address: none, since: day("2020-01-01") }
  expect account_with(own + `, "sponsor": {"email": "ann@x", "since": "2024-05-01"}`).0[0].clues
    == Clues { number: none, address: address("ann@x"), since: day("2024-05-01") }
}

test "an account with a cost or a kind that makes no sense is unreadable" {
  expect account_with(`"monthly_cost": 12.5`).0[0].monthly_cost == 12.50

  fields = each(
    `"monthly_cost": -1`,
    `"monthly_cost": 1e30`,
    `"monthly_cost": null`,
    `"monthly_cost": 1, "kind": "team"`,
  )
  (read, unreadable) = account_with(fields)
  expect read.is_empty() and unreadable.size == 1
}
