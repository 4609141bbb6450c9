import ./samples { day }

fn only(account: Str, decision: Decision) -> Decisions { Map.of_pairs([(account, decision)]) }

test "the headings can be in any order, among others, with or without a byte order mark" {
  file = each(
    "account,owner,keep_until,note\na,E1,2027-06-30,Hi\n",
    "note,x,keep_until,x,owner,account,,\r\nHi,1,2027-06-30,2,E1,a,,",
    "\n\"account\",owner,keep_until,note\n\n\"a\",E1, 2027-06-30 ,Hi,, \n\n",
  )
  expect parse(each("", "\u{feff}") + file)
    == only("a", Decision { owner: "E1", keep_until: day("2027-06-30"), note: "Hi" })
}

type Padding = space | tab | no_break_space
type Joint = underscore | space | hyphen

// Each bit of `capitals` says whether one letter is a capital.
data Spelling { capitals: u16, before: List<Padding>, after: List<Padding>, joint: Joint }

fn Spelling.applied_to(self, heading: Str) -> Text {
  var out = padded(@before)
  for at, letter in heading.bytes {
    out.push(match (letter, @joint) {
      ('_', :space) => ' '
      ('_', :hyphen) => '-'
      _ => if (@capitals >> at) % 2 == 1 { letter.upper_ascii() } else { letter }
    })
  }

  out + padded(@after)
}

fn padded(spaces: [Padding]) -> Text {
  spaces
    .map(one => match one {
      :space => " "
      :tab => "\t"
      :no_break_space => "\u{a0}"
    })
    .join("")
}

const headings: List<Text> = ["account", "owner", "keep_until", "note"]

test "however the headings are written, no decision is lost" (spellings: [Spelling; 4]) {
  header = List.filled_by(4, at => spellings[at].applied_to(headings[at])).join(",")
  expect parse("{header}\na,E1,2027-06-30,Hi")
    == only("a", Decision { owner: "E1", keep_until: day("2027-06-30"), note: "Hi" })
}

test "two ways to write one heading are a repeat" (spelling: Spelling) {
  heading = each(headings)
  expect parse("{headings.join(",")},{spelling.applied_to(heading)}") fails Mistake(found)
    and found == Mistake { row: 1, problem: "the header repeats {heading}" }
}

test "a heading that's misspelled in any other way is just another column" {
  heading = each("keepuntil", "keep  until", "keep_untill", "_keep_until", "keep until?")
  expect parse("account,{heading},note\na,2027-06-30,Hi") == only("a", Decision { note: "Hi" })
}

test "one of the three headings is enough, and a short row's other cells are blank" {
  expect parse("account,owner\na, e1 ") == only("a", Decision { owner: " e1 " })
  expect parse("account,note,owner\na,Hi") == only("a", Decision { note: "Hi" })
  expect parse("keep_until,account\n2028-02-29,a")
    == only("a", Decision { keep_until: day("2028-02-29") })
}

test "a row that decides nothing is ignored, whatever its account" {
  expect parse("account,owner").is_empty()
  expect parse("account,owner,keep_until,note,x\na,,,,1\na,E1,,,\n,,,,\na, ,\u{a0},\t,\n \n")
    == only("a", Decision { owner: "E1" })
}

test "an id is exact" {
  expect parse("account,note\na,1\nA,2\n a,3\n'007,4\n7,5").keys() == ["a", "A", " a", "007", "7"]
}

test "a ' is taken off any cell that the report would have added it to, and no other" {
  expect parse("account,owner,keep_until,note\n'-x,'007,'2027-06-30,'=ask Ann")
    == only("-x", Decision { owner: "007", keep_until: day("2027-06-30"), note: "=ask Ann" })
  cell = each("'tis", "'90s", "'7", "'", "O'Neil")
  expect parse("account,owner,note\n{cell},{cell},{cell}")
    == only(cell, Decision { owner: cell, note: cell })
}

test "a mistake says what's wrong, and in which row" {
  bad_date = "keep_until has to be a date such as 2027-06-30, not"
  (file, row, problem): (Text, Int, Text) = each(
    ("", 1, "there's no header"),
    ("account\na", 1, "the header needs one of owner, keep_until and note"),
    ("accounts,owner", 1, "the header lacks account"),
    ("account;owner", 1, "the header lacks account"),
    ("account,owner,account", 1, "the header repeats account"),
    ("note,account,note", 1, "the header repeats note"),
    ("account,keep_until\na,30/06/2027", 2, "{bad_date} 30/06/2027"),
    ("\r\n\naccount,keep_until\na,2027-02-30", 2, "{bad_date} 2027-02-30"),
    ("account,owner\n,E1", 2, "the decision has no account"),
    ("account,note\na,\"two\nlines\"\n\n ,Hi", 4, "the decision has no account"),
    ("account,owner\na,E1\nb,E1\na,E1", 4, "account a already has a decision"),
    ("account,owner,note\n007,E1,\n'007,,Hi", 3, "account 007 already has a decision"),
    ("account,note\na,Legal hold, see Ray", 2, "it has more cells than the header"),
    ("account,note\na,\"two\nlines\"\nb,\"Hi\nc,Ho", 3, "a quote isn't closed"),
  )
  expect parse(file) fails Mistake(found) and found == Mistake { row, problem }
}

test "a byte that isn't UTF-8 is a mistake in its row" {
  (before, row) = each(
    ("", 1),
    ("account,note\n", 2),
    ("account,note\na,\"two\nlines\"\nb,Jos", 3),
    ("account,note\na,\u{fffd}\n\nb,\"two\nlines", 4),
  )
  latin: List<u8> = [0xe9]
  expect parse(concat([before, latin, "\nc,Hi\n"])) fails Mistake(found)
    and found == Mistake { row, problem: "it isn't UTF-8" }
}

test "any bytes give decisions or a mistake" (rest: List<u8>, text: Text) {
  header = each("", "account,owner,keep_until,note\n")
  _ = parse(concat([header, text, rest])) catch e {
    expect e.row >= 1
    return
  }
}
