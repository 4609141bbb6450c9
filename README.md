# Leftover Account Audit

Compares a staff directory with an application's accounts, and prints a review list of departed
users, duplicates and unused paid places, with the evidence and the possible saving for each
account. It only reads, and removes nothing.

## Running it

Build it, and try it on a small made-up company:

    stet build
    python3 demo/services.py tmp/main
    python3 demo/services.py tmp/main --csv --idle-days 30
    python3 demo/services.py tmp/main --to-do

For real services, set these variables and run `tmp/main`. Each URL has to be https, unless it's on
this machine.

| Directory | Application | |
|-|-|-|
| `DIRECTORY_URL` | `APP_URL` | The base of the API |
| `DIRECTORY_TOKEN_URL` | `APP_TOKEN_URL` | Its OAuth token endpoint |
| `DIRECTORY_CLIENT_ID` | `APP_CLIENT_ID` | The client's id |
| `DIRECTORY_CLIENT_SECRET` | `APP_CLIENT_SECRET` | The client's secret |

It exits with 0 for a complete audit, 1 if there's no report, and 2 for a bad option, setting or
decisions file. It exits with 3 if it printed a report but couldn't read everything, and says why on
standard error.

## Categories

| Category | Meaning | Possible saving |
|-|-|-|
| `departed` | Its person has left | Its cost |
| `ownerless` | Nobody in the directory has had its number or its address, and it's suspended or idle | Its cost |
| `duplicate` | Its person works here, and has another account to keep | Its cost |
| `unused` | Paid for, but suspended or idle for more than `--idle-days` (90) | Its cost |
| `unsponsored_robot` | A robot whose sponsor has left or isn't in the directory | Its cost, if unused |
| `needs_review` | The evidence conflicts, is incomplete or suggests a rehire or another user | |
| `held` | It would be in a category above, but you're keeping it. Only with `--decisions` | |
| `sponsored_robot` | A robot whose sponsor works here | |
| `keep` | Its person works here | |
| `closed` | Suspended and free, whoever's it was | |

The directory may lack someone's address, or a newcomer's record. So an account that would otherwise
be `ownerless` is `needs_review` if it isn't suspended, and was made or last used lately: no more
than `--idle-days` before the report's date, or after that date.

The data can't always tell a rehire from a newcomer. So a person's account that would otherwise be
`departed` is `needs_review` if:
- **It's still in use.** It isn't suspended, and its last use is after the leaver's last day and no
  more than `--idle-days` before the report's date.
- **It bears the name of someone who hasn't left and who has had its address.** That doesn't link it
  to them, or make any account of theirs a duplicate.

A rehire with a new number whom no rule spots can still have an old account that's not in use listed
as departed. So can one whose old number you give as its `owner`.

Addresses get reused. A person's *time with an address* ends when they give it up or, if they've
left, on their last day, whichever is earlier. Otherwise it hasn't ended. They haven't given it up
while any of their records has it with no `until`, or with one on or after the report's date. An
account that isn't closed is `needs_review` if:
- **It may be an earlier holder's.** It has no number, and another holder's time with its address
  ended on or after the day it was made, and before that of the person whom it would link to. It then
  links to nobody. The same goes for a robot's sponsor, from their `since` if there is one.
- **Its address has passed to a colleague.** It's an employee's own, they've given up its address, and
  anyone else's time with it ended later or hasn't ended. That includes someone who has left.
- **Its address may have passed to someone who wasn't read.** It's an employee's own, the directory is
  incomplete, and it has an address that the part that was read doesn't show as still theirs.

Such an account has no saving, and is neither a duplicate nor the one that's kept. A decided `owner`
settles the doubt.

The directory doesn't say when anyone got an address, or who uses an account. So in these cases an
account can still count as the wrong person's, and a needed one can be listed for removal. Check the
evidence before you remove anything, and give an `owner` where you know better.
- **The directory doesn't show the change.** It lacks one holder's address, shows both as still having
  it, or ends both their times on the same day. If it's incomplete, the other holder may be unread,
  and the account is then in doubt only if the address isn't shown as still its owner's.
- **The account went to a later holder, and its first owner has left.** That includes one with no
  number that was made for the later holder over 30 days before they started, while the first still
  had the address. It's `departed`, unless it bears the name of a holder who hasn't left, or its use
  since the leaver's last day holds it back.
- **A robot's sponsor passed their address on.** The robot stays theirs, since the last two rules are
  only for a person's own account.

## Seeing only what's left to do

`--to-do` leaves out the accounts that need nothing from you: those in `held`, `sponsored_robot`,
`keep` and `closed`. All the others are listed as usual, whether or not they have a saving. It works
with the other options, and doesn't change standard error or the exit code.

- **In the text,** those four sections go, but the summary still counts every account. If any were
  left out, the report ends with their number, as in `Not listed: 3`.
- **In the CSV,** their rows go, and there's no closing line. If no rows are left, there's just the
  header.
- **With `--decisions`, a row that has an owner, a date or a note stays in the CSV,** whatever its
  category, so that you can still use the report as next month's file. The text does leave those
  accounts out, if they're in one of the four categories.

## Recording your decisions

`--decisions FILE` lets you answer a question once. The command never changes the file. Here's a
month's round, which you can try by putting `python3 demo/services.py` before each `tmp/main`.

1. Start with a file that has only a header, and make a report.

       echo account,owner,keep_until,note > start.csv
       tmp/main --decisions start.csv --csv > january.csv

2. Open january.csv, and fill in its last three columns wherever you've decided something.

   | category | account | … | owner | keep_until | note |
   |-|-|-|-|-|-|
   | departed | john | | | 2027-06-30 | Legal hold |
   | unsponsored_robot | backup | | E1 | | Ann runs it now |
   | needs_review | li | | E6 | | Not the same Li Wei |

3. Save it as CSV in UTF-8, with commas. A spreadsheet may rewrite dates, so format `keep_until` as
   yyyy-mm-dd first.
4. Next month, use that report as the file. Now john is `held`, backup is a `sponsored_robot` and li
   is `departed`. The new report has your decisions filled in, so carry on from step 2.

       tmp/main --decisions january.csv --csv > february.csv

Give each report a new name, or the shell will empty your file before it's read. A decision for an
account that wasn't among those read is named on standard error, and isn't in the new report. That
doesn't change the exit code. So after a run that exits with 3, keep using the earlier file.

The file is CSV in UTF-8. Its header has `account`, which is an exact id, and at least one of the
three columns below, in any order. Other columns are ignored, and so are rows with those three
blank. A `'` that the report would have added, as in `'007` or `'E1`, is taken off any cell.

A heading's case and the spaces around it don't count, and it may have a space or a hyphen for the
underscore, as in `Keep until`. Two that stand for the same heading are a repeat. **A misspelled
heading, such as `keepuntil`, is ignored like any other column, with no warning.** Its holds, owners
or notes are then neither applied nor in the new report.

- **`owner`** is the employee number of the account's person, or of a robot's sponsor. It overrides
  the account's own number, address and sponsor, and settles the doubts above about addresses,
  names, rehires and when the account was made.
  - If they work here, the account is judged like any other with their number.
  - If they've left, it's `departed`, or `unsponsored_robot`. But it's `needs_review` if the
    directory is incomplete. So is a person's account that's still in use, has a current employee's
    number, or would be linked to a current employee without the decision.
  - If they aren't in the directory, or their dates don't show whether they've left, it's
    `needs_review`.
- **`keep_until`** is a date, such as 2027-06-30. Through that day, an account that wouldn't be
  `keep`, `sponsored_robot` or `closed` is `held`, and its evidence gives the category that it would
  have had. After that it's judged as usual, and its evidence says when the hold ran out.
- **`note`** is added to the evidence.

Whatever the file says, a closed account stays `closed`, and an unreadable one stays `needs_review`.

The command exits with 2, before it calls either service, if the file can't be read as CSV, lacks
those headings or repeats one, or has a bad date, a decision with no account, or two decisions for
one account. It says what's wrong and in which row, counting the header as row 1.

## What the services have to provide

Tokens come from OAuth's client credentials grant, with the id and the secret in the form. They're
renewed shortly before `expires_in` runs out, and whenever one is refused with a 401. `expires_in`
may be a number, which is rounded down, or a string of digits. Any other value, or a negative one,
counts as left out, and the token is then used until it's refused.

`GET /people` and `GET /accounts` return `{"items": […], "next": "…", "total": 120}`. `next` is sent
back as `?cursor=`, and is null on the last page. Only the last page may be empty. A `next` that has
already been followed ends the reading, and what came is reported with a warning.

Each service has to give stable cursors, since each list is read only once. Plain offsets aren't
stable: a removal and an addition between two pages can hide an entry, with no warning. If that's a
person, their account can then be listed as ownerless.

    {"id": "p7", "employee_number": "E7", "name": "Ann Roy",
     "emails": [{"address": "ann.lee@example.com", "until": "2021-05-31"},
                {"address": "ann.roy@example.com"}],
     "employments": [{"start": "2016-01-04", "end": "2021-05-31"}, {"start": "2024-02-01"}]}

The directory has to include former staff. `employee_number`, `until` and `end` are optional.
An employee number is never given to a second person, so records that share one are one person.

    {"id": "a9", "name": "Backups", "email": "backup@example.com", "employee_number": null,
     "kind": "robot", "sponsor": {"employee_number": "E7", "email": null, "since": "2024-03-01"},
     "created": "2019-08-12", "last_used": "2027-01-04", "suspended": false, "monthly_cost": 12.50}

Only `id`, `created` and `monthly_cost` are required. `kind` is `person` by default, and an account
with no `last_used` was never used. Costs are in one currency, with at most two decimal places.

In any optional field, null counts as left out.

## What's proved, and what's only tested

The proofs are about the accounts, records and decisions as the program has read them. Reading them
is only tested, as the last list below says. The proofs also know only what the directory shows, so
a rehire with a new number counts as another person, and a record that wasn't read counts for
nothing. NOTES.md has the details of each rule.

**The verdicts** (src/audit.stet, src/ownership.stet, src/linking.stet, src/tenures.stet). It's proved
that:
- Each account gets exactly one category, and the saving that the table above gives it. So a robot
  that's working never has a saving.
- An account is closed just when it's suspended and free. Any other is called open below.
- An account is departed only if the directory is complete. Neither its person nor anyone with its
  employee number has a current or future employment. The last day is their latest end date.
- Of the open accounts that are linked to an employee and aren't in doubt, the best by the order in
  NOTES.md is kept, and the others are duplicates. The one that's kept may itself be unused. If the
  directory is incomplete, only accounts with a number or a decided owner are compared.
- An employee's account or robot is unused just when it's paid for, is suspended or idle, and isn't a
  duplicate or in doubt. No other account is unused.

For an account with no decided owner:
- It's only linked to someone who has its employee number or has had its address, and never by a
  name alone. A known number links it, unless the address has only ever been someone else's. With no
  number, it's linked just when the dates fit exactly one person who has had the address, and it
  can't be an earlier holder's by the rule above. If it can, and it's open, it needs review.
- A leaver's own open account needs review in these cases, and is otherwise departed:
  - The directory is incomplete, the account was made after they left, or it's still in use.
  - A namesake may be them, with a new number.
  - Someone who hasn't left has had its address, and it bears that person's name or has been used
    since the leaver's last day.
- A person's open account is ownerless just when a complete directory has neither its number nor its
  address, and it's suspended or idle. If it's new or in use instead, it needs review.
- An open robot is unsponsored just when a complete directory has neither its sponsor's number nor
  their address, or shows that they've left and raises no doubt.
- An employee's own open account needs review just in these three cases:
  - They've given up its address, and someone else's time with it ended later or hasn't ended.
  - The directory is incomplete, and doesn't show the account's address as still theirs.
  - It has no number, and someone else may have worked here and had its address on the day of its
    last use.
- In those cases, or if it may be an earlier holder's, an account has no saving, and is neither a
  duplicate nor the one that's kept.

That's all that's proved about an address that changed hands. The limits under Categories remain.

For an account with a decided owner:
- If it's open, it's judged by the three rules for `owner` above. The decision is trusted, so the
  wrong employee's number can make someone's only account a duplicate.
- It's never ownerless. It's never departed if it's still in use after that owner's last day, they
  work here, or the directory is incomplete.

**Holds** (src/holds.stet, src/main.stet). It's proved that:
- A readable account is `held` just when its `keep_until` hasn't passed, and it wouldn't be `keep`,
  `sponsored_robot` or `closed`. No account whose `keep_until` hasn't passed has a saving.
- A hold never changes another account's category or saving.
- Without `--decisions`, nothing is held, the summary has no line for it, and the CSV has seven
  columns.

**From the reads to the output** (src/listing.stet, src/main.stet, src/report.stet). It's proved
that:
- A list has each id once. It only counts as whole if the last page was reached, no page was given
  up on, no item was dropped, and the count matched every page's total.
- Reading a list ends. No cursor is followed twice, and the first page's total limits how many more
  pages are asked for.
- The report has as many rows as the account list has entries. A readable account's row has its id,
  and its verdict unless it's held. The other rows need review.
- The report has a warning just when a list isn't whole, an entry is unreadable or the directory is
  empty. If the fault is the directory's, no row is departed, ownerless or an unsponsored robot.
- The text has each warning. It lists each row once, under its category, with its id and any saving.
  The sections come in the categories' order. Each count and total covers all the rows, listed or
  not.
- The CSV has a header and a line for each row. That gives its category, id and saving, and with
  `--decisions` its owner, date and note. A cell that a spreadsheet would change, such as the id
  `007` or `-x`, may have a `'` added.
- Only `--to-do` leaves rows out of the text or the CSV, and it changes none. It leaves out just
  those in its four categories, apart from CSV rows that have a decision. So it never hides an
  account that has a saving, needs review or needs a sponsor. The text ends with the number left out,
  if there are any.
- Once there's a report, the command prints just that and logs a line for each warning. It exits with
  3 if there were any, and otherwise with 0. If it can't make or print the report, it exits with 1.

It's also proved that every request is a GET, apart from those to a token endpoint
(src/session.stet), and that no file is changed.

**Only tested:**
- The calls: the settings and options, which service is asked for which list, tokens and retries,
  following cursors, that a sound list does count as whole, and that a circle of cursors lists an
  entry with no id once.
- Turning each entry into an account or a record: which entries are unreadable, what each field
  means, and that a robot is linked by its sponsor's number and address, and not by its own.
- Today's date, and which spellings of a number, an address or a name count as the same.
- Reading the decisions file however its headings are written, refusing a bad one, naming the
  decisions for accounts that weren't read, and that a CSV report, given back as the file, yields the
  same report, even with `--to-do`.
- What's shown: the evidence and whom it names, each name, email and cost, an unreadable entry's id,
  the order of rows in a section and in the CSV, how totals are formatted and lined up, and the
  wording of warnings and log lines.

The tests include fake services that fail at any point, and 100,000 accounts over real sockets,
which take about 3 seconds and 300 MB, even with a decision for each. The time grows with the square
of the number of people who share an address, of current staff and leavers who share a name, or of
one person's addresses. If 4,000 accounts have an address that 4,000 people have had, it's about a
second. So it is if one person has 20,000 leavers' addresses, and 100,000 take half a minute.

Memory grows in step with the lists, and those 20,000 take about 70 MB. That's only measured, by
`python3 slow/memory.py tmp/main 20000`.

Checked at run time: it connects only to the four URLs' hosts, and each client secret goes only to
its own token endpoint's host. The only file that it can read is the one given to `--decisions`.
