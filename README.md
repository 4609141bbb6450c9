# Leftover Account Audit

This command is for an office administrator who suspects that the company still pays for people who
left. It compares the staff directory with an application's accounts, and prints a review list of
departed users, duplicates and unused paid places. Each account comes with the evidence and the
possible saving. The command only reads, and removes nothing.

## Try it

From this folder, build the program and run it on a small made-up company:

    stet build
    python3 demo/services.py tmp/main

The report begins like this, though your dates will differ.

    Account audit as of 2027-01-06

    Category           Accounts  Possible saving a month
    departed                  1                    12.50
    ownerless                 1                    12.50
    duplicate                 1                    12.50
    unused                    1                    12.50
    unsponsored_robot         1                     0.00
    needs_review              1                     0.00
    sponsored_robot           1                     0.00
    keep                      3                     0.00
    closed                    1                     0.00
    total                    11                    50.00

    departed: the person has left
      john  John Smith  jsmith@example.com  could save 12.50 a month
        Linked to John Smith (E2) by the address jsmith@example.com and their employment dates. Their last day was 2024-07-21. Made 2020-03-14, last used 2024-07-16. Its address has also belonged to Jane Smith (E3).

Read the evidence, and the [limits](#limits), before you remove an account.

## Audit your own company

Set these variables, and run `tmp/main`. Each URL has to be https, unless it's on this machine.

| Directory | Application | Meaning |
|-|-|-|
| `DIRECTORY_URL` | `APP_URL` | The base of the API |
| `DIRECTORY_TOKEN_URL` | `APP_TOKEN_URL` | Its OAuth token endpoint |
| `DIRECTORY_CLIENT_ID` | `APP_CLIENT_ID` | The client's id |
| `DIRECTORY_CLIENT_SECRET` | `APP_CLIENT_SECRET` | The client's secret |

There are four options, which work together and with the demo.

- `--csv` prints the list for a spreadsheet.
- `--idle-days N` sets how many days count as *lately*, which is 90 by default.
- `--decisions FILE` applies [your own decisions](#record-your-decisions).
- `--to-do` leaves out the `held`, `sponsored_robot`, `keep` and `closed` accounts. The text's
  summary still counts them, and if there are any, it ends with their number, as in `Not listed: 3`.
  The CSV keeps any row that has a decision, so that it can still be next month's file.

The command exits with 0 for a complete audit, 1 if there's no report, and 2 for a bad option,
setting or decisions file. It exits with 3 if it printed a report but couldn't read everything, and
says why on standard error.

## What the categories mean

An account is linked to a person by its employee number, or else by its address and their employment
dates. A robot is linked in the same way to its sponsor. An account is *idle* if it hasn't been made
or used lately.

| Category | Meaning | Possible saving |
|-|-|-|
| `departed` | Its person has left. | Its cost |
| `ownerless` | Nobody in the directory has had its number or its address, and it's suspended or idle. | Its cost |
| `duplicate` | Its person works here, and has another account to keep. | Its cost |
| `unused` | Its person or sponsor works here, and it's paid for, but suspended or idle. | Its cost |
| `unsponsored_robot` | It's a robot whose sponsor has left or isn't in the directory. | Its cost, if it's suspended or idle |
| `needs_review` | The evidence conflicts, is incomplete, or suggests a rehire or another user. | |
| `held` | It would be in a category above, but you're keeping it. This needs `--decisions`. | |
| `sponsored_robot` | It's a robot whose sponsor works here. | |
| `keep` | Its person works here. | |
| `closed` | It's suspended and free, whoever's it was. | |

When in doubt, the audit asks for a review, and the evidence says why. These are the main reasons,
and NOTES.md has the exact rules.

- The directory is incomplete, so it can't show that an account is a leaver's or nobody's.
- An account matches nobody, but is new or in use.
- A leaver's account is still in use, or a namesake may be the same person with a new number.
- An address has had several holders, and the account may be another one's.

## Record your decisions

`--decisions FILE` lets you answer a question once. Here's a month's round, which you can try by
putting `python3 demo/services.py` before each `tmp/main`.

1. Start with a file that has only a header, and make a report.

       echo account,owner,keep_until,note > start.csv
       tmp/main --decisions start.csv --csv > january.csv

2. Open january.csv, and fill in its last three columns wherever you've decided something.

   | category | account | … | owner | keep_until | note |
   |-|-|-|-|-|-|
   | departed | john | | | 2030-06-30 | Legal hold |
   | unsponsored_robot | backup | | E1 | | Ann runs it now |
   | needs_review | li | | E6 | | Not the same Li Wei |

3. Save it as CSV in UTF-8, with commas. A spreadsheet may rewrite dates, so format `keep_until` as
   yyyy-mm-dd first.
4. Next month, use that report as the file. Give the new report a new name, or the shell will empty
   your file before it's read.

       tmp/main --decisions january.csv --csv > february.csv

   Now john is `held`, backup is a `sponsored_robot` and li is `departed`. The new report has your
   decisions filled in, so carry on from step 2.

The file needs the column `account`, which has an exact id, and at least one of these, in any order.

- **`owner`** is the employee number of the account's person, or of a robot's sponsor. It overrides
  the account's own number, address and sponsor, and settles the doubts about addresses, names,
  rehires and when the account was made.
  - If they work here, the account is judged like any other with their number.
  - If they've left, it's `departed` or an `unsponsored_robot`. But it needs review if the directory
    is incomplete. So does a person's account that's still in use, has a current employee's number,
    or would be linked to a current employee without the decision.
  - If they aren't in the directory, or their dates don't show whether they've left, it needs
    review.
- **`keep_until`** is the last day of a hold. The evidence gives the category that a `held` account
  would have had, and afterward says when the hold ran out.
- **`note`** is added to the evidence.

Whatever the file says, a closed account stays `closed`, and an unreadable one needs review. If the
file has a mistake, the command says what it is and in which row, before it calls either service.

## What the services have to provide

Tokens come from OAuth's client credentials grant, with the id and the secret in the form. They're
renewed shortly before `expires_in` runs out.

`GET /people` and `GET /accounts` return `{"items": […], "next": "…", "total": 120}`. `next` is sent
back as `?cursor=`, and is null on the last page. Only the last page may be empty.

The directory has to include former staff. An employee number mustn't be given to a second person,
since records that share one count as one person. `employee_number`, `until` and `end` are optional.

    {"id": "p7", "employee_number": "E7", "name": "Ann Roy",
     "emails": [{"address": "ann.lee@example.com", "until": "2021-05-31"},
                {"address": "ann.roy@example.com"}],
     "employments": [{"start": "2016-01-04", "end": "2021-05-31"}, {"start": "2024-02-01"}]}

An account needs only `id`, `created` and `monthly_cost`. `kind` is `person` by default, and an
account with no `last_used` was never used. Costs are in one currency, with at most two decimal
places. In either list, an optional field that's null counts as left out.

    {"id": "a9", "name": "Backups", "email": "backup@example.com", "employee_number": null,
     "kind": "robot", "sponsor": {"employee_number": "E7", "email": null, "since": "2024-03-01"},
     "created": "2019-08-12", "last_used": "2027-01-04", "suspended": false, "monthly_cost": 12.50}

## Limits

**A needed account can be listed for removal.** The directory doesn't say when anyone got an
address, or who uses an account. Where you know better, give the account an `owner`.
- A rehire with a new number whom no rule spots can have an old account listed as `departed`, if it
  isn't in use.
- A rehire's new account, until it's used, can be the duplicate of their old one.
- A placeholder employee number, such as `N/A`, makes several people one.
- An account can count as the wrong person's if the directory doesn't show that its address changed
  hands. That's so if it lacks one holder's address, shows both as still having it, or ends both
  their times with it on the same day. If it's incomplete, the other holder may be unread, and the
  account is then in doubt only if the address isn't shown as still its owner's.
- A leaver's account that went to a colleague is `departed`, unless it bears the name of a holder of
  its address who hasn't left, or its use since the leaver's last day holds it back. That includes
  one with no number that was made for the colleague over 30 days before they started, while the
  leaver still had the address.
- A robot stays with a sponsor who has passed their address on.

**Your decisions are trusted, and can be lost.**
- A decided owner who works here overrides another employee's number, so a slip can make someone's
  only account a duplicate. One who has left overrides a robot's newer sponsor. If you give a
  rehire's old number, their account can be `departed`.
- Only the last `--decisions` is read.
- A misspelled heading, such as `keepuntil`, is ignored with no warning. Its holds, owners or notes
  are then neither applied nor in the new report.
- A decision for an account that wasn't read is named on standard error, but is missing from the new
  CSV, even after an exit of 0. So keep using the earlier file then, as after an exit of 3.
- The CSV puts a `'` before an id such as `007`, so that a spreadsheet won't change it. An id such
  as `MAR12` gets none, and its decision is lost if a spreadsheet turns it into a date.

**Some of a list can go unread.**
- The CSV has no mark of an incomplete audit, so check the exit code.
- Dates can't have a time, and a person's `name`, `emails` and `employments` can't be null. Such an
  entry is unreadable, which makes the audit incomplete.
- A call is tried up to five times after a 429, 500, 502, 503 or 504, a 507 that asks for a wait, a
  lost connection or a timeout. So is a page that's cut short, and a page that gets a 401 is asked
  for with a new token. No other failure is tried again, including a 408 and a token's reply that's
  cut short. If a list's first page fails, there's no report, and if a later one does, the rest of
  that list is lost.
- Each list is read only once, so its cursors have to be stable. With plain offsets, a removal and
  an addition between two pages can hide an entry, with no warning. If that's a person, their
  account can be listed as `ownerless`.

**A few shapes of data are slow.** 100,000 accounts take about 3 seconds and 300 MB, even with a
decision for each. But the time grows with the square of the number of people who share an address,
of current staff and leavers who share a name, or of one person's addresses. It takes a second or
two if 4,000 accounts have an address that 4,000 people have had, or if one person has 20,000
leavers' addresses. With 100,000 of those, it takes half a minute.

## What's proved, and what's only tested

`stet prove` shows that the rules below hold for every input. The proofs are about the accounts,
records and decisions as the program has read them, so the limits above still apply.

**The verdicts are proved.**
- Each account gets exactly one category and its saving, as the table above and the rules for owners
  and holds say. How it's linked, when it needs review and which duplicate is kept all follow
  NOTES.md.
- No account is `departed` if its person, or anyone with its number, has a current or future
  employment, or if it's still in use. A name alone never links an account to anyone.
- If the directory is incomplete, no account is `departed`, `ownerless` or an `unsponsored_robot`.
- An employee with a duplicate always has another account that's kept, though that may be unused.
- There's never a saving on a working robot, an account that needs review, or one whose `keep_until`
  hasn't passed. A hold never changes another account's category or saving.

**So is the way from the lists to the report.**
- Reading a list ends, and gives each id once. A list only counts as whole if its last page was
  reached, nothing was dropped, and the count matched every page's total.
- Each entry in the account list has one row, which gives its verdict, or needs review if the entry
  is unreadable. The text and the CSV each list a row once, with its category, id and any saving,
  and only `--to-do` leaves any out, as described above.
- The text's sections come in the table's order, and each count and total covers all of its rows.
  With `--decisions`, the CSV gives each row's owner, date and note, and without it nothing is
  `held`.
- There's a warning just when a list isn't whole, an entry is unreadable or the directory is empty.
  The text has each warning, and a line is logged for each. The command exits with 3 if there were
  any, with 0 if not, and with 1 if it can't make or print the report.
- Every request is a GET, apart from those for a token, and no file is changed.

**The rest is only tested,** by `stet test --scripts`, against fake services that fail at any point
and over real sockets.
- The settings and options, which service is asked for which list, tokens, retries and cursors are
  tested, and so is that a sound list counts as whole.
- So is turning each entry into an account or a record. That includes which entries are unreadable,
  that a robot is linked by its sponsor's details, and which spellings count as the same. Today's
  date is only tested too.
- So are reading the decisions file, refusing a bad one, naming the decisions for unread accounts,
  and that a CSV report, given back as the file, yields the same report.
- So are the evidence and whom it names, each name, email and cost, an unreadable entry's id, the
  order of the rows, the layout of the totals, and the wording of messages.

Memory is only measured, by `python3 slow/memory.py tmp/main 20000`. While the program runs, it's
checked that it connects only to the four URLs' hosts, sends each secret only to its own token
endpoint's host, and reads no file but the one given to `--decisions`.

## Find your way in the code

src/main.stet reads the two lists, src/audit.stet puts each account in a category, and
src/report.stet prints the result. src/ownership.stet decides whose an account is, with the help of
linking.stet, leavers.stet and addresses.stet. The audit's exact claims are in src/rules.stet, and
those about the harm that it must never do are in src/safeguards.stet. The tests in src/end_to_end/
run the whole command, and the scripts in test/ run the built program.
