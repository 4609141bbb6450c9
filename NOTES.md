# Notes

## Open questions
There are none.

## Rules that must always hold
README.md's limits say where the data can defeat rules 2 and 6.

1. Every account is in exactly one category. The summary counts it once, the review list has it once
   unless `--to-do` leaves it out, and each total is the sum of its accounts' savings.
2. Nobody with current employment is listed as departed.
3. An account that's being used is never called unused, or departed if that use is after its
   person's last day. One that isn't suspended, and was made or used lately, is never ownerless.
4. A name may hold an account back for review, but never links it to anyone.
5. If the directory was only partly read, no account is ownerless or departed.
6. Nobody is told to remove all of a person's accounts as duplicates. An account that a reused
   address puts in doubt never makes another a duplicate, unless its owner has been decided.
7. A possible saving is never more than the account costs. There's none for an account that should
   stay or is in doubt, for a working robot, or for an account whose `keep_until` hasn't passed.
8. Unless a rule or a decision keeps it back, a leaver's account is listed as departed, and a
   person's account that matches nobody in a whole directory is listed as ownerless, each with its
   saving.
9. No decision makes an account ownerless, or overrides rule 3 or 5, or makes an account departed if
   its decided owner works here. A hold never changes another account's category or saving.
10. A CSV report made with `--decisions`, given back as the file, yields that same report if nothing
    else has changed, even with `--to-do`. A heading gives the same report whatever its case or
    surrounding spaces, and with a space or a hyphen for its underscore.
11. `--to-do` never changes a category or a saving, and never leaves out an account that has a
    saving, needs review or needs a sponsor.
12. A report that's missing anything else comes with a warning, and the command exits with 3.
13. The audit changes nothing in either service or in the decisions file, and each secret and token
    goes only to its own service.
14. Memory grows in step with the two lists.

## Other rules

### Dates and spellings
- Today is the date in the last time zone to reach it (UTC-12), so the report's date can be a day
  behind yours. A day is lately if it's no more than `--idle-days` before today, or is after today.
- An employment is current through its end date, even if it hasn't started or ends before it starts.
- Someone with no current employment has left, and their last day is their latest end date. But if a
  record of theirs has no employments, or one that ends before it starts, they haven't left, and
  their accounts need review.
- Numbers, addresses and names are compared without regard to case or surrounding spaces. Leading
  zeros and `+tags` count, and a blank matches nobody.

### Linking
- A known employee number decides the link. If the number is unknown but the address isn't, or the
  address has only ever been someone else's, the account needs review.
- With no number, an address links an account to the one holder who fits the day that it was made. A
  holder fits if they hadn't yet given the address up, and were employed, were due to start within
  30 days, or have dates that are missing or backward. For a robot that day is its sponsor's
  `since`, if there is one. If no holder fits, or several do, it needs review.

### Reused addresses
A person's time with an address ends when they give it up or, if they've left, on their last day,
whichever is earlier. They haven't given it up while any of their records has it with no `until`, or
with one on or after today. An account that isn't closed needs review in these cases, of which the
last three are only for an employee's own account. The evidence gives the first that applies.
- **Earlier holder.** It has no number, and another holder's time with its address ended on or after
  the day that it was made, and before that of the one who fits. It then links to nobody, so a
  decided owner who has left can make it departed. The same goes for a robot's sponsor.
- **Later holder.** The employee has given up its address, and anyone else's time with it ended
  later or hasn't ended, even someone who has left. It still counts as linking to the employee, so a
  decided owner who has left doesn't make it departed.
- **Holder at last use.** It has no number, and another holder of its address fits the day of its
  last use.
- **Unconfirmed address.** The directory is incomplete, and the part that was read doesn't show the
  account's address as still the employee's.

Of several earlier or later holders, the evidence names the first in the directory. Someone with
several records comes where the first with the address is.

### Leavers
A leaver's account that isn't closed needs review in these cases, of which the last two aren't for a
robot. The evidence gives the first that applies.
- The directory is incomplete.
- It became theirs after they left.
- It has been used since, and someone who hasn't left has had its address.
- A namesake who hasn't left shares an address with the leaver, started on or after their last day,
  or has no usable dates. The shared name and address may be in any of either person's records.
- It's still in use: it isn't suspended, and was last used lately and after their last day.
- It bears the name of someone who hasn't left and has had its address. The name and the address may
  be in different records of theirs.

### Idle accounts and duplicates
- An employee's own account also isn't idle if their current employment started lately.
- Of a person's accounts that aren't closed or in doubt, the one to keep is a paid one that's
  neither idle nor suspended, then one that isn't suspended, then the one used last (or made last,
  if none was used), then the lowest id. It may itself be unused.

### Reading the lists
- The directory is incomplete if it's empty, is cut short, has an unreadable record, repeats an id
  or changes its total while it's read. Current employees' accounts are still judged by what was
  read, but only those with a number or a decided owner are compared as duplicates.
- A list is given up on when a `next` has already been followed, or once it has more entries than
  its first page said and still goes on. What came is reported.
- When two pages give the same `next`, an entry with no id that's written just the same on both
  counts once. Anywhere else, each entry with no id counts, however alike they are.
- An account that costs less than 0 or more than a billion is unreadable.
- `expires_in` may be a number, which is rounded down, or a string of digits. Any other value, or a
  negative one, counts as left out, and the token is then used until it's refused.
- A page is asked for with up to three tokens. Each try can take 30 seconds, and the tries with one
  token five minutes in all, however many earlier calls were retried. A page can be up to 1 GiB.

### The decisions file
- It's refused if it isn't CSV in UTF-8, lacks the headings that it needs or repeats one in any
  spelling, or has a bad date, a decision with no account or two decisions for one account. Other
  columns are ignored and may repeat, and a row with no owner, date or note is ignored too.
- A short row's missing cells are blank. A row with text beyond the header's last column is refused,
  since a comma that wasn't quoted has probably shifted its cells.
- Rows are numbered as in a spreadsheet: the header is row 1, a blank line after it counts, and a
  line break inside a cell doesn't. Only the first mistake is reported.
- A cell of only spaces is blank, and spaces around a date are ignored. A `'` that the report would
  have added, as in `'007` or `'E1`, is taken off any cell. An owner and a note go back into the CSV
  as they were written.
- An unreadable account that has an id gets its note and its decision's columns, but no owner or
  hold. One with no id can't have a decision, even under the `entry 4` that the report calls it.
- Only with `--decisions` does the CSV have the three columns, and the summary a line for `held`.
