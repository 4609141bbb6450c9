# Notes

## Rules that must always hold
1. Every account is in exactly one category, and the summary counts it once. It's in the review list
   once, unless `--to-do` leaves it out.
2. Nobody with current employment is listed as departed. README.md gives the limits: a rehire with a
   new number whom no rule spots or whose old number was decided on as the owner, and a leaver's
   account that went to a later holder of its address.
3. A name may hold an account back for review, but never links it to anyone.
4. If the directory was only partly read, no account is declared ownerless. None is declared
   departed either, since the unread part may hold a rehire.
5. Nobody is told to remove all of a person's accounts as duplicates. README.md gives the limit, for
   a change of holder that the directory doesn't show.
6. A possible saving is never more than the account costs, and is never counted for an account that
   should stay or is in doubt.
7. The audit changes nothing in either service, and each secret and token goes only to its own
   service.
8. An account that's still in use after its person's last day is never listed as departed.
9. A leaver's account that no rule or hold keeps back is listed as departed, with its saving.
10. An account that's being used is never called unused, and a working robot is never a saving.
11. Each printed total is the sum of the savings that are listed under it.
12. A report that's missing anything, other than what `--to-do` leaves out, comes with a warning,
    and the command exits with 3.
13. An account that isn't suspended, and was made or used lately, is never listed as ownerless. Any
    other person's account that isn't closed and matches nobody in a whole directory is, with its
    saving, unless it has a decided owner or is held.
14. An account that may be an earlier holder's is never a saving, and never makes another account a
    duplicate, unless its owner has been decided. The same goes for an employee's account whose
    address has passed to a colleague, or isn't shown as still theirs by an incomplete directory.
15. An account whose `keep_until` hasn't passed is never a saving, and a hold never changes another
    account's category or saving.
16. No decision makes an account ownerless, or makes one departed if it's still in use, its owner
    works here, or the directory is incomplete.
17. A CSV report made with `--decisions`, given back as the file, yields that same report, if
    nothing else has changed. That holds with `--to-do` too.
18. The decisions file is never changed. Without `--decisions`, the output shows no sign of
    decisions or of `held`.
19. `--to-do` never changes an account's category or saving.
20. An account that has a saving, needs review or needs a sponsor is never left out.
21. A heading gives the same report as the exact one, whatever its case or surrounding spaces, and
    with a space or a hyphen for its underscore.
22. Memory grows in step with the two lists.

## Other rules
- Today is the date in the last time zone to reach it (UTC-12), so the report's date can be a day
  behind yours. Someone is employed through their last day, and also if they're due to start.
- Numbers, addresses and names are compared without regard to case or surrounding spaces. Leading
  zeros and `+tags` count.
- An employee number decides the link. If the number is unknown but the address isn't, or the address
  has only ever been someone else's, the account needs review.
- With no number, an address links an account to the one person who hadn't yet given it up, and was
  employed or due to start within 30 days, when the account was made. For a robot that day is its
  sponsor's `since`, if there is one. If no holder fits, or several do, it needs review.
- An account that may be an earlier holder's links to nobody. So a decided owner who has left makes it
  departed, unless it's still in use or the directory is incomplete.
- If an address has passed to several colleagues, or had several earlier holders, the evidence names
  the first in the directory. Someone with several records comes where the first with the address is.
- An employee's own account that has no number needs review if another holder of its address fits
  the day of its last use in the same way, since it may have passed on with the address.
- An employment that ends before it starts counts as current through its end date. After that, or if
  a record has no employments, the person isn't a leaver, and their accounts need review unless they
  have another employment that's current.
- A leaver's account needs review if it became theirs after they left, or if it has been used since
  and someone who hasn't left has had its address.
- It also needs review if a namesake who hasn't left shares an address with the leaver, started on or
  after their last day, or has no usable dates. That doesn't link it to the namesake. The shared name
  and address may be in any of either person's records.
- A last use that's dated after the report's date counts as still in use.
- An account bears someone's name if any record with their number has it, even one that doesn't have
  the address. A blank name matches nobody. Someone whose dates are missing or backward hasn't left.
- The directory is incomplete if it's empty, has an unreadable record, repeats an id or changes its
  total while it's read. Current employees' accounts are still judged by what was read, but only
  those with a number or a decided owner are compared as duplicates.
- A list is given up on once it has more entries than its first page said, and still goes on.
- When two pages give the same `next`, an entry with no id that's written just the same on both
  counts once. Anywhere else, each entry with no id counts, however alike they are.
- If the account list is cut short, the accounts that came are reported. An unreadable account needs
  review, and so does one that costs less than 0 or more than a billion.
- Idle days count from the latest of an account's last use, its creation and, unless it's a robot,
  the start of its person's current employment.
- Of a person's accounts, the one to keep is a paid one that's neither idle nor suspended, then one
  that isn't suspended, then the one used last (or made last, if none was used), then the lowest id.
  It may itself be unused.
- A call is tried with up to three tokens. With each it's tried five times, for 30 seconds each and
  five minutes in all, however many earlier calls were retried. A page can be up to 1 GiB.
- In the decisions file, other columns may repeat. A cell of only spaces is blank, and spaces around
  a date are ignored. An owner and a note go back into the CSV as they were written.
- A short row's missing cells are blank. A row with text beyond the header's last column is refused,
  since a comma that wasn't quoted has probably shifted its cells.
- Rows are numbered as in a spreadsheet: a blank line after the header counts, and a line break
  inside a cell doesn't. Only the first mistake is reported.
- An unreadable account that has an id gets its note and its decision's columns, but no owner or
  hold. One with no id can't have a decision, even under the `entry 4` that the report calls it.
- A decided owner who has left doesn't make an account departed if it links to a current employee in
  any way, even one that would need review because its address has passed on.
