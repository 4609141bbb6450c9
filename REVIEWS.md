# Reviews

## 2027-01-07, at 76b4e3e

I ran the built program against fake services over real sockets, and tried:
- the edge of each date rule, rehires, reused addresses, and owners and holds with each
- dropped, cut, slow and refused calls, odd cursors, token lifetimes and JSON, and a full disk
- decisions files that were malformed, cut short, linked or piped in
- 60 drawn sets of awkward ids, owners and notes, each given back as the file, with and without
  `--to-do`, which all yielded the same report
- a million accounts in one page (18 s and 2.6 GB), and 10,000 pages of each list

I found two bugs, and no panic. Numbers of days below count back from the report's date. Each
account costs 10.00, and addresses are at example.com.

### Bugs

In both, John Smith (E1, employed from 1000 on) had js@ until 300, and has john@. Jane Smith (E3,
employed from 290 on) was given js@ and took over its account. So each has one account:

| Account | Name | Address | Made | Last used |
|-|-|-|-|-|
| `old` | Jane Smith | js@ | 900 | 1 |
| `new` | John Smith | john@ | 300 | 5 |

If the directory is whole and Jane still has js@, `old` is `needs_review` and `new` is `keep`, which
is right.

**1. Once the colleague changes address too, an employee's only account is a duplicate.**
- Input: Jane's record has js@ until 20, and jane@. She still uses `old`, whose address in the
  application hasn't changed. Neither account has a number, and both lists are read whole.
- Right answer: neither is a duplicate or a saving, just as when Jane had js@. Rule 5 in NOTES.md says
  that nobody is told to remove all of their accounts as duplicates. Its one limit is for an address
  that the directory doesn't show as given up, and here it does. README.md's narrower rule, where the
  colleague still has the address, is kept, but that isn't enough for rule 5.
- What it did: `new` is a `duplicate` that saves 10.00, and `old` is kept as John's. If `old` was
  last used at 9, then it's the duplicate, and it's Jane's only account. The run exits with 0, and
  the evidence doesn't mention Jane. It's the same if `old` has the number E1.

**2. With part of the directory, an account whose address has passed on makes a duplicate.**
- Input: Jane still has js@, and both accounts have the number E1. The directory gives John, and then
  Jane's page fails. Or else her record comes, but with `"name": null`.
- Right answer: neither is a duplicate or a saving, by rules 5 and 14. The part that was read shows
  that John gave up js@, and the rest may give it to anyone. NOTES.md does let accounts with numbers
  be compared after a partial read, but neither rule makes an exception for that.
- What it did: `new` is a `duplicate` that saves 10.00, or `old` is if it was last used at 9. The run
  exits with 3, but its warning only says that nothing is called a duplicate by its address, so this
  verdict looks safe. With no number, `old` alone and last used at 100 is `unused`, and saves 10.00.

### For the owner to decide

Each of these follows README.md or NOTES.md, but could hurt. I ran each, and all exit with 0.

1. **Should a heading that's nearly right be refused?** With the header
   `account,owner,Keep_until,note`, or a space before `keep_until`, every hold is ignored without a
   word. A leaver's account that's kept until 2030 is `departed`, with its saving, and the new CSV
   has lost the date.
2. **Should an `owner` need review if the account has another current employee's number?** Ann (E1)
   and Cat (E3) each have one account, with their own number, and used this week. Type E1 as the
   owner of Cat's, and Ann's own becomes a `duplicate` that saves 10.00. The evidence doesn't say
   that the decision overrode E3. The same slip with a leaver's number does need review.
3. **Should a decision outlive a run in which its account is missing?** If the application returns an
   empty list, as it might to a client without permission, the new CSV has no decisions. They're
   named on standard error, but README.md only says to keep the earlier file after an exit of 3.
4. **Should a placeholder number be noticed?** Numbers mustn't be shared, but nothing warns if they
   are. Two employees whose `employee_number` is `N/A` are one person, so one's only account is a
   `duplicate`, though their names and addresses differ.
5. **Should `--to-do --csv` list rows that have a decision?** It lists a `held` account, and a `keep`
   with only a note, where the ticket says to leave them out. That's the open question in NOTES.md.
6. **Should a newer sponsor override an old decision?** A robot was given to Bob, who has since left,
   and the application now shows Ann as its sponsor. It's an `unsponsored_robot`, with a saving if
   it's idle, and the evidence doesn't mention Ann.

The limits that README.md already gives are as it says. I saw each of these:
- A rehire with a new number has an idle account listed as `departed`, if Bob comes back as Robert or
  his old number is given as the owner.
- If the directory doesn't show that John gave up js@, and `old` has his number, `new` is a
  `duplicate`.
- With plain offsets, a hidden employee's idle account is `ownerless`, with no warning.
- A shared address is slow. That would matter if leavers' addresses were ever erased to a single
  placeholder: 4,000 such leavers took 8 s, and 20,000 took 212 s.

## 2027-01-07, a second review, at db47b15

The code hasn't changed since the review above, so its bugs and questions are still open. I ran the
built program against fake services, and looked where that review didn't:
- 60,000 drawn companies in which each account's real owner is known, with rehires and reused
  addresses, but no account that changes hands. Where accounts were made up to 30 days before the
  first day, none was linked to the wrong person. With 45 days, many were (bug 1).
- TLS with a good, an untrusted and a misnamed certificate, URLs with a query or a final slash, odd
  secrets and tokens, errors that echo them, gzip, a redirect, and replies cut at different points
- 53,900 ids, owners and notes (every mix of up to four awkward characters), which all came back from
  the CSV unchanged
- a page of nearly 1 GiB with a million people (10 s), and one person with many addresses (bug 2)

I found three bugs, and no panic. Days, costs and addresses are written as above. Both lists are read
whole, and no account has a number.

### Bugs

**1. An account made over 30 days before its person started goes to a later holder of its address.**
- Input: Jane (E3, employed from 800 on) was Jane Smith, and is now Jane Doe. She had js@ until 500,
  and has jane@. John Smith (E1, employed from 1000 on) has john@, and was then given js@ too. No
  account has changed hands, and each has just one:

  | Account | Name | Address | Made | Last used |
  |-|-|-|-|-|
  | `hers` | Jane Smith | js@ | 831 | 1 |
  | `his` | John Smith | john@ | 990 | 5 |

- Right answer: `hers` is `needs_review` with no saving, and `his` isn't a duplicate. That's what it
  gives if `hers` was made at 830, or has her number. The link to John follows the 30 days in
  NOTES.md, but the result breaks rules 2, 5 and 14. None of their limits applies, since Jane isn't a
  rehire, and the directory shows that she gave up js@ and that John has it.
- What it did: it links `hers` to John, and exits with 0.
  - As given, `his` is a `duplicate` that saves 10.00. If `hers` was last used at 9, then it's the
    duplicate. The evidence doesn't mention Jane.
  - If John left at 2, and Jane last used `hers` at 3, it's `departed` and saves 10.00. So a current
    employee's only account, used this week, is listed for removal.
- It can also hide a leaver. Bob (E2, from 800 to 200) had bob@ until he left, and Ann (E1, from 1000
  on) now has it beside ann@. If `bob` was made at 831 and last used at 1, it's `keep`, and Ann's own
  account, last used at 5, is a `duplicate`.

**2. Memory runs out if one person has taken over many leavers' addresses.**
- Input: N leavers (employed from 2000 to 500) each had an address of their own until they left, and
  have one account with it, made at 1990 and last used at 510. One current employee (from 3000 on) has
  all N addresses, as when leavers' mail goes to one person. So only two people share any address.
- Right answer: N accounts that need review, in about a second. Without that person's addresses,
  20,000 leavers take 0.3 s and 65 MB. README.md only warns of the time taken when many people share
  one address or name.
- What it did: 2,000 took 640 MB, 4,000 took 2.6 GB, and 8,000 took 10.6 GB and 10 s. With 20,000 it
  reached 24 GB and was killed after 54 s.

**3. An employment that ends before it starts isn't flagged until its end has passed.** This is minor.
- Input: Ann's only employment starts at -60 and ends at -10, as when a new contract's start is typed
  over the old one. She has two accounts with ann@, made at 900, and last used at 400 and 500.
- Right answer: both need review. NOTES.md says so for dates that end before they start, unless there's
  another employment that's open. That's what it gives once the end is at 1.
- What it did: one is `keep`, and the other is a `duplicate` that saves 10.00. The evidence doesn't
  mention the end date.

### For the owner to decide

I ran each of these. All exit with 0, apart from the fifth.

1. **Should a second `--decisions` be refused?** With `--decisions holds.csv --decisions january.csv`,
   the first file is ignored without a word. An account that it holds is `departed`, with its saving.
2. **Should an old `owner` outweigh a colleague's later use?** An account was given to John, who left
   at 400. Jane has his address now, and it bears her name and was last used at 91. It's `departed`,
   with its saving, though the evidence does say that it was used after he left.
3. **Should a robot need review when its sponsor's address has passed on?** A robot made at 900 has
   the sponsor js@, with no `since`. John gave that up at 600, and Jane then had it until she left at
   200. It's John's `sponsored_robot`, which `--to-do` hides, and the evidence doesn't mention Jane.
4. **Should a rehire keep the account that was just made for them?** Ann is due back at -5. Her old
   account, last used at 805, is `keep`, and her new one, made at 3 and not yet used, is a `duplicate`.
5. **Should a token's reply that's cut short be tried again?** A page's is, and so is a token call
   that gets no reply. But one cut token reply ends the run with 1, or loses the rest of a list and
   exits with 3. One 408 for a page loses the rest too. NOTES.md says that a call is tried five times.
6. **Should an id that looks like a date get a `'`?** `007` does, but `MAR12` and `jan5` don't. The CSV
   library warns that a spreadsheet reads `MAR12` as a date, though I had none to try. If it comes
   back as `Mar-12`, its hold is lost, and only a line on standard error says so.
