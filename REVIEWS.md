# Reviews

## 2027-01-07, at 76b4e3e

I ran the built program against fake services over real sockets, and tried:
- the edge of each date rule, rehires, reused addresses, and owners and holds with each
- dropped, cut, slow and refused calls, odd cursors, token lifetimes and JSON, and a full disk
- decisions files that were malformed, cut short, linked or piped in
- 60 drawn sets of awkward ids, owners and notes, each given back as the file, with and without
  `--to-do`, which all yielded the same report
- a million accounts in one page (18 s and 2.6 GB), and 10,000 pages of each list

I found two bugs, and no panic. Numbers of days below count back from the report's date. Each
account costs 10.00, and addresses are at example.com.

### Bugs

In both, John Smith (E1, employed from 1000 on) had js@ until 300, and has john@. Jane Smith (E3,
employed from 290 on) was given js@ and took over its account. So each has one account:

| Account | Name | Address | Made | Last used |
|-|-|-|-|-|
| `old` | Jane Smith | js@ | 900 | 1 |
| `new` | John Smith | john@ | 300 | 5 |

If the directory is whole and Jane still has js@, `old` is `needs_review` and `new` is `keep`, which
is right.

**1. Once the colleague changes address too, an employee's only account is a duplicate.**
- Input: Jane's record has js@ until 20, and jane@. She still uses `old`, whose address in the
  application hasn't changed. Neither account has a number, and both lists are read whole.
- Right answer: neither is a duplicate or a saving, just as when Jane had js@. Rule 5 in NOTES.md says
  that nobody is told to remove all of their accounts as duplicates. Its one limit is for an address
  that the directory doesn't show as given up, and here it does. README.md's narrower rule, where the
  colleague still has the address, is kept, but that isn't enough for rule 5.
- What it did: `new` is a `duplicate` that saves 10.00, and `old` is kept as John's. If `old` was
  last used at 9, then it's the duplicate, and it's Jane's only account. The run exits with 0, and
  the evidence doesn't mention Jane. It's the same if `old` has the number E1.

**2. With part of the directory, an account whose address has passed on makes a duplicate.**
- Input: Jane still has js@, and both accounts have the number E1. The directory gives John, and then
  Jane's page fails. Or else her record comes, but with `"name": null`.
- Right answer: neither is a duplicate or a saving, by rules 5 and 14. The part that was read shows
  that John gave up js@, and the rest may give it to anyone. NOTES.md does let accounts with numbers
  be compared after a partial read, but neither rule makes an exception for that.
- What it did: `new` is a `duplicate` that saves 10.00, or `old` is if it was last used at 9. The run
  exits with 3, but its warning only says that nothing is called a duplicate by its address, so this
  verdict looks safe. With no number, `old` alone and last used at 100 is `unused`, and saves 10.00.

### For the owner to decide

Each of these follows README.md or NOTES.md, but could hurt. I ran each, and all exit with 0.

1. **Should a heading that's nearly right be refused?** With the header
   `account,owner,Keep_until,note`, or a space before `keep_until`, every hold is ignored without a
   word. A leaver's account that's kept until 2030 is `departed`, with its saving, and the new CSV
   has lost the date.
2. **Should an `owner` need review if the account has another current employee's number?** Ann (E1)
   and Cat (E3) each have one account, with their own number, and used this week. Type E1 as the
   owner of Cat's, and Ann's own becomes a `duplicate` that saves 10.00. The evidence doesn't say
   that the decision overrode E3. The same slip with a leaver's number does need review.
3. **Should a decision outlive a run in which its account is missing?** If the application returns an
   empty list, as it might to a client without permission, the new CSV has no decisions. They're
   named on standard error, but README.md only says to keep the earlier file after an exit of 3.
4. **Should a placeholder number be noticed?** Numbers mustn't be shared, but nothing warns if they
   are. Two employees whose `employee_number` is `N/A` are one person, so one's only account is a
   `duplicate`, though their names and addresses differ.
5. **Should `--to-do --csv` list rows that have a decision?** It lists a `held` account, and a `keep`
   with only a note, where the ticket says to leave them out. That's the open question in NOTES.md.
6. **Should a newer sponsor override an old decision?** A robot was given to Bob, who has since left,
   and the application now shows Ann as its sponsor. It's an `unsponsored_robot`, with a saving if
   it's idle, and the evidence doesn't mention Ann.

The limits that README.md already gives are as it says. I saw each of these:
- A rehire with a new number has an idle account listed as `departed`, if Bob comes back as Robert or
  his old number is given as the owner.
- If the directory doesn't show that John gave up js@, and `old` has his number, `new` is a
  `duplicate`.
- With plain offsets, a hidden employee's idle account is `ownerless`, with no warning.
- A shared address is slow. That would matter if leavers' addresses were ever erased to a single
  placeholder: 4,000 such leavers took 8 s, and 20,000 took 212 s.
