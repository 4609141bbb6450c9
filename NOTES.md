# Notes

## Open questions
- **Which services?** SPEC.md names no directory and no application, so the program defines a small
  JSON API for each, with OAuth client credentials. A real product needs an adapter in front of it.
- **Is an employee number ever given to a second person?** I assume not. Records that share a number
  are one person, which is how a rehire with a new record is recognized.
- **Can a rehire come back with a new record, a new number and a new name?** Nothing would then tell
  them from a newcomer who inherited the address. Their old account is listed as the old record's,
  and so as departed, unless it has been used since they left and they hold its address again.

## Rules that must always hold
1. Every account is in the review list once, in exactly one category.
2. Nobody with current employment is listed as departed.
3. A shared name alone never links an account to a person.
4. If the directory was only partly read, no account is declared ownerless. None is declared
   departed either, since the unread part may hold a rehire.
5. Nobody is told to remove all of a person's accounts as duplicates.
6. A possible saving is never more than the account costs, and is never counted for an account that
   should stay or is in doubt.
7. The audit changes nothing in either service, and each secret and token goes only to its own
   service.
