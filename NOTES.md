# Notes

## Rules that always hold
1. No page is served to an agent unless its header names an account that they may see: one that they hold, or an outlet of one.
2. Every uploaded byte belongs to exactly one statement, separator or quarantined stretch.
3. No statement is served with a page missing, repeated, out of order or cut off, or with a page that has 512 zero bytes in a row after its first printed character.
4. A rerun that's incomplete, zeroed or held back for any other reason never displaces a complete statement. This is about runs that are indexed by today's rules, since one that an earlier release indexed keeps its stretches.
5. A rerun replaces only the accounts that it contains.
6. An uploaded file is kept whole. An upload that's answered 200 or 201 leaves its run's stored file exactly as it was sent, and nothing else changes a byte of it, not even a move.
7. Only operations staff can upload, move or publish a run, or change who may see an account.
8. A file that's all ASCII has the same stretches, whether its columns count bytes or characters.
9. If a run's layout gives a period, none of its pages is served as a statement for any month but the one that the page prints.
10. Adding a period to a layout moves no stretch's start or end, and only ever turns statements into quarantined stretches.
11. What staff are shown is what happens. If nothing else changes, publishing an unpublished run switches exactly its `added` and `replaced` accounts to its statements, and leaves missing exactly those that `with` showed.
12. A move changes no other run, and nothing that an agent can see or download until the run is published.
13. No call makes an account its own head, directly or through others.

## Other rules

### Dividing a file
- Headers are ASCII or UTF-8.
- If a file prints an account twice, both copies are quarantined, even if only one is complete. A page that's doubtful in itself counts as no account's.
- A `lost_boundary` statement keeps that reason if its account is also repeated.
- A banner page is `zeroed` like any other. A byte order mark counts as a printed character for that, unless nothing else is printed on its page.
- A line that has two readable accounts, each after the label, is no header. The counter's label, unlike the account's, may appear earlier on its line without a value.
- A page may repeat its own header further down, as on a tear-off slip.
- Blank and banner pages between two pages of one account belong to that account's stretch, but aren't served.
- A period that's printed as a range is judged by the date at its place, and the other date isn't read.

### Runs
- The later run is the one that joined its month later, by a finished upload or a move, whichever is published first. So a moved run may replace a statement that has a later `uploaded_at`, and a run that's moved away and back doesn't regain its place.
- A complete rerun replaces a statement even if it has fewer pages. Pages from two runs are never combined into one statement.
- An empty upload is refused. Runs are kept until staff delete them, and the disk is the only quota: an upload gets 507 if it would leave under 512 MiB free.
- If the server or its disk fails just as a repeated upload is put in place, the file may be restored though the upload got no 200.
- If a month's latest run is moved away or deleted, its number may be given out again.
- A move with a missing or malformed month gets 400 even if the run is published or unknown.

### Staff's checks
- Each part of a run's changes or a month's missing list is worked out when it's asked for, so the parts can disagree if staff change something in between.
- An empty `effect` or `listed` gets 400, and an empty `with` gets 404. Another month's run as `with` gets 400 even if it isn't indexed.

### Downloads
- Pages are served as they were printed, except that a file's last page is given a form feed if it has none.
- A joined download is ordered by account number, compared as text. It leaves out the head agent's own statement, and is 404 if no outlet has one.
- An account that the caller may not see gets the same 404 as a missing or quarantined statement.
- A download fails, or breaks off if it has begun, when the caller loses the account. In a joined download, losing one outlet stops the rest.

### People and accounts
- An account number is up to 32 letters, digits and hyphens, with at least one digit. Case and leading zeros count.
- An account has one holder at most, and a person may hold several. It needn't be listed before its statements are uploaded.
- Access follows today's directory, for earlier months too. An account's new holder or head agent sees them all, and the former one loses them.
- A head agent doesn't see their outlets' outlets, and an outlet doesn't see its head.
- In a loop of heads that an earlier release stored, sending the same head again gets `head_loop`. So an account's holder can't be changed there without ending the loop.
- Staff see every statement, and set agents' first and forgotten passwords, so they could log in as an agent. Nobody signs up by themselves.
- Disabling a login ends its open downloads within 30 seconds, and refuses new requests at once.
