# Notes

## Open questions
- Should staff be told which runs an earlier release indexed? Those keep their stretches, so one that took a zeroed page for a statement is still chosen over an earlier run, despite rule 15, and the download fails. Withdrawing the run and describing it again cures that.

## Rules that always hold
1. No page is served to an agent unless its header names an account that they may see: one that they hold, or an outlet of one.
2. Every uploaded byte belongs to exactly one statement, separator or quarantined stretch.
3. An agent never gets a statement with a page missing, repeated, out of order or cut off.
4. An incomplete rerun never displaces a complete statement, and nor does one that's held back for any other reason.
5. A rerun replaces only the accounts that it contains.
6. An uploaded file is kept whole, and is only ever replaced by the bytes that were first uploaded.
7. Only operations staff can upload, move or publish a run, or change who may see an account.
8. A page that was once doubtful in itself is never served under the same layout.
9. A file that's all ASCII has the same stretches, whether its columns count bytes or characters.
10. If a run's layout gives a period, none of its pages is served as a statement for any month but the one that the page prints.
11. Adding a period to a layout moves no stretch's start or end, and only ever turns statements into quarantined stretches.
12. What staff are shown is what happens. If nothing else changes, publishing an unpublished run switches exactly its `added` and `replaced` accounts to its statements, and leaves missing exactly those that `with` showed.
13. A move changes nothing that an agent can see or download, until the run is published.
14. A move changes no byte of the run's file, and no other run.
15. A page with 512 zero bytes in a row after its first printed character is never served, and never displaces a statement.
16. No call makes an account its own head, directly or through others.
17. An upload that's answered 200 or 201 leaves that run's stored file exactly as it was sent.

## Other rules
- Agents see nothing of a run until staff publish it, so that a wrong layout or month can be caught first.
- The later run is the one that joined its month later, by a finished upload or a move, whichever is published first. So a moved run may replace a statement that has a later `uploaded_at`, and a run that's moved away and back doesn't regain its place. Withdrawing a run brings back the statements that it replaced.
- A complete rerun replaces a statement even if it has fewer pages. Pages from two runs are never combined into one statement.
- A form feed ends a page, and headers are ASCII or UTF-8. A file without form feeds is quarantined. If form feeds only start pages, so is the file's last page, unless the layout has an `end_text`.
- Completeness is judged by headers, form feeds and the end text. There's no fixed page length or check total, and stored pages have no checksums.
- If a file prints an account twice, both copies are quarantined, even if one is complete, and the account waits for a rerun. A page that's doubtful in itself counts as no account's.
- A statement is held back as `lost_boundary` even if it's sound and its neighbor has merely lost a first page. It keeps that reason if its account is also repeated.
- A banner page is `zeroed` like any other. A byte order mark counts as a printed character for that, unless nothing else is printed on its page.
- A line that has two readable accounts, each after the label, is no header. The counter's label, unlike the account's, may appear earlier on its line without a value.
- A page may repeat its own header further down, as on a tear-off slip, but not its end text.
- A page whose header is spoiled counts as a banner if one of its lines starts with a banner text.
- Blank and banner pages between two pages of one account belong to that account's stretch, but aren't served.
- Pages are served as they were printed, except that a file's last page is given a form feed if it has none.
- A joined download is ordered by account number, compared as text. It leaves out the head agent's own statement, and is 404 if no outlet has one.
- Access follows today's directory, for earlier months too. An account's new holder or head agent sees them all, and the former one loses them.
- A head agent doesn't see their outlets' outlets, and an outlet doesn't see its head.
- A loop of heads that an earlier release stored stays until staff change one of those heads. Sending the same head again gets `head_loop`, so the holder of an account in a loop can't be changed without ending it.
- An account that the caller may not see gets the same 404 as a missing or quarantined statement.
- A download fails, or breaks off if it has begun, when the caller loses the account or the stored file no longer has the whole statement. In a joined download, one such statement stops the rest.
- Disabling a login ends its open downloads within 30 seconds, and refuses new requests at once.
- An account number is up to 32 letters, digits and hyphens, with at least one digit. Case and leading zeros count.
- An account has one holder at most, and a person may hold several. It needn't be listed before its statements are uploaded.
- Staff see every statement, and set agents' first and forgotten passwords, so they could log in as an agent. Nobody signs up by themselves.
- An empty upload is refused. Runs are kept until staff delete them, and the disk is the only quota: an upload gets 507 if it would leave under 512 MiB free.
- Uploading the same bytes as a month's latest run answers 200 with that run, so an upload is safe to retry. If the server or its disk fails just as the new copy is put in place, the file may be restored though the upload got no 200.
- If a month's latest run is moved away or deleted, its number may be given out again.
- Moving a run whose layout gives a period indexes it afresh, to judge its pages by the new month. Any other run keeps its stage and its stretches.
- A move with a missing or malformed month gets 400 even if the run is published or unknown.
- A period that's printed as a range is judged by the date at its place, and the other date isn't read.
- A run's changes and a month's missing list go by what was indexed, and read no file. A statement whose stored pages have been damaged since still counts as one, though its download fails.
- Each part of those lists is worked out when it's asked for, so a list's parts can disagree if staff change something in between.
- An empty `effect` or `listed` gets 400, and an empty `with` gets 404. Another month's run as `with` gets 400 even if it isn't indexed.
