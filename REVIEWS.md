# Reviews

## 2027-01-08, at 6663c05

One bug, which shows only in a large month. Inputs use the layout in README.md's example.

### Bug: a large joined download slows with each small rerun, and then fails

**Input.** Publish a month of 300,000 one-page statements. Make 30,000 of those accounts, picked at random, outlets of H1. Publish reruns of three random accounts each. As H1's holder, call `GET /accounts/H1/outlets/2026-12/joined`.

**Right answer.** 200 and the 1.3 MB of statements, in a few seconds. README.md gives both sizes as tested, and nothing limits a month's reruns. With 1,000 reruns, which correct 1% of the accounts, the missing list goes through the same 30,000 accounts in 1.2 s.

**What it did,** on four cores:

| Reruns | Answer |
|-|-|
| 0 | 200 in 1 s |
| 30 | 200 in 2 s |
| 100 | 200 in 7 to 8 s. In the one try of 16 at once, all got 503 `unavailable` after 26 s |
| 300 | 200 in 17 to 20 s. While staff indexed another month's 300,000 statements, one of four calls in turn got 503 after 14 s |
| 1,000 | 500 `over_cpu` after 61 s, with no statement sent |

Another agent's own downloads stayed quick beside these.

### For the owner to decide

Each of these was seen. First, those that no ticket has settled:
- **One lost form feed can give an agent a totals page.** `PAGE 1 OF 1\nAGENT NO: 100\nCLOSING 5\nTOTALS\n200 WANJIKU 900\n\f` is served whole to 100, even with the `end_text` `CLOSING`. That goes against rule 1, and README.md didn't list it as a limit. The banner text `TOTALS` holds it back, but a banner text only helps if a line feed comes before it.
- **A zeroed block that reaches a page's trailing blanks is served.** Page 1 of 2 ended `DEPOSIT 5`, 4,096 zeros, spaces and `\n\n\f`. As a rerun it replaced a complete statement, even with an `end_text`. So did a last page that was cut inside its end line, as `CLOSING 48,2\f`.
- **An end text or banner text matches an ordinary name.** With no totals and the `end_text` `END`, a lone first page with the line `ENDEBESS STORES` replaced a complete statement. With the banner text `JOB`, a page with a spoiled account and the line `JOB KAMAU 500` became a separator.
- **Two accounts can be each other's head.** With 101 an outlet of 100, giving 100 the head 101 is accepted, and 101's holder then downloads 100's statement. NOTES.md says that an outlet doesn't see its head.
- **Withdrawing a run doesn't stop a download that has begun.** A slow joined download was still sending its pages 40 s later.
- **No route tells staff of a stored file that's missing or cut short.** Before indexing, the run just stays `indexing`. Once it's published, the account's download and its head's joined one get 500, even if an earlier run has a sound statement, and the missing list leaves the account out.
- **A final Ctrl-Z holds back the last statement** as `cut_off`, if form feeds only start pages and the file ends `CLOSING 5\r\n\x1a`.
- **A login's `disabled` field,** as `POST /people` names it, is `shut` in `GET /people`.

The rest of README.md's damage that can't be seen is served as it says:
- Another agent's lines, after a loss into a last page, a loss before a doubtful page, a lost form feed before a garbled header, or a garbled label beside a head agent's number. Account 10015's page goes to 100 if it reads `100 5`.
- November's copy of a page that has run into December's, though the layout gives a period.
- A figure that's altered on the disk.

### Tried, with nothing found
- 1,500 random layouts, each with a sound file and one whose form feeds were lost or overwritten. Every sound statement was found, and none that was kept lacked a page or had another's.
- 1,600 uploads, moves, layouts, publishes, withdrawals and deletes, eight at a time and across eight kills. Changes, counts, missing lists, joined downloads and the files on disk all matched a separate model.
- A 15 GB run that was moved while indexing, killed, uploaded again, published and deleted.
- Uploads that were cut short or killed, 20 failing indexing jobs beside a good one, stored files that were swapped, cut or removed, and a runs/ folder behind a link.
- Another agent's accounts and list cursors, staff acting on equal and higher ranks, old tokens after a new password, and a login that was disabled during a download, which ended in 22 s.
- Odd months, dates, byte spans and field names.
