# Reviews

## 2027-01-08, at 6663c05

One bug, which shows only in a large month. Inputs use the layout in README.md's example.

### Bug: a large joined download slows with each small rerun, and then fails

**Input.** Publish a month of 300,000 one-page statements. Make 30,000 of those accounts, picked at random, outlets of H1. Publish reruns of three random accounts each. As H1's holder, call `GET /accounts/H1/outlets/2026-12/joined`.

**Right answer.** 200 and the 1.3 MB of statements, in a few seconds. README.md gives both sizes as tested, and nothing limits a month's reruns. With 1,000 reruns, which correct 1% of the accounts, the missing list goes through the same 30,000 accounts in 1.2 s.

**What it did,** on four cores:

| Reruns | Answer |
|-|-|
| 0 | 200 in 1 s |
| 30 | 200 in 2 s |
| 100 | 200 in 7 to 8 s. In the one try of 16 at once, all got 503 `unavailable` after 26 s |
| 300 | 200 in 17 to 20 s. While staff indexed another month's 300,000 statements, one of four calls in turn got 503 after 14 s |
| 1,000 | 500 `over_cpu` after 61 s, with no statement sent |

Another agent's own downloads stayed quick beside these.

### For the owner to decide

Each of these was seen. First, those that no ticket has settled:
- **One lost form feed can give an agent a totals page.** `PAGE 1 OF 1\nAGENT NO: 100\nCLOSING 5\nTOTALS\n200 WANJIKU 900\n\f` is served whole to 100, even with the `end_text` `CLOSING`. That goes against rule 1, and README.md didn't list it as a limit. The banner text `TOTALS` holds it back, but a banner text only helps if a line feed comes before it.
- **A zeroed block that reaches a page's trailing blanks is served.** Page 1 of 2 ended `DEPOSIT 5`, 4,096 zeros, spaces and `\n\n\f`. As a rerun it replaced a complete statement, even with an `end_text`. So did a last page that was cut inside its end line, as `CLOSING 48,2\f`.
- **An end text or banner text matches an ordinary name.** With no totals and the `end_text` `END`, a lone first page with the line `ENDEBESS STORES` replaced a complete statement. With the banner text `JOB`, a page with a spoiled account and the line `JOB KAMAU 500` became a separator.
- **Two accounts can be each other's head.** With 101 an outlet of 100, giving 100 the head 101 is accepted, and 101's holder then downloads 100's statement. NOTES.md says that an outlet doesn't see its head.
- **Withdrawing a run doesn't stop a download that has begun.** A slow joined download was still sending its pages 40 s later.
- **No route tells staff of a stored file that's missing or cut short.** Before indexing, the run just stays `indexing`. Once it's published, the account's download and its head's joined one get 500, even if an earlier run has a sound statement, and the missing list leaves the account out.
- **A final Ctrl-Z holds back the last statement** as `cut_off`, if form feeds only start pages and the file ends `CLOSING 5\r\n\x1a`.
- **A login's `disabled` field,** as `POST /people` names it, is `shut` in `GET /people`.

The rest of README.md's damage that can't be seen is served as it says:
- Another agent's lines, after a loss into a last page, a loss before a doubtful page, a lost form feed before a garbled header, or a garbled label beside a head agent's number. Account 10015's page goes to 100 if it reads `100 5`.
- November's copy of a page that has run into December's, though the layout gives a period.
- A figure that's altered on the disk.

### Tried, with nothing found
- 1,500 random layouts, each with a sound file and one whose form feeds were lost or overwritten. Every sound statement was found, and none that was kept lacked a page or had another's.
- 1,600 uploads, moves, layouts, publishes, withdrawals and deletes, eight at a time and across eight kills. Changes, counts, missing lists, joined downloads and the files on disk all matched a separate model.
- A 15 GB run that was moved while indexing, killed, uploaded again, published and deleted.
- Uploads that were cut short or killed, 20 failing indexing jobs beside a good one, stored files that were swapped, cut or removed, and a runs/ folder behind a link.
- Another agent's accounts and list cursors, staff acting on equal and higher ranks, old tokens after a new password, and a login that was disabled during a download, which ended in 22 s.
- Odd months, dates, byte spans and field names.

## 2027-01-08, at 9fb636a

A second look at the same code, where the first didn't go. One more bug, which also shows only in a large month. Inputs use the layout in README.md's example, unless they give another.

### Bug: a national month's checks fail with 500 after enough reruns

**Input.** List 300,000 accounts, and publish a one-page statement for each, in random order. Index a rerun R with a sound statement for each, in another random order. Publish reruns of 100 random accounts each. As staff, with nothing else running, call `GET /runs/R/changes/counts` and `GET /months/2026-12/missing?with=R`.

**Right answer.** 200, with the counts and an empty list. The ticket in 79fdc98 says that these routes "must work on a national month of 300,000 accounts", README.md says that a reply takes a few seconds, and nothing limits a month's reruns.

**What it did,** on four cores:

| Reruns | Counts | Missing list |
|-|-|-|
| 0 | 200 in 8 s | 200 in 4 s |
| 300 | 200 in 15 s | 200 in 10 s |
| 700 | 200 in 21 s | 200 in 13 s |
| 1,000 | 500 `over_cpu` after 21 s | 500 `over_cpu` after 21 s |

At 1,000, so did `changes?effect=held_back`, `changes?listed=false`, and the missing list without `with`. The error says to "ask for less at a time", but the counts take no limit, and `missing?limit=1` fails too.

It doesn't take many reruns if they're large:
- **Four whole reruns that are held back,** with every statement `unfinished`. With three published, the fourth's counts and the missing list with it got 500. With all four published, so did a sound rerun's counts, even after a restart. With the files in order of account, four passed in 17 to 18 s, and six failed.
- **One sound rerun of 1,000,000 accounts,** which is more than the ticket asks for. Its counts got 500.

### For the owner to decide

Each of these was seen.
- **Uploading a file again doesn't mend its stored copy, though the reply suggests that all is well.** Cut short, remove or alter the file of a month's latest run, and upload the original. That answers 200 with the run and the right `sha256`, and the good copy is thrown away. Downloads still get 500, or the altered figure. Withdrawing and deleting the run first does work.
- **A loss between a header's two lines makes a short statement look complete,** even with totals and the `end_text` `CLOSING`. The file has 100's one page and then 200's two. Lose everything from the end of its first line to the last `AGENT`. What's left, `PAGE 1 OF 1\nAGENT NO: 200\nCLOSING 9\n\f`, is shown as `replaced`, and displaces 200's complete statement. If the account is printed above the counter, such a loss from 100's *first* page of two gives 100 the lines of 200's only page. That goes against rules 3 and 4, and can't be seen in the file. README.md's list of such damage doesn't have it, and says that whole pages can go if the layout has no totals.
- **An accent can send a sound page to another agent,** if the account has no label and `columns` is left at `bytes`. With the account at `{"line": 2, "column": 15, "width": 3}`, the line `Otieno    555 200` is 200's, but `Ng’ang’a  100 300` is served to 100's holder, and nothing is quarantined. With `characters` it's 300's. README.md advises that setting, but doesn't give this risk.
- **An upgrade can stop a joined download.** The first release (bfcdd96) published a rerun whose page for 200 had a line that starts with a banner text. After the upgrade, 200's download and its head's joined one get 500, though an earlier run has a sound statement, and the missing list leaves 200 out. Describing the rerun again cures it, but no list tells staff to.
- **A layout with no labels and no totals indexes 7 to 17 times more slowly,** if both places are on line 1 and the lines have dates such as `2026-12-01`. 240 MiB took 4.6 s, or 12 s with `characters` and an accent on each line, against 0.7 s. At those rates 15 GB would take 5 to 11 minutes.
- **Many agents together can use up a small server's memory.** With `STET_MEMORY=256M`, 200 agents downloaded 1.5 MB statements, 400 at a time. About 60 of 800 got 503, and 29 to 39 broke off. With 1G, none failed.

### Tried, with nothing found
- Two years of national months, with ten small reruns each. The last month was as quick as the first, memory stayed under 300 MB, and a restart took under 1 s.
- An agent's own download, and the lists of months and outlets, with 1,000 reruns. The slowest, a list of 1,000 outlets, took 4 s.
- An upgrade from the first release after a kill partway through indexing, with an account repeated on either side of the kill.
- During an upload: a second server on the same data, SIGTERM, and the uploader being disabled, logged out or given a new password.
- Sixty runs described at once, 200 MiB of random bytes, and a small rerun just after a national one was deleted.
- A joined download uploaded as a rerun, a file joined to itself, one statement inside another, UTF-16, Latin-1, bare carriage returns, and page numbers past 64 bits.
- Idempotency keys, HEAD and range requests, and a download that breaks off over HTTP/1.0, which the client does notice.
- Odd login names and passwords, and lists of accounts such as `1`, `01`, `1-` and `1a`, read one at a time.
