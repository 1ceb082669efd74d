# Notes

## Open questions
- **How does the accounting system end a page?** There's no sample file. The service takes a form feed as the end of a page, and expects ASCII or UTF-8 headers. A file without form feeds is quarantined.
- **Should an outlet's new head agent, or an account's new holder, see its earlier months?** They do, and the former one loses them all: access follows the directory as it is today.
- **If a file prints an account twice, is either copy right?** Both are quarantined, even if one is complete, and the account waits for a rerun.

## Rules that always hold
1. No page is served to an agent unless its header names an account that they may see: one that they hold, or an outlet of one.
2. Every uploaded byte belongs to exactly one statement, separator or quarantined stretch.
3. An agent never gets a statement with a page missing, repeated, out of order or cut off.
4. An incomplete rerun never displaces a complete statement.
5. A rerun replaces only the accounts that it contains.
6. An uploaded file is kept whole, and is never changed.
7. Only operations staff can upload, publish, or change who may see an account.
