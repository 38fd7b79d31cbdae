# Notes

## Rules that must always hold
- The deeds in each book are numbered 1, 2, 3 and so on, with no gaps or repeats, whatever work was abandoned.
- A deed lies within one volume, on pages of its own, and a new volume opens only for a deed that won't fit, or the first after a closing.
- Once a deed has a number, its number, pages, date and wording never change, even if it's cancelled. Its cancellations and restorations stay for good, unchanged and in their order.
- Every citation names the deed that the clerk meant, so a transaction that still cites a rolled-back placeholder can't commit.
- In each book, the dates of the uncancelled deeds never go backwards as the numbers rise, however clerks' work overlaps.
- Once a book is closed for a year, no deed is ever added to that year or its volumes, and the closing never changes.
- Of a book's uncancelled deeds with dates, a closing covers just those of its year, and those since the last closing are all of one year.
- A transaction is in the register whole or not at all.
- Once a command has shown an entry, or anything that rests on it, the entry survives any kill or power cut, and its numbers are never given to another deed. That holds even if an older `head` is put back by itself, so one whole line past the head is committed. A command that can't make sure of this exits with 3.
- A bad line of the journal never causes an intact line after it to be erased, or its numbers to be given again.
- Running a script again never enters one of its cancellations or restorations twice, whatever was done to the deed in between. If the script is unchanged, it never enters a deed twice either, or carries out a statement that an earlier run of it refused.
- Every statement that's carried out is one whole line of the script, as it was written. So wherever standard input, or a named script that isn't an ordinary file, is cut off, the office ends up as if only its whole lines had been given.

## Other rules

### Scripts
- A name, whether of a book, a transaction or a savepoint, is one word with no control characters and none of `{ } # / :`. Names are compared exactly.
- A named script is judged by what its path leads to. So `/dev/stdin` needs no last line ending if it comes from a file by `<`.
- Comments, blank lines and the blanks around a statement don't make one script differ from another.

### Transactions
- A script can't begin two transactions with one name, even if the first was rolled back.
- A savepoint stays set after a rollback to it, and later ones are dropped. Setting one again hides the earlier one with its name.
- A draft's book, length and citations are checked only at commit.
- Two transactions that cite each other's placeholders can't commit until one drops its citation.
- Under a name that's taken, a commit is a repeat only if it has the same date as well as the same deeds. Any other is refused.
- A transaction with no drafts can commit, which takes its name. It has no deed to date, so it's a repeat with any date or none.
- A commit with no date may cite a deed of any date.

### Books and closings
- Opening a book again with the same size succeeds and changes nothing. Another size is refused.
- Pages start again in a new volume, and numbers don't.
- A year whose deeds were all cancelled before it was closed needs no closing, and can't have one. The book's next closing covers them.

### Cancellations and restorations
- Citations of a cancelled deed stand, and new deeds may cite it.
- A reason is plain text, with no citations. Reasons are compared exactly.
- A repeated `restore` succeeds even where the dates would now bar it.

### Refusals
- A refusal is saved before it's shown, so it takes as long as a commit, and exits with 3 if it can't be saved.
- A refused `close` stays refused in its script, even once that year has been closed.
- A statement that was refused before offices saved their refusals is tried afresh.

### The register and the office
- The register lists books by name. It prints control characters as U+FFFD, including tabs, the marks that set the direction of text, and any CR that an earlier build saved in an entry.
- A closing's count has commas, like a book's, and its numbers don't: `1,200 deeds, Nos. 1-1200`.
- With `--year`, a book that doesn't exist counts as not closed.
- `init` leaves an existing office as it is, even if its head is behind, and no other command makes one.
