# Notes

## Open questions
None.

## Rules that must always hold
1. The deeds in each book are numbered 1, 2, 3 and so on, with no gaps or repeats, whatever work was abandoned.
2. A deed lies within one volume, on pages of its own, and a new volume opens only for a deed that won't fit, or the first after a closing.
3. Once a deed has a number, its number, pages, date and wording never change, even if it's cancelled.
4. A transaction that still cites a rolled-back placeholder can't commit.
5. Every citation names the deed that the clerk meant.
6. A transaction is in the register whole or not at all, and a number that was shown to anyone survives a kill or a power cut.
7. Running an unchanged script again never enters a deed twice, or carries out a statement that an earlier run of it refused.
8. A number that anyone was shown is never given to another deed, even if an older `head` is put back by itself.
9. One whole line past the head is committed. Once a command has shown its entry, or anything that rests on it, the entry survives any kill or power cut. A command that can't make sure of that exits with 3.
10. Wherever standard input, or a named script that isn't an ordinary file, is cut off, the office ends up as if only its whole lines had been given.
11. In each book, the dates of the uncancelled deeds never go backwards as the numbers rise, however clerks' work overlaps.
12. Once a book is closed for a year, no deed is ever added to that year or its volumes, and the closing never changes.
13. Of a book's uncancelled deeds with dates, a closing covers just those of its year, and those since the last closing are all of one year.
14. A cancellation or restoration that was shown to anyone stays in the register for good, unchanged and in its order.
15. Running a script again never enters one of its cancellations or restorations a second time, whatever was done to the deed in between.
16. Every statement that's carried out is one whole line of the script, as it was written.
17. A bad line of the journal never causes an intact line after it to be erased, or its numbers to be given again.

## Other rules
- A committed transaction's name is taken for good. In any script, the same deeds with the same date get the same numbers back with "already committed", which isn't a refusal, and other deeds are refused.
- A refused statement is refused in every later run of that script, even if the book or deed that it lacked now exists, or the year that it couldn't close has been closed since.
- Two scripts are the same as far as their statements are, from the top, leaving out comments, blank lines and the blanks around a statement. From the first line that differs, even by one space between words, refused statements are tried afresh. So are those refused before offices saved refusals.
- A transaction may cite another's placeholder within one script. It can't commit until the other has, so two that cite each other can't commit until one drops its citation.
- A cancelled deed keeps its number, pages, date and wording. Citations of it stand, and new deeds may cite it.
- Pages start again in a new volume, and numbers don't.
- A transaction can't commit if one of its deeds is longer than a whole volume.
- A CR by itself isn't a line ending. Entries that earlier builds saved with a CR in them are still read, and print it as U+FFFD.
- A named script is judged by what its path leads to. So `/dev/stdin` needs no last line ending if it comes from a file by `<`.
- A name, whether of a book, a transaction or a savepoint, is one word with no control characters and none of `{ } # / :`. Names are compared exactly.
- A script can't begin two transactions with one name, even if the first was rolled back.
- A savepoint stays set after a rollback to it, and later ones are dropped. Setting one again hides the earlier one with its name.
- A draft's book, length and citations are checked only at commit.
- A transaction with no drafts can commit, which takes its name. It has no deed to date, so it's a repeat with any date or none.
- A commit with no date may cite a deed of any date.
- A year whose deeds were all cancelled before it was closed needs no closing, and can't have one. The book's next closing covers them.
- A closing's count has commas, like a book's, and its numbers don't: `1,200 deeds, Nos. 1-1200`.
- With `--year`, a book that doesn't exist counts as not closed.
- Opening a book again with the same size succeeds and changes nothing. Another size is refused.
- A `cancel` is a repeat if the deed was ever cancelled for that reason, and a `restore` if it was ever restored for it. A repeat succeeds and changes nothing, even where the dates would now bar it. Reasons are compared exactly.
- Any other `cancel` needs a deed that's in force, and any other `restore` one that's cancelled.
- A `restore` is refused if the deed's date would break rule 11 or 13. That its year is closed is no bar, and neither is a citation between it and a deed of any date.
- A refusal is saved before it's shown, so it takes as long as a commit, and exits with 3 if it can't be saved.
- The reason for a cancellation or a restoration is plain text, with no citations.
- The register lists books by name, and prints control characters, including tabs and the marks that set the direction of text, as U+FFFD.
- After a bad line of the journal, a line counts as intact if it has a checksum's eight digits, a whole JSON object and a line ending, since its checksum depends on the bad line. No crash leaves one there.
- `init` leaves an existing office as it is, even if its head is behind, and no other command makes one.
