# Notes

## Open questions
SPEC.md is a short brief, so these were decided here. The owner may want otherwise.

- **What if a script is run again after a kill?** A clerk who was cut off can't know whether the last commit was saved, and a duplicate deed could never be removed. So a committed transaction's name is taken for good: the same deeds get the same numbers back, and other deeds are refused.
- **What if two clerks use one name for deeds that read alike?** The second is taken for a repeat. That clerk is told "already committed" with the first one's numbers, and the run exits with 0, so two papers could bear one number. Refusing a repeat from another script would stop that, but also the rerun of a script that was edited above its commit.
- **What if a statement was refused the first time?** It's refused in every later run of that script, even if the book or deed that it lacked now exists, because the script may have gone on to enter the deed another way. An office can't tell that from a clerk who means to try again, who has to repeat the line at the script's end.
- **When are two scripts the same?** As far as their statements are, from the top, leaving out comments and blank lines. So a script that's edited is a new one from that line on, and its refused statements below that are tried afresh. So are those refused before offices saved refusals. Even one more space between two words counts, and the run can then enter a deed that the script goes on to enter another way. The alternative is for a refusal to stand by its transaction's name and drafts, in any script.
- **What if a script is cut off within a line?** A last line needs no line ending, so what's left of it is run. If the program that feeds a pipe dies, `book sales 100` can open the book with 10 pages, or a cancellation can keep half its reason, for good. Requiring a line ending would stop that, but refuse files that some editors save.
- **May a transaction cite another's placeholder?** Yes, within one script. It can't commit until the other has, so two that cite each other can't commit until one drops its citation.
- **What does a cancellation do?** It marks the deed, which keeps its number, pages and wording. Citations of it stand, and new deeds may cite it.
- **Do numbers start again in a new volume?** No. Pages do.
- **What if a deed is longer than a whole volume?** Its transaction can't commit.

## Rules that must always hold
1. The deeds in each book are numbered 1, 2, 3 and so on, with no gaps or repeats, whatever work was abandoned.
2. A deed lies within one volume, on pages of its own, and a new volume opens only when a deed won't fit.
3. Once a deed has a number, its number, pages and wording never change, even if it's cancelled.
4. A transaction that still cites a rolled-back placeholder can't commit.
5. Every citation names the deed that the clerk meant.
6. A transaction is in the register whole or not at all, and a number that was shown to anyone survives a kill or a power cut.
7. Running a script again never enters a deed twice, or carries out a statement that an earlier run of it refused.
8. A number that anyone was shown is never given to another deed, even if an older `head` is put back by itself.
9. One whole line past the head is committed. Once a command has shown its entry, or anything that rests on it, the entry survives any kill or power cut. A command that can't make sure of that exits with 3.
10. Wherever standard input is cut off, the office ends up as if only its whole lines had been given.

## Other rules
- A line ending is LF or CR LF. A CR by itself isn't one.
- Any script that's named by a path counts as a file, and needs no last line ending, even if it's a named pipe.
- A name, whether of a book, a transaction or a savepoint, is one word with no control characters and none of `{ } # / :`. Names are compared exactly.
- A script can't begin two transactions with one name, even if the first was rolled back.
- A savepoint stays set after a rollback to it, and later ones are dropped. Setting one again hides the earlier one with its name.
- A draft's book, length and citations are checked only at commit.
- A transaction with no drafts can commit, which takes its name.
- Opening a book again with the same size, or cancelling a deed again for the same reason, succeeds and changes nothing. Another size or reason is refused.
- A refusal is saved before it's shown, so it takes as long as a commit, and exits with 3 if it can't be saved.
- A cancellation's reason is plain text, with no citations.
- The register lists books by name, and prints control characters, including tabs and the marks that set the direction of text, as U+FFFD.
- `init` leaves an existing office as it is, even if its head is behind, and no other command makes one.
