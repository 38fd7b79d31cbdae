# Reviews

## 2027-01-07, of 75d2978

### Bug: one bad byte hides an old head, so numbers are given twice and intact deeds are erased

It takes two faults, each of which is caught when it comes alone.

    deeds init office
    echo 'book sales 100' | deeds run office
    cp office/head old-head
    for n in Oak Elm Ash Fir; do
      printf "$n: begin\n$n: draft sales 1 Sale of $n\n$n: commit\n" | deeds run office
    done                                    # sales/1 to sales/4
    cp old-head office/head
    deeds register office                   # rightly exits with 3
    sed -i 's/Sale of Oak/Sale of Oax/' office/journal
    deeds register office
    printf 'Yew: begin\nYew: draft sales 1 Sale of Yew\nYew: commit\n' | deeds run office

**The right answer:** the last two commands exit with 3 and change nothing. README.md says that a head
two or more lines behind is damage, "so that no number is given out again", and this one is four
behind. A garbled line past the head is ignored because it's "what a crash left", but a crash leaves
at most one line there, and here three untouched lines follow it.

**What it did:** both exit with 0, with no warning. `register` prints `Book sales: 0 deeds`, Yew is told
sales/1, and all four earlier deeds are erased from `journal`. With the bad byte in Elm's line instead,
Oak is kept, Yew is told sales/2, and the other three are erased.

### For the owner to decide

Each was tried, and behaves as README.md or NOTES.md says, but could hurt a user.

1. **One ordinary commit can bar a restoration.** Cancel a book's last deed, of 2026-03-05, by mistake.
   Once another clerk commits one of 2026-03-04, the `restore` is refused while that deed stands. In
   NOTES.md's open question, the bar becomes permanent when 2027 is closed.
2. **A restoration can leave a deed citing a later one.** Cancel a sale of 2026-06-01, commit a loan of
   2026-03-04 that cites it, and restore the sale. Both are in force, with no warning, though a commit
   is refused for just that.
3. **A pipe that's named by a path still runs half a line.** `printf 'book sales 10' | deeds run office
   /dev/stdin` opens the book with 10 pages, for good, and exits with 0. So do `<(…)` and a named pipe.
   Only NOTES.md warns of it.
4. **A file whose lines end in CR alone is one statement.** With two `cancel` lines, the second becomes
   part of the first one's reason, for good. Its deed stays in force, and the exit code is 0.

The tickets have settled these, which are still so: an edited script can enter a deed twice; two clerks
can share a name and its numbers, even those of a cancelled deed; a refusal stands, even for a one-line
`restore` that's typed again later; a reused reason changes nothing and exits with 0; and closing a
mistyped year can't be undone.

### What else was tried, and was right

- 1,000 random scripts of commits, dates, citations, cancellations, restorations and closings, each run
  in part and then twice in full. Refusals, registers and binder's copies matched a separate model.
- Odd dates, names, paths and text (NUL, joiners, braces, a byte-order mark), and page counts up to and
  past 2^63.
- Four runs at once, also through a link to the office, and through 200 kills.
- Each file cut at every byte, and changed at every byte. Files put back, replaced or removed during a
  run, linked files, an office inside another, failing writes, and the register piped into `run`.
- A million deeds in one commit, a million citations in one deed, 90 MB of wording, 300,000 savepoints
  or open transactions, 10,000 books and 9,000 closed years. The slowest took about 5 seconds.

Power cuts, and clerks with different user accounts, weren't tried.
