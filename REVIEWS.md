# Reviews

## 2027-01-07, of 75d2978

### Bug: one bad byte hides an old head, so numbers are given twice and intact deeds are erased

It takes two faults, each of which is caught when it comes alone.

    deeds init office
    echo 'book sales 100' | deeds run office
    cp office/head old-head
    for n in Oak Elm Ash Fir; do
      printf "$n: begin\n$n: draft sales 1 Sale of $n\n$n: commit\n" | deeds run office
    done                                    # sales/1 to sales/4
    cp old-head office/head
    deeds register office                   # rightly exits with 3
    sed -i 's/Sale of Oak/Sale of Oax/' office/journal
    deeds register office
    printf 'Yew: begin\nYew: draft sales 1 Sale of Yew\nYew: commit\n' | deeds run office

**The right answer:** the last two commands exit with 3 and change nothing. README.md says that a head
two or more lines behind is damage, "so that no number is given out again", and this one is four
behind. A garbled line past the head is ignored because it's "what a crash left", but a crash leaves
at most one line there, and here three untouched lines follow it.

**What it did:** both exit with 0, with no warning. `register` prints `Book sales: 0 deeds`, Yew is told
sales/1, and all four earlier deeds are erased from `journal`. With the bad byte in Elm's line instead,
Oak is kept, Yew is told sales/2, and the other three are erased.

### For the owner to decide

Each was tried, and behaves as README.md or NOTES.md says, but could hurt a user.

1. **One ordinary commit can bar a restoration.** Cancel a book's last deed, of 2026-03-05, by mistake.
   Once another clerk commits one of 2026-03-04, the `restore` is refused while that deed stands. In
   NOTES.md's open question, the bar becomes permanent when 2027 is closed.
2. **A restoration can leave a deed citing a later one.** Cancel a sale of 2026-06-01, commit a loan of
   2026-03-04 that cites it, and restore the sale. Both are in force, with no warning, though a commit
   is refused for just that.
3. **A pipe that's named by a path still runs half a line.** `printf 'book sales 10' | deeds run office
   /dev/stdin` opens the book with 10 pages, for good, and exits with 0. So do `<(…)` and a named pipe.
   Only NOTES.md warns of it.
4. **A file whose lines end in CR alone is one statement.** With two `cancel` lines, the second becomes
   part of the first one's reason, for good. Its deed stays in force, and the exit code is 0.

The tickets have settled these, which are still so: an edited script can enter a deed twice; two clerks
can share a name and its numbers, even those of a cancelled deed; a refusal stands, even for a one-line
`restore` that's typed again later; a reused reason changes nothing and exits with 0; and closing a
mistyped year can't be undone.

### What else was tried, and was right

- 1,000 random scripts of commits, dates, citations, cancellations, restorations and closings, each run
  in part and then twice in full. Refusals, registers and binder's copies matched a separate model.
- Odd dates, names, paths and text (NUL, joiners, braces, a byte-order mark), and page counts up to and
  past 2^63.
- Four runs at once, also through a link to the office, and through 200 kills.
- Each file cut at every byte, and changed at every byte. Files put back, replaced or removed during a
  run, linked files, an office inside another, failing writes, and the register piped into `run`.
- A million deeds in one commit, a million citations in one deed, 90 MB of wording, 300,000 savepoints
  or open transactions, 10,000 books and 9,000 closed years. The slowest took about 5 seconds.

Power cuts, and clerks with different user accounts, weren't tried.

## 2027-01-07, of e7611fa

The code hasn't changed since the review above, whose findings still stand. The scripts are for bash.

### Bug 1: saving a script while it runs enters a deed with wording that nobody wrote

A clerk adds a comment to a script that's running, and saves over the file in place, as `cp` does.

    deeds init office
    { echo 'book sales 100'
      for i in $(seq 5000); do
        printf "t$i: begin\nt$i: draft sales 1 Plot $i, for 125000 pounds\nt$i: commit\n"
      done; } > script
    { echo '#'; cat script; } > edited      # the same statements
    deeds run office script | { read first; cp edited script; cat > told; }
    deeds register office | grep No. | grep -vE ': Plot [0-9]+, for 125000 pounds$'

**The right answer:** the last command prints nothing, since both versions of the script give every
plot the price 125000. The run may finish either version, or stop with an error.

**What it did:** it printed `No. 60, p. 60: Plot 60, for 12525000 pounds`, a wording that can never be
changed. The receipt for that deed looks normal. The run went on, and exited with 2 for a syntax mistake
at line 15001, which neither version has. With the comment `# Seen by Ann`, deed 60 is garbled too, the
last deed is abandoned, and the exit code is 0.

With other wordings, and a save at a random moment, 30 of 40 runs entered a garbled deed. The other 10
stopped first. A script that's replaced by a rename runs rightly, and one that's emptied exits with 3.

### Bug 2: after a large commit is cut short, running the script again takes minutes

    deeds init office
    { echo 'book sales 100'
      for i in $(seq 10000); do printf "t$i: begin\nt$i: draft sales 1 Sale\nt$i: commit\n"; done
      echo 'big: begin'
      seq -f 'big: draft sales 1 Sale of plot %.0f' 200000
      echo 'big: commit'; } > script
    (ulimit -f 22000; deeds run office script > told)   # like a full disk, and rightly exits with 3
    time deeds run office script > told

**The right answer:** it finishes in about a second. Running the script again is README.md's way to
recover, and a torn last line "is ignored". Without the torn line, the same rerun takes 0.35 seconds.

**What it did:** it took over a minute, as it did after a real kill during that commit (77 seconds).
With 500,000 deeds and `ulimit -f 60000`, it took 414 seconds, against 0.6. The register ends up right.

### For the owner to decide

1. **One suspended run stops the whole office.** A busy run that was suspended, as by Ctrl-Z, kept its
   turn in 10 of 10 tries. Even `register` then waits with no limit, though it does say that it's waiting.
2. **An edited script can cancel someone else's deed.** `cancel sales/1 Withdrawn` is refused, as there's
   no such deed. Another clerk is then given sales/1. Add a `book` line above the `cancel` and run it
   again, and that deed is cancelled, with exit 0. README.md's warning names only a deed entered twice.
3. **Restoring a backup gives numbers out again.** With both files put back together, as README.md
   advises, the next deed gets a number that was shown since the backup. The program can't know that,
   but README.md doesn't warn of it.
4. **A script with no `commit` exits with 0,** which README.md gives as "Everything was done". Only the
   line `NAME: abandoned` shows that its deeds weren't entered.

### What else was tried, and was right

- 6,312 runs of the built program, each with an error or a signal injected at one system call, on offices
  with a torn last line, with and without an old head. Whatever was shown lasted, no commit was left in
  part, and a rerun gave the right register and left no stray file.
- Offices made by builds of bf82a3e, 61bb61b and 7057b59. Each reads alike and takes a restoration, and
  an old build that's still running then exits with 3 and changes nothing.
- Closed or full standard streams, non-blocking pipes, input that comes a byte at a time or pauses for
  two minutes within a line, and a `register` whose reader stalls.
- A clerk and a reader beside a run that commits without a pause. Neither took more than 0.2 seconds.
- The files' owner, group and mode, which last through a commit and the mending of a head.
- Options in any order, books named like options, UTF-16 scripts, and `init` over stray files.

Real power cuts, and running under different user accounts, still weren't tried.
