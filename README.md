# Deed Numbers Without Gaps

A notary's office has to number its deeds without gaps, though its clerks draft at the same time and
often abandon their work. The `deeds` command keeps such an office's books. Clerks draft deeds in
transactions, and cite them by placeholders. Only when a transaction commits do its deeds get their
numbers, volumes and pages, and have their citations filled in. So abandoned work leaves no gap.

## Try it

Build the program, and make an office, which is the folder that holds the books:

    stet build -o tmp/deeds
    tmp/deeds init tmp/office

The clerks' work is written as a script. This one is `examples/morning.txt`:

    book sales 100
    book loans 50

    # Three clerks draft at once.
    elm: begin
    oak: begin
    ash: begin
    elm: draft sales 40 Sale of 12 Elm Street, paid for by {#2}
    ash: draft sales 10 Sale of Ash Lane, which falls through
    oak: draft sales 70 Sale of Oak Farm
    ash: rollback
    oak: commit

    # The loan is dropped, so the sale can't commit while it cites it.
    elm: savepoint financing
    elm: draft loans 12 Loan from the First Bank for {#1}
    elm: rollback financing
    elm: commit
    elm: draft loans 9 Loan from the Second Bank for {#1}
    elm: revise #1 sales 40 Sale of 12 Elm Street, paid for by {#3}
    elm: commit

    cancel sales/1 The buyer withdrew

Run it:

    tmp/deeds run tmp/office examples/morning.txt

Each statement is answered. One commit is meant to be refused, so the command exits with 1.

    book sales has volumes of 100 pages
    book loans has volumes of 50 pages
    elm: begun
    oak: begun
    ash: begun
    elm: drafted elm#1
    ash: drafted ash#1
    oak: drafted oak#1
    ash: rolled back
    oak: committed 1 deed
      oak#1 is sales/1 (vol. 1, pp. 1-70)
    elm: set savepoint financing
    elm: drafted elm#2
    elm: rolled back to financing
    line 18 refused: elm#1 cites elm#2, which was rolled back
    elm: drafted elm#3
    elm: revised elm#1
    elm: committed 2 deeds
      elm#1 is sales/2 (vol. 2, pp. 1-40)
      elm#3 is loans/1 (vol. 1, pp. 1-9)
    sales/1 is cancelled

Then print the register:

    tmp/deeds register tmp/office

The abandoned sale and the dropped loan took no numbers. Elm Street didn't fit in what was left of the
first volume, so it opens the second.

    Book loans: 1 deed, in volumes of 50 pages
    Volume 1
      No. 1, pp. 1-9: Loan from the Second Bank for sales/2 (vol. 2, pp. 1-40)

    Book sales: 2 deeds, in volumes of 100 pages
    Volume 1
      No. 1, pp. 1-70: Sale of Oak Farm
        CANCELLED: The buyer withdrew
      Left blank: pp. 71-100
    Volume 2
      No. 2, pp. 1-40: Sale of 12 Elm Street, paid for by loans/1 (vol. 1, pp. 1-9)

## Commands

| Command | What it does |
|-|-|
| `deeds init OFFICE` | Makes an empty office |
| `deeds run OFFICE [SCRIPT]` | Runs the script, or standard input if none is named |
| `deeds register OFFICE [BOOK] [--year YEAR]` | Prints every book, or the one that's named |

Any number of runs may use an office at once. They take turns to save a change, in no fixed order, and
nobody has to wait while a clerk drafts or a register is printed.

After a kill, run the script again. What it had already committed gets the same numbers back, and
what was refused is refused again.

| Exit code | Meaning |
|-|-|
| 0 | The command ran to its end, and refused nothing. A transaction may still have been abandoned |
| 1 | A statement was refused, and the script went on. A transaction whose commit is refused stays open |
| 2 | The command line or the script has a mistake. The script stopped there, and its earlier commits stand |
| 3 | A file couldn't be read or written, the script changed as it was read, or the office is missing or damaged |
| 141 | `register` was piped to a program that stopped reading, such as `head` |

## Scripts

A script has one statement on each line. Blank lines, and lines that begin with `#`, are skipped.

| Statement | What it does |
|-|-|
| `book BOOK PAGES` | Opens a book whose volumes have that many pages |
| `NAME: begin` | Begins a transaction. Name it for its matter, since a name can be committed only once in an office |
| `NAME: draft BOOK PAGES WORDING` | Drafts a deed, under the placeholder `NAME#1`, then `NAME#2`, and so on |
| `NAME: revise #N BOOK PAGES WORDING` | Replaces a draft, which keeps its placeholder |
| `NAME: savepoint POINT` | Marks a point to roll back to |
| `NAME: rollback POINT` | Undoes the drafts and revisions since that point. Their placeholders aren't reused |
| `NAME: rollback` | Abandons the transaction, as the end of the script does too |
| `NAME: commit` | Numbers the deeds, saves them, and then prints their numbers |
| `NAME: commit DATE` | Does the same, and gives all of the deeds that date, for good |
| `cancel BOOK/N REASON` | Marks a deed as cancelled. It keeps its number and its pages |
| `restore BOOK/N REASON` | Puts a cancelled deed back in force. The cancellation stays in the register |
| `close BOOK YEAR` | Rules off the book's year for binding |

In a deed's wording, `{#2}` cites a placeholder of the same transaction, even one that's yet to be
drafted. `{oak#1}` cites one of another transaction in the script, which has to commit first, and
`{sales/1}` cites a committed deed. Write `{{` and `}}` for plain braces.

### Dates and closings

A date is a real day, written YYYY-MM-DD, and a year is 1000 to 9999. The clock plays no part. A book
needs no dates until it's given one. A new commit is refused whole if any book that it writes in:

| Condition | Reason given |
|-|-|
| has a dated deed, even a cancelled one, and the commit has no date | `sales needs a date` |
| is closed for the date's year or a later one | `sales is closed for 2026` |
| has an uncancelled deed of a later date | `sales/2 is dated 2026-03-05` |
| has an uncancelled deed of an earlier year that isn't closed | `sales must be closed for 2026 first` |

It's refused too if it cites an uncancelled deed of a later date, in any book. Equal dates are fine,
and years may be skipped. To cure a mistyped date, cancel the deed and enter it under a new name.

`close sales 2026` needs an uncancelled deed of 2026, and covers every deed since the book's last
closing, including undated and cancelled ones. The next deed opens a new volume. A closed year's deeds
can still be cited, cancelled and restored, and closing it again gives the same answer.

**A closing can't be undone.** If a deed is dated 2062 by mistake and the book is closed for 2062, it
never takes a date before 2063 again. So cancel that deed, and don't close its year.

`register OFFICE [BOOK] --year 2026` prints the binder's copy, which has each book's heading and just
the volumes that its closing for 2026 covers. Books that aren't closed for that year are left out, and
it's a mistake if that leaves none.

### Restoring a deed

After `restore sales/12 Wrong number`, the deed counts as uncancelled. It can be cancelled and restored
any number of times. Nothing is rubbed out: the register and the binder's copy show each `CANCELLED`
and `RESTORED` line under the deed, in the order that they happened.

**To cancel or restore a deed afresh, give a new reason.** A `cancel` is a repeat if the deed was ever
cancelled for the same reason, and a `restore` if it was ever restored for it. A repeat succeeds and
changes nothing, so the exit code doesn't show it. If the deed no longer stands that way, the answer is
`sales/12 was cancelled, and has since been restored`, or the reverse.

A new `restore` is refused if the deed:

| Condition | Reason given |
|-|-|
| is missing | `sales/9 doesn't exist` |
| is in force | `sales/1 isn't cancelled` |
| would make the dates of its book's uncancelled deeds go backwards | `sales/1 would be out of date order: sales/2 is dated 2026-03-05` |
| is covered by another year's closing | `sales/1 is bound with 2026, and is dated in another year` |
| has no closing yet, and neither has an uncancelled deed of another year in its book | `sales/1 would be bound with another year: sales/2 is dated 2027-01-04` |

That its own year is closed is no bar. But new commits pass over a cancelled deed's date, so restore
it as soon as the mistake is found.

## Limits to know about

**A script that never commits exits with 0.** Only the line `NAME: abandoned`, at the end of its answers,
shows that a transaction was left open and that its deeds weren't entered.

**Two clerks who use one transaction name can get the same numbers.** If their deeds read alike, the
second is taken for a repeat, and is told "already committed" with the first one's numbers. That
isn't a refusal, so the exit code doesn't show it. "Already committed" always means that no new deed
was entered. Give each matter a name of its own, and if you're told that of a new matter, commit it
again under another name.

**A refusal stands in an unchanged script,** even once the missing book or deed exists, since the
script may have gone on to enter the deed another way. To try a refused line afresh, repeat it at the
end of the script. If its transaction was rolled back, draft the deed there under a new name. The same
goes for a `close` or a `restore` that came too early, and for a commit that had to wait for a
closing.

**An edited script can enter a deed twice.** A script is known by its statements from the top. If you
add or change one above a refused line, even by one space between words, that line is tried afresh.
That's how you add a missing `book` line. But if the script goes on to enter the refused deed under
another name, it's now entered twice, for good. So take the refused transaction out first.

**An edited script can cancel someone else's deed.** A `cancel` that was refused, because there was no
such deed, is tried afresh in the same way. If another clerk has been given that number since, it
strikes their deed. So take that line out too.

**A restoration can leave a deed in force that cites a later one.** A commit is refused for such a
citation only while the later deed is uncancelled, and `restore` doesn't look at citations.

**A run that's suspended during its turn holds up every command,** even `register`. After Ctrl-Z, for
example, the others wait until that run is resumed or ended.

**Putting back a backup gives out again the numbers that were shown since it was made.** The office
can't know of them.

## The files

An office is a folder with two files. `journal` has a checksummed line of JSON for each book, commit,
cancellation, restoration, closing and refusal, and `head` says how much of it is known to be on the
disk. Back up the two files while no script is running, and put them back together.

A torn or garbled last line past the head is what a crash left, and is ignored. A bad line is
damage if it's before the head or an intact line follows it, and so is a head that's two or more lines
behind. Any command that reads damage stops and changes no file, so that no number is given out again.
After a bad line, a line counts as intact by its form alone, since its checksum depends on the bad one.
It needs a checksum's eight digits, a whole JSON object and a line ending.

**Past the head, damage to the last line alone can't be told from a crash.** If an older `head` is put
back and the last line is damaged too, that entry is lost, and its numbers are given out again.

Once an office has a dated deed, a build from before dates calls it damaged, and adds nothing to it.
The same goes for a restoration, and a build from before `restore`.

One whole line past the head counts as committed, whether a kill left it or an older `head` was put
back. Before `run` or `register` shows anything that rests on it, it replaces the journal with a new
copy and moves the head up, while other runs wait. That takes the right to write in the office, and
room for the copy. If it can't be done, the command exits with 3.

`run` and `register` read the whole journal into memory. A million deeds take 200 MB on disk, and
about a second and up to 1 GB of memory to read. A torn line costs a run about one reading of it, however
many statements its script has. A script that's an ordinary file is held in memory too.

## Line endings, pipes and saving a script

A line ends in LF or CR LF. One with text both before and after a CR is a mistake, even if it's a
comment. A CR with only blanks before or after it is passed over.

On standard input, even from `<`, a last statement with no line ending is a mistake and isn't carried
out, since the program that was writing it may have died. The same goes for a named script that isn't an
ordinary file, such as `<(…)` or a named pipe. A named ordinary file needs no last line ending.

A script that's an ordinary file, named or given by `<`, is read whole when the run starts, and is run
as it stood then, whatever is saved over it later. If it changes during that reading, the run exits
with 3 and carries out nothing. **A file that's only half saved when the run starts can't be told from
a whole one,** so finish saving first. Pipes and terminals are answered as their lines arrive.

## What's proved, and what's tested

The proofs cover the engine in memory, and the order of the steps by which it saves. Reading a script,
the words that are printed, and what lasts in the files through a crash are only tested. The proofs
don't rule out every panic, such as one for lack of memory. These commands check it all:

    stet prove --thorough
    stet test --thorough --scripts

### Proved

**The books stay in order** (`src/book.stet` and `src/register.stet`).
- Each book's numbers run from 1 with no gaps or repeats.
- No deed straddles two volumes or shares a page. A new volume opens only for a deed that won't fit,
  and for the first after a closing.
- No deed is ever removed, moved, redated or reworded. Its cancellations and restorations stay,
  unchanged and in their order.
- In each book, the dates of the uncancelled deeds never go backwards.
- A closing covers every deed since the one before, and never changes. Of the uncancelled deeds with
  dates, it covers just those of its year. The book's later deeds have later years and later volumes.
- A commit adds exactly its deeds, a `cancel`, `restore` or `close` changes only what it names, and a
  refusal touches no book.

These rest on a check that the program makes of every entry, both when it's new and whenever the
journal is read. It checks each deed's position, date and citations, and that each cancellation,
restoration and closing is allowed. So they also hold for a journal that the program didn't write.

**A transaction enters what was drafted** (`src/session.stet` and `src/numbering.stet`).
- A commit under a new name makes one deed for each remaining draft, of the same book and length, with
  the commit's date. It numbers them in the order that they were drafted.
- Each placeholder that they cite is replaced by the deed that it became.
- The receipt pairs each placeholder with its own deed, and those are the deeds that the register takes.
- A transaction that cites a rolled-back placeholder can't commit, and that placeholder never comes back.
- A rollback to a savepoint leaves the drafts as they were when it was set.
- No statement of one transaction changes another.

**A statement is turned down only for cause,** unless an earlier run refused it (`src/decision.stet` and
`src/session.stet`).
- A commit under a new name is refused exactly when it has a missing book, a deed longer than a volume
  or a citation that has no deed, or breaks a rule under "Dates and closings".
- A `cancel` is refused exactly when it isn't a repeat, and its deed is missing or cancelled.
- A `restore` is refused exactly when it isn't a repeat, and meets a condition under "Restoring a deed".
- A `close` is refused exactly when the book isn't closed for that year, and has no uncancelled deed
  of it.
- A `begin` fails only if the script has used the name. A `draft`, `revise`, `savepoint` or `rollback`
  fails only if its transaction, draft or savepoint isn't there.

**A statement that's run again changes no book,** whatever was entered in between (`src/proofs/`).
- If it was refused, it's refused again, even if the cause has gone.
- A commit that went through gets the same deeds back, given the same drafts and date.

Recognizing a line as the same statement of the same script is only tested.

**The program saves before it answers** (`src/runner.stet` and `src/journal.stet`).
- A statement that can change the register is decided after the run has taken its turn. The clerk is
  answered only once the change, or the refusal, has been written.
- A new line is synced to the disk before the head is replaced.
- A run that finds a whole line past the head copies the journal, reads that line and then saves the
  head, before it decides anything.
- `init` saves a head only where it has found none.

Just the order of these steps is proved. It's only tested that each gets the right file and bytes, that
a line past the head is found, and that this is enough to survive a crash.

### Only tested

- **Statements and answers.** Generated scripts are compared with a plain model. That covers reading
  statements and dates, passing each to the right step, and printing answers and registers.
- **A script's lines.** A script is cut off at each of its bytes, given stray CRs, and saved over at
  each of a run's file operations. Only whole lines of one version may be carried out.
- **Reruns.** Generated scripts are run many times over, overlapping and cut off, while others make the
  books and deeds that they lacked. All runs have to get the same numbers and refusals.
- **Crashes.** Entries of every kind have to be whole and lasting, even with an older head put back. The
  tests simulate kills, power cuts and failing disks, and kill the built program.
- **Runs at once.** Runs have to take turns, and a slow reader must hold up no writer.
- **The files.** A journal has to read back as it was written, even by an earlier build. Damage at any
  byte has to be found, within the limit under "The files". A run may read a torn line only once, and
  has to notice what's written in its place.

A module's own tests are beside it in `src/`. Those in `src/end_to_end/` run the whole program on a
simulated machine, with a file for each subject, and the scripts in `test/` run the built program.
