# Deed Numbers Without Gaps

A storage engine for a notary's books. Clerks draft deeds in concurrent transactions, and cite them
by placeholders. Only at commit does a deed get its number, volume and pages, and have its citations
filled in, so abandoned work leaves no gap.

## Try it

    stet build -o tmp/deeds
    tmp/deeds init tmp/office
    tmp/deeds run tmp/office examples/morning.txt
    tmp/deeds register tmp/office

The script answers each statement, and exits with 1, because one of its commits is meant to be
refused. The register then reads:

    Book loans: 1 deed, in volumes of 50 pages
    Volume 1
      No. 1, pp. 1-9: Loan from the Second Bank for sales/2 (vol. 2, pp. 1-40)

    Book sales: 2 deeds, in volumes of 100 pages
    Volume 1
      No. 1, pp. 1-70: Sale of Oak Farm
        CANCELLED: The buyer withdrew
      Left blank: pp. 71-100
    Volume 2
      No. 2, pp. 1-40: Sale of 12 Elm Street, paid for by loans/1 (vol. 1, pp. 1-9)

`run` reads standard input if no script is named, and `register` can be given one book's name. Any
number of runs may use an office at once. They take turns to save a change, in no fixed order, and
reading the office holds nobody up.

## Scripts

A script has one statement on each line. Blank lines, and lines that begin with `#`, are skipped.
A line ends in LF or CR LF. One with text both before and after a CR is a mistake, even if it's a
comment. A CR with only blanks before or after it is passed over.

On standard input, even from `<`, a last statement with no line ending is a mistake and isn't carried
out, since the program that was writing it may have died. The same goes for a named script that isn't an
ordinary file, such as `<(…)` or a named pipe. A named ordinary file needs no last line ending.

A script that's an ordinary file, named or given by `<`, is read whole when the run starts, and is run
as it stood then, whatever is saved over it later. If it changes during that reading, the run exits
with 3 and carries out nothing. **A file that's only half saved when the run starts can't be told from
a whole one,** so finish saving first. Pipes and terminals are answered as their lines arrive.

| Statement | What it does |
|-|-|
| `book BOOK PAGES` | Opens a book whose volumes have that many pages |
| `NAME: begin` | Begins a transaction. Name it for its matter, since a name can be committed only once in an office |
| `NAME: draft BOOK PAGES WORDING` | Drafts a deed, under the placeholder `NAME#1`, then `NAME#2`, and so on |
| `NAME: revise #N BOOK PAGES WORDING` | Replaces a draft, which keeps its placeholder |
| `NAME: savepoint POINT` | Marks a point to roll back to |
| `NAME: rollback POINT` | Undoes the drafts and revisions since that point. Their placeholders aren't reused |
| `NAME: rollback` | Abandons the transaction, as the end of the script does too |
| `NAME: commit` | Numbers the deeds, saves them, and then prints their numbers |
| `NAME: commit DATE` | Does the same, and gives all of the deeds that date, for good |
| `cancel BOOK/N REASON` | Marks a deed as cancelled. It keeps its number and its pages |
| `restore BOOK/N REASON` | Puts a cancelled deed back in force. The cancellation stays in the register |
| `close BOOK YEAR` | Rules off the book's year for binding |

In a deed's wording, `{#2}` cites a placeholder of the same transaction, even one that's yet to be
drafted. `{oak#1}` cites one of another transaction in the script, which has to commit first, and
`{sales/1}` cites a committed deed. Write `{{` and `}}` for plain braces.

After a kill, run the script again. What it had already committed gets the same numbers back, and
what was refused is refused again.

| Exit code | Meaning |
|-|-|
| 0 | Everything was done |
| 1 | A statement was refused, and the script went on. A transaction whose commit is refused stays open |
| 2 | The command line or the script has a mistake. The script stopped there, and its earlier commits stand |
| 3 | A file couldn't be read or written, the script changed as it was read, or the office is missing or damaged |
| 141 | `register` was piped to a program that stopped reading, such as `head` |

## Dates and closings

A date is a real day, written YYYY-MM-DD, and a year is 1000 to 9999. The clock plays no part. A book
needs no dates until it's given one. A new commit is refused whole if any book that it writes in:

| Condition | Reason given |
|-|-|
| has a dated deed, even a cancelled one, and the commit has no date | `sales needs a date` |
| is closed for the date's year or a later one | `sales is closed for 2026` |
| has an uncancelled deed of a later date | `sales/2 is dated 2026-03-05` |
| has an uncancelled deed of an earlier year that isn't closed | `sales must be closed for 2026 first` |

It's refused too if it cites an uncancelled deed of a later date, in any book. Equal dates are fine,
and years may be skipped. To cure a mistyped date, cancel the deed and enter it under a new name.

`close sales 2026` needs an uncancelled deed of 2026, and covers every deed since the book's last
closing, including undated and cancelled ones. The next deed opens a new volume. A closed year's deeds
can still be cited, cancelled and restored, and closing it again gives the same answer.

**A closing can't be undone.** If a deed is dated 2062 by mistake and the book is closed for 2062, it
never takes a date before 2063 again. So cancel that deed, and don't close its year.

`register OFFICE [BOOK] --year 2026` prints the binder's copy, which has each book's heading and just
the volumes that its closing for 2026 covers. Books that aren't closed for that year are left out, and
it's a mistake if that leaves none.

## Restoring a deed

After `restore sales/12 Wrong number`, the deed counts as uncancelled. It can be cancelled and restored
any number of times. Nothing is rubbed out: the register and the binder's copy show each `CANCELLED`
and `RESTORED` line under the deed, in the order that they happened.

**To cancel or restore a deed afresh, give a new reason.** A `cancel` is a repeat if the deed was ever
cancelled for the same reason, and a `restore` if it was ever restored for it. A repeat succeeds and
changes nothing, so the exit code doesn't show it. If the deed no longer stands that way, the answer is
`sales/12 was cancelled, and has since been restored`, or the reverse.

A new `restore` is refused if the deed:

| Condition | Reason given |
|-|-|
| is missing | `sales/9 doesn't exist` |
| is in force | `sales/1 isn't cancelled` |
| would make the dates of its book's uncancelled deeds go backwards | `sales/1 would be out of date order: sales/2 is dated 2026-03-05` |
| is covered by another year's closing | `sales/1 is bound with 2026, and is dated in another year` |
| has no closing yet, and neither has an uncancelled deed of another year in its book | `sales/1 would be bound with another year: sales/2 is dated 2027-01-04` |

That its own year is closed is no bar. But new commits pass over a cancelled deed's date, so restore
it as soon as the mistake is found.

## Where an office can't know what you meant

**An edited script can enter a deed twice.** A script is known by its statements from the top. If you
add or change one above a refused line, even by one space between words, that line is tried afresh.
That's how you add a missing `book` line. But if the script goes on to enter the refused deed under
another name, it's now entered twice, for good. So take the refused transaction out first.

**Two clerks who use one transaction name can get the same numbers.** If their deeds read alike, the
second is taken for a repeat, and is told "already committed" with the first one's numbers. That
isn't a refusal, so the exit code doesn't show it. "Already committed" always means that no new deed
was entered. Give each matter a name of its own, and if you're told that of a new matter, commit it
again under another name.

**A refusal stands in an unchanged script,** even once the missing book or deed exists, since the
script may have gone on to enter the deed another way. To try a refused line afresh, repeat it at the
end of the script. If its transaction was rolled back, draft the deed there under a new name. The same
goes for a `close` or a `restore` that came too early, and for a commit that had to wait for a
closing.

## The files

An office is a folder with two files. `journal` has a checksummed line of JSON for each book, commit,
cancellation, restoration, closing and refusal, and `head` says how much of it is known to be on the
disk. A torn or garbled last line past the head is what a crash left, and is ignored. A bad line is
damage if it's before the head or an intact line follows it, and so is a head that's two or more lines
behind. Any command that reads damage stops and changes no file, so that no number is given out again.
Back up the two files while no script is running, and restore them together.

**Past the head, damage to the last line alone can't be told from a crash.** If an older `head` is put
back and the last line is damaged too, that entry is lost, and its numbers are given out again.

Once an office has a dated deed, a build from before dates calls it damaged, and adds nothing to it.
The same goes for a restoration, and a build from before `restore`.

One whole line past the head counts as committed, whether a kill left it or an older `head` was put
back. Before `run` or `register` shows anything that rests on it, it replaces the journal with a new
copy and moves the head up, while other runs wait. That takes the right to write in the office, and
room for the copy. If it can't be done, the command exits with 3.

Each command reads the whole journal into memory. A million deeds take 200 MB on disk, and about a
second and up to 1 GB of memory to read. A torn line costs a run about one reading of it, however
many statements its script has. A script that's an ordinary file is held in memory too.

## What's proved, and what's tested

The proofs are about the engine in memory, and the order in which it saves. Reading a script, the words
that are printed, and what lasts in the files from one run to the next are only tested.

**Proved,** of the books:
- Each book's numbers run from 1 with no gaps or repeats. No deed straddles two volumes or shares a
  page, and a new volume opens only for a deed that won't fit, and for the first after a closing.
- In each book, the dates of the uncancelled deeds never go backwards as the numbers rise.
- A closing covers every deed since the one before, and never changes. Every deed that's entered in
  its book afterwards has a later year and a later volume. Of the uncancelled deeds with dates, it
  covers just those of its year, whatever is restored.
- No deed is ever removed, moved, redated or reworded. Its cancellations and restorations stay,
  unchanged and in their order.
- A commit adds exactly its deeds, a `cancel` or `restore` marks only the deed that it names, a `close`
  closes only its own book and year, and a refusal touches no book.

**Proved,** of transactions:
- A new commit, one whose name isn't yet taken, makes one deed for each remaining draft, of the same
  book and length, and numbers them in the order that they were drafted. It replaces each placeholder
  that they cite with the deed that the placeholder became.
- A commit's deeds have its date, or like it have none. That goes for a repeat too.
- A commit's receipt pairs each placeholder with its own deed. Those are the deeds that go into the
  register, which never turns them away.
- A rollback to a savepoint leaves the drafts just as they were when it was set. No statement of one
  transaction changes another.
- A transaction that cites a rolled-back placeholder can't commit, and such a placeholder never comes
  back.
- A `begin` fails only if the script has used the name. A `draft`, `revise`, `savepoint` or `rollback`
  fails only if its transaction, draft or savepoint isn't there.

**Proved,** of a statement that's run again, whatever was entered in between:
- It enters no book, deed, cancellation, restoration or closing.
- If it was refused, it's refused again, even if the cause has gone.
- A commit that went through gets the same deeds back, given the same drafts and date.

**Proved,** of a statement that no earlier run refused:
- A new commit is refused exactly when it has a missing book, a deed longer than a volume or a citation
  that has no deed, or breaks a rule under "Dates and closings".
- A `cancel` is refused exactly when it isn't a repeat, and its deed is missing or cancelled.
- A `restore` is refused exactly when it isn't a repeat, and meets a condition under "Restoring a deed".
- A `close` is refused exactly when the book isn't closed for that year, and has no uncancelled deed
  of it.
- A repeat of any of these enters nothing.

**Proved,** of the order in which the program saves:
- A statement that can change the register is decided after the run has taken its turn at the journal.
  The clerk is answered only once the change, or the refusal, has been written.
- A new line is synced to the disk before the head is replaced. `init` saves a head only where it has
  found none.
- A run that finds a whole line past the head copies the journal, reads that line and then saves the
  head, before it decides anything.

Those three prove only the order of the steps. It's only tested that each step gets the right file and
bytes, that a line past the head is found, by `register` too, and that this is enough to survive a crash.

The proofs don't rule out every panic, such as one for lack of memory.

**Checked on every change, and again whenever the journal is read:** that each deed has the position
that comes next in its book and a date that the book allows, that each citation names a deed that
exists, and that each cancellation, restoration and closing is allowed. What's proved of the books
rests on these checks, so it also holds for a journal that the program didn't write.

**Only tested:**
- Reading scripts and dates, passing each statement to the right step, and printing answers, registers
  and the binder's copy. Generated scripts are compared with a plain model.
- That only the whole lines of standard input or a pipe count. A script is cut off at each of its bytes.
- That a CR hides no statement, in generated scripts.
- That a script which is saved over is run in one version or not at all. It's saved over at each of a
  run's file operations.
- That a line is recognized as the same statement of the same script, and that all runs of a whole
  script get the same numbers and refusals. Generated scripts are run many times over, overlapping and
  cut off, while other scripts make the books and deeds that they lacked.
- That entries of every kind are whole and lasting, that runs take turns, and that readers
  hold up no writer. The tests simulate kills, power cuts and failing disks, also one after another,
  and kill the built program.
- That an entry which was shown keeps its place when an older head is put back, through those faults.
- That the journal reads back as it was written, even by an earlier build, and that damage to the
  files is found, within the limit under "The files". Lines past an old head are harmed at every byte,
  and what a series of power cuts leaves is opened.
- That a run reads a torn line only once, and still notices what's written in its place.
