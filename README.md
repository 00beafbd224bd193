# Transaction Interleaving Table
This is a full-screen terminal program for making small, exact examples of database concurrency bugs.
You place reads, writes, commits and aborts in a grid, with a column for each transaction and time
running down. The program fills in what each read sees, and draws the dependencies between the
transactions. It then gives a one-at-a-time (serial) order that has the same results, or else the
cycle of dependencies that's to blame. You can export all of that as Markdown.

## A first example
This makes a lost update. In the project's folder, build the program, and start it on a new file:

    stet release
    out/main my-example.md

Then press the keys in each line of this table. Left and Right are the arrow keys.

| Keys | What happens |
|-|-|
| `r`, `x`, Enter | T1 reads x. |
| Right, `r`, `x`, Enter | T2 reads x. |
| Left, `w`, `x=1`, Enter | T1 writes 1 to x. |
| Right, `w`, `x=2`, Enter | T2 writes 2 to x. |
| Left, `c` | T1 commits. |
| Right, `c` | T2 commits. |

The screen now has this grid and this verdict. In a cell, the number after `→` is the step's result.

```
    │ T1           │ T2           │ T3 │
────┼──────────────┼──────────────┼────┼
  1 │ read x → 0   │              │    │
  2 │              │ read x → 0 ─────────rw╮
  3 │ write x = 1 ────────────────────────◀┴─ww╮
  4 │              │ write x = 2 ─────────────◀╯
  5 │ commit       │              │    │
  6 │              │ commit       │    │
  7 │              │              │    │

 Not serializable: no one-at-a-time order matches.
 The offending cycle is T1 → T2 → T1:
   T1 -ww→ T2: row 3 writes x = 1, and row 4 replaces it with 2
   T2 -rw→ T1: row 2 reads x = 0, and row 3 replaces it with 1
```

Each arrow beside the grid is a dependency, or link. It points to the transaction that has to come
later, because that one reads what the other wrote (`wr`), replaces what the other wrote (`ww`) or
replaces what the other read (`rw`). Here each transaction has to come after the other.

Press `e` to export, and the screen says "Exported to my-example.md." Then press `q` to quit. The file
has the grid, the verdict and a Mermaid graph of the links, and the same command opens it again.

The folder examples/ has six more, which you can open as in `out/main examples/write-skew.md`. If you
name no file, the program opens or starts interleaving.md.

## Keys
| Key | What it does |
|-|-|
| Left, Down, Up, Right, or `h` `j` `k` `l` | Move the cursor. The spare row and column are for new steps and transactions. Past the spare column, Right scrolls to the farther arrows. |
| Home, End, or `g` `G` | Go to the first row, or to the spare row. |
| Page Up, Page Down | Move by ten rows. |
| `r` `w` `c` `a` | Put a read, write, commit or abort at the cursor, pushing later rows down. |
| Enter | Change this row's step. |
| Delete, or `d` | Delete this row's step. |
| `K` `J` `H` `L` | Move this row's step up, down, left or right. |
| `m` | Switch the mode. Reads see either the latest committed values or a snapshot from the transaction's start. |
| `i` | Set the initial values, which are otherwise 0. |
| `u` `U` | Undo or redo. |
| Tab, `o`, `?` | List every dependency, what each one-at-a-time order would give, or every key. |
| `e` | Export to the file. |
| `n` `q` | Start a new example in the same mode, or quit. Both ask first about work that hasn't been exported. |

## Limits
The program works in a pane as short as 12 rows. The cycle's links then make way for the grid, and Tab
lists them.

If there's a cycle, the program still looks for an order that gives the same values, as
examples/blind-write.md has. That search is exact for up to 8 linked transactions. With more, it may
stop after a fraction of a second for each such group, and say "Undecided". In a group of more than 8,
it may also blame a harmless cycle, though "Not serializable" is still right.

There's no limit on the size of an export, which has a cell for every row and column, and is kept in
memory. So 2,000 transactions of three steps make a file of 200 MB, and take 500 to 700 MB to open and
export.

## Formulas
A write may hold a formula in place of a number. If a transaction has read a balance of 100, type
`w`, `balance=balance+10` and Enter, and the cell shows `write balance = balance + 10 → 110`. A formula
has whole numbers, names, `+`, `-`, `*`, a leading minus and parentheses. `*` binds tighter, and
otherwise it goes left to right.

A name stands for the value that this transaction last read or wrote for that item, above this row.
It isn't a read, so it sees nothing newer and adds no link. Results follow every edit, and the
verdict is that of the same grid with each result typed as a number. An edit is refused, with the
write's row and the reason, if it would leave a name that its transaction hasn't read or written
above it, or any value on the way to a result outside 64 bits.

## One at a time
`o` lists what each order of the committed transactions would give, with their formulas worked out
afresh. examples/lost-deposit.md ends with a balance of 120, and its list is:

    T1, T2: balance = 130; row 2 would read 110, not 100
    T2, T1: balance = 130; row 1 would read 120, not 100

A line ends with the topmost read that differs, or else "the final values differ", or else "matches".
If a run leaves 64 bits, its line names the first write to do so. With more than four committed
transactions, only the order of commits is listed. With up to four, if every order ends an item with
the same value and the grid ends with another, the Final line has both, as in
`balance = 120 (130 one at a time)`. An example with a formula exports the list too.

## Wide cells
If the grid and its arrows are wider than the terminal, the widest columns are narrowed to one width
at which it all fits, and their cells are wrapped:

```
  3 │ write balance = balance + 10 │                              │    │   │
    │   → 110 ────────────────────────────────────────────────────────────◀┴─ww╮
```

A wrapped cell is still one row, and its arrows meet its last line. A line breaks only at a space, and
never right after `=`, `→` or an operator. No column is narrowed to less than 16 characters, or than
a piece that can't be broken. A grid that's still too wide scrolls sideways, and `…` marks where the
view cuts a cell. A cell that's too tall for the screen has `…` where lines are left out. Exports
aren't wrapped.

## Editing a file by hand
You can change the lines `- Reads see:` and `- Initial values:`, and add, remove or change the
grid's rows, with one step in each. You can also write notes above or below the grid. All else is
worked out again, including the number after a read's or a formula's `→`, which you can leave out.
Rows and columns count by position, so the rows' numbers, "(open)", "(aborted)" and titles such as
"Teller" are ignored. Keep the title "Row", since the first table that has it is the grid. An export
doesn't keep notes or titles, and asks before it replaces them.

The initial values go on over the lines below, up to a blank line, the grid's titles, or an
unindented line that begins with `- ` or `#`. They're read as one line, joined by spaces.

A file holds one example, and a line in a comment or a code block counts like any other. So keep a
draft in a file of its own.

A file is refused, with exit code 1, the line's number and what to mend, if:
- A line outside the grid looks like a row: it has cells split by `|`, the first is a whole number or
  empty, and a later one is a whole step, with or without its `→`. A table of notes may have
  `| 8 | commit comes too late |`, but not `| 8 | commit |`.
- Two lines begin `- Reads see:`, or two begin `- Initial values:`, even if they agree.
- The initial values aren't one list, such as `x = 1, y = 2`. So a note below them needs a blank line
  above it.
- A blank line splits the grid. The first blank line ends it, so the next line with any text can't
  begin with `|`. A table of notes needs a heading or other text above it.
- A cell has `→` and isn't a read or a formula, or has anything after it but a whole number.
- A formula has a name that its transaction hasn't read or written above it, or leaves 64 bits.
- A title begins with `T` and a number that isn't its column's.

## What's proved
The proofs are about the grid that the program holds, and what it works out from that. They cover the
calls that return. The two sections after this one say what they leave out.

**For every grid:**
- A read sees its transaction's own latest write. If there's none, it sees the latest value
  committed before the read (or before the transaction's start, with snapshots), or else the initial
  value. It never sees another transaction's uncommitted write.
- A write's value is its formula, worked out exactly from what its own transaction last read or
  wrote. Working a grid out fails only if a formula has a name with no such value, or leaves 64 bits.
- Every item that a step or an initial value names ends with its latest committed value.
- Each link, in a cycle or not, joins two actual cells of two different committed transactions, and
  points the right way. In a `wr` link, the read saw that very write. A `ww` or `rw` link leads to
  the next version after the one that was written or read. A version is a transaction's last write
  of the item, and versions are ordered by commit. No such link is missing, except that a read of a
  transaction's own write has none.
- The links of a reported cycle close into a loop.
- A search for an order never gives up if it's given 8 transactions or fewer.
- No transaction has a step below its commit or abort.

**About the one-at-a-time list:**
- With one to four committed transactions it has every order, and with more just the order of
  commits.
- Each order's final values and topmost differing read, or its first write to overflow, are what
  running it gives, with its formulas worked out afresh.
- An order "matches" exactly when its run gives every committed read and the final values.
- Every order ends with the value that's worked out for the Final line's "one at a time".

**About your file and your work:**
- Nothing but opening and exporting reaches a file, and opening only reads.
- An export gets permission to replace other work only when you press `y`.
- `q` quits, and `n` starts a new example, only if you press `y`, or the example on the screen was
  found to be the one last opened or exported, or (for `n`) it has no steps and all its initial
  values are 0. That comparison doesn't look at the file, which something else may have changed
  since. Ctrl-C and signals never ask.

**About the screen and wrapping:**
- In a terminal of 12 lines or more, the lines given to the screen's parts add up to its height. The
  grid gets at least one below its titles, or three from 14 up, and a cycle gets at least one. A
  wrapped row may take all of the grid's lines.
- Scrolling on to the farther arrows lasts only while the cursor is in the last column.
- The rows in view share no more lines than the grid has, and the cursor's row gets its lines first.
- A cell's lines, joined by single spaces, are exactly its text. No line but the last ends with `=`,
  `→` or an operator.
- Given the columns' measurements and the room for them, none is narrowed if they all fit, and none
  below 16 characters or its widest piece. If they would fit at 16, they're made to fit.

## What's checked on every call
A bug in either of these would cause a panic, and not a wrong verdict.
- Before a serial order is offered, it's replayed. It's proved that this can't be skipped, and that
  it accepts an order exactly when that has each committed transaction once, and running them one at
  a time, with their formulas worked out afresh, gives all their reads and the final values.
  src/serial.stet defines such a run.
- Before a group of linked transactions is searched, it's checked that no other committed
  transaction writes its items. Given that, it's proved that "Not serializable" is said only when no
  order matches.

## What's only tested
Turning your keys or your file into a grid is only tested, and so is turning the results into words
and drawings. So is everything in this list.
- **The checks.** Tests show that the two checks above pass, and that nothing else panics or runs
  forever. They compare verdicts with trying every order, on thousands of random grids of up to 8
  transactions.
- **The search.** Tests cover which transactions are searched together, and that "Undecided" is said
  only after a search has given up. Which order is offered, if several match, is tested on examples.
- **The cycle that's blamed.** The proofs allow any. On random grids, a plain model checks that its
  group has no order, that each of its reads and items has a part in that, and that it's a shortest
  one if those will do.
- **The one-at-a-time list.** Tests check that its orders are sorted, with none twice.
- **Formulas and edits.** Tests cover reading and showing a formula, undo, the row and the reason that
  a refusal names, and that a refused edit changes nothing. A plain model works formulas out from
  their text, on random grids, after random edits and in every order.
- **Exporting and leaving.** Tests cover the export's text, that an export notices other work, and
  that it stops if it has no permission. They use random edits, other people's notes, several programs
  at once, and crashes. They also cover the comparison that `n` and `q` make, and which question a `y`
  answered.
- **Opening a file.** Tests open random grids with the slips that a hand makes, with notes, drafts and
  second settings anywhere in the file, and with wrapped initial values.
- **The screen.** Tests cover measuring the columns and the room for them, that the last column is the
  spare one, that the columns are as wide as they can be, and that each line takes as much as fits.
  They check that the cursor's row and step, the arrows and each `…` are drawn where they should be.
  They compare the wrapped grid with a plain model, on random grids at random widths, and read the
  cursor's step from the screen after random keys.

## The code
`stet prove --thorough` runs the proofs, and `stet test --thorough --scripts` runs the tests. NOTES.md
has the rules that must always hold, and the finer ones that this page leaves out.

| In src/ | What it has |
|-|-|
| main | The command line, taking over the terminal, and the claims about your file and your work |
| example, notation | The grid, and how its steps are written |
| formula, numerals | A write's formula, and what counts as a whole number |
| outcome | What each read sees, what each write stores, and the final values |
| dependency, search, analysis | The links, the search for an order, and the verdict |
| serial, runs | What a one-at-a-time run is, the check of an order, and the runs that `o` lists |
| proofs/ | Why a replay ends as it says, and why the search misses no order |
| app, step_edit | The cursor, the edits and their refusals, undo, and how an edit moves the rows |
| view, layout | The keys and the screen, and how its height is shared out |
| grid, arrows | Drawing the grid and its arrows |
| wrapping, scrolling | A cell's lines and the columns' widths, and which rows are in view |
| wording | The sentences that the screen and the export share |
| markdown, markdown_reader, document | Writing an export, reading one back, and its file |

A module's tests are in the .tests file of the same name, or at the module's end if they're short.
These files have the other tests, and what the tests share. The scripts in test/ run the built program.

| In src/ | What it has |
|-|-|
| exporting.tests | Tests of the keys `e`, `n` and `q` |
| plain_grid.tests | Tests that compare the drawn grid with a plain model's |
| model.tests, plain_wrapping.tests | A slow, plain database, and plain wrapping, that the tests compare with |
| samples.tests, random_examples.tests | Particular examples, and random ones |
| screen.tests | Helpers that type into the view, and read its screen |
| hand_files.tests | Helpers that build a file as a person might write it |
