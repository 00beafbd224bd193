# Reviews
The bugs in both reviews below have been fixed, and the owner has answered their questions. README.md
and NOTES.md have the rules as they stand.

## 2027-01-07, after wrapping
I ran the built program on a terminal, with:
- About 970 random grids of up to 6 transactions, with formulas, in both modes. The cells, the
  verdicts and the list's "matches" agreed with a separate model that tries every order.
- About 4,800 screens of those, from 36 to 130 columns and 12 to 45 rows. The cursor's cell was whole
  or had `…`, and no name or number in a cell was cut without it.
- Resizing, scrolling past the spare column, dialogs at 12 rows, a paste, and a cell that's too tall.
- Files with notes, wrapped lines, two examples, CR LF or a byte-order mark, and files that were cut
  short, reached through a link, replaced while open, or in a missing folder.
- Up to 100 linked transactions, and 20,000 steps. Each opened in under a second.

### Bugs, worst first
**1. Initial values that go on to a second line are dropped, and the verdict changes.** In
examples/write-skew.md, wrap that line as an editor or a Markdown formatter wraps a long one:

    - Initial values: alice = 1,
      bob = 1

It should open with bob = 1 and say "Not serializable", or else be refused. In Markdown that's the
same list item as before, and README.md lets you edit it. It opens with no warning, with bob = 0, and
says "Serializable, in the order T2, T1." The same happens if bob is on a second `- Initial values:`
line.

**2. A note above the grid is taken for a setting, and the verdict changes.** In
examples/read-skew.md, put this below the heading:

    <!-- The fix:
    - Reads see: a snapshot from the transaction's start
    -->

README.md allows notes above the grid, and the file's own setting is still the latest committed
values. So it should say "Not serializable", or else be refused for having two settings. It opens
with no warning, with snapshots, and says "Serializable, in the order T1, T2." So too in
examples/write-skew.md, a note "Also worth trying:" with the item
`- Initial values: alice = 1, bob = 0` replaces the real values below it, and gives "Serializable".

**3. After scrolling to the arrows, Enter leaves the cursor out of view.** Initially balance = 1000.
T1 to T5 each read balance, and then each in turn writes `balance = balance + 10` and commits. At 80
columns by 40 rows, press `g`, `l` twelve times, and Enter.

The cursor goes to T1's read, so the view should show that cell, as it does if you go there by `h`.
The ticket has a number "whole while the cursor is on it". The view shows T2 to T5, with no cursor
anywhere, and row 1 looks empty while the prompt asks to change it. It stays so after Esc, `j` and
`k`. With examples/lost-deposit.md at 50 columns, `g` `l` `l` `l` `l` Enter shows the cursor's cell
as `…alance` and `…0`.

### For the owner to decide
README.md or NOTES.md allows each of these, but they could hurt a user.
- **A note between two rows drops the rows below it.** In examples/write-skew.md, put "Bob commits
  too." above row 8, with a blank line on each side. It opens with no warning, without T2's commit,
  and says "Serializable, in the order T1." Should a row such as `| 8 | | commit |` after a note be
  refused, as it is after just a blank line?
- **`q` doesn't look at the file.** Export, let another program replace the file, and press `q`. It
  quits with no question, and the example is gone. Should it ask?
- **A title can be cut to another transaction's name.** T1 to T13 each read x, and then commit. At 86
  columns, with the cursor in T7, the column after T9 is titled "T1". Should titles get `…` too?
- **A dialog cuts a cell with no `…`.** The question after `q` can leave `read bala` at its border.
  The ticket's rule makes no exception, though the border shows the cut.
- **A table of notes above the grid can't have "Row" as its first title.** `| Row | Note |` is taken
  for the grid, and the file is refused with "A cell holds read, write, commit or abort."

## 2027-01-07, a second look
The code is the same, so all that's above still stands. I ran the built program on a terminal, with:
- 1,500 random sessions of 20 to 160 commands, typed ahead, on screens from 1 by 1 to 130 by 40. They
  had every kind of edit, refusals, undo and redo, but no `n`. Each export had the steps, values and
  settings of a separate model, and was opened and exported again unchanged. Nothing panicked.
- Editing and pasting at prompts, the lists after the example shrinks, the help at 12 rows, Ctrl-Z
  with a resize, a hangup, and other values of TERM and LANG.
- Exports through a dangling link, to a private file, to odd and very long names, and with no room to
  write. A folder, a loop of links and UTF-16 are refused. I ran as root, so no access was denied.
- Commented-out grids, notes that look like rows, and other titles.
- Edits to grids of up to 2,500 transactions or 8,000 steps, some built to slow the search. None took
  half a second, and the slowest opened in 1.1 s.

### Bugs
**1. A grid in a comment opens in place of the real one, and the verdict changes.** This is like bug 2
above, but for the grid. In examples/write-skew.md, put this just above the grid, with a blank line
on each side:

    <!-- First draft:

    | Row | T1 |
    |-|-|
    | 1 | read alice |
    | 2 | commit |

    -->

README.md allows notes above the grid, and Markdown shows only the real grid. Rule 7 has a file open
with every step that its grid holds, or be refused. So it should say "Not serializable", or else be
refused for having two grids. It opens with no warning, with the draft's two rows, and says
"Serializable, in the order T1." Then `e` asks, as it does for any note, and `y` erases the real grid.
Without the blank line above `-->`, the file is refused.

### For the owner to decide
The spec doesn't rule these out, and NOTES.md names the first two, but they could hurt a user.
- **Ctrl-C at a prompt loses the whole example.** Type `r` `x⏎` `w` `x=`, and press Ctrl-C to give up
  that line, as in a shell. The program ends at once, with nothing saved. Should it cancel the prompt,
  or ask as `q` does?
- **A harmless cycle is called "the offending cycle", with 14 transactions.** T1 reads y, T2 writes
  `y = 0` and commits, and T1 writes `y = 0` and commits. T5 to T14 each write 1 to an item of their
  own, and commit. T3 reads y and those ten items. T3 and T4 read x, T3 writes `x = x + 1` and
  commits, and T4 writes `x = x + 2` and commits. The verdict is right, but it blames T1 → T2 → T1,
  and not the lost update. Take out the steps on x, and T4, and it's serializable despite that very
  cycle. With nine writers it blames T3 and T4. Should it say when it isn't sure of the cycle?
- **A prompt cuts a number with no `…`.** In examples/lost-deposit.md at 80 columns, press Enter on row
  3, type ` + balance * 2 - 1000000`, and press Home. The text ends with `- 1000`. At 30 columns that
  prompt shows none of its text. The ticket's rule is about cells. Should it cover a cell being edited?
- **The Final line can hide the item that went wrong.** In that example at 80 columns, also set
  allowance, arrears and assets to 1000000. The line ends with `balance = …`, and no key shows the rest.
  Should it wrap, or put first the items that differ from their one-at-a-time values?
- **An item that's given two initial values silently takes the later.** In examples/write-skew.md,
  `- Initial values: alice = 1, bob = 1, bob = 0` opens as "Serializable". So it is at the `i` prompt.
  Only a comment in the code gives that rule. Should it be refused, or be in NOTES.md?
