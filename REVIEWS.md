# Reviews

## 2027-01-07, after wrapping
I ran the built program on a terminal, with:
- About 970 random grids of up to 6 transactions, with formulas, in both modes. The cells, the
  verdicts and the list's "matches" agreed with a separate model that tries every order.
- About 4,800 screens of those, from 36 to 130 columns and 12 to 45 rows. The cursor's cell was whole
  or had `…`, and no name or number in a cell was cut without it.
- Resizing, scrolling past the spare column, dialogs at 12 rows, a paste, and a cell that's too tall.
- Files with notes, wrapped lines, two examples, CR LF or a byte-order mark, and files that were cut
  short, reached through a link, replaced while open, or in a missing folder.
- Up to 100 linked transactions, and 20,000 steps. Each opened in under a second.

### Bugs, worst first
**1. Initial values that go on to a second line are dropped, and the verdict changes.** In
examples/write-skew.md, wrap that line as an editor or a Markdown formatter wraps a long one:

    - Initial values: alice = 1,
      bob = 1

It should open with bob = 1 and say "Not serializable", or else be refused. In Markdown that's the
same list item as before, and README.md lets you edit it. It opens with no warning, with bob = 0, and
says "Serializable, in the order T2, T1." The same happens if bob is on a second `- Initial values:`
line.

**2. A note above the grid is taken for a setting, and the verdict changes.** In
examples/read-skew.md, put this below the heading:

    <!-- The fix:
    - Reads see: a snapshot from the transaction's start
    -->

README.md allows notes above the grid, and the file's own setting is still the latest committed
values. So it should say "Not serializable", or else be refused for having two settings. It opens
with no warning, with snapshots, and says "Serializable, in the order T1, T2." So too in
examples/write-skew.md, a note "Also worth trying:" with the item
`- Initial values: alice = 1, bob = 0` replaces the real values below it, and gives "Serializable".

**3. After scrolling to the arrows, Enter leaves the cursor out of view.** Initially balance = 1000.
T1 to T5 each read balance, and then each in turn writes `balance = balance + 10` and commits. At 80
columns by 40 rows, press `g`, `l` twelve times, and Enter.

The cursor goes to T1's read, so the view should show that cell, as it does if you go there by `h`.
The ticket has a number "whole while the cursor is on it". The view shows T2 to T5, with no cursor
anywhere, and row 1 looks empty while the prompt asks to change it. It stays so after Esc, `j` and
`k`. With examples/lost-deposit.md at 50 columns, `g` `l` `l` `l` `l` Enter shows the cursor's cell
as `…alance` and `…0`.

### For the owner to decide
README.md or NOTES.md allows each of these, but they could hurt a user.
- **A note between two rows drops the rows below it.** In examples/write-skew.md, put "Bob commits
  too." above row 8, with a blank line on each side. It opens with no warning, without T2's commit,
  and says "Serializable, in the order T1." Should a row such as `| 8 | | commit |` after a note be
  refused, as it is after just a blank line?
- **`q` doesn't look at the file.** Export, let another program replace the file, and press `q`. It
  quits with no question, and the example is gone. Should it ask?
- **A title can be cut to another transaction's name.** T1 to T13 each read x, and then commit. At 86
  columns, with the cursor in T7, the column after T9 is titled "T1". Should titles get `…` too?
- **A dialog cuts a cell with no `…`.** The question after `q` can leave `read bala` at its border.
  The ticket's rule makes no exception, though the border shows the cut.
- **A table of notes above the grid can't have "Row" as its first title.** `| Row | Note |` is taken
  for the grid, and the file is refused with "A cell holds read, write, commit or abort."
