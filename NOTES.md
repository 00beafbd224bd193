# Notes

## Open questions about the spec
None.

## Rules that must always hold
1. A transaction always sees its own writes.
2. A transaction never sees another's uncommitted writes. It sees the latest value committed before
   the read or, with snapshots, before its own start.
3. Any serial order offered reproduces every committed transaction's reads and the final values,
   with the formulas worked out afresh in that order.
4. I'm told that no order matches only when none does.
5. Each link in a reported cycle points to two actual cells, and the links close into a loop.
6. What I export is the example on my screen, and exporting never silently replaces other work.
7. A file opens with every step that's written as a row, anywhere in it, or is refused.
8. Neither `n` nor `q` takes away an example that I haven't exported without asking me.
9. From 12 rows up, the row that my next key would edit is in view, unless a dialog covers it.
10. A write's value is its formula worked out from what its own transaction last read or wrote,
    after any edit.
11. A line of the one-at-a-time list says "matches" exactly when its order does what rule 3 says.
12. A cell's lines, joined by single spaces without their indents, are exactly its text.
13. No name or number in a cell is shown in part without `…`.
14. The terminal's width changes nothing in the example, its verdict or its export.
15. A file opens with its one mode and all its initial values, or is refused.
16. From 12 rows up, the step under the cursor is in view, and whole if there's room, unless a dialog
    covers it.

## Other rules that a user would notice
- A row holds one step, so no two steps happen at once.
- A transaction starts at its first step, and that's when its snapshot is taken.
- A snapshot decides only what reads see. No write waits and no commit is refused, so the user places
  the abort that a database would force.
- A transaction with no commit or abort is open. Like an aborted one, its reads are filled in, but it
  has no links, no place in the order and no effect on the final values.
- Writes take effect at their commit, so the last to commit wins, whoever wrote last.
- Values are 64-bit whole numbers. A name is ASCII letters, digits and _, begins with a letter, and is
  case-sensitive.
- A leading minus may begin any term, and binds tighter than `*`. `- 5` and `+5` are lone numbers, so
  they're plain writes, but `(5)` and `--5` are formulas. Only a lone number may have a leading plus.
  A formula's numbers are shown as they were typed. There's no limit on its length or depth.
- An edit that would leave a formula with an unknown name, or outside 64 bits, is refused. That
  includes `m`, `i`, and turning a commit into an abort. The refusal names the topmost such write, by
  the row that it has on the screen, since nothing moves. A new write has the cursor's row. If the
  edit was typed at a prompt, that stays open, as it does after any other mistake in the text.
- The one-at-a-time list compares only committed reads. A run that overflows has no final values, so
  if any order overflows, the Final line shows only the grid's. An export's line of final values
  always shows only the grid's.
- An edit that would leave a step below its transaction's commit or abort is refused. `c` or `a` on a
  commit or abort replaces it.
- What's typed after `r`, `w` or `i` is text until Enter or Esc, even where the step will be refused.
- With no cycle, the serial order follows every link and, where they leave a choice, the order of
  commits. It may put a transaction before one that ended earlier. With a cycle, only the values
  count, so the order may go against links outside the cycle too.
- If an order matches despite a cycle, it's offered, with the cycle beside it.
- With a cycle among more than 8 linked transactions, the verdict may be "Undecided". It then shows
  the cycle, and claims neither answer.
- The offending cycle comes from a group of linked transactions that has no order. It's a shortest
  one once the reads and items that aren't needed to show that are set aside, so a harmless cycle
  isn't blamed. Other cycles may need mending too. In a group of more than 8, or after 200 tries
  (fewer on a huge grid), the setting aside may stop early, and a harmless link or cycle can still
  be blamed. The owner has settled this.
- A file that isn't an example is refused, with exit code 1. So are two kinds that would break rule
  7: one with a step in place of a row's number, and one in which the blank line after the grid is
  followed by a row that leaves out its first `|`, such as `5 | | commit`.
- Outside the grid, a cell is a whole step only if nothing but a whole number follows its `→`. So
  `| 8 | commit → too late |` is a note. A mistake inside the grid is named before a row outside it.
- The first table titled "Row" is the grid, even if it's a table of notes. The owner has settled this.
- An item that's given twice in the initial values takes the later value, in a file or at the prompt.
  The owner has settled this.
- A line that's indented or quoted doesn't begin with a setting's label, so it isn't a setting.
- Exporting asks first if the file holds anything but this example's last export, such as added
  notes, or another example. `n` begins another, and undo and redo can go from one to the other.
- An export may be huge if there are thousands of transactions. There's no limit on its size.
- `q` asks if the example on the screen hasn't been exported. So does `n`, unless it has no steps and
  all its initial values are 0.
- `n` and `q` look only at the example on the screen. They never look at the file, or ask about work
  that only undo or redo could bring back. The owner has settled this.
- At that question, `e` exports first. If that fails, or has to ask about replacing the file, the
  example stays on the screen, whatever the answer.
- From 12 rows up, the screen has the columns' titles, the cursor's row, the verdict's first line,
  and any prompt or notice. From 14 rows up it has three rows of the grid, or all if there are fewer.
  The cycle's links give way first, and a line then says that Tab lists them. If that line, a notice
  that wraps or a wrapped row needs more room, the two dividing lines go next, then the final values,
  the initial values, the verdict's second line and the top line. Only then is a wrapped row cut
  short, and after that a notice.
- Room is made in that way for all of the cursor's row and, from 14 rows up, for up to three lines of
  each of the other two. The cursor's row comes first, so if it leaves fewer than two lines, there
  are fewer than three rows.
- The grid scrolls down by whole rows, so a line or more may be left blank below them. Only the three
  rows at the cursor are ever cut short. Such a cell shows its first lines, then `…`, and then its
  last line, if it has room for two. Enter and the export have all of it.
- A piece that can't be broken needs room for its indent too. If it makes its column wider than the
  others, every cell in that column uses that width.
- A line's indent isn't part of its text, so a side of the view that cuts only the indent adds no
  `…`. Nor does one that cuts a title or an arrow, and nor does a dialog that covers part of a cell.
  A prompt cuts its text with no `…`, and the Final line is cut at the screen's edge, whichever items
  that hides. The owner has settled how titles, prompts, the Final line and covered cells are cut.
- Ctrl-C and signals never ask, and lose what hasn't been exported. Ctrl-C ends the program even at a
  prompt. The owner has settled this.
