# Notes

## Open questions about the spec
None.

## Rules that must always hold
1. A transaction always sees its own writes, and never another's uncommitted ones. Otherwise it sees
   the latest value committed before the read or, with snapshots, before its own start.
2. A write's value is its formula worked out from what its own transaction last read or wrote,
   after any edit.
3. An order matches if it reproduces every committed transaction's reads and the final values, with
   the formulas worked out afresh in that order. Any serial order offered matches, and a line of the
   one-at-a-time list says "matches" exactly when its order does.
4. I'm told that no order matches only when none does.
5. Each link in a reported cycle points to two actual cells, and the links close into a loop.
6. What I export is the example on my screen, and exporting never silently replaces other work.
7. Neither `n` nor `q` takes away an example that I haven't exported without asking me.
8. A file opens with its one mode, all its initial values and every step that's written as a row,
   anywhere in it, or is refused.
9. From 12 rows up, the row that my next key would edit is in view, unless a dialog covers it. So is
   the step under the cursor, which is whole if there's room.
10. A cell's lines, joined by single spaces without their indents, are exactly its text. No name or
    number in it is shown in part without `…`.
11. The terminal's width changes nothing in the example, its verdict or its export.

## Other rules that a user would notice

### Transactions and values
- A row holds one step, so no two steps happen at once.
- A transaction starts at its first step, and that's when its snapshot is taken.
- A snapshot decides only what reads see. No write waits and no commit is refused, so the user places
  the abort that a database would force.
- A transaction with no commit or abort is open. Like an aborted one, its reads are filled in, but it
  has no links, no place in the order and no effect on the final values.
- Writes take effect at their commit, so the last to commit wins, whoever wrote last.
- Values are 64-bit whole numbers. A name is ASCII letters, digits and _, begins with a letter, and is
  case-sensitive.
- An item that's given twice in the initial values takes the later value, in a file or at the prompt.
- A leading minus may begin any term, and binds tighter than `*`. `- 5` and `+5` are lone numbers, so
  they're plain writes, but `(5)` and `--5` are formulas. Only a lone number may have a leading plus.
  A formula's numbers are shown as they were typed. There's no limit on its length or depth.

### Editing
- What's typed after `r`, `w` or `i` is text until Enter or Esc, even where the step will be refused.
- `c` or `a` on a commit or abort replaces it.
- An edit that would leave a step below its transaction's commit or abort is refused. If it was typed
  at a prompt, that closes. After any other refusal or mistake, the prompt stays open.
- Any edit is refused if it would leave a formula with no value, including `m`, `i`, and turning a
  commit into an abort. The refusal names the topmost such write, by the row that it has on the
  screen, since nothing moves. A new write has the cursor's row.

### The verdict
- With no cycle, the serial order follows every link and, where they leave a choice, the order of
  commits. It may put a transaction before one that ended earlier. With a cycle, only the values
  count, so the order may go against links outside the cycle too.
- The cycle is shown beside an order that matches despite it, and beside "Undecided", which claims
  neither answer.
- The offending cycle comes from a group of linked transactions that has no order. It's a shortest
  one once the reads and items that aren't needed to show that are set aside, so a harmless cycle
  isn't blamed. Other cycles may need mending too. In a group of more than 8, or after 200 tries
  (fewer on a huge grid), the setting aside may stop early, and a harmless link or cycle can still
  be blamed.
- The one-at-a-time list compares only committed reads. A run that overflows has no final values, so
  if any order overflows, the Final line shows only the grid's. An export's line of final values
  always shows only the grid's.

### Opening a file
- A file that's missing or blank opens as an empty example. Any other that isn't an example is
  refused, with exit code 1.
- A line that's indented or quoted isn't a setting.
- A file is refused if a row has a step in place of its number, or if the blank line after the grid
  is followed by a row that leaves out its first `|`, such as `5 | | commit`.
- Outside the grid, a cell is a whole step only if nothing but a whole number follows its `→`. So
  `| 8 | commit → too late |` is a note.
- A refusal names one mistake. One in the grid's titles or steps is named before a row outside the
  grid, but a formula with no value is named only if nothing else is wrong.

### Exporting and leaving
- Exporting asks first if the file holds anything but this example's last export, such as added
  notes, blank lines alone or another example. `n` begins another, and undo and redo can go from one
  to the other.
- `n` and `q` look only at the example on the screen, so they never ask about work that only undo or
  redo could bring back.
- At their question, `e` exports first. If that fails, or has to ask about replacing the file, the
  example stays on the screen, whatever the answer.
- Ctrl-C ends the program even at a prompt. Like a signal, it loses what hasn't been exported.

### The screen
- From 12 rows up, the screen has the columns' titles, the verdict's first line, and any prompt or
  notice. Room is made for all of the cursor's row. From 14 rows up, it's made for three rows of the
  grid, or all if there are fewer, with up to three lines of each of the other two. The cursor's row
  comes first, so if it leaves fewer than two lines, there are fewer than three rows.
- To make that room, the cycle's links give way first, and a line then says that Tab lists them. If
  that line, a notice that wraps or a wrapped row needs more, the two dividing lines go next, then
  the final values, the initial values, the verdict's second line and the top line. Only then is a
  wrapped row cut short, and after that a notice.
- The grid scrolls down by whole rows, so a line or more may be left blank below them. Only the three
  rows at the cursor are ever cut short. Such a cell shows its first lines, then `…`, and then its
  last line, if it has room for two. Enter and the export have all of it.
- A piece that can't be broken needs room for its indent too. If it makes its column wider than the
  others, every cell in that column uses that width.
- A line's indent isn't part of its text, so a side of the view that cuts only the indent adds no
  `…`. Nor does one that cuts a title or an arrow, and nor does a dialog that covers part of a cell.
  A prompt cuts its text with no `…`, and the Final line is cut at the screen's edge, whichever items
  that hides.
