# Transaction Interleaving Table
A full-screen terminal program for small, exact examples of database concurrency bugs. You place
reads, writes, commits and aborts in a grid, with a column for each transaction and time running
down. It fills in what each read sees, draws the dependencies, and gives an equivalent serial order
or an offending cycle.

```
    │ T1           │ T2           │ T3 │
────┼──────────────┼──────────────┼────┼
  1 │ read x → 0   │              │    │
  2 │              │ read x → 0 ─────────rw╮
  3 │ write x = 1 ────────────────────────◀┴─ww╮
  4 │              │ write x = 2 ─────────────◀╯
  5 │ commit       │              │    │
  6 │              │ commit       │    │

 Not serializable: no one-at-a-time order matches.
 The offending cycle is T1 → T2 → T1:
   T1 -ww→ T2: row 3 writes x = 1, and row 4 replaces it with 2
   T2 -rw→ T1: row 2 reads x = 0, and row 3 replaces it with 1
```

## Running it
    stet release                      # builds out/main
    out/main                          # opens or starts interleaving.md
    out/main examples/write-skew.md   # or any other export

To make the example above, type this, where ⏎ is Enter:
`r` `x⏎` `→` `r` `x⏎` `←` `w` `x=1⏎` `→` `w` `x=2⏎` `←` `c` `→` `c`.

| Key | What it does |
|-|-|
| arrows, `h` `j` `k` `l` | Move the cursor. The spare row and column are for new steps and transactions |
| `r` `w` `c` `a` | Put a read, write, commit or abort at the cursor, pushing later rows down |
| Enter, `d` | Change or delete this row's step |
| `K` `J` `H` `L` | Move this row's step up, down, left or right |
| `m` | Switch between the latest committed values and a snapshot from the transaction's start |
| `i` | Set the initial values, which are otherwise 0 |
| `u` `U` `n` | Undo, redo, start a new example |
| Tab, `?` | List every dependency, or every key |
| `e` `q` | Export to the file, as Markdown with a Mermaid graph, or quit |

An arrow points to the transaction that has to come later, because it reads what the other wrote
(`wr`), replaces what the other wrote (`ww`) or replaces what the other read (`rw`).

If there's a cycle, the program still looks for an order that gives the same values, as
examples/blind-write.md has. That search is exact for up to 8 linked transactions. With more, it may
stop after a fraction of a second and say "Undecided".

## What's proved, checked and tested
**Proved,** for every grid:
- A read sees its transaction's own latest write. If there's none, it sees the latest value
  committed before the read (or before the transaction's start, with snapshots), or else the initial
  value. It never sees another transaction's uncommitted write.
- Each item ends with its latest committed value. Listing the items is only tested.
- Each link, in a cycle or not, joins two actual cells of two different committed transactions, which
  read or write its item as its label says. In a `wr` link, the read saw that very write.
- The links of a reported cycle close into a loop.
- No transaction has a step below its commit or abort.

**Checked on every call:** before a serial order is offered, it's replayed, and has to give every
committed transaction's reads and the final values. It's proved that this check can't be skipped.
The check itself is only tested.

**Only tested:** that "Not serializable" is said just when no order matches (against trying every
order, on thousands of random grids), that `ww` and `rw` links point the right way and no link is
missing, the screen and its keys, the export, reading it back, and asking before a file is replaced.

## The code
| In src/ | What it has |
|-|-|
| example, notation | The grid, and how its steps are written |
| outcome | What each read sees, and the final values |
| dependency, search, analysis | The links, the search for an order, and the verdict |
| app, view, grid, arrows | Editing, the keys and the screen |
| wording, markdown, document | The sentences, the export's format and its file |
| model.tests | A slow, plain database that the tests compare with |
