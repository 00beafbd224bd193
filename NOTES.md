# Notes

## Open questions about the spec
- **Should a snapshot refuse the second of two overlapping writers?** Real snapshot isolation does
  ("first committer wins"). The spec's choice is only about what reads see, so here no write waits
  and no commit is refused. The user can place the abort that a database would force.
- **What if there's a cycle, and yet an order matches?** That happens when a write is overwritten
  unread, or repeats a value. The spec asks whether *any* order matches, so the order is offered,
  and the cycle is mentioned beside it.

## Rules that must always hold
1. A transaction always sees its own writes.
2. A transaction never sees another's uncommitted writes. It sees the latest value committed before
   the read or, with snapshots, before its own start.
3. Any serial order offered reproduces every committed transaction's reads and the final values.
4. I'm told that no order matches only when none does.
5. Each link in a reported cycle points to two actual cells, and the links close into a loop.
6. What I export is the example on my screen, and exporting never silently replaces other work.
