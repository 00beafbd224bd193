# Transaction interleaving

- Reads see: a snapshot from the transaction's start
- Initial values: alice = 1, bob = 1
- Final values: alice = 0, bob = 0

| Row | T1              | T2             |
| --- | --------------- | -------------- |
| 1   | read alice → 1  |                |
| 2   | read bob → 1    |                |
| 3   |                 | read alice → 1 |
| 4   |                 | read bob → 1   |
| 5   | write alice = 0 |                |
| 6   |                 | write bob = 0  |
| 7   | commit          |                |
| 8   |                 | commit         |

## Verdict

**Not serializable: no one-at-a-time order matches.** The offending cycle is T1 → T2 → T1:

- T1 -rw→ T2: row 2 reads bob = 1, and row 6 replaces it with 0
- T2 -rw→ T1: row 3 reads alice = 1, and row 5 replaces it with 0

## Dependencies

- T1 -rw→ T2: row 2 reads bob = 1, and row 6 replaces it with 0
- T2 -rw→ T1: row 3 reads alice = 1, and row 5 replaces it with 0

```mermaid
flowchart LR
  T1 ==>|rw bob| T2
  T2 ==>|rw alice| T1
```
