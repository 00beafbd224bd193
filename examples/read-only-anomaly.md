# Transaction interleaving

- Reads see: a snapshot from the transaction's start
- Initial values: checking = 0, savings = 0
- Final values: checking = -11, savings = 20

| Row | T1                 | T2                   | T3                |
| --- | ------------------ | -------------------- | ----------------- |
| 1   |                    | read checking → 0    |                   |
| 2   |                    | read savings → 0     |                   |
| 3   | read savings → 0   |                      |                   |
| 4   | write savings = 20 |                      |                   |
| 5   | commit             |                      |                   |
| 6   |                    |                      | read checking → 0 |
| 7   |                    |                      | read savings → 20 |
| 8   |                    |                      | commit            |
| 9   |                    | write checking = -11 |                   |
| 10  |                    | commit               |                   |

## Verdict

**Not serializable: no one-at-a-time order matches.** The offending cycle is T1 → T3 → T2 → T1:

- T1 -wr→ T3: row 4 writes savings = 20, and row 7 reads it
- T3 -rw→ T2: row 6 reads checking = 0, and row 9 replaces it with -11
- T2 -rw→ T1: row 2 reads savings = 0, and row 4 replaces it with 20

## Dependencies

- T2 -rw→ T1: row 2 reads savings = 0, and row 4 replaces it with 20
- T1 -wr→ T3: row 4 writes savings = 20, and row 7 reads it
- T3 -rw→ T2: row 6 reads checking = 0, and row 9 replaces it with -11

```mermaid
flowchart LR
  T2 ==>|rw savings| T1
  T1 ==>|wr savings| T3
  T3 ==>|rw checking| T2
```
