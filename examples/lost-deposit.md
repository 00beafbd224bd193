# Transaction interleaving

- Reads see: the latest committed values
- Initial values: balance = 100
- Final values: balance = 120

| Row | T1                                 | T2                                 |
| --- | ---------------------------------- | ---------------------------------- |
| 1   | read balance → 100                 |                                    |
| 2   |                                    | read balance → 100                 |
| 3   | write balance = balance + 10 → 110 |                                    |
| 4   | commit                             |                                    |
| 5   |                                    | write balance = balance + 20 → 120 |
| 6   |                                    | commit                             |

## Verdict

**Not serializable: no one-at-a-time order matches.** The offending cycle is T1 → T2 → T1:

- T1 -ww→ T2: row 3 writes balance = 110, and row 5 replaces it with 120
- T2 -rw→ T1: row 2 reads balance = 100, and row 3 replaces it with 110

## One at a time

- T1, T2: balance = 130; row 2 would read 110, not 100
- T2, T1: balance = 130; row 1 would read 120, not 100

## Dependencies

- T2 -rw→ T1: row 2 reads balance = 100, and row 3 replaces it with 110
- T1 -ww→ T2: row 3 writes balance = 110, and row 5 replaces it with 120

```mermaid
flowchart LR
  T2 ==>|rw balance| T1
  T1 ==>|ww balance| T2
```
