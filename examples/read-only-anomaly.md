# Transaction interleaving

- Reads see: a snapshot from the transaction's start
- Initial values: x = 0, y = 0
- Final values: x = -11, y = 20

| Row | T1           | T2            | T3          |
| --- | ------------ | ------------- | ----------- |
| 1   |              | read x → 0    |             |
| 2   |              | read y → 0    |             |
| 3   | write y = 20 |               |             |
| 4   | commit       |               |             |
| 5   |              |               | read x → 0  |
| 6   |              |               | read y → 20 |
| 7   |              |               | commit      |
| 8   |              | write x = -11 |             |
| 9   |              | commit        |             |

## Verdict

**Not serializable: no one-at-a-time order matches.** The offending cycle is T1 → T3 → T2 → T1:

- T1 -wr→ T3: row 3 writes y = 20, and row 6 reads it
- T3 -rw→ T2: row 5 reads x = 0, and row 8 replaces it with -11
- T2 -rw→ T1: row 2 reads y = 0, and row 3 replaces it with 20

## Dependencies

- T2 -rw→ T1: row 2 reads y = 0, and row 3 replaces it with 20
- T1 -wr→ T3: row 3 writes y = 20, and row 6 reads it
- T3 -rw→ T2: row 5 reads x = 0, and row 8 replaces it with -11

```mermaid
flowchart LR
  T2 ==>|rw y| T1
  T1 ==>|wr y| T3
  T3 ==>|rw x| T2
```
