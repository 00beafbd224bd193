# Transaction interleaving

- Reads see: the latest committed values
- Initial values: x = 50, y = 50
- Final values: x = 25, y = 75

| Row | T1          | T2           |
| --- | ----------- | ------------ |
| 1   | read x → 50 |              |
| 2   |             | write x = 25 |
| 3   |             | write y = 75 |
| 4   |             | commit       |
| 5   | read y → 75 |              |
| 6   | commit      |              |

## Verdict

**Not serializable: no one-at-a-time order matches.** The offending cycle is T1 → T2 → T1:

- T1 -rw→ T2: row 1 reads x = 50, and row 2 replaces it with 25
- T2 -wr→ T1: row 3 writes y = 75, and row 5 reads it

## Dependencies

- T1 -rw→ T2: row 1 reads x = 50, and row 2 replaces it with 25
- T2 -wr→ T1: row 3 writes y = 75, and row 5 reads it

```mermaid
flowchart LR
  T1 ==>|rw x| T2
  T2 ==>|wr y| T1
```
