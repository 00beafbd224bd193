# Transaction interleaving

- Reads see: the latest committed values
- Initial values: x = 0
- Final values: x = 3

| Row | T1          | T2          | T3          |
| --- | ----------- | ----------- | ----------- |
| 1   | read x → 0  |             |             |
| 2   |             | write x = 2 |             |
| 3   |             | commit      |             |
| 4   | write x = 1 |             |             |
| 5   | commit      |             |             |
| 6   |             |             | write x = 3 |
| 7   |             |             | commit      |

## Verdict

**Serializable, in the order T1, T2, T3.** The values match in that order, despite the cycle T1 → T2 → T1:

- T1 -rw→ T2: row 1 reads x = 0, and row 2 replaces it with 2
- T2 -ww→ T1: row 2 writes x = 2, and row 4 replaces it with 1

## Dependencies

- T1 -rw→ T2: row 1 reads x = 0, and row 2 replaces it with 2
- T2 -ww→ T1: row 2 writes x = 2, and row 4 replaces it with 1
- T1 -ww→ T3: row 4 writes x = 1, and row 6 replaces it with 3

```mermaid
flowchart LR
  T1 ==>|rw x| T2
  T2 ==>|ww x| T1
  T1 -->|ww x| T3
```
