# The binary formats
All numbers are little-endian, and nothing is padded. x points east, y north and z up.

## A survey
| Offset | Type | Holds |
|-|-|-|
| 0 | 8 bytes | `LASERSV1` |
| 8 | u64 | the number of records |
| 16 | u16 | the length of a record in bytes, at least 13 |
| 18 | u32, i64 | the scale of x, at least 1, and its origin, both in micrometers |
| 30 | u32, i64 | the same for y |
| 42 | u32, i64 | the same for z |
| 54 | | the records, and nothing after them |

A record is x, y and z as three i32s, and then a label byte: 1 for ground, 2 for wire and 3 for
vegetation. Any further bytes are the scanner's own, and are skipped. A coordinate is
`origin + scale × number`, rounded to the nearest millimeter, with halves going up.
