# The binary formats
All numbers are little-endian, and nothing is padded. x points east, y north and z up.

## A survey
| Offset | Type | Holds |
|-|-|-|
| 0 | 8 bytes | `LASERSV1` |
| 8 | u64 | the number of records |
| 16 | u16 | the length of a record in bytes, at least 13 |
| 18 | u32, i64 | the scale of x, at least 1, and its origin, both in micrometers |
| 30 | u32, i64 | the same for y |
| 42 | u32, i64 | the same for z |
| 54 | | the records, and nothing after them |

A record is x, y and z as three i32s, and then a label byte: 1 for ground, 2 for wire and 3 for
vegetation. Any further bytes are the scanner's own, and are skipped. A coordinate is
`origin + scale × number`, rounded to the nearest millimeter, with halves going up.

## A span file
| Offset | Type | Holds |
|-|-|-|
| 0 | 8 bytes | `SPANPTS1` |
| 8 | u64 | the number of spans |
| 16 | u64 | the number of records |
| 24 | u64 | the length of the index in bytes |
| 32 | | the index, then the records, and nothing after them |

The index has an entry for each span, even one with no points:

| Type | Holds |
|-|-|
| three i64s | the span's origin in millimeters, which is the foot of its first pole |
| u64 | the number of records before its first |
| u64 | the number of its records |
| u8 | 1 for clear, 2 for trim, 3 for resurvey and 4 for trim and resurvey |
| u64 | the length of its name in bytes |
| UTF-8 | its name, such as `P1 to P2` |

A record is 13 bytes: x, y and z as three i32s, in millimeters from its span's origin, and then the
label byte. A span's records are together, in the order that they were read.
