# The protocol
Numbers are big-endian. A datagram has at most 1,200 bytes, and begins with a header:

| Bytes | Field |
|-|-|
| 3 | `F`, `C` and the version, 0x01 |
| 1 | the kind |
| 16 | the session's token |

The server ignores a datagram that isn't exactly one of those that a drone sends.

## Getting a token
| Kind | From | After the header |
|-|-|-|
| 0x01 HELLO | drone | 16 bytes of padding |
| 0x81 WELCOME | server | the session's token (16) |

In place of a token, HELLO's header has 16 random bytes, which WELCOME's repeats. The drone takes the
first token that it gets, and sends everything else from the same address and port.

## The plan
A *point* is an x and a y in meters (i32 each), within 30,000,000 of 0. A *tile* is an x and a y too
(i32 each), and covers the square from (x, y) to (x + 1, y + 1) times the tile size. An *edition* is
the size (u32) and the SHA-256 (32) of a tile's contents.

| Field | Notes |
|-|-|
| pad time (u16) | seconds left for loading, from 1 to 3,600 |
| capacity (u64) | bytes of storage for tiles, including those that it holds, up to 2^56 |
| start (point) | |
| leg count (u16) | from 1 to 512 |
| each leg: its end (point), a count (u8), and that many points | its emergency landing spots, at least one. A leg with nowhere else to land names its own end |
| tile count (u32) | up to 100,000 |
| each tile that it holds (tile, edition) | each once, beginning with those that it would rather lose |

The server goes by these editions, so the drone has to hash what's really in its storage.
