# The protocol
Numbers are big-endian. A datagram has at most 1,200 bytes, and begins with a header:

| Bytes | Field |
|-|-|
| 3 | `F`, `C` and the version, 0x01 |
| 1 | the kind |
| 16 | the session's token |

It ends with the CRC-32 (u32, as in zlib) of all its other bytes, which the tables below leave out.
Both sides ignore a datagram whose CRC is wrong.

The server only ever answers. A drone repeats its request whenever nothing has come for a while, say
200 ms, and ignores any datagram with another token. The server ignores a datagram that isn't exactly
one of those that a drone sends.

## Getting a token
| Kind | From | After the header |
|-|-|-|
| 0x01 HELLO | drone | 24 bytes of padding |
| 0x81 WELCOME | server | the session's token (16), the tile size (u32) and the margin (u32), in meters |

In place of a token, HELLO's header has 16 random bytes, which WELCOME's repeats. The drone takes the
first token that it gets, and sends everything else from the same address and port.

## Sending the plan
| Kind | From | After the header |
|-|-|-|
| 0x02 PLAN | drone | the plan's size (u32), this part's offset (u32), and up to 1,168 of its bytes |
| 0x82 RECEIVED | server | how many of the plan's bytes it has (u32), which is the next part's offset |

The first PLAN opens the session, and starts the pad time.

A *point* is an x and a y in meters (i32 each), within 30,000,000 of 0. A *tile* is an x and a y too
(i32 each), and covers the square from (x, y) to (x + 1, y + 1) times the tile size. An *edition* is
the size (u32) and the SHA-256 (32) of a tile's contents.

| Field | Notes |
|-|-|
| pad time (u16) | seconds left for loading, from 1 to 3,600 |
| capacity (u64) | bytes of storage for tiles, including those that it holds, up to 2^56 |
| start (point) | |
| leg count (u16) | from 1 to 512 |
| each leg: its end (point), a count (u8), and that many points | its emergency landing spots, at least one. A leg with nowhere else to land names its own end |
| tile count (u32) | up to 100,000 |
| each tile that it holds (tile, edition) | each once, beginning with those that it would rather lose |

The server goes by these editions, so the drone has to hash what's really in its storage.

## Orders
Once its plan is received, the drone sends DONE with the number 0. The server answers each DONE with
the next order, numbered from 1, or with the verdict. Each of these begins with an order's number
(u32).

| Kind | From | After the number |
|-|-|-|
| 0x03 DONE | drone | after a LOAD, the edition that it now holds of that tile, if any. Otherwise nothing |
| 0x83 DISCARD | server | up to 128 tiles to delete |
| 0x84 LOAD | server | a tile and its edition |
| 0x04 ACK | drone | `first` (u32) and a mask (u32). It has every fragment before `first`, and fragment `first` + n if bit n is set, counting from the lowest |
| 0x85 FRAGMENT | server | its index (u32), and the tile's 1,024 bytes from 1,024 times that, or as many as are left |
| 0x86 TIME_UP | server | nothing |

A drone carries out a DISCARD or a LOAD only if its number is one more than the last. It ignores any
other answer whose number isn't that of its latest order.

Once the pad time is up, there's no new LOAD, and no new DISCARD to make room, so the verdict may
follow a DISCARD. An order that was given before then is still repeated if it's lost.

A server that runs with `--discard-outdated` begins with DISCARDs of the outdated copies that the
route doesn't need, even if there's room, and no LOAD need follow them. A report that's made before
DONE 0 counts them. If the drone holds many tiles, that DONE or CHECK can take seconds to answer.

To load a tile, it sends ACK, and gets the fragments that it lacks of the 32 from `first`. It collects
them in working memory, and when they match the edition, writes them over any old copy. It then reads
the tile back from its storage, and puts that edition in its DONE. After TIME_UP, or whenever it gives
up on a tile, it sends DONE with what it still holds.

## The verdict
| Kind | From | After the header |
|-|-|-|
| 0x87 READY | server | the latest order's number (u32) |
| 0x88 UNCOVERED | server | that number (u32), and each uncovered leg (u16), counting from 0 |
| 0x05 BYE | drone | nothing. It gets no answer |

The server looks at the tiles again each time that it's asked. So if a verdict is lost and a tile is
then revised, the repeated DONE gets another order. A drone that has no verdict isn't ready.

A session ends with BYE, after 30 seconds without a request, or 61 minutes after it opened.

## Checking a plan
A drone, or a route planner, may ask what loading would do. CHECK is answered once the whole plan is
received, before DONE 0, and again after any verdict, until another order is given. At other times
it's ignored. It gives no order and uses no try. It keeps the session alive, and the pad time runs on.
A plan that DONE 0 would get refused is refused in the same way.

**If a check after a verdict goes unanswered for 10 seconds, send the last DONE again, and carry on
from its answer.** A late copy of that DONE may have earned an order that was then lost.

| Kind | From | After the header |
|-|-|-|
| 0x06 CHECK | drone | the check's number (u32, from 1), and `first` (u32) |
| 0x8A REPORT | server | that number (u32), tiles to load (u32), their bytes (u64), tiles to discard (u32), the count of all gaps (u32), `first` (u32), and 95 gaps from index `first`, or as many as are left |

A number above all that the session has answered makes a new report, from a fresh look at the tiles.
The latest number gets pages of that same report, whatever has changed since. Any other is ignored.

A report says what loading would do from here, if no file changed, every transfer worked, and any pad
time that's left were enough. Once the pad time is up, nothing would be loaded or discarded. A tile
that's revised after a verdict, and could be loaded, is counted to load, and a repeated DONE loads it.
Only READY makes a drone ready.

The gaps are the needed tiles of which the drone would then still have no current copy. A *gap* is a
leg (u16), a spot (u8), a tile and a reason (u8). Gaps, legs and a leg's spots count from 0. For each
leg that needs such a tile, there's one gap with spot 255 if it's within the margin of the leg itself,
and otherwise one for each of that leg's spots whose paths need it. Gaps are sorted by leg, spot, x
and y.

| Reason | The first of these that's true at that end |
|-|-|
| 1 | The server has no current copy |
| 2 | It wouldn't fit, even with every spare tile gone |
| 3 | This revision has been tried three times |
| 4 | The pad time is up |

## Refusals
In place of any answer but WELCOME, the server may send 0x89 REFUSED, with a code (u8).

| Code | Meaning |
|-|-|
| 1 | The token isn't known at this address, as after a restart. Begin again, with a new inventory |
| 2 | The server has 256 sessions, or 64 from this address. Try again soon |
| 3 | The plan is malformed, has a number out of range, or lists more than its capacity |
| 4 | The plan has too many legs or tiles, or its corridor has over 100,000 tiles, counting each once for every leg and spot that needs it |
