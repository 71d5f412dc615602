# The protocol
Numbers are big-endian. A datagram has at most 1,200 bytes, and begins with a header:

| Bytes | Field |
|-|-|
| 3 | `F`, `C` and the version, 0x01 |
| 1 | the kind |
| 16 | the session's token |

The server ignores a datagram that isn't exactly one of those that a drone sends.

## Getting a token
| Kind | From | After the header |
|-|-|-|
| 0x01 HELLO | drone | 16 bytes of padding |
| 0x81 WELCOME | server | the session's token (16) |

In place of a token, HELLO's header has 16 random bytes, which WELCOME's repeats. The drone takes the
first token that it gets, and sends everything else from the same address and port.
