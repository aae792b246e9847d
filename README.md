# Game Memory Watch Hub

A broker between an emulator and the maps, timers and debugging panels that follow its game. The emulator publishes each frame's memory writes and bank switches. Tools name the values that they care about, and are told when those change, even as the game moves its objects.

## Try it

    stet build
    tmp/main --port 7400

The hub listens only on 127.0.0.1, has no sign-in and saves nothing. In another terminal, this bash script plays both an emulator and a tool:

```bash
exec 3<>/dev/tcp/127.0.0.1/7400 4<>/dev/tcp/127.0.0.1/7400
game() { printf '%s\n' "$@" >&3; }
tool() { printf '%s\n' "$@" >&4; }

tool subscribe 'watch hp u16 [0x2000]+4'; head -n 2 <&4
game publish 'write 0x2000 0030' 'write 0x3004 6400' 'frame 1'     # The hero is at 0x3000,
game 'bank 0 9' 'write 0x8004 6300' 'write 0x2000 0080' 'frame 2'  # moves to bank 9 and is hit.
game 'bank 0 none' 'frame 3' 'frame 4'                             # The bank is switched out,
game 'bank 0 9' 'frame 5'; head -n 13 <&4                          # and back in.
```

It prints:

```text
offline
broken hp
online
frame 1
value hp 100
end
frame 2
value hp 99
end
frame 3
broken hp
end
frame 5
value hp 99
end
```

## The console

Addresses and pointers have 16 bits, and numbers are little-endian.

| Addresses | What's there |
|-|-|
| 0x0000 to 0x1FFF | Nothing |
| 0x2000 to 0x7FFF | Work RAM |
| 0x8000 to 0xFFFF | Windows 0 to 3, of 8 KiB each. A window is empty, or shows one of banks 0 to 63 |

*Valid memory* is work RAM and the windows that aren't empty. A bank may be in several windows at once, and keeps its bytes while it's in none. At power-on every byte is zero and every window is empty.

## The protocol

Clients send lines of text over TCP. A number is decimal, or hexadecimal after `0x`. A line that isn't a command gets `error bad_command`, and one over 16,448 bytes gets `error too_long`. Both close the connection.

### The emulator

| Line | Meaning |
|-|-|
| `publish` | The first line, which puts the console at power-on. The reply is `ok`, or `error busy` if there's an emulator already |
| `write ADDRESS HEX` | The game wrote these bytes, through the banks that are switched in now |
| `bank WINDOW BANK` | The window now shows this bank, or `none` |
| `frame NUMBER` | This frame has ended |

Only `publish` has a reply. To load a saved state, switch each bank in and write it, all in one frame.

### A tool

| Line | Reply |
|-|-|
| `subscribe`, as the first line | `online` or `offline`, and the same again whenever an emulator comes or goes |
| `watch NAME SHAPE ADDRESS` | `value NAME NUMBER…` or `broken NAME`, as of the last frame that ended |
| `unwatch NAME` | `removed NAME` |

When a frame changes any of its watches, the tool gets `frame NUMBER`, a `value` or `broken` line for each one that changed, and `end`.

A name has up to 64 letters, digits, `_`, `.` and `-`, and is private to its connection.

| Shape | Meaning |
|-|-|
| `u8`, `u16`, `u32`, `i8`, `i16`, `i32` | An unsigned or a signed word |
| `u8:7`, `i16:4-9` | One bit of a word, or bits 4 to 9 inclusive. Bit 0 is the lowest |
| `u8[256]`, `u16:0-9[32]` | An array of words, or of the same bits of each |

| Address | Meaning |
|-|-|
| `0x2000` | That address |
| `[0x2000]+4` | Four bytes past where the pointer at 0x2000 points |
| `[[0x2000]+8]-2` | A chain, which may have up to 16 pointers |

A watch is broken if one of its pointers is zero, or if any byte of a pointer or of its value is outside valid memory. Addresses don't wrap around.

These errors leave the tool connected: `error bad_name`, `error bad_shape`, `error bad_address`, and `error REASON NAME`, where the reason is `name_taken`, `no_such_watch`, `too_many_watches` or `too_many_bytes`.

### Limits

There's room for 64 tools, and the next gets `error full`. Each may have 1,024 watches, whose values take up to 64 KiB of the console's memory in all.

The messages that wait for a tool may count for up to 8 MiB. That estimates the hub's memory, and isn't the size of their text: each message counts 128 bytes, each reading in a frame 128 more, and each number 8. So there's room for 31,775 frames that change one number (about 0.8 MiB of text), or 42 that change a `u8` array of all work RAM (about 2 MiB, if it's mostly zeros). What the hub has already taken out to send isn't counted. A tool that falls further behind gets the whole frames that fitted, then `error too_slow`, and is disconnected.

In one measurement, a frame that changed 200 chains and a 1 KiB map for each of 8 tools reached them all in 2 ms. The largest frame that the limits allow took 0.8 s, and 63 stalled tools with the most watches took the hub to 650 MB.

## How it works

`machine` follows the emulator write by write. At a frame's end, `hub` takes a snapshot of the visible `memory`, and `diff` finds the pages that changed. Each `tool` has a `watchlist`, which looks those pages up in its `readers` index. It walks a `query` again only if one of that watch's own bytes changed, and moves the watch in the index if the walk took a new route. `shape` turns bytes into numbers, and each `message` waits in an `outbox`. `talk` runs the connections, and `parse` reads their lines.

## What's proved

These hold for the hub's state, up to the point where a message is in a tool's outbox:

- A write or a bank switch changes nothing that a tool can see. The end of a frame makes the visible memory exactly the console's.
- A watch's first reading, and each one that a frame reports, is what a fresh walk of its chain finds in the last finished frame.
- A frame gives each tool exactly the readings that changed, in one message, unless its outbox is marked as overflowed. After that the outbox takes nothing more.
- A report is never one that was already true a frame earlier, so a chain is reported as broken once until it recovers.
- A tool that joins, watches, unwatches or leaves doesn't change the memory or any other tool.
- Parsing a line and changing the hub's state can't panic, apart from two checks at run time: that a connected tool is still in the hub's table, and that the count of tools so far fits in 56 bits.

## What's only tested

- The steps that the proofs share with the code: where a write lands among the banks, following one pointer, and turning bytes into words and bit fields.
- Reading and writing the protocol's lines, which requests are accepted, and the limits, including that an outbox only overflows when it's full.
- The connections: that messages arrive in order, that a stalled tool is told and holds nobody up, that there's one emulator at a time, and that watches outlive it while its unfinished frame doesn't.

The tests compare the hub with a plain model on random games, run the whole server on a simulated network, and run the built program at its limits.
