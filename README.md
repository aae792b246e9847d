# Game Memory Watch Hub

The hub lets maps, timers and debugging panels follow a running game, without each one having to query the emulator. The emulator sends the hub each frame's memory writes and bank switches. Each of those *tools* names the values that it cares about, and is told when they change, even as the game moves its objects.

## Try it

Build the hub and start it:

    stet build
    tmp/main --port 7400

It listens only on 127.0.0.1, has no sign-in and saves nothing. It needs 120 MiB of memory for one tool, and 3,900 MiB for all 64 (see "Memory").

In another terminal, run this bash script, which plays both an emulator and a tool. The tool watches the hero's health, which is four bytes into the object that the pointer at 0x2000 points to.

```bash
exec 3<>/dev/tcp/127.0.0.1/7400 4<>/dev/tcp/127.0.0.1/7400
game() { printf '%s\n' "$@" >&3; }
tool() { printf '%s\n' "$@" >&4; }

tool subscribe 'watch hp u16 [0x2000]+4'; head -n 2 <&4
game publish 'write 0x2000 0030' 'write 0x3004 6400' 'frame 1'     # The hero is at 0x3000,
game 'bank 0 9' 'write 0x8004 6300' 'write 0x2000 0080' 'frame 2'  # moves to bank 9 and is hit.
game 'bank 0 none' 'frame 3' 'frame 4'                             # The bank is switched out,
game 'bank 0 9' 'frame 5'; head -n 13 <&4                          # and back in.
```

It prints:

```text
offline
broken hp
online
frame 1
value hp 100
end
frame 2
value hp 99
end
frame 3
broken hp
end
frame 5
value hp 99
end
```

## The console

Addresses and pointers have 16 bits, and numbers are little-endian.

| Addresses | What's there |
|-|-|
| 0x0000 to 0x1FFF | Nothing |
| 0x2000 to 0x7FFF | Work RAM |
| 0x8000 to 0xFFFF | Windows 0 to 3, of 8 KiB each. A window is empty, or shows one of banks 0 to 63 |

*Valid memory* is work RAM and the windows that aren't empty. A bank may be in several windows at once, and keeps its bytes while it's in none. At power-on every byte is zero and every window is empty.

## The protocol

Clients send lines of text over TCP. A number is decimal, or hexadecimal after `0x`. A line that isn't a command gets `error bad_command`, and one over 16,448 bytes gets `error too_long`. Both close the connection.

A connection that begins as a web page's could is closed with no reply instead. That's one whose first line has the form of an HTTP request, such as `GET / HTTP/1.1` or `POST /x HTTP/1.0`: a method of any name, a target, and `HTTP/` with a version, with one space between each. It's also one that begins with a TLS handshake or a STUN message. `GET`, `GET /` and `hello` get `error bad_command`, and so does an HTTP request on any later line.

### The emulator

| Line | Meaning |
|-|-|
| `publish` | The first line, which puts the console at power-on. The reply is `ok`, or `error busy` if another emulator still has the place after 5 s |
| `write ADDRESS HEX` | The game wrote these bytes, through the banks that are switched in now |
| `bank WINDOW BANK` | The window now shows this bank, or `none` |
| `frame NUMBER` | This frame has ended |

Only `publish` has a reply. After its `ok`, an emulator may be silent for ever, even partway through a line, as at a breakpoint. To load a saved state, switch each bank in and write it, all in one frame.

Read the `ok`, or frames that are on their way when you close may be lost. An emulator keeps its place until the hub has worked through all that it sent. A `publish` that finds the place taken waits for up to 5 s, and gets `ok` as soon as it's free. If several are waiting, any one of them gets it, and the others wait on. Lines sent behind a waiting `publish` count only if it's let in, and tools hear nothing until then.

So to restart, just close and reconnect. If you may be more than 5 s ahead of the hub, first shut down your sending side, and wait for the hub to close the connection.

### A tool

| Line | Reply |
|-|-|
| `subscribe`, as the first line | `online` or `offline`, and the same again whenever an emulator comes or goes |
| `watch NAME SHAPE ADDRESS` | `value NAME NUMBER…` or `broken NAME`, as of the last frame that ended |
| `collect NAME KIND ADDRESS STEP MAX FIELDS` | A collection's rows, as below, or `broken NAME` |
| `unwatch NAME` | `removed NAME` |

When a frame changes any of its watches, the tool gets `frame NUMBER`, the lines for each one that changed, and `end`.

`online` changes no value. The last game's values stand, even for a new watch, until the new game's first frame ends.

A name has up to 64 letters, digits, `_`, `.` and `-`, and is private to its connection.

| Shape | Meaning |
|-|-|
| `u8`, `u16`, `u32`, `i8`, `i16`, `i32` | An unsigned or a signed word |
| `u8:7`, `i16:4-9` | One bit of a word, or bits 4 to 9 inclusive. Bit 0 is the lowest |
| `u8[256]`, `u16:0-9[32]` | An array of words, or of the same bits of each |

| Address | Meaning |
|-|-|
| `0x2000` | That address |
| `[0x2000]+4` | Four bytes past where the pointer at 0x2000 points |
| `[[0x2000]+8]-2` | A chain, which may have up to 16 pointers |
| `3:0x8000`, `3:[0x2000]+4` | Any of those, read as if all four windows showed bank 3 |

A watch is broken if one of its pointers is zero, or if any byte of a pointer or of its value is outside valid memory. Addresses don't wrap around.

An address may name one bank, from 0 to 63, at its very start, and any other `:` in it is `bad_address`. The bank holds for everything that's reached from that address: the chain's pointers, the value, and a collection's pointers and objects. So `3:0x8004` and `3:0xA004` are the same byte, which is the last that the game wrote there through any window, or else zero. Its changes are reported whether the bank is switched in or not, and a bank switch alone never changes it. Work RAM is read as usual, and the limits are the same.

These errors leave the tool connected: `error bad_name`, `error bad_shape`, `error bad_address`, and `error REASON NAME`, where the reason is `name_taken`, `no_such_watch`, `too_many_watches` or `too_many_bytes`.

### Collections

    collect NAME KIND ADDRESS STEP MAX FIELDS
    collect NAME KIND ADDRESS STEP MAX FIELDS COUNT_SHAPE COUNT_ADDRESS

A collection is one watch of many objects, and every rule for watches applies to it. Both addresses may be chains, and each may name a bank. A count that names none is read through the game's windows, whatever ADDRESS names. STEP is 0 to 65,535, and MAX is 1 to 1,024. FIELDS is 1 to 16 of `SHAPE@OFFSET`, joined by commas, each 0 to 65,535 bytes into an object. Each object is a row, numbered from 0. So `collect bullets list 0x2000 4 40 u8[2]@0,i16@2` follows up to 40 bullets, each of which points to the next from its offset 4.

| KIND | Row I's object is |
|-|-|
| `array` | At ADDRESS + I × STEP |
| `table` | Where the pointer at ADDRESS + I × STEP points |
| `list` | Where the pointer STEP bytes into the previous object points. Row 0's pointer is at ADDRESS |

An array or a table has MAX rows, and the ending `all`. With a count, which must be one unsigned number, it has that many instead, and a count over MAX gives MAX rows and `more`. A list takes no count. Each of its pointers adds a row, broken or not, unless one of these is true, and then the first gives its ending:

1. The pointer's own bytes aren't all in valid memory: `broken`.
2. It's zero: `all`.
3. It equals an earlier row's address: `loop`.
4. There are MAX rows already: `more`.

A row is broken if its pointer is zero, or any byte of its pointer or fields is outside valid memory. That breaks no other row. The whole collection is broken if a watch of its count would be, or a `u8` watch of ADDRESS.

The reply is `broken NAME`, or else `rows NAME SIZE ENDING` and every row, with nothing between them. A row is `row NAME I broken`, or `row NAME I NUMBER…` with its fields' numbers in the order given.

After that, a frame has the `rows` line only if the size or the ending changed, and then just the rows that are new or read differently, in numerical order. Rows past the size are gone, with no line, and are new if they come back. An object that only moved sends nothing. A collection that breaks sends `broken NAME` once, and is sent whole when it recovers. Its lines stay together, at its name's place among the frame's other changes.

Any other number of words is `bad_command`. Otherwise the first error that applies is given: `bad_name`; `bad_shape` for the kind, STEP, MAX, the fields, the count's shape or a count on a list; `bad_address`; and then the refusals above.

### Limits

A tool has to stay within these limits:

- It may have 1,024 watches, and the next gets `too_many_watches`. A collection is one watch.
- Its watches' values may take up to 64 KiB of the console's memory in all, and one that would pass that gets `too_many_bytes`. A collection counts MAX × (2 + its fields' bytes), whatever its kind or present size.
- It needs one of the hub's *places*, of which there are up to 64. If none is free, its `subscribe` gets `error full`. That can happen to a tool that reconnects at once to a full hub, so it should try again.

Every tool that's let in can use all of its own limits, whatever the others do. Tools share no limit on memory, beyond the number of places. Nor do they share a limit on a frame's work, so heavy tools may delay the others.

### Keeping up

A tool should read everything as soon as it's sent, and it then gets every frame. When the hub itself can't keep up, it holds the game's next frame back, so frames arrive late and nobody is dropped.

If a tool doesn't take what the hub is ready to send it, its messages wait. Once they would pass 8 MiB, it gets the whole frames that fitted, then `error too_slow`, and is disconnected. To carry on, it has to connect again and ask for its watches again. A request waits while its tool is behind, so an `unwatch` may come too late to prevent `too_slow`.

There's room for 31,775 frames that change one number (about 0.8 MiB of text), or 42 that change a `u8` array of all work RAM (about 2 MiB, if it's mostly zeros).

#### How waiting messages are counted

The 8 MiB is an estimate of the hub's memory, and isn't the size of the text. Each message counts 128 bytes, each reading in a frame 128 more, and each number 8. A collection that isn't broken counts 128 for each `rows` or `row` line instead of for its reading, in a reply as well as in a frame. What the hub has already taken out to send isn't counted.

#### When the hub waits for a tool

The hub holds a frame back only for a tool that has over 4 MiB of messages waiting and is keeping up. A tool stops keeping up once it has left the hub waiting for 0.2 s more than it has made up for. It makes up for that with time in which the hub isn't waiting for it, and by 1 ms for each 128 KB that it takes.

So a tool that stalls or reads slowly is usually found out before it has 4 MiB waiting, and delays nobody. With the largest frames, or in a fast-forward, the others may wait about 0.2 s while it's found out, or longer if it's nearly fast enough.

## Running the hub

### Memory

The hub needs 60 MiB of its memory limit for itself, and has a place for one tool in each further 60 MiB, up to 64 tools.

| Memory limit | Under 120 MiB | 128 MiB | 256 MiB | 1 GiB | 3,900 MiB or more |
|-|-|-|-|-|-|
| Places | None | 1 | 3 | 16 | 64 |

With under 120 MiB, the hub says so on standard error and exits with code 1 instead of listening. The limit is `STET_MEMORY`, as in `STET_MEMORY=256M`, or else the container's or the machine's memory. A container also counts the system's socket buffers, which the hub doesn't.

### Speed

In one measurement, a frame that changed 200 chains and a 1 KiB map for each of 8 tools reached them all in 2 ms. One that relinked a list of 1,024 objects took 1.3 ms. With 64 tools, the largest frame of plain watches took 0.3 s, and one that moved every object of 21 lists of 1,024 rows took 0.5 s. The worst collections that were tried, 1,024 tables for each tool behind the longest chains, took 0.7 s a frame and 600 MB. When all of those tools stalled, read a little and stalled again, the hub reached 2 GB.

## How it works

The modules are in src/, and a frame passes through them in this order.

1. `talk` runs the connections, and `parse` reads their lines. `machine` follows the emulator write by write.
2. At a frame's end, `hub` takes a snapshot of the visible `memory` and of every bank, and `diff` finds each `page` that changed. `unchanged` is its shortcut for the bytes that didn't.
3. Each `tool` has a `watchlist`, which looks those pages up in its `readers` index. `spare` decides when their maps should shrink.
4. A watch's `topic` is a `query` or a `collection`. Each of its addresses is a `chain`, and is read in a *view*, which is a named bank or the game's own windows. `shape` turns the bytes into the numbers of a `reading`.
5. A `walk` holds a reading and the bytes that it depends on. A watch is walked again only if one of those changed, and moves in the index if the walk took a new route.
6. A `report` has the part of a reading that the tool lacks, and each `message` waits in an `outbox` until `talk` sends it.

`pace` judges whether a tool is keeping up, and `capacity` has the memory budget.

To check a change, run `stet prove`, and then `stet test --scripts`. Besides each module's own tests, src/main.tests and src/scenes/ run the whole server on a simulated network, and src/hub.tests compares it with the plain model in src/model.tests. The scripts in test/ run the built program.

## What's proved

The proofs cover what the hub does between understanding a line and queueing the messages for it. Reading the line is only tested, including which bank it names and whether it's a `bad_name`, `bad_shape` or `bad_address`. So is writing the messages and sending them. The proofs say nothing about speed, and assume that the hub has enough memory. That its rule for places leaves it enough is only tested.

- The console starts at power-on for each emulator. A write changes just the bytes that the memory map puts it in. A bank switch changes one window and no stored byte.
- Tools see no write or bank switch until its frame ends. Then they see the console's memory and every bank exactly as they stand.
- A watch's first reading, and each one that a frame reports, is what a fresh walk of its chain finds in the last finished frame.
- A frame gives each tool exactly the readings that changed, in one message.
- A frame never reports what was already true a frame earlier, so a chain is reported as broken once until it recovers.
- Those rules hold for a collection too. Its size, its ending, its rows and whether it's broken are as "Collections" says. Its walk always ends, with at most MAX rows, and a list's rows all come from different addresses.
- An address that names a bank is read as if all four windows showed it. If every address of a watch names one, its reading depends only on work RAM and those banks, so a bank switch alone never changes it.
- A tool that applies a collection's lines has exactly the new size, ending and rows. The rows come in numerical order, and no line says what the tool already had.
- A well-formed watch is accepted and kept unless its name is taken or it would pass a limit. `unwatch` removes just that watch. Each well-formed request gets one reply, and one that's refused is given the right reason and changes no watch.
- An emulator is let in exactly when the hub has none. When one comes or goes, every tool keeps its watches and their readings, and is given a message that says so.
- A tool's messages are queued in order, and each is passed to its connection once. If one would pass the 8 MiB limit, it and all later ones are left out, and the connection is told so. That it then sends `error too_slow` is only tested.
- A memory limit gives the number of places that "Memory" says, and a hub never changes its number. A tool is let in exactly when the hub has a free place. One that joins, watches, unwatches or leaves doesn't change the console's memory, or another tool's watches or messages.

These are proved too:

- A connection writes, switches banks or ends a frame only if it was let in as the emulator. It ends a frame only after the hub has said that it's ready for one. It makes requests and takes messages only as the tool that it joined as, and takes no more once one has been left out. It does none of these once it has given up its place.
- Parsing a line and changing the hub's state can't panic, unless memory runs out or one of the two checks below fails.

## What's checked at run time

The hub checks that a connected tool is still in its table, and that the count of tools so far fits in 56 bits. A failure of either could end the process.

## What's only tested

The tests check these, and no proof does:

- A line is parsed as the protocol says, and a message is written as it says.
- A connection passes on each line that it reads and nothing else, so a frame ends only when the emulator says so.
- A connection sends every message that it takes, promptly and in order.
- The hub serves every tool when all 64 have their fill of the longest lists, and each list loops.
- A game's pause, at any byte, changes nothing that its tools get.
- However a connection ends, it frees its own place and no other.
- A waiting `publish` gets `ok` as soon as the place is free, or else `error busy` after 5 s. It holds nobody up, and costs the last emulator none of its frames.
- The hub starts with the places for its real memory limit, or exits if there are none. It stays up and serves every tool when each place is at its worst.
- A tool's watches take at most three times the memory that they would if they'd just been added, whatever came before.
- A tool that takes everything as soon as it's sent gets every frame. That includes when the hub says that it's ready for a frame, and that the frame then fits.
- A stalled or slow tool delays the others no more than "Keeping up" says. A tool that's behind gets its frames and its last error even if it goes on making requests.
- The first lines that "The protocol" describes are closed with no reply.
- A new client gets `error full` if the hub has run out of connections.
- The limit on a line's size, the 60 s timeouts and the 5 minutes that a disconnected tool has to catch up are all kept, and the hub shuts down promptly.

The tests compare the hub with a plain model on random games, with signed words, bit fields, arrays of up to 600 items, chains of up to 16 pointers, collections of every kind and ending, and addresses that name a bank. They also run the whole server on a simulated network, with emulators that come and go at random times, and the built program at its limits. `slow/speed.py`, which the gate doesn't run, checks that watches that name no bank are as fast as before there were banks. The figures under "Speed" were measured by hand, and nothing checks them.
