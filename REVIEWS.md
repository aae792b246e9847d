# Reviews

## 2027-01-08, at 6c55969

No wrong value was found. There are three bugs, and each needs a load near the hub's limits.

### What was tried
All of it ran against the built program, over real sockets.
- An independent model, written from README.md, on 150 random games: 29,682 frames with every shape, chains of up to 16 pointers, each kind of collection, named banks, the edges of the memory map, watches added partway through a frame, and new emulators. Every line matched.
- About 80 odd lines, including misplaced colons, huge numbers, two errors at once, and a `frame` that's cut short.
- Ten emulators at once beside five stalled tools, a refused emulator, a 70 s pause partway through a line, 500 reset connections, a 65th tool, half-closed tools, and a shutdown.
- Full outboxes, bursts of frames, the heaviest collections (about 3 s a frame), and limits on memory.

### Bugs

**1. The hub keeps memory for watches that are gone, and can run out with the memory that README.md gives.**
- Input: after `publish` and `frame 0`, a tool sends `collect pB array B:0x8000 256 32 u8@0` for each bank B. Then, one bank at a time, it sends `collect wI array B:0x8000 4096 2 u8@0,u8@256,…,u8@3840` (16 fields) for I from 0 to 959, and then `unwatch wI` for each. It reads every reply, and none is an error.
- Right answer: it ends with 64 small watches, so it should cost a few MB. Without the `pB` watches, the same requests peak at 10 MB. README.md's worst load is 1.8 GB for 64 tools, and given that much, rule 5 says that no tool can touch another's watches.
- What happened: each such tool added 100 MB, which was still held a minute later, and was freed when the `pB` watches were removed. So 24 tools took 2.4 GB. With `STET_MEMORY=2G`, the 18th was cut off with no error. In another run at 2G, 15 of them sat beside 48 tools that each had 1,024 tables behind 16-pointer chains, and one frame made those chains valid. The hub then dropped the emulator, and a tool that had no watches, with no error. That frame was fine with 63 tools of tables and none of the first kind.
- The game alone can cause it. Each of 63 tools had `collect ram array 0x2000 256 96 u8@0`, `p0` to `p7` as above, and 1,000 of `watch wI u8 0:[0x2000]+N`, with N under 200. As 127 frames moved that pointer from 0x2100 in steps of 256, the hub grew from 39 MB to 432 MB.

**2. When memory is short, a frame ends the whole process.**
- Input: start the hub with `STET_MEMORY=128M`, which stands in for a small container. An emulator sends `publish`. Each of 64 tools sends `collect cI array 0x2000 1 1024 u8@0` for I from 0 to 20, and all are accepted. The emulator sends `frame 1`.
- Right answer: the hub stays up. README.md says "If the hub has less memory than its tools need, it drops the emulator", and rule 6 says that nothing a game or a tool sends can crash it.
- What happened: it exited with code 102 and `stopped: Memory: a method or an atomic block used more memory than the process's limit`, in 3 runs of 3. No tool got a line. A heavier load did the same at 256M. At 400M the process lived, but dropped tools as well as the emulator, and a new `publish` had no reply in 100 s.

**3. A tool that reads everything at once is dropped as `too_slow`.**
- Input: after `publish` and `frame 0`, a tool sends 21 of `collect NAME array 0x2000 0 1024 u8@0`, with names of 64 characters. It then only reads, in a C loop with an 8 MB buffer. The emulator sends 10 frames in one go, each with a new byte at 0x2000.
- Right answer: all 10 frames. The watches are within every limit, and the tool takes whatever it's sent. `too_slow` is for a tool that falls behind, and here it's the hub that does.
- What happened: the tool got 5 frames and then `error too_slow`, within 40 ms, in 5 runs of 5.
- It needs no burst if there are other tools. At 60 frames a second, one such tool got all of 100 frames, but of eight, 5 to 8 were dropped in each of 6 runs. Names of 48 characters failed in some runs. Names of 32 failed only if the tool had a 64 KiB receive buffer, or a smaller one.

### For the owner to decide
README.md or NOTES.md admits each of these, but they could hurt a user.
- **Should tools share a limit on work?** With 63 tools full of scattered tables, a tool that watched one byte waited 2.5 to 3.4 s for each frame. The game's frames queue up meanwhile, and nothing tells the tool that its values are old.
- **Should tools share a limit on memory?** A watch that's broken costs little when it's accepted, and much more once a frame mends it. One frame took the hub from 107 MB to 987 MB, so the emulator and other tools pay for it, and not the tool that asked.

## 2027-01-08, at 704af22

A second review of the same code, which looked where the first didn't. No wrong value or panic was found. There are two small bugs. The three above weren't tried again.

### What was tried
All of it ran against the built program, over real sockets and on the real clock.
- Rule 13, with 13 loads that name no bank, on this build and on the one before banks (3eea339).
- A game in fast-forward with up to 60 tools, which made requests and joined meanwhile. Also 1,000 requests in one go, and 34 tools joining at once, on a hub that couldn't keep up with its game.
- Floods of zeros, bad names, large watches, and writes with no `frame`. A tool that watched one byte waited 0.2 s at most.
- Tools that read at 8 to 300 KB a second for minutes, and one whose line was cut in two while the hub wrote to it for over 60 s. Dismissed tools that waited 280 s to read, with and without shutting down their sending side. Full outboxes of the smallest frames, with 64-character names.
- The hub stopped by a signal for 70 s just as a heavy frame began, and starved of its core so that a frame took 23 s. With 64-character names, the heaviest tables that were tried stayed within README.md's time and memory.
- 400 silent strangers with a limit of 100 or 256 open files, and 30,000 restarts of an emulator and a tool, which left no memory or socket behind.

### Bugs

**1. A tool that reads steadily, at up to twice the speed that NOTES.md asks, is cut off with no error.**
- Input: after `publish`, a write of 8,192 bytes of `c8` at 0x2000 and `frame 0`, a tool connects with `SO_RCVBUF` set to 4 MiB, which Linux doubles. It sends `watch m u8[8192] 0x2000`, and then reads 1,000 bytes at a time, at 8 KB a second, and after 200 s at full speed. The emulator sends 330 frames at 60 a second, frame N writing 100 + N % 100 at 0x2000, and then pauses.
- Right answer: all 330 frames, since its outbox never overflows. NOTES.md lets the hub drop only a tool that reads nothing for 60 s, or "under about 6 KB a second". This one never went 0.2 s without reading.
- What happened: the hub closed the connection after 66 s, in 5 runs of 5. The tool got 263 frames, part of a line and a reset. At 12 KB a second it was dropped after 149 s, in 2 runs of 5. At 20 KB a second it got every frame, and so did a tool with the default buffer at 8 KB a second, which was sent 100.

**2. Collections that name no bank are 14% slower than before banks, when the game writes beside their fields.**
- Input: after `publish` and `frame 0`, each of 8 tools sends `collect cI array 0x2000 16 1024 u8@2,u8@4` for I from 0 to 7. The emulator sends bursts of 30 frames, each with a new byte at 0x2000, which no field covers. A ninth tool watches a byte that changes after each burst, to time it.
- Right answer: the speed of 3eea339. Rule 13 and the ticket say that watches that name no bank keep their speed, and 3f35572 mended a loss of 10% in large arrays for that reason.
- What happened: the median frame took 7.9 to 8.5 ms, against 7.0 to 7.4 ms. The two builds took turns on one core, and this one was 13 or 14% slower in each of 5 runs, and lost at least 92 of each run's 100 turns. Timed in that way, plain watches, chains and a large array kept their speed, and one tool with one collection of 700 rows lost 3 to 5%.

### For the owner to decide
- **Should a tool that's behind be able to save itself with `unwatch`?** A tool with `watch map u8[4096] 0x2000` stopped reading for 10 s, while the map changed 60 times a second. It sent `unwatch map` at frame 60, when its outbox was nearly empty. When it read again, it got the map up to frame 304 and then `error too_slow`, with no `removed map`, in 3 runs of 3. Sent at frame 10, before its socket had filled, the request worked. A tool that kept reading at half the game's pace was dropped in the same way. README.md and NOTES.md don't say that a request waits while its tool is behind.
- **Should the 64th tool be able to close and reconnect at once, as an emulator can?** With 63 others connected, it got `error full` in 20 tries of 10,000. Trying again 10 ms later always worked.
