# Reviews

## 2027-01-08, at 6c55969

No wrong value was found. There are three bugs, and each needs a load near the hub's limits.

### What was tried
All of it ran against the built program, over real sockets.
- An independent model, written from README.md, on 150 random games: 29,682 frames with every shape, chains of up to 16 pointers, each kind of collection, named banks, the edges of the memory map, watches added partway through a frame, and new emulators. Every line matched.
- About 80 odd lines, including misplaced colons, huge numbers, two errors at once, and a `frame` that's cut short.
- Ten emulators at once beside five stalled tools, a refused emulator, a 70 s pause partway through a line, 500 reset connections, a 65th tool, half-closed tools, and a shutdown.
- Full outboxes, bursts of frames, the heaviest collections (about 3 s a frame), and limits on memory.

### Bugs

**1. The hub keeps memory for watches that are gone, and can run out with the memory that README.md gives.**
- Input: after `publish` and `frame 0`, a tool sends `collect pB array B:0x8000 256 32 u8@0` for each bank B. Then, one bank at a time, it sends `collect wI array B:0x8000 4096 2 u8@0,u8@256,…,u8@3840` (16 fields) for I from 0 to 959, and then `unwatch wI` for each. It reads every reply, and none is an error.
- Right answer: it ends with 64 small watches, so it should cost a few MB. Without the `pB` watches, the same requests peak at 10 MB. README.md's worst load is 1.8 GB for 64 tools, and given that much, rule 5 says that no tool can touch another's watches.
- What happened: each such tool added 100 MB, which was still held a minute later, and was freed when the `pB` watches were removed. So 24 tools took 2.4 GB. With `STET_MEMORY=2G`, the 18th was cut off with no error. In another run at 2G, 15 of them sat beside 48 tools that each had 1,024 tables behind 16-pointer chains, and one frame made those chains valid. The hub then dropped the emulator, and a tool that had no watches, with no error. That frame was fine with 63 tools of tables and none of the first kind.
- The game alone can cause it. Each of 63 tools had `collect ram array 0x2000 256 96 u8@0`, `p0` to `p7` as above, and 1,000 of `watch wI u8 0:[0x2000]+N`, with N under 200. As 127 frames moved that pointer from 0x2100 in steps of 256, the hub grew from 39 MB to 432 MB.

**2. When memory is short, a frame ends the whole process.**
- Input: start the hub with `STET_MEMORY=128M`, which stands in for a small container. An emulator sends `publish`. Each of 64 tools sends `collect cI array 0x2000 1 1024 u8@0` for I from 0 to 20, and all are accepted. The emulator sends `frame 1`.
- Right answer: the hub stays up. README.md says "If the hub has less memory than its tools need, it drops the emulator", and rule 6 says that nothing a game or a tool sends can crash it.
- What happened: it exited with code 102 and `stopped: Memory: a method or an atomic block used more memory than the process's limit`, in 3 runs of 3. No tool got a line. A heavier load did the same at 256M. At 400M the process lived, but dropped tools as well as the emulator, and a new `publish` had no reply in 100 s.

**3. A tool that reads everything at once is dropped as `too_slow`.**
- Input: after `publish` and `frame 0`, a tool sends 21 of `collect NAME array 0x2000 0 1024 u8@0`, with names of 64 characters. It then only reads, in a C loop with an 8 MB buffer. The emulator sends 10 frames in one go, each with a new byte at 0x2000.
- Right answer: all 10 frames. The watches are within every limit, and the tool takes whatever it's sent. `too_slow` is for a tool that falls behind, and here it's the hub that does.
- What happened: the tool got 5 frames and then `error too_slow`, within 40 ms, in 5 runs of 5.
- It needs no burst if there are other tools. At 60 frames a second, one such tool got all of 100 frames, but of eight, 5 to 8 were dropped in each of 6 runs. Names of 48 characters failed in some runs. Names of 32 failed only if the tool had a 64 KiB receive buffer, or a smaller one.

### For the owner to decide
README.md or NOTES.md admits each of these, but they could hurt a user.
- **Should tools share a limit on work?** With 63 tools full of scattered tables, a tool that watched one byte waited 2.5 to 3.4 s for each frame. The game's frames queue up meanwhile, and nothing tells the tool that its values are old.
- **Should tools share a limit on memory?** A watch that's broken costs little when it's accepted, and much more once a frame mends it. One frame took the hub from 107 MB to 987 MB, so the emulator and other tools pay for it, and not the tool that asked.
