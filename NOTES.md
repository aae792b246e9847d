# Notes

## Open questions
- Is 0.2 s the right time to wait for a tool that may have stalled? At first the hub can't tell one from a fast tool that its own system has held up, so rules 5 and 15 can't both be exact. A tool whose messages pass 4 MiB within 0.2 s of its stalling delays the others for the rest of that time. A shorter time would drop more fast tools on a busy machine.

## Rules that must always hold
1. I only see values as they stood at the end of a frame, and never half of one.
2. Every value that I'm sent is what a fresh walk of my pointer chain would find, however the game has moved its objects or switched its banks.
3. I never miss a change without being told, and I'm not sent a value that hasn't changed.
4. When my chain leaves valid memory I'm told once that it's broken, and then nothing until it recovers.
5. Another tool can't touch my watches, and one that stalls holds up neither me nor the game, beyond the moment that it takes to find out.
6. Nothing that a game or a tool sends can crash the hub.
7. However long my game is paused, and wherever in a line, my tools get just what they'd have got without the pause.
8. Only one emulator writes to the console at a time, and a new one never costs my tools a frame that the old one finished.
9. If I apply each line that I'm sent about a collection, I have exactly the rows that a fresh walk finds at that frame's end, and no line told me what I already had.
10. However the game corrupts its pointers or counts, I get at most MAX rows, a list never visits an address twice, and the hub keeps serving everyone.
11. When I name a bank, I get that bank's bytes and never another's, whatever the windows show.
12. A bank switch alone never changes what an address with a bank reads.
13. Watches that name no bank keep their answers and their speed.
14. The memory that my watches take doesn't grow with their history.
15. If I take everything as soon as it's sent, I get every frame.
16. Once I'm let in, nothing that the game or another tool sends can run the hub out of memory.

## Other rules
- Until the first frame ends there's no valid memory, so a watch that's added then starts out broken, even if it names a bank.
- A named bank is read as it stood at the end of the last frame. A new emulator's banks, which start as zeros, show once its first frame ends.
- A write to an empty window reaches no bank, even one that a watch names.
- When the emulator leaves, watches stay, and its last finished frame stands until the next emulator finishes one. Its unfinished frame is dropped.
- An emulator that hangs up while its `publish` is waiting may still be let in, since it looks like one that has only shut down its sending side. Its lines then count, and it leaves.
- A waiting `publish` takes up one of the hub's connections. If the hub is told to shut down, it gets `error busy` early.
- Frame numbers are the emulator's own. They may repeat or go back, as after a rewind.
- Bytes that are written outside valid memory are lost without an error, as on the hardware.
- If one write reaches the same byte of a bank through two windows, the later byte stays.
- An emulator's line that's malformed or out of range, such as a write that runs past 0xFFFF, gets `error bad_command` and closes its connection.
- A frame's changes come in the byte order of their names, and an array is sent whole if any item changed.
- A watch that could be refused for several reasons gets the first of `name_taken`, `too_many_watches` and `too_many_bytes`.
- A bit field is broken unless its whole word is in valid memory.
- A collection's count may be a bit field or an array of one, such as `u8:0-3` or `u8[1]`, since each is one unsigned number.
- A list row's pointer is the one that leads to it. If only its pointer to the next object is outside valid memory, the row is read as usual, and the list ends `broken`.
- An object's own address needn't be in valid memory, so long as its fields are.
- A collection's fields may overlap, repeat and come in any order. Each counts all of its words' bytes towards the 64 KiB.
- While it waits for a tool, a collection's `broken NAME` counts as a plain watch's does: 128 bytes in a frame, and nothing beyond the message's 128 in a reply.
- A client is dropped after 60 s of silence before the end of its first line, and so is a tool partway through any line. Between lines, a tool may be silent for ever.
- A tool that reads nothing for 60 s while the hub is waiting to write to it is disconnected, with no last message and perhaps partway through a line. So may one that reads under about 6 KB a second, or 20 KB with a receive buffer of several MiB, since the system reports progress in large steps.
- A tool that has stalled or read slowly for a while has to keep up for 0.2 s before the hub holds frames back for it again.
- On a system that doesn't report a socket's unsent bytes, such as gVisor, a stalled tool takes 3.2 s to be found out.
- The hub has room for one connection of any kind for each 2 MiB of its memory limit, and for at least 128, if it may open that many files.
- A tool that shuts down its sending side gets its replies and is then disconnected.
- After `error too_slow`, `bad_command` or `too_long`, a tool's place is free and the hub sends nothing more. The tool has 5 minutes to read that far, and whatever it sends meanwhile is ignored. It may have less if the hub runs out of connections. The 5 minutes begin once the error has fitted in its socket, and until then the 60 s for a tool that reads nothing still apply.
