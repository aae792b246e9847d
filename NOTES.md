# Notes

## Rules that must always hold
1. I only see values as they stood at the end of a frame, and never half of one.
2. Every value that I'm sent is what a fresh walk of my pointer chain would find, however the game has moved its objects or switched its banks.
3. I never miss a change without being told, and no line tells me what I already have. So if I apply each line about a collection, I have exactly the rows that a fresh walk finds at that frame's end.
4. When my chain leaves valid memory I'm told once that it's broken, and then nothing until it recovers.
5. Another tool can't touch my watches, and one that stalls holds up neither me nor the game, beyond the 0.2 s that it takes to find out. A tool that's found out before it has 4 MiB waiting delays nobody.
6. Nothing that a game or a tool sends can crash the hub, run it out of memory or stop it from serving the tools that it has let in. However corrupt the game's pointers or counts are, I get at most MAX rows, and a list never visits an address twice.
7. However long my game is paused, and wherever in a line, my tools get just what they'd have got without the pause.
8. Only one emulator writes to the console at a time, and a new one never costs my tools a frame that the old one finished.
9. When I name a bank, I get that bank's bytes and never another's, whatever the windows show, so a bank switch alone never changes what I read.
10. The memory that my watches take doesn't grow with their history.
11. If I take everything as soon as it's sent, I get every frame.

## Other rules

### The emulator
- Frame numbers are the emulator's own. They may repeat or go back, as after a rewind.
- Bytes that are written outside valid memory are lost without an error, as on the hardware. So a write to an empty window reaches no bank, even one that a watch names.
- If one write reaches the same byte of a bank through two windows, the later byte stays.
- An emulator's line that's malformed or out of range, such as a write that runs past 0xFFFF, gets `error bad_command` and closes its connection.
- When the emulator leaves, its unfinished frame is dropped.
- An emulator that hangs up while its `publish` is waiting may still be let in, since it looks like one that has only shut down its sending side. Its lines then count, and it leaves.
- If the hub is told to shut down, a waiting `publish` gets `error busy` early.

### Watches and collections
- Until the first frame ends there's no valid memory, so a watch that's added then starts out broken, even if it names a bank.
- A frame's changes come in the byte order of their names, and an array is sent whole if any item changed.
- A watch that could be refused for several reasons gets the first of `name_taken`, `too_many_watches` and `too_many_bytes`.
- A bit field is broken unless its whole word is in valid memory.
- A collection's count may be a bit field or an array of one, such as `u8:0-3` or `u8[1]`, since each is one unsigned number.
- A list row's pointer is the one that leads to it. If only its pointer to the next object is outside valid memory, the row is read as usual, and the list ends `broken`.
- An object's own address needn't be in valid memory, so long as its fields are.
- A collection's fields may overlap, repeat and come in any order. Each counts all of its words' bytes towards the 64 KiB.

### Tools that fall behind
- A tool that has stalled or read slowly for a while has to keep up for 0.2 s before the hub holds frames back for it again.
- On a system that doesn't report a socket's unsent bytes, such as gVisor, a stalled tool takes 3.2 s to be found out, and not the 0.2 s of rule 5.
- A tool that reads nothing for 60 s while the hub is waiting to write to it is disconnected, with no last message and perhaps partway through a line. So may one that reads under about 6 KB a second, or 20 KB with a receive buffer of several MiB, since the system reports progress in large steps.

### Connections
- The hub has room for one connection of any kind, including a waiting `publish`, for each 2 MiB of its memory limit, and for at least 128, if it may open that many files.
- A client is dropped after 60 s of silence before the end of its first line, and so is a tool partway through any line. Between lines, a tool may be silent for ever.
- A tool that shuts down its sending side gets its replies and is then disconnected. A last line with no ending is ignored.
- After `error too_slow`, `bad_command` or `too_long`, a tool's place is free and the hub sends nothing more. The tool has 5 minutes to read that far, and whatever it sends meanwhile is ignored. It may have less if the hub runs out of connections. The 5 minutes begin once the error has fitted in its socket, and until then the 60 s for a tool that reads nothing still apply.
