# Notes

## Open questions
- **Who may connect?** SPEC.md has no sign-in, so the hub listens only on the loopback address, and any program on that machine may publish or watch. Tools on other machines would need tokens.
- **What does the console look like?** SPEC.md leaves it to be invented, along with the protocol. README.md gives both.
- **What should a tool that can't keep up get?** Skipping frames could hide the one that a timer was waiting for, so such a tool is told and disconnected.

## Rules that must always hold
1. I only see values as they stood at the end of a frame, and never half of one.
2. Every value that I'm sent is what a fresh walk of my pointer chain would find, however the game has moved its objects or switched its banks.
3. I never miss a change without being told, and I'm not sent a value that hasn't changed.
4. When my chain leaves valid memory I'm told once that it's broken, and then nothing until it recovers.
5. Another tool can't touch my watches, and one that stalls holds up neither me nor the game.
6. Nothing that a game or a tool sends can crash the hub.
