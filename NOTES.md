# Notes

## Open questions about the spec
- **Can a puppet be raised or lowered?** The spec lists sliding, flipping and changing rails, so it can't. Each hangs at a fixed height.
- **When do two puppets overlap?** Here, when they share any stretch of a rail, even if one hangs above the other. That's the stricter reading, and it can be seen on the plan of the rails.
- **Are both scenes seen at once?** There's one screen, so it shows one lamp's scene at a time. The counts of wrong squares are shown for both.

## Rules that must always hold
1. Puppets on one rail never overlap, and none hangs past the end of its rail.
2. A move changes only the puppet that I picked, and a move that's refused changes nothing.
3. A shadow is its puppet, enlarged and shifted by its rail's whole numbers. Nearer the lamps, it's larger and shifts farther.
4. I win exactly when both lamps' outlines match their targets square for square, whichever arrangement does it.
5. A square is marked missing or stray only if it is, and every wrong square is marked.
6. Every puzzle can be won with the keys, and none is already won when it starts.
7. The first puzzle is a quarrel by the first lamp, and an embrace by the second.
