# Notes

## Rules that must always hold
1. Puppets on one rail never overlap, and none hangs past the end of its rail. Two overlap when they share any stretch of a rail, even if one hangs above the other.
2. A move changes only the puppet that I picked, and a move that's refused changes nothing.
3. A shadow is its puppet, enlarged and shifted by its rail's whole numbers. Nearer the lamps, it's larger and shifts farther.
4. I win exactly when both lamps' outlines match their targets square for square, whichever arrangement does it.
5. A square is marked missing or stray only if it is, and every wrong square is marked, with or without colors.
6. Every puzzle can be won with the keys, a generated one of either series from any position, and none is already won when it starts.
7. The first ordinary puzzle is a quarrel by the first lamp, and an embrace by the second.
8. While any puzzle is under way, no single key but Ctrl-C ends the program without asking. A puzzle is under way if it isn't won and its arrangement differs from its first one, whether it's on the screen or was left by n, p or s.
9. Being asked and saying no changes no puzzle, and loses nothing that I could undo.
10. In every hard puzzle, neither lamp's target alone settles the puzzle. For each lamp, some legal arrangement matches its target exactly and fails the other's.
11. Nothing that I do in one puzzle changes another, in either series, and switching loses nothing.
12. Whenever the screen says that a puppet has been hung, or is already in place, it hangs exactly as in the answer.
13. One u takes back whatever one a changed, and all that I could undo before, I still can.
14. When other puppets are in the way, a moves nothing, names exactly those in the sidebar's order, and tells me to move them aside with the arrows, as in "Move the woman, man and bolt aside with ←→↑↓ to hang the tree." That's shown whole in 80 by 24, with or without colors and under a title of two lines, and pushes nothing else off the screen.
15. A paste changes nothing, in any puzzle or on the screen, so it takes away neither a notice nor the question before quitting.

## Other rules
Puppets and shadows
- A puppet can't be raised or lowered. Each hangs at a fixed height.
- The lamps stand on the floor, so shadows grow upward. Shadow that falls above the screen or beside it isn't judged.
- If two spots are equally close for a puppet that changes rails, it takes the one on the left.
- A flip counts even if the puppet looks the same both ways. It puts a puzzle under way, and the puppet is only in place with the answer's flip.
- A restart that changes nothing leaves nothing new to undo.

The key a
- It works in any puzzle, as often as I like, and doesn't lock the puppet. It uses the answer, even where another arrangement would win too.
- The screen then says by name that it has hung the puppet, or that the puppet is already in place. If the move wins, it shows Bravo instead. In a won puzzle, a is refused like any move, wherever the puppet hangs.

The puzzles
- Ordinary 2 and 3 have three puppets, 4 to 6 have four, 7 to 9 have five, and the rest have six. Hard 1 to 3 have four, 4 to 6 have five, and the rest have six, from the same props.
- The woman, the man and the bolt start flipped from their drawings, and every generated puzzle starts with none flipped.
- Any puzzle can be opened without winning the one before. It opens with the first puppet picked, the first lamp lit, and both shadow and target shown.
- `--puzzle` and `--hard` each take a number from 1 to 9223372036854775807. A bad or missing number, or both options together, is refused with a message and status 2, before the screen is touched.

The sidebar
- A puzzle's number is always shown in full. From 13 digits on, it takes the place of the word "Puzzle". The word "Hard" always stays, and from 15 digits on, the number goes on the line below it.
- Under a title of two lines, the line that explains the lighter shadow gives way to the question before quitting, while that's up.
- Winning the quarrel and the embrace mentions s as well as n.
- Even a key that does nothing else takes a notice away. A notice and the question before quitting both outlast a resize, and a won puzzle's lamps taking turns.

Quitting, and small windows
- Quitting with q or y ends with status 0.
- Ctrl-C and signals end the program at once, even while it's asking. But if the terminal has stopped reading, a signal takes about 12 seconds.
- In a window that's too small, the keys do nothing but quit, ask and reply, so a notice is still there afterward. It shows as much of the question as fits.
