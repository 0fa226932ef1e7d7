# Notes

## Rules that must always hold
1. Puppets on one rail never overlap, and none hangs past the end of its rail.
2. A move changes only the puppet that I picked, and a move that's refused changes nothing.
3. A shadow is its puppet, enlarged and shifted by its rail's whole numbers. Nearer the lamps, it's larger and shifts farther.
4. I win exactly when both lamps' outlines match their targets square for square, whichever arrangement does it.
5. A square is marked missing or stray only if it is, and every wrong square is marked, with or without colors.
6. Every puzzle can be won with the keys, a generated one of either series from any position, and none is already won when it starts.
7. The first ordinary puzzle is a quarrel by the first lamp, and an embrace by the second.
8. While any puzzle is under way, no single key but Ctrl-C ends the program without asking. A puzzle is under way if it isn't won and its arrangement differs from its first one, whether it's on the screen or was left by n, p or s.
9. Being asked and saying no changes no puzzle, and loses nothing that I could undo.
10. In every hard puzzle, neither lamp's target alone settles the puzzle. For each lamp, some legal arrangement matches its target exactly and fails the other's.
11. Nothing that I do in one puzzle changes another, in either series, and switching loses nothing.
12. Whenever the screen says that a puppet has been hung, or is already in place, it hangs exactly as in the answer.
13. One u takes back whatever one a changed, and all that I could undo before, I still can.
14. When other puppets are in the way, a moves nothing, names exactly those, and tells me to move them aside with the arrows.
15. A paste changes nothing, in any puzzle or on the screen.

## Other rules
- A puppet can't be raised or lowered. Each hangs at a fixed height.
- Two puppets overlap when they share any stretch of a rail, even if one hangs above the other.
- One scene shows at a time. The counts of wrong squares are shown for both.
- Without colors, the picked puppet's shadow needn't look different from the rest.
- A sliding puppet hops over its neighbors to the next spot where it fits.
- A puppet that changes rails takes the free spot that keeps the point midway between its two shadows closest to where it was, so by either lamp its shadow jumps sideways. It passes over a rail that has no room.
- The lamps stand on the floor, so shadows grow upward. Shadow that falls above the screen or beside it isn't judged.
- A puzzle that's won takes no more moves until it's undone or restarted, and its lamps take turns every two seconds.
- A restart can be undone.
- a is one move, in any puzzle and as often as I like. It uses the arrangement that h speaks of, even where another would win too. It doesn't lock the puppet, or change the pick, the lamp or the view.
- After a, the screen says by name that it has hung the puppet, until the next key. If the move wins, it shows Bravo instead.
- If the puppet already hangs as in the answer, a says so, and leaves nothing new to undo. Its flip has to be the answer's, even if it looks the same both ways. In a won puzzle, a is refused like any move, wherever the puppet hangs.
- Every refusal for puppets in the way names them in the sidebar's order, as in "Move the woman, man and bolt aside with ←→↑↓ to hang the tree." It's shown whole in 80 by 24, with or without colors and under a title of two lines, and pushes nothing else off the screen.
- A hint, a refusal or any other notice stays until the next key, even one that does nothing else. It outlasts a paste, and a won puzzle's lamps taking turns.
- There are two series, ordinary and hard, each numbered from 1. In each, a number always gives the same puzzle.
- Ordinary 2 and 3 have three puppets, 4 to 6 have four, 7 to 9 have five, and the rest have six. Hard 1 to 3 have four, 4 to 6 have five, and the rest have six, from the same props.
- A puzzle's number is always shown in full. From 13 digits on, it takes the place of the word "Puzzle". The word "Hard" always stays, and from 15 digits on, the number goes on the line below it.
- A generated answer uses all three rails, and each puppet casts at least two thirds of its shadow alone, on the screen, by one lamp.
- In a generated ordinary answer, each puppet also casts a fifth of its shadow alone by the other lamp. All but two at most have a third of their shadow merged with others' by some lamp.
- In a hard answer, each lamp hides at least one puppet: its whole shadow falls on the screen, and other puppets shade every square of it.
- No two of hard 1 to 100 have the same targets, and each opens within a quarter of a second.
- In a hard puzzle, a hint also says which lamp hides the puppet in the answer, if one does. An ordinary hint never does, even in the quarrel and the embrace.
- s switches to the other series, at the puzzle where I last was in it, or at its puzzle 1. n and p stay within their series.
- `--hard` takes the numbers that `--puzzle` takes. A bad number, or both options together, is refused with a message and status 2, before the screen is touched.
- Winning the quarrel and the embrace mentions s as well as n.
- A puppet's bar shows whether it's flipped from its drawing. The woman, the man and the bolt start flipped, and every generated puzzle starts with none flipped.
- With colors, the sidebar says that the lighter shadow is the picked puppet's. Under a title of two lines, that gives way to the question before quitting, while it's up.
- Any puzzle can be opened without winning the one before. Each is kept as it was left until the program ends, and nothing is saved. It opens with the first puppet picked, the first lamp lit, and both shadow and target shown.
- q quits at once if no puzzle is under way. Otherwise it asks, saying how many are, that they'll be lost, and that y quits.
- A flip changes the arrangement even if the puppet looks the same both ways, so it puts a puzzle under way.
- While the question is up, y quits with status 0, and q leaves it up. Any other key but Ctrl-C takes it away and does nothing else. Only a key answers it: it outlasts a resize, a paste, and a won puzzle's lamps taking turns.
- Ctrl-C and signals end the program at once, even while it's asking. But if the terminal has stopped reading, a signal takes about 12 seconds.
- In a window that's too small, the keys do nothing but quit, ask and answer. It shows as much of the question as fits.
