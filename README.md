# Two Lamps, One Screen
A shadow puzzle for the terminal. Flat puppets hang on three rails behind a cotton screen, lit by either of two lamps. Slide them, flip them and move them between rails until one arrangement casts both target scenes. The first puzzle is a quarrel by one lamp and an embrace by the other. The rest are generated from hidden arrangements.

    stet build
    tmp/main               # starts with the quarrel
    tmp/main --puzzle 12   # starts at a later puzzle

It needs a window of at least 80 by 24, and looks best with 256 colors.

## Playing
**Blue** is shadow that's missing, **red** is stray shadow, and **black** is right. The puppet that you've picked is lighter: gray where it's right, and orange where it strays. Without colors, missing is `░`, stray is `x`, and a cell with both is `*`. Only the outline is judged, so any arrangement that matches both targets wins.

Below the screen are the rails, seen from above, and the lamps. The first lamp pushes shadows to the right, and the second to the left.

| Rail | Enlarges a shadow | Each lamp shifts it by |
|-|-|-|
| far from the lamps | ×1 | 1 square |
| middle | ×2 | 7 squares |
| near the lamps | ×3 | 13 squares |

| Key | What it does |
|-|-|
| Tab, Shift-Tab, or a puppet's number | Picks a puppet |
| ← → | Slides it. With Shift, or as `,` and `.`, five times |
| ↑ ↓ | Moves it a rail toward the screen, or toward the lamps |
| f | Flips it |
| Space | Lights the other lamp |
| v | Shows the target alone, your shadow alone, or both |
| h | Names the picked puppet's rail in the hidden arrangement |
| u, r | Undoes a move, or restarts the puzzle |
| n, p | Turns to the next puzzle, or the one before |
| q | Quits |

## What's proved
- Puppets on one rail never overlap, and none hangs past a rail's end.
- A move changes only the puppet that it's given, a refused move changes nothing, and no puppet is ever lost. Undo brings back the arrangement from before the last move.
- A slide goes to the next spot where the puppet fits. A slide or a change of rail is refused only if there's no room that way, or on that rail.
- Each solid square of a puppet casts a block of its rail's size, shifted by its rail's amount, and nothing else is dark. Nearer the lamps, both numbers are larger.
- An arrangement wins exactly when both outlines match the targets on every square, which is exactly when no square is missing or stray.
- The targets are the shadows of a legal arrangement. That it has the player's puppets, and that the puzzle doesn't start solved, is checked each time a puzzle is made.

## What's only tested
- That the keys can reach a win. The first puzzle is played by its keys, and a sample of generated ones by a player that knows the answer.
- That the generator finds a puzzle, in which every puppet shows by both lamps.
- Reading the puppets' drawings, and the pictures of the quarrel and the embrace.
- Which move each key makes, which rail and spot a puppet changes to, restarting, the counts of wrong squares, and all that's drawn.
