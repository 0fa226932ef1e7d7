# Two Lamps, One Screen
A shadow puzzle for the terminal. Flat puppets hang on three rails behind a cotton screen, lit by either of two lamps. Slide them, flip them and move them between rails until one arrangement casts both target scenes. The first puzzle is a quarrel by one lamp and an embrace by the other. The rest are generated. A puzzle's *answer* is the arrangement that its targets were made from.

    stet build
    tmp/main               # starts with the quarrel
    tmp/main --puzzle 12   # starts at a later puzzle
    tmp/main --hard 3      # starts in the hard series

There are two series, each numbered from 1. In a generated *ordinary* puzzle, every puppet shows by both lamps. In a *hard* one, each lamp hides a puppet in the others' shadows, so neither scene is enough.

It needs a window of at least 80 by 24, and looks best with 256 colors.

## Playing
**Blue** is shadow that's missing, **red** is stray shadow, and **black** is right. The puppet that you've picked is lighter: gray where it's right, and orange where it strays, or magenta with 16 colors. The sidebar shows both. Only the outline is judged, so any arrangement that matches both targets wins.

A terminal's cell holds two squares, one above the other. Without colors, as with `NO_COLOR=1`, the picked puppet isn't lighter, and each pair of squares has its own glyph. Dots are missing shadow, and a cross or a stroke is stray shadow, each in its own half of the cell. If the other half is right shadow, the dots are denser, and the cross is upright. The dots are Braille patterns, so the terminal's font needs those.

| Upper square | Over lit | Over right shadow | Over missing | Over stray |
|-|-|-|-|-|
| lit | blank | `▄` | `⢄` | `ₓ` |
| right shadow | `▀` | `█` | `⣤` | `₊` |
| missing | `⠑` | `⠛` | `░` | `¡` |
| stray | `ˣ` | `⁺` | `!` | `x` |

Below the screen are the rails, seen from above, and the lamps. Each puppet is a bar there, `[ 4 ]`, or `< 4 >` if it's flipped. The first lamp pushes shadows to the right, and the second to the left.

| Rail | Enlarges a shadow | Each lamp shifts it by |
|-|-|-|
| far from the lamps | ×1 | 1 square |
| middle | ×2 | 7 squares |
| near the lamps | ×3 | 13 squares |

| Key | What it does |
|-|-|
| Tab, Shift-Tab, or a puppet's number | Picks a puppet |
| ← → | Slides it. With Shift, or as `,` and `.`, five times |
| ↑ ↓ | Moves it a rail toward the screen, or toward the lamps |
| f | Flips it |
| Space | Lights the other lamp |
| v | Shows the target alone, your shadow alone, or both |
| h | Names the picked puppet's rail in the answer. In a hard puzzle, it also says which lamp hides it, if one does |
| a | Hangs the picked puppet as it hangs in the answer, as one move. If other puppets are in the way, it moves nothing, and names them. Pick each of those and move it aside with the arrows, then try again |
| u, r | Undoes a move, or restarts the puzzle |
| n, p | Turns to the next puzzle, or the one before, in this series |
| s | Switches to the other series, where you last were in it |
| q | Quits, but asks first if any puzzle is under way |
| Ctrl-C | Quits without asking |

A puzzle is under way if it isn't won and its arrangement differs from its first one, even if you've turned to another. Nothing is saved, so q says how many you'd lose. Then y quits, another q leaves the question up, and any other key just takes it away.

A restarted puzzle isn't under way, though u could still bring its work back. So r and then q quits at once, if no other puzzle is under way.

A hint or a refusal stays until the next key. A paste isn't a key, and changes nothing, so long as the terminal marks it as a paste.

Keys such as the arrows arrive as escape sequences. If one stalls just after its start for more than about 50 ms, as for 80 ms on a bad connection, the rest is read as plain keys, since that can't be told from typing. Shift-← then picks puppet 2, for instance. If a paste's mark stalls like that, its start counts as a key, but the pasted text is still ignored.

## What's proved
These rules are proved of the game's actions. Which key does which action, and what's then drawn or written on the screen, are only tested.

Moving
- Puppets on one rail never overlap, and none hangs past a rail's end.
- One puppet is always picked. A move changes only that puppet, a refused move changes nothing, and no puppet is ever lost.
- A slide goes to the next spot where the puppet fits. A long slide goes five such spots, or as many as there are. A flip mirrors the puppet in place.
- A change of rail goes to the first rail that way with room. There it takes the free spot that least moves the point midway between the puppet's two shadows.
- A move is refused exactly when the puzzle is won, or there's no room that way.

Shadows and winning
- Each solid square of a puppet casts a block of shadow, enlarged and shifted by its rail's numbers, and nothing else is dark. Nearer the lamps, both numbers are larger.
- The targets are the shadows of the answer, which is a legal arrangement.
- You win exactly when both outlines match their targets on every square, so that none is missing or stray.
- Each lamp's counts are the numbers of its missing and stray squares. Its scene is matched exactly when both are zero, and you win exactly when both scenes are matched.
- With or without colors, changing the mark of either square in a cell changes the cell's glyph or colors.
- Every generated puzzle, ordinary or hard, can be won from any position by picking and moving puppets. The proof is a player that knows the answer, in src/solver.stet.
- A generated puzzle has as many puppets as its number calls for, and its answer uses all three rails.

Help
- The key h gives the picked puppet's rail in the answer. In a hard puzzle, it also names a lamp that hides the puppet there, if one does. Otherwise it names no lamp.
- The key a gives the picked puppet the answer's rail, spot and flip. It moves nothing if the puzzle is won. Nor does it if other puppets are in the way, and then it lists exactly those. It never changes the pick, the lamp or the view.
- Whenever the game says that the picked puppet has been hung, or is already in place, it hangs exactly as in the answer.

Keeping your work
- Undo brings back the arrangement from before the last move or restart. A restart brings back the first one.
- One undo takes back whatever the key a changed, and all that you could undo before, you still can. If it moved nothing, there's nothing new to undo.
- You lose no arrangement, and nothing that you could undo, by picking, changing the lamp or the view, asking for a hint, turning to another puzzle or switching series. Nothing that you do in one puzzle changes another.
- Turning stays within a series. Switching opens the other one where you last were in it, or at its puzzle 1 the first time.
- Trying to quit asks first exactly when some puzzle is under way. Being asked and saying no changes no puzzle, and loses nothing that you could undo.

The program isn't proved free of panics, which are internal errors that cut an action short. These rules hold for every action that finishes. The player in src/solver.stet is proved to finish without one.

## What's checked each time a puzzle is made
It's proved that no puzzle is given out without passing these checks.
- The answer has the same puppets as the start, and the puzzle doesn't start solved.
- In a hard answer, each lamp hides a puppet: its whole shadow falls on the screen, and others shade every square of it.
- Neither scene of a hard puzzle is enough. For each lamp, some legal arrangement of its puppets matches that target exactly and fails the other.

The generators are also proved to make the checks below. That these measure shadows rightly is only tested, by measuring hard 1 to 100 and a sample of other answers another way.
- In a generated answer, every puppet casts at least two thirds of its shadow alone by one lamp.
- In an ordinary one, it also casts at least a fifth alone by the other lamp. All the puppets but two at most have a third or more of their shadow merged with others' by some lamp.

## What's only tested
- That the first puzzle can be won. A test plays it by its keys.
- That the generators find a puzzle. They try until one passes the checks, and aren't proved to end. test/run.stet gives each of hard 1 to 100 a quarter of a second to open.
- That a puzzle's two targets differ from each other, and that no two of hard 1 to 100 share one.
- That a number still gives the puzzle that it always has. Ordinary 1 to 40, hard 1 to 100 and two much later ones of each are recorded in src/series.tests.
- The rails' lengths, and the numbers in the table above. The proofs take them from the code.
- Reading the puppets' drawings, and the pictures of the quarrel and the embrace.
- What each key and option does, that a notice lasts until the next key, and that the lamps take turns after a win.
- That a paste changes nothing.
- That a's refusal shows the names of the puppets in the way, whole and in order, and says to use the arrows. Also that doing as it says wins the puzzle.
- The number of puzzles in the question before quitting, which keys reply to it, and that no other key ends the program.
- The rest of what's drawn: which colors and glyphs the marks have, that each cell is drawn from its own two squares, the picked puppet's lighter shadow, the rails and their bars, and the words of the scores, the hints, the notices and the sidebar. Also that it all fits the window.
