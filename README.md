# Two Lamps, One Screen
A shadow puzzle for the terminal. Flat puppets hang on three rails behind a cotton screen, lit by either of two lamps. Slide them, flip them and move them between rails until one arrangement casts both target scenes. The first puzzle is a quarrel by one lamp and an embrace by the other. The rest are generated from hidden arrangements.

    stet build
    tmp/main               # starts with the quarrel
    tmp/main --puzzle 12   # starts at a later puzzle
    tmp/main --hard 3      # starts in the hard series

There are two series, each numbered from 1. In a generated *ordinary* puzzle, every puppet shows by both lamps. In a *hard* one, each lamp hides a puppet in the others' shadows, so neither scene is enough.

It needs a window of at least 80 by 24, and looks best with 256 colors.

## Playing
**Blue** is shadow that's missing, **red** is stray shadow, and **black** is right. The puppet that you've picked is lighter: gray where it's right, and orange where it strays, or magenta with 16 colors. The sidebar shows both. Only the outline is judged, so any arrangement that matches both targets wins.

A terminal's cell holds two squares, one above the other. Without colors, as with `NO_COLOR=1`, the picked puppet isn't lighter, and each pair of squares has its own glyph. Dots are missing shadow, and a cross or a stroke is stray shadow, each in its own half of the cell. If the other half is right shadow, the dots are denser, and the cross is upright. The dots are Braille patterns, so the terminal's font needs those.

| Upper square | Over lit | Over right shadow | Over missing | Over stray |
|-|-|-|-|-|
| lit | blank | `▄` | `⢄` | `ₓ` |
| right shadow | `▀` | `█` | `⣤` | `₊` |
| missing | `⠑` | `⠛` | `░` | `¡` |
| stray | `ˣ` | `⁺` | `!` | `x` |

Below the screen are the rails, seen from above, and the lamps. Each puppet is a bar there, `[ 4 ]`, or `< 4 >` if it's flipped. The first lamp pushes shadows to the right, and the second to the left.

| Rail | Enlarges a shadow | Each lamp shifts it by |
|-|-|-|
| far from the lamps | ×1 | 1 square |
| middle | ×2 | 7 squares |
| near the lamps | ×3 | 13 squares |

| Key | What it does |
|-|-|
| Tab, Shift-Tab, or a puppet's number | Picks a puppet |
| ← → | Slides it. With Shift, or as `,` and `.`, five times |
| ↑ ↓ | Moves it a rail toward the screen, or toward the lamps |
| f | Flips it |
| Space | Lights the other lamp |
| v | Shows the target alone, your shadow alone, or both |
| h | Names the picked puppet's rail in the hidden arrangement. In a hard puzzle, it also says which lamp hides it, if one does |
| a | Hangs the picked puppet as it hangs in the hidden arrangement, as one move. If other puppets are in the way, it names them, and you have to move them first |
| u, r | Undoes a move, or restarts the puzzle |
| n, p | Turns to the next puzzle, or the one before, in this series |
| s | Switches to the other series, where you last were in it |
| q | Quits, but asks first if any puzzle is under way |
| Ctrl-C | Quits without asking |

A puzzle is under way if it isn't won and its arrangement differs from its first one, even if you've turned to another. Nothing is saved, so q says how many you'd lose. Then y quits, another q leaves the question up, and any other key just takes it away.

## What's proved
The proofs begin after a key has been turned into an action, and stop before anything is put on the screen.
- Puppets on one rail never overlap, and none hangs past a rail's end.
- The picked puppet always exists. A move changes only that puppet, a refused move changes nothing, and no puppet is ever lost.
- A slide goes to the next spot where the puppet fits, and a long one goes five such spots, or as many as there are. A change of rail goes to the first rail that way with room, at the spot that keeps the point midway between its two shadows closest. A flip mirrors the puppet in place.
- A move is refused exactly when the puzzle is won, or there's no room that way.
- Hanging a puppet with a gives it the hidden arrangement's rail, spot and flip, unless the puzzle is won or other puppets are in the way. Then nothing moves, and in the second case the notice lists exactly those puppets. The pick, the lamp and the view stay as they were.
- Whenever there's a notice that the picked puppet has been hung, or is already in place, it hangs exactly as in the hidden arrangement.
- One undo takes back whatever one a changed, and all that could be undone before still can be. An a that moves nothing leaves nothing new to undo.
- Undo brings back the arrangement from before the last move or restart. A restart brings back the first one.
- Picking, changing the lamp or the view, asking for a hint, turning to another puzzle and switching series lose no arrangement, and nothing that could be undone. Nothing that's done in one puzzle changes another, in either series.
- Turning stays within a series. Switching opens the other one where you last were in it, or at its puzzle 1 the first time.
- Trying to quit asks first exactly when some puzzle that's been opened is under way. Putting the question up and taking it away change no puzzle, and nothing that could be undone.
- Each solid square of a puppet casts a block of its rail's size, shifted by its rail's amount, and nothing else is dark. Nearer the lamps, both numbers are larger.
- The game is won exactly when both outlines match the targets on every square, which is exactly when no square is missing or stray.
- Each lamp's counts are the numbers of its missing and stray squares. A scene counts as matched exactly when it has none, and both do exactly when the game is won.
- With or without colors, two cells are given the same glyph and colors only if their upper squares have the same mark, and so do their lower ones.
- The targets are the shadows of a legal arrangement, and a hint gives the picked puppet's rail in it. A hint names a lamp exactly when the puzzle is hard and a lamp hides that puppet there, and the lamp that it names does.
- Every generated puzzle, ordinary or hard, can be won by picking and moving puppets, from its start or from any other position. The proof is a player that knows the answer, in src/solver.stet.
- A generated puzzle has as many puppets as its number calls for, and its answer uses all three rails.

The player in src/solver.stet is proved to finish without a panic. The other proofs are about calls that return, and the program as a whole isn't proved free of panics.

## What's checked each time a puzzle is made
It's proved that no puzzle is given out without passing these checks.
- The answer has the player's puppets, and the puzzle doesn't start solved.
- In a generated ordinary answer, every puppet shows by both lamps, and all but two at most are tangled with others. That this check measures shadows rightly is only tested, by measuring a sample of answers another way.
- In a hard answer, each lamp hides a puppet: its whole shadow falls on the screen, and others shade every square of it.
- Neither scene of a hard puzzle is enough. For each lamp, some legal arrangement of its puppets matches that target exactly and fails the other.
- In a hard answer, every puppet casts two thirds of its shadow alone by one lamp. That this check measures shadows rightly is only tested, by measuring hard 1 to 100 and a sample of later ones another way.

## What's only tested
- That the first puzzle can be won. A test plays it by its keys.
- That the generators find a puzzle. They try until one passes the checks, and aren't proved to end. test/run.stet gives each of hard 1 to 100 a quarter of a second to open.
- That a puzzle's two targets differ from each other, and that no two of hard 1 to 100 share one.
- That a number still gives the puzzle that it always has. Ordinary 1 to 40, hard 1 to 100 and two much later ones of each are recorded in src/series.tests.
- The rails' lengths, and the numbers in the table above. The proofs take them from the code.
- Reading the puppets' drawings, and the pictures of the quarrel and the embrace.
- What each key and option does, that a notice lasts until the next key, and that the lamps take turns after a win.
- The number of puzzles in the question before quitting, which keys answer it, and that no other key ends the program.
- The rest of what's drawn: which colors and glyphs the marks have, that each cell is drawn from its own two squares, the picked puppet's lighter shadow, the rails and their bars, and the words of the scores, the hints, the notices and the sidebar. Also that it all fits the window.
