# Two Lamps, One Screen
This is a shadow puzzle that you play in a terminal. Flat puppets hang on three rails behind a cotton screen, and either of two lamps can light them. Each lamp has a target, which is the scene that it should cast. You slide the puppets, flip them and move them between rails, until one arrangement casts both scenes. In the first puzzle, one lamp has to show a quarrel, and the other an embrace.

## Building it, and winning a first puzzle
You need Stet to build the game, and a window of at least 80 by 24 to play it. It looks best with 256 colors. These commands build it and open puzzle 2, which has just three puppets.

    stet build
    tmp/main --puzzle 2

1. Press `↓ ↓ → →`. That takes the rabbit to the rail nearest the lamps, and slides it into place.
2. Press `2 . . → → →`. That picks the dancer, and slides it to the right.
3. Press `3 ↓ , , , → f`. That picks the dog, takes it to the middle rail, slides it and flips it.

The screen then says "Bravo! Both scenes are right. Press n for the next puzzle." The lamps take turns every two seconds, to show you both scenes. Press q to quit.

With no options, `tmp/main` starts with the quarrel. `tmp/main --hard 3` starts at puzzle 3 of the hard series.

## The keys
| Key | What it does |
|-|-|
| Tab, Shift-Tab, or a puppet's number | Picks a puppet. |
| ← → | Slides the picked puppet, hopping over any neighbors. With Shift, or as `,` and `.`, it slides five times. |
| ↑ ↓ | Moves it a rail toward the screen, or toward the lamps. It passes over a rail that has no room. |
| f | Flips it. |
| Space | Lights the other lamp. |
| v | Shows the target alone, your shadow alone, or both. |
| h | Gives a hint, which names the picked puppet's rail in the answer. In a hard puzzle, it also says which lamp hides the puppet, if one does. |
| a | Hangs the picked puppet as it hangs in the answer, as one move. |
| u | Undoes a move or a restart. |
| r | Restarts the puzzle. |
| n, p | Turns to the next puzzle, or the one before, in this series. |
| s | Switches to the other series, where you last were in it. |
| q | Quits, but asks first if any puzzle is under way. |
| Ctrl-C | Quits without asking. |

A puzzle's *answer* is the arrangement that its targets were made from. Only the outline is judged, so any arrangement that matches both targets wins too. Once you've won, the puzzle takes no more moves until you undo or restart.

If other puppets are in the way, a moves nothing, and names them. Pick each of those and move it aside with the arrows, and then try again.

## Reading the screen
The picture shows one lamp's scene at a time. **Blue** is shadow that's missing, **red** is stray shadow, and **black** is right. The shadow of the puppet that you've picked is lighter, as the sidebar says. It's gray where it's right, and where it strays it's orange, or magenta with 16 colors.

Below the picture are the rails, seen from above, and the lamps, each with its counts of missing and stray squares. Each puppet is a bar there, such as `[ 4 ]`, or `< 4 >` if it's flipped. The first lamp pushes shadows to the right, and the second to the left. Nearer the lamps, a shadow is larger and is pushed farther, so it jumps sideways when its puppet changes rails.

| Rail | Enlarges a shadow | Each lamp shifts it by |
|-|-|-|
| far from the lamps | ×1 | 1 square |
| middle | ×2 | 7 squares |
| near the lamps | ×3 | 13 squares |

The sidebar lists the puppets and the keys, and says how things stand. A *notice* there, such as a hint or a refusal, stays until the next key.

## The two series
There are two series of puzzles, each numbered from 1, and a number always gives the same puzzle. All but the quarrel are generated. In a generated *ordinary* puzzle, every puppet shows by both lamps. In a *hard* one, each lamp hides a puppet in the others' shadows, so neither scene is enough.

## Quitting
Each puzzle is kept as you left it until the program ends, but nothing is saved. A puzzle is *under way* if it isn't won and its arrangement differs from its first one, even if you've turned to another. If any is, q says how many you'd lose. Then y quits, another q leaves the question up, and any other key just takes it away.

A restarted puzzle isn't under way, though u could still bring its work back. So r and then q quits at once, if no other puzzle is under way.

## Playing without colors
A terminal's cell holds two squares, one above the other. Without colors, as with `NO_COLOR=1`, the picked puppet isn't lighter, and each pair of squares has its own glyph. Dots are missing shadow, and a cross or a stroke is stray shadow, each in its own half of the cell. If the other half is right shadow, the dots are denser, and the cross is upright. The dots are Braille patterns, so the terminal's font needs those.

| Upper square | Over lit | Over right shadow | Over missing | Over stray |
|-|-|-|-|-|
| lit | blank | `▄` | `⢄` | `ₓ` |
| right shadow | `▀` | `█` | `⣤` | `₊` |
| missing | `⠑` | `⠛` | `░` | `¡` |
| stray | `ˣ` | `⁺` | `!` | `x` |

## Pastes and slow connections
A paste isn't a key, and changes nothing, so long as the terminal marks it as a paste.

Keys such as the arrows arrive as escape sequences. If one stalls just after its start for more than about 50 ms, as for 80 ms on a bad connection, the rest is read as plain keys, since that can't be told from typing. Shift-← then picks puppet 2, for instance. If a paste's mark stalls like that, its start counts as a key, but the pasted text is still ignored.

## What's proved
A rule that's proved holds for every input, where a test only tries some. These rules are proved of the game's actions. Which key does which action, and what's then drawn or written on the screen, are only tested.

Moving
- Puppets on one rail never overlap, and none hangs past a rail's end.
- One puppet is always picked. A move changes only that puppet, a refused move changes nothing, and no puppet is ever lost.
- A slide goes to the next spot where the puppet fits. A long slide goes five such spots, or as many as there are. A flip mirrors the puppet in place.
- A change of rail goes to the first rail that way with room. There it takes the free spot that least moves the point midway between the puppet's two shadows.
- A move is refused exactly when the puzzle is won, or there's no room that way.

Shadows and winning
- Each solid square of a puppet casts a block of shadow, enlarged and shifted by its rail's numbers, and nothing else is dark. Nearer the lamps, both numbers are larger.
- The targets are the shadows of the answer, which is a legal arrangement.
- You win exactly when both outlines match their targets on every square, so that none is missing or stray.
- Each lamp's counts are the numbers of its missing and stray squares. Its scene is matched exactly when both are zero, and you win exactly when both scenes are matched.
- With or without colors, changing the mark of either square in a cell changes the cell's glyph or colors.
- Every generated puzzle, ordinary or hard, can be won from any position by picking and moving puppets. The proof is a player that knows the answer, in src/solver.stet.
- A generated puzzle has as many puppets as its number calls for, and its answer uses all three rails.

Help
- The key h gives the picked puppet's rail in the answer. In a hard puzzle, it also names a lamp that hides the puppet there, if one does. Otherwise it names no lamp.
- The key a gives the picked puppet the answer's rail, spot and flip. It moves nothing if the puzzle is won. Nor does it if other puppets are in the way, and then it lists exactly those. It never changes the pick, the lamp or the view.
- Whenever the game says that the picked puppet has been hung, or is already in place, it hangs exactly as in the answer.

Keeping your work
- Undo brings back the arrangement from before the last move or restart. A restart brings back the first one.
- One undo takes back whatever the key a changed, and all that you could undo before, you still can. If it moved nothing, there's nothing new to undo.
- You lose no arrangement, and nothing that you could undo, by picking, changing the lamp or the view, asking for a hint, turning to another puzzle or switching series. Nothing that you do in one puzzle changes another.
- Turning stays within a series. Switching opens the other one where you last were in it, or at its puzzle 1 the first time.
- Trying to quit asks first exactly when some puzzle is under way. Being asked and saying no changes no puzzle, and loses nothing that you could undo.

The program isn't proved free of panics, which are internal errors that cut an action short. These rules hold for every action that finishes. The player in src/solver.stet is proved to finish without one.

## What's checked each time a puzzle is made
It's proved that no puzzle is given out without passing these checks.
- The answer has the same puppets as the start, and the puzzle doesn't start solved.
- In a hard answer, each lamp hides a puppet: its whole shadow falls on the screen, and others shade every square of it.
- Neither scene of a hard puzzle is enough. For each lamp, some legal arrangement of its puppets matches that target exactly and fails the other.

The generators are also proved to make the checks below. That these measure shadows rightly is only tested, in src/answers.tests, by measuring hard 1 to 100 and a sample of other answers another way.
- In a generated answer, every puppet casts at least two thirds of its shadow alone, on the screen, by one lamp.
- In an ordinary one, it also casts at least a fifth alone by the other lamp. All the puppets but two at most have a third or more of their shadow merged with others' by some lamp.

## What's only tested
Tests check the things below, but no proof does. `stet prove` checks the proofs, and `stet test --scripts` runs the tests.
- That the first puzzle can be won. A test plays it by its keys, and another plays the example above.
- That the generators find a puzzle. They try until one passes the checks, and aren't proved to end. test/run.stet gives each of hard 1 to 100 a quarter of a second to open.
- That a puzzle's two targets differ from each other, and that no two of hard 1 to 100 share one.
- That a number still gives the puzzle that it always has. Ordinary 1 to 40, hard 1 to 100 and two much later ones of each are recorded in src/series.tests.
- The rails' lengths, and the numbers in the table of rails. The proofs take them from the code.
- Reading the puppets' drawings, and the pictures of the quarrel and the embrace.
- What each key and option does, that a notice lasts until the next key, and that the lamps take turns after a win.
- That a paste changes nothing.
- That a's refusal shows the names of the puppets in the way, whole and in order, and says to use the arrows. Also that doing as it says wins the puzzle.
- The number of puzzles in the question before quitting, which keys reply to it, and that no other key ends the program.
- The rest of what's drawn: which colors and glyphs the marks have, that each cell is drawn from its own two squares, the picked puppet's lighter shadow, the rails and their bars, and the words of the scores, the hints, the notices and the sidebar. Also that it all fits the window.
