# Reviews

## 2027-01-07, at 93be402 (after the key a)
No bug found.

### What I tried
All in the built program, on a terminal, except where it says otherwise.
- About 48,000 random keys in 60 sessions, in both series, with 256 colors, 16 and none. After each key I compared the squares, counts, bars, notices and the question before quitting with a model written apart from the code, in Python. They never differed.
- The answers of ordinary and hard 1 to 300, taken with `stet eval` and measured by that model. Each generated one uses all three rails, and shows, tangles or hides its puppets as NOTES.md says. In each hard one, neither scene is enough. No target repeats within a series.
- Most of the ticket's cases, a twice, and a with undo, restart, a win and the question.
- Every single byte as a key, and some escape sequences and pastes, with a puzzle under way and with the question up. Only Ctrl-C, and y after the question, ended the program.
- Windows from 0 by 0 to 500 by 200, Ctrl-Z and `fg`, four signals, pipes in place of a terminal, eight settings of TERM and the like, bad options, and the largest puzzle number in both series.
- The generators, which aren't proved to end: 3,600 puzzles opened in a row, the slowest in 54 ms.
- 50,000 moves in one puzzle. A key slowed from about 1.4 ms to 4.4 ms, and memory reached 21 MB.

### For the owner to decide
- **Should a clear its own way?** This is the open question in NOTES.md, and it comes up well beyond the quarrel. The ticket says that a works in every puzzle, but it's refused while another puppet hangs across the answer's place. At the start of 592 of those 600 puzzles, it's refused for at least one puppet. In 100 of them (41 ordinary, 59 hard), a alone can't win, because puppets are in each other's way. With `--hard 3`, `a` says "To hang the giraffe, first move the palm.", and `3 a` says "To hang the palm, first move the giraffe." The player has to move one aside by hand. Nothing is lost, and the words are true.

### Seen, and harmless
- A paste clears a's notice, though the ticket keeps it "until the next key".

## 2027-01-07, at 84537ae (a second look, where the first didn't)
No bug found.

### What I tried
All in the built program, on a terminal, except where it says otherwise.
- Getting stuck in the quarrel, which the proof of winning from any position leaves out. In a Python model of the moves, the answer can be reached from each of the 840 ways to order its puppets on the rails.
- All eight of the ticket's cases. Also a win that isn't the answer, with the heart flipped, and then a and u.
- The picture, as tmux shows it. The two targets look like a quarrel and an embrace. Over 2,000 random keys and 80 resizes, I compared the screen with a full repaint 80 times, and it never differed.
- Fast typing: 20 runs of 200 keys, sent one at a time, all at once, and cut at random bytes. Each run ended on the same screen all three ways.
- About 40 sequences that other terminals send, such as rxvt's and kitty's keys, mouse and focus reports, and replies to queries. None was taken for another key. A paste of 6 MB, full of q, y, r and u, changed nothing.
- The lamps' turns after a win, with a key held, a hint, an undo, another puzzle, the question, a small window and a stopped process. They came every two seconds, and only in a won puzzle.
- Closing the terminal during play, the question and a win, with SIGHUP ignored and not. The program ended each time.
- The longest texts. The question about 1,200 puzzles fits under a 19-digit hard title, and memory was then 8 MB. A refusal of a that names three puppets fits, and so does every other possible list of names, when wrapped in Python.
- 7,100 puzzles in each series, around 2^31, 2^32, 2^53, each power of ten from 10^11 to 10^18, and random numbers up to 2^62. Each opened and showed its whole number, the slowest in 93 ms.

### For the owner to decide
- **Should q ask after a restart that could still be undone?** With `--puzzle 2`, `a 2 a r q` quits at once, though u would have brought back the two hung puppets. That's what rule 8 in NOTES.md says, since a restarted puzzle isn't under way. But r doesn't ask either, so a slip onto r and then q loses that puzzle's work with no warning.

### Seen, and harmless
- If a key's escape sequence stalls for 80 ms just after its start, as it might on a bad connection, the rest is read as plain keys. Shift-← then picks puppet 2. A stall of 30 ms does no harm.
- If the terminal has stopped reading, SIGTERM takes about 12 seconds to end the program, though NOTES.md says "at once".
