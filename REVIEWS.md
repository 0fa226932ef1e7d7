# Reviews

## 2027-01-07, at 93be402 (after the key a)
No bug found.

### What I tried
All in the built program, on a terminal, except where it says otherwise.
- About 48,000 random keys in 60 sessions, in both series, with 256 colors, 16 and none. After each key I compared the squares, counts, bars, notices and the question before quitting with a model written apart from the code, in Python. They never differed.
- The answers of ordinary and hard 1 to 300, taken with `stet eval` and measured by that model. Each generated one uses all three rails, and shows, tangles or hides its puppets as NOTES.md says. In each hard one, neither scene is enough. No target repeats within a series.
- Most of the ticket's cases, a twice, and a with undo, restart, a win and the question.
- Every single byte as a key, and some escape sequences and pastes, with a puzzle under way and with the question up. Only Ctrl-C, and y after the question, ended the program.
- Windows from 0 by 0 to 500 by 200, Ctrl-Z and `fg`, four signals, pipes in place of a terminal, eight settings of TERM and the like, bad options, and the largest puzzle number in both series.
- The generators, which aren't proved to end: 3,600 puzzles opened in a row, the slowest in 54 ms.
- 50,000 moves in one puzzle. A key slowed from about 1.4 ms to 4.4 ms, and memory reached 21 MB.

### For the owner to decide
- **Should a clear its own way?** This is the open question in NOTES.md, and it comes up well beyond the quarrel. The ticket says that a works in every puzzle, but it's refused while another puppet hangs across the answer's place. At the start of 592 of those 600 puzzles, it's refused for at least one puppet. In 100 of them (41 ordinary, 59 hard), a alone can't win, because puppets are in each other's way. With `--hard 3`, `a` says "To hang the giraffe, first move the palm.", and `3 a` says "To hang the palm, first move the giraffe." The player has to move one aside by hand. Nothing is lost, and the words are true.

### Seen, and harmless
- A paste clears a's notice, though the ticket keeps it "until the next key".
