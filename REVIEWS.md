# Reviews

## 2027-01-07, after "Several moves on one line"
No bug found.

### What was tried
- About 77,000 random lines in the twelve villages, against a separate model of the rules with its
  own solver. They mixed single and joined moves, words cut short, refused lines, undo, hints,
  travel, and killing the program and starting again. Every square, par, hint, "Hopeless" notice,
  vessel's notice and journal matched, through about 3,000 wins.
- Odd lines: stray commas, tabs, CR LF, a byte order mark, NUL, "into" and "to" out of place, odd
  numbers, other commands among moves, moves after the win, and the game's output piped into itself.
- Journals that were cut at every byte, doubled, reordered, edited or given as standard input, and
  ones reached through a link, a dangling link or a loop of links. Also odd file names, a save that
  can't be written, and a folder that's moved during play.
- A search for the slowest line of up to some 1,600 moves in villages 10 and 12. The worst took
  0.5 s.

### For the owner to decide
1. **A journal that's replaced during play is overwritten without a word.** Start
   `--journal j 2`, copy a backup that has a `best 1` line over `j`, and type `f t`. The journal now
   has only `at 2` and `game 2: fill thimble`. Should the game stop instead, if the file has changed
   under it?
2. **Deleting FILE.lock during play lets a second run in, and a win can then be lost.** Start
   `--journal j 2`, delete `j.lock`, win village 1 in a second run on `j`, and type `f t` in the
   first. The win is gone, though it had its reply (rule 14). README.md says that the lock file "does
   no harm", and doesn't say to leave it alone.
3. **A journal may not be shareable between accounts.** FILE.lock is made with mode 0600 and stays,
   so going by `stet doc io.lock`, any other user is refused from then on, even one who may write the
   journal. NOTES.md says that it "blocks nobody". The mode was seen, but not the refusal, since this
   review had only one account.
4. **A hard link isn't "in use".** A second run through one is let in, and the two names become
   separate journals at the first save. Nothing is lost.
5. **A huge line in a hopeless game is slow.** In village 2, `f t` followed by `, p t j, p j t`
   50,000 times takes 30 s. At 30,000 moves it takes 0.9 s, and at 10,000, 0.1 s. No player is
   likely to type that.

## 2027-01-07, a second review of the same code
No bug found. The five points above are still open, and weren't tried again.

### What was tried
- Every allowed move from every position that can still be won, in all twelve villages, and from
  every hopeless one too in villages 1 to 9. That's about 440,000 moves, against a new model. Each
  move's story, notices and square, each "Hopeless" count, hint and score against par matched. No
  line of those replies was over 77 columns, and the slowest took 0.2 s.
- 24,000 random lines with no comma, against the program as it was before the ticket. The replies and
  journals were the same, apart from the line in `help`. Commas and "the" added at either end of
  each line changed no reply.
- 300 journals with a win and up to 50 wandering pours in every village. The start took 0.25 s at
  worst. Undoing back through a restored game and playing on gave the same replies as a game that
  was never stopped. A journal of a million moves loads in under a second.
- The built program, with a kill or an error injected at each use of 16 system calls in a short
  sitting (about 350 runs). Also a file size limit, too few descriptors, and eight runs started at
  once on a missing journal, 100 times. No change that had a reply was lost. When a save and putting
  the old journal back both fail, the message says so, as NOTES.md promises.
- A real terminal, with Ctrl-C, Ctrl-D in mid-line, stop and continue, a hangup and long pastes. Also
  closed or full standard streams, odd arguments, paths with `.` and `..` through linked folders,
  and a FILE.lock that's a folder, a link or a pipe.

### For the owner to decide
6. **`r` wipes the game in hand, and nothing brings it back.** With `--journal j 2`, type `f j`,
   `p j t`, `r` and `undo`. The answer is "You haven't poured anything yet.", and the route is gone
   from the journal too. Scores are kept. That's what `restart` is for, but `r` is next to `e`, `f`
   and `t` on the keyboard, and the game may be several evenings old. Should it need more letters,
   or be something that `undo` can take back?
7. **A paste of over 4,095 bytes into a terminal can be made in part, without a word.** In village 2,
   paste `f t` followed by `, pour thimble into jug, pour jug into thimble` 100 times. Of the 201
   moves, 179 are made and saved. Linux's terminal drops the rest before the game sees it, and the
   last word, "thimb", passes as cut short. A cut elsewhere refuses the line, blaming a move that was
   right as pasted. Through a pipe all 201 are made. It takes a route of about 180 moves, and the
   longest par is 18, so a sentence in README.md may be enough.
8. **If the output can't be written, the game plays on unseen.** Pipe `f j` and `p j t`, a line
   each, into `--journal j 2 > /dev/full`. Both moves are saved, and only when the input ends does
   the program stop, with "The program couldn't write its standard output." and exit status 101.
   Nothing is lost, but neither README.md nor NOTES.md says what should happen.

## Since those reviews
The ticket "A lost win, a wiped game and two misleading replies" settled points 1, 2, 5, 6 and 7.
Points 3, 4 and 8 are still open.
