# Reviews

## 2027-01-07, after "Several moves on one line"
No bug found.

### What was tried
- About 77,000 random lines in the twelve villages, against a separate model of the rules with its
  own solver. They mixed single and joined moves, words cut short, refused lines, undo, hints,
  travel, and killing the program and starting again. Every square, par, hint, "Hopeless" notice,
  vessel's notice and journal matched, through about 3,000 wins.
- Odd lines: stray commas, tabs, CR LF, a byte order mark, NUL, "into" and "to" out of place, odd
  numbers, other commands among moves, moves after the win, and the game's output piped into itself.
- Journals that were cut at every byte, doubled, reordered, edited or given as standard input, and
  ones reached through a link, a dangling link or a loop of links. Also odd file names, a save that
  can't be written, and a folder that's moved during play.
- A search for the slowest line of up to some 1,600 moves in villages 10 and 12. The worst took
  0.5 s.

### For the owner to decide
1. **A journal that's replaced during play is overwritten without a word.** Start
   `--journal j 2`, copy a backup that has a `best 1` line over `j`, and type `f t`. The journal now
   has only `at 2` and `game 2: fill thimble`. Should the game stop instead, if the file has changed
   under it?
2. **Deleting FILE.lock during play lets a second run in, and a win can then be lost.** Start
   `--journal j 2`, delete `j.lock`, win village 1 in a second run on `j`, and type `f t` in the
   first. The win is gone, though it had its reply (rule 14). README.md says that the lock file "does
   no harm", and doesn't say to leave it alone.
3. **A journal may not be shareable between accounts.** FILE.lock is made with mode 0600 and stays,
   so going by `stet doc io.lock`, any other user is refused from then on, even one who may write the
   journal. NOTES.md says that it "blocks nobody". The mode was seen, but not the refusal, since this
   review had only one account.
4. **A hard link isn't "in use".** A second run through one is let in, and the two names become
   separate journals at the first save. Nothing is lost.
5. **A huge line in a hopeless game is slow.** In village 2, `f t` followed by `, p t j, p j t`
   50,000 times takes 30 s. At 30,000 moves it takes 0.9 s, and at 10,000, 0.1 s. No player is
   likely to type that.
