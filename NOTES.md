# Notes

## Rules that must always hold
1. No cup of water appears or vanishes, even when a vessel grows.
2. A pour stops exactly when its source is empty or its receiver is full.
3. An enchanted vessel grows each time I fill it to the brim, and at no other time. An ordinary one
   never grows, and nothing ever shrinks.
4. A villager is served once, with exactly the amount that they asked for.
5. While there's still a way to win, I'm never told that the position is hopeless, or that a vessel
   has outgrown its usefulness.
6. Par can be made, and can't be beaten. A best score is the fewest pours in which I really won that
   village.
7. I'm told on the very move that a vessel becomes too big to brim, or that its size loses the game,
   whichever vessel it is. What I'm told is true. One that can never brim again never does. If
   shrinking is said to save the game, the size is one that the vessel really had, it would save the
   game, and putting back the overflow alone wouldn't.
8. Every line gets an answer. No search goes on forever.
9. A line leaves my game, scores and journal as they were if it's refused, isn't understood, only
   asks for something, or asks to travel and takes me to no other village.
10. Only `undo`, or `restart` in full, takes pours from an unwon game. What I do in one village never
    changes another's unwon game or score.
11. An accepted line of moves leaves the same position, pours to undo, score and journal as those
    moves typed one by one.
12. A refused line never tells me to walk on from a village where someone is waiting.
13. Stopping and starting again on a journal gives back the same village, scores, games and pours to
    undo. No change that I've had a reply to is lost, even if the program is killed.
14. No file can give me a position or a score that legal moves don't reach.
15. A run never saves over a change that something else made to the journal before I typed my line.

## Other rules
### Pouring
- Villagers may be served in any order. Once they all are, no more moves are taken.
- The spring is a source like any other. If it runs dry during a fill, the vessel keeps what it got.
- A vessel grows after the pour has stopped, so that pour doesn't run on into the new room. Topping
  it up afterward is another brimming.
- A move that would shift no water is refused, and isn't counted.
- Undo and restart turn back time, growth included, and cost nothing. Nor does a hint. A restart
  can't be undone.

### Notices
- A size's overflow is the water now in the vessel that wouldn't fit at that size. On the move that
  makes the position hopeless, an earlier size counts if the puzzle could be won at that size with
  its overflow put back in the spring, and couldn't be at the present size with the same overflow
  put back. The warning names the largest size that counts, and a third line gives its overflow, if
  it has any. If no size counts, the vessel's size isn't blamed.
- An enchanted vessel that's bigger than all the water that's left can never brim again. On the move
  that makes it so, it "has stopped growing" if the puzzle can still be won. If the position is
  hopeless after that move, whether or not it was before, it "has outgrown its usefulness". The
  square marks it "can't brim again" either way, until the game is won.
- A move gives each vessel at most one notice, in the square's order, and a size that counts wins
  over being too big to brim. The winning move gives none.

### Typing
- "into" or "to" may stand between a move's two names, where it can be cut short or left out. "serve
  to Dunstan" works too, but "serve t Dunstan" names the thimble. A move that has either word
  anywhere else is refused. "the" is ignored wherever it stands, if it's spelled in full.
- Any start of `restart` from "r" to "restar", by itself, gets "To take back every pour, type
  restart in full.", whatever state the game is in. With more words it gets "Say it like this:
  restart".
- A line that's too long is refused before anything in it is read, even if it's blank or is `quit`.
  Its LF or CR LF isn't counted, and nor is a byte order mark at the very start of the input. The
  journal's own lines can be of any length.

### Several moves on a line
- The reply tells what each move did, and each notice follows the move that earned it. Then comes
  the square, once, and any victory.
- Each part is read in the game as it stands at that point in the line. That's the game that a
  serving with one name goes by, and the one that a refusal speaks of.
- The reply to a refused line is the number of its first bad part and that part's usual message, so
  `f j, f j` gets "Move 2: The jug is already full."
- Whatever part follows the line's own winning move gets "Move 7: Move 6 would win, so end the line
  there. No move was made." Anywhere else, a part that begins with a command that's no move gets
  "Only moves can share a line.", even if the rest of it is wrong too, as in "village 13".
- A part that's blank, or has only "the", is skipped and isn't numbered. A line with one part or
  none left is answered as it would be without its commas.

### Travel
- Each village has a thimble of its own, so no size carries over from the last.
- `next` goes round from the last village to the first.
- `village N` for the village that I'm in says that I'm already there, whatever state the game is
  in. `next`, when this village has no score and every other has one, says that it's the last
  thirsty village. Both then show the square.
- Every pour of a game that I return to can still be undone, even if it's hopeless. A village that I
  left won starts afresh, and keeps its score.
- On arriving at a game that has pours, "You pick up where you left off." stands directly above the
  square. No vessel's notice is repeated, nor is a victory. "Hopeless" is, as part of the square.
- `villages` shows "3 pours so far" for an unwon game that has pours, after the score if there's
  one.

### The journal
- A missing journal is made at the start. Otherwise I start in the village where I stopped, with its
  game as it was, even if won. Giving another VILLAGE is travel, and is saved before the welcome.
  Giving the same one changes nothing, so a won game stays won.
- The journal's `best` is my shortest win in that village, and the earlier one on a tie. It stays
  when I undo that win. Undone moves are left out of `game`.
- A journal that play couldn't have written is refused whole, and left untouched. The message names
  the first line that's wrong or missing. Only the program's own spelling will do, so a word cut
  short, a stray space, CR LF, a move after the win and anything after `end` are all wrong. If a won
  `game` has no `best`, or is shorter than it, it's the `game` line that's wrong.
- A change that can't be saved gets no reply, and the journal stays as it was. If the disk fails at
  the very end of a save, and again as the old journal is put back, the message says that it may
  have that change.
- A journal "has changed" if its bytes differ in any way from what this run last read or saved, or
  if a folder or a pipe has taken its place. If FILE was a symbolic link at the start, that goes
  both for the file that it led to and for whatever FILE names now. Lines that change nothing are
  still answered, and the game stops at the next one that needs saving. A journal that was merely
  deleted is written afresh.
- A second run on a journal that's being played is refused at once as "in use", even through a
  symbolic link. The lock ends with its run, even one that's killed.
- A hard link to a journal in play isn't "in use", and becomes a separate journal at the first save.
- FILE.lock is made for its owner alone, so a journal is for one account.

### Trouble
- Any trouble with the journal, such as a missing folder, goes to standard error, names the file,
  and has exit status 2. If it's found at the start, nothing is printed on standard output.
- If the output can't be written, moves are still made and saved, and the run ends with exit status
  101. But if its reader has gone away, as after `| head`, the run stops with 141.
