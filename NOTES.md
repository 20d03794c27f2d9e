# Notes

## Open questions
None.

## Rules that must always hold
1. No cup of water appears or vanishes, even when a vessel grows.
2. A pour stops exactly when its source is empty or its receiver is full.
3. An enchanted vessel grows each time I fill it to the brim, and at no other time. An ordinary one
   never grows, and nothing ever shrinks.
4. A villager is served once, with exactly the amount that they asked for.
5. I'm never told that a position is hopeless while there's still a way to win.
6. Par can be made, and can't be beaten.
7. A vessel that I'm told can never brim again never does.
8. I'm told on the very move that a vessel becomes too big to brim, or that its size loses the game,
   whichever vessel it is. When I'm told that shrinking would save the game, the size is one that the
   vessel really had, it would save the game, and putting back the overflow alone wouldn't.
9. A line that's refused, isn't understood or only asks for something leaves my game as it was.
10. A best score is the fewest pours in which I really won that village, so it's never below par.
11. Every line gets an answer. No search goes on forever.
12. I'm never told that a vessel has outgrown its usefulness while there's still a way to win.
13. Asking to travel never changes my game unless it takes me to another village.

## Other rules
- Every move counts toward par: a fill, a pour, an emptying and a serving are one pour each.
- Villagers may be served in any order.
- "into" or "to" may stand between a move's two names, where it can be cut short or left out. "serve
  to Dunstan" works too, but "serve t Dunstan" names the thimble. A move that has either word
  anywhere else is refused. "the" is ignored wherever it stands, if it's spelled in full.
- The spring is a source like any other. If it runs dry during a fill, the vessel keeps what it got.
- A vessel grows after the pour has stopped, so that pour doesn't run on into the new room. Topping
  it up afterward is another brimming.
- A move that would shift no water is refused, and isn't counted.
- A size's overflow is the water now in the vessel that wouldn't fit at that size. On the move that
  makes the position hopeless, an earlier size counts if the puzzle could be won at that size with
  its overflow put back in the spring, and couldn't be at the present size with the same overflow
  put back. The warning names the largest size that counts, and a third line gives its overflow, if
  it has any. If no size counts, the vessel's size isn't blamed.
- An enchanted vessel that's bigger than all the water that's left can never brim again. On the move
  that makes it so, it "has stopped growing" if the puzzle can still be won. If the position is
  hopeless after that move, whether or not it was before, it "has outgrown its usefulness". The
  square marks it "can't brim again" either way, until the game is won.
- A move gives each vessel at most one notice, in the square's order, and a size that counts wins
  over being too big to brim. The winning move gives none.
- Undo and restart turn back time, growth included, and cost nothing. Nor does a hint.
- Once everyone is served, no more moves are taken.
- Each village has a thimble of its own, so no size carries over from the last.
- `next` passes by villages that are already served, and goes round from the last to the first.
- `village N` for the village that I'm in says that I'm already there, whatever state the game is
  in. `next`, when this village has no score and every other has one, says that it's the last
  thirsty village. Both then show the square, and leave the position, the pours that can be undone
  and the scores as they were.
- A village starts afresh on each arrival from another. Best scores last until the program ends.
