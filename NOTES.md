# Notes

## Open questions
- **What counts as a pour, for par?** Here, every move of water does: a fill, a pour, an emptying
  and a serving are one pour each.
- **When has a vessel outgrown its usefulness?** Here, when it's enchanted and bigger than all the
  water that's left, so that it can never brim again. The player is also warned when the puzzle
  has just become hopeless, and could be won if the vessel went back to an earlier size (with any
  overflow returned to the spring).
- **Should a vessel that's still needed be called outgrown?** Here it is, once it can't brim again.
  In village 8, `f t` four times and then `p t j`, `s t`, `f t`, `p j t` earns the warning on the way
  to par. The alternative is to say only that it has stopped growing while the puzzle can be won.
- **Should a wish to shrink put water back in the spring?** Here it does, and the warning doesn't
  say so. In village 9, `f t`, `f p`, `f t` blames the thimble's size, though the 2 cups put back
  would save the game at its present size too. The alternative is to count the overflow as spilled.
- **Should going to the village that I'm in start it afresh?** Here it does, with no undo, and so
  does `next` in the last thirsty village. The alternative is to leave the game as it is.
- **Do villagers queue?** Here they don't. They may be served in any order.

## Rules that must always hold
1. No cup of water appears or vanishes, even when a vessel grows.
2. A pour stops exactly when its source is empty or its receiver is full.
3. An enchanted vessel grows each time I fill it to the brim, and at no other time. An ordinary one
   never grows, and nothing ever shrinks.
4. A villager is served once, with exactly the amount that they asked for.
5. I'm never told that a position is hopeless while there's still a way to win.
6. Par can be made, and can't be beaten.
7. A vessel that I'm told can never brim again never does.
8. I'm warned on the very move that a vessel outgrows its usefulness, whichever vessel it is. A size
   that I'm told would have won is one that the vessel really had, and it would have.
9. A line that's refused, isn't understood or only asks for something leaves my game as it was.
10. A best score is the fewest pours in which I really won that village, so it's never below par.
11. Every line gets an answer. No search goes on forever.

## Other rules
- "into" or "to" may stand between a move's two names, where it can be cut short or left out. "serve
  to Dunstan" works too, but "serve t Dunstan" names the thimble. A move that has either word
  anywhere else is refused. "the" is ignored wherever it stands, if it's spelled in full.
- The spring is a source like any other. If it runs dry during a fill, the vessel keeps what it got.
- A vessel grows after the pour has stopped, so that pour doesn't run on into the new room. Topping
  it up afterward is another brimming.
- A move that would shift no water is refused, and isn't counted.
- A move gives each vessel at most one warning, and the size that would have won comes first. The
  winning move gives none.
- Undo and restart turn back time, growth included, and cost nothing. Nor does a hint.
- Once everyone is served, no more moves are taken.
- Each village has a thimble of its own, so no size carries over from the last.
- `next` passes by villages that are already served, and goes round from the last to the first.
- A village starts afresh on each arrival. Best scores last until the program ends.
