# The Growing Thimble

A pouring puzzle for the terminal. Serve each villager an exact amount from a limited spring, with a
few ordinary jugs and a thimble that grows each time it's filled to the brim. There are twelve
villages. The game gives a par for each, warns you when a vessel has outgrown its usefulness, and
tells you as soon as a position is hopeless.

    stet build
    tmp/main        # starts in the first village
    tmp/main 2      # or in another

In the second village, `fill jug` and then `pour jug into thimble` gives:

    You pour 3 cups from the jug into the thimble.
    The thimble brims, shivers, and grows from 3 to 4 cups!
      thimble  3 of 4  [~~~.]  grows by 1
      jug      1 of 4  [~...]
      Spring: 3 cups. Pours: 2, par 6.
      Dunstan wants 1, Edith wants 5.

The moves are `fill`, `pour`, `empty` and `serve`, and each counts as one pour. There are also
`undo`, `restart`, `hint`, `look`, `next`, `villages`, `help` and `quit`. Words can be cut short, so
`p j t` is the pour above. Nothing is saved.

## What's proved
These hold for any puzzle whose numbers fit in 64 bits, and not just for the twelve.
- No move makes water appear or vanish, even when a vessel grows.
- A fill or a pour stops exactly when its source is empty or its receiver is full.
- An enchanted vessel grows just when a move fills it to the brim. No move shrinks a vessel, or
  grows an ordinary one.
- A villager is served at most once, and only with the exact amount.
- A position is called hopeless only if no sequence of moves, however long, serves everyone.
- Par can be made and can't be beaten, and the route that hints come from is a shortest win.
- A vessel that's found to be too big to brim again is never full again, whatever moves follow.

## What's only tested
- Reading commands, and putting those answers into words and pictures.
- When the warnings are shown, and the earlier size that one of them says would have won.
- That each village can be won, needs its enchantment, and is solved quickly. That the search ends
  isn't proved.
- Travel between villages, and the scores.

The solver is also compared with a plain model that pours one cup at a time.

## The code
The rules are in src/position.stet, the search in src/solver.stet and the puzzles in
src/villages.stet. src/journey.stet answers each line, and src/screen.stet has the wording.
