# The Growing Thimble

A pouring puzzle for the terminal. Serve each villager an exact amount from a limited spring, with a
few ordinary jugs and a thimble that grows each time it's filled to the brim. There are twelve
villages. The game gives a par for each, says when a vessel has stopped growing, warns you when one
has outgrown its usefulness, and tells you as soon as a position is hopeless.

    stet build
    tmp/main                        # starts in the first village
    tmp/main 2                      # or in another
    tmp/main --journal thimble.txt  # keeps your games and scores between runs

In the second village, `fill jug` and then `pour jug into thimble` gives:

    You pour 3 cups from the jug into the thimble.
    The thimble brims, shivers, and grows from 3 to 4 cups!
      thimble  3 of 4  [~~~.]  grows by 1
      jug      1 of 4  [~...]
      Spring: 3 cups. Pours: 2, par 6.
      Dunstan wants 1, Edith wants 5.

The moves are `fill`, `pour`, `empty` and `serve`, and each counts as one pour. There are also
`undo`, `restart`, `hint`, `look`, `next`, `villages`, `help` and `quit`. Words can be cut short, so
`p j t` is the pour above. Only `restart`, which can't be undone, has to be spelled in full. Each
village keeps its game when you walk on, unless you've won it.

Commas join moves, as in `f j, p j t`, so you can type an opening in one go or paste a route from
your journal. Each move is told and counts as one pour, and the square is shown once. If any part is
wrong, none is made, and the reply names the first: "Move 1: The jug is empty." Only moves can share
a line, and a winning move has to be its last.

A line can have up to 4,000 bytes, not counting its ending. A longer one is refused whole, since a
terminal may have cut it short, so paste a very long route in pieces. The journal's own lines can be
of any length.

## The journal
With `--journal FILE`, each change is saved before its reply, and the next run picks up where you
stopped. Without it, no file is touched. The journal is text, so you can read your best routes:

    The Growing Thimble journal
    at 2
    best 1: fill thimble, serve thimble to Bram, fill thimble, serve thimble to Ada, fill thimble, fill thimble, serve thimble to Cora
    game 2: fill jug, pour jug into thimble
    end

A file that play couldn't have written is refused, with the number of its first wrong line, and is
left as it is. That, a journal that can't be read or saved, and one that another run is playing all
stop the program with exit status 2. An empty FILE.lock stays beside the journal. Leave it alone
during play, since it's what keeps a second run out.

If something else changes the journal during play, the next line that needs saving gets no reply.
The game says that the journal "has changed", leaves it untouched and stops with exit status 2.
Start again to play on from what it now holds. Lines that change nothing are still answered, and a
journal that was merely deleted is written afresh. A change at the very instant of a save may not be
noticed, and can be lost, so quit before you restore a backup.

## What's proved
The proofs cover what the game decides. Reading what you type, and putting each answer into words
and numbers on the screen, are only tested. So is that the program never stops on an internal error,
such as a sum that overflows 64 bits.

For any puzzle, and not just for the twelve:
- No move makes water appear or vanish, even when a vessel grows.
- A fill or a pour stops exactly when its source is empty or its receiver is full.
- An enchanted vessel grows just when a move fills it to the brim. No move shrinks a vessel, or
  grows an ordinary one.
- A villager is served at most once, and only with the exact amount.
- The "Hopeless" notice is only ever made for a position from which no sequence of moves, however
  long, serves everyone.
- Par can be made and can't be beaten, and the route that hints come from is a shortest win.
- The search for a win always ends. That it's quick is only tested.
- A vessel that's found to be too big to brim again is never full again, whatever moves follow. Any
  other enchanted vessel that has room can still be made to grow, up to a size of 2^48 cups.
- A move earns a vessel a notice just when it makes that vessel too big to brim again, or loses the
  game where an earlier size of that vessel would have saved it. The winning move earns none.
- The warning that a vessel has outgrown its usefulness is only ever made for a position that can't
  be won. A vessel is only found to have stopped growing in one that can.
- When a warning wishes that a vessel could shrink back, the size is one that it had earlier in that
  game. The puzzle could be won at that size, with any water that no longer fits put back in the
  spring, and putting that water back wouldn't be enough by itself. The warning has the largest such
  size, and the right amount of water.

For any line that's typed, at any point in a sitting:
- A line that isn't understood, is refused or only asks for something leaves the game and the
  scores as they were.
- So does a line of more than 4,000 bytes, whatever it holds.
- An allowed move is made and counts as one pour. Undo and restart give back the very positions
  that came before. `next` goes to the nearest village ahead that's still thirsty.
- No command but undo or restart takes pours from an unwon game, and a line is only read as a
  restart if its one word is "restart" in full. Finding a line's words, and which lines mean undo,
  are only tested.
- A line of several moves is made whole or not at all. If it's accepted, each part is the move that
  it would be by itself at that point, and counts as one pour. The game gains just those moves, in
  order, and is scored by the same rule as for one move.
- Such a line is refused just when a part isn't understood, isn't a move, can't be made or follows
  the win. The part that's blamed is the first such one.
- A village that was left unwon has the same position on your return, and the same pours to undo.
  One that was left won starts afresh.
- Nothing that's done in one village changes another's game or score.
- Asking to travel leaves the position, the pours that can be undone and the scores as they were,
  unless it leads to another village. It stays put just for `village N` in village N, and for `next`
  in the last thirsty village.
- A score changes only on a win, and only for that village. It's the fewest pours in which the
  player has won there, so it's never below par. On a tie, the earlier route is kept.
- The reply has every notice that a move earned, even a move in the middle of a line.
- A line that changes the game is answered with the square as it stands afterward, and with the
  notice that it's hopeless if it is.
- Working out the reply never goes on forever.

For any journal:
- Whatever a file holds, each game and score that comes from it is a list of moves that the rules
  allow in that village, with none after a win, and each score's moves win. A won game is in the
  village that you're in, and has a score that's no longer.
- Setting up a sitting from a saved village, scores and games changes none of them.
- Saving comes before each reply is printed, and writes nothing if nothing has changed.
- A change is only saved once the file has been found missing, or has been read again and found to
  hold just the text of the progress that this run last read or saved.

It isn't proved that you get your progress back. That the right progress goes into the right file,
and is read back the same, is only tested.

## What's only tested
- That the journal's text is spelled as above and reads back as the progress that was written, that
  no other text is read, and which line is named. So getting the same game back after stopping is
  tested, by stopping and starting before each line of random sittings.
- That what's saved is the progress as it stands after each line, that it goes to FILE, and that a
  run starts from that file and VILLAGE.
- That a changed journal stops the game, and that an unchanged or deleted one doesn't. Random
  sittings have their journal edited, restored, deleted or played by a second run between lines.
- The lock, the messages, and what's in the journal after a kill, a power cut or a failing disk.
  Those faults are simulated at each file operation, and a script kills the real program.
- Reading a line as a command, which includes cutting it at its commas and skipping the blanks, and
  the loop that reads lines and prints replies. That includes the reply to a line that's too long,
  and that one of just 4,000 bytes is still read.
- The wording and order of the reply to a line of moves. Random lines are compared with the same
  moves typed one by one: the reply, the game, the scores and the journal's text.
- That a refused line never tells you to walk on while someone is waiting.
- Putting the answers into words and pictures, including the names and numbers in a vessel's notice
  or the "Hopeless" one, the order of the notices, the announcement of growth, "You pick up where
  you left off.", and the answer when travel goes nowhere. The replies to moves are compared with a
  plain account of the game, on and just off each village's best route, and in random games.
- That a reply has nothing in it besides what's due, that `look`, `hint` and `villages` speak of the
  game in hand, and that a refusal gives the right reason.
- That each village can be won, needs its enchantment, and starts with no vessel outgrown.
- That replies are quick. In the twelve villages, a search for par or a hint meets at most 20,000
  positions, and each search for a warning at most 150,000. With a win and 50 pours in each
  village that allows so many, the start and a reply take under two seconds. That goes for lines of
  up to 4,000 bytes: a script tries a full one that pours to and fro, and one that was picked for
  its slow searches.
- That no line crashes the game. Indexes and sums are checked at run time, and so is that a village
  can be won, as can each position that led to a winnable one. A check that failed would stop the
  program, and not give a wrong answer.

The solver is also compared with a plain model that pours one cup at a time.

## The code
The rules are in src/position.stet, the search in src/solver.stet and the puzzles in
src/villages.stet. src/game.stet keeps one attempt's history, and src/outgrowing.stet decides the
warnings. src/journey.stet answers each line, src/route.stet tries a line's moves before any is made,
and src/screen.stet has the wording. src/progress.stet holds every village's game and score,
src/journal.stet turns that into text and back, and src/journal_file.stet locks and saves the file.
The longer proofs are in src/proofs/.
