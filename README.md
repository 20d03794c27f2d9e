# The Growing Thimble

The Growing Thimble is a pouring puzzle for the terminal. In each of twelve villages, you serve
every villager an exact amount of water from a limited spring. You have a few ordinary jugs and an
enchanted thimble, which grows each time it's filled to the brim, so every measurement changes what
you can measure next.

## How to play
Build the game with `stet build`. Then `tmp/main` starts it in the first village, and `tmp/main 2`
in the second. You type a command on each line. This example types two for you:

    printf 'fill jug\npour jug into thimble\n' | tmp/main 2

It prints:

    THE GROWING THIMBLE
    Serve each villager exactly what they ask for, before the spring runs dry.
    Try "fill thimble", or type help.

    == Nether Puddle (village 2 of 12) ==
    Another square, another thimble, and it's already too big for Dunstan.
    But what stays behind in a jug after a pour is a measure too.

      thimble  0 of 3  [...]   grows by 1
      jug      0 of 4  [....]
      Spring: 7 cups. Pours: 0, par 6.
      Dunstan wants 1, Edith wants 5.

    You draw 4 cups into the jug.
      thimble  0 of 3  [...]   grows by 1
      jug      4 of 4  [~~~~]
      Spring: 3 cups. Pours: 1, par 6.
      Dunstan wants 1, Edith wants 5.

    You pour 3 cups from the jug into the thimble.
    The thimble brims, shivers, and grows from 3 to 4 cups!
      thimble  3 of 4  [~~~.]  grows by 1
      jug      1 of 4  [~...]
      Spring: 3 cups. Pours: 2, par 6.
      Dunstan wants 1, Edith wants 5.

The moves are `fill`, `pour`, `empty` and `serve`, so `serve jug to Dunstan` could come next. Each
counts as one pour, and par is the fewest pours that can win the village. The game tells you as soon
as a position is hopeless. It also gives you a notice when a vessel has stopped growing, or a
warning if the game is lost and the vessel has outgrown its usefulness.

If you're stuck, `hint` gives the best move, `undo` takes back a pour, and `restart` takes back all
of them. `next` walks on, `villages` lists your scores, and `help` shows every command. Each village
keeps its game when you leave, unless you've won it.

Words can be cut short, except for `restart`, and commas join moves. So `f j, p j t` makes both of
the moves above. If any part of such a line is wrong, none of it is made. A line of more than 4,000
bytes is refused, since a terminal may have cut it short, so paste a very long route in pieces.

## Keeping your progress
Start the game with `tmp/main --journal thimble.txt`, and the next run with that journal picks up
where you stopped. Without `--journal`, no file is touched. The journal is text, so you can read
your best routes, and paste one back into the game:

    The Growing Thimble journal
    at 2
    best 1: fill thimble, serve thimble to Bram, fill thimble, serve thimble to Ada, fill thimble, fill thimble, serve thimble to Cora
    game 2: fill jug, pour jug into thimble
    end

The game stops with a message if the journal is damaged, can't be read or saved, is in use by
another run, or is changed by something else during play. A change at the very instant of a save can
be lost, so quit before you restore a backup. An empty file, here thimble.txt.lock, stays beside the
journal. Leave it alone during play, since it's what keeps a second run out.

## What's proved
The proofs cover what the game decides. These hold for any puzzle, and not just for the twelve:
- No move makes water appear or vanish, and a fill or a pour stops exactly when its source is empty
  or its receiver is full.
- An enchanted vessel grows just when a move fills it to the brim. No other vessel grows, and none
  shrinks.
- A villager is served at most once, and only with the exact amount.
- Par can be made and can't be beaten, and the route that hints come from is a shortest win.
- A position is only found hopeless, or a vessel outgrown, when no sequence of moves can win.
- A move that doesn't win earns a vessel a notice in just two cases. One is that the vessel has now
  become too big to brim, and then it's never full again. The other is that the move has lost a game
  which shrinking the vessel to an earlier size would save, and which putting back the water that
  wouldn't fit couldn't save alone.

These hold for any line that you type:
- Working out the reply never goes on forever.
- A line that's too long, isn't understood, is refused or only asks for something changes nothing.
- A line's moves are all made, in order, or none is. A refusal blames the first bad part.
- Undo and restart give back the very positions that came before. No other command takes pours from
  an unwon game, and nothing done in one village changes another's game or score.
- `next` goes to the nearest village ahead that has no score, while there is one.
- A score is the fewest pours in which you've won that village, so it's never below par.
- The reply has every notice that the line's moves earned. If the game has changed, the reply shows
  the square as it now stands, and says so if it's hopeless.

These hold for any journal:
- Whatever a file holds, each game that's read from it is one that the rules allow, and each score
  is a real win.
- Saving comes before each reply is printed, and writes nothing if nothing has changed.
- A change is only saved once the file has been found missing, or found to hold just what this run
  last read or saved.

## What's only tested
- Reading your words as a command is only tested, and so is putting each answer into words, numbers
  and pictures. That includes the reason for a refusal, the order of a reply, and that it has
  nothing in it that isn't due. Random games are compared with a plain account of the same moves.
- Getting your progress back is only tested, along with the lock and the journal's spelling. The
  tests stop and start the game between lines, change its journal, kill it, and simulate power cuts
  and a failing disk.
- The twelve villages are tested to be winnable, and to need their enchantment.
- Speed is only tested. With a win and up to 50 pours in each village, the start and a reply take
  under two seconds.
- It isn't proved that the game never stops on an internal error. Indexes and sums are checked as it
  runs, so a mistake there would stop it and not give a wrong answer.

## The code
NOTES.md has the exact rules, for whoever changes the game. To check a change, run
`stet prove --thorough` and then `stet test --thorough --scripts`.

| In src/ | What it does |
|-|-|
| position.stet, villages.stet | They hold the rules of pouring, and the twelve puzzles with their tales. |
| solver.stet, game.stet | They search for the shortest win, and keep one attempt's history. |
| outgrowing.stet | It decides which notice a move earns. |
| commands.stet, route.stet | They read a line, and try its moves before any is made. |
| main.stet, journey.stet | They take each line, and act on it. |
| screen.stet | It words every reply. |
| progress.stet, journal.stet | They hold every village's game and score, and turn those into text and back. |
| journal_file.stet | It locks and saves the journal, and reports any trouble with it. |
| specs/, proofs/ | They have the terms of the journey's claims, and the longer proofs. |
| helpers.tests, random_play.tests | They have what the tests share. |

The spec functions, `Account` in screen.tests and `Model` in solver.tests repeat the real code on
purpose. Keep each apart from the code that it checks.
