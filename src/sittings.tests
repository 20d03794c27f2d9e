// Whole sittings, with all that they print. These run the real main on a simulated machine.
import server/scenarios { CommandResult, run_command, write_file }
import ./helpers { first_win, one_by_one, page, second_win }
import ./main { with_game }

const welcome = """
  THE GROWING THIMBLE
  Serve each villager exactly what they ask for, before the spring runs dry.
  Try "fill thimble", or type help.
  """

// Each village's tale, and its square before any pour.
const little_dripping = """
  == Little Dripping (village 1 of 12) ==
  A tailor with a hole in her pocket has dropped a thimble in the square.
  It grows each time it's filled to the brim, so think who should drink first.
  """

const little_dripping_start = """
    thimble  0 of 1  [.]  grows by 1
    Spring: 8 cups. Pours: 0, par 7.
    Ada wants 2, Bram wants 1, Cora wants 4.
  """

const nether_puddle = """
  == Nether Puddle (village 2 of 12) ==
  Another square, another thimble, and it's already too big for Dunstan.
  But what stays behind in a jug after a pour is a measure too.
  """

const nether_puddle_start = """
    thimble  0 of 3  [...]   grows by 1
    jug      0 of 4  [....]
    Spring: 7 cups. Pours: 0, par 6.
    Dunstan wants 1, Edith wants 5.
  """

const twice_brewed = """
  == Twice Brewed (village 3 of 12) ==
  This thimble grows two cups at a time, and skips the sizes in between.
  The brewers won't hear of rounding.
  """

const twice_brewed_start = """
    thimble  0 of 3  [...]      grows by 2
    jug      0 of 7  [.......]
    Spring: 15 cups. Pours: 0, par 7.
    Fern wants 5, Giles wants 8.
  """

const later_villages = """
     4  Odd Ending       par 8
     5  Market Sopping   par 9
     6  Walnut Bottom    par 10
     7  Great Gulping    par 10
     8  Long Swallow     par 11
     9  Threadbare       par 13
    10  Snail's Pace     par 13
    11  Much Spilling    par 14
    12  Wellsworth       par 18
  Type village and a number to go there.
  """

fn expect_sitting(arguments: Str, lines: [Text], replies: Str) {
  expect run_command(arguments, input: "{lines.join("\n")}\n")
    == CommandResult { stdout: "{welcome}\n\n{replies}\n\n" }
}

test "each village keeps its game, with no journal" with scenarios {
  with_game(() => {
    expect_sitting(
      "2",
      [
        "fill jug",
        "pour jug into thimble",
        "village 3",
        "fill jug",
        "villages",
        "village 2",
        "undo 2",
        "next",
        "village 2",
      ],
      """
        {nether_puddle}

        {nether_puddle_start}

        You draw 4 cups into the jug.
          thimble  0 of 3  [...]   grows by 1
          jug      4 of 4  [~~~~]
          Spring: 3 cups. Pours: 1, par 6.
          Dunstan wants 1, Edith wants 5.

        You pour 3 cups from the jug into the thimble.
        The thimble brims, shivers, and grows from 3 to 4 cups!
          thimble  3 of 4  [~~~.]  grows by 1
          jug      1 of 4  [~...]
          Spring: 3 cups. Pours: 2, par 6.
          Dunstan wants 1, Edith wants 5.

        {twice_brewed}

        {twice_brewed_start}

        You draw 7 cups into the jug.
          thimble  0 of 3  [...]      grows by 2
          jug      7 of 7  [~~~~~~~]
          Spring: 8 cups. Pours: 1, par 7.
          Fern wants 5, Giles wants 8.

           1  Little Dripping  par 7
           2  Nether Puddle    par 6   2 pours so far
        >  3  Twice Brewed     par 7   1 pour so far
        {later_villages}

        {nether_puddle}

        You pick up where you left off.
          thimble  3 of 4  [~~~.]  grows by 1
          jug      1 of 4  [~...]
          Spring: 3 cups. Pours: 2, par 6.
          Dunstan wants 1, Edith wants 5.

        You take back 2 pours.
        {nether_puddle_start}

        {twice_brewed}

        You pick up where you left off.
          thimble  0 of 3  [...]      grows by 2
          jug      7 of 7  [~~~~~~~]
          Spring: 8 cups. Pours: 1, par 7.
          Fern wants 5, Giles wants 8.

        {nether_puddle}

        {nether_puddle_start}
        """,
    )
  })
}

test "three evenings on one journal" with scenarios {
  with_game(() => {
    expect_sitting(
      "--journal j",
      one_by_one(first_win) + ["next", "fill jug", "pour jug into thimble"],
      """
        {little_dripping}

        {little_dripping_start}

        You draw 1 cup into the thimble.
        The thimble brims, shivers, and grows from 1 to 2 cups!
          thimble  1 of 2  [~.]  grows by 1
          Spring: 7 cups. Pours: 1, par 7.
          Ada wants 2, Bram wants 1, Cora wants 4.

        Bram takes exactly 1 cup, and thanks you.
          thimble  0 of 2  [..]  grows by 1
          Spring: 7 cups. Pours: 2, par 7.
          Ada wants 2, Cora wants 4.

        You draw 2 cups into the thimble.
        The thimble brims, shivers, and grows from 2 to 3 cups!
          thimble  2 of 3  [~~.]  grows by 1
          Spring: 5 cups. Pours: 3, par 7.
          Ada wants 2, Cora wants 4.

        Ada takes exactly 2 cups, and thanks you.
          thimble  0 of 3  [...]  grows by 1
          Spring: 5 cups. Pours: 4, par 7.
          Cora wants 4.

        You draw 3 cups into the thimble.
        The thimble brims, shivers, and grows from 3 to 4 cups!
          thimble  3 of 4  [~~~.]  grows by 1
          Spring: 2 cups. Pours: 5, par 7.
          Cora wants 4.

        You draw 1 cup into the thimble.
        The thimble brims, shivers, and grows from 4 to 5 cups!
          thimble  4 of 5  [~~~~.]  grows by 1
          Spring: 1 cup. Pours: 6, par 7.
          Cora wants 4.

        Cora takes exactly 4 cups, and thanks you.
          thimble  0 of 5  [.....]  grows by 1
          Spring: 1 cup. Pours: 7, par 7.
          Everyone is served.

        Little Dripping is served, in 7 pours. That's par: it can't be done in fewer.
        You leave the thimble in the square. It could pass for a teapot now.
        Type next to walk on, or restart to try again.

        {nether_puddle}

        {nether_puddle_start}

        You draw 4 cups into the jug.
          thimble  0 of 3  [...]   grows by 1
          jug      4 of 4  [~~~~]
          Spring: 3 cups. Pours: 1, par 6.
          Dunstan wants 1, Edith wants 5.

        You pour 3 cups from the jug into the thimble.
        The thimble brims, shivers, and grows from 3 to 4 cups!
          thimble  3 of 4  [~~~.]  grows by 1
          jug      1 of 4  [~...]
          Spring: 3 cups. Pours: 2, par 6.
          Dunstan wants 1, Edith wants 5.
        """,
    )

    expect_sitting("--journal j", ["undo", "village 1", "fill thimble", "villages", "quit"], """
      {nether_puddle}

      You pick up where you left off.
        thimble  3 of 4  [~~~.]  grows by 1
        jug      1 of 4  [~...]
        Spring: 3 cups. Pours: 2, par 6.
        Dunstan wants 1, Edith wants 5.

      You take back 1 pour.
        thimble  0 of 3  [...]   grows by 1
        jug      4 of 4  [~~~~]
        Spring: 3 cups. Pours: 1, par 6.
        Dunstan wants 1, Edith wants 5.

      {little_dripping}

      {little_dripping_start}

      You draw 1 cup into the thimble.
      The thimble brims, shivers, and grows from 1 to 2 cups!
        thimble  1 of 2  [~.]  grows by 1
        Spring: 7 cups. Pours: 1, par 7.
        Ada wants 2, Bram wants 1, Cora wants 4.

      >  1  Little Dripping  par 7   served in 7, 1 pour so far
         2  Nether Puddle    par 6   1 pour so far
         3  Twice Brewed     par 7
      {later_villages}

      Goodbye.
      """)

    expect_sitting("--journal j 2", ["undo", "village 1"], """
      {nether_puddle}

      You pick up where you left off.
        thimble  0 of 3  [...]   grows by 1
        jug      4 of 4  [~~~~]
        Spring: 3 cups. Pours: 1, par 6.
        Dunstan wants 1, Edith wants 5.

      You take back 1 pour.
      {nether_puddle_start}

      {little_dripping}

      You pick up where you left off.
        thimble  1 of 2  [~.]  grows by 1
        Spring: 7 cups. Pours: 1, par 7.
        Ada wants 2, Bram wants 1, Cora wants 4.
      """)
  })
}

test "a won game is picked up, undone and bettered" with scenarios {
  with_game(() => {
    write_file(
      "j",
      """
        The Growing Thimble journal
        at 2
        game 1: fill thimble, fill thimble
        best 2: fill jug, pour jug into thimble, fill thimble, fill thimble, serve thimble to Edith, fill thimble, serve thimble to Dunstan
        game 2: fill jug, pour jug into thimble, fill thimble, fill thimble, serve thimble to Edith, fill thimble, serve thimble to Dunstan
        end

        """,
    )

    expect_sitting(
      "--journal j",
      ["undo", "restart"] + one_by_one(second_win) + ["village 1", "villages", "village 2"],
      """
        {nether_puddle}

        You pick up where you left off.
          thimble  0 of 6  [......]  grows by 1
          jug      1 of 4  [~...]
          Spring: 0 cups. Pours: 7, par 6.
          Everyone is served.

        You take back 1 pour.
          thimble  1 of 6  [~.....]  can't brim again
          jug      1 of 4  [~...]
          Spring: 0 cups. Pours: 6, par 6.
          Dunstan wants 1.

        You take back 6 pours.
        {nether_puddle_start}

        You draw 4 cups into the jug.
          thimble  0 of 3  [...]   grows by 1
          jug      4 of 4  [~~~~]
          Spring: 3 cups. Pours: 1, par 6.
          Dunstan wants 1, Edith wants 5.

        You pour 3 cups from the jug into the thimble.
        The thimble brims, shivers, and grows from 3 to 4 cups!
          thimble  3 of 4  [~~~.]  grows by 1
          jug      1 of 4  [~...]
          Spring: 3 cups. Pours: 2, par 6.
          Dunstan wants 1, Edith wants 5.

        You draw 1 cup into the thimble.
        The thimble brims, shivers, and grows from 4 to 5 cups!
          thimble  4 of 5  [~~~~.]  grows by 1
          jug      1 of 4  [~...]
          Spring: 2 cups. Pours: 3, par 6.
          Dunstan wants 1, Edith wants 5.

        You draw 1 cup into the thimble.
        The thimble brims, shivers, and grows from 5 to 6 cups!
          thimble  5 of 6  [~~~~~.]  grows by 1
          jug      1 of 4  [~...]
          Spring: 1 cup. Pours: 4, par 6.
          Dunstan wants 1, Edith wants 5.

        Edith takes exactly 5 cups, and thanks you.
        The thimble has stopped growing.
        With 2 cups left it can never brim again, though it can still hold water.
          thimble  0 of 6  [......]  can't brim again
          jug      1 of 4  [~...]
          Spring: 1 cup. Pours: 5, par 6.
          Dunstan wants 1.

        Dunstan takes exactly 1 cup, and thanks you.
          thimble  0 of 6  [......]  grows by 1
          jug      0 of 4  [....]
          Spring: 1 cup. Pours: 6, par 6.
          Everyone is served.

        Nether Puddle is served, in 6 pours. That's par: it can't be done in fewer.
        You leave the thimble in the square. The sparrows are bathing in it.
        Type next to walk on, or restart to try again.

        {little_dripping}

        You pick up where you left off.
          thimble  2 of 3  [~~.]  grows by 1
          Spring: 6 cups. Pours: 2, par 7.
          Ada wants 2, Bram wants 1, Cora wants 4.
        Hopeless: there's enough water, but no way at all to measure it out.
        Undo 1 pour to have a chance again, or restart.

        >  1  Little Dripping  par 7   2 pours so far
           2  Nether Puddle    par 6   served in 6
           3  Twice Brewed     par 7
        {later_villages}

        {nether_puddle}

        {nether_puddle_start}
        """,
    )
  })
}

test "a best that doesn't win, or a journal with no end, is refused" with scenarios {
  with_game(() => {
    write_file(
      "j",
      """
        The Growing Thimble journal
        at 1
        best 1: fill thimble, serve thimble to Bram
        end

        """,
    )
    expect run_command("--journal j", input: "fill thimble\n") == CommandResult {
      exit_code: 2,
      stderr: "thimble: the journal j is damaged: line 3 is wrong or missing\n",
    }

    write_file(
      "j",
      """
        The Growing Thimble journal
        at 2
        best 1: {first_win}
        game 2: fill jug

        """,
    )
    expect run_command("--journal j", input: "fill thimble\n") == CommandResult {
      exit_code: 2,
      stderr: "thimble: the journal j is damaged: line 5 is wrong or missing\n",
    }
  })
}

test "two moves share a line, and undo takes back one" with scenarios {
  with_game(() => {
    expect_sitting("2", ["fill jug, pour jug into thimble", "undo"], """
      {nether_puddle}

      {nether_puddle_start}

      You draw 4 cups into the jug.
      You pour 3 cups from the jug into the thimble.
      The thimble brims, shivers, and grows from 3 to 4 cups!
        thimble  3 of 4  [~~~.]  grows by 1
        jug      1 of 4  [~...]
        Spring: 3 cups. Pours: 2, par 6.
        Dunstan wants 1, Edith wants 5.

      You take back 1 pour.
        thimble  0 of 3  [...]   grows by 1
        jug      4 of 4  [~~~~]
        Spring: 3 cups. Pours: 1, par 6.
        Dunstan wants 1, Edith wants 5.
      """)
  })
}

test "a village is won in two lines" with scenarios {
  with_game(() => {
    expect_sitting("", ["f t,s Bram,f t , s t", "hint", "f t, f t, serve to Cora", "villages"], """
      {little_dripping}

      {little_dripping_start}

      You draw 1 cup into the thimble.
      The thimble brims, shivers, and grows from 1 to 2 cups!
      Bram takes exactly 1 cup, and thanks you.
      You draw 2 cups into the thimble.
      The thimble brims, shivers, and grows from 2 to 3 cups!
      Ada takes exactly 2 cups, and thanks you.
        thimble  0 of 3  [...]  grows by 1
        Spring: 5 cups. Pours: 4, par 7.
        Cora wants 4.

      Try: fill thimble. You can finish in 3 pours from here.

      You draw 3 cups into the thimble.
      The thimble brims, shivers, and grows from 3 to 4 cups!
      You draw 1 cup into the thimble.
      The thimble brims, shivers, and grows from 4 to 5 cups!
      Cora takes exactly 4 cups, and thanks you.
        thimble  0 of 5  [.....]  grows by 1
        Spring: 1 cup. Pours: 7, par 7.
        Everyone is served.

      Little Dripping is served, in 7 pours. That's par: it can't be done in fewer.
      You leave the thimble in the square. It could pass for a teapot now.
      Type next to walk on, or restart to try again.

      >  1  Little Dripping  par 7   served in 7
         2  Nether Puddle    par 6
         3  Twice Brewed     par 7
      {later_villages}
      """)
  })
}

test "a refused line names its first bad move" with scenarios {
  with_game(() => {
    expect_sitting(
      "2",
      [
        "pour jug into thimble, fill jug",
        "dance, fill jug",
        ", fill bucket, fill jug",
        "next, fill jug",
        "quit, fill jug",
        "look",
      ],
      """
        {nether_puddle}

        {nether_puddle_start}

        Move 1: The jug is empty.

        Move 1: I don't know that command. Type help for the list.

        Move 1: Name a vessel there: thimble, jug.

        Move 1: Only moves can share a line.

        Move 1: Only moves can share a line.

        {nether_puddle_start}
        """,
    )
  })
}

test "blank parts are skipped, and help tells of commas" with scenarios {
  with_game(() => {
    expect_sitting(
      "3",
      [", fill jug,, pour jug into thimble,", "undo,", " , ,", "serve jug to Fern,", "help"],
      """
        {twice_brewed}

        {twice_brewed_start}

        You draw 7 cups into the jug.
        You pour 3 cups from the jug into the thimble.
        The thimble brims, shivers, and grows from 3 to 5 cups!
          thimble  3 of 5  [~~~..]    grows by 2
          jug      4 of 7  [~~~~...]
          Spring: 8 cups. Pours: 2, par 7.
          Fern wants 5, Giles wants 8.

        You take back 1 pour.
          thimble  0 of 3  [...]      grows by 2
          jug      7 of 7  [~~~~~~~]
          Spring: 8 cups. Pours: 1, par 7.
          Fern wants 5, Giles wants 8.

          thimble  0 of 3  [...]      grows by 2
          jug      7 of 7  [~~~~~~~]
          Spring: 8 cups. Pours: 1, par 7.
          Fern wants 5, Giles wants 8.

        Fern wants exactly 5 cups, and the jug holds 7.

        Serve each villager an exact amount, in any order. The spring is never refilled.
        An enchanted vessel grows each time it's filled to the brim, and never shrinks.
        Every fill, pour, emptying and serving counts as one pour. Par is the fewest.

          fill VESSEL               fill it from the spring
          pour VESSEL into VESSEL   pour until one is empty or the other is full
          empty VESSEL              tip it out on the ground, for good
          serve VESSEL to VILLAGER  hand over an exact amount (one name will do)
          undo [NUMBER]             take back the last pour, or several
          restart                   take back all of them
          look                      show the square again
          next                      walk on to the next village
          village [NUMBER]          list the villages, or go to one
          help                      show this
          hint                      show the best pour from here
          quit                      leave the game

        Words can be cut short: "p t j" pours the thimble into the jug.
        Commas join moves: "f j, p j t" fills the jug, then pours it into the thimble.
        To keep your progress, start the game with --journal FILE.
        """,
    )
  })
}

test "a pasted route is scored and kept in the journal" with scenarios {
  with_game(() => {
    expect_sitting("--journal j", [first_win, "next", "fill jug, pour jug into thimble"], """
      {little_dripping}

      {little_dripping_start}

      You draw 1 cup into the thimble.
      The thimble brims, shivers, and grows from 1 to 2 cups!
      Bram takes exactly 1 cup, and thanks you.
      You draw 2 cups into the thimble.
      The thimble brims, shivers, and grows from 2 to 3 cups!
      Ada takes exactly 2 cups, and thanks you.
      You draw 3 cups into the thimble.
      The thimble brims, shivers, and grows from 3 to 4 cups!
      You draw 1 cup into the thimble.
      The thimble brims, shivers, and grows from 4 to 5 cups!
      Cora takes exactly 4 cups, and thanks you.
        thimble  0 of 5  [.....]  grows by 1
        Spring: 1 cup. Pours: 7, par 7.
        Everyone is served.

      Little Dripping is served, in 7 pours. That's par: it can't be done in fewer.
      You leave the thimble in the square. It could pass for a teapot now.
      Type next to walk on, or restart to try again.

      {nether_puddle}

      {nether_puddle_start}

      You draw 4 cups into the jug.
      You pour 3 cups from the jug into the thimble.
      The thimble brims, shivers, and grows from 3 to 4 cups!
        thimble  3 of 4  [~~~.]  grows by 1
        jug      1 of 4  [~...]
        Spring: 3 cups. Pours: 2, par 6.
        Dunstan wants 1, Edith wants 5.
      """)

    expect_sitting("--journal j", ["undo", "village 1", "villages"], """
      {nether_puddle}

      You pick up where you left off.
        thimble  3 of 4  [~~~.]  grows by 1
        jug      1 of 4  [~...]
        Spring: 3 cups. Pours: 2, par 6.
        Dunstan wants 1, Edith wants 5.

      You take back 1 pour.
        thimble  0 of 3  [...]   grows by 1
        jug      4 of 4  [~~~~]
        Spring: 3 cups. Pours: 1, par 6.
        Dunstan wants 1, Edith wants 5.

      {little_dripping}

      {little_dripping_start}

      >  1  Little Dripping  par 7   served in 7
         2  Nether Puddle    par 6   1 pour so far
         3  Twice Brewed     par 7
      {later_villages}
      """)
  })
}

test "only restart in full takes back every pour" with scenarios {
  with_game(() => {
    expect_sitting("2", ["r", "f j", "p j t", "R", "restar", "undo", "Restart"], """
      {nether_puddle}

      {nether_puddle_start}

      To take back every pour, type restart in full.

      You draw 4 cups into the jug.
        thimble  0 of 3  [...]   grows by 1
        jug      4 of 4  [~~~~]
        Spring: 3 cups. Pours: 1, par 6.
        Dunstan wants 1, Edith wants 5.

      You pour 3 cups from the jug into the thimble.
      The thimble brims, shivers, and grows from 3 to 4 cups!
        thimble  3 of 4  [~~~.]  grows by 1
        jug      1 of 4  [~...]
        Spring: 3 cups. Pours: 2, par 6.
        Dunstan wants 1, Edith wants 5.

      To take back every pour, type restart in full.

      To take back every pour, type restart in full.

      You take back 1 pour.
        thimble  0 of 3  [...]   grows by 1
        jug      4 of 4  [~~~~]
        Spring: 3 cups. Pours: 1, par 6.
        Dunstan wants 1, Edith wants 5.

      You take back 1 pour.
      {nether_puddle_start}
      """)
  })
}

test "a stray r leaves the journal's game to be picked up" with scenarios {
  with_game(() => {
    expect_sitting("--journal j 2", ["f j, p j t", "r", "res,", "f t, r"], """
      {nether_puddle}

      {nether_puddle_start}

      You draw 4 cups into the jug.
      You pour 3 cups from the jug into the thimble.
      The thimble brims, shivers, and grows from 3 to 4 cups!
        thimble  3 of 4  [~~~.]  grows by 1
        jug      1 of 4  [~...]
        Spring: 3 cups. Pours: 2, par 6.
        Dunstan wants 1, Edith wants 5.

      To take back every pour, type restart in full.

      To take back every pour, type restart in full.

      Move 2: Only moves can share a line.
      """)

    expect_sitting("--journal j", ["undo"], """
      {nether_puddle}

      You pick up where you left off.
        thimble  3 of 4  [~~~.]  grows by 1
        jug      1 of 4  [~...]
        Spring: 3 cups. Pours: 2, par 6.
        Dunstan wants 1, Edith wants 5.

      You take back 1 pour.
        thimble  0 of 3  [...]   grows by 1
        jug      4 of 4  [~~~~]
        Spring: 3 cups. Pours: 1, par 6.
        Dunstan wants 1, Edith wants 5.
      """)
  })
}

test "a line that goes on past its win gets no score" with scenarios {
  with_game(() => {
    expect_sitting(
      "2",
      [
        "f j, p j t, f t, f t, s t, s j, f j",
        "f j, p j t, f t, f t, s t, s j, next",
        "villages",
        "f j, p j t, f t, f t, s t, s j",
        "f j, f t",
      ],
      """
        {nether_puddle}

        {nether_puddle_start}

        Move 7: Move 6 would win, so end the line there. No move was made.

        Move 7: Move 6 would win, so end the line there. No move was made.

           1  Little Dripping  par 7
        >  2  Nether Puddle    par 6
           3  Twice Brewed     par 7
        {later_villages}

        You draw 4 cups into the jug.
        You pour 3 cups from the jug into the thimble.
        The thimble brims, shivers, and grows from 3 to 4 cups!
        You draw 1 cup into the thimble.
        The thimble brims, shivers, and grows from 4 to 5 cups!
        You draw 1 cup into the thimble.
        The thimble brims, shivers, and grows from 5 to 6 cups!
        Edith takes exactly 5 cups, and thanks you.
        The thimble has stopped growing.
        With 2 cups left it can never brim again, though it can still hold water.
        Dunstan takes exactly 1 cup, and thanks you.
          thimble  0 of 6  [......]  grows by 1
          jug      0 of 4  [....]
          Spring: 1 cup. Pours: 6, par 6.
          Everyone is served.

        Nether Puddle is served, in 6 pours. That's par: it can't be done in fewer.
        You leave the thimble in the square. The sparrows are bathing in it.
        Type next to walk on, or restart to try again.

        Move 1: Everyone here has been served. Type next to walk on.
        """,
    )
  })
}

test "any part after the win is blamed, unless an earlier one is bad" with scenarios {
  with_game(() => {
    expect_sitting(
      "2",
      [
        "f j, p j t, f t, f t, s t",
        "s j, , serve Dunstan, f j",
        "s j, dance",
        "dance, s j",
        "s j,",
      ],
      """
        {nether_puddle}

        {nether_puddle_start}

        You draw 4 cups into the jug.
        You pour 3 cups from the jug into the thimble.
        The thimble brims, shivers, and grows from 3 to 4 cups!
        You draw 1 cup into the thimble.
        The thimble brims, shivers, and grows from 4 to 5 cups!
        You draw 1 cup into the thimble.
        The thimble brims, shivers, and grows from 5 to 6 cups!
        Edith takes exactly 5 cups, and thanks you.
        The thimble has stopped growing.
        With 2 cups left it can never brim again, though it can still hold water.
          thimble  0 of 6  [......]  can't brim again
          jug      1 of 4  [~...]
          Spring: 1 cup. Pours: 5, par 6.
          Dunstan wants 1.

        Move 2: Move 1 would win, so end the line there. No move was made.

        Move 2: Move 1 would win, so end the line there. No move was made.

        Move 1: I don't know that command. Type help for the list.

        Dunstan takes exactly 1 cup, and thanks you.
          thimble  0 of 6  [......]  grows by 1
          jug      0 of 4  [....]
          Spring: 1 cup. Pours: 6, par 6.
          Everyone is served.

        Nether Puddle is served, in 6 pours. That's par: it can't be done in fewer.
        You leave the thimble in the square. The sparrows are bathing in it.
        Type next to walk on, or restart to try again.
        """,
    )
  })
}

const to_and_fro = ", pour thimble into jug, pour jug into thimble"

test "a line of over 4,000 bytes is refused, and play goes on" with scenarios {
  with_game(() => {
    paste = "f t{to_and_fro.repeat(100)}"
    expect_sitting(
      "2",
      [paste[..4095], "fill jug".pad_end(4001), "look", "fill jug".pad_end(4000)],
      """
        {nether_puddle}

        {nether_puddle_start}

        That line is too long, so nothing was done. Type it in shorter pieces.

        That line is too long, so nothing was done. Type it in shorter pieces.

        {nether_puddle_start}

        You draw 4 cups into the jug.
          thimble  0 of 3  [...]   grows by 1
          jug      4 of 4  [~~~~]
          Spring: 3 cups. Pours: 1, par 6.
          Dunstan wants 1, Edith wants 5.
        """,
    )
  })
}

test "a route that's too long to paste is still read from the journal" with scenarios {
  with_game(() => {
    route = "fill thimble{to_and_fro.repeat(100)}"
    write_file("j", page(["at 2", "game 2: {route}"]))
    expect_sitting("--journal j", [route, "undo 201"], """
      {nether_puddle}

      You pick up where you left off.
        thimble  3 of 4  [~~~.]  grows by 1
        jug      0 of 4  [....]
        Spring: 4 cups. Pours: 201, par 6.
        Dunstan wants 1, Edith wants 5.
      Hopeless: there's enough water, but no way at all to measure it out.
      Undo 201 pours to have a chance again, or restart.

      That line is too long, so nothing was done. Type it in shorter pieces.

      You take back 201 pours.
      {nether_puddle_start}
      """)
  })
}
