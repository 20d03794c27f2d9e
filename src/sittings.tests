// Whole sittings, with all that they print. These run the real main on a simulated machine.
import server/scenarios { CommandResult, read_file, run_command, write_file }
import ./helpers { first_win, one_by_one, page, second_win }
import ./main { with_game }

const welcome = """
  THE GROWING THIMBLE
  Serve each villager exactly what they ask for, before the spring runs dry.
  Try "fill thimble", or type help.
  """

// Each village's tale, and its square before any pour.
const little_dripping = """
  == Little Dripping (village 1 of 12) ==
  A tailor with a hole in her pocket has dropped a thimble in the square.
  It grows each time it's filled to the brim, so think who should drink first.
  """

const little_dripping_start = """
    thimble  0 of 1  [.]  grows by 1
    Spring: 8 cups. Pours: 0, par 7.
    Ada wants 2, Bram wants 1, Cora wants 4.
  """

const nether_puddle = """
  == Nether Puddle (village 2 of 12) ==
  Another square, another thimble, and it's already too big for Dunstan.
  But what stays behind in a jug after a pour is a measure too.
  """

const nether_puddle_start = """
    thimble  0 of 3  [...]   grows by 1
    jug      0 of 4  [....]
    Spring: 7 cups. Pours: 0, par 6.
    Dunstan wants 1, Edith wants 5.
  """

const twice_brewed = """
  == Twice Brewed (village 3 of 12) ==
  This thimble grows two cups at a time, and skips the sizes in between.
  The brewers won't hear of rounding.
  """

const twice_brewed_start = """
    thimble  0 of 3  [...]      grows by 2
    jug      0 of 7  [.......]
    Spring: 15 cups. Pours: 0, par 7.
    Fern wants 5, Giles wants 8.
  """

const later_villages = """
     4  Odd Ending       par 8
     5  Market Sopping   par 9
     6  Walnut Bottom    par 10
     7  Great Gulping    par 10
     8  Long Swallow     par 11
     9  Threadbare       par 13
    10  Snail's Pace     par 13
    11  Much Spilling    par 14
    12  Wellsworth       par 18
  Type village and a number to go there.
  """

fn expect_sitting(arguments: Str, lines: [Text], replies: Str) {
  expect run_command(arguments, input: "{lines.join("\n")}\n")
    == CommandResult { stdout: "{welcome}\n\n{replies}\n\n" }
}

test "each village keeps its game, with no journal" with scenarios {
  with_game(() => {
    expect_sitting(
      "2",
      [
        "fill jug",
        "pour jug into thimble",
        "village 3",
        "fill jug",
        "villages",
        "village 2",
        "undo 2",
        "next",
        "village 2",
      ],
      """
        {nether_puddle}

        {nether_puddle_start}

        You draw 4 cups into the jug.
          thimble  0 of 3  [...]   grows by 1
          jug      4 of 4  [~~~~]
          Spring: 3 cups. Pours: 1, par 6.
          Dunstan wants 1, Edith wants 5.

        You pour 3 cups from the jug into the thimble.
        The thimble brims, shivers, and grows from 3 to 4 cups!
          thimble  3 of 4  [~~~.]  grows by 1
          jug      1 of 4  [~...]
          Spring: 3 cups. Pours: 2, par 6.
          Dunstan wants 1, Edith wants 5.

        {twice_brewed}

        {twice_brewed_start}

        You draw 7 cups into the jug.
          thimble  0 of 3  [...]      grows by 2
          jug      7 of 7  [~~~~~~~]
          Spring: 8 cups. Pours: 1, par 7.
          Fern wants 5, Giles wants 8.

           1  Little Dripping  par 7
           2  Nether Puddle    par 6   2 pours so far
        >  3  Twice Brewed     par 7   1 pour so far
        {later_villages}

        {nether_puddle}

        You pick up where you left off.
          thimble  3 of 4  [~~~.]  grows by 1
          jug      1 of 4  [~...]
          Spring: 3 cups. Pours: 2, par 6.
          Dunstan wants 1, Edith wants 5.

        You take back 2 pours.
        {nether_puddle_start}

        {twice_brewed}

        You pick up where you left off.
          thimble  0 of 3  [...]      grows by 2
          jug      7 of 7  [~~~~~~~]
          Spring: 8 cups. Pours: 1, par 7.
          Fern wants 5, Giles wants 8.

        {nether_puddle}

        {nether_puddle_start}
        """,
    )
  })
}

test "three evenings on one journal" with scenarios {
  with_game(() => {
    expect_sitting(
      "--journal j",
      one_by_one(first_win) + ["next", "fill jug", "pour jug into thimble"],
      """
        {little_dripping}

        {little_dripping_start}

        You draw 1 cup into the thimble.
        The thimble brims, shivers, and grows from 1 to 2 cups!
          thimble  1 of 2  [~.]  grows by 1
          Spring: 7 cups. Pours: 1, par 7.
          Ada wants 2, Bram wants 1, Cora wants 4.

        Bram takes exactly 1 cup, and thanks you.
          thimble  0 of 2  [..]  grows by 1
          Spring: 7 cups. Pours: 2, par 7.
          Ada wants 2, Cora wants 4.

        You draw 2 cups into the thimble.
        The thimble brims, shivers, and grows from 2 to 3 cups!
          thimble  2 of 3  [~~.]  grows by 1
          Spring: 5 cups. Pours: 3, par 7.
          Ada wants 2, Cora wants 4.

        Ada takes exactly 2 cups, and thanks you.
          thimble  0 of 3  [...]  grows by 1
          Spring: 5 cups. Pours: 4, par 7.
          Cora wants 4.

        You draw 3 cups into the thimble.
        The thimble brims, shivers, and grows from 3 to 4 cups!
          thimble  3 of 4  [~~~.]  grows by 1
          Spring: 2 cups. Pours: 5, par 7.
          Cora wants 4.

        You draw 1 cup into the thimble.
        The thimble brims, shivers, and grows from 4 to 5 cups!
          thimble  4 of 5  [~~~~.]  grows by 1
          Spring: 1 cup. Pours: 6, par 7.
          Cora wants 4.

        Cora takes exactly 4 cups, and thanks you.
          thimble  0 of 5  [.....]  grows by 1
          Spring: 1 cup. Pours: 7, par 7.
          Everyone is served.

        Little Dripping is served, in 7 pours. That's par: it can't be done in fewer.
        You leave the thimble in the square. It could pass for a teapot now.
        Type next to walk on, or restart to try again.

        {nether_puddle}

        {nether_puddle_start}

        You draw 4 cups into the jug.
          thimble  0 of 3  [...]   grows by 1
          jug      4 of 4  [~~~~]
          Spring: 3 cups. Pours: 1, par 6.
          Dunstan wants 1, Edith wants 5.

        You pour 3 cups from the jug into the thimble.
        The thimble brims, shivers, and grows from 3 to 4 cups!
          thimble  3 of 4  [~~~.]  grows by 1
          jug      1 of 4  [~...]
          Spring: 3 cups. Pours: 2, par 6.
          Dunstan wants 1, Edith wants 5.
        """,
    )

    expect_sitting("--journal j", ["undo", "village 1", "fill thimble", "villages", "quit"], """
      {nether_puddle}

      You pick up where you left off.
        thimble  3 of 4  [~~~.]  grows by 1
        jug      1 of 4  [~...]
        Spring: 3 cups. Pours: 2, par 6.
        Dunstan wants 1, Edith wants 5.

      You take back 1 pour.
        thimble  0 of 3  [...]   grows by 1
        jug      4 of 4  [~~~~]
        Spring: 3 cups. Pours: 1, par 6.
        Dunstan wants 1, Edith wants 5.

      {little_dripping}

      {little_dripping_start}

      You draw 1 cup into the thimble.
      The thimble brims, shivers, and grows from 1 to 2 cups!
        thimble  1 of 2  [~.]  grows by 1
        Spring: 7 cups. Pours: 1, par 7.
        Ada wants 2, Bram wants 1, Cora wants 4.

      >  1  Little Dripping  par 7   served in 7, 1 pour so far
         2  Nether Puddle    par 6   1 pour so far
         3  Twice Brewed     par 7
      {later_villages}

      Goodbye.
      """)

    expect_sitting("--journal j 2", ["undo", "village 1"], """
      {nether_puddle}

      You pick up where you left off.
        thimble  0 of 3  [...]   grows by 1
        jug      4 of 4  [~~~~]
        Spring: 3 cups. Pours: 1, par 6.
        Dunstan wants 1, Edith wants 5.

      You take back 1 pour.
      {nether_puddle_start}

      {little_dripping}

      You pick up where you left off.
        thimble  1 of 2  [~.]  grows by 1
        Spring: 7 cups. Pours: 1, par 7.
        Ada wants 2, Bram wants 1, Cora wants 4.
      """)
  })
}

test "a won game is picked up, undone and bettered" with scenarios {
  with_game(() => {
    write_file(
      "j",
      """
        The Growing Thimble journal
        at 2
        game 1: fill thimble, fill thimble
        best 2: fill jug, pour jug into thimble, fill thimble, fill thimble, serve thimble to Edith, fill thimble, serve thimble to Dunstan
        game 2: fill jug, pour jug into thimble, fill thimble, fill thimble, serve thimble to Edith, fill thimble, serve thimble to Dunstan
        end

        """,
    )

    expect_sitting(
      "--journal j",
      ["undo", "restart"] + one_by_one(second_win) + ["village 1", "villages", "village 2"],
      """
        {nether_puddle}

        You pick up where you left off.
          thimble  0 of 6  [......]  grows by 1
          jug      1 of 4  [~...]
          Spring: 0 cups. Pours: 7, par 6.
          Everyone is served.

        You take back 1 pour.
          thimble  1 of 6  [~.....]  can't brim again
          jug      1 of 4  [~...]
          Spring: 0 cups. Pours: 6, par 6.
          Dunstan wants 1.

        You take back 6 pours.
        {nether_puddle_start}

        You draw 4 cups into the jug.
          thimble  0 of 3  [...]   grows by 1
          jug      4 of 4  [~~~~]
          Spring: 3 cups. Pours: 1, par 6.
          Dunstan wants 1, Edith wants 5.

        You pour 3 cups from the jug into the thimble.
        The thimble brims, shivers, and grows from 3 to 4 cups!
          thimble  3 of 4  [~~~.]  grows by 1
          jug      1 of 4  [~...]
          Spring: 3 cups. Pours: 2, par 6.
          Dunstan wants 1, Edith wants 5.

        You draw 1 cup into the thimble.
        The thimble brims, shivers, and grows from 4 to 5 cups!
          thimble  4 of 5  [~~~~.]  grows by 1
          jug      1 of 4  [~...]
          Spring: 2 cups. Pours: 3, par 6.
          Dunstan wants 1, Edith wants 5.

        You draw 1 cup into the thimble.
        The thimble brims, shivers, and grows from 5 to 6 cups!
          thimble  5 of 6  [~~~~~.]  grows by 1
          jug      1 of 4  [~...]
          Spring: 1 cup. Pours: 4, par 6.
          Dunstan wants 1, Edith wants 5.

        Edith takes exactly 5 cups, and thanks you.
        The thimble has stopped growing.
        With 2 cups left it can never brim again, though it can still hold water.
          thimble  0 of 6  [......]  can't brim again
          jug      1 of 4  [~...]
          Spring: 1 cup. Pours: 5, par 6.
          Dunstan wants 1.

        Dunstan takes exactly 1 cup, and thanks you.
          thimble  0 of 6  [......]  grows by 1
          jug      0 of 4  [....]
          Spring: 1 cup. Pours: 6, par 6.
          Everyone is served.

        Nether Puddle is served, in 6 pours. That's par: it can't be done in fewer.
        You leave the thimble in the square. The sparrows are bathing in it.
        Type next to walk on, or restart to try again.

        {little_dripping}

        You pick up where you left off.
          thimble  2 of 3  [~~.]  grows by 1
          Spring: 6 cups. Pours: 2, par 7.
          Ada wants 2, Bram wants 1, Cora wants 4.
        Hopeless: there's enough water, but no way at all to measure it out.
        Undo 1 pour to have a chance again, or restart.

        >  1  Little Dripping  par 7   2 pours so far
           2  Nether Puddle    par 6   served in 6
           3  Twice Brewed     par 7
        {later_villages}

        {nether_puddle}

        {nether_puddle_start}
        """,
    )
  })
}

test "a best that doesn't win, or a journal with no end, is refused" with scenarios {
  with_game(() => {
    write_file(
      "j",
      """
        The Growing Thimble journal
        at 1
        best 1: fill thimble, serve thimble to Bram
        end

        """,
    )
    expect run_command("--journal j", input: "fill thimble\n") == CommandResult {
      exit_code: 2,
      stderr: "thimble: the journal j is damaged: line 3 is wrong or missing\n",
    }

    write_file(
      "j",
      """
        The Growing Thimble journal
        at 2
        best 1: {first_win}
        game 2: fill jug

        """,
    )
    expect run_command("--journal j", input: "fill thimble\n") == CommandResult {
      exit_code: 2,
      stderr: "thimble: the journal j is damaged: line 5 is wrong or missing\n",
    }
  })
}

test "two moves share a line, and undo takes back one" with scenarios {
  with_game(() => {
    expect_sitting("2", ["fill jug, pour jug into thimble", "undo"], """
      {nether_puddle}

      {nether_puddle_start}

      You draw 4 cups into the jug.
      You pour 3 cups from the jug into the thimble.
      The thimble brims, shivers, and grows from 3 to 4 cups!
        thimble  3 of 4  [~~~.]  grows by 1
        jug      1 of 4  [~...]
        Spring: 3 cups. Pours: 2, par 6.
        Dunstan wants 1, Edith wants 5.

      You take back 1 pour.
        thimble  0 of 3  [...]   grows by 1
        jug      4 of 4  [~~~~]
        Spring: 3 cups. Pours: 1, par 6.
        Dunstan wants 1, Edith wants 5.
      """)
  })
}

test "a village is won in two lines" with scenarios {
  with_game(() => {
    expect_sitting("", ["f t,s Bram,f t , s t", "hint", "f t, f t, serve to Cora", "villages"], """
      {little_dripping}

      {little_dripping_start}

      You draw 1 cup into the thimble.
      The thimble brims, shivers, and grows from 1 to 2 cups!
      Bram takes exactly 1 cup, and thanks you.
      You draw 2 cups into the thimble.
      The thimble brims, shivers, and grows from 2 to 3 cups!
      Ada takes exactly 2 cups, and thanks you.
        thimble  0 of 3  [...]  grows by 1
        Spring: 5 cups. Pours: 4, par 7.
        Cora wants 4.

      Try: fill thimble. You can finish in 3 pours from here.

      You draw 3 cups into the thimble.
      The thimble brims, shivers, and grows from 3 to 4 cups!
      You draw 1 cup into the thimble.
      The thimble brims, shivers, and grows from 4 to 5 cups!
      Cora takes exactly 4 cups, and thanks you.
        thimble  0 of 5  [.....]  grows by 1
        Spring: 1 cup. Pours: 7, par 7.
        Everyone is served.

      Little Dripping is served, in 7 pours. That's par: it can't be done in fewer.
      You leave the thimble in the square. It could pass for a teapot now.
      Type next to walk on, or restart to try again.

      >  1  Little Dripping  par 7   served in 7
         2  Nether Puddle    par 6
         3  Twice Brewed     par 7
      {later_villages}
      """)
  })
}

test "a refused line names its first bad move" with scenarios {
  with_game(() => {
    expect_sitting(
      "2",
      [
        "pour jug into thimble, fill jug",
        "dance, fill jug",
        ", fill bucket, fill jug",
        "next, fill jug",
        "quit, fill jug",
        "look",
      ],
      """
        {nether_puddle}

        {nether_puddle_start}

        Move 1: The jug is empty.

        Move 1: I don't know that command. Type help for the list.

        Move 1: Name a vessel there: thimble, jug.

        Move 1: Only moves can share a line.

        Move 1: Only moves can share a line.

        {nether_puddle_start}
        """,
    )
  })
}

test "blank parts are skipped, and help tells of commas" with scenarios {
  with_game(() => {
    expect_sitting(
      "3",
      [", fill jug,, pour jug into thimble,", "undo,", " , ,", "serve jug to Fern,", "help"],
      """
        {twice_brewed}

        {twice_brewed_start}

        You draw 7 cups into the jug.
        You pour 3 cups from the jug into the thimble.
        The thimble brims, shivers, and grows from 3 to 5 cups!
          thimble  3 of 5  [~~~..]    grows by 2
          jug      4 of 7  [~~~~...]
          Spring: 8 cups. Pours: 2, par 7.
          Fern wants 5, Giles wants 8.

        You take back 1 pour.
          thimble  0 of 3  [...]      grows by 2
          jug      7 of 7  [~~~~~~~]
          Spring: 8 cups. Pours: 1, par 7.
          Fern wants 5, Giles wants 8.

          thimble  0 of 3  [...]      grows by 2
          jug      7 of 7  [~~~~~~~]
          Spring: 8 cups. Pours: 1, par 7.
          Fern wants 5, Giles wants 8.

        Fern wants exactly 5 cups, and the jug holds 7.

        Serve each villager an exact amount, in any order. The spring is never refilled.
        An enchanted vessel grows each time it's filled to the brim, and never shrinks.
        Every fill, pour, emptying and serving counts as one pour. Par is the fewest.

          fill VESSEL               fill it from the spring
          pour VESSEL into VESSEL   pour until one is empty or the other is full
          empty VESSEL              tip it out on the ground, for good
          serve VESSEL to VILLAGER  hand over an exact amount (one name will do)
          undo [NUMBER]             take back the last pour, or several
          restart                   take back all of them
          look                      show the square again
          next                      walk on to the next village
          village [NUMBER]          list the villages, or go to one
          help                      show this
          hint                      show the best pour from here
          quit                      leave the game

        Words can be cut short: "p t j" pours the thimble into the jug.
        Commas join moves: "f j, p j t" fills the jug, then pours it into the thimble.
        To keep your progress, start the game with --journal FILE.
        """,
    )
  })
}

test "a pasted route is scored and kept in the journal" with scenarios {
  with_game(() => {
    expect_sitting("--journal j", [first_win, "next", "fill jug, pour jug into thimble"], """
      {little_dripping}

      {little_dripping_start}

      You draw 1 cup into the thimble.
      The thimble brims, shivers, and grows from 1 to 2 cups!
      Bram takes exactly 1 cup, and thanks you.
      You draw 2 cups into the thimble.
      The thimble brims, shivers, and grows from 2 to 3 cups!
      Ada takes exactly 2 cups, and thanks you.
      You draw 3 cups into the thimble.
      The thimble brims, shivers, and grows from 3 to 4 cups!
      You draw 1 cup into the thimble.
      The thimble brims, shivers, and grows from 4 to 5 cups!
      Cora takes exactly 4 cups, and thanks you.
        thimble  0 of 5  [.....]  grows by 1
        Spring: 1 cup. Pours: 7, par 7.
        Everyone is served.

      Little Dripping is served, in 7 pours. That's par: it can't be done in fewer.
      You leave the thimble in the square. It could pass for a teapot now.
      Type next to walk on, or restart to try again.

      {nether_puddle}

      {nether_puddle_start}

      You draw 4 cups into the jug.
      You pour 3 cups from the jug into the thimble.
      The thimble brims, shivers, and grows from 3 to 4 cups!
        thimble  3 of 4  [~~~.]  grows by 1
        jug      1 of 4  [~...]
        Spring: 3 cups. Pours: 2, par 6.
        Dunstan wants 1, Edith wants 5.
      """)

    expect_sitting("--journal j", ["undo", "village 1", "villages"], """
      {nether_puddle}

      You pick up where you left off.
        thimble  3 of 4  [~~~.]  grows by 1
        jug      1 of 4  [~...]
        Spring: 3 cups. Pours: 2, par 6.
        Dunstan wants 1, Edith wants 5.

      You take back 1 pour.
        thimble  0 of 3  [...]   grows by 1
        jug      4 of 4  [~~~~]
        Spring: 3 cups. Pours: 1, par 6.
        Dunstan wants 1, Edith wants 5.

      {little_dripping}

      {little_dripping_start}

      >  1  Little Dripping  par 7   served in 7
         2  Nether Puddle    par 6   1 pour so far
         3  Twice Brewed     par 7
      {later_villages}
      """)
  })
}

test "only restart in full takes back every pour" with scenarios {
  with_game(() => {
    expect_sitting("2", ["r", "f j", "p j t", "R", "restar", "undo", "Restart"], """
      {nether_puddle}

      {nether_puddle_start}

      To take back every pour, type restart in full.

      You draw 4 cups into the jug.
        thimble  0 of 3  [...]   grows by 1
        jug      4 of 4  [~~~~]
        Spring: 3 cups. Pours: 1, par 6.
        Dunstan wants 1, Edith wants 5.

      You pour 3 cups from the jug into the thimble.
      The thimble brims, shivers, and grows from 3 to 4 cups!
        thimble  3 of 4  [~~~.]  grows by 1
        jug      1 of 4  [~...]
        Spring: 3 cups. Pours: 2, par 6.
        Dunstan wants 1, Edith wants 5.

      To take back every pour, type restart in full.

      To take back every pour, type restart in full.

      You take back 1 pour.
        thimble  0 of 3  [...]   grows by 1
        jug      4 of 4  [~~~~]
        Spring: 3 cups. Pours: 1, par 6.
        Dunstan wants 1, Edith wants 5.

      You take back 1 pour.
      {nether_puddle_start}
      """)
  })
}

test "a stray r leaves the journal's game to be picked up" with scenarios {
  with_game(() => {
    expect_sitting("--journal j 2", ["f j, p j t", "r", "res,", "f t, r"], """
      {nether_puddle}

      {nether_puddle_start}

      You draw 4 cups into the jug.
      You pour 3 cups from the jug into the thimble.
      The thimble brims, shivers, and grows from 3 to 4 cups!
        thimble  3 of 4  [~~~.]  grows by 1
        jug      1 of 4  [~...]
        Spring: 3 cups. Pours: 2, par 6.
        Dunstan wants 1, Edith wants 5.

      To take back every pour, type restart in full.

      To take back every pour, type restart in full.

      Move 2: Only moves can share a line.
      """)

    expect_sitting("--journal j", ["undo"], """
      {nether_puddle}

      You pick up where you left off.
        thimble  3 of 4  [~~~.]  grows by 1
        jug      1 of 4  [~...]
        Spring: 3 cups. Pours: 2, par 6.
        Dunstan wants 1, Edith wants 5.

      You take back 1 pour.
        thimble  0 of 3  [...]   grows by 1
        jug      4 of 4  [~~~~]
        Spring: 3 cups. Pours: 1, par 6.
        Dunstan wants 1, Edith wants 5.
      """)
  })
}

test "a line that goes on past its win gets no score" with scenarios {
  with_game(() => {
    expect_sitting(
      "2",
      [
        "f j, p j t, f t, f t, s t, s j, f j",
        "f j, p j t, f t, f t, s t, s j, next",
        "villages",
        "f j, p j t, f t, f t, s t, s j",
        "f j, f t",
      ],
      """
        {nether_puddle}

        {nether_puddle_start}

        Move 7: Move 6 would win, so end the line there. No move was made.

        Move 7: Move 6 would win, so end the line there. No move was made.

           1  Little Dripping  par 7
        >  2  Nether Puddle    par 6
           3  Twice Brewed     par 7
        {later_villages}

        You draw 4 cups into the jug.
        You pour 3 cups from the jug into the thimble.
        The thimble brims, shivers, and grows from 3 to 4 cups!
        You draw 1 cup into the thimble.
        The thimble brims, shivers, and grows from 4 to 5 cups!
        You draw 1 cup into the thimble.
        The thimble brims, shivers, and grows from 5 to 6 cups!
        Edith takes exactly 5 cups, and thanks you.
        The thimble has stopped growing.
        With 2 cups left it can never brim again, though it can still hold water.
        Dunstan takes exactly 1 cup, and thanks you.
          thimble  0 of 6  [......]  grows by 1
          jug      0 of 4  [....]
          Spring: 1 cup. Pours: 6, par 6.
          Everyone is served.

        Nether Puddle is served, in 6 pours. That's par: it can't be done in fewer.
        You leave the thimble in the square. The sparrows are bathing in it.
        Type next to walk on, or restart to try again.

        Move 1: Everyone here has been served. Type next to walk on.
        """,
    )
  })
}

test "any part after the win is blamed, unless an earlier one is bad" with scenarios {
  with_game(() => {
    expect_sitting(
      "2",
      [
        "f j, p j t, f t, f t, s t",
        "s j, , serve Dunstan, f j",
        "s j, dance",
        "dance, s j",
        "s j,",
      ],
      """
        {nether_puddle}

        {nether_puddle_start}

        You draw 4 cups into the jug.
        You pour 3 cups from the jug into the thimble.
        The thimble brims, shivers, and grows from 3 to 4 cups!
        You draw 1 cup into the thimble.
        The thimble brims, shivers, and grows from 4 to 5 cups!
        You draw 1 cup into the thimble.
        The thimble brims, shivers, and grows from 5 to 6 cups!
        Edith takes exactly 5 cups, and thanks you.
        The thimble has stopped growing.
        With 2 cups left it can never brim again, though it can still hold water.
          thimble  0 of 6  [......]  can't brim again
          jug      1 of 4  [~...]
          Spring: 1 cup. Pours: 5, par 6.
          Dunstan wants 1.

        Move 2: Move 1 would win, so end the line there. No move was made.

        Move 2: Move 1 would win, so end the line there. No move was made.

        Move 1: I don't know that command. Type help for the list.

        Dunstan takes exactly 1 cup, and thanks you.
          thimble  0 of 6  [......]  grows by 1
          jug      0 of 4  [....]
          Spring: 1 cup. Pours: 6, par 6.
          Everyone is served.

        Nether Puddle is served, in 6 pours. That's par: it can't be done in fewer.
        You leave the thimble in the square. The sparrows are bathing in it.
        Type next to walk on, or restart to try again.
        """,
    )
  })
}

const to_and_fro = ", pour thimble into jug, pour jug into thimble"

test "a line of over 4,000 bytes is refused, and play goes on" with scenarios {
  with_game(() => {
    paste = "f t{to_and_fro.repeat(100)}"
    expect_sitting(
      "2",
      [paste[..4095], "fill jug".pad_end(4001), "look", "fill jug".pad_end(4000)],
      """
        {nether_puddle}

        {nether_puddle_start}

        That line is too long, so nothing was done. Type it in shorter pieces.

        That line is too long, so nothing was done. Type it in shorter pieces.

        {nether_puddle_start}

        You draw 4 cups into the jug.
          thimble  0 of 3  [...]   grows by 1
          jug      4 of 4  [~~~~]
          Spring: 3 cups. Pours: 1, par 6.
          Dunstan wants 1, Edith wants 5.
        """,
    )
  })
}

test "a route that's too long to paste is still read from the journal" with scenarios {
  with_game(() => {
    route = "fill thimble{to_and_fro.repeat(100)}"
    write_file("j", page(["at 2", "game 2: {route}"]))
    expect_sitting("--journal j", [route, "undo 201"], """
      {nether_puddle}

      You pick up where you left off.
        thimble  3 of 4  [~~~.]  grows by 1
        jug      0 of 4  [....]
        Spring: 4 cups. Pours: 201, par 6.
        Dunstan wants 1, Edith wants 5.
      Hopeless: there's enough water, but no way at all to measure it out.
      Undo 201 pours to have a chance again, or restart.

      That line is too long, so nothing was done. Type it in shorter pieces.

      You take back 201 pours.
      {nether_puddle_start}
      """)
  })
}

test "each refusal gives its reason, and play goes on" with scenarios {
  with_game(() => {
    expect_sitting(
      "2",
      [
        "undo",
        "e t",
        "FILL the Jug\r",
        "f j",
        "p j j",
        "s j e",
        "s j",
        "s Edith",
        "pour jug from thimble",
        "serve zed",
        "village 13",
        "undo 0",
        "undo 2",
        "f t",
        "f t",
      ],
      """
        {nether_puddle}

        {nether_puddle_start}

        You haven't poured anything yet.

        The thimble is empty.

        You draw 4 cups into the jug.
          thimble  0 of 3  [...]   grows by 1
          jug      4 of 4  [~~~~]
          Spring: 3 cups. Pours: 1, par 6.
          Dunstan wants 1, Edith wants 5.

        The jug is already full.

        You can't pour a vessel into itself.

        Edith wants exactly 5 cups, and the jug holds 4.

        The jug holds 4 cups, and nobody is waiting for that.

        Edith wants exactly 5 cups, and no vessel holds that.

        Say it like this: pour VESSEL into VESSEL

        Name a vessel or a villager there: thimble, jug, Dunstan, Edith.

        The villages are numbered from 1 to 12.

        Say it like this: undo [NUMBER]

        You've only made 1 pour.

        You draw 3 cups into the thimble. The spring runs dry.
        The thimble brims, shivers, and grows from 3 to 4 cups!
          thimble  3 of 4  [~~~.]  grows by 1
          jug      4 of 4  [~~~~]
          Spring: 0 cups. Pours: 2, par 6.
          Dunstan wants 1, Edith wants 5.
        Hopeless: there's enough water, but no way at all to measure it out.
        Undo 1 pour to have a chance again, or restart.

        The spring is dry.
        """,
    )
  })
}

test "a refusal speaks of the game at that point in the line" with scenarios {
  with_game(() => {
    expect_sitting(
      "2",
      ["f j, p j t, s j, s Dunstan", "f j, f j", "f j, p j t, s j, f j, p j t, p j t, s t", "hint"],
      """
        {nether_puddle}

        {nether_puddle_start}

        Move 4: Dunstan has already been served.

        Move 2: The jug is already full.

        You draw 4 cups into the jug.
        You pour 3 cups from the jug into the thimble.
        The thimble brims, shivers, and grows from 3 to 4 cups!
        Dunstan takes exactly 1 cup, and thanks you.
        You draw 3 cups into the jug. The spring runs dry.
        You pour 1 cup from the jug into the thimble.
        The thimble brims, shivers, and grows from 4 to 5 cups!
        You pour 1 cup from the jug into the thimble.
        The thimble brims, shivers, and grows from 5 to 6 cups!
        Edith takes exactly 5 cups, and thanks you.
          thimble  0 of 6  [......]  grows by 1
          jug      1 of 4  [~...]
          Spring: 0 cups. Pours: 7, par 6.
          Everyone is served.

        Nether Puddle is served, in 7 pours. That's 1 over par.
        You leave the thimble in the square. The sparrows are bathing in it.
        Type next to walk on, or restart to try again.

        Everyone here has been served. Type next to walk on.
        """,
    )
  })
}

test "one spill outgrows two vessels, and the hint has no way on" with scenarios {
  with_game(() => {
    expect_sitting(
      "6",
      [
        "fill thimble, fill thimble, pour thimble into walnut, fill walnut, fill walnut, "
          + "fill walnut, fill walnut, fill walnut",
        "empty walnut",
        "hint",
      ],
      """
        == Walnut Bottom (village 6 of 12) ==
        The thimble rolled into a walnut shell, and the enchantment rubbed off.
        There isn't an honest jug in the place, nor a cup to spare.

          thimble  0 of 2  [..]    grows by 1
          walnut   0 of 4  [....]  grows by 2
          Spring: 15 cups. Pours: 0, par 10.
          Clem wants 1, Dot wants 5, Elias wants 9.

        You draw 2 cups into the thimble.
        The thimble brims, shivers, and grows from 2 to 3 cups!
        You draw 1 cup into the thimble.
        The thimble brims, shivers, and grows from 3 to 4 cups!
        You pour 3 cups from the thimble into the walnut.
        You draw 1 cup into the walnut.
        The walnut brims, shivers, and grows from 4 to 6 cups!
        You draw 2 cups into the walnut.
        The walnut brims, shivers, and grows from 6 to 8 cups!
        You draw 2 cups into the walnut.
        The walnut brims, shivers, and grows from 8 to 10 cups!
        You draw 2 cups into the walnut.
        The walnut brims, shivers, and grows from 10 to 12 cups!
        You draw 2 cups into the walnut.
        The walnut brims, shivers, and grows from 12 to 14 cups!
          thimble  0 of 4    [....]            grows by 1
          walnut   12 of 14  [~~~~~~~~~~~~..]  grows by 2
          Spring: 3 cups. Pours: 8, par 10.
          Clem wants 1, Dot wants 5, Elias wants 9.

        You tip 12 cups from the walnut onto the cobbles.
        Warning: the thimble has outgrown its usefulness.
        With 3 cups left it can never brim again, though it can still hold water.
        Warning: the walnut has outgrown its usefulness.
        With 3 cups left it can never brim again, though it can still hold water.
          thimble  0 of 4   [....]            can't brim again
          walnut   0 of 14  [..............]  can't brim again
          Spring: 3 cups. Pours: 9, par 10.
          Clem wants 1, Dot wants 5, Elias wants 9.
        Hopeless: the villagers still want 15 cups, and you have 3 in all.
        Undo 1 pour to have a chance again, or restart.

        Hopeless: the villagers still want 15 cups, and you have 3 in all.
        Undo 1 pour to have a chance again, or restart.
        """,
    )
  })
}

test "the last thirsty village is served, and the road goes round" with scenarios {
  with_game(() => {
    write_file("j", page([
      "at 12",
      "best 1: {first_win}",
      "best 2: {second_win}",
      "best 3: fill jug, pour jug into thimble, pour jug into thimble, serve thimble to Fern, fill thimble, fill thimble, serve thimble to Giles",
      "best 4: fill pail, pour pail into thimble, fill thimble, pour thimble into pail, serve thimble to Hob, pour pail into thimble, fill thimble, serve thimble to Ivy",
      "best 5: fill thimble, fill pail, pour thimble into jug, pour pail into thimble, pour jug into thimble, pour jug into thimble, serve thimble to Bess, fill thimble, serve thimble to Ansel",
      "best 6: fill walnut, pour walnut into thimble, pour walnut into thimble, serve walnut to Clem, fill walnut, pour thimble into walnut, pour thimble into walnut, serve walnut to Elias, fill walnut, serve walnut to Dot",
      "best 7: fill pail, pour pail into thimble, serve pail to Gil, pour thimble into pail, fill pail, pour pail into thimble, serve thimble to Flora, fill thimble, fill thimble, serve thimble to Hester",
      "best 8: fill thimble, fill thimble, fill thimble, fill thimble, pour thimble into jug, serve thimble to Agnes, fill thimble, pour jug into thimble, serve jug to Isaac, pour thimble into jug, serve thimble to Barnaby",
      "best 9: fill thimble, fill thimble, pour thimble into jug, serve thimble to Cecily, pour jug into thimble, fill jug, pour jug into thimble, pour thimble into pail, pour pail into jug, serve pail to Davy, fill pail, pour jug into pail, serve pail to Effie",
      "best 10: fill thimble, fill thimble, fill shell, pour shell into pail, fill shell, pour thimble into shell, pour pail into shell, serve pail to Finn, pour shell into pail, pour pail into thimble, fill thimble, serve thimble to Hugh, serve pail to Greta",
      "best 11: fill thimble, fill thimble, fill pail, pour thimble into jug, empty thimble, pour jug into thimble, pour pail into jug, pour jug into thimble, serve jug to Ida, pour thimble into jug, serve thimble to Alfred, fill thimble, pour jug into thimble, serve thimble to Bridget",
    ]))

    expect_sitting(
      "--journal j",
      [
        "next",
        "fill mug, pour mug into thimble, serve mug to Cuthbert, pour thimble into mug, "
          + "fill thimble, fill thimble, pour thimble into jug, serve thimble to Daisy, "
          + "pour jug into thimble, fill jug, pour jug into thimble, fill jug, "
          + "pour jug into thimble, pour thimble into mug, serve thimble to Gran, "
          + "fill thimble, pour mug into thimble, serve thimble to Emery",
        "villages",
        "next",
      ],
      """
        == Wellsworth (village 12 of 12) ==
        The tailor is home, and this is the last thimble that she has.
        The whole family has come out to see what it will amount to.

          thimble  0 of 1  [.]       grows by 5
          mug      0 of 3  [...]
          jug      0 of 6  [......]
          Spring: 31 cups. Pours: 0, par 18.
          Cuthbert wants 2, Daisy wants 5, Emery wants 8, Gran wants 14.

        This is the last thirsty village.
          thimble  0 of 1  [.]       grows by 5
          mug      0 of 3  [...]
          jug      0 of 6  [......]
          Spring: 31 cups. Pours: 0, par 18.
          Cuthbert wants 2, Daisy wants 5, Emery wants 8, Gran wants 14.

        You draw 3 cups into the mug.
        You pour 1 cup from the mug into the thimble.
        The thimble brims, shivers, and grows from 1 to 6 cups!
        Cuthbert takes exactly 2 cups, and thanks you.
        You pour 1 cup from the thimble into the mug.
        You draw 6 cups into the thimble.
        The thimble brims, shivers, and grows from 6 to 11 cups!
        You draw 5 cups into the thimble.
        The thimble brims, shivers, and grows from 11 to 16 cups!
        You pour 6 cups from the thimble into the jug.
        Daisy takes exactly 5 cups, and thanks you.
        You pour 6 cups from the jug into the thimble.
        You draw 6 cups into the jug.
        You pour 6 cups from the jug into the thimble.
        You draw 6 cups into the jug.
        You pour 4 cups from the jug into the thimble.
        The thimble brims, shivers, and grows from 16 to 21 cups!
        You pour 2 cups from the thimble into the mug.
        Gran takes exactly 14 cups, and thanks you.
        The thimble has stopped growing.
        With 10 cups left it can never brim again, though it can still hold water.
        You draw 5 cups into the thimble. The spring runs dry.
        You pour 3 cups from the mug into the thimble.
        Emery takes exactly 8 cups, and thanks you.
          thimble  0 of 21  [.....................]  grows by 5
          mug      0 of 3   [...]
          jug      2 of 6   [~~....]
          Spring: 0 cups. Pours: 18, par 18.
          Everyone is served.

        Wellsworth is served, in 18 pours. That's par: it can't be done in fewer.
        The thimble settles into the ground with a sigh. The village has a well.
        Every village is served, and the tailor mends her pocket at last.
        Type villages to see your scores.

           1  Little Dripping  par 7   served in 7
           2  Nether Puddle    par 6   served in 6
           3  Twice Brewed     par 7   served in 7
           4  Odd Ending       par 8   served in 8
           5  Market Sopping   par 9   served in 9
           6  Walnut Bottom    par 10  served in 10
           7  Great Gulping    par 10  served in 10
           8  Long Swallow     par 11  served in 11
           9  Threadbare       par 13  served in 13
          10  Snail's Pace     par 13  served in 13
          11  Much Spilling    par 14  served in 14
        > 12  Wellsworth       par 18  served in 18
        Type village and a number to go there.

        {little_dripping}

        {little_dripping_start}
        """,
    )
  })
}

test "a journal with a move cut short, or a won game in another village, is left untouched"
    with scenarios {
  with_game(() => {
    contents = each(
      page(["at 2", "game 1: fill thimble", "game 2: f j"]),
      page(["at 1", "best 2: {second_win}", "game 2: {second_win}"]),
    )
    write_file("j", contents)
    expect run_command("--journal j", input: "look\n") == CommandResult {
      exit_code: 2,
      stderr: "thimble: the journal j is damaged: line 4 is wrong or missing\n",
    }

    expect read_file("j") == contents
  })
}
