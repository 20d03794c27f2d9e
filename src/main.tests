// These tests run the real main on a simulated machine.
import file_details
import sim
import tasks
import server/scenarios {
  CommandResult, HostProcess, becomes_true, main_host, read_file, remove_file, run_command,
  start_command, write_file,
}
import ./helpers { first_win, new_journey, page }
import ./journal

pub fn with_game(scene: fn()) { scenarios.run(main, autostart: false, scene) }

test "the game ends at quit, or when the input does" with scenarios {
  with_game(() => {
    quit = run_command("", input: "quit\nfill thimble\n")
    expect quit.exit_code == 0 and quit.stdout.ends_with("Goodbye.\n\n")

    ended = run_command("", input: "help\r\nfill thimble\npour thimble into thimble\nserve Bram")
    expect ended.exit_code == 0 and ended.stderr == ""
    expect ended.stdout.contains("Bram takes exactly 1 cup")
  })
}

test "a reader that goes away ends the game with 141" with scenarios {
  with_game(() => {
    process = start_command("")
    process.close_output()
    expect process.wait_for_exit(1m) == 141
  })
}

test "the command line chooses the first village" with scenarios {
  with_game(() => {
    expect run_command("").stdout.contains("== Little Dripping")
    expect run_command("12").stdout.contains("== Wellsworth")
    expect run_command("0").exit_code == 2 and run_command("13").exit_code == 2
    expect run_command("--help").stdout.contains("usage")
  })
}

// Starts a run, and waits for its welcome.
fn start_playing(arguments: Str) -> HostProcess {
  process = start_command(arguments)
  expect becomes_true(1m, () => process.stdout().ends_with("\n\n"))
  process
}

// Types the line, and waits for its reply.
fn say(process: HostProcess, line: Str) {
  before = process.stdout().size
  process.type_text("{line}\n")
  expect becomes_true(1m, () => process.stdout()[before..].ends_with("\n\n"))
}

fn disk_changes() -> Int { main_host().edit_disk((edit disk) => disk.changes_tried) }

fn refused(message: Str) -> CommandResult {
  CommandResult { exit_code: 2, stderr: "thimble: {message}\n" }
}

test "without a journal, no file is touched" with scenarios {
  with_game(() => {
    before = disk_changes()
    expect run_command("2", input: "fill jug\nnext\nquit\n").exit_code == 0
    expect disk_changes() == before
  })
}

test "a missing journal is made at the start" with scenarios {
  with_game(() => {
    expect run_command("--journal j") == run_command("") and read_file("j") == page(["at 1"])
    expect run_command("3 --journal k") == run_command("3") and read_file("k") == page(["at 3"])
  })
}

test "a village on the command line is travel, so only another one clears a won game"
    with scenarios {
  with_game(() => {
    _ = run_command("--journal j 2", input: "f j\np j t\nf t\nf t\ns t\ns j\n")
    won = read_file("j") else panic("it was saved")
    expect run_command("--journal j 2").stdout.ends_with("Everyone is served.\n\n")
    expect read_file("j") == won

    expect run_command("--journal j 3") == run_command("3")
    expect read_file("j") == page(["at 3", won.lines()[2]])
  })
}

test "a line that changes nothing writes nothing, and nor does starting again" with scenarios {
  with_game(() => {
    _ = run_command("--journal j 2", input: "fill jug\n")
    before = disk_changes()
    lines = "look\nhint\nhelp\nvillages\nvillage 2\nfill jug\nundo 2\ndance\n\nquit\n"
    expect run_command(each("--journal j", "--journal j 2"), input: lines).exit_code == 0
    expect disk_changes() == before
  })
}

test "a refused line of moves writes nothing, even if its first moves win" with scenarios {
  with_game(() => {
    _ = run_command("--journal j 2", input: "fill jug\n")
    before = disk_changes()
    run = run_command("--journal j", input: "p j t, f t, f t, s t, s j, f j\n")
    expect run.stdout.ends_with(
      "Move 6: Move 5 would win, so end the line there. No move was made.\n\n"
    )
    expect disk_changes() == before
  })
}

test "a damaged journal is refused, and left as it is" with scenarios {
  with_game(() => {
    (contents, line) = each(("", 1), (page(["at 2", "game 2: empty jug"]), 3))
    write_file("j", contents)
    expect run_command("--journal j 3", input: "fill jug\n")
      == refused("the journal j is damaged: line {line} is wrong or missing")
    expect read_file("j") == contents
  })
}

test "a journal that can't be opened or made stops the game at the start" with scenarios {
  with_game(() => {
    write_file("folder/private", page(["at 2"]))
    main_host().edit_disk((edit disk) => disk.denied = ["folder/private"])
    expect run_command("--journal folder/private")
      == refused("can't open the journal folder/private: access is denied")
    expect run_command("--journal folder")
      == refused("can't open the journal folder: it's a folder")
    expect run_command("--journal nowhere/j")
      == refused("can't open the journal nowhere/j: no such file or folder")
  })
}

test "a change that can't be saved gets no reply" with scenarios {
  with_game(() => {
    process = start_playing("--journal j 2")
    say(process, "fill jug")
    shown = process.stdout()
    main_host().edit_disk((edit disk) => disk.free_bytes = 0)
    process.type_text("{each("fill thimble", "p j t, f t", "undo", "next")}\nlook\n")
    expect process.wait_for_exit(1m) == 2 and process.stdout() == shown
    expect process.stderr().starts_with("thimble: can't save the journal j: ")
    expect run_command("--journal j 3") == CommandResult { exit_code: 2, stderr: process.stderr() }
    expect read_file("j") == page(["at 2", "game 2: fill jug"])
  })
}

test "a second run is refused while the first goes on, but not once that's killed" with scenarios {
  with_game(() => {
    first = start_playing("--journal j 2")
    for line in ["fill jug", "pour jug into thimble"] {
      expect run_command("--journal j 3") == refused("the journal j is in use by another game")
      say(first, line)
    }

    expect run_command("--journal other").exit_code == 0
    first.signal(:kill)
    _ = first.wait_for_exit(1m)
    expect run_command("--journal j").stdout.contains("Pours: 2, par 6.")
  })
}

test "a link leads to the same journal, and to the same lock" with scenarios {
  with_game(() => {
    write_file("folder/j", page(["at 2"]))
    main_host().edit_disk((edit disk) => {
      with Fs, Disk, FileInfo, FileControl = edit disk {
        file_details.make_symlink("folder/j", "link")
      }
    })

    say(start_playing("--journal link"), "fill jug")
    expect read_file("folder/j") == page(["at 2", "game 2: fill jug"])
    expect run_command("--journal folder/j")
      == refused("the journal folder/j is in use by another game")
  })
}

test "of runs that start together, each is either refused or has its move kept" with scenarios {
  with_game(() => {
    runs = simulate(
      only: [],
      () => tasks.map_index(3, at => run_command("--journal j {at + 1}", input: "fill thimble\n")),
    )
    kept = read_file("j") else panic("one of them made it")
    for at, run in runs {
      expect run.exit_code == 0 or run == refused("the journal j is in use by another game")
      expect kept.contains("game {at + 1}: fill thimble\n") == (run.exit_code == 0)
    }
  })
}

test "whatever fails, the journal has each change that got a reply" with scenarios {
  set_time_limit(120s)
  with_game(() => {
    // The journal before the welcome, and after each reply.
    stages: List<Text?> = [
      each(none, page(["at 1"])),
      page(["at 2"]),
      page(["at 2", "game 2: fill jug"]),
      page(["at 3", "game 2: fill jug"]),
    ]
    if stages[0] is some(contents) { write_file("j", contents) }

    run = simulate(() => run_command("--journal j 2", input: "fill jug\nnext\n"))
    replies = run.stdout.count("Spring: ")
    if run.exit_code == 0 { expect replies == 3 }
    if run.stderr.ends_with("it may or may not have the last change\n") {
      expect run.exit_code == 2 and stages[replies..replies + 2].has(read_file("j"))
    } else if run.exit_code is 0 | 2 {
      expect read_file("j") == stages[replies]
    } else {
      expect stages[replies..].has(read_file("j"))  // It was cut off, maybe just before a reply.
    }

    expect run_command("--journal j").exit_code == 0
  })
}

test "a save that fails after it has replaced the journal is put back" with scenarios {
  with_game(() => {
    before: Text? = each(none, page(["at 1"]))
    if before is some(contents) { write_file("j", contents) }
    run = simulate(
      replay: "error(Disk.sync_yielding, 2, failed(other))",
      () => run_command("--journal j 2"),
    )
    expect run == refused("can't save the journal j: the system reported an error")
    expect read_file("j") == before
  })
}

test "a failed save leaves alone a file that it didn't write" with scenarios {
  with_game(() => {
    process = start_playing("--journal j 2")
    main_host().edit_disk((edit disk) => disk.failing_syncs = 1)
    operation = each(1..=30)
    (exit_code, edited) = sim.pause_at_file_operation(
      operation,
      1m,
      () => {
        process.type_text("fill jug\n")
        process.wait_for_exit(2m)
      },
      _ => write_file("j", "edited by hand"),
    )

    if operation == 30 { expect edited is none }  // So no operation was left out.
    expect exit_code == 2
    expect read_file("j") == if edited is none { page(["at 2"]) } else { "edited by hand" }
  })
}

// Types a line that needs saving. The run has to stop with no reply, and blame the journal j.
fn expect_to_stop_at(process: HostProcess, line: Str) {
  shown = process.stdout()
  process.type_text("{line}\nlook\nquit\n")
  expect process.wait_for_exit(1m) == 2 and process.stdout() == shown
  expect process.stderr()
    == "thimble: the journal j has changed outside this game, and was left as it is\n"
}

test "a backup that's copied over the journal during play isn't overwritten" with scenarios {
  with_game(() => {
    process = start_playing("--journal j 2")
    backup = page(["at 2", "best 1: {first_win}"])
    write_file("j", backup)
    expect_to_stop_at(process, "f t")
    expect read_file("j") == backup
  })
}

test "a second run's win isn't overwritten, though the lock file was deleted" with scenarios {
  with_game(() => {
    first = start_playing("--journal j 2")
    remove_file("j.lock")
    expect run_command("--journal j 1", input: "{first_win}\n").exit_code == 0
    expect_to_stop_at(first, "f t")
    expect read_file("j") == page(["at 1", "best 1: {first_win}", "game 1: {first_win}"])
  })
}

test "a journal that can't be read any more isn't saved over" with scenarios {
  with_game(() => {
    process = start_playing("--journal j 2")
    main_host().edit_disk((edit disk) => disk.denied = ["j"])
    process.type_text("f t\n")
    expect process.wait_for_exit(1m) == 2
    expect process.stderr() == "thimble: can't save the journal j: access is denied\n"
    expect read_file("j") == page(["at 2"])
  })
}

type Place = Int where 0 <= it <= 63

type Meddling =
  | nothing
  | delete
  | write_again
  | cut_off(Place)
  | change_byte(Place)
  | add_line
  | restore_first
  | second_run

table Typed | line: Str {
  one_move  | "fill thimble"
  two_moves | "fill thimble, empty thimble"
  undo      | "undo"
  restart   | "restart"
  next      | "next"
  look      | "look"
  nonsense  | "dance"
}

type Turns = List<(Meddling, Typed)> where it.size <= 6

fn meddle(meddling: Meddling) {
  var contents = (read_file("j") else "").into_bytes()
  match meddling {
    :nothing => {}
    :delete => remove_file("j")
    :write_again => write_file("j", contents)
    :cut_off(size) => write_file("j", contents.first_items(size))
    :change_byte(at) => {
      if contents.size > 0 { contents[at % contents.size] = '3' }
      write_file("j", contents)
    }
    :add_line => write_file("j", concat([contents, "\n"]))
    :restore_first => write_file("j", page(["at 1"]))
    :second_run => {
      remove_file("j.lock")
      _ = run_command("--journal j", input: "fill thimble\n")
    }
  }
}

test "whatever else touches the journal, a run only replaces what it last read or saved" (
  turns: Turns,
) with scenarios {
  set_time_limit(120s)
  with_game(() => {
    var known = page(["at 1"]), without_journal = new_journey(1)
    write_file("j", known)
    process = start_playing("--journal j")
    for (meddling, typed) in turns {
      meddle(meddling)
      found = read_file("j")
      reply = without_journal.respond(typed.line)
      wanted = journal.encode(without_journal.progress)
      if wanted != known and found is some(contents) and contents != known {
        expect_to_stop_at(process, typed.line)
        expect read_file("j") == found
        return
      }

      say(process, typed.line)
      expect process.stdout().ends_with("\n\n{reply}\n\n")
      expect read_file("j") == if wanted == known { found } else { wanted }
      known = wanted
    }
  })
}

const too_long = "That line is too long, so nothing was done. Type it in shorter pieces."

test "a paste that the terminal has cut short isn't made in part" with scenarios {
  with_game(() => {
    paste = "f t" + ", pour thimble into jug, pour jug into thimble".repeat(100)
    run = run_command("--journal j 2", input: "{paste[..4095]}\n")
    expect read_file("j") == page(["at 2"])
    expect run == CommandResult { stdout: "{run_command("2").stdout}{too_long}\n\n" }
  })
}

// The limit is on the bytes as they arrive, which may be more or fewer than the line's characters.
test "a line is refused as too long just when it has over 4,000 bytes" with scenarios {
  set_time_limit(120s)
  with_game(() => {
    fillers: List<List<u8>> = [[' '], [','], [0xff], copy "é".bytes, copy ",p t j,p j t".bytes]
    filler = each(fillers)
    ending = each("\n", "\r\n", "")
    size = each(4000, 4001)
    start = each("f t", "restart ", "quit ", "")
    var line = copy start.bytes
    while line.size < size { line.extend(filler) }
    line.truncate(size)

    write_file("j", page(["at 2", "game 2: fill jug"]))
    run = run_command("--journal j", input: concat([line, ending]))
    expect run.exit_code == 0 and run.stdout.contains(too_long) == (size > 4000)
    if size > 4000 {
      expect read_file("j") == page(["at 2", "game 2: fill jug"])
      expect run.stdout == "{run_command("--journal j").stdout}{too_long}\n\n"
    }
  })
}
