// These tests run the real main on a simulated machine.
import server/scenarios { CommandResult, run_command, start_command, write_file }

// The pins aren't at the ends of the list, and "Epic" is too long for a set of 20 minutes.
const list = """
  title,key,tempo,length
  Three,Bm,120,4:00
  Last,A,130,3:30
  Epic,C,60,12:00
  Two,G,110,3:00
  First,C,100,3:15
  """

const pinned = "songs.csv --opener first --closer Last"

fn with_tool(scene: fn()) {
  scenarios.run(main, autostart: false, files: [("songs.csv", list)], scene)
}

fn refusal(message: Str) -> CommandResult {
  CommandResult { exit_code: 2, stderr: "setlist: {message}\n" }
}

const best_sheet = """
  #  Title  Key  BPM  Length  Cost  = key  + tempo  + energy
  1  First  C    100    3:15
  2  Two    G    110    3:00    20     10       10         0
  3  Three  Bm   120    4:00    20     10       10         0
  4  Last   A    130    3:30    20     10       10         0

  Total cost: 60
  Length: 13:45 of 20:00
  Found by: chain 1

  Left out for lack of time:
    Epic (12:00)

  """

test "it prints the best order of the songs that fit" with scenarios {
  with_tool(() => {
    expect run_command("{pinned} --limit 20:00 --chains 1 --rounds 2")
      == CommandResult { stdout: best_sheet }
  })
}

test "--verbose tells of new best orders and restarts" with scenarios {
  with_tool(() => {
    expect run_command("{pinned} --limit 20:00 --chains 1 --rounds 4 --patience 2 -v")
      == CommandResult {
        stdout: best_sheet,
        stderr: "chain 1 found cost 60\nchain 1 restarts from cost 60\n",
      }
  })
}

test "a limit with room for only the pins gives a set of two" with scenarios {
  with_tool(() => {
    result = run_command("{pinned} --limit 6:45 --rounds 2")
    expect result.exit_code == 0
      and result.stdout.contains("\nTotal cost: 180\nLength: 6:45 of 6:45\n")
  })
}

// Counts the restarts in a set of only the pins, where no chain can ever improve.
fn restarts(options: Str) -> Int {
  run_command("{pinned} --limit 6:45 -v {options}").stderr.count("restarts")
}

test "the search has the chains, rounds and patience that are asked for" with scenarios {
  with_tool(() => {
    expect restarts("--chains 3 --rounds 10 --patience 2") == 3 * 4
    expect restarts("--chains 3 --rounds 11 --patience 2") == 3 * 5
  })
}

test "by default it has 8 chains, 200 rounds and a patience of 20" with scenarios {
  with_tool(() => {
    expect restarts("--rounds 2 --patience 1") == 8
    expect restarts("--chains 1 --patience 1") == 199
    expect restarts("--chains 1 --rounds 20") == 0 and restarts("--chains 1 --rounds 21") == 1
  })
}

test "pins that can't be honored are refused" with scenarios {
  with_tool(() => {
    expect run_command("{pinned} --limit 6:44")
      == refusal("the opener (3:15) and the closer (3:30) don't fit in 6:44")
    expect run_command("songs.csv --opener Nope --closer Last --limit 20:00")
      == refusal(`the opener "Nope" isn't in the list`)
    expect run_command("songs.csv --opener First --closer Nope --limit 20:00")
      == refusal(`the closer "Nope" isn't in the list`)
    expect run_command("songs.csv --opener Last --closer last --limit 20:00")
      == refusal("the opener and the closer are the same song")
  })
}

test "a list that can't be read is refused" with scenarios {
  with_tool(() => {
    expect run_command("x --opener a --closer b --limit 20:00")
      == refusal(`"x": no such file or folder`)
    write_file("songs.csv", "{list}\nOdd,H,100,3:00")
    expect run_command("{pinned} --limit 20:00")
      == refusal("line 7: the key must be one such as C, F#m or Bb minor")
  })
}

test "an option out of range is refused by its name" with scenarios {
  with_tool(() => {
    for option in ["--chains", "--rounds", "--patience"] {
      result = run_command("{pinned} --limit 20:00 {option} 0")
      expect result.exit_code == 2 and result.stdout == "" and result.stderr.contains(option)
    }

    expect run_command("{pinned} --limit 20").stderr.contains("must be a length such as")
  })
}

test "a reader that goes away ends the tool with 141" with scenarios {
  with_tool(() => {
    process = start_command("{pinned} --limit 20:00 --rounds 1")
    process.close_output()
    expect process.wait_for_exit(1m) == 141
  })
}
