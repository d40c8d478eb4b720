// Runs the real main on a simulated machine. This file has the helpers for that, and the tests of
// the search's options and of exit codes. The command's other tests are in command/, by topic.
import shlex
import server/scenarios { CommandResult, run_command, start_command }
import ./repertoire { list_of }

with scenarios

// The pins aren't at the ends of the list, and "Epic" is too long for a set of 20 minutes.
pub const short_list = """
  title,key,tempo,length
  Three,Bm,120,4:00
  Last,A,130,3:30
  Epic,C,60,12:00
  Two,G,110,3:00
  First,C,100,3:15
  """

pub const pinned = "songs.csv --opener first --closer Last"

fn with_list(list: Str, scene: fn()) {
  scenarios.run(main, autostart: false, files: [("songs.csv", list)], scene)
}

// Runs the command on a new machine, whose songs.csv holds `list`.
pub fn run_tool(arguments: Str, list: Str = short_list) -> CommandResult {
  var result: CommandResult? = none
  with_list(list, () => { result = run_command(arguments) })
  result else panic("the scene has run")
}

// Runs one chain with a fixed seed, so that even the chain that's named is known.
pub fn run_gig(
  list: Str,
  options: Str,
  opener: Str = "Lights Up",
  closer: Str = "Last Train Home",
) -> CommandResult {
  pins = shlex.join(["--opener", opener, "--closer", closer])
  run_tool("songs.csv {pins} {options} --chains 1 --seed 1", list)
}

pub fn printed(sheet: Str) -> CommandResult { CommandResult { stdout: sheet } }

pub fn refused(message: Str) -> CommandResult {
  CommandResult { exit_code: 2, stderr: "setlist: {message}\n" }
}

const best_sheet = """
  #  Title  Key  BPM  Length  Cost  = key  + tempo  + energy
  1  First  C    100    3:15
  2  Two    G    110    3:00    20     10       10         0
  3  Three  Bm   120    4:00    20     10       10         0
  4  Last   A    130    3:30    20     10       10         0

  Total cost: 60
  Length: 13:45 of 20:00
  Found by: chain 1

  Left out for lack of time:
    Epic (12:00)

  """

test "it prints the best order of the songs that fit" {
  expect run_tool("{pinned} --limit 20:00 --chains 1 --rounds 2") == printed(best_sheet)
}

test "--verbose tells of new best orders and restarts" {
  expect run_tool("{pinned} --limit 20:00 --chains 1 --rounds 4 --patience 2 -v") == CommandResult {
    stdout: best_sheet,
    stderr: "chain 1 found cost 60\nchain 1 restarts from cost 60\n",
  }
}

test "the chain that holds the best order is restarted from it, even if no song can move" {
  listed = list_of(["Lights Up", "Last Train Home", "Northbound"])
  sheet = """
    #  Title            Key  BPM  Length  Cost  = key  + tempo  + energy
    1  Lights Up        G    124    3:20
    2  Northbound       A    138    3:40    60     40       20         0
    3  Last Train Home  E    168    4:45   100     10       90         0

    Total cost: 160
    Length: 11:45 of 15:00
    Found by: chain 1

    """

  expect run_gig(listed, "--limit 15:00 --verbose --rounds 3 --patience 2") == CommandResult {
    stdout: sheet,
    stderr: "chain 1 found cost 160\nchain 1 restarts from cost 160\n",
  }
}

// Counts the restarts in a set of only the pins, where no chain can ever improve.
fn restarts(options: Str) -> Int {
  run_tool("{pinned} --limit 6:45 -v {options}").stderr.count("restarts")
}

test "the search has the chains, rounds and patience that are asked for" {
  expect restarts("--chains 3 --rounds 10 --patience 2") == 3 * 4
  expect restarts("--chains 3 --rounds 11 --patience 2") == 3 * 5
}

test "by default it has 8 chains, 200 rounds and a patience of 20" {
  expect restarts("--rounds 2 --patience 1") == 8
  expect restarts("--chains 1 --patience 1") == 199
  expect restarts("--chains 1 --rounds 20") == 0 and restarts("--chains 1 --rounds 21") == 1
}

test "an option out of range is refused by its name" {
  for option in ["--chains", "--rounds", "--patience"] {
    result = run_tool("{pinned} --limit 20:00 {option} 0")
    expect result.exit_code == 2 and result.stdout == "" and result.stderr.contains(option)
  }

  expect run_tool("{pinned} --limit 20").stderr.contains("must be a length such as")
}

test "a reader that goes away ends the tool with 141" {
  with_list(short_list, () => {
    process = start_command("{pinned} --limit 20:00 --rounds 1")
    process.close_output()
    expect process.wait_for_exit(1m) == 141
  })
}
