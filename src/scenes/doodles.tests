// The scripts that `doodle` makes up.
import server/scenarios { CommandResult }
import ../main { play, run_tool }

with scenarios

test "a doodle's script begins with its seed" {
  saved = """
    seed 2
    canvas 10 10
    devices phone tablet laptop
    tablet offline
    laptop offline
    tablet online
    tablet fill 4,3
    wait 1
    laptop online
    sync
    """
  expect run_tool("doodle --seed 2 --steps 5 --script")
    == CommandResult { exit_code: 0, stdout: saved + "\n" }
  expect run_tool("doodle --script").stdout.starts_with("seed 1\n")
}

test "a long doodle has its number of steps, of every kind" {
  made_up = run_tool("doodle --steps 1000 --script").stdout

  // Three lines come first. Up to six bring the devices back, and the last one syncs them.
  expect 1004 <= made_up.lines().size <= 1010
  for verb in "paint erase fill clear flip rotate crop resize offline crash wait".words() {
    expect made_up.words().has(verb)
  }
}

test "a doodle ends in agreement, and another seed makes another" {
  played = run_tool("doodle --seed=-7")
  expect played.stdout.contains("the replicas agree")
  expect run_tool("doodle --seed=8") != played
}

// The saved script prints what the doodle prints, whether or not its seed is given again.
fn plays_back(doodle: Str, seed: Int?) -> Bool {
  option: Text = if seed is some(number) { " --seed={number}" } else { "" }
  (played, saved) = (run_tool("{doodle}{option}"), run_tool("{doodle}{option} --script").stdout)
  played.exit_code == 0 and play(saved) == played and run_tool("run -{option}", saved) == played
}

test "any saved doodle plays back" (seed: Int?, steps: u8) {
  expect plays_back("doodle --steps {steps}", seed)
}

// Seeds 38 and 2 once played back differently.
expect plays_back("doodle", each(38, 2, -7))
