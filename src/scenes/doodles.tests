// The scripts that `doodle` makes up.
import server/scenarios { CommandResult }
import ../main { play, run_tool }

with scenarios

test "a doodle's script begins with its seed" {
  saved = """
    seed 2
    canvas 10 10
    devices phone tablet laptop
    tablet offline
    laptop offline
    tablet online
    tablet fill 4,3
    wait 1
    laptop online
    sync
    """
  expect run_tool("doodle --seed 2 --steps 5 --script")
    == CommandResult { exit_code: 0, stdout: saved + "\n" }
  expect run_tool("doodle --script").stdout.starts_with("seed 1\n")
}

test "a long doodle has its number of steps, of every kind" {
  made_up = run_tool("doodle --steps 1000 --script").stdout

  // Three lines come first. Up to six bring the devices back, and the last one syncs them.
  expect 1004 <= made_up.lines().size <= 1010
  for verb in "paint erase fill clear flip rotate crop resize offline crash wait".words() {
    expect made_up.words().has(verb)
  }
}

test "a doodle's script plays the same run again" {
  played = run_tool("doodle --seed=-7")
  expect played.stdout.contains("the replicas agree")
  expect run_tool("run - --seed=-7", input: run_tool("doodle --seed=-7 --script").stdout) == played
  expect run_tool("doodle --seed=8") != played
}

test "a saved doodle plays back without its seed being given again" {
  seed = each(38, 2)
  saved = run_tool("doodle --seed {seed} --script").stdout
  expect play(saved) == run_tool("doodle --seed {seed}")
}

test "any saved doodle prints what that doodle prints" (seed: Int?, steps: u8) {
  option: Text = if seed is some(number) { " --seed={number}" } else { "" }
  command = "doodle --steps {steps}{option}"
  played = run_tool(command)
  expect played.exit_code == 0
  expect play(run_tool("{command} --script").stdout) == played
}
