// The command. Only this module reads or prints anything.
import cli
import io
import system
import ./doodle
import ./playback
import ./script { ScriptError }

// Simulates devices that draw one nonogram together, over an unreliable network.
data Options {
  seed: Int?,  // decides every random choice (by default the script's own seed, or else 1)
  command: Command,
}

type Command =
  | run(script: cli.FileOrDash)  // play a script, and print each device's puzzle
  | doodle(Doodle)               // make up a script for three devices, and play it

data Doodle {
  steps: u32 = 60,  // how many steps to make up
  script: Bool,     // print the script and don't play it
}

Doodle is cli.Cli
Options is cli.Cli { command as "COMMAND" }

fn run(options: Options) {
  match options.command {
    :run(file) => playback.play(read_script(file), options.seed, text => io.write_stdout(text))
    :doodle(wanted) => {
      made_up = doodle.make_script(options.seed else script.default_seed, wanted.steps)
      if wanted.script { return io.write_stdout(made_up) }
      playback.play(made_up, none, text => io.write_stdout(text))
    }
  }
}

// Stops at the first bytes that aren't text, which the parser then reports. So a binary file or a
// device isn't read to its end.
fn read_script(file: cli.FileOrDash) -> List<u8> {
  var input = io.reader_or_stdin(file.path()), source = List<u8>()
  while input.read_until('\n') is some(piece) {
    source.extend(piece)
    source.push('\n')
    if piece.utf8() is none { break }
  }

  source
}

fn main() -> u8 {
  options = cli.read<Options>("canvas") catch e { return cli.report(e) }
  run(options) catch e {
    return match e {
      ScriptError(bad) =>
        io.report(1, "canvas: line {bad.line_number}: {system.unquoted_line(bad.message)}")
      io.Error(reason) => io.report(2, "canvas: {reason}")
    }
  }

  0
}
