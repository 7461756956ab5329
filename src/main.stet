// The command line, and all of the program's input and output.
import cli
import io
import system
import ./generate { Day }
import ./script
import ./transcript
import ./workload { Count }

// Simulates show records that are edited in several regions, and the indexes that follow them.
data Options { command: Subcommand }

type Subcommand =
  | run(Run)            // play a script, and print its lookups and repairs
  | generate(Generate)  // print a made-up script of edits, lookups and faults

data Run {
  file: cli.File?,  // the script, or else standard input
  seed: Int = 1,    // decides which messages are lost, repeated and delayed
}

data Generate {
  seed: Int = 1,       // decides what happens
  regions: Count = 3,  // how many regions there are
  shows: Count = 5,    // how many shows they edit
  steps: Size = 100,   // how many commands to make up
  catchup: Bool,       // begin with `catchup on`
}

Options is cli.Cli { command as "COMMAND" }
Run is cli.Cli { file as "FILE" }
Generate is cli.Cli

fn report(exit_code: u8, message: Str) -> u8 {
  io.report(exit_code, "cast-indexes: {system.unquoted_line(message)}")
}

fn run(options: Run) -> u8 {
  bytes = io.reader_or_stdin(options.file?.path()).read_all() catch e { return report(2, "{e}") }
  text = bytes.utf8() else return report(1, "the script isn't UTF-8")
  parsed = script.parse(text) catch e { return report(1, "line {e.line_number}: {e.message}") }
  io.with_stdout(add => transcript.play(parsed, options.seed, line => add(line))) catch e {
    return report(3, "the output is incomplete: {e}")
  }

  0
}

fn print_day(options: Generate) -> u8 {
  Generate { seed, regions, shows, steps, catchup } = options
  day = Day { seed, regions, shows, steps, catchup }
  io.with_stdout(add => generate.write_script(day, piece => add(piece))) catch e {
    return report(3, "the output is incomplete: {e}")
  }

  0
}

fn main() -> u8 {
  options = cli.read<Options>("cast-indexes") catch e { return cli.report(e) }
  match options.command {
    :run(run_options) => run(run_options)
    :generate(generate_options) => print_day(generate_options)
  }
}
