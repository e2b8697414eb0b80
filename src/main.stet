import cli
import io
import system
import ./filing
import ./show
import ./sort

// Nothing is written but the span file and the scratch file, which has no name.
claim never uses files except [files.read, sort.save, filing.Scratch.append]

// Files laser survey points by power line span, and ranks where trees come closest.
type Command =
  | sort(sort.Options)  // save the points by span, and print the work list
  | show(show.Options)  // print a span file's index, or one span's points

Command is cli.Cli

// Prints the message on standard error, with any control characters escaped, and returns the code.
fn report(exit_code: u8, message: Str) -> u8 {
  io.report(exit_code, "spansort: {system.unquoted_line(message)}")
}

fn run(command: Command) {
  match command {
    :sort(options) => sort.run(options)
    :show(options) => show.run(options)
  }
}

fn main() -> u8 {
  command = cli.read<Command>("spansort", reject_repeats: true) catch e { return cli.report(e) }
  run(command) catch failure {
    return match failure {
      :bad_input(message) => report(1, message)
      :bad_usage(message) => report(2, message)
      :lost_output(message) => report(3, message)
    }
  }

  0
}
