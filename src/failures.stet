// The ways that a command can fail. Each holds the message for the user.
import cli

pub type Failure = bad_input(Text) | bad_usage(Text) | lost_output(Text)

pub fn bad_file(file: cli.File, problem: Str) -> Failure { :bad_input("{file.text()}: {problem}") }
