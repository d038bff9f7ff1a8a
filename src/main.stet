// The command line. Only this module reads or writes anything.
import cli
import io
import printf
import ./crank
import ./marks
import ./report
import ./scene { Scene }
import ./sheet

// Paints a landscape that rolls past in time with a song.
type Command =
  | plan(sheet: cli.File)  // check a cue sheet, and print how to crank it

Command is cli.Cli

fn load(file: cli.File) -> Scene { scene.compose(sheet.read(io.read_text(file.path()))) }

fn run(command: Command) {
  match command {
    :plan(file) => io.write_stdout(report.timetable(load(file)))
  }
}

fn complain(exit_code: u8, messages: [Text]) -> u8 {
  for message in messages {
    io.print_error("scroll: {printf.replace_control_chars(message)}")
  }

  exit_code
}

fn main() -> u8 {
  command = cli.read<Command>("scroll") catch e { return cli.report(e) }
  run(command) catch failure {
    return match failure {
      sheet.Mistakes(e) => complain(1, e.messages)
      crank.Unplayable(e) => complain(1, e.messages)
      marks.Crowded(e) => complain(1, e.messages)
      io.Error(e) => complain(2, ["{e}"])
    }
  }

  0
}
