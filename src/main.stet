// struts [SCRIPT]
//
// Reads commands a line at a time, from a person at a terminal or from a script. A script exits
// with 1 if its last check found a gap, and with 2 after a mistake.
import cli
import io
import system
import terminal
import unix { Terminal }
import ./command { Refusal }
import ./session { Session }
import ./sketch { Screen }

// An exact ball-and-strut construction toy. Start it, and type `help`.
data Options {
  script: cli.File?,  // run the commands in this file, in place of standard input
}

Options is cli.Cli { script as "SCRIPT" }

// The terminal is measured for each command, since it may have been resized.
fn run_line(edit toy: Session, line: [u8]) -> Text {
  has_color = terminal.palette(:output) is not :plain | :no_color
  toy.screen = match Terminal.size(:output) {
    // Two rows are left for the command and the next prompt.
    :ok(columns, rows) if columns >= 1 and rows >= 3 => Screen {
      columns,
      rows: rows - 2,
      has_color,
    }
    else => Screen { has_color }
  }

  toy.run(line.utf8_lossy())
}

// A person can try again after a mistake.
fn converse(edit input: io.Reader) -> u8 {
  var toy = Session.new()
  io.write_stdout("Golden struts. Type `help` for the commands.\n")
  while not toy.has_quit {
    io.write_stdout("> ")
    line = input.read_line() else break
    reply = run_line(edit toy, line) catch Refusal(refusal) {
      _ = io.report(2, "{system.unquoted_line(refusal.message)}")
      continue
    }

    io.write_stdout(reply)
  }

  0
}

// A script stops at its first mistake, since later lines would build on what isn't there.
fn run_script(edit input: io.Reader) -> u8 {
  var toy = Session.new(), line_number = 0
  while not toy.has_quit and input.read_line() is some(line) {
    line_number += 1
    reply = run_line(edit toy, line) catch Refusal(refusal) {
      return io.report(2, "struts: line {line_number}: {system.unquoted_line(refusal.message)}")
    }

    io.with_stdout(add => add(reply))
  }

  if toy.is_last_check_open { 1 } else { 0 }
}

fn run(options: Options) -> u8 {
  var input = io.reader_or_stdin(options.script?.path())
  is_person = options.script is none and Terminal.is_terminal(:input)
  if is_person { converse(edit input) } else { run_script(edit input) }
}

fn main() -> u8 {
  options = cli.read<Options>("struts") catch error { return cli.report(error) }
  run(options) catch error { io.report(2, "struts: {error}") }
}
