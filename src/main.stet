// struts [SCRIPT]
//
// Reads commands a line at a time, from a person at a terminal or from a script. A script exits
// with 1 if its last check found a gap, and with 2 after a mistake.
import cli
import io
import sockets { SignalQueue }
import system
import tasks
import terminal
import unix { Terminal }
import ./buffer { Buffer }
import ./command { Refusal }
import ./session { Session }
import ./sketch { Screen }

// Replies to a script are printed in batches of about this size.
const max_held_bytes = 64 * 1024

// An exact ball-and-strut construction toy. Start it, and type `help`.
data Options {
  script: cli.File?,  // run the commands in this file, in place of standard input
}

Options is cli.Cli { script as "SCRIPT" }

// The terminal is measured for each picture, since it may have been resized.
fn measure_screen() -> Screen {
  has_color = terminal.palette(:output) is not :plain | :no_color
  match Terminal.size(:output) {
    // Two rows are left for the command and the next prompt.
    :ok(columns, rows) if columns >= 1 and rows >= 3 => Screen {
      columns,
      rows: rows - 2,
      has_color,
    }
    else => Screen { has_color }
  }
}

// Asks for a line, and asks again whenever Ctrl-C is pressed. Returns none at the end of the input.
fn prompt(edit input: io.Reader, interrupts: SignalQueue) -> List<u8>? {
  _ = interrupts.next(wait: 0s)  // One that came during the last command needs no other prompt.
  io.write_stdout("> ")
  while not input.buffered().has('\n') {
    size = input.buffered().size

    // A read that's canceled loses nothing, and `read_line` reports any other failure.
    (_, interrupt) = tasks.race(
      () => {
        _ = input.fill(size + 1) catch _ {}
      },
      () => interrupts.next(),
    )
    if (interrupt else interrupts.next(wait: 0s)) is not none {
      // The terminal drops what it holds of the line, but Ctrl-D may have passed some on.
      input.skip(size)
      io.write_stdout("\n> ")
    } else if input.buffered().size == size {
      break
    }
  }

  input.read_line()
}

// A person can try again after a mistake.
fn converse(edit input: io.Reader, interrupts: SignalQueue) -> u8 {
  var toy = Session.new()
  io.write_stdout("Golden struts. Type `help` for the commands.\n")
  while not toy.has_quit {
    line = prompt(edit input, interrupts) else break
    var reply = Buffer()
    toy.run_line(line, edit reply, measure_screen) catch Refusal(refusal) {
      _ = io.report(2, "{system.unquoted_line(refusal.message)}")
      continue
    }

    io.write_stdout(reply.contents())
  }

  0
}

// A script stops at its first mistake, since later lines would build on what isn't there.
fn run_script(edit input: io.Reader) -> u8 {
  var toy = Session.new(), replies = Buffer(), line_number = 0
  while not toy.has_quit {
    line_size = input.buffered().find_or_end('\n')
    is_buffered = line_size < input.buffered().size

    // Replies aren't held during a read, which may wait, or a command that may take long.
    is_quick = input.buffered().starts_with("strut") or input.buffered().starts_with("ball")
    if not (is_buffered and is_quick) or replies.size > max_held_bytes { print(edit replies) }

    line_number += 1
    {
      if is_buffered {
        toy.run_line(input.buffered()[..line_size], edit replies, measure_screen)
        input.skip(line_size + 1)
      } else {
        toy.run_line(input.read_line() else break, edit replies, measure_screen)
      }
    } catch Refusal(refusal) {
      print(edit replies)
      return io.report(2, "struts: line {line_number}: {system.unquoted_line(refusal.message)}")
    }
  }

  print(edit replies)
  if toy.is_last_check_open { 1 } else { 0 }
}

fn print(edit replies: Buffer) {
  io.with_stdout(add => add(replies.contents()))
  replies.truncate(0)
}

fn run(options: Options) -> u8 {
  var input = io.reader_or_stdin(options.script?.path())
  is_person = options.script is none and Terminal.is_terminal(:input)
  if not is_person { return run_script(edit input) }
  sockets.receive_signals([:int], interrupts => converse(edit input, interrupts))
}

fn main() -> u8 {
  options = cli.read<Options>("struts") catch error { return cli.report(error) }
  run(options) catch error { io.report(2, "struts: {error}") }
}
