#!/usr/bin/env python3
# Presses Ctrl-C in the built program, $PROGRAM, on a real terminal.
import os
import pty
import resource
import select
import signal
import time

CTRL_C, CTRL_D, CTRL_BACKSLASH = "\x03", "\x04", "\x1c"


class Terminal:
    def __init__(self, *command):
        self.pid, self.fd = pty.fork()
        if self.pid == 0:
            # A job that was started in the background would pass on that it ignores these.
            signal.signal(signal.SIGINT, signal.SIG_DFL)
            signal.signal(signal.SIGQUIT, signal.SIG_DFL)
            resource.setrlimit(resource.RLIMIT_CORE, (0, 0))
            os.execvp(command[0], command)
        self.unread = b""

    def type(self, keys):
        os.write(self.fd, keys.encode())

    # Returns false if the program has ended.
    def read(self):
        assert select.select([self.fd], [], [], 60)[0], f"it's stuck after {self.unread[-500:]}"
        try:
            more = os.read(self.fd, 1 << 16)
        except OSError:
            return False
        self.unread += more
        return more != b""

    # Returns what's shown before the text.
    def expect(self, text):
        while text.encode() not in self.unread:
            assert self.read(), f"it ended before {text!r}, after {self.unread[-500:]}"
        before, _, self.unread = self.unread.partition(text.encode())
        return before.decode()

    # It's negative if a signal ended the program.
    def exit_code(self):
        while self.read():
            pass
        return os.waitstatus_to_exitcode(os.waitpid(self.pid, 0)[1])

    def expect_spire(self):
        self.type("tally\n")
        before = self.expect("15 balls and 29 struts.\r\n  blue2 10")
        assert "there's no" not in before, before
        self.expect("> ")


def start_with_spire():
    toy = Terminal(os.environ["PROGRAM"])
    toy.expect("> ")
    toy.type("sample spire\n")
    toy.expect("Starting from 15 balls and 29 struts.\r\n> ")
    return toy


# Ctrl-C drops a half-typed line, and gives a fresh prompt.
toy = start_with_spire()
toy.type("strut hu")
toy.expect("strut hu")
toy.type(CTRL_C)
toy.expect("\r\n> ")
toy.expect_spire()

# So it does each time, even if Ctrl-D has passed the line's first part to the program.
for keys in ["", "clear", "clear" + CTRL_D] * 2:
    toy.type(keys)
    time.sleep(0.3)
    toy.type(CTRL_C)
    toy.expect("\r\n> ")
    toy.expect_spire()

# A command runs to its end, however often it's pressed meanwhile.
toy.type("repeat along b1+1 10000\n")
toy.expect("Repeated")
toy.expect("> ")
toy.type("list\n")
toy.expect("ball 1 (hub)")
for _ in range(100):
    toy.type(CTRL_C)
    time.sleep(0.005)
toy.type("undo\n")
while b"Undone, leaving 15 balls and 29 struts." not in toy.unread:
    toy.unread = toy.unread[-100:]
    assert toy.read(), "it ended during the command"
toy.expect_spire()

# There are still three ways to leave.
for keys, code in [("quit\n", 0), (CTRL_D, 0), (CTRL_BACKSLASH, -signal.SIGQUIT)]:
    toy.type(CTRL_C)
    toy.expect("\r\n> ")
    toy.type(keys)
    assert toy.exit_code() == code, keys
    toy = start_with_spire()
toy.type("quit\n")

# Ctrl-C ends a script, from a file or a pipe.
with open("long.txt", "w") as script:
    script.write("sample hyperdodecahedron\n" + "list\n" * 10000)
os.mkfifo("pipe")
pipe = os.open("pipe", os.O_RDWR)
os.write(pipe, b"sample hyperdodecahedron\n")
for source in ["long.txt", "< long.txt", "< pipe"]:
    toy = Terminal("sh", "-c", f'exec "$PROGRAM" {source}')
    toy.expect("Starting from")
    toy.type(CTRL_C)
    assert toy.exit_code() == -signal.SIGINT, source
