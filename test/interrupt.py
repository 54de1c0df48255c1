#!/usr/bin/env python3
# Presses Ctrl-C in the built program, $PROGRAM, on a real terminal.
import os
import pty
import select
import signal

CTRL_C = "\x03"


class Terminal:
    def __init__(self, *command):
        self.pid, self.fd = pty.fork()
        if self.pid == 0:
            # A job that was started in the background would pass on that it ignores these.
            signal.signal(signal.SIGINT, signal.SIG_DFL)
            signal.signal(signal.SIGQUIT, signal.SIG_DFL)
            os.execvp(command[0], command)
        self.unread = b""

    def type(self, keys):
        os.write(self.fd, keys.encode())

    # Returns false if the program has ended.
    def read(self):
        assert select.select([self.fd], [], [], 60)[0], f"it's stuck after {self.unread[-500:]}"
        try:
            more = os.read(self.fd, 1 << 16)
        except OSError:
            return False
        self.unread += more
        return more != b""

    # Returns what's shown before the text.
    def expect(self, text):
        while text.encode() not in self.unread:
            assert self.read(), f"it ended before {text!r}, after {self.unread[-500:]}"
        before, _, self.unread = self.unread.partition(text.encode())
        return before.decode()

    def expect_spire(self):
        self.type("tally\n")
        before = self.expect("15 balls and 29 struts.\r\n  blue2 10")
        assert "there's no" not in before, before
        self.expect("> ")


def start_with_spire():
    toy = Terminal(os.environ["PROGRAM"])
    toy.expect("> ")
    toy.type("sample spire\n")
    toy.expect("Starting from 15 balls and 29 struts.\r\n> ")
    return toy


# Ctrl-C drops a half-typed line, and gives a fresh prompt.
toy = start_with_spire()
toy.type("strut hu")
toy.expect("strut hu")
toy.type(CTRL_C)
toy.expect("\r\n> ")
toy.expect_spire()
