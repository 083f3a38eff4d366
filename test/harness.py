"""What the scripts share: the built program, $PROGRAM, on a terminal, and a way to run their checks."""
import fcntl
import os
import pty
import re
import select
import signal
import struct
import termios
import threading
import time
from pathlib import Path

RIGHT, DOWN, PAGE_DOWN, END = "\x1b[C", "\x1b[B", "\x1b[6~", "\x1b[F"


def run_checks(*checks, seconds):
    """Runs each check in an empty folder of its own."""
    signal.alarm(seconds)  # A program that hangs fails the script, and loses its terminal.
    top = Path.cwd()
    for check in checks:
        print(check.__name__, flush=True)
        (top / check.__name__).mkdir()
        os.chdir(top / check.__name__)
        check()


def wait_out_warning():
    """Leaves a warning on the screen for long enough that a save overrules it."""
    time.sleep(1.5)


class Session:
    """Starts the program on an 80 by 24 terminal of its own, and waits for its first screen."""

    def __init__(self, *arguments):
        self.output = b""
        self.keyboard, self.terminal = pty.openpty()
        fcntl.ioctl(self.terminal, termios.TIOCSWINSZ, struct.pack("4H", 24, 80, 0, 0))
        self.child = os.fork()
        if self.child == 0:
            os.setsid()
            fcntl.ioctl(self.terminal, termios.TIOCSCTTY, 0)
            for stream in range(3):
                os.dup2(self.terminal, stream)
            os.execv(os.environ["PROGRAM"], ["regrouper", *map(str, arguments)])
        self.wait_for("q quit")

    def type(self, keys):
        os.write(self.keyboard, keys.encode())

    def wait_for(self, text):
        """Reads on until the program draws the text. Returns the words that it drew meanwhile."""
        start = len(self.output)
        while text.encode() not in self.output[start:]:
            self._read()
        drawn = self.output[start:].decode(errors="replace")
        return " ".join(re.sub(r"\x1b\[[\d;?]*[a-zA-Z]", " ", drawn).split())

    def press(self, keys, expected):
        self.type(keys)
        return self.wait_for(expected)

    def leave(self, keys):
        """Types the keys, which have to end the session cleanly."""
        # The terminal may not have room for them all until its output is read.
        typist = threading.Thread(target=self.type, args=[keys])
        typist.start()
        assert self.wait_for_end() == 0 and b"panic" not in self.output.lower()
        typist.join()

    def stall(self):
        termios.tcflow(self.terminal, termios.TCOOFF)

    def resume(self):
        termios.tcflow(self.terminal, termios.TCOON)

    def send_signal(self, kind=signal.SIGTERM):
        os.kill(self.child, kind)

    def close_terminal(self):
        os.close(self.keyboard)
        self.keyboard = None

    def hang_up(self):
        self.close_terminal()
        self.wait_for_end()

    def wait_for_end(self):
        """Lets the terminal take output again, if it's still there. Returns the exit code."""
        if self.keyboard is None:
            _, status = os.waitpid(self.child, 0)
        else:
            self.resume()
            has_ended = False
            while not has_ended:
                has_ended, status = os.waitpid(self.child, os.WNOHANG)
                while self._read(timeout=0.02):
                    pass
            os.close(self.keyboard)
        os.close(self.terminal)
        return os.waitstatus_to_exitcode(status)

    def _read(self, timeout=None):
        """Returns whether any output came in time."""
        is_ready = select.select([self.keyboard], [], [], timeout)[0]
        chunk = os.read(self.keyboard, 65536) if is_ready else b""
        self.output += chunk
        return bool(chunk)
