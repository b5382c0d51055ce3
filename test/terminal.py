"""Runs the built program, $PROGRAM, on a pseudo-terminal, for the scripts in this folder."""
import fcntl
import os
import pty
import select
import struct
import subprocess
import termios

PATIENCE_SECONDS = 120

CTRL_Q = "\x11"
CTRL_R = "\x12"
CTRL_X = "\x18"
SHIFT_TAB = "\x1b[Z"

# What the program sends after each frame, and as it gives the shell its screen back.
END_OF_FRAME = "\x1b[?2026l"
LEAVE_SCREEN = "\x1b[?1049l"


class Form:
    def __init__(self, folder):
        self.keyboard, terminal = pty.openpty()
        fcntl.ioctl(terminal, termios.TIOCSWINSZ, struct.pack("4H", 24, 80, 0, 0))
        self.program = subprocess.Popen(
            [os.environ["PROGRAM"], folder],
            stdin=terminal,
            stdout=terminal,
            env={**os.environ, "TERM": "xterm"},
        )
        os.close(terminal)

    def press(self, keys, expected):
        """Types the keys, and waits until the program draws the expected text."""
        os.write(self.keyboard, keys.encode())
        drawn = b""
        while expected.encode() not in drawn:
            assert select.select([self.keyboard], [], [], PATIENCE_SECONDS)[0], drawn
            drawn = drawn[-4096:] + os.read(self.keyboard, 65536)

    def quit(self):
        self.press(CTRL_Q, LEAVE_SCREEN)
        assert self.program.wait(PATIENCE_SECONDS) == 0
