#!/usr/bin/env python3
"""Types numbers into the built program, $PROGRAM, and compares the screen with Python's answers."""
import codecs
import decimal
import fcntl
import math
import os
import pty
import random
import re
import select
import struct
import subprocess
import termios
import time
from decimal import Decimal

# The screen is wide enough that no float's digits wrap.
COLUMNS, ROWS = 1200, 30
DIGITS_COLUMN = 15
LONG_NUMBER_DIGITS = 100_000

# This is more than the 16 MiB that term_ui delivers as one event, unless it's told otherwise.
HUGE_PASTE_DIGITS = 24_000_000
SECONDS_TO_SEND = 60

decimal.getcontext().prec = 2 * LONG_NUMBER_DIGITS
decimal.getcontext().traps[decimal.Inexact] = True


class Terminal:
    """Runs the program, and follows as much of its output as it takes to place the text."""

    TOKEN = re.compile(r"\x1b\[([0-?]*)[ -/]*([@-~])|([\r\n])|([^\x1b\r\n]+)")

    def __init__(self):
        self.keyboard, terminal = pty.openpty()
        fcntl.ioctl(terminal, termios.TIOCSWINSZ, struct.pack("4H", ROWS, COLUMNS, 0, 0))
        self.program = subprocess.Popen([os.environ["PROGRAM"]], stdin=terminal, stdout=terminal)
        os.close(terminal)
        os.set_blocking(self.keyboard, False)
        self.decoder = codecs.getincrementaldecoder("utf-8")()
        self.unread = ""
        self.lines = [""] * ROWS
        self.row = self.column = 0

    def send(self, keys):
        # It keeps reading, since the program takes no keys while it waits to write a frame.
        data = memoryview(keys.encode())
        deadline = time.monotonic() + SECONDS_TO_SEND
        while data:
            if time.monotonic() > deadline:
                self.program.kill()
                raise SystemExit(f"the program still hasn't read the last {len(data)} bytes")
            if select.select([self.keyboard], [self.keyboard], [])[0]:
                self.read()
            else:
                data = data[os.write(self.keyboard, data):]

    def wait_for(self, is_shown, description):
        while not is_shown(self.lines):
            if not select.select([self.keyboard], [], [], 30)[0]:
                self.program.kill()
                screen = "\n".join(line.rstrip(" │─╮╯") for line in self.lines)
                raise SystemExit(f"expected {description}, but the screen has\n{screen}")
            self.read()

    def read(self):
        self.unread += self.decoder.decode(os.read(self.keyboard, 1 << 16))
        while token := self.TOKEN.match(self.unread):
            self.unread = self.unread[token.end():]
            self.play(*token.groups())

    def play(self, arguments, command, control, text):
        line = self.lines[self.row].ljust(self.column)
        if text:
            self.lines[self.row] = line[:self.column] + text + line[self.column + len(text):]
            self.column += len(text)
        elif control == "\r":
            self.column = 0
        elif control == "\n":
            self.row += 1
        elif command == "H":
            row, _, column = arguments.partition(";")
            self.row, self.column = int(row or 1) - 1, int(column or 1) - 1
        elif command == "G":
            self.column = int(arguments or 1) - 1
        elif command == "K":
            self.lines[self.row] = "" if arguments == "2" else line[:self.column]

    def quit(self):
        self.send("q")
        os.set_blocking(self.keyboard, True)
        try:
            while os.read(self.keyboard, 1 << 16):
                pass
        except OSError:
            pass  # On Linux, this is how a read says that the program has closed the terminal.
        assert self.program.wait() == 0


def single(bits):
    return struct.unpack(">f", struct.pack(">I", bits))[0]


def nearest_single(text):
    """Tries the singles around a first guess, since going through a double can round twice."""
    guess = struct.unpack(">I", struct.pack(">f", float(text)))[0]
    candidates = [guess - 1, guess, guess + 1]
    bits = min(candidates, key=lambda bits: (abs(Decimal(single(bits)) - Decimal(text)), bits % 2))
    outer, inner = single(bits + 1), single(bits - 1)
    return f"{bits:08x}", single(bits), max(outer, inner), min(outer, inner)


def nearest_double(text):
    value = float(text)
    up, down = math.nextafter(value, math.inf), math.nextafter(value, -math.inf)
    return struct.pack(">d", value).hex(), value, up, down


def check(terminal, text, nearest):
    pattern, *floats = nearest(text)
    value, up, down = map(Decimal, floats)
    error = [value - Decimal(text)] if value != Decimal(text) else []
    numbers = [value, Decimal(text), *error, up, up - value, down, value - down]
    expected = [format(number.normalize(), "f") for number in numbers]

    def is_shown(lines):
        cells = [line[DIGITS_COLUMN:].rstrip(" │") for line in lines]
        shown = [cell for cell in cells if re.fullmatch(r"-?[0-9.]+", cell)]
        return f"0x{pattern} " in lines[1] and shown == expected

    terminal.send(text + "\r")
    terminal.wait_for(is_shown, f"0x{pattern} and {expected} for {text}")


def samples(rng, nearest, lowest_power, highest_power):
    """Yields numbers of every size, and for each the tie above it and numbers just beside that."""
    for power in [lowest_power, highest_power] + rng.sample(range(lowest_power, highest_power), 40):
        text = f"{rng.choice('+-')}{rng.randint(1, 9)}.{rng.getrandbits(70)}e{power}"
        _, value, up, _ = nearest(text)
        tie = (Decimal(value) + Decimal(up)) / 2
        nudge = Decimal(f"1e{power - 40}")
        yield from [text, str(tie), str(tie + nudge), str(tie - nudge)]


def main():
    rng = random.Random(754)
    terminal = Terminal()
    terminal.wait_for(lambda lines: "double precision" in lines[1], "the first screen")
    for text in ["5e-324", "-5e-324", "-0", "1e-400", *samples(rng, nearest_double, -323, 307)]:
        check(terminal, text, nearest_double)

    terminal.send("p")
    for text in samples(rng, nearest_single, -44, 37):
        check(terminal, text, nearest_single)

    # Both ends of a huge paste arrive. Its middle is zeros, which are quick to work with.
    terminal.send(f"\x1b[200~-{'0' * HUGE_PASTE_DIGITS}2.5\x1b[201~\r")
    terminal.wait_for(lambda lines: "0xc0200000 " in lines[1], "the huge paste to be -2.5")

    # The very last digit of a long paste decides this tie.
    terminal.send(f"\x1b[200~16777217.{'0' * LONG_NUMBER_DIGITS}1\x1b[201~\r")
    terminal.wait_for(lambda lines: "0x4b800001 " in lines[1], "the long number to round up")
    terminal.quit()


main()
