#!/usr/bin/env python3
"""Types into the built program, $PROGRAM, and compares the screen with Python's answers."""
import codecs
import ctypes
import decimal
import fcntl
import math
import operator
import os
import pty
import random
import re
import select
import struct
import subprocess
import termios
import time
from decimal import Decimal
from fractions import Fraction

# The screen is wide enough that no float's digits wrap, and tall enough for the longest fractions.
COLUMNS, ROWS = 1200, 100
DIGITS_COLUMN = 15
LONG_NUMBER_DIGITS = 100_000

# This is more than the 16 MiB that term_ui delivers as one event, unless it's told otherwise.
HUGE_PASTE_DIGITS = 24_000_000
SECONDS_TO_SEND = 60

decimal.getcontext().prec = 2 * LONG_NUMBER_DIGITS
decimal.getcontext().traps[decimal.Inexact] = True


class Terminal:
    """Runs the program, and follows as much of its output as it takes to place the text."""

    TOKEN = re.compile(r"\x1b\[([0-?]*)[ -/]*([@-~])|([\r\n])|([^\x1b\r\n]+)")

    def __init__(self):
        self.keyboard, terminal = pty.openpty()
        fcntl.ioctl(terminal, termios.TIOCSWINSZ, struct.pack("4H", ROWS, COLUMNS, 0, 0))
        self.program = subprocess.Popen([os.environ["PROGRAM"]], stdin=terminal, stdout=terminal)
        os.close(terminal)
        os.set_blocking(self.keyboard, False)
        self.decoder = codecs.getincrementaldecoder("utf-8")()
        self.unread = ""
        self.lines = [""] * ROWS
        self.row = self.column = 0

    def send(self, keys):
        # It keeps reading, since the program takes no keys while it waits to write a frame.
        data = memoryview(keys.encode())
        deadline = time.monotonic() + SECONDS_TO_SEND
        while data:
            if time.monotonic() > deadline:
                self.program.kill()
                raise SystemExit(f"the program still hasn't read the last {len(data)} bytes")
            if select.select([self.keyboard], [self.keyboard], [])[0]:
                self.read()
            else:
                data = data[os.write(self.keyboard, data):]

    def wait_for(self, is_shown, description):
        while not is_shown(self.lines):
            if not select.select([self.keyboard], [], [], 30)[0]:
                self.program.kill()
                screen = "\n".join(line.rstrip(" │─╮╯") for line in self.lines)
                raise SystemExit(f"expected {description}, but the screen has\n{screen}")
            self.read()

    def read(self):
        self.unread += self.decoder.decode(os.read(self.keyboard, 1 << 16))
        while token := self.TOKEN.match(self.unread):
            self.unread = self.unread[token.end():]
            self.play(*token.groups())

    def play(self, arguments, command, control, text):
        line = self.lines[self.row].ljust(self.column)
        if text:
            self.lines[self.row] = line[:self.column] + text + line[self.column + len(text):]
            self.column += len(text)
        elif control == "\r":
            self.column = 0
        elif control == "\n":
            self.row += 1
        elif command == "H":
            row, _, column = arguments.partition(";")
            self.row, self.column = int(row or 1) - 1, int(column or 1) - 1
        elif command == "G":
            self.column = int(arguments or 1) - 1
        elif command == "K":
            self.lines[self.row] = "" if arguments == "2" else line[:self.column]

    def quit(self):
        self.send("q")
        os.set_blocking(self.keyboard, True)
        try:
            while os.read(self.keyboard, 1 << 16):
                pass
        except OSError:
            pass  # On Linux, this is how a read says that the program has closed the terminal.
        assert self.program.wait() == 0


def single(bits):
    return struct.unpack(">f", struct.pack(">I", bits))[0]


def nearest_single(text):
    """Tries the singles around a first guess, since going through a double can round twice."""
    guess = struct.unpack(">I", struct.pack(">f", float(text)))[0]
    candidates = [guess - 1, guess, guess + 1]
    bits = min(candidates, key=lambda bits: (abs(Decimal(single(bits)) - Decimal(text)), bits % 2))
    outer, inner = single(bits + 1), single(bits - 1)
    return f"{bits:08x}", single(bits), max(outer, inner), min(outer, inner)


def nearest_double(text):
    value = float(text)
    up, down = math.nextafter(value, math.inf), math.nextafter(value, -math.inf)
    return struct.pack(">d", value).hex(), value, up, down


def in_decimal(text):
    """Writes a bit pattern's value as a decimal, and leaves any other number as it is."""
    if text[:2].lower() != "0x":
        return text
    (value,) = struct.unpack(">f" if len(text) == 10 else ">d", bytes.fromhex(text[2:]))
    return str(Decimal(value)).replace("Infinity", "inf")


def random_pattern(rng, lowest_power, highest_power):
    """Returns a finite single or double, in either case, which often ends in an e."""
    power = rng.randint(lowest_power, highest_power)
    layout = rng.choice([">f", ">d"]) if -44 <= power <= 37 else ">d"
    digits = struct.pack(layout, rng.choice([-1, 1]) * rng.uniform(1, 9) * 10.0**power).hex()
    text = f"0x{digits[:-1]}{rng.choice([digits[-1], 'e'])}"
    return rng.choice([text, text.upper()])


def check(terminal, text, nearest):
    typed = in_decimal(text)
    pattern, *floats = nearest(typed)
    value, up, down = map(Decimal, floats)
    error = [value - Decimal(typed)] if value != Decimal(typed) else []
    numbers = [value, Decimal(typed), *error, up, up - value, down, value - down]
    expected = [format(number.normalize(), "f") for number in numbers]

    def is_shown(lines):
        cells = [line[DIGITS_COLUMN:].rstrip(" │") for line in lines]
        shown = [cell for cell in cells if re.fullmatch(r"-?[0-9.]+", cell)]
        return f"0x{pattern} " in lines[1] and shown == expected

    terminal.send(text + "\r")
    terminal.wait_for(is_shown, f"0x{pattern} and {expected} for {text}")


def samples(rng, nearest, lowest_power, highest_power):
    """Yields numbers of every size, and for each the tie above it and numbers just beside that."""
    for power in [lowest_power, highest_power] + rng.sample(range(lowest_power, highest_power), 40):
        text = f"{rng.choice('+-')}{rng.randint(1, 9)}.{rng.getrandbits(70)}e{power}"
        _, value, up, _ = nearest(text)
        tie = (Decimal(value) + Decimal(up)) / 2
        nudge = Decimal(f"1e{power - 40}")
        yield from [text, str(tie), str(tie + nudge), str(tie - nudge)]


LIBC = ctypes.CDLL(None)
LIBC.strtof.restype = ctypes.c_float
OPERATORS = {"+": operator.add, "-": operator.sub, "*": operator.mul, "/": operator.truediv}


def in_brief(number, size):
    context = decimal.Context(prec=size, rounding=decimal.ROUND_DOWN)
    cut = context.divide(number.numerator, number.denominator)
    is_cut = context.flags[decimal.Inexact]
    text = f"{cut:e}".replace("e", "…e") if is_cut else f"{cut.normalize():e}"
    return text.replace("+", "")


def in_full(number):
    numerator, denominator = Decimal(number.numerator), Decimal(number.denominator)
    try:
        ended = (numerator / denominator).normalize()
    except decimal.Inexact:
        return f"{numerator}/{denominator}"
    zeros = max(-ended.adjusted(), ended.as_tuple().exponent)
    return format(ended, "e" if zeros > 2_000 else "f").replace("+", "")


class Calculation:
    """Works out a tree of tuples with the machine's floats, and with fractions beside them."""

    def __init__(self, tree, is_single):
        self.is_single, self.stages = is_single, []
        self.text, self.value, self.unrounded = self.work(tree)

    def narrow(self, value):
        """A double has so many more bits that one operation on singles isn't rounded twice."""
        return ctypes.c_float(value).value if self.is_single else value

    def work(self, tree):
        if isinstance(tree, str):
            typed = in_decimal(tree)
            value = LIBC.strtof(typed.encode(), None) if self.is_single else float(typed)
            exact = None if typed.endswith(("inf", "nan")) else Fraction(Decimal(typed))
            self.add_stage(tree, value, self.verdict(value, exact))
            return tree, value, exact

        left_text, a, left = self.work(tree[1])
        left_name = f"#{len(self.stages)}"
        if len(tree) == 2:
            self.add_stage(f"-{left_name}", -a, "exact")
            return f"-({left_text})", -a, None if left is None else -left

        right_text, b, right = self.work(tree[2])
        symbol, apply = tree[0], OPERATORS[tree[0]]
        is_by_zero = symbol == "/" and b == 0
        value = a * math.copysign(math.inf, b) if is_by_zero else self.narrow(apply(a, b))
        if math.isnan(value):
            value, verdict = math.nan, "exact" if math.isnan(a) or math.isnan(b) else "invalid"
        elif math.isinf(a) or math.isinf(b):
            verdict = "exact"
        elif is_by_zero:
            verdict = "division by zero"
        else:
            verdict = self.verdict(value, apply(Fraction(a), Fraction(b)))
        self.add_stage(f"{left_name} {symbol} #{len(self.stages)}", value, verdict)
        is_undefined = left is None or right is None or (symbol == "/" and right == 0)
        unrounded = None if is_undefined else apply(left, right)
        return f"({left_text}{symbol}{right_text})", value, unrounded

    def verdict(self, value, exact):
        if exact is None or value == exact:
            return "exact"
        if math.isinf(value):
            return "overflow"
        error = Fraction(value) - exact
        is_tie = self.narrow(float(exact - error)) == exact - error
        direction = "up" if error > 0 else "down"
        return f"rounded {direction} by {in_brief(abs(error), 4)}{', a tie' * is_tie}"

    def add_stage(self, what, value, verdict):
        is_negative = math.copysign(1, value) < 0
        if math.isnan(value):
            stored = f"quiet NaN, sign bit {'set' if is_negative else 'clear'}"
        elif math.isinf(value):
            stored = f"{'negative' if is_negative else 'positive'} infinity"
        else:
            stored = format(Decimal(value), "f")
        self.stages.append(f"#{len(self.stages) + 1} {what}: {verdict} {stored}")

    def error(self):
        if math.isnan(self.value):
            return "undefined: a NaN has no distance from anything"
        if math.isinf(self.value):
            return "infinite"
        error = Fraction(self.value) - self.unrounded
        if error == 0:
            return "none: the stored value equals the unrounded result"
        side = "above" if error > 0 else "below"
        summary = f"{in_brief(error, 4)}: the stored value is {side} the unrounded result"
        return f"{summary} {in_full(error)}"

    def lines(self):
        unrounded = error = "undefined"
        if self.unrounded is not None:
            brief = in_brief(self.unrounded, 18) if self.unrounded else ""
            unrounded, error = f"{brief} {in_full(self.unrounded)}", self.error()
        return [f"Typed {self.text}", f"Unrounded {unrounded}", f"Error {error}", *self.stages]


def check_calculation(terminal, tree, lines_in_view=None):
    """Pastes it in double precision, and then switches to single and back."""
    for keys, is_single in [(None, False), ("p", True), ("p", False)]:
        worked = Calculation(tree, is_single)
        pattern = struct.pack(">f" if is_single else ">d", worked.value).hex()
        expected = [*worked.lines(), "Next up"][:lines_in_view]
        squeezed = "".join(expected).replace(" ", "")

        def is_shown(lines):
            cells = "".join(line.strip("│┃ ") for line in lines).replace(" ", "")
            return f"0x{pattern} " in lines[1] and squeezed in cells

        terminal.send(keys or f"\x1b[200~{worked.text}\x1b[201~\r")
        terminal.wait_for(is_shown, f"0x{pattern} and {expected}")


def random_tree(rng, numbers, leaf):
    if rng.random() < 0.1:
        return "-", random_tree(rng, numbers, leaf)
    if numbers > 1:
        left = rng.randrange(1, numbers)
        symbol = rng.choice("+-*/")
        return symbol, random_tree(rng, left, leaf), random_tree(rng, numbers - left, leaf)
    return leaf(rng)


def random_number(rng):
    edges = "0 1 2 3 0.1 16777216 9007199254740993 5e-324 1e-45 3e38 1e308 1e-400 inf nan".split()
    drawn = f"{rng.random():.{rng.randint(1, 20)}f}e{rng.randint(-20, 20)}"
    return rng.choice(["", "", "-"]) + rng.choice([rng.choice(edges), drawn])


def check_calculations(terminal, rng):
    for _ in range(200):
        check_calculation(terminal, random_tree(rng, rng.randint(2, 5), random_number))

    # This is near all three limits, and its fractions have some 20,000 digits.
    largest = "1"
    for _ in range(49):
        largest = "/", largest, f"{rng.randrange(10**31, 10**32)}e400"
    check_calculation(terminal, largest, lines_in_view=4)

    # This has about as many stages as there can be, and they're as long as they can be.
    deepest = "5e-324"
    for _ in range(664):
        deepest = "-", deepest
    check_calculation(terminal, deepest, lines_in_view=30)


def random_operand(rng):
    edges = "0x80000000 0x00000001 0x0000000000000001 0x7fefffffffffffff 0xff800000".split()
    return rng.choice([rng.choice(edges), random_pattern(rng, -50, 45), random_number(rng)])


def check_patterns(terminal, rng):
    """Starts and ends in double precision."""
    for nearest, powers in [(nearest_double, (-320, 307)), (nearest_single, (-43, 37))]:
        for _ in range(20):
            check(terminal, random_pattern(rng, *powers), nearest)
        terminal.send("p")

    for _ in range(40):
        check_calculation(terminal, random_tree(rng, rng.randint(2, 4), random_operand))

    # These have 50 patterns. The product has over 50,000 places, and the quotient never ends.
    for symbol in "*/":
        largest = "0x001fffffffffffff"
        for _ in range(49):
            largest = symbol, largest, f"0x001{rng.getrandbits(52) | 1:013x}"
        check_calculation(terminal, largest, lines_in_view=4)


def main():
    rng = random.Random(754)
    terminal = Terminal()
    terminal.wait_for(lambda lines: "double precision" in lines[1], "the first screen")
    for text in ["5e-324", "-5e-324", "-0", "1e-400", *samples(rng, nearest_double, -323, 307)]:
        check(terminal, text, nearest_double)
    check_calculations(terminal, random.Random(2008))
    check_patterns(terminal, random.Random(16))

    terminal.send("p")
    for text in samples(rng, nearest_single, -44, 37):
        check(terminal, text, nearest_single)

    # Both ends of a huge paste arrive. Its middle is zeros, which are quick to work with.
    terminal.send(f"\x1b[200~-{'0' * HUGE_PASTE_DIGITS}2.5\x1b[201~\r")
    terminal.wait_for(lambda lines: "0xc0200000 " in lines[1], "the huge paste to be -2.5")

    # The very last digit of a long paste decides this tie.
    terminal.send(f"\x1b[200~16777217.{'0' * LONG_NUMBER_DIGITS}1\x1b[201~\r")
    terminal.wait_for(lambda lines: "0x4b800001 " in lines[1], "the long number to round up")
    terminal.quit()


main()
