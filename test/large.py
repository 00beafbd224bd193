#!/usr/bin/env python3
"""Opens large examples in the built program, exports them, and checks their verdicts."""
import fcntl
import os
import pty
import select
import struct
import subprocess
import termios


def one_at_a_time(transactions, pairs):
    for column in range(transactions):
        for pair in range(pairs):
            yield column, f"read k{pair % 50}"
            yield column, f"write k{pair % 50} = {column * pairs + pair + 1}"
        yield column, "commit"


def ring(transactions):
    yield from ((column, f"read k{column}") for column in range(transactions))
    for column in range(transactions):
        yield column, f"write k{(column + 1) % transactions} = 1"
        yield column, "commit"


def lost_deposits(transactions, deposits):
    yield from ((column, "read x") for column in range(transactions))
    for column in range(transactions):
        yield from [(column, "write x = x + 1")] * deposits
        yield column, "commit"


def deep_formula(depth):
    return [(0, "read x"), (0, f"write x = {'(' * depth}x{' + 1)' * depth}"), (0, "commit")]


def wait_for(terminal, word):
    output = b""
    while word not in output:
        assert select.select([terminal], [], [], 60)[0], f"it didn't show {word}"
        output += os.read(terminal, 65536)


def check(name, steps, verdict):
    with open(name, "w") as file:
        file.write("- Reads see: the latest committed values\n- Initial values:\n\n| Row |\n|-|\n")
        for row, (column, action) in enumerate(steps):
            file.write(f"|{row + 1}|{'|' * column}{action}|\n")

    terminal, its_end = pty.openpty()
    fcntl.ioctl(terminal, termios.TIOCSWINSZ, struct.pack("HHHH", 40, 120, 0, 0))
    child = subprocess.Popen([os.environ["PROGRAM"], name], stdin=its_end, stdout=its_end)
    os.close(its_end)
    try:
        wait_for(terminal, b"quit")
        os.write(terminal, b"ey")  # The file wasn't written by the program, so it asks first.
        wait_for(terminal, b"Exported")
        os.write(terminal, b"q")
        wait_for(terminal, b"\x1b[?1049l")  # It leaves the full screen.
        assert child.wait(60) == 0
    finally:
        child.kill()
        os.close(terminal)

    with open(name, encoding="utf-8") as file:
        assert verdict in file.read(), f"{name} has the wrong verdict"


check("long.md", one_at_a_time(8, 625), "in the order T1, T2, T3, T4, T5, T6, T7, T8.")
check("wide.md", one_at_a_time(300, 2), "T298, T299, T300.")
check("ring.md", ring(300), "The offending cycle is T1 → T300 → T299")
check("deposits.md", lost_deposits(4, 1000), "T4, T3, T2, T1: x = 4000; row 1 would read 3000")
check("crowd.md", lost_deposits(300, 1), "T299, T300: x = 300; row 2 would read 1, not 0")
check("deep.md", deep_formula(200_000), "T1: x = 200000; matches")
