"""What the Python scripts here share: a folder for the wall, and the built program on a terminal."""
import codecs
import contextlib
import fcntl
import json
import os
import pathlib
import pty
import re
import select
import struct
import subprocess
import termios
import time

FOLDER = pathlib.Path("warehouse")


def write(path, rows):
    """Writes a CSV file whose cells need no quotes."""
    (FOLDER / path).parent.mkdir(parents=True, exist_ok=True)
    (FOLDER / path).write_text("".join(",".join(map(str, row)) + "\n" for row in rows))


def write_result(name, totals):
    """`totals` has the counts by contest and choice."""
    write(f"results/{name}.csv", [["contest", "choice", "count"]] + [[*k, v] for k, v in totals.items()])


def change_ballot(name, addition="\n"):
    with open(FOLDER / f"ballots/{name}.csv", "a") as ballot:
        ballot.write(addition)


def saved_scanners():
    return json.loads((FOLDER / "wall.json").read_text())["scanners"]


class Wall:
    """The program, $PROGRAM, on a terminal that knows just the codes that it sends."""

    def __init__(self, columns=80, rows=24):
        self.columns, self.rows = columns, rows
        self.keyboard, terminal = pty.openpty()
        fcntl.ioctl(terminal, termios.TIOCSWINSZ, struct.pack("4H", rows, columns, 0, 0))
        self.program = subprocess.Popen([os.environ["PROGRAM"], FOLDER], stdin=terminal, stdout=terminal)
        self.decoder, self.unread = codecs.getincrementaldecoder("utf-8")(), ""
        self.cells, self.row, self.column = {}, 1, 1

    def read(self):
        """Takes in all that has been drawn. The program would stop if nobody did."""
        while select.select([self.keyboard], [], [], 0.02)[0]:
            self.unread += self.decoder.decode(os.read(self.keyboard, 1 << 16))
        whole = re.sub(r"\x1b(\[[^A-Za-z]*)?\Z", "", self.unread)
        self.unread = self.unread[len(whole):]
        for arguments, code, character in re.findall(r"\x1b\[([^A-Za-z]*)([A-Za-z])|(.)", whole, re.S):
            if code == "H":
                self.row, self.column = map(int, (arguments or "1;1").split(";"))
            elif code == "K":
                self.cells.update({(self.row, column): " " for column in range(self.column, self.columns + 1)})
            elif character:
                self.cells[self.row, self.column] = character
                self.column += 1
            else:
                assert code in "mhluJ", code

    def lines(self):
        return ["".join(self.cells.get((row, column), " ") for column in range(1, self.columns + 1))
                for row in range(1, self.rows + 1)]

    def shows(self, text):
        return any(text in line for line in self.lines())

    def tile(self, name):
        """What's on a scanner's tile, if that's on the screen."""
        lines = self.lines()
        for top, middle in zip(lines, lines[1:]):
            if found := re.search(rf"[┌╭][^┌╭]*?\b{name} ─+[┐╮]", top):
                return middle[found.start():found.end()].strip("│ ")
        return ""

    def press(self, keys):
        os.write(self.keyboard, keys.encode())

    def wait_until(self, what, limit, is_done):
        """Returns how many seconds it took, and fails if that's over `limit`."""
        start = time.monotonic()
        while not is_done():
            assert time.monotonic() - start < limit, "\n".join([f"{what} took over {limit} s", *self.lines()])
            self.read()
        took = time.monotonic() - start
        print(f"{what}: {took:.1f} s")
        return took

    def wait(self, seconds):
        end = time.monotonic() + seconds
        while time.monotonic() < end:
            self.read()


@contextlib.contextmanager
def running(limit, columns=80, rows=24):
    """Starts the wall, and then quits it. Each may take `limit` seconds."""
    wall = Wall(columns, rows)
    try:
        wall.time_to_start = wall.wait_until("the start", limit, lambda: wall.shows("q quit"))
        yield wall
        wall.press("q")
        wall.wait_until("the exit", limit, lambda: wall.program.poll() is not None)
        assert wall.program.returncode == 0
    finally:
        wall.program.kill()
