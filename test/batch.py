#!/usr/bin/env python3
"""Gives the built program, $PROGRAM, a batch of mismatches on a deck of 1,000 ballots and 10,000
sheets, and checks that it answers keys and follows the ballots meanwhile.

There are 400 scanners. To give more of them a wrong result, pass the number, as slow/batch.sh does.
"""
import codecs
import contextlib
import fcntl
import json
import os
import pathlib
import pty
import random
import re
import select
import shutil
import struct
import subprocess
import sys
import termios
import time

SCANNERS, BALLOTS, CONTESTS = 400, 1000, 300
[WRONG] = map(int, sys.argv[1:] or [30])
BATCH = range(1, WRONG + 1)
SITE = pathlib.Path("batch")
RIGHT, END = "\x1b[C", "\x1b[F"


def write(path, rows):
    (SITE / path).parent.mkdir(parents=True, exist_ok=True)
    (SITE / path).write_text("\n".join(rows) + "\n")


def make_site():
    """S0 has a right result. Returns its totals."""
    shutil.rmtree(SITE, ignore_errors=True)
    totals = {(c, choice): 0 for c in range(CONTESTS) for choice in [*"ABCD", "(blank)", "(overvote)"]}
    deck = ["sheet,ballot," + ",".join(f"C{c}" for c in range(CONTESTS))]
    for b in range(BALLOTS):
        contests = [*range(10), *(10 + (b * 10 + k) % 290 for k in range(10))]
        write(f"ballots/b{b}.csv", ["contest,vote_for,candidate"] + [f"C{c},1,{p}" for c in contests for p in "ABCD"])
        for person in "ABBCCCDDDD":
            cells = [""] * CONTESTS
            for c in contests:
                cells[c] = person
                totals[c, person] += 1
            deck.append(f"{len(deck)},b{b}," + ",".join(cells))
    write("decks/all.csv", deck)
    write("scanners.csv", ["scanner,deck"] + [f"S{n},all" for n in range(SCANNERS)])
    write_result("S0.run1", totals, {})
    return totals


def write_result(name, totals, lost):
    """`lost` says how many of A's marks were read as blanks, by contest."""
    moved = {"A": -1, "(blank)": 1}
    write(f"results/{name}.csv", ["contest,choice,count", f",(sheets),{BALLOTS * 10}"]
          + [f"C{c},{choice},{n + moved.get(choice, 0) * lost.get(c, 0)}" for (c, choice), n in totals.items()])


class Wall:
    """The program, on a terminal of 80 by 24 that knows just the codes that it sends."""

    def __init__(self):
        self.keyboard, terminal = pty.openpty()
        fcntl.ioctl(terminal, termios.TIOCSWINSZ, struct.pack("4H", 24, 80, 0, 0))
        self.program = subprocess.Popen([os.environ["PROGRAM"], SITE], stdin=terminal, stdout=terminal)
        self.decoder, self.unread = codecs.getincrementaldecoder("utf-8")(), ""
        self.cells, self.row, self.column = {}, 1, 1

    def read(self):
        """Takes in all that has been drawn."""
        while select.select([self.keyboard], [], [], 0.02)[0]:
            self.unread += self.decoder.decode(os.read(self.keyboard, 1 << 16))
        whole = re.sub(r"\x1b(\[[^A-Za-z]*)?\Z", "", self.unread)
        self.unread = self.unread[len(whole):]
        for arguments, code, character in re.findall(r"\x1b\[([^A-Za-z]*)([A-Za-z])|(.)", whole, re.S):
            if code == "H":
                self.row, self.column = map(int, (arguments or "1;1").split(";"))
            elif code == "K":
                self.cells.update({(self.row, column): " " for column in range(self.column, 81)})
            elif character:
                self.cells[self.row, self.column] = character
                self.column += 1
            else:
                assert code in "mhluJ", code

    def lines(self):
        return ["".join(self.cells.get((row, column), " ") for column in range(1, 81)) for row in range(1, 25)]

    def shows(self, text):
        return any(text in line for line in self.lines())

    def tile(self, name):
        """What's on a scanner's tile, if that's on the screen."""
        lines = self.lines()
        for top, middle in zip(lines, lines[1:]):
            if found := re.search(rf"[┌╭][^┌╭]*?\b{name} ─+[┐╮]", top):
                return middle[found.start():found.end()].strip("│ ")
        return ""

    def press(self, keys):
        os.write(self.keyboard, keys.encode())

    def wait_until(self, what, limit, is_done):
        start = time.monotonic()
        while not is_done():
            assert time.monotonic() - start < limit, "\n".join([f"{what} took over {limit} s", *self.lines()])
            self.read()
        print(f"{what}: {time.monotonic() - start:.1f} s")

    def wait(self, seconds):
        end = time.monotonic() + seconds
        while time.monotonic() < end:
            self.read()

    def wait_for_verdicts(self):
        self.wait_until("the verdicts", 30 + 3 * WRONG, lambda: not self.shows(" reading"))


@contextlib.contextmanager
def running():
    wall = Wall()
    try:
        wall.wait_until("the start", 10, lambda: wall.shows("q quit"))
        yield wall
        wall.press("q")
        wall.wait_until("the exit", 10, lambda: wall.program.poll() is not None)
        assert wall.program.returncode == 0
    finally:
        wall.program.kill()


def rows():
    path = SITE / "records/warehouse.csv"
    return path.read_text().splitlines()[1:] if path.exists() else []


def check_verdicts(numbers):
    """Each of these scanners has one verdict, a mismatch on run 1, and nothing was acknowledged."""
    saved = json.loads((SITE / "wall.json").read_text())["scanners"]
    for n in numbers:
        events = [entry["event"] for entry in saved[f"S{n}"]["history"]]
        [[run, _, verdict, *_]] = [event[kind] for event in events for kind in ["judged", "uncounted"] if kind in event]
        assert run == 1 and len(verdict["mismatch"]["differences"]) == 4, n
        assert not any("acknowledged" in kind for event in events for kind in event), n


print("A ballot changes during the batch.")
totals = make_site()
with running() as wall:
    wall.press("w")
    wall.wait_until("the warehouse record", 5, lambda: rows()[:1] == ["S0,all,PASSED,1,0"])
    for n in BATCH:
        write_result(f"S{n}.run1", totals, {0: 1, 1: 1})
    wall.wait(5 if WRONG > 50 else 2)  # A small batch would soon be over.
    with open(SITE / "ballots/b0.csv", "a") as ballot:
        ballot.write("\n")
    wall.press(RIGHT)
    wall.wait_until("the key and the lost pass", 5,
                    lambda: wall.shows("▶S1 ") and "PASSED" not in wall.tile("S0") + rows()[0])
    wall.wait_until("the withdrawal", 10, lambda: "WITHDRAWN" in wall.tile("S0"))
    wall.wait_for_verdicts()
assert rows()[0] == "S0,all,WITHDRAWN,,1"
assert all(rows()[n] == f"S{n},all,OUTDATED,,2" for n in BATCH)
check_verdicts(BATCH)

print("Staff press a on tiles that show no finding, and restart, during the batch.")
make_site()
last = range(SCANNERS - WRONG, SCANNERS)
with running() as wall:
    for n in last:
        write_result(f"S{n}.run1", totals, {0: 1 + n, 1: 1})
    wall.wait(3)
    wall.press(END)
    wall.wait_until("the key", 5, lambda: wall.shows("▶S399 "))
    assert wall.tile("S399") == "READING"
    wall.press("a")
    wall.wait_until("the answer", 5, lambda: wall.shows("S399 has nothing to acknowledge"))
with running() as wall:
    wall.press("w" + END)
    wall.wait_until("the keys", 5, lambda: wall.shows("▶S399 "))

    # Each a is typed soon after some verdicts appear, and so while the next are being worked out.
    while "!" not in wall.tile("S399"):
        counts = wall.lines()[1]
        wall.wait_until("more verdicts", 10, lambda: wall.lines()[1] != counts)
        wall.wait(0.05)
        if "!" not in wall.tile("S399"):
            wall.press("a")
assert rows()[0] == "S0,all,PASSED,1,0"
assert all(rows()[n] == f"S{n},all,MISMATCH,1,1" for n in last)
check_verdicts(last)

print("Results of every kind, on few scanners or many, are waiting at the start and after a hold.")
make_site()
rng = random.Random(1)
kinds = [{}, {0: 1}, {0: 1000}, {0: 1, 1: 1}, dict.fromkeys(range(CONTESTS), 1)]
for run in range(1, 1001):
    write_result(f"S{rng.choice([1, 2, rng.randrange(3, SCANNERS)])}.run{run}", totals, rng.choice(kinds))
with running() as wall:
    wall.press("w")
    wall.wait_until("the warehouse record", 5, lambda: rows()[:1] == ["S0,all,PASSED,1,0"])
    for path, away, status in [("ballots/b7.csv", "b7", "ON HOLD"), ("b7", "ballots/b7.csv", "PASSED")]:
        (SITE / path).rename(SITE / away)
        wall.wait_until(status, 10, lambda: status in wall.tile("S0"))
    wall.wait(rng.random())
    with open(SITE / f"ballots/b{rng.randrange(BALLOTS)}.csv", "a") as ballot:
        ballot.write("\n")
    wall.wait_until("the lost passes", 5, lambda: not any("PASSED" in line for line in rows() + wall.lines()))
    wall.wait_until("the withdrawal", 10, lambda: "WITHDRAWN" in wall.tile("S0"))
    for n in 1, 2:
        wall.press(RIGHT)
        wall.wait_until("a key", 5, lambda: wall.shows(f"▶S{n} "))
    assert wall.shows(" reading")
