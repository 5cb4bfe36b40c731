#!/usr/bin/env python3
"""Gives the built program, $PROGRAM, a batch of mismatches on a deck of 1,000 ballots and 10,000
sheets, and checks that it answers keys and follows the ballots meanwhile.

There are 400 scanners. To give more of them a wrong result, pass the number, as slow/batch.sh does.
"""
import random
import shutil
import sys

from harness import FOLDER, change_ballot, running, saved_scanners, write, write_result

SCANNERS, BALLOTS, CONTESTS = 400, 1000, 300
[WRONG] = map(int, sys.argv[1:] or [30])
BATCH = range(1, WRONG + 1)
RIGHT, END = "\x1b[C", "\x1b[F"


def make_folder():
    """S0 has a right result. Returns its totals."""
    shutil.rmtree(FOLDER, ignore_errors=True)
    totals = {(c, choice): 0 for c in range(CONTESTS) for choice in [*"ABCD", "(blank)", "(overvote)"]}
    deck = [["sheet", "ballot", *(f"C{c}" for c in range(CONTESTS))]]
    for b in range(BALLOTS):
        contests = [*range(10), *(10 + (b * 10 + k) % 290 for k in range(10))]
        write(f"ballots/b{b}.csv", [["contest", "vote_for", "candidate"]]
              + [[f"C{c}", 1, p] for c in contests for p in "ABCD"])
        for person in "ABBCCCDDDD":
            cells = [""] * CONTESTS
            for c in contests:
                cells[c] = person
                totals[c, person] += 1
            deck.append([len(deck), f"b{b}", *cells])
    write("decks/all.csv", deck)
    write("scanners.csv", [["scanner", "deck"]] + [[f"S{n}", "all"] for n in range(SCANNERS)])
    write_run("S0.run1", totals, {})
    return totals


def write_run(name, totals, lost):
    """`lost` says how many of A's marks were read as blanks, by contest."""
    moved = {"A": -1, "(blank)": 1}
    counts = {(f"C{c}", choice): n + moved.get(choice, 0) * lost.get(c, 0) for (c, choice), n in totals.items()}
    write_result(name, {("", "(sheets)"): BALLOTS * 10, **counts})


def rows():
    path = FOLDER / "records/warehouse.csv"
    return path.read_text().splitlines()[1:] if path.exists() else []


def check_verdicts(numbers):
    """Each of these scanners has one verdict, a mismatch on run 1, and nothing was acknowledged."""
    saved = saved_scanners()
    for n in numbers:
        events = [entry["event"] for entry in saved[f"S{n}"]["history"]]
        [[run, _, verdict, *_]] = [event[kind] for event in events for kind in ["judged", "uncounted"] if kind in event]
        assert run == 1 and len(verdict["mismatch"]["differences"]) == 4, n
        assert not any("acknowledged" in kind for event in events for kind in event), n


print("A ballot changes during the batch.")
totals = make_folder()
with running(limit=10) as wall:
    wall.press("w")
    wall.wait_until("the warehouse record", 5, lambda: rows()[:1] == ["S0,all,PASSED,1,0"])
    for n in BATCH:
        write_run(f"S{n}.run1", totals, {0: 1, 1: 1})
    wall.wait(5 if WRONG > 50 else 2)  # A small batch would soon be over.
    change_ballot("b0")
    wall.press(RIGHT)
    wall.wait_until("the key and the lost pass", 5,
                    lambda: wall.shows("▶S1 ") and "PASSED" not in wall.tile("S0") + rows()[0])
    wall.wait_until("the withdrawal", 10, lambda: "WITHDRAWN" in wall.tile("S0"))
    wall.wait_until("the verdicts", 30 + 3 * WRONG, lambda: not wall.shows(" reading"))
assert rows()[0] == "S0,all,WITHDRAWN,,1"
assert all(rows()[n] == f"S{n},all,OUTDATED,,2" for n in BATCH)
check_verdicts(BATCH)

print("Staff press a on tiles that show no finding, and restart, during the batch.")
make_folder()
last = range(SCANNERS - WRONG, SCANNERS)
with running(limit=10) as wall:
    for n in last:
        write_run(f"S{n}.run1", totals, {0: 1 + n, 1: 1})
    wall.wait(3)
    wall.press(END)
    wall.wait_until("the key", 5, lambda: wall.shows("▶S399 "))
    assert wall.tile("S399") == "READING"
    wall.press("a")
    wall.wait_until("the answer", 5, lambda: wall.shows("S399 has nothing to acknowledge"))
with running(limit=10) as wall:
    wall.press("w" + END)
    wall.wait_until("the keys", 5, lambda: wall.shows("▶S399 "))

    # Each a is typed soon after some verdicts appear, and so while the next are being worked out.
    while "!" not in wall.tile("S399"):
        counts = wall.lines()[1]
        wall.wait_until("more verdicts", 10, lambda: wall.lines()[1] != counts)
        wall.wait(0.05)
        if "!" not in wall.tile("S399"):
            wall.press("a")
assert rows()[0] == "S0,all,PASSED,1,0"
assert all(rows()[n] == f"S{n},all,MISMATCH,1,1" for n in last)
check_verdicts(last)

print("Results of every kind, on few scanners or many, are waiting at the start and after a hold.")
make_folder()
rng = random.Random(1)
kinds = [{}, {0: 1}, {0: 1000}, {0: 1, 1: 1}, dict.fromkeys(range(CONTESTS), 1)]
for run in range(1, 1001):
    write_run(f"S{rng.choice([1, 2, rng.randrange(3, SCANNERS)])}.run{run}", totals, rng.choice(kinds))
with running(limit=10) as wall:
    wall.press("w")
    wall.wait_until("the warehouse record", 5, lambda: rows()[:1] == ["S0,all,PASSED,1,0"])
    for path, away, status in [("ballots/b7.csv", "b7", "ON HOLD"), ("b7", "ballots/b7.csv", "PASSED")]:
        (FOLDER / path).rename(FOLDER / away)
        wall.wait_until(status, 10, lambda: status in wall.tile("S0"))
    wall.wait(rng.random())
    change_ballot(f"b{rng.randrange(BALLOTS)}")
    wall.wait_until("the lost passes", 5, lambda: not any("PASSED" in line for line in rows() + wall.lines()))
    wall.wait_until("the withdrawal", 10, lambda: "WITHDRAWN" in wall.tile("S0"))
    for n in 1, 2:
        wall.press(RIGHT)
        wall.wait_until("a key", 5, lambda: wall.shows(f"▶S{n} "))
    assert wall.shows(" reading")
