#!/usr/bin/env python3
"""Plants each kind of fault in a deck of 2,000 sheets and 20 contests, and has the built program,
$PROGRAM, explain it. The totals are counted here, with none of the program's code.

To try another size, pass the numbers of sheets, ballots and candidates in a contest. With only a few
sheets on a ballot, more causes fit than are listed here.
"""
import random
import sys

from harness import FOLDER, running, saved_scanners, write, write_result

SHEETS, BALLOTS, SEATS = map(int, sys.argv[1:] or [2000, 10, 12])
LIMITS = {f"Contest {n}": 1 + n % 3 for n in range(20)}
PEOPLE = [f"P{n}" for n in range(SEATS)]
RACE = "Contest 19"  # It's the last, so a check that gives up at the first wrong total gains nothing.
rng = random.Random(1)


def count(sheets, limits=LIMITS):
    totals = {(contest, choice): 0 for contest in limits for choice in PEOPLE + ["(blank)", "(overvote)"]}
    totals["", "(sheets)"] = len(sheets)
    for sheet in sheets:
        for contest, marks in sheet.items():
            for choice in ["(overvote)"] if len(marks) > limits[contest] else marks or ["(blank)"]:
                totals[contest, choice] += 1
    return totals


def reread(sheets, read):
    """Counts the deck with `read(position, marks)` in place of each sheet's marks in RACE."""
    return count([{**sheet, RACE: read(at, sheet[RACE])} for at, sheet in enumerate(sheets)])


def random_sheet():
    return {contest: set(rng.sample(PEOPLE, rng.randrange(limit + 2))) for contest, limit in LIMITS.items()}


def labels(positions):
    return ", ".join(str(at + 1) for at in positions)


def explain(deck, totals):
    """Starts the program on one new result. Returns the verdict, and how long the start took."""
    write("scanners.csv", [["scanner", "deck"], ["S", deck]] + [[name, name] for name in decks])
    write_result("S.run1", totals)
    (FOLDER / "wall.json").unlink(missing_ok=True)
    with running(limit=30) as wall:
        took = wall.time_to_start
    return saved_scanners()["S"]["history"][0]["event"]["judged"][2], took


varied = [random_sheet() for _ in range(SHEETS)]
alike = [varied[0]] * SHEETS  # Every pair of these sheets fits two slips.

# Each odd sheet is like the next, but has P0 where that has P1, in two contests.
twins = [{**varied[at // 2], "Contest 0": {PEOPLE[at % 2]}, RACE: {PEOPLE[at % 2]}} for at in range(SHEETS)]
decks = {"varied": varied, "alike": alike, "twins": twins}
for n in range(BALLOTS):
    write(f"ballots/b{n}.csv", [["contest", "vote_for", "candidate"]]
          + [[contest, limit, person] for contest, limit in LIMITS.items() for person in PEOPLE])
for name, sheets in decks.items():
    write(f"decks/{name}.csv", [["sheet", "ballot", *LIMITS]]
          + [[at + 1, f"b{at % BALLOTS}", *map(";".join, sheet.values())] for at, sheet in enumerate(sheets)])

last = PEOPLE[-1]
blanks = [at for at, sheet in enumerate(varied) if not sheet[RACE]]
cases = {
    "a stray mark": ("varied", reread(varied, lambda at, marks: {last} if at == blanks[0] else marks),
                     [f"{RACE} was misread on one of sheets {labels(blanks)}, as {last} instead of a blank."], 0),
    "a dead oval": ("varied", reread(varied, lambda _, marks: marks - {last}),
                    [f"In {RACE}, {last} is never read on all ballots."], 0),
    "a streak": ("varied", reread(varied, lambda at, marks: marks | {last} if at % BALLOTS == 1 else marks),
                 [f"In {RACE}, {last} is always read on ballot b1 alone."], 0),
    "a vote-for": ("varied", count(varied, {**LIMITS, RACE: 1}), [f"{RACE} was counted as vote-for 1."], 0),
    "another deck": ("varied", count(twins), ["These are the totals of deck twins."], 0),
    "two slips": ("varied", count(varied[1:-1]), [f"Sheets 1 and {SHEETS} were missed."], 0),
    "three slips": ("varied", count(varied[3:] + varied[-1:]), [], 0),
    "two slips among like sheets": ("alike", count(alike[2:]),
                                    [f"Two of sheets {labels(range(SHEETS))} were missed."], 0),
    "many pairs of slips": ("twins", count(twins[1:] + [twins[1]]),
                            [f"Sheet {n} was missed and sheet {n + 1} was counted twice." for n in range(1, 10, 2)],
                            SHEETS // 2 - 5),
}

verdict, usual = explain("varied", count(varied))
assert verdict == "exact"
for name, (deck, totals, explanations, left_out) in cases.items():
    verdict, took = explain(deck, totals)
    print(f"{name}: {took - usual:.2f} s more than a pass")
    found = verdict["mismatch"]
    assert (found["explanations"], found["left_out"]) == (explanations, left_out), (name, found["explanations"])

    # The aim is about a second, and this leaves room for a slow or busy machine.
    assert took - usual < 5, name
