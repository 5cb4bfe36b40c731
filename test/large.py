#!/usr/bin/env python3
"""Runs the built program, $PROGRAM, on a large county's warehouse, with faults planted in it.

The totals are counted here, with none of the program's code. To try another size, pass the numbers
of scanners, ballots and sheets in a deck. One more scanner takes a mixed deck of all those sheets.
"""
import csv
import random
import sys

from harness import FOLDER, change_ballot, running, saved_scanners, write, write_result

SCANNERS, BALLOTS, SHEETS = map(int, sys.argv[1:] or [500, 100, 60])
CONTESTS = {f"Contest {n}": 1 + n % 3 for n in range(30)}  # Each has its vote-for.
CANDIDATES = [f"Candidate {letter}" for letter in "ABCDE"]
LIMIT = 120  # seconds for each step
rng = random.Random(1)


def count(sheets):
    choices = CANDIDATES + ["(blank)", "(overvote)"]
    totals = {(contest, choice): 0 for contest in CONTESTS for choice in choices}
    totals["", "(sheets)"] = len(sheets)
    for sheet in sheets:
        for contest, marks in sheet.items():
            is_overvote = len(marks) > CONTESTS[contest]
            for choice in ["(overvote)"] if is_overvote else marks or ["(blank)"]:
                totals[contest, choice] += 1
    return totals


def make_deck(name):
    sheets = [
        {contest: rng.sample(CANDIDATES, rng.randrange(limit + 2)) for contest, limit in CONTESTS.items()}
        for _ in range(SHEETS)
    ]
    write(f"ballots/{name}.csv", [["contest", "vote_for", "candidate"]]
          + [[contest, limit, person] for contest, limit in CONTESTS.items() for person in CANDIDATES])
    write_deck(name, [(name, sheet) for sheet in sheets])
    return sheets


def write_deck(name, sheets):
    write(f"decks/{name}.csv", [["sheet", "ballot", *CONTESTS]]
          + [[at + 1, ballot, *map(";".join, sheet.values())] for at, (ballot, sheet) in enumerate(sheets)])


def misread(sheets, a, b, moved):
    """The second cause of a swap that moves just one vote, from a to b or back."""
    if abs(moved) != 1:
        return []
    contest, (lost, gained) = a[0], (a[1], b[1])[::moved]
    fits = [str(at + 1) for at, sheet in enumerate(sheets)
            if len(sheet[contest]) <= CONTESTS[contest] and lost in sheet[contest] and gained not in sheet[contest]]
    place = f"sheet {fits[0]}" if len(fits) == 1 else f"one of sheets {', '.join(fits)}"
    return [f"{contest} was misread on {place}, as {gained} instead of {lost}."]


def run_scanner(sheets):
    """Returns the totals, and the explanations that the wall should give, or None for a pass."""
    at = rng.randrange(SHEETS)
    fault = rng.choice(["none", "none", "missed", "doubled", "swapped", "two faults"])
    if fault == "missed":
        return count(sheets[:at] + sheets[at + 1:]), [f"Sheet {at + 1} was missed."]
    if fault == "doubled":
        return count(sheets + [sheets[at]]), [f"Sheet {at + 1} was counted twice."]
    if fault == "two faults":
        return count(sheets[1:] + [sheets[-1]]), [f"Sheet 1 was missed and sheet {SHEETS} was counted twice."]
    totals = count(sheets)
    a, b = ("Contest 7", "Candidate A"), ("Contest 7", "Candidate D")
    if fault == "none" or totals[a] == totals[b]:
        return totals, None
    totals[a], totals[b] = totals[b], totals[a]
    return totals, ["Candidate A and Candidate D are swapped in Contest 7."] + misread(sheets, a, b, totals[b] - totals[a])


def run_mixed_scanner(decks):
    """Swaps two candidates on one ballot, and returns what run_scanner does."""
    a, b = ("Contest 7", "Candidate A"), ("Contest 7", "Candidate D")
    leads = [own[a] - own[b] for own in map(count, decks)]
    moved = next(lead for lead in leads if lead != 0)
    stack = [sheet for sheets in decks for sheet in sheets]
    totals = count(stack)
    totals[a] -= moved
    totals[b] += moved
    places = [("all ballots", sum(leads))] + [(f"ballot b{n} alone", lead) for n, lead in enumerate(leads)]
    swaps = [f"{a[1]} and {b[1]} are swapped in {a[0]} on {place}." for place, lead in places if lead == moved]
    return totals, swaps + misread(stack, a, b, moved)


decks = [make_deck(f"b{n}") for n in range(BALLOTS)]
write_deck("mixed", [(f"b{n}", sheet) for n, sheets in enumerate(decks) for sheet in sheets])
write("scanners.csv", [["scanner", "deck"]] + [[f"S{n}", f"b{n % BALLOTS}"] for n in range(SCANNERS)]
      + [["M", "mixed"]])
wanted = {}
for n in range(SCANNERS):
    totals, wanted[f"S{n}"] = run_scanner(decks[n % BALLOTS])
    write_result(f"S{n}.run2", totals)
totals, wanted["M"] = run_mixed_scanner(decks)
write_result("M.run2", totals)


def check_warehouse_record(is_b0_changed):
    rows = [["scanner", "deck", "status", "run", "findings"]]
    for n, name in enumerate(wanted):
        deck = "mixed" if name == "M" else f"b{n % BALLOTS}"
        has_passed = wanted[name] is None
        findings = (not has_passed) + (n in late)
        if is_b0_changed and deck == "mixed":
            cells = ["ON HOLD", "", findings + 1]  # Its ballots no longer agree on the candidates.
        elif is_b0_changed and deck == "b0":
            cells = ["WITHDRAWN" if has_passed else "OUTDATED", "", findings + 1]
        elif has_passed and n in late:
            cells = ["RUN AGAIN", "", findings]
        else:
            cells = ["PASSED" if has_passed else "MISMATCH", 2, findings]
        rows.append([name, deck, *map(str, cells)])
    with open(FOLDER / "records/warehouse.csv", newline="") as file:
        assert list(csv.reader(file)) == rows


with running(LIMIT, columns=200, rows=50) as wall:
    wall.wait_until("the verdicts", LIMIT, lambda: all(s["history"] for s in saved_scanners().values()))
    before = saved_scanners()
    for name, explanations in wanted.items():
        verdict = before[name]["history"][0]["event"]["judged"][2]
        assert (None if verdict == "exact" else verdict["mismatch"]["explanations"]) == explanations, name

    # Each scanner of an odd ballot gets a run 1 with a sheet missed, which doesn't count.
    late = [n for n in range(SCANNERS) if n % BALLOTS % 2 == 1]
    for n in late:
        write_result(f"S{n}.run1", count(decks[n % BALLOTS][1:]))
    wall.wait_until("the late runs", LIMIT,
                    lambda: sum(len(s["history"]) == 2 for s in saved_scanners().values()) == len(late))

    wall.press("w")
    wall.wait_until("the warehouse record", LIMIT, lambda: (FOLDER / "records/warehouse.csv").exists())
    check_warehouse_record(is_b0_changed=False)

    wall.press("s")
    record = FOLDER / "records/S0.txt"
    wall.wait_until("a record", LIMIT, lambda: record.exists())
    change_ballot("b0", "Contest 0,1,Candidate F\n")
    wall.wait_until("a withdrawal", LIMIT, lambda: "ballots/b0.csv changed" in record.read_text())

check_warehouse_record(is_b0_changed=True)
for name, scanner in saved_scanners().items():
    has_passed = wanted[name] is None
    if name == "M" or int(name[1:]) % BALLOTS == 0:
        standings = ["outdated", "withdrawn"]
    elif int(name[1:]) in late:
        standings = ["mismatch", "ordered"]
        assert scanner["history"][1]["event"]["uncounted"][2]["mismatch"]["explanations"] == ["Sheet 1 was missed."]
    else:
        standings = ["mismatch", "passed"]
    assert scanner["standing"] == standings[has_passed], name
