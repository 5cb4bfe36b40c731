# Reviews

## 2027-01-07, at 17f7f26
Two bugs, both on unusual input. The first can leave a withdrawn pass in the warehouse record.

### What I tried
All of it was on the built program, in a terminal.
- **Causes.** 3,000 scanners on 200 random decks, some mixed, against a brute-force count of my own. Every verdict, sentence and row of the warehouse record agreed. That left out "another deck".
- **Text.** Byte-order marks, CR LF, quotes, empty rows, repeated columns, a file cut short or given twice, control characters, names that aren't UTF-8 or look like formulas, and counts and runs near 2^56.
- **The folder.** Links, pipes and folders in place of files, an edit that keeps its size and time, the folder replaced or reached through a link, two walls, and a wall.json that's lost, forged or old.
- **The screen.** Keys typed ahead, sizes from 1x1 to 300x100, a cause that lists 500 sheets, and signals or a closed terminal just after a ballot changed.
- **Size.** 400 scanners, 40 of them wrong, on a deck of 100 ballots and 1,000 sheets start in 1 s. With 1,000 ballots and 10,000 sheets, ten mismatches take 19 s and 1 GB.

### Bugs
Each begins on a fresh copy of demo/.

**1. A warehouse record that's a link goes on saying PASSED, with no warning.** Press `w`. Then move the file to where the truck staff read it, leave a link, and change a ballot:

    mv records/warehouse.csv ../share.csv
    ln -s ../../share.csv records/warehouse.csv
    echo >> ballots/ward-1.csv

- Right: the wall says "Not saved", and exits with 1. It needn't follow the link, but rule 7 in NOTES.md rules out a stale pass, and NOTES.md and README.md both promise a warning if a record can't be updated. It does just that if records/S-01.txt is a link.
- Seen: S-01's tile says WITHDRAWN, while records/warehouse.csv still reads `S-01,ward-1,PASSED,1,0`, and likewise for S-03 and S-09. There's no warning unless `w` is pressed again, and `q` exits with 0. If wall.json is then removed, the wall starts in spite of that record, and all three pass again.

**2. A row of empty cells can make a right file invalid.** It does if it's above the column names, as when a spreadsheet's first row is empty, or if it has more or fewer cells than they do.

    (echo ,,; cat results/S-01.run1.csv) > results/S-05.run1.csv
    (cat results/S-09.run1.csv; echo ,) > results/S-10.run1.csv

- Right: both pass. NOTES.md says "Blank lines and rows of empty cells are skipped", and a blank line above the column names is skipped.
- Seen: both show BAD FILE, with a finding. A first line of `,` in scanners.csv puts every scanner on hold. The screen does say what's wrong.

### For the owner to decide
README.md or NOTES.md allows each of these. I saw each, and each could hurt.
1. **An older wall.json brings back passes, with no warning.** Press `w`, save S-01's record and copy wall.json. Order a fresh run of S-01, quit, restore the copy and start. S-01 is PASSED on its old run, and the order is wiped from its record. A scanner that failed since the copy passes again too, if that result was removed. Restoring wall.json is the wall's own advice, and the records that it overwrites showed that the copy was old.
2. **The warehouse record is only current while the wall runs, and nothing in it says so.** Press `w`, quit and change ballots/ward-1.csv. The file still says that S-01 passed, and has no date. It stays so if the wall then refuses to start.
3. **A failed run under a slightly wrong name leaves PASSED.** Copy S-02.run1.csv to S-01.run02.csv, or to S-01.run2.CSV. The tile and the warehouse record say PASSED, with no finding. The screen has a warning, but names only the first ignored file, so a README.txt in results/ hides the name.
4. **Staff's own records/warehouse.csv is overwritten without asking.** A list of trucks saved under that name was replaced as the wall started, though nobody had pressed `w`. An edit to the wall's own file is lost in the same way.
5. **A spreadsheet may show two scanners under one name.** 007 and 7 can both be listed, and are written as they are. So are 1-2 and 1E5, which look like a date and a number. I had no spreadsheet to open them in.
6. **A ballot change is missed if it's undone while results/ is away,** although the wall is running and could read the ballot. The passes come back.

The owner has already accepted that a late or renumbered result counts as fresh, that a first run counts after a change, and that a lost wall.json goes unnoticed if there's no record.

## 2027-01-07, a second look, at cce5663
One more bug, which takes a large deck and many wrong results at once. The code hasn't changed since the review above, so its bugs and questions are still open.

### What I tried
All of it was on the built program, in a terminal, and mostly where the first review didn't look.
- **Another deck, the same mistake and ties.** 600 scanners on 100 random decks, against a count of my own. Every deck named, note and tie warning agreed.
- **Crashes.** Twenty minutes of random keys, clicks, resizes, results and edits, with 179 kills. Nothing panicked, no saved history shrank, and the tiles and records agreed at each of 218 checks.
- **Writes that fail,** by a limit on file size, and then recovery or a restart.
- **Upgrades.** The wall.json of each of three earlier versions opens with the same tiles.
- **Text and keys.** 43 spellings of a ballot, deck and result, through a restart. Also long ballot questions, pasted text, a ballot change behind the dialog, and nine time zones.
- **Size.** 400 scanners with a record each, on a deck of 200 ballots. Also a ballot change, keys and SIGTERM while the wall is busy.

I didn't try denied permissions, a network share or a real spreadsheet.

### Bugs
**1. A batch of mismatches freezes the wall, and a pass outlasts its ballot for over a minute.** Run this as `python3 make.py 1000` in an empty folder. It makes 400 scanners on one deck of 1,000 ballots and 10,000 sheets. S0 passes, and wrong.csv has lost one mark in each of two contests, as two typos in the deck would give on every scanner.

    import os, sys
    B, N = int(sys.argv[1]), 400  # ballots, scanners
    for d in "ballots", "decks", "results": os.makedirs(d)
    def put(path, rows): open(path, "w").write("\n".join(rows) + "\n")
    on = lambda b: [*range(10), *(10 + (b * 10 + k) % 290 for k in range(10))]
    count = {(c, p): 0 for c in range(300) for p in [*"ABCD", "(blank)", "(overvote)"]}
    deck = ["sheet,ballot," + ",".join(f"C{c}" for c in range(300))]
    for b in range(B):
        put(f"ballots/b{b}.csv", ["contest,vote_for,candidate"] + [f"C{c},1,{p}" for c in on(b) for p in "ABCD"])
        for p in "ABBCCCDDDD":
            deck.append(f"{len(deck)},b{b}," + ",".join(p * (c in on(b)) for c in range(300)))
            for c in on(b): count[c, p] += 1
    put("decks/all.csv", deck)
    put("scanners.csv", ["scanner,deck"] + [f"S{n},all" for n in range(N)])
    result = lambda: ["contest,choice,count", f",(sheets),{B * 10}"] + [f"C{c},{p},{n}" for (c, p), n in count.items()]
    put("results/S0.run1.csv", result())
    for c in 0, 1: count[c, "A"] -= 1; count[c, "(blank)"] += 1
    put("wrong.csv", result())

Start the wall and press `w`. Run these, and then press Right and `a`:

    for n in $(seq 399); do cp wrong.csv results/S$n.run1.csv; done
    sleep 5; echo >> ballots/b0.csv

- Right: S0 loses its pass within seconds. SPEC.md says that a ballot change withdraws it, and NOTES.md that the wall looks once a second. And `a` has nothing to acknowledge, since S1's tile says READING, with no finding.
- Seen: for 79 s after the change, S0's tile and records/warehouse.csv said PASSED. The screen stood still and answered no key. Then `a` acknowledged S1's mismatch, which had never been on the screen, and its record says that staff acknowledged it. With 200 ballots and 2,000 sheets, the pass lasted 16 s.
- SIGTERM during the freeze ended the wall after 5 s with S0 still PASSED in the file. The next start took as long again before it showed the tiles.

The results have to be found together, as when they're copied in a batch, or arrive during a hold or while the wall is off.

### For the owner to decide
README.md or NOTES.md allows each of these. I saw each, on a copy of demo/ unless it says otherwise.
1. **If wall.json can't be saved but the records can, a restart undoes an order.** With files limited to 3,000 bytes, save S-03's record, order a fresh run and quit. The wall says that it wasn't saved, and exits with 1. At the next start S-03 is PASSED with no warning, and the order is wiped from its record. This is question 1 above, without anyone restoring a file.
2. **"Not saved" names only one file.** With no file writable, it named records/S-01.txt alone. Nothing said that the history wasn't being saved either, or that records/warehouse.csv still passed three scanners that had lost their passes.
3. **The wrong stack gets no cause if the scanner also reports its other contests, as zeros.** Give S-10, on early-voting, the rows of S-06.run1.csv and the five Council rows at 0. That's what it would write if it were fed the ward-2 stack. The wall finds no explanation, since another deck has to fit with no total extra.
4. **A candidate whom no sheet marks passes with no warning.** Add `Mayor,1,Gus Hale` to ballots/ward-1.csv and `Mayor,Gus Hale,0` to S-01's result, before the first start. S-01 passes, though a dead oval for him wouldn't show. Only ties get a warning.
5. **Tie warnings can make a record too long to print and sign.** On a random deck of 1,000 ballots with ten sheets each, a passed scanner's record had 18,165 of them. Its history began on line 21,983.
