# Reviews

## 2027-01-07, at 17f7f26
Two bugs, both on unusual input. The first can leave a withdrawn pass in the warehouse record.

### What I tried
All of it was on the built program, in a terminal.
- **Causes.** 3,000 scanners on 200 random decks, some mixed, against a brute-force count of my own. Every verdict, sentence and row of the warehouse record agreed. That left out "another deck".
- **Text.** Byte-order marks, CR LF, quotes, empty rows, repeated columns, a file cut short or given twice, control characters, names that aren't UTF-8 or look like formulas, and counts and runs near 2^56.
- **The folder.** Links, pipes and folders in place of files, an edit that keeps its size and time, the folder replaced or reached through a link, two walls, and a wall.json that's lost, forged or old.
- **The screen.** Keys typed ahead, sizes from 1x1 to 300x100, a cause that lists 500 sheets, and signals or a closed terminal just after a ballot changed.
- **Size.** 400 scanners, 40 of them wrong, on a deck of 100 ballots and 1,000 sheets start in 1 s. With 1,000 ballots and 10,000 sheets, ten mismatches take 19 s and 1 GB.

### Bugs
Each begins on a fresh copy of demo/.

**1. A warehouse record that's a link goes on saying PASSED, with no warning.** Press `w`. Then move the file to where the truck staff read it, leave a link, and change a ballot:

    mv records/warehouse.csv ../share.csv
    ln -s ../../share.csv records/warehouse.csv
    echo >> ballots/ward-1.csv

- Right: the wall says "Not saved", and exits with 1. It needn't follow the link, but rule 7 in NOTES.md rules out a stale pass, and NOTES.md and README.md both promise a warning if a record can't be updated. It does just that if records/S-01.txt is a link.
- Seen: S-01's tile says WITHDRAWN, while records/warehouse.csv still reads `S-01,ward-1,PASSED,1,0`, and likewise for S-03 and S-09. There's no warning unless `w` is pressed again, and `q` exits with 0. If wall.json is then removed, the wall starts in spite of that record, and all three pass again.

**2. A row of empty cells can make a right file invalid.** It does if it's above the column names, as when a spreadsheet's first row is empty, or if it has more or fewer cells than they do.

    (echo ,,; cat results/S-01.run1.csv) > results/S-05.run1.csv
    (cat results/S-09.run1.csv; echo ,) > results/S-10.run1.csv

- Right: both pass. NOTES.md says "Blank lines and rows of empty cells are skipped", and a blank line above the column names is skipped.
- Seen: both show BAD FILE, with a finding. A first line of `,` in scanners.csv puts every scanner on hold. The screen does say what's wrong.

### For the owner to decide
README.md or NOTES.md allows each of these. I saw each, and each could hurt.
1. **An older wall.json brings back passes, with no warning.** Press `w`, save S-01's record and copy wall.json. Order a fresh run of S-01, quit, restore the copy and start. S-01 is PASSED on its old run, and the order is wiped from its record. A scanner that failed since the copy passes again too, if that result was removed. Restoring wall.json is the wall's own advice, and the records that it overwrites showed that the copy was old.
2. **The warehouse record is only current while the wall runs, and nothing in it says so.** Press `w`, quit and change ballots/ward-1.csv. The file still says that S-01 passed, and has no date. It stays so if the wall then refuses to start.
3. **A failed run under a slightly wrong name leaves PASSED.** Copy S-02.run1.csv to S-01.run02.csv, or to S-01.run2.CSV. The tile and the warehouse record say PASSED, with no finding. The screen has a warning, but names only the first ignored file, so a README.txt in results/ hides the name.
4. **Staff's own records/warehouse.csv is overwritten without asking.** A list of trucks saved under that name was replaced as the wall started, though nobody had pressed `w`. An edit to the wall's own file is lost in the same way.
5. **A spreadsheet may show two scanners under one name.** 007 and 7 can both be listed, and are written as they are. So are 1-2 and 1E5, which look like a date and a number. I had no spreadsheet to open them in.
6. **A ballot change is missed if it's undone while results/ is away,** although the wall is running and could read the ballot. The passes come back.

The owner has already accepted that a late or renumbered result counts as fresh, that a first run counts after a change, and that a lost wall.json goes unnoticed if there's no record.
