# Notes

## Rules that must always hold
1. The expected totals are what the test ballots say. A contest with no marks counts as blank, and one with too many counts as an overvote and for no candidate.
2. A scanner passes only when every total matches exactly. Acknowledging a finding never makes it pass.
3. An explanation is offered only if it accounts for the entire difference. None that fits is left out, except that two feeding slips are offered only if nothing else fits, and in five sentences at most.
4. Changing a ballot definition withdraws every pass that depended on it, and no other, however busy the wall is.
5. After a withdrawal, or an order for a fresh run, an old result never passes the scanner again.
6. No finding or acknowledgment is lost, even if the wall is restarted. No finding is acknowledged before its scanner's tile has shown it.
7. While the wall runs, a saved record doesn't go on saying "passed" for a scanner that has lost its pass. That goes for the warehouse record too. If a record can't be written, the screen warns of it.
8. Every result that the wall judges is in the scanner's history, and no wrong one goes without a finding.
9. A run that doesn't count never gives a scanner a pass.
10. Another deck only ever explains. Matching it never passes a scanner, and changing or losing it never holds or withdraws one that doesn't depend on the files concerned.
11. The note about the same mistake counts only scanners that show MISMATCH now, on the same deck and with the same totals.
12. The warehouse record has exactly one row for each tile, and each row agrees with its tile.
13. Saving the warehouse record changes no scanner's status, findings or own record.
14. A restart never wipes an entry from the history in a saved record.

## Other rules
These are the rules that neither SPEC.md nor README.md gives.

### Reading and counting
- In every CSV file, a row whose cells are all empty or only spaces is skipped, wherever it is and however many it has. Line numbers in messages still count it.
- A total that's missing from a result, or isn't on the ballot, is a mismatch even at zero. A total that's listed twice makes a bad file. Names have to match exactly, apart from spaces around them.
- Contests with the same name on several of a deck's ballots are added together, and must have the same candidates and vote-for. One mark in a vote-for-two contest counts for that candidate, and the unused vote has no total.
- A deck with no sheets is refused. One in which two candidates of a contest tie can pass, with a warning that a swap wouldn't show. If the contest is on several of its ballots, there's also a warning for each ballot on whose own sheets they tie.

### Changes and orders
- Any change to the bytes of a ballot or a deck counts, even one that leaves the totals alone or makes the file invalid. So does a move to another deck, once that deck is valid. Changing it back doesn't restore a pass, but a file that was only missing or unreadable brings its pass back if it returns unchanged.
- The wall takes two quick looks as it starts, and two as it stops. A change doesn't count if it's undone before it settles, or while the wall is off or can't list one of its folders.
- An order, or a change once it's noticed, sets aside every run that's in results/ or waiting its turn, even a first run or one that answers an earlier order. An order is refused if results/ can't be listed.
- A scanner that leaves scanners.csv keeps its history, and is on hold until it returns. It has no tile, so its findings can't be seen on the screen or acknowledged until then.

### Results
- A listed scanner's result is judged against its current deck when it's first found, and again only when its contents change. Each verdict stands, with the explanations that it was given, even if the file is removed or the wall's own version changes.
- A scanner's files are judged in order of number, and wait out a hold. One that's being written or can't be read holds the scanner and its higher runs, even if it doesn't count.
- The wall judges results for about a second at a time, in the order in which it came to know their scanners, and then answers keys and looks again. The rest wait, through a restart if need be. Each is judged as it was found, even if its file has been overwritten since.
- A run that doesn't count is marked so in the history and the record. If it takes a pass away, the scanner needs a higher run than the one that it passed on. A scanner that hadn't passed keeps its standing.
- A misnamed file holds its scanner from the first look that finds it. The reason names the first such file, unless the deck is on hold too. An order or a change doesn't set it aside, since it isn't a run yet.
- A file for an unlisted scanner is ignored like a badly misnamed one, but isn't pointed out if it's a run that has stopped counting. Names that begin with a dot are skipped.

### Causes and findings
- Faults are never combined, except for two feeding slips on different sheets. Where a contest is on several of a deck's ballots, a swap or a faulty oval says whether it's on all of them or on one alone.
- A misread sheet, a faulty oval and a wrong vote-for are counted by the usual rules. So a lost mark can turn an overvote into votes, and a stray one can turn votes into an overvote. A contest can be misread as any set of its candidates, and a wrong vote-for is from 1 to their number.
- The wall doesn't wait for another deck to be valid and settled before it judges a run.
- Sheets that count alike share a sentence, and so do all those that fit one misreading. Pairs of feeding slips are ordered by their earliest sheet, and then by the earliest for the other slip. After five, a line says how many more sentences there would be.
- The note about the same mistake includes runs that have been acknowledged, and names up to five other scanners, in the order of scanners.csv. It's only in the panel under the tiles, where it comes before the causes so that they can't crowd it out.
- In that panel, a line that wraps gets two rows, and more only if they're spare. A cause that's cut short there is whole in the details and the record.
- An open finding doesn't block a fresh run, a pass or a record. An acknowledgment keeps its time and no name, since the record has a line to sign.
- `a` leaves open any finding that came after the scanner's tile was last on the screen. A tile isn't on the screen while it's scrolled away, or while the details or the dialog are open, so `a` waits for the tile even in the details.

### Saving and starting
- After "Not saved", the wall carries on and tries again each second. If it still can't save at the end, it exits with 1. If wall.json is removed or changed while the wall runs, it's written again.
- Only `w` brings back a warehouse record that was removed, and a `w` that fails says so and isn't tried again. A folder or a link in that record's place is left alone, and only the link gives "Not saved".
- The warehouse record has no byte-order mark, and its lines end in LF. A name that a spreadsheet would run as a formula, such as -A1 or =B2, gets a ' before it. Any other is written as it is, even one like 007 that a spreadsheet shows as a number.
- The record of a scanner that the wall doesn't know loses its pass, and keeps the rest.
- If the folder itself is moved or replaced while the wall runs, every scanner is on hold and nothing is saved until it's back. To follow the new one, start the wall again.
- The wall won't start if wall.json is damaged, if another wall has the folder, or if it can't read the record of a scanner that it knows, unless that's a link or isn't a file.
- When a record shows that wall.json was lost, the wall changes no file, says what to do and exits with 1. For that, a record is warehouse.csv, or a .txt file in records/ that's named after a listed scanner or has a record's title in it, as a signed copy does. A link in place of warehouse.csv or of a listed scanner's record counts too, and one in place of records/ also stops the start.
- When a record is compared with wall.json, an entry in its history is a line under "History" that begins with a date and a time, as the wall writes them.
