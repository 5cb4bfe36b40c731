# Notes

## Rules that must always hold
1. The expected totals are what the test ballots say. A contest with no marks counts as blank, and one with too many counts as an overvote and for no candidate.
2. A scanner passes only when every total matches exactly. Acknowledging a finding never makes it pass.
3. An explanation is offered only if it accounts for the entire difference. None that fits is left out, except that two feeding slips are offered only if nothing else fits, and in five sentences at most.
4. Changing a ballot definition withdraws every pass that depended on it, and no other, however busy the wall is.
5. After a withdrawal, or an order for a fresh run, an old result never passes the scanner again.
6. No finding or acknowledgment is lost, even if the wall is restarted. No finding is acknowledged before its scanner's tile has shown it.
7. While the wall runs, a saved record doesn't go on saying "passed" for a scanner that has lost its pass. That goes for the warehouse record too. If a record can't be written, the screen warns of it.
8. Every result that the wall judges is in the scanner's history, and no wrong one goes without a finding.
9. A run that doesn't count never gives a scanner a pass.
10. Another deck only ever explains. Matching it never passes a scanner, and changing or losing it never holds or withdraws one that doesn't depend on the files concerned.
11. The note about the same mistake counts only scanners that show MISMATCH now, on the same deck and with the same totals.
12. The warehouse record has exactly one row for each tile, and each row agrees with its tile.
13. Saving the warehouse record changes no scanner's status, findings or own record.
14. A restart never wipes an entry from the history in a saved record.

## Other rules
- Any change to a ballot file's bytes counts, even one that leaves the totals alone or makes the file invalid. So does a change to the deck, or a move to another deck, once that deck is valid. Changing it back doesn't restore a pass.
- A change sets aside every run that's in results/ when it's noticed, judged or not, since nothing says which came first.
- An order for a fresh run also sets aside every run that's in results/, even a first run or one that answers an earlier order. The order is refused if results/ can't be listed.
- A definition that's missing or can't be read only puts a scanner on hold. Its pass returns if the file comes back unchanged.
- The wall looks once a second, and acts on a file when two looks agree. It takes two quick looks as it starts, and two as it stops. A change that's undone before two looks agree, or while the wall is off or can't list one of its folders, doesn't count.
- The run with the highest number counts, whether or not it was ordered. One with a lower number, or one that was set aside, doesn't count.
- Every result file of a listed scanner is judged against its current deck, once when it's first found and again whenever its contents change, and the history keeps each verdict. A restart or a ballot change doesn't judge it again. If it's removed, or put back unchanged, the verdict stands.
- Files that are found together are judged in order of number. They wait out a hold. One that's being written or can't be read holds the scanner and its higher runs, even if it doesn't count.
- The wall judges results for about a second at a time, in the order in which it came to know their scanners, and then answers keys and looks again. The rest wait, through a restart if need be. An order or a change sets aside a waiting result like any other.
- A result that's waiting its turn is judged as it was found, even if its file is then overwritten or removed, unless the wall stops first.
- A run that doesn't count is marked so in the history and the record. If it's a mismatch or a bad file, it opens a finding. A scanner that had passed then shows RUN AGAIN, and needs a higher run than the one that it passed on. Any other keeps its standing.
- A total that's missing from a result, or isn't on the ballot, is a mismatch even at zero. A total that's listed twice makes a bad file. Names have to match exactly, apart from spaces around them.
- In every CSV file, a row whose cells are all empty or only spaces is skipped, wherever it is and however many it has. Line numbers in messages still count it.
- Contests with the same name on several of a deck's ballots are added together, and must have the same candidates and vote-for.
- One mark in a vote-for-two contest counts for that candidate, and the unused vote has no total.
- A deck with no sheets is refused. One in which two candidates of a contest tie can pass, with a warning that a swap wouldn't show. If the contest is on several of its ballots, there's also a warning for each ballot on whose own sheets they tie.
- Where a contest is on several of a deck's ballots, a swap, or an oval that's never or always read, can be on all of them or on one alone. The explanation says which.
- A misread sheet, a faulty oval and a wrong vote-for are counted by the usual rules. So a lost mark can turn an overvote into votes, and a stray one can turn votes into an overvote. A contest can be misread as any set of its candidates, and a wrong vote-for is from 1 to their number.
- Another deck is tried if scanners.csv gives it to some scanner, and it's valid and settled when the run is judged. The wall doesn't wait for one that isn't.
- Faults are never combined, except for two feeding slips on different sheets. Causes come in this order: a stack counted twice, swaps, a missed or doubled sheet, a misread sheet, ovals, a wrong vote-for, other decks.
- Sheets that count alike share a sentence, and so do all those that fit one misreading. Pairs of feeding slips are ordered by their earliest sheet, and then by the earliest for the other slip. After five, a line says how many more sentences there would be.
- A verdict keeps the explanations that it was given, whatever changes later, including the wall's own version.
- The note about the same mistake compares the runs that count, whether or not they're acknowledged. It names up to five other scanners, in the order of scanners.csv, and says how many on the deck show PASSED. It's only in the panel under the tiles, where it comes before the causes so that they can't crowd it out.
- In that panel, a line that wraps gets two rows, and more only if they're spare. A cause that's cut short there is whole in the details and the record.
- A finding is a mismatch, a bad file, or a change that sets runs aside. It stays open until it's acknowledged, but doesn't block a fresh run, a pass or a record. An acknowledgment keeps its time and no name, since the record has a line to sign.
- `a` acknowledges the findings that were open when the scanner's tile was last on the screen before the key was pressed, and leaves any newer ones open. A tile isn't on the screen while it's scrolled away, or while the details or the dialog are open, so `a` waits for the tile even in the details.
- A record can be saved for a scanner that hasn't passed, and says so. It says PASSED only while the tile does, so not during READING or ON HOLD. The wall overwrites any edit to one, so print it to sign it.
- Once records/warehouse.csv is there, the wall keeps all of it up to date, even after a restart, and overwrites any edit. If it's removed, only `w` brings it back. A folder with that name is left alone. So is a link, but the wall then says "Not saved", as it does for a link in place of a scanner's record.
- A `w` that fails says so, and isn't tried again.
- The warehouse record has no byte-order mark, and its lines end in LF. A name that a spreadsheet would run as a formula, such as -A1 or =B2, gets a ' before it. Any other is written as it is, even one like 007 that a spreadsheet shows as a number.
- A scanner that leaves scanners.csv keeps its history, and is on hold until it returns. It has no tile, so its findings can't be seen on the screen or acknowledged until then.
- A misnamed file that holds a scanner does so from the first look that finds it, and the scanner's other results wait out the hold. The reason names the first such file, unless the deck is on hold too. An order or a change doesn't set it aside, since it isn't a run until it's renamed.
- Any other file in results/ that's misnamed, or for an unlisted scanner, is ignored, and pointed out unless it's a run that has stopped counting. Names that begin with a dot are skipped, and symbolic links inside the folder aren't followed.
- If the history or a record can't be updated, the wall says so, carries on and tries again each second. If it still can't at the end, it exits with 1.
- If the folder itself is moved or replaced while the wall runs, every scanner is on hold and nothing is saved until it's back. To follow the new one, start the wall again.
- The wall won't start if wall.json is damaged, or another wall has the folder. If wall.json is removed or changed while the wall runs, the wall writes it again.
- If wall.json is missing and records/ holds a record, the wall changes no file, says what to do and exits with 1. A record is the file warehouse.csv, or a .txt file there that's named after a listed scanner, or has a record's title in it, as a signed copy does. A link in place of warehouse.csv or of a listed scanner's record counts too.
- An entry in a record's history is a line under "History" that begins with a date and a time, as the wall writes them. The wall won't start if it can't read the record of a scanner that it knows, unless that's a link or isn't a file.
- The record of a scanner that the wall doesn't know loses its pass, and keeps the rest.
