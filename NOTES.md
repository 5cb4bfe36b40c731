# Notes

## Open questions
- **What do the scanners really write?** SPEC.md gives no formats, so README.md defines plain CSV ones. A vendor's export would have to be converted.
- **Which definition was a run made with?** A result file doesn't say. The wall takes it to be the one in force when the file arrives, so a run that's made before a change and copied in after it counts as fresh. A scanner that's new to the wall is judged on the files already there.
- **Do unused votes need a total?** SPEC.md names only blank contests and too many choices. One mark in a vote-for-two contest counts for that candidate, and the unused vote is counted nowhere.
- **Who acknowledged a finding?** The wall reads single keys, so it keeps the time and no name. A record has a line to sign.

## Rules that must always hold
1. The expected totals are what the test ballots say. A contest with no marks counts as blank, and one with too many counts as an overvote and for no candidate.
2. A scanner passes only when every total matches exactly. Acknowledging a finding never makes it pass.
3. An explanation is offered only if it accounts for the entire difference.
4. Changing a ballot definition withdraws every pass that depended on it, and no other.
5. After a withdrawal, or an order for a fresh run, an old result never passes the scanner again.
6. No finding or acknowledgment is lost, even if the wall is restarted.
7. While the wall runs, a saved record doesn't go on saying "passed" for a scanner that has lost its pass.
