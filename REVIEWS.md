# Reviews

## 2027-01-08, at 97416b1

One small bug. Nothing that was tried broke a rule of SPEC.md, apart from setting the clock back (the last gap below).

### What was tried
- **The built server.** Strangers and the wrong caller, a lead inviting or removing those above them, and odd names. Ten clients took, logged and handed over at once (1,915 deals and 480 hand-overs), and then it was killed. The totals stayed within one, every history led to the right caller, and nothing was lost. With 40 full campaigns and 20,000 listed numbers, the first screen's query took 0.2 s.
- **The page.** A deadline passing or a caller being disabled while the hand-over question is open. A hand-over, a demotion or a lead's call while a screen is open. Double clicks, lost replies, Back, being offline, and hand-overs across a restart with the clock set back.
- **Reading and finding.** About 30 awkward sheets and pastes, and the leads' searches, a column at a time.

### Bugs
**1. The lead's search doesn't find prospects who are "Not called".**
- **Input.** Ann takes a prospect and logs Said yes, and then takes another and logs nothing. Under Prospects, the second's row reads `Prospect 2 Acme 555 0002 Still running ann B Not called`. The lead searches for `Not called`, or `ann not called`.
- **Right answer.** That row. NOTES.md says that the lead's search "finds any row whose text has all the words that were typed", and `ann said yes` does find the first.
- **What it did.** It showed no rows, and Download had only the heading. It's the same once the prospect's time has ended. The Result filter has no Not called either, so a lead who looks for who still owes a call is told that nobody does.

### Gaps for the owner to decide
Each was seen, and the likeliest to hurt come first. README.md or NOTES.md names all but 3 and 6.

1. **A do-not-call paste can list the wrong digits with no warning.** Jane is on `415 555 0100`. The lead pastes that with a date in the next cell (`415 555 0100`, a tab, `2027-01-08`), and is told "Added 1 number." Jane is then dealt. So she is after `2027-01-08 Jane 415 555 0100`, `4155550100.0` or `4,155,550,100`. A correct paste also misses a prospect who was saved on `4155550100.0`, `415 555 0100 12` or `415 555 0100 / 415 555 0199`. Should such a line be reported, or the digits that will be matched be shown?
2. **Some hand-overs can't be made to anyone** (the open question in NOTES.md). Two callers each had one A, and the list was used up. The hand-over was refused, and so was the next take that README.md suggests. Even a caller with no prospects can be refused: Ann was dealt A, B and B, her A ended, and the other two couldn't go to Bo, who had none. Those prospects stay with the caller who left, and only a lead can log for them.
3. **Ditto marks in an import swallow a row with no warning.** Paste four rows, for Al, Bo, Cy and Di, in which Bo's note and Cy's are each a lone `"`. The button says "Add 3 prospects", and no row is reported. Cy isn't added, and his name and number become Bo's note. That's a fair reading of CSV's quotes, but should a cell that spans lines be pointed out?
4. **An import can offer a number that shouldn't be rung.** Under `Name,Account ID,Tel`, the ID becomes the phone. Under `Name,Do Not Phone`, that number does. A `Do Not Call` column that says TRUE is ignored.
5. **One person can get both pitches.** `Zoë Hart` and `Hart, Zoë` on one number were both added, and dealt A and B.
6. **Offline, Back shows a sheet as it last was.** Ann closes a sheet, her prospect is handed over, and she goes offline and presses Back. She sees the sheet again, under a notice that the page couldn't be brought up to date. That worked after 4 minutes, and not after 20. If the number was listed meanwhile, the old sheet has its link to dial and no warning. Online, neither happens.
7. **A hand-over moves the signs of skimming.** Ann logged four as Not reached. Once they were handed over, she had no row, and Bo's had Unreached 2 and 2.
8. **Setting the server's clock back reopens a result.** With it two hours back, a counted no became a counted yes. NOTES.md has the owner's decision to allow that.
