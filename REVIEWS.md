# Reviews

## 2027-01-08, at 97416b1

One small bug. Nothing that was tried broke a rule of SPEC.md, apart from setting the clock back (the last gap below).

### What was tried
- **The built server.** Strangers and the wrong caller, a lead inviting or removing those above them, and odd names. Ten clients took, logged and handed over at once (1,915 deals and 480 hand-overs), and then it was killed. The totals stayed within one, every history led to the right caller, and nothing was lost. With 40 full campaigns and 20,000 listed numbers, the first screen's query took 0.2 s.
- **The page.** A deadline passing or a caller being disabled while the hand-over question is open. A hand-over, a demotion or a lead's call while a screen is open. Double clicks, lost replies, Back, being offline, and hand-overs across a restart with the clock set back.
- **Reading and finding.** About 30 awkward sheets and pastes, and the leads' searches, a column at a time.

### Bugs
**1. The lead's search doesn't find prospects who are "Not called".**
- **Input.** Ann takes a prospect and logs Said yes, and then takes another and logs nothing. Under Prospects, the second's row reads `Prospect 2 Acme 555 0002 Still running ann B Not called`. The lead searches for `Not called`, or `ann not called`.
- **Right answer.** That row. NOTES.md says that the lead's search "finds any row whose text has all the words that were typed", and `ann said yes` does find the first.
- **What it did.** It showed no rows, and Download had only the heading. It's the same once the prospect's time has ended. The Result filter has no Not called either, so a lead who looks for who still owes a call is told that nobody does.

### Gaps for the owner to decide
Each was seen, and the likeliest to hurt come first. README.md or NOTES.md names all but 3 and 6.

1. **A do-not-call paste can list the wrong digits with no warning.** Jane is on `415 555 0100`. The lead pastes that with a date in the next cell (`415 555 0100`, a tab, `2027-01-08`), and is told "Added 1 number." Jane is then dealt. So she is after `2027-01-08 Jane 415 555 0100`, `4155550100.0` or `4,155,550,100`. A correct paste also misses a prospect who was saved on `4155550100.0`, `415 555 0100 12` or `415 555 0100 / 415 555 0199`. Should such a line be reported, or the digits that will be matched be shown?
2. **Some hand-overs can't be made to anyone** (the open question in NOTES.md). Two callers each had one A, and the list was used up. The hand-over was refused, and so was the next take that README.md suggests. Even a caller with no prospects can be refused: Ann was dealt A, B and B, her A ended, and the other two couldn't go to Bo, who had none. Those prospects stay with the caller who left, and only a lead can log for them.
3. **Ditto marks in an import swallow a row with no warning.** Paste four rows, for Al, Bo, Cy and Di, in which Bo's note and Cy's are each a lone `"`. The button says "Add 3 prospects", and no row is reported. Cy isn't added, and his name and number become Bo's note. That's a fair reading of CSV's quotes, but should a cell that spans lines be pointed out?
4. **An import can offer a number that shouldn't be rung.** Under `Name,Account ID,Tel`, the ID becomes the phone. Under `Name,Do Not Phone`, that number does. A `Do Not Call` column that says TRUE is ignored.
5. **One person can get both pitches.** `Zoë Hart` and `Hart, Zoë` on one number were both added, and dealt A and B.
6. **Offline, Back shows a sheet as it last was.** Ann closes a sheet, her prospect is handed over, and she goes offline and presses Back. She sees the sheet again, under a notice that the page couldn't be brought up to date. That worked after 4 minutes, and not after 20. If the number was listed meanwhile, the old sheet has its link to dial and no warning. Online, neither happens.
7. **A hand-over moves the signs of skimming.** Ann logged four as Not reached. Once they were handed over, she had no row, and Bo's had Unreached 2 and 2.
8. **Setting the server's clock back reopens a result.** With it two hours back, a counted no became a counted yes. NOTES.md has the owner's decision to allow that.

## 2027-01-08, at 000892f

This one looked where the review above didn't. It found four bugs: three in adding prospects, and a slight one in the lead's search. Each was seen in Chromium, against the built server.

### What was tried
- **Accounts.** Inviting someone who has joined or is disabled, old and used links, two admins demoting each other at once, and restarts with another ADMIN_EMAIL. Signing out and pressing Back, and a second person signing in over an ended session.
- **The store.** A take repeated after a kill, two servers on one folder, and a folder that's linked or absent. Its log was cut short, damaged and removed. The server then refused to start, unless only the end was missing, when it started and logged a warning. A cut of 400 bytes cost the last deal.
- **Work in progress.** Leaving a half-filled sheet for another, Back while a question is open, and a call that fails after its sheet was closed. Two leads editing one pitch, and a delete that a top-up overtakes. Nothing went to the wrong prospect, and each failure was reported.
- **The page.** Pasting, loading and searching 5,000 prospects and 20,000 listed numbers took about a second each, at most. Also sorting, the Caller filter, a download with odd cells, a far time zone and a phone's width.
- **The verdict,** against a separate calculation for ten pairs of scores, with none and all saying yes. They agreed.
- **About 40 more sheets and pastes,** and duplicates in other alphabets.

### Bugs
**1. One row with no number can make an import drop every row after it, with no warning.**
- **Input.** Paste this under Add prospects:

      Type,Name,Phone,Phone type
      Contact,Al Ray,415 555 0100,Mobile
      Contact,Bo Lin,,Mobile
      Contact,Cy Orr,415 555 0102,Mobile
      Contact,Di Fox,415 555 0103,Mobile

- **Right answer.** Al, Cy and Di are added, as they are without Bo's row, and line 3 is reported. README.md warns that a row like Bo's may be taken for a heading, but says that a row "with a number in a phone column is always a prospect". Cy's and Di's have one, and they aren't headings.
- **What it did.** It reported no row, and said "Added 1 prospect." Only Al was added. A sheet of 500 under `Name,Phone,Type,Prefers`, whose rows ended in `Contact,Phone` and whose tenth had no number, gave 9 prospects and no report. The only sign is the count.

**2. A no-break space after a title makes an import take the wrong number.**
- **Input.** Paste the cells `Name`, `Phone`, `Company Phone` over `Al Ray`, `415 555 0100`, `212 555 0000`, with U+00A0 after `Phone`. Cells that were copied from a web page or a mail often have one.
- **Right answer.** Al is on 415 555 0100, since README.md puts Phone before any other title. That's what happens with an ordinary space there, and a no-break space after a name or a number is dropped.
- **What it did.** It added Al on 212 555 0000, the switchboard, and reported nothing. The preview shows that number for the first row, but the lead can't see what's wrong with the heading. Under `Name`, `Account ID`, `Phone` with the same space, it reported the heading's line and added Al on his ID.

**3. A Turkish name in capitals isn't spotted as a duplicate, so one person gets both pitches.**
- **Input.** Add `Ayşe Yıldız,0532 555 0100`, and have Ann take her and log a call. Then add `AYŞE YILDIZ,0532 555 0100`, and have Ann take another.
- **Right answer.** The second is skipped. NOTES.md says that a name's case doesn't count, and those differ only in case. `Strauß` and `STRAUSS` are spotted.
- **What it did.** It said "Added 1 prospect." She was dealt A and then B, and so counts on both sides. `İpek Demir` and `İPEK DEMİR` on one number were both added too.

**4. The lead's search doesn't find the time of day in Time ends.**
- **Input.** Six rows each read `Jan 11, 2027, 2:18 AM`. The lead searches for `AM`.
- **Right answer.** All six. NOTES.md says that the search "finds any row whose text has all the words that were typed", and `Jan 11, 2027` does find them.
- **What it did.** It showed no rows.

### Gaps for the owner to decide
Each was seen, and the likeliest to hurt come first. README.md or NOTES.md names each, at least in part.

1. **A do-not-call paste can list only one of a line's two numbers.** `415 555 0301, 415 555 0302` was counted as added, and a prospect on the second stayed free to take. So did one on `+7 495 123-45-67 доб. 12` after `+7 495 123-45-67` was pasted, since only A to Z begins an extension. This adds to the first gap of the review above.
2. **A draft can be opened without the lead's latest pitch.** Lee rewrites A, presses Prospects without saving, and then Open to callers. Nothing mentions the unsaved words, as it would on the Pitches screen. The first take fixes the old pitch for good, and he's told only if he goes back to Pitches.
3. **A hand-over in mid-call loses what the caller was about to log.** Ann had chosen Said yes and ticked "Asked not to be called again" when her prospects were handed over. Her sheet became "That prospect isn't on your list", and only her note was quoted back. The ticket asks for the refusal, but nothing tells her to pass the request on, and the new caller may ring.
4. **The lead can't tell two callers of one name apart when handing over.** Both rows read `ann`, and the question is "Hand over ann's prospects?" Only the new caller is shown with an address. The owner allowed shared names before there were hand-overs.
5. **Only the first five bad rows of an import are named.** With seven, lines 7 and 8 weren't shown. Adding the good rows then discards the rest, and the message doesn't say that any were left out, as a do-not-call paste's does.
6. **One person can be in two open campaigns.** Jane was dealt to Ann in one and to Bo in the other, with different versions, and nobody was told.
7. **Two people on one switchboard can be taken for one.** `J. Smith` on x48 was skipped as a duplicate of `J. Smith` on x12. The lead is told how many were skipped, but not who.
8. **A pitch can read wrongly, and can't be mended after the first take.** `[firstname]` and `[first_name]` are saved with no warning, and shown to callers as they are. `[first name]` gave "Jr." for `Smith, Jr., John`, "Hart,Zoë" for `Hart,Zoë`, and "Rev." for `Rev. Ann Lee`.
