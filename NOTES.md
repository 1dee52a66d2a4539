# Notes

## Open questions
The brief leaves these open. Each has the answer that the app gives today.

### To settle before a release
Each of these lets someone skew the comparison, or harm the server, without breaking a rule.
- **How many prospects may a caller take?** Any number. So a caller can log "not reached" without ringing, take another, and so read the whole list and go back to only the promising names. The rest still count, as not saying yes. A daily limit would curb that, but would also stop a fast caller.
- **May a lead change the list while a campaign is open?** Yes. So a lead who cut it down to one name, just when a caller's next version was predictable, could give that name that version. Fixing the list at the first deal would stop that, but also top-ups and corrections.
- **May someone who has seen the list be a caller?** Yes. A lead can invite a second address of their own, and a lead who's demoted can take at once. Only admins could be allowed to invite, and former leads kept from the campaigns that they saw.
- **May a later call replace a yes?** Yes, even "not reached", and even from a lead who is watching the scores. That's how a mistake is mended, and the history shows it. If a yes were final, so would a wrong press be.
- **Is an ending final if the server's clock is set back?** No. The prospect leaves the comparison until the clock catches up, and their result can be changed meanwhile. Saving each ending would stop that, but a clock that ran fast would then end everyone's time for good.
- **How many calls may be logged for a prospect?** Any number, and none can be removed. A caller with a script could so fill the server. A limit could refuse a real yes.

### Others
- **May two people have one name?** Yes, and anyone can change theirs. The history and the results show only names, so a caller can look like a colleague or a lead there. Names could be unique, or set only by leads.
- **What is a phone number?** Any text with five digits, so a date or a spreadsheet's 4.15556E+10 passes, and can't be mended once it's dealt. A stricter test would refuse some real numbers.
- **Which word is a first name?** The first, so "Hart, Zoë" is greeted as "Hart," and "Dr. Rao" as "Dr.". A column for first names would mend that.
- **Does a caller choose whom to take?** No. Totals that differ by at most one make every second version predictable, so a caller who chose names could save the good ones for a favorite pitch. The server draws the name at random.
- **When does the waiting period start?** When the prospect is taken, and not when they're reached, so nobody can move it. A day is 24 hours.
- **Does a prospect who was never reached count?** Yes, as someone who didn't say yes. Otherwise a caller could drop a poor name by not calling it.
- **What about a yes that was given in time, but logged late?** It's kept in the history and doesn't count. Nothing can be backdated.
- **May a lead make calls?** No. A lead sees and edits the list, so could arrange who is drawn next.

## Rules that always hold

### Who may see and do what
- A **visitor** can only sign in or reset a password. Everyone joins by invitation.
- A **caller** takes prospects from an open campaign, and logs results for their own. They see a prospect, and the pitch to use, only after taking them. They never see the names still on the list, another caller's prospects or the comparison.
- A **lead** writes campaigns, keeps their lists, opens and pauses them, and sees everything in them. They can log a result for any caller's prospect, and can invite and disable callers. They can't take a prospect.
- An **admin** is a lead who can also give roles, and disable other leads and admins.

### Dealing
- Once dealt, a prospect's version can't be changed by anyone. Nor can their caller, their deadline or their details, and they can't be put back or removed.
- In each campaign, each caller's totals for the two versions differ by at most one.
- No caller picks a name or a version. The name is drawn at random from all who are left, and a coin decides the version whenever the caller's totals are level.
- A caller has to log a result for their latest prospect in a campaign before taking another, unless that prospect's time has ended.
- Everyone in a campaign gets the same two pitches and the same number of days. Those can't change once anyone has been dealt.

### Results
- Only prospects whose full waiting period has ended enter the comparison, including those who agreed early. Every such prospect enters it.
- A prospect's result is that of the last call logged before their deadline, and they have none until there's such a call.
- A prospect's result can't change once their time is up.
- A logged call is never edited or removed, and says who logged it and when.

## Other rules that a user would notice
- A call is logged as said yes, said no, undecided or not reached. A mistake is mended by logging another before the deadline. The page asks before a call replaces a yes.
- Pausing a campaign stops new deals. Its clocks keep running, and callers who have prospects in it can still log them. It's shown as finished once none is running, and can be opened again.
- A draft can't be opened from a screen that has unsaved changes to it.
- A campaign can be renamed at any time, but deleted only before its first deal.
- A disabled caller's prospects stay theirs, and still count.
- A list holds up to 5,000 prospects, each with a name and a phone number of at least five digits. Until one is taken, a lead can remove them, and so mend their details by adding them again.
- Closing the dialog that adds prospects, as adding does, discards any rows that weren't added.
- An import reports and leaves out a row that has more cells than its heading, or more than four if there's none. A column whose heading it doesn't know is ignored.
- A prospect is skipped as a duplicate if their campaign has one with the same name and the same last seven digits before any extension. A name's case, spaces, punctuation and invisible marks don't count, but its accents and the order of its words do. Other campaigns aren't looked at.
- A caller's search finds a number however it's written, by its last seven digits. A lead's table is searched as text, so a number has to be typed as it's shown there.
- In a pitch, `[first name]`, `[name]`, `[company]` and `[caller]` are filled in. The first name is the name's first word, and a blank company is "your company".
- There's no verdict until each version has 20 counted prospects. After that, a version is ahead if the 95% confidence interval for the gap doesn't include zero.
