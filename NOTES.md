# Notes

## Open questions
None.

## Rules that always hold

### Who may see and do what
- A **visitor** can only sign in or reset a password. Everyone joins by invitation.
- A **caller** takes prospects from an open campaign. They see a prospect and their pitch, and log calls for them, only while that prospect is theirs. They never see the names still on the list or the results. They learn of the do-not-call list only by the marks on their own prospects and the count that's left.
- A **lead** writes, opens and pauses campaigns, keeps their lists and the do-not-call list, and sees everything in them. They can log a call for any dealt prospect, hand prospects over, and invite and disable callers. They can't take a prospect, since they could arrange who is drawn next.
- An **admin** is a lead who can also give roles, and disable other leads and admins.

### The list
- Nobody is added on a number that a spreadsheet has rounded. That's one whose whole text, apart from spaces around it, is digits, an optional fraction after a point or a comma, `E+` or `e+`, and digits.
- Every row of an import is offered or pointed out by its line, apart from blank ones, the first heading and repeats of the heading in force. If a quotation mark makes the list unreadable, that line is pointed out and nobody is offered.
- Everything that an earlier release saved still opens and can be worked on, including prospects on rounded numbers, duplicates, and callers who owe several results.

### Dealing and handing over
- Once dealt, a prospect's version, deadline and details never change, and they can't be put back or removed. Nor can that campaign's pitches or waiting period change.
- In each campaign, each caller's totals for the two versions differ by at most one, counting the prospects who are theirs now. A hand-over is no exception.
- No caller picks a name or a version. The name is drawn at random from all who are left, and a coin decides the version whenever the caller's totals are level.
- A caller owes a result for each of their running prospects who has none, whoever took them. In a campaign, they can't take a prospect while they owe any, and no hand-over may leave the new caller owing more than one.
- Only a hand-over changes a prospect's caller. It moves all of one caller's running prospects in one campaign, or none, to another caller who has joined and isn't disabled. It changes nothing else about them, and none of the campaign's overall figures.
- A prospect's history says who took them, who logged each call, and which lead handed them from whom to whom, each with its time. No line is ever edited or removed.

### Results
- The comparison has exactly the prospects whose full waiting period has ended, including those who agreed early.
- A prospect's result is that of the last call logged before their deadline, and they have none until there's such a call. It can't change once their time is up.
- A caller's "Unreached, A" and "Unreached, B" are true counts of their prospects of that version, running or ended, whose result is not reached or who have none.

### Do not call
- There's one list for all campaigns, and nobody is dealt while an unlifted entry matches their number. No number has two unlifted entries.
- A call with "Asked not to be called again" and its listing are saved together or not at all. It's never refused for its outcome, its lateness, the list's size or the number's form, and no later call undoes it.
- No entry is ever erased. Its only change is to be lifted, once, by a lead who gives a reason.
- Listing or lifting changes no deal, no result and no figure in the results.

## Other rules that a user would notice

### The owner's decisions
Leads and the server's clock are trusted, and a caller who misbehaves can be disabled.
- A caller may take any number of prospects, with no daily limit, and log any number of calls for each.
- A lead may change the list while a campaign is open, though cutting it to one name could choose that name's version.
- Someone who has seen the list may be a caller. A lead can invite any address, and one who's demoted can take at once.
- Two people may have one name, and anyone can change theirs. Names are always shown as they are today.
- The waiting period starts when the prospect is taken, and not when they're reached. A day is 24 hours.
- A prospect who was never reached counts as someone who didn't say yes, or a caller could drop a poor name by not calling it.
- A later call replaces a yes, even "not reached", and even from a lead. That's how a mistake is mended, and the page asks first.
- A yes that was given in time but logged late doesn't count. It's kept in the history, and nothing can be backdated.
- A lead isn't shown later requests for a listed number, so the question before a lift warns that it frees them too.

### Campaigns
- A draft can't be opened from a screen that has unsaved changes to it. A campaign can be renamed at any time, but deleted only before its first deal.
- Pausing stops new deals. The clocks keep running, and callers who have prospects there can still log calls. It's shown as finished once none is running, and can be opened again.
- A call is logged as said yes, said no, undecided or not reached. Someone who was dealt and has no result is "Not called", running or ended.
- A disabled caller's prospects still count, and stay theirs unless they're handed over.
- Once there's a verdict, a version is ahead if the 95% confidence interval for the gap doesn't include zero.
- A first name is found in steps. A first word that ends in a comma is dropped, if more follow. If what's left begins with Dr, Mr, Mrs, Ms, Miss or Prof, in any case and with or without a full stop, it's the next word when at least two follow, and otherwise all that's left, as in "Dr. Rao". With no title, it's the first word that's left. Any comma is dropped from the end.

### Adding prospects
- A list holds up to 5,000 prospects, each with a name and a phone number. Until one is taken, a lead can remove them, and so mend their details by adding them again.
- A phone number is any text of up to 40 characters with at least five digits, even a date. The server refuses a whole list that has a rounded one.
- An import reports and leaves out a row whose only number is rounded, or that has more cells than its heading, or more than four if there's none. Closing its dialog discards any rows that weren't added.
- A prospect is skipped as a duplicate if their campaign has one with the same name and a number that matches, as on the do-not-call list. A name's case, spaces, punctuation and invisible marks don't count, but its accents and the order of its words do. I, i, İ and ı are one letter. Someone who was saved on a rounded number can be added again on their full one.

### Hand-overs
- Anyone who has running prospects can have them handed over, on or back, even if they're disabled or now a lead, or the campaign is paused. Someone who is left with no prospects has no row in the results.
- The lead is told how many will move. If that has changed by the time they confirm, nothing moves, and they're asked to look again.
- If a hand-over would break both the rule on owed results and the one on totals, the lead is told of the results first.
- Hand-overs and calls are in one history, with the latest first.

### The do-not-call list
- The page asks before it logs a tick. The history shows the tick for good, even if the number was already listed, which adds no entry.
- A paste has one number to a line, and its last line is its newest entry. Blank lines are ignored, and one that isn't an acceptable phone is reported and left out. The lead is told how many were added, already listed or repeated, doubtful and left out, and the doubtful ones are among the first two. A paste that would take the list past 20,000 unlifted entries adds none.
- A lift's reason has up to 200 characters, and isn't blank. Listing the number again makes a new entry.
- A held-back prospect can be added and removed like any other, and counts toward the 5,000. The lead is told how many of those added are held back, and the question before a campaign is deleted counts them too.
- A dealt prospect is marked "Do not call" while their number is listed. Their sheet warns and has no link to dial, and their caller has them in that pile and no other. Calls can still be logged, so a caller who owes a result logs Not reached without ringing. The lead's download has the mark in its last column, which is blank for anyone who is held back.

### Searching
- A caller's search and a lead's both find a number however it's written, by its last seven digits, whatever other words are typed.
- A lead's two tables also find any row whose text has all the words that were typed, apart from the time of day. Filters narrow what's found, and Download has just those rows, in their order.
- The table of prospects can be searched and filtered for Not called. It sorts by result as Said yes, Said no, Undecided, Not reached and Not called, with those who aren't taken last either way.
- The do-not-call table has every entry, newest first, and can be filtered to those in force or lifted.
