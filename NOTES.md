# Notes

## Open questions
None.

## Rules that always hold

### Who may see and do what
- A **visitor** can only sign in or reset a password. Everyone joins by invitation.
- A **caller** takes prospects from an open campaign, and logs results for their own. They see a prospect, and the pitch to use, only after taking them or being handed them. They never see the names still on the list, another caller's prospects or the comparison.
- A **lead** writes campaigns, keeps their lists, opens and pauses them, and sees everything in them. They can log a result for any caller's prospect, hand a caller's prospects over, and invite and disable callers. They can't take a prospect.
- Only leads see the **do-not-call list**, paste into it or lift from it. Callers learn of it only by the marks on their own prospects and the count that's left.
- An **admin** is a lead who can also give roles, and disable other leads and admins.

### The list
- Nobody is added on a number that a spreadsheet has rounded. That's one whose whole text, apart from spaces around it, is digits, an optional fraction after a point or a comma, `E+` or `e+`, and digits.
- Every row of an import is offered or pointed out by its line, apart from blank ones, the first heading and repeats of the heading in force. If a quotation mark makes the list unreadable, that line is pointed out and nobody is offered.
- Everything that an earlier release saved still opens. A prospect that it saved on a rounded number stays, and can be taken and logged like any other.

### Do not call
- There's one list for all campaigns. A number is listed while an unlifted entry has the same last seven digits before any extension, whatever the names. No number has two unlifted entries.
- Nobody is dealt while their number is listed, in any campaign. Until it's lifted they're held back, and aren't among those who are left to take.
- A call with "Asked not to be called again" and its listing are saved together or not at all. It's never refused for the list's size or the number's form, and no later call undoes it.
- No entry is ever erased. Its only change is to be lifted, once, by a lead who gives a reason.
- Listing or lifting changes no deal, no result and no figure in the results. Someone who was dealt still counts when their time ends.

### Dealing
- Once dealt, a prospect's version can't be changed by anyone. Nor can their deadline or their details, and they can't be put back or removed.
- In each campaign, each caller's totals for the two versions differ by at most one. Those count the prospects who are theirs now, whoever took them.
- No caller picks a name or a version. The name is drawn at random from all who are left, and a coin decides the version whenever the caller's totals are level.
- No take or hand-over gives a caller a second running prospect with no result in one campaign. So they can't take one while one of theirs is running with no result, even one who was handed to them.
- Everyone in a campaign gets the same two pitches and the same number of days. Those can't change once anyone has been dealt.

### Handing over
- Only a lead hands prospects over, and nothing else changes a prospect's caller.
- A hand-over moves all of one caller's running prospects in one campaign, whatever their result, or else changes nothing. Ended ones stay.
- They go only to another caller, who has joined and isn't disabled.
- A hand-over changes nobody's version, deadline, details, result or logged calls, and none of the campaign's overall figures.
- Once a prospect has moved, their former caller can't see them or log a call for them.
- A prospect's history always says who took them. Each hand-over adds a line with the lead, from whom, to whom and when, which is never edited or removed.

### Results
- Only prospects whose full waiting period has ended enter the comparison, including those who agreed early. Every such prospect enters it.
- A prospect's result is that of the last call logged before their deadline, and they have none until there's such a call.
- A prospect's result can't change once their time is up.
- A logged call is never edited or removed, and says who logged it and when.
- A caller's "Unreached, A" and "Unreached, B" are true counts of their prospects of that version, running or ended, whose result is not reached or who have none. Only leads see them, and they change nothing in the comparison.

## Other rules that a user would notice

### The owner's decisions
Leads and the server's clock are trusted, and a caller who misbehaves can be disabled.
- **A caller may take any number of prospects,** with no daily limit. One who logs "not reached" without ringing, and goes back to only some, shows in the unreached figures.
- **A lead may change the list while a campaign is open,** for top-ups and corrections, though cutting it to one name could choose that name's version.
- **Someone who has seen the list may be a caller.** A lead can invite any address, and one who's demoted can take at once.
- **A later call replaces a yes,** even "not reached", and even from a lead. That's how a mistake is mended, and the history shows it.
- **An ending goes by the server's clock, and isn't saved.** If the clock is set back, the prospect is running again until it catches up, and their result can change meanwhile.
- **Any number of calls may be logged for a prospect,** and none can be removed.
- **Two people may have one name,** and anyone can change theirs, though the history and the results show only names.
- **A caller doesn't choose whom to take.** Every second version is predictable, so one who chose could save the good names for a favorite pitch.
- **The waiting period starts when the prospect is taken,** and not when they're reached, so nobody can move it. A day is 24 hours.
- **A prospect who was never reached counts,** as someone who didn't say yes. Otherwise a caller could drop a poor name by not calling it.
- **A yes that was given in time but logged late doesn't count.** It's kept in the history, and nothing can be backdated.
- **A lead isn't shown later requests for a listed number.** The question before a lift says that it frees everyone with the same last seven digits, even someone who asked later.
- **A hand-over that would leave either caller's totals more than one apart is refused whole,** and the lead is told the totals. Another caller may do, or the same one after their next take, but there may be nobody who fits.
- **A lead doesn't make calls.** They see and edit the list, so could arrange who is drawn next.

### Working with the do-not-call list
- The tick goes with any outcome, in time or late, and the page asks first. The history shows it for good, even if the number was already listed, which adds no entry.
- The leads' page has every entry, newest first, lifted or not. It's searched and downloaded as the table of prospects is, and can be filtered to those in force or lifted. A paste's last line is its newest entry, and names are shown as they are today.
- A paste has one number to a line. Blank lines are ignored, and one that isn't an acceptable phone is reported by its number and left out. The lead is told how many were added, already listed or repeated, doubtful and left out. The doubtful ones are among the first two, and README.md says which they are.
- A paste whose new numbers would take the list past 20,000 unlifted entries adds none.
- A lift's reason has up to 200 characters, and isn't blank. Lifting a lifted entry is refused, and listing its number again makes a new one.
- A held-back prospect stays in their campaign, counts toward its 5,000, and can be removed. Adding one works, and the lead is told how many of those added are held back. The question before a campaign is deleted counts them too.
- A dealt prospect is marked "Do not call" while their number is listed. Their sheet warns and has no link to dial, and their caller has them in that pile and no other. The lead's download has the mark in its last column, which is blank for anyone who is held back.
- Calls can still be logged for a marked prospect. A caller who owes a result for one logs Not reached without ringing, before taking another.

### Working with hand-overs
- Anyone who has running prospects has a "Hand over" button in the results by caller, even if they're disabled or now a lead, or the campaign is paused.
- The lead is told how many will move. If that number has changed by the time they confirm, nothing moves, and they're asked to look again.
- A hand-over is refused if it would leave the new caller with more than one running prospect with no result, and the lead is told that results have to be logged first. If the totals would be uneven too, that's said once the results are in.
- A caller whom an earlier release saved with several such prospects keeps them. They can't take another until none is left, nor be handed anyone, even someone with a result, until at most one is.
- Those who moved are the new caller's everywhere, including the counted yeses and the unreached figures. Someone who is left with no prospects has no row.
- The new caller owes any result that was owed, and the former caller no longer does.
- Prospects can be handed on again, or back. Hand-overs and calls are in one history, with the latest first.

### The rest
- A call is logged as said yes, said no, undecided or not reached. A mistake is mended by logging another before the deadline. The page asks before a call replaces a yes.
- Pausing a campaign stops new deals. Its clocks keep running, and callers who have prospects in it can still log them. It's shown as finished once none is running, and can be opened again.
- A draft can't be opened from a screen that has unsaved changes to it.
- A campaign can be renamed at any time, but deleted only before its first deal.
- A disabled caller's prospects still count, and stay theirs unless they're handed over.
- A list holds up to 5,000 prospects, each with a name and a phone number. Until one is taken, a lead can remove them, and so mend their details by adding them again.
- A phone number is any text of up to 40 characters with at least five digits, even a date, unless it's rounded. An import reports a row that has only a rounded one, and the server refuses a whole list that has any.
- Closing the dialog that adds prospects, as adding does, discards any rows that weren't added.
- An import reports and leaves out a row that has more cells than its heading, or more than four if there's none.
- A prospect is skipped as a duplicate if their campaign has one with the same name and the same last seven digits before any extension. A name's case, spaces, punctuation and invisible marks don't count, but its accents and the order of its words do. I, i, İ and ı are one letter. Duplicates that an earlier release saved both stay. Other campaigns aren't looked at. Someone who was saved on a rounded number can be added again on their full one.
- A caller's search and a lead's both find a number however it's written, by its last seven digits. The lead's also finds any row whose text has all the words that were typed. The time of day isn't searched, there or in the do-not-call list. Filters narrow what's found, and Download has just those rows.
- Someone who was dealt and has no result is "Not called", running or ended. The lead's search and the Result filter both find them, and they sort after Not reached.
- A first name is found in steps. A first word that ends in a comma is dropped, if more follow. If what's left begins with Dr, Mr, Mrs, Ms, Miss or Prof, in any case and with or without a full stop, it's the next word when at least two follow, and otherwise all that's left, as in "Dr. Rao". With no title, it's the first word that's left. Any comma is dropped from the end.
- There's no verdict until each version has 20 counted prospects. After that, a version is ahead if the 95% confidence interval for the gap doesn't include zero.
