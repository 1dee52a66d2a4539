# Two Ways to Ask

A prospect list that deals out two opening pitches evenly, and shows which one gets more yeses.

A **lead** writes the two pitches, sets how many days a prospect has to say yes, and pastes in a list. A **caller** takes a prospect, who is drawn at random, and only then sees the name and the pitch to use. They make the call and log it. The lead sees the two versions' yeses side by side, and whether the gap is more than luck would explain. Prospects whose time is still running are kept apart. The results by caller show how many of each version went unreached, which is where skimming shows. Anyone who asks not to be called goes on one do-not-call list, and isn't dealt in any campaign. If a caller leaves, a lead can hand their running prospects to another. NOTES.md has the rules.

## Starting it

    ADMIN_EMAIL=you@example.com ADMIN_PASSWORD='a long password' stet run

Sign in at http://127.0.0.1:8080, create a campaign, add prospects and open it. Leads don't make calls, so invite a caller under People. With no mail settings, the invitation's link is printed in the terminal. Open it in a private window to be that caller.

The server also starts with no settings, but everyone joins by invitation, so nobody can sign in until those two have added an admin. Admins can demote or disable each other.

    stet run --watch       # serves it on port 8081, and shows each change that you save
    stet test --scripts    # needs Node 22.15 or later, Python 3 and Chromium
    slow/full_hand_over.py tmp/main    # after `stet build`. It takes over a minute
    stet prove
    stet accept            # records the saved types, after they change

## Importing a list
With no heading, the columns are name, phone, company and note. A heading has to have both a name and a phone, by these titles, in any case and with any kind of space around or between their words:
- **The name** is under Name, Full name, Contact or Contact name. A sheet with none of those may have both First name and Last name, which are joined by a space. Either cell may be blank.
- **The phone** is the first acceptable number in the row under Phone, Phone number, Telephone or Mobile, from left to right. Failing that, it's the first under any other title that ends in "phone" or "phone number".
- **The company** is under Company, Company name or Organization, and **the note** under Note or Notes.

A column with any other title is ignored, so rename a Surname, a Tel, a Mobile number or a Phone 2. A heading that lacks a known name or phone is read as an ordinary row, and the sheet as if it had none, so an ID in the second column would become the phone. And any title with the right ending is taken at its word, even Assistant Phone or Do Not Phone. Check the preview before you add a list, since a dealt prospect's details can't be mended.

A second heading partway down governs the rows below it, and is pointed out by its line unless it repeats the heading in force. The rule is that **a row is a second heading if it has a heading's titles and no number in a phone column, with "Contact" counting as a title only in the name's column or a phone's.** So under `Name,Phone`, the row `Bo,,Contact,Mobile` is a prospect who needs a number. That can be wrong either way, and the line is pointed out in both:
- `Bo,,Name,Mobile` is taken for a heading.
- `Id,Phone,Contact` is taken for a prospect who needs a number, so the rows below it are read by the old columns. Retitle it Name, or add that sheet by itself.

The first heading is never pointed out, and may have Contact in any column. So a sheet with no heading loses its first row if that has a heading's titles and no plain number, as `Bo,,Contact,Mobile` does. Give such a sheet a heading.

Two ditto marks (") make one cell of all that's between them. So a row is pointed out if one of its cells has both a line break and the sheet's separator, even if that's just a long note.

## The do-not-call list
A number is listed by a tick on a call, or by a lead's paste under Do not call. Notes from before there was a list aren't read, so paste the numbers of anyone who asked in one.

Two numbers match if they have the same last seven digits before any extension, whatever the names. Once there are five digits, an extension begins at a letter from A to Z, a comma, a semicolon or #. That has limits, and the first holds back too many while the rest can miss someone:
- **Area and country codes are ignored.** (415) 555-0100 also holds back 212 555 0100, and one request holds back everyone on a switchboard. In a list of 20,000, about one unrelated number in 500 matches by chance. They all share one entry, so lifting it frees them all, even one who asked later.
- **It knows numbers, and not people.** Someone's mobile isn't covered by their office line.
- **An extension with no such mark is part of the number.** "415 555 0100 12" doesn't match 415 555 0100.
- **Two numbers in one line or cell count as one.** That's the first if a comma or a word comes between them, and the second if only a slash or a space does. Likewise "Acct 123456 tel 555 0100" is 123456.
- **A number of five or six digits matches only the same five or six.** 900123 doesn't match 07700 900123.
- **A rounded number has lost its last digits.** A request from someone who was saved on 4.47701E+11 lists that text. It covers everyone who was saved on it, but not their real number, so paste that too.

Before a paste is added, each doubtful line is shown with the digits that it would match, so that you can mend it. If you add it anyway, it's listed as it's written. A line is doubtful if it has more than 15 digits, or a tab, comma, semicolon or slash with a digit somewhere on each side, or if it ends in `.0`. That rule has limits:
- **It misses other digits that come with no such mark, while there are 15 or fewer.** "555 0303 555 0304", "555 0303 or 555 0304", "415 555 0100 12" and "4155550100.00" get no warning, and each misses a number.
- **It doubts some good lines,** such as "415/555 0100" and "555 0100,,12#".
- **It looks only at a paste.** A prospect who was saved on 4155550100.0 isn't held back by 415 555 0100, and a tick on their call lists that text with no warning.

## Handing over
Press Hand over in a campaign's results by caller, and pick the new caller. All the running prospects in that campaign move, or none do.
- **It's refused if either caller's totals for A and B would end up more than one apart.** The message gives the totals. If it's the new caller's, try another, or the same one after their next take.
- **It's refused if the new caller would have more than one running prospect with no result.** Log results first, for either caller's, until at most one is left. A lead can log Not reached for a caller who has gone.
- **The results by caller follow the prospects.** So the new caller's row gains the yeses and the unreached that were logged before the move. Look at the former caller's figures first if you suspect skimming, since afterward only the histories say who took whom.

## A pitch's blanks
`[first name]`, `[name]`, `[company]` and `[caller]` are filled in, whatever their case. A blank company is "your company". The first name is worked out from the whole name, even if a sheet gave it a column of its own:
1. A first word that ends in a comma is dropped, if more follow. So "Hart, Zoë" is Zoë.
2. If what's left begins with Dr, Mr, Mrs, Ms, Miss or Prof, in any case and with or without a full stop, it's the next word when at least two follow, and otherwise all that's left. So "Dr. Jane Smith" is Jane, and "Dr. Rao" is Dr. Rao.
3. With no title, it's the first word that's left.
4. Any comma is dropped from the end.

That's a guess, and it's wrong for these:
- Any other title, a second one, or one with no space after it. "Rev. Ann Lee" is Rev., "Prof. Dr. Ann Lee" is Dr., and "Dr.Ann Lee" is Dr.Ann.
- A surname of several words that comes first. "van Dyke, Pat" and "Mr van Dyke" are both van.
- A surname that comes first with no comma, or after a title. "Li Wei" is Li, and "Dr. Hart, Zoë" is Hart.
- A first name of two words, or a lone name with a degree. "Mary Jo Hart" is Mary, and "Cher, PhD" is PhD.

## What's proved
A prospect's details are their name, phone, company and note. Their caller is whoever has them now, and they're running until their time ends.

For every change that the server saves, even by code that's added later (src/state.stet, src/rules.stet and src/valid.stet):
- Once dealt, a prospect's version, deadline and details never change, and they're never removed. Nor do that campaign's pitches or waiting period change.
- A prospect's caller changes only by a lead's hand-over, and only while they're running. The hand-over is saved with that lead, from whom, to whom and when, and is never edited or removed.
- In each campaign, each caller's totals for A and B are at most one apart, counting the prospects who are theirs now.
- A deal is to the caller who asked, from an open campaign, and runs for the full waiting period. Leads and admins can't take one.
- No take or hand-over gives a caller a second running prospect with no result in one campaign. So a caller has at most one, unless an earlier release saved them with more, or the clock is set back to before a take or a hand-over.
- A result changes only when a call is logged, and a call that's logged in time becomes the result.
- A result can't change once its time is up. Only that prospect's caller or a lead logs one.
- A logged call says who logged it and when, and is never edited or removed.
- Only a lead changes a campaign or its list.
- Nobody is added on a number that's recognized as one that a spreadsheet has rounded, such as 4.47701E+11. Recognizing them is only tested.
- Nobody is dealt while an unlifted do-not-call entry matches their number. Which digits of a number are compared is only tested, here and below.
- A call that asks not to be called again is only saved with its number listed. Only a lead can add an entry without a call.
- An entry says who listed it and when, and is never erased. Its only change is one lift, by a lead, which says who and when.

For the code as it is today:
- **Taking** (src/desk.stet and src/campaigns.stet).
  - A fresh random number picks the name from everyone on the list who is neither dealt nor held back. "Left to take" is a true count of those.
  - Another picks the version whenever the caller's totals are level.
  - A caller who owes no result is never refused while the campaign is open and someone is left to take.
  - Code that's added later could pick a name some other way, and no proof would notice.
- **The call sheet** (src/call_log.stet).
  - Only the prospect's caller or a lead gets one, and only after the deal.
  - It has the saved caller, version, result and deadline, and that version's pitch. It's marked Do not call just when the number is listed.
  - That it has the right prospect's details is only tested. So are filling in the pitch's blanks, and the history.
- **Logging** (src/call_log.stet).
  - A call from the prospect's caller or a lead is accepted if their page is up to date. It's saved with the outcome that they gave, and changes nobody else's result.
  - If they tick "Asked not to be called again", the call says so and the number ends up listed, however long the list is or late the call. If they don't, the list is untouched.
- **Handing over** (src/hand_overs.stet).
  - Exactly that caller's running prospects in that campaign move, and the move is saved for each of them.
  - Only their caller changes. The lists, the calls, the do-not-call list and the campaign's counts for A and B stay as they were.
  - It's accepted just when all of these hold: someone would move; the lead confirmed how many; they'd go to another caller, who has joined and isn't disabled; that caller would have at most one running prospect with no result; and each of the two would have totals at most one apart.
  - Afterward, the former caller gets no sheet for them and can't log a call, unless that person is now a lead.
- **Pasting and lifting** (src/do_not_call.stet).
  - They change nothing but the do-not-call list, and so no deal or result.
  - A paste that's accepted leaves each of its numbers listed. That a paste or a tick lists no other number is only tested.
  - A lift works just when its entry is in force, and touches no other entry.
- **The results that a lead is sent** (src/results.stet and src/comparison.stet).
  - For the campaign and for each caller, these are true counts of the saved deals: the total, yes, no, undecided, not reached and not called.
  - Exactly those whose time has ended are counted. The rest are kept apart, with their early yeses.
  - A caller's "Unreached, A" and "Unreached, B" count their prospects of that version, running or ended, whose result is not reached or who have none.
  - The verdict goes by the counted figures alone. That it names the right winner is only tested, as are the next and last deadlines.
- **A row in the lead's table or a caller's piles** (src/prospects.stet).
  - It has the saved version and result, and says that the time has ended just when it has.
  - It's held back, or marked Do not call if it's dealt, just when its number is listed.
  - That it has the right details, caller and deadline is only tested. So is which rows are listed.
- **Privacy** (src/access.stet and src/privacy.stet).
  - The server can read a prospect's details, or the notes on their calls, only for a lead or for their caller. The one exception is to check whether their number is listed.
  - It can read a do-not-call entry's number as it was written, or the reason for a lift, only for a lead.
  - A caller's desk, call sheets and campaign summary give away no details of anyone who isn't theirs, even in a refusal. They do show how many are left to take, which depends on who is held back.
  - That the server's other replies give nothing away is only tested.

Where the proofs stop:
- A prospect here is one entry on a list. That a person has only one entry rests on spotting duplicates, which is only tested.
- They trust Stet's store, sign-in and random numbers, and the server's clock. If that clock is set back, a prospect whose time had ended can be running again, and their result can change.
- They end at what the server sends, so they don't cover the page, its searches or its downloads. A page that's offline can still show an old sheet, even after a hand-over or a listing.
- They say nothing of a request that crashes with a panic.
- The two limits on a caller, on their totals and on prospects with no result, are proved from an empty store. So those proofs don't cover rows that another release saved.

## What's checked as it runs
A change that breaks one of these is refused:
- A result is that of the last call in time, in the order that the history shows.
- Only a lead can set someone else's name.
- No number has two unlifted do-not-call entries.

A new release also checks the first of those, and each caller's balance, on all the saved rows, and doesn't start if either is broken.

## What's only tested
- That the app accepts the other requests that it should, and saves a call's note.
- That callers can't get the comparison, the unreached figures, another's results, or a pitch by any way but their call sheet.
- That callers learn nothing else of the do-not-call list, such as who listed a number.
- The number that a lead is shown before a hand-over, the callers that they're offered, and the reason for a refusal.
- Reading a paste, its doubtful lines, its counts and its limit of 20,000, and the entries that a lead is shown.
- The other counts on the list of campaigns, and that a desk has all of its caller's prospects. Both are compared with a plain model, over generated days of calls.
- The confidence interval, against the examples in Newcombe's 1998 paper.
- That every row of an import is offered or pointed out, over generated sheets.
- The rest of importing, spotting duplicates, the limit on a list, searching, downloading, accounts, and everything on the page.
- Races, stale screens, lost replies and crashes, in simulation, and the longest lists on the built server.
- That a store that has prospects on rounded numbers still opens, and that they can be taken and logged. So do one from before the do-not-call list, one from before hand-overs, and one where a caller owes two results.

Nothing can check that a caller really read the pitch, or logged the truth.

## Stet's parts
The page uses the starter's look, data_table, dialog, toasts, tabs, menus, relative_time, avatar, icons and the file button from uploads. These were left:
- The tabs widget, for a campaign's three sections. Each has an address, so they're links.
- data_table, for People and a caller's own prospects. Those are short lists with no columns to compare.
- combobox, for picking the new caller. A team is a short list, so it's a plain select.
- The queue in uploads. A CSV file is read in the page, so that the lead can check it before it's sent.
- diff_view, for the pitches. They're rivals, and not two drafts of one text.
- Tooltips, since every explanation is on the screen, where a phone shows it too.

## Putting it online
Stet's pages are experimental, and `stet doc KNOWN.pages` lists their known bugs.

For a hosting service, run `stet release --verify --target x86_64-linux-gnu` and then `stet deploy docker`, which adds a Dockerfile and out/backup. Ship everything in out/, and give it these settings. `stet doc DEPLOY BACKUPS` has the rest.
- HOST=0.0.0.0 serves other machines, and PORT is 8080 by default. HOSTS lists the names that people call it by, separated by commas, such as notes.example.com or a router's nas.lan or nas.fritz.box. The server refuses any other, apart from an address or a local name such as localhost.
- STET_BEHIND_PROXY=https says that a proxy in front of it handles TLS. With no proxy, as on a local network, set it to `none`. Passwords and cookies then travel unencrypted.
- DATA is the folder that it saves in, which has to be on a disk that lasts. After the first start, set DATA_THERE=1, so that it won't start empty if that disk is missing. Back it up with `out/backup --from FOLDER --to NEW_FOLDER`, and never with cp. A release from before hand-overs can't open what this one saves, so back up before you upgrade.
- ADMIN_EMAIL and ADMIN_PASSWORD add an admin. Use an address that's yours, since its mail can reset the password. If no admin can sign in, a new address adds another.
- SMTP is the mail relay's HOST:PORT, and SMTP_LOGIN is user:password@HOST if it needs a login. MAIL_FROM is the sender's address, and SITE_URL is where a mail's links lead.
