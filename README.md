# Two Ways to Ask

This web app helps an outreach team find out which of two opening pitches gets more yeses. A **lead** writes versions A and B, sets how many days a prospect has to say yes, and pastes in a list. A **caller** takes a prospect, who is drawn at random, and only then sees the name and the pitch to use. So a caller can't save the promising names for a favorite pitch. The lead sees the two versions' yeses side by side, and whether the gap is more than luck would explain.

Anyone who asks not to be called goes on one do-not-call list for all campaigns. If a caller leaves, a lead can hand their prospects to another. NOTES.md has the rules, and AGENTS.md is the guide for programmers.

## Your first campaign

1. **Start the server** from this folder. The two settings add an admin, who is also a lead. Everyone else joins by invitation, so nobody can sign in until there's an admin.

       ADMIN_EMAIL=you@example.com ADMIN_PASSWORD='a long password' stet run

2. **Write two pitches.** Sign in at http://127.0.0.1:8080 with that address and password, and press New campaign. Name it `Spring`, set Days to say yes to `1`, fill in these, and press Create campaign.

   | Version | Title | What callers say |
   |-|-|-|
   | A | `Savings` | `Hi [first name], could [company] pay less?` |
   | B | `Question` | `Hi [first name], what slows [company] down?` |

3. **Paste a list.** Press Add prospects, paste these rows, and press Add 3 prospects. Then press Open to callers, and Open it.

       Name,Phone,Company
       Al Ray,415 555 0100,Harbor Dental
       Bo Lin,415 555 0101,Lin Bakery
       Cy Orr,415 555 0102,Orr Motors

4. **Invite a caller,** since leads don't make calls. Under People, enter `Ann` and `ann@example.com`, and press Invite. No mail is set up, so her link is printed in the terminal, under "You're invited". Open it in a private window, set a password such as `another long password`, and sign in as her.

5. **Take a prospect and log the call.** As Ann, press Spring and then Take a prospect. She gets one of the three, with either pitch, such as "Hi Bo, could Lin Bakery pay less?" Choose Said yes, and press Log call.

6. **Look at the results.** As the lead, press Campaigns and then Spring. Both versions read "0 of 0 said yes", because nobody's time has ended. Under "Still running, and not counted yet", the version that Ann got has "1 prospect, with 1 early yes". She also has a row under By caller.

7. **Look again 24 hours after the take.** That version now reads "1 of 1 said yes", the other still reads "0 of 0 said yes", and nobody is still running. The verdict is "Too few to tell" until each version has 20 counted prospects.

## What's proved

SPEC.md has three rules, and each is proved of the server.
1. **Once dealt, a prospect's version never changes,** whoever asks.
2. **In each campaign, each caller's totals for A and B are at most one apart,** counting the prospects who are theirs now.
3. **The comparison counts exactly those whose waiting period has ended,** including those who agreed early. The rest are kept apart, with their early yeses.

The first two hold for every change that's saved, even by code that's added later. The third holds for the results that today's code sends. That the page shows them rightly is only tested.

Below, a prospect's details are their name, phone, company and note. Their caller is whoever has them now, and they're running until their time ends. A caller owes a result for each running prospect who has none. Someone who isn't dealt is held back while their number is on the do-not-call list.

**These also hold for every change that's saved** (src/state.stet).
- A dealt prospect is never removed, and their deadline and details never change. Nor do that campaign's pitches or waiting period. Only a lead changes a campaign or its list.
- A deal is to the caller who asked, from an open campaign, and runs for the full waiting period. Leads and admins can't take one.
- A prospect's caller changes only by a lead's hand-over, while they're running.
- No take or hand-over gives a caller a second result to owe in one campaign. So they owe at most one, unless an earlier release saved them with more, or the clock is set back to before a take or a hand-over.
- A result changes only when that prospect's caller or a lead logs a call, and never once the time is up. A call that's logged in time becomes the result.
- Each call, hand-over and do-not-call entry says who made it and when, and a hand-over says from whom and to whom. None is edited or removed, except that a lead can lift an entry once, which also says who and when.
- Nobody is dealt while an unlifted entry matches their number. A call that asks not to be called again is only saved with its number listed, and only a lead can add an entry without a call.
- Nobody is added on a number that's recognized as one that a spreadsheet has rounded, such as 4.47701E+11.

**These hold for the code as it is today.**
- **A take** draws the name by a fresh random number from all who are neither dealt nor held back, and "left to take" is a true count of those. Another picks the version whenever the caller's totals are level. A caller who owes no result is never refused while the campaign is open and someone is left.
- **A call sheet** goes only to the prospect's caller or a lead, after the deal. It has the saved caller, version, result and deadline, and that version's pitch. It's marked Do not call just when the number is listed.
- **A call** from the prospect's caller or a lead is accepted if their page is up to date. It's saved with the outcome that they gave, and changes nobody else's result. If they tick "Asked not to be called again", the call says so and the number ends up listed, however long the list or late the call. Otherwise the list is untouched.
- **A hand-over** moves exactly that caller's running prospects in that campaign, and is saved for each. Only their caller changes, so the lists, the calls and the campaign's counts stay as they were. It's accepted just when someone would move, the lead confirmed how many, the new caller is another caller who has joined and isn't disabled, they'd owe at most one result, and both would have totals at most one apart.
- **A paste or a lift** changes only the do-not-call list. An accepted paste leaves each of its numbers listed. A lift works just when its entry is in force, and touches no other.
- **The results** for the campaign and for each caller are true counts of the saved deals: the total, yes, no, undecided, not reached and not called. So are each caller's unreached figures. The verdict goes by the counted figures alone.
- **A row** in the lead's table or a caller's piles has the saved version and result. It says that the time has ended just when it has, and is held back or marked Do not call just when its number is listed.
- **A prospect's details and call notes** can be read by the server only for a lead or their caller, or to check whether their number is listed. An entry's number as it was written, and a lift's reason, can be read only for a lead. A caller's desk, sheets and campaign summary give away no details of anyone who isn't theirs, even in a refusal. They do show how many are left to take, which depends on who is held back.

**The proofs stop here.**
- A prospect is one entry on a list. That a person has only one entry rests on spotting duplicates.
- They trust Stet's store, sign-in and random numbers, and the server's clock. If that clock is set back, a prospect whose time had ended can be running again, and their result can change.
- They end at what the server sends, and say nothing of a request that crashes with a panic.
- The limits on a caller's totals and owed results are proved from an empty store, so not for rows that another release saved.
- Code that's added later could pick a name some other way, and no proof would notice.

**Three rules are checked as it runs,** and a change that breaks one is refused. A result is that of the history's last call in time, only a lead can set someone else's name, and no number has two unlifted entries. A new release also checks the first of those, and each caller's balance, on all the saved rows, and doesn't start if either is broken.

## What's only tested

Nothing else is proved. The page has only tests, and so do these jobs, which the proofs lean on or leave out.
- Tests check how a number is recognized as rounded, which of its digits are compared, and that a paste or a tick lists no other number.
- They check the reading of imports and pastes, the spotting of duplicates, the limits of 5,000 prospects in a campaign and 20,000 numbers from pastes, searching, downloading and accounts. Generated sheets check that every row of an import is offered or pointed out.
- They check that a sheet or a row has the right details, that a row has the right caller and deadline, and which rows and entries are listed. They also check a pitch's blanks, a call's note and the history.
- They check that the verdict names the right winner, and the next and last deadlines. The confidence interval is compared with the examples in Newcombe's 1998 paper.
- They check that callers can't get the comparison, the unreached figures or another's results, nor a pitch except by their call sheet, and learn nothing more of the do-not-call list. The same goes for whatever the server's other replies might give away.
- They check the number and the callers that a lead is shown before a hand-over, the reason for a refusal, and that the app accepts the other requests that it should.
- A plain model checks the other counts on the list of campaigns, and that a desk has all of its caller's prospects, over generated days of calls.
- Simulations try races, stale screens, lost replies and crashes. The built server is given the longest lists, and four stores that earlier releases saved.

Nothing can check that a caller really read the pitch, or logged the truth.

## Details and limits

### Importing a list
With no heading, the columns are name, phone, company and note. A heading needs a title for both the name and the phone, in any case and with any kind of space.
- **The name** is under Name, Full name, Contact or Contact name. Failing those, First name and Last name are joined by a space, and either cell may be blank.
- **The phone** is the first acceptable number, from the left, under Phone, Phone number, Telephone or Mobile. Failing that, it's the first under any other title that ends in "phone" or "phone number".
- **The company** is under Company, Company name or Organization, and **the note** is under Note or Notes.

A prospect's row can have those words too, so there are two rules for telling a heading. In both, "Contact" is a sure title only in a column that's being read as the name or a phone.
- **At the top, a row with both titles is the heading unless its second cell is a number with no letters.** Even then it is, if it has a sure title for the name and one of the four main ones for the phone. It's never pointed out, so a sheet with no heading loses a first row such as `Bo,,Contact,Mobile` or `Al,555 0100,Name,Mobile`. Give such a sheet a heading.
- **Below that, a row with both titles is a new heading if its name's title is sure and it has no number in a phone column.** It governs the rows below it, and is pointed out unless it repeats the heading in force. Under `Name,Phone`, the row `Bo,,Contact,Mobile` is a prospect who needs a number, but `Bo,,Name,Mobile` is taken for a heading. `Id,Phone,Contact` is taken for a prospect, so the rows below it are read by the old columns. Retitle it Name, or add that sheet by itself.

Check the preview before you add a list, since a dealt prospect's details can't be mended.
- Any other column is ignored, so rename a Surname, a Tel, a Mobile number or a Phone 2. A Do Not Call column is ignored too, so paste those numbers into the do-not-call list.
- A heading that lacks a known name or phone is read as an ordinary row, so an ID in the second column would become the phone.
- Any title with the right ending is taken at its word, even Assistant Phone or Do Not Phone.
- Two ditto marks (") make one cell of all that's between them. So a row is pointed out if a cell has both a line break and the sheet's separator, even if that's just a long note.
- Rows that can't be added are named only in the preview. Adding the good ones discards them, and the message afterward doesn't mention them.
- `Zoë Hart` and `Hart, Zoë` on one number aren't spotted as duplicates, so one person can get both pitches. So can someone who is in two campaigns.
- Two people called J. Smith on different extensions of one number are taken for one. The lead is told how many were skipped, but not who.

### The do-not-call list
A number is listed by a tick on a call, or by a lead's paste under Do not call. Notes from before there was a list aren't read, so paste the numbers of anyone who asked in one.

Two numbers match if they have the same last seven digits before any extension, whatever the names. Once there are five digits, an extension begins at a letter from A to Z, a comma, a semicolon or #. The first of these limits holds back too many, and the rest can miss someone.
- Area and country codes are ignored, so (415) 555-0100 also holds back 212 555 0100, and one request holds back a whole switchboard. In a list of 20,000, about one unrelated number in 500 matches by chance. They all share one entry, so lifting it frees them all, even one who asked later.
- The list knows numbers and not people, so someone's mobile isn't covered by their office line.
- An extension with no such mark is part of the number. Neither "415 555 0100 12" nor "415 555 0100 доб. 12" matches 415 555 0100.
- Two numbers in one line or cell count as one. That's the first if a comma or a word comes between them, and the second if only a slash or a space does. Likewise "Acct 123456 tel 555 0100" is 123456.
- A number of five or six digits matches only the same five or six, so 900123 doesn't match 07700 900123.
- A request from someone who was saved on a rounded number, such as 4.47701E+11, lists that text. It covers everyone who was saved on it, but not their real number, so paste that too.

Before a paste is added, each doubtful line is shown with the digits that it would match. If you don't mend it, it's listed as it's written. A line is doubtful if it has more than 15 digits, or a tab, comma, semicolon or slash with a digit somewhere on each side, or if it ends in `.0`.
- That rule gives no warning for "555 0303 555 0304", "555 0303 or 555 0304", "415 555 0100 12" or "4155550100.00", and each misses a number.
- It doubts some good lines, such as "415/555 0100" and "555 0100,,12#".
- It looks only at a paste. A prospect who was saved on 4155550100.0 isn't held back by 415 555 0100, and a tick on their call lists that text with no warning.

A page that's offline can still show an old sheet, with its link to dial, even after a listing or a hand-over.

### Handing over
Press Hand over in a campaign's results by caller, and pick the new caller. All of that caller's running prospects in the campaign move, or none do.
- It's refused if the new caller would owe more than one result. Log results for either caller's prospects until at most one is owed. A lead can log Not reached for a caller who has gone.
- It's refused if either caller's totals would end up more than one apart, and the message gives the totals. If they're the new caller's, try another, or the same one after their next take. There may be nobody who fits, and then the prospects stay where they are.
- The results by caller follow the prospects, so the new caller's row gains the yeses and the unreached from before the move. Skimming shows in the unreached figures, so look at those first if you suspect it. Afterward, only the histories say who took whom.
- A hand-over in mid-call loses the outcome and the tick that weren't logged yet. Nothing tells the former caller to pass on a request not to be called, so the new caller may ring.
- Two callers with one name look alike in the results and in the question. Only the new caller is shown with an address.

### Writing a pitch
`[first name]`, `[name]`, `[company]` and `[caller]` are filled in, whatever their case, and a blank company is "your company". A pitch can't be mended after the first take, so check these first.
- Any other blank, such as `[firstname]`, is saved with no warning and shown to callers as it is.
- If you leave Pitches without saving and open the campaign from another section, callers get the saved pitch, and nothing warns you.

The first name is guessed from the whole name, even if a sheet gave it a column of its own. "Hart, Zoë" is Zoë and "Dr. Jane Smith" is Jane, by steps that NOTES.md gives. The guess is wrong in these cases.
- The title is unknown, doubled or run on. "Rev. Ann Lee" is Rev., "Prof. Dr. Ann Lee" is Dr., and "Dr.Ann Lee" is Dr.Ann.
- A surname of several words comes first. "van Dyke, Pat" and "Mr van Dyke" are both van, and "Smith, Jr., John" is Jr.
- A surname comes first with no comma and space after it, or follows a title. "Li Wei" is Li, "Hart,Zoë" stays whole, and "Dr. Hart, Zoë" is Hart.
- The first name has two words, or a lone name has a degree. "Mary Jo Hart" is Mary, and "Cher, PhD" is PhD.

## Putting it online
Stet's pages are experimental, and `stet doc KNOWN.pages` lists their known bugs.

For a hosting service, run `stet release --verify --target x86_64-linux-gnu` and then `stet deploy docker`, which adds a Dockerfile and out/backup. Ship everything in out/, and give it these settings. `stet doc DEPLOY BACKUPS` has the rest.
- HOST=0.0.0.0 serves other machines, and PORT is 8080 by default. HOSTS lists the names that people call it by, separated by commas, such as notes.example.com or a router's nas.lan or nas.fritz.box. The server refuses any other, apart from an address or a local name such as localhost.
- STET_BEHIND_PROXY=https says that a proxy in front of it handles TLS. With no proxy, as on a local network, set it to `none`. Passwords and cookies then travel unencrypted.
- DATA is the folder that it saves in, which has to be on a disk that lasts. After the first start, set DATA_THERE=1, so that it won't start empty if that disk is missing. Back it up with `out/backup --from FOLDER --to NEW_FOLDER`, and never with cp. A release from before hand-overs can't open what this one saves, so back up before you upgrade.
- ADMIN_EMAIL and ADMIN_PASSWORD add an admin. Use an address that's yours, since its mail can reset the password. Admins can demote or disable each other. If no admin can sign in, a new address adds another.
- SMTP is the mail relay's HOST:PORT, and SMTP_LOGIN is user:password@HOST if it needs a login. MAIL_FROM is the sender's address, and SITE_URL is where a mail's links lead.

## Stet's parts
The page uses the starter's look, data_table, dialog, toasts, tabs, menus, relative_time, avatar, icons and the file button from uploads. It leaves out some that might have fit.
- A campaign's three sections are links and not tabs, since each has an address.
- People and a caller's own prospects don't use data_table, since they're short lists with no columns to compare.
- The new caller is picked from a plain select and not a combobox, since a team is a short list.
- A CSV file skips the queue in uploads. It's read in the page, so that the lead can check it before it's sent.
- The pitches aren't in a diff_view, since they're rivals and not two drafts of one text.
- There are no tooltips, since every explanation is on the screen, where a phone shows it too.
