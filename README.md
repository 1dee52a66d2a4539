# Two Ways to Ask

A prospect list that deals out two opening pitches evenly, and shows which one gets more yeses.

A **lead** writes the two pitches, sets how many days a prospect has to say yes, and pastes in a list. A **caller** takes a prospect, who is drawn at random, and only then sees the name and the pitch to use. They make the call and log it. The lead sees the two versions' yeses side by side, and whether the gap is more than luck would explain. Prospects whose time is still running are kept apart. NOTES.md has the rules.

## Starting it

    ADMIN_EMAIL=you@example.com ADMIN_PASSWORD='a long password' stet run

Sign in at http://127.0.0.1:8080, create a campaign, add prospects and open it. Leads don't make calls, so invite a caller under People. With no mail settings, the invitation's link is printed in the terminal. Open it in a private window to be that caller.

The server also starts with no settings, but everyone joins by invitation, so nobody can sign in until those two have added an admin. Admins can demote or disable each other.

    stet run --watch       # serves it on port 8081, and shows each change that you save
    stet test --scripts    # needs Node 22.15 or later, Python 3 and Chromium
    stet prove
    stet accept            # records the saved types, after they change

## What's proved
For every mutation, including any that's added later (src/state.stet and src/rules.stet):
- Once dealt, a prospect's version, caller, deadline and details never change, and they're never removed. Nor do that campaign's pitches or waiting period change.
- No deal takes a caller's two totals more than one apart, and they start level. The index that counts those totals is only tested.
- A deal is to the caller who asked, from an open campaign, and runs for the full waiting period.
- A result can't change once its time is up, by the server's clock. Only that prospect's caller or a lead logs one.
- A logged call says who logged it and when, and is never edited or removed.
- Only a lead changes a campaign or its list.

And for single functions:
- Of the deals that it's given, the comparison counts exactly those whose time has ended, and their yeses. A running prospect changes none of its counted figures, even with an early yes (src/comparison.stet). Fetching a campaign's deals for it is only tested.
- A prospect's saved details and the notes on their calls can be opened only for a lead, or for the caller who took them (`unseal`, in src/access.stet). That each query passes it the real user is only tested.

## What's only tested
- That the app accepts what it should, and saves the result that was logged.
- That a first draw can give any name and either version. How evenly is left to the system's random numbers.
- Which roles count as a lead, and that callers can't get the comparison, or a pitch before it's dealt.
- The confidence interval, against the examples in Newcombe's 1998 paper.
- Importing, spotting duplicates, downloading, accounts, and everything on the page.
- Races, stale screens, lost replies and crashes, in simulation, and the longest list on the built server.

Nothing can check that a caller really read the pitch, or logged the truth.

## Stet's parts
The page uses the starter's look, data_table, dialog, toasts, tabs, menus, relative_time, avatar, icons and the file button from uploads. These were left:
- The tabs widget, for a campaign's three sections. Each has an address, so they're links.
- data_table, for People and a caller's own prospects. Those are short lists with no columns to compare.
- The queue in uploads. A CSV file is read in the page, so that the lead can check it before it's sent.
- diff_view, for the pitches. They're rivals, and not two drafts of one text.
- Tooltips, since every explanation is on the screen, where a phone shows it too.

## Putting it online
Stet's pages are experimental, and `stet doc KNOWN.pages` lists their known bugs.

For a hosting service, run `stet release --verify --target x86_64-linux-gnu` and then `stet deploy docker`, which adds a Dockerfile and out/backup. Ship everything in out/, and give it these settings. `stet doc DEPLOY BACKUPS` has the rest.
- HOST=0.0.0.0 serves other machines, and PORT is 8080 by default. HOSTS lists the names that people call it by, separated by commas, such as notes.example.com or a router's nas.lan or nas.fritz.box. The server refuses any other, apart from an address or a local name such as localhost.
- STET_BEHIND_PROXY=https says that a proxy in front of it handles TLS. With no proxy, as on a local network, set it to `none`. Passwords and cookies then travel unencrypted.
- DATA is the folder that it saves in, which has to be on a disk that lasts. After the first start, set DATA_THERE=1, so that it won't start empty if that disk is missing. Back it up with `out/backup --from FOLDER --to NEW_FOLDER`, and never with cp.
- ADMIN_EMAIL and ADMIN_PASSWORD add an admin. Use an address that's yours, since its mail can reset the password. If no admin can sign in, a new address adds another.
- SMTP is the mail relay's HOST:PORT, and SMTP_LOGIN is user:password@HOST if it needs a login. MAIL_FROM is the sender's address, and SITE_URL is where a mail's links lead.
