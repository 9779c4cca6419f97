# Rotation Desk

Rotation Desk plans a music station's playlist, and warns when a change would make songs repeat at the same hours.

A station sorts its songs into *categories*. Each category plays its songs in a repeating order through fixed hourly *slots*, so one more song can put all the others on at the same time every day. Schedulers try out additions, drops and moves between categories on a two-week chart, which flags repeats and suggests sizes that avoid them. They send the change as a *proposal*, and the program director approves all of it or returns it. Presenters can read the charts and each day's log, which downloads as a spreadsheet.

NOTES.md has the rules, and who may do what.

## Try it
You need Stet, and Node 22.15 or later. Run this in the project's folder, and wait until it says that it's listening:

    ADMIN_EMAIL=di@example.com ADMIN_PASSWORD=try-rotation-desk stet run

1. Open http://127.0.0.1:8080, and sign in with that address and password. You're the program director, and the Overview says "No categories yet".
2. Press **Load sample categories**. Six appear, and the first is Power, with five songs and "No repeats".
3. Under **People**, enter Sam and sam@example.com, leave the role as Scheduler, and press **Invite**. No mail is sent, but the terminal prints it, with a link that starts with `http://127.0.0.1:8080/reset#`.
4. Open that link, enter the password `sam-plays-records`, and press **Set password**. Then press **Sign in with it**, and sign in as sam@example.com.
5. Open **Power**, and press **Propose a change**. Enter the title Night Drive and the artist Wren, and press **Add**. The page charts two weeks with and without the change. It warns of "Daily repeats with 6 songs", and says "For no repeats, go to 5 songs (1 fewer) or 9 songs (3 more)."
6. Tick **Paper Satellites** to drop it, and the warning becomes "No repeats with 5 songs". Write a reason under "Why this change?", and press **Send to the director**. The change is now "Waiting".
7. Sign out, and sign in as di@example.com again. Open the change under **Changes**, and press **Approve**. The page says that it goes on air tomorrow. If Sam had left the daily repeats in, you'd have had to write a *waiver*, which says why they're acceptable.
8. Open **Log**. Nothing plays today, since a category starts on the day after it's set up. Press the arrow for the next day, which has 240 plays. Under "The whole day", the first is Night Drive, at 00:00.

Ctrl-C stops the server. It keeps everything in the folder data/, so delete that to start afresh. For a real station, first set the time zone under **Station**, since days turn at midnight in UTC until you do.

## What's proved
Stet's prover has checked these for every input, and for any number of changes. The main promises are:

1. **Every slot gets exactly one song, in its category's order.** A day's log has those plays and no others, and the order carries on from one day to the next, and across changes.
2. **Daily repeats need a director's waiver.** A *daily repeat* is a song that has the same hour on fourteen days running. A category's songs and slots are saved with one only if the director who saves them has written a waiver.
3. **A category's songs change only as a director approved.** Once it's set up, it takes a proposal, which is applied as it was written. Nobody approves their own.
4. **What the director saw is what goes on air.** Each category starts just as it was projected, and all of a proposal's start on the same day. If one of them has changed since the projection was drawn, the approval is refused.
5. **A day that has begun never changes.** Nothing that's saved alters which songs it has, or when.
6. **No change puts a song in two categories,** or in one category twice.
7. **Presenters can't read proposals** or their histories, even through a refusal.

These are proved too, about what the server saves:
- Only a director approves or returns a proposal. Only its author rewrites or withdraws it, and one that's approved or withdrawn stays so.
- A change or a retirement starts after today. A category's earlier songs and slots, and a proposal's history, are never edited or removed. A new time zone doesn't reopen a day, unless the station has never had a category.
- An approval never saves one category's waiver for another.
- On no day do two categories share a slot.
- A category plays every day from its first, apart from those for which it's retired. Each day opens with the song that follows the last one it played, however long ago that was, unless a change has since dropped it.
- A retired category can't be changed, and only a director can bring it back. It comes back on the day that they confirmed, with the name, color, slots and songs that it had. If it misses no day, every slot has the song that it would have had anyway.
- Nobody takes a name that another account has or has had, unless that account has been removed.

And these are proved about the arithmetic, which the server and the page share:
- A category is flagged for daily repeats just when it has one.
- It's called clear just when it has no *near repeat* either. That's a song with the same hour on two days running, or on every other day of the fourteen. So is one that plays three times or more in the fourteen days, all in the same hour, unless the category has only one hour.
- A suggested size isn't flagged, and no nearer one on that side would do.
- A change is said to fit just when it does something, drops only songs that are there and each once, adds only songs that aren't, and leaves from 1 to 500 with none twice. One that fits can be applied.
- A change keeps the other songs, once each and in their order. A song that's dropped and added again as the same song keeps its own place. The other additions take the other dropped places in turn, and the rest join the end. Play goes on from the song that was due, or else its replacement, or else the next song.
- However a change respells songs, no two trade places, and if the one that was due is still there, it plays next. That leaves out a category that already has a song twice.

### Where the proofs stop
The app has been upgraded several times, and keeps its data when it is. An *earlier release* is any older build of it that has run on your data. A station that starts today has had none.

- The proofs start from an empty store, and follow each change. What an earlier release saved, or what was edited in some other way, is taken on trust, and is checked only for exact copies of a song in a category. So such data can have a song in two categories.
- They don't reach across an upgrade. A proposal that corrects a song, and was waiting at the time, may be projected in another order afterward.
- They take the server's clock's word for the date, the store's word that a change is saved whole or not at all, and sign-in's word for who is calling.
- They end at what the server sends. It can't tell whether a director looked at a projection.
- The promise about presenters covers the queries that src/privacy_proofs.stet lists, and not what an approval copies into a category's history.

## What's only tested
- That a valid request is accepted, and goes on air at the next midnight. src/whole_station.tests takes generated steps on the server and on a plain model, and compares every day's log.
- Which titles count as the same song, which names as the same name, and what counts as a blank waiver. The proofs take all three as given. The tests try every character for being ignored and every letter's capitals, and generate spellings.
- Everything that the page shows and sends, including that each waiver is sent for the right category, and that the dialog for bringing a category back has the right day and first song. So is what happens with old screens, races, lost replies and crashes.
- That nothing which a scheduler has entered is left out of a proposal without a word. src/entered_work.tests takes generated steps in the editor, with another device revising in between.
- That visitors see nothing, and that a presenter learns nothing of a proposal in other ways, such as from a refused write, a later id or a category's history. Neither test looks at how long a reply takes.
- Which additions and drops are shown as moves, which songs the screens say hold a proposal up, and which category a refusal names.
- That a proposal can't be sent if it adds a song to two categories, or revised once all its categories are retired, and that a category can't come back while another has its name.
- How many days running a near repeat lasts, and that there's always some size to suggest.
- That each line of a history names the right step, that long lists can be read to their ends, and that the spreadsheet has the log's rows.
- That today's date is right in the station's zone, that a director who's added at a start gets in, and that only withdrawing an invitation removes an account.
- That unsent work comes back, and that what earlier releases left still opens. That covers their proposals, retired categories, given-up names and unsent work.

Three more rules aren't proved, but are checked as each change is saved. Only a director sets someone else's name, no new text is blank, and no new name, title or artist has U+202D or U+202E, which set the direction of its letters.

## Limits
**Repeats and the calendar**
- Repeats are judged for one category, over the two weeks after a change. The days before it don't count, so with eight slots an hour, going from 191 songs to 193 can keep a song in one hour for fourteen days running with no waiver. Nor are they judged across two categories that an earlier release gave the same song.
- Only the same hour on all fourteen days needs a waiver, so thirteen days running is a near repeat.
- A change starts at the station's next midnight, and can't be booked for later. A category has the same slots every day, even at weekends.
- Every day has 24 hours, even when the clocks change. So when they go forward, the log has plays in an hour that doesn't exist.
- The server's clock has to be right. One that's set back past midnight can reopen a day. If it's days fast when a director saves a change or the station's settings, every later change waits for that date, and nobody can undo that.

**Songs and categories**
- Punctuation and accents count in a title or a name, so "Don't" and "Don’t" are two songs, and can be in two categories.
- A mended typo makes a different song, so it's an ordinary swap. It takes the first dropped place that's free, which may not be its own if the change drops other songs too.
- A third column that's pasted under New category becomes part of the title, and a heading row becomes a song. Once the category is set up, only a proposal can mend that.
- A director can replace a category's songs alone, by retiring it and setting up another, even with the same name and slots. Daily repeats still need a waiver, but nobody else is asked.
- A category comes back just as it was or not at all. If another has taken its name, a slot or a song, that one has to give it up first, which for a song takes a proposal.
- The Overview lists retired categories by name alone, so you have to open those that share one to tell them apart.

**Proposals and histories**
- A proposal keeps only its latest revision, so nothing shows which songs a director returned.
- Only its author can close a returned proposal, so it stays "Returned" if they leave.
- The heading of a new proposal names the category that it began with, even once that's left out.
- A song that's typed but not added may only be quoted after a reload. Unsent work from a release that stored whole proposals, and not edits to them, comes back only while its proposal has the same first category.
- A category's history doesn't show retirements, and its days have no year. It says that a category was brought back even if it was retired again before it played. If a change has more than two additions, or more than two drops, it only counts them.
- A presenter sees each approved change in a category's history, with its moves, but not its number or its reason.
- Histories show people and categories under the names that they have now, and so do earlier logs.

**The log**
- A printed log has only the table's current page, which is 25 plays at first. Download the spreadsheet for the whole day.
- The spreadsheet puts an apostrophe before a title or an artist such as "4:44", "007" or "+44", so that it isn't read as a number. If that's pasted into New category, the apostrophe becomes part of the song.

**People**
- Look-alike letters aren't caught, so "Dee" with a Cyrillic "е" is a free name. So is one that direction marks other than U+202D and U+202E turn into "Dee", since Hebrew and Arabic names can rightly have those. The first releases didn't record the names that people gave up, so those are free too.
- Nobody can change their email address. They need a new account, under another name, since the old one keeps theirs.
- If an invitation can't be delivered, People still says "Invited", and only the server's log tells you.
- Any director can demote or disable another.

## The code
- share/ has the arithmetic. Start with rotation.stet, repeats.stet and change.stet. handover.stet has new slots and comebacks, and parts.stet puts several categories' changes into one proposal.
- src/ is the server. state.stet has the data and lists its rules, which rules.stet spells out. access.stet says who may do what, calendar.stet what day it is, occupancy.stet who has a slot or a song, naming.stet whose a name is, and on_air.stet what plays on a day. lookups.stet finds a category, and most of the other files export what the page calls.
- The files that end in _proofs.stet, and src/succession.stet, are only for the prover. `stet prove --thorough` checks the proofs, and takes about five minutes.
- site/src/ is the page, with a file for each screen. A proposal is put together in workbench.stet, and unsent_work.stet keeps that as edits to the saved proposal.
- The .tests files are the tests, and src/helpers/ has what they share. `stet test` runs them, and needs Node and Chromium. `stet test --scripts` also opens the built server in Chromium, and takes the largest category, the largest proposal and a flood of proposals through it, which needs Python 3.

The page uses Stet's look, data tables, combobox, dialogs, menus, tabs, toasts and tooltips. It leaves out extra/sortable, since schedulers add, drop and move songs but don't choose their places in the order, and extra/diff_view, since a change is a short list. The two-week chart and the grid of slots are drawings and not rows of records, so they don't use extra/data_table or its grid. Nor do the lines that sum up a proposal's categories, which need no sorting or paging, and would each become a tall card on a phone.

## Putting it online
Stet's pages are experimental, and `stet doc KNOWN.pages` lists their known bugs.

For a hosting service, run `stet release --verify --target x86_64-linux-gnu` and then `stet deploy docker`, which adds a Dockerfile and out/backup. Ship everything in out/, and give it these settings. `stet doc DEPLOY BACKUPS` has the rest.
- HOST=0.0.0.0 serves other machines, and PORT is 8080 by default. HOSTS lists the names that people call it by, separated by commas, such as notes.example.com or a router's nas.lan or nas.fritz.box. The server refuses any other, apart from an address or a local name such as localhost.
- STET_BEHIND_PROXY=https says that a proxy in front of it handles TLS. With no proxy, as on a local network, set it to `none`. Passwords and cookies then travel unencrypted.
- DATA is the folder that it saves in, which has to be on a disk that lasts. After the first start, set DATA_THERE=1, so that it won't start empty if that disk is missing. Back it up with `out/backup --from FOLDER --to NEW_FOLDER`, and never with cp. An unfinished copy can start with its latest changes missing, and say so only in the server's log.
- ADMIN_EMAIL and ADMIN_PASSWORD add a program director. Use an address that's yours, since its mail can reset the password. If no director can sign in, a new address adds another.
- SMTP is the mail relay's HOST:PORT, and SMTP_LOGIN is user:password@HOST if it needs a login. MAIL_FROM is the sender's address, and SITE_URL is where a mail's links lead. Nobody can be invited without them, unless SMTP=log, which prints each mail instead.

Take a backup before you upgrade, since you may not be able to go back without one. A release that can't bring categories back can't read data in which one has been brought back, and a release whose proposals have just one category can't read today's data at all. One that can read it may not know the names that people have given up since.
