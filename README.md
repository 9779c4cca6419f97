# Rotation Desk

A playlist planner for a music station. Each category plays its songs in a repeating order through fixed hourly slots, so one more song can put all the others on at the same time every day. Schedulers try out additions, drops and moves between categories on a two-week chart, which flags repeats and suggests sizes that avoid them. One proposal can change up to 12 categories, and the program director approves all of it or returns it. A director can retire a category, and later bring it back where it left off. Presenters can read the charts and each day's log, which downloads as a spreadsheet.

    ADMIN_EMAIL=you@example.com ADMIN_PASSWORD=… stet run --watch

Open http://127.0.0.1:8081 and sign in as that director. Set the time zone under Station, set up a category or load the samples, and invite a scheduler under People. `stet run` prints the invitation instead of mailing it. It needs Node 22.15 or later, and so does `stet test`. Any director can demote or disable another.

NOTES.md has the rules, and who may do what.

## What's proved
A *rotation* is a category's songs, in order, and its slots. A category gets a new *version* when it's set up, has a proposal approved, gets new slots or comes back.

These hold for everything that the server saves, and are also checked at each save (src/rules.stet):
- A rotation that repeats daily is saved only with a waiver that isn't blank, from the account of the director who saves it. What counts as blank is only tested.
- A proposal is approved only if its projection was already drawn from the latest version of each of its categories.
- The change that approves a proposal gives every one of its categories a new version, and they all start on the same day.
- Once a category is set up, its songs change only by its own part of an approved proposal, which fits and is applied as it was written.
- Only a director approves or returns a proposal, and never approves their own. Only its author rewrites or withdraws it, and one that's approved or withdrawn stays so.
- No change puts a song in a category twice. The rows that an earlier release saved are checked only for exact copies.
- No change adds a song to a category if another has it once the whole change is made. A retired category doesn't count, and when it comes back, all its songs count as added.
- A retired category can't be changed, and only a director can bring it back. It comes back with the name, color, slots and songs that it had, from the song that was due when it stopped.
- Nobody takes a name that another account has or has had. An account's names are freed if it's removed. It's only tested that nothing but withdrawing an invitation does that.
- A new version or a retirement starts after today. Earlier versions and a proposal's history are never edited or removed.

For what the station plays, after any number of approvals, new slots, retirements and comebacks (src/log.stet and src/on_air_proofs.stet):
- A day's log has exactly one song in each slot of each category that's on air, in order of time, and nothing else. On no day do two categories share a slot.
- No change gives two categories the same song on any day, unless both already had it on that day. So only a station whose data is from an earlier release can have such a song.
- A category plays every day from its first, apart from those for which it's retired. Each day that it plays opens with the song that follows the last one it played, however long ago that was, unless a change since then has dropped it.
- Once a day has begun, nothing that's saved changes which songs it has, or when. A new time zone doesn't open it again, unless the station has never had a category.

For what people are sent:
- When a director approves the projection that they were sent, each category goes on air just as it was projected, from the day that it gave. If something saved in between would prevent that, the approval is refused (src/approval_proofs.stet).
- An approval never saves one category's waiver for another (src/decisions.stet). That the page sends each waiver for the right category is only tested.
- A category comes back on the day that the director confirmed, with the songs and slots of the version that they confirmed (src/setup.stet). That the dialog shows that day and the right first song is only tested.
- A presenter can't read proposals or their histories, even through a refusal. That covers the queries listed in src/privacy_proofs.stet, and not what an approval copies into a category's history. So it's only tested that they see neither the proposal's number there, nor other categories' moves.

For the arithmetic, which the server and the page share (share/):
- A day's plays have exactly one song for each of a category's slots, in its order, and none is skipped at midnight.
- A rotation is flagged as repeating daily just when a song has the same hour on fourteen days running. It's called clear just when no song has the same hour on two days running, or on every other day of the fourteen, and none plays three times or more with all its plays in one hour. That last doesn't count in a category that has only one hour.
- A suggested size isn't flagged, and no nearer one on that side would do.
- A change is said to fit just when it does something, drops only songs that are there and each once, adds only songs that aren't, and leaves from 1 to 500 with none twice. One that fits can be applied.
- A changed rotation has the songs that were kept, once each and in their order. A song that's dropped and added again as the same song keeps its own place. The other additions take the other dropped places in turn, and the rest join the end. It goes on from the song that was due, or else its replacement, or else the next song in the order.
- However a change respells songs, no two trade places, and if the one that was due is still there, it plays next. That leaves out a category that an earlier release gave a song twice.
- A rotation that comes back without missing a day has the same song in every slot as if it hadn't been retired.

### Where the proofs stop
- Which titles count as the same song, and which names as the same name, is only tested. The tests try every character for being ignored and every letter's capitals, and generate spellings. It's also only tested that a name which was given up under an earlier release stays taken.
- The proofs about the log and about approvals start from an empty store, and follow each change. Data that an earlier release saved, or that was edited in some other way, is taken on trust.
- They cover one release. A waiting proposal that corrects a song is projected and approved by this one's rule, though an earlier one may have shown it in another order.
- They take the station's date as given. A clock that's set back past midnight can reopen a day. If it's three weeks fast when a director saves a change or the station's settings, every later change waits for that date, and nobody can undo that.
- They take the store's word for what it keeps, including that a change is saved whole or not at all, and sign-in's for who is calling.
- They end at what a query returns. No server can tell whether a director looked at a projection.

## Limits
- Repeats are judged for one rotation, over the two weeks after a change. They aren't judged across the day on which another takes over, so with eight slots an hour, going from 191 songs to 193 can keep a song in one hour for fourteen days running with no waiver. Nor are they judged across two categories that an earlier release gave the same song.
- Only the same hour on all fourteen days needs a waiver, so thirteen days running is a near repeat.
- History shows present names. A waiver is tied to an account, whose owner can change its name, and a renamed category has its new name in earlier logs too.
- Look-alike letters aren't caught, so "Dee" with a Cyrillic "е" is a free name. So is one that direction marks other than U+202D and U+202E turn into "Dee", since Hebrew and Arabic names can rightly have those. An early release didn't record the names that people gave up, so those are free too, and people who shared a name then still do.
- Punctuation and accents count in a title, so "Don't" and "Don’t" are two songs, and can be in two categories.
- A mended typo makes a different song, so it's an ordinary swap. It takes the first dropped place that's free, which may not be its own if the change drops other songs too.
- A director can replace a category's songs alone, by retiring it and setting up another. Daily repeats still need a waiver, but nobody else is asked.
- A category comes back just as it was or not at all. If another has taken its name, a slot or a song, that one has to give it up first.
- A category's history doesn't say who retired it, and its days have no year.
- Unsent work from before this release comes back only while its proposal has the same first category. A song that's typed but not added may only be quoted after a reload.
- A change can't be booked for later than the next midnight, and weekends can't have slots of their own.
- A presenter sees each approved change in a category's history, with its moves, but not its number or its reason.

## What's only tested
- That a valid request is accepted, and goes on air at the next midnight. src/whole_station.tests takes generated steps on the server and on a plain model, and compares every day's log.
- Finding today's date in the station's zone.
- That a director who's added at a start gets in.
- Which additions and drops are shown as moves, which songs the screens say hold a proposal up, and which category a refusal names.
- That a proposal can't be sent if it adds a song to two categories, or revised once all its categories are retired.
- That proposals from before they could have several categories are read as they were saved, and that a category that an earlier release retired can come back.
- That a category can't come back while another has its name, and what its history shows when it has.
- How many days running a near repeat lasts, which is compared with playing out the two weeks, and that there's always some size to suggest.
- That a presenter learns nothing of a proposal in other ways, such as from a refused write or a later id, and that visitors see nothing. Neither looks at how long a reply takes.
- That each line of a proposal's history names the right step, and that the spreadsheet has the log's rows.
- That long lists of changes and comments can be read to their ends, and that unsent work comes back, even from the release before.
- That nothing which a scheduler has entered is left out of a proposal without a word. src/entered_work.tests takes generated steps in the editor, with another device revising in between.
- Everything that the page shows, and what happens with old screens, races, lost replies and crashes.

That only a director sets someone else's name, that no other new text is blank, and that no new name, title or artist has U+202D or U+202E, are checked as each change is saved, and aren't proved.

## The code
- share/ has the arithmetic. Start with rotation.stet, repeats.stet and change.stet. parts.stet puts several categories' changes into one proposal.
- src/ is the server. state.stet has the data, rules.stet what every change keeps to, access.stet who may do what, naming.stet whose a name is, and on_air.stet which version plays on a day. Most of the other files export what the page calls.
- The files that end in _proofs.stet, and src/succession.stet, are only for the prover.
- site/src/ is the page, with a file for each screen. edits.stet keeps unsent work as what it does to the saved proposal.
- The .tests files are the tests. `stet test --scripts` also opens the built server in Chromium, and takes the largest category, the largest proposal and a flood of proposals through it, which needs Python 3. src/screen_layout.tests needs Chromium too.

The page uses Stet's look, data tables, combobox, dialogs, menus, tabs, toasts and tooltips. It leaves out extra/sortable, since schedulers add, drop and move songs but don't choose their places in the order, and extra/diff_view, since a change is a short list. The two-week chart and the grid of slots are drawings and not rows of records, so they don't use extra/data_table or its grid. Nor do the lines that sum up a proposal's categories, which need no sorting or paging, and would each become a tall card on a phone.

## Putting it online
Stet's pages are experimental, and `stet doc KNOWN.pages` lists their known bugs.

For a hosting service, run `stet release --verify --target x86_64-linux-gnu` and then `stet deploy docker`, which adds a Dockerfile and out/backup. Ship everything in out/, and give it these settings. `stet doc DEPLOY BACKUPS` has the rest.
- HOST=0.0.0.0 serves other machines, and PORT is 8080 by default. HOSTS lists the names that people call it by, separated by commas, such as notes.example.com or a router's nas.lan or nas.fritz.box. The server refuses any other, apart from an address or a local name such as localhost.
- STET_BEHIND_PROXY=https says that a proxy in front of it handles TLS. With no proxy, as on a local network, set it to `none`. Passwords and cookies then travel unencrypted.
- DATA is the folder that it saves in, which has to be on a disk that lasts. After the first start, set DATA_THERE=1, so that it won't start empty if that disk is missing. Back it up with `out/backup --from FOLDER --to NEW_FOLDER`, and never with cp. Take a backup before upgrading. An earlier release can't read this one's data once a category has been brought back, and one whose proposals had one category can't read it at all. One that can read it may not know the names that people have given up since.
- ADMIN_EMAIL and ADMIN_PASSWORD add a program director. Use an address that's yours, since its mail can reset the password. If no director can sign in, a new address adds another.
- SMTP is the mail relay's HOST:PORT, and SMTP_LOGIN is user:password@HOST if it needs a login. MAIL_FROM is the sender's address, and SITE_URL is where a mail's links lead. Nobody can be invited without them, unless SMTP=log, which prints each mail instead.
