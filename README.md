# Rotation Desk

A playlist planner for a music station. Each category plays its songs in a repeating order through fixed hourly slots, so one more song can put all the others on at the same time every day. Schedulers try out additions and drops on a two-week chart, which flags repeats and suggests sizes that avoid them. The program director approves each change or returns it. Presenters can read the charts and each day's log, which downloads as a spreadsheet.

    ADMIN_EMAIL=you@example.com ADMIN_PASSWORD=… stet run --watch

Open http://127.0.0.1:8081 and sign in as that director. Set the time zone under Station, set up a category or load the samples, and invite a scheduler under People. `stet run` prints the invitation instead of mailing it. It needs Node 22.15 or later, and so does `stet test`. Any director can demote or disable another.

NOTES.md has the rules, who may do what, and the open questions.

## What's proved
For every change that the server can save (src/rules.stet), which is also checked as each is saved:
- A rotation that repeats daily is saved only with a waiver, in the name of the director who saves it.
- A proposal is approved only if its projection was already drawn from the category's latest version.
- Once a category is set up, its songs change only by an approved proposal, applied as it was written.
- Only a director approves or returns a proposal, and never approves their own. Only its author rewrites or withdraws it, and one that's approved or withdrawn stays so.
- No category is given a slot that another has.
- A change starts after today. Earlier versions and a proposal's history are never edited or removed.

For the arithmetic, which the server and the page share (share/):
- A day's plays have exactly one song for each of a category's slots, in its order, and none is skipped at midnight.
- If a song has the same hour on fourteen days running, its rotation is flagged as repeating daily.
- A suggested size isn't flagged, and no nearer one on that side would do.
- A changed rotation has just the songs that were added or kept, and goes on from the song that was due, unless that was dropped.

## What's only tested
- That an approval is refused unless it names the projection that the director was sent, with its start date. No server can tell whether they looked at it.
- That a change which fits is accepted, that the songs which stay keep their order, and that no song is in a category twice.
- That a daily repeat is flagged only if there is one, and which rotations count as near repeats. Both are compared with playing out the two weeks.
- Finding today's date in the station's zone, and choosing the version that a day's log is made from.
- That presenters can't see proposals, and that visitors see nothing.
- Everything that the page shows, and what happens with old screens, races, lost replies and crashes.

## The code
- share/ has the arithmetic. Start with rotation.stet, repeats.stet and change.stet.
- src/ is the server. state.stet has the data, rules.stet what every change keeps to, and access.stet who may do what. The other files export what the page calls.
- site/src/ is the page, with a file for each screen.
- The .tests files are the tests. `stet test --scripts` also opens the built server in Chromium, and takes the largest category through it, which needs Python 3.

The page uses Stet's look, data tables, combobox, dialogs, menus, toasts and tooltips. It leaves out extra/sortable, since schedulers add and drop songs but don't reorder them, and extra/diff_view, since a change is two short lists. The two-week chart and the grid of slots are drawings and not rows of records, so they don't use extra/data_table or its grid.

## Putting it online
Stet's pages are experimental, and `stet doc KNOWN.pages` lists their known bugs.

For a hosting service, run `stet release --verify --target x86_64-linux-gnu` and then `stet deploy docker`, which adds a Dockerfile and out/backup. Ship everything in out/, and give it these settings. `stet doc DEPLOY BACKUPS` has the rest.
- HOST=0.0.0.0 serves other machines, and PORT is 8080 by default. HOSTS lists the names that people call it by, separated by commas, such as notes.example.com or a router's nas.lan or nas.fritz.box. The server refuses any other, apart from an address or a local name such as localhost.
- STET_BEHIND_PROXY=https says that a proxy in front of it handles TLS. With no proxy, as on a local network, set it to `none`. Passwords and cookies then travel unencrypted.
- DATA is the folder that it saves in, which has to be on a disk that lasts. After the first start, set DATA_THERE=1, so that it won't start empty if that disk is missing. Back it up with `out/backup --from FOLDER --to NEW_FOLDER`, and never with cp.
- ADMIN_EMAIL and ADMIN_PASSWORD add a program director. Use an address that's yours, since its mail can reset the password. If no director can sign in, a new address adds another.
- SMTP is the mail relay's HOST:PORT, and SMTP_LOGIN is user:password@HOST if it needs a login. MAIL_FROM is the sender's address, and SITE_URL is where a mail's links lead. Nobody can be invited without them, unless SMTP=log, which prints each mail instead.
