# Reviews
The bugs and questions of these two reviews have all been dealt with. NOTES.md has today's rules.

## 2027-01-09, of 7f79cc0
I read all the code, and tried the built server by HTTP and in Chromium, and the page in scenes.
- **Callers:** visitors, each role, a disabled account, eight comebacks at once, and two directors demoting each other. Also a proposal sent again after a kill, and restarts with an ADMIN_EMAIL that's in use.
- **Screens:** left open past midnight, and a revision that arrives while a waiver or another revision is being typed. Also a retirement and comeback under an unsent change, and a lost reply.
- **Input:** odd names and titles, formulas in the spreadsheet, pasted columns, and the years 0 and 9999.
- **Size:** twelve categories of 499 songs with 492 moves, 1,500 approvals in one category, and 200 retired categories of 500 songs. No screen that I timed with the twelve took two seconds.

I found no lost data, no panic and no skipped song, and nobody could act outside their role. I didn't try damaged data files or a wrong server clock.

### Bugs, worst first
**1. An invisible character lets someone pass off a waiver as a colleague's, or put a song in two categories.**
- Input: Admin and Dee are directors, and Admin has signed a waiver. Under Account, Admin saves the name "Dee" followed by U+2800, the blank braille cell.
- Right answer: it's refused, as "Dee" is. NOTES.md says that nobody can take another's name (rule 10), and that invisible marks don't make a name different. The app itself counts U+2800 as blank in a waiver.
- What it did: it saved the name. In Chromium, the history then credits Admin's waiver to "Dee", just as it does Dee's own. So it does for U+202E followed by "eeD", which is drawn backwards. "Dee" with a control character, such as U+0001, is accepted too. An invitation and a category's name also get through with U+2800.
- Songs: set up two categories of 16 songs, at :05 and :35 of every hour. "Neon Summer" by Wren is first in one, and ninth in the other with U+2800 after its title. The second should be refused (rule 9), as it is with U+200B. It was accepted, and the song played in the 00:00, 08:00 and 16:00 hours on all fourteen days, with no waiver.

**2. A Turkish title or name counts as a different one when it's in capitals.**
- Input: the same two categories, with "Şımarık" by Tarkan first in one, and "ŞIMARIK" by Tarkan ninth in the other.
- Right answer: the second is refused. NOTES.md says that capitals don't make a song different, and these differ in nothing else.
- What it did: it accepted both, and the song played in the same three hours on all fourteen days, with no waiver. One category also took both "İpek" and "ipek", and two people could be invited as "Işık" and "IŞIK".

**3. A scheduler's review doesn't say that it needs a fresh projection.** This one is small.
- Input: Sam proposes swapping P1 for X in Power. A swap of P2 for Y is approved first. Sam opens the first proposal.
- Right answer: NOTES.md says "A review shows no sizes or charts while it needs a fresh projection or no longer fits, and says why."
- What it did: Changes lists it as "Needs a fresh projection", but Sam's review has sizes and both charts, and doesn't mention that. The director's is as NOTES.md says. The charts are up to date, and a test in src/reviews.tests expects them, so the owner may prefer to change the rule.

### For the owner to decide
I saw each of these, and each could be what you want.
1. **Should a retired category be able to give up a slot or a song?** If Gold has taken one of Christmas's, Christmas can't come back, and its own slots and songs can't be changed while it's retired. So Gold has to be changed first, which for a song takes a scheduler's proposal. Expect that in December.
2. **Should a history show retirements?** I retired Power on March 2, brought it back, and retired it again that day. Its history still says "Brought back, 5 songs from Wed, Mar 3", though it didn't play then. Nothing there says who retired it or when, and no day has a year.
3. **Should a history name every song?** With three additions or drops or more, it says only "Add 7 songs, drop 3 songs". A presenter can't open the proposal to see which they were.
4. **Should a missing space count?** "Thunderstruck" by "AC/DC" and by "AC / DC" went into two categories, as did "Neon Summer" and "NeonSummer". NOTES.md says that spacing doesn't make a song different, but only extra space where there's some already is ignored.
5. **Should a third pasted column be refused?** Under New category, artist, title and length are accepted, and the title becomes "P1 3:45". That isn't seen as Power's "P1", and only a proposal can correct it.
6. **Should retired categories with the same name be told apart?** The Overview lists them by name alone. If you've set up Christmas afresh each year, you have to open each to find the one to bring back.
7. **Should the log follow the clocks when they change?** In New York, March 14, 2027 has plays in the 02:00 hour, which doesn't exist, so listeners miss those songs.

These gaps, which you've accepted already, are as README.md describes them:
- Going from 191 songs to 193, with eight slots an hour, kept songs in one hour for fourteen days running with no waiver.
- "Dee" with a Cyrillic "е" is a free name, and "Don't" and "Don’t" are two songs.
- A director can replace a category's songs alone, by retiring it and setting up another.

## 2027-01-09, of 40def91
A second review of the same code, which looked where the first didn't. I tried the built server by HTTP and in Chromium, and used scenes for the clock and the disk.
- **Data:** files that were cut short, altered or missing, a folder that's linked or replaced while in use, and two servers on one folder. Also a full disk during an approval, a wrong clock, and an upgrade from a real build of the first release (e90c364) with its pages still open.
- **Unsent work:** two tabs, two devices, a reload after a lost request or reply, and a presenter signing in after a scheduler's session has ended.
- **Mail:** a relay that's down, stalls or refuses an address, a kill with mail waiting, and 120 invitations in a row.
- **Screens:** correcting songs, odd addresses, other time zones and languages, a phone, printing, searches, and about 1,000 random steps.

I found no panic, and nobody could see or do what their role forbids. I couldn't try `stet deploy docker` or out/backup, whose tools aren't installed here. The first review's bugs are still open, since the code hasn't changed.

### Bugs, worst first
**1. Correcting a song can move it in the order, so one song plays twice running and another misses its turn.**
- Input: Power has P1 to P5, at :00 and :30 of every hour, and first went on air today. So today ends with P3, and P4 is due. Sam corrects the capitals of two songs, as NOTES.md says to, by dropping P4 and adding "p4", and then dropping P3 and adding "p3". That's approved.
- Right answer: tomorrow opens with p4, P5, P1, P2, p3, as it does if he corrects P3 first. NOTES.md says that capitals don't make a song different, that the order carries on across changes (rule 2), and that play goes on from the song that was due. It also says that an added song takes a dropped one's place, but a correction should keep its own.
- What it did: tomorrow opens with p3, P5, P1, P2, p4. So the same song plays at 23:30 and 00:00, the one that was due waits two hours, and the two stay swapped. Nothing is flagged, and only the table of the order shows it.
- One correction is enough if an earlier song is dropped too. With P1 dropped and P4 corrected, tomorrow opens with P5, p4, P2, P3, where it should have p4, P5, P2, P3.

**2. Unsent changes to a revision vanish if its first category is left out on another device.**
- Input: Sam's proposal swaps P1 for W in Power, and C1 for V in Current. On one device he opens Revise, drops C2 and adds Q under Current, and leaves without sending. On another he leaves out Power, and sends that. He then opens Revise on the first.
- Right answer: Q and the drop of C2 are still there, or he's told what couldn't be kept. NOTES.md says that an unsent change is kept on that device until it's saved or discarded, and that leaving a category out removes only its own additions and drops. With the categories the other way round, his work does come back.
- What it did: it said "You typed this earlier, and it hasn't been saved", but showed neither change, and Send went through without them. If he had also rewritten the reason, it quoted that as something that couldn't be put back, and still didn't mention the songs.

### For the owner to decide
I saw each of these, and each could be what you want.
1. **Should Send stop for a song that's typed but not added?** I ticked C1, typed a title and an artist without pressing Add, and pressed Send. The director got only "Drop “C1”", and the typing was gone.
2. **Should a proposal keep its earlier revisions?** Once a returned one is revised, nothing shows which songs the director returned. The note stays, beside the new songs.
3. **Should a director be told when an invitation can't be delivered?** The relay refused the address, and People went on saying "Invited". Only the server's log said that it had given up.
4. **Should someone be able to change their email address?** They need a new account, and can't have their own name on it, since the disabled one keeps that.
5. **Should anyone be able to close the returned proposal of a scheduler who has left?** Once its author is disabled, neither a director nor another scheduler can, so it stays "Returned".
6. **Should the spreadsheet have titles exactly as they're written?** "4:44", "007", "True" and the artist "+44" each get an apostrophe in front, which stops a spreadsheet from changing them. Pasted into New category, the apostrophe becomes part of the song, and the heading row becomes "Title" by "Artist".
7. **Should a printed log have the whole day?** With the table as it opens, the print layout had 25 of the day's 122 plays.
8. **Should the heading change when the first category is left out?** "Propose a change to Power" and Power's slots stay at the top, while "Add songs" adds to Current.

These gaps are as README.md describes them, but could hurt:
- With the server's clock five days fast for one retirement, a change that was approved after it was put right, on March 2, started on March 8. With it set back past midnight, an approval changed a day that had already begun.
- The store refused most damaged files. But when I killed the server and cut its file in half, it started without nine of ten approvals, even with DATA_THERE=1, and said so only in its log. An unfinished copy of a running server's folder could do that.
