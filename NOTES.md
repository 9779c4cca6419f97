# Notes

## Open questions
The first four let through something that you may not want, so please settle them before a release.
- **Should the days before a change count toward a repeat?** Only the two weeks after it do. With
  eight slots an hour, going from 191 songs to 193 can keep a song in one hour for fourteen days
  running, with no waiver. Counting them would make the verdict depend on the day of approval.
- **Should the record keep the names that were used at the time?** It shows the present ones. A
  renamed category also has its new name in past logs.
- **What if the server's clock is wrong?** We trust it. Set back past midnight, it lets a change
  rewrite a day that had begun. If it's three weeks fast when a director saves a change or the
  station's settings, every later change waits for that date, and nobody can undo that. Saving each
  midnight would stop the first and make the second likelier, unless a director could reset the date.
- **May a director replace a category's songs alone?** They can, by retiring it and setting up
  another with its name and slots. Daily repeats still need a waiver, but nobody else is asked.
- **Are "Don't" and "Don’t" the same title?** We say no, since punctuation and accents count.
- **What is a daily repeat?** We take it to be a song that plays in the same hour on every one of
  the fourteen days. The same hour for a few days running, or on every other day, is flagged as a
  *near repeat*, and needs no waiver.
- **Does a change "cause" repeats if the category had them already?** We say yes. Whatever leaves a
  category repeating daily needs a waiver of its own, including a new category and new slots.
- **When does an approved change go on air?** At the station's next midnight. It can't be booked for
  a later date. It can be a day later just after the time zone is set back (see below).
- **May a presenter know how many changes weren't approved?** We say no, so a category's history
  doesn't give them the proposals' numbers.
- **Are weekends different?** We assume not. A category has the same slots every day, and every day
  has 24 hours, even when the clocks change.

## Rules that must always hold
1. Every slot gets exactly one song. No category is ever empty, and no two share a slot.
2. Songs play in their category's order, which carries on across hours, days and changes.
3. No category that repeats daily goes on air without a director's written waiver.
4. If a category has changed since a proposal was projected, the director has to see a fresh
   projection before approving it.
5. Once a category is set up, its songs change only by a proposal that a director has approved, and
   exactly as it was proposed. Nobody approves their own.
6. Only its author can revise or withdraw a proposal. One that's approved or withdrawn is final.
7. Today's plays and those of earlier days never change, and nor does the record of which account
   decided what.
8. Nobody sees anything without an invitation, and presenters don't see proposals.
9. A song belongs to one category at most. Nothing that's saved puts it in two on the same day.
10. Nobody can take a name that another account has or has had, under Account or by an invitation.
11. A size that's called clear, or is suggested, has no daily repeat and no near repeat of any kind.

| | Presenter | Scheduler | Director |
|-|-|-|-|
| See categories, their charts and waivers, the songs and the log, and try out a change | yes | yes | yes |
| See proposals, and comment on them | | yes | yes |
| Propose a change, and revise their own | | yes | |
| Approve a proposal or return it | | | yes |
| Set up, rename and retire categories, and change their slots | | | yes |
| Name the station, set its time zone, invite people and give roles | | | yes |

## Other rules that a user would notice
- An hour has twelve slots, five minutes apart. A category takes the same ones in each of its hours.
- A category has from 1 to 500 songs, and none twice. Capitals, spacing and invisible marks don't
  make a song or a category's name different.
- A new category can't have another's song. A proposal that adds one can be sent, but it can't be
  approved, even with a waiver, until the song is free. The refusal names the song and its category,
  and so do the screens where the change is put together and reviewed.
- A song is free once its drop is approved or its category is retired. The proposal then needs no
  revising, and the song can leave one category and join the other at the same midnight.
- If an earlier release let a song into two categories, it plays on in both, and holds up no other
  change. Songs marks it until its drop from one of them is approved. It can't be added again, even
  to correct its spelling, while another category has it.
- If an earlier release let a song in twice, that category's next proposal has to drop one of them.
- A song can't be edited. To correct one, drop it and add it again in the same change.
- An added song takes the place of a dropped one, and any others join the end of the order.
- After a change, play goes on from the song that was due next.
- A proposal needs a reason, and returning one needs a note.
- A waiver, reason, note, comment, name, title or artist needs at least one character that shows.
- A proposal that no longer fits, because its drop has gone or its addition is there already, can't
  be approved until it's revised.
- A projection that was drawn before midnight can't be approved after it.
- New slots count as a change to the category, so its waiting proposals need a fresh projection.
- A retired category plays until midnight, and can't come back. Its open proposals can only be
  returned or withdrawn.
- If a new time zone sets the date back, a change still never starts before an earlier one, or on a
  day that had begun in the old zone. Until the first category is set up, only the new zone counts.
- People's names are compared as categories' are. People may go back to their own earlier names. A
  disabled account keeps its names, and a withdrawn invitation frees all that it has had.
- People who shared a name under an earlier release keep it. One who gives it up can't go back to it.
- A director who's added when the server starts is called Admin, or else the first of Admin 2,
  Admin 3 and so on that's free.
- History shows people and categories under the names that they have now.
- An unsent change, category or choice of slots is kept on that device until it's saved or
  discarded, or the person signs out.
- A list of changes holds up to 1,000, of which 100 may be open, with 5,000 songs between them. A
  link leads to the rest, and a search covers the list that's shown. A history goes by 200 lines.
- It's a near repeat if a song has the same hour on some days running, or on every other day. So it
  is if a song plays three times or more in the fourteen days, all in the same hour, unless the
  category has only one hour. The page says why, and the chart marks those plays for the song that
  it follows. A near repeat needs no waiver.
- The suggested sizes are the nearest smaller and larger ones with no daily or near repeats.
