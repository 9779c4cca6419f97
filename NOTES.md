# Notes

## Open questions
Both are only about data from before rules 9 and 10.
- **May someone go back to a name that they used to share?** People may go back to their own names,
  but nobody may take another account's. We let the second win, so if two people are called Dee and
  one changes their name, they can't be Dee again, even if they had it first.
- **May a song that's still in two categories have its spelling corrected?** We say not until one of
  them has dropped it, since a correction adds the song, and another category has it.

## Rules that must always hold
1. Every slot gets exactly one song. No category is ever empty, and no two share a slot.
2. Songs play in their category's order, which carries on across hours, days and changes.
3. No category that repeats daily goes on air without a director's written waiver.
4. If a category has changed since a proposal was projected, the director has to see a fresh
   projection before approving it.
5. Once a category is set up, its songs change only by a proposal that a director has approved, and
   exactly as it was proposed. Nobody approves their own.
6. Only its author can revise or withdraw a proposal. One that's approved or withdrawn is final.
7. Today's plays and those of earlier days never change, and nor does the record of which account
   decided what.
8. Nobody sees anything without an invitation, and presenters don't see proposals.
9. A song belongs to one category at most. Nothing that's saved puts it in two on the same day.
10. Nobody can take a name that another account has or has had, under Account or by an invitation.
11. A size that's called clear, or is suggested, has no daily repeat and no near repeat of any kind.

| | Presenter | Scheduler | Director |
|-|-|-|-|
| See categories, their charts and waivers, the songs and the log, and try out a change | yes | yes | yes |
| See proposals, and comment on them | | yes | yes |
| Propose a change, and revise their own | | yes | |
| Approve a proposal or return it | | | yes |
| Set up, rename and retire categories, and change their slots | | | yes |
| Name the station, set its time zone, invite people and give roles | | | yes |

## Other rules that a user would notice
- A daily repeat is a song that plays in the same hour on all fourteen days. Whatever leaves one
  needs a waiver of its own, including a new category, new slots, and a change to a category that
  had it already.
- Only the two weeks after a change are judged. The days before it don't count toward a repeat.
- A change starts at the station's next midnight, and can't be booked for a later date.
- A category has the same slots every day, and every day has 24 hours, even when the clocks change.
- The server's clock is trusted to say which day it is.
- A director may retire a category and set up another alone, even with the same name and slots.
- Presenters don't see the numbers of proposals, even in a category's history.
- An hour has twelve slots, five minutes apart. A category takes the same ones in each of its hours.
- A category has from 1 to 500 songs, and none twice. Capitals, spacing and invisible marks don't
  make a song or a category's name different. Punctuation and accents do.
- A new category can't have another's song. A proposal that adds one can be sent, but it can't be
  approved, even with a waiver, until the song is free. The refusal names the song and its category,
  and so do the screens where the change is put together and reviewed.
- A song is free once its drop is approved or its category is retired. The proposal then needs no
  revising, and the song can leave one category and join the other at the same midnight.
- If an earlier release let a song into two categories, it plays on in both, and holds up no other
  change. Songs marks it until its drop from one of them is approved. It can't be added again, even
  to correct its spelling, while another category has it.
- If an earlier release let a song in twice, that category's next proposal has to drop one of them.
- A song can't be edited. To correct one, drop it and add it again in the same change.
- An added song takes the place of a dropped one, and any others join the end of the order.
- After a change, play goes on from the song that was due next.
- A proposal needs a reason, and returning one needs a note.
- A waiver, reason, note, comment, name, title or artist needs at least one character that shows.
- A proposal that no longer fits, because its drop has gone or its addition is there already, can't
  be approved until it's revised.
- A projection that was drawn before midnight can't be approved after it.
- New slots count as a change to the category, so its waiting proposals need a fresh projection.
- A retired category plays until midnight, and can't come back. Its open proposals can only be
  returned or withdrawn.
- If a new time zone sets the date back, a change still never starts before an earlier one, or on a
  day that had begun in the old zone. Until the first category is set up, only the new zone counts.
- People's names are compared as categories' are. People may go back to their own earlier names. A
  disabled account keeps its names, and a withdrawn invitation frees all that it has had.
- People who shared a name under an earlier release keep it, but can't go back to it once it's gone.
- A director who's added when the server starts is called Admin, or else the first of Admin 2,
  Admin 3 and so on that's free.
- History shows people and categories under the names that they have now.
- An unsent change, category or choice of slots is kept on that device until it's saved or
  discarded, or the person signs out.
- A list of changes holds up to 1,000, of which 100 may be open, with 5,000 songs between them. A
  link leads to the rest, and a search covers the list that's shown. A history goes by 200 lines.
- It's a near repeat if a song has the same hour on some days running, or on every other day. So it
  is if a song plays three times or more in the fourteen days, all in the same hour, unless the
  category has only one hour. The page says why, and the chart marks those plays for the song that
  it follows. A near repeat needs no waiver.
- The suggested sizes are the nearest smaller and larger ones with no daily or near repeats.
