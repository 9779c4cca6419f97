# Notes

## Rules that must always hold
1. Every slot gets exactly one song. No category is ever empty, and no two share a slot.
2. Songs play in their category's order, which carries on across hours, days and changes. Correcting
   a song changes no song's turn, in whatever order the changes were entered.
3. No category that repeats daily goes on air without a director's written waiver of its own.
4. If any of a proposal's categories has changed since it was projected, the director has to see a
   fresh projection before approving it. Each goes on air just as the director saw it projected.
5. Once a category is set up, its songs change only by a proposal that a director has approved, and
   exactly as it was proposed. Nobody approves their own.
6. Only its author can revise or withdraw a proposal. One that's approved or withdrawn is final.
7. Today's plays and those of earlier days never change, and nor does the record of which account
   decided what.
8. Nobody sees anything without an invitation, and presenters don't see proposals.
9. A song belongs to one category at most. Nothing that's saved puts it in two on the same day.
10. Nobody can take a name that another account has or has had, under Account or by an invitation.
11. A size that's called clear, or is suggested, has no daily repeat and no near repeat of any kind.
12. A proposal goes on air in all its categories at the same midnight, or in none, even if the server
    stops partway. It's approved or returned whole.
13. Only a director can bring a retired category back. It comes back with just the songs and slots
    that it had, and skips no song in its order.
14. Nothing that a scheduler has entered is left out of a proposal without their being told.

| | Presenter | Scheduler | Director |
|-|-|-|-|
| See categories, their charts and waivers, the songs and the log, and try out a change | yes | yes | yes |
| See proposals, and comment on them | | yes | yes |
| Propose a change, and revise their own | | yes | |
| Approve a proposal or return it | | | yes |
| Set up, rename, retire and bring back categories, and change their slots | | | yes |
| Name the station, set its time zone, invite people and give roles | | | yes |

## Other rules that a user would notice
- A daily repeat is a song that plays in the same hour on all fourteen days. Whatever leaves one
  needs a waiver of its own, including a new category, new slots, a change to a category that had it
  already, and bringing such a category back, even on the day that it was retired.
- Only the two weeks after a change are judged. The days before it don't count toward a repeat.
- A change starts at the station's next midnight, and can't be booked for a later date.
- A category has the same slots every day, and every day has 24 hours, even when the clocks change.
- The server's clock is trusted to say which day it is.
- A director may retire a category and set up another alone, even with the same name and slots.
- A category's history shows its own additions, drops and waiver, and where a moved song came from or
  went. Presenters see that too, but nothing else of a proposal, not even its number.
- An hour has twelve slots, five minutes apart. A category takes the same ones in each of its hours.
- A category has from 1 to 500 songs, and none twice.
- Capitals, spaces and whatever else counts as blank in a waiver don't make a title, an artist or a
  category's name different, and I, i, İ and ı are one letter. Punctuation and other accents count.
  Text is shown as it was typed.
- No new name, title or artist can have U+202D or U+202E, and that includes the station's name. One
  that's saved stays, even in a waiting proposal. Such a song can be dropped, but to move it, it has
  to be typed again.
- Categories whose names an earlier release told apart keep them, but can't go back to one that's
  been given up, or come back from retirement, while the other has it.
- A proposal changes up to 12 categories, with up to 1,000 additions and drops in all. Each
  category's part has to fit by itself, and a refusal names the category.
- A move is a drop from one category and an addition of the same song to another, and counts as two.
  It's shown as a move however it was entered, with the spelling that it's added in.
- A proposal that adds the same song to two categories can't be sent. If an earlier release let one
  through, its approval is refused.
- A revision may bring categories in or leave them out. Leaving one out removes only its own
  additions and drops, so a song that was moving to it is then just dropped.
- A category that's brought in, but left unchanged, isn't sent with the proposal.
- A new category can't have another's song. A proposal can be sent even if another category would
  still have a song that it adds, once all of it was made. But it can't be approved, even with a
  waiver, until the song is free. The refusal names the song and its category, and so do the screens
  where the change is put together and reviewed.
- A song is free once its drop is approved or its category is retired. The proposal then needs no
  revising, and the song can leave one category and join the other at the same midnight.
- If an earlier release let a song into two categories, it plays on in both, and holds up no other
  change. Songs marks it until its drop from one of them is approved. It can't be added again, even
  to correct its spelling, while another category would still have it.
- If an earlier release let a song in twice or more, that category's next proposal has to leave one
  at most. If it drops them all and adds the song again, that takes the first one's place.
- A song can't be edited. To correct one, drop it and add it again in the same change.
- A song that's dropped and added again in one category, and counts as the same song, keeps its own
  place. The other additions take the other dropped places in turn, and any left over join the end.
- After a change, play goes on from the song that was due next.
- A proposal needs a reason, and returning one needs a note.
- A waiver, reason, note, comment, name, title or artist needs at least one character that shows.
- If one category's part no longer fits, because its drop has gone or its addition is there already,
  none of the proposal can be approved until it's revised. Nor can it while one of them is retired.
- A director's review shows no sizes or charts while it needs a fresh projection, and says why. A
  scheduler's shows up-to-date ones meanwhile. Nobody's has them if the change no longer fits.
- One request redraws the projections of all a proposal's categories. A change to some other
  category needs none.
- A projection that was drawn before midnight can't be approved after it.
- New slots count as a change to the category, and so does coming back, so its waiting proposals
  need a fresh projection. They keep their numbers.
- A retired category plays until midnight. An open proposal can only be returned or withdrawn while
  all its categories are retired.
- A category can be retired and brought back any number of times. It plays from the next midnight,
  with its name, its color and any change that was approved but hadn't started. It opens with the
  song that was due when it stopped, and the logs of the days between stay without it.
- The director is first told the day that it comes back and its first song, and has to confirm again
  if midnight passes, or the category changes, in between. Its history says who brought it back, and
  from which day.
- It can't come back while another category that isn't retired has its name, one of its slots or one
  of its songs, even a song that an earlier release let them share. The refusal names that category.
- If a new time zone sets the date back, a change still never starts before an earlier one, or on a
  day that had begun in the old zone. Until the first category is set up, only the new zone counts.
- People's names are compared as categories' are. People may go back to their own earlier names. A
  disabled account keeps its names, and a withdrawn invitation frees all that it has had.
- People who shared a name under an earlier release, or whose names it told apart, keep it in any
  spelling. They can't go back to it once it's gone, even if they had it first.
- A director who's added when the server starts is called Admin, or else the first of Admin 2,
  Admin 3 and so on that's free.
- History shows people and categories under the names that they have now.
- An unsent change, with all its categories, is kept on that device until it's saved or discarded, or
  the person signs out. So is an unsent category or choice of slots.
- If another device revises a proposal meanwhile, the unsent changes are made to that revision, and
  what either has entered stands. So a category that one left out stays with just what the other has
  since entered there. If that passes a category's limit of 500, the page says that the earliest are
  left out. If both rewrote the reason, Send first asks which to keep.
- Nothing can be entered in a change while it's being sent.
- While the title or the artist of a song to add has something that shows, Send sends nothing, keeps
  everything, and says to add the song or clear the fields. What's typed there stays when another
  category is chosen or left out, and Add puts it in the one that's chosen then.
- A list of changes shows a proposal once, with its categories and its worst verdict. The proposal is
  among the open changes of each of them.
- A list holds up to 1,000 changes, of which 100 may be open, with 5,000 songs between them. A
  proposal counts there once for each of its categories. A link leads to the rest, and a search
  covers the list that's shown. A history goes by 200 lines.
- It's a near repeat if a song has the same hour on some days running, or on every other day. So it
  is if a song plays three times or more in the fourteen days, all in the same hour, unless the
  category has only one hour. The page says why, and the chart marks those plays for the song that
  it follows. A near repeat needs no waiver.
- The suggested sizes are the nearest smaller and larger ones with no daily or near repeats.
