# Notes

## Rules that must always hold
1. Every slot gets exactly one song. No category is ever empty, and no two share a slot.
2. Songs play in their category's order, which carries on across hours, days and changes. Correcting
   a song changes no song's turn, in whatever order the changes were entered.
3. No category that repeats daily goes on air without a director's written waiver of its own.
4. If any of a proposal's categories has changed since it was projected, the director has to see a
   fresh projection before approving it. Each goes on air just as the director saw it projected.
5. Once a category is set up, its songs change only by a proposal that a director has approved, and
   exactly as it was proposed. Nobody approves their own.
6. Only its author can revise or withdraw a proposal. One that's approved or withdrawn is final.
7. Today's plays and those of earlier days never change, and nor does the record of which account
   decided what.
8. Nobody sees anything without an invitation, and presenters don't see proposals.
9. A song belongs to one category at most. Nothing that's saved puts it in two on the same day.
10. Nobody can take a name that another account has or has had, under Account or by an invitation.
11. A size that's called clear, or is suggested, has no daily repeat and no near repeat of any kind.
12. A proposal goes on air in all its categories at the same midnight, or in none, even if the server
    stops partway. It's approved or returned whole.
13. Only a director can bring a retired category back. It comes back with just the songs and slots
    that it had, and skips no song in its order.
14. Nothing that a scheduler has entered is left out of a proposal without their being told.

| | Presenter | Scheduler | Director |
|-|-|-|-|
| See categories, their charts and waivers, the songs and the log, and try out a change | yes | yes | yes |
| See proposals, and comment on them | | yes | yes |
| Propose a change, and revise their own | | yes | |
| Approve a proposal or return it | | | yes |
| Set up, rename, retire and bring back categories, and change their slots | | | yes |
| Name the station, set its time zone, invite people and give roles | | | yes |

## Other rules that a user would notice
README.md's promises and limits aren't repeated here.

### Repeats
- Whatever leaves a daily repeat needs a waiver of its own. That includes a new category, new slots,
  a change to a category that had one already, and a comeback, even on the day of the retirement.
- A near repeat needs no waiver. The page says why it is one, and the chart marks those plays for
  the song that it follows. The suggested sizes are the nearest smaller and larger that are clear.

### Categories
- A category has from 1 to 500 songs. An hour has twelve slots, five minutes apart, and a category
  takes the same ones in each of its hours.
- A retired category plays until midnight, and can be brought back any number of times, unless
  another that isn't retired has its name or one of its slots or songs. The refusal names that one.
  It plays from the next midnight, with any change that was approved but hadn't started, and the logs
  of the days between stay without it. The director is first told that day and its first song, and
  has to confirm again if midnight passes, or the category changes, in between.
- A category's history has its own additions, drops and waivers, where a moved song came from or
  went, and who brought it back, from which day.
- If a new time zone sets the date back, a change still never starts before an earlier one, or on a
  day that had begun in the old zone. Until the first category is set up, only the new zone counts.

### Names and text
- A waiver, reason, note, comment, name, title or artist needs at least one character that shows. No
  new name, title or artist can have U+202D or U+202E, and that includes the station's name.
- Capitals, spaces and whatever else doesn't show make no difference to a title, an artist, or the
  name of a category or a person, and I, i, İ and ı are one letter. Text is shown as it was typed.
- People may go back to their own earlier names. A disabled account keeps its names, and a withdrawn
  invitation frees all that it has had. A director who's added when the server starts is called
  Admin, or else the first of Admin 2, Admin 3 and so on that's free.

### Proposals
- A proposal changes up to 12 categories, with up to 1,000 additions and drops in all. It needs a
  reason, and returning it needs a note.
- A move is a drop from one category and an addition of the same song to another, and counts as two.
  It's shown as a move however it was entered, with the spelling that it's added in. A song can't be
  edited, so a correction is a drop and an addition in one category.
- A revision may bring categories in or leave them out. Leaving one out removes only its own
  additions and drops, so a song that was moving to it is then just dropped. A category that's
  brought in, but left unchanged, isn't sent.
- Each category's part has to fit by itself, and a refusal names the category. While one no longer
  fits, or its category is retired, none of the proposal can be approved. While all its categories
  are retired, it can only be returned or withdrawn.
- A new category can't have another's song, and a proposal that adds a song to two categories can't
  be sent. One that adds a song which another category would still have can be sent, but not
  approved, even with a waiver. The refusal, the editor and the review name the song and its
  category. Once its drop is approved or that category is retired, the proposal needs no revising,
  and the song can leave one and join the other at the same midnight.
- A waiting proposal needs a fresh projection when one of its own categories has a change approved,
  gets new slots or comes back, and one request redraws them all. Until then a director's review has
  no sizes or charts, and says why, while a scheduler's has up-to-date ones. Nobody's has them if the
  change no longer fits. A projection that was drawn before midnight can't be approved after it.
- A list of changes shows a proposal once, with its categories and its worst verdict, and it's among
  the open changes of each of them. A list holds up to 1,000 changes, of which 100 may be open, with
  5,000 songs between them, and a proposal counts once for each of its categories. A link leads to
  the rest, and a search covers the list that's shown. A proposal's history goes by 200 lines.

### Unsent work
- An unsent change, category or choice of slots is kept on that device until it's saved or discarded,
  or the person signs out. If another device revises a proposal meanwhile, what either has entered
  stands, so a category that one left out stays with just what the other has since entered there. If
  that passes a category's limit of 500, the page says that the earliest are left out. If both
  rewrote the reason, Send first asks which to keep.
- While the title or the artist of a song to add has something that shows, Send sends nothing, keeps
  everything, and says to add the song or clear the fields. What's typed there stays when another
  category is chosen or left out, and Add puts it in the one that's chosen then. Nothing can be
  entered while a change is being sent.

### What an earlier release let in
- A song that's in two categories plays on in both, and holds up no other change. Songs marks it
  until its drop from one is approved. While another category would still have it, it can't be added
  again, even to correct it, and a retired category that has it can't come back. A waiting proposal
  that adds a song to two categories can't be approved.
- If a category has a song twice or more, its next proposal has to leave one at most. If that drops
  them all and adds the song again, it takes the first one's place.
- People or categories whose names are the same, or now count as the same, keep them in any spelling.
  A person who gives such a name up can't go back to it, even if they had it first. A category can't
  go back to it, or come back from retirement, while the other has it.
- A name or a song that has U+202D or U+202E stays, even in a waiting proposal. Such a song can be
  dropped, but to move it, it has to be typed again.
