# Notes

## Open questions
None.

## Rules that always hold
Who may do what:

| | Resident | Liaison | Coordinator |
|-|-|-|-|
| Rate nights, and read their own entries | yes | no | no |
| Read or change another household's entries | no | no | no |
| See the findings, and closed nights' averages and logs, for the neighbourhood and any area | yes | yes | yes |
| Keep the log and the list of activities | no | yes | yes |
| Invite people, give roles and disable accounts | no | no | yes |
| Add and rename areas, place households, and see another household's area | no | no | yes |

Someone who hasn't been invited sees none of it. A household is one account, so people who live
together share a sign-in. A liaison may work for the mine, so they see no more of the ratings than a
neighbour does.

Two things are trusted:
- The coordinator. By inviting two households that don't exist, and disabling all the real ones but
  one, they could work out that one's ratings. Putting the three in an area would do it too. So the
  role mustn't go to the liaison, or to anyone from the mine, and the page warns of that wherever
  it's given.
- The server's clock, which says when a night closes.

Ratings:
1. Only a household can give, change or take back its rating. The liaison can't, and nor can the
   coordinator.
2. A household has at most one rating for a night.
3. A night can be rated from the next morning, for three days. Then it's closed, and its ratings
   never change.
4. Nobody else is shown a household's rating or its note. All that others learn is a night's
   averages, for the neighbourhood and for each area. They come five minutes after the night has
   closed, and each takes at least three households. The wait lets a last-moment rating be saved
   first, so that nobody sees it move an average. An average can still reveal a rating, when few
   households rate or all agree, and the welcome and rating screens say so.

The log:

5. Only the liaison or the coordinator writes the log, under their own name, and only for a night
   that's over.
6. Nothing in the log is erased. A correction is added beside what it corrects, and needs a reason
   once the night has closed. The newest version is the one that counts. A log that's said to be
   saved has everything that was entered for it, unless the liaison was told otherwise. So a reason
   with no other change is refused.
7. Residents don't see a night's log while they can still rate it, so it can't sway them.
8. An activity is never renamed or deleted, so an old log keeps its meaning.

Findings:

9. A night without a rating is never counted as peaceful, or as anything else. Nor is a household
   that didn't rate a night.
10. An activity is compared only across nights with the same wind direction. So its one figure for
    a period is an average of its gaps within each wind, and never pools the winds' nights.
11. A night on which an activity wasn't recorded counts neither with it nor without it. Whatever
    the cause, a comparison says how many of its wind's counted nights don't record its activity,
    and a row says how many don't in all the winds, even those with no verdict or no comparison.
12. Every comparison says how many nights are on each side, and gives no verdict on fewer than three
    a side. An activity's figure rests on just its comparisons that have a verdict, and its row's
    nights with and without are exactly theirs.
13. A closed night is "logged late" if it had no log when it closed, or if the wind or answers that
    count now differ from those that counted then. It still counts. Every such night behind a
    finding is marked, and no other is.

Areas:

14. There are at most ten, and none is ever deleted. A household is in one or none.
15. A placing counts from the first night that isn't over yet, and never for an earlier one.
16. An area's average is the mean of the night's ratings from the households that were in it for
    that night. An area's findings use only those averages, and never the neighbourhood's.
17. No average of a night, alone or subtracted from the others, is that of just one or two
    households. So if just one or two rated the night and are in no area with three ratings, one
    area's average is withheld: the one with the most ratings, or of those, the one added last.
18. A withheld average looks the same to everyone as one with too few ratings. The page gives both
    reasons, and never says which applies.
19. Once a night's averages have come, none appears, vanishes or changes, whatever is done to areas
    or accounts.

The page:

20. Every figure on show belongs to the ratings and period that the page names. Until a new choice's
    figures come, Findings has none, and says that they're being fetched or couldn't be.

## Other rules
- A night is named for its evening. It becomes "last night" at 4 am Australian Eastern Standard
  Time, which is between 2 and 5 am in every state, so there's no time zone to set.
- From 9 pm until 4 am Australian Eastern Standard Time, a household's first screen asks about last
  night by name, and says that tonight can be rated in the morning. Replacing any rating there with
  a different one then asks first, even one that's still being saved. A night's own screen doesn't.
  Those hours begin when either the server's clock or the device's says so, and last until the page
  has the new night.
- The wind is one of eight directions that it blew from, or calm.
- The scale is 1 Peaceful, 2 Noticeable, 3 Restless, 4 Broken and 5 Sleepless. Each night counts
  once in a finding, however many households rated it. Averages are rounded to a tenth.
- Two averages that are under half a point apart are "about the same".
- A "clear pattern" passes the Mann-Whitney test at 2.5 standard deviations, with the usual
  correction for ties and none for continuity. Three of the worse side's nights must also be worse
  than the other side's best, and three of the better side's better than the other's worst. Any
  other "could be chance".
- Within a wind, activities that go with worse sleep are listed first, and those with too few nights
  last. Otherwise clear patterns come first, and then those with the worst sleep.
- "Activity by activity" has a row for each activity in "Wind by wind", and is left out if there's
  none. It's worked out from those comparisons alone, so it shows nothing more of anyone's entries.
- A row's figure is the mean of the gaps between the averages that its comparisons show, including
  any that are "about the same". Each counts once for each of its nights with the activity. The
  figure is rounded to a tenth, with halves away from zero, before it's judged or put in order.
- A row says "Too few nights", and gives no nights with or without, unless some one wind has three
  of each. It never has dots, the "Clear pattern" badge or another activity's name.
- Whatever its figure, a row gives each wind in which its activity has a clear pattern of worse
  sleep, with that wind's gap, in the order of "What goes with the worst sleep".
- If any rated nights were left out as not logged, their number is beside the table.
- The rows go: worse, largest first; about the same; better, smallest first; too few nights. Ties
  are in the order of the list of activities, and all that are about the same are tied. More than 25
  rows come in pages.
- In the table of what ran together, the worst sleep comes first, but a mix with fewer than three
  nights goes last. No two rows read the same. So a name is in quotation marks if it has a "+", or
  could otherwise be taken for the row's own words or punctuation, as "Nothing on the list" could.
- A row of a plot has room for 35 dots with much the same score, and more are drawn on top of those.
  The count beside it has them all.
- Each comparison opens a list of its nights, those with the activity first, and oldest first on
  each side. A row has the side, the date, the score and any "Logged late" mark, and links to the
  night. The example's made-up nights have no links.
- A comparison names another activity if the two ran and rested together on four nights in five.
- A household's own findings need no other household's ratings, but wait for a night as long as the
  neighbourhood's do.
- A period, such as the last 30 nights, counts back from the newest night that closed at least five
  minutes ago. A quarter is 90 nights, and a year 365.
- Clearing a rating removes its note too. A disabled household's ratings stay in the findings.
- A new log starts with every activity as "Didn't run". An activity that's added later is "Not
  known" on the nights already logged. The liaison is shown the gaps in the last 30 nights.
- The list holds up to 100 activities, including retired ones. Names that differ only in case,
  spacing or invisible characters count as the same.
- The log only asks about a retired activity on a night that already records it. To log it for
  another, bring it back first. If one is retired after it has been answered in an open form, the
  form says that it's left out, and keeps the rest. As after anyone else's change, the next Save is
  stopped once, so that it can be checked. If the activity is brought back, so is its answer.
- At 4 am the liaison's form moves on to the new night, unless it has unsaved changes. Then it stays
  on its own night until it's saved or discarded.
- An unsaved log stays on its device, for its own account and night, until it's saved or discarded
  or has gone unopened for six months. That includes through a sign-out. It comes back whole, on the
  first screen or the night's own. If it can't, as when an activity that it answers was retired
  meanwhile, none of it does, and the form lists what was entered. The first screen links to any
  other night that has one.
- Any past night can be logged. A version that's written after the night closed is marked as such.
- Each comparison, and each activity's row, says how many of its nights were logged late, if any,
  and "What these findings rest on" gives that number for all the nights counted. The
  neighbourhood's spreadsheet has "Yes" under "Logged late" for each, even one that's left out as
  unrated. A night that still has no log isn't marked. One that a correction took out of a
  comparison isn't in that comparison's number.
- Areas are listed in the order they were added. Their names follow the rules for activities' names,
  but can be changed, even just in case or spacing. A new name shows for past nights too.
- People shows each area's active households, which are the residents who have accepted their
  invitation and aren't disabled, and warns if there are fewer than three. Once there's an area, it
  also says how many have none, even if that's 0. If it's one or two, it warns that this can cost
  the largest area its averages.
- Only a resident can be placed. A household that's disabled or given another role keeps its
  placing, which shows again if it's made a resident again. Inviting someone again sets their area
  to the one on the form, or to none, as it does their name and role.
- A household is told the area that it's in from tonight, on its first screen and its account's.
  Once there's an area, every household's rating screens say that a rating also goes into the
  average of any area that it was in for that night, since an open night may be from before a move.
- In an area's findings, a logged night with no average is under "Left out: no average". A night
  with neither a log nor an average for that area isn't counted anywhere.
- The neighbourhood's findings have a line for each area, which gives the first finding under its
  "What goes with the worst sleep" for the same period, if that's a clear pattern.
- Once there's an area, the neighbourhood's "Nothing stands out so far" says that it speaks of the
  neighbourhood as a whole. An area's and a household's don't.
- The neighbourhood's spreadsheet has a column for each area, after its own average.
- A reminder is off until a household asks for it. It's sent at 10 am Australian Eastern Standard
  Time, if last night is still unrated. One that an outage holds up until the next night is over
  isn't sent.
- A sign-in lasts for a year, or until it has gone unused for 30 days.
