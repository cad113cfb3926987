# Notes

## Open questions
None.

## Rules that always hold

### Who may do what

| | Resident | Liaison | Coordinator |
|-|-|-|-|
| Rate nights, and read their own entries | yes | no | no |
| Read or change another household's entries | no | no | no |
| See the findings, and closed nights' averages and logs, for the neighbourhood and any area | yes | yes | yes |
| Keep the log and the list of activities | no | yes | yes |
| Invite people, give roles and disable accounts | no | no | yes |
| Add and rename areas, place households, and see another household's area | no | no | yes |

Someone who hasn't been invited sees none of it. A household is one account. A liaison may work for
the mine, so they see no more of the ratings than a neighbour does. A coordinator could work out a
household's ratings, so that role mustn't go to the liaison or to anyone from the mine, and the page
warns of that wherever it's given.

### Ratings and averages
1. A household has at most one rating for a night, and nobody else can give it, change it or take it
   back.
2. A night can be rated from the next morning, for three days by the server's clock. Then it's
   closed, and its ratings never change.
3. Nobody else is shown a household's rating or its note. All that others learn is a night's
   averages, for the neighbourhood and for each area. An average can still reveal a rating, and the
   welcome and rating screens say so.
4. A night's averages come five minutes after it has closed, so that nobody sees a last-moment
   rating move one. From then on none appears, vanishes or changes, whatever is done to areas or
   accounts.
5. No average of a night, alone or subtracted from the others, is that of just one or two
   households. So each takes at least three. And if just one or two rated the night and are in no
   area with three ratings, one area's average is withheld: the one with the most ratings, or of
   those, the one added last.
6. A withheld average looks the same to everyone as one with too few ratings. The page gives both
   reasons, and never says which applies.

### The log
7. A log is written under its writer's own name, and only for a night that's over.
8. Nothing in the log is erased. A correction is added beside what it corrects, and needs a reason
   once the night has closed. The newest version is the one that counts.
9. A log that's said to be saved has everything that was entered for it, unless the liaison was told
   otherwise. So a reason with no other change is refused.
10. Residents don't see a night's log while they can still rate it, so it can't sway them.
11. An activity is never renamed or deleted, so an old log keeps its meaning.
12. Any past night can be logged, and a version that's written after it closed is marked as such.
    The night is "logged late" if it has a log now and had none when it closed, or if the wind or
    answers that count now differ from those that counted then. It still counts. Every such night
    behind a finding is marked, and no other is. Each comparison and each activity's row says how
    many of the nights that it now rests on are late, if any, and "What these findings rest on"
    gives that number for all the nights counted. The neighbourhood's spreadsheet has "Yes" under
    "Logged late" for each, even one that's left out as unrated.

### Findings
13. A night without a rating is never counted as peaceful, or as anything else. Nor is a household
    that didn't rate a night.
14. An activity is compared only across nights with the same wind direction. Every comparison says
    how many nights are on each side, and gives no verdict on fewer than three a side.
15. An activity's figure never pools the winds' nights. It's the mean of the gaps between the
    averages in its comparisons that have a verdict, including any that are "about the same", and
    each counts once for each of its nights with the activity. It's rounded to a tenth, with halves
    away from zero, before it's judged or put in order. The row's nights with and without are
    exactly those comparisons'. If there are none, it says "Too few nights", and gives neither.
16. A night on which an activity wasn't recorded counts neither with it nor without it. Whatever the
    cause, a comparison says how many of its wind's counted nights don't record its activity, and a
    row says how many don't in all the winds, even those with no verdict or no comparison.
17. Every figure on show belongs to the ratings and period that the page names. Until a new choice's
    figures come, Findings has none, and says that they're being fetched or couldn't be.

### Areas
18. There are at most ten, and none is ever deleted. A household is in one or none.
19. A placing counts from the first night that isn't over yet, and never for an earlier one.
20. An area's average is the mean of the night's ratings from the households that were in it for
    that night. An area's findings use only those averages, and never the neighbourhood's.

## Other rules
Times are Australian Eastern Standard Time.

### Rating a night
- A night is named for its evening. It becomes "last night" at 4 am, which is between 2 and 5 am in
  every state, so there's no time zone to set.
- The scale is 1 Peaceful, 2 Noticeable, 3 Restless, 4 Broken and 5 Sleepless.
- From 9 pm until 4 am, a household's first screen asks about last night by name, and says that
  tonight can be rated in the morning. Replacing any rating there with a different one then asks
  first, even one that's still being saved. A night's own screen doesn't. Those hours begin when
  either the server's clock or the device's says so, and last until the page has the new night.
- Clearing a rating removes its note too.

### Keeping the log
- The wind is one of eight directions that it blew from, or calm.
- A new log starts with every activity as "Didn't run". An activity that's added later is "Not
  known" on the nights already logged.
- The liaison is shown the gaps in the last 30 nights.
- The log only asks about a retired activity on a night that already records it. To log it for
  another, bring it back first. If one is retired after it has been answered in an open form, the
  form says that it's left out, and keeps the rest. As after anyone else's change, the next Save is
  stopped once, so that it can be checked. If the activity is brought back, so is its answer.
- An unsaved log stays on its device, for its own account and night, until it's saved or discarded
  or has gone unopened for six months. That includes through a sign-out, and past 4 am, when an open
  form only moves on to the new night once it has no unsaved changes. It comes back whole, on the
  first screen or the night's own. If it can't, as when an activity that it answers was retired
  meanwhile, none of it does, and the form lists what was entered. The first screen links to any
  other night that has one, oldest first.

### Names
- Two activities, or two areas, can't have names that differ only in case, spacing or invisible
  characters. A name has up to 40 characters.
- Retired activities count towards the limit of 100.
- Areas are listed in the order they were added. An area's name can be changed, even just in case or
  spacing, and the new name shows for past nights too.

### Which nights count
- Each night counts once in a finding, however many households rated it. A disabled household's
  ratings stay in the findings.
- A household's own findings need no other household's ratings, but wait for a night as long as the
  neighbourhood's do.
- A period is the last 30, 90 or 365 nights, counting back from the newest that closed at least five
  minutes ago.
- In an area's findings, a logged night with no average is under "Left out: no average". A night
  with neither a log nor an average for that area isn't counted anywhere.

### Comparisons
- A side's average is rounded to a tenth, as a night's is.
- Two averages that are under half a point apart are "about the same".
- A "clear pattern" passes the Mann-Whitney test at 2.5 standard deviations, with the usual
  correction for ties and none for continuity. Three of the worse side's nights must also be worse
  than the other side's best, and three of the better side's better than the other's worst. Any
  other "could be chance".
- Within a wind, activities that go with worse sleep are listed first, and those with too few nights
  last. Otherwise clear patterns come first, and then those with the worst sleep. "What goes with
  the worst sleep" has that order too. Ties go by wind, clockwise from north with calm last, and
  then by name.
- A row of a plot has room for 35 dots with much the same score, and more are drawn on top of those.
  The count beside it has them all.
- Each comparison opens a list of its nights, those with the activity first, and oldest first on
  each side. Each has its side, its date, its score and any "Logged late" mark, and links to the
  night. The example's made-up nights have no links.
- In "What ran together", the worst sleep comes first, but a mix with fewer than three nights goes
  last. No two rows read the same. So a name is in quotation marks if it has a "+", or could
  otherwise be taken for the row's own words or punctuation, as "Nothing on the list" could.

### "Activity by activity"
- The table has a row for each activity in "Wind by wind", and is left out if there's none. If any
  rated nights were left out as not logged, their number is beside it.
- Whatever its figure, a row gives each wind in which its activity has a clear pattern of worse
  sleep, with that wind's gap, in the order of "What goes with the worst sleep". It never has dots,
  the "Clear pattern" badge or another activity's name.
- The rows go: worse, largest first; about the same; better, smallest first; too few nights. Ties
  are in the order of the list of activities, and all that are about the same are tied. More than 25
  rows come in pages.

### Areas on the screens
- People shows each area's active households, which are the residents who have accepted their
  invitation and aren't disabled, and warns if there are fewer than three. Once there's an area, it
  also says how many have none, even if that's 0. If it's one or two, it warns that this can cost
  the largest area its averages.
- Only a resident can be placed. A household that's disabled or given another role keeps its
  placing, which shows again if it's made a resident again. Inviting someone again sets their area
  to the one on the form, or to none, as it does their name and role.
- A household is told the area that it's in from tonight, on its first screen and its account's.
  Once there's an area, every household's rating screens say that a rating also goes into the
  average of any area that it was in for that night, since an open night may be from before a move.
- Once there's an area, the neighbourhood's findings have a line for each, which gives the first
  finding under its "What goes with the worst sleep" for the same period, if that's a clear pattern.
  Their "Nothing stands out so far" then says that it speaks of the neighbourhood as a whole, and an
  area's and a household's don't.
- The neighbourhood's spreadsheet has a column for each area, after its own average.

### Reminders and signing in
- A reminder is off until a household asks for it. It's sent at 10 am, if last night is still
  unrated. One that an outage holds up until the next night is over isn't sent.
- A sign-in lasts for a year, or until it has gone unused for 30 days.
