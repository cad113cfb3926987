# How Was Last Night

Households near a mine rate every night from peaceful to sleepless. The community liaison logs the wind and which activities ran. Within each wind direction, the app compares nights with and without an activity, and shows everyone which combinations go with the worst sleep, with a dot for each night behind a finding. A table sums those comparisons up as one figure for each activity, with any wind in which it has a clear pattern of worse sleep.

Wind carries the noise to one side of the mine, so a coordinator can put households in up to ten areas, and each area gets averages and findings of its own. A household can also see findings from its own ratings alone, keep private notes, download its diary and ask for a morning reminder. NOTES.md has the rules.

## Starting it

    ADMIN_EMAIL=you@example.com ADMIN_PASSWORD=… stet run --watch    # serves http://127.0.0.1:8081
    stet prove --thorough && stet test --thorough --scripts          # all of the checks

Those settings add the coordinator. A coordinator could work out a household's ratings, so that mustn't be the liaison or anyone from the mine. Sign in, invite a liaison and the households under People, and add the mine's activities. Set up any areas early, also under People, since a placing never counts for a night that's over. With no mail settings, `stet run` prints each invitation. Real findings take a few weeks of nights, so /example shows some from made-up ones. The tests and `--watch` need Node 22.15 or later.

## What's proved, and what's only tested

The proofs are about what the server saves and sends, and the sums behind the findings. Signing in, managing people and all that the page shows are only tested. NOTES.md gives each rule in full.

| Rule | Proved | Only tested |
|-|-|-|
| The liaison can't alter a rating | Only a household can change its own rating or note, and only while the night is open. No code uses the library's ways to act as someone else, or to set their address or password for them | |
| A rating is saved as it was given | A resident's rating of an open night is accepted, saved as it was sent, and read back the same. A note leaves the rating alone, and clearing removes both. Nothing else fills in a rating | That the right nights are offered, that each button sends its own rating, that a note or a clearing is accepted, that a rating lasts through a crash, and that from 9 pm until 4 am the first screen names the night and asks before replacing a rating |
| A night's average counts everyone who rated | It's the mean of every rating of that night, to the nearest tenth. It's given exactly when the night closed at least five minutes ago and three or more households rated it | That a last-moment rating isn't seen to move it |
| An area's average counts just its own households | It's the mean of the ratings from the households that were in the area when the night ended. It's given exactly when the night closed at least five minutes ago, three or more of them rated it, and it isn't withheld for privacy (rule 5 in NOTES.md). A night's screen and an area's findings are sent those averages | The spreadsheet's columns, and that a withheld average looks like any other that's missing |
| No average is of just one or two households | Each is of at least three. Subtracting any of a night's area averages from the neighbourhood's never leaves just one or two | |
| A night's averages never change | Once a night has closed, nothing changes who rated it, what they said or which area they were in. So from five minutes later, none of its averages appears, vanishes or moves | That they last through a restart, and that data saved before there were areas opens as it was |
| Only a coordinator changes areas | Nobody else can add or rename an area, or put a household in one. A household's past areas are never changed, and a move is never backdated. There are at most ten areas, and none is removed | That a valid change is accepted, the rules for names, that only a resident is put in an area, and the counts and warnings in People |
| Residents can't see one another's ratings, notes or areas | What someone is sent, or refused, is the same whatever other households have entered and wherever they're placed, so long as the averages are the same. That's for the requests that src/privacy.stet lists | The requests for signing in, managing people (which include the list of who's in each area) and live updates, and that no other is left out |
| Residents can't see a night's log while they can rate it | For the same requests, what a resident is sent doesn't depend on the log of a night that hasn't closed | The other requests |
| A night without a rating is never counted as peaceful, and an activity is compared only within one wind | One side of a comparison has exactly the period's rated nights in that wind on which the activity ran, and the other those on which it's logged as not running. Each side's average is their mean. Each wind's average, and each row of "What ran together", comes from just its own rated nights. That holds for the neighbourhood, an area and a household | What the spreadsheets' cells say |
| The findings use the right nights | They have every night that closed at least five minutes ago and has a log or a score, once, with its newest log. A period goes back 30, 90 or 365 nights from the latest that closed that long ago. Each night is counted, or said to be left out | |
| A verdict takes three nights a side | A comparison gives a verdict exactly when it has three or more nights with the activity and three or more without. Its gap is the difference between the two averages shown. The comparisons, and the rows of "What ran together", are in the order that NOTES.md gives | |
| An activity's figure rests on just the nights that its row counts | Each activity in "Wind by wind" has one row, and there are no others. Its figure and its nights with, without and logged late come from the same nights: those in the winds with three a side. With no such wind it has no figure. The figure is the mean of those winds' gaps, weighted by the nights that it ran, and rounded to a tenth. Under half a point is "about the same". It's never worse than in its worst wind, or better than in its best. The rows are in the order that NOTES.md gives | That the table follows the period and whose ratings are chosen, and that it fits on a phone |
| A row hides no clear pattern | The winds that are picked out for a row are exactly those in which its activity has a clear pattern of worse sleep, whatever its figure | Their order, and that the row shows them |
| A night that doesn't record an activity is owned up to | Each of a wind's counted nights is on one side of a comparison, or in its number of nights that don't record the activity. A row's number is that of all such nights in every wind, even a wind with no comparison | That the page shows those numbers, and that of the rated nights that aren't logged |
| Findings shows only the figures of the choice that it names | | All of it, on good, slow and dead connections |
| A half-filled log comes back whole, or not at all | | All of it, including that it goes to no other night or account |
| "Clear pattern", and the warning that activities run together, come from the finding's own nights | Both are worked out from just that wind's rated nights. One or two odd nights can't make a clear pattern, since three on each side have to stand out | The statistical test (Mann-Whitney) that decides whether a pattern is clear, here and in "Area by area". The judging of whether two activities run together |
| An area's line in "Area by area" comes from its own averages | Every area has a line. If it gives a pattern of worse sleep, the gap and the numbers of nights are those of that area's averages in the period | That it's the first in the area's findings, that none is missed, and that ten areas and five years are worked out in time |
| A night that was logged late is marked | A night behind a finding is marked exactly when its first log came after it closed, or its wind or answers differ from those that counted then. The total is the number of counted nights with that mark | Each comparison's count, and the spreadsheet's column |
| The log can't be quietly rewritten | No version is changed, erased or slipped in before another, and no activity is removed. Only the liaison or a coordinator adds a version, under their own name, for a night that's over, and with a reason if it corrects a closed night. A save that changes the wind, an answer or the remarks records just what was sent, with its reason. A reason is never accepted without being recorded, and a save that changes nothing adds no version. "Not known" isn't saved as "Didn't run" | That a valid log is accepted, what the form starts with, and the list of nights still to log |
| There are at most 100 activities | No change takes the list past 100 | That five years of 100 activities are worked out in time, and that two names which read the same are refused |
| Nobody meddles with someone else's name or reminders | Only a coordinator sets someone else's name, and only a household switches its own reminders | Who is reminded, and when, including after an outage |

### What the proofs don't cover
- **An average can reveal a rating** when few households rate or all agree, in an area as in the neighbourhood. A household knows its own rating, so if just three rated, it can work out the other two's total. An average can also show who rated: if an area of three has one, all three did.
- **Nothing shows that the log is true or complete.** The liaison can take a night out of a comparison by never logging it, by saying "Not known" or by retiring the activity. The findings say how many nights that is, but not how bad they were, and an activity that no counted night records has no row. A night whose wind is corrected after it closes is marked as late in its new wind, and not in the one that it left.
- **Gaps and figures come from averages that are already rounded,** so one can be a tenth or so from what the raw ratings would give.
- **The server's clock is trusted.** Nights close by it, so setting it back would reopen one. And if saving a last-moment rating stalled for over five minutes, that night's average could be seen to move.
- **Whoever runs the server is trusted.** They can read its files, and its log shows which account rated and when, so that shouldn't be the mine.
- **A coordinator is trusted.** They can disable a household or another coordinator, and they choose who shares an area. By inviting households that don't exist, they could sway an average or work out a real rating from it.
- **Stet's store and sign-in are trusted.** The proofs cover only requests that finish, and say nothing of how long a reply takes, or of mail. The rules about changes are also checked on every save, but not against what's already in a backup.

## The code
- share/ has the calendar, the scale, the areas' averages and the comparisons, as plain functions. Start at share/comparison.stet. The page works out each activity's figure with share/figure.stet, from the findings that it's sent, so that table needs nothing more from the server.
- src/ is the server. state.stet has the saved data, change_rules.stet the rules that every change follows, and access.stet who may see and do what. privacy.stet proves that replies give nothing else away.
- site/ is the page. It uses Stet's look, data tables, tabs, menus, dialog, toasts, tooltips, icons and drafts. The liaison's first screen links to unsaved logs itself, since `drafts.UnsavedDrafts` doesn't say which night one is for. The dot plots and the wind rose are drawn by hand, since there's no part for charts. The month is a grid of links and not a data table, since its cells aren't rows to sort or filter. Nor is a comparison's list of nights, which is a plain list of links that has to fit in a card on a phone, with no header or pages. The areas are plain lists too, since there are at most ten, in a fixed order.
- src/before_areas/ is a small store that the last version without areas saved, which a test opens.
- proofs/ has the proofs that took a long search. Commit what `stet prove` adds to it.
- After changing a saved type, run `stet accept`, and commit what it writes.

## Putting it online
Stet's pages are experimental, and `stet doc KNOWN.pages` lists their known bugs.

For a hosting service, run `stet release --verify --target x86_64-linux-gnu` and then `stet deploy docker`, which adds a Dockerfile and out/backup. Ship everything in out/, and give it these settings. `stet doc DEPLOY BACKUPS` has the rest.
- HOST=0.0.0.0 serves other machines, and PORT is 8080 by default. HOSTS lists the names that people call it by, separated by commas, such as notes.example.com or a router's nas.lan or nas.fritz.box. The server refuses any other, apart from an address or a local name such as localhost.
- STET_BEHIND_PROXY=https says that a proxy in front of it handles TLS. With no proxy, as on a local network, set it to `none`. Passwords and cookies then travel unencrypted.
- DATA is the folder that it saves in, which has to be on a disk that lasts. After the first start, set DATA_THERE=1, so that it won't start empty if that disk is missing. Back it up with `out/backup --from FOLDER --to NEW_FOLDER`, and never with cp.
- ADMIN_EMAIL and ADMIN_PASSWORD add a coordinator, who could work out a household's ratings, and so mustn't be the liaison or anyone from the mine. Use an address that's yours, since its mail can reset the password. If no coordinator can sign in, a new address adds another.
- SMTP is the mail relay's HOST:PORT, and SMTP_LOGIN is user:password@HOST if it needs a login. MAIL_FROM is the sender's address, and SITE_URL is where a mail's links lead.
