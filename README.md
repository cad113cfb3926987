# How Was Last Night

Households near a mine rate every night from peaceful to sleepless. The community liaison logs the wind and which activities ran. Within each wind direction, the app compares nights with and without an activity, and shows everyone which combinations go with the worst sleep, with a dot for each night behind a finding. A table sums those comparisons up as one figure for each activity.

Wind carries the noise to one side of the mine, so a coordinator can put households in up to ten areas, and each area gets averages and findings of its own. A household can also see findings from its own ratings alone, keep private notes, download its diary and ask for a morning reminder. NOTES.md has the rules.

## Starting it

    ADMIN_EMAIL=you@example.com ADMIN_PASSWORD=… stet run --watch    # serves http://127.0.0.1:8081
    stet prove --thorough && stet test --thorough --scripts          # all of the checks

Those settings add the coordinator. A coordinator could work out a household's ratings, so that mustn't be the liaison or anyone from the mine. Sign in, invite a liaison and the households under People, and add the mine's activities. Set up any areas early, also under People, since a placing never counts for a night that's over. With no mail settings, `stet run` prints each invitation. Real findings take a few weeks of nights, so /example shows some from made-up ones. The tests and `--watch` need Node 22.15 or later.

## What's proved, and what's only tested

| Rule | Proved | Only tested |
|-|-|-|
| The liaison can't alter a rating | No mutation changes an entry, unless it's made by that household, as a resident, while the night is open. No code uses the library's ways to act as someone else, or to set their address or password for them | |
| A rating is saved as it was given | A resident's rating of an open night is accepted, saved as it was sent, and read back the same. A note leaves the rating alone, and clearing removes the entry. Only rating a night and writing its note can make an entry | That each button sends its own rating, that a note or a clearing is accepted, and that a rating lasts through a crash |
| A night's average counts everyone who rated | It's the mean of every rating of that night, to the nearest tenth. It's given exactly when the night closed at least five minutes ago and three or more households rated it | That a last-moment rating isn't seen to move it |
| An area's average counts just its own households | It's the mean of that night's ratings from the households whose last placing before the night ended was in that area. It's given exactly when the night closed at least five minutes ago, three of them rated it, and it isn't the one that NOTES.md says is withheld. A night's screen and an area's findings are sent those averages | The spreadsheet's columns, and that the page shows a withheld average as it does any other that's missing |
| No average singles out one or two households | Each is of at least three. Whichever of a night's area averages are subtracted from the neighbourhood's, the households that are left are none, or at least three | |
| A night's averages never change | No mutation changes who rated a closed night, what they said or which area they were in for it. So each of its averages is the same, or still missing, at any later time. No area is removed | That they last through a restart, and that a store from before areas opens as it was |
| Only a coordinator changes areas | No mutation adds or renames an area, or places a household, unless a coordinator makes it. A placing is never changed, erased or backdated, and is in an area that exists. There are at most ten | That a valid change is accepted, the rules for names, that only a resident is placed, and the counts and warnings in People |
| An area's line is a real pattern | Every area has a line. A pattern that it gives is a clear one of worse sleep in the period's nights, with that area's averages as the scores, and has that gap and those numbers of nights | That it's the first in the area's findings, that none is missed, and that ten areas and five years are worked out in time |
| Residents can't see one another's entries or areas | Only three functions can look inside an entry: one for users' own, one for the neighbourhood's average and one for the areas'. For each query and mutation that src/privacy.stet lists, the reply or refusal is the same whatever other households have entered, and wherever they're placed, so long as the averages are the same | The calls for signing in, managing people and following changes, and that no other call is left out. Scenes are played with and without a secret, and outsiders' replies are compared |
| A night without a rating is never counted as peaceful, and an activity is compared only within one wind | In the findings that the server sends, for the neighbourhood, an area or a household, each side of a comparison has exactly the period's rated nights in that wind on which the activity ran, or is recorded as not running. Its average is their mean. Each wind's average, and each mix of what ran together, comes from just its own rated nights | How the page draws them, and what the spreadsheets' cells say |
| The findings use the right nights | They have every night that closed at least five minutes ago and has a log or a score, once, with its newest log. A period has those that got there in the last 30, 90 or 365 days. Each is counted, or said to be left out | |
| A verdict takes three nights a side | That, and that its gap is the difference between the two averages. The comparisons and the mixes are in the order that NOTES.md gives | |
| An activity's figure rests on just the nights that its row counts | Each activity in "Wind by wind" has one row, and no other has any. Its figure and its counts, including that of late logs, come from the same nights: those behind its comparisons in the winds with three a side. With no such wind it has no figure. The figure is the mean of those winds' gaps, weighted by the nights that it ran, to the nearest tenth, and is "about the same" just if that's under half a point. It's never further to the worse or the better than it is in some one wind. The rows are in the order that NOTES.md gives | How the page shows the table, that it follows the period and whose ratings are chosen, and that it fits on a phone |
| "Clear pattern" and the warning about activities that run together belong to their finding | Each is sent just as it was worked out from its wind's rated nights. A clear pattern has three nights on each side that stand out from the other. The warning names every other activity that's judged to come and go with its own, and no more | The Mann-Whitney sum, which is compared with the textbook's, that allowing for ties never unclears a pattern, and the judging of four nights in five |
| A night that was logged late is marked | Each night behind a finding is sent with a mark exactly when its first log came after it closed, or its wind or answers differ from those that counted then. The total is the number of counted nights with that mark | Each comparison's count, how the page shows the marks, and the spreadsheet's column |
| The log can't be quietly rewritten | No mutation changes or erases a version, slips one in before another, or removes an activity. Only the liaison or a coordinator adds a version, under their own name, for a night that's over, and with a reason if it corrects a closed night. Once a change is saved, the wind, answers, remarks and reason that count are the ones that were sent, and "Not known" isn't saved as "Didn't run" | That a valid log is accepted, what the form starts with, the list of gaps, and how the history is shown |
| The log can't sway a rating | For the calls that src/privacy.stet lists, a resident's reply is the same whatever the log says of a night that hasn't closed | The other calls, by a scene with and without the log |
| A long list of activities can't stall the findings | No change takes the list past 100 | That five years of 100 activities are worked out in time, and that two names which read the same are refused |
| Names and reminders | Only a coordinator sets someone else's name, and only a household switches its reminders | Who is reminded, and when, including after an outage |

The proofs take Stet's store and sign-in on trust, and cover only calls that return. They say nothing of how long a reply takes, or of mail. The rules about changes are also checked on every save, but don't cover rows that are already in a backup. Signing in, managing people and all of the page are only tested.

The averages are outside the proof of privacy, and one can reveal a rating when few households rate or all agree. That goes for an area's as for the neighbourhood's. Area averages can also show whether a household rated: if an area of three has one, all three did.

The server's clock is trusted. Nights close by it, so setting it back would reopen one. And if saving a last-moment rating stalled for over five minutes, that night's average could be seen to move.

Whoever runs the server can read its files, and its log shows which account rated and when, so that shouldn't be the mine. A coordinator is trusted too: they can disable a household or another coordinator, they choose who shares an area, and by inviting households that don't exist they could sway an average or work out a real rating from it.

## The code
- share/ has the calendar, the scale, the areas' averages and the comparisons, as plain functions. Start at share/comparison.stet. The page works out each activity's figure with share/figure.stet, from the findings that it's sent, so that table needs nothing more from the server.
- src/ is the server. state.stet has the saved data, change_rules.stet the rules that every change follows, and access.stet who may see and do what. privacy.stet proves that replies give nothing else away.
- site/ is the page. It uses Stet's look, data tables, tabs, menus, dialog, toasts, tooltips and icons. The dot plots and the wind rose are drawn by hand, since there's no part for charts. The month is a grid of links and not a data table, since its cells aren't rows to sort or filter. Nor is a comparison's list of nights, which is a plain list of links that has to fit in a card on a phone, with no header or pages. The areas are plain lists too, since there are at most ten, in a fixed order.
- src/before_areas/ is a small store that the last version without areas saved, which a test opens.
- proofs/ has the proofs that took a long search. Commit what `stet prove` adds to it.
- After changing a saved type, run `stet accept`, and commit what it writes.

## Putting it online
Stet's pages are experimental, and `stet doc KNOWN.pages` lists their known bugs.

For a hosting service, run `stet release --verify --target x86_64-linux-gnu` and then `stet deploy docker`, which adds a Dockerfile and out/backup. Ship everything in out/, and give it these settings. `stet doc DEPLOY BACKUPS` has the rest.
- HOST=0.0.0.0 serves other machines, and PORT is 8080 by default. HOSTS lists the names that people call it by, separated by commas, such as notes.example.com or a router's nas.lan or nas.fritz.box. The server refuses any other, apart from an address or a local name such as localhost.
- STET_BEHIND_PROXY=https says that a proxy in front of it handles TLS. With no proxy, as on a local network, set it to `none`. Passwords and cookies then travel unencrypted.
- DATA is the folder that it saves in, which has to be on a disk that lasts. After the first start, set DATA_THERE=1, so that it won't start empty if that disk is missing. Back it up with `out/backup --from FOLDER --to NEW_FOLDER`, and never with cp.
- ADMIN_EMAIL and ADMIN_PASSWORD add a coordinator, who could work out a household's ratings, and so mustn't be the liaison or anyone from the mine. Use an address that's yours, since its mail can reset the password. If no coordinator can sign in, a new address adds another.
- SMTP is the mail relay's HOST:PORT, and SMTP_LOGIN is user:password@HOST if it needs a login. MAIL_FROM is the sender's address, and SITE_URL is where a mail's links lead.
