# How Was Last Night

This web app helps the neighbours of a mine find out which of its activities cost them sleep. Each household rates every night from peaceful to sleepless, including the good ones. The community liaison logs the wind and which activities ran. Within each wind direction, the app compares nights with and without an activity, and shows everyone which combinations go with the worst sleep, and how many nights are behind each finding.

Wind carries the noise to one side of the mine, so a coordinator can put households in up to ten areas, and each area gets averages and findings of its own. A household can also see findings from its own ratings alone, keep private notes, download its diary and ask for a morning reminder. SPEC.md is the owner's brief, and NOTES.md has the rules in full.

## The four promises

1. **The liaison can't alter a household's rating.** It's proved that only a household can change its own rating or note, and only while the night is open, which is for three days. The compiler also checks that no code uses the library's ways to act as someone else, or to set their address or password. Signing in is only tested.
2. **Residents can't see one another's entries.** It's proved that what someone is sent, or refused, is the same whatever other households have entered and whichever areas they're in, so long as the nights' averages are the same. That covers the requests that src/privacy.stet lists. The requests for signing in, managing people and live updates are only tested, and so is the fact that there are no others. An average can still reveal a rating, as "Limits" explains.
3. **A night without a rating is never counted as peaceful.** It's proved that nothing fills in a rating, that an average is the mean of just the ratings that were given, and that every night behind a finding was really rated.
4. **An activity is compared only across nights with the same wind.** It's proved that one side of a comparison has exactly the period's rated nights in that wind on which the activity ran, and the other has those on which it's logged as not running. That holds for the neighbourhood, for an area and for a household.

The proofs are about what the server saves and sends, and the sums behind the findings. All that the page shows is only tested.

## Trying it

Start the server from this folder. The two settings add the first coordinator, who invites everyone else. The server keeps its data in data/.

    ADMIN_EMAIL=coordinator@example.com ADMIN_PASSWORD=quiet-night-sleep stet run

1. Open http://127.0.0.1:8080, and sign in with that address and password.
2. Under Activities, press "Crushing" and "Train loading" to add them to the list.
3. Under People, invite Ann at ann@example.com as a resident, and then Lee at lee@example.com as a liaison. With no mail settings, the server prints each invitation in its terminal, with a link.
4. Open Ann's link, choose a password such as `a-long-dark-night`, and press "Set password". Press "Sign in with it", and sign in as ann@example.com.
5. The first screen asks how the night was. Press "Restless" under that question, and it says "Saved as Restless". That's the household's first rating.
6. Open Lee's link, and set a password and sign in as lee@example.com in the same way.
7. The first screen asks what ran. Choose W for the wind and "Ran" for Crushing, and press "Save log". The form then says "Logged". That's the liaison's first log.

Findings will still be empty. A night counts once it has closed, and the neighbourhood's average takes three households, so real findings take a few weeks. Meanwhile, http://127.0.0.1:8080/example shows some from made-up nights.

For real use, choose a password of your own. A coordinator could work out a household's ratings, so that mustn't be the liaison or anyone from the mine. Set up any areas early, under People, since putting a household in one never counts for a night that's over.

## What else is proved, and what's only tested

### Ratings and averages
- It's proved that a resident's rating of an open night is accepted, saved as it was sent, and read back the same. A note leaves the rating alone, and clearing removes both.
- It's proved that a night's average is the mean of all its ratings, to the nearest tenth. It's given exactly when the night closed at least five minutes ago and three or more households rated it.
- It's proved that an area's average is the mean of the ratings from the households that were in it when the night ended. It's given on the same terms, unless it's withheld for privacy (rule 5 in NOTES.md). A night's screen and an area's findings are sent those averages.
- It's proved that no average is of just one or two households, and that subtracting any of a night's area averages from the neighbourhood's never leaves just one or two.
- It's proved that once a night has closed, nothing changes who rated it, what they said or which area they were in. So from five minutes later, none of its averages appears, vanishes or moves.

Tests alone check that the right nights are offered, that a note or a clearing is accepted, and that ratings and averages last through a crash or a restart. They also check that a last-moment rating isn't seen to move an average, and that a withheld average looks like any other that's missing.

### The log
- It's proved that no version of a log is changed, erased or slipped in before another. No activity is removed, and no change takes the list past 100.
- It's proved that only the liaison or a coordinator adds a version, under their own name, for a night that's over, and with a reason if it corrects a closed night.
- It's proved that a save which changes the wind, an answer or the remarks records just what was sent, and that "Not known" isn't saved as "Didn't run". A reason is never accepted without being recorded, and a save that changes nothing adds no version.
- It's proved that what a resident is sent doesn't depend on the log of a night that hasn't closed. That's for the same requests as the second promise.

Tests alone check that a valid log is accepted, what the form starts with, and which nights are listed as still to log. They also check that a half-filled log comes back whole or not at all, and goes to no other night or account.

### The findings
- It's proved that the findings have every night of the period that closed at least five minutes ago and has a log or a score. Each comes once, with its newest log, and is either counted or said to be left out.
- It's proved that a comparison gives a verdict exactly when it has three or more nights on each side. Each side's average is the mean of its nights, and the gap is the difference between the two. Each wind's average, and each row of "What ran together", comes from just its own rated nights.
- It's proved that "Clear pattern", and the warning that two activities run together, are worked out from just that wind's rated nights. One or two odd nights can't make a clear pattern, since three on each side have to stand out.
- It's proved that each activity in "Wind by wind" has one row in "Activity by activity", and that there are no others. A row's figure and its nights with, without and logged late all come from the winds with three nights a side. The figure is worked out as rule 15 in NOTES.md says, and is never worse than in its worst wind, or better than in its best.
- It's proved that a row has exactly the winds in which its activity has a clear pattern of worse sleep, each with its own gap.
- It's proved that each counted night which doesn't record an activity is in its comparison's number of such nights, and in its row's, even if its wind has no comparison.
- It's proved that a night behind a finding is marked as logged late exactly when its first log came after it closed, or its wind or answers differ from those that counted then. The total is the number of counted nights with that mark.
- It's proved that the comparisons and the rows of both tables are in the order that NOTES.md gives.
- It's proved that every area has a line in "Area by area". If a line gives a pattern of worse sleep, its gap and its numbers of nights are those of that area's averages in the period.

Tests alone check the statistical test (Mann-Whitney) that decides whether a pattern is clear, and the judging of whether two activities run together. They check the order of a row's clear patterns, each comparison's count of late nights, and that an area's line is the first of its findings and misses none. They also check the spreadsheets, that Findings shows only the figures of the choice that it names, and that five years of 100 activities and ten areas are worked out in time.

### Areas and accounts
- It's proved that only a coordinator adds or renames an area, or puts a household in one. A household's past areas are never changed, and a move is never backdated. There are at most ten areas, and none is removed.
- It's proved that only a coordinator sets someone else's name, and that only a household switches its own reminders.

Tests alone check that a valid change to an area is accepted, that only a resident is put in one, and that two names which read the same are refused. They also check managing people, who is reminded and when, and that data and unsaved logs from earlier versions still open.

## Limits

### Privacy and trust
- **An average can reveal a rating** when few households rate or all agree, in an area as in the neighbourhood. A household knows its own rating, so if just three rated, it can work out the other two's total. An average can also show who rated: if an area of three has one, all three did.
- **A coordinator is trusted.** They can disable a household or another coordinator, and they choose who shares an area. By inviting households that don't exist, they could sway an average or work out a real rating from it.
- **Whoever runs the server is trusted.** They can read its files, and its log shows which account rated and when, so that shouldn't be the mine.
- **The server's clock is trusted.** Nights close by it, so setting it back would reopen one. And if saving a last-moment rating stalled for over five minutes, that night's average could be seen to move.
- **Stet's store and sign-in are trusted.** The proofs cover only requests that finish, and say nothing of how long a reply takes, or of mail. The rules about changes are also checked on every save, but not against what's already in a backup.

### Reading the findings
- **Nothing shows that the log is true or complete.** The liaison can take a night out of a comparison by never logging it, by saying "Not known" or by retiring the activity. The findings say how many nights that is, but not how bad they were, and an activity that no counted night records has no row. A night whose wind is corrected after it closes is marked as late in its new wind, and not in the one that it left.
- **A harmless activity can show a clear pattern with no warning.** The warning that two activities run together takes four nights in five, both of the nights with the activity and of those without. An area's line in "Area by area" never has the warning.
- **An area of one or two households can cost the largest area all its averages,** and People doesn't warn of that. In "Area by area", an area with no averages reads the same as a quiet one.
- **Gaps and figures come from averages that are already rounded,** so one can be a tenth or so from what the raw ratings would give.

### Everyday use
- **Names that differ by lookalike letters count as different.** So "Crushing" with a Cyrillic first letter can be added beside "Crushing".
- **A reminder is given up after six hours of trying.**
- **The diary puts an apostrophe before a note's line that starts like a formula,** such as "- trucks at 1", so that a spreadsheet won't run it.
- **An unsaved log that couldn't be put back stays until it's discarded.** It can reappear over a log that was saved since, and the first Save is then stopped.

## Working on the code

This runs all of the checks. The tests need Node 22.15 or later, and so does `stet run --watch`, which rebuilds the app as you edit it and serves it on port 8081.

    stet prove --thorough && stet test --thorough --scripts

- share/ has the calendar, the scale, the areas' averages and the findings, as plain functions. Start at comparison.stet, which compares one activity in one wind. report.stet gathers those comparisons and puts them in order, and the page sums them up with activity_row.stet.
- src/ is the server. state.stet has the saved data, change_rules.stet has the rules that every change follows, and access.stet says who may see and do what. privacy.stet proves that replies give nothing else away.
- site/ is the page. It uses Stet's look, data tables, tabs, menus, dialog, toasts, tooltips, icons and drafts. The liaison's first screen links to unsaved logs itself, since `drafts.UnsavedDrafts` doesn't say which night one is for. The dot plots and the wind rose are drawn by hand, since there's no part for charts. The month is a grid of links and not a data table, since its cells aren't rows to sort or filter. Nor is a comparison's list of nights, which is a plain list of links that has to fit in a card on a phone, with no header or pages. The areas are plain lists too, since there are at most ten, in a fixed order.
- Each .tests file is named for its subject, and the findings' are src/findings*.tests. What they share is in src/helpers/ and share/helpers.tests. A scene sets up its nights with the `Street` in src/helpers/street.tests.
- src/before_areas/ is a small store, and src/old_drafts/ has two unsaved logs, as earlier versions wrote them. Tests check that they still open.
- proofs/ has the proofs that took a long search. Commit what `stet prove` adds to it.
- After changing a saved type, run `stet accept`, and commit what it writes.

## Putting it online
Stet's pages are experimental, and `stet doc KNOWN.pages` lists their known bugs.

For a hosting service, run `stet release --verify --target x86_64-linux-gnu` and then `stet deploy docker`, which adds a Dockerfile and out/backup. Ship everything in out/, and give it these settings. `stet doc DEPLOY BACKUPS` has the rest.
- HOST=0.0.0.0 serves other machines, and PORT is 8080 by default. HOSTS lists the names that people call it by, separated by commas, such as notes.example.com or a router's nas.lan or nas.fritz.box. The server refuses any other, apart from an address or a local name such as localhost.
- STET_BEHIND_PROXY=https says that a proxy in front of it handles TLS. With no proxy, as on a local network, set it to `none`. Passwords and cookies then travel unencrypted.
- DATA is the folder that it saves in, which has to be on a disk that lasts. After the first start, set DATA_THERE=1, so that it won't start empty if that disk is missing. Back it up with `out/backup --from FOLDER --to NEW_FOLDER`, and never with cp.
- ADMIN_EMAIL and ADMIN_PASSWORD add a coordinator, who could work out a household's ratings, and so mustn't be the liaison or anyone from the mine. Use an address that's yours, since its mail can reset the password. If no coordinator can sign in, a new address adds another.
- SMTP is the mail relay's HOST:PORT, and SMTP_LOGIN is user:password@HOST if it needs a login. MAIL_FROM is the sender's address, and SITE_URL is where a mail's links lead.
