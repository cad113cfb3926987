# How Was Last Night

Households near a mine rate every night from peaceful to sleepless. The community liaison logs the wind and which activities ran. Within each wind direction, the app compares nights with and without an activity, and shows everyone which combinations go with the worst sleep, with a dot for each night behind a finding.

A household can also see findings from its own ratings alone, keep private notes, download its diary and ask for a morning reminder. NOTES.md has the rules, and the questions that the brief left open.

## Starting it

    ADMIN_EMAIL=you@example.com ADMIN_PASSWORD=… stet run --watch    # serves http://127.0.0.1:8081
    stet prove --thorough && stet test --thorough --scripts          # all of the checks

Those settings add the coordinator. Sign in, invite a liaison and the households under People, and add the mine's activities. With no mail settings, `stet run` prints each invitation. Real findings take a few weeks of nights, so /example shows some from made-up ones. The tests and `--watch` need Node 22.15 or later.

## What's proved, and what's only tested

| Rule | Proved | Only tested |
|-|-|-|
| The liaison can't alter a rating | No mutation changes an entry, unless it's made by that household, as a resident, while the night is open | That the rating that's saved is the one that was tapped |
| Residents can't see one another's entries | Only two functions can look inside an entry. One gives users their own. The other gives a score exactly when the night has closed and three or more households rated it | That this score is the average of those ratings. That no reply tells who rated, or what: scenes are played with and without a secret, and outsiders' replies are compared |
| A night without a rating is never counted as peaceful, and an activity is compared only within one wind | Given a list of nights, each side of a comparison has exactly the rated ones in that wind on which the activity ran, or is recorded as not running. Its average is their mean, to the nearest tenth. Unrated nights and other winds make no difference to it | Making that list from the saved ratings and log. The tables of what ran together |
| A verdict takes three nights a side | That, and that its gap is the difference between the two averages | The order of the findings, "Clear pattern", and the warning about activities that run together |
| The log can't be quietly rewritten | No mutation changes or erases a version, or removes an activity. Only the liaison or a coordinator adds a version, under their own name, for a night that's over, and with a reason if it corrects a closed night | That the newest version is the one that counts, and that residents see the history |
| The log can't sway a rating | The function that reads a night's log gives a resident nothing until the night has closed | That no query gets round it |

The proofs take Stet's store and sign-in on trust. Accounts, reminders, downloads and all of the page are only tested.

Whoever runs the server can read its files, so that shouldn't be the mine. A coordinator is trusted too: they can disable a household or another coordinator, and by inviting households that don't exist they could sway an average or work out a real rating from it.

## The code
- share/ has the calendar, the scale and the comparisons, as plain functions. Start at share/comparison.stet.
- src/ is the server. state.stet has the saved data, change_rules.stet the rules that every change follows, and access.stet who may see and do what.
- site/ is the page. It uses Stet's look, data tables, tabs, menus, dialog, toasts, tooltips and icons. The dot plots and the wind rose are drawn by hand, since there's no part for charts. The month is a grid of links and not a data table, since its cells aren't rows to sort or filter.
- After changing a saved type, run `stet accept`, and commit what it writes.

## Putting it online
Stet's pages are experimental, and `stet doc KNOWN.pages` lists their known bugs.

For a hosting service, run `stet release --verify --target x86_64-linux-gnu` and then `stet deploy docker`, which adds a Dockerfile and out/backup. Ship everything in out/, and give it these settings. `stet doc DEPLOY BACKUPS` has the rest.
- HOST=0.0.0.0 serves other machines, and PORT is 8080 by default. HOSTS lists the names that people call it by, separated by commas, such as notes.example.com or a router's nas.lan or nas.fritz.box. The server refuses any other, apart from an address or a local name such as localhost.
- STET_BEHIND_PROXY=https says that a proxy in front of it handles TLS. With no proxy, as on a local network, set it to `none`. Passwords and cookies then travel unencrypted.
- DATA is the folder that it saves in, which has to be on a disk that lasts. After the first start, set DATA_THERE=1, so that it won't start empty if that disk is missing. Back it up with `out/backup --from FOLDER --to NEW_FOLDER`, and never with cp.
- ADMIN_EMAIL and ADMIN_PASSWORD add a coordinator. Use an address that's yours, since its mail can reset the password. If no coordinator can sign in, a new address adds another.
- SMTP is the mail relay's HOST:PORT, and SMTP_LOGIN is user:password@HOST if it needs a login. MAIL_FROM is the sender's address, and SITE_URL is where a mail's links lead.
