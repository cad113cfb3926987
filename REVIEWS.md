# Reviews

## 9 January 2027, after "One figure for each activity"
One small bug. I found no wrong figure, no lost rating, and no way to read or alter another
household's entry beyond the gaps below.

### What I tried
- "Activity by activity" in Chromium against a separate model, for the neighbourhood, two areas and
  "Just us" in all four periods, on three drawn stores. All 48 tables agreed, as far as their first
  page. The largest store had five years, 100 activities, 100 households and ten areas, and its
  Findings opened in about a second.
- A stranger's calls, a liaison's rating, six households rating at once and then `kill -9`, two
  people logging one night, slow and lost replies, and a note or a log that's left open past 4 am.
- Odd activity names (`__proto__`, `=1+1`, markup, emoji) in the log and the spreadsheet, the years 0
  and 9999, bad addresses, repeated invitations, changes of role, and the screens at a phone's width.

### Bug: a correction with only a reason is said to be saved, and is thrown away
- Input: as the liaison, open a closed night that's logged as westerly with Crushing "Ran". Type "The
  crusher was down from 9 pm" under "Why are you correcting it?", change nothing else, and press
  "Save correction". That's what happens if they forget to change the answer, or want to explain an
  earlier correction.
- Right answer: keep the reason in the night's history, or say that nothing was changed and leave the
  text in the form. The liaison mustn't be told that a correction was saved when it wasn't.
- What it did: it showed "Saturday night's log is saved." and emptied the field. No version was added,
  the reason is nowhere, and Crushing still counts as having run.

### For the owner to decide
Each of these was seen, and none breaks the spec or NOTES.md. The ones that could hurt most are first.
1. **The liaison can clear an activity after seeing the averages, with no mark on its row.** Of eight
   westerlies, Crushing ran on two at 5.0 and three at 2.0, and rested on three at 2.0. Its row says
   "1.2 points worse". Correct the two bad nights to "Not known" once they've closed, and it says
   "About the same", with no late mark on the row or the comparison. The only sign in Findings is
   "Counted, but logged late 2" at the foot. Never logging those nights gives the same row, with
   "Left out: not logged 2".
2. **An average can give ratings away.** An area of three that averages 5.0 shows the liaison all
   three ratings. A coordinator who puts Ann in an area with two accounts of their own, which rate 1,
   reads her 4 from its 2.0.
3. **An area of one or two households also costs the largest area its averages, and People doesn't
   say so.** With five in West and two in East, who all rate, West has no average. People says only
   that East has too few, and that 0 households have no area.
4. **Setting the server's clock back reopens a night.** After it went back two hours, a household
   changed its rating, and an average that had been shown as 1.0 became 2.3.
5. **A half-filled log can be dropped with no notice.** Choose the wind and "Ran", open Findings and
   come back, and the form has no wind and says "Didn't run". A reload keeps the answers, unless 4 am
   has passed.
6. **One figure can understate an activity that's bad in one wind.** In the example, Crushing is 2.0
   worse in a north-westerly and 0.6 overall. See the open question in NOTES.md.
7. **"Ties go by name" isn't a dictionary's order.** "blasting" and "Écrasement" come after "Train
   loading", and "Pit 10" before "Pit 2". People's table ignores case.
8. **With over 25 activities, the table stays on page 2 when the period or area changes,** so the new
   choice's worst activities are out of sight.

## 9 January 2027, a second look
Two bugs, both in the page. The first can put a wrong log into the findings. I found no wrong sum on
the server, and no new way to read or alter another household's entry.

### What I tried
- The built server on five made-up years, with 60 households, six areas and ten activities. Both
  spreadsheets' ratings and averages agreed with a separate model, including the withheld ones, as
  did "Clear pattern" in 2,517 comparisons (ten were clear). With 30 callers asking for the findings
  every two seconds, a rating took at most 0.2 s.
- The store cut short, missing a file, reached through a link and opened by two servers. Each time it
  either kept its data or refused to start.
- Reminders through a relay that deferred ten addresses and refused three, which held up nobody else.
- Reloading and Back in the forms, Findings on a slow or dead connection, two people on one device, a
  session that ends, two coordinators removing each other at once, a lost reply to a new password,
  odd notes, and whether the liaison's live updates show that someone has rated.

### Bug 1: a half-filled log comes back with its wind, but with "Ran" turned into "Didn't run"
- Input: as the liaison, open an unlogged night. Choose W, and then "Ran" for Crushing and for another
  activity. Reload, or open Findings and press Back. Press "Save log".
- Right answer: bring back all that was chosen, or none of it, or say that some was lost. A form that
  looks restored mustn't say the opposite of what the liaison entered.
- What it did: W was still chosen, both activities said "Didn't run", and there was no notice. The
  save succeeded, and logged a westerly on which nothing ran. So a crushing night counts as one
  without. I saw this with the built server in Chromium.
- In scenes, it happened on the first screen and on a night's own, and in a correction too. Only the
  first choice came back: with "Ran" chosen before the wind, a correction from E to W kept "Ran" and
  was saved as E. With a remark typed as well, leaving and returning by links said "What you had typed
  here has been put back", though "Ran" had gone and the remark was only quoted in a second notice.
- Point 5 above says that a reload keeps the answers. It didn't in any of these tries.

### Bug 2: Findings puts the new choice's heading over the old choice's figures
- Input: the neighbourhood has eight counted nights, with Crushing 2.3 points worse in a westerly, and
  East has none. Open Findings, lose the connection, and choose East.
- Right answer: keep the neighbourhood's heading with its figures, or take the figures away until
  East's have come. An area's findings never use the neighbourhood's averages (rule 16 in NOTES.md).
- What it did: it showed "Findings for East. From 8 nights with an average for this area", and
  Crushing as 2.3 points worse, for as long as it was offline. The only sign is "This page couldn't be
  brought up to date", which reads as though these were East's older figures. On a slow connection
  it's the same until the reply comes, under a thin progress bar.
- Going from "Just us" to "Neighbourhood" likewise shows the household's private findings as "From 9
  nights that the neighbourhood rated. Residents and the liaison see the same."

### For the owner to decide
Each of these was seen. The ones that could hurt most are first.
1. **The liaison can keep an activity out of a night with no trace, even in the totals.** Take the
   eight nights of point 1 above. Retire Crushing, log the two bad ones on time, and bring it back.
   Its row says "About the same", and the totals say 8 counted, 0 left out and 0 late. Such a night's
   log doesn't mention Crushing. The liaison can't see the averages yet, but may know which nights were
   loud. README.md's list of gaps leaves this way out.
2. **Someone who's kept awake can overwrite the wrong night.** At 3 am the first screen still asks "How
   was last night?" about the night before, and names it underneath. A tap on "Sleepless" replaced that
   night's "Peaceful" without asking, and the sleepless night stayed unrated.
3. **A harmless activity can get "Clear pattern" with no warning that it ran with another.** Of 20
   westerlies, Crushing ran on four at 5.0, and the rest were 1.0. Train loading ran on three of those
   and one other. It's "2.7 points worse", a clear pattern, and neither card names the other, though
   they agree on 18 nights of 20. The "four nights in five" in NOTES.md is asked of the nights with and
   the nights without separately, which it doesn't say.
4. **Names that read the same can still split an activity.** Beside "Crushing", the list took it with a
   Cyrillic С, with a blank Braille character (U+2800) after it, and backwards behind a right-to-left
   override. It also took "Trainloading" beside "Train loading".
5. **A reminder is dropped if the mail relay is down for over six hours.** With it down from 10 am to
   5 pm none came, though the next night hadn't begun. After five hours it did come.
6. **The diary's spreadsheet alters a note that's a list.** "- trucks at 1" becomes "'- trucks at 1", on
   each line, which is the guard against formulas. It matters if a diary goes to a regulator.
