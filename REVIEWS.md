# Reviews

## 9 January 2027, after "One figure for each activity"
One small bug. I found no wrong figure, no lost rating, and no way to read or alter another
household's entry beyond the gaps below.

### What I tried
- "Activity by activity" in Chromium against a separate model, for the neighbourhood, two areas and
  "Just us" in all four periods, on three drawn stores. All 48 tables agreed, as far as their first
  page. The largest store had five years, 100 activities, 100 households and ten areas, and its
  Findings opened in about a second.
- A stranger's calls, a liaison's rating, six households rating at once and then `kill -9`, two
  people logging one night, slow and lost replies, and a note or a log that's left open past 4 am.
- Odd activity names (`__proto__`, `=1+1`, markup, emoji) in the log and the spreadsheet, the years 0
  and 9999, bad addresses, repeated invitations, changes of role, and the screens at a phone's width.

### Bug: a correction with only a reason is said to be saved, and is thrown away
- Input: as the liaison, open a closed night that's logged as westerly with Crushing "Ran". Type "The
  crusher was down from 9 pm" under "Why are you correcting it?", change nothing else, and press
  "Save correction". That's what happens if they forget to change the answer, or want to explain an
  earlier correction.
- Right answer: keep the reason in the night's history, or say that nothing was changed and leave the
  text in the form. The liaison mustn't be told that a correction was saved when it wasn't.
- What it did: it showed "Saturday night's log is saved." and emptied the field. No version was added,
  the reason is nowhere, and Crushing still counts as having run.

### For the owner to decide
Each of these was seen, and none breaks the spec or NOTES.md. The ones that could hurt most are first.
1. **The liaison can clear an activity after seeing the averages, with no mark on its row.** Of eight
   westerlies, Crushing ran on two at 5.0 and three at 2.0, and rested on three at 2.0. Its row says
   "1.2 points worse". Correct the two bad nights to "Not known" once they've closed, and it says
   "About the same", with no late mark on the row or the comparison. The only sign in Findings is
   "Counted, but logged late 2" at the foot. Never logging those nights gives the same row, with
   "Left out: not logged 2".
2. **An average can give ratings away.** An area of three that averages 5.0 shows the liaison all
   three ratings. A coordinator who puts Ann in an area with two accounts of their own, which rate 1,
   reads her 4 from its 2.0.
3. **An area of one or two households also costs the largest area its averages, and People doesn't
   say so.** With five in West and two in East, who all rate, West has no average. People says only
   that East has too few, and that 0 households have no area.
4. **Setting the server's clock back reopens a night.** After it went back two hours, a household
   changed its rating, and an average that had been shown as 1.0 became 2.3.
5. **A half-filled log can be dropped with no notice.** Choose the wind and "Ran", open Findings and
   come back, and the form has no wind and says "Didn't run". A reload keeps the answers, unless 4 am
   has passed.
6. **One figure can understate an activity that's bad in one wind.** In the example, Crushing is 2.0
   worse in a north-westerly and 0.6 overall. See the open question in NOTES.md.
7. **"Ties go by name" isn't a dictionary's order.** "blasting" and "Écrasement" come after "Train
   loading", and "Pit 10" before "Pit 2". People's table ignores case.
8. **With over 25 activities, the table stays on page 2 when the period or area changes,** so the new
   choice's worst activities are out of sight.
