// Keeps a draft's answers in step with the list of activities, which can change under an open form.
import editing { Draft }
import ../../src/log_draft { LogDraft, SetAside }
import ../../src/mine_log { ActivityAnswer }

// `offered` has the activities that the log now asks about.
pub fn follow_the_list(edit draft: Draft<LogDraft>, offered: [ActivityAnswer]) {
  set_aside_retired(edit draft, offered)
  add_missing(edit draft, offered)
  put_back_returned(edit draft)
}

pub fn set_aside_in(draft: Draft<LogDraft>) -> List<SetAside> { draft.left_out.value() else never }

// The draft would keep a retired row that has been answered, and the server would refuse it. The
// answer is set aside, so that it doesn't turn into "Didn't run" if the activity is brought back.
fn set_aside_retired(edit draft: Draft<LogDraft>, offered: [ActivityAnswer]) {
  rows = draft.activities.value() else never
  for row in reverse rows {
    if offered.any(it => it.name == row.name) { continue }
    draft.left_out.push(Draft.of(SetAside { name: row.name, answer: row.answer }))
    draft.activities.retain(it => it.name.text() != row.name)
  }
}

// A draft that has had a row removed comes back without any that were added meanwhile.
fn add_missing(edit draft: Draft<LogDraft>, offered: [ActivityAnswer]) {
  for place, row in offered {
    if not draft.activities.any(it => it.name.text() == row.name) {
      draft.activities.insert(place, Draft.of(row))
    }
  }
}

fn put_back_returned(edit draft: Draft<LogDraft>) {
  for kept in set_aside_in(draft) {
    for edit row in draft.activities {
      if row.name.text() != kept.name { continue }
      row.answer.set(kept.answer)
      draft.left_out.retain(it => it.name.text() != kept.name)
    }
  }
}
