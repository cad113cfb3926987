// The form that logs a night, or corrects its log.
import drafts
import editing { Draft }
import form_state
import time { Date }
import widgets/toasts
import ../../share/conditions { Wind }
import ../../share/dates
import ../../src/log_draft { LogDraft }
import ../../src/mine_log { ActivityAnswer, Answer, LogSheet }
import ./draft_answers
import ./layout { Field }
import ./wind_arrow { WindArrow }

// Row by row, as they sit on a compass.
const compass: List<Wind> = [
  :north_west, :north, :north_east, :west, :calm, :east, :south_west, :south, :south_east,
]

table answer_label(answer: Answer) -> Str {
  :ran     => "Ran"
  :idle    => "Didn't run"
  :unknown => "Not known"
}

pub view LogEditor(date: Date) {
  live sheet = Server.mine_log.sheet(date)

  if @sheet is some(sheet) { <SheetEditor sheet={sheet}/> }
}

pub live has_unsaved_log = form_state.is_dirty("log")

// A draft's name is this and its night. With the slash, it's the same draft on every screen.
const draft_prefix = "/log/"

// The nights for which this account has left a log unsaved on this device, oldest first.
pub live half_filled_nights = Set.of(
  drafts.all.filter_map(it => Date.parse(try it.place.strip_prefix(draft_prefix)))
)
  .keys()
  .sorted()

view SheetEditor(sheet: LogSheet) {
  var draft = Draft.of(sheet.form)
  live is_logged = sheet.form.wind is not none

  task follow_the_list {
    restart on @draft, sheet.form

    await next_draw()  // By then the draft has dropped any retired row that wasn't answered.
    draft_answers.follow_the_list(edit @draft, sheet.form.activities)
  }

  <form
    id="log"
    class="card"
    edits={edit @draft}
    key={sheet.date}
    on.submit={
      await Server.mine_log.save(sheet.date, form)
      form.reset()
      toasts.show("{dates.weekday(sheet.date)} night's log is saved.", kind: :success)
    }
  >
    <header class="row">
      <h2>"The mine's log"</h2>
      if @is_logged {
        <span class="badge success">"Logged"</span>
      } else {
        <span class="badge warning">"Not logged yet"</span>
      }
    </header>
    <div class="questions">
      <WindChoice chosen={edit @draft.wind}/>
      <Answers draft={edit @draft}/>
    </div>
    <label>
      "Remarks (optional)"
      <textarea
        aria-label="Remarks (optional)"
        aria-describedby="who-sees-log"
        value={edit @draft.remark}
      ></textarea>
      <small id="who-sees-log">
        "Residents see the log and every correction to it, once the night has closed."
      </small>
    </label>
    if sheet.needs_reason {
      <Field label="Why are you correcting it?" name="reason" required autocomplete="off"/>
    }
    <drafts.Autosave name="{draft_prefix}{sheet.date}"/>
    <footer>
      <button class="primary">
        if @is_logged { "Save correction" } else { "Save log" }
      </button>
      if @has_unsaved_log {
        <button type="button" on.click={form.reset()}>"Discard changes"</button>
      }
    </footer>
  </form>
}

view WindChoice(edit chosen: Draft<Wind?>) {
  <fieldset name="wind">
    <legend>"The wind blew mostly from"</legend>
    <div class="compass">
      for wind in compass {
        <label class="option">
          <input type="radio" aria-label={wind.label} value={wind} checked={edit @chosen}/>
          <WindArrow wind={wind}/>
          {wind.short}
        </label>
      }
    </div>
  </fieldset>
}

view Answers(edit draft: Draft<LogDraft>) {
  <div class="stack">
    <p class="legend">"What ran during the night"</p>
    if @draft.activities.is_empty() {
      <p class="empty"><a href="/activities">"Add the mine's activities first"</a></p>
    }
    for i, row in @draft.activities { <AnswerRow row={edit @draft.activities[i]}/> }
    for row in draft_answers.set_aside_in(@draft) key row.name {
      <p class="alert warning left-out" role="status">
        "{row.name} was retired, so it's left out of this log."
      </p>
    }
  </div>
}

view AnswerRow(edit row: Draft<ActivityAnswer>) {
  live name = @row.name.text()

  <div class="answer-row" role="radiogroup" aria-label={@name}>
    <span>{@name}</span>
    <div class="answers">
      for answer in Answer.all {
        <label class="option" class.quiet={answer != :ran}>
          <input
            type="radio"
            aria-label="{@name}: {answer_label(answer)}"
            value={answer}
            checked={edit @row.answer}
          />
          {answer_label(answer)}
        </label>
      }
    </div>
  </div>
}
