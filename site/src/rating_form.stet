// Rating one open night. A tap saves at once, and a note can follow.
import calls
import editing { Draft }
import icons { Icon }
import widgets/dialog
import ../../share/calendar
import ../../share/dates
import ../../share/scale { Rating }
import ../../src/ratings { OwnNight }

pub view RatingForm(night: OwnNight, is_small: Bool = false, asks_to_replace: Bool = false) {
  live weekday = dates.weekday(night.date)
  live last_day = dates.weekday(calendar.last_evening_to_rate(night.date))
  live being_saved = Server.ratings.rate.pending_for(night.date)?.rating
  live chosen = if @being_saved is none { night.rating } else { @being_saved }

  action choose(rating: Rating) {
    skip if running

    if asks_to_replace and @chosen is some(earlier) and earlier != rating {
      is_meant = await dialog.confirm(
        "Change your rating of {dates.night_name(night.date)}?",
        detail: "You rated it {earlier.label}. Tonight can be rated in the morning.",
        accept: "Change to {rating.label}",
        decline: "Keep {earlier.label}",
      )
      if not is_meant { return }
    }

    Server.ratings.rate(night.date, rating)
  }

  <div
    class="rating-form stack"
    class.compact={is_small}
    role="group"
    aria-label="{@weekday} night"
  >
    <div class="choices">
      for rating in Rating.all {
        <button
          class="plain choice tone-{rating.points}"
          aria-label="{@weekday}: {rating.label}"
          aria-pressed={@chosen == rating}
          on.click={choose(rating)}
        >
          <SoundWave rating={rating}/>
          <b>{rating.label}</b>
          if not is_small { <small>{rating.meaning}</small> }
        </button>
      }
    </div>
    <p role="status">
      if @being_saved is not none {
        "Saving…"
      } else if night.rating is some(rating) {
        <Icon name={icons.check}/>
        "Saved as {rating.label}. You can change it until {@last_day} night."
      } else if is_small {
        "Not rated yet. It's open until {@last_day} night."
      } else {
        "Good nights matter as much as bad ones. If you were away, leave it blank."
      }
    </p>
    if night.rating is not none { <NoteAndTakeBack night={night}/> }
  </div>
}

// Flat for a peaceful night, and taller for each step towards a sleepless one.
view SoundWave(rating: Rating) {
  <svg viewBox="0 -16 48 32" aria-hidden="true">
    for i, share in [2, 4, 7, 5, 6, 3, 2] key i {
      reach = F64(share * (rating.points - 1)) / 2.0
      <line x1="{6 + i * 6}" x2="{6 + i * 6}" y1="{-reach}" y2="{reach}"/>
    }
  </svg>
}

view NoteAndTakeBack(night: OwnNight) {
  live weekday = dates.weekday(night.date)
  live decision = calls.deciding_on(night)
  var is_writing = false

  fn take_back() {
    if night.note.is_empty()
        or await dialog.confirm(
          "Clear this rating and its note?",
          accept: "Clear",
          is_destructive: true,
        ) {
      await Server.ratings.take_back(@decision.seen)
    }
  }

  if @is_writing {
    <NoteEditor night={night} on.close={@is_writing = false}/>
  } else {
    if not night.note.is_empty() { <p class="note">{night.note}</p> }
    <div class="row">
      verb = if night.note.is_empty() { "Add a private note" } else { "Edit your note" }
      <button aria-label="{verb} for {@weekday}" on.click={@is_writing = true}>
        <Icon name={icons.pencil}/>{verb}
      </button>
      <button class="ghost" aria-label="Clear rating for {@weekday}" on.click={await take_back()}>
        "Clear rating"
      </button>
    </div>
  }
}

view NoteEditor(night: OwnNight, on.close) {
  var draft = Draft.of(night.note)

  <form
    edits={edit @draft}
    key={night.date}
    on.submit={
      await Server.ratings.set_note(night.date, form)
      on.close()
    }
  >
    <label>
      "A note that only you can see"
      <textarea value={edit @draft} placeholder="What did you hear, and when?" autofocus></textarea>
    </label>
    <footer>
      <button class="primary">"Save note"</button>
      <button type="button" on.click={on.close()}>"Cancel"</button>
    </footer>
  </form>
}
