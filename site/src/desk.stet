// The liaison's first screen, which has last night's log.
import ../../share/dates
import ../../src/mine_log { Desk }
import ./log_form { LogEditor }
import ./night_sky { NightSky }

pub view LiaisonDesk() {
  live desk = Server.mine_log.desk()

  if @desk is some(desk) { <OpenDesk desk={desk}/> }
}

view OpenDesk(desk: Desk) {
  // The form's night. It moves on at 4 am, but not from under unsaved changes.
  var night = desk.last_night
  live unlogged = desk.unlogged.filter(earlier => earlier != @night)

  task move_on {
    run while not log_form.has_unsaved_log
    restart on desk.last_night

    @night = desk.last_night
  }

  <NightSky>
    <hgroup>
      <h1>
        if @night == desk.last_night {
          "What ran last night?"
        } else {
          "What ran on {dates.weekday(@night)} night?"
        }
      </h1>
      <p>{dates.night_name(@night)}</p>
    </hgroup>
  </NightSky>
  <div class="columns">
    <div class="wide stack">
      if @night != desk.last_night {
        <p class="alert" role="status">
          "Save or discard this log to move on to {dates.night_name(desk.last_night)}."
        </p>
      }
      for other in log_form.half_filled_nights if other != @night key other {
        <p class="alert warning half-filled">
          <span>
            "What you entered for "
            <a href="/nights/{other}">"the log of {dates.night_name(other)}"</a>
            " hasn't been saved."
          </span>
        </p>
      }
      <LogEditor date={@night} key={@night}/>
    </div>
    <div class="card stack unlogged">
      <h2>"Earlier nights to log"</h2>
      if @unlogged.is_empty() {
        <p class="status success">"You're up to date."</p>
      } else {
        <p class="muted">"A night isn't in the findings until it's logged."</p>
        <div class="stack">
          for earlier in @unlogged key earlier {
            <a class="button" href="/nights/{earlier}">{dates.night_name(earlier)}</a>
          }
        </div>
      }
    </div>
  </div>
}
