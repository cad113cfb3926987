// The liaison's first screen, which has last night's log.
import ../../share/dates
import ../../src/mine_log { Desk }
import ./log_form { LogEditor }
import ./night_sky { NightSky }

pub view LiaisonDesk() {
  live desk = Server.mine_log.desk()

  Desk { last_night, unlogged } = @desk else return

  <NightSky>
    <hgroup>
      <h1>"What ran last night?"</h1>
      <p>{dates.night_name(last_night.date)}</p>
    </hgroup>
  </NightSky>
  <div class="columns">
    <div class="wide"><LogEditor sheet={last_night} key={last_night.date}/></div>
    <div class="card stack unlogged">
      <h2>"Earlier nights to log"</h2>
      if unlogged.is_empty() {
        <p class="status success">"You're up to date."</p>
      } else {
        <p class="muted">"A night isn't in the findings until it's logged."</p>
        <div class="stack">
          for night in unlogged key night {
            <a class="button" href="/nights/{night}">{dates.night_name(night)}</a>
          }
        </div>
      }
    </div>
  </div>
}
