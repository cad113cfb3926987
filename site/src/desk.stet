// The liaison's first screen, which has last night's log.
import ../../share/dates
import ../../src/mine_log
import ./log_form { LogEditor }
import ./night_sky { NightSky }

pub view Desk() {
  live desk = Server.mine_log.desk()

  sheet = @desk?.last_night else return

  <NightSky>
    <hgroup>
      <h1>"What ran last night?"</h1>
      <p>{dates.night_name(sheet.date)}</p>
    </hgroup>
  </NightSky>
  <LogEditor sheet={sheet} key={sheet.date}/>
}
