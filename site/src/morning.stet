// A resident's first screen, which asks about last night and the others that are still open.
import tab
import time { Date }
import ../../share/calendar
import ../../share/dates
import ../../share/scale
import ../../src/ratings { OwnNight }
import ./night_sky { NightSky }
import ./privacy_promise { PrivacyPromise }
import ./rating_form { RatingForm }

pub view Morning(nights: List<OwnNight>, latest_begun: Date, area: Text?, has_areas: Bool) {
  // The server can't tell a page that's offline that it's 9 pm, so the device's clock counts too.
  var begun_on_device = latest_begun

  task watch_the_clock {
    run while tab.visible

    loop {
      now = Clock.now()
      @begun_on_device = calendar.latest_begun(now)

      // A timer stops while the device sleeps, so a long one would be late.
      await sleep(min(1m, calendar.begins_at(@begun_on_device) + 24h - now))
    }
  }

  last_night = nights.first() else return

  // Someone who's kept awake would take "last night" for the one that they're in.
  is_night_time = latest_begun > last_night.date or @begun_on_device > last_night.date

  <NightSky>
    <hgroup>
      <h1>
        if is_night_time {
          "How was {dates.weekday(last_night.date)} night?"
        } else {
          "How was last night?"
        }
      </h1>
      <p>{dates.night_name(last_night.date)}</p>
    </hgroup>
    if is_night_time { <p>"Tonight can be rated in the morning."</p> }
    <RatingForm night={last_night} asks_to_replace={is_night_time} key={last_night.date}/>
  </NightSky>
  <div class="columns">
    for night in nights[1..] {
      <div class="card stack">
        <h2>{dates.night_name(night.date)}</h2>
        <RatingForm night={night} is_small={true} asks_to_replace={is_night_time}/>
      </div>
    }
  </div>
  if area is some(name) {
    <p class="own-area">"Your household is in " <b>{name}</b> "."</p>
  }
  <p class="muted">
    "When a night closes, your rating goes into the neighbourhood's average, as long as {scale.min_households} or more households rated it. "
    <PrivacyPromise has_areas={has_areas}/>
    " "
    <a href="/account">"Get a morning reminder"</a>
  </p>
}
