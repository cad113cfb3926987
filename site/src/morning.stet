// A resident's first screen, which asks about last night and the others that are still open.
import ../../share/dates
import ../../share/scale
import ../../src/ratings { OwnNight }
import ./night_sky { NightSky }
import ./privacy_promise { PrivacyPromise }
import ./rating_form { RatingForm }

pub view Morning(nights: List<OwnNight>, area: Text?, has_areas: Bool) {
  last_night = nights.first() else return

  <NightSky>
    <hgroup>
      <h1>"How was last night?"</h1>
      <p>{dates.night_name(last_night.date)}</p>
    </hgroup>
    <RatingForm night={last_night} key={last_night.date}/>
  </NightSky>
  <div class="columns">
    for night in nights[1..] {
      <div class="card stack">
        <h2>{dates.night_name(night.date)}</h2>
        <RatingForm night={night} is_small={true}/>
      </div>
    }
  </div>
  if area is some(name) {
    <p class="own-area">"Your household is in " <b>{name}</b> "."</p>
  }
  <p class="muted">
    "When a night closes, your rating goes into the neighbourhood's average, as long as {scale.min_households} or more households rated it. "
    <PrivacyPromise has_areas={has_areas}/>
    " "
    <a href="/account">"Get a morning reminder"</a>
  </p>
}
