// One night: the household's own rating, the averages and the mine's log.
import icons { Icon }
import time { Date }
import ../../share/calendar
import ../../share/dates
import ../../share/scale
import ../../src/account
import ../../src/nights { NightDetail }
import ./layout { Shell }
import ./log_form { LogEditor }
import ./log_history { LogHistory }
import ./no_average { WhyNoAverage }
import ./privacy_promise { PrivacyPromise }
import ./rating_form { RatingForm }
import ./score_chip { ScoreChip }

view NightScreen(date: Date) at "/nights/{date}" in Shell {
  live me = await Server.account.me()
  live night = await Server.nights.detail(date)

  <title>{dates.night_name(date)}</title>
  <main class="flow">
    <header>
      <h1>"{dates.night_name(date)} {date.year}"</h1>
      <div class="row">
        if date.plus_days(-1) is some(before) {
          <a class="button icon" href="/nights/{before}" aria-label="The night before">
            <Icon name={icons.chevron_left}/>
          </a>
        }
        if date.plus_days(1) is some(after) {
          <a class="button icon" href="/nights/{after}" aria-label="The night after">
            <Icon name={icons.chevron_right}/>
          </a>
        }
      </div>
    </header>
    if @night.stage == :upcoming {
      <p class="empty">"This night isn't over yet."</p>
    } else {
      <div class="columns">
        if @me.duties.has(:rate) { <OwnRating night={@night}/> }
        <Neighbourhood night={@night}/>
      </div>
      if not @night.areas.is_empty() { <Areas night={@night}/> }
      if @me.duties.has(:keep_log) { <LogEditor date={date}/> }
      <LogHistory date={date} versions={@night.log}/>
    }
  </main>
}

view OwnRating(night: NightDetail) {
  <div class="card stack own-rating">
    <h2>"Your household"</h2>
    if night.stage == :open {
      <RatingForm night={night.own} is_small={true}/>
      <p class="muted"><PrivacyPromise has_areas={not night.areas.is_empty()}/></p>
    } else if night.own.rating is some(rating) {
      <p class="big-score">
        <span class="score tone-{rating.points}">"{rating.points}"</span>" {rating.label}"
      </p>
      if not night.own.note.is_empty() { <p class="note">{night.own.note}</p> }
      <p class="muted"><PrivacyPromise has_areas={not night.areas.is_empty()}/></p>
    } else {
      <p class="muted">"You didn't rate this night, so your household isn't counted in it."</p>
    }
  </div>
}

view Neighbourhood(night: NightDetail) {
  <div class="card stack neighbourhood">
    <h2>"The neighbourhood"</h2>
    if night.average is some(average) {
      <p class="big-score"><ScoreChip score={average}/>" {scale.nearest(average).label}"</p>
      <p class="muted">
        "The average of the households that rated, from 1 for peaceful to 5 for sleepless."
      </p>
    } else if night.stage == :open {
      <p class="muted">
        "Households can rate this night until {dates.weekday(calendar.last_evening_to_rate(night.own.date))} night. Its average comes after that."
      </p>
    } else if not night.is_settled {
      <p class="muted">"This night has just closed. Its average comes in a few minutes."</p>
    } else {
      <p class="muted">
        "Fewer than {scale.min_households} households rated this night, so it has no average and isn't in the neighbourhood's findings."
      </p>
    }
  </div>
}

view Areas(night: NightDetail) {
  <div class="card stack area-averages">
    <h2>"Each area"</h2>
    <ul class="list">
      for area in night.areas {
        <li>
          <div class="area-name">{area.name}</div>
          if area.average is some(average) {
            <span><ScoreChip score={average}/>" {scale.nearest(average).label}"</span>
          } else {
            <span class="muted">
              if night.is_settled { "No average" } else { "No average yet" }
            </span>
          }
        </li>
      }
    </ul>
    if not night.is_settled {
      <p class="muted">"An area's average comes when the neighbourhood's does."</p>
    } else if night.areas.any(area => area.average is none) {
      <p class="muted"><WhyNoAverage/></p>
    }
  </div>
}
