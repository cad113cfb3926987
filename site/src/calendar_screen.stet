// A month of nights, each coloured by the neighbourhood's average.
import icons { Icon }
import time { YearMonth }
import ../../share/dates
import ../../share/scale
import ../../src/account
import ../../src/nights { NightSummary }
import ./download_buttons { DownloadButtons }
import ./layout { Shell }
import ./score_chip { ScaleKey }
import ./wind_arrow { WindArrow }

view CalendarScreen(month: YearMonth? = none) at "/nights" in Shell {
  live me = await Server.account.me()
  live shown = await Server.nights.month(month)

  <title>"Nights"</title>
  <main class="flow">
    <header>
      <hgroup>
        <h1>"{time.month_names[@shown.month.month - 1]} {@shown.month.year}"</h1>
        <p>"Each night has the neighbourhood's average and the wind. Open one to see what ran."</p>
      </hgroup>
      <div class="row">
        if @shown.month.plus_months(-1) is some(before) {
          <a class="button icon" href="/nights?month={before}" aria-label="The month before">
            <Icon name={icons.chevron_left}/>
          </a>
        }
        if @shown.next is some(after) {
          <a class="button icon" href="/nights?month={after}" aria-label="The month after">
            <Icon name={icons.chevron_right}/>
          </a>
        } else {
          <button class="icon" aria-label="The month after" disabled>
            <Icon name={icons.chevron_right}/>
          </button>
        }
      </div>
    </header>
    <div class="month">
      for name in dates.weekday_names {
        <small class="weekday" aria-hidden="true">{name.first_bytes(3)}</small>
      }
      for _ in 1..@shown.month.first_day().weekday() { <span></span> }
      for night in @shown.nights {
        if night.stage == :upcoming {
          <span class="night upcoming"><span class="top">"{night.date.day}"</span></span>
        } else {
          <NightTile night={night} shows_own={@me.duties.has(:rate)}/>
        }
      }
    </div>
    <ScaleKey/>
    <p class="muted">
      "A dash means that fewer than {scale.min_households} households rated the night. It's left out of the findings, and never counted as peaceful."
    </p>
    <DownloadButtons has_diary={@me.duties.has(:rate)}/>
  </main>
}

view NightTile(night: NightSummary, shows_own: Bool) {
  live points = night.average.map(average => scale.nearest(average).points) else 0

  <a
    class="night tone-{@points}"
    class.scored={night.average is not none}
    href="/nights/{night.date}"
  >
    <span class="top">
      <span><span class="sr-only">"{dates.weekday(night.date)} "</span>"{night.date.day}"</span>
      if night.wind is some(wind) {
        <span class="wind">
          <WindArrow wind={wind}/><span class="wide-only">{wind.short}</span>
        </span>
      } else if night.is_unlogged {
        <span class="wind"><span class="wide-only">"No log"</span></span>
      }
    </span>
    if night.average is some(average) {
      <b class="average">{scale.in_points(average)}</b>
    } else if night.stage == :open {
      <span class="average open">"Open"</span>
    } else if not night.is_settled {
      <span class="average open">"Soon"</span>
    } else {
      <span class="average">"–"</span>
    }
    if shows_own and night.own is some(rating) {
      <span class="own score tone-{rating.points}">"You {rating.points}"</span>
    }
  </a>
}
