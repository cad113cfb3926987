// A report, whichever nights it's from.
import widgets/tooltips
import ../../share/calendar
import ../../share/comparison
import ../../share/conditions { Wind }
import ../../share/report { Report }
import ../../share/scale
import ./activity_table { ActivityTable }
import ./finding_card { FindingCard }
import ./no_average { WhyNoAverage }
import ./wind_by_wind { WindByWind }

const headline_count = 4

// `report` is none until it has come. `is_under_areas` says that it's the neighbourhood's, and
// comes after a line for each area.
pub view ReportView(
  report: Report?,
  is_made_up: Bool = false,
  is_for_area: Bool = false,
  is_under_areas: Bool = false,
) {
  // These are here so that they last from one report to the next.
  var shows_all = false
  var picked_wind: Wind? = none

  shown = report else return

  <Worst
    report={shown}
    shows_all={edit @shows_all}
    is_made_up={is_made_up}
    is_under_areas={is_under_areas}
  />
  <ActivityTable report={shown}/>
  if shown.night_count() > 0 {
    <WindByWind report={shown} picked={edit @picked_wind} is_made_up={is_made_up}/>
  }
  <Method report={shown} is_for_area={is_for_area}/>
  <tooltips.Tooltips/>
}

view Worst(report: Report, edit shows_all: Bool, is_made_up: Bool, is_under_areas: Bool) {
  live worst = report.worst()

  <section class="worst">
    <hgroup>
      <h2>"What goes with the worst sleep"</h2>
      <p>"Each dot is a night, and the line is their average. Both rows had the same wind."</p>
    </hgroup>
    if @worst.is_empty() {
      <div class="empty">
        <p>
          "Nothing stands out so far"
          if is_under_areas { " for the neighbourhood as a whole" }
          ". A finding takes {comparison.min_nights} nights with an activity and {comparison.min_nights} without it, all in the same wind."
        </p>
        <a href="/example">"See an example of the findings"</a>
      </div>
    }
    <div class="cards">
      for i, found in @worst key "{found.wind.name} {found.activity}" {
        if @shows_all or i < headline_count { <FindingCard found={found} is_made_up={is_made_up}/> }
      }
    </div>
    if @worst.size > headline_count and not @shows_all {
      <div>
        <button on.click={@shows_all = true}>"Show {@worst.size - headline_count} more"</button>
      </div>
    }
  </section>
}

view Method(report: Report, is_for_area: Bool) {
  <section>
    <h2>"What these findings rest on"</h2>
    <dl class="stats">
      <div><dt>"Nights counted"</dt><dd>"{report.night_count()}"</dd></div>
      <div>
        <dt>
          if is_for_area { "Left out: no average" } else { "Left out: not rated" }
        </dt>
        <dd>"{report.unrated}"</dd>
      </div>
      <div><dt>"Left out: not logged"</dt><dd>"{report.unlogged}"</dd></div>
      <div class="logged-late">
        <dt>"Counted, but logged late"</dt><dd>"{report.logged_late}"</dd>
      </div>
    </dl>
    <ul class="method">
      <li>
        <b>"A blank is never a peaceful night."</b>
        if is_for_area {
          " An area's score for a night is the average of the households that were in it then, and rated it. "
          <WhyNoAverage/>
        } else {
          " The neighbourhood's score for a night is the average of the households that rated it, and takes at least {scale.min_households}."
        }
      </li>
      <li>
        <b>"Wind carries noise,"</b>
        " so an activity is only compared across nights when it blew from the same direction."
      </li>
      <li>
        <b>"A night counts after {calendar.days_to_rate} days,"</b>
        " when its ratings can no longer change."
      </li>
      <li>
        <b>"A night is logged late"</b>
        " if its wind or activities were entered or changed after it closed, when its average could be seen. It still counts."
      </li>
      <li>
        <b>"A clear pattern"</b>
        " is one in which so many nights agree that luck is an unlikely reason. It shows what goes together, and doesn't prove the cause."
      </li>
    </ul>
  </section>
}
