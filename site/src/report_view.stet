// A report, whichever nights it's from.
import widgets/tooltips
import ../../share/calendar
import ../../share/comparison { Comparison }
import ../../share/conditions { Wind }
import ../../share/report { Report }
import ../../share/scale
import ./activity_table { ActivityTable }
import ./finding_card { FindingCard }
import ./night_list { NightList }
import ./no_average { WhyNoAverage }
import ./wind_by_wind { WindByWind }

const headline_count = 4

// Whose nights a report is from. The neighbourhood's comes after a line for each area, if it has
// any.
pub type Source = neighbourhood(has_areas: Bool) | area | household | example

// `report` is none until it has come.
pub view ReportView(report: Report?, source: Source) {
  // These are here so that they last from one report to the next.
  var shows_all = false
  var picked_wind: Wind? = none

  shown = report else return

  <Worst report={shown} shows_all={edit @shows_all} source={source}>
    view card(found) { <Card found={found} source={source}/> }
  </Worst>
  <ActivityTable report={shown}/>
  if shown.night_count() > 0 {
    <WindByWind report={shown} picked={edit @picked_wind}>
      view card(found) { <Card found={found} source={source}/> }
    </WindByWind>
  }
  <Method report={shown} source={source}/>
  <tooltips.Tooltips/>
}

// A made-up night has no screen to link to.
view Card(found: Comparison, source: Source) {
  <FindingCard found={found}><NightList found={found} has_links={source != :example}/></FindingCard>
}

view Worst(report: Report, edit shows_all: Bool, source: Source, card: view(Comparison)) {
  live worst = report.worst()

  <section class="worst">
    <hgroup>
      <h2>"What goes with the worst sleep"</h2>
      <p>"Each dot is a night, and the line is their average. Both rows had the same wind."</p>
    </hgroup>
    if @worst.is_empty() {
      <div class="empty">
        <p>
          "Nothing stands out so far"
          if source == :neighbourhood(has_areas: true) { " for the neighbourhood as a whole" }
          ". A finding takes {comparison.min_nights} nights with an activity and {comparison.min_nights} without it, all in the same wind."
        </p>
        <a href="/example">"See an example of the findings"</a>
      </div>
    }
    <div class="cards">
      for i, found in @worst key "{found.wind.name} {found.activity}" {
        if @shows_all or i < headline_count { card(found) }
      }
    </div>
    if @worst.size > headline_count and not @shows_all {
      <div>
        <button on.click={@shows_all = true}>"Show {@worst.size - headline_count} more"</button>
      </div>
    }
  </section>
}

view Method(report: Report, source: Source) {
  <section>
    <h2>"What these findings rest on"</h2>
    <dl class="stats">
      <div><dt>"Nights counted"</dt><dd>"{report.night_count()}"</dd></div>
      <div>
        <dt>
          if source == :area { "Left out: no average" } else { "Left out: not rated" }
        </dt>
        <dd>"{report.unrated}"</dd>
      </div>
      <div><dt>"Left out: not logged"</dt><dd>"{report.unlogged}"</dd></div>
      <div class="logged-late">
        <dt>"Counted, but logged late"</dt><dd>"{report.logged_late}"</dd>
      </div>
    </dl>
    <ul class="method">
      <li>
        <b>"A blank is never a peaceful night."</b>
        if source == :area {
          " An area's score for a night is the average of the households that were in it then, and rated it. "
          <WhyNoAverage/>
        } else {
          " The neighbourhood's score for a night is the average of the households that rated it, and takes at least {scale.min_households}."
        }
      </li>
      <li>
        <b>"Wind carries noise,"</b>
        " so an activity is only compared across nights when it blew from the same direction."
      </li>
      <li>
        <b>"A night counts after {calendar.days_to_rate} days,"</b>
        " when its ratings can no longer change."
      </li>
      <li>
        <b>"A night is logged late"</b>
        " if its wind or activities were entered or changed after it closed, when its average could be seen. It still counts."
      </li>
      <li>
        <b>"A clear pattern"</b>
        " is one in which so many nights agree that luck is an unlikely reason. It shows what goes together, and doesn't prove the cause."
      </li>
    </ul>
  </section>
}
