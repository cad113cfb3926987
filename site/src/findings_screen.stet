// Which activities go with the worst sleep, and in which wind.
import ../../share/area { AreaId }
import ../../src/account
import ../../src/areas
import ../../src/findings { Period, Whose }
import ./area_lines { AreaLines }
import ./layout { Shell }
import ./not_fetched { NotFetched }
import ./report_view { ReportView, Source }

table period_label(period: Period) -> Str {
  :all_time => "All nights"
  :year     => "The last year"
  :quarter  => "The last 90 nights"
  :month    => "The last 30 nights"
}

// An address can't hold a `Whose`, so it has one of these, and an area that overrides it.
type Ratings = neighbourhood | household

table chosen(whose: Ratings, area: AreaId?) -> Whose {
  _              | some(id) => :area(id)
  :neighbourhood | none     => :neighbourhood
  :household     | none     => :household
}

view FindingsScreen(
  edit whose: Ratings = :neighbourhood,
  edit area: AreaId? = none,
  edit period: Period = :all_time,
) at "/findings" in Shell {
  live me = await Server.account.me()
  live all_areas = await Server.areas.list()
  live shown = chosen(@whose, @area)

  // If this were awaited, the last choice's figures would stay until the new one's came.
  live report = Server.findings.report_for(@shown, @period)
  live source: Source = match @shown {
    :neighbourhood => :neighbourhood(has_areas: not @all_areas.is_empty())
    :area(_) => :area
    :household => :household
  }

  live heading = if @all_areas.first_where(it => it.id == @area) is some(found) {
    "Findings for {found.name}"
  } else {
    "Findings"
  }

  fn show(ratings: Ratings, id: AreaId? = none) {
    @whose = ratings
    @area = id
  }

  <title>{@heading}</title>
  <main class="flow">
    <header>
      <hgroup>
        <h1>{@heading}</h1>
        <p role="status">
          if @report is some(report) {
            "From {report.night_count().with_noun("night", "nights")} "
            match @shown {
              :neighbourhood => "that the neighbourhood rated. Residents and the liaison see the same."
              :area(_) => "with an average for this area. Residents and the liaison see the same."
              :household => "that your household rated. Only you can see this."
            }
          } else {
            <NotFetched failure={@report.failure}/>
          }
        </p>
      </hgroup>
      <div class="row">
        if @me.duties.has(:rate) {
          <div class="segmented" role="group" aria-label="Whose ratings">
            <button aria-pressed={@shown == :neighbourhood} on.click={show(:neighbourhood)}>
              "Neighbourhood"
            </button>
            <button aria-pressed={@shown == :household} on.click={show(:household)}>
              "Just us"
            </button>
          </div>
        }
        if not @all_areas.is_empty() {
          <select aria-label="Area" value={@area} on.change={show(:neighbourhood, id: value)}>
            <option value="">
              if @shown == :household { "Choose an area" } else { "Whole neighbourhood" }
            </option>
            for choice in @all_areas { <option value={choice.id}>{choice.name}</option> }
          </select>
        }
        <select aria-label="Period" value={edit @period}>
          for choice in Period.all {
            <option value={choice.name}>{period_label(choice)}</option>
          }
        </select>
      </div>
    </header>
    if @source == :neighbourhood(has_areas: true) {
      <AreaLines all_areas={@all_areas} period={@period}/>
    }
    <ReportView report={@report} source={@source}/>
  </main>
}
