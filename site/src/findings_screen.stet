// Which activities go with the worst sleep, and in which wind.
import ../../src/account
import ../../src/findings { Period, Whose }
import ./layout { Shell }
import ./report_view { ReportView }

table period_label(period: Period) -> Str {
  :all_time => "All nights"
  :year     => "The last year"
  :quarter  => "The last 90 nights"
  :month    => "The last 30 nights"
}

view FindingsScreen(
  edit whose: Whose = :neighbourhood,
  edit period: Period = :all_time,
) at "/findings" in Shell {
  live me = await Server.account.me()
  live report = await Server.findings.report_for(@whose, @period)

  <title>"Findings"</title>
  <main class="flow">
    <header>
      <hgroup>
        <h1>"Findings"</h1>
        <p>
          "From {@report.night_count().with_noun("night", "nights")} "
          match @whose {
            :neighbourhood => "that the neighbourhood rated. Residents and the liaison see the same."
            :household => "that your household rated. Only you can see this."
          }
        </p>
      </hgroup>
      <div class="row">
        if @me.duties.has(:rate) {
          <div class="segmented" role="group" aria-label="Whose ratings">
            <button aria-pressed={@whose == :neighbourhood} on.click={@whose = :neighbourhood}>
              "Neighbourhood"
            </button>
            <button aria-pressed={@whose == :household} on.click={@whose = :household}>
              "Just us"
            </button>
          </div>
        }
        <select aria-label="Period" value={edit @period}>
          for choice in Period.all {
            <option value={choice.name}>{period_label(choice)}</option>
          }
        </select>
      </div>
    </header>
    <ReportView report={@report}/>
  </main>
}
