// Every comparison within one wind, and the mixes of activities that ran in it.
import fields
import extra/data_table
import widgets/tabs
import ../../share/comparison { Comparison, min_nights }
import ../../share/conditions { Wind }
import ../../share/report { Mix, Report, WindReport }
import ../../share/scale { Score }
import ./score_chip { ScaleKey, ScoreChip }
import ./wind_rose { WindRose }

pub view WindByWind(report: Report, edit picked: Wind?, card: view(Comparison)) {
  live commonest = report.winds.max_by(it => it.night_count)?.wind else :calm
  live wind = @picked else (report.worst().first()?.wind else @commonest)

  shown = report.winds.first_where(it => it.wind == @wind) else return

  <section class="by-wind">
    <hgroup>
      <h2>"Wind by wind"</h2>
      <p>
        "A longer petal means more nights with the wind from that side. Its colour is their average."
      </p>
    </hgroup>
    <tabs.Tabs
      id="winds"
      aria-label="Wind"
      items={Wind.all}
      selected={@wind}
      on.select={@picked = value}
    >
      view label(tab) { {tab.short} }
    </tabs.Tabs>
    <tabs.Panel id="winds" class="stack">
      <div class="columns">
        <div class="stack">
          <WindRose winds={report.winds} selected={@wind} on.select={@picked = value}/>
          <ScaleKey/>
        </div>
        <div class="wide stack">
          <hgroup class="wind-summary">
            <h3>"{shown.wind.label} nights"</h3><p>{wind_rose.summary(shown)}</p>
          </hgroup>
          if shown.night_count > 0 { <Mixes shown={shown} key={shown.wind}/> }
        </div>
      </div>
      <div class="cards" key={shown.wind}>
        for found in shown.comparisons key found.activity { card(found) }
      </div>
    </tabs.Panel>
  </section>
}

data MixRow { running: Text, night_count: Int, average: Score }

MixRow is fields.Fields

const nothing_ran = "Nothing on the list"

// No two mixes read the same, so `running` is also the row's key.
fn MixRow.new(mix: Mix) -> MixRow {
  var running: Text = if mix.activities.is_empty() {
    nothing_ran
  } else {
    mix.activities.map(name => quoted_if_unclear(name)).join(" + ")
  }

  if not mix.unrecorded.is_empty() {
    names = mix.unrecorded.map(name => quoted_if_unclear(name, marks: [",", "("]))
    running += " ({names.join(", ")} not recorded)"
  }

  MixRow { running, night_count: mix.night_count, average: mix.average }
}

// Quotes a name that could be taken for two, or for the row's own words. `marks` are any others
// that mean something where it's going.
fn quoted_if_unclear(name: Str, marks: List<Text> = []) -> Text {
  is_unclear = name == nothing_ran
    or ["+", "\"", "not recorded"].any(mark => name.contains(mark))
    or marks.any(mark => name.contains(mark))
  if is_unclear { "\"{name.replace("\"", "\"\"")}\"" } else { name }
}

view Mixes(shown: WindReport) {
  live columns = [
    data_table.column("running", "What ran together", cell_class: "wrap"),
    data_table.column("night_count", "Nights", width: 100),
    data_table.column("average", "Average", width: 100),
  ]
  live table = data_table.table(shown.mixes.map(mix => MixRow(mix)), row => row.running, @columns)

  <data_table.Table table={@table} label="What ran together" cards={false}>
    view cell(row, field) {
      match field {
        "average" => <ScoreChip score={row.average}/>
        "night_count" => if row.night_count < min_nights {
          <span class="muted">"only {row.night_count}"</span>
        } else {
          "{row.night_count}"
        }
        else => "{row.running}"
      }
    }
  </data_table.Table>
  if @table.page_count > 1 { <data_table.Footer table={@table}/> }
}
