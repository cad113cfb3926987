// One row for each activity, over all the winds.
import extra/data_table
import ../../share/activity_row { Row }
import ../../share/comparison { min_nights }
import ../../share/report { Report }
import ./gap { points_better, points_worse }

pub view ActivityTable(report: Report) {
  live rows = activity_row.all_in(report)
  live columns = [
    data_table.column("activity", "Activity", sortable: false, cell_class: "wrap"),
    data_table.column("sleep", "Sleep when it ran", cell_class: "wrap", has_data: false),
    data_table.column("nights", "Nights", cell_class: "wrap", has_data: false),
  ]
  live table = data_table.table(@rows, row => row.activity, @columns)

  if @rows.is_empty() { return }

  <section class="by-activity">
    <hgroup>
      <h2>"Activity by activity"</h2>
      <p>
        "A figure averages the winds that have at least {min_nights} nights with the activity and {min_nights} without, by how often it ran in each. It can include the effect of another that ran on the same nights. Under it is each wind in which the activity has a clear pattern of worse sleep."
      </p>
    </hgroup>
    if report.unlogged > 0 {
      <p class="status warning not-logged">
        "The table leaves out {report.unlogged.with_noun("rated night that isn't", "rated nights that aren't")} logged."
      </p>
    }
    <data_table.Table table={@table} label="Activity by activity" cards={false} class="figures">
      view cell(row, field) {
        match field {
          "sleep" => <Sleep row={row}/>
          "nights" => <Nights row={row}/>
          else => "{row.activity}"
        }
      }
    </data_table.Table>
    if @table.page_count > 1 { <data_table.Footer table={@table}/> }
  </section>
}

view Sleep(row: Row) {
  match row.verdict {
    :worse(gap) => <b class="danger">{points_worse(gap)}</b>
    :better(gap) => <b>{points_better(gap)}</b>
    :about_the_same => "About the same"
    :too_few_nights => <span class="muted">"Too few nights"</span>
  }
  for pattern in row.clear_patterns key pattern.wind {
    " "
    <small class="danger">"{points_worse(pattern.gap)} {pattern.wind.phrase}"</small>
  }
}

view Nights(row: Row) {
  if row.verdict != :too_few_nights {
    <span class="count">"{row.nights_with} with,"</span>
    " "
    <span class="count">"{row.nights_without} without"</span>
  }
  if row.logged_late > 0 {
    " "
    <small class="warning">"{row.logged_late} logged late"</small>
  }
  if row.unrecorded > 0 {
    " "
    <small class="warning">
      "{row.unrecorded.with_noun("night doesn't", "nights don't")} record it"
    </small>
  }
}
