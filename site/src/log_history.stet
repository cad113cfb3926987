// Every version of a night's log, newest first.
import locale
import time { Date }
import ../../share/calendar
import ../../src/nights { ShownVersion }
import ./wind_arrow { WindArrow }

pub view LogHistory(date: Date, versions: List<ShownVersion>?) {
  <section class="history">
    <h2>"At the mine"</h2>
    match versions {
      none => <p class="empty">
        "You'll see the log once this night has closed, so that it can't sway anyone's rating."
      </p>
      some([]) => <p class="empty">
        "The liaison hasn't logged this night, so it isn't in the findings."
      </p>
      some(all) => for i, version in all key i {
        <Version date={date} version={version} is_current={i == 0}/>
      }
    }
  </section>
}

view Version(date: Date, version: ShownVersion, is_current: Bool) {
  live conditions = version.conditions

  <article class="version stack" class.replaced={not is_current}>
    <div class="row">
      <b class="wind"><WindArrow wind={@conditions.wind}/>{@conditions.wind.label}</b>
      if not is_current { <span class="badge">"Replaced"</span> }
      if calendar.stage(date, version.written_at) == :closed {
        <span class="badge warning">"Written after the night closed"</span>
      }
    </div>
    <dl>
      <Fact label="Ran" text={@conditions.activities(true).join(", ")}/>
      <Fact label="Didn't run" text={@conditions.activities(false).join(", ")}/>
      <Fact label="Remarks" text={version.remark}/>
      <Fact label="Why it was corrected" text={version.reason}/>
    </dl>
    <small class="muted">"{version.author}, {locale.date_time(version.written_at)}"</small>
  </article>
}

view Fact(label: Str, text: Str) {
  if not text.is_blank() { <dt>{label}</dt><dd>{text}</dd> }
}
